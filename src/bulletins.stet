// A table and a template together, and the copies that are made from them.
import ./figures { Column, Row }
import ./holds { Hold }
import ./names { Level, Name, Recipient }
import ./refusals { Refusal, refusal }
import ./render
import ./template { Template }
import ./texts { Words }
import ./values { Rows }

// `table` is all of the rows that the office published.
pub type Bulletin {
  pub readonly template: Template,
  pub readonly row_count: Size,
  rows: Map<Recipient, Rows>,
  table: ProofOnly<Rows>,
}
  claim @row_count == @table.size
  claim are_shared_out(@rows, @table)
  claim figures.has_one_district_per_clinic(@table)

spec fn own_rows(table: [Frozen<Row>], recipient: Recipient) -> [Frozen<Row>] {
  match recipient.level {
    :clinic => table.filter(row => row.clinic == recipient.name)
    :district => table.filter(row => row.district == recipient.name)
  }
}

// Whether everyone in the table has all of their own rows, and nobody has any others.
spec fn are_shared_out(rows: Map<Recipient, Rows>, table: [Frozen<Row>]) -> Bool {
  every recipient: Recipient {
    if rows.get(recipient) is some(owned) {
      owned.size > 0 and identical(owned, own_rows(table, recipient))
    } else {
      own_rows(table, recipient).size == 0
    }
  }
}

pub fn parse(table_bytes: [u8], template_bytes: [u8]) -> Bulletin fails Refusal {
  claim if succeeds {
    table_bytes.utf8() is some(table_text)
      and figures.parse(table_text) returns sheet
      and identical(result.table, sheet.rows)
      and template_bytes.utf8() is some(template_text)
      and template.parse(template_text, sheet.columns) returns parsed
      and identical(result.template, parsed)
  }

  sheet = figures.parse(table_bytes.utf8() else fail refusal(:table, "it isn't UTF-8"))
  template.check_not_cut_off(template_bytes)  // first, since the cut may be inside a character
  template_text = template_bytes.utf8() else fail refusal(:template, "it isn't UTF-8")
  parsed = template.parse(template_text, sheet.columns)
  Bulletin {
    template: parsed,
    row_count: sheet.rows.size,
    rows: share_out(sheet.rows),
    table: proof_only(sheet.rows),
  }
}

fn share_out(table: [Frozen<Row>]) -> Map<Recipient, Rows> {
  claim are_shared_out(result, table)

  var rows = Map<Recipient, Rows>()
  for at, level in Level.all {
    invariant every recipient, owned in rows {
      owned.size > 0 and identical(owned, own_rows(table, recipient))
    }

    invariant every done in Level.all[..at] {
      every row in table { rows.has(Recipient { level: done, name: row.owner(done) }) }
    }

    for name, owned in values.rows_by_owner(table, level) {
      rows[Recipient { level, name }] = owned
    }
  }

  rows
}

pub spec fn Bulletin.has_rows_for(self, recipient: Recipient) -> Bool {
  own_rows(@table, recipient).size > 0
}

pub fn Bulletin.includes(self, recipient: Recipient) -> Bool {
  claim result == @has_rows_for(recipient)

  @rows.has(recipient)
}

// Everyone that the table names.
pub fn Bulletin.recipients(self) -> List<Recipient> {
  claim every recipient: Recipient { result.has(recipient) == @has_rows_for(recipient) }

  @rows.keys()
}

pub fn Bulletin.clinics(self) -> List<Name> {
  claim every name: Name {
    result.has(name) == @has_rows_for(Recipient { level: :clinic, name })
  }

  @recipients().filter(recipient => recipient.level is :clinic).map(clinic => clinic.name)
}

pub fn Bulletin.text_for(self, recipient: Recipient, language: Name) -> Words fails Hold {
  // **Own figures.** The text is the wording for this level and language, filled in from all of
  // this recipient's rows and no others.
  claim if succeeds {
    @template.wordings.get((recipient.level, language)) is some(wording)
      and render.is_filled_in(result, wording, own_rows(@table, recipient))
  }

  rows = @rows.get(recipient) else fail Hold.no_rows
  wording = @template.wordings.get((recipient.level, language)) else fail Hold.no_wording(language)
  render.render(wording, rows)
}

// The whole of a correction whose new text is `text`.
pub fn Bulletin.with_notice(self, text: Str, language: Name) -> Text fails Hold {
  notice = @template.notices.get(language) else fail Hold.no_notice(language)
  whole = "{notice}\n{text}"
  if whole.size > render.max_copy_size { fail Hold.too_long }
  whole
}

type Attempt = made(Words) | held(Hold)

fn Bulletin.attempt(self, recipient: Recipient, language: Name) -> Attempt {
  :made(@text_for(recipient, language) catch Hold(reason) { return :held(reason) })
}

// **Privacy.** Whatever the other rows hold, a recipient gets the same text, or is held for the
// same reason.
pub proof fn other_rows_are_ignored(
  a: Bulletin,
  b: Bulletin,
  recipient: Recipient,
  language: Name,
) {
  require identical(a.template, b.template)
  require identical(own_rows(a.table, recipient), own_rows(b.table, recipient))

  claim if a.attempt(recipient, language) returns one {
    if b.attempt(recipient, language) returns other { one == other }
  }
}

// **Districts.** A district's sum is the sum of what its clinics' own copies add up.
pub proof fn district_adds_up(bulletin: Bulletin, district: Name, column: Column) {
  claim if bulletin.rows.get(Recipient { level: :district, name: district }) is some(rows) {
    values.sum_of(rows, column) == values.rows_by_owner(rows, :clinic).entry_list().sum(clinic => {
      values.sum_of(
        own_rows(bulletin.table, Recipient { level: :clinic, name: clinic.key }),
        column,
      )
    })
  }

  if bulletin.rows.get(Recipient { level: :district, name: district }) is some(rows) {
    values.clinics_add_up(rows, column)
    prove every clinic in values.rows_by_owner(rows, :clinic).entry_list() {
      identical(clinic.value, own_rows(bulletin.table, Recipient {
        level: :clinic,
        name: clinic.key,
      }))
    } by {
      prove rows.has(clinic.value[0]) and clinic.value[0].clinic == clinic.key
      prove bulletin.table.has(clinic.value[0]) and clinic.value[0].district == district
      clinic_is_within_district(bulletin.table, clinic.key, district)
    }
  }
}

proof fn clinic_is_within_district(table: [Frozen<Row>], clinic: Name, district: Name) {
  require every row in table {
    if row.clinic == clinic { row.district == district }
  }

  claim identical(
    table.filter(row => row.district == district).filter(row => row.clinic == clinic),
    table.filter(row => row.clinic == clinic),
  )
}
