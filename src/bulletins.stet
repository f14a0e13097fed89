// A table and a template together, and the copies that are made from them.
import ./figures { Words }
import ./holds { Hold }
import ./names { Level, Name, Recipient }
import ./refusals { Refusal, refusal }
import ./render
import ./template { Template }
import ./values { Rows }

pub type Bulletin { wordings: Template, rows: Map<Recipient, Rows> }

pub fn parse(table_bytes: [u8], template_bytes: [u8]) -> Bulletin fails Refusal {
  sheet = figures.parse(table_bytes.utf8() else fail refusal(:table, "it isn't UTF-8"))
  template_text = template_bytes.utf8() else fail refusal(:template, "it isn't UTF-8")
  wordings = template.parse(template_text, sheet.columns)

  var rows = Map<Recipient, Rows>()
  for level in Level.all {
    for name, owned in values.rows_by_owner(sheet.rows, level) {
      rows[Recipient { level, name }] = owned
    }
  }

  Bulletin { wordings, rows }
}

// Everyone that the table names.
pub fn Bulletin.recipients(self) -> List<Recipient> { @rows.keys() }

pub fn Bulletin.text_for(self, recipient: Recipient, language: Name) -> Words fails Hold {
  rows = @rows.get(recipient) else fail Hold.no_rows
  wording = @wordings.get((recipient.level, language)) else fail Hold.no_wording(language)
  render.render(wording, rows)
}
