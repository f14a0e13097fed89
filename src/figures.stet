// The table of figures that an office publishes, read from CSV.
import csv
import time
import unicode
import ./names { Level, Name }
import ./refusals { Refusal, refusal }
import ./texts { CanonicalText, Words }

pub const max_rows = 50_000
const max_columns = 64
const max_clinics = 5_000

pub const column_characters = ascii_set("abcdefghijklmnopqrstuvwxyz0123456789_")

// Numbers are exact, and are counted in hundredths. With a third place, "1.200" would be read as
// 1.2 where its writer may have meant 1,200.
type Figure = Decimal(2)
pub type Hundredths = Int where -100_000_000_000_000 < it < 100_000_000_000_000

pub type Kind = text | number | date
pub data Column { at: Size, name: Text, kind: Kind }

// A cell that doesn't suit its column, or has a spreadsheet's error, is `unreadable`. Like a blank,
// it holds back just the copies that need it.
pub type Cell = text(CanonicalText) | number(Hundredths) | date(time.Date) | blank | unreadable

// `spellings` has the few text cells that weren't written in their canonical form, by their places.
pub data Row {
  line: Size,
  clinic: Name,
  district: Name,
  cells: List<Cell>,
  spellings: Map<Size, Words>,
}

pub data Figures { columns: List<Column>, rows: List<Frozen<Row>> }

pub fn Row.owner(self, level: Level) -> Name {
  match level {
    :clinic => @clinic
    :district => @district
  }
}

// A text cell as the office wrote it.
pub fn Row.spelling(self, column: Column) -> Words? {
  :text(canonical) = try @cells.get(column.at) else return none
  @spellings.get(column.at) else canonical
}

// A row that belongs to nobody could be missing from anyone's sum, so it spoils the whole table.
pub fn parse(text: Str) -> Figures fails Refusal {
  claim if succeeds { has_one_district_per_clinic(result.rows) }

  {
    var reader = csv.named_reader(text, ',', max_columns)
    header = parse_header(reader.names, reader.line)
    var rows = List<Frozen<Row>>()
    while next_row(edit reader) {
      if rows.size == max_rows {
        fail problem(reader.line, "a table may have {max_rows} rows")
      }

      rows.push(Frozen.of(header.parse_row(reader.row, reader.line)))
    }

    if rows.is_empty() { fail problem(1, "the table has no rows") }
    check_clinics(rows)
    Figures { columns: header.columns, rows }
  } catch csv.ParseError(e) {
    fail problem(e.line, "{e.kind.message()}")
  }
}

fn problem(line: Int, message: Str) -> Refusal { refusal(:table, "line {line}: {message}") }

fn next_row(edit reader: csv.Reader) -> Bool {
  has_row = reader.next() catch failure {
    // Lines that ran together often make a malformed row, so look for the cause in what was read.
    check_one_line(reader.row, reader.line)
    fail failure
  }

  check_one_line(reader.row, reader.line)
  has_row
}

// CSV reads all that's between two ditto marks as one cell, which would give the first line's
// clinic the last line's figures.
fn check_one_line(cells: [Text], line: Size) {
  if cells.any(cell => cell.bytes.any(byte => byte is '\n' | '\r')) {
    fail problem(line, `a cell has a line break in it, and a quotation mark (") may be the cause`)
  }
}

// ## The header

// `without_kind` has the columns whose headings give no kind, apart from `clinic` and `district`.
data Header {
  columns: List<Column>,
  clinic_at: Size,
  district_at: Size,
  without_kind: List<Column>,
}

fn parse_header(headings: [Text], line: Size) -> Header {
  check_one_line(headings, line)
  columns = parse_columns(headings)
  clinic_at = find_owner_column(columns, :clinic)
  district_at = find_owner_column(columns, :district)
  without_kind = columns.filter(column => {
    not headings[column.at].has(':') and Level.from_name(column.name) is none
  })

  Header { columns, clinic_at, district_at, without_kind }
}

fn parse_columns(headings: [Text]) -> List<Column> {
  var columns = List<Column>()
  for at, heading in headings {
    column = parse_heading(at, heading.trim().lower_ascii())
      else fail problem(1, "column {at + 1} has to be headed name, name:number or name:date")
    if columns.any(other => other.name == column.name) {
      fail problem(1, "two columns are named {column.name}")
    }

    columns.push(column)
  }

  columns
}

fn parse_heading(at: Size, heading: Str) -> Column? {
  (name, kind) = heading.cut(':')
  if not (try name.bytes.first()).is_letter() { return none }
  if not name.bytes.all(byte => column_characters.has(byte)) { return none }
  Column { at, name: try names.parse(name), kind: try Kind.from_name(kind else "text") }
}

fn find_owner_column(columns: [Column], level: Level) -> Size {
  columns.find_where(column => column.name == level.name and column.kind is :text)
    else fail problem(1, "there has to be a text column named {level.name}")
}

// ## Rows

// A row with several mistakes is refused for the first that's looked for here.
fn Header.parse_row(self, written: [Text], line: Size) -> Row {
  @check_not_repeated(written, line)
  clinic = parse_owner(written[@clinic_at], :clinic, line)
  district = parse_owner(written[@district_at], :district, line)
  check_no_numbers(written, @without_kind, line)
  @build_row(written, line, clinic, district)
}

fn Header.build_row(
  self,
  written: [Text],
  line: Size,
  take clinic: Name,
  take district: Name,
) -> Row {
  var cells = List.filled_by(@columns.size, at => parse_cell(written[at], @columns[at].kind))
  spellings = find_spellings(written, cells)
  cells[@clinic_at] = name_cell(clinic)
  cells[@district_at] = name_cell(district)
  Row { line, clinic, district, cells, spellings }
}

fn name_cell(name: Name) -> Cell {
  // allow(slow-guard): Every name is canonical, and checking that reads at most 64 bytes.
  :text(name)
}

// The rows after a second header may have their columns in another order.
fn Header.check_not_repeated(self, written: [Text], line: Size) {
  if is_heading(written[@clinic_at], @columns) and is_heading(written[@district_at], @columns) {
    fail problem(line, "this looks like a second header")
  }
}

// Whether the cell names one of the columns, with or without a kind.
fn is_heading(cell: Str, columns: [Column]) -> Bool {
  name = unicode.trim_where(cell.cut(':').0, c => is_unseen(c))
  columns.any(column => column.name.equals_no_case_ascii(name))
}

fn parse_owner(cell: Str, level: Level, line: Size) -> Name {
  names.parse(unicode.trim(cell))
    else fail problem(line, "the {level.name} has to be 1 to 64 of a-z, 0-9, '-', '_' and '.'")
}

// A column with no kind is read as text, so a district whose clinics each had 10 would be told 10.
fn check_no_numbers(row: [Text], without_kind: [Column], line: Size) {
  name = without_kind.first_where(column => looks_like_number(row[column.at]))?.name else return
  fail problem(
    line,
    "{name} has a number in it, so head it {name}:number, or {name}:text if it isn't to be summed",
  )
}

// This takes in more than `parse_number` reads, such as "1,200" and "1 200,5".
fn looks_like_number(cell: Str) -> Bool {
  if not cell.bytes.any(byte => byte.is_digit()) { return false }
  trimmed = unicode.trim_where(cell, c => is_unseen(c))
  unsigned = trimmed.strip_prefix("-") else trimmed.trim_prefix("\u{2212}")
  unsigned.chars.all(c => c is '0'..='9' | ',' | '.' or is_unseen(c))
}

fn is_unseen(c: Char) -> Bool { texts.is_space(c) or texts.is_invisible(c) }

// ## Cells

fn words_in(cell: Str) -> Words? { Words.of(unicode.nfc(unicode.trim(cell))) }

fn parse_cell(cell: Str, kind: Kind) -> Cell {
  words = words_in(cell) else return :blank
  match kind {
    :text => {
      if words.chars.any(c => unicode.category(c) is :control) { return :unreadable }
      canonical = texts.canonical(words) else panic("words have something to see")
      if is_spreadsheet_error(canonical) { :unreadable } else { :text(canonical) }
    }
    :number => :number(parse_number(words) else return :unreadable)
    :date => :date(time.Date.parse(words) else return :unreadable)
  }
}

fn is_spreadsheet_error(text: Str) -> Bool {
  text is "#N/A" | "#REF!" | "#VALUE!" | "#DIV/0!" | "#NAME?" | "#NUM!" | "#NULL!"
}

fn find_spellings(written: [Text], cells: [Cell]) -> Map<Size, Words> {
  var spellings = Map<Size, Words>()
  for at, cell in cells {
    if cell is :text(canonical)
        and written[at] != canonical
        and words_in(written[at]) is some(words) {
      if words != canonical { spellings[at] = words }
    }
  }

  spellings
}

// Reads digits, with an optional minus sign and one or two decimal places.
pub fn parse_number(text: Str) -> Hundredths? {
  (whole, fraction) = text.trim_prefix("-").cut('.')
  _ = try whole.parse_digits(10)
  if fraction is some(places) and (places.size > 2 or places.parse_digits(10) is none) {
    return none
  }

  Hundredths.of((try Figure.read(text)).units)
}

// ## The rows together

pub spec fn has_one_district_per_clinic(rows: [Frozen<Row>]) -> Bool {
  every a in rows {
    every b in rows {
      if a.clinic == b.clinic { a.district == b.district }
    }
  }
}

// A clinic that was split between two districts would be undercounted in both.
fn check_clinics(rows: [Frozen<Row>]) {
  claim if succeeds { has_one_district_per_clinic(rows) }

  var district_of = Map<Name, Name>()
  for at, row in rows {
    invariant every done in rows[..at] { district_of.get(done.clinic) == done.district }

    district = district_of.get_or_insert(row.clinic, row.district)
    if district != row.district {
      fail problem(row.line, "{row.clinic} is in both {district} and {row.district}")
    }

    if district_of.size > max_clinics {
      fail problem(row.line, "a table may have {max_clinics} clinics")
    }
  }
}
