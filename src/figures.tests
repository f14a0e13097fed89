import ./characters { all_gaps, all_invisible, all_with }

fn problem_with(text: Str) -> Text {
  _ = parse(text) catch e { return e.detail }
  "none"
}

test "a spreadsheet's export is read" {
  figures = parse(
    "\u{feff}Clinic, District ,item,Boxes:number,due:date\r\n"
      + "Amani,NORTH,\"salts, oral\", 12.5 ,2027-01-14\r\n\r\n"
      + "b,north,,,\r\n"
  )
  expect figures.columns.map(column => column.name)
    == ["clinic", "district", "item", "boxes", "due"]

  due = time.Date { year: 2027, month: 1, day: 14 }
  expect figures.rows[0].cells
    == [:text("amani"), :text("north"), :text("salts, oral"), :number(1250), :date(due)]
  expect figures.rows[1].line == 4
  expect figures.rows[1].cells[2..] == [:blank, :blank, :blank]
}

test "a cell with nothing to see is blank" {
  cell = each("", "  ", "\u{a0}", "\u{200b}", "\u{feff} \u{200f}", "\u{3164}", "\u{0}")
  expect parse_cell(cell, each(Kind.all)) is :blank
}

test "every character that draws nothing is a blank alone, and makes no new text of a word" {
  for c in all_invisible() {
    expect parse_cell("{c}", :text) is :blank and parse_cell("a{c}b", :text) == :text("ab")
  }

  for c in all_gaps() {
    expect parse_cell("{c}", :text) is :blank and parse_cell("a{c}b", :text) == :text("a b")
  }
}

test "any other letter, digit, punctuation or symbol is a value" {
  unseen = Set.of(all_invisible() + all_gaps())
  for c in all_with(each("L", "N", "P", "S")) {
    if not unseen.has(c) { expect parse_cell("{c}", :text) is :text(_) }
  }
}

test "a cell that doesn't suit its column is unreadable, and isn't guessed at" {
  number =
    each("n/a", "1,200", "1.200", "1 200", "1e3", "+1", "--1", "-", ".5", "5.", "1000000000000")
  expect parse_cell(number, :number) is :unreadable
  expect parse_cell(each("2027-02-30", "14/01/2027", "soon"), :date) is :unreadable
  expect parse_cell("two\nlines", :text) is :unreadable
}

expect parse_number("007") == 700
expect parse_number("-0.05") == -5
expect parse_number("999999999999.99") == 99_999_999_999_999

test "a table whose rows can't all be placed is refused" {
  expect problem_with("clinic,item\na,x") == "line 1: there has to be a text column named district"
  expect problem_with("clinic,district\n") == "line 1: the table has no rows"
  expect problem_with("clinic,district\na,n\n,n").starts_with("line 3: the clinic has to be")
  expect problem_with("clinic,district\na, ").starts_with("line 2: the district has to be")
  expect problem_with("clinic,district\na,n\nA,s") == "line 3: a is in both n and s"
  expect problem_with("clinic,district,x\na,n").starts_with("line 2: ")
  expect problem_with("").starts_with("line 1: ")
}

test "a bad heading is refused" {
  expect problem_with("clinic,district,n:money\na,n,1").starts_with("line 1: column 3 has to be")
  expect problem_with("clinic,district,2nd\na,n,1").starts_with("line 1: column 3 has to be")
  expect problem_with("clinic,district,n,N:date\na,n,1,") == "line 1: two columns are named n"
}

test "a table may be as large as its limits, and no larger" {
  header = "clinic,district\n"
  expect parse(header + "a,n\n".repeat(50_000)).rows.size == 50_000
  expect problem_with(header + "a,n\n".repeat(50_001)) == "line 50002: a table may have 50000 rows"

  clinics = header + List.filled_by(5_000, i => "c{i},n\n").join("")
  expect problem_with(clinics) == "none"
  expect problem_with(clinics + "more,n") == "line 5002: a table may have 5000 clinics"
}

// ## Headings that give no kind

type Role = digit | separator | space | invisible | minus | other

table Mark  | text: Str  | role: Role {
  zero      | "0"        | :digit
  nine      | "9"        | :digit
  comma     | ","        | :separator
  full_stop | "."        | :separator
  space     | " "        | :space
  no_break  | "\u{a0}"   | :space
  braille   | "\u{2800}" | :space
  direction | "\u{200f}" | :invisible
  hyphen    | "-"        | :minus
  minus     | "\u{2212}" | :minus
  plus      | "+"        | :other
  slash     | "/"        | :other
  letter    | "g"        | :other
  arabic    | "\u{665}"  | :other
}

// The model goes by each mark's Role, and never looks at its text.
fn is_bare_number(marks: [Mark]) -> Bool {
  var seen = marks.map(mark => mark.role).filter(role => role is not :space | :invisible)
  if seen.first() == :minus { seen.remove(0) }
  seen.has(:digit) and seen.all(role => role is :digit | :separator)
}

test "a column with no kind is refused at its first bare number, and only if it has one" (
  drawn: [Mark; 5],
) {
  cells = List.filled_by(6, at => copy drawn[..5 - at])
  rows = cells.map(marks => "1,2,\"{marks.map(mark => mark.text).join("")}\"\n").join("")
  problem = problem_with("clinic,district,Pack\n{rows}")
  match cells.find_where(marks => is_bare_number(marks)) {
    some(at) => {
      expect problem.starts_with("line {at + 2}: pack has a number in it")
    }
    none => { expect problem == "none" }
  }

  expect Kind.all.all(kind => problem_with("clinic,district,pack:{kind.name}\n{rows}") == "none")
}

// ## Quotation marks and line breaks

table Note | source: Str | is_stray: Bool {
  bare     | "cold"      | false
  blank    | ""          | false
  comma    | `"a, b"`    | false
  doubled  | `"4"""`     | false
  ditto    | `"`         | true
  opening  | `"a`        | true
  closing  | `4"`        | true
}

// This tries any two notes in any two places. The figure comes between two columns of them.
test "whatever quotation marks a table has, each line is one row with its own figure" {
  var notes = List.filled(6, Note.bare)
  for _ in 0..2 { notes[each(0..6)] = each(Note.all) }
  lines = List.filled_by(3, at => {
    "c{at},n,{notes[2 * at].source},{at},{notes[2 * at + 1].source}"
  })

  text = (["clinic,district,note,boxes:number,more"] + lines).join(each("\n", "\r\n"))
  sheet = parse(text) catch e {
    stray = notes.find_where(note => note.is_stray) else panic("a good table was refused")
    expect e.detail.starts_with("line {stray / 2 + 2}: ")
    return
  }

  expect sheet.rows.map(row => ("{row.clinic}", row.cells[3]))
    == List.filled_by(3, at => ("c{at}", Cell.number(100 * at)))
}

test "a line break anywhere in a cell or a heading is refused, at the line where its row starts" {
  var cells: List<List<Text>> = [
    ["clinic", "district", "note", "boxes:number", "due:date"],
    ["a", "n", "cold", "1", "2027-01-14"],
    ["b", "n", "", "2", "2027-01-14"],
  ]
  (row, column) = (each(0..3), each(0..5))
  cell = cells[row][column]
  at = each(0, cell.size / 2, cell.size)
  cells[row][column] = "\"{cell[..at]}{each("\n", "\r\n", "\r")}{cell[at..]}\""

  // A blank line comes before each row.
  expect problem_with(cells.map(line => "\n{line.join(",")}\n").join(""))
    == "line {2 * row + 2}: a cell has a line break in it, and a quotation mark (\") may be the cause"
}

test "a ditto mark is named as the cause even if the row that it makes is malformed" {
  later = each(`b,n,x,"`, `b,n,"x, y",z`)
  expect problem_with("clinic,district,note,more\na,n,\",z\n{later}")
    == "line 2: a cell has a line break in it, and a quotation mark (\") may be the cause"
}

// ## Joined tables

const headings: List<Text> = ["clinic", "district", "item", "boxes:number", "price:number"]

// A file that's added to another may still have its byte-order mark.
type Style = lower | upper | padded | marked

fn Style.write(self, heading: Str) -> Text {
  match self {
    :lower => heading
    :upper => heading.upper_ascii()
    :padded => " {heading}\u{a0}"
    :marked => "\u{feff}{heading}"
  }
}

test "a second header is refused as one, whatever its columns' order and however it's written" (
  ranks: [u8; 5],
  styles: [Style; 5],
) {
  order = [0, 1, 2, 3, 4].sorted_by(at => ranks[at])
  second = order.map(at => styles[at].write(headings[at])).join(",")
  row = order.map(at => ["b", "n", "ORS", "20", "500"][at]).join(",")
  expect problem_with("{headings.join(",")}\na,n,ORS,10,500\n{second}\n{row}")
    == "line 3: this looks like a second header"
}

test "a row is a header only if both of its names are this table's columns" {
  (clinic, district) = each(("item", "n"), ("a", "district"), ("due", "note"), ("items", "box"))
  expect problem_with("{headings.join(",")}\n{clinic},{district},item,1,1") == "none"
}
