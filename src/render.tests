import ./refusals

const header = "clinic,district,item,boxes:number,due:date\n"

const deliveries = """
  a,n,salts,1200,2027-01-14
  a,n,zinc,1,2027-01-14
  b,n,salts,0.5,2027-01-20
  """

// Renders a wording from all the rows, as for their district.
fn fill(body: Str, rows: Str = deliveries, language: Str = "en") -> Text {
  sheet = figures.parse(header + rows)
  wordings = template.parse("[district {language}]\n{body}", sheet.columns).wordings
  render(wordings.values()[0], sheet.rows)
}

// ## Values

test "a number is the rows' sum, and a text is the one that they share" {
  expect fill(`{district}: { boxes }`) == "n: 1,201.5"
  expect fill(`{boxes}`, language: "fr") == "1 201,5"
  expect fill(`{boxes}`, language: "wo like fr") == "1 201,5"
  expect fill(`{distinct clinic}, {earliest due} to {latest due}`) == "2, 14/01/2027 to 20/01/2027"
  expect fill(`{due}`) fails Hold.ambiguous("due", 4)
}

test "a missing value holds the copy back, but only if the wording needs it" {
  rows = "a,n,salts,1,2027-01-14\nb,n,,,"
  expect fill(`{item}`, rows) fails Hold.missing("item", 3)
  expect fill(`{distinct item}`, rows) fails Hold.missing("item", 3)
  expect fill(`{boxes}`, rows) fails Hold.missing("boxes", 3)
  expect fill(each(`{due}`, `{earliest due}`, `{latest due}`), rows) fails Hold.missing("due", 3)
  expect fill(`{district}`, rows) == "n"
}

test "a cell's text is never read as a tag" {
  expect fill(`{item}`, `a,n,{boxes}\,1,`) == `{boxes}\`
}

test "a backslash escapes a special character, or joins two lines" {
  expect fill(`\[\{x\}] \\`) == `[{x}] \`
  expect fill("\none \\\r\ntwo\r\nthree\n\n") == "one two\nthree"
}

test "a copy can't be empty or endless" {
  expect fill(`{if boxes < 0}x{end}\`) fails Hold.empty
  expect fill(`{item}{item}`, "a,n,{"x".repeat(40_000)},,") fails Hold.too_long
  long_items = "a,n,{"x".repeat(40_000)},,\na,n,{"y".repeat(40_000)},,"
  expect fill(`{each item}{item}{end}`, long_items) fails Hold.too_long
}

// ## Conditions and plurals

fn holds(condition: Str, rows: Str = deliveries) -> Bool {
  fill("\{if {condition}}yes\{else}no\{end}", rows) == "yes"
}

test "each comparison is right below, at and above its limit" {
  (sign, expected) = each(
    ("<", [true, false, false]),
    ("<=", [true, true, false]),
    ("=", [false, true, false]),
    ("!=", [true, false, true]),
    (">=", [false, true, true]),
    (">", [false, false, true]),
  )
  at = each(0..3)
  row = ["a,n,x,-1.51,2026-12-31", "a,n,x,-1.5,2027-01-01", "a,n,x,0,2027-01-02"][at]
  expect holds("boxes {sign} -1.5", row) == expected[at]
  expect holds("due{sign}2027-01-01", row) == expected[at]
}

test "a condition can compare texts, or two values from the rows" {
  expect holds(`district = "n"`) and holds(`district = "N"`) and not holds(`district = "s"`)
  expect holds("earliest due < latest due") and holds("boxes > distinct item")
}

test "a backslash works in a quoted text as it does outside one" {
  (quoted, item) = each(
    ("polio \\\nvaccine", "polio vaccine"),
    (`ORS\\zinc`, `ORS\zinc`),
    (`kit \{A\}`, `kit {A}`),
  )
  expect holds("item = \"{quoted}\"", "a,n,{item},,")
}

test "rows that spell a name in two ways agree in a condition on a name, but not in print" {
  rows = "a,North,North,,\nA,NORTH,nORTH,,"
  expect holds("item = district", rows) and not holds("clinic = item", rows)
  expect fill(each(`{item}`, `{if item = "North"}yes{end}`), rows) fails Hold.ambiguous("item", 3)
  expect fill(`{each item}{if item = district}{item} {district}{end}{between}, {end}`, rows)
    == "North north, nORTH north"
}

test "beside a name, only A to Z count as lower case, and a bad cell still holds the copy" {
  expect not holds("item = clinic", "i,n,İ,,") and not holds(`clinic = "İ"`, "i,n,,,")
  expect holds("item = district", "a,n,É,,\na,n,é,,") fails Hold.ambiguous("item", 3)
  expect holds("item != district", "a,n,N,,\na,n,,,") fails Hold.missing("item", 3)
  expect holds("district != item", "a,n,N\tx,,") fails Hold.unreadable("item", 2)
}

test "a missing value isn't taken for zero, but a branch that's left out doesn't need its values" {
  body = `{if boxes > 0}Due {due}.{else}Nothing.{end}`
  expect fill(body, "a,n,x,,2027-01-14") fails Hold.missing("boxes", 2)
  expect fill(body, "a,n,x,1,") fails Hold.missing("due", 2)
  expect fill(body, "a,n,x,0,") == "Nothing."
  expect fill(`{if boxes > 0}Soon.{end}`, "a,n,x,0,") fails Hold.empty
}

test "a plural follows the sum, and the wording's language" {
  boxes = `{boxes} {plural boxes}{one}box{other}boxes{end}`
  expect fill(boxes, "a,n,x,1,") == "1 box"
  expect fill(boxes, "a,n,x,1,\nb,n,x,1,") == "2 boxes"
  expect fill(boxes, "a,n,x,0,", "fr") == "0 box"
  expect fill(`{plural boxes}{one}a box{other}boxes{end}`, "a,n,x,,") fails Hold.missing("boxes", 2)

  russian = `{boxes} {plural boxes}{one}коробка{few}коробки{many}коробок{other}коробки{end}`
  expect fill(russian, "a,n,x,1021,", "ru") == "1 021 коробка"
  expect fill(russian, "a,n,x,12,", "ru") == "12 коробок"
}

// ## Lists

const items = `{each item}{if boxes > 0}{boxes} {item}{end}{between}, {last} and `

test "a list has one entry for each value, with the sum of that value's rows" {
  expect fill(items + `{end}`) == "1,200.5 salts and 1 zinc"
  expect fill(items + `{end}`, "a,n,x,1,") == "1 x"
  expect fill(items + `{end}`, "a,n,x,1,\na,n,y,2,\na,n,z,3,") == "1 x, 2 y and 3 z"
  expect fill(`{each due}{due}={boxes}{between};{end}`) == "14/01/2027=1,201;20/01/2027=0.5"
}

test "lists nest" {
  expect fill("\{each clinic}\{clinic}: {items}\{end}\n\{end}")
    == "a: 1,200 salts and 1 zinc\nb: 0.5 salts"
}

test "an entry that comes to nothing leaves no gap" {
  expect fill(items + `{end}`, "a,n,x,1,\na,n,y,2,\na,n,z,0,") == "1 x and 2 y"
  expect fill(items + `{else}nothing for {clinic}{end}`, "a,n,x,0,") == "nothing for a"
  expect fill("Expect {items}\{end}.", "a,n,x,0,") fails Hold.empty_list("item")
}

test "a missing value in one entry holds the whole copy" {
  expect fill(items + `{end}`, "a,n,x,1,\na,n,y,,") fails Hold.missing("boxes", 3)
  expect fill(items + `{end}`, "a,n,x,1,\na,n,,2,") fails Hold.missing("item", 3)
}

// ## Generated templates

table Field | tag: Str        | test: Str {
  item      | "item"          | `item = "x"`
  boxes     | "boxes"         | "boxes > 1"
  due       | "due"           | "due < 2027-01-20"
  latest    | "latest due"    | "earliest due = latest due"
  distinct  | "distinct item" | "distinct item = 1"
}

table Grouping | column: Str {
  clinic       | "clinic"
  item         | "item"
  due          | "due"
}

type Shape =
  | word
  | show(Field)
  | choice(Field, Shape, Shape)
  | plural(Shape)
  | list(Grouping, Shape)
  | filtered(Grouping, Field, Shape)
  | both(Shape, Shape)

fn Shape.source(self) -> Text {
  match self {
    :word => "w"
    :show(field) => "<\{{field.tag}}>"
    :choice(field, a, b) => "\{if {field.test}}{a.source()}\{else}-{b.source()}\{end}"
    :plural(a) => "\{plural boxes}\{one}{a.source()}\{other}s\{end}"
    :list(by, a) => "\{each {by.column}}{a.source()}\{between},\{end}"
    :filtered(by, field, a) =>
      "\{each {by.column}}\{if {field.test}}{a.source()}\{end}" + `{between},{last}&{else}none{end}`
    :both(a, b) => a.source() + b.source()
  }
}

type RowIndex = Int where 0 <= it < 3
type CellIndex = Int where 2 <= it < 5

test "erasing a cell either holds the copy and names that cell, or makes no difference to it" (
  shape: Shape,
  row: RowIndex,
  cell: CellIndex,
) {
  var cells: List<List<Text>> = [
    ["a", "n", "x", "1", "2027-01-14"],
    ["a", "n", "y", "2", "2027-01-14"],
    ["b", "n", "x", "3", "2027-01-20"],
  ]
  full = fill(shape.source(), cells.map(line => line.join(",")).join("\n")) catch Hold(reason) {
    expect reason is :ambiguous(_, _)
    return
  }

  cells[row][cell] = ""
  erased = fill(shape.source(), cells.map(line => line.join(",")).join("\n")) catch Hold(reason) {
    expect reason == :missing(["item", "boxes", "due"][cell - 2], row + 2)
    return
  }

  expect erased == full and not erased.contains("<>")
}

table Failure  | text: Str {
  not_found    | "#N/A"
  reference    | "#REF!"
  value        | "#VALUE!"
  division     | "#DIV/0!"
  unknown_name | "#NAME?"
  number       | "#NUM!"
  null         | "#NULL!"
}

test "a spreadsheet's error holds just the copies that a blank would, however it's pasted" (
  shape: Shape,
  row: RowIndex,
  cell: CellIndex,
) {
  var cells: List<List<Text>> = [
    ["a", "n", "x", "1", "2027-01-14"],
    ["a", "n", "x", "2", "2027-01-14"],
    ["b", "n", "x", "3", "2027-01-14"],
  ]
  cells[row][cell] = ""
  with_blank =
    text_or_hold(() => fill(shape.source(), cells.map(line => line.join(",")).join("\n")))

  for failure in Failure.all {
    text = failure.text
    for pasted in ["{text}", " {text}\u{a0}", "\u{200f} {text} \u{feff}", "#\u{200b}{text[1..]}"] {
      cells[row][cell] = pasted
      expect text_or_hold(() => fill(shape.source(), cells.map(line => line.join(",")).join("\n")))
        == with_blank.replace("missing", "unreadable")
    }
  }
}

test "a text that only resembles a spreadsheet's error is a value" {
  item = each("N/A", "-", "#4 forceps", "#n/a", "#REF", "# N/A", "#N/A yet", "see #REF!")
  expect fill(`{item}`, "a,n,{item},,") == item
}

test "a damaged template is filled in, held, or refused in one line" (
  shape: Shape,
  at: u16,
  removed: RowIndex,
  added: Char,
) {
  source = shape.source()
  start = at % source.size
  damaged = "{source[..start]}{added}{source[min(start + removed, source.size)..]}"
  _ = fill(damaged) catch e {
    match e {
      Hold(_) => return
      refusals.Refusal(reason) => {
        expect reason.code is :template and reason.line().lines().size == 1
        return
      }
    }
  }
}

// Each piece of a text, as a cell has it and as README.md says to write it in a template.
table Piece | cell: Str | source: Str {
  letter    | "a"       | "a"
  accented  | "é"       | "é"
  words     | "b c"     | "b c"
  opening   | `{`       | `\{`
  closing   | `}`       | `\}`
  bracket   | "["       | `\[`
  backslash | `\`       | `\\`
  join      | ""        | "\\\n"
}

test "a text means the same wherever a template can have one" (pieces: List<Piece>) {
  cell = "<" + pieces.map(piece => piece.cell).join("") + ">"
  source = "<" + pieces.map(piece => piece.source).join("") + ">"
  expect fill(source) == cell
  expect fill("\{each clinic}x\{between}{source}\{end}") == "x{cell}x"
  expect fill("\{each clinic}x\{last}{source}\{end}") == "x{cell}x"
  expect holds("item = \"{source}\"", "a,n,{cell},,")
  expect not holds("item = \"{source}\"", "a,n,{cell}\\,,")
}

// ## A model
//
// The proofs start from a parsed wording, and don't say that a copy is ever made. This starts from
// the source, and says what the text or the hold has to be.

type Few = Int where 0 <= it <= 2

// An item is x, y or z, and a day is the 19th, 20th or 21st. A cell that's none is blank.
data ModelRow { line: Size, clinic: Bool, item: Few?, boxes: Few?, day: Few? }

fn ModelRow.cell(self, column: Str) -> Int fails Hold {
  cell: Int? = match column {
    "clinic" => if @clinic { 1 } else { 0 }
    "item" => @item
    "boxes" => @boxes
    else => @day
  }

  cell else fail Hold.missing(column, @line)
}

fn item_text(item: Int) -> Text { ["x", "y", "z"][item] }

fn ModelRow.source(self) -> Text {
  (item, boxes) = (@item.map(n => item_text(n)), @boxes.map(n => "{n}"))
  due = @day.map(n => "2027-01-{19 + n}")
  "{@clinic},n,{item else ""},{boxes else ""},{due else ""}"
}

fn cells(rows: [ModelRow], column: Str) -> List<Int> fails Hold {
  rows.map(row => row.cell(column))
}

fn shared(rows: [ModelRow], column: Str) -> Int fails Hold {
  for row in rows {
    if row.cell(column) != rows[0].cell(column) { fail Hold.ambiguous(column, row.line) }
  }

  rows[0].cell(column)
}

fn Field.shown(self, rows: [ModelRow]) -> Text fails Hold {
  match self {
    :item => item_text(shared(rows, "item"))
    :boxes => "{cells(rows, "boxes").sum()}"
    :due => "{19 + shared(rows, "due")}/01/2027"
    :latest => "{19 + cells(rows, "due").sorted().reversed()[0]}/01/2027"
    :distinct => "{Set.of(cells(rows, "item")).size}"
  }
}

fn Field.passes(self, rows: [ModelRow]) -> Bool fails Hold {
  match self {
    :item => shared(rows, "item") == 0
    :boxes => cells(rows, "boxes").sum() > 1
    :due => shared(rows, "due") == 0
    :latest => Set.of(cells(rows, "due")).size == 1
    :distinct => Set.of(cells(rows, "item")).size == 1
  }
}

fn Grouping.entries(self, rows: [ModelRow]) -> List<List<ModelRow>> fails Hold {
  var keys = List<Int>()
  for key in cells(rows, @column) { keys.push_unique(key) }
  keys.map(key => rows.filter(row => row.cell(@column) == key))
}

fn Shape.meaning(self, rows: [ModelRow]) -> Text fails Hold {
  match self {
    :word => "w"
    :show(field) => "<{field.shown(rows)}>"
    :choice(field, a, b) => if field.passes(rows) { a.meaning(rows) } else { "-" + b.meaning(rows) }
    :plural(a) => if cells(rows, "boxes").sum() == 1 { a.meaning(rows) } else { "s" }
    :list(by, a) => by.entries(rows).map(own => a.meaning(own)).join(",")
    :filtered(by, field, a) => {
      var kept = List<Text>()
      for own in by.entries(rows) {
        if field.passes(own) { kept.push(a.meaning(own)) }
      }

      last = kept.pop() else return "none"
      if kept.is_empty() { last } else { "{kept.join(",")}&{last}" }
    }
    :both(a, b) => a.meaning(rows) + b.meaning(rows)
  }
}

fn text_or_hold<E>(make: fn() -> Text fails Hold | E) -> Text {
  make() catch Hold(reason) { return reason.words() }
}

test "any wording reads as a model says, and is held just when the model says" (
  shape: Shape,
  drawn: [ModelRow; 4],
) {
  for count in 1..=4 {
    with_blanks = List.filled_by(count, at => ModelRow { ..drawn[at], line: at + 2 })
    full = with_blanks.map(row => ModelRow {
      ..row,
      item: row.item else 0,
      boxes: row.boxes else 1,
      day: row.day else 0,
    })

    for rows in [with_blanks, full] {
      source = rows.map(row => row.source()).join("\n")
      expect text_or_hold(() => fill(shape.source(), source))
        == text_or_hold(() => shape.meaning(rows))
    }
  }
}
