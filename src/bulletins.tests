import unicode

const items = `{each item}{item}={boxes}{between} {end}`
const wordings = "[clinic en]\n{items}\n[district en]\n{items}\n"

type Small = Int where 0 <= it <= 3
type Boxes = Int where -999 <= it <= 999

// Clinics 0 and 1 are in district 0, and the others are in district 1. So names are used twice.
data Line { clinic: Small, item: Small, boxes: Boxes? }

fn bulletin_of(lines: [Line]) -> Bulletin {
  var text = "clinic,district,item,boxes:number\n"
  for line in lines {
    text.add("{line.clinic},{line.clinic / 2},i{line.item},{line.boxes.map(n => "{n}") else ""}\n")
  }

  parse(text, wordings)
}

// Reads the figures back out of a copy, or returns none if it's held.
fn figures_in(bulletin: Bulletin, level: Level, name: Int) -> Map<Text, Int>? {
  text = bulletin.text_for(Recipient { level, name: "{name}" }, "en") catch e {
    return if e is :no_rows { Map() } else { none }
  }

  var found = Map<Text, Int>()
  for entry in text.words() {
    (item, boxes) = entry.cut('=')
    found[item] = boxes?.replace(",", "").to_int() else panic("{entry} has no number")
  }

  found
}

fn check_copies(lines: [Line]) {
  bulletin = bulletin_of(lines)
  for district in 0..2 {
    var sums = Map<Text, Int>(), is_complete = true
    for clinic in [2 * district, 2 * district + 1] {
      own_lines = lines.filter(line => line.clinic == clinic)
      received = figures_in(bulletin, :clinic, clinic)
      if own_lines.any(line => line.boxes is none) {
        expect received is none
        is_complete = false
        continue
      }

      var expected = Map<Text, Int>()
      for line in own_lines {
        expected.get_or_insert("i{line.item}", 0) += line.boxes else 0
      }

      expect received == expected
      for item, boxes in expected { sums.get_or_insert(item, 0) += boxes }
    }

    expect figures_in(bulletin, :district, district) == if is_complete { some(sums) } else { none }
  }
}

test "each clinic gets its own figures and its district their sums, unless one is missing" (
  first: Line,
  rest: List<Line>,
) {
  lines = [first] + rest
  check_copies(lines)
  check_copies(lines.map(line => Line { ..line, boxes: line.boxes else 7 }))
}

test "nobody gets another language in place of their own" {
  bulletin = bulletin_of([Line { clinic: 0, item: 0, boxes: 1 }])
  expect bulletin.text_for(Recipient { level: :clinic, name: "0" }, "fr") fails Hold.no_wording(
    "fr"
  )
}

test "what isn't UTF-8 is refused" {
  expect parse([0xff], wordings) fails Refusal { code: :table, .. }
  expect parse("clinic,district\na,n", [0xff]) fails Refusal { code: :template, .. }
  expect parse("clinic,district\na,n", [0xff, '\n']) fails refusal(:template, "it isn't UTF-8")
}

// ## Comparing texts

// Two clinics, their district, and a text that is nobody's name.
table Word | lower_case: Str {
  a        | "amani"
  z        | "zone-2.b"
  district | "north"
  nobody   | "north kivu"
}

// The bits of a Capitals say which letters are written as capitals.
type Capitals = u8
data Spelling { word: Word, capitals: Capitals }

fn Spelling.text(self) -> Text {
  var text = ""
  for at, c in @word.lower_case.char_list() {
    text.add(if (@capitals >> (at % 8)) & 1 == 1 { "{c}".upper_ascii() } else { "{c}" })
  }

  text
}

type Side = clinic | district | hub | depot | quoted

// `cells` are in Side's order.
data SpelledRow { line: Size, cells: [Spelling?; 4] }
data Question { left: Side, is_negated: Bool, right: Side, quoted: Spelling }

fn Question.source(self) -> Text {
  sign = if @is_negated { "!=" } else { "=" }
  right = if @right is :quoted { "\"{@quoted.text()}\"" } else { @right.name }
  "\{if {@left.name} {sign} {right}}yes\{else}no\{end}"
}

// This is a slow model. Beside a name, a text stands for its Word, and otherwise for its spelling.
fn Question.meaning(self, side: Side, rows: [SpelledRow]) -> Text fails Hold {
  is_about_names = @left is :clinic | :district or @right is :clinic | :district
  var meanings = List<Text>()
  for row in rows {
    cell = if side is :quoted { some(@quoted) } else { row.cells[Int(side)] }
    spelling = cell else fail Hold.missing(side.name, row.line)
    meanings.push(if is_about_names { spelling.word.name } else { spelling.text() })
    if meanings.last() != meanings.first() { fail Hold.ambiguous(side.name, row.line) }
  }

  meanings[0]
}

// Returns the branch that each group of rows should take, or why the copy should be held.
fn Question.answers(self, groups: [List<SpelledRow>]) -> Text {
  answers = groups.map(rows => {
    are_same = @meaning(@left, rows) == @meaning(@right, rows)
    if are_same != @is_negated { "yes" } else { "no" }
  }) catch Hold(reason) {
    return reason.words()
  }

  answers.join(" ")
}

fn Bulletin.text_or_hold(self, level: Level, name: Name, language: Name) -> Text {
  @text_for(Recipient { level, name }, language) catch Hold(reason) { return reason.words() }
}

// Asks the question of each clinic, of their district, and of each entry in the district's list.
fn check_question(question: Question, rows: List<SpelledRow>) {
  lines = rows.map(row => row.cells.map(cell => cell?.text() else "").join(","))
  choice = question.source()
  bulletin = parse(
    "clinic,district,hub,depot\n{lines.join("\n")}",
    "[clinic en]\n{choice}\n[district en]\n{choice}\n"
      + "[district fr]\n\{each clinic}{choice}\{between} \{end}\n",
  )

  clinics = rows.group_by(row => row.cells[0]?.word else panic("a row has a clinic"))
  for clinic, own in clinics {
    expect bulletin.text_or_hold(:clinic, clinic.lower_case, "en") == question.answers([own])
  }

  expect bulletin.text_or_hold(:district, "north", "en") == question.answers([rows])
  expect bulletin.text_or_hold(:district, "north", "fr") == question.answers(clinics.values())
}

data DrawnRow { is_a: Bool, clinic: Capitals, district: Capitals, hub: Spelling?, depot: Capitals }

test "capitals make no difference to a condition on a name, and do to one on other texts" (
  drawn: [DrawnRow; 3],
  quoted: Spelling,
) {
  // The depot is the row's own clinic, so rows often agree on a name but not on its spelling.
  rows = List.filled_by(3, at => {
    row = drawn[at]
    clinic = if row.is_a { Word.a } else { :z }
    SpelledRow {
      line: at + 2,
      cells: [
        Spelling { word: clinic, capitals: row.clinic },
        Spelling { word: :district, capitals: row.district },
        row.hub,
        Spelling { word: clinic, capitals: row.depot },
      ],
    }
  })

  for left in Side.all.filter(side => side is not :quoted) {
    for right in Side.all {
      for is_negated in [false, true] {
        check_question(Question { left, is_negated, right, quoted }, rows)
      }
    }
  }
}

// ## Texts that look the same

// A reader can tell each of these from the others.
table Item | text: Str {
  vitamin  | "vitamine A"
  run_on   | "vitamineA"
  accented | "sérum 10 ml"
  typed    | "serum 10 ml"
}

const gaps: List<Text> = [" ", "  ", "\u{a0}", "\u{202f}", " \u{3000}", " \u{200b} "]
const hidden: List<Text> = ["", "\u{200b}", "\u{ad}", "\u{200f}", "\u{feff}", "\u{200d}\u{fe0f}"]

// One way to write an item. `at` says where the hidden characters go.
data Typing { item: Item, gap: u8, hidden: u8, at: u8, is_decomposed: Bool, is_padded: Bool }

fn Typing.text(self) -> Text {
  gap = gaps[@gap % gaps.size]
  letters = (if @is_decomposed { unicode.nfd(@item.text) } else { "{@item.text}" }).char_list()
  var pieces = letters.map(c => if c == ' ' { gap } else { "{c}" })
  if @is_padded { pieces = [gap] + pieces + [gap] }
  pieces.insert(@at % (pieces.size + 1), hidden[@hidden % hidden.size])
  pieces.join("")
}

fn Typing.printed(self) -> Text { unicode.nfc(unicode.trim(@text())) }

data TypedRow { is_a: Bool, item: Typing, usual: Typing }

fn yes_or_no(answer: Bool) -> Str {
  if answer { "yes" } else { "no" }
}

// The model goes by each cell's Item, and never looks at its text.
test "however a text is typed, it's in the same entry and branch, and prints as its first row's" (
  drawn: [TypedRow; 4],
  quoted: Typing,
) {
  owners = drawn.map(row => if row.is_a { "a" } else { "b" })
  lines = List.filled_by(4, at => {
    "{owners[at]},n,{drawn[at].item.text()},{drawn[at].usual.text()},{1 << at}"
  })

  wording = `{distinct item}{each item};{item}={boxes} {if item = "`
    + quoted.text()
    + `"}yes{else}no{end}{each usual} {if usual != item}yes{else}no{end}{end}{end}`
  bulletin = parse(
    "clinic,district,item,usual,boxes:number\n{lines.join("\n")}",
    "[clinic en]\n{wording}\n[district en]\n{wording}\n",
  )

  for (level, name) in [(Level.clinic, owners[0]), (Level.district, "n")] {
    own = [0, 1, 2, 3].filter(at => level is :district or owners[at] == name)
    entries = own.group_by(at => drawn[at].item.item)
    var expected = "{entries.size}"
    for item, rows in entries {
      expected.add(";{drawn[rows[0]].item.printed()}={rows.sum(at => 1 << at)}")
      expected.add(" {yes_or_no(item == quoted.item)}")
      for usual in Set.of(rows.map(at => drawn[at].usual.item)) {
        expected.add(" {yes_or_no(usual != item)}")
      }
    }

    expect bulletin.text_or_hold(level, name, "en") == expected
  }
}

// ## Columns of numbers

table Heading | source: Str {
  bare        | "boxes"
  number      | "boxes:number"
  text        | "boxes:text"
}

// A number as offices in different countries write it, and what may be pasted along with it.
data Written { thousands: Boxes, mark: u8, has_cents: Bool, hidden: u8, at: u8, is_padded: Bool }

fn Written.cell(self) -> Text {
  (group, point) = [("", "."), (",", "."), (".", ","), (" ", ","), ("\u{202f}", ",")][@mark % 5]
  number = "{@thousands}{group}000" + if @has_cents { "{point}00" } else { "" }
  var pieces = (if @is_padded { "\u{a0}{number} " } else { number }).chars.map(c => "{c}")
  pieces.insert(@at % (pieces.size + 1), hidden[@hidden % hidden.size])
  pieces.join("")
}

test "a district is told no figure but the sum of a column of numbers, unless it's headed :text" (
  amount: Written,
  heading: Heading,
) {
  rows = "clinic,district,{heading.source}\na,n,\"{amount.cell()}\"\nb,n,\"{amount.cell()}\""
  bulletin = parse(rows, "[district en]\n\{boxes}\n") catch e {
    expect heading is :bare and e.code is :table
    return
  }

  told = bulletin.text_or_hold(:district, "n", "en")
  if heading is :text {
    expect told == unicode.trim(amount.cell())
  } else {
    expect told == (2_000 * amount.thousands).with_commas() or told == "unreadable boxes line 2"
  }
}

// ## Templates that were cut off

table Phrase | source: Str  | text: Str {
  date       | "2027-01-25" | "2027-01-25"
  accented   | "dépôt ✓"    | "dépôt ✓"
  tag        | `{boxes}`    | "10"
  escape     | `\{`         | `{`
}

type Phrases = List<(Phrase, Phrase)> where it.size <= 8

test "wherever a template is cut off, it's refused at its last line, or each line sent is whole" (
  lines: Phrases,
  has_returns: Bool,
) {
  line_end = if has_returns { "\r\n" } else { "\n" }
  source = "[clinic fr]{line_end}"
    + lines.map(((first, second)) => "{first.source} {second.source}{line_end}").join("")
  whole_lines = lines.map(((first, second)) => "{first.text} {second.text}")
  for size in reverse 0..=source.size {
    arrived = source.bytes[..size]
    ended = arrived.count(byte => byte == '\n')
    bulletin = parse("clinic,district,boxes:number\na,n,10", arrived) catch e {
      expect e.code is :template
      if arrived == "[clinic fr]{line_end}" {
        expect e.detail == "line 1: this wording is empty"
      } else {
        expect arrived.last() != '\n' and e.detail.starts_with("line {ended + 1}: ")
        expect e.detail.contains("line feed") and e.detail.contains("bytes")
      }

      continue
    }

    expect bulletin.text_or_hold(:clinic, "a", "fr") == whole_lines[..ended - 1].join("\n")
  }
}
