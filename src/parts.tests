import ./characters { retyped }
import ./gateways { MessageSize, Unit }
import ./phones { all_fit, without_labels }

fn parts_of(text: Str, size: MessageSize, unit: Unit = :bytes) -> List<Text> {
  with_labels(divide(text, Gateway { size, unit }))
}

test "parts are numbered, and end after a space where they can" {
  expect parts_of("Short", 20) == ["(1/1) Short"]
  expect parts_of("Vous recevrez 1 200 000 doses", 26)
    == ["(1/2) Vous recevrez ", "(2/2) 1 200 000 doses"]
  expect parts_of("hydrochlorothiazide", 20) == ["(1/2) hydrochlorothi", "(2/2) azide"]
  expect parts_of("amoxicillin:1,200", 20) == ["(1/2) amoxicillin", "(2/2) :1,200"]
}

test "the space before a long word doesn't become a part of its own" {
  expect parts_of("chlorphenamine hydrochlorothiazide", 20)
    == ["(1/3) chlorphenamine", "(2/3)  hydrochloroth", "(3/3) iazide"]
}

test "a number or a character that fits no part holds the copy" {
  expect parts_of("a 123,456,789.05", 20) == ["(1/2) a ", "(2/2) 123,456,789.05"]
  expect parts_of("a 1,123,456,789.5", 20) fails Hold.indivisible
  expect parts_of("e" + "\u{301}".repeat(7), 20) fails Hold.indivisible
}

test "numbers that stand close together are parted only if nothing else fits" {
  expect parts_of("aaaaaaaaaa10%,20%", 20) == ["(1/2) aaaaaaaaaa", "(2/2) 10%,20%"]
  expect parts_of("10%,20%,30%,40%,50%", 20) == ["(1/2) 10%,20%,30%", "(2/2) ,40%,50%"]
  expect parts_of("123,456,789.05\u{a0}mg", 20) == ["(1/2) 123,456,789.05", "(2/2) \u{a0}mg"]
}

test "a number with an invisible character in it stays in one part" {
  expect parts_of("aaaaaaaaaaa12\u{200b}345 x", 20)
    == ["(1/2) aaaaaaaaaaa", "(2/2) 12\u{200b}345 x"]
}

test "labels get more room as they get wider, up to 999 parts" {
  expect parts_of("x".repeat(9 * 14), 20).last() == "(9/9) " + "x".repeat(14)
  expect parts_of("x".repeat(9 * 14 + 1), 20)[9] == "(10/11) " + "x".repeat(12)
  expect parts_of("x".repeat(999 * 10), 20).last() == "(999/999) " + "x".repeat(10)
  expect parts_of("x".repeat(999 * 10 + 1), 20) fails Hold.too_long
}

test "a text message holds 160 GSM characters, or 70 of any others" {
  (character, count) =
    each(("é", 154), ("€", 77), ("[", 77), ("ê", 64), ("`", 64), ("ብ", 64), ("💊", 32))
  expect parts_of(character.repeat(count), 160, :sms).size == 1
  expect parts_of(character.repeat(count + 1), 160, :sms).size == 2
}

// Things that must stay whole. Each number ends in a letter, so that two of them stay apart.
table Piece  | text: Str {
  letter     | "a"
  space      | " "
  line_break | "\n"
  comma      | ", "
  euro       | "€u"
  accented   | "ọ\u{300}"
  flag       | "🇰🇪"
  english    | "-1,200.5"
  french     | "12 000"
  date       | "14/01/2027"
  arabic     | "١٢٣"
  pasted     | "1\u{200b}2\u{200e},3"
}

// Checks that the parts fit, that they add up to `sent`, and that each stops at one of `ends`.
fn check_parts(parts: [Text], gateway: Gateway, sent: Str, ends: Set<Int>) {
  expect all_fit(parts, gateway)
  var joined = ""
  for body in without_labels(parts) {
    joined.add(body)
    expect ends.has(joined.size)
  }

  expect joined == sent
}

type Slack = Int where 0 <= it <= 40

test "any text comes out whole, in parts that fit and that end between its pieces" (
  pieces: List<Piece>,
  unit: Unit,
  slack: Slack,
  is_long: Bool,
) {
  var text = "", ends = Set<Int>()
  for _ in 0..(if is_long { 12 } else { 1 }) {
    for piece in pieces {
      text.add(piece.text)
      ends.add(text.size)
      if piece is :comma | :euro { ends.add(text.size - 1) }
      if piece is :english | :french | :date | :arabic | :pasted {
        text.add("x")
        ends.add(text.size)
      }
    }
  }

  size = slack + if unit is :bytes { 28 } else { 60 }
  parts = parts_of(text, size, unit) catch :too_long {
    // Each part has at least one piece, so only this many can go over the limit on parts.
    expect ends.size > 999
    return
  }

  check_parts(parts, Gateway { size, unit }, text, ends)
}

// ## Plain letters

test "a plain part doesn't end inside a replacement, or inside what was written as a number" {
  expect parts_of("aaaaaaaaaaaaaœ", 20, :plain) == ["(1/2) aaaaaaaaaaaaa", "(2/2) oe"]
  expect parts_of("aaaaaaaaaa1…5", 20, :plain) == ["(1/2) aaaaaaaaaa", "(2/2) 1...5"]
  expect parts_of("hausse de 12\u{a0}%.", 20, :plain) == ["(1/2) hausse de ", "(2/2) 12 %."]
  expect parts_of("vaccin\u{a0}antipolio", 20, :plain) == ["(1/2) vaccin ", "(2/2) antipolio"]
}

test "a character that can't be made plain leaves the whole copy as it is for sms" (text: Text) {
  other = each("✓", "À", "`", "o\u{302}")
  whole = "cœur {text.first_bytes(200)} {other}"
  expect parts_of(whole, 480, :plain) == parts_of(whole, 480, :sms)
}

table Typed  | text: Str {
  letter     | "a"
  space      | " "
  circumflex | "ô"
  ligature   | "Œ"
  ellipsis   | "…"
  apostrophe | "’"
  no_break   | "\u{202f}"
  euro       | "€"
}

test "a plain text comes out whole, in parts that fit and that end between its characters" (
  characters: List<Typed>,
  slack: Slack,
) {
  var text = "", ends = Set<Int>(), sent_size = 0
  for character in characters {
    text.add(character.text)
    sent_size += retyped(character.text).size
    ends.add(sent_size)
  }

  size = 20 + slack
  check_parts(parts_of(text, size, :plain), Gateway { size, unit: :plain }, retyped(text), ends)
}

// ## No-break spaces

table Word | text: Str {
  short    | "de"
  long     | "amoxicilline"
  ligature | "cœur"
  dose     | "500mg"
}

table Gap  | text: Str {
  space    | " "
  newline  | "\n"
  no_break | "\u{a0}"
  narrow   | "\u{202f}"
}

// Returns the last of these offsets that a part from `start` has room for.
fn last_within(offsets: [Int], start: Int, room: Int) -> Int? {
  offsets.last_where(offset => start < offset <= start + room)
}

test "a plain part ends at its last ordinary space, or only if it has none, at a no-break one" (
  words: [(Word, Gap); 6],
  slack: Slack,
) {
  var text = "", ordinary = List<Int>(), no_break = List<Int>()
  for (word, gap) in words {
    // A no-break space stays with a digit that follows it.
    if word is :dose and no_break.last() == retyped(text).size { _ = no_break.pop() }
    text.add("{word.text}{gap.text}")
    end = retyped(text).size
    if gap is :space | :newline { ordinary.push(end) } else { no_break.push(end) }
  }

  text.add("fin")
  ordinary.push(retyped(text).size)
  var start = 0
  for body in divide(text, Gateway { size: 20 + slack, unit: :plain }) {
    room = 20 + slack - "(1/7) ".size
    best = last_within(ordinary, start, room) else last_within(no_break, start, room)
    if best is some(end) and end > start + 1 {  // A part isn't just a space.
      expect start + body.size == end
    }

    start += body.size
  }
}

// ## Lists of numbers

// Each is one number with its marks. Here, _ stands for a no-break space.
table Figure     | text: Str {
  whole          | "12"
  grouped        | "2_500"
  date           | "01/02/2027"
  negative       | "-3"
  fraction       | "-.5"
  spaced_minus   | "−_3"
  price          | "$.50"
  percent        | "50%"
  spaced_percent | "12_%"
  euros          | "1_200_€"
  trailing_off   | "7…"
}

// None of these leaves just one character between two figures' digits.
table Separator  | text: Str {
  comma          | ", "
  no_break_comma | ",_"
  dash           | "_–_"
  slash          | "_/_"
  semicolon      | "_; "
  hyphens        | "--"
  brackets       | ")("
  word           | "_et_"
  gap            | "__"
}

// Each has a size that leaves room for any Figure with a Separator's marks, but not for a list.
table Narrow | unit: Unit | size: Int {
  bytes      | :bytes     | 28
  sms        | :sms       | 51
  plain      | :plain     | 22
}

fn check_list(pieces: [(Figure, Str)], no_break: Str, gateway: Gateway) {
  var text = "", inside = Set<Int>(), sent_size = 0
  for (figure, separator) in pieces {
    (written, after) = (figure.text.replace("_", no_break), separator.replace("_", no_break))
    text.add(written + after)
    sizes = [written, after].map(piece => if gateway.unit is :plain {
      retyped(piece).size
    } else {
      piece.size
    })

    for offset in 1..sizes[0] { inside.add(sent_size + offset) }
    sent_size += sizes.sum()
  }

  var end = 0
  for body in divide(text, gateway) {
    end += body.size
    expect not inside.has(end)
  }

  expect end == sent_size
}

type Little = Int where 0 <= it <= 12

test "any list of numbers is sent in any unit, with each number whole in one part" (
  entries: [(Figure, Separator); 8],
  is_narrow: Bool,
  narrow: Narrow,
  slack: Little,
) {
  check_list(
    entries.map(((figure, separator)) => (figure, separator.text)),
    if is_narrow { "\u{202f}" } else { "\u{a0}" },
    Gateway { size: narrow.size + slack, unit: narrow.unit },
  )
}

// One mark or space is enough between two numbers, if either has a mark of its own there.
test "so is a list whose numbers' own marks are all that keeps them apart" {
  figure = each(Figure.negative, :fraction, :percent, :spaced_percent, :euros, :trailing_off)
  (separator, narrow) = (each(",", "/", "_"), each(Narrow.all))
  pieces = List.filled(20, (figure, separator))
  for slack in 0..12 {
    check_list(pieces, "\u{a0}", Gateway { size: narrow.size + slack, unit: narrow.unit })
  }
}
