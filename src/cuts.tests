import ./characters { all_gaps, all_invisible, all_with, retyped }

// Puts a bar wherever the text may be cut, which is a broken one for a last resort.
fn marked(text: Str) -> Text { marked_at(text, find(text)) }

fn marked_at(text: Str, cuts: [Cut]) -> Text {
  var shown = "", start = 0
  for at, cut in cuts {
    if cut is :forbidden { continue }
    shown.add(text[start..at] + if cut is :last_resort { "¦" } else { "|" })
    start = at
  }

  shown.trim_suffix("|")
}

test "a number is never cut, however it's written" {
  number = each(
    "1200",
    "1,234,567.5",
    "1 200,05",
    "1\u{202f}200",
    "1'200",
    "-0.05",
    "\u{2212}3",
    "-.5",
    "50%",
    "1½",
    "14/01/2027",
    "08:30",
    "+254 712 345 678",
    "١٬٢٠٠٫٥",
    "१२,३४५",
  )
  expect marked("a{number}b") == "a|{number}|b"
}

// README.md gives this as a limit.
test "two characters between digits end a number, as in a bracketed area code" {
  expect marked("(020) 123 4567").ends_with(" |123 4567")
  expect marked("020 123 4567") == "020 123 4567"
}

// The proof of `find` takes each character's class as given, so this tries them all.
test "any script's digits, and any punctuation, sign or space between digits, stay in the number" {
  for c in all_with(each("N", "P", "Sc", "Sm", "Zs")) { expect marked("a1{c}2b") == "a|1{c}2|b" }
}

test "after a digit and a no-break space, a sign stays in the number, and any mark stays if it can" {
  no_break = each("\u{a0}", "\u{2007}", "\u{202f}")
  signs = all_with("Sc") + "%‰٪％".char_list()
  for c in all_with(each("P", "Sc", "Sm")) {
    bar = if signs.has(c) { "" } else { "¦" }
    expect marked("a12{no_break}{c}b") == "a|12{bar}{no_break}{bar}{c}|b"
  }
}

test "a character is never cut, however many code points it has" {
  character = each("é", "ọ\u{300}", "e\u{301}", "ብ", "بّ", "क्षि", "🇰🇪", "👩🏾\u{200d}⚕\u{fe0f}")
  expect marked("a{character}{character}b") == "a|{character}|{character}|b"
}

expect marked("🇰🇪🇰🇪12") == "🇰🇪|🇰🇪|12"
expect marked("10, 20\n30") == "10,| |20|\n|30"
expect find("a b") == [:forbidden, :inside_word, :after_space, :after_space]

// Here, _ stands for a no-break space.
test "two characters between digits can be cut, but not away from a number's own marks" {
  expected = each(
    "1,¦_|2",
    "1¦_|–_2",
    "1_%¦_|2_%",
    "1_€¦/2_€",
    "1%¦,2%",
    "-1,¦-2",
    "-1¦_¦-2",
    "-.5¦_|-.5",
    "1¦_¦_¦2",
    "N|o|_¦5¦_|m|g",
    "12_€50",
  )
  text = expected.replace("|", "").replace("¦", "").replace("_", "\u{a0}")
  expect marked(text).replace("\u{a0}", "_") == expected
}

// ## Invisible characters

test "an invisible character doesn't make two numbers of one" {
  number = each(
    "12\u{200b}345",
    "1\u{ad}\u{feff}2",
    "1\u{2060}\u{2060}\u{2060}2",
    "1\u{200e},\u{200e}200",
    "1\u{2060} \u{200f}200",
    "-\u{61c}٥",
    "50\u{200f}%",
  )
  expect marked("a{number}b") == "a|{number}|b"
}

test "that goes for every character that draws nothing" {
  for c in all_invisible() { expect marked("1{c}2{c},{c}3") == "1{c}2{c},{c}3" }
  for c in all_gaps() { expect marked("1{c}2") == "1{c}2" }
}

// Outside a number they're no obstacle, so a long run of them doesn't hold a copy.
expect marked("1\u{200b}\u{200b}a \u{200f}2") == "1|\u{200b}|\u{200b}|a| |\u{200f}|2"

// ## Plain letters

fn marked_plain(text: Str) -> Text { marked_at(letters.make_plain(text), find_in_plain(text)) }

test "what's written as one character or one number stays whole in plain letters" {
  (written, plain) = each(
    ("œ", "oe"),
    ("Œ", "OE"),
    ("…", "..."),
    ("1…5", "1...5"),
    ("12\u{a0}%", "12 %"),
    ("1\u{202f}200\u{a0}€", "1 200 €"),
    ("\u{2212}\u{a0}3", "- 3"),
    ("1’200–1’300", "1'200-1'300"),
  )
  expect marked_plain("é{written}ô") == "é|{plain}|o"
}

// Elsewhere, a no-break space is the next best place to an ordinary one.
expect find_in_plain("a\u{a0}b\u{202f}:")
  == find("a b :")[..5].map(cut => if cut is :after_space { Cut.after_no_break_space } else { cut })
    + [Cut.after_space]

expect marked_plain("5\u{a0}mg") == "5¦ |m|g"

table Typed      | text: Str {
  letter         | "é"
  circumflex     | "ô"
  ligature       | "œ"
  digit          | "1"
  space          | " "
  no_break_space | "\u{a0}"
  percent        | "%"
  dash           | "–"
  ellipsis       | "…"
  line_break     | "\n"
}

test "a plain text may be cut just where the written one may" (characters: List<Typed>) {
  text = characters.map(typed => "{typed.text}").join("")
  expect marked_plain(text) == retyped(marked(text))
}
