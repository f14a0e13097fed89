fn columns(extra: Str = "note") -> List<Column> {
  figures.parse("clinic,district,item,boxes:number,due:date,{extra}\na,n,,,,").columns
}

fn problem_with(text: Str) -> Text {
  _ = parse(text, columns()) catch e { return e.detail }
  "none"
}

fn problem_in(body: Str) -> Text { problem_with("[clinic en]\n{body}").trim_prefix("line 2: ") }

test "each heading begins a wording" {
  template =
    parse("\u{feff}\n[clinic EN]\na\n[district en]\nb\n [clinic lg like sw] \nc", columns())
  expect template.wordings.keys() == [(:clinic, "en"), (:district, "en"), (:clinic, "lg")]
  expect template.wordings.values().map(wording => wording.locale) == [:en, :en, :sw]
}

test "a mistake in a heading is reported with its line" {
  expect problem_with("") == "line 1: the template has no wordings"
  expect problem_with("Hello") == "line 1: expected a heading such as [clinic en]"
  expect problem_with("[clinic en]\n\n[clinic fr]\na") == "line 1: this wording is empty"
  expect problem_with("[clinic en]\na\n[clinic en]\nb").starts_with("line 3: there's an earlier")
  expect problem_with("[clinic lg]\na").starts_with("line 1: lg isn't built in")

  typo = each("[distrct en]", "[district en", "[district]", "\u{200f}[district ar]")
  expect problem_with("[clinic en]\na\n{typo}\nb").starts_with("line 3: expected a heading")
}

test "a mistake in a wording is reported with its line" {
  expect problem_with("[clinic en]\na\n[clinic fr]\nb\n\{boxs}")
    == "line 5: the table has no column named boxs"
  expect problem_in(`{}`) == "expected a column's name, in lower case"
  expect problem_in(`{latest boxes}`) == "boxes isn't a date column"
  expect problem_in(`boxes}`).starts_with("this } closes nothing")
  expect problem_in(`a\b`).starts_with(`a \ has to come before`)
  expect problem_in(`{boxes item}`).starts_with("expected")
  expect problem_in("a\u{0}") == "it has a control character"
  expect problem_in(`{item}`.repeat(500)) == "none"
  expect problem_in(`{item}`.repeat(501)) == "a wording may have 500 tags"
}

test "a column can't have a keyword's name" {
  expect parse("[clinic en]\na", columns("latest")) fails Refusal { code: :table, .. }
}

test "a condition has to make sense" {
  expect problem_in(`{if boxes}a{end}`) == "expected =, !=, <, <=, > or >="
  expect problem_in(`{if boxes = "1"}a{end}`) == "a number can't be compared with a text"
  expect problem_in(`{if item < "m"}a{end}`) == "texts can be compared only by = and !="
  expect problem_in(`{if item = ""}a{end}`) == "a blank can't be tested for"
  expect problem_in(`{if item = "a\b"}a{end}`).starts_with(`a \ has to come before`)
  expect problem_in(`{if due < 2027-02-30}a{end}`) == "2027-02-30 isn't a number or a date"
}

test "a plural has exactly its language's forms" {
  expected = `in this language a plural has {one}{other}, in that order`
  forms = each(`{other}a`, `{one}a`, `{one}a{few}b{other}c`, `x{one}a{other}b`)
  expect problem_in("\{plural boxes}{forms}\{end}") == expected
  expect problem_in(`{plural item}{one}a{other}b{end}`) == "a plural needs a number"
}

test "tags have to nest" {
  expect problem_in("\{if boxes > 0}\na") == `this tag has no {end}`
  expect problem_in(`a{end}`) == `{end} is out of place`
  expect problem_in(`{if boxes > 0}a{else}b{else}c{end}`) == `{else} is out of place`
  expect problem_in(`{if boxes > 0}`.repeat(19) + `{end}`.repeat(19)) == "none"
  expect problem_in(`{if boxes > 0}`.repeat(400)) == "the tags nest too deeply"
}

test "a list goes by a text or a date, and has no tags between its entries" {
  expect problem_in(`{each boxes}a{end}`) == "a list needs a text or date column"
  expect problem_in(`{each item}a{between}{boxes}{end}`)
    == "what goes between entries can't have tags"
  expect problem_in(`{each item}a{last}b{between}c{end}`) == `{between} is out of place`
}

test "each language may have a notice, which is read as a wording's own words are" {
  text = """
    [correction EN]
    \u{a0}NEW \\\{figures\\} \\
    for you:

    [clinic en]
    a
    [correction lg]
    one
    two
    [correction rw like sw]
    b
    """
  template = parse(text, columns())
  expect template.notices
    == Map.of_pairs([("en", `NEW {figures} for you:`), ("lg", "one\ntwo"), ("rw", "b")])
  expect template.wordings.keys() == [(:clinic, "en")]
}

fn problem_in_notice(body: Str) -> Text { problem_with("[clinic en]\na\n[correction en]\n{body}") }

test "a notice has words and no tags, and is the only one in its language" {
  tag = each(`{boxes}`, `{boxs}`, `{end}`, `{if boxes > 0}a{end}`, `{`)
  expect problem_in_notice("Now\n{tag}:") == "line 5: a notice can't have tags"
  expect problem_in_notice(`Now}`).starts_with("line 4: this } closes nothing")
  expect problem_in_notice("a\n[correction EN like fr]\nb")
    == "line 5: there's an earlier notice in this language"
  expect problem_in_notice("a\n[correction]\nb").starts_with("line 5: expected a heading")
  expect problem_with("[correction en]\na") == "line 1: the template has no wordings"
}

test "a notice has something to see" {
  nothing = each("", " \n\t", "\u{200b}", "\u{2800}", "\u{a0}\u{fffc}", `\`)
  expect problem_in_notice(nothing) == "line 3: this notice is empty"
}

// ## Joined lines

// Between them, these have each kind of tag, constant and escape, and some mistakes.
table Fragment | source: Str {
  words        | "se\u{301}rum [a b] x "
  line         | "a\nb"
  escapes      | `\{\\\}\[`
  value        | `{ item }{latest due}`
  choice       | `{if boxes >= -1.5}a{else}b{end}`
  quoted       | `{if item != "a \{ b"}c{end}`
  dated        | `{if due < 2027-01-14}d{end}`
  plural       | `{plural boxes}{one}box{other}boxes{end}`
  list         | `{each item}{boxes}{between}, {last} and {else}none{end}`
  misspelled   | `{boxs}`
  unended      | `{if boxes > 0}`
}

// Returns the wording's tree, or else its mistake without the line.
fn reading_of(body: Str) -> (List<Node>, Text) {
  template = parse("[clinic en]\n{body}\n", columns()) catch e {
    return ([], "{e.detail.cut(':').1 else ""}")
  }

  (template.wordings.values()[0].nodes, "")
}

test "wherever a backslash breaks a wording's line, it reads as the joined line does" (
  fragments: [Fragment; 2],
  has_return: Bool,
  is_doubled: Bool,
) {
  joined = fragments.map(fragment => fragment.source).join("")
  join = (if has_return { "\\\r\n" } else { "\\\n" }).repeat(if is_doubled { 2 } else { 1 })
  for at in 0..=joined.size {
    before = joined.slice(0, at) else continue

    // Right after an escape's backslash, another would be what it escapes.
    if before.replace(`\\`, "").ends_with(`\`) { continue }
    expect reading_of(before + join + joined[at..]) == reading_of(joined)
  }
}

test "a mistake is reported on the line where it's written, however many were joined" {
  expect problem_with("[clinic en]\na\\\n\\\n\{boxs}\\\nb")
    == "line 4: the table has no column named boxs"
  expect problem_with("[clinic en]\n\{if \\\nboxes > 0}\n\\\n}")
    .starts_with("line 5: this } closes")
  expect problem_with("[clinic en]\na\\\nb\n[clinic fr]\n\{if \\\nboxes > 0}\\\na")
    == `line 5: this tag has no {end}`
}

test "an escaped backslash joins nothing" {
  expect reading_of("a\\\\\nb") == ([Node.words("a\\\nb\n")], "")
  expect reading_of("a\\\\\\\nb") == ([Node.words("a\\b\n")], "")
}

test "a backslash doesn't hide a heading, or a line that would be taken for one" {
  expect parse("[clinic en]\na\\\n[district en]\nb", columns()).wordings.size == 2
  expect problem_with("[clinic en]\na\\\n[clinic lg]\nb").starts_with("line 3: lg isn't built in")
  expect problem_with("[clinic en]\n \\\n[note] a").starts_with("line 3: expected a heading")
  expect reading_of("see \\\n[note]") == reading_of("see [note]")
  expect problem_with("[clinic en]\n\\\n") == "line 1: this wording is empty"
}
