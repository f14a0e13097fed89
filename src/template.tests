fn columns(extra: Str = "note") -> List<Column> {
  figures.parse("clinic,district,item,boxes:number,due:date,{extra}\na,n,,,,").columns
}

fn problem_with(text: Str) -> Text {
  _ = parse(text, columns()) catch e { return e.detail }
  "none"
}

fn problem_in(body: Str) -> Text { problem_with("[clinic en]\n{body}").trim_prefix("line 2: ") }

test "each heading begins a wording" {
  template =
    parse("\u{feff}\n[clinic EN]\na\n[district en]\nb\n [clinic lg like sw] \nc", columns())
  expect template.keys() == [(:clinic, "en"), (:district, "en"), (:clinic, "lg")]
  expect template.values().map(wording => wording.locale) == [:en, :en, :sw]
}

test "a mistake in a heading is reported with its line" {
  expect problem_with("") == "line 1: the template has no wordings"
  expect problem_with("Hello") == "line 1: expected a heading such as [clinic en]"
  expect problem_with("[clinic en]\n\n[clinic fr]\na") == "line 1: this wording is empty"
  expect problem_with("[clinic en]\na\n[clinic en]\nb").starts_with("line 3: there's an earlier")
  expect problem_with("[clinic lg]\na").starts_with("line 1: lg isn't built in")

  typo = each("[distrct en]", "[district en", "[district]", "\u{200f}[district ar]")
  expect problem_with("[clinic en]\na\n{typo}\nb").starts_with("line 3: expected a heading")
}

test "a mistake in a wording is reported with its line" {
  expect problem_with("[clinic en]\na\n[clinic fr]\nb\n\{boxs}")
    == "line 5: the table has no column named boxs"
  expect problem_in(`{}`) == "expected a column's name, in lower case"
  expect problem_in(`{latest boxes}`) == "boxes isn't a date column"
  expect problem_in(`boxes}`).starts_with("this } closes nothing")
  expect problem_in(`a\b`).starts_with(`a \ has to come before`)
  expect problem_in(`{boxes item}`).starts_with("expected")
  expect problem_in("a\u{0}") == "it has a control character"
  expect problem_in(`{item}`.repeat(500)) == "none"
  expect problem_in(`{item}`.repeat(501)) == "a wording may have 500 tags"
}

test "a column can't have a keyword's name" {
  expect parse("[clinic en]\na", columns("latest")) fails Refusal { code: :table, .. }
}
