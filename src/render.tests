const header = "clinic,district,item,boxes:number,due:date\n"

const deliveries = """
  a,n,salts,1200,2027-01-14
  a,n,zinc,1,2027-01-14
  b,n,salts,0.5,2027-01-20
  """

// Renders a wording from all the rows, as for their district.
fn fill(body: Str, rows: Str = deliveries, language: Str = "en") -> Text {
  sheet = figures.parse(header + rows)
  wordings = template.parse("[district {language}]\n{body}", sheet.columns)
  render(wordings.values()[0], sheet.rows)
}

// ## Values

test "a number is the rows' sum, and a text is the one that they share" {
  expect fill(`{district}: { boxes }`) == "n: 1,201.5"
  expect fill(`{boxes}`, language: "fr") == "1 201,5"
  expect fill(`{boxes}`, language: "wo like fr") == "1 201,5"
  expect fill(`{distinct clinic}, {earliest due} to {latest due}`) == "2, 14/01/2027 to 20/01/2027"
  expect fill(`{due}`) fails Hold.ambiguous("due", 4)
}

test "a missing value holds the copy back, but only if the wording needs it" {
  rows = "a,n,salts,1,2027-01-14\nb,n,,,"
  expect fill(`{item}`, rows) fails Hold.missing("item", 3)
  expect fill(`{distinct item}`, rows) fails Hold.missing("item", 3)
  expect fill(`{boxes}`, rows) fails Hold.missing("boxes", 3)
  expect fill(each(`{due}`, `{earliest due}`, `{latest due}`), rows) fails Hold.missing("due", 3)
  expect fill(`{district}`, rows) == "n"
}

test "a cell's text is never read as a tag" {
  expect fill(`{item}`, `a,n,{boxes}\,1,`) == `{boxes}\`
}

test "a backslash escapes a special character, or joins two lines" {
  expect fill(`\[\{x\}] \\`) == `[{x}] \`
  expect fill("\none \\\r\ntwo\r\nthree\n\n") == "one two\nthree"
}

test "a copy can't be empty or endless" {
  expect fill(`\`) fails Hold.empty
  expect fill(`{item}{item}`, "a,n,{"x".repeat(40_000)},,") fails Hold.too_long
}
