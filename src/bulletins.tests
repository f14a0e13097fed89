const items = `{each item}{item}={boxes}{between} {end}`
const wordings = "[clinic en]\n{items}\n[district en]\n{items}"

type Small = Int where 0 <= it <= 3
type Boxes = Int where -999 <= it <= 999

// Clinics 0 and 1 are in district 0, and the others are in district 1. So names are used twice.
data Line { clinic: Small, item: Small, boxes: Boxes? }

fn bulletin_of(lines: [Line]) -> Bulletin {
  var text = "clinic,district,item,boxes:number\n"
  for line in lines {
    text.add("{line.clinic},{line.clinic / 2},i{line.item},{line.boxes.map(n => "{n}") else ""}\n")
  }

  parse(text, wordings)
}

// Reads the figures back out of a copy, or returns none if it's held.
fn figures_in(bulletin: Bulletin, level: Level, name: Int) -> Map<Text, Int>? {
  text = bulletin.text_for(Recipient { level, name: "{name}" }, "en") catch e {
    return if e is :no_rows { Map() } else { none }
  }

  var found = Map<Text, Int>()
  for entry in text.words() {
    (item, boxes) = entry.cut('=')
    found[item] = boxes?.replace(",", "").to_int() else panic("{entry} has no number")
  }

  found
}

fn check_copies(lines: [Line]) {
  bulletin = bulletin_of(lines)
  for district in 0..2 {
    var sums = Map<Text, Int>(), is_complete = true
    for clinic in [2 * district, 2 * district + 1] {
      own_lines = lines.filter(line => line.clinic == clinic)
      received = figures_in(bulletin, :clinic, clinic)
      if own_lines.any(line => line.boxes is none) {
        expect received is none
        is_complete = false
        continue
      }

      var expected = Map<Text, Int>()
      for line in own_lines {
        expected.get_or_insert("i{line.item}", 0) += line.boxes else 0
      }

      expect received == expected
      for item, boxes in expected { sums.get_or_insert(item, 0) += boxes }
    }

    expect figures_in(bulletin, :district, district) == if is_complete { some(sums) } else { none }
  }
}

test "each clinic gets its own figures and its district their sums, unless one is missing" (
  first: Line,
  rest: List<Line>,
) {
  lines = [first] + rest
  check_copies(lines)
  check_copies(lines.map(line => Line { ..line, boxes: line.boxes else 7 }))
}

test "nobody gets another language in place of their own" {
  bulletin = bulletin_of([Line { clinic: 0, item: 0, boxes: 1 }])
  expect bulletin.text_for(Recipient { level: :clinic, name: "0" }, "fr") fails Hold.no_wording(
    "fr"
  )
}

test "what isn't UTF-8 is refused" {
  expect parse([0xff], wordings) fails Refusal { code: :table, .. }
  expect parse("clinic,district\na,n", [0xff]) fails Refusal { code: :template, .. }
}
