const item = Column { at: 2, name: "item", kind: :text }
const boxes = Column { at: 3, name: "boxes", kind: :number }
const due = Column { at: 4, name: "due", kind: :date }

fn rows_of(lines: [Str]) -> Rows {
  figures.parse("clinic,district,item,boxes:number,due:date\n" + lines.join("\n")).rows
}

fn january(day: Int) -> time.Date { time.Date.of(2027, 1, day) else panic("no such day") }

test "numbers add up exactly" {
  expect total(rows_of(["a,n,x,0.1,", "b,n,x,0.2,", "b,n,x,-1,"]), boxes) == -70
}

test "the largest table's total doesn't overflow" {
  rows = rows_of(List.filled(50_000, "a,n,x,999999999999.99,"[..]))
  expect total(rows, boxes) == 4_999_999_999_999_950_000
}

test "there's no total if any row lacks its number" {
  expect total(rows_of(["a,n,x,1,", "b,n,x,,"]), boxes) fails Hold.missing("boxes", 3)
  expect total(rows_of(["a,n,x,n/a,", "b,n,x,1,"]), boxes) fails Hold.unreadable("boxes", 2)
}

test "rows have a value in common only if every one has it" {
  expect common(rows_of(["a,n,sél,,", "b,n,se\u{301}l,,"]), item) == :text("sél")
  expect common(rows_of(["a,n,x,,", "b,n,y,,"]), item) fails Hold.ambiguous("item", 3)
  expect common(rows_of(["a,n,x,,", "b,n,,,"]), item) fails Hold.missing("item", 3)
  expect common(rows_of(["a,n,,,", "b,n,,,"]), item) fails Hold.missing("item", 2)
}

test "dates needn't be in order" {
  lines: List<Str> = ["a,n,x,1,2027-01-14", "a,n,x,1,2027-01-30", "a,n,x,1,2027-01-02"]
  expect date_range(rows_of(lines), due) == (january(2), january(30))
  expect date_range(rows_of(lines + ["a,n,x,1,"]), due) fails Hold.missing("due", 5)
}

test "groups keep the table's order, and a row with no value isn't left out" {
  by_item = groups(rows_of(["a,n,y,1,", "a,n,x,2,", "b,n,y,3,"]), item)
  expect by_item.values().map(rows => total(rows, boxes)) == [400, 200]
  expect groups(rows_of(["a,n,y,1,", "a,n,,2,"]), item) fails Hold.missing("item", 3)
}
