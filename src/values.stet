// What a column comes to over some rows: a clinic's, a district's, or those of one entry in a list.
// Clinics and districts share these functions, so a district's figure is never worked out apart.
//
// Each fails with a Hold if any of the rows lacks a value, and none of them skips a row.
import time
import ./figures { Cell, Column, Row }
import ./holds { Hold }
import ./names { Level, Name }
import ./texts { CanonicalText }

pub type Rows = List<Frozen<Row>>

// A number is in hundredths.
pub type Value = text(CanonicalText) | number(Int) | date(time.Date)

pub spec fn lacks(row: Row, column: Column) -> Bool {
  row.cells.get(column.at) is not some(:text(_) | :number(_) | :date(_))
}

spec fn number_in(row: Row, column: Column) -> Int? {
  if row.cells.get(column.at) is some(:number(hundredths)) { hundredths } else { none }
}

pub spec fn sum_of(rows: [Frozen<Row>], column: Column) -> Int {
  rows.sum(row => number_in(row, column) else 0)
}

spec fn date_in(row: Row, column: Column) -> time.Date? {
  if row.cells.get(column.at) is some(:date(date)) { date } else { none }
}

pub spec fn has_value(row: Row, column: Column, value: Value) -> Bool {
  match value {
    :text(words) => row.cells.get(column.at) is some(:text(own)) and own == words
    :number(hundredths) => number_in(row, column) == hundredths
    :date(date) => date_in(row, column) == date
  }
}

// Whether one of the rows has this date, and the rest have dates that aren't before it.
pub spec fn is_earliest(date: time.Date, rows: [Frozen<Row>], column: Column) -> Bool {
  (any row in rows { date_in(row, column) == date })
    and every row in rows { date_in(row, column) is some(own) and date <= own }
}

pub spec fn is_latest(date: time.Date, rows: [Frozen<Row>], column: Column) -> Bool {
  (any row in rows { date_in(row, column) == date })
    and every row in rows { date_in(row, column) is some(own) and own <= date }
}

// Returns the rows of each clinic, or of each district.
pub fn rows_by_owner(rows: [Frozen<Row>], level: Level) -> Map<Name, Rows> {
  // Everyone gets all of their own rows, and nobody else's.
  claim every row in rows { result.has(row.owner(level)) }
  claim every name, owned in result {
    owned.size > 0 and identical(owned, rows.filter(row => row.owner(level) == name))
  }

  rows.group_by(row => row.owner(level))
}

fn gap(row: Row, column: Column) -> Hold {
  if row.cells[column.at] is :blank { return :missing(column.name, row.line) }
  :unreadable(column.name, row.line)
}

fn value_in(row: Row, column: Column) -> Value fails Hold {
  match row.cells[column.at] {
    :text(words) => :text(words)
    :number(hundredths) => :number(hundredths)
    :date(date) => :date(date)
    :blank | :unreadable => fail gap(row, column)
  }
}

pub fn total(rows: [Frozen<Row>], column: Column) -> Int fails Hold {
  claim succeeds == every row in rows { number_in(row, column) is not none }
  claim if succeeds { result == sum_of(rows, column) }

  var sum = 0
  for row in rows {
    :number(hundredths) = row.cells[column.at] else fail gap(row, column)
    sum += hundredths
  }

  sum
}

// Returns the value that all the rows have. Picking one of several would mislead the reader.
pub fn common(rows: [Frozen<Row>], column: Column) -> Value fails Hold {
  require rows.size > 0
  claim succeeds == every row in rows {
    not lacks(row, column) and row.cells.get(column.at) == rows[0].cells.get(column.at)
  }

  claim if succeeds {
    every row in rows { has_value(row, column, result) }
  }

  value = value_in(rows[0], column)
  for row in rows {
    if row.cells[column.at] is :blank | :unreadable { fail gap(row, column) }
    if row.cells[column.at] != rows[0].cells[column.at] {
      fail Hold.ambiguous(column.name, row.line)
    }
  }

  value
}

// Returns the text that all the rows have if A to Z count as a to z, as the first row spells it.
pub fn common_ignoring_case(rows: [Frozen<Row>], column: Column) -> CanonicalText fails Hold {
  require rows.size > 0

  // A missing value holds the copy, and so does another text, but capitals alone never do.
  claim succeeds == every row in rows {
    row.cells.get(column.at) is some(:text(own))
      and rows[0].cells.get(column.at) is some(:text(first))
      and own.lower_ascii() == first.lower_ascii()
  }

  claim if succeeds { rows[0].cells[column.at] is :text(first) and result == first }

  :text(first) = rows[0].cells[column.at] else fail gap(rows[0], column)
  for row in rows {
    :text(own) = row.cells[column.at] else fail gap(row, column)
    if not own.equals_no_case_ascii(first) { fail Hold.ambiguous(column.name, row.line) }
  }

  first
}

// Returns the earliest date and the latest.
pub fn date_range(rows: [Frozen<Row>], column: Column) -> (time.Date, time.Date) fails Hold {
  require rows.size > 0
  claim succeeds == every row in rows { row.cells.get(column.at) is some(:date(_)) }
  claim if succeeds {
    is_earliest(result.0, rows, column) and is_latest(result.1, rows, column)
  }

  :date(first) = rows[0].cells[column.at] else fail gap(rows[0], column)
  var earliest = first, latest = first
  for row in rows {
    :date(date) = row.cells[column.at] else fail gap(row, column)
    if date < earliest { earliest = date }
    if date > latest { latest = date }
  }

  (earliest, latest)
}

// Returns the rows that have each of the column's values, in the order that those first appear.
pub fn groups(rows: [Frozen<Row>], column: Column) -> Map<Cell, Rows> fails Hold {
  claim succeeds == every row in rows { not lacks(row, column) }
  claim if succeeds {
    every row in rows { result.has(row.cells[column.at]) }
  }

  claim if succeeds {
    every cell, group in result {
      group.size > 0 and identical(group, rows.filter(row => row.cells[column.at] == cell))
    }
  }

  for row in rows {
    if row.cells[column.at] is :blank | :unreadable { fail gap(row, column) }
  }

  rows.group_by(row => row.cells[column.at])
}

// **Districts.** A sum over any rows, such as a district's, or its rows for one item, is the sum of
// what each of its clinics has among them.
pub proof fn clinics_add_up(rows: [Frozen<Row>], column: Column) {
  claim rows_by_owner(rows, :clinic).entry_list().sum(clinic => sum_of(clinic.value, column))
    == sum_of(rows, column)

  sum_by_groups(
    rows,
    row => row.owner(:clinic),
    rows_by_owner(rows, :clinic),
    row => number_in(row, column) else 0,
  )
}
