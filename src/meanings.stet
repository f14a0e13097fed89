// What each tag means, for the claims in render.stet. None of this is in the built program.
//
// Each `match` names every case, so a new kind of tag has to be given a meaning here.
part of render

// ## Values

// Whether every row has a value in the column that the operand reads.
spec fn is_known(operand: Operand, rows: [Frozen<Row>]) -> Bool {
  match operand {
    :total(column)
      | :common(column)
      | :earliest(column)
      | :latest(column)
      | :distinct(column) => every row in rows { not values.lacks(row, column) }
    :constant(_) => true
  }
}

spec fn is_value_of(value: Value, operand: Operand, rows: [Frozen<Row>]) -> Bool {
  match operand {
    :total(column) => value is :number(sum) and sum == values.sum_of(rows, column)
    :common(column) => every row in rows { values.has_value(row, column, value) }
    :earliest(column) => value is :date(date) and values.is_earliest(date, rows, column)
    :latest(column) => value is :date(date) and values.is_latest(date, rows, column)
    :distinct(column) => value is :number(count)
      and groups_of(rows, column) is some(groups)
      and count == 100 * groups.size
    :constant(constant) => value == constant
  }
}

// ## Conditions

// Whether `name` is the operand's text in every row, if A to Z count as a to z.
spec fn is_spelled(name: Str, operand: Operand, rows: [Frozen<Row>]) -> Bool {
  match operand {
    :common(column) => every row in rows {
      row.cells.get(column.at) is some(:text(own)) and own.lower_ascii() == name.lower_ascii()
    }
    :constant(value) => value is :text(own) and own == name
    :total(_) | :earliest(_) | :latest(_) | :distinct(_) => false
  }
}

spec fn compares(left: Value, comparison: tags.Comparison, right: Value) -> Bool {
  is_less = (left is :number(a) and right is :number(b) and a < b)
    or (left is :date(a) and right is :date(b) and a < b)
  match comparison {
    :equal => left == right
    :unequal => left != right
    :below => is_less
    :at_most => is_less or left == right
    :above => not is_less and left != right
    :at_least => not is_less
  }
}

// ## Code that claims call
//
// To a proof, each of these is none if the call inside it fails or doesn't return. Otherwise that
// call's own claims say what the answer is.

fn groups_of(rows: [Frozen<Row>], column: Column) -> List<values.Rows>? {
  (values.groups(rows, column) catch _ { return none }).values()
}

fn value_of(operand: Operand, rows: [Frozen<Row>]) -> Value? {
  evaluate(operand, rows) catch _ { return none }
}
