// What each tag means, for the claims in render.stet. None of this is in the built program.
//
// Each `match` names every case, so a new kind of tag has to be given a meaning here.
part of render

// ## Values

// Whether every row has a value in the column that the operand reads.
spec fn is_known(operand: Operand, rows: [Frozen<Row>]) -> Bool {
  match operand {
    :total(column)
      | :common(column)
      | :earliest(column)
      | :latest(column)
      | :distinct(column) => every row in rows { not values.lacks(row, column) }
    :constant(_) => true
  }
}

spec fn is_value_of(value: Value, operand: Operand, rows: [Frozen<Row>]) -> Bool {
  match operand {
    :total(column) => value is :number(sum) and sum == values.sum_of(rows, column)
    :common(column) => every row in rows { values.has_value(row, column, value) }
    :earliest(column) => value is :date(date) and values.is_earliest(date, rows, column)
    :latest(column) => value is :date(date) and values.is_latest(date, rows, column)
    :distinct(column) => value is :number(count)
      and groups_of(rows, column) is some(groups)
      and count == 100 * groups.size
    :constant(constant) => value == constant
  }
}

spec fn is_written_as(
  text: Str,
  value: Value,
  operand: Operand,
  rows: [Frozen<Row>],
  locale: Locale,
) -> Bool {
  match value {
    :text(canonical) => if operand is :common(column) {
      rows.first()?.spelling(column) is some(spelling) and text == spelling
    } else {
      text == canonical
    }
    :number(hundredths) => text == locale.number_text(hundredths)
    :date(date) => text == locale.date_text(date)
  }
}

// ## Conditions

// Whether `name` is the operand's text in every row, if A to Z count as a to z.
spec fn is_spelled(name: Str, operand: Operand, rows: [Frozen<Row>]) -> Bool {
  match operand {
    :common(column) => every row in rows {
      row.cells.get(column.at) is some(:text(own)) and own.lower_ascii() == name.lower_ascii()
    }
    :constant(value) => value is :text(own) and own == name
    :total(_) | :earliest(_) | :latest(_) | :distinct(_) => false
  }
}

spec fn compares(left: Value, comparison: tags.Comparison, right: Value) -> Bool {
  is_less = (left is :number(a) and right is :number(b) and a < b)
    or (left is :date(a) and right is :date(b) and a < b)
  match comparison {
    :equal => left == right
    :unequal => left != right
    :below => is_less
    :at_most => is_less or left == right
    :above => not is_less and left != right
    :at_least => not is_less
  }
}

// ## Wordings

// Whether the node has every value that it needs, in each branch that's taken and each entry.
spec fn is_complete(node: Node, rows: [Frozen<Row>], locale: Locale) -> Bool {
  match node {
    :words(_) => true
    :show(operand) =>
      is_known(operand, rows) and written(operand, rows, locale) is some(text) and text.size > 0
    :choice(condition, then, otherwise) => {
      if not is_known(condition.left, rows) or not is_known(condition.right, rows) { return false }
      answer = answer_to(condition, rows) else return false
      if answer { are_complete(then, rows, locale) } else { are_complete(otherwise, rows, locale) }
    }
    :plural(count, forms) => {
      form = form_for(count, rows, locale) else return false
      is_known(count, rows) and forms.get(form) is some(nodes) and are_complete(nodes, rows, locale)
    }
    :list(listing) => {
      groups = groups_of(rows, listing.column) else return false
      (every row in rows { not values.lacks(row, listing.column) })
        and (every group in groups { are_complete(listing.entry, group, locale) })
        and (entries_of(listing.entry, groups, locale).size > 0
          or (listing.otherwise is some(nodes) and are_complete(nodes, rows, locale)))
    }
  }
}

spec fn are_complete(nodes: [Node], rows: [Frozen<Row>], locale: Locale) -> Bool {
  every node in nodes { is_complete(node, rows, locale) }
}

// The text of a node that's complete.
spec fn text_of_node(node: Node, rows: [Frozen<Row>], locale: Locale) -> [u8] {
  decreases weight(node)

  match node {
    :words(words) => words
    :show(operand) => written(operand, rows, locale) else ""
    :choice(condition, then, otherwise) => if answer_to(condition, rows) == true {
      filled_in(then, rows, locale)
    } else {
      filled_in(otherwise, rows, locale)
    }
    :plural(count, forms) => {
      form = form_for(count, rows, locale) else return []
      nodes = forms.get(form) else return []
      filled_in(nodes, rows, locale)
    }
    :list(listing) => {
      groups = groups_of(rows, listing.column) else return []
      entries = entries_of(listing.entry, groups, locale)
      if entries.size > 0 { return joined(entries, entries.size, listing) }
      nodes = listing.otherwise else return []
      filled_in(nodes, rows, locale)
    }
  }
}

spec fn filled_in(nodes: [Node], rows: [Frozen<Row>], locale: Locale) -> [u8] {
  decreases (total_weight(nodes), 1)

  last = nodes.last() else return []
  filled_in(nodes[..nodes.size - 1], rows, locale) + text_of_node(last, rows, locale)
}

// Each entry is filled in from its own group's rows, and is left out if it has nothing to see.
spec fn entries_of(entry: [Node], groups: [values.Rows], locale: Locale) -> [List<u8>] {
  decreases (total_weight(entry), 2, groups.size)

  group = groups.last() else return []
  earlier = entries_of(entry, groups[..groups.size - 1], locale)
  text = filled_in(entry, group, locale)
  if can_be_seen(text) { earlier + [text] } else { earlier }
}

spec fn can_be_seen(text: [u8]) -> Bool {
  text.size <= Size.max_items() and has_words(text) == true
}

// The first `count` entries, with what goes between them.
spec fn joined(entries: [List<u8>], count: Int, listing: Listing) -> [u8] {
  entry = entries.get(count - 1) else return []
  if count == 1 { return entry }
  joined(entries, count - 1, listing)
    + (if count == entries.size { listing.last } else { listing.between }).bytes
    + entry
}

// ## Why the recursions end

// The number of nodes in a tree.
spec fn weight(node: Node) -> Int {
  claim result >= 1

  1 + match node {
    :words(_) | :show(_) => 0
    :choice(_, then, otherwise) => total_weight(then) + total_weight(otherwise)
    :plural(_, forms) => form_weight(forms, :zero)
      + form_weight(forms, :one)
      + form_weight(forms, :two)
      + form_weight(forms, :few)
      + form_weight(forms, :many)
      + form_weight(forms, :other)
    :list(listing) => total_weight(listing.entry)
      + if listing.otherwise is some(nodes) { total_weight(nodes) } else { 0 }
  }
}

spec fn form_weight(forms: Map<Form, List<Node>>, form: Form) -> Int {
  claim result >= 0

  if forms.get(form) is some(nodes) { total_weight(nodes) } else { 0 }
}

spec fn total_weight(nodes: [Node]) -> Int {
  claim result >= 0
  claim every node in nodes { weight(node) <= result }

  nodes.sum(node => weight(node))
}

// ## Code that claims call
//
// To a proof, each of these is none if the call inside it fails or doesn't return. Otherwise that
// call's own claims say what the answer is.

fn groups_of(rows: [Frozen<Row>], column: Column) -> List<values.Rows>? {
  (values.groups(rows, column) catch _ { return none }).values()
}

fn value_of(operand: Operand, rows: [Frozen<Row>]) -> Value? {
  evaluate(operand, rows) catch _ { return none }
}

fn written(operand: Operand, rows: [Frozen<Row>], locale: Locale) -> Text? {
  text_of(operand, rows, locale) catch _ { return none }
}

fn answer_to(condition: Condition, rows: [Frozen<Row>]) -> Bool? {
  is_true(condition, rows) catch _ { return none }
}

fn form_for(count: Operand, rows: [Frozen<Row>], locale: Locale) -> Form? {
  :number(hundredths) = try value_of(count, rows) else return none
  locale.plurals.form_of(hundredths)
}

fn has_words(text: [u8]) -> Bool? { Words.of(try text.utf8()) is not none }

fn trimmed(text: Str) -> Str? { unicode.trim(text) }
