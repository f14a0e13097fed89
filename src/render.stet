// Fills a wording in from one recipient's rows.
part meanings

import unicode
import ./figures { Column, Row }
import ./holds { Hold }
import ./locales { Form, Locale }
import ./tags { Condition, Listing, Node, Operand }
import ./template { Wording }
import ./texts { CanonicalText, Words }
import ./values { Value }

pub const max_copy_size = 64 << 10

// **No blanks.** Every row has each value that the wording needs of it, and the text is the wording
// with each of those values in its place, and nothing else.
pub spec fn is_filled_in(text: Str, wording: Wording, rows: [Frozen<Row>]) -> Bool {
  are_complete(wording.nodes, rows, wording.locale)
    and filled_in(wording.nodes, rows, wording.locale).size <= Size.max_items()
    and filled_in(wording.nodes, rows, wording.locale).utf8() is some(whole)
    and trimmed(whole) == text
}

pub fn render(wording: Wording, rows: [Frozen<Row>]) -> Words fails Hold {
  claim if succeeds { is_filled_in(result, wording, rows) }

  var draft = Draft { locale: wording.locale }
  draft.add_nodes(wording.nodes, rows)
  Words.of(unicode.trim(draft.text)) else fail Hold.empty
}

type Draft { locale: Locale, text: Text = "" }

fn Draft.add(edit self, text: Str) {
  if @text.size + text.size > max_copy_size { fail Hold.too_long }
  @text.add(text)
}

fn Draft.add_nodes(edit self, nodes: [Node], rows: [Frozen<Row>]) {
  claim @locale == old @locale
  claim if succeeds { are_complete(nodes, rows, @locale) }
  claim if succeeds {
    @text.bytes == (old @text).bytes + filled_in(nodes, rows, @locale)
  }

  for node in nodes {
    match node {
      :words(words) => @add(words)
      :show(operand) => @add(text_of(operand, rows, @locale))
      :choice(condition, then, otherwise) => {
        @add_nodes(if is_true(condition, rows) { then } else { otherwise }, rows)
      }
      :plural(count, forms) => {
        :number(hundredths) = evaluate(count, rows) else panic("a plural's count is a number")
        form = @locale.plurals.form_of(hundredths)
        @add_nodes(forms.get(form) else panic("a plural has all of its language's forms"), rows)
      }
      :list(listing) => @add_list(listing, rows)
    }
  }
}

fn Draft.add_list(edit self, listing: Listing, rows: [Frozen<Row>]) {
  claim @locale == old @locale
  claim if succeeds { is_complete(:list(listing), rows, @locale) }
  claim if succeeds {
    @text.bytes == (old @text).bytes + text_of_node(:list(listing), rows, @locale)
  }

  entries = fill_entries(listing, rows, @locale)

  // With no wording for it, an empty list would leave a blank in the sentence.
  if entries.is_empty() {
    return @add_nodes(listing.otherwise else fail Hold.empty_list(listing.column.name), rows)
  }

  for at, entry in entries {
    invariant @text.bytes == (old @text).bytes + joined(entries, at, listing)

    if at > 0 {
      @add(if at == entries.size - 1 { listing.last } else { listing.between })
    }

    @add(entry)
  }
}

// An entry that comes to nothing is left out, so a condition inside it works as a filter.
fn fill_entries(listing: Listing, rows: [Frozen<Row>], locale: Locale) -> List<Words> fails Hold {
  claim if succeeds {
    groups_of(rows, listing.column) is some(groups)
      and (every row in rows { not values.lacks(row, listing.column) })
      and (every group in groups { are_complete(listing.entry, group, locale) })
      and result == entries_of(listing.entry, groups, locale)
  }

  groups = values.groups(rows, listing.column)
  spec all = groups.entry_list().map(each => each.value)
  var entries = List<Words>(), size = 0
  for at in 0..groups.size {
    invariant every done in all[..at] { are_complete(listing.entry, done, locale) }
    invariant entries == entries_of(listing.entry, all[..at], locale)

    var draft = Draft { locale }
    draft.add_nodes(listing.entry, groups.value_at(at))
    entry = Words.of(draft.text) else continue
    size += entry.size
    if size > max_copy_size { fail Hold.too_long }
    entries.push(entry)
  }

  entries
}

// A condition on a missing value is neither true nor false, so it holds the copy back.
fn is_true(condition: Condition, rows: [Frozen<Row>]) -> Bool fails Hold {
  claim if succeeds {
    is_known(condition.left, rows) and is_known(condition.right, rows)
  }

  // **Names.** Any spelling of either side gives the same answer, and doesn't hold the copy.
  claim if condition.is_about_names {
    every left: Text {
      every right: Text {
        if is_spelled(left, condition.left, rows) and is_spelled(right, condition.right, rows) {
          succeeds
            and result
              == ((left.lower_ascii() == right.lower_ascii()) == (condition.comparison is :equal))
        }
      }
    }
  }

  // Rows that have different names have no one answer, so none is guessed.
  claim if succeeds and condition.is_about_names {
    (any left: Text { is_spelled(left, condition.left, rows) })
      and any right: Text { is_spelled(right, condition.right, rows) }
  }

  claim if succeeds and not condition.is_about_names {
    value_of(condition.left, rows) is some(left)
      and value_of(condition.right, rows) is some(right)
      and result == compares(left, condition.comparison, right)
  }

  if condition.is_about_names {
    are_same = name_in(condition.left, rows).equals_no_case_ascii(name_in(condition.right, rows))
    return are_same == (condition.comparison is :equal)
  }

  left = evaluate(condition.left, rows)
  right = evaluate(condition.right, rows)
  match condition.comparison {
    :equal => left == right
    :unequal => left != right
    :below => is_below(left, right)
    :above => is_below(right, left)
    :at_most => not is_below(right, left)
    :at_least => not is_below(left, right)
  }
}

// One side of a condition that's about names. It may have capitals, and may be nobody's name.
fn name_in(operand: Operand, rows: [Frozen<Row>]) -> CanonicalText fails Hold {
  claim if succeeds { is_spelled(result, operand, rows) }
  claim every name: Text {
    if is_spelled(name, operand, rows) { succeeds }
  }

  match operand {
    :common(column) => values.common_ignoring_case(rows, column)
    :constant(:text(words)) => words
    else => panic("a template compares a name only with a text")
  }
}

fn is_below(left: Value, right: Value) -> Bool {
  match (left, right) {
    (:number(a), :number(b)) => a < b
    (:date(a), :date(b)) => a < b
    else => panic("a template orders only two numbers or two dates")
  }
}

fn evaluate(operand: Operand, rows: [Frozen<Row>]) -> Value fails Hold {
  claim if succeeds {
    is_known(operand, rows) and is_value_of(result, operand, rows)
  }

  match operand {
    :total(column) => :number(values.total(rows, column))
    :common(column) => values.common(rows, column)
    :earliest(column) => :date(values.date_range(rows, column).0)
    :latest(column) => :date(values.date_range(rows, column).1)
    :distinct(column) => :number(values.groups(rows, column).size * 100)
    :constant(value) => value
  }
}

// Rows that share a text may have typed it differently, so it's printed as the first has it.
fn text_of(operand: Operand, rows: [Frozen<Row>], locale: Locale) -> Text fails Hold {
  claim if succeeds {
    is_known(operand, rows)
      and value_of(operand, rows) is some(value)
      and is_written_as(result, value, operand, rows, locale)
  }

  match evaluate(operand, rows) {
    :text(canonical) => {
      :common(column) = operand else return canonical
      rows[0].spelling(column) else panic("every row has the text")
    }
    :number(hundredths) => locale.number_text(hundredths)
    :date(date) => locale.date_text(date)
  }
}
