// Why a copy couldn't be made. A `line` is a line of the table.

pub type Hold =
  | not_subscribed  // The table names a clinic or a district that hasn't subscribed.
  | no_rows  // The table doesn't name this subscriber.
  | no_wording(language: Text)  // The template has nothing for its level in its language.
  | missing(column: Text, line: Size)  // The copy needs a cell that's blank.
  | unreadable(column: Text, line: Size)  // It needs a cell that doesn't suit its column.
  | ambiguous(column: Text, line: Size)  // It needs one value, and this row has a different one.
  | empty_list(column: Text)  // A list has no entries, and no wording for that.
  | empty  // It would have no text.
  | too_long  // It would have too much text, or too many parts.
  | indivisible  // One of its characters or numbers is too wide for a part.
  | backlog  // It has too many earlier copies that it hasn't confirmed.
  | no_notice(language: Text)  // It's a correction, and the template has no notice in its language.

// The reason as a report gives it.
pub fn Hold.words(self) -> Text {
  match self {
    :not_subscribed => "not_subscribed"
    :no_rows => "no_rows"
    :no_wording(language) => "no_wording {language}"
    :missing(column, line) => "missing {column} line {line}"
    :unreadable(column, line) => "unreadable {column} line {line}"
    :ambiguous(column, line) => "ambiguous {column} line {line}"
    :empty_list(column) => "empty_list {column}"
    :empty => "empty"
    :too_long => "too_long"
    :indivisible => "indivisible"
    :backlog => "backlog"
    :no_notice(language) => "no_notice {language}"
  }
}

// An office's software reads these, so README.md lists them.
test Hold.words {
  :unreadable("boxes", 3) => "unreadable boxes line 3"
  :empty_list("item")     => "empty_list item"
  :empty                  => "empty"
  :too_long               => "too_long"
}
