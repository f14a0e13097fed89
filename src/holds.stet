// Why a copy couldn't be made. A `line` is a line of the table.

pub type Hold =
  | no_rows  // The table doesn't name this subscriber.
  | no_wording(language: Text)  // The template has nothing for its level in its language.
  | missing(column: Text, line: Size)  // The copy needs a cell that's blank.
  | unreadable(column: Text, line: Size)  // It needs a cell that doesn't suit its column.
  | ambiguous(column: Text, line: Size)  // It needs one value, and this row has a different one.
  | empty_list(column: Text)  // A list has no entries, and no wording for that.
  | empty  // It would have no text.
  | too_long  // It would have too much text, or too many parts.
  | indivisible  // One of its characters or numbers is too wide for a part.
