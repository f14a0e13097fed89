// Where a text may be cut without splitting a character or a number.
//
// A character is what a reader sees as one, such as a letter with its accents. Numbers are found in
// the finished text, so those in a template's words or in a text cell are kept whole too.
import unicode

pub type Cut = forbidden | inside_word | after_space

// A `mark` is punctuation, a no-break space or a symbol such as + or €, but not an emoji.
type Class = digit | mark | space | line_break | other

// Returns the Cut at each byte offset, from 0 through the text's size.
pub fn find(text: Str) -> List<Cut> {
  var starts = List<Size>(), classes = List<Class>(), offset = 0
  for character in unicode.graphemes(text) {
    starts.push(offset)
    classes.push(class_of(character))
    offset += character.size
  }

  var cuts = List.filled(text.size + 1, Cut.forbidden)
  for at in 1..classes.size {
    if is_in_number(classes.get(at - 2), classes[at - 1], classes[at], classes.get(at + 1)) {
      continue
    }

    cuts[starts[at]] = if classes[at - 1] is :space | :line_break {
      :after_space
    } else {
      :inside_word
    }
  }

  cuts[text.size] = :after_space
  cuts
}

fn class_of(character: Str) -> Class {
  if character.chars.any(c => is_numeral(c)) { return :digit }
  match character.chars.first() else panic("a character isn't empty") {
    '\n' | '\r' | '\u{2028}' | '\u{2029}' => :line_break
    '\u{a0}' | '\u{2007}' | '\u{202f}' | '\u{2060}' => :mark
    c if c.is_space() => :space
    c if unicode.category(c) is :other_symbol => :other
    c if unicode.is_punctuation_or_symbol(c) => :mark
    else => :other
  }
}

fn is_numeral(c: Char) -> Bool {
  unicode.category(c) is :decimal_number | :letter_number | :other_number
}

// Whether a cut between `before` and `after` would split a number. This errs toward keeping things
// together, so it also covers dates, times, ranges and phone numbers.
table is_in_number(earlier: Class?, before: Class, after: Class, later: Class?) -> Bool {
  _            | :digit | :digit or :mark | _            => true  // 1|2, 1|.5 and 5|%
  _            | :mark  | :digit          | _            => true  // 1.|5 and -|5
  _            | :mark  | :mark           | some(:digit) => true  // -|.5
  _            | :digit | :space          | some(:digit) => true  // 1| 200
  some(:digit) | :space | :digit          | _            => true  // 1 |200
  _            | _      | _               | _            => false
}
