// Where a text may be cut without splitting a character or a number.
//
// A character is what a reader sees as one, such as a letter with its accents. Numbers are found in
// the finished text, so those in a template's words or in a text cell are kept whole too.
import unicode
import ./figures

pub type Cut = forbidden | inside_word | after_space

// A `mark` is punctuation, a no-break space or a symbol such as + or €, but not an emoji.
type Class = digit | mark | space | line_break | invisible | other

// `start` is a byte offset in the text.
data Character { start: Size, class: Class }

// Returns the Cut at each byte offset, from 0 through the text's size.
pub fn find(text: Str) -> List<Cut> {
  characters = characters_in(text)
  var cuts = List.filled(text.size + 1, Cut.forbidden)
  for at in 1..characters.size {
    is_after_space = characters[at - 1].class is :space | :line_break
    cuts[characters[at].start] = if is_after_space { :after_space } else { :inside_word }
  }

  // A reader sees one number in digits that have only invisible characters between them.
  seen = characters.filter(character => character.class is not :invisible)
  for at in 1..seen.size {
    (before, after) = (seen[at - 1], seen[at])
    if is_in_number(seen.get(at - 2)?.class, before.class, after.class, seen.get(at + 1)?.class) {
      for offset in before.start..after.start { cuts[offset + 1] = :forbidden }
    }
  }

  cuts[text.size] = :after_space
  cuts
}

fn characters_in(text: Str) -> List<Character> {
  var characters = List<Character>(), start = 0
  for character in unicode.graphemes(text) {
    characters.push(Character { start, class: class_of(character) })
    start += character.size
  }

  characters
}

fn class_of(character: Str) -> Class {
  if character.chars.any(c => is_numeral(c)) { return :digit }
  if character.chars.all(c => not figures.is_visible(c) and not c.is_space()) { return :invisible }
  match character.chars.first() else panic("a character isn't empty") {
    '\n' | '\r' | '\u{2028}' | '\u{2029}' => :line_break
    '\u{a0}' | '\u{2007}' | '\u{202f}' => :mark
    c if c.is_space() => :space
    c if unicode.category(c) is :other_symbol => :other
    c if unicode.is_punctuation_or_symbol(c) => :mark
    else => :other
  }
}

fn is_numeral(c: Char) -> Bool {
  unicode.category(c) is :decimal_number | :letter_number | :other_number
}

// Whether a cut between `before` and `after` would split a number. This errs toward keeping things
// together, so it also covers dates, times, ranges and phone numbers.
table is_in_number(earlier: Class?, before: Class, after: Class, later: Class?) -> Bool {
  _            | :digit | :digit or :mark | _            => true  // 1|2, 1|.5 and 5|%
  _            | :mark  | :digit          | _            => true  // 1.|5 and -|5
  _            | :mark  | :mark           | some(:digit) => true  // -|.5
  _            | :digit | :space          | some(:digit) => true  // 1| 200
  some(:digit) | :space | :digit          | _            => true  // 1 |200
  _            | _      | _               | _            => false
}
