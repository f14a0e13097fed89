// Where a text may be cut without splitting a character or a number.
//
// A character is what a reader sees as one, such as a letter with its accents. Numbers are found in
// the finished text, so those in a template's words or in a text cell are kept whole too.
import unicode
import ./letters
import ./texts { is_invisible, is_space }

// These go from worst to best. Only a plain text has a cut `after_no_break_space`.
pub type Cut = forbidden | inside_word | after_no_break_space | after_space

// A `mark` is punctuation, a no-break space or a symbol such as + or €, but not an emoji.
type Class = digit | mark | space | line_break | invisible | other

// `start` is a byte offset in the text.
data Character { start: Size, class: Class }

spec fn visible(characters: [Character]) -> [Character] {
  characters.filter(character => character.class is not :invisible)
}

// Whether these two of the visible characters, and those between them, are part of one number.
spec fn are_one_number(seen: [Character], first: Int, last: Int) -> Bool {
  0 <= first < last < seen.size and match (seen[first].class, seen[last].class, last - first) {
    (:digit, :digit, 1) | (:mark, :digit, 1) | (:digit, :mark, 1) => true  // 12, -5 and 5%
    (:digit, :digit, 2) => seen[first + 1].class is :space | :mark         // 1 2 and 1.5
    (:mark, :digit, 2) => seen[first + 1].class is :mark                   // -.5
    else => false
  }
}

spec fn is_in_a_number(seen: [Character], offset: Int) -> Bool {
  any first in 0..seen.size {
    any last in 0..seen.size {
      are_one_number(seen, first, last) and seen[first].start < offset <= seen[last].start
    }
  }
}

spec fn allows_before_letters(cuts: [Cut], seen: [Character]) -> Bool {
  every character in seen {
    if character.class is :other and character.start > 0 {
      cuts.get(character.start) is some(:inside_word | :after_space)
    }
  }
}

// Returns the Cut at each byte offset, from 0 through the text's size.
pub fn find(text: Str) -> List<Cut> {
  claim result.size == text.size + 1

  // **Characters and numbers.** Inside the text, a cut is allowed only where a character starts,
  // and never within a number.
  claim every offset in 0..text.size {
    if result[offset] is not :forbidden {
      any character in characters_in(text) { character.start == offset }
    }
  }

  claim every offset in 0..text.size {
    if result[offset] is not :forbidden { not is_in_a_number(visible(characters_in(text)), offset) }
  }

  // Forbidding every cut wouldn't do: one is always allowed before a letter.
  claim allows_before_letters(result, visible(characters_in(text)))

  characters = characters_in(text)
  var cuts = List.filled(text.size + 1, Cut.forbidden)
  for at in 1..characters.size {
    is_after_space = characters[at - 1].class is :space | :line_break
    cuts[characters[at].start] = if is_after_space { :after_space } else { :inside_word }
  }

  // A reader sees one number in digits that have only invisible characters between them.
  seen = characters.filter(character => character.class is not :invisible)
  for at in 1..seen.size {
    invariant allows_before_letters(cuts, seen)
    invariant every done in 1..at {
      if is_in_number(
        seen.get(done - 2)?.class,
        seen[done - 1].class,
        seen[done].class,
        seen.get(done + 1)?.class,
      ) {
        every offset in seen[done - 1].start..seen[done].start { cuts[offset + 1] is :forbidden }
      }
    }

    (before, after) = (seen[at - 1], seen[at])
    if is_in_number(seen.get(at - 2)?.class, before.class, after.class, seen.get(at + 1)?.class) {
      for offset in before.start..after.start { cuts[offset + 1] = :forbidden }
    }
  }

  cuts[text.size] = :after_space
  cuts
}

// Whether this offset of a plain form comes after a whole number of the written characters, at a
// place where those may be cut.
spec fn follows_written_cut(offset: Int, written: [Char], cuts: [Cut]) -> Bool {
  any count in 1..=written.size {
    letters.spelled_plainly(written[..count]).size == offset
      and cuts.get(written[..count].sum(c => c.utf8_size())) is some(cut)
      and cut is not :forbidden
  }
}

// Returns the Cut at each byte offset of the text's plain form. That form alone would allow a cut
// in the `oe` of `œ`, or in the `1...5` of `1…5`, so the text has to allow it
// too.
pub fn find_in_plain(text: Str) -> List<Cut> {
  claim result.size == letters.make_plain(text).size + 1
  claim every offset, cut in result {
    cut is :forbidden or find(letters.make_plain(text))[offset] is not :forbidden
  }

  claim every offset, cut in result {
    cut is :forbidden or follows_written_cut(offset, text.char_list(), find(text))
  }

  (as_written, as_plain) = (find(text), find(letters.make_plain(text)))
  var cuts = List.filled(as_plain.size, Cut.forbidden), written_end = 0, plain_end = 0
  characters = text.char_list()
  for at, c in characters {
    invariant written_end == characters[..at].sum(done => done.utf8_size())
    invariant plain_end == letters.spelled_plainly(characters[..at]).size
    invariant every offset, cut in cuts {
      cut is :forbidden or follows_written_cut(offset, characters, as_written)
    }

    written_end += c.utf8_size()
    plain_end += letters.plain_size(c)
    if as_written[written_end] is not :forbidden and not is_before_spaced_sign(text, written_end) {
      cuts[plain_end] = plain_cut(as_written[written_end], as_plain[plain_end])
    }
  }

  cuts
}

// The office types a no-break space to keep words together, even if it's sent as a plain one.
table plain_cut(as_written: Cut, as_plain: Cut) -> Cut {
  :inside_word | :after_space => :after_no_break_space
  _            | _            => as_plain
}

// Whether a digit and a no-break space come before this offset, and a mark after it, as in `12 %`.
// `find` leaves that cut as a last resort, but after a plain space it would be the first choice.
fn is_before_spaced_sign(text: Str, offset: Int) -> Bool {
  before = text[..offset]
  number = before.strip_suffix("\u{a0}") else before.strip_suffix("\u{202f}") else return false
  number.bytes.last() is some('0'..='9')
    and text[offset..].chars.first() is some(sign)
    and class_of("{sign}") is :mark
}

// Whether each character has the class of its own bytes, which run up to the next one or to `stop`.
spec fn are_classed(characters: [Character], text: Str, stop: Int) -> Bool {
  every at, character in characters {
    end = characters.get(at + 1)?.start else stop
    character.start < end <= stop and class_between(text, character.start, end) == character.class
  }
}

// To a proof, this is none if `class_of` doesn't return.
fn class_between(text: Str, start: Int, end: Int) -> Class? { class_of(try text.slice(start, end)) }

fn characters_in(text: Str) -> List<Character> {
  claim (result.first()?.start else text.size) == 0
  claim are_classed(result, text, text.size)
  claim every j in 0..result.size {
    every i in 0..j { result[i].start < result[j].start }
  }

  var characters = List<Character>(), graphemes = unicode.graphemes(text), start = 0
  while start < text.size {
    invariant start <= text.size and graphemes.rest == text[start..]
    invariant are_classed(characters, text, start)

    character = graphemes.next() else panic("every byte is in a character")
    characters.push(Character { start, class: class_of(character) })
    prove text.slice(start, start + character.size) == character
    prove class_between(text, start, start + character.size)
      == characters[characters.size - 1].class
    start += character.size
  }

  characters
}

fn class_of(character: Str) -> Class {
  // These are the characters of the numbers and dates that the broker writes itself.
  claim if character.size == 1 and character[0].is_digit() { result is :digit }
  claim if character is "," | "." | "/" | "-" { result is :mark }
  claim if character == " " { result is :space }

  if character.chars.any(c => is_numeral(c)) { return :digit }
  if character.chars.all(c => is_invisible(c)) { return :invisible }
  match character.chars.first() else panic("a character isn't empty") {
    '\n' | '\r' | '\u{2028}' | '\u{2029}' => :line_break
    '\u{a0}' | '\u{2007}' | '\u{202f}' => :mark
    c if is_space(c) => :space
    c if unicode.category(c) is :other_symbol => :other
    c if unicode.is_punctuation_or_symbol(c) => :mark
    else => :other
  }
}

fn is_numeral(c: Char) -> Bool {
  unicode.category(c) is :decimal_number | :letter_number | :other_number
}

// Whether a cut between `before` and `after` would split a number. This errs toward keeping things
// together, so it also covers dates, times, ranges and phone numbers.
table is_in_number(earlier: Class?, before: Class, after: Class, later: Class?) -> Bool {
  _            | :digit | :digit or :mark | _            => true  // 1|2, 1|.5 and 5|%
  _            | :mark  | :digit          | _            => true  // 1.|5 and -|5
  _            | :mark  | :mark           | some(:digit) => true  // -|.5
  _            | :digit | :space          | some(:digit) => true  // 1| 200
  some(:digit) | :space | :digit          | _            => true  // 1 |200
  _            | _      | _               | _            => false
}
