// Where a text may be cut without splitting a character or a number.
//
// A character is what a reader sees as one, such as a letter with its accents. Numbers are found in
// the finished text, so those in a template's words or in a text cell are kept whole too.
import unicode
import ./letters
import ./texts { is_invisible, is_space }

// How good a place is for a part to end. A part ends at the highest rank that it has room for.
//
// A `last_resort` splits no number, but parts one from what was typed close to it, as in `5|_mg` or
// `10%|,20%`, where _ is a no-break space. Forbidding those would hold a long list of such numbers
// as indivisible, so a part ends there only if it can end nowhere else.
pub table Cut          | rank: Int {
  forbidden            | 0
  last_resort          | 1
  inside_word          | 2
  after_no_break_space | 3  // Only a plain text has this one.
  after_space          | 4
}

// A `sign` is a percent or a currency sign. A `mark` is punctuation or any other symbol, such as a
// plus or a minus, but not an emoji.
type Class = digit | mark | sign | no_break_space | space | line_break | invisible | other

// `start` is a byte offset in the text.
data Character { start: Size, class: Class }

spec fn visible(characters: [Character]) -> [Character] {
  characters.filter(character => character.class is not :invisible)
}

// Whether this mark belongs to the digits before it, as in 5%, or in 12 % with a no-break space.
spec fn closes_a_number(seen: [Character], at: Int) -> Bool {
  seen.get(at - 1)?.class == :digit
    or (seen.get(at - 2)?.class == :digit
      and seen.get(at - 1)?.class == :no_break_space
      and seen.get(at)?.class == :sign)
}

// Whether these two of the visible characters, and those between them, are part of one number.
spec fn are_one_number(seen: [Character], first: Int, last: Int) -> Bool {
  0 <= first < last < seen.size and match (seen[first].class, seen[last].class, last - first) {
    (:digit, :digit | :mark | :sign, 1) | (:mark | :sign, :digit, 1) => true  // 12, 5% and -5
    (:digit, :digit, 2) =>                                                    // 1 2 and 1.5
      seen[first + 1].class is :space | :no_break_space | :mark | :sign
    (:digit, :sign, 2) => seen[first + 1].class is :no_break_space  // 12 %
    (:mark | :sign, :digit, 2) =>                                   // -.5 and - 5
      seen[first + 1].class is :mark | :sign | :no_break_space and not closes_a_number(seen, first)
    else => false
  }
}

spec fn is_in_a_number(seen: [Character], offset: Int) -> Bool {
  any first in 0..seen.size {
    any last in 0..seen.size {
      are_one_number(seen, first, last) and seen[first].start < offset <= seen[last].start
    }
  }
}

spec fn allows_before_letters(cuts: [Cut], seen: [Character]) -> Bool {
  every character in seen {
    if character.class is :other and character.start > 0 {
      cuts.get(character.start) is some(:inside_word | :after_space)
    }
  }
}

spec fn allows_outside_numbers(cuts: [Cut], characters: [Character]) -> Bool {
  every character in characters {
    if character.start > 0 and cuts.get(character.start) is some(:forbidden) {
      is_in_a_number(visible(characters), character.start)
    }
  }
}

// Returns the Cut at each byte offset, from 0 through the text's size.
pub fn find(text: Str) -> List<Cut> {
  claim result.size == text.size + 1

  // **Characters and numbers.** Inside the text, a cut is allowed only where a character starts,
  // and never within a number.
  claim every offset in 0..text.size {
    if result[offset] is not :forbidden {
      any character in characters_in(text) { character.start == offset }
    }
  }

  claim every offset in 0..text.size {
    if result[offset] is not :forbidden { not is_in_a_number(visible(characters_in(text)), offset) }
  }

  // **Nothing else is kept whole.** A cut is allowed between any other two characters, and before a
  // letter it's never just a last resort.
  claim allows_outside_numbers(result, characters_in(text))
  claim allows_before_letters(result, visible(characters_in(text)))

  characters = characters_in(text)
  var cuts = List.filled(text.size + 1, Cut.forbidden)
  for at in 1..characters.size {
    invariant every done in 1..at { cuts[characters[done].start] is :inside_word | :after_space }

    is_after_space = characters[at - 1].class is :space | :line_break
    cuts[characters[at].start] = if is_after_space { :after_space } else { :inside_word }
  }

  // A reader sees one number in digits that have only invisible characters between them.
  seen = characters.filter(character => character.class is not :invisible)
  prove every j in 0..seen.size {
    every i in 0..j { seen[i].start < seen[j].start }
  }

  for at in 1..seen.size {
    invariant allows_before_letters(cuts, seen)
    invariant allows_outside_numbers(cuts, characters)
    invariant every done in 1..at {
      if splits_number(seen, done) {
        every offset in seen[done - 1].start..seen[done].start { cuts[offset + 1] is :forbidden }
      }
    }

    (before, after) = (seen[at - 1], seen[at])
    if before.class is :other or after.class is :other { continue }  // as most of a text is
    prove every character in seen {
      if before.start < character.start <= after.start { character == after }
    }

    if splits_number(seen, at) {
      for offset in before.start..after.start { cuts[offset + 1] = :forbidden }
    } else if crowds_number(seen, at) {
      for offset in before.start..after.start {
        if cuts[offset + 1] is not :forbidden { cuts[offset + 1] = :last_resort }
      }
    }
  }

  cuts[text.size] = :after_space
  cuts
}

// Whether this offset of a plain form comes after a whole number of the written characters, at a
// place where those may be cut.
spec fn follows_written_cut(offset: Int, written: [Char], cuts: [Cut]) -> Bool {
  any count in 1..=written.size {
    letters.spelled_plainly(written[..count]).size == offset
      and cuts.get(written[..count].sum(c => c.utf8_size())) is some(cut)
      and cut is not :forbidden
  }
}

// Returns the Cut at each byte offset of the text's plain form. That form alone would allow a cut
// in the `oe` of `œ`, or in the `1...5` of `1…5`, so the text has to allow it
// too.
pub fn find_in_plain(text: Str) -> List<Cut> {
  claim result.size == letters.make_plain(text).size + 1
  claim every offset, cut in result {
    cut is :forbidden | :last_resort or find(letters.make_plain(text))[offset] is not :forbidden
  }

  claim every offset, cut in result {
    cut is :forbidden or follows_written_cut(offset, text.char_list(), find(text))
  }

  (as_written, as_plain) = (find(text), find(letters.make_plain(text)))
  var cuts = List.filled(as_plain.size, Cut.forbidden), written_end = 0, plain_end = 0
  characters = text.char_list()
  for at, c in characters {
    invariant written_end == characters[..at].sum(done => done.utf8_size())
    invariant plain_end == letters.spelled_plainly(characters[..at]).size
    invariant every offset, cut in cuts {
      cut is :forbidden or follows_written_cut(offset, characters, as_written)
    }

    written_end += c.utf8_size()
    plain_end += letters.plain_size(c)
    cuts[plain_end] = plain_cut(as_written[written_end], as_plain[plain_end])
  }

  cuts
}

// A last resort goes by the written text alone, since only a no-break space shows that the € of
// `1 €/2` is the first number's. Elsewhere too, such a space was typed to keep words together.
table plain_cut(as_written: Cut, as_plain: Cut) -> Cut {
  :forbidden   | _            => :forbidden
  :last_resort | _            => :last_resort
  :inside_word | :after_space => :after_no_break_space
  _            | _            => as_plain
}

// Whether each character has the class of its own bytes, which run up to the next one or to `stop`.
spec fn are_classed(characters: [Character], text: Str, stop: Int) -> Bool {
  every at, character in characters {
    end = characters.get(at + 1)?.start else stop
    character.start < end <= stop and class_between(text, character.start, end) == character.class
  }
}

// To a proof, this is none if `class_of` doesn't return.
fn class_between(text: Str, start: Int, end: Int) -> Class? { class_of(try text.slice(start, end)) }

fn characters_in(text: Str) -> List<Character> {
  claim (result.first()?.start else text.size) == 0
  claim are_classed(result, text, text.size)
  claim every j in 0..result.size {
    every i in 0..j { result[i].start < result[j].start }
  }

  var characters = List<Character>(), graphemes = unicode.graphemes(text), start = 0
  while start < text.size {
    invariant start <= text.size and graphemes.rest == text[start..]
    invariant are_classed(characters, text, start)

    character = graphemes.next() else panic("every byte is in a character")
    characters.push(Character { start, class: class_of(character) })
    prove text.slice(start, start + character.size) == character
    prove class_between(text, start, start + character.size)
      == characters[characters.size - 1].class
    start += character.size
  }

  characters
}

fn class_of(character: Str) -> Class {
  // These are the characters of the numbers and dates that the broker writes itself.
  claim if character.size == 1 and character[0].is_digit() { result is :digit }
  claim if character is "," | "." | "/" | "-" { result is :mark }
  claim if character == " " { result is :space }

  if character.chars.any(c => is_numeral(c)) { return :digit }
  if character.chars.all(c => is_invisible(c)) { return :invisible }
  match character.chars.first() else panic("a character isn't empty") {
    '\n' | '\r' | '\u{2028}' | '\u{2029}' => :line_break
    '\u{a0}' | '\u{2007}' | '\u{202f}' => :no_break_space
    '%' | '‰' | '٪' | '％' => :sign
    c if unicode.category(c) is :currency_symbol => :sign
    c if is_space(c) => :space
    c if unicode.category(c) is :other_symbol => :other
    c if unicode.is_punctuation_or_symbol(c) => :mark
    else => :other
  }
}

fn is_numeral(c: Char) -> Bool {
  unicode.category(c) is :decimal_number | :letter_number | :other_number
}

// ## Numbers
//
// In the examples below, | is the cut and _ is a no-break space.

// Beyond either end of the text, there's nothing for a number to join.
inline fn class_at(seen: [Character], at: Int) -> Class { seen.get(at)?.class else :other }

// Whether a cut before this visible character would split a number.
fn splits_number(seen: [Character], at: Int) -> Bool {
  claim every first in at - 2..at {
    every last in at..at + 2 {
      if are_one_number(seen, first, last) { result }
    }
  }

  claim if result {
    are_one_number(seen, at - 1, at)
      or are_one_number(seen, at - 2, at)
      or are_one_number(seen, at - 1, at + 1)
  }

  parts_a_digit(
    class_at(seen, at - 2),
    class_at(seen, at - 1),
    class_at(seen, at),
    class_at(seen, at + 1),
  )
    or leads_number(seen, at - 1)
    or leads_number(seen, at - 2)
}

// Whether a cut between `before` and `after` would part a digit from what always goes with it. This
// errs toward keeping things together, so it also covers dates, times, ranges and phone numbers.
table parts_a_digit(earlier: Class, before: Class, after: Class, later: Class) -> Bool {
  _      | :digit                    | :digit or :mark or :sign  | _      => true  // 1|2, 1|.5 and 5|%
  _      | :mark or :sign            | :digit                    | _      => true  // -|5 and 1.|5
  _      | :digit                    | :space or :no_break_space | :digit => true  // 1| 200
  :digit | :space or :no_break_space | :digit                    | _      => true  // 1 |200
  _      | :digit                    | :no_break_space           | :sign  => true  // 12|_%
  :digit | :no_break_space           | :sign                     | _      => true  // 12_|%
  _      | _                         | _                         | _      => false
}

// Whether this character is a mark that belongs to the digit two places on, as in -.5 and -_5. One
// that ends an earlier number doesn't, or a list such as 10%,20% would be all one number.
fn leads_number(seen: [Character], at: Int) -> Bool {
  class_at(seen, at) is :mark | :sign
    and class_at(seen, at + 1) is :mark | :sign | :no_break_space
    and class_at(seen, at + 2) is :digit
    and not is_suffix(class_at(seen, at - 2), class_at(seen, at - 1), class_at(seen, at))
}

table is_suffix(earlier: Class, before: Class, class: Class) -> Bool {
  _      | :digit          | :mark or :sign => true  // 1, and 5%
  :digit | :no_break_space | :sign          => true  // 12_%
  _      | _               | _              => false
}

// Whether a cut before this visible character, which splits no number, should be a last resort.
fn crowds_number(seen: [Character], at: Int) -> Bool {
  (before, after, later) = (class_at(seen, at - 1), class_at(seen, at), class_at(seen, at + 1))

  // These are the two characters before a number, as in 1,|-2 and 1,|_2.
  is_in_separator = before is :mark | :sign | :no_break_space
    and after is :mark | :sign | :no_break_space
    and later is :digit
  is_in_separator or is_beside_number(class_at(seen, at - 2), before, after, class_at(seen, at + 2))
}

// Whether a cut between `before` and `after` is at a no-break space that ties a number to what's
// beside it. `last` is two places on from `after`.
table is_beside_number(earlier: Class, before: Class, after: Class, last: Class) -> Bool {
  // In these two, the space ties nothing. It stands between two numbers of a list, where a reader
  // expects a cut. If they were last resorts too, a part could as well end just before that space,
  // and the next would begin with it.
  :mark or :sign | :no_break_space | :digit          | _      => false  // 1,_|2
  :digit         | :no_break_space | :mark           | :digit => false  // 1_|-_2

  _              | :digit          | :no_break_space | _      => true  // 5|_mg
  _              | :no_break_space | :digit          | _      => true  // No_|5
  :digit         | :no_break_space | :mark           | _      => true  // 12_|!
  _              | _               | _               | _      => false
}
