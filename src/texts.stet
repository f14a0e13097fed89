// What a reader sees in a text, and when two texts are the same.
import unicode

// Text that a reader can see.
pub type Words = Text where it.chars.any(c => is_visible(c))

// The form in which texts are compared, so that those that look the same are the same. It isn't for
// printing, since a script may need its joiners and direction marks.
pub type CanonicalText = Words where is_canonical(it)

pub fn is_visible(c: Char) -> Bool {
  not is_space(c) and not is_invisible(c) and unicode.category(c) is not :control
}

// Unicode counts the braille blank and the null notehead as symbols, but a reader sees only a gap.
pub fn is_space(c: Char) -> Bool { c.is_space() or c is '\u{2800}' | '\u{1d159}' }

// Whether it draws nothing and takes no room.
pub fn is_invisible(c: Char) -> Bool {
  match c {
    '\u{0}'..='\u{ac}' => false        // so that most text needs no lookup
    '\u{fff9}'..='\u{fffc}' => true    // where a note or a picture was
    '\u{13430}'..='\u{1343f}' => true  // controls for hieroglyphs
    else => unicode.is_default_ignorable(c)
  }
}

fn is_canonical(text: Str) -> Bool {
  text.chars.all(c => c == ' ' or not (is_space(c) or is_invisible(c)))
    and not (text.starts_with(" ") or text.ends_with(" ") or text.contains("  "))
}

// Drops the invisible characters, leaves one space between words, and writes each accent one way.
// This is none if there's nothing to see.
pub fn canonical(text: Str) -> CanonicalText? {
  if is_canonical(text) { return CanonicalText.of(unicode.nfc(text)) }

  var seen = ""
  for c in text.chars {
    if not is_invisible(c) {
      seen.push_char(if is_space(c) { ' ' } else { c })
    }
  }

  CanonicalText.of(unicode.nfc(seen.words().list().join(" ")))
}

expect canonical("\u{feff} se\u{200b}\u{301}rum\u{a0}\u{200f} 10\n") == "sérum 10"

test "a text has a canonical form just when it has something to see, and that form is its own" (
  text: Text,
) {
  expect (canonical(text) is none) == (Words.of(text) is none)
  if canonical(text) is some(form) { expect canonical(form) == form }
}
