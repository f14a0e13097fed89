// Sets of characters, for the tests of other modules.
import unicode

// Every character that has this Unicode property.
pub fn all_with(property: Str) -> List<Char> {
  var all = List<Char>()
  for range in (unicode.property_ranges(property) else panic("no such property")).chunks(2) {
    for code in range[0]..=range[1] {
      all.push(Char.of(u32(code)) else panic("{code} is a surrogate"))
    }
  }

  all
}

// The format characters that are drawn, such as the Arabic number sign.
const drawn_formats = "\u{600}\u{601}\u{602}\u{603}\u{604}\u{605}\u{6dd}\u{70f}\u{890}\u{891}"
  + "\u{8e2}\u{110bd}\u{110cd}"

// These draw nothing and take no room. U+FFFC stands for an object that isn't in the text.
pub fn all_invisible() -> List<Char> {
  all_with("Default_Ignorable_Code_Point")
    + all_with("Cf").filter(c => not drawn_formats.chars.has(c))
    + ['\u{fffc}']
}

// These leave a gap. Unicode counts the braille blank and the null notehead as symbols.
pub fn all_gaps() -> List<Char> { all_with("Zs") + ['\u{2800}', '\u{1d159}'] }

// What `plain` replaces, row by row as the owner gave it. Each character of `written` is sent as
// the text at the same place in `sent`.
const plain_rows: List<(Text, List<Text>)> = [
  ("‘’", ["'", "'"]),
  ("“”«»", ["\"", "\"", "\"", "\""]),
  ("–—−", ["-", "-", "-"]),
  ("…", ["..."]),
  ("\u{a0}\u{202f}", [" ", " "]),
  ("œŒ", ["oe", "OE"]),
  ("âêîôûëïç", ["a", "e", "i", "o", "u", "e", "i", "c"]),
  ("ÂÊÎÔÛËÏ", ["A", "E", "I", "O", "U", "E", "I"]),
]

// A slow model of the replacements.
pub fn retyped(text: Str) -> Text {
  var plain: Text = text
  for (written, sent) in plain_rows {
    for at, c in written.char_list() { plain = plain.replace("{c}", sent[at]) }
  }

  plain
}
