// The plain letters that stand in for characters that the GSM alphabet lacks.

// README.md has this table too.
table replacement_for(c: Char) -> Str? {
  '‘' or '’'                             => "'"
  '“' or '”' or '«' or '»'               => "\""
  '\u{2013}' or '\u{2014}' or '\u{2212}' => "-"
  '…'                                    => "..."
  '\u{a0}' or '\u{202f}'                 => " "
  'œ'                                    => "oe"
  'Œ'                                    => "OE"
  'â'                                    => "a"
  'ê' or 'ë'                             => "e"
  'î' or 'ï'                             => "i"
  'ô'                                    => "o"
  'û'                                    => "u"
  'ç'                                    => "c"
  'Â'                                    => "A"
  'Ê' or 'Ë'                             => "E"
  'Î' or 'Ï'                             => "I"
  'Ô'                                    => "O"
  'Û'                                    => "U"
  else                                   => none
}

// **Figures.** No ASCII character is replaced, none is dropped or becomes a digit, and a minus
// stays one.
claim every c: Char {
  if replacement_for(c) is some(letters) {
    Int(c) >= 128 and letters.size > 0 and not letters.bytes.any(byte => byte.is_digit())
  }
}

claim replacement_for('\u{2212}') == "-"

// The characters in order, each as its replacement or else as itself.
pub spec fn spelled_plainly(characters: [Char]) -> [u8] {
  characters.flat_map(c => if replacement_for(c) is some(letters) {
    letters.bytes
  } else {
    "{c}".bytes
  })
}

pub fn make_plain(text: Str) -> Text {
  claim result.bytes == spelled_plainly(text.char_list())

  var plain = ""
  for at, c in text.char_list() {
    invariant plain.bytes == spelled_plainly(text.char_list()[..at])

    if replacement_for(c) is some(letters) { plain.add(letters) } else { plain.push_char(c) }
  }

  plain
}

// The bytes that a character takes in a plain text.
pub fn plain_size(c: Char) -> Int { replacement_for(c)?.size else c.utf8_size() }
