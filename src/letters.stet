// The plain letters that stand in for characters that the GSM alphabet lacks.

// README.md has this table too.
table replacement_for(c: Char) -> Str? {
  '‘' or '’'                             => "'"
  '“' or '”' or '«' or '»'               => "\""
  '\u{2013}' or '\u{2014}' or '\u{2212}' => "-"
  '…'                                    => "..."
  '\u{a0}' or '\u{202f}'                 => " "
  'œ'                                    => "oe"
  'Œ'                                    => "OE"
  'â'                                    => "a"
  'ê' or 'ë'                             => "e"
  'î' or 'ï'                             => "i"
  'ô'                                    => "o"
  'û'                                    => "u"
  'ç'                                    => "c"
  'Â'                                    => "A"
  'Ê' or 'Ë'                             => "E"
  'Î' or 'Ï'                             => "I"
  'Ô'                                    => "O"
  'Û'                                    => "U"
  else                                   => none
}

pub fn make_plain(text: Str) -> Text {
  var plain = ""
  for c in text.chars {
    if replacement_for(c) is some(letters) { plain.add(letters) } else { plain.push_char(c) }
  }

  plain
}

// The bytes that a character takes in a plain text.
pub fn plain_size(c: Char) -> Int { replacement_for(c)?.size else c.utf8_size() }
