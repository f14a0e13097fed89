// How a copy's parts look from the receiving end, for the tests of other modules. None of this uses
// the broker's own labels or measures.
import ./gateways { Gateway }

// Checks that the parts are numbered in order, and returns what follows each label.
pub fn without_labels(parts: [Text]) -> List<Text> {
  List.filled_by(parts.size, at => {
    "{parts[at].strip_prefix("({at + 1}/{parts.size}) ") else panic("it has no label")}"
  })
}

// Whether the gateway has room for each part of one copy. This is simpler than the real alphabet,
// so don't use it on a GSM text that has an accent, or an escaped character other than €.
pub fn all_fit(parts: [Text], gateway: Gateway) -> Bool {
  if gateway.unit is :bytes { return parts.all(part => part.size <= gateway.size) }

  is_gsm = parts.all(part => part.chars.all(c => Int(c) < 128 or c == '€'))
  parts.all(part => part.char_list().sum(c => bits_in(c, is_gsm)) <= 7 * gateway.size)
}

table bits_in(c: Char, is_gsm: Bool) -> Int {
  '€'                        | true  => 14
  _                          | true  => 7
  '\u{10000}'..='\u{10ffff}' | false => 32
  _                          | false => 16
}
