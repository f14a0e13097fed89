// How much a phone gateway takes in one message, and in which letters.
import ./letters

// The smallest size leaves room for a part's label and a few characters.
pub type MessageSize = Int where 20 <= it <= 65_536

// `bytes` are those of UTF-8. `sms` counts characters of the GSM 7-bit alphabet, of which one text
// message has 160. `plain` is `sms` with plain letters.
pub type Unit = bytes | sms | plain

pub data Gateway { size: MessageSize, unit: Unit }

pub type Encoding = utf8 | gsm | utf16

const gsm_ascii = ascii_set_where(byte => byte is '\n' | '\r' | ' '..='_' | 'a'..='~')
const gsm_beyond_ascii = "£¥èéùìòÇØøÅåΔΦΓΛΩΠΨΣΘΞÆæßÉ¤¡ÄÖÑÜ§¿äöñüà€"

fn is_gsm(c: Char) -> Bool {
  if Int(c) < 128 { gsm_ascii.has(u8(Int(c))) } else { gsm_beyond_ascii.chars.has(c) }
}

fn is_all_gsm(text: Str) -> Bool { text.chars.all(c => is_gsm(c)) }

// **Plain letters.** What the gateway is sent for a whole copy. Replacing saves nothing unless it
// leaves all of the copy in the GSM alphabet.
pub spec fn Gateway.is_sent(self, sent: [u8], text: Str) -> Bool {
  if @unit is :plain and is_all_gsm(letters.make_plain(text)) {
    sent == letters.make_plain(text)
  } else {
    sent == text
  }
}

// This is none if the copy goes as it's written.
pub fn Gateway.plain_form(self, text: Str) -> Text? {
  if @unit is not :plain { return none }
  plain = letters.make_plain(text)
  if plain != text and is_all_gsm(plain) { plain } else { none }
}

// If any character isn't in the GSM alphabet, every part is measured as UTF-16. That's safe whether
// a gateway chooses the encoding for each part or for the whole message.
pub fn Gateway.encoding_for(self, text: Str) -> Encoding {
  match @unit {
    :bytes => :utf8
    :sms | :plain => if is_all_gsm(text) { :gsm } else { :utf16 }
  }
}

// The most units of this encoding that one message holds.
pub fn Gateway.capacity(self, encoding: Encoding) -> Int {
  if encoding is :utf16 { @size * 7 / 16 } else { @size }
}

// How many units a byte of UTF-8 adds. A character's units are counted at its first byte.
pub table units_of(encoding: Encoding, byte: u8) -> Int {
  :utf8  | _                      => 1
  _      | 0x80..=0xbf            => 0
  :utf16 | 0xf0..=0xff            => 2  // a surrogate pair
  :gsm   | '['..='^' or '{'..='~' => 2  // an escape and a character
  :gsm   | 0xe2                   => 2  // The same goes for €, the only GSM character that starts with this byte.
  _      | _                      => 1
}
