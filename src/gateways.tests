// The proof that a part fits measures it with this module, so these tests check the measure.

// GSM 03.38's basic table in its own order, without the escape, and then what follows an escape.
// The form feed is left out of those, since no copy can have one.
const basic = "@£$¥èéùìòÇ\nØø\rÅåΔ_ΦΓΛΩΠΨΣΘΞÆæßÉ !\"#¤%&'()*+,-./0123456789:;<=>?"
  + "¡ABCDEFGHIJKLMNOPQRSTUVWXYZÄÖÑÜ§¿abcdefghijklmnopqrstuvwxyzäöñüà"

const escaped = `^{}\[~]|€`

const sms = Gateway { size: 160, unit: :sms }

fn measure(text: Str) -> (Encoding, Int) {
  encoding = sms.encoding_for(text)
  (encoding, text.bytes.sum(byte => units_of(encoding, byte)))
}

test "each character takes the room that a text message gives it" {
  expect basic.char_count() == 127
  for code in 0..0x2200 {
    c = Char.of(u32(code)) else panic("there are no surrogates this low")
    expected: (Encoding, Int) = if basic.chars.has(c) {
      (:gsm, 1)
    } else if escaped.chars.has(c) {
      (:gsm, 2)
    } else {
      (:utf16, 1)
    }

    expect measure("{c}") == expected
  }
}

test "one character from outside the alphabet makes all of them UTF-16" (text: Text) {
  expect measure(text + "ê")
    == (:utf16, 1 + text.char_list().sum(c => if Int(c) > 0xffff { 2 } else { 1 }))
}

test "a message's UTF-16 units fill as many of its bits as they can, and no more" (
  size: MessageSize,
) {
  units = Gateway { size, unit: :sms }.capacity(:utf16)
  expect 16 * units <= 7 * size < 16 * (units + 1)
}
