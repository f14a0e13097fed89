// Divides a copy into numbered parts that fit a gateway.
import ./cuts { Cut }
import ./gateways { Encoding, Gateway }
import ./holds { Hold }

const max_label_digits = 3

// Returns the parts without their labels. Nothing is dropped, even a space at a cut.
pub fn divide(text: Str, gateway: Gateway) -> List<Text> fails Hold {
  encoding = gateway.encoding_for(text)
  places = cuts.find(text)

  // The labels' width depends on the number of parts, which depends on the labels' width.
  for digits in 1..=max_label_digits {
    room = gateway.capacity(encoding) - "(/) ".size - 2 * digits
    bodies = pack(text, places, encoding, room)
    if bodies.size < 10.pow(digits) { return bodies }
  }

  fail Hold.too_long
}

pub fn with_labels(bodies: [Text]) -> List<Text> {
  List.filled_by(bodies.size, at => "({at + 1}/{bodies.size}) {bodies[at]}")
}

fn pack(text: Str, places: [Cut], encoding: Encoding, room: Int) -> List<Text> fails Hold {
  var bodies = List<Text>(), start = 0
  while start < text.size {
    end = end_of_part(text, places, encoding, room, start) else fail Hold.indivisible
    bodies.push(text[start..end])
    start = end
  }

  bodies
}

// Returns the last cut that fits, which is inside a word only if none after a space does.
fn end_of_part(text: [u8], places: [Cut], encoding: Encoding, room: Int, start: Size) -> Size? {
  var after_space: Size? = none, inside_word: Size? = none, used = 0
  for at in start..text.size {
    used += gateways.units_of(encoding, text[at])
    if used > room { break }
    match places[at + 1] {
      :after_space => after_space = at + 1
      :inside_word => inside_word = at + 1
      :forbidden => {}
    }
  }

  after_space else inside_word
}
