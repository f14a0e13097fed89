// Divides a copy into numbered parts that fit a gateway.
import ./cuts { Cut }
import ./gateways { Encoding, Gateway }
import ./holds { Hold }

const max_label_digits = 3

spec fn width(text: [u8], encoding: Encoding) -> Int {
  text.sum(byte => gateways.units_of(encoding, byte))
}

spec fn ends_at_cuts(bodies: [Text], places: [Cut]) -> Bool {
  every count in 1..=bodies.size {
    places.get(bodies[..count].sum(body => body.size)) is some(cut) and cut is not :forbidden
  }
}

// **Dividing.** The parts are the whole text, each ends where a cut is allowed, and each fits.
spec fn are_parts_of(bodies: [Text], text: Str, places: [Cut], gateway: Gateway) -> Bool {
  encoding = gateway.encoding_for(text)
  bodies.join("") == text and ends_at_cuts(bodies, places) and every at, body in bodies {
    width(label(at + 1, bodies.size), encoding) + width(body, encoding)
      <= gateway.capacity(encoding)
  }
}

// Whether no part that begins at `start` can end anywhere, for want of room.
spec fn is_stuck_at(start: Int, text: [u8], places: [Cut], encoding: Encoding, room: Int) -> Bool {
  0 <= start < text.size and every end in start + 1..=text.size {
    places.get(end) is some(:forbidden) or width(text[start..end], encoding) > room
  }
}

// Whether the stretch from some cut to the next is wider than `room`.
spec fn has_wide_piece(text: [u8], places: [Cut], encoding: Encoding, room: Int) -> Bool {
  any start in 0..text.size {
    (start == 0 or places.get(start) is not some(:forbidden))
      and is_stuck_at(start, text, places, encoding, room)
  }
}

// **Indivisible.** Whether such a stretch doesn't fit beside the widest label, `(999/999) `.
spec fn is_indivisible(text: Str, places: [Cut], gateway: Gateway) -> Bool {
  encoding = gateway.encoding_for(text)
  has_wide_piece(text, places, encoding, gateway.capacity(encoding) - 10)
}

// Returns the parts as they're sent, without their labels. Nothing is dropped, even a space at a
// cut.
pub fn divide(text: Str, gateway: Gateway) -> List<Text> fails Hold {
  claim if succeeds { gateway.is_sent(result.join(""), text) }
  claim if succeeds {
    if gateway.plain_form(text) is some(plain) {
      are_parts_of(result, plain, cuts.find_in_plain(text), gateway)
    } else {
      are_parts_of(result, text, cuts.find(text), gateway)
    }
  }

  claim if fails Hold.indivisible {
    if gateway.plain_form(text) is some(plain) {
      is_indivisible(plain, cuts.find_in_plain(text), gateway)
    } else {
      is_indivisible(text, cuts.find(text), gateway)
    }
  }

  if gateway.plain_form(text) is some(plain) {
    divide_at(plain, cuts.find_in_plain(text), gateway)
  } else {
    divide_at(text, cuts.find(text), gateway)
  }
}

fn divide_at(text: Str, places: [Cut], gateway: Gateway) -> List<Text> fails Hold {
  require places.size == text.size + 1
  claim if succeeds { are_parts_of(result, text, places, gateway) }
  claim if fails Hold.indivisible { is_indivisible(text, places, gateway) }

  encoding = gateway.encoding_for(text)

  // The labels' width depends on the number of parts, which depends on the labels' width.
  for digits in 1..=max_label_digits {
    room = gateway.capacity(encoding) - "(/) ".size - 2 * digits
    bodies = pack(text, places, encoding, room)
    if bodies.size < 10.pow(digits) {
      prove every at in 0..bodies.size {
        width(label(at + 1, bodies.size), encoding) <= 4 + 2 * digits
      } by {
        label_width(at + 1, bodies.size, encoding)
      }

      return bodies
    }
  }

  fail Hold.too_long
}

fn label(number: Int, count: Int) -> Text { "({number}/{count}) " }

proof fn label_width(number: Int, count: Int, encoding: Encoding) {
  require 1 <= number <= count <= 999
  claim width(label(number, count), encoding)
    <= if count <= 9 { 6 } else if count <= 99 { 8 } else { 10 }

  prove label(number, count).size <= if count <= 9 { 6 } else if count <= 99 { 8 } else { 10 }
}

pub fn with_labels(bodies: [Text]) -> List<Text> {
  claim result.size == bodies.size
  claim every at, part in result { part == label(at + 1, bodies.size) + bodies[at] }

  List.filled_by(bodies.size, at => label(at + 1, bodies.size) + bodies[at])
}

fn pack(text: Str, places: [Cut], encoding: Encoding, room: Int) -> List<Text> fails Hold {
  require places.size == text.size + 1
  claim if succeeds { result.join("") == text }
  claim if succeeds {
    every body in result { body.size > 0 and width(body, encoding) <= room }
  }

  claim if succeeds { ends_at_cuts(result, places) }
  claim if fails { has_wide_piece(text, places, encoding, room) }

  var bodies = List<Text>(), start = 0
  while start < text.size {
    end = end_of_part(text, places, encoding, room, start) else fail Hold.indivisible
    bodies.push(text[start..end])
    start = end
  }

  bodies
}

// Of the cuts that fit, this returns the last one that has the highest rank. A space counts only if
// it follows a word.
fn end_of_part(text: [u8], places: [Cut], encoding: Encoding, room: Int, start: Size) -> Size? {
  require places.size == text.size + 1 and start <= text.size
  claim if result is some(end) {
    start < end <= text.size
      and places[end] is not :forbidden
      and width(text[start..end], encoding) <= room
  }

  claim if result is none and start < text.size { is_stuck_at(start, text, places, encoding, room) }

  var end: Size? = none, best = Cut.forbidden, used = 0, has_word = false
  for at in start..text.size {
    invariant used == width(text[start..at], encoding)
    invariant if end is none {
      best is :forbidden and every done in start + 1..=at { places[done] is :forbidden }
    }

    used += gateways.units_of(encoding, text[at])
    if used > room { break }

    has_word = has_word or not text[at].is_space()
    place = places[at + 1]
    cut = if place is :after_space | :after_no_break_space and not has_word {
      Cut.inside_word
    } else {
      place
    }

    if cut is not :forbidden and cut.rank >= best.rank { (end, best) = (at + 1, cut) }
  }

  end
}
