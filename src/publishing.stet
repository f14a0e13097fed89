// Makes a bulletin's copies, and reports what became of each.
import ./bulletins { Bulletin }
import ./holds { Hold }
import ./names { Name, Recipient }
import ./parts
import ./refusals { Refusal, refusal }
import ./state { Outcome, State }

// Other writers wait while the copies are made, and one change has to save them all.
const max_text_per_bulletin = 16 << 20

// Records an outcome for everyone who subscribes or is in the table. If it fails, the caller has to
// discard the State.
pub fn publish(edit state: State, name: Name, bulletin: Bulletin) fails Refusal {
  if state.bulletins.has(name) { fail refusal(:changed, "{name} was published already") }
  state.open_bulletin(name)

  var audience = Set.of(bulletin.recipients()), text_size = 0
  for row in state.subscriptions.all() { audience.add(row.value().recipient) }
  for recipient in audience {
    make_copy(edit state, name, bulletin, recipient, edit text_size) catch Hold(reason) {
      state.hold_copy(name, recipient, reason)
    }
  }
}

fn make_copy(
  edit state: State,
  name: Name,
  bulletin: Bulletin,
  recipient: Recipient,
  edit text_size: Int,
) fails Hold | Refusal {
  subscription = state.subscriptions.get(recipient.key()) else fail Hold.not_subscribed
  text = bulletin.text_for(recipient, subscription.language)
  text_size += text.size
  if text_size > max_text_per_bulletin {
    fail refusal(:full, "the copies would have over {max_text_per_bulletin} bytes of text")
  }

  state.queue_copy(name, recipient, parts.divide(text, subscription.gateway))
}

// Returns a line for each recipient, with clinics before districts and each in order of name.
pub fn report(state: State, name: Name) -> List<Text> fails Refusal {
  if not state.bulletins.has(name) { fail refusal(:unknown, "there's no bulletin named {name}") }
  state.outcomes.all().under(name).map(row => {
    (_, recipient) = row.key()
    status = match row.value() {
      :made(made) => if state.waiting.has((recipient, made.number)) {
        "waiting"
      } else {
        "delivered"
      }
      :held(reason) => "held {reason.words()}"
    }

    "{recipient.level} {recipient.name} {status}"
  })
}
