// Makes a bulletin's copies, and reports what became of each.
import ./bulletins { Bulletin }
import ./holds { Hold }
import ./names { Name, Recipient, RecipientKey }
import ./parts
import ./refusals { Refusal, refusal }
import ./state { CopyNumber, Outcome, State, Subscription }

// Other writers wait while the copies are made, and one change has to save them all.
const max_text_per_bulletin = 16 << 20

type Budget { text_left: Int = max_text_per_bulletin }

fn Budget.spend(edit self, text: Str) fails Refusal {
  @text_left -= text.size
  if @text_left < 0 {
    fail refusal(:full, "the copies would have over {max_text_per_bulletin} bytes of text")
  }
}

spec fn has_outcome(state: State, name: Name, recipient: Recipient) -> Bool {
  state.outcomes.row((name, recipient.key())) is not none
}

// Records an outcome for everyone who subscribes or is in the table. If the name was published
// before, only those who have no copy yet get one. If this fails, the State has to be discarded.
pub fn publish(edit state: State, name: Name, bulletin: Bulletin) fails Refusal {
  // **The report.** Everyone who subscribes or is in the table has an outcome.
  claim if succeeds {
    every recipient: Recipient {
      if bulletin.has_rows_for(recipient) { has_outcome(state, name, recipient) }
    }
  }

  claim if succeeds {
    every key: RecipientKey {
      if old state.subscriptions.row(key) is some(subscription) {
        has_outcome(state, name, subscription.recipient)
      }
    }
  }

  claim if succeeds { state.bulletins.row(name) is not none }
  claim if succeeds { state.only_adds_to(old state) }
  claim if succeeds and (old state).is_valid() { state.is_valid() }

  var budget = Budget {}
  check_earlier_copies(state, name, bulletin, edit budget)
  state.open_bulletin(name)

  subscriptions = state.subscriptions.all().values()
  for at, subscription in subscriptions {
    invariant every done in subscriptions[..at] { has_outcome(state, name, done.recipient) }
    invariant state.only_adds_to(old state)
    invariant if (old state).is_valid() { state.is_valid() }

    // Every subscriber uses up a number, whether or not it gets a copy. Otherwise the gaps between
    // a clinic's numbers would tell it whose copies were held, which depends on their figures.
    number = state.new_copy_number()
    if state.outcomes.has((name, subscription.recipient.key())) { continue }
    make_copy(edit state, name, bulletin, subscription, number, edit budget) catch Hold(reason) {
      state.hold_copy(name, subscription.recipient, reason)
    }
  }

  recipients = bulletin.recipients()
  for at, recipient in recipients {
    invariant every done in subscriptions { has_outcome(state, name, done.recipient) }
    invariant every done in recipients[..at] { has_outcome(state, name, done) }
    invariant state.only_adds_to(old state)
    invariant if (old state).is_valid() { state.is_valid() }

    if not state.outcomes.has((name, recipient.key())) {
      state.hold_copy(name, recipient, :not_subscribed)
    }
  }
}

// All of a bulletin's copies have to agree with one table. Otherwise a district that's released
// today could add up figures that its clinics were never told.
fn check_earlier_copies(state: State, name: Name, bulletin: Bulletin, edit budget: Budget)
    fails Refusal {
  for row in state.outcomes.all().under(name) {
    :made(made) = row.value() else continue
    (_, key) = row.key()
    changed = refusal(:changed, "{key.level} {key.name} already has a different copy of {name}")
    text = bulletin.text_for(key.recipient(), made.language) catch _ { fail changed }
    if not made.has_text(text) { fail changed }
    budget.spend(text)
  }
}

fn make_copy(
  edit state: State,
  name: Name,
  bulletin: Bulletin,
  subscription: Subscription,
  number: CopyNumber,
  edit budget: Budget,
) fails Hold | Refusal {
  // What's queued is the whole of a text that was made without a hold.
  claim before State.queue_copy(_, _, _, _, bodies) {
    last Bulletin.text_for returned made and bodies.join("") == made
  }

  text = bulletin.text_for(subscription.recipient, subscription.language)
  budget.spend(text)
  state.queue_copy(name, subscription, number, parts.divide(text, subscription.gateway))
}

// What the report says of a recipient. A copy that isn't waiting was confirmed, since nothing else
// takes one away and leaves its outcome.
spec fn is_line_for(line: Str, state: State, recipient: RecipientKey, outcome: Outcome) -> Bool {
  match outcome {
    :held(reason) => line == "{recipient.level} {recipient.name} held {reason.words()}"
    :made(made) => if state.waiting.row((recipient, made.number)) is none {
      line == "{recipient.level} {recipient.name} delivered"
    } else {
      line == "{recipient.level} {recipient.name} waiting"
    }
  }
}

// Returns a line for each recipient, with clinics before districts and each in order of name.
pub fn report(state: State, name: Name) -> List<Text> fails Refusal {
  // Each of the bulletin's outcomes has its line, and there are no other lines.
  claim succeeds == (state.bulletins.row(name) is not none)
  claim if succeeds {
    every recipient: RecipientKey {
      if state.outcomes.row((name, recipient)) is some(outcome) {
        any line in result { is_line_for(line, state, recipient, outcome) }
      }
    }
  }

  claim if succeeds { result.size == state.outcomes.count_under(name) }

  state.check_published(name)
  state.outcomes.all()
    .under(name)
    .to_list()
    .map(((key, outcome)) => line_for(state, key.1, outcome))
}

fn line_for(state: State, recipient: RecipientKey, outcome: Outcome) -> Text {
  claim is_line_for(result, state, recipient, outcome)

  status = match outcome {
    :made(made) => if state.waiting.has((recipient, made.number)) { "waiting" } else { "delivered" }
    :held(reason) => "held {reason.words()}"
  }

  "{recipient.level} {recipient.name} {status}"
}
