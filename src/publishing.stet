// Makes a bulletin's copies and corrections.
import ./bulletins { Bulletin }
import ./holds { Hold }
import ./names { Name, Recipient, RecipientKey }
import ./parts
import ./refusals { Refusal, refusal }
import ./state { CopyNumber, Made, OutcomeKey, State, Subscription, WaitingCopy, WaitingKey }
import ./whole_tables

// Other writers wait while the copies are made, and one change has to save them all.
const max_text_per_bulletin = 16 << 20

type Budget { text_left: Int = max_text_per_bulletin }

fn Budget.spend(edit self, size: Int) fails Refusal {
  @text_left -= size
  if @text_left < 0 {
    fail refusal(:full, "the copies would have over {max_text_per_bulletin} bytes of text")
  }
}

spec fn has_outcome(state: State, name: Name, recipient: Recipient) -> Bool {
  state.outcomes.row((name, recipient.key())) is not none
}

spec fn covers_subscribers(state: State, name: Name) -> Bool {
  every key: RecipientKey {
    if state.subscriptions.row(key) is some(subscription) {
      has_outcome(state, name, subscription.recipient)
    }
  }
}

spec fn covers_table(state: State, name: Name, bulletin: Bulletin) -> Bool {
  every recipient: Recipient {
    if bulletin.has_rows_for(recipient) { has_outcome(state, name, recipient) }
  }
}

// Records an outcome for everyone who subscribes or is in the table. If the name was published
// before, only those who have no copy yet get one. If this fails, the State has to be discarded.
// `started` is when the broker started.
pub fn publish(edit state: State, name: Name, bulletin: Bulletin, started: Moment) fails Refusal {
  // **The report.** Everyone who subscribes or is in the table has an outcome.
  claim if succeeds {
    state.bulletins.row(name) is not none and covers_subscribers(state, name)
  }

  claim if succeeds { identical(state.subscriptions, old state.subscriptions) }
  claim if succeeds { covers_table(state, name, bulletin) }
  claim if succeeds {
    whole_tables.includes_earlier_clinics(old state, name, bulletin)
  }

  claim if succeeds { whole_tables.is_last_table(state, name, bulletin) }

  claim if succeeds { agrees_with_copies(old state, name, bulletin) }
  claim if succeeds { state.only_adds_to(old state, amended: none) }
  claim if succeeds and (old state).is_valid() { state.is_valid() }
  claim if succeeds { state.has_new_numbers_since(old state, started) }
  claim never uses State.queue_copy except [make_copy]
  claim before make_copies(_, made_as, source, since) {
    made_as == name and identical(source, bulletin) and since == started
  }

  whole_tables.check_no_clinic_is_left_out(state, name, bulletin)

  var budget = Budget {}
  check_earlier_copies(state, name, bulletin, edit budget)
  state.set_last_table(name, whole_tables.summary_of(bulletin))
  state.forget_holds(name)
  make_copies(edit state, name, bulletin, started, is_amendment: false, edit budget)
  hold_unsubscribed(edit state, name, bulletin)
}

// Whether someone is due a correction: they're outdated, or their newest copy now reads
// differently.
spec fn is_due(state: State, name: Name, bulletin: Bulletin, key: OutcomeKey) -> Bool {
  key.0 == name and match state.outcomes.row(key) {
    some(:made(made)) => not reads_the_same(bulletin, key.1, made)
    some(:outdated(_, _)) => true
    some(:held(_)) | none => false
  }
}

spec fn drops_just_due_copies(state: State, before: State, name: Name, bulletin: Bulletin) -> Bool {
  every key: WaitingKey {
    if before.waiting.row(key) is some(was) {
      state.waiting.row(key)
        == if is_due(before, name, bulletin, (was.bulletin, key.0)) { none } else { some(was) }
    }
  }
}

spec fn keeps_other_outcomes(state: State, before: State, name: Name) -> Bool {
  every key: OutcomeKey {
    key.0 == name or state.outcomes.row(key) == before.outcomes.row(key)
  }
}

// Like `publish`, but whoever has had a copy that now reads differently gets a correction, or is
// reported as outdated.
pub fn amend(edit state: State, name: Name, bulletin: Bulletin, started: Moment) fails Refusal {
  claim if succeeds {
    old state.bulletins.row(name) is not none and state.bulletins.row(name) is not none
  }

  claim if succeeds {
    covers_subscribers(state, name) and covers_table(state, name, bulletin)
  }

  claim if succeeds { identical(state.subscriptions, old state.subscriptions) }
  claim if succeeds {
    whole_tables.includes_earlier_clinics(old state, name, bulletin)
  }

  claim if succeeds { whole_tables.is_last_table(state, name, bulletin) }

  // **Agreement.** Nobody is left with a copy that disagrees with the new table.
  claim if succeeds { agrees_with_copies(state, name, bulletin) }

  // **Who gets what.** Only those who are due a correction get one, and each of them gets one or is
  // outdated.
  claim if succeeds {
    every key: OutcomeKey {
      if (old state).outcomes.row(key)?.corrections() is some(count) {
        if is_due(old state, name, bulletin, key) {
          state.is_corrected_or_outdated(key, count)
        } else {
          state.outcomes.row(key) == (old state).outcomes.row(key)
        }
      } else {
        state.has_first_copy_or_none(key)
      }
    }
  }

  claim if succeeds { keeps_other_outcomes(state, old state, name) }

  // **The old copy** stops waiting just if a correction is due.
  claim if succeeds and (old state).is_valid() {
    state.is_valid() and drops_just_due_copies(state, old state, name, bulletin)
  }

  claim if succeeds { state.has_new_numbers_since(old state, started) }
  claim never uses State.queue_copy except [make_copy]
  claim before make_copies(_, made_as, source, since) {
    made_as == name and identical(source, bulletin) and since == started
  }

  state.check_published(name)
  whole_tables.check_no_clinic_is_left_out(state, name, bulletin)

  var budget = Budget {}
  outdate_changed_copies(edit state, name, bulletin, edit budget)
  state.set_last_table(name, whole_tables.summary_of(bulletin))
  state.forget_holds(name)
  make_copies(edit state, name, bulletin, started, is_amendment: true, edit budget)
  hold_unsubscribed(edit state, name, bulletin)
}

// Once every subscriber has an outcome, this gives one to the rest of the table.
fn hold_unsubscribed(edit state: State, name: Name, bulletin: Bulletin) {
  claim covers_table(state, name, bulletin)
  claim every key: OutcomeKey {
    state.outcomes.row(key) == (old state).outcomes.row(key)
      or (key.0 == name
        and (old state).outcomes.row(key) is none
        and state.outcomes.row(key) is some(:held(_)))
  }

  recipients = bulletin.recipients()
  for at, recipient in recipients {
    invariant every done in recipients[..at] { has_outcome(state, name, done) }

    if not state.outcomes.has((name, recipient.key())) {
      state.hold_copy(name, recipient, :not_subscribed)
    }
  }
}

// All of a bulletin's copies have to agree with one table. Otherwise a district that's released
// today could add up figures that its clinics were never told.
spec fn agrees_with_copies(state: State, name: Name, bulletin: Bulletin) -> Bool {
  every key: RecipientKey {
    if state.outcomes.row((name, key)) is some(:made(made)) { reads_the_same(bulletin, key, made) }
  }
}

spec fn reads_the_same(bulletin: Bulletin, key: RecipientKey, made: Made) -> Bool {
  text_again(bulletin, key, made) is some(text) and made.has_text(text)
}

fn text_again(bulletin: Bulletin, key: RecipientKey, made: Made) -> Text? {
  bulletin.text_for(key.recipient(), made.language) catch _ { return none }
}

// An earlier copy stands if it reads the same from this bulletin. This returns what it then costs
// the budget, with the notice that it was sent with, and otherwise none.
fn cost_if_unchanged(bulletin: Bulletin, key: RecipientKey, made: Made) -> Int? {
  claim (result is not none) == reads_the_same(bulletin, key, made)

  text = try text_again(bulletin, key, made)
  if made.has_text(text) { made.notice_size + text.size } else { none }
}

fn check_earlier_copies(state: State, name: Name, bulletin: Bulletin, edit budget: Budget)
    fails Refusal {
  claim if succeeds { agrees_with_copies(state, name, bulletin) }

  earlier = state.outcomes.all().under(name).to_list()
  for at, ((_, key), outcome) in earlier {
    invariant every (done, was) in earlier[..at] {
      if was is :made(made) { reads_the_same(bulletin, done.1, made) }
    }

    :made(made) = outcome else continue
    cost = cost_if_unchanged(bulletin, key, made)
      else fail refusal(:changed, "{key.level} {key.name} already has a different copy of {name}")
    budget.spend(cost)
  }
}

// Leaves everyone who is due a correction outdated. `make_copies` then goes through those who
// subscribe, so `not_subscribed` stands only for the rest.
fn outdate_changed_copies(edit state: State, name: Name, bulletin: Bulletin, edit budget: Budget)
    fails Refusal {
  claim if succeeds {
    every key: OutcomeKey {
      was = (old state).outcomes.row(key)
      if is_due(old state, name, bulletin, key) {
        state.outcomes.row(key) is some(:outdated(count, _)) and was?.corrections() == count
      } else {
        state.outcomes.row(key) == was
      }
    }
  }

  claim if succeeds {
    every key: WaitingKey {
      state.waiting.row(key) is none or state.waiting.row(key) == (old state).waiting.row(key)
    }
  }

  claim if succeeds and (old state).is_valid() {
    state.is_valid() and drops_just_due_copies(state, old state, name, bulletin)
  }

  earlier = state.outcomes.all().under(name).to_list()
  spec keys = earlier.map(row => row.0)
  for at, ((_, key), outcome) in earlier {
    invariant every other: OutcomeKey {
      was = (old state).outcomes.row(other)
      if keys[..at].has(other) and is_due(old state, name, bulletin, other) {
        state.outcomes.row(other) is some(:outdated(count, _)) and was?.corrections() == count
      } else {
        state.outcomes.row(other) == was
      }
    }

    invariant if (old state).is_valid() {
      every other: WaitingKey {
        was = (old state).waiting.row(other)
        state.waiting.row(other)
          == if was is some(waiting)
              and state.outcomes.row((waiting.bulletin, other.0)) is some(:outdated(_, _)) {
                none
              } else {
                was
              }
      }
    }

    if outcome is :made(made) and cost_if_unchanged(bulletin, key, made) is some(cost) {
      budget.spend(cost)
    } else if outcome is not :held(_) {
      state.outdate(name, key, :not_subscribed)
    }
  }
}

fn make_copies(
  edit state: State,
  name: Name,
  bulletin: Bulletin,
  started: Moment,
  is_amendment: Bool,
  edit budget: Budget,
) fails Refusal {
  // **Privacy.** A copy's number comes from its subscriber's place among the subscriptions, and not
  // from the table. Gaps that were left only by held copies would give away the others' figures.
  claim before make_copy(_, made_as, source, subscription, number) {
    made_as == name
      and identical(source, bulletin)
      and (old state).subscriptions.entries().get(number - (old state).last_number(started) - 1)?.1
        == subscription
  }

  // Someone who has an outcome gets a copy only by an amendment, and only if they're outdated.
  claim before make_copy(current, _, _, subscription) {
    earlier = current.outcomes.row((name, subscription.recipient.key()))
    earlier is none or (is_amendment and earlier is some(:outdated(_, _)))
  }

  claim if succeeds {
    state.last_number(started) == (old state).last_number(started) + state.subscriptions.size()
  }

  claim if succeeds {
    covers_subscribers(state, name)
      and state.only_adds_to(old state, if is_amendment { name } else { none })
  }

  claim if succeeds { keeps_other_outcomes(state, old state, name) }
  claim if succeeds and agrees_with_copies(old state, name, bulletin) {
    agrees_with_copies(state, name, bulletin)
  }

  claim if succeeds and (old state).is_valid() { state.is_valid() }
  claim if succeeds { state.has_new_numbers_since(old state, started) }

  subscriptions = state.subscriptions.all().to_list()
  for at, (_, subscription) in subscriptions {
    invariant state.last_number(started) == (old state).last_number(started) + at
    invariant every (_, done) in subscriptions[..at] { has_outcome(state, name, done.recipient) }

    number = state.new_copy_number(started)
    key = subscription.recipient.key()
    is_correction = is_amendment and state.outcomes.get((name, key)) is some(:outdated(_, _))
    if state.outcomes.has((name, key)) and not is_correction { continue }

    make_copy(edit state, name, bulletin, subscription, number, edit budget) catch Hold(reason) {
      if is_correction {
        state.outdate(name, key, reason)
      } else {
        state.hold_copy(name, subscription.recipient, reason)
      }
    }
  }
}

// Makes a subscriber's first copy, or its correction if it's outdated.
fn make_copy(
  edit state: State,
  name: Name,
  bulletin: Bulletin,
  subscription: Subscription,
  number: CopyNumber,
  edit budget: Budget,
) fails Hold | Refusal {
  // What's queued for a subscriber is its own whole text, in its own language.
  claim before State.queue_copy(_, whose, queued_number, queued, compared) {
    queued.bulletin == name
      and whose == subscription
      and queued_number == number
      and bulletin.text_for(subscription.recipient, subscription.language) returns made
      and compared == made
  }

  // **Corrections.** A first copy has nothing else. A correction begins with the notice in that
  // language and a line break.
  claim before State.queue_copy(current, _, _, queued, compared) {
    if current.outcomes.row((name, subscription.recipient.key())) is none {
      queued.text() == compared
    } else {
      bulletin.template.notices.get(subscription.language) is some(notice)
        and queued.text() == notice + "\n" + compared
        and bulletin.with_notice(compared, subscription.language) returns noticed
        and queued.text() == noticed
    }
  }

  // Either is divided for the subscriber's gateway.
  claim before State.queue_copy(_, _, _, queued) {
    subscription.gateway.is_sent(queued.bodies.join(""), queued.text())
      and parts.divide(queued.text(), subscription.gateway) returns divided
      and queued.bodies == divided
  }

  text = bulletin.text_for(subscription.recipient, subscription.language)
  is_correction = state.outcomes.has((name, subscription.recipient.key()))
  whole: Text = if is_correction { bulletin.with_notice(text, subscription.language) } else { text }
  budget.spend(whole.size)
  state.queue_copy(subscription, number, WaitingCopy(name, whole, subscription.gateway), text)
}
