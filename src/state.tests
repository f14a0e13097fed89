// These tests break each rule on purpose. No command does, so nothing else would notice if a rule
// were weakened or removed.

const ann = Recipient { level: :clinic, name: "ann" }
const bo = Recipient { level: :clinic, name: "bo" }

fn terms(recipient: Recipient) -> Subscription {
  Subscription { recipient, language: "en", gateway: Gateway { size: 160, unit: :sms } }
}

fn State.queue_for(edit self, recipient: Recipient) {
  number = @new_copy_number(Moment.epoch())
  first = WaitingCopy { bulletin: "jan", bodies: ["5 boxes"] }
  @queue_copy(terms(recipient), number, first, "5 boxes")
}

fn State.correct_for(edit self, recipient: Recipient) {
  @outdate("jan", recipient.key(), :not_subscribed)
  number = @new_copy_number(Moment.epoch())
  correction = WaitingCopy { bulletin: "jan", bodies: ["NEW:\n6 boxes"] }
  @queue_copy(terms(recipient), number, correction, "6 boxes")
}

// Ann's copy of jan is waiting, as number 1.
fn state_with_a_copy() -> State {
  var state = State.new()
  state.subscribe(terms(ann))
  state.set_last_table("jan", Published {})
  state.queue_for(ann)
  state
}

// Returns the name of the rule that this edit breaks.
fn broken_by<E>(apply: fn(edit State) fails E) -> Text? {
  before = state_with_a_copy()
  var after = copy before, tx = saved_state.fake_tx("", Moment.epoch())
  apply(edit after)
  saved_state.run_rules(before, after, edit tx)
  "{(try tx.broken_rule).text()}"
}

test "the rules allow a new copy, a hold, a confirmation and a withdrawal" {
  expect broken_by(state => state.queue_for(bo)) is none
  expect broken_by(state => state.hold_copy("jan", bo, :no_rows)) is none
  expect broken_by(state => state.confirm_copy(ann, 1)) is none
  expect broken_by(state => state.withdraw("jan")) is none
}

test "a copy that was made can't be forgotten, held or made again" {
  rule = "a copy gives way only to its correction, until it's withdrawn"
  key: OutcomeKey = ("jan", ann.key())
  expect broken_by(state => state.outcomes.remove(key)) == rule
  expect broken_by(state => state.outcomes.put(key, :held(:empty))) == rule
  expect broken_by(state => {
    state.outcomes.remove(key)
    state.queue_for(ann)
  }) == rule
}

test "only someone who has had a copy can be corrected or outdated, and the count can't skip" {
  expect broken_by(state => state.correct_for(ann)) is none
  expect broken_by(state => state.outdate("jan", ann.key(), :empty)) is none

  rule = "a copy gives way only to its correction, until it's withdrawn"
  expect broken_by(state => state.outcomes.put(("jan", bo.key()), :outdated(0, :empty))) == rule
  expect broken_by(state => state.outcomes.put(("jan", ann.key()), :outdated(1, :empty))) == rule
  recipient = each(ann, bo)
  expect broken_by(state => {
    if recipient == ann { state.correct_for(ann) } else { state.queue_for(bo) }
    state.correct_for(recipient)
  }) == rule
}

test "nothing can be queued that the report doesn't have" {
  key: WaitingKey = each((bo.key(), 1), (ann.key(), 2))
  extra = WaitingCopy { bulletin: "jan", bodies: ["5 boxes"] }
  expect broken_by(state => state.waiting.put(key, extra))
    == "only a copy that's reported as made can be sent"
}

test "a copy can't be reported as delivered before it was queued" {
  expect broken_by(state => {
    state.queue_for(bo)
    state.confirm_copy(bo, 2)
  }) == "a copy that's reported as made is queued"
}

// What saving.change asks of an edit.
fn is_kept_by<E>(apply: fn(edit State) fails E) -> Bool {
  before = state_with_a_copy()
  var after = copy before
  apply(edit after)
  after.keeps_copies(before)
}

test "an ordinary change may divide a waiting copy again, but not drop it or alter it" {
  key: WaitingKey = (ann.key(), 1)
  expect is_kept_by(state => state.queue_for(bo)) and is_kept_by(state => state.unsubscribe(ann))
  expect is_kept_by(state => state.waiting.put(key, WaitingCopy {
    bulletin: "jan",
    bodies: ["5 ", "boxes"],
  }))

  expect not is_kept_by(state => state.waiting.put(key, WaitingCopy {
    bulletin: "jan",
    bodies: ["6 boxes"],
  }))

  expect not is_kept_by(state => state.waiting.put(key, WaitingCopy {
    bulletin: "feb",
    bodies: ["5 boxes"],
  }))

  expect not is_kept_by(state => state.confirm_copy(ann, 1))
  expect not is_kept_by(state => state.withdraw("jan"))
}

test "a waiting copy's parts may take plain letters, so long as it keeps its wording" {
  earlier = WaitingCopy { bulletin: "jan", bodies: ["5 boîtes"] }
  plain = WaitingCopy { bulletin: "jan", bodies: ["5 ", "boites"], written: "5 boîtes" }
  expect plain.is_same_as(earlier) and earlier.is_same_as(plain)
  expect not WaitingCopy { ..plain, written: none }.is_same_as(earlier)
  expect not WaitingCopy { ..plain, written: "5 boïtes" }.is_same_as(earlier)
  expect not WaitingCopy { ..plain, bodies: ["6 boites"] }.is_same_as(earlier)
}

test "only an amendment of its own bulletin may replace a copy, even one that was delivered" {
  var before = state_with_a_copy()
  match each(0..3) {
    0 => {}
    1 => before.confirm_copy(ann, 1)
    else => before.outdate("jan", ann.key(), :empty)
  }

  var after = copy before
  after.correct_for(ann)
  expect after.keeps_copies(before, amended: "jan")
  expect not after.keeps_copies(before) and not after.keeps_copies(before, amended: "feb")
}
