// These tests break each rule on purpose. No command does, so nothing else would notice if a rule
// were weakened or removed.

const ann = Recipient { level: :clinic, name: "ann" }
const bo = Recipient { level: :clinic, name: "bo" }

fn terms(recipient: Recipient) -> Subscription {
  Subscription { recipient, language: "en", gateway: Gateway { size: 160, unit: :sms } }
}

fn State.queue_for(edit self, recipient: Recipient) {
  number = @new_copy_number(Moment.epoch())
  @queue_copy("jan", terms(recipient), number, ["5 boxes"])
}

// Ann's copy of jan is waiting, as number 1.
fn state_with_a_copy() -> State {
  var state = State.new()
  state.subscribe(terms(ann))
  state.open_bulletin("jan")
  state.queue_for(ann)
  state
}

// Returns the name of the rule that this edit breaks.
fn broken_by<E>(apply: fn(edit State) fails E) -> Text? {
  before = state_with_a_copy()
  var after = copy before, tx = saved_state.fake_tx("", Moment.epoch())
  apply(edit after)
  saved_state.run_rules(before, after, edit tx)
  "{(try tx.broken_rule).text()}"
}

test "the rules allow a new copy, a hold, a confirmation and a withdrawal" {
  expect broken_by(state => state.queue_for(bo)) is none
  expect broken_by(state => state.hold_copy("jan", bo, :no_rows)) is none
  expect broken_by(state => state.confirm_copy(ann, 1)) is none
  expect broken_by(state => state.withdraw("jan")) is none
}

test "a copy that was made can't be forgotten, held or made again" {
  rule = "a copy that was made stands until its bulletin is withdrawn"
  key: OutcomeKey = ("jan", ann.key())
  expect broken_by(state => state.outcomes.remove(key)) == rule
  expect broken_by(state => state.outcomes.put(key, :held(:empty))) == rule
  expect broken_by(state => {
    state.outcomes.remove(key)
    state.queue_for(ann)
  }) == rule
}

test "nothing can be queued that the report doesn't have" {
  key: WaitingKey = each((bo.key(), 1), (ann.key(), 2))
  extra = WaitingCopy { bulletin: "jan", bodies: ["5 boxes"] }
  expect broken_by(state => state.waiting.put(key, extra))
    == "only a copy that's reported as made can be sent"
}

test "a copy can't be reported as delivered before it was queued" {
  expect broken_by(state => {
    state.queue_for(bo)
    state.confirm_copy(bo, 2)
  }) == "a copy that's reported as made is queued"
}

// What wire.change asks of an edit.
fn is_kept_by<E>(apply: fn(edit State) fails E) -> Bool {
  before = state_with_a_copy()
  var after = copy before
  apply(edit after)
  after.keeps_waiting(before)
}

test "an ordinary change may divide a waiting copy again, but not drop it or alter it" {
  key: WaitingKey = (ann.key(), 1)
  expect is_kept_by(state => state.queue_for(bo)) and is_kept_by(state => state.unsubscribe(ann))
  expect is_kept_by(state => state.waiting.put(key, WaitingCopy {
    bulletin: "jan",
    bodies: ["5 ", "boxes"],
  }))

  expect not is_kept_by(state => state.waiting.put(key, WaitingCopy {
    bulletin: "jan",
    bodies: ["6 boxes"],
  }))

  expect not is_kept_by(state => state.waiting.put(key, WaitingCopy {
    bulletin: "feb",
    bodies: ["5 boxes"],
  }))

  expect not is_kept_by(state => state.confirm_copy(ann, 1))
  expect not is_kept_by(state => state.withdraw("jan"))
}
