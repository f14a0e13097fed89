// The saved data.
import sha256
import server/saved_state
import server/store
import ./gateways { Gateway }
import ./holds { Hold }
import ./letters
import ./names { Name, Recipient, RecipientKey }
import ./parts
import ./refusals { Refusal, refusal }

const max_bulletins = 10_000
const max_waiting_per_recipient = 100

pub data Subscription { recipient: Recipient, language: Name, gateway: Gateway }

// Later copies have higher numbers, and no number is used twice.
pub type CopyNumber = Int

// A gateway that keeps a number in a float has it exactly.
const max_copy_number = (1 << 53) - 1

// A copy that its recipient hasn't confirmed yet.
pub data WaitingCopy {
  bulletin: Name,
  bodies: List<Text>,     // its parts as they're sent, without their labels
  written: Text? = none,  // the office's wording, if the parts have plain letters in its place
}

pub fn WaitingCopy.new(bulletin: Name, text: Str, gateway: Gateway) -> WaitingCopy fails Hold {
  claim if succeeds {
    result.bulletin == bulletin
      and result.text() == text
      and parts.divide(text, gateway) returns divided
      and result.bodies == divided
  }

  bodies = parts.divide(text, gateway)
  written: Text? = if bodies.join("") == text { none } else { text }
  WaitingCopy { bulletin, bodies, written }
}

// The office's wording, with the notice if it's a correction.
pub fn WaitingCopy.text(self) -> Text { @written else @bodies.join("") }

// Whether it's `earlier`, or has the same wording and sends that either as it is or plainly.
fn WaitingCopy.is_same_as(self, earlier: WaitingCopy) -> Bool {
  if self == earlier { return true }
  (text, sent) = (earlier.text(), @bodies.join(""))
  @bulletin == earlier.bulletin
    and @text() == text
    and (sent == text or sent == letters.make_plain(text))
}

// What's remembered of a recipient's newest copy, even once it's delivered.
pub data Made {
  number: CopyNumber,
  language: Name,
  digest: [u8; 32],      // the SHA-256 of its text as it's written, without any notice
  corrections: Int = 0,  // how many the recipient has had of this bulletin, including this one
  notice_size: Int = 0,  // the bytes that come before a correction's text
}

pub fn Made.has_text(self, text: Str) -> Bool { @digest == sha256.sha256(text) }

pub type Outcome =
  | made(Made)
  | held(Hold)                                // It has never had a copy.
  | outdated(corrections: Int, reason: Hold)  // It's due a correction that couldn't be made.

// This is none for someone who has never had a copy.
pub fn Outcome.corrections(self) -> Int? {
  match self {
    :made(made) => made.corrections
    :held(_) => none
    :outdated(corrections, _) => corrections
  }
}

// What's kept of a bulletin's last accepted table. Its figures and its template aren't kept. The
// defaults are for a bulletin that was saved without these, and no table has fewer rows than that.
pub data Published { row_count: Int = 0, clinics: List<Name> = [] }

pub type OutcomeKey = (Name, RecipientKey)
pub type WaitingKey = (RecipientKey, CopyNumber)

pub type State {
  // The operator's tokens limit how many of these there can be.
  pub readonly subscriptions: store.Table<RecipientKey, Subscription> = store.Table(),
  pub readonly bulletins: store.Table<Name, Published> = store.Table(),
  pub readonly outcomes: store.Table<(Name, RecipientKey), Outcome> = store.Table(),
  pub readonly waiting: store.Table<(RecipientKey, CopyNumber), WaitingCopy> = store.Table(),
  copies_made: Int = 0,  // the last CopyNumber that was used up, with or without a copy
}

// Whether the two tables agree: each waiting copy is reported as made under the same number, by its
// own bulletin and no other, and no copy's number is ahead of the counter.
pub spec fn State.is_valid(self) -> Bool {
  (every key: WaitingKey {
    if @waiting.row(key) is some(waiting) {
      @outcomes.row((waiting.bulletin, key.0)) is some(:made(made)) and made.number == key.1
    }
  })
    and every key: OutcomeKey {
      if @outcomes.row(key) is some(:made(made)) {
        made.number <= @copies_made
          and (@waiting.row((key.1, made.number))?.bulletin else key.0) == key.0
      }
    }
}

// Whether every copy that had been made in `before` is as it was, and every one made since is
// waiting. Those who were outdated are as they were too, unless their bulletin is `amended`.
pub spec fn State.only_adds_to(self, before: State, amended: Name?) -> Bool {
  (every key: WaitingKey {
    before.waiting.row(key) is none or @waiting.row(key) == before.waiting.row(key)
  })
    and every key: OutcomeKey {
      match before.outcomes.row(key) {
        some(:made(_)) => @outcomes.row(key) == before.outcomes.row(key)
        some(:outdated(count, _)) => if key.0 == amended {
          @is_corrected_or_outdated(key, count)
        } else {
          @outcomes.row(key) == before.outcomes.row(key)
        }
        some(:held(_)) | none => @has_first_copy_or_none(key)
      }
    }
}

// What may become of someone who has never had a copy.
pub spec fn State.has_first_copy_or_none(self, key: OutcomeKey) -> Bool {
  match @outcomes.row(key) {
    some(:made(made)) =>
      made.corrections == 0 and @waiting.row((key.1, made.number))?.bulletin == key.0
    some(:outdated(_, _)) => false
    some(:held(_)) | none => true
  }
}

// What may become of someone who is due a correction, and has had `count` of them.
pub spec fn State.is_corrected_or_outdated(self, key: OutcomeKey, count: Int) -> Bool {
  match @outcomes.row(key) {
    some(:made(made)) =>
      made.corrections == count + 1 and @waiting.row((key.1, made.number))?.bulletin == key.0
    some(:outdated(corrections, _)) => corrections == count
    some(:held(_)) | none => false
  }
}

// **New numbers.** Whether every copy that was queued since `before` has a number that's past both
// the counter and the time when the broker started, and that the counter has now used up.
pub spec fn State.has_new_numbers_since(self, before: State, started: Moment) -> Bool {
  every key: WaitingKey {
    if @waiting.row(key) is not none and before.waiting.row(key) is none {
      before.copies_made < key.1 <= @copies_made and started.micros() < key.1 < 1 << 53
    }
  }
}

pub proof fn new_state_is_valid() { claim State.new().is_valid() }

pub State is store.Tables

pub const database = saved_state.Database<State>.new()

pub fn State.new() -> State { State {} }

pub State is saved_state.Stored {
  // This runs after every change, and nothing is saved if a rule is broken. Each rule is also
  // proved for every change, including any that's added later.
  fn rules(before: State, after: State, edit tx: saved_state.Tx) {
    only_corrected = after.outcomes.all_changes(before.outcomes, (key, was, now) => {
      may_follow(was, now) or not after.bulletins.has(key.0)
    })

    kept_only_corrected =
      tx.keeps_rule("a copy gives way only to its correction, until it's withdrawn", only_corrected)
    proved require kept_only_corrected

    waiting_is_reported = after.waiting.all_changes(before.waiting, (key, _, now) => {
      waiting = now else return true
      after.outcomes.get((waiting.bulletin, key.0)) is some(:made(made)) and made.number == key.1
    })

    tx.guard_rule("only a copy that's reported as made can be sent", waiting_is_reported)

    // Otherwise a copy would be reported as delivered without ever having been sent.
    made_is_queued = after.outcomes.all_changes(before.outcomes, (key, _, now) => {
      some(:made(made)) = now else return true
      after.waiting.get((key.1, made.number))?.bulletin == key.0
    })

    kept_made_is_queued = tx.keeps_rule("a copy that's reported as made is queued", made_is_queued)
    proved require kept_made_is_queued

    if not tx.skips_proof {
      proved require before.copies_made <= after.copies_made  // No number is freed for reuse.
      proved require if before.is_valid() { after.is_valid() }
      proved require if before.is_valid() { waiting_is_reported }
    }
  }
}

// Whether one change may take a recipient's outcome from `was` to `now`. Someone who has had a copy
// can only be outdated or get their next correction, and nobody else can.
pub fn may_follow(was: Outcome?, now: Outcome?) -> Bool {
  count = was?.corrections()
    else return now is not some(:outdated(_, _)) and (now?.corrections() else 0) == 0
  match now {
    some(:made(made)) => now == was or made.corrections == count + 1
    some(:outdated(corrections, _)) => corrections == count
    some(:held(_)) | none => false
  }
}

// Whether every copy that waited in `before` still waits, with the same text, and everyone who had
// had a copy has the same outcome. That's asked of every bulletin but the one that's `amended`.
// This isn't among `State.rules`, which can't tell which command made a change. saving.stet applies
// it.
pub fn State.keeps_copies(self, before: State, amended: Name? = none) -> Bool {
  still_wait = @waiting.all_changes(before.waiting, (_, was, now) => {
    earlier = was else return true
    later = now else return earlier.bulletin == amended
    later.is_same_as(earlier)
  })

  still_wait and @outcomes.all_changes(before.outcomes, (key, was, now) => {
    was?.corrections() is none or now == was or key.0 == amended
  })
}

// ## Subscriptions

spec fn is_same_copy(a: WaitingCopy?, b: WaitingCopy?) -> Bool {
  match (a, b) {
    (some(one), some(other)) => one.is_same_as(other)
    else => a == b
  }
}

fn divided_again(waiting: WaitingCopy, gateway: Gateway) -> WaitingCopy? {
  WaitingCopy(waiting.bulletin, waiting.text(), gateway) catch _ { return none }
}

// Copies that are waiting keep their language, but are divided again to fit a new gateway.
pub fn State.subscribe(edit self, subscription: Subscription) fails Refusal {
  claim every key: WaitingKey { is_same_copy(@waiting.row(key), old @waiting.row(key)) }

  // The subscriber gets the terms that it asked for, and nobody else's terms or parts change.
  claim if succeeds {
    @subscriptions.row(subscription.recipient.key()) == subscription
      and @subscriptions.differs_only_at(old @subscriptions, subscription.recipient.key())
  }

  claim every key: WaitingKey {
    if key.0 != subscription.recipient.key() { @waiting.row(key) == old @waiting.row(key) }
  }

  // A refusal gives the number of one of the subscriber's own copies, and nothing more.
  claim if fails reason {
    any key: WaitingKey {
      key.0 == subscription.recipient.key()
        and old @waiting.row(key) is not none
        and reason == refusal(:size, "copy {key.1} is waiting, and can't be divided to that size")
    }
  }

  // With a new gateway, every copy that waits for the subscriber is divided for it.
  claim if succeeds
      and (old @subscriptions.row(subscription.recipient.key()))?.gateway != subscription.gateway {
    every key: WaitingKey {
      if key.0 == subscription.recipient.key() and old @waiting.row(key) is some(was) {
        @waiting.row(key) is some(now) and divided_again(was, subscription.gateway) == now
      }
    }
  }

  recipient = subscription.recipient.key()
  if @subscriptions.get(recipient)?.gateway != subscription.gateway {
    copies = @waiting.all().under(recipient).to_list()
    for at, (key, waiting) in copies {
      invariant every (done, was) in copies[..at] {
        @waiting.row(done) is some(now) and divided_again(was, subscription.gateway) == now
      }

      // No copy's wording changes, even if a later copy gets the change refused.
      invariant every other: WaitingKey {
        is_same_copy(@waiting.row(other), old @waiting.row(other))
      }

      divided = divided_again(waiting, subscription.gateway)
        else fail refusal(:size, "copy {key.1} is waiting, and can't be divided to that size")
      @waiting.put(key, divided)
    }
  }

  @subscriptions.put(recipient, subscription)
}

pub fn State.unsubscribe(edit self, recipient: Recipient) {
  claim @subscriptions.row(recipient.key()) is none
  claim @subscriptions.differs_only_at(old @subscriptions, recipient.key())

  @subscriptions.remove(recipient.key())
}

// ## Bulletins

// Replaces what's kept of the bulletin's last table, or adds the bulletin if it's new.
pub fn State.set_last_table(edit self, name: Name, published: Published) fails Refusal {
  if @bulletins.size() >= max_bulletins and not @bulletins.has(name) {
    fail refusal(:full, "there are {max_bulletins} bulletins, so withdraw an old one")
  }

  @bulletins.put(name, published)
}

// Forgets the bulletin's held copies, so that they can be tried again.
pub fn State.forget_holds(edit self, name: Name) {
  claim every key: OutcomeKey {
    was = old @outcomes.row(key)
    @outcomes.row(key) == if key.0 == name and was is some(:held(_)) { none } else { was }
  }

  keys = @outcome_keys(name)
  for at, key in keys {
    invariant every other: OutcomeKey {
      was = old @outcomes.row(other)
      @outcomes.row(other)
        == if keys[..at].has(other) and was is some(:held(_)) { none } else { was }
    }

    if @outcomes.get(key) is some(:held(_)) { @outcomes.remove(key) }
  }
}

fn State.outcome_keys(self, name: Name) -> List<OutcomeKey> {
  claim every key: OutcomeKey {
    result.has(key) == (key.0 == name and @outcomes.row(key) is not none)
  }

  @outcomes.all().under(name).keys()
}

pub fn State.check_published(self, name: Name) fails Refusal {
  if not @bulletins.has(name) { fail refusal(:unknown, "there's no bulletin named {name}") }
}

// Forgets a bulletin, and drops those of its copies that are still waiting.
pub fn State.withdraw(edit self, name: Name) fails Refusal {
  claim if succeeds {
    every key: OutcomeKey {
      @outcomes.row(key) == if key.0 == name { none } else { old @outcomes.row(key) }
    }
  }

  claim if succeeds and (old self).is_valid() {
    every key: WaitingKey {
      was = old @waiting.row(key)
      @waiting.row(key) == if was?.bulletin == name { none } else { was }
    }
  }

  @check_published(name)
  keys = @outcome_keys(name)
  for at, key in keys {
    invariant every other: OutcomeKey {
      @outcomes.row(other) == if keys[..at].has(other) { none } else { old @outcomes.row(other) }
    }

    invariant if (old self).is_valid() {
      every other: WaitingKey {
        was = old @waiting.row(other)
        @waiting.row(other)
          == if was is some(waiting) and keys[..at].has((waiting.bulletin, other.0)) {
            none
          } else {
            was
          }
      }
    }

    if @outcomes.get(key) is some(:made(made)) { @waiting.remove((key.1, made.number)) }
    @outcomes.remove(key)
  }

  @bulletins.remove(name)
}

pub fn State.hold_copy(edit self, bulletin: Name, recipient: Recipient, reason: Hold) {
  @outcomes.insert((bulletin, recipient.key()), :held(reason))
}

// Records that someone who has had a copy is due a correction. That copy stops waiting.
pub fn State.outdate(edit self, bulletin: Name, recipient: RecipientKey, reason: Hold) {
  key = (bulletin, recipient)
  corrections = @outcomes.get(key)?.corrections() else panic("only a copy can be outdated")
  if @outcomes.get(key) is some(:made(made)) { @waiting.remove((recipient, made.number)) }
  @outcomes.put(key, :outdated(corrections, reason))
}

// The highest number that may have been given, by a broker that started at that time.
pub spec fn State.last_number(self, started: Moment) -> Int { max(@copies_made, started.micros()) }

// The counter goes back if the data is restored or lost, so numbers also count on from the
// microsecond when the broker started. No earlier run got that far, since it takes over a
// microsecond to use a number. The clock isn't read again, or a number would show how long the
// others' rows took.
pub fn State.new_copy_number(edit self, started: Moment) -> CopyNumber fails Refusal {
  last = max(@copies_made, started.micros())
  if last >= max_copy_number {
    fail refusal(:full, "there are no copy numbers left, so check the broker's clock")
  }

  @copies_made = last + 1
  @copies_made
}

// Queues a first copy for someone who has no outcome, or a correction for someone who is outdated.
// `waiting` has a correction's notice, and then `text`.
pub fn State.queue_copy(
  edit self,
  subscription: Subscription,
  number: CopyNumber,
  take waiting: WaitingCopy,
  text: Str,
) fails Hold {
  spec waiting_key = (subscription.recipient.key(), number)
  spec outcome_key = ((old waiting).bulletin, subscription.recipient.key())
  claim if fails { identical(self, old self) }
  claim if succeeds {
    old @waiting.row(waiting_key) is none
      and @waiting.differs_only_at(old @waiting, waiting_key)
      and @waiting.row(waiting_key) == old waiting
  }

  claim if succeeds {
    @outcomes.differs_only_at(old @outcomes, outcome_key)
      and @outcomes.row(outcome_key) is some(:made(made))
      and made.number == number
      and made.language == subscription.language
      and made.has_text(text)
      and match old @outcomes.row(outcome_key) {
        none => made.corrections == 0
        some(:outdated(count, _)) => made.corrections == count + 1
        some(:made(_) | :held(_)) => false
      }
  }

  (bulletin, key) = (waiting.bulletin, subscription.recipient.key())
  corrections = match @outcomes.get((bulletin, key)) {
    none => 0
    some(:outdated(earlier, _)) => earlier + 1
    some(:made(_) | :held(_)) => panic("a copy can replace no outcome but an outdated one")
  }

  if @waiting.count_under(key) >= max_waiting_per_recipient { fail Hold.backlog }
  made = Made {
    number,
    language: subscription.language,
    digest: sha256.sha256(text),
    corrections,
    notice_size: waiting.text().size - text.size,
  }

  @waiting.insert((key, number), waiting)
  @outcomes.put((bulletin, key), :made(made))
}

// ## Delivery

pub fn State.oldest_waiting(self, recipient: Recipient) -> (CopyNumber, WaitingCopy)? {
  // It's one of this recipient's own copies, and none of those is passed over.
  claim if result is some((number, waiting)) { @waiting.row((recipient.key(), number)) == waiting }
  claim every other: CopyNumber {
    if @waiting.row((recipient.key(), other)) is not none {
      result is some((number, _)) and number <= other
    }
  }

  var queue = @waiting.all().under(recipient.key())
  row = try queue.next()
  (row.key().1, row.value())
}

pub fn State.confirm_copy(edit self, recipient: Recipient, number: CopyNumber) fails Refusal {
  claim succeeds == (old @waiting.row((recipient.key(), number)) is not none)
  claim identical(@outcomes, old @outcomes)
  claim if fails reason {
    reason == refusal(:unknown, "copy {number} isn't waiting for you")
  }

  claim every key: WaitingKey {
    @waiting.row(key) == if key == (recipient.key(), number) { none } else { old @waiting.row(key) }
  }

  key = (recipient.key(), number)
  if not @waiting.has(key) {
    fail refusal(:unknown, "copy {number} isn't waiting for you")
  }

  @waiting.remove(key)
}
