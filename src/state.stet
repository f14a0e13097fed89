// The saved data.
import server/saved_state
import server/store
import ./gateways { Gateway }
import ./holds { Hold }
import ./names { Name, Recipient, RecipientKey }
import ./refusals { Refusal, refusal }

const max_bulletins = 10_000
const max_waiting_per_recipient = 100

pub data Subscription { recipient: Recipient, language: Name, gateway: Gateway }

// Copies are numbered in the order that they're made.
pub type CopyNumber = Int

// A copy that its recipient hasn't confirmed yet. `bodies` are its parts without their labels.
pub data WaitingCopy { bulletin: Name, bodies: List<Text> }

pub data Made { number: CopyNumber }
pub type Outcome = made(Made) | held(Hold)

pub data Published {}

pub type State {
  // The operator's tokens limit how many of these there can be.
  pub readonly subscriptions: store.Table<RecipientKey, Subscription> = store.Table(),
  pub readonly bulletins: store.Table<Name, Published> = store.Table(),
  pub readonly outcomes: store.Table<(Name, RecipientKey), Outcome> = store.Table(),
  pub readonly waiting: store.Table<(RecipientKey, CopyNumber), WaitingCopy> = store.Table(),
  copies_made: Int = 0,
}

pub State is store.Tables

pub const database = saved_state.Database<State>.new()

pub State is saved_state.Stored {
  fn rules(_before: State, _after: State, edit _tx: saved_state.Tx) {}
}

// ## Subscriptions

pub fn State.subscribe(edit self, subscription: Subscription) {
  @subscriptions.put(subscription.recipient.key(), subscription)
}

pub fn State.unsubscribe(edit self, recipient: Recipient) { @subscriptions.remove(recipient.key()) }

// ## Bulletins

pub fn State.open_bulletin(edit self, name: Name) fails Refusal {
  if @bulletins.size() >= max_bulletins {
    fail refusal(:full, "there are {max_bulletins} bulletins")
  }

  @bulletins.insert(name, Published {})
}

pub fn State.hold_copy(edit self, bulletin: Name, recipient: Recipient, reason: Hold) {
  @outcomes.insert((bulletin, recipient.key()), :held(reason))
}

pub fn State.queue_copy(edit self, bulletin: Name, recipient: Recipient, take bodies: List<Text>)
    fails Hold {
  key = recipient.key()
  if @waiting.count_under(key) >= max_waiting_per_recipient { fail Hold.backlog }
  @copies_made += 1
  @waiting.insert((key, @copies_made), WaitingCopy { bulletin, bodies })
  @outcomes.insert((bulletin, key), :made(Made { number: @copies_made }))
}

// ## Delivery

pub fn State.oldest_waiting(self, recipient: Recipient) -> (CopyNumber, WaitingCopy)? {
  var queue = @waiting.all().under(recipient.key())
  row = try queue.next()
  (row.key().1, row.value())
}

pub fn State.confirm_copy(edit self, recipient: Recipient, number: CopyNumber) fails Refusal {
  key = (recipient.key(), number)
  if not @waiting.has(key) {
    fail refusal(:unknown, "copy {number} isn't waiting for you")
  }

  @waiting.remove(key)
}
