// The saved data.
import server/saved_state
import server/store
import ./gateways { Gateway }
import ./names { Name, Recipient, RecipientKey }

pub data Subscription { recipient: Recipient, language: Name, gateway: Gateway }

pub type State {
  // The operator's tokens limit how many of these there can be.
  pub readonly subscriptions: store.Table<RecipientKey, Subscription> = store.Table(),
}

pub State is store.Tables

pub const database = saved_state.Database<State>.new()

pub State is saved_state.Stored {
  fn rules(_before: State, _after: State, edit _tx: saved_state.Tx) {}
}

pub fn State.subscribe(edit self, subscription: Subscription) {
  @subscriptions.put(subscription.recipient.key(), subscription)
}

pub fn State.unsubscribe(edit self, recipient: Recipient) { @subscriptions.remove(recipient.key()) }
