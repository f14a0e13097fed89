// Saves each change to the State.
//
// A waiting copy goes only by `confirm`, `withdraw` or `amend`, and only `amend` replaces a copy,
// since every other change is a `change`.
import error
import server/rules
import server/saved_state
import server/store
import ./bulletins { Bulletin }
import ./names { Name, Recipient }
import ./publishing
import ./refusals { Refusal, refusal }
import ./reports
import ./state { CopyNumber, database, State }

// Runs `apply` on a draft of the State, and waits until its edits are on disk. If it fails, they're
// discarded.
fn save<T: Copy + Owned>(
  apply: pure fn(edit State, edit saved_state.Tx) -> T fails Refusal uses nothing,
) -> T {
  database.change(
    rules.no_caller(),
    (state, tx) => apply(edit state, edit tx),
  ) catch error.Error(failure) {
    fail not_saved(failure)
  }
}

// Saves a change that keeps every copy.
pub fn change<T: Copy + Owned>(apply: pure fn(edit State) -> T fails Refusal uses nothing) -> T {
  save((state, tx) => {
    before = copy state
    answer = apply(edit state)
    guard_copies(edit tx, before, state.keeps_copies(before))
    answer
  })
}

fn guard_copies(edit tx: saved_state.Tx, before: State, is_kept: Bool) {
  // **Waiting.** This is proved of every caller of `change`, and of `amend`, as well as checked.
  proved require if before.is_valid() { is_kept }

  tx.guard_rule("a copy stands until it's confirmed, withdrawn or amended", is_kept)
}

pub fn confirm(recipient: Recipient, number: CopyNumber) {
  claim before State.confirm_copy(_, whose, which) { whose == recipient and which == number }
  claim never uses store.Table.remove except [State.confirm_copy, saved_state.Database.change]

  save((state, _) => state.confirm_copy(recipient, number))
}

pub fn withdraw(name: Name) {
  claim before State.withdraw(_, which) { which == name }
  claim never uses store.Table.remove except [State.withdraw, saved_state.Database.change]

  save((state, _) => state.withdraw(name))
}

// Returns the report. A trial goes through the same change, so that it meets the same limits, and
// then its edits are discarded.
pub fn amend(
  name: Name,
  bulletin: Frozen<Bulletin>,
  started: Moment,
  is_trial: Bool,
) -> List<Text> {
  claim before amend_draft(_, _, which, source, since, asked) {
    which == name and identical(source, bulletin.value) and since == started and asked == is_trial
  }

  save((state, tx) => amend_draft(edit state, edit tx, name, bulletin, started, is_trial))
}

fn amend_draft(
  edit state: State,
  edit tx: saved_state.Tx,
  name: Name,
  bulletin: Bulletin,
  started: Moment,
  is_trial: Bool,
) -> List<Text> {
  // **Trials.** The store is told to discard the edits of a trial, and of nothing else.
  claim tx.saves_nothing() == (is_trial or (old tx).saves_nothing())
  claim before publishing.amend(_, which, source, since) {
    which == name and identical(source, bulletin) and since == started
  }

  if is_trial { tx.dry_run() }
  before = copy state
  publishing.amend(edit state, name, bulletin, started)
  guard_copies(edit tx, before, state.keeps_copies(before, amended: name))
  reports.report(state, name)
}

fn not_saved(failure: error.Error) -> Refusal {
  Log.line("can't save a change: {failure}")
  if failure.was_rejected() {
    return refusal(:full, "that's more than can be saved at once")
  }

  if failure.had_no_effect() {
    return refusal(:busy, "nothing was saved, so try again later")
  }

  refusal(:unsure, "it may have been saved, and it's safe to send again")
}
