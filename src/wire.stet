// What every session does: read a command, save a change and send a reply.
import error
import server/listener
import server/rules
import ./refusals { Refusal, refusal }
import ./state { database, State }

pub const max_line_size = 1024

pub fn read_command(edit connection: listener.Connection) -> Text {
  connection.mark_idle()  // A shutdown doesn't wait for a connection that is between requests.
  connection.read_line(max_line_size).utf8_lossy()
}

// Turns a refusal into its reply, unless it's one that closes the connection.
pub fn reply_to(reason: Refusal) -> Text {
  if reason.closes_connection() { fail reason }
  reason.line()
}

// Runs `apply` on a draft of the State, and waits until its edits are on disk. If it fails, they're
// discarded.
pub fn change<T: Copy + Owned>(apply: pure fn(edit State) -> T fails Refusal uses nothing) -> T {
  database.change(rules.no_caller(), (state, _) => apply(edit state)) catch error.Error(failure) {
    Log.line("can't save a change: {failure}")
    if failure.was_rejected() { fail refusal(:full, "that's more than can be saved at once") }
    if failure.had_no_effect() { fail refusal(:busy, "nothing was saved, so try again later") }
    fail refusal(:unsure, "it may have been saved, and it's safe to send again")
  }
}
