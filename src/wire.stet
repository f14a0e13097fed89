// What every session does with its connection: read a command, and answer one that's refused.
import server/listener
import ./refusals { Refusal }

pub const max_line_size = 1024

pub fn read_command(edit connection: listener.Connection) -> Text {
  connection.mark_idle()  // A shutdown doesn't wait for a connection that is between requests.
  connection.read_line(max_line_size).utf8_lossy()
}

// Turns a refusal into its reply, unless it's one that closes the connection.
pub fn reply_to(reason: Refusal) -> Text {
  if reason.closes_connection() { fail reason }
  reason.line()
}
