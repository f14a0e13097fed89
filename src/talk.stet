// Signs a connection in, and hands it to the session for its role.
import net
import server/auth_throttle
import server/config
import server/listener
import ./access { Caller }
import ./office
import ./refusals { Refusal, refusal }
import ./subscriber
import ./wire

pub const options: listener.Options = listener.Options {
  files_per_connection: 0,
  read_timeout: 60s,
  shutdown_timeout: 4s,
}

pub fn handle_connection(
  edit connection: listener.Connection,
  tokens: config.Tokens,
  started: Moment,
) {
  claim before office.serve(_) { log_in returned :office }
  claim before subscriber.serve(_, recipient) {
    last log_in returned caller and caller == :subscriber(recipient)
  }

  {
    match log_in(edit connection, tokens) {
      :office => office.serve(edit connection, started)
      :subscriber(recipient) => subscriber.serve(edit connection, recipient)
    }
  } catch Refusal(reason) {
    connection.send(reason.line())
  }
}

fn log_in(edit connection: listener.Connection, tokens: config.Tokens) -> Caller {
  line = wire.read_command(edit connection)
  ["LOGIN", token] = line.words().list() else fail refusal(:command, "expected LOGIN token")
  holder = match auth_throttle.verify_token_text(connection.socket, token, tokens) {
    :valid(holder) => holder
    :invalid => fail refusal(:token, "that token isn't known")
    :try_later => fail refusal(:busy, "there have been too many wrong tokens")
  }

  connection.send("OK {holder}\n")
  access.caller_named(holder) else panic("each holder's name was checked at startup")
}

pub fn send_goodbye(socket: net.Conn, reason: listener.EndReason) {
  match reason {
    :full => _ = Net.write(socket, refusal(:busy, "the broker is full").line())
    :too_long => _ = Net.write(socket, refusal(:command, "that line is too long").line())
    :draining | :idle | :stopped(_) | :closed | :aborted => {}
  }
}
