// The session of a clinic or a district office. No command names a recipient, so a session can
// reach only what belongs to the holder of its token.
import json
import server/listener
import server/saved_state
import ./gateways { Gateway, MessageSize, Unit }
import ./names { Name, Recipient }
import ./parts
import ./refusals { Refusal, refusal }
import ./saving
import ./state { CopyNumber, database, State, Subscription, WaitingCopy }
import ./wire

type Command =
  | subscribe(language: Name, gateway: Gateway)
  | unsubscribe
  | status
  | listen
  | confirm(CopyNumber)

const usage =
  "expected SUBSCRIBE language size bytes|sms|plain, UNSUBSCRIBE, STATUS, LISTEN or ACK number"

fn parse_command(line: Str) -> Command? {
  match line.words().list() {
    ["SUBSCRIBE", language, size, unit] => :subscribe(try names.parse(language), Gateway {
      size: try MessageSize.of(try size.parse_digits(10)),
      unit: try Unit.from_name(unit),
    })
    ["UNSUBSCRIBE"] => :unsubscribe
    ["STATUS"] => :status
    ["LISTEN"] => :listen
    ["ACK", number] => :confirm(try number.to_int())
    else => none
  }
}

// `offered` is the copy that this connection was sent last, so that it isn't sent it again unasked.
type Session { recipient: Recipient, is_listening: Bool = false, offered: CopyNumber? = none }

pub fn serve(edit connection: listener.Connection, recipient: Recipient) {
  // **Privacy.** The session reads and changes the State only for the holder of its token.
  claim never uses saved_state.Database.state except [
    next_copy,
    status_of,
    saved_state.Database.watch,
  ]
  claim before next_copy(whose) { whose == recipient }
  claim before status_of(whose) { whose == recipient }
  claim before State.oldest_waiting(_, whose) { whose == recipient }
  claim before State.subscribe(_, subscription) { subscription.recipient == recipient }
  claim before State.unsubscribe(_, whose) { whose == recipient }
  claim before saving.confirm(whose, _) { whose == recipient }

  var session = Session { recipient }
  loop {
    line = if session.is_listening {
      session.push_until_command(edit connection)
    } else {
      wire.read_command(edit connection)
    }

    command = parse_command(line) else fail refusal(:command, usage)
    reply = session.run(command) catch Refusal(reason) { wire.reply_to(reason) }
    connection.send(reply)
  }
}

// Sends the oldest waiting copy, and again whenever that's a different one, until a line arrives.
fn Session.push_until_command(edit self, edit connection: listener.Connection) -> Text {
  claim @recipient == old @recipient
  claim before listener.Connection.send(_, bytes) {
    last next_copy returned some((number, waiting)) and bytes == copy_lines(number, waiting)
  }

  // Bulletins may be weeks apart. TCP keepalive drops a dead peer.
  connection.idle_timeout = forever
  recipient = @recipient
  loop {
    if next_copy(recipient) is some((number, waiting)) and number != @offered {
      connection.send(copy_lines(number, waiting))
      @offered = number
    }

    offered = @offered
    news = database.watch(state => {
      state.oldest_waiting(recipient) is some((number, _)) and number != offered
    }) catch _ {
      fail listener.EndReason.aborted
    }

    connection.mark_idle()
    line = connection.read_line_or(wire.max_line_size, news.key, () => news.is_due()) else continue
    return line.utf8_lossy()
  }
}

fn next_copy(recipient: Recipient) -> (CopyNumber, WaitingCopy)? {
  claim last State.oldest_waiting returned found and result == found

  database.state().oldest_waiting(recipient)
}

// A part may have line breaks, so each is written as a JSON string.
fn copy_lines(number: CopyNumber, waiting: WaitingCopy) -> Text {
  var lines = "COPY {number} {waiting.bulletin} {waiting.bodies.size}\n"
  for part in parts.with_labels(waiting.bodies) { lines.add("{json.quote(part)}\n") }
  lines
}

fn Session.run(edit self, command: Command) -> Text {
  claim before saving.confirm(whose, number) {
    whose == old @recipient and command == :confirm(number)
  }

  claim before State.subscribe(_, terms) {
    terms.recipient == old @recipient and command == :subscribe(terms.language, terms.gateway)
  }

  recipient = @recipient
  match command {
    :subscribe(language, gateway) => {
      saving.change(state => state.subscribe(Subscription { recipient, language, gateway }))
      "OK\n"
    }
    :unsubscribe => {
      saving.change(state => state.unsubscribe(recipient))
      "OK\n"
    }
    :status => status_of(recipient)
    :listen => {
      @is_listening = true
      @offered = none
      "OK\n"
    }
    :confirm(number) => {
      saving.confirm(recipient, number)
      "OK\n"
    }
  }
}

fn status_of(recipient: Recipient) -> Text {
  claim last status_line(_, whose) returned line and whose == recipient and result == line

  status_line(database.state(), recipient)
}

fn status_line(state: State, recipient: Recipient) -> Text {
  current = state.subscriptions.get(recipient.key()) else return "OK unsubscribed\n"
  "OK {current.language} {current.gateway.size} {current.gateway.unit.name}\n"
}

// **Privacy.** If two States have the same rows for a recipient, then it's sent the same copy and
// the same status, whatever they have for anyone else.
pub proof fn others_are_hidden(a: State, b: State, recipient: Recipient) {
  require a.subscriptions.row(recipient.key()) == b.subscriptions.row(recipient.key())
  require every number: CopyNumber {
    a.waiting.row((recipient.key(), number)) == b.waiting.row((recipient.key(), number))
  }

  claim if a.oldest_waiting(recipient) returns one {
    if b.oldest_waiting(recipient) returns other { one == other }
  }

  claim status_line(a, recipient) == status_line(b, recipient)
}
