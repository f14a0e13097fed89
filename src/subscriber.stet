// The session of a clinic or a district office. No command names a recipient, so a session can
// reach only what belongs to the holder of its token.
import server/listener
import ./gateways { Gateway, MessageSize, Unit }
import ./names { Name, Recipient }
import ./refusals { Refusal, refusal }
import ./state { database, Subscription }
import ./wire

type Command = subscribe(language: Name, gateway: Gateway) | unsubscribe | status

const usage = "expected SUBSCRIBE language size bytes|sms, UNSUBSCRIBE or STATUS"

fn parse_command(line: Str) -> Command? {
  match line.words().list() {
    ["SUBSCRIBE", language, size, unit] => :subscribe(try names.parse(language), Gateway {
      size: try MessageSize.of(try size.parse_digits(10)),
      unit: try Unit.from_name(unit),
    })
    ["UNSUBSCRIBE"] => :unsubscribe
    ["STATUS"] => :status
    else => none
  }
}

pub fn serve(edit connection: listener.Connection, recipient: Recipient) {
  loop {
    command = parse_command(wire.read_command(edit connection)) else fail refusal(:command, usage)
    reply = run(recipient, command) catch Refusal(reason) { wire.reply_to(reason) }
    connection.send(reply)
  }
}

fn run(recipient: Recipient, command: Command) -> Text {
  match command {
    :subscribe(language, gateway) => {
      wire.change(state => state.subscribe(Subscription { recipient, language, gateway }))
      "OK\n"
    }
    :unsubscribe => {
      wire.change(state => state.unsubscribe(recipient))
      "OK\n"
    }
    :status => {
      current = database.state().subscriptions.get(recipient.key()) else return "OK unsubscribed\n"
      "OK {current.language} {current.gateway.size} {current.gateway.unit.name}\n"
    }
  }
}
