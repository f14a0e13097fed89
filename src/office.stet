// The session of a supply office.
import cores
import server/listener
import ./bulletins
import ./names { Name }
import ./publishing
import ./refusals { Refusal, refusal }
import ./state { database }
import ./wire

const max_table_size = 8 << 20
const max_template_size = 256 << 10

type TableSize = Int where 0 <= it <= max_table_size
type TemplateSize = Int where 0 <= it <= max_template_size

type Command =
  | publish(name: Name, table_size: TableSize, template_size: TemplateSize)
  | report(name: Name)
  | withdraw(name: Name)
  | list

const usage = "expected PUBLISH name table-bytes template-bytes (up to {max_table_size} and "
  + "{max_template_size}), REPORT name, WITHDRAW name or BULLETINS"

fn parse_command(line: Str) -> Command? {
  match line.words().list() {
    ["PUBLISH", name, table_size, template_size] => :publish(
      try names.parse(name),
      try TableSize.of(try table_size.parse_digits(10)),
      try TemplateSize.of(try template_size.parse_digits(10)),
    )
    ["REPORT", name] => :report(try names.parse(name))
    ["WITHDRAW", name] => :withdraw(try names.parse(name))
    ["BULLETINS"] => :list
    else => none
  }
}

pub fn serve(edit connection: listener.Connection, started: Moment) {
  loop {
    command = parse_command(wire.read_command(edit connection)) else fail refusal(:command, usage)
    reply = run(edit connection, command, started) catch Refusal(reason) { wire.reply_to(reason) }
    connection.send(reply)
  }
}

fn run(edit connection: listener.Connection, command: Command, started: Moment) -> Text {
  claim before wire.withdraw(name) { command == :withdraw(name) }

  match command {
    :publish(name, table_size, template_size) => {
      body = connection.read_exact(table_size + template_size)
      bulletin = cores.compute(
        () => Frozen.of(bulletins.parse(body[..table_size], body[table_size..]))
      ) else fail refusal(:busy, "nothing was saved, so try again later")

      // The copies are made inside the change, so that they suit the subscriptions as they are
      // then.
      listing(wire.change(state => {
        publishing.publish(edit state, name, bulletin, started)
        publishing.report(state, name)
      }))
    }
    :report(name) => listing(publishing.report(database.state(), name))
    :withdraw(name) => {
      wire.withdraw(name)
      "OK\n"
    }
    :list => listing(database.state().bulletins.all().keys().map(name => "{name}"))
  }
}

fn listing(lines: [Text]) -> Text { "OK {lines.size}\n" + lines.map(line => "{line}\n").join("") }
