// The session of a supply office.
import cores
import server/listener
import ./bulletins { Bulletin }
import ./names { Name }
import ./publishing
import ./refusals { Refusal, refusal }
import ./reports
import ./saving
import ./state { database }
import ./wire

const max_table_size = 8 << 20
const max_template_size = 256 << 10

type TableSize = Int where 0 <= it <= max_table_size
type TemplateSize = Int where 0 <= it <= max_template_size

// The sizes of the bytes that follow a command's line.
data Upload { table_size: TableSize, template_size: TemplateSize }

type Command =
  | publish(name: Name, upload: Upload)
  | amend(name: Name, upload: Upload, is_trial: Bool)
  | report(name: Name)
  | withdraw(name: Name)
  | list

const usage =
  "expected PUBLISH, AMEND or TRY name table-bytes template-bytes (up to {max_table_size} and "
    + "{max_template_size}), REPORT name, WITHDRAW name or BULLETINS"

fn parse_command(line: Str) -> Command? {
  match line.words().list() {
    ["PUBLISH", name, table_size, template_size] =>
      :publish(try names.parse(name), try parse_upload(table_size, template_size))
    [word, name, table_size, template_size] if word is "AMEND" | "TRY" =>
      :amend(try names.parse(name), try parse_upload(table_size, template_size), word == "TRY")
    ["REPORT", name] => :report(try names.parse(name))
    ["WITHDRAW", name] => :withdraw(try names.parse(name))
    ["BULLETINS"] => :list
    else => none
  }
}

fn parse_upload(table_size: Str, template_size: Str) -> Upload? {
  Upload {
    table_size: try TableSize.of(try table_size.parse_digits(10)),
    template_size: try TemplateSize.of(try template_size.parse_digits(10)),
  }
}

pub fn serve(edit connection: listener.Connection, started: Moment) {
  loop {
    command = parse_command(wire.read_command(edit connection)) else fail refusal(:command, usage)
    reply = run(edit connection, command, started) catch Refusal(reason) { wire.reply_to(reason) }
    connection.send(reply)
  }
}

fn run(edit connection: listener.Connection, command: Command, started: Moment) -> Text {
  claim before saving.withdraw(name) { command == :withdraw(name) }
  claim before saving.amend(name, _, _, is_trial) {
    command is :amend(which, _, asked) and which == name and asked == is_trial
  }

  match command {
    :publish(name, upload) => {
      bulletin = read_bulletin(edit connection, upload)

      // The copies are made inside the change, so that they suit the subscriptions as they are
      // then.
      listing(saving.change(state => {
        publishing.publish(edit state, name, bulletin, started)
        reports.report(state, name)
      }))
    }
    :amend(name, upload, is_trial) =>
      listing(saving.amend(name, read_bulletin(edit connection, upload), started, is_trial))
    :report(name) => listing(reports.report(database.state(), name))
    :withdraw(name) => {
      saving.withdraw(name)
      "OK\n"
    }
    :list => listing(database.state().bulletins.all().keys().map(name => "{name}"))
  }
}

fn read_bulletin(edit connection: listener.Connection, upload: Upload) -> Frozen<Bulletin> {
  body = connection.read_exact(upload.table_size + upload.template_size)
  cores.compute(
    () => Frozen.of(bulletins.parse(body[..upload.table_size], body[upload.table_size..]))
  ) else fail refusal(:busy, "nothing was saved, so try again later")
}

fn listing(lines: [Text]) -> Text { "OK {lines.size}\n" + lines.map(line => "{line}\n").join("") }
