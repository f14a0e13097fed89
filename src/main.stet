// bulletin --listen HOST:PORT --tokens FILE [--data DIR]
//
// A broker that makes each clinic's and district's copy of a bulletin. README.md has the protocol.
import cli
import net
import system
import tasks
import server/config
import server/listener
import server/saved_state
import ./access
import ./saving
import ./state { database }
import ./office as office_session
import ./subscriber
import ./talk

// Everything is saved through saving.stet. Only a subscriber's session confirms a copy, and only an
// office's withdraws or amends one.
claim never uses saved_state.Database.change except [
  saving.change,
  saving.confirm,
  saving.withdraw,
  saving.amend,
]

claim never uses saving.confirm except [subscriber.Session.run]
claim never uses saving.withdraw except [office_session.run]
claim never uses saving.amend except [office_session.run]

data Options is cli.Cli {
  listen: net.Address,  // where clients connect
  tokens: cli.File,     // the file that lists who may sign in
  data: cli.File?,      // the folder for subscriptions, copies and reports (data by default)
}

fn run_listener(address: net.Address, tokens: config.Tokens, started: Moment) {
  has_listened = listener.serve(
    address.host,
    address.port,
    talk.options,
    port => Console.line("listening on {address.line_with_port(port)}"),
    connection => talk.handle_connection(edit connection, tokens, started),
    talk.send_goodbye,
  )
  if not has_listened { tasks.quit(1) }
}

// The exit code is 2 for a bad setting, 3 if the data is in use, 4 if it's damaged, and 1 for any
// other failure.
fn main() {
  system.private_file_modes()  // so that this machine's other users can't read what it saves
  started = Clock.now()        // Copies' numbers count on from this.
  options = cli.read<Options>("bulletin")
  tokens = access.read_tokens(options.tokens.path())
  data: Path = options.data?.path() else "data"
  with saved_state.Store = database.open_in(data) {
    database.upkeep().run(() => run_listener(options.listen, tokens, started))
  }
}
