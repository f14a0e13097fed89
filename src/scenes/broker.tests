// What every scene uses to run the real main, on a simulated network, disk and clock, and to talk
// to it. A holder is a name such as `clinic/amani`.
import json
import server/scenarios {
  close, main_host, remove_file, send_sigterm, start, write_bytes, write_file,
}
import ../main

pub const office = "office/supply"

const holders: List<Text> = [
  office,
  "office/region",
  "clinic/amani",
  "clinic/bellevue",
  "clinic/kisima",
  "clinic/north",
  "clinic/tumaini",
  "district/north",
  "clinic/a",
  "clinic/b",
  "district/n",
]

fn token_of(holder: Str) -> Text { "secret-token-of-{holder}" }

// ## Running the broker

pub data Subscriber { holder: Text, terms: Text }

pub fn Subscriber.new(holder: Str, terms: Str = "en 160 sms") -> Subscriber {
  Subscriber { holder, terms }
}

// Runs a scene on a new broker. Each subscriber has subscribed, and its connection is still open.
// The scene is given the number that copies count on from.
pub fn with_broker(subscribers: [Subscriber], scene: fn(Int)) {
  tokens = holders.map(holder => "{holder} 0 {token_of(holder)}\n").join("")
  scenarios.run(
    main.main,
    autostart: false,
    settings: ["--listen", "127.0.0.1:8090", "--tokens", "tokens"],
    files: [("tokens", tokens.bytes)],
    () => {
      base = start_counting()
      for subscriber in subscribers {
        log_in(subscriber.holder)
        expect send(subscriber.holder, "SUBSCRIBE {subscriber.terms}\n") == "OK\n"
      }

      scene(base)
    },
  )
}

// Starts the broker, and returns the number that its copies count on from.
pub fn start_counting() -> Int {
  base = Clock.now().micros()
  start([])
  base
}

// ## Connections that stay open
//
// Use these where the connection matters: for a listener, a race or a fault.

// Opens a connection, which is named after the holder unless it's given another name.
pub fn log_in(holder: Str, connection: Str? = none) {
  expect send(connection else holder, "LOGIN {token_of(holder)}\n") == "OK {holder}\n"
}

pub fn reconnect(holder: Str) {
  close(holder)
  log_in(holder)
}

// Sends text on the named connection, and returns what arrives.
pub fn send(connection: Str, text: Str) -> Text {
  write_bytes(connection, text, 5s).bytes().utf8_lossy()
}

pub fn receive(connection: Str) -> Text { send(connection, "") }

// ## Whole exchanges
//
// Use these everywhere else. Each has a new connection to itself, so it also works after a restart.

pub fn ask(holder: Str, request: Str) -> Text {
  connection = "asking as {holder}"
  log_in(holder, connection)
  reply = send(connection, request)
  close(connection)
  reply
}

// Confirms every copy that waits for the holder, and returns their parts.
pub fn collect(holder: Str) -> List<Text> {
  connection = "collecting as {holder}"
  log_in(holder, connection)
  var parts = List<Text>(), heard = send(connection, "LISTEN\n")
  while heard.words().list() is ["OK", "COPY", number, ..] {
    parts.append(heard.lines()[2..].map(line => json.decode<Text>(line)))
    heard = send(connection, "ACK {number}\n")
  }

  expect heard == "OK\n"
  close(connection)
  parts
}

pub fn collect_all(subscribers: [Subscriber]) -> List<Text> {
  subscribers.flat_map(subscriber => collect(subscriber.holder))
}

pub const example_table: Str = embed "../../example/table.csv"
const example_template: Str = embed "../../example/template.txt"

// `command` is PUBLISH, AMEND or TRY, and then a bulletin's name. Unless it's given others, this
// sends the table and the template in example/.
pub fn upload(
  command: Str,
  table_text: Str = example_table,
  template: Str = example_template,
) -> Text {
  ask(office, upload_request(command, table_text, template))
}

// What `upload` sends.
pub fn upload_request(
  command: Str,
  table_text: Str = example_table,
  template: Str = example_template,
) -> Text {
  "{command} {table_text.size} {template.size}\n{table_text}{template}"
}

// ## The data folder

pub type Backup = List<(Text, List<u8>)>

pub fn data_files() -> Backup {
  main_host().edit_disk(disk => {
    disk.files.map((path, contents) => (path, contents)).filter(file => file.0.starts_with("data/"))
  })
}

// Stops the broker, copies its data and starts it again.
pub fn back_up() -> Backup {
  send_sigterm()
  backup = data_files()
  start([])
  backup
}

// Stops the broker, and starts it at once on this data.
pub fn restore(backup: Backup) {
  send_sigterm()
  for (path, _) in data_files() { remove_file(path) }
  for (path, contents) in backup { write_file(path, contents) }
  start([])
}

// The backup that has the files of an embedded folder.
pub fn backup_of(folder: [(Str, [u8])]) -> Backup {
  folder.map(((name, contents)) => ("data/{name}", copy contents))
}
