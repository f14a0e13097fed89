// These tests run the real main on a simulated network, disk and clock.
import tasks
import server/scenarios { checkpoint, power_loss, send_sigterm, start, write_bytes }
import ./characters { retyped }
import ./gateways { Gateway, Unit }
import ./phones { all_fit, without_labels }
import ./scenes/broker {
  ask, backup_of, collect, example_table, log_in, office, reconnect, restore, send, Subscriber,
  upload, upload_request, with_broker,
}
import ./scenes/samples { example_report, example_subscribers, upload_boxes }

with scenarios

// ## Signing in and subscribing

test "nothing runs without a known token" {
  with_broker([], _ => {
    unsigned = write_bytes("a", "SUBSCRIBE en 160 bytes\n", 1s)
    expect unsigned.bytes() == "ERR command expected LOGIN token\n" and unsigned.is_closed()

    wrong = write_bytes("b", "LOGIN guess\nSTATUS\n", 1s)
    expect wrong.bytes() == "ERR token that token isn't known\n" and wrong.is_closed()
  })
}

test "a subscription is its holder's alone, and lasts until it's ended" {
  with_broker([Subscriber("clinic/north", "SW 140 bytes")], _ => {
    power_loss()
    start([])
    log_in("district/north")
    expect send("district/north", "STATUS\n") == "OK unsubscribed\n"

    reconnect("clinic/north")
    expect send("clinic/north", "STATUS\nUNSUBSCRIBE\nSTATUS\n")
      == "OK sw 140 bytes\nOK\nOK unsubscribed\n"
  })
}

test "a bad command closes the connection, and the lines after it aren't run" {
  bad = each("HELLO", "SUBSCRIBE en 19 bytes", "SUBSCRIBE en 160 words", "x".repeat(2000))
  with_broker([], _ => {
    log_in("clinic/amani")
    reply = write_bytes("clinic/amani", "{bad}\nSUBSCRIBE en 160 bytes\n", 1s)
    expect reply.bytes().starts_with("ERR command ") and reply.is_closed()

    log_in("clinic/amani")
    expect send("clinic/amani", "STATUS\n") == "OK unsubscribed\n"
  })
}

test "a shutdown doesn't wait for an idle client" {
  with_broker([], _ => {
    log_in("clinic/amani")
    since = checkpoint()
    send_sigterm()
    expect since.exit_codes() == [0]
    expect checkpoint().at - since.at < 1000
  })
}

// ## Changing gateways

test "a waiting copy is divided again for a new gateway, or else the change is refused" {
  with_broker(example_subscribers, base => {
    expect upload("PUBLISH jan", example_table.replace("Amani", "Amanï")) == example_report
    expect send("clinic/amani", "SUBSCRIBE en 20 sms\nSTATUS\n")
      == "ERR size copy {base + 1} is waiting, and can't be divided to that size\nOK en 160 sms\n"
    expect send("clinic/amani", "UNSUBSCRIBE\nSUBSCRIBE fr 50 bytes\nLISTEN\n").lines()[3..] == [
      "COPY {base + 1} jan 2",
      `"(1/2) Amanï Clinic: on 14/01/2027 you will get "`,
      `"(2/2) 1,200 boxes of ORS and 1 box of zinc."`,
    ]
  })
}

test "a copy fits a gateway that changes while the bulletin is published" {
  with_broker(example_subscribers, base => {
    log_in(office)
    simulate(only: [], () => {
      (subscribed, report) = tasks.all(
        () => send("clinic/amani", "SUBSCRIBE en 50 bytes\n"),
        () => send(office, upload_request("PUBLISH jan")),
      )
      expect subscribed == "OK\n" and report == example_report
    })

    expect send("clinic/amani", "LISTEN\n").starts_with("OK\nCOPY {base + 1} jan 2\n")
  })
}

// ## Plain letters

const depot_wording =
  `Le dépôt livrera {boxes} boîtes d’{item} le {due}. Merci d’accuser réception.`

const depot_parts: List<Text> = [
  `"(1/2) Le dépôt livrera 20 boîtes d’amoxicilline le 20/01/2027. Merci "`,
  `"(2/2) d’accuser réception."`,
]

const plain_depot_part =
  `"(1/1) Le dépot livrera 20 boites d'amoxicilline le 20/01/2027. Merci d'accuser réception."`

// Returns what the report says of Bellevue, or else the refusal.
fn upload_depot(
  command: Str,
  wording: Str = depot_wording,
  item: Str = "amoxicilline",
  boxes: Int = 20,
) -> Text {
  reply = upload(
    "{command} jan",
    "clinic,district,boxes:number,item,due:date\nbellevue,north,{boxes},{item},2027-01-20",
    "[clinic fr]\n{wording}\n[correction fr]\nRECTIFICATIF\u{a0}:\n",
  )
  reply.lines().get(1)?.strip_prefix("clinic bellevue ") else reply
}

fn change_terms(terms: Str) {
  expect ask("clinic/bellevue", "SUBSCRIBE {terms}\n") == "OK\n"
}

// Checks that Bellevue is offered the copy with this number, and returns its parts.
fn offered_as(number: Int) -> List<Text> {
  lines = ask("clinic/bellevue", "LISTEN\n").lines()
  expect lines[..2] == ["OK", "COPY {number} jan {lines.size - 2}"]
  lines[2..].map(line => "{line}")
}

test "only a plain subscriber gets plain letters, and its terms and its copy outlast a crash" {
  (terms, expected): (Str, List<Text>) = each(
    ("fr 160 plain", [plain_depot_part]),
    ("fr 160 sms", depot_parts),
    (
      "fr 40 plain",
      [
        `"(1/3) Le dépot livrera 20 boites "`,
        `"(2/3) d'amoxicilline le 20/01/2027. "`,
        `"(3/3) Merci d'accuser réception."`,
      ],
    ),
  )
  with_broker([Subscriber("clinic/bellevue", terms)], base => {
    expect upload_depot("PUBLISH") == "waiting"
    for _ in 0..2 {
      expect ask("clinic/bellevue", "STATUS\n") == "OK {terms}\n"
      expect offered_as(base + 1) == expected
      power_loss()
      start([])
    }
  })
}

test "letters are replaced last, in the whole copy or not at all, and sizes count what's sent" {
  (wording, item, expected): (Text, Str, List<Text>) = each(
    (
      depot_wording,
      "amoxicilline ✓",
      [
        `"(1/2) Le dépôt livrera 20 boîtes d’amoxicilline ✓ le 20/01/2027. "`,
        `"(2/2) Merci d’accuser réception."`,
      ],
    ),
    (
      "«Œuf» “cœur” ‘a’ – — − … âêîôûëïç ÂÊÎÔÛËÏ é Ç",
      "amoxicilline",
      [`"(1/1) \"OEuf\" \"coeur\" 'a' - - - ... aeioueic AEIOUEI é Ç"`],
    ),
    ("a".repeat(148) + " cœur", "amoxicilline", ["\"(1/1) {"a".repeat(148)} coeur\""]),
    ("a".repeat(149) + " cœur", "amoxicilline", ["\"(1/2) {"a".repeat(149)} \"", `"(2/2) coeur"`]),
    (`{if item = "boite"}oui{else}non{end} {item}`, "boîte", [`"(1/1) non boite"`]),
  )
  with_broker([Subscriber("clinic/bellevue", "fr 160 plain")], base => {
    expect upload_depot("PUBLISH", wording, item) == "waiting"
    expect offered_as(base + 1) == expected
  })
}

test "a waiting copy becomes plain with its subscriber's terms, and gets its wording back" {
  with_broker([Subscriber("clinic/bellevue", "fr 160 sms")], base => {
    expect upload_depot("PUBLISH") == "waiting"
    expect offered_as(base + 1) == depot_parts
    change_terms("fr 160 plain")
    expect offered_as(base + 1) == [plain_depot_part]

    expect ask("clinic/bellevue", "UNSUBSCRIBE\n") == "OK\n"
    power_loss()
    start([])
    expect offered_as(base + 1) == [plain_depot_part]
    change_terms("fr 160 sms")
    expect offered_as(base + 1) == depot_parts
  })
}

test "a correction and its notice are sent plainly" {
  with_broker([Subscriber("clinic/bellevue", "fr 160 plain")], base => {
    expect upload_depot("PUBLISH") == "waiting"
    expect ask("clinic/bellevue", "ACK {base + 1}\n") == "OK\n"
    expect upload_depot("AMEND", boxes: 25) == "waiting correction 1"
    expect offered_as(base + 2) == [
      `"(1/1) RECTIFICATIF :\nLe dépot livrera 25 boites d'amoxicilline le 20/01/2027. `
        + `Merci d'accuser réception."`,
    ]
  })
}

// The broker wrote these before it had `plain`. Bellevue has `fr 160 sms`, and hasn't confirmed
// jan.
const old_data_with_accents: [(Str, [u8])] = embed "../test/old_data_with_accents/"

test "a copy that waits in an earlier version's data can become plain, and isn't made again" {
  with_broker([], _ => {
    restore(backup_of(old_data_with_accents))
    number = 1_799_499_939_431_859
    expect offered_as(number) == depot_parts
    change_terms("fr 160 plain")
    expect upload_depot(each("PUBLISH", "AMEND")) == "waiting"
    expect offered_as(number) == [plain_depot_part]
  })
}

test "copies are compared as they're written, whichever unit they were sent in" {
  with_broker([Subscriber("clinic/bellevue", "fr 160 plain")], base => {
    expect upload_depot("PUBLISH") == "waiting"
    change_terms(each("fr 160 plain", "fr 160 sms"))
    for command in ["PUBLISH", "TRY", "AMEND"] { expect upload_depot(command) == "waiting" }
    expect offered_as(base + 1).size > 0

    reworded = depot_wording.replace("’", "'")
    expect upload_depot("PUBLISH", reworded)
      == "ERR changed clinic bellevue already has a different copy of jan\n"
    expect upload_depot("AMEND", reworded) == "waiting correction 1"
  })
}

test "a subscriber can't leave plain while a copy waits that fits only in plain letters" {
  with_broker([Subscriber("clinic/bellevue", "fr 20 plain")], base => {
    expect upload_depot("PUBLISH", `dû {due}`) == "waiting"
    expect ask("clinic/bellevue", "SUBSCRIBE fr 20 sms\nSTATUS\n")
      == "ERR size copy {base + 1} is waiting, and can't be divided to that size\nOK fr 20 plain\n"
    expect offered_as(base + 1) == [`"(1/1) du 20/01/2027"`]
  })
}

test "a copy follows a subscriber that changes to or from plain as it's published" {
  (before, after, expected): (Str, Str, List<Text>) =
    each(("sms", "plain", [plain_depot_part]), ("plain", "sms", depot_parts))
  with_broker([Subscriber("clinic/bellevue", "fr 160 {before}")], base => {
    (_, status) = simulate(
      only: [],
      () => tasks.all(() => change_terms("fr 160 {after}"), () => upload_depot("PUBLISH")),
    )
    expect status == "waiting" and offered_as(base + 1) == expected
  })
}

// ## No-break spaces

// Publishes a French wording, and returns the parts that clinic a gets.
fn parts_of_wording(terms: Str, wording: Str) -> List<Text> {
  var parts = List<Text>()
  with_broker([Subscriber("clinic/a", terms)], _ => {
    _ = upload_boxes("PUBLISH", "a=10", "[clinic fr]\n{wording}\n")
    parts = collect("clinic/a")
  })

  parts
}

test "a plain part ends at an ordinary space, and not between a figure and its unit" {
  expect parts_of_wording("fr 31 plain", "Prendre une dose de 500\u{a0}mg par jour")
    == ["(1/2) Prendre une dose de ", "(2/2) 500 mg par jour"]
}

test "a figure isn't parted from its percent sign, even where there's no space to end at" {
  expect parts_of_wording("fr 20 bytes", "aaaaaaaaaa12\u{a0}%aaaa")
    == ["(1/2) aaaaaaaaaa", "(2/2) 12\u{a0}%aaaa"]
}

const february = List.filled_by(14, at => (at + 1).zero_pad(2))

// Publishes a list of 14 dates, and returns the copy's text as it's written.
fn publish_dates(between: Str) -> Text {
  rows = "clinic,district,due:date\n" + february.map(date => "a,n,2027-02-{date}\n").join("")
  wordings = "[clinic fr]\nLivraisons : \{each due}\{due}\{between}{between}\{end}\n"
  expect upload("PUBLISH jan", rows, wordings).contains("\nclinic a waiting\n")
  "Livraisons : " + february.map(date => "{date}/02/2027").join(between)
}

fn check_dates(parts: [Text], written: Str, unit: Unit) {
  expect all_fit(parts, Gateway { size: 160, unit })
  expect without_labels(parts).join("") == if unit is :plain { retyped(written) } else { written }
  expect february.all(date => parts.any(part => part.contains("{date}/02/2027")))
}

test "a list of dates is sent, with no-break spaces in what stands between them" {
  unit = each(Unit.all)
  between = each(",\u{a0}", "\u{a0}–\u{a0}", "\u{a0}/\u{a0}", "\u{202f};\u{a0}")
  with_broker([Subscriber("clinic/a", "fr 160 {unit.name}")], _ => {
    written = publish_dates(between)
    check_dates(collect("clinic/a"), written, unit)
  })
}

test "such a list can become plain while it waits, under the same number" {
  with_broker([Subscriber("clinic/a", "fr 160 sms")], _ => {
    written = publish_dates("\u{a0}–\u{a0}")
    number = send("clinic/a", "LISTEN\n").words().get(2)?.to_int() else panic("there's no copy")
    expect send("clinic/a", "SUBSCRIBE fr 160 plain\n") == "OK\n"
    expect send("clinic/a", "LISTEN\n").starts_with("OK\nCOPY {number} jan ")
    check_dates(collect("clinic/a"), written, :plain)
  })
}
