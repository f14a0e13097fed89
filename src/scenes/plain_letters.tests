// Scenes of the unit `plain`.
import tasks
import server/scenarios { power_loss, start }
import ./broker { ask, backup_of, restore, Subscriber, upload, with_broker }

with scenarios

const depot_wording =
  `Le dépôt livrera {boxes} boîtes d’{item} le {due}. Merci d’accuser réception.`

const depot_parts: List<Text> = [
  `"(1/2) Le dépôt livrera 20 boîtes d’amoxicilline le 20/01/2027. Merci "`,
  `"(2/2) d’accuser réception."`,
]

const plain_depot_part =
  `"(1/1) Le dépot livrera 20 boites d'amoxicilline le 20/01/2027. Merci d'accuser réception."`

// Returns what the report says of Bellevue, or else the refusal.
fn upload_depot(
  command: Str,
  wording: Str = depot_wording,
  item: Str = "amoxicilline",
  boxes: Int = 20,
) -> Text {
  reply = upload(
    "{command} jan",
    "clinic,district,boxes:number,item,due:date\nbellevue,north,{boxes},{item},2027-01-20",
    "[clinic fr]\n{wording}\n[correction fr]\nRECTIFICATIF\u{a0}:\n",
  )
  reply.lines().get(1)?.strip_prefix("clinic bellevue ") else reply
}

fn change_terms(terms: Str) {
  expect ask("clinic/bellevue", "SUBSCRIBE {terms}\n") == "OK\n"
}

// Checks that Bellevue is offered the copy with this number, and returns its parts.
fn offered_as(number: Int) -> List<Text> {
  lines = ask("clinic/bellevue", "LISTEN\n").lines()
  expect lines[..2] == ["OK", "COPY {number} jan {lines.size - 2}"]
  lines[2..].map(line => "{line}")
}

test "only a plain subscriber gets plain letters, and its terms and its copy outlast a crash" {
  (terms, expected): (Str, List<Text>) = each(
    ("fr 160 plain", [plain_depot_part]),
    ("fr 160 sms", depot_parts),
    (
      "fr 40 plain",
      [
        `"(1/3) Le dépot livrera 20 boites "`,
        `"(2/3) d'amoxicilline le 20/01/2027. "`,
        `"(3/3) Merci d'accuser réception."`,
      ],
    ),
  )
  with_broker([Subscriber("clinic/bellevue", terms)], base => {
    expect upload_depot("PUBLISH") == "waiting"
    for _ in 0..2 {
      expect ask("clinic/bellevue", "STATUS\n") == "OK {terms}\n"
      expect offered_as(base + 1) == expected
      power_loss()
      start([])
    }
  })
}

test "letters are replaced last, in the whole copy or not at all, and sizes count what's sent" {
  (wording, item, expected): (Text, Str, List<Text>) = each(
    (
      depot_wording,
      "amoxicilline ✓",
      [
        `"(1/2) Le dépôt livrera 20 boîtes d’amoxicilline ✓ le 20/01/2027. "`,
        `"(2/2) Merci d’accuser réception."`,
      ],
    ),
    (
      "«Œuf» “cœur” ‘a’ – — − … âêîôûëïç ÂÊÎÔÛËÏ é Ç",
      "amoxicilline",
      [`"(1/1) \"OEuf\" \"coeur\" 'a' - - - ... aeioueic AEIOUEI é Ç"`],
    ),
    ("a".repeat(148) + " cœur", "amoxicilline", ["\"(1/1) {"a".repeat(148)} coeur\""]),
    ("a".repeat(149) + " cœur", "amoxicilline", ["\"(1/2) {"a".repeat(149)} \"", `"(2/2) coeur"`]),
    (`{if item = "boite"}oui{else}non{end} {item}`, "boîte", [`"(1/1) non boite"`]),
  )
  with_broker([Subscriber("clinic/bellevue", "fr 160 plain")], base => {
    expect upload_depot("PUBLISH", wording, item) == "waiting"
    expect offered_as(base + 1) == expected
  })
}

test "a waiting copy becomes plain with its subscriber's terms, and gets its wording back" {
  with_broker([Subscriber("clinic/bellevue", "fr 160 sms")], base => {
    expect upload_depot("PUBLISH") == "waiting"
    expect offered_as(base + 1) == depot_parts
    change_terms("fr 160 plain")
    expect offered_as(base + 1) == [plain_depot_part]

    expect ask("clinic/bellevue", "UNSUBSCRIBE\n") == "OK\n"
    power_loss()
    start([])
    expect offered_as(base + 1) == [plain_depot_part]
    change_terms("fr 160 sms")
    expect offered_as(base + 1) == depot_parts
  })
}

test "a correction and its notice are sent plainly" {
  with_broker([Subscriber("clinic/bellevue", "fr 160 plain")], base => {
    expect upload_depot("PUBLISH") == "waiting"
    expect ask("clinic/bellevue", "ACK {base + 1}\n") == "OK\n"
    expect upload_depot("AMEND", boxes: 25) == "waiting correction 1"
    expect offered_as(base + 2) == [
      `"(1/1) RECTIFICATIF :\nLe dépot livrera 25 boites d'amoxicilline le 20/01/2027. `
        + `Merci d'accuser réception."`,
    ]
  })
}

// The broker wrote these before it had `plain`. Bellevue has `fr 160 sms`, and hasn't confirmed
// jan.
const old_data_with_accents: [(Str, [u8])] = embed "../../test/old_data_with_accents/"

test "a copy that waits in an earlier version's data can become plain, and isn't made again" {
  with_broker([], _ => {
    restore(backup_of(old_data_with_accents))
    number = 1_799_499_939_431_859
    expect offered_as(number) == depot_parts
    change_terms("fr 160 plain")
    expect upload_depot(each("PUBLISH", "AMEND")) == "waiting"
    expect offered_as(number) == [plain_depot_part]
  })
}

test "copies are compared as they're written, whichever unit they were sent in" {
  with_broker([Subscriber("clinic/bellevue", "fr 160 plain")], base => {
    expect upload_depot("PUBLISH") == "waiting"
    change_terms(each("fr 160 plain", "fr 160 sms"))
    for command in ["PUBLISH", "TRY", "AMEND"] { expect upload_depot(command) == "waiting" }
    expect offered_as(base + 1).size > 0

    reworded = depot_wording.replace("’", "'")
    expect upload_depot("PUBLISH", reworded)
      == "ERR changed clinic bellevue already has a different copy of jan\n"
    expect upload_depot("AMEND", reworded) == "waiting correction 1"
  })
}

test "a subscriber can't leave plain while a copy waits that fits only in plain letters" {
  with_broker([Subscriber("clinic/bellevue", "fr 20 plain")], base => {
    expect upload_depot("PUBLISH", `dû {due}`) == "waiting"
    expect ask("clinic/bellevue", "SUBSCRIBE fr 20 sms\nSTATUS\n")
      == "ERR size copy {base + 1} is waiting, and can't be divided to that size\nOK fr 20 plain\n"
    expect offered_as(base + 1) == [`"(1/1) du 20/01/2027"`]
  })
}

test "a copy follows a subscriber that changes to or from plain as it's published" {
  (before, after, expected): (Str, Str, List<Text>) =
    each(("sms", "plain", [plain_depot_part]), ("plain", "sms", depot_parts))
  with_broker([Subscriber("clinic/bellevue", "fr 160 {before}")], base => {
    (_, status) = simulate(
      only: [],
      () => tasks.all(() => change_terms("fr 160 {after}"), () => upload_depot("PUBLISH")),
    )
    expect status == "waiting" and offered_as(base + 1) == expected
  })
}
