// These tests run the real main on a simulated network, disk and clock.
import tasks
import server/scenarios { checkpoint, power_loss, send_sigterm, start, write_bytes }
import ./characters { retyped }
import ./gateways { Gateway, Unit }
import ./phones { all_fit, without_labels }
import ./scenes/broker {
  ask, backup_of, collect, collect_all, example_table, log_in, office, reconnect, restore, send,
  Subscriber, upload, upload_request, with_broker,
}
import ./scenes/samples {
  example_report, example_subscribers, jan_table, old_data_with_holds, total_template,
  total_wordings, upload_boxes, upload_jan,
}

with scenarios

// ## Signing in and subscribing

test "nothing runs without a known token" {
  with_broker([], _ => {
    unsigned = write_bytes("a", "SUBSCRIBE en 160 bytes\n", 1s)
    expect unsigned.bytes() == "ERR command expected LOGIN token\n" and unsigned.is_closed()

    wrong = write_bytes("b", "LOGIN guess\nSTATUS\n", 1s)
    expect wrong.bytes() == "ERR token that token isn't known\n" and wrong.is_closed()
  })
}

test "a subscription is its holder's alone, and lasts until it's ended" {
  with_broker([Subscriber("clinic/north", "SW 140 bytes")], _ => {
    power_loss()
    start([])
    log_in("district/north")
    expect send("district/north", "STATUS\n") == "OK unsubscribed\n"

    reconnect("clinic/north")
    expect send("clinic/north", "STATUS\nUNSUBSCRIBE\nSTATUS\n")
      == "OK sw 140 bytes\nOK\nOK unsubscribed\n"
  })
}

test "a bad command closes the connection, and the lines after it aren't run" {
  bad = each("HELLO", "SUBSCRIBE en 19 bytes", "SUBSCRIBE en 160 words", "x".repeat(2000))
  with_broker([], _ => {
    log_in("clinic/amani")
    reply = write_bytes("clinic/amani", "{bad}\nSUBSCRIBE en 160 bytes\n", 1s)
    expect reply.bytes().starts_with("ERR command ") and reply.is_closed()

    log_in("clinic/amani")
    expect send("clinic/amani", "STATUS\n") == "OK unsubscribed\n"
  })
}

test "a shutdown doesn't wait for an idle client" {
  with_broker([], _ => {
    log_in("clinic/amani")
    since = checkpoint()
    send_sigterm()
    expect since.exit_codes() == [0]
    expect checkpoint().at - since.at < 1000
  })
}

// ## Names in conditions

const hubs_table = """
  clinic,district,hub,item,boxes:number
  Amani,North,Amani,ORS,10
  Kisima,North,Amani,ORS,20
  Tumaini,South,,ORS,5
  """

// Publishes a wording to a new broker. For each subscriber of that level, this returns the copy
// that it gets, without its label, or else what the report says of it.
fn copies_of(level: Str, wording: Str, table_text: Str = hubs_table) -> List<Text> {
  holders = ["clinic/amani", "clinic/kisima", "clinic/tumaini", "district/north"]
  var copies = List<Text>()
  with_broker(holders.map(holder => Subscriber(holder)), _ => {
    report = upload("PUBLISH jan", table_text, "[{level} en]\n{wording}\n")
    copies = holders.filter(holder => holder.starts_with(level)).map(holder => {
      status =
        report.lines().filter_map(line => line.strip_prefix(holder.replace("/", " ") + " "))[0]
      if status != "waiting" { return "{status}" }
      [body] = without_labels(collect(holder)) else panic("it isn't one part")
      body
    })
  })

  copies
}

test "a condition finds a clinic or a district, however its name is capitalized" {
  (level, wording, expected): (Str, Str, List<Text>) = each(
    (
      "clinic",
      `{boxes} boxes. {if district = "North"}Road closed: collect at the depot.{else}We deliver.{end}`,
      [
        "10 boxes. Road closed: collect at the depot.",
        "20 boxes. Road closed: collect at the depot.",
        "5 boxes. We deliver.",
      ],
    ),
    ("clinic", `{if clinic != "AMANI"}Wait.{else}Come.{end}`, ["Come.", "Wait.", "Wait."]),
    (
      "district",
      `{each clinic}{if clinic != "Kisima"}{clinic}: {boxes}{end}{between}, {end}. Total {boxes}.`,
      ["amani: 10. Total 30."],
    ),
  )
  expect copies_of(level, wording) == expected
}

test "a name can be compared with another column, and a blank there holds the copy" {
  condition = each("hub = clinic", "clinic = hub")
  expect copies_of("clinic", "\{if {condition}}" + `Hub.{else}Go to {hub}.{end}`)
    == ["Hub.", "Go to Amani.", "held missing hub line 4"]
}

test "other texts are told apart by their capitals" {
  expect copies_of("clinic", `{if item = "ors"}yes{else}no{end}`) == ["no", "no", "no"]
}

test "a text that is nobody's name is simply unequal" {
  wording = `{if district = "north"}yes{else}no{end} {if district = "North Kivu"}yes{else}no{end}`
  expect copies_of("clinic", wording) == ["yes no", "yes no", "no no"]
}

// ## Texts that look the same

// Kisima's item ends in a zero-width space, and Tumaini's has a no-break space.
const pasted_table = """
  clinic,district,item,boxes:number
  amani,north,polio vaccine,10
  kisima,north,polio vaccine\u{200b},20
  tumaini,north,polio\u{a0}vaccine,5
  """

test "a pasted cell takes the same branch, and is in the same sum, as one that was typed" {
  (level, wording, expected): (Str, Str, List<Text>) = each(
    (
      "clinic",
      `{if item = "polio vaccine"}Keep cold.{else}Keep dry.{end}`,
      ["Keep cold.", "Keep cold.", "Keep cold."],
    ),
    ("district", `{each item}{if item = "polio vaccine"}{boxes} in all{end}{end}`, ["35 in all"]),
    ("district", `{each item}{item}: {boxes}{between}; {end}`, ["polio vaccine: 35"]),
    ("district", `{distinct item}: {item}`, ["1: polio vaccine"]),
  )
  expect copies_of(level, wording, pasted_table) == expected
}

test "a pasted name in a condition finds its district" {
  name = each("North ", "\u{200f}North", "North\u{a0}")
  expect copies_of("clinic", "\{if district = \"{name}\"}Collect.\{else}Wait.\{end}")
    == ["Collect.", "Collect.", "Wait."]
}

// These are a braille blank, and what's left where a picture was pasted as text.
test "a cell that only looks empty holds the copy, as an empty one does" {
  depot = each("\u{2800}", "\u{fffc}")
  rows = "clinic,district,depot\namani,north,Moshi\nkisima,north,{depot}\ntumaini,north,"
  expect copies_of("clinic", `Collect at {depot}.`, rows)
    == ["Collect at Moshi.", "held missing depot line 3", "held missing depot line 4"]
}

// ## Tables that would mislead

const boxes_wordings =
  "[clinic en]\n\{item}: \{boxes} boxes.\n[district en]\n\{boxes} boxes in all.\n"

const readers: List<Subscriber> = [
  Subscriber("clinic/amani"),
  Subscriber("clinic/bellevue"),
  Subscriber("district/north"),
]

fn publish_lines(name: Str, lines: [Text], line_end: Str = "\n") -> Text {
  upload("PUBLISH {name}", lines.join(line_end), boxes_wordings)
}

// Publishes a table that has to be refused and to change nothing, and returns the reply.
fn refusal_of(lines: [Text], line_end: Str = "\n") -> Text {
  reply = publish_lines("refused", lines, line_end)
  expect collect_all(readers) == []
  expect ask(office, "BULLETINS\n") == "OK 0\n"
  reply
}

fn no_kind(line: Int, column: Str) -> Text {
  "ERR table line {line}: {column} has a number in it, so head it {column}:number, "
    + "or {column}:text if it isn't to be summed\n"
}

test "a quantity is refused until its heading says whether to sum it" {
  (amani, bellevue, line) = each(("10", "10", 2), (`"1,200"`, `"1,200"`, 2), ("none", "10", 3))
  with_broker(readers, _ => {
    expect refusal_of([
      "clinic,district,item,boxes",
      "amani,north,ORS,{amani}",
      "bellevue,north,ORS,{bellevue}",
    ]) == no_kind(line, "boxes")

    _ = publish_lines("jan", [
      "clinic,district,item,boxes:number",
      "amani,north,ORS,10",
      "bellevue,north,ORS,10",
    ])
    expect collect_all(readers)
      == ["(1/1) ORS: 10 boxes.", "(1/1) ORS: 10 boxes.", "(1/1) 20 boxes in all."]
  })
}

test "a text column, a name and a date may have digits, but even an unused quantity needs a kind" {
  rows: List<Text> = ["amani,north,ORS 20.5 g,10,100,2027-01-14", "101,7,ORS,5,100,14/01/2027"]
  with_broker(readers, _ => {
    expect refusal_of(["clinic,district,item,boxes:number,pack,when"] + rows) == no_kind(2, "pack")
    expect publish_lines("jan", ["clinic,district,item,boxes:number,pack:text,when"] + rows).lines()
      == [
        "OK 5",
        "clinic 101 held not_subscribed",
        "clinic amani waiting",
        "clinic bellevue held no_rows",
        "district 7 held not_subscribed",
        "district north waiting",
      ]
    expect collect_all(readers) == ["(1/1) ORS 20.5 g: 10 boxes.", "(1/1) 10 boxes in all."]
  })
}

const line_break = "a cell has a line break in it, and a quotation mark (\") may be the cause\n"

fn noted_lines(note: Str, amani_item: Str = "ORS") -> List<Text> {
  [
    "clinic,district,item,note,boxes:number",
    "amani,north,{amani_item},cold,10",
    "bellevue,north,ORS,{note},20",
    "kisima,north,ORS,x,30",
    "tumaini,north,ORS,{note},40",
  ]
}

test "two ditto marks get the table refused, and other quotation marks work as CSV says" {
  line_end = each("\n", "\r\n")
  with_broker(readers, _ => {
    expect refusal_of(noted_lines(`"`), line_end) == "ERR table line 3: {line_break}"

    others: List<Text> = ["(1/1) ORS: 20 boxes.", "(1/1) 100 boxes in all."]
    _ = publish_lines("jan", noted_lines("cold"), line_end)
    expect collect_all(readers) == ["(1/1) ORS: 10 boxes."] + others
    _ = publish_lines("feb", noted_lines("cold", `"gauze 4"", sterile"`), line_end)
    expect collect_all(readers) == [`(1/1) gauze 4", sterile: 10 boxes.`] + others
  })
}

fn joined_lines(third: Str) -> List<Text> {
  [
    "clinic,district,item,boxes:number,price:number",
    "amani,north,ORS,10,500",
    third,
    "bellevue,north,ORS,500,20",
  ]
}

test "a second header gets the table refused, but a clinic may be named after a column" {
  owners = each("Clinic,District", "district,clinic")
  with_broker(readers, _ => {
    expect refusal_of(joined_lines("{owners},item,price:number,boxes:number"))
      == "ERR table line 3: this looks like a second header\n"
    expect publish_lines("jan", joined_lines("clinic,north,ORS,1,500"))
      .contains("\nclinic clinic held not_subscribed\n")
  })
}

fn looked_up_lines(amani_item: Str) -> List<Text> {
  [
    "clinic,district,item,boxes:number",
    "amani,north,{amani_item},10",
    "bellevue,north,#4 forceps,20",
  ]
}

test "a spreadsheet's error holds just the copy that needs it, until it's corrected" {
  with_broker(readers, _ => {
    expect publish_lines("jan", looked_up_lines("#N/A")).lines() == [
      "OK 3",
      "clinic amani held unreadable item line 2",
      "clinic bellevue waiting",
      "district north waiting",
    ]
    expect collect_all(readers) == ["(1/1) #4 forceps: 20 boxes.", "(1/1) 30 boxes in all."]

    _ = publish_lines("jan", looked_up_lines("ORS"))
    expect collect_all(readers) == ["(1/1) ORS: 10 boxes."]
  })
}

// ## Changing gateways

test "a waiting copy is divided again for a new gateway, or else the change is refused" {
  with_broker(example_subscribers, base => {
    expect upload("PUBLISH jan", example_table.replace("Amani", "Amanï")) == example_report
    expect send("clinic/amani", "SUBSCRIBE en 20 sms\nSTATUS\n")
      == "ERR size copy {base + 1} is waiting, and can't be divided to that size\nOK en 160 sms\n"
    expect send("clinic/amani", "UNSUBSCRIBE\nSUBSCRIBE fr 50 bytes\nLISTEN\n").lines()[3..] == [
      "COPY {base + 1} jan 2",
      `"(1/2) Amanï Clinic: on 14/01/2027 you will get "`,
      `"(2/2) 1,200 boxes of ORS and 1 box of zinc."`,
    ]
  })
}

test "a copy fits a gateway that changes while the bulletin is published" {
  with_broker(example_subscribers, base => {
    log_in(office)
    simulate(only: [], () => {
      (subscribed, report) = tasks.all(
        () => send("clinic/amani", "SUBSCRIBE en 50 bytes\n"),
        () => send(office, upload_request("PUBLISH jan")),
      )
      expect subscribed == "OK\n" and report == example_report
    })

    expect send("clinic/amani", "LISTEN\n").starts_with("OK\nCOPY {base + 1} jan 2\n")
  })
}

// ## Tables that leave clinics out

const lacks_a = "ERR changed clinic a was in the last table of jan, "
  + "so a table with fewer rows has to include it\n"

test "publishing only the mended row is refused, even after a crash" {
  with_broker([Subscriber("clinic/b"), Subscriber("district/n")], _ => {
    report = upload_boxes("PUBLISH", "a=10 b= c=30")
    for _ in 0..2 {
      expect upload_boxes("PUBLISH", "b=25") == lacks_a
      expect ask(office, "REPORT jan\n") == report
      expect collect("clinic/b") == [] and collect("district/n") == []
      power_loss()
      start([])
    }

    _ = upload_boxes("PUBLISH", "a=10 b=25 c=30")
    expect collect("clinic/b") == ["(1/1) 25 boxes"]
    expect collect("district/n") == ["(1/1) Total 65"]
  })
}

test "amending only the changed row is refused, but a clinic that had no copy may be renamed" {
  with_broker([Subscriber("clinic/b"), Subscriber("district/n")], _ => {
    _ = upload_boxes("PUBLISH", "a=10 b=20 c=30")
    expect collect("clinic/b") == ["(1/1) 20 boxes"]
    expect collect("district/n") == ["(1/1) Total 60"]
    for command in ["TRY", "AMEND"] { expect upload_boxes(command, "b=25") == lacks_a }

    expect upload_boxes("AMEND", "a=10 b=20 d=35").starts_with("OK 4\n")
    expect collect("district/n") == ["(1/1) CORRECTION:\nTotal 65"]
    expect collect("clinic/b") == []
  })
}

test "publishing again can't leave out a clinic that's outdated" {
  with_broker([Subscriber("clinic/a"), Subscriber("clinic/b"), Subscriber("district/n")], _ => {
    outdated = "\nclinic a outdated no_notice en\n"
    _ = upload_boxes("PUBLISH", "a=10 b=", total_wordings)
    expect upload_boxes("AMEND", "a=12 b=", total_wordings).contains(outdated)
    expect upload_boxes("PUBLISH", "b=20 c=5", total_wordings)
      == "ERR changed clinic a has had a copy of jan, so the table has to include it\n"

    expect upload_boxes("PUBLISH", "a=12 b=20", total_wordings).contains(outdated)
    expect collect("clinic/b") == ["(1/1) 20 boxes"]
    expect collect("district/n") == ["(1/1) Total 32"]
  })
}

test "an earlier version's bulletin keeps the clinics that had a copy, and then its next table's" {
  with_broker([], _ => {
    restore(backup_of(old_data_with_holds))
    header = "clinic,district,boxes:number,due:date\n"
    expect upload_jan("PUBLISH", "{header}bellevue,north,20,2027-01-20")
      == "ERR changed clinic amani has had a copy of jan, so the table has to include it\n"

    expect upload_jan("PUBLISH", jan_table(bellevue: "")).starts_with("OK 3\n")
    expect upload_jan("PUBLISH", "{header}amani,north,10,2027-01-14")
      == lacks_a.replace("clinic a", "clinic bellevue")
  })
}

test "the last table is the last that was saved, and is forgotten with its bulletin" {
  with_broker([], _ => {
    _ = upload_boxes("PUBLISH", "b=20")
    expect upload_boxes("TRY", "a=10 b=20").starts_with("OK 3\n")
    expect upload_boxes("AMEND", "b=25").starts_with("OK 2\n")

    _ = upload_boxes("AMEND", "a=10 b=20")
    expect upload_boxes("PUBLISH", "b=25") == lacks_a
    expect ask(office, "WITHDRAW jan\n") == "OK\n"
    expect upload_boxes("PUBLISH", "b=25").starts_with("OK 2\n")
  })
}

test "when a longer table and a shorter one are sent at once, the longer one stands" {
  with_broker([], _ => {
    _ = upload_boxes("PUBLISH", "b=20")
    (longer, shorter) = simulate(
      only: [],
      () => tasks.all(
        () => upload_boxes("AMEND", "a=10 b=20"),
        () => {
          log_in(office, connection: "second")
          rows = "clinic,district,boxes:number\nb,n,25\n"
          send("second", upload_request("PUBLISH jan", rows, total_template))
        },
      ),
    )
    expect shorter == lacks_a or shorter.starts_with("OK 2\n")
    expect longer.starts_with("OK 3\n") and ask(office, "REPORT jan\n") == longer
  })
}

// ## Templates that were cut off

fn cut_off_at(line: Int) -> Text {
  "ERR template line {line}: it has to end with a line feed, so check that it does, "
    + "and that its size is given in bytes and not characters\n"
}

test "a template whose size was counted in characters is refused, and not sent cut off" {
  rows = "clinic,district,boxes:number\na,n,10\n"
  wordings = "[clinic fr]\nLe dépôt livrera \{boxes} boîtes le 2027-01-25\n"
  with_broker([Subscriber("clinic/a", "fr 160 sms")], _ => {
    expect ask(office, "PUBLISH jan {rows.size} 58\n{rows}{wordings}").starts_with(cut_off_at(2))
    expect collect("clinic/a") == []
    expect ask(office, "REPORT jan\n").starts_with("ERR unknown")

    expect ask(office, "PUBLISH jan {rows.size} 61\n{rows}{wordings}").starts_with("OK 2\n")
    expect collect("clinic/a") == ["(1/1) Le dépôt livrera 10 boîtes le 2027-01-25"]
    for command in ["TRY", "AMEND"] {
      expect upload("{command} jan", rows, wordings[..58]) == cut_off_at(2)
    }

    expect ask(office, "REPORT jan\n").contains("clinic a delivered\n")
  })
}

// ## Joined lines

test "a backslash joins lines after a plural's tag, and inside a tag" {
  lines: List<Text> = [
    `[clinic en]`,
    `{boxes} {plural boxes}\`,
    `{one}box\`,
    `{other}boxes\`,
    `{end}{if boxes \`,
    `> 1}!{end}`,
  ]
  with_broker([Subscriber("clinic/a")], _ => {
    expect upload_boxes("PUBLISH", "a=2", lines.join("\n") + "\n").lines()
      == ["OK 2", "clinic a waiting", "district n held not_subscribed"]
    expect collect("clinic/a") == ["(1/1) 2 boxes!"]
  })
}

// ## Plain letters

const depot_wording =
  `Le dépôt livrera {boxes} boîtes d’{item} le {due}. Merci d’accuser réception.`

const depot_parts: List<Text> = [
  `"(1/2) Le dépôt livrera 20 boîtes d’amoxicilline le 20/01/2027. Merci "`,
  `"(2/2) d’accuser réception."`,
]

const plain_depot_part =
  `"(1/1) Le dépot livrera 20 boites d'amoxicilline le 20/01/2027. Merci d'accuser réception."`

// Returns what the report says of Bellevue, or else the refusal.
fn upload_depot(
  command: Str,
  wording: Str = depot_wording,
  item: Str = "amoxicilline",
  boxes: Int = 20,
) -> Text {
  reply = upload(
    "{command} jan",
    "clinic,district,boxes:number,item,due:date\nbellevue,north,{boxes},{item},2027-01-20",
    "[clinic fr]\n{wording}\n[correction fr]\nRECTIFICATIF\u{a0}:\n",
  )
  reply.lines().get(1)?.strip_prefix("clinic bellevue ") else reply
}

fn change_terms(terms: Str) {
  expect ask("clinic/bellevue", "SUBSCRIBE {terms}\n") == "OK\n"
}

// Checks that Bellevue is offered the copy with this number, and returns its parts.
fn offered_as(number: Int) -> List<Text> {
  lines = ask("clinic/bellevue", "LISTEN\n").lines()
  expect lines[..2] == ["OK", "COPY {number} jan {lines.size - 2}"]
  lines[2..].map(line => "{line}")
}

test "only a plain subscriber gets plain letters, and its terms and its copy outlast a crash" {
  (terms, expected): (Str, List<Text>) = each(
    ("fr 160 plain", [plain_depot_part]),
    ("fr 160 sms", depot_parts),
    (
      "fr 40 plain",
      [
        `"(1/3) Le dépot livrera 20 boites "`,
        `"(2/3) d'amoxicilline le 20/01/2027. "`,
        `"(3/3) Merci d'accuser réception."`,
      ],
    ),
  )
  with_broker([Subscriber("clinic/bellevue", terms)], base => {
    expect upload_depot("PUBLISH") == "waiting"
    for _ in 0..2 {
      expect ask("clinic/bellevue", "STATUS\n") == "OK {terms}\n"
      expect offered_as(base + 1) == expected
      power_loss()
      start([])
    }
  })
}

test "letters are replaced last, in the whole copy or not at all, and sizes count what's sent" {
  (wording, item, expected): (Text, Str, List<Text>) = each(
    (
      depot_wording,
      "amoxicilline ✓",
      [
        `"(1/2) Le dépôt livrera 20 boîtes d’amoxicilline ✓ le 20/01/2027. "`,
        `"(2/2) Merci d’accuser réception."`,
      ],
    ),
    (
      "«Œuf» “cœur” ‘a’ – — − … âêîôûëïç ÂÊÎÔÛËÏ é Ç",
      "amoxicilline",
      [`"(1/1) \"OEuf\" \"coeur\" 'a' - - - ... aeioueic AEIOUEI é Ç"`],
    ),
    ("a".repeat(148) + " cœur", "amoxicilline", ["\"(1/1) {"a".repeat(148)} coeur\""]),
    ("a".repeat(149) + " cœur", "amoxicilline", ["\"(1/2) {"a".repeat(149)} \"", `"(2/2) coeur"`]),
    (`{if item = "boite"}oui{else}non{end} {item}`, "boîte", [`"(1/1) non boite"`]),
  )
  with_broker([Subscriber("clinic/bellevue", "fr 160 plain")], base => {
    expect upload_depot("PUBLISH", wording, item) == "waiting"
    expect offered_as(base + 1) == expected
  })
}

test "a waiting copy becomes plain with its subscriber's terms, and gets its wording back" {
  with_broker([Subscriber("clinic/bellevue", "fr 160 sms")], base => {
    expect upload_depot("PUBLISH") == "waiting"
    expect offered_as(base + 1) == depot_parts
    change_terms("fr 160 plain")
    expect offered_as(base + 1) == [plain_depot_part]

    expect ask("clinic/bellevue", "UNSUBSCRIBE\n") == "OK\n"
    power_loss()
    start([])
    expect offered_as(base + 1) == [plain_depot_part]
    change_terms("fr 160 sms")
    expect offered_as(base + 1) == depot_parts
  })
}

test "a correction and its notice are sent plainly" {
  with_broker([Subscriber("clinic/bellevue", "fr 160 plain")], base => {
    expect upload_depot("PUBLISH") == "waiting"
    expect ask("clinic/bellevue", "ACK {base + 1}\n") == "OK\n"
    expect upload_depot("AMEND", boxes: 25) == "waiting correction 1"
    expect offered_as(base + 2) == [
      `"(1/1) RECTIFICATIF :\nLe dépot livrera 25 boites d'amoxicilline le 20/01/2027. `
        + `Merci d'accuser réception."`,
    ]
  })
}

// The broker wrote these before it had `plain`. Bellevue has `fr 160 sms`, and hasn't confirmed
// jan.
const old_data_with_accents: [(Str, [u8])] = embed "../test/old_data_with_accents/"

test "a copy that waits in an earlier version's data can become plain, and isn't made again" {
  with_broker([], _ => {
    restore(backup_of(old_data_with_accents))
    number = 1_799_499_939_431_859
    expect offered_as(number) == depot_parts
    change_terms("fr 160 plain")
    expect upload_depot(each("PUBLISH", "AMEND")) == "waiting"
    expect offered_as(number) == [plain_depot_part]
  })
}

test "copies are compared as they're written, whichever unit they were sent in" {
  with_broker([Subscriber("clinic/bellevue", "fr 160 plain")], base => {
    expect upload_depot("PUBLISH") == "waiting"
    change_terms(each("fr 160 plain", "fr 160 sms"))
    for command in ["PUBLISH", "TRY", "AMEND"] { expect upload_depot(command) == "waiting" }
    expect offered_as(base + 1).size > 0

    reworded = depot_wording.replace("’", "'")
    expect upload_depot("PUBLISH", reworded)
      == "ERR changed clinic bellevue already has a different copy of jan\n"
    expect upload_depot("AMEND", reworded) == "waiting correction 1"
  })
}

test "a subscriber can't leave plain while a copy waits that fits only in plain letters" {
  with_broker([Subscriber("clinic/bellevue", "fr 20 plain")], base => {
    expect upload_depot("PUBLISH", `dû {due}`) == "waiting"
    expect ask("clinic/bellevue", "SUBSCRIBE fr 20 sms\nSTATUS\n")
      == "ERR size copy {base + 1} is waiting, and can't be divided to that size\nOK fr 20 plain\n"
    expect offered_as(base + 1) == [`"(1/1) du 20/01/2027"`]
  })
}

test "a copy follows a subscriber that changes to or from plain as it's published" {
  (before, after, expected): (Str, Str, List<Text>) =
    each(("sms", "plain", [plain_depot_part]), ("plain", "sms", depot_parts))
  with_broker([Subscriber("clinic/bellevue", "fr 160 {before}")], base => {
    (_, status) = simulate(
      only: [],
      () => tasks.all(() => change_terms("fr 160 {after}"), () => upload_depot("PUBLISH")),
    )
    expect status == "waiting" and offered_as(base + 1) == expected
  })
}

// ## No-break spaces

// Publishes a French wording, and returns the parts that clinic a gets.
fn parts_of_wording(terms: Str, wording: Str) -> List<Text> {
  var parts = List<Text>()
  with_broker([Subscriber("clinic/a", terms)], _ => {
    _ = upload_boxes("PUBLISH", "a=10", "[clinic fr]\n{wording}\n")
    parts = collect("clinic/a")
  })

  parts
}

test "a plain part ends at an ordinary space, and not between a figure and its unit" {
  expect parts_of_wording("fr 31 plain", "Prendre une dose de 500\u{a0}mg par jour")
    == ["(1/2) Prendre une dose de ", "(2/2) 500 mg par jour"]
}

test "a figure isn't parted from its percent sign, even where there's no space to end at" {
  expect parts_of_wording("fr 20 bytes", "aaaaaaaaaa12\u{a0}%aaaa")
    == ["(1/2) aaaaaaaaaa", "(2/2) 12\u{a0}%aaaa"]
}

const february = List.filled_by(14, at => (at + 1).zero_pad(2))

// Publishes a list of 14 dates, and returns the copy's text as it's written.
fn publish_dates(between: Str) -> Text {
  rows = "clinic,district,due:date\n" + february.map(date => "a,n,2027-02-{date}\n").join("")
  wordings = "[clinic fr]\nLivraisons : \{each due}\{due}\{between}{between}\{end}\n"
  expect upload("PUBLISH jan", rows, wordings).contains("\nclinic a waiting\n")
  "Livraisons : " + february.map(date => "{date}/02/2027").join(between)
}

fn check_dates(parts: [Text], written: Str, unit: Unit) {
  expect all_fit(parts, Gateway { size: 160, unit })
  expect without_labels(parts).join("") == if unit is :plain { retyped(written) } else { written }
  expect february.all(date => parts.any(part => part.contains("{date}/02/2027")))
}

test "a list of dates is sent, with no-break spaces in what stands between them" {
  unit = each(Unit.all)
  between = each(",\u{a0}", "\u{a0}–\u{a0}", "\u{a0}/\u{a0}", "\u{202f};\u{a0}")
  with_broker([Subscriber("clinic/a", "fr 160 {unit.name}")], _ => {
    written = publish_dates(between)
    check_dates(collect("clinic/a"), written, unit)
  })
}

test "such a list can become plain while it waits, under the same number" {
  with_broker([Subscriber("clinic/a", "fr 160 sms")], _ => {
    written = publish_dates("\u{a0}–\u{a0}")
    number = send("clinic/a", "LISTEN\n").words().get(2)?.to_int() else panic("there's no copy")
    expect send("clinic/a", "SUBSCRIBE fr 160 plain\n") == "OK\n"
    expect send("clinic/a", "LISTEN\n").starts_with("OK\nCOPY {number} jan ")
    check_dates(collect("clinic/a"), written, :plain)
  })
}
