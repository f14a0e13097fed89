// Scenes of which templates are accepted, and how they're filled in.
import server/scenarios
import ../phones { without_labels }
import ./broker { ask, collect, office, Subscriber, upload, with_broker }
import ./samples { a_and_n, ors, upload_boxes, upload_items }

with scenarios

// ## Names in conditions

const hubs_table = """
  clinic,district,hub,item,boxes:number
  Amani,North,Amani,ORS,10
  Kisima,North,Amani,ORS,20
  Tumaini,South,,ORS,5
  """

// Publishes a wording to a new broker. For each subscriber of that level, this returns the copy
// that it gets, without its label, or else what the report says of it.
fn copies_of(level: Str, wording: Str, table_text: Str = hubs_table) -> List<Text> {
  holders = ["clinic/amani", "clinic/kisima", "clinic/tumaini", "district/north"]
  var copies = List<Text>()
  with_broker(holders.map(holder => Subscriber(holder)), _ => {
    report = upload("PUBLISH jan", table_text, "[{level} en]\n{wording}\n")
    copies = holders.filter(holder => holder.starts_with(level)).map(holder => {
      status =
        report.lines().filter_map(line => line.strip_prefix(holder.replace("/", " ") + " "))[0]
      if status != "waiting" { return "{status}" }
      [body] = without_labels(collect(holder)) else panic("it isn't one part")
      body
    })
  })

  copies
}

test "a condition finds a clinic or a district, however its name is capitalized" {
  (level, wording, expected): (Str, Str, List<Text>) = each(
    (
      "clinic",
      `{boxes} boxes. {if district = "North"}Road closed: collect at the depot.{else}We deliver.{end}`,
      [
        "10 boxes. Road closed: collect at the depot.",
        "20 boxes. Road closed: collect at the depot.",
        "5 boxes. We deliver.",
      ],
    ),
    ("clinic", `{if clinic != "AMANI"}Wait.{else}Come.{end}`, ["Come.", "Wait.", "Wait."]),
    (
      "district",
      `{each clinic}{if clinic != "Kisima"}{clinic}: {boxes}{end}{between}, {end}. Total {boxes}.`,
      ["amani: 10. Total 30."],
    ),
  )
  expect copies_of(level, wording) == expected
}

test "a name can be compared with another column, and a blank there holds the copy" {
  condition = each("hub = clinic", "clinic = hub")
  expect copies_of("clinic", "\{if {condition}}" + `Hub.{else}Go to {hub}.{end}`)
    == ["Hub.", "Go to Amani.", "held missing hub line 4"]
}

test "other texts are told apart by their capitals" {
  expect copies_of("clinic", `{if item = "ors"}yes{else}no{end}`) == ["no", "no", "no"]
}

test "a text that is nobody's name is simply unequal" {
  wording = `{if district = "north"}yes{else}no{end} {if district = "North Kivu"}yes{else}no{end}`
  expect copies_of("clinic", wording) == ["yes no", "yes no", "no no"]
}

// ## Texts that look the same

// Kisima's item ends in a zero-width space, and Tumaini's has a no-break space.
const pasted_table = """
  clinic,district,item,boxes:number
  amani,north,polio vaccine,10
  kisima,north,polio vaccine\u{200b},20
  tumaini,north,polio\u{a0}vaccine,5
  """

test "a pasted cell takes the same branch, and is in the same sum, as one that was typed" {
  (level, wording, expected): (Str, Str, List<Text>) = each(
    (
      "clinic",
      `{if item = "polio vaccine"}Keep cold.{else}Keep dry.{end}`,
      ["Keep cold.", "Keep cold.", "Keep cold."],
    ),
    ("district", `{each item}{if item = "polio vaccine"}{boxes} in all{end}{end}`, ["35 in all"]),
    ("district", `{each item}{item}: {boxes}{between}; {end}`, ["polio vaccine: 35"]),
    ("district", `{distinct item}: {item}`, ["1: polio vaccine"]),
  )
  expect copies_of(level, wording, pasted_table) == expected
}

test "a pasted name in a condition finds its district" {
  name = each("North ", "\u{200f}North", "North\u{a0}")
  expect copies_of("clinic", "\{if district = \"{name}\"}Collect.\{else}Wait.\{end}")
    == ["Collect.", "Collect.", "Wait."]
}

// These are a braille blank, and what's left where a picture was pasted as text.
test "a cell that only looks empty holds the copy, as an empty one does" {
  depot = each("\u{2800}", "\u{fffc}")
  rows = "clinic,district,depot\namani,north,Moshi\nkisima,north,{depot}\ntumaini,north,"
  expect copies_of("clinic", `Collect at {depot}.`, rows)
    == ["Collect at Moshi.", "held missing depot line 3", "held missing depot line 4"]
}

// ## Templates that were cut off

fn cut_off_at(line: Int) -> Text {
  "ERR template line {line}: it has to end with a line feed, so check that it does, "
    + "and that its size is given in bytes and not characters\n"
}

test "a template whose size was counted in characters is refused, and not sent cut off" {
  rows = "clinic,district,boxes:number\na,n,10\n"
  wordings = "[clinic fr]\nLe dépôt livrera \{boxes} boîtes le 2027-01-25\n"
  with_broker([Subscriber("clinic/a", "fr 160 sms")], _ => {
    expect ask(office, "PUBLISH jan {rows.size} 58\n{rows}{wordings}").starts_with(cut_off_at(2))
    expect collect("clinic/a") == []
    expect ask(office, "REPORT jan\n").starts_with("ERR unknown")

    expect ask(office, "PUBLISH jan {rows.size} 61\n{rows}{wordings}").starts_with("OK 2\n")
    expect collect("clinic/a") == ["(1/1) Le dépôt livrera 10 boîtes le 2027-01-25"]
    for command in ["TRY", "AMEND"] {
      expect upload("{command} jan", rows, wordings[..58]) == cut_off_at(2)
    }

    expect ask(office, "REPORT jan\n").contains("clinic a delivered\n")
  })
}

// ## Joined lines

test "a backslash joins lines after a plural's tag, and inside a tag" {
  lines: List<Text> = [
    `[clinic en]`,
    `{boxes} {plural boxes}\`,
    `{one}box\`,
    `{other}boxes\`,
    `{end}{if boxes \`,
    `> 1}!{end}`,
  ]
  with_broker([Subscriber("clinic/a")], _ => {
    expect upload_boxes("PUBLISH", "a=2", lines.join("\n") + "\n").lines()
      == ["OK 2", "clinic a waiting", "district n held not_subscribed"]
    expect collect("clinic/a") == ["(1/1) 2 boxes!"]
  })
}

// README.md gives this as a mistake that isn't caught.
test "a misspelled heading is refused, unless a backslash joins it to the line before" {
  template = "[clinic en]\n\{boxes} boxes \\\n[distrct en]\nTotal \{boxes}\n"
  with_broker(a_and_n, _ => {
    expect upload_items("PUBLISH", [ors], template.replace(`\`, ""))
      .starts_with("ERR template line 3: ")
    expect upload_items("PUBLISH", [ors], template).lines()
      == ["OK 2", "clinic a waiting", "district n held no_wording en"]
    expect collect("clinic/a") == ["(1/1) 10 boxes [distrct en]\nTotal 10"]
  })
}
