// Scenes of which tables are accepted, and how their rows are read.
import tasks
import server/scenarios { power_loss, start }
import ./broker {
  ask, backup_of, collect, collect_all, log_in, office, restore, send, Subscriber, upload,
  upload_request, with_broker,
}
import ./samples {
  a_and_n, jan_table, old_data_with_holds, ors, total_template, total_wordings, upload_boxes,
  upload_items, upload_jan,
}

with scenarios

// ## Tables that would mislead

const boxes_wordings =
  "[clinic en]\n\{item}: \{boxes} boxes.\n[district en]\n\{boxes} boxes in all.\n"

const readers: List<Subscriber> = [
  Subscriber("clinic/amani"),
  Subscriber("clinic/bellevue"),
  Subscriber("district/north"),
]

fn publish_lines(name: Str, lines: [Text], line_end: Str = "\n") -> Text {
  upload("PUBLISH {name}", lines.join(line_end), boxes_wordings)
}

// Publishes a table that has to be refused and to change nothing, and returns the reply.
fn refusal_of(lines: [Text], line_end: Str = "\n") -> Text {
  reply = publish_lines("refused", lines, line_end)
  expect collect_all(readers) == []
  expect ask(office, "BULLETINS\n") == "OK 0\n"
  reply
}

fn no_kind(line: Int, column: Str) -> Text {
  "ERR table line {line}: {column} has a number in it, so head it {column}:number, "
    + "or {column}:text if it isn't to be summed\n"
}

test "a quantity is refused until its heading says whether to sum it" {
  (amani, bellevue, line) = each(("10", "10", 2), (`"1,200"`, `"1,200"`, 2), ("none", "10", 3))
  with_broker(readers, _ => {
    expect refusal_of([
      "clinic,district,item,boxes",
      "amani,north,ORS,{amani}",
      "bellevue,north,ORS,{bellevue}",
    ]) == no_kind(line, "boxes")

    _ = publish_lines("jan", [
      "clinic,district,item,boxes:number",
      "amani,north,ORS,10",
      "bellevue,north,ORS,10",
    ])
    expect collect_all(readers)
      == ["(1/1) ORS: 10 boxes.", "(1/1) ORS: 10 boxes.", "(1/1) 20 boxes in all."]
  })
}

test "a text column, a name and a date may have digits, but even an unused quantity needs a kind" {
  rows: List<Text> = ["amani,north,ORS 20.5 g,10,100,2027-01-14", "101,7,ORS,5,100,14/01/2027"]
  with_broker(readers, _ => {
    expect refusal_of(["clinic,district,item,boxes:number,pack,when"] + rows) == no_kind(2, "pack")
    expect publish_lines("jan", ["clinic,district,item,boxes:number,pack:text,when"] + rows).lines()
      == [
        "OK 5",
        "clinic 101 held not_subscribed",
        "clinic amani waiting",
        "clinic bellevue held no_rows",
        "district 7 held not_subscribed",
        "district north waiting",
      ]
    expect collect_all(readers) == ["(1/1) ORS 20.5 g: 10 boxes.", "(1/1) 10 boxes in all."]
  })
}

const line_break = "a cell has a line break in it, and a quotation mark (\") may be the cause\n"

fn noted_lines(note: Str, amani_item: Str = "ORS") -> List<Text> {
  [
    "clinic,district,item,note,boxes:number",
    "amani,north,{amani_item},cold,10",
    "bellevue,north,ORS,{note},20",
    "kisima,north,ORS,x,30",
    "tumaini,north,ORS,{note},40",
  ]
}

test "two ditto marks get the table refused, and other quotation marks work as CSV says" {
  line_end = each("\n", "\r\n")
  with_broker(readers, _ => {
    expect refusal_of(noted_lines(`"`), line_end) == "ERR table line 3: {line_break}"

    others: List<Text> = ["(1/1) ORS: 20 boxes.", "(1/1) 100 boxes in all."]
    _ = publish_lines("jan", noted_lines("cold"), line_end)
    expect collect_all(readers) == ["(1/1) ORS: 10 boxes."] + others
    _ = publish_lines("feb", noted_lines("cold", `"gauze 4"", sterile"`), line_end)
    expect collect_all(readers) == [`(1/1) gauze 4", sterile: 10 boxes.`] + others
  })
}

fn joined_lines(third: Str) -> List<Text> {
  [
    "clinic,district,item,boxes:number,price:number",
    "amani,north,ORS,10,500",
    third,
    "bellevue,north,ORS,500,20",
  ]
}

test "a second header gets the table refused, but a clinic may be named after a column" {
  owners = each("Clinic,District", "district,clinic")
  with_broker(readers, _ => {
    expect refusal_of(joined_lines("{owners},item,price:number,boxes:number"))
      == "ERR table line 3: this looks like a second header\n"
    expect publish_lines("jan", joined_lines("clinic,north,ORS,1,500"))
      .contains("\nclinic clinic held not_subscribed\n")
  })
}

fn looked_up_lines(amani_item: Str) -> List<Text> {
  [
    "clinic,district,item,boxes:number",
    "amani,north,{amani_item},10",
    "bellevue,north,#4 forceps,20",
  ]
}

test "a spreadsheet's error holds just the copy that needs it, until it's mended" {
  with_broker(readers, _ => {
    expect publish_lines("jan", looked_up_lines("#N/A")).lines() == [
      "OK 3",
      "clinic amani held unreadable item line 2",
      "clinic bellevue waiting",
      "district north waiting",
    ]
    expect collect_all(readers) == ["(1/1) #4 forceps: 20 boxes.", "(1/1) 30 boxes in all."]

    _ = publish_lines("jan", looked_up_lines("ORS"))
    expect collect_all(readers) == ["(1/1) ORS: 10 boxes."]
  })
}

// README.md gives this as a mistake that isn't caught.
test "a repeated row is summed, and a subtotal counts as a clinic" {
  with_broker(a_and_n, _ => {
    expect upload_items("PUBLISH", [ors, ors, "total,n,ORS,20"]).lines()
      == ["OK 3", "clinic a waiting", "clinic total held not_subscribed", "district n waiting"]
    expect collect("clinic/a") == ["(1/1) 20 ORS"] and collect("district/n") == ["(1/1) Total 40"]
  })
}

// ## Tables that leave clinics out

const lacks_a = "ERR changed clinic a was in the last table of jan, "
  + "so a table with fewer rows has to include it\n"

test "publishing only the mended row is refused, even after a crash" {
  with_broker([Subscriber("clinic/b"), Subscriber("district/n")], _ => {
    report = upload_boxes("PUBLISH", "a=10 b= c=30")
    for _ in 0..2 {
      expect upload_boxes("PUBLISH", "b=25") == lacks_a
      expect ask(office, "REPORT jan\n") == report
      expect collect("clinic/b") == [] and collect("district/n") == []
      power_loss()
      start([])
    }

    _ = upload_boxes("PUBLISH", "a=10 b=25 c=30")
    expect collect("clinic/b") == ["(1/1) 25 boxes"]
    expect collect("district/n") == ["(1/1) Total 65"]
  })
}

test "amending only the changed row is refused, but a clinic that had no copy may be renamed" {
  with_broker([Subscriber("clinic/b"), Subscriber("district/n")], _ => {
    _ = upload_boxes("PUBLISH", "a=10 b=20 c=30")
    expect collect("clinic/b") == ["(1/1) 20 boxes"]
    expect collect("district/n") == ["(1/1) Total 60"]
    for command in ["TRY", "AMEND"] { expect upload_boxes(command, "b=25") == lacks_a }

    expect upload_boxes("AMEND", "a=10 b=20 d=35").starts_with("OK 4\n")
    expect collect("district/n") == ["(1/1) CORRECTION:\nTotal 65"]
    expect collect("clinic/b") == []
  })
}

test "publishing again can't leave out a clinic that's outdated" {
  with_broker([Subscriber("clinic/a"), Subscriber("clinic/b"), Subscriber("district/n")], _ => {
    outdated = "\nclinic a outdated no_notice en\n"
    _ = upload_boxes("PUBLISH", "a=10 b=", total_wordings)
    expect upload_boxes("AMEND", "a=12 b=", total_wordings).contains(outdated)
    expect upload_boxes("PUBLISH", "b=20 c=5", total_wordings)
      == "ERR changed clinic a has had a copy of jan, so the table has to include it\n"

    expect upload_boxes("PUBLISH", "a=12 b=20", total_wordings).contains(outdated)
    expect collect("clinic/b") == ["(1/1) 20 boxes"]
    expect collect("district/n") == ["(1/1) Total 32"]
  })
}

test "an earlier version's bulletin keeps the clinics that had a copy, and then its next table's" {
  with_broker([], _ => {
    restore(backup_of(old_data_with_holds))
    header = "clinic,district,boxes:number,due:date\n"
    expect upload_jan("PUBLISH", "{header}bellevue,north,20,2027-01-20")
      == "ERR changed clinic amani has had a copy of jan, so the table has to include it\n"

    expect upload_jan("PUBLISH", jan_table(bellevue: "")).starts_with("OK 3\n")
    expect upload_jan("PUBLISH", "{header}amani,north,10,2027-01-14")
      == lacks_a.replace("clinic a", "clinic bellevue")
  })
}

test "the last table is the last that was saved, and is forgotten with its bulletin" {
  with_broker([], _ => {
    _ = upload_boxes("PUBLISH", "b=20")
    expect upload_boxes("TRY", "a=10 b=20").starts_with("OK 3\n")
    expect upload_boxes("AMEND", "b=25").starts_with("OK 2\n")

    _ = upload_boxes("AMEND", "a=10 b=20")
    expect upload_boxes("PUBLISH", "b=25") == lacks_a
    expect ask(office, "WITHDRAW jan\n") == "OK\n"
    expect upload_boxes("PUBLISH", "b=25").starts_with("OK 2\n")
  })
}

test "when a longer table and a shorter one are sent at once, the longer one stands" {
  with_broker([], _ => {
    _ = upload_boxes("PUBLISH", "b=20")
    (longer, shorter) = simulate(
      only: [],
      () => tasks.all(
        () => upload_boxes("AMEND", "a=10 b=20"),
        () => {
          log_in(office, connection: "second")
          rows = "clinic,district,boxes:number\nb,n,25\n"
          send("second", upload_request("PUBLISH jan", rows, total_template))
        },
      ),
    )
    expect shorter == lacks_a or shorter.starts_with("OK 2\n")
    expect longer.starts_with("OK 3\n") and ask(office, "REPORT jan\n") == longer
  })
}
