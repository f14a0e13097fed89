// Scenes which show that a clinic learns nothing of the others' rows.
import server/scenarios
import ./broker { receive, send, Subscriber, upload, with_broker }

with scenarios

const neighbors: List<Subscriber> = [
  Subscriber("clinic/amani"),
  Subscriber("clinic/kisima"),
  Subscriber("clinic/tumaini"),
  Subscriber("district/north"),
]

// Publishes twice, with Kisima's row last, and returns all that Kisima is then told.
fn heard_by_kisima(other_rows: Str) -> Text {
  var heard = ""
  with_broker(neighbors, base => {
    rows = "clinic,district,boxes:number\n{other_rows}kisima,north,500"
    wordings = "[clinic en]\n\{if boxes > 0}\{boxes} boîtes\{end}\n[district en]\n\{boxes} in all\n"
    for name in ["jan", "jan", "feb"] { _ = upload("PUBLISH {name}", rows, wordings) }

    heard = send("clinic/kisima", "STATUS\nSUBSCRIBE en 20 sms\nLISTEN\n")
    for n in 0..=12 { heard.add(send("clinic/kisima", "ACK {base + n}\n")) }
  })

  heard
}

// A clinic that gets no boxes gets no copy, so counting the copies would give that away.
test "nothing that a clinic is told depends on the others' rows, even a copy's number" {
  other_rows = each(
    "amani,north,700\ntumaini,north,1\n",
    "amani,north,0\ntumaini,north,2\n",
    "amani,north,1\ntumaini,north,\n",
    "tumaini,south,2\nbellevue,north,n/a\n",
    "",
  )
  usual = heard_by_kisima("amani,north,1\ntumaini,north,2\n")
  expect usual.count(`"(1/1) 500 boîtes"`) == 2 and usual.contains("ERR size")
  expect heard_by_kisima(other_rows) == usual
}

test "a correction's number doesn't show who else was corrected, outdated or released" {
  other_rows = each(
    "amani,north,1\ntumaini,north,\n",
    "amani,north,2\ntumaini,north,\n",
    "amani,north,\ntumaini,north,3\n",
    "amani,south,1\nbellevue,north,4\n",
  )
  with_broker(neighbors, base => {
    header = "clinic,district,boxes:number\n"
    wordings = "[clinic en]\n\{boxes} boxes\n[district en]\n\{boxes} in all\n[correction en]\nNEW\n"
    _ = upload("PUBLISH jan", "{header}amani,north,1\ntumaini,north,\nkisima,north,5", wordings)
    var heard = send("clinic/kisima", "LISTEN\n")
    for boxes in [5, 6] {
      _ = upload("AMEND jan", "{header}{other_rows}kisima,north,{boxes}", wordings)
      heard.add(receive("clinic/kisima"))
    }

    expect heard.lines() == [
      "OK",
      "COPY {base + 2} jan 1",
      `"(1/1) 5 boxes"`,
      "COPY {base + 10} jan 1",
      `"(1/1) NEW\n6 boxes"`,
    ]
  })
}
