// Scenes of AMEND and TRY.
import tasks
import server/scenarios { power_loss, start, wait }
import ./broker {
  ask, backup_of, collect, collect_all, data_files, log_in, office, receive, reconnect, restore,
  send, Subscriber, upload, upload_request, with_broker,
}
import ./samples {
  a_and_n, jan_table, jan_wordings, old_data_with_holds, ors, upload_items, upload_jan, zinc,
}

with scenarios

// ## Corrections, trials, faults and races

fn report_of(amani: Str, bellevue: Str, north: Str) -> Text {
  "OK 3\nclinic amani {amani}\nclinic bellevue {bellevue}\ndistrict north {north}\n"
}

const all_delivered = report_of("delivered", "delivered", "delivered")
const amani_corrected = report_of("waiting correction 1", "delivered", "waiting correction 1")

const jan_readers: List<Subscriber> = [
  Subscriber("clinic/amani"),
  Subscriber("clinic/bellevue", "fr 160 sms"),
  Subscriber("district/north"),
]

// Publishes jan to the three readers, whose copies are the first three after the scene's number.
// They all confirm them, except that Amani may not.
fn with_jan(scene: fn(Int), amani_confirms: Bool = true) {
  with_broker(jan_readers, base => {
    expect upload_jan("PUBLISH", jan_table()) == report_of("waiting", "waiting", "waiting")
    for at, reader in jan_readers {
      if at > 0 or amani_confirms {
        expect send(reader.holder, "ACK {base + at + 1}\n") == "OK\n"
      }
    }

    scene(base)
  })
}

test "an amendment corrects just those whose text it changes, and only once" {
  with_jan(_ => {
    expect upload_jan("AMEND", jan_table("15")) == amani_corrected
    expect collect_all(jan_readers)
      == ["(1/1) CORRECTION:\n15 boxes on 14/01/2027.", "(1/1) CORRECTION:\n35 boxes in all."]

    delivered = report_of("delivered correction 1", "delivered", "delivered correction 1")
    expect ask(office, "REPORT jan\n") == delivered
    expect upload_jan("AMEND", jan_table("15"), jan_wordings.replace("CORRECTION", "UPDATE"))
      == delivered
    expect upload_jan("PUBLISH", jan_table("15")) == delivered
    expect upload_jan("PUBLISH", jan_table("10"))
      == "ERR changed clinic amani already has a different copy of jan\n"
    expect collect_all(jan_readers) == []
  })
}

test "a correction that's still waiting is replaced by the next" {
  with_jan(base => {
    expect upload_jan("AMEND", jan_table(bellevue_due: "2027-01-27"))
      == report_of("delivered", "waiting correction 1", "delivered")
    expect send("clinic/bellevue", "LISTEN\n").lines()
      == ["OK", "COPY {base + 5} jan 1", `"(1/1) RECTIFICATIF :\n20 cartons le 27/01/2027."`]

    expect upload_jan("AMEND", jan_table())
      == report_of("delivered", "waiting correction 2", "delivered")
    expect collect_all(jan_readers) == ["(1/1) RECTIFICATIF :\n20 cartons le 20/01/2027."]
  })
}

test "a listener whose copy is replaced moves on, and its correction is at the back of the queue" {
  with_jan(amani_confirms: false, base => {
    first_part = `"(1/1) 10 boxes on 14/01/2027."`
    expect send("clinic/amani", "LISTEN\n") == "OK\nCOPY {base + 1} jan 1\n{first_part}\n"
    _ = upload("PUBLISH feb", jan_table(), jan_wordings)
    expect upload_jan("AMEND", jan_table("15")) == amani_corrected
    feb = "COPY {base + 4} feb 1\n{first_part}\n"
    expect receive("clinic/amani") == feb
    expect send("clinic/amani", "ACK {base + 1}\n")
      == "ERR unknown copy {base + 1} isn't waiting for you\n"

    power_loss()
    start([])
    reconnect("clinic/amani")
    expect send("clinic/amani", "LISTEN\n") == "OK\n{feb}"
    expect send("clinic/amani", "ACK {base + 4}\n").lines()
      == ["OK", "COPY {base + 7} jan 1", `"(1/1) CORRECTION:\n15 boxes on 14/01/2027."`]
  })
}

test "someone who is outdated stays so until an amendment corrects them, even to the first text" {
  with_jan(amani_confirms: false, _ => {
    outdated = "outdated missing boxes line 2"
    expect upload_jan("AMEND", jan_table("")) == report_of(outdated, "delivered", outdated)
    expect upload_jan("PUBLISH", jan_table(each("10", "11")))
      == report_of(outdated, "delivered", outdated)
    expect collect_all(jan_readers) == []

    expect upload_jan("AMEND", jan_table()) == amani_corrected
    expect collect_all(jan_readers)
      == ["(1/1) CORRECTION:\n10 boxes on 14/01/2027.", "(1/1) CORRECTION:\n30 boxes in all."]
  })
}

test "texts are compared in the old language, and a correction needs a notice in the new one" {
  with_jan(_ => {
    expect send("clinic/amani", "SUBSCRIBE fr 160 sms\n") == "OK\n"
    expect send("clinic/bellevue", "UNSUBSCRIBE\n") == "OK\n"
    expect upload_jan("AMEND", jan_table()) == all_delivered

    rows = jan_table("15", "25")
    expect upload_jan("AMEND", rows, jan_wordings.cut_text("[correction fr]").0)
      == report_of("outdated no_notice fr", "outdated not_subscribed", "waiting correction 1")
    expect collect_all(jan_readers) == ["(1/1) CORRECTION:\n40 boxes in all."]

    corrected =
      report_of("waiting correction 1", "outdated not_subscribed", "delivered correction 1")
    expect upload_jan("AMEND", rows) == corrected
    expect upload_jan("AMEND", rows) == corrected
    expect collect_all(jan_readers) == ["(1/1) RECTIFICATIF :\n15 cartons le 14/01/2027."]
  })
}

test "an amendment that's refused changes nothing, and a delivery is canceled with a 0" {
  command = each("AMEND", "TRY")
  with_jan(base => {
    expect upload("{command} feb", jan_table(), jan_wordings)
      == "ERR unknown there's no bulletin named feb\n"
    expect upload_jan(command, jan_table("15").cut_last('\n').0)
      == "ERR changed clinic bellevue has had a copy of jan, so the table has to include it\n"
    expect upload_jan(command, jan_table("15"), jan_wordings.replace("CORRECTION", `Now {boxes}`))
      == "ERR template line 8: a notice can't have tags\n"
    expect ask(office, "REPORT jan\nBULLETINS\n") == all_delivered + "OK 1\njan\n"

    expect upload_jan("AMEND", jan_table("0")) == amani_corrected
    expect send("clinic/amani", "LISTEN\n").starts_with("OK\nCOPY {base + 4} jan 1\n")
    expect collect_all(jan_readers)
      == ["(1/1) CORRECTION:\nNo delivery.", "(1/1) CORRECTION:\n20 boxes in all."]
  })
}

test "an earlier version's bulletin can be amended, and those who were held get no notice" {
  with_broker([], _ => {
    restore(backup_of(old_data_with_holds))
    held = "held missing boxes line 3"
    expect upload_jan("AMEND", jan_table(bellevue: "")) == report_of("delivered", held, held)
    expect upload_jan("AMEND", jan_table("15"))
      == report_of("waiting correction 1", "waiting", "waiting")
    expect collect_all(jan_readers) == [
      "(1/1) CORRECTION:\n15 boxes on 14/01/2027.",
      "(1/1) 20 cartons le 20/01/2027.",
      "(1/1) 35 boxes in all.",
    ]
  })
}

test "a correction is divided with its notice, and a withdrawal drops it and forgets its count" {
  with_jan(base => {
    expect send("clinic/amani", "SUBSCRIBE en 30 bytes\n") == "OK\n"
    expect upload_jan("AMEND", jan_table("15")) == amani_corrected
    expect send("clinic/amani", "LISTEN\n").lines()
      == ["OK", "COPY {base + 4} jan 2", `"(1/2) CORRECTION:\n15 boxes on "`, `"(2/2) 14/01/2027."`]

    expect ask(office, "WITHDRAW jan\n") == "OK\n"
    expect collect_all(jan_readers) == []
    expect upload_jan("PUBLISH", jan_table("15")) == report_of("waiting", "waiting", "waiting")
    expect collect_all(jan_readers)[0] == "(1/1) 15 boxes on 14/01/2027."
  })
}

test "a trial gives the amendment's report, and changes nothing, not even the next number" {
  amani_confirms = each(true, false)
  with_jan(amani_confirms: amani_confirms, base => {
    report =
      report_of(if amani_confirms { "delivered" } else { "waiting" }, "delivered", "delivered")
    offer = send("clinic/amani", "LISTEN\n")
    expect send("district/north", "LISTEN\n") == "OK\n"
    files = data_files()

    expect upload_jan("TRY", jan_table("15")) == amani_corrected
    expect receive("clinic/amani") == "" and receive("district/north") == ""
    expect send("clinic/amani", "LISTEN\n") == offer
    expect ask(office, "REPORT jan\n") == report
    expect data_files() == files

    expect upload_jan("AMEND", jan_table("15")) == amani_corrected
    expect receive("clinic/amani").starts_with("COPY {base + 4} jan 1\n")
  })
}

// This runs many times, with a crash, a power loss, a full disk or a failed sync at each write.
test "whatever fails, an amendment is saved whole or not at all, and a retry repeats nothing" {
  with_jan(amani_confirms: false, _ => {
    log_in(office)
    reply = simulate(() => send(office, upload_request("AMEND jan", jan_table("15"), jan_wordings)))

    wait(10s)  // A change whose connection was reset may still be on its way to a slow disk.
    reconnect(office)
    reconnect("clinic/amani")
    (report, heard) = (send(office, "REPORT jan\n"), send("clinic/amani", "LISTEN\n"))
    if report == amani_corrected {
      expect heard.lines()[2..] == [`"(1/1) CORRECTION:\n15 boxes on 14/01/2027."`]
    } else {
      expect report == report_of("waiting", "delivered", "delivered") and reply != amani_corrected
      expect heard.lines()[2..] == [`"(1/1) 10 boxes on 14/01/2027."`]
    }

    expect send(office, upload_request("AMEND jan", jan_table("15"), jan_wordings))
      == amani_corrected
    expect collect_all(jan_readers)
      == ["(1/1) CORRECTION:\n15 boxes on 14/01/2027.", "(1/1) CORRECTION:\n35 boxes in all."]
  })
}

test "whatever fails, a trial saves nothing, and never says that it may have" {
  with_jan(_ => {
    log_in(office)
    log_in(office, connection: "second")
    (tried, _) = simulate(
      () => tasks.all(
        () => send(office, upload_request("TRY jan", jan_table("15"), jan_wordings)),
        () => send("second", upload_request("PUBLISH feb", jan_table(), jan_wordings)),
      )
    )

    expect amani_corrected.starts_with(tried) or tried.starts_with("ERR busy ")
    wait(10s)
    reconnect(office)
    expect send(office, "REPORT jan\n") == all_delivered
  })
}

test "two amendments, a trial and an ACK at once leave one correction, of the later amendment" {
  with_jan(amani_confirms: false, base => {
    for connection in ["first", "second", "trial"] { log_in(office, connection: connection) }

    (first, second, tried, confirmed) = simulate(
      only: [],
      () => tasks.all(
        () => send("first", upload_request("AMEND jan", jan_table("11"), jan_wordings)),
        () => send("second", upload_request("AMEND jan", jan_table("12"), jan_wordings)),
        () => send("trial", upload_request("TRY jan", jan_table("13"), jan_wordings)),
        () => send("clinic/amani", "ACK {base + 1}\n"),
      ),
    )

    reports = [1, 2, 3].map(n => amani_corrected.replace("correction 1", "correction {n}"))
    expect [first, second].sorted() == reports[..2] and reports.has(tried)
    expect confirmed == "OK\n" or confirmed == "ERR unknown copy {base + 1} isn't waiting for you\n"
    expect ask(office, "REPORT jan\n") == reports[1]

    boxes = if first == reports[1] { 11 } else { 12 }
    expect collect_all(jan_readers) == [
      "(1/1) CORRECTION:\n{boxes} boxes on 14/01/2027.",
      "(1/1) CORRECTION:\n{boxes + 20} boxes in all.",
    ]
  })
}

// ## Rows that move or go

// Publishes ORS and then zinc, and both copies are confirmed.
fn deliver_two_items() {
  _ = upload_items("PUBLISH", [ors, zinc])
  expect collect_all(a_and_n) == ["(1/1) 10 ORS, 5 zinc", "(1/1) Total 15"]
}

test "sorting the table differently reorders a list, which is a correction that a trial shows" {
  with_broker(a_and_n, _ => {
    deliver_two_items()
    expect upload_items("PUBLISH", [zinc, ors]).starts_with("ERR changed ")
    for command in ["TRY", "AMEND"] {
      expect upload_items(command, [zinc, ors])
        == "OK 2\nclinic a waiting correction 1\ndistrict n delivered\n"
    }

    expect collect("clinic/a") == ["(1/1) CORRECTION:\n5 zinc, 10 ORS"]
    expect collect("district/n") == []
  })
}

test "an amendment may drop some of a clinic's rows" {
  with_broker(a_and_n, _ => {
    deliver_two_items()
    expect upload_items("AMEND", [ors]).starts_with("OK 2\n")
    expect collect("clinic/a") == ["(1/1) CORRECTION:\n10 ORS"]
    expect collect("district/n") == ["(1/1) CORRECTION:\nTotal 10"]
  })
}
