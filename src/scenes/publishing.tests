// Scenes of PUBLISH, REPORT and WITHDRAW.
import tasks
import server/scenarios { write_bytes }
import ./broker {
  ask, collect, example_table, log_in, office, receive, reconnect, send, Subscriber, upload,
  upload_request, with_broker,
}
import ./samples {
  a_and_n, amani_part, example_report, example_subscribers, items_table, items_template, ors,
  upload_items,
}

with scenarios

// ## Publishing

test "the sender learns which copies were held, and can ask again" {
  with_broker(example_subscribers, _ => {
    expect upload("PUBLISH jan") == example_report
    expect ask(office, "REPORT JAN\n") == example_report
    expect ask(office, "REPORT feb\n") == "ERR unknown there's no bulletin named feb\n"
  })
}

test "the report covers everyone who subscribes or is in the table" {
  with_broker(
    [
      Subscriber("clinic/amani", "sw 160 sms"),
      Subscriber("clinic/bellevue", "fr 20 sms"),
      Subscriber("clinic/north"),
    ],
    _ => {
      expect upload("PUBLISH jan", example_table.replace("Centre", "Hôpital")).lines() == [
        "OK 5",
        "clinic amani held no_wording sw",
        "clinic bellevue held indivisible",
        "clinic kisima held not_subscribed",
        "clinic north held no_rows",
        "district north held not_subscribed",
      ]
    },
  )
}

test "a bulletin with a mistake makes no copies, and the office can try again" {
  with_broker(example_subscribers, _ => {
    log_in(office)
    expect send(office, upload_request("PUBLISH jan", template: "[clinic en]\n\{boxs}\n"))
      == "ERR template line 2: the table has no column named boxs\n"
    expect send(office, upload_request("PUBLISH jan", "")).starts_with("ERR table line 1: ")
    expect send(office, "REPORT jan\n").starts_with("ERR unknown")
    expect send(office, upload_request("PUBLISH jan")) == example_report
  })
}

test "an upload that's cut short or too large publishes nothing" {
  with_broker(example_subscribers, _ => {
    log_in(office)
    request = upload_request("PUBLISH jan")
    expect send(office, request[..request.size - 1]) == ""
    reconnect(office)
    expect send(office, "REPORT jan\n").starts_with("ERR unknown")

    reply = write_bytes(office, "PUBLISH jan 8388609 1\n", 1s)
    expect reply.bytes().starts_with("ERR command") and reply.is_closed()
  })
}

test "only an office has an office's commands" {
  request = each(
    upload_request("PUBLISH jan"),
    "AMEND jan 0 0\n",
    "TRY jan 0 0\n",
    "REPORT jan\n",
    "WITHDRAW jan\n",
    "BULLETINS\n",
  )
  with_broker([], _ => {
    log_in("district/north")
    reply = write_bytes("district/north", request, 1s)
    expect reply.bytes().starts_with("ERR command") and reply.is_closed()
  })
}

test "any office can see, amend and withdraw another's bulletin" {
  with_broker(a_and_n, _ => {
    other = "office/region"
    _ = upload_items("PUBLISH", [ors])
    expect ask(other, "BULLETINS\n") == "OK 1\njan\n"
    amendment = upload_request("AMEND jan", items_table(["a,n,ORS,12"]), items_template)
    expect ask(other, amendment).starts_with("OK 2\n")
    expect ask(office, "REPORT jan\n").contains("\nclinic a waiting correction 1\n")

    expect ask(other, "WITHDRAW jan\n") == "OK\n"
    expect ask(office, "REPORT jan\n").starts_with("ERR unknown ")
    expect collect("clinic/a") == []
  })
}

// ## Publishing again

test "a held copy goes out once its value is filled in" {
  with_broker(example_subscribers, _ => {
    expect upload("PUBLISH jan") == example_report
    expect upload("PUBLISH jan", example_table.replace("300,", "301,2027-01-21"))
      == "ERR changed district north already has a different copy of jan\n"
    expect ask(office, "REPORT jan\n") == example_report

    mended = example_table.replace("300,", "300,2027-01-21")
    expect upload("PUBLISH jan", mended).contains("clinic kisima waiting\n")
    expect collect("clinic/kisima").size == 1 and collect("clinic/amani").size == 1
  })
}

test "a copy that's held for its language goes out once there's a wording with just that name" {
  with_broker([Subscriber("clinic/a", "en-ke 160 sms"), Subscriber("district/n")], _ => {
    expect upload_items("PUBLISH", [ors]).contains("\nclinic a held no_wording en-ke\n")
    _ = upload_items("PUBLISH", [ors], items_template + "[clinic en-ke like en]\nJambo: \{boxes}\n")
    expect collect("clinic/a") == ["(1/1) Jambo: 10"]
  })
}

test "when two offices publish different figures under one name at once, only one's go out" {
  with_broker(example_subscribers, _ => {
    log_in(office)
    log_in(office, connection: "second")
    (first, second) = simulate(
      only: [],
      () => tasks.all(
        () => send(office, upload_request("PUBLISH jan")),
        () => send("second", upload_request("PUBLISH jan", example_table.replace("1200", "1300"))),
      ),
    )
    expect [first, second].sorted()
      == ["ERR changed clinic amani already has a different copy of jan\n", example_report]
    expect send("district/north", "LISTEN\n")
      .contains(if first == example_report { "4,000" } else { "4,100" })
    expect collect("clinic/amani").size == 1
  })
}

// This runs many times, with a crash, a power loss, a full disk or a failed sync at each write.
test "whatever fails, a bulletin is published whole or not at all, and a retry repeats nothing" {
  with_broker(example_subscribers, _ => {
    log_in(office)
    reply = simulate(() => send(office, upload_request("PUBLISH jan")))

    reconnect(office)
    report = send(office, "REPORT jan\n")
    expect report == example_report
      or (report.starts_with("ERR unknown") and reply != example_report)
    expect upload("PUBLISH jan") == example_report
    expect collect("clinic/amani").size == 1 and collect("district/north").size == 1
  })
}

// ## Withdrawing

test "a withdrawn bulletin's waiting copies are dropped, and other bulletins' aren't" {
  with_broker(example_subscribers, base => {
    for name in ["jan", "jan-2"] { expect upload("PUBLISH {name}") == example_report }
    expect send("clinic/amani", "LISTEN\n").starts_with("OK\nCOPY {base + 1} jan 1\n")
    expect ask(office, "BULLETINS\n") == "OK 2\njan\njan-2\n"

    expect ask(office, "WITHDRAW jan\nBULLETINS\n") == "OK\nOK 1\njan-2\n"
    expect ask(office, "WITHDRAW jan\n") == "ERR unknown there's no bulletin named jan\n"
    expect ask(office, "REPORT jan-2\n") == example_report
    expect receive("clinic/amani") == "COPY {base + 5} jan-2 1\n{amani_part}\n"
    expect collect("district/north").size == 1
  })
}

test "a late ACK of a withdrawn copy doesn't take the one that replaced it" {
  with_broker(example_subscribers, base => {
    log_in(office)
    expect upload("PUBLISH jan") == example_report
    (confirmed, replaced) = simulate(
      only: [],
      () => tasks.all(
        () => send("clinic/amani", "ACK {base + 1}\n"),
        () => send(office, "WITHDRAW jan\n") + send(office, upload_request("PUBLISH jan")),
      ),
    )
    expect confirmed == "OK\n" or confirmed == "ERR unknown copy {base + 1} isn't waiting for you\n"
    expect replaced == "OK\n" + example_report
    expect send("clinic/amani", "ACK {base + 1}\nLISTEN\n")
      == "ERR unknown copy {base + 1} isn't waiting for you\nOK\nCOPY {base + 5} jan 1\n{amani_part}\n"
  })
}
