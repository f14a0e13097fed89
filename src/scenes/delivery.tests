// Scenes of LISTEN and ACK.
import tasks
import server/scenarios { checkpoint, power_loss, send_sigterm, start, wait }
import ./broker {
  ask, log_in, office, receive, reconnect, send, Subscriber, upload, upload_request, with_broker,
}
import ./samples { amani_part, example_report, example_subscribers }

with scenarios

test "each subscriber gets its own wording, and a held copy isn't sent" {
  with_broker(example_subscribers, base => {
    expect send("clinic/amani", "LISTEN\n") == "OK\n"
    expect upload("PUBLISH jan") == example_report

    expect receive("clinic/amani") == "COPY {base + 1} jan 1\n{amani_part}\n"
    expect send("clinic/bellevue", "LISTEN\n").lines() == [
      "OK",
      "COPY {base + 2} jan 2",
      `"(1/2) Centre Bellevue : le 20/01/2027, vous recevrez 2 500 cartons "`,
      `"(2/2) (SRO) et 40 cartons (amoxicilline)."`,
    ]
    expect send("district/north", "LISTEN\n").lines() == [
      "OK",
      "COPY {base + 4} jan 1",
      `"(1/1) Boxes for 3 clinics in north:\nORS: 4,000\nzinc: 1\namoxicillin: 40"`,
    ]
    expect send("clinic/kisima", "LISTEN\n") == "OK\n"
  })
}

test "copies come one at a time, in order, and again until they're confirmed" {
  with_broker([Subscriber("clinic/amani")], base => {
    for name in ["jan", "feb"] { _ = upload("PUBLISH {name}") }
    expect send("clinic/amani", "LISTEN\n") == "OK\nCOPY {base + 1} jan 1\n{amani_part}\n"

    power_loss()
    start([])
    reconnect("clinic/amani")
    expect send("clinic/amani", "LISTEN\n") == "OK\nCOPY {base + 1} jan 1\n{amani_part}\n"
    expect send("clinic/amani", "ACK {base + 1}\n") == "OK\nCOPY {base + 2} feb 1\n{amani_part}\n"
    expect send("clinic/amani", "ACK {base + 1}\n")
      == "ERR unknown copy {base + 1} isn't waiting for you\n"

    expect ask(office, "REPORT jan\n").contains("clinic amani delivered\n")
    expect ask(office, "REPORT feb\n").contains("clinic amani waiting\n")
  })
}

test "nobody can take or confirm another's copy, even with the same name" {
  with_broker(example_subscribers, base => {
    expect upload("PUBLISH jan") == example_report
    log_in("clinic/north")
    expect send("clinic/north", "LISTEN\nACK {base + 4}\n")
      == "OK\nERR unknown copy {base + 4} isn't waiting for you\n"
    expect ask(office, "REPORT jan\n") == example_report
  })
}

test "a listener may be silent for days, and doesn't hold up a shutdown" {
  with_broker([Subscriber("clinic/amani")], base => {
    expect send("clinic/amani", "LISTEN\n") == "OK\n"
    wait(72h, jumps: 5)
    _ = upload("PUBLISH jan")
    expect receive("clinic/amani") == "COPY {base + 1} jan 1\n{amani_part}\n"

    since = checkpoint()
    send_sigterm()
    expect since.exit_codes() == [0]
    expect checkpoint().at - since.at < 1000
  })
}

test "a clinic that starts to listen as a bulletin is published gets it once" {
  with_broker([Subscriber("clinic/amani")], base => {
    log_in(office)
    (heard, _) = simulate(
      only: [],
      () => tasks.all(
        () => send("clinic/amani", "LISTEN\n"),
        () => send(office, upload_request("PUBLISH jan")),
      ),
    )
    expect heard + receive("clinic/amani") == "OK\nCOPY {base + 1} jan 1\n{amani_part}\n"
  })
}

test "whatever fails, a copy waits unless its ACK was saved, and an OK means that it was" {
  with_broker(example_subscribers, base => {
    log_in(office)
    expect upload("PUBLISH jan") == example_report
    reply = simulate(() => send("clinic/amani", "ACK {base + 1}\n"))

    // An ACK whose connection was reset may still be on its way to a slow disk, and could land
    // between the two questions below.
    wait(10s)
    reconnect(office)
    reconnect("clinic/amani")
    (report, heard) = (send(office, "REPORT jan\n"), send("clinic/amani", "LISTEN\n"))
    if heard == "OK\n" {
      expect report == example_report.replace("amani waiting", "amani delivered")
    } else {
      expect heard == "OK\nCOPY {base + 1} jan 1\n{amani_part}\n"
      expect report == example_report and reply != "OK\n"
    }
  })
}

test "a copy that's confirmed twice as it's published again is taken once, and isn't remade" {
  with_broker(example_subscribers, base => {
    log_in(office)
    expect upload("PUBLISH jan") == example_report
    log_in("clinic/amani", connection: "second")
    delivered = example_report.replace("amani waiting", "amani delivered")
    (first, second, report) = simulate(
      only: [],
      () => tasks.all(
        () => send("clinic/amani", "ACK {base + 1}\n"),
        () => send("second", "ACK {base + 1}\n"),
        () => send(office, upload_request("PUBLISH jan")),
      ),
    )
    expect [first, second].sorted()
      == ["ERR unknown copy {base + 1} isn't waiting for you\n", "OK\n"]
    expect report == example_report or report == delivered
    expect send(office, "REPORT jan\n") == delivered
    expect send("clinic/amani", "LISTEN\n") == "OK\n"
  })
}
