// Scenes of how a copy is divided into parts for its gateway.
import tasks
import server/scenarios
import ../characters { retyped }
import ../gateways { Gateway, Unit }
import ../phones { all_fit, without_labels }
import ./broker {
  collect, example_table, log_in, office, send, Subscriber, upload, upload_request, with_broker,
}
import ./samples { example_report, example_subscribers, items_table, ors, upload_boxes }

with scenarios

// ## Changing gateways

test "a waiting copy is divided again for a new gateway, or else the change is refused" {
  with_broker(example_subscribers, base => {
    expect upload("PUBLISH jan", example_table.replace("Amani", "Amanï")) == example_report
    expect send("clinic/amani", "SUBSCRIBE en 20 sms\nSTATUS\n")
      == "ERR size copy {base + 1} is waiting, and can't be divided to that size\nOK en 160 sms\n"
    expect send("clinic/amani", "UNSUBSCRIBE\nSUBSCRIBE fr 50 bytes\nLISTEN\n").lines()[3..] == [
      "COPY {base + 1} jan 2",
      `"(1/2) Amanï Clinic: on 14/01/2027 you will get "`,
      `"(2/2) 1,200 boxes of ORS and 1 box of zinc."`,
    ]
  })
}

test "a copy fits a gateway that changes while the bulletin is published" {
  with_broker(example_subscribers, base => {
    log_in(office)
    simulate(only: [], () => {
      (subscribed, report) = tasks.all(
        () => send("clinic/amani", "SUBSCRIBE en 50 bytes\n"),
        () => send(office, upload_request("PUBLISH jan")),
      )
      expect subscribed == "OK\n" and report == example_report
    })

    expect send("clinic/amani", "LISTEN\n").starts_with("OK\nCOPY {base + 1} jan 2\n")
  })
}

// ## No-break spaces

// Publishes a French wording, and returns the parts that clinic a gets.
fn parts_of_wording(terms: Str, wording: Str) -> List<Text> {
  var parts = List<Text>()
  with_broker([Subscriber("clinic/a", terms)], _ => {
    _ = upload_boxes("PUBLISH", "a=10", "[clinic fr]\n{wording}\n")
    parts = collect("clinic/a")
  })

  parts
}

test "a plain part ends at an ordinary space, and not inside a dose such as 500 mg" {
  expect parts_of_wording("fr 31 plain", "Prendre une dose de 500\u{a0}mg par jour")
    == ["(1/2) Prendre une dose de ", "(2/2) 500 mg par jour"]
}

test "a figure isn't parted from its percent sign, even where there's no space to end at" {
  expect parts_of_wording("fr 20 bytes", "aaaaaaaaaa12\u{a0}%aaaa")
    == ["(1/2) aaaaaaaaaa", "(2/2) 12\u{a0}%aaaa"]
}

const february = List.filled_by(14, at => (at + 1).zero_pad(2))

// Publishes a list of 14 dates, and returns the copy's text as it's written.
fn publish_dates(between: Str) -> Text {
  rows = "clinic,district,due:date\n" + february.map(date => "a,n,2027-02-{date}\n").join("")
  wordings = "[clinic fr]\nLivraisons : \{each due}\{due}\{between}{between}\{end}\n"
  expect upload("PUBLISH jan", rows, wordings).contains("\nclinic a waiting\n")
  "Livraisons : " + february.map(date => "{date}/02/2027").join(between)
}

fn check_dates(parts: [Text], written: Str, unit: Unit) {
  expect all_fit(parts, Gateway { size: 160, unit })
  expect without_labels(parts).join("") == if unit is :plain { retyped(written) } else { written }
  expect february.all(date => parts.any(part => part.contains("{date}/02/2027")))
}

test "a list of dates is sent, with no-break spaces in what stands between them" {
  unit = each(Unit.all)
  between = each(",\u{a0}", "\u{a0}–\u{a0}", "\u{a0}/\u{a0}", "\u{202f};\u{a0}")
  with_broker([Subscriber("clinic/a", "fr 160 {unit.name}")], _ => {
    written = publish_dates(between)
    check_dates(collect("clinic/a"), written, unit)
  })
}

test "such a list can become plain while it waits, under the same number" {
  with_broker([Subscriber("clinic/a", "fr 160 sms")], _ => {
    written = publish_dates("\u{a0}–\u{a0}")
    number = send("clinic/a", "LISTEN\n").words().get(2)?.to_int() else panic("there's no copy")
    expect send("clinic/a", "SUBSCRIBE fr 160 plain\n") == "OK\n"
    expect send("clinic/a", "LISTEN\n").starts_with("OK\nCOPY {number} jan ")
    check_dates(collect("clinic/a"), written, :plain)
  })
}

// ## Limits that README.md gives

// Publishes a wording as a bulletin of its own, and returns the report's line for clinic a.
fn status_of_wording(name: Str, wording: Str) -> Text {
  "{upload("PUBLISH {name}", items_table([ors]), "[clinic en]\n{wording}\n").lines()[1]}"
}

test "prices with only no-break spaces between them count as one number" {
  prices = "$12 $13 $14 $15"
  with_broker([Subscriber("clinic/a", "en 20 bytes"), Subscriber("district/n")], _ => {
    expect status_of_wording("jan", prices) == "clinic a waiting"
    expect status_of_wording("feb", prices.replace(" ", "\u{a0}")) == "clinic a held indivisible"
    expect collect("clinic/a") == ["(1/2) $12 $13 $14 ", "(2/2) $15"]
  })
}

test "a wording's last line feed counts toward its copy's 64 KiB" {
  with_broker([Subscriber("clinic/a", "en 65536 bytes"), Subscriber("district/n")], _ => {
    expect status_of_wording("jan", "x".repeat(65_535)) == "clinic a waiting"
    expect status_of_wording("feb", "x".repeat(65_536)) == "clinic a held too_long"
    expect collect("clinic/a") == ["(1/2) " + "x".repeat(65_530), "(2/2) xxxxx"]
  })
}
