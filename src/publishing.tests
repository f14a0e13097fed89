import ./gateways { Gateway }
import ./names { Level }
import ./reports
import ./state { Published }

const wordings =
  "[clinic en]\n\{boxes} boxes\n[clinic fr]\n\{boxes} cartons\n[district en]\n\{boxes} in all\n"

const clinic_a = Recipient { level: :clinic, name: "a" }
const clinic_b = Recipient { level: :clinic, name: "b" }
const district = Recipient { level: :district, name: "n" }

fn State.join(edit self, recipient: Recipient, language: Name = "en") {
  @subscribe(Subscription { recipient, language, gateway: Gateway { size: 160, unit: :sms } })
}

fn state_with_everyone() -> State {
  var state = State.new()
  for recipient in [clinic_a, clinic_b, district] { state.join(recipient) }
  state
}

// As in the store, a refusal leaves the State as it was.
fn State.publish_rows(
  edit self,
  rows: Str,
  name: Name = "jan",
  started: Moment = Moment.epoch(),
) -> List<Text> {
  var draft = copy self
  bulletin = bulletins.parse("clinic,district,boxes:number\n{rows}", wordings)
  publish(edit draft, name, bulletin, started)
  self = draft
  reports.report(self, name)
}

// Confirms all of a recipient's copies, and returns their texts.
fn State.collect(edit self, recipient: Recipient) -> List<Text> {
  var texts = List<Text>()
  while @oldest_waiting(recipient) is some((number, waiting)) {
    texts.push(waiting.bodies.join(""))
    @confirm_copy(recipient, number)
  }

  texts
}

test "a mended table releases the held copies, and repeats none" {
  var state = state_with_everyone()
  expect state.publish_rows("a,n,5\nb,n,") == [
    "clinic a waiting",
    "clinic b held missing boxes line 3",
    "district n held missing boxes line 3",
  ]
  expect state.collect(clinic_a) == ["5 boxes"]

  state.join(clinic_a, "fr")
  expect state.publish_rows("a,n,5\nb,n,2")
    == ["clinic a delivered", "clinic b waiting", "district n waiting"]
  expect state.collect(clinic_a) == [] and state.collect(district) == ["7 in all"]
}

test "publishing again can't contradict a copy that was made" {
  var state = state_with_everyone()
  _ = state.publish_rows("a,n,5\nb,n,2")
  (rows, victim) = each(
    ("a,n,6\nb,n,1", "clinic a"),
    ("a,n,\nb,n,2", "clinic a"),
    ("a,n,5\nb,n,3", "clinic b"),
    ("a,n,5\nb,n,2\nc,n,1", "district n"),
  )
  expect state.publish_rows(rows) fails refusal(
    :changed,
    "{victim} already has a different copy of jan",
  )
  expect state.publish_rows(each("a,n,5", "a,n,6")) fails refusal(
    :changed,
    "clinic b has had a copy of jan, so the table has to include it",
  )
}

test "a misspelled clinic leaves the report once it's mended" {
  var state = state_with_everyone()
  expect state.publish_rows("aa,n,5").has("clinic aa held not_subscribed")
  expect state.publish_rows("a,n,5")
    == ["clinic a waiting", "clinic b held no_rows", "district n waiting"]
}

test "a subscriber that's 100 copies behind is reported, and can catch up" {
  var state = state_with_everyone()
  for week in 0..100 {
    expect state.publish_rows("a,n,5", "week-{week}")[0] == "clinic a waiting"
  }

  expect state.publish_rows("a,n,5")[0] == "clinic a held backlog"
  expect state.collect(clinic_a).size == 100
  expect state.publish_rows("a,n,5")[0] == "clinic a waiting"
}

test "a clock that's centuries out never gives a number that isn't positive and below 2^53" {
  var state = state_with_everyone()
  _ = state.publish_rows("a,n,5", "jan", Moment.from_seconds(-10_000_000_000))
  expect state.oldest_waiting(clinic_a)?.0 == 1

  // Each of the three subscribers needs a number.
  latest = Moment.epoch() + 1us * ((1 << 53) - 4)
  expect state.publish_rows("a,n,5", "feb", latest + each(1us, 24h)) fails refusal(
    :full,
    "there are no copy numbers left, so check the broker's clock",
  )

  _ = state.publish_rows("a,n,5", "feb", latest)
  state.withdraw("jan")
  expect state.oldest_waiting(district)?.0 == (1 << 53) - 1
}

type Boxes = Int where 0 <= it <= 2
type Who = Int where 0 <= it <= 2
type Step = publish(Boxes?, Boxes?) | join(Who) | leave(Who) | collect(Who)

test "however it's mended, nobody gets two copies and the district's is the clinics' sum" (
  steps: List<Step>,
) {
  everyone = [clinic_a, clinic_b, district]
  var state = State.new(), received = List.filled(3, List<Text>())
  for step in steps {
    match step {
      :publish(a, b) => {
        _ = state.publish_rows(
          "a,n,{a.map(n => "{n}") else ""}\nb,n,{b.map(n => "{n}") else ""}"
        ) catch e {
          expect e.code is :changed
        }
      }
      :join(who) => state.join(everyone[who])
      :leave(who) => state.unsubscribe(everyone[who])
      :collect(who) => received[who].append(state.collect(everyone[who]))
    }
  }

  for who in 0..3 { received[who].append(state.collect(everyone[who])) }
  expect received.all(texts => texts.size <= 1)
  numbers = received.flat_map(texts => texts.filter_map(text => text.cut(' ').0.to_int()))
  if numbers is [a, b, sum] { expect a + b == sum }
}

test "withdrawing a bulletin makes room for another" {
  var state = State.new()
  for number in 0..10_000 { state.set_last_table("b{number}", Published {}) }
  expect state.publish_rows("a,n,5") fails Refusal { code: :full, .. }
  expect state.publish_rows("a,n,5", "b7").size == 2
  state.withdraw("b7")
  expect state.publish_rows("a,n,5").size == 2
}

// ## Amending

fn State.amend_rows(
  edit self,
  rows: Str,
  notice: Str = "NEW:",
  template_text: Str = wordings,
  language: Str = "en",
) -> List<Text> {
  var draft = copy self
  bulletin = bulletins.parse(
    "clinic,district,boxes:number\n{rows}",
    "{template_text}[correction {language}]\n{notice}\n",
  )
  amend(edit draft, "jan", bulletin, Moment.epoch())
  self = draft
  reports.report(self, "jan")
}

test "a table that's as long may leave out a district or a held clinic, but not an outdated one" {
  var state = state_with_everyone()
  _ = state.publish_rows("a,n,5\nc,n,1")
  expect state.amend_rows("a,s,\na,s,1") == [
    "clinic a outdated missing boxes line 2",
    "clinic b held no_rows",
    "district n outdated no_rows",
    "district s held not_subscribed",
  ]
  expect state.collect(district) == []
  expect state.amend_rows("b,n,2") fails refusal(
    :changed,
    "clinic a has had a copy of jan, so the table has to include it",
  )
}

test "a wording that's gone, or that comes to nothing, leaves its readers outdated" {
  var state = state_with_everyone()
  _ = state.publish_rows("a,n,5")
  expect state.amend_rows("a,n,5", template_text: "[clinic en]\n\{if boxes > 5}x\{end}\n")
    == ["clinic a outdated empty", "clinic b held no_rows", "district n outdated no_wording en"]
}

test "a replaced copy leaves room in the backlog for its correction, but a delivered one doesn't" {
  var state = state_with_everyone()
  _ = state.publish_rows("a,n,5")
  _ = state.collect(district)
  for week in 0..100 { _ = state.publish_rows("a,n,5", "week-{week}") }
  expect state.amend_rows("a,n,6")
    == ["clinic a waiting correction 1", "clinic b held no_rows", "district n outdated backlog"]
  expect state.collect(clinic_a) == List<Text>.filled(99, "5 boxes") + ["NEW:\n6 boxes"]

  expect state.collect(district).size == 100
  expect state.amend_rows("a,n,6")[2] == "district n waiting correction 1"
}

test "a notice counts toward a copy's size, and toward its choice of alphabet" {
  var state = state_with_everyone()
  _ = state.publish_rows("a,n,5")
  longest = "x".repeat((64 << 10) - "\n6 boxes".size)
  expect state.amend_rows("a,n,6", longest + "x")[0] == "clinic a outdated too_long"
  expect state.amend_rows("a,n,6", longest)[0] == "clinic a waiting correction 1"

  // With a character that isn't GSM's, a part has room for 64 beside its label.
  expect state.amend_rows("a,n,7", "ï " + "1".repeat(65))[0] == "clinic a outdated indivisible"
  expect state.amend_rows("a,n,7", "i " + "1".repeat(65))[0] == "clinic a waiting correction 2"
}

test "notices count toward a bulletin's text, even those of earlier amendments" {
  var state = State.new()
  for at in 0..257 { state.join(Recipient { level: :clinic, name: "c{at}" }) }
  _ = state.publish_rows(List.filled_by(257, at => "c{at},n,5").join("\n"))

  // Each correction has 64 KiB, so there's room for 255 beside the two first copies that are left.
  notice = "x".repeat((64 << 10) - "\n6 boxes".size)
  for (changed, fits) in [(256, false), (255, true), (256, false), (255, true)] {
    rows = List.filled_by(257, at => "c{at},n,{if at < changed { 6 } else { 5 }}").join("\n")
    if fits {
      expect state.amend_rows(rows, notice).count(line => line.ends_with("correction 1")) == 255
    } else {
      expect state.amend_rows(rows, notice) fails Refusal { code: :full, .. }
    }
  }
}

// ## Leaving clinics out

type Clinic = a | b | c
data Delivery { clinic: Clinic, boxes: Boxes? }
type Deliveries = List<Delivery> where it.size <= 3

// A table has `first` and then `rest`. Only those in `subscribers` subscribe when it's sent.
data Upload {
  is_amendment: Bool,
  first: Delivery,
  rest: Deliveries,
  subscribers: [Bool; 3],
  has_notice: Bool,
}

fn Clinic.recipient(self) -> Recipient { Recipient { level: :clinic, name: Name(@name) } }

// Returns the refusal's explanation, if there is one.
fn State.send_upload(edit self, upload: Upload, is_first: Bool) -> Text? {
  rows = ([upload.first] + upload.rest)
    .map(row => "{row.clinic.name},n,{row.boxes.map(n => "{n}") else ""}")
    .join("\n")
  _ = (if upload.is_amendment and not is_first {
    @amend_rows(rows, language: if upload.has_notice { "en" } else { "fr" })
  } else {
    @publish_rows(rows)
  }) catch e {
    expect e.code is :changed
    return e.detail
  }

  none
}

// The model remembers the tables and who was sent something, and never looks at the report.
test "a table is refused for a missing clinic just if that had a copy, or the table has shrunk" (
  uploads: List<Upload>,
) {
  var state = State.new(), last = List<Clinic>(), had_copy = Set<Clinic>()
  for upload in uploads {
    for clinic in Clinic.all {
      recipient = clinic.recipient()
      if upload.subscribers[Int(clinic)] {
        state.join(recipient)
      } else {
        state.unsubscribe(recipient)
      }
    }

    rows = ([upload.first] + upload.rest).map(row => row.clinic)
    missed = Clinic.all.filter(clinic => {
      not rows.has(clinic)
        and (had_copy.has(clinic) or (last.has(clinic) and rows.size < last.size))
    })

    explanation = state.send_upload(upload, last.is_empty()) else {
      expect missed == []
      last = rows
      had_copy.extend(Clinic.all.filter(clinic => state.collect(clinic.recipient()) != []))
      continue
    }

    if missed.is_empty() {
      expect not upload.is_amendment and explanation.ends_with("has a different copy of jan")
    } else {
      expect missed.any(clinic => explanation.starts_with("clinic {clinic.name} "))
    }
  }
}
