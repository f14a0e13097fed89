// Runs drawn commands on the broker and on a slow model of it, and compares the two after each.
// The model is written from README.md, and shares no rule with the code.
import json
import server/scenarios { power_loss }
import ../characters { retyped }
import ../gateways { Gateway, Unit }
import ../phones { all_fit, without_labels }
import ./broker { ask, office, start_counting, upload, with_broker }

with scenarios

// These are in the report's order. The district has the same name as one of its clinics.
table Party | holder: Str {
  amani     | "clinic/amani"
  north     | "clinic/north"
  district  | "district/north"
}

type Month = jan | feb
type Boxes = Int where 1 <= it <= 2
data Terms { is_french: Bool, is_narrow: Bool, unit: Unit }

// `confirm` sends the number of `owner`'s oldest copy, whoever that is.
type Action =
  | subscribe(Party, Terms)
  | unsubscribe(Party)
  | publish(Month, amani: Boxes, north: Boxes?)
  | amend(Month, amani: Boxes, north: Boxes?, has_french_notice: Bool, is_trial: Bool)
  | withdraw(Month)
  | confirm(Party, owner: Party)
  | crash

type Actions = List<Action> where it.size <= 12

// `text` is as it's written, and without the notice.
data ModelCopy {
  party: Party,
  month: Month,
  number: Int,
  terms: Terms,
  text: Text,
  is_waiting: Bool,
  notice: Text = "",
}

// `copies` includes those that were replaced. `held` has the reasons from the last time that each
// month was published or amended.
data Model {
  terms: Map<Party, Terms> = Map(),
  copies: List<ModelCopy> = [],
  held: Map<Month, Map<Party, Text>> = Map(),
  outdated: Map<(Party, Month), Text> = Map(),
  last_units: Map<Party, Unit> = Map(),  // These outlast an UNSUBSCRIBE, as waiting copies do.
  last_number: Int,
}

const model_wordings = """
  [clinic en]
  You will get boxes: \{boxes}
  [clinic fr]
  Vous recevrez des boîtes d’œufs : \{boxes}
  [district en]
  Your clinics will get boxes: \{boxes}
  [district fr]
  Vos centres recevront des boîtes\u{a0}: \{boxes}
  [correction en]
  NEW…
  [correction fr]
  NOUVEAU ✓

  """

fn model_text(party: Party, terms: Terms, amani: Boxes, north: Boxes?) -> Text? {
  boxes = match party {
    :amani => amani
    :north => try north
    :district => amani + try north
  }

  line = (if party is :district { 5 } else { 1 }) + if terms.is_french { 2 } else { 0 }
  model_wordings.lines()[line].replace("\{boxes}", "{boxes}")
}

fn Model.oldest(self, party: Party) -> ModelCopy? {
  @copies.first_where(made => made.party == party and made.is_waiting)
}

fn Model.copy_for(self, party: Party, month: Month) -> ModelCopy? {
  @copies.last_where(made => made.party == party and made.month == month)
}

fn Model.report(self, month: Month) -> Text {
  held = @held.get(month) else return "ERR unknown there's no bulletin named {month.name}\n"
  "OK 3\n"
    + Party.all
      .map(party => {
        status = @status_of_copy(party, month) else "held {held[party]}"
        "{party.holder.replace("/", " ")} {status}\n"
      })
      .join("")
}

fn Model.status_of_copy(self, party: Party, month: Month) -> Text? {
  if @outdated.get((party, month)) is some(reason) { return "outdated {reason}" }
  status = if (try @copy_for(party, month)).is_waiting { "waiting" } else { "delivered" }
  count = @copies.count(made => made.party == party and made.month == month and made.notice != "")
  if count == 0 { "{status}" } else { "{status} correction {count}" }
}

// Returns the reply that the office should get.
fn Model.publish(edit self, month: Month, amani: Boxes, north: Boxes?) -> Text {
  for party in Party.all {
    made = @copy_for(party, month) else continue
    if not @outdated.has((party, month))
        and model_text(party, made.terms, amani, north) != made.text {
      name = party.holder.replace("/", " ")
      return "ERR changed {name} already has a different copy of {month.name}\n"
    }
  }

  @held[month] = Map.of(Party.all, party => (party, "not_subscribed"))
  for party in Party.all {
    terms = @terms.get(party) else continue
    @last_number += 1
    if @copy_for(party, month) is not none { continue }
    if model_text(party, terms, amani, north) is some(text) {
      @copies.push(ModelCopy { party, month, number: @last_number, terms, text, is_waiting: true })
    } else {
      @held[month][party] = "missing boxes line 3"
    }
  }

  @report(month)
}

fn Model.amend(
  edit self,
  month: Month,
  amani: Boxes,
  north: Boxes?,
  has_french_notice: Bool,
) -> Text {
  if not @held.has(month) { return @report(month) }

  var number = @last_number
  for party in Party.all {
    if @terms.has(party) { number += 1 }
    newest = @copy_for(party, month) else continue
    if model_text(party, newest.terms, amani, north) == newest.text
        and not @outdated.has((party, month)) {
      continue
    }

    for edit made in @copies {
      if made.party == party and made.month == month { made.is_waiting = false }
    }

    // The reason is that of the first step that fails.
    @outdated[(party, month)] = "not_subscribed"
    terms = @terms.get(party) else continue
    @outdated[(party, month)] = "missing boxes line 3"
    text = model_text(party, terms, amani, north) else continue
    @outdated[(party, month)] = "no_notice fr"
    if terms.is_french and not has_french_notice { continue }

    @outdated.swap_remove((party, month))
    notice = if terms.is_french { "NOUVEAU ✓\n" } else { "NEW…\n" }
    @copies.push(ModelCopy { party, month, number, terms, text, is_waiting: true, notice })
  }

  // Those who have never had a copy are treated as by PUBLISH, which uses up the same numbers.
  @publish(month, amani, north)
}

fn model_rows(amani: Boxes, north: Boxes?) -> Text {
  "clinic,district,boxes:number\namani,north,{amani}\nnorth,north,{north.map(n => "{n}") else ""}"
}

fn Terms.gateway(self) -> Gateway {
  Gateway { size: if @is_narrow { 24 } else { 160 }, unit: @unit }
}

// Takes the action on both the broker and the model.
fn Model.apply(edit self, action: Action) {
  match action {
    :subscribe(party, terms) => {
      language = if terms.is_french { "fr" } else { "en" }
      size = terms.gateway().size
      expect ask(party.holder, "SUBSCRIBE {language} {size} {terms.unit.name}\n") == "OK\n"
      @last_units[party] = terms.unit
      @terms[party] = terms
    }
    :unsubscribe(party) => {
      expect ask(party.holder, "UNSUBSCRIBE\n") == "OK\n"
      @terms.swap_remove(party)
    }
    :publish(month, amani, north) => {
      expect upload("PUBLISH {month.name}", model_rows(amani, north), model_wordings)
        == @publish(month, amani, north)
    }
    :amend(month, amani, north, has_french_notice, is_trial) => {
      command = if is_trial { "TRY" } else { "AMEND" }
      wordings = if has_french_notice {
        model_wordings
      } else {
        model_wordings.cut_text("[correction fr]").0
      }

      var amended = copy self
      expect upload("{command} {month.name}", model_rows(amani, north), wordings)
        == amended.amend(month, amani, north, has_french_notice)
      if not is_trial { self = amended }
    }
    :withdraw(month) => {
      expected = if @held.has(month) { "OK\n" } else { @report(month) }
      expect ask(office, "WITHDRAW {month.name}\n") == expected
      @held.swap_remove(month)
      @outdated.retain((key, _) => key.1 != month)
      @copies.retain(made => made.month != month)
    }
    :confirm(party, owner) => {
      number = @oldest(owner)?.number else 0
      reply = ask(party.holder, "ACK {number}\n")
      if party == owner and edit @copies.first_where(made => made.number == number) is some(made) {
        expect reply == "OK\n"
        made.is_waiting = false
      } else {
        expect reply == "ERR unknown copy {number} isn't waiting for you\n"
      }
    }
    :crash => {
      power_loss()
      @last_number = start_counting()
    }
  }
}

fn Model.check_offer(self, party: Party) {
  lines = ask(party.holder, "LISTEN\n").lines()
  oldest = @oldest(party) else {
    expect lines == ["OK"]
    return
  }

  parts = lines[2..].map(line => json.decode<Text>(line))
  expect lines[..2] == ["OK", "COPY {oldest.number} {oldest.month.name} {parts.size}"]
  if @terms.get(party) is some(terms) { expect all_fit(parts, terms.gateway()) }

  written = oldest.notice + oldest.text
  is_plain = @last_units[party] is :plain and not written.contains("✓")
  expect without_labels(parts).join("") == if is_plain { retyped(written) } else { written }
}

fn check_against_model(terms: [Terms], actions: [Action]) {
  with_broker([], base => {
    var model = Model { last_number: base }
    for party in Party.all { model.apply(:subscribe(party, terms[Int(party)])) }
    for action in actions {
      model.apply(action)
      for party in Party.all { model.check_offer(party) }
      expect ask(office, "REPORT jan\nREPORT feb\n") == model.report(:jan) + model.report(:feb)
    }
  })
}

test "the reports, and the copies on offer, agree with a model after every command and crash" (
  terms: [Terms; 3],
  north: Boxes?,
  actions: Actions,
) {
  // Most actions need a copy to act on, and a drawn list may be slow to make one.
  check_against_model(terms, [Action.publish(:jan, 1, north)] + actions)
}

// An amendment of jan, and then perhaps something else. Few drawn lists of actions amend it twice.
data Round { amani: Boxes, north: Boxes?, has_french_notice: Bool, then: Action? }
type Rounds = List<Round> where it.size <= 5

test "they agree with the model when one bulletin is amended again and again" (
  terms: [Terms; 3],
  north: Boxes?,
  rounds: Rounds,
) {
  var actions: List<Action> = [:publish(:jan, 1, north)]
  for round in rounds {
    actions.push(:amend(:jan, round.amani, round.north, round.has_french_notice, false))
    if round.then is some(action) { actions.push(action) }
  }

  check_against_model(terms, actions)
}
