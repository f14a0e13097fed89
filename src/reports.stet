// Tells the office what became of each of a bulletin's copies.
import ./names { Name, RecipientKey }
import ./refusals { Refusal }
import ./state { Outcome, State }

// What the report says of a recipient. A copy that isn't waiting was confirmed, since nothing else
// takes one away and leaves its outcome.
spec fn is_line_for(line: Str, state: State, recipient: RecipientKey, outcome: Outcome) -> Bool {
  match outcome {
    :held(reason) => line == "{recipient.level} {recipient.name} held {reason.words()}"
    :outdated(_, reason) => line == "{recipient.level} {recipient.name} outdated {reason.words()}"
    :made(made) => match (state.waiting.row((recipient, made.number)), made.corrections) {
      (none, 0) => line == "{recipient.level} {recipient.name} delivered"
      (some(_), 0) => line == "{recipient.level} {recipient.name} waiting"
      (none, count) => line == "{recipient.level} {recipient.name} delivered correction {count}"
      (some(_), count) => line == "{recipient.level} {recipient.name} waiting correction {count}"
    }
  }
}

// Returns a line for each recipient, with clinics before districts and each in order of name.
pub fn report(state: State, name: Name) -> List<Text> fails Refusal {
  // Each of the bulletin's outcomes has its line, and there are no other lines.
  claim succeeds == (state.bulletins.row(name) is not none)
  claim if succeeds {
    every recipient: RecipientKey {
      if state.outcomes.row((name, recipient)) is some(outcome) {
        any line in result { is_line_for(line, state, recipient, outcome) }
      }
    }
  }

  claim if succeeds { result.size == state.outcomes.count_under(name) }

  state.check_published(name)
  state.outcomes.all()
    .under(name)
    .to_list()
    .map(((key, outcome)) => line_for(state, key.1, outcome))
}

fn line_for(state: State, recipient: RecipientKey, outcome: Outcome) -> Text {
  claim is_line_for(result, state, recipient, outcome)

  status = match outcome {
    :made(made) => {
      delivery = if state.waiting.has((recipient, made.number)) { "waiting" } else { "delivered" }
      if made.corrections == 0 { "{delivery}" } else { "{delivery} correction {made.corrections}" }
    }
    :held(reason) => "held {reason.words()}"
    :outdated(_, reason) => "outdated {reason.words()}"
  }

  "{recipient.level} {recipient.name} {status}"
}
