// Refuses a table that leaves out one of its bulletin's clinics. Such a table is probably just the
// rows that changed, and every district's sum would be short.
import ./bulletins { Bulletin }
import ./names { Name, Recipient }
import ./refusals { Refusal, refusal }
import ./state { Published, State }

// What's saved of an accepted table, for checking the next.
pub fn summary_of(bulletin: Bulletin) -> Published {
  Published { row_count: bulletin.row_count, clinics: bulletin.clinics() }
}

// Whether this table is the one that the next will be compared with.
pub spec fn is_last_table(state: State, name: Name, bulletin: Bulletin) -> Bool {
  state.bulletins.row(name) is some(last)
    and last.row_count == bulletin.row_count
    and every clinic: Name {
      last.clinics.has(clinic) == bulletin.has_rows_for(Recipient { level: :clinic, name: clinic })
    }
}

// **Whole tables.** The table has every clinic that has had a copy. If it has fewer rows than the
// last one, it has all of that one's clinics too.
pub spec fn includes_earlier_clinics(state: State, name: Name, bulletin: Bulletin) -> Bool {
  (every clinic: Recipient {
    if clinic.level is :clinic
        and state.outcomes.row((name, clinic.key()))?.corrections() is not none {
      bulletin.has_rows_for(clinic)
    }
  })
    and if state.bulletins.row(name) is some(last) and bulletin.row_count < last.row_count {
      every clinic in last.clinics {
        bulletin.has_rows_for(Recipient { level: :clinic, name: clinic })
      }
    }
}

pub fn check_no_clinic_is_left_out(state: State, name: Name, bulletin: Bulletin) fails Refusal {
  claim if succeeds { includes_earlier_clinics(state, name, bulletin) }

  earlier = state.outcomes.all().under(name).to_list()
  for ((_, key), outcome) in earlier {
    recipient = key.recipient()
    if recipient.level is :clinic and outcome is not :held(_) and not bulletin.includes(recipient) {
      fail refusal(
        :changed,
        "clinic {key.name} has had a copy of {name}, so the table has to include it",
      )
    }
  }

  // A table that's no shorter may just have mended a misspelled name.
  last = state.bulletins.get(name) else return
  if bulletin.row_count >= last.row_count { return }
  for clinic in last.clinics {
    if not bulletin.includes(Recipient { level: :clinic, name: clinic }) {
      fail refusal(
        :changed,
        "clinic {clinic} was in the last table of {name}, so a table with fewer rows has to include it",
      )
    }
  }
}
