// What the neighbors' answers add up to.
import time { Date }

// A trial lasts to the end of its date.
pub type Choice = agree | refuse | trial(Date)

// `ends` is the permission's last day, or none if it has no end.
pub type Verdict = waiting | refused | agreed(ends: Date?)

// Whether this lets a permission be issued today. An apartment that hasn't answered has no choice.
fn consents(choice: Choice?, today: Date) -> Bool {
  match choice {
    some(:agree) => true
    some(:trial(until)) => today <= until
    some(:refuse) | none => false
  }
}

// Whether an apartment has yet to answer, or has to again because its trial date has passed.
pub fn is_awaited(choice: Choice?, today: Date) -> Bool {
  choice is not some(:refuse) and not consents(choice, today)
}

// `choices` has an item for each occupied apartment in the affected directions.
pub fn verdict(choices: [Choice?], today: Date) -> Verdict {
  claim (result is :refused) == any choice in choices { choice == some(:refuse) }
  claim (result is :agreed(_)) == every choice in choices {
    choice == some(:agree) or (choice is some(:trial(until)) and until >= today)
  }

  // Nobody puts up with it for longer than they allowed, and nobody gets less than all allowed.
  claim if result is :agreed(ends) {
    every choice in choices {
      if choice is some(:trial(until)) { ends is some(last_day) and last_day <= until }
    }
  }

  claim if result is :agreed(some(last_day)) {
    last_day >= today and any choice in choices { choice == some(:trial(last_day)) }
  }

  if choices.any(choice => choice == some(:refuse)) { return :refused }
  if not choices.all(choice => consents(choice, today)) { return :waiting }
  :agreed(choices.filter_map(trial_date).min())
}

fn trial_date(choice: Choice?) -> Date? {
  if choice is some(:trial(until)) { until } else { none }
}
