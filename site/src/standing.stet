// Says in a sentence or two where a request stands.
import locale
import time { Date }
import ../../src/decisions { Basis }
import ../../src/requests { Detail }
import ./diagram
import ./words

pub fn explanation(detail: Detail) -> Text {
  match detail.summary.status {
    :open(:waiting) =>
      "{progress(detail)} Still to answer: {locale.list(diagram.awaited(detail.diagram))}."
    :open(:refused) =>
      "{refusers(detail)} refused, so no permission can be issued unless that changes."
    :open(:agreed(ends)) => "{agreement(detail.basis)} {duration(ends)}"
    :permitted(none) => "This permission has no end date."
    :permitted(some(last_day)) => "It's on trial, and {countdown(detail.today, last_day)}."
    :expired(_) => "The trial is over. To go on, the neighbors have to be asked again."
    :declined => "The manager's reason is in the conversation."
    :revoked => "It's no longer allowed. The manager's reason is in the conversation."
    :withdrawn => "The household took this request back."
    :lapsed if detail.allowed.has(:revoke) =>
      "The household that asked has moved out. Unless it's revoked, this comes back if they do."
    :lapsed => "The household that asked has moved out, so this no longer counts."
  }
}

fn progress(detail: Detail) -> Text {
  asked = detail.basis.asked.size
  "{asked - diagram.awaited(detail.diagram).size} of {asked} answered."
}

fn refusers(detail: Detail) -> Text {
  locale.list(
    detail.diagram.filter(tile => tile.mark is :answered(:refuse)).map(tile => Text(tile.label))
  )
}

// A manager should know who wasn't asked, in case someone does live there.
fn agreement(basis: Basis) -> Text {
  agreed = if basis.asked.is_empty() {
    "Nobody lives in the affected directions, so nobody was asked."
  } else {
    "{words.labels(basis.asked)} agreed."
  }

  if basis.vacant.is_empty() { return agreed }
  verb = if basis.vacant.size == 1 { "is" } else { "are" }
  "{agreed} {words.labels(basis.vacant)} {verb} vacant."
}

fn duration(ends: Date?) -> Text {
  last_day = ends else return "The permission would have no end date."
  "The permission would end on {locale.date(last_day)}, the earliest trial date."
}

fn countdown(today: Date, last_day: Date) -> Text {
  match time.days_between(today, last_day) {
    0 => "today is its last day"
    1 => "tomorrow is its last day"
    days => "its last day is in {days} days"
  }
}
