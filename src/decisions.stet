// The four decisions. A manager issues a permission, declines a request or revokes a permission,
// and the household withdraws its request.
import calls { Seen }
import server/backend { Tx, User }
import ../share/subject { Note }
import ./access { Action, Case }
import ./conversation
import ./polls { Status }
import ./rules
import ./state { Decision, Label, Outcome, State }

// What someone was looking at when they decided. The status has the date that a permission would
// end on. `asked` and `vacant` are the apartments in the affected directions.
//
// An answer can leave all of that as it was, and still bring a note that a manager should read. So
// issuing and declining also take `answers_seen`, which is how many answers they've been shown in
// the conversation. That's only ever added to. It isn't in here, since a new answer alone mustn't
// stop a withdrawal.
pub data Basis { request_id: Text, status: Status, asked: List<Label>, vacant: List<Label> }

pub fn Basis.new(case: Case) -> Basis {
  apartments = case.poll.voices.map(voice => voice.apartment)
  Basis {
    request_id: case.id,
    status: case.status,
    asked: apartments.filter(it => not it.is_vacant()).map(it => it.label),
    vacant: apartments.filter(it => it.is_vacant()).map(it => it.label),
  }
}

// The manager doesn't choose the end date, which comes from the answers.
export mutation issue(
  user: User,
  edit db: State,
  edit tx: Tx,
  seen: Seen<Basis>,
  answers_seen: Seen<Int>,
  note: Note,
) {
  // It ends on the day that the manager was shown.
  claim if succeeds {
    seen.value.status is :open(:agreed(ends)) and has_decided(old db, db, seen, :permitted(ends))
  }

  claim if succeeds { has_seen_every_answer(old db, seen, answers_seen) }

  case = case_as_seen(:issue, db, user, tx.now, seen, answers_seen)
  :open(:agreed(ends)) = case.status else panic("only an agreed request may be issued")
  proof polls.agreement_is_consent(db, case.id, case.request, case.today, ends)
  proof polls.consent_covers_house_rule(db, case.id, case.request, case.today, ends)
  decide(edit db, edit tx, case, :permitted(ends), note)
}

export mutation decline(
  user: User,
  edit db: State,
  edit tx: Tx,
  seen: Seen<Basis>,
  answers_seen: Seen<Int>,
  note: Note,
) {
  claim if succeeds { has_decided(old db, db, seen, :declined) }
  claim if succeeds { has_seen_every_answer(old db, seen, answers_seen) }

  case = case_as_seen(:decline, db, user, tx.now, seen, answers_seen)
  check_has_reason(note)
  decide(edit db, edit tx, case, :declined, note)
}

export mutation revoke(user: User, edit db: State, edit tx: Tx, seen: Seen<Basis>, note: Note) {
  claim if succeeds { has_decided(old db, db, seen, :revoked) }

  case = case_as_seen(:revoke, db, user, tx.now, seen)
  check_has_reason(note)
  decide(edit db, edit tx, case, :revoked, note)
}

export mutation withdraw(user: User, edit db: State, edit tx: Tx, seen: Seen<Basis>, note: Note) {
  claim if succeeds { has_decided(old db, db, seen, :withdrawn) }

  case = case_as_seen(:withdraw, db, user, tx.now, seen)
  decide(edit db, edit tx, case, :withdrawn, note)
}

// Whether the request that was on the screen has that outcome, and no other request's has changed.
spec fn has_decided(before: State, after: State, seen: Seen<Basis>, outcome: Outcome) -> Bool {
  after.decisions.row(seen.value.request_id)?.outcome == outcome
    and after.decisions.differs_only_at(before.decisions, seen.value.request_id)
}

spec fn has_seen_every_answer(db: State, seen: Seen<Basis>, answers_seen: Seen<Int>) -> Bool {
  answers_seen.value == conversation.answers_given(db, seen.value.request_id)
}

const answers_changed = "The answers have changed since you saw them. Have a look, and try again."

// Returns the request if the user may decide it so, and it's still as they saw it.
fn case_as_seen(
  action: Action,
  db: State,
  user: User,
  now: Moment,
  seen: Seen<Basis>,
  answers_seen: Seen<Int>? = none,
) -> Case {
  claim if succeeds and not db.decisions.has(result.id) {
    rules.is_accurate(db, result.id, result.poll)
  }

  case = access.case_to(action, db, user, now, seen.value.request_id)
  if case.status is :open(_) {
    proof polls.open_poll_is_accurate(db, case.id, case.request)
  }

  seen.check_unchanged(Basis(case), message: answers_changed)
  if answers_seen is some(count) {
    count.check_unchanged(conversation.answer_count(db, case), message: answers_changed)
  }

  case
}

pub fn check_has_reason(note: Str) {
  if note.is_blank() { fail calls.invalid("Give them a reason.", field: "note") }
}

fn decide(edit db: State, edit tx: Tx, case: Case, outcome: Outcome, note: Note) {
  claim if succeeds and rules.steps_are_recorded(old db, db) returns is_recorded { is_recorded }

  db.decisions.put(case.id, Decision { outcome, poll: case.poll })
  conversation.record(edit db, edit tx, case, :decided(outcome), note)
}
