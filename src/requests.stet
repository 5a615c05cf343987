// Asking for an exception, and reading the requests.
import calls
import time { Date }
import server/backend { Now, Tx, User }
import ../share/geometry { Reach }
import ../share/subject { Subject }
import ./access { Action, Case }
import ./account
import ./allowance
import ./answers { Ballot }
import ./conversation { Message }
import ./decisions { Basis }
import ./diagrams { Tile }
import ./notifications
import ./polls { Status }
import ./state { Label, Request, State }
import ./terms

export mutation ask(user: User, edit db: State, edit tx: Tx, subject: Subject) -> Text {
  claim if succeeds { db.requests.row(result)?.subject == subject }

  home = access.home_to_ask_from(db, user)
  rule = db.house_rule(subject.topic)
  check_directions(subject.reach, rule.reach)
  allowance.spend(edit db, user, tx.now)
  id = tx.new_id()
  db.requests.insert(id, Request {
    apartment_id: home.id,
    apartment: home.apartment,
    asked_by: user.id,
    asked_at: tx.now,
    subject,
    rule_wording: rule.wording,
  })

  notifications.announce_request(edit tx, access.case(db, user, tx.now, id))
  id
}

fn check_directions(picked: Reach, required: Reach) {
  missing = required.minus(picked)
  if not missing.is_empty() {
    fail calls.invalid("The house rule says that those {missing.in_words()} have to be asked.")
  }

  if picked.is_empty() { fail calls.invalid("Pick at least one direction.") }
}

// What a list shows of a request.
pub data Summary {
  key id: Text,
  subject: Subject,
  apartment: Label,
  asked_by: Text,
  asked_on: Date,
  status: Status,
}

pub fn Summary.new(db: State, case: Case) -> Summary {
  Summary {
    id: case.id,
    subject: case.request.subject,
    apartment: case.poll.home.label,
    asked_by: account.name_of(db, case.request.asked_by),
    asked_on: db.building.date_at(case.request.asked_at),
    status: case.status,
  }
}

// Whether a summary has the saved request's wording, and its true status at that moment.
pub spec fn is_truthful(db: State, now: Moment, summary: Summary) -> Bool {
  db.requests.row(summary.id) is some(request)
    and summary.subject == request.subject
    and terms.is_true_of(summary.status, db, summary.id, request, db.building.date_at(now))
    and terms.fits_answers(summary.status, db, summary.id, request, db.building.date_at(now))
}

// Gives the requests that the user may see, newest first.
export query list(user: User, db: State, now: Now) -> List<Summary> {
  claim succeeds and every summary in result { is_truthful(db, now, summary) }
  claim succeeds and every id: Text {
    (any summary in result { summary.id == id })
      == terms.may_see(db, user, id, db.building.date_at(now))
  }

  access.cases(db, user, now).map(case => Summary(db, case))
}

// The apartment's earlier requests on a topic: the newest few, and how many more there are.
pub data History { newest: List<Summary>, left_over: Int }

const max_history_lines = 5

fn history_of(db: State, user: User, now: Moment, case: Case) -> History {
  ids = access.earlier_ids(db, user, case)
  shown = min(ids.size, max_history_lines)
  History {
    newest: ids[..shown].map(id => Summary(db, access.case(db, user, now, id))),
    left_over: ids.size - shown,
  }
}

pub data Detail {
  summary: Summary,
  history: History,
  rule_wording: Text,  // as it was when the request was asked
  building: Text,
  diagram: List<Tile>,
  messages: List<Message>,
  today: Date,           // in the building's time zone
  ballot: Ballot?,       // if the user may answer
  why_no_ballot: Text?,  // if their apartment may, but they may not
  basis: Basis,
  allowed: List<Action>,
  may_ask_again: Bool,
}

export query detail(user: User, db: State, now: Now, id: Text) -> Detail {
  claim succeeds == terms.may_see(db, user, id, db.building.date_at(now))
  claim if succeeds {
    result.summary.id == id and is_truthful(db, now, result.summary)
  }

  claim if succeeds { db.requests.row(id)?.rule_wording == result.rule_wording }

  case = access.case(db, user, now, id)
  is_asked = case.standing is :neighbor and case.status is :open(_)
  Detail {
    summary: Summary(db, case),
    history: history_of(db, user, now, case),
    rule_wording: case.request.rule_wording,
    building: db.building.name,
    diagram: diagrams.of_case(db, case),
    messages: conversation.messages(db, case),
    today: case.today,
    ballot: if case.allows(:answer) { answers.ballot(db, case) } else { none },
    why_no_ballot: if is_asked { case.refusal(:answer).map(reason => Text(reason)) } else { none },
    basis: Basis(case),
    allowed: Action.all.filter(action => case.allows(action)),
    may_ask_again: case.standing is :asker and case.status is not :open(_) | :permitted(none),
  }
}
