// Asking for an exception, and reading the requests.
import calls
import time { Date }
import server/backend { Now, Tx, User }
import ../share/geometry { Reach }
import ../share/subject { Subject }
import ./access { Action, Case }
import ./account
import ./allowance
import ./answers { Ballot }
import ./conversation { Message }
import ./decisions { Basis }
import ./diagrams { Tile }
import ./notifications
import ./polls { Status }
import ./state { Label, Request, State }
import ./terms

export mutation ask(user: User, edit db: State, edit tx: Tx, subject: Subject) -> Text {
  claim if succeeds { db.requests.row(result)?.subject == subject }

  home = access.home_to_ask_from(db, user)
  rule = db.house_rule(subject.topic)
  check_directions(subject.reach, rule.reach)
  allowance.spend(edit db, user, tx.now)
  id = tx.new_id()
  db.requests.insert(id, Request {
    apartment_id: home.id,
    apartment: home.apartment,
    asked_by: user.id,
    asked_at: tx.now,
    subject,
    rule_wording: rule.wording,
  })

  notifications.announce_request(edit tx, access.case(db, user, tx.now, id))
  id
}

fn check_directions(picked: Reach, required: Reach) {
  missing = required.minus(picked)
  if not missing.is_empty() {
    fail calls.invalid("The house rule says that those {missing.in_words()} have to be asked.")
  }

  if picked.is_empty() { fail calls.invalid("Pick at least one direction.") }
}

// What a list shows of a request.
pub data Summary {
  key id: Text,
  subject: Subject,
  apartment: Label,
  asked_by: Text,
  asked_on: Date,
  status: Status,
}

pub fn Summary.new(db: State, case: Case) -> Summary {
  Summary {
    id: case.id,
    subject: case.request.subject,
    apartment: case.poll.home.label,
    asked_by: account.name_of(db, case.request.asked_by),
    asked_on: db.building.date_at(case.request.asked_at),
    status: case.status,
  }
}

// Whether a summary has the saved request's wording, and its true status at that moment.
pub spec fn is_truthful(db: State, now: Moment, summary: Summary) -> Bool {
  db.requests.row(summary.id) is some(request)
    and summary.subject == request.subject
    and terms.is_true_of(summary.status, db, summary.id, request, db.building.date_at(now))
    and terms.fits_answers(summary.status, db, summary.id, request, db.building.date_at(now))
}

// Gives the requests that the user may see, newest first.
export query list(user: User, db: State, now: Now) -> List<Summary> {
  claim succeeds and every summary in result { is_truthful(db, now, summary) }
  claim succeeds and every id: Text {
    (any summary in result { summary.id == id })
      == terms.may_see(db, user, id, db.building.date_at(now))
  }

  access.cases(db, user, now).map(case => Summary(db, case))
}

// The apartment's earlier requests on a topic: the newest few, and how many more there are.
pub data History { newest: List<Summary>, left_over: Int }

const max_history_lines = 5

pub fn history_of(db: State, user: User, now: Moment, case: Case) -> History {
  proved require identical(db.requests.row(case.id), some(case.request))
  proved require case.today == db.building.date_at(now)
  claim succeeds and is_history_of(terms.history(db, user, case.id, case.today), result, db, now)
  claim succeeds
    and every line in result.newest { terms.is_in_history(db, user, line.id, case.id, case.today) }

  claim succeeds and every line in result.newest {
    identical(line, Summary(db, access.case(db, user, now, line.id)))
  }

  ids = access.earlier_ids(db, user, case)
  shown = min(ids.size, max_history_lines)
  proof terms.history_is_unique(ids, db, user, case.id, case.today)
  History {
    newest: ids[..shown].map(id => line_for(db, user, now, id)),
    left_over: ids.size - shown,
  }
}

// A line is worked out in the same way as its own screen's summary.
fn line_for(db: State, user: User, now: Moment, id: Str) -> Summary {
  claim succeeds == terms.may_see(db, user, id, db.building.date_at(now))
  claim if succeeds { result.id == id and is_truthful(db, now, result) }

  Summary(db, access.case(db, user, now, id))
}

// Whether it has the first five of these requests, as they are at that moment, and counts the rest.
spec fn is_history_of(ids: [Text], history: History, db: State, now: Moment) -> Bool {
  lines = history.newest
  lines.size == min(ids.size, 5)
    and history.left_over == ids.size - lines.size
    and every i in 0..lines.size { lines[i].id == ids[i] and is_truthful(db, now, lines[i]) }
}

pub data Detail {
  summary: Summary,
  history: History,
  rule_wording: Text,  // as it was when the request was asked
  building: Text,
  diagram: List<Tile>,
  messages: List<Message>,
  today: Date,           // in the building's time zone
  ballot: Ballot?,       // if the user may answer
  why_no_ballot: Text?,  // if their apartment may, but they may not
  basis: Basis,
  allowed: List<Action>,
  may_ask_again: Bool,
}

export query detail(user: User, db: State, now: Now, id: Text) -> Detail {
  claim succeeds == terms.may_see(db, user, id, db.building.date_at(now))
  claim if succeeds {
    result.summary.id == id and is_truthful(db, now, result.summary)
  }

  // The page is offered just what `access.case_to` would let through.
  claim if succeeds {
    every action: Action {
      result.allowed.has(action) == terms.may_do(action, db, user, id, db.building.date_at(now))
    }
  }

  claim if succeeds { db.requests.row(id)?.rule_wording == result.rule_wording }
  claim if succeeds {
    is_history_of(terms.history(db, user, id, db.building.date_at(now)), result.history, db, now)
  }

  // No line tells of a request that's another apartment's, on another topic, later or hidden.
  claim if succeeds {
    every line in result.history.newest {
      terms.is_in_history(db, user, line.id, id, db.building.date_at(now))
    }
  }

  case = access.case(db, user, now, id)
  is_asked = case.standing is :neighbor and case.status is :open(_)
  Detail {
    summary: Summary(db, case),
    history: history_of(db, user, now, case),
    rule_wording: case.request.rule_wording,
    building: db.building.name,
    diagram: diagrams.of_case(db, case),
    messages: conversation.messages(db, case),
    today: case.today,
    ballot: if case.allows(:answer) { answers.ballot(case) } else { none },
    why_no_ballot: if is_asked { case.why_not(:answer).map(reason => Text(reason)) } else { none },
    basis: Basis(case),
    allowed: Action.all.filter(action => case.allows(action)),
    may_ask_again: case.standing is :asker and case.status is not :open(_) | :permitted(none),
  }
}

// A line's link opens, and that screen says just what the line did. Nothing calls this.
pub fn line_matches_its_screen(
  db: State,
  user: User,
  now: Now,
  id: Text,
  index: Int,
) -> ProofOnly<Bool> fails nothing {
  claim result

  lines = (detail(user, db, now, id) catch _ { return proof_only(true) }).history.newest
  line = lines.get(index) else return proof_only(true)
  own = detail(user, db, now, line.id) catch _ { return proof_only(false) }
  proof_only(identical(line, own.summary))
}
