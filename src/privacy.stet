// Proves that a request's answers and its decision don't leak to someone who may not see it, even
// through a refusal, a count or an order. Nothing calls this code. Each function asks a query of
// two states, and compares the replies. A new query about requests needs a function here.
part of access

// Someone who may not see a request is told just what they'd be told of one that doesn't exist.
pub fn hidden_looks_missing(
  db: State,
  user: User,
  now: Now,
  id: Text,
  unused_id: Text,
) -> ProofOnly<Bool> fails nothing {
  proved require is_hidden(db, user, now, id) and not db.requests.has(unused_id)
  claim result

  hidden = outcome(() => requests.detail(user, db, now, id))
  missing = outcome(() => requests.detail(user, db, now, unused_id))
  proof_only(identical(hidden, missing))
}

pub fn detail_keeps_secret(
  db: State,
  other: State,
  secret_id: Text,
  user: User,
  now: Now,
  id: Text,
) -> ProofOnly<Bool> fails nothing {
  proved require differ_in_secret(db, other, secret_id, user, now)
  claim result

  if id != secret_id and db.requests.get(id) is some(request) {
    // The lemma is only about calls that return, so this makes them.
    today = db.building.date_at(now)
    found = visible_case(db, user, today, id, request)
    other_found = visible_case(other, user, today, id, request)
    proof other_case_is_alike(db, other, secret_id, user, today, id, request)
    prove identical(found, other_found)
    if found is some(case) {
      (diagram, other_diagram) = (diagrams.of_case(db, case), diagrams.of_case(other, case))
      prove identical(diagram, other_diagram)
      compare_histories(db, other, secret_id, user, now, case) catch _ { return proof_only(false) }
    }
  }

  reply = outcome(() => requests.detail(user, db, now, id))
  other_reply = outcome(() => requests.detail(user, other, now, id))
  proof_only(identical(reply, other_reply))
}

pub fn list_keeps_secret(
  db: State,
  other: State,
  secret_id: Text,
  user: User,
  now: Now,
) -> ProofOnly<Bool> fails nothing {
  proved require differ_in_secret(db, other, secret_id, user, now)
  claim result

  compare_cases(db, other, secret_id, user, now)
  reply = outcome(() => requests.list(user, db, now))
  other_reply = outcome(() => requests.list(user, other, now))
  proof_only(identical(reply, other_reply))
}

pub fn home_keeps_secret(
  db: State,
  other: State,
  secret_id: Text,
  user: User,
  now: Now,
) -> ProofOnly<Bool> fails nothing {
  proved require differ_in_secret(db, other, secret_id, user, now)
  claim result

  compare_cases(db, other, secret_id, user, now)
  reply = outcome(() => overview.cards(user, db, now))
  other_reply = outcome(() => overview.cards(user, other, now))
  proof_only(identical(reply, other_reply))
}

// ## What the proofs above suppose

pub spec fn is_hidden(db: State, user: User, now: Now, id: Str) -> Bool {
  not terms.may_see(db, user, id, db.building.date_at(now))
}

pub spec fn differ_in_secret(
  db: State,
  other: State,
  secret_id: Str,
  user: User,
  now: Now,
) -> Bool {
  differ_only_in(db, other, secret_id)
    and is_hidden(db, user, now, secret_id)
    and is_hidden(other, user, now, secret_id)
}

// The two are alike in all but one request's answers and its decision.
spec fn differ_only_in(db: State, other: State, secret_id: Str) -> Bool {
  identical(other, State { ..db, answers: other.answers, decisions: other.decisions })
    and (every id: Text {
      if id != secret_id { identical(db.decisions.row(id), other.decisions.row(id)) }
    })
    and every key: (Text, Text) {
      if key.0 != secret_id { identical(db.answers.row(key), other.answers.row(key)) }
    }
}

// ## Helpers

// Each request but the secret one is alike in both, and that one is left out of both.
fn compare_cases(db: State, other: State, secret_id: Text, user: User, now: Now) {
  proved require differ_in_secret(db, other, secret_id, user, now)
  claim identical(cases(db, user, now), cases(other, user, now))

  today = db.building.date_at(now)
  rows = db.requests.all().reversed().to_list()
  (found, other_found) = (each_case(db, user, now), each_case(other, user, now))
  prove every i in 0..rows.size { identical(found[i], other_found[i]) } by {
    if rows[i].0 != secret_id {
      other_case_is_alike(db, other, secret_id, user, today, rows[i].0, rows[i].1)
    }
  }

  prove identical(found, other_found)
}

// The secret request is neither listed nor counted in either, and the rest are alike in both.
fn compare_histories(db: State, other: State, secret_id: Text, user: User, now: Now, later: Case) {
  proved require differ_in_secret(db, other, secret_id, user, now)
  proved require identical(db.requests.row(later.id), some(later.request))
  proved require later.today == db.building.date_at(now)
  claim succeeds
    and identical(
      requests.history_of(db, user, now, later),
      requests.history_of(other, user, now, later),
    )

  today = later.today
  ids = earlier_ids(db, user, later)
  prove every id: Text {
    terms.may_see(db, user, id, today) == terms.may_see(other, user, id, today)
  }

  proof terms.history_is_unique(ids, db, user, later.id, today)
  proof terms.history_is_unique(ids, other, user, later.id, today)
  history = requests.history_of(db, user, now, later)
  other_history = requests.history_of(other, user, now, later)
  (lines, other_lines) = (history.newest, other_history.newest)
  prove lines.size == other_lines.size and history.left_over == other_history.left_over
  for i in 0..lines.size {
    invariant every j in 0..i { identical(lines[j], other_lines[j]) }

    id = lines[i].id
    prove id == other_lines[i].id and id != secret_id
    (found, other_found) = (case(db, user, now, id), case(other, user, now, id))
    proof other_case_is_alike(db, other, secret_id, user, today, id, found.request)
    prove identical(found, other_found)
  }

  prove identical(history, other_history)
}

proof fn other_case_is_alike(
  db: State,
  other: State,
  secret_id: Text,
  user: User,
  today: Date,
  id: Text,
  request: Request,
) {
  require differ_only_in(db, other, secret_id) and id != secret_id
  claim identical(
    visible_case(db, user, today, id, request),
    visible_case(other, user, today, id, request),
  )

  // A hidden request has no case, so only a visible one's poll is worked out.
  home = db.home_of(user.id)
  prove standing_if_visible(db, user, home, today, id, request)
    == standing_if_visible(other, user, home, today, id, request)
  if standing_if_visible(db, user, home, today, id, request) is not none {
    poll = polls.poll_of(db, id, request)
    prove identical(poll, polls.poll_of(other, id, request))
    prove identical(
      polls.status(db, id, request, poll, today),
      polls.status(other, id, request, poll, today),
    )
  }
}

type Outcome<T, E> = replied(T) | refused(E)

fn outcome<T, E>(call: fn() -> T fails E) -> Outcome<T, E> {
  :replied(call() catch refusal { return :refused(refusal) })
}
