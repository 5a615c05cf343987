// How a request gains directions after it has been asked.
import calls
import server/backend { Tx, User }
import ../share/geometry { Reach }
import ../share/subject { Note, Subject, Topic }
import ./access
import ./conversation { entry_at }
import ./decisions
import ./state { Cause, Event, Request, State }

// `reach` may include directions that the request already has, as when two managers add the same.
export mutation add(
  user: User,
  edit db: State,
  edit tx: Tx,
  request_id: Text,
  reach: Reach,
  note: Note,
) {
  // That request gains just what was sent, and no other changes.
  claim if succeeds {
    (old db).requests.row(request_id) is some(was)
      and db.requests.row(request_id)?.subject.reach == was.subject.reach.plus(reach)
      and db.requests.differs_only_at(old db.requests, request_id)
  }

  case = access.case_to(:add_direction, db, user, tx.now, request_id)
  added = reach.minus(case.request.subject.reach)
  if added.is_empty() {
    fail calls.invalid("Pick a direction that it doesn't have yet.")
  }

  decisions.check_has_reason(note)
  widen(user, edit db, edit tx, request_id, added, :reason, note)
}

// Gives every undecided request on the topic the directions that its house rule has just gained.
pub fn follow_rule(manager: User, edit db: State, edit tx: Tx, topic: Topic, gained: Reach) {
  claim if succeeds {
    every id: Text { has_followed(old db, db, id, topic, gained) }
  }

  claim if succeeds { tells_only_of_gains(old db, db, tx.user_id, topic, gained) }

  rows = db.requests.all().to_list()
  for done, row in rows {
    invariant every i in 0..done { has_followed(old db, db, rows[i].0, topic, gained) }
    invariant every i in done..rows.size { identical(db.requests.row(rows[i].0), some(rows[i].1)) }
    invariant every id: Text { db.requests.has(id) == (old db).requests.has(id) }
    invariant tells_only_of_gains(old db, db, tx.user_id, topic, gained)

    (id, request) = row
    added = gained.minus(request.subject.reach)
    if request.subject.topic != topic or db.decisions.has(id) or added.is_empty() { continue }
    widen(manager, edit db, edit tx, id, added, :house_rule, "")
  }
}

fn widen(user: User, edit db: State, edit tx: Tx, id: Str, added: Reach, cause: Cause, note: Note) {
  claim if succeeds {
    has_gained(old db, db, id, added) and db.requests.differs_only_at(old db.requests, id)
  }

  claim if succeeds {
    conversation.has_added(old db, db, id, tx.user_id, :added(added, cause))
  }

  _ = db.requests.update(id, request => {
    request.subject.reach = request.subject.reach.plus(added)
  })

  case = access.case(db, user, tx.now, id)
  conversation.record(edit db, edit tx, case, :added(added, cause), note)
}

// ## What the proofs know of a rule's change

spec fn has_gained(before: State, after: State, id: Str, added: Reach) -> Bool {
  was = before.requests.row(id) else return false
  subject = Subject { ..was.subject, reach: was.subject.reach.plus(added) }
  identical(after.requests.row(id), some(Request { ..was, subject }))
}

// The directions that a request is to gain.
spec fn due(db: State, id: Str, topic: Topic, gained: Reach) -> Reach {
  subject = db.requests.row(id)?.subject else return Reach {}
  if subject.topic == topic and not db.decisions.has(id) {
    gained.minus(subject.reach)
  } else {
    Reach {}
  }
}

// The request has gained just those, and if there were any, a new entry says so.
spec fn has_followed(before: State, after: State, id: Str, topic: Topic, gained: Reach) -> Bool {
  added = due(before, id, topic, gained)
  if added.is_empty() {
    return identical(after.requests.row(id), before.requests.row(id))
  }

  has_gained(before, after, id, added) and is_told(before, after, id, :added(added, :house_rule))
}

spec fn is_told(before: State, after: State, id: Str, event: Event) -> Bool {
  any key: (Text, Text) {
    key.0 == id and not before.entries.has(key) and entry_at(after, key)?.event == some(event)
  }
}

// The old entries stay, and each new one tells in this name of what its request was due.
spec fn tells_only_of_gains(
  before: State,
  after: State,
  author_id: Str,
  topic: Topic,
  gained: Reach,
) -> Bool {
  every key: (Text, Text) {
    if before.entries.has(key) or not after.entries.has(key) {
      identical(after.entries.row(key), before.entries.row(key))
    } else {
      entry_at(after, key) is some(entry)
        and entry.author_id == author_id
        and entry.event == :added(due(before, key.0, topic, gained), :house_rule)
        and not due(before, key.0, topic, gained).is_empty()
    }
  }
}
