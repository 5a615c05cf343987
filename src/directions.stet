// How a request gains directions after it has been asked.
import calls
import server/backend { Tx, User }
import ../share/geometry { Reach }
import ../share/subject { Note, Topic }
import ./access
import ./conversation
import ./decisions
import ./state { Cause, State }

// `reach` may include directions that the request already has, as when two managers add the same.
export mutation add(
  user: User,
  edit db: State,
  edit tx: Tx,
  request_id: Text,
  reach: Reach,
  note: Note,
) {
  case = access.case_to(:add_direction, db, user, tx.now, request_id)
  added = reach.minus(case.request.subject.reach)
  if added.is_empty() {
    fail calls.invalid("Pick a direction that it doesn't have yet.")
  }

  decisions.check_has_reason(note)
  widen(user, edit db, edit tx, request_id, added, :reason, note)
}

// Gives every undecided request on the topic the directions that its house rule has just gained.
pub fn follow_rule(manager: User, edit db: State, edit tx: Tx, topic: Topic, gained: Reach) {
  for (id, request) in db.requests.all().to_list() {
    added = gained.minus(request.subject.reach)
    if request.subject.topic != topic or db.decisions.has(id) or added.is_empty() { continue }
    widen(manager, edit db, edit tx, id, added, :house_rule, "")
  }
}

fn widen(user: User, edit db: State, edit tx: Tx, id: Str, added: Reach, cause: Cause, note: Note) {
  _ = db.requests.update(id, request => {
    request.subject.reach = request.subject.reach.plus(added)
  })

  case = access.case(db, user, tx.now, id)
  conversation.record(edit db, edit tx, case, :added(added, cause), note)
}
