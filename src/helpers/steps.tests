// What people do in a scene.
//
// `Server.FILE.NAME(…)` makes the call that the page would. A client's `send` sends it and returns
// the result, or fails as it would on the page. `post_call` returns the whole reply.
import calls { ExportCall, Seen }
import time { Date }
import server/scenarios { TestClient }
import ../../share/consent { Choice }
import ../../share/geometry { Reach, Side, Spot }
import ../../share/subject { Note, Subject, Title, Topic }
import ../answers
import ../decisions
import ../directions
import ../floor_plan { Label, Placement }
import ../house_rules { Rule }
import ../requests
import ./lookups { answers_seen_by, ballot_of, basis_of, rule_of }

// ## What goes into a call

// A scene starts on March 1, 2027.
pub fn day(month: Int, day_of_month: Int) -> Date { Date { year: 2027, month, day: day_of_month } }

pub fn placed(label: Label, floor: Int, position: Int, width: Int = 1) -> Placement {
  Placement { label, spot: Spot { floor, position, width } }
}

// A name for each choice of directions.
pub type Way =
  | below
  | above
  | beside
  | below_and_above
  | below_and_beside
  | above_and_beside
  | all_around
  | nowhere

pub fn Way.sides(self) -> List<Side> {
  Side.all.filter(side => self is :all_around or @name.contains(side.name))
}

pub fn Way.reach(self) -> Reach { Reach.of(side => @sides().has(side)) }

// ## The calls

pub fn sets_rule(manager: TestClient, topic: Topic, way: Way, wording: Note = "") {
  (seen, rule) = (Seen.of(rule_of(manager, topic)), Rule { wording, reach: way.reach() })
  manager.send(Server.house_rules.change(topic, seen, rule))
}

// Returns the request's id.
pub fn asks(
  resident: TestClient,
  way: Way = :all_around,
  title: Title = "A piano",
  topic: Topic = :piano,
) -> Text {
  resident.send(Server.requests.ask(Subject { topic, title, details: "", reach: way.reach() }))
}

pub fn adds(manager: TestClient, id: Str, way: Way, note: Note = "This is a hard floor.") {
  manager.send(Server.directions.add(id, way.reach(), note))
}

pub fn replies(neighbor: TestClient, id: Str, choice: Choice, note: Note = "") {
  neighbor.send(Server.answers.give(ballot_of(neighbor, id), choice, note))
}

pub fn issues(manager: TestClient, id: Str, note: Note = "") {
  manager.send(call_to_issue(manager, id, note))
}

pub fn declines(manager: TestClient, id: Str, note: Note) {
  manager.send(call_to_decline(manager, id, note))
}

pub fn revokes(manager: TestClient, id: Str, note: Note) {
  manager.send(call_to_revoke(manager, id, note))
}

pub fn withdraws(resident: TestClient, id: Str) { resident.send(call_to_withdraw(resident, id)) }

// ## Decisions to send later, or as someone else
// Each has the request as `reader` sees it now.

pub fn call_to_issue(reader: TestClient, id: Str, note: Note = "") -> ExportCall<()> {
  Server.decisions.issue(basis_of(reader, id), answers_seen_by(reader, id), note)
}

pub fn call_to_decline(reader: TestClient, id: Str, note: Note) -> ExportCall<()> {
  Server.decisions.decline(basis_of(reader, id), answers_seen_by(reader, id), note)
}

pub fn call_to_revoke(reader: TestClient, id: Str, note: Note) -> ExportCall<()> {
  Server.decisions.revoke(basis_of(reader, id), note)
}

pub fn call_to_withdraw(reader: TestClient, id: Str) -> ExportCall<()> {
  Server.decisions.withdraw(basis_of(reader, id), "")
}
