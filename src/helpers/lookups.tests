// What the server tells someone in a scene.
import calls { Seen }
import server/scenarios { TestClient }
import ../../share/subject { Topic }
import ../answers { Ballot }
import ../decisions { Basis }
import ../house_rules { Rule }
import ../polls { Status }
import ../requests
import ../state { Event }

pub fn rule_of(client: TestClient, topic: Topic) -> Rule {
  rules = client.send(Server.house_rules.list())
  copy (rules.first_where(row => row.topic == topic) else panic("each topic has one")).rule
}

pub fn can_see(client: TestClient, id: Str) -> Bool {
  is_listed = client.send(Server.requests.list()).any(summary => summary.id == id)
  if not is_listed {
    expect client.send(Server.requests.detail(id)) fails e and e.kind is :not_found
  }

  is_listed
}

pub fn status_of(client: TestClient, id: Str) -> Status {
  client.send(Server.requests.detail(id)).summary.status
}

// The labels of the apartments whose answers are awaited.
pub fn awaited(client: TestClient, id: Str) -> List<Text> {
  diagram = client.send(Server.requests.detail(id)).diagram
  diagram.filter(tile => tile.mark is :awaited).map(tile => Text(tile.label))
}

pub fn directions_of(client: TestClient, id: Str) -> Text {
  client.send(Server.requests.detail(id)).summary.subject.reach.in_words()
}

pub fn events_in(client: TestClient, id: Str) -> List<(Text, Event)> {
  client.send(Server.requests.detail(id)).messages.map(message => (message.author, message.event))
}

// ## What they send back with an answer or a decision

pub fn ballot_of(neighbor: TestClient, id: Str) -> Seen<Ballot> {
  Seen.of(neighbor.send(Server.requests.detail(id)).ballot else panic("they may not answer"))
}

pub fn basis_of(client: TestClient, id: Str) -> Seen<Basis> {
  Seen.of(client.send(Server.requests.detail(id)).basis)
}

pub fn answers_seen_by(client: TestClient, id: Str) -> Seen<Int> {
  Seen.of(client.send(Server.requests.detail(id)).messages.count(it => it.event is :answered(_)))
}
