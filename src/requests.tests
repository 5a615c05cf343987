import server/scenarios { TestClient, anonymous }
import ../share/geometry { Reach }
import ../share/subject { Title }
import ./account { joined }
import ./alder_court { alder_court, new_resident }
import ./main { play }

with scenarios

// Returns the request's id.
pub fn asks(resident: TestClient, reach: Reach = :all_around, title: Title = "A piano") -> Text {
  resident.send(Server.requests.ask(Subject { topic: :piano, title, details: "", reach }))
}

pub fn can_see(client: TestClient, id: Str) -> Bool {
  is_listed = client.send(Server.requests.list()).any(summary => summary.id == id)
  if not is_listed {
    expect client.send(Server.requests.detail(id)) fails e and e.kind is :not_found
  }

  is_listed
}

// The labels of the apartments whose answers are awaited.
pub fn awaited(client: TestClient, id: Str) -> List<Text> {
  diagram = client.send(Server.requests.detail(id)).diagram
  diagram.filter(tile => tile.mark is :awaited).map(tile => Text(tile.label))
}

test "the floor plan decides who is asked" {
  play(() => {
    court = alder_court()
    expect awaited(court.ann, asks(court.ann, :below)) == ["1B"]
    expect awaited(court.ann, asks(court.ann, :above)) == ["Loft"]
    expect awaited(court.ann, asks(court.ann, :beside)) == ["2A"]
    expect awaited(court.ann, asks(court.ann, :all_around)) == ["Loft", "2A", "1B"]
    expect awaited(court.flo, asks(court.flo, :below)) == ["2A", "2B"]
    expect awaited(court.bo, asks(court.bo, :below)).is_empty()
  })
}

test "only the household, the neighbors who have a say and the managers see a request" {
  play(() => {
    court = alder_court()
    id = asks(court.ann, :below)
    for client in [court.ann, court.al, court.bo, court.bea, court.meg] {
      expect can_see(client, id)
    }

    for client in [court.cy, court.ed, court.flo, joined("mal")] { expect not can_see(client, id) }
    expect anonymous().send(Server.requests.detail(id)) fails e and e.kind is :signed_out
  })
}

test "only someone who lives here can ask" {
  play(() => {
    for client in [alder_court().meg, joined("mal")] {
      expect asks(client) fails e
        and e.message == "Only someone who lives here can ask for an exception."
    }
  })
}

test "someone who moves in next door gets a say, and someone who moves out loses it" {
  play(() => {
    court = alder_court()
    id = asks(court.ann, :beside)
    gil = new_resident(court.meg, "Gil Moreau", "2C")
    court.move_out("cy", "2A")
    expect awaited(gil, id) == ["2C"] and not can_see(court.cy, id)
  })
}

test "the next household doesn't see what the last one asked for" {
  play(() => {
    court = alder_court()
    id = asks(court.cy)
    gil = new_resident(court.meg, "Gil Moreau", "2A")
    expect can_see(gil, id)
    court.move_out("cy", "2A")
    expect not can_see(gil, id)
  })
}
