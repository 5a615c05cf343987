// The list of earlier requests on a request's screen.
import calls { Seen }
import server/scenarios { TestClient, kill, start }
import ./alder_court { alder_court, apartment_id, new_resident }
import ./answers { replies }
import ./decisions { basis_of, issues }
import ./directions { adds }
import ./floor_plan { placed }
import ./main { play }
import ./requests { asks }

with scenarios

// The titles that the server lists, and how many it leaves over.
fn history(client: TestClient, id: Str) -> (List<Text>, Int) {
  sent = client.send(Server.requests.detail(id)).history
  (sent.newest.map(summary => Text(summary.subject.title)), sent.left_over)
}

test "a request lists only those that were asked before it, even across a restart" {
  play(() => {
    court = alder_court()
    (first, second) = (asks(court.ann, :below, "A cello"), asks(court.al, :below, "A harp"))
    kill()
    start([])
    third = asks(court.ann, :below, "A tuba")
    expect history(court.bo, first) == ([], 0)
    expect history(court.bo, second) == (["A cello"], 0)
    expect history(court.bo, third) == (["A harp", "A cello"], 0)
  })
}

test "a neighbor isn't told of an earlier request until it reaches them" {
  play(() => {
    court = alder_court()
    (cello, harp) = (asks(court.ann, :below, "A cello"), asks(court.ann, :all_around, "A harp"))
    expect history(court.bo, harp) == (["A cello"], 0) and history(court.cy, harp) == ([], 0)
    adds(court.meg, cello, :beside)
    expect history(court.cy, harp) == (["A cello"], 0) and history(court.flo, harp) == ([], 0)
  })
}

test "a hidden request takes none of the five lines, and isn't among those left over" {
  play(() => {
    court = alder_court()
    for n in 1..=6 {
      _ = asks(court.ann, :below, "Below {n}")
      _ = asks(court.ann, :beside, "Beside {n}")
    }

    id = asks(court.ann)
    expect history(court.bo, id) == (["Below 6", "Below 5", "Below 4", "Below 3", "Below 2"], 1)
    expect history(court.al, id) == (["Beside 6", "Below 6", "Beside 5", "Below 5", "Beside 4"], 7)
    expect history(court.flo, id) == ([], 0)
  })
}

test "a new household isn't told what the last one asked, though those who saw it are" {
  play(() => {
    court = alder_court()
    cello = asks(court.cy, :all_around, "A cello")
    replies(court.ed, cello, :refuse)
    court.move_out("cy", "2A")
    gil = new_resident(court.meg, "Gil Moreau", "2A")
    harp = asks(gil, :all_around, "A harp")

    // It has lapsed, and Flo hadn't answered it.
    for client in [gil, court.flo] { expect history(client, harp) == ([], 0) }
    for client in [court.ed, court.meg] { expect history(client, harp) == (["A cello"], 0) }
  })
}

test "a new neighbor isn't told of a request that was closed before they came" {
  play(() => {
    court = alder_court()
    cello = asks(court.cy, :below, "A cello")
    court.meg.send(Server.decisions.decline(basis_of(court.meg, cello), "Too loud"))
    court.move_out("ed", "1A")
    hal = new_resident(court.meg, "Hal Ito", "1A")
    harp = asks(court.cy, :below, "A harp")
    expect history(hal, harp) == ([], 0) and history(court.cy, harp) == (["A cello"], 0)
  })
}

test "requests stay with their apartment, and follow neither its resident nor its name" {
  play(() => {
    court = alder_court()
    issues(court.meg, asks(court.ed, :below, "A cello"))
    court.move_out("ed", "1A")
    court.move_in("ed", "1C")
    expect history(court.meg, asks(court.ed, :below, "A harp")) == ([], 0)

    place = placed("1A", 1, 1)
    court.meg.send(Server.floor_plan.remove(apartment_id(court.meg, "1A"), Seen.of(place)))
    _ = court.meg.send(Server.floor_plan.add(place))
    gil = new_resident(court.meg, "Gil Moreau", "1A")
    expect history(court.meg, asks(gil, :below, "A tuba")) == ([], 0)
  })
}
