import calls { Edit }
import server/scenarios { TestClient, wait }
import ./alder_court { alder_court, new_resident }
import ./answers { ballot_of, day, replies, status_of }
import ./building { Settings }
import ./main { play }
import ./requests { asks, can_see }

with scenarios

pub fn basis_of(client: TestClient, id: Str) -> Seen<Basis> {
  Seen.of(client.send(Server.requests.detail(id)).basis)
}

pub fn issues(manager: TestClient, id: Str, note: Note = "") {
  manager.send(Server.decisions.issue(basis_of(manager, id), note))
}

test "a permission needs every occupied apartment, and ends on the earliest trial date" {
  play(() => {
    court = alder_court()
    id = asks(court.ann)
    replies(court.flo, id, :trial(day(4, 15)))
    replies(court.cy, id, :trial(day(6, 1)))
    expect issues(court.meg, id) fails e and e.message == "Some neighbors still have to answer."
    replies(court.bo, id, :refuse)
    expect issues(court.meg, id) fails e and e.message == "A neighbor has refused."
    replies(court.bo, id, :agree)
    issues(court.meg, id)
    expect status_of(court.ann, id) == :permitted(day(4, 15))
  })
}

test "only a manager issues, declines or revokes, and only the household withdraws" {
  play(() => {
    court = alder_court()
    id = asks(court.ann, :below)
    replies(court.bo, id, :agree)
    (resident, seen) =
      (if each(true, false) { court.ann } else { court.bo }, basis_of(court.meg, id))
    expect resident.send(Server.decisions.issue(seen, "")) fails e and e.kind is :forbidden
    expect resident.send(Server.decisions.decline(seen, "No")) fails e and e.kind is :forbidden
    for other in [court.bo, court.meg] {
      expect other.send(Server.decisions.withdraw(seen, "")) fails e and e.kind is :forbidden
    }

    issues(court.meg, id)
    expect resident.send(Server.decisions.revoke(basis_of(resident, id), "No")) fails e
      and e.message == "Only a manager can do that."
  })
}

test "a closed request takes no more answers or decisions" {
  play(() => {
    court = alder_court()
    id = asks(court.ann, :below)
    replies(court.bo, id, :agree)
    (seen, ballot) = (basis_of(court.meg, id), ballot_of(court.bo, id))
    (closer, closing, status) = match each(1, 2, 3) {
      1 => (court.meg, Server.decisions.issue(seen, ""), Status.permitted(none))
      2 => (court.meg, Server.decisions.decline(seen, "Ask all around."), Status.declined)
      else => (court.al, Server.decisions.withdraw(seen, ""), Status.withdrawn)
    }

    closer.send(closing)
    expect court.bo.send(Server.answers.give(ballot, :refuse, "")) fails e and e.kind is :forbidden
    expect issues(court.meg, id) fails e and e.kind is :forbidden
    expect closer.send(closing) fails e and e.kind is :forbidden
    expect status_of(court.bo, id) == status
  })
}

test "a manager doesn't issue on terms that they haven't seen" {
  play(() => {
    court = alder_court()
    id = asks(court.ann, :below)
    replies(court.bo, id, :agree)
    seen = basis_of(court.meg, id)
    replies(court.bea, id, :trial(day(3, 5)))
    expect court.meg.send(Server.decisions.issue(seen, "")) fails e
      and e.message.starts_with("The answers have changed")
  })
}

test "someone who moves in next door holds up a request, but not an issued permission" {
  play(() => {
    court = alder_court()
    (issued, pending) = (asks(court.ann, :beside), asks(court.ann, :beside))
    for id in [copy issued, copy pending] { replies(court.cy, id, :agree) }
    issues(court.meg, issued)
    gil = new_resident(court.meg, "Gil Moreau", "2C")
    expect issues(court.meg, pending) fails e and e.message.contains("still have to answer")
    expect status_of(court.ann, issued) == :permitted(none) and not can_see(gil, issued)
    expect basis_of(court.meg, issued).value.vacant == ["2C"]
  })
}

test "a permission lasts until midnight on its last day, in the building's time zone" {
  play(() => {
    court = alder_court()
    in_tokyo = Settings { name: "Alder Court", zone: "Asia/Tokyo" }
    moving = Edit.of(court.meg.send(Server.building.settings()), in_tokyo)
    _ = court.meg.send(Server.building.change_settings(moving))
    (issued, late) = (asks(court.ann, :below), asks(court.ann, :below))
    for id in [copy issued, copy late] { replies(court.bo, id, :trial(day(3, 1))) }
    issues(court.meg, issued)

    // It's just after 18:00 there.
    wait(350m)
    expect status_of(court.ann, issued) == :permitted(day(3, 1))
    wait(10m)
    expect status_of(court.ann, issued) == :expired(day(3, 1))
    expect issues(court.meg, late) fails e and e.kind is :forbidden
  })
}

test "a permission is revoked with a reason, and lapses when its household leaves" {
  play(() => {
    court = alder_court()
    (first, second) = (asks(court.ed, :below), asks(court.ed, :below))
    expect court.meg.send(Server.decisions.revoke(basis_of(court.meg, first), "Why")) fails e
      and e.message == "There's no permission in force to revoke."
    for id in [copy first, copy second] { issues(court.meg, id) }

    seen = basis_of(court.meg, first)
    expect court.meg.send(Server.decisions.revoke(seen, " ")) fails e
      and e.message == "Give them a reason."
    court.meg.send(Server.decisions.revoke(seen, "It's too loud."))
    court.move_out("ed", "1A")
    expect status_of(court.meg, first) == :revoked and status_of(court.meg, second) == :lapsed
  })
}
