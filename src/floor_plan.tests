import server/scenarios { TestClient, anonymous }
import ./building
import ./helpers/accounts { invited, joined, signed_in }
import ./helpers/steps { placed }
import ./main { play }
import ./residents

with scenarios

test "an apartment can't take another's name or space" {
  play(() => {
    manager = signed_in("admin")
    _ = manager.send(Server.floor_plan.add(placed("1A", 1, 1, width: 2)))
    expect manager.send(Server.floor_plan.add(placed(" 1a", 2, 1))) fails e
      and e.message == "There's already an apartment 1A."
    expect manager.send(Server.floor_plan.add(placed("1B", 1, 2))) fails e
      and e.message == "Apartment 1A is already in that space."
    _ = manager.send(Server.floor_plan.add(placed("1B", 1, 3)))
    expect manager.send(Server.building.doors()).size == 2
  })
}

// Makes each call that changes the floor plan, and returns the replies' statuses.
fn try_changes(client: TestClient, home_id: Str, shed_id: Str) -> List<Int> {
  widening = Edit.of(placed("1A", 1, 1), placed("Flat", 1, 1, width: 2))
  [
    client.post_call(Server.floor_plan.add(placed("2A", 2, 1))).status(),
    client.post_call(Server.floor_plan.add_floors(3, 3, 2, :letters)).status(),
    client.post_call(Server.floor_plan.change(home_id, widening)).status(),
    client.post_call(Server.floor_plan.remove(shed_id, Seen.of(placed("Shed", 0, 1)))).status(),
  ]
}

// The manager then makes each of the same calls, so it wasn't their arguments that were refused.
test "only a manager adds, changes or removes an apartment" {
  play(() => {
    (manager, (resident, resident_id)) = (signed_in("admin"), invited("bo"))
    home = manager.send(Server.floor_plan.add(placed("1A", 1, 1)))
    shed = manager.send(Server.floor_plan.add(placed("Shed", 0, 1)))
    manager.send(Server.residents.move_in(home, resident_id))

    expect try_changes(anonymous(), home, shed) == [401, 401, 401, 401]
    for client in [joined("ann"), resident] {
      expect try_changes(client, home, shed) == [403, 403, 403, 403]
    }

    expect labels(manager) == ["1A", "Shed"]
    expect try_changes(manager, home, shed) == [200, 200, 200, 200]
    expect labels(manager) == ["Flat", "2A", "3A", "3B"]
  })
}

expect Naming.letters.label(3, 2) == "3B" and Naming.letters.label(200, 40) == "200AN"
expect Naming.letters.label(0, 26) == "GZ" and Naming.letters.label(-1, 27) == "B1AA"
expect Naming.numbers.label(12, 4) == "1204" and Naming.numbers.label(0, 1) == "G01"

fn labels(client: TestClient) -> List<Text> {
  client.send(Server.building.doors()).map(door => Text(door.label))
}

test "whole floors are added together or not at all" {
  play(() => {
    manager = signed_in("admin")
    manager.send(Server.floor_plan.add_floors(2, 3, 2, :letters))
    expect manager.send(Server.floor_plan.add_floors(1, 2, 2, :numbers)) fails e
      and e.message == "Apartment 2A is already in that space."
    expect manager.send(Server.floor_plan.add_floors(5, 4, 2, :numbers)) fails e
      and e.message == "That's below the lowest floor."
    expect labels(manager) == ["2A", "2B", "3A", "3B"]
  })
}

test "an apartment keeps its residents when it's changed, and is only removed once vacant" {
  play(() => {
    (manager, (ann, ann_id)) = (signed_in("admin"), invited("ann"))
    (narrow, wide) = (placed("1A", 1, 1), placed("Garden", 1, 1, width: 2))
    id = manager.send(Server.floor_plan.add(narrow))
    manager.send(Server.residents.move_in(id, ann_id))
    _ = manager.send(Server.floor_plan.change(id, Edit.of(narrow, wide)))
    expect labels(ann) == ["Garden"]

    expect manager.send(Server.floor_plan.remove(id, Seen.of(wide))) fails e
      and e.message == "Someone lives in Garden. Move them out first."
    manager.send(Server.residents.move_out(id, ann_id))
    expect manager.send(Server.floor_plan.remove(id, Seen.of(narrow))) fails e
      and e.code == "changed_elsewhere"
    manager.send(Server.floor_plan.remove(id, Seen.of(wide)))
    expect labels(manager).is_empty()
  })
}

test "an apartment can't be widened into its neighbor" {
  play(() => {
    manager = signed_in("admin")
    id = manager.send(Server.floor_plan.add(placed("1A", 1, 1)))
    _ = manager.send(Server.floor_plan.add(placed("1B", 1, 2)))
    widening = Edit.of(placed("1A", 1, 1), placed("1A", 1, 1, width: 2))
    expect manager.send(Server.floor_plan.change(id, widening)) fails e
      and e.message == "Apartment 1B is already in that space."
  })
}
