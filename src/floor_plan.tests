import server/scenarios
import ./account { joined, signed_in }
import ./main { play }
import ./building

with scenarios

pub fn placed(label: Label, floor: Int, position: Int, width: Int = 1) -> Placement {
  Placement { label, spot: Spot { floor, position, width } }
}

test "an apartment can't take another's name or space" {
  play(() => {
    manager = signed_in("admin")
    _ = manager.send(Server.floor_plan.add(placed("1A", 1, 1, width: 2)))
    expect manager.send(Server.floor_plan.add(placed(" 1a", 2, 1))) fails e
      and e.message == "There's already an apartment 1A."
    expect manager.send(Server.floor_plan.add(placed("1B", 1, 2))) fails e
      and e.message == "Apartment 1A is already in that space."
    _ = manager.send(Server.floor_plan.add(placed("1B", 1, 3)))
    expect manager.send(Server.building.doors()).size == 2
  })
}

test "only a manager adds an apartment" {
  play(() => {
    expect joined("ann").send(Server.floor_plan.add(placed("1A", 1, 1))) fails e
      and e.kind is :forbidden
  })
}
