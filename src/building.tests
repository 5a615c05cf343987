import server/scenarios
import ./account { signed_in }
import ./main { play }

with scenarios

test "the building's time zone has to be a real one" {
  play(() => {
    manager = signed_in("admin")
    first = manager.send(Server.building.settings())
    on_mars = Edit.of(first, Settings { name: "Alder Court", zone: "Mars/Olympus" })
    expect manager.send(Server.building.change_settings(on_mars)) fails e
      and e.message == "Choose a time zone from the list."

    in_tokyo = Settings { name: "Alder Court", zone: "Asia/Tokyo" }
    _ = manager.send(Server.building.change_settings(Edit.of(first, in_tokyo)))
    expect manager.send(Server.building.settings()) == in_tokyo
  })
}
