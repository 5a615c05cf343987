import test_tabs { BrowserTab, css }
import server/scenarios
import ./helpers/accounts { signed_in }
import ./helpers/screens { drawn_cells }
import ./main { play }

with scenarios

test "the building's time zone has to be a real one" {
  play(() => {
    manager = signed_in("admin")
    first = manager.send(Server.building.settings())
    on_mars =
      Edit.of(first, Settings { name: "Alder Court", zone: each(some("Mars/Olympus"), none) })
    expect manager.send(Server.building.change_settings(on_mars)) fails e
      and e.message == "Choose a time zone from the list."

    in_tokyo = Settings { name: "Alder Court", zone: "Asia/Tokyo" }
    _ = manager.send(Server.building.change_settings(Edit.of(first, in_tokyo)))
    expect manager.send(Server.building.settings()) == in_tokyo
  })
}

// ## Through the page

test "a manager lays out floors, and fills a gap with a wide apartment" with test_tabs {
  play(() => {
    tab = signed_in("admin").open_tab("/building")
    expect tab.has_text(css("main"), "There are no apartments yet.")
    tab.click("Add floors")
    tab.type("Highest floor", "2")
    tab.type("Apartments on each", "2")
    tab.click("Add them")

    tab.click("Add an apartment")
    tab.type("Name on the door", "Loft")
    tab.type("Position", "2")
    tab.type("Width", "2")
    tab.click("Add it")

    tab.click("Add an apartment on floor 1 at position 3")
    tab.type("Name on the door", "1b")
    tab.click("Add it")
    expect tab.is_visible("There's already an apartment 1B.")
    tab.type("Name on the door", "1C")
    tab.click("Add it")

    expect tab.is_visible("6 apartments · 6 vacant · 0 residents")
    expect tab.texts(css(".floor-number")) == ["3", "2", "1"]
    expect drawn_cells(tab) == [
      "Loft row 1, columns 2 to 3",
      "2A row 2, columns 1 to 1",
      "2B row 2, columns 2 to 2",
      "1A row 3, columns 1 to 1",
      "1B row 3, columns 2 to 2",
      "1C row 3, columns 3 to 3",
    ]
    expect tab.count(css(".gap")) == 2
  })
}

test "a manager names the building and picks its time zone" with test_tabs {
  play(() => {
    manager = signed_in("admin")
    tab = manager.open_tab("/building")
    tab.click("Settings")
    tab.type("The building's name", "Alder Court")
    tab.type("Time zone", "new york")
    tab.click("America/New York")
    tab.click("Save")
    expect tab.texts(css("h1")) == ["Alder Court"]
    expect manager.send(Server.building.settings()).zone == "America/New_York"
  })
}
