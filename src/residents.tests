import test_tabs { css }
import server/scenarios { TestClient, anonymous }
import ./building
import ./floor_plan
import ./helpers/accounts { id_of, invited, joined, signed_in }
import ./helpers/steps { placed }
import ./main { play }
import ./people
import ./roles { Role }

with scenarios

// Each apartment's label, and who lives there.
fn directory(client: TestClient) -> List<Text> {
  client.send(Server.building.doors()).map(door => {
    "{door.label}: {door.residents.map(resident => resident.name).join(", ")}"
  })
}

test "someone sees the building only while they live in it" {
  play(() => {
    (manager, ann) = (signed_in("admin"), joined("ann"))
    home = manager.send(Server.floor_plan.add(placed("1A", 1, 1)))
    expect anonymous().send(Server.building.doors()) fails e and e.kind is :signed_out
    expect directory(ann) fails e and e.kind is :forbidden
    expect ann.send(Server.building.settings()) fails e and e.kind is :forbidden

    manager.send(Server.residents.move_in(home, id_of(manager, "ann")))
    expect directory(ann) == ["1A: ann"]
    manager.send(Server.residents.move_out(home, id_of(manager, "ann")))
    expect directory(ann) fails e and e.kind is :forbidden
  })
}

test "nobody lives in two apartments, or moves themselves in" {
  play(() => {
    (manager, (ann, ann_id)) = (signed_in("admin"), invited("ann"))
    first = manager.send(Server.floor_plan.add(placed("1A", 1, 1)))
    second = manager.send(Server.floor_plan.add(placed("1B", 1, 2)))
    expect ann.send(Server.residents.move_in(first, ann_id)) fails e and e.kind is :forbidden

    for _ in 0..2 { manager.send(Server.residents.move_in(first, ann_id)) }
    expect manager.send(Server.residents.move_in(second, ann_id)) fails e
      and e.message == "ann lives in 1A. Move them out of there first."
    expect manager.send(Server.residents.move_in(second, "nobody")) fails e and e.kind is :not_found
    manager.send(Server.residents.move_out(second, ann_id))
    expect directory(ann) == ["1A: ann", "1B: "]
  })
}

test "a manager can move into a vacant apartment, but not in with a resident" {
  play(() => {
    (manager, (_, ann_id)) = (signed_in("admin"), invited("ann"))
    anns = manager.send(Server.floor_plan.add(placed("1A", 1, 1)))
    vacant = manager.send(Server.floor_plan.add(placed("1B", 1, 2)))
    manager.send(Server.residents.move_in(anns, ann_id))
    expect manager.send(Server.residents.move_in(anns, id_of(manager, "admin"))) fails e
      and e.message.contains("Ask another manager")
    manager.send(Server.residents.move_in(vacant, id_of(manager, "admin")))
    expect directory(manager) == ["1A: ann", "1B: Admin"]
  })
}

test "someone who is invited to an apartment lives there until the invitation is withdrawn" {
  play(() => {
    manager = signed_in("admin")
    home = manager.send(Server.floor_plan.add(placed("1A", 1, 1)))
    manager.send(Server.people.invite("ann", "ann@example.com", :resident, home))
    expect directory(manager) == ["1A: ann"]
    manager.send(Server.people.withdraw(id_of(manager, "ann")))
    expect directory(manager) == ["1A: "]
  })
}

// ## Through the page

test "a manager moves one person in, invites another, and moves the first out" with test_tabs {
  play(() => {
    (manager, ann) = (signed_in("admin"), joined("ann"))
    manager.send(Server.floor_plan.add_floors(1, 1, 2, :letters))
    tab = manager.open_tab("/building")
    tab.click("Apartment 1B")
    tab.type("Someone who has an account", "ann (ann@example.com)")
    tab.click("Move in")
    tab.click("Invite someone new")
    tab.type("Their name", "bo")
    tab.type("Their email", "bo@example.com")
    tab.click("Invite to 1B")

    anns_tab = ann.open_tab("/building")
    expect anns_tab.texts(css(".door small")) == ["Vacant", "ann", "bo"]
    expect anns_tab.texts(css(".door.is-mine strong")) == ["1B"]
    expect anns_tab.is_visible("2 apartments · 1 vacant · 2 residents")
    expect anns_tab.count(css("main button")) == 0

    tab.click("Move out ann")
    tab.click("Move out")
    expect directory(manager) == ["1A: ", "1B: bo"]
  })
}

test "a manager renames an apartment and then removes it" with test_tabs {
  play(() => {
    manager = signed_in("admin")
    manager.send(Server.floor_plan.add_floors(1, 1, 2, :letters))
    tab = manager.open_tab("/building")
    tab.click("Apartment 1B")
    tab.click("Rename, move or remove")
    tab.type("Name on the door", "Shop")
    tab.click("Save")
    expect directory(manager) == ["1A: ", "Shop: "]
    tab.click("Remove the apartment")
    tab.click("Remove")
    expect tab.texts(css(".door strong")) == ["1A"] and tab.count(css("dialog")) == 0
  })
}

test "the list of people shows where each lives, and moves a newcomer in" with test_tabs {
  play(() => {
    (manager, _) = (signed_in("admin"), joined("ann"))
    manager.send(Server.floor_plan.add_floors(1, 1, 2, :letters))
    tab = manager.open_tab("/people")
    tab.click("Move in ann@example.com")
    tab.type("Their apartment", "1B")
    tab.click("Move them in")
    expect directory(manager) == ["1A: ", "1B: ann"]
    expect tab.has_text(css("tr", showing: "ann@example.com"), "1B")
  })
}

type Housing = invite_to_apartment | move_in_at_apartment | move_in_from_list

test "giving someone a home leaves everyone's role as it was" with test_tabs {
  set_time_limit(2m)
  play(() => {
    (admin, role) = (signed_in("admin"), Role.all[each(0..Role.all.size)])
    admin.send(Server.floor_plan.add_floors(1, 1, 1, :letters))
    admin.send(Server.people.invite("meg", "meg@example.com", role))
    tab = admin.open_tab("/building")
    match Housing.all[each(0..Housing.all.size)] {
      :invite_to_apartment => {
        tab.click("Apartment 1A")
        tab.click("Invite someone new")
        tab.type("Their name", "meg")
        tab.type("Their email", "meg@example.com")
        tab.click("Invite to 1A")
      }
      :move_in_at_apartment => {
        tab.click("Apartment 1A")
        tab.type("Someone who has an account", "meg (meg@example.com)")
        tab.click("Move in")
      }
      :move_in_from_list => {
        tab.click("People")
        tab.click("Move in meg@example.com")
        tab.type("Their apartment", "1A")
        tab.click("Move them in")
      }
    }

    expect directory(admin) == ["1A: meg"]
    expect admin.send(Server.people.list()).map(it => it.role) == [:admin, role]
  })
}
