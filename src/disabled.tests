// Disabling an account moves nobody, so a manager is kept from taking it for a move.
import test_tabs { BrowserTab, css }
import server/scenarios { wait }
import ./helpers/accounts { joined, sets_disabled }
import ./helpers/alder_court { alder_court, new_resident }
import ./helpers/inboxes { mailed_by }
import ./helpers/lookups { awaited, can_see, status_of }
import ./helpers/steps { asks, issues, replies }
import ./main { play }
import ./people

with scenarios

fn type_gil(tab: BrowserTab) {
  tab.type("Their name", "Gil Moreau")
  tab.type("Their email", "gil@example.com")
}

const cy_is_disabled =
  "Everyone who lives in 2A is disabled: Cy Tanaka. Move them out or enable them first."

test "nobody takes over from a disabled resident until he's moved out, and his word goes with him"
    with test_tabs {
  set_time_limit(2m)
  play(() => {
    (court, _) = (alder_court(), joined("hal"))
    (grill, drums) = (asks(court.cy, :below, "A grill"), asks(court.ann, :beside, "Drums"))
    replies(court.cy, drums, :agree)
    sets_disabled(court.meg, "cy", true)

    (panel, list) = (court.meg.open_tab("/building"), court.meg.open_tab("/people"))
    expect mailed_by(() => {
      list.click("Invite someone")
      type_gil(list)
      list.type("Their apartment", "2A")
      list.click("Invite")
      expect list.texts(css(".form-error")) == [cy_is_disabled]

      panel.click("Apartment 2A")
      panel.click("Invite someone new")
      type_gil(panel)
      panel.click("Invite to 2A")
      expect panel.texts(css("details .form-error")) == [cy_is_disabled]
      panel.type("Someone who has an account", "hal (hal@example.com)")
      panel.click("Move in")
      expect panel.texts(css(".inline-form .form-error")) == [cy_is_disabled]
    }) == ""

    everyone = court.meg.send(Server.people.list())
    expect not everyone.any(it => it.email == "gil@example.com")
    expect everyone.filter(it => it.home == "2A").map(it => it.name) == ["Cy Tanaka"]

    court.move_out("cy", "2A")
    gil = new_resident(court.meg, "Gil Moreau", "2A")
    expect not can_see(gil, grill) and awaited(court.meg, drums) == ["2A"]
    replies(gil, drums, :refuse)
    expect issues(court.meg, drums) fails e and e.message == "A neighbor has refused."
  })
}

test "a manager who disables a resident is told that they still count" with test_tabs {
  play(() => {
    (court, _) = (alder_court(), joined("hal"))
    tab = court.meg.open_tab("/people")
    tab.resize(360, 700)
    told = "Cy Tanaka still lives in 2A, and their answers count until they're moved out."
    tab.click("Change hal@example.com")
    tab.click("Disable")
    expect not tab.screen().contains("still lives")
    tab.click("Change cy@example.com")
    tab.click("Disable")
    wait(10s)
    expect tab.is_visible(told)
    expect not tab.bounding_box(css(".toast")).overlaps(tab.bounding_box(css("header nav")))

    tab.click("Dismiss")
    tab.click("Change cy@example.com")
    tab.click("Enable")
    expect not tab.screen().contains("still lives")
  })
}

test "an apartment's panel marks just those who are disabled" with test_tabs {
  play(() => {
    court = alder_court()
    sets_disabled(court.meg, "al", true)
    tab = court.meg.open_tab("/building")
    tab.click("Apartment 2B")
    expect tab.texts(css("dialog li > div")) == ["Ann Okafor", "Al Okafor Disabled"]
    expect not court.ed.open_tab("/building").screen().contains("Disabled")
  })
}

test "disabling drops no answer, and one resident who isn't disabled keeps the door open" {
  play(() => {
    court = alder_court()
    id = asks(court.ann, :beside, "A grill", topic: :grill)
    replies(court.cy, id, :refuse)
    sets_disabled(court.meg, "cy", true)
    expect status_of(court.ann, id) == :open(:refused)
    sets_disabled(court.meg, "cy", false)
    expect can_see(new_resident(court.meg, "Gil Moreau", "2A"), id)
    sets_disabled(court.meg, "al", true)
    expect can_see(new_resident(court.meg, "Hal Ito", "2B"), id)
  })
}

test "the refusal names every disabled resident, even to a manager who is moving in" {
  play(() => {
    court = alder_court()
    for login in ["bo", "bea"] { sets_disabled(court.meg, login, true) }
    expect court.move_in("meg", "1B") fails e
      and e.message
        == "Everyone who lives in 1B is disabled: Bo Lindqvist, Bea Marchetti. Move them out or enable them first."
  })
}
