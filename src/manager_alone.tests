// What a manager can do alone, since they're trusted with who lives where and with the time zone.
// These show what that allows, and what trace it leaves. README.md lists it among the limits.
import calls { Edit }
import server/scenarios { checkpoint, wait }
import ./building { Settings }
import ./helpers/accounts { sets_disabled }
import ./helpers/alder_court { alder_court, new_resident }
import ./helpers/inboxes { mailed, mailed_by, mails_to }
import ./helpers/lookups { can_see, status_of }
import ./helpers/steps { asks, day, issues, replies }
import ./main { play }
import ./requests

with scenarios

test "a manager who empties an apartment can answer for it, but only in their own name" {
  play(() => {
    court = alder_court()
    id = asks(court.ann, :beside)
    replies(court.cy, id, :refuse)
    court.move_out("cy", "2A")
    court.move_in("meg", "2A")
    replies(court.meg, id, :agree)
    court.move_in("cy", "2A")
    expect court.cy.send(Server.requests.detail(id)).ballot is none
    issues(court.meg, id)
    court.move_out("meg", "2A")

    detail = court.cy.send(Server.requests.detail(id))
    expect detail.summary.status == :permitted(none)
    expect detail.messages.map(message => (message.author, message.event)) == [
      ("Cy Tanaka", :answered(:refuse)),
      ("meg", :answered(:agree)),
      ("meg", :decided(:permitted(none))),
    ]
    expect detail.diagram.first_where(tile => tile.label == "2A")?.names == ["meg", "Cy Tanaka"]
  })
}

test "a manager who moves a neighbor out can issue without them, and their refusal stays on record" {
  play(() => {
    court = alder_court()
    id = asks(court.ann, :beside)
    replies(court.cy, id, :refuse)
    court.move_out("cy", "2A")
    issues(court.meg, id)
    court.move_in("cy", "2A")

    detail = court.ann.send(Server.requests.detail(id))
    expect detail.summary.status == :permitted(none) and detail.basis.vacant == ["2A", "2C"]
    expect detail.messages[0].event == :answered(:refuse) and not can_see(court.cy, id)
  })
}

test "a second account can change a refusal under the refuser's name, if it was there before" {
  play(() => {
    court = alder_court()
    id = asks(court.ann, :beside)
    double = new_resident(court.meg, "Cy Tanaka", "2A", login: "double")
    replies(court.cy, id, :refuse)
    expect mailed_by(() => replies(double, id, :agree)) == "admin meg ann al cy"
    court.move_out("double", "2A")

    issues(court.meg, id)
    detail = court.cy.send(Server.requests.detail(id))
    expect detail.messages[..2].map(message => (message.author, message.event))
      == [("Cy Tanaka", :answered(:refuse)), ("Cy Tanaka", :answered(:agree))]
    expect detail.diagram.first_where(tile => tile.label == "2A")?.names == ["Cy Tanaka"]
  })
}

test "a manager who disables a refuser for a while can replace their answer with no mail to them" {
  play(() => {
    court = alder_court()
    id = asks(court.ann, :beside)
    replies(court.cy, id, :refuse)
    expect mailed_by(() => {
      sets_disabled(court.meg, "cy", true)
      court.move_out("cy", "2A")
      court.move_in("meg", "2A")
      replies(court.meg, id, :agree)
      court.move_in("cy", "2A")
      wait(1m)
      sets_disabled(court.meg, "cy", false)
    }) == "admin ann al"

    expect status_of(court.ann, id) == :open(:agreed(none))
  })
}

test "a manager who lives here can issue their own permission, and no neighbor hears" {
  play(() => {
    court = alder_court()
    court.move_in("meg", "3C")
    wait(30s)
    since = checkpoint()
    id = asks(court.meg, :above, "A cat", topic: :pet)
    issues(court.meg, id)
    expect status_of(court.meg, id) == :permitted(none) and not can_see(court.flo, id)
    expect mailed(since) == "admin"
    expect mails_to("admin", since)
      == ["3C's permission is ready to issue. https://app.example/requests/{id}"]
  })
}

test "a lapsed permission that nobody revokes comes back over a neighbor who was never asked" {
  play(() => {
    court = alder_court()
    id = asks(court.cy, :below)
    replies(court.ed, id, :agree)
    issues(court.meg, id)
    court.move_out("cy", "2A")
    court.move_out("ed", "1A")
    gil = new_resident(court.meg, "Gil Moreau", "1A")
    court.move_in("cy", "2A")
    expect status_of(court.cy, id) == :permitted(none) and not can_see(gil, id)
  })
}

test "changing the time zone can bring back a permission that has just ended" {
  play(() => {
    court = alder_court()
    id = asks(court.ann, :below)
    replies(court.bo, id, :trial(day(3, 1)))
    issues(court.meg, id)
    wait(15h)
    expect status_of(court.ann, id) == :expired(day(3, 1))
    in_chicago = Settings { name: "Alder Court", zone: "America/Chicago" }
    moving = Edit.of(court.meg.send(Server.building.settings()), in_chicago)
    _ = court.meg.send(Server.building.change_settings(moving))
    expect status_of(court.ann, id) == :permitted(day(3, 1))
  })
}
