import calls { Edit }
import test_tabs { css }
import server/scenarios { TestClient, becomes_true, checkpoint, wait }
import ./answers
import ./building { Settings }
import ./floor_plan
import ./helpers/accounts { id_of }
import ./helpers/alder_court { alder_court, apartment_id, new_resident }
import ./helpers/inboxes { mailed_by, mails_to }
import ./helpers/lookups { answers_seen_by, ballot_of, basis_of, can_see, status_of }
import ./helpers/screens { drawn_marks, screen_of }
import ./helpers/steps {
  asks, call_to_decline, call_to_issue, call_to_withdraw, day, declines, issues, placed, replies,
  revokes, withdraws,
}
import ./main { play }
import ./people
import ./requests
import ./residents

with scenarios

test "a permission needs every occupied apartment, and ends on the earliest trial date" {
  play(() => {
    court = alder_court()
    id = asks(court.ann)
    replies(court.flo, id, :trial(day(4, 15)))
    replies(court.cy, id, :trial(day(6, 1)))
    expect issues(court.meg, id) fails e and e.message == "Some neighbors still have to answer."
    replies(court.bo, id, :refuse)
    expect issues(court.meg, id) fails e and e.message == "A neighbor has refused."
    replies(court.bo, id, :agree)
    issues(court.meg, id)
    expect status_of(court.ann, id) == :permitted(day(4, 15))
  })
}

test "only a manager issues, declines or revokes, and only the household withdraws" {
  play(() => {
    court = alder_court()
    id = asks(court.ann, :below)
    replies(court.bo, id, :agree)
    resident = if each(true, false) { court.ann } else { court.bo }
    expect issues(resident, id) fails e and e.kind is :forbidden
    expect declines(resident, id, "No") fails e and e.kind is :forbidden
    for other in [court.bo, court.meg] {
      expect withdraws(other, id) fails e and e.kind is :forbidden
    }

    issues(court.meg, id)
    expect revokes(resident, id, "No") fails e and e.message == "Only a manager can do that."
  })
}

test "someone who moves in with the household afterward can't withdraw its request" {
  play(() => {
    court = alder_court()
    id = asks(court.cy)
    gil = new_resident(court.meg, "Gil Moreau", "2A")
    expect withdraws(gil, id) fails e
      and e.message == "It was asked before you moved in, so you can't do that."
    expect gil.send(Server.requests.detail(id)).allowed.is_empty()
    withdraws(court.cy, id)
    expect status_of(gil, id) == :withdrawn
  })
}

test "a closed request takes no more answers or decisions" {
  play(() => {
    court = alder_court()
    id = asks(court.ann, :below)
    replies(court.bo, id, :agree)
    ballot = ballot_of(court.bo, id)
    (closer, closing, status) = match each(1, 2, 3) {
      1 => (court.meg, call_to_issue(court.meg, id), Status.permitted(none))
      2 => (court.meg, call_to_decline(court.meg, id, "Ask all around."), Status.declined)
      else => (court.al, call_to_withdraw(court.al, id), Status.withdrawn)
    }

    closer.send(closing)
    expect court.bo.send(Server.answers.give(ballot, :refuse, "")) fails e and e.kind is :forbidden
    expect issues(court.meg, id) fails e and e.kind is :forbidden
    expect closer.send(closing) fails e and e.kind is :forbidden
    expect status_of(court.bo, id) == status
  })
}

test "a manager doesn't issue on terms that they haven't seen" {
  play(() => {
    court = alder_court()
    id = asks(court.ann, :below)
    replies(court.bo, id, :agree)
    seen = basis_of(court.meg, id)
    replies(court.bea, id, :trial(day(3, 5)))
    expect court.meg.send(Server.decisions.issue(seen, answers_seen_by(court.meg, id), "")) fails e
      and e.message.starts_with("The answers have changed")
  })
}

test "someone who moves in next door holds up a request, but not an issued permission" {
  play(() => {
    court = alder_court()
    (issued, pending) = (asks(court.ann, :beside), asks(court.ann, :beside))
    for id in [copy issued, copy pending] { replies(court.cy, id, :agree) }
    issues(court.meg, issued)
    gil = new_resident(court.meg, "Gil Moreau", "2C")
    expect issues(court.meg, pending) fails e and e.message.contains("still have to answer")
    expect status_of(court.ann, issued) == :permitted(none) and not can_see(gil, issued)
    expect basis_of(court.meg, issued).value.vacant == ["2C"]
  })
}

test "a permission lasts until midnight on its last day, in the building's time zone" {
  play(() => {
    court = alder_court()
    in_tokyo = Settings { name: "Alder Court", zone: "Asia/Tokyo" }
    moving = Edit.of(court.meg.send(Server.building.settings()), in_tokyo)
    _ = court.meg.send(Server.building.change_settings(moving))
    (issued, late) = (asks(court.ann, :below), asks(court.ann, :below))
    for id in [copy issued, copy late] { replies(court.bo, id, :trial(day(3, 1))) }
    issues(court.meg, issued)

    // It's just after 18:00 there.
    wait(350m)
    expect status_of(court.ann, issued) == :permitted(day(3, 1))
    wait(10m)
    expect status_of(court.ann, issued) == :expired(day(3, 1))
    expect issues(court.meg, late) fails e and e.kind is :forbidden
  })
}

test "a permission is revoked with a reason, and lapses when its household leaves" {
  play(() => {
    court = alder_court()
    (first, second) = (asks(court.ed, :below), asks(court.ed, :below))
    expect revokes(court.meg, first, "Why") fails e
      and e.message == "There's no permission in force to revoke."
    for id in [copy first, copy second] { issues(court.meg, id) }

    expect revokes(court.meg, first, " ") fails e and e.message == "Give them a reason."
    revokes(court.meg, first, "It's too loud.")
    court.move_out("ed", "1A")
    expect status_of(court.meg, first) == :revoked and status_of(court.meg, second) == :lapsed
  })
}

test "a permission is in force just while one of those who asked lives there" {
  play(() => {
    court = alder_court()
    id = asks(court.ann, :below)
    replies(court.bo, id, :trial(day(3, 2)))
    issues(court.meg, id)
    _ = new_resident(court.meg, "Gil Moreau", "2B")
    court.move_out("ann", "2B")
    expect status_of(court.meg, id) == :permitted(day(3, 2))
    court.move_out("al", "2B")
    court.move_in("al", "2C")
    expect status_of(court.meg, id) == :lapsed
    court.move_in("ann", "2B")
    expect status_of(court.meg, id) == :permitted(day(3, 2))

    court.move_out("ann", "2B")
    wait(48h)
    expect status_of(court.meg, id) == :expired(day(3, 2))
  })
}

test "a manager can revoke a lapsed permission with a reason, and it doesn't come back" {
  play(() => {
    court = alder_court()
    id = asks(court.cy, :below)
    replies(court.ed, id, :agree)
    issues(court.meg, id)
    court.move_out("cy", "2A")
    expect status_of(court.meg, id) == :lapsed
    expect revokes(court.ed, id, "Gone") fails e and e.message == "Only a manager can do that."

    expect revokes(court.meg, id, " ") fails e and e.message == "Give them a reason."
    expect mailed_by(() => revokes(court.meg, id, "Gone")) == "ed"
    gil = new_resident(court.meg, "Gil Moreau", "2A")
    expect status_of(court.ed, id) == :revoked and not can_see(gil, id)
    court.move_in("cy", "2A")
    expect status_of(court.cy, id) == :revoked
  })
}

test "what has lapsed can't be revoked if it was never issued, or once its last day is over" {
  play(() => {
    court = alder_court()
    (issued, pending) = (asks(court.cy, :below), asks(court.cy, :below))
    replies(court.ed, issued, :trial(day(3, 5)))
    issues(court.meg, issued)
    court.move_out("cy", "2A")
    expect revokes(court.meg, pending, "Gone") fails e
      and e.message == "There's no permission in force to revoke."
    expect declines(court.meg, pending, "Gone") fails e
      and e.message == "The household that asked has moved out."

    wait(4 * 24h)
    expect court.meg.send(Server.requests.detail(issued)).allowed == [:revoke]
    wait(24h)
    expect status_of(court.meg, issued) == :expired(day(3, 5))
    expect revokes(court.meg, issued, "Gone") fails e
      and e.message == "There's no permission in force to revoke."
  })
}

// ## Through the page

test "a manager revokes a lapsed permission from its screen, even if its apartment is gone"
    with test_tabs {
  play(() => {
    court = alder_court()
    (id, home) = (asks(court.cy, :below), apartment_id(court.meg, "2A"))
    replies(court.ed, id, :agree)
    issues(court.meg, id)
    court.move_out("cy", "2A")
    if each(false, true) {
      court.meg.send(Server.floor_plan.remove(home, Seen.of(placed("2A", 2, 1))))
    }

    tab = screen_of(court.meg, id)
    expect tab.texts(css(".standing h2")) == ["Lapsed"]
    expect tab.has_text(css(".standing p"), "Unless it's revoked, this comes back if they do.")
    tab.click("Revoke the permission")
    tab.type("Reason", "They took the piano.")
    tab.click("Revoke")
    expect tab.texts(css(".standing h2")) == ["Revoked"] and tab.count(css(".standing button")) == 0
    expect drawn_marks(tab) == ["2A: Asking", "1A: Agreed"]
  })
}

test "a manager follows the answers and issues, and the resident gets the permission"
    with test_tabs {
  play(() => {
    court = alder_court()
    id = asks(court.ann)
    replies(court.flo, id, :trial(day(6, 1)))
    tab = screen_of(court.meg, id)
    expect tab.is_visible("1 of 3 answered. Still to answer: 2A and 1B.")
    expect tab.texts(css(".standing button")) == ["Decline the request"]

    replies(court.cy, id, :refuse)
    tab.reload()
    expect tab.is_visible("2A refused, so no permission can be issued unless that changes.")

    replies(court.cy, id, :agree)
    replies(court.bo, id, :trial(day(3, 15)))
    tab.reload()
    expect tab.texts(css(".standing p")) == [
      "1B, 2A, and Loft agreed. 2C is vacant. The permission would end on Mar 15, 2027, the earliest trial date.",
    ]
    tab.click("Issue the permission")
    tab.type("Conditions, if any", "Not after nine.")
    tab.click("Issue")

    ann = screen_of(court.ann, id)
    expect ann.texts(css(".permit dd")) == [
      "March 15, 2027", "Those all around", "1B, 2A, and Loft", "Not after nine.",
      "meg, March 1, 2027",
    ]
    expect ann.is_visible("It's on trial, and its last day is in 14 days.")
    expect ann.count(css(".standing button")) == 0
    ann.close()
    tab.close()

    wait(15 * 24h)
    later = screen_of(court.ann, id)
    expect later.is_visible("Ended on Mar 15, 2027") and later.count(css(".permit")) == 0
    expect drawn_marks(later).has("1B: Trial to Mar 15, 2027") and later.is_visible("Ask again")
  })
}

test "a manager who is about to issue is stopped once if the end date changes" with test_tabs {
  play(() => {
    court = alder_court()
    id = asks(court.ann, :below)
    replies(court.bo, id, :trial(day(6, 1)))
    tab = screen_of(court.meg, id)
    tab.click("Issue the permission")
    replies(court.bea, id, :trial(day(4, 1)))
    expect becomes_true(15s, () => tab.has_text(css("dialog"), "would end on Apr 1, 2027"))
    tab.click("Issue")
    expect status_of(court.ann, id) == :open(:agreed(day(4, 1)))
    tab.click("Issue")
    expect status_of(court.ann, id) == :permitted(day(4, 1))
  })
}

test "declining, withdrawing and revoking each close the request" with test_tabs {
  play(() => {
    court = alder_court()
    id = asks(court.ann, :below)
    (client, verb, thing, heading) = each(
      (court.meg, "Decline", "request", "Declined"),
      (court.al, "Withdraw", "request", "Withdrawn"),
      (court.meg, "Revoke", "permission", "Revoked"),
    )

    if verb == "Revoke" {
      replies(court.bo, id, :agree)
      issues(court.meg, id)
    }

    tab = screen_of(client, id)
    tab.click("{verb} the {thing}")
    tab.type(css("dialog textarea"), "It won't fit up the stairs.")
    tab.click(verb)
    expect tab.texts(css(".standing h2")) == [heading] and tab.count(css(".standing button")) == 0
    expect tab.is_visible("It won't fit up the stairs.") and tab.count(css(".permit")) == 0
    expect drawn_marks(tab)[1] == if verb == "Revoke" { "1B: Agreed" } else { "1B: No answer" }
  })
}

test "a trial counts down to its last day, and only its household may ask again" with test_tabs {
  play(() => {
    court = alder_court()
    (last_day, ending) = each(
      (1, "today is its last day"),
      (2, "tomorrow is its last day"),
      (3, "its last day is in 2 days"),
    )

    id = asks(court.ann, :below)
    replies(court.bo, id, :trial(day(3, last_day)))
    issues(court.meg, id)
    tab = screen_of(court.bo, id)
    expect tab.is_visible("It's on trial, and {ending}.") and not tab.is_visible("Ask again")
  })
}

test "a permission that needed nobody's answer says so, and has no end" with test_tabs {
  play(() => {
    court = alder_court()
    id = asks(court.ed, :below)
    issues(court.meg, id)
    tab = screen_of(court.ed, id)
    expect tab.texts(css(".permit dd"))
      == ["No end date", "Those below", "Nobody had to be asked", "meg, March 1, 2027"]
    expect not tab.is_visible("Ask again")
  })
}

test "a permission's date of issue is the building's, wherever it's read" with test_tabs {
  play(() => {
    court = alder_court()
    in_honolulu = Settings { name: "Alder Court", zone: "Pacific/Honolulu" }
    moving = Edit.of(court.meg.send(Server.building.settings()), in_honolulu)
    _ = court.meg.send(Server.building.change_settings(moving))

    // It's just after 23:00 on February 28 there, and the tab is in UTC.
    id = asks(court.ann, :below)
    replies(court.bo, id, :trial(day(2, 28)))
    issues(court.meg, id)
    expect screen_of(court.ann, id).texts(css(".permit dd"))
      == ["February 28, 2027", "Those below", "1B", "meg, February 28, 2027"]
  })
}

test "a closed request keeps its diagram when the floor plan changes" {
  play(() => {
    court = alder_court()
    id = asks(court.ann, :below)
    replies(court.bo, id, :agree)
    issues(court.meg, id)
    court.rearrange(placed("1B", 1, 2), placed("Garden", 1, 2))
    diagram = court.bo.send(Server.requests.detail(id)).diagram
    expect diagram.map(tile => Text(tile.label)).join(" ") == "Loft 3C 2A 2B 2C 1A 1B 1C"
  })
}

test "a permit and its mail keep the apartment's old name, and an open request takes the new one"
    with test_tabs {
  play(() => {
    court = alder_court()
    piano = asks(court.ann, :below)
    replies(court.bo, piano, :agree)
    issues(court.meg, piano)
    grill = asks(court.ann, :below, "A grill", topic: :grill)
    court.rearrange(placed("2B", 2, 2), placed("202", 2, 2))
    expect screen_of(court.ann, piano).has_text(css(".permit"), "Permission for 2B")
    expect screen_of(court.ann, grill).has_text(css(".request-header"), "Ann Okafor in 202")

    wait(30s)
    since = checkpoint()
    expect mailed_by(() => revokes(court.meg, piano, "Too loud")) == "ann al bo bea"
    for login in ["ann", "al", "bo", "bea"] {
      expect mails_to(login, since)
        == ["2B's permission has been revoked. https://app.example/requests/{piano}"]
    }
  })
}

test "a closed request still names someone whose invitation has since been withdrawn" {
  play(() => {
    court = alder_court()
    next_door = apartment_id(court.meg, "2C")
    court.meg.send(Server.people.invite("Gil Moreau", "gil@example.com", :resident, next_door))
    id = asks(court.ann, :beside)
    declines(court.meg, id, "2C hasn't answered.")
    gil_id = id_of(court.meg, "gil")
    court.meg.send(Server.people.withdraw(gil_id))
    diagram = court.ann.send(Server.requests.detail(id)).diagram
    expect diagram.first_where(tile => tile.label == "2C")?.names == ["Gil Moreau"]
    expect court.meg.send(Server.residents.move_in(next_door, gil_id)) fails e
      and e.message == "That person has no account any more."
  })
}
