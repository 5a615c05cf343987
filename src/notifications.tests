import calls { Edit }
import test_tabs
import server/scenarios { Checkpoint, checkpoint, last_as_reply, wait }
import ./answers
import ./building
import ./conversation
import ./floor_plan { Placement }
import ./helpers/accounts { id_of, invited, joined, sets_disabled, signed_in }
import ./helpers/alder_court { alder_court, apartment_id, new_resident }
import ./helpers/inboxes { mailed, mailed_by, mails_to }
import ./helpers/lookups { ballot_of }
import ./helpers/screens { screen_of }
import ./helpers/steps { asks, day, issues, placed, replies }
import ./main { play }
import ./people
import ./residents

with scenarios

test "each step is mailed to those it matters to, and to nobody else" {
  play(() => {
    court = alder_court()
    var since = checkpoint()
    id = asks(court.ann, :below, "A secret cello")
    expect mailed(since) == "bo bea"
    body = last_as_reply(since.outgoing_calls("MAIL bo@example.com")).body
    expect body.lines()
      == ["2B is asking for your answer.", "", "https://app.example/requests/{id}"]

    since = checkpoint()
    court.bo.send(Server.conversation.write(id, "How loud?"))
    expect mailed(since) == "admin meg ann al bea"

    since = checkpoint()
    replies(court.bo, id, :agree)
    expect mailed(since) == "admin meg ann al bea"

    since = checkpoint()
    replies(court.bea, id, :agree)
    expect mailed(since) == "ann al bo"

    since = checkpoint()
    issues(court.meg, id)
    expect mailed(since) == "ann al bo bea"
  })
}

test "a complaint about a permission reaches the managers, and so does any other message"
    with test_tabs {
  play(() => {
    (court, admin) = (alder_court(), signed_in("admin"))
    dog = asks(court.ann, :below, "A dog", topic: :pet)
    replies(court.bo, dog, :agree)
    issues(court.meg, dog)
    wait(30s)
    since = checkpoint()
    court.bo.send(Server.conversation.write(dog, "Meg, please revoke"))
    expect mailed(since) == "admin meg ann al bea"
    for login in ["admin", "meg", "ann", "al", "bea"] {
      expect mails_to(login, since)
        == ["There's a new message about 2B's request. https://app.example/requests/{dog}"]
    }

    expect screen_of(court.meg, dog).is_visible("Meg, please revoke")
    expect mailed_by(() => court.meg.send(Server.conversation.write(dog, "What happened?")))
      == "admin ann al bo bea"

    admin.send(Server.residents.move_in(apartment_id(admin, "2C"), id_of(admin, "meg")))
    grill = asks(court.ann, :beside, "A grill", topic: :grill)
    expect mailed_by(() => court.cy.send(Server.conversation.write(grill, "Gas or coal?")))
      == "admin meg ann al"
    expect mailed_by(() => replies(court.cy, grill, :refuse, "Too much smoke")) == "ann al"
  })
}

test "a manager isn't mailed about a message while they're disabled, or once they're demoted" {
  play(() => {
    (court, admin, _) = (alder_court(), signed_in("admin"), invited("max", :manager))
    writing = Server.conversation.write(asks(court.ed, :below), "Is anyone there?")
    expect mailed_by(() => court.ed.send(writing)) == "admin meg max"
    sets_disabled(admin, "max", true)
    admin.send(Server.people.set_role(id_of(admin, "meg"), :resident))
    expect mailed_by(() => court.ed.send(writing)) == "admin"
  })
}

test "a request that needs nobody's answer goes straight to the managers" {
  play(() => {
    (court, since) = (alder_court(), checkpoint())
    _ = asks(court.ed, :below)
    expect mailed(since) == "admin meg"
  })
}

test "the other managers hear each time that an answer makes a request ready, and only then" {
  play(() => {
    court = alder_court()
    court.move_in("meg", "2C")
    id = asks(court.ann, :beside)
    ready = "2B's permission is ready to issue. https://app.example/requests/{id}"
    expect mailed_by(() => replies(court.cy, id, :agree)) == "ann al"
    since = checkpoint()
    expect mailed_by(() => replies(court.meg, id, :agree)) == "admin ann al"
    expect mailed_by(() => replies(court.cy, id, :trial(day(4, 1)))) == "ann al"
    expect mailed_by(() => replies(court.cy, id, :refuse)) == "ann al"
    expect mailed_by(() => replies(court.cy, id, :agree)) == "admin meg ann al"
    expect mails_to("admin", since) == [ready, ready] and mails_to("meg", since) == [ready]
  })
}

test "someone who has moved out, moved in since or been disabled isn't mailed" {
  play(() => {
    court = alder_court()
    id = asks(court.ann, :beside)
    replies(court.cy, id, :agree)
    issues(court.meg, id)
    court.move_out("cy", "2A")
    _ = new_resident(court.meg, "Gil Moreau", "2A")
    sets_disabled(court.meg, "al", true)
    wait(30s)

    since = checkpoint()
    court.meg.send(Server.conversation.write(id, "How is it going?"))
    expect mailed(since) == "admin ann"
  })
}

test "an apartment's name can't break a mail's subject" {
  play(() => {
    court = alder_court()
    door = court.ann.send(Server.building.doors()).first_where(it => it.is_mine) else never
    was = Placement { label: door.label, spot: door.spot }
    _ = court.meg.send(Server.floor_plan.change(door.id, Edit.of(was, Placement {
      ..was,
      label: "2\nBcc: é",
    })))

    since = checkpoint()
    _ = asks(court.ann, :beside)
    expect mailed(since) == "cy"
    moving_out = Server.residents.move_out(door.id, id_of(court.meg, "al"))
    expect mailed_by(() => court.meg.send(moving_out)) == "ann al"
  })
}

// ## What happens at home

test "a refuser hears of a second account in their home, and it hears of their next answer" {
  play(() => {
    court = alder_court()
    id = asks(court.ann, :beside)
    replies(court.cy, id, :refuse)
    wait(30s)
    var since = checkpoint()
    _ = new_resident(court.meg, "Cy Tanaka", "2A", login: "double")
    expect mailed(since) == "cy double"
    expect mails_to("cy", since) == ["Someone has been moved into 2A. https://app.example/building"]

    since = checkpoint()
    replies(court.cy, id, :agree, "A secret")
    expect mailed(since) == "admin meg ann al double"
    expect mails_to("double", since)
      == ["A housemate has answered 2B's request. https://app.example/requests/{id}"]
  })
}

test "a move is mailed to those who lived there just before, but not to whoever made it" {
  play(() => {
    court = alder_court()
    replies(court.cy, asks(court.ann, :beside), :refuse)
    wait(30s)
    since = checkpoint()
    court.move_out("cy", "2A")
    expect mailed(since) == "cy"
    court.move_in("meg", "2A")
    court.move_in("cy", "2A")
    expect mailed(since) == "cy"
    expect mails_to("cy", since) == ["You have been moved out of 2A. https://app.example/"]
    expect mailed_by(() => court.move_out("meg", "2A")) == "cy"
  })
}

test "an answer is mailed to the rest of the apartment, whenever they moved in" {
  play(() => {
    (court, _) = (alder_court(), joined("gil"))
    id = asks(court.ann, :below)
    expect mailed_by(() => replies(court.bo, id, :agree)) == "admin meg ann al bea"
    expect mailed_by(() => court.move_in("gil", "1B")) == "bo bea"
    expect mailed_by(() => replies(court.bea, id, :trial(day(4, 1)))) == "ann al bo gil"
  })
}

test "whoever is moved out is mailed, and so are those who stay" {
  play(() => {
    (court, _) = (alder_court(), joined("gil"))
    court.move_in("gil", "2A")
    wait(30s)
    since = checkpoint()
    court.move_out("cy", "2A")
    expect mailed(since) == "cy gil"
    expect mails_to("gil", since)
      == ["Someone has been moved out of 2A. https://app.example/building"]
  })
}

test "a call that's refused, or moves nobody, mails nobody" {
  play(() => {
    (court, gil) = (alder_court(), joined("gil"))
    (id, home) = (asks(court.ann, :below), apartment_id(court.meg, "1B"))
    replies(court.bo, id, :agree)
    court.move_in("gil", "1B")
    renaming = Edit.of(placed("1B", 1, 2), placed("Garden", 1, 2))
    expect mailed_by(() => {
      court.move_in("bo", "1B")
      court.move_out("ed", "1B")
      expect court.move_in("ed", "1B") fails e and e.kind is :invalid
      expect gil.send(Server.answers.give(ballot_of(court.bo, id), :refuse, "")) fails e
        and e.kind is :forbidden
      _ = court.meg.send(Server.floor_plan.change(home, renaming))
    }) == ""
  })
}

test "invitations count as moves, and those who haven't accepted one get only that" {
  play(() => {
    court = alder_court()
    home = apartment_id(court.meg, "1B")
    inviting_hal = Server.people.invite("Hal Ito", "hal@example.com", none, home)
    inviting_ida = Server.people.invite("Ida Berg", "ida@example.com", none, home)
    expect mailed_by(() => court.meg.send(inviting_hal)) == "bo bea hal"
    expect mailed_by(() => court.meg.send(inviting_ida)) == "bo bea ida"
    expect mailed_by(() => court.meg.send(Server.people.withdraw(id_of(court.meg, "ida"))))
      == "bo bea"

    // Inviting someone again moves nobody.
    expect mailed_by(() => court.meg.send(inviting_hal)) == "hal"
    expect mailed_by(() => court.move_out("hal", "1B")) == "bo bea"
  })
}
