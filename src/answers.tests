import test_tabs { css }
import server/scenarios { TestClient, becomes_true, wait }
import ./helpers/alder_court { alder_court, new_resident }
import ./helpers/lookups { awaited, ballot_of, can_see, status_of }
import ./helpers/screens { drawn_marks, screen_of }
import ./helpers/steps { asks, day, issues, replies }
import ./main { play }
import ./requests

with scenarios

test "a request is agreed once every occupied apartment has, until the earliest trial date" {
  play(() => {
    court = alder_court()
    id = asks(court.ann)
    replies(court.flo, id, :trial(day(6, 1)))
    replies(court.cy, id, :agree)
    expect status_of(court.ann, id) == :open(:waiting) and awaited(court.ann, id) == ["1B"]
    replies(court.bo, id, :trial(day(4, 15)))
    expect status_of(court.ann, id) == :open(:agreed(day(4, 15)))
  })
}

test "an apartment has one answer, which any of its residents can change" {
  play(() => {
    court = alder_court()
    id = asks(court.ann, :below)
    replies(court.bo, id, :refuse)
    expect status_of(court.ann, id) == :open(:refused)
    replies(court.bea, id, :agree)
    expect status_of(court.ann, id) == :open(:agreed(none))
    expect ballot_of(court.bo, id).value.choice == :agree
  })
}

test "nobody else can answer for an apartment, even with its ballot" {
  play(() => {
    court = alder_court()
    id = asks(court.ann)
    forged = Server.answers.give(ballot_of(court.bo, id), :agree, "")
    for client in [court.ann, court.meg] {
      expect client.send(Server.requests.detail(id)).ballot is none
      expect client.send(forged) fails e
        and e.message == "Only the neighbors who were asked can answer."
    }

    expect court.ed.send(forged) fails e and e.kind is :not_found
    expect court.cy.send(forged) fails e and e.code == "changed_elsewhere"
    expect awaited(court.ann, id) == ["Loft", "2A", "1B"]
  })
}

test "a manager who lives here answers for their own apartment alone, and still needs consent" {
  play(() => {
    court = alder_court()
    court.move_in("meg", "2C")
    id = asks(court.ann, :beside)
    replies(court.meg, id, :agree)
    expect awaited(court.ann, id) == ["2A"]
    expect issues(court.meg, asks(court.meg, :beside)) fails e and e.kind is :forbidden
  })
}

test "a housemate's answer isn't overwritten unread" {
  play(() => {
    court = alder_court()
    id = asks(court.ann, :below)
    stale = ballot_of(court.bea, id)
    replies(court.bo, id, :refuse)
    expect court.bea.send(Server.answers.give(stale, :agree, "")) fails e
      and e.message.starts_with("Your apartment's answer has changed")
    expect status_of(court.ann, id) == :open(:refused)
  })
}

test "a trial can't end in the past, and has to be given again once its date has passed" {
  play(() => {
    court = alder_court()
    id = asks(court.ann, :below)
    expect replies(court.bo, id, :trial(day(2, 28))) fails e and e.message.contains("has passed")
    replies(court.bo, id, :trial(day(3, 1)))
    expect status_of(court.ann, id) == :open(:agreed(day(3, 1)))
    wait(15h)
    expect status_of(court.ann, id) == :open(:waiting)
  })
}

test "an answer stands until everyone who lived there then has moved out" {
  play(() => {
    court = alder_court()
    id = asks(court.ann, :below)
    replies(court.bo, id, :agree)
    gil = new_resident(court.meg, "Gil Moreau", "1B")
    court.move_out("bo", "1B")
    expect status_of(gil, id) == :open(:agreed(none))
    court.move_out("bea", "1B")
    expect status_of(gil, id) == :open(:waiting)
  })
}

test "a request lapses when its household leaves, and only those who answered still see it" {
  play(() => {
    court = alder_court()
    id = asks(court.cy)
    replies(court.ed, id, :agree)
    ballot = ballot_of(court.ed, id)
    court.move_out("cy", "2A")
    expect status_of(court.ed, id) == :lapsed and not can_see(court.flo, id)
    expect court.ed.send(Server.answers.give(ballot, :refuse, "")) fails e
      and e.message == "The household that asked has moved out."
  })
}

// ## Through the page

test "neighbors answer, and the asker's diagram follows" with test_tabs {
  play(() => {
    court = alder_court()
    address = "/requests/{asks(court.ann)}"
    (ann, bo, flo) =
      (court.ann.open_tab(address), court.bo.open_tab(address), court.flo.open_tab(address))
    expect not ann.is_visible("Your apartment's answer")

    bo.click("Allow a trial")
    expect bo.value("Last day of the trial") == "2027-04-01"
    bo.type("Last day of the trial", "2027-04-15")
    bo.type("A note, if you like", "Not after nine, please.")
    bo.click("Send the answer")
    expect bo.is_visible("Your apartment allows a trial until Apr 15, 2027.")
    flo.click("Refuse")
    flo.click("Send the answer")

    marks: List<Text> = [
      "Loft: Refused",
      "2A: To answer",
      "2B: Asking",
      "2C: Vacant",
      "1B: Trial to Apr 15, 2027",
    ]
    expect becomes_true(15s, () => drawn_marks(ann) == marks)
    expect ann.texts(css(".door.is-danger strong")) == ["Loft"]
    expect ann.texts(css(".door.is-warning small")) == ["Bo Lindqvist", "Bea Marchetti"]

    flo.click("Change the answer")
    flo.click("Allow a trial")
    flo.click("Leave it as it is")
    expect flo.is_visible("Your apartment has refused.")
    flo.click("Change the answer")
    flo.click("Agree")
    flo.click("Send the answer")
    ann.type("Add a message", "Thank you!")
    ann.click("Send")
    expect ann.texts(css(".deed")) == [
      "Bo Lindqvist (1B) allowed a trial until Apr 15, 2027",
      "Flo Haddad (Loft) refused",
      "Flo Haddad (Loft) agreed",
      "Ann Okafor (2B) wrote",
    ]
    expect ann.texts(css(".conversation .written")) == ["Not after nine, please.", "Thank you!"]
  })
}

test "someone who is still typing is told of their housemate's answer" with test_tabs {
  play(() => {
    court = alder_court()
    id = asks(court.ann, :below)
    tab = screen_of(court.bea, id)
    tab.click("Agree")
    tab.type("A note, if you like", "Lovely!")
    replies(court.bo, id, :refuse)
    expect becomes_true(15s, () => tab.is_visible("Your apartment has refused."))

    tab.click("Send the answer")
    expect status_of(court.ann, id) == :open(:refused) and tab.has_text(css(".answer"), "changed")
    expect tab.value("A note, if you like") == "Lovely!"
    tab.click("Send the answer")
    expect status_of(court.ann, id) == :open(:agreed(none))
  })
}

test "a neighbor whose trial date has passed is asked again" with test_tabs {
  play(() => {
    court = alder_court()
    id = asks(court.ann, :below)
    replies(court.bo, id, :trial(day(3, 1)))
    wait(15h)
    tab = screen_of(court.bo, id)
    expect drawn_marks(tab) == ["2B: Asking", "1B: Trial date passed"]
    expect tab.is_visible("0 of 1 answered. Still to answer: 1B.")
    expect tab.has_text(css(".answer"), "ran out on Mar 1, 2027")
      and tab.is_visible("Send the answer")
  })
}
