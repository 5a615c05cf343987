// An apartment's answer stays in the hands of those who lived there when it was given.
import calls { Seen }
import test_tabs { css }
import server/scenarios { TestClient, wait }
import ../share/consent { Choice }
import ./answers { Ballot }
import ./conversation
import ./helpers/accounts { joined }
import ./helpers/alder_court { alder_court, new_resident }
import ./helpers/lookups { ballot_of, status_of }
import ./helpers/steps { asks, day, issues, replies }
import ./main { play }
import ./requests

with scenarios

const came_later =
  "Your apartment answered before you moved in. Only those who lived there then can change that."

// They're turned down if they send their housemate's ballot, and aren't offered one.
fn expect_no_say(newcomer: TestClient, seen: Seen<Ballot>) {
  for choice in [Choice.agree, :trial(day(4, 1)), :refuse] {
    expect newcomer.send(Server.answers.give(seen, choice, "")) fails e and e.message == came_later
  }

  expect newcomer.send(Server.requests.detail(seen.value.request_id)).ballot is none
}

test "a second account under the refuser's name can read and write, but can't answer" {
  play(() => {
    court = alder_court()
    id = asks(court.ann, :beside)
    replies(court.cy, id, :refuse)
    double = new_resident(court.meg, "Cy Tanaka", "2A", login: "double")
    double.send(Server.conversation.write(id, "I've changed my mind."))
    expect_no_say(double, ballot_of(court.cy, id))
    expect double.send(Server.requests.detail(id)).messages.map(message => message.event)
      == [:answered(:refuse), :wrote]
    expect status_of(double, id) == :open(:refused)
    expect issues(court.meg, id) fails e and e.message == "A neighbor has refused."

    replies(court.cy, id, :agree)
    expect status_of(court.meg, id) == :open(:agreed(none))
  })
}

test "a manager who gets into the refuser's apartment can't change its answer" {
  play(() => {
    court = alder_court()
    id = asks(court.ann, :beside)
    replies(court.cy, id, :refuse)
    court.move_out("cy", "2A")
    court.move_in("meg", "2A")
    court.move_in("cy", "2A")
    expect_no_say(court.meg, ballot_of(court.cy, id))
    expect status_of(court.meg, id) == :open(:refused)
  })
}

test "a newcomer can change an answer that's given after they came" {
  play(() => {
    (court, gil) = (alder_court(), joined("gil"))
    id = asks(court.ann, :below)
    replies(court.bo, id, :agree)
    court.move_in("gil", "1B")
    expect_no_say(gil, ballot_of(court.bo, id))
    replies(court.bea, id, :trial(day(4, 1)))
    replies(gil, id, :refuse)
    expect status_of(court.ann, id) == :open(:refused)
  })
}

test "a trial whose date has passed isn't a newcomer's to answer, until the others have left"
    with test_tabs {
  play(() => {
    (court, gil) = (alder_court(), joined("gil"))
    id = asks(court.ann, :beside)
    replies(court.cy, id, :trial(day(3, 2)))
    court.move_in("gil", "2A")
    wait(48h)
    expect court.cy.open_tab("/").texts(css(".pile h2")) == ["Waiting for your answer"]
    tab = gil.open_tab("/")
    expect tab.texts(css(".pile h2")) == ["Next door"]
    tab.click("A piano")
    expect tab.texts(css(".answer p")) == [came_later] and tab.count(css(".answer button")) == 0
    expect_no_say(gil, ballot_of(court.cy, id))

    court.move_out("cy", "2A")
    tab.reload()
    expect not tab.is_visible(came_later)
    tab.click("Agree")
    tab.click("Send the answer")
    expect status_of(court.meg, id) == :open(:agreed(none))
  })
}
