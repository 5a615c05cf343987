import test_tabs { css }
import server/scenarios { TestClient, checkpoint, wait }
import ./alder_court { alder_court }
import ./answers { day, replies, status_of }
import ./decisions { basis_of, issues }
import ./main { play }
import ./notifications { mailed_by, mails_to }
import ./requests { Way, asks, awaited, can_see, drawn_marks, ticked }
import ./overview

with scenarios

pub fn adds(manager: TestClient, id: Str, way: Way, note: Note = "This is a hard floor.") {
  manager.send(Server.directions.add(id, way.reach(), note))
}

pub fn directions_of(client: TestClient, id: Str) -> Text {
  client.send(Server.requests.detail(id)).summary.subject.reach.in_words()
}

pub fn events_in(client: TestClient, id: Str) -> List<(Text, state.Event)> {
  client.send(Server.requests.detail(id)).messages.map(message => (message.author, message.event))
}

fn is_asked(client: TestClient, id: Str) -> Bool {
  client.send(Server.overview.cards())
    .any(card => card.summary.id == id and card.pile is :to_answer)
}

test "only a manager adds a direction, with a reason, and only one that's new" {
  play(() => {
    court = alder_court()
    id = asks(court.cy, :above, topic: :other)
    replies(court.flo, id, :agree)
    expect mailed_by(() => {
      for resident in [court.cy, court.flo] {
        expect adds(resident, id, :below) fails e and e.message == "Only a manager can do that."
      }

      expect adds(court.ed, id, :below) fails e and e.kind is :not_found
      expect adds(court.meg, id, :below, " ") fails e and e.message == "Give them a reason."
      for way in [Way.above, :nowhere] {
        expect adds(court.meg, id, way) fails e
          and e.message == "Pick a direction that it doesn't have yet."
      }
    }) == ""

    expect directions_of(court.cy, id) == "above" and events_in(court.cy, id).size == 1
  })
}

test "those whom an added direction reaches are asked, see it all, and can refuse" {
  play(() => {
    court = alder_court()
    id = asks(court.cy, :above, topic: :other)
    replies(court.flo, id, :agree)
    wait(30s)
    since = checkpoint()
    expect mailed_by(() => adds(court.meg, id, :below_and_above)) == "cy ed"
    link = "https://app.example/requests/{id}"
    expect mails_to("cy", since) == ["A direction has been added to 2A's request. {link}"]
    expect mails_to("ed", since) == ["2A is asking for your answer. {link}"]

    expect events_in(court.ed, id)
      == [("Flo Haddad", :answered(:agree)), ("meg", :added(Way.below.reach(), :reason))]
    expect is_asked(court.ed, id) and not is_asked(court.flo, id) and not can_see(court.bo, id)
    replies(court.ed, id, :refuse)
    expect issues(court.meg, id) fails e and e.message == "A neighbor has refused."
  })
}

test "a request stays ready to issue if the added direction reaches nobody" {
  play(() => {
    court = alder_court()
    id = asks(court.ed, :beside, topic: :pet)
    replies(court.bo, id, :agree)
    expect mailed_by(() => adds(court.meg, id, :below)) == "ed"
    expect directions_of(court.bo, id) == "below and beside"
    expect status_of(court.ed, id) == :open(:agreed(none))
  })
}

test "a manager can't add a direction to a request that's closed or lapsed" {
  play(() => {
    court = alder_court()
    id = asks(court.cy, :above)
    replies(court.flo, id, :agree)
    match each(1, 2, 3, 4) {
      1 => issues(court.meg, id)
      2 => court.meg.send(Server.decisions.decline(basis_of(court.meg, id), "No"))
      3 => court.cy.send(Server.decisions.withdraw(basis_of(court.cy, id), ""))
      else => court.move_out("cy", "2A")
    }

    expect adds(court.meg, id, :below) fails e and e.kind is :forbidden
    expect directions_of(court.meg, id) == "above"
    expect not court.meg.send(Server.requests.detail(id)).allowed.has(:add_direction)
  })
}

// ## Through the page

test "a manager adds directions, and a new neighbor reads why" with test_tabs {
  play(() => {
    court = alder_court()
    id = asks(court.cy, :above, topic: :other)
    replies(court.flo, id, :agree)
    expect not court.cy.open_tab("/requests/{id}").is_visible("Add a direction")
    tab = court.meg.open_tab("/requests/{id}")
    tab.click("Add a direction")
    expect ticked(tab) == ["Above"] and tab.is_disabled("Above")
    tab.click("All around")
    tab.click("Add")
    expect tab.is_visible("Give them a reason.")
    tab.type("Reason", "This is a hard floor.")
    tab.click("Add")
    expect tab.count(css("dialog")) == 0 and not tab.is_visible("Add a direction")

    ed = court.ed.open_tab("/requests/{id}")
    expect ed.is_visible("Cy Tanaka in 2A · Mar 1, 2027 · Affects those all around")
    expect drawn_marks(ed) == ["Loft: Agreed", "2A: Asking", "2B: To answer", "1A: To answer"]
    expect ed.texts(css(".conversation li p")) == [
      "Flo Haddad (Loft) agreed",
      "meg (manager) added those below and beside",
      "This is a hard floor.",
    ]
  })
}
