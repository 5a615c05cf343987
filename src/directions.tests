import test_tabs { css }
import server/scenarios { TestClient, checkpoint, wait }
import ./helpers/accounts { invited }
import ./helpers/alder_court { alder_court }
import ./helpers/inboxes { mailed_by, mails_to }
import ./helpers/lookups { awaited, can_see, directions_of, events_in, status_of }
import ./helpers/screens { drawn_marks, screen_of, ticked }
import ./helpers/steps { Way, adds, asks, day, declines, issues, replies, sets_rule, withdraws }
import ./main { play }
import ./overview
import ./requests

with scenarios

fn is_asked(client: TestClient, id: Str) -> Bool {
  client.send(Server.overview.cards())
    .any(card => card.summary.id == id and card.pile is :to_answer)
}

test "only a manager adds a direction, with a reason, and only one that's new" {
  play(() => {
    court = alder_court()
    id = asks(court.cy, :above, topic: :other)
    replies(court.flo, id, :agree)
    expect mailed_by(() => {
      for resident in [court.cy, court.flo] {
        expect adds(resident, id, :below) fails e and e.message == "Only a manager can do that."
      }

      expect adds(court.ed, id, :below) fails e and e.kind is :not_found
      expect adds(court.meg, id, :below, " ") fails e and e.message == "Give them a reason."
      for way in [Way.above, :nowhere] {
        expect adds(court.meg, id, way) fails e
          and e.message == "Pick a direction that it doesn't have yet."
      }
    }) == ""

    expect directions_of(court.cy, id) == "above" and events_in(court.cy, id).size == 1
  })
}

test "those whom an added direction reaches are asked, see it all, and can refuse" {
  play(() => {
    court = alder_court()
    id = asks(court.cy, :above, topic: :other)
    replies(court.flo, id, :agree)
    wait(30s)
    since = checkpoint()
    expect mailed_by(() => adds(court.meg, id, :below_and_above)) == "cy ed"
    link = "https://app.example/requests/{id}"
    expect mails_to("cy", since) == ["A direction has been added to 2A's request. {link}"]
    expect mails_to("ed", since) == ["2A is asking for your answer. {link}"]

    expect events_in(court.ed, id)
      == [("Flo Haddad", :answered(:agree)), ("meg", :added(Way.below.reach(), :reason))]
    expect is_asked(court.ed, id) and not is_asked(court.flo, id) and not can_see(court.bo, id)
    replies(court.ed, id, :refuse)
    expect issues(court.meg, id) fails e and e.message == "A neighbor has refused."
  })
}

test "a request stays ready to issue if the added direction reaches nobody" {
  play(() => {
    court = alder_court()
    id = asks(court.ed, :beside, topic: :pet)
    replies(court.bo, id, :agree)
    expect mailed_by(() => adds(court.meg, id, :below)) == "ed"
    expect directions_of(court.bo, id) == "below and beside"
    expect status_of(court.ed, id) == :open(:agreed(none))
  })
}

test "a manager can't add a direction to a request that's closed or lapsed" {
  play(() => {
    court = alder_court()
    id = asks(court.cy, :above)
    replies(court.flo, id, :agree)
    match each(1, 2, 3, 4) {
      1 => issues(court.meg, id)
      2 => declines(court.meg, id, "No")
      3 => withdraws(court.cy, id)
      else => court.move_out("cy", "2A")
    }

    expect adds(court.meg, id, :below) fails e and e.kind is :forbidden
    expect directions_of(court.meg, id) == "above"
    expect not court.meg.send(Server.requests.detail(id)).allowed.has(:add_direction)
  })
}

// ## When a house rule changes

test "an open request gains its rule's new direction, and has to wait for those it reaches"
    with test_tabs {
  play(() => {
    (court, (max, _)) = (alder_court(), invited("max", :manager))
    (piano, pet) = (asks(court.ann, :beside), asks(court.ann, :beside, topic: :pet))
    for id in [piano, pet] { replies(court.cy, id, :agree) }
    tab = screen_of(court.meg, piano)
    tab.click("Issue the permission")

    expect mailed_by(() => sets_rule(max, :piano, :below)) == "ann al bo bea"
    expect directions_of(court.bo, piano) == "below and beside"
    expect drawn_marks(tab) == ["2A: Agreed", "2B: Asking", "2C: Vacant", "1B: To answer"]
    expect tab.texts(css(".conversation li p")) == [
      "Cy Tanaka (2A) agreed",
      "max (manager) added those below, because the house rule changed",
    ]
    expect directions_of(court.cy, pet) == "beside" and events_in(court.cy, pet).size == 1

    // The first press is stopped by the page, and the second by the server.
    for _ in 0..2 { tab.click("Issue") }
    expect tab.is_visible("Some neighbors still have to answer.")
    expect status_of(court.ann, piano) == :open(:waiting)
    replies(court.bo, piano, :trial(day(4, 1)))
    issues(court.meg, piano)
    expect status_of(court.ann, piano) == :permitted(day(4, 1))
  })
}

test "each request gains just what it lacks, and keeps it when the rule changes again" {
  play(() => {
    court = alder_court()
    ids = [Way.below, :above_and_beside, :below_and_above].map(way => asks(court.ann, way))
    sets_rule(court.meg, :piano, :below_and_above)
    expect mailed_by(() => sets_rule(court.meg, :piano, :above)) == ""
    expect ids.map(id => directions_of(court.ann, id))
      == ["below and above", "all around", "below and above"]
    expect ids.map(id => events_in(court.ann, id).map(it => it.1))
      == [[:added(Way.above.reach(), :house_rule)], [:added(Way.below.reach(), :house_rule)], []]
  })
}

test "a decided request stays as it was, whatever its rule becomes" with test_tabs {
  play(() => {
    court = alder_court()
    (issued, withdrawn) = (asks(court.ann, :beside), asks(court.ann, :beside))
    replies(court.cy, issued, :agree)
    issues(court.meg, issued)
    withdraws(court.ann, withdrawn)

    expect mailed_by(() => sets_rule(court.meg, :piano, :all_around)) == ""
    expect status_of(court.ann, issued) == :permitted(none)
    for id in [issued, withdrawn] {
      expect adds(court.meg, id, :below) fails e and e.kind is :forbidden
      expect directions_of(court.ann, id) == "beside"
      expect not can_see(court.bo, id) and not can_see(court.flo, id)
    }

    tab = screen_of(court.ann, withdrawn)
    tab.click("Ask again")
    expect ticked(tab) == ["Below", "Above", "Beside", "All around"]
  })
}

test "a lapsed request gains a direction in silence, and asks for it once it's back" {
  play(() => {
    court = alder_court()
    id = asks(court.cy, :above, topic: :hard_floor)
    replies(court.flo, id, :agree)
    court.move_out("cy", "2A")
    expect adds(court.meg, id, :below) fails e and e.kind is :forbidden
    for way in [Way.below, :nowhere] {
      expect mailed_by(() => sets_rule(court.meg, :hard_floor, way)) == ""
      expect not can_see(court.ed, id) and can_see(court.flo, id)
    }

    court.move_in("cy", "2A")
    expect directions_of(court.cy, id) == "below and above" and awaited(court.cy, id) == ["1A"]
    expect status_of(court.cy, id) == :open(:waiting) and is_asked(court.ed, id)
  })
}

// ## Through the page

test "a manager adds directions, and a new neighbor reads why" with test_tabs {
  play(() => {
    court = alder_court()
    id = asks(court.cy, :above, topic: :other)
    replies(court.flo, id, :agree)
    expect not screen_of(court.cy, id).is_visible("Add a direction")
    tab = screen_of(court.meg, id)
    tab.click("Add a direction")
    expect ticked(tab) == ["Above"] and tab.is_disabled("Above")
    tab.click("All around")
    tab.click("Add")
    expect tab.is_visible("Give them a reason.")
    tab.type("Reason", "This is a hard floor.")
    tab.click("Add")
    expect tab.count(css("dialog")) == 0 and not tab.is_visible("Add a direction")

    ed = screen_of(court.ed, id)
    expect ed.is_visible("Cy Tanaka in 2A · Mar 1, 2027 · Affects those all around")
    expect drawn_marks(ed) == ["Loft: Agreed", "2A: Asking", "2B: To answer", "1A: To answer"]
    expect ed.texts(css(".conversation li p")) == [
      "Flo Haddad (Loft) agreed",
      "meg (manager) added those below and beside",
      "This is a hard floor.",
    ]
  })
}
