import calls { Seen }
import test_tabs { BrowserTab, css }
import server/scenarios { TestClient, anonymous, wait }
import ../share/geometry { Reach, Side }
import ../share/subject { Title, Topic }
import ./floor_plan
import ./helpers/accounts { joined }
import ./helpers/alder_court { alder_court, apartment_id, new_resident }
import ./helpers/inboxes { mailed_by }
import ./helpers/lookups { awaited, can_see }
import ./helpers/screens { box_labels, drawn_cells, drawn_marks, screen_of, ticked }
import ./helpers/steps { Way, asks, day, issues, placed, replies }
import ./main { play }

with scenarios

test "the floor plan decides who is asked" {
  play(() => {
    court = alder_court()
    expect awaited(court.ann, asks(court.ann, :below)) == ["1B"]
    expect awaited(court.ann, asks(court.ann, :above)) == ["Loft"]
    expect awaited(court.ann, asks(court.ann, :beside)) == ["2A"]
    expect awaited(court.ann, asks(court.ann, :all_around)) == ["Loft", "2A", "1B"]
    expect awaited(court.flo, asks(court.flo, :below)) == ["2A", "2B"]
    expect awaited(court.bo, asks(court.bo, :below)).is_empty()
  })
}

test "a request for two directions goes to just those, and its permit names them" with test_tabs {
  play(() => {
    court = alder_court()
    var id: Text = ""
    expect mailed_by(() => {
      id = asks(court.ann, :above_and_beside, "A grill", topic: :grill)
    }) == "cy flo"

    expect not can_see(court.bo, id)
    tab = screen_of(court.ann, id)
    expect drawn_marks(tab) == ["Loft: To answer", "2A: To answer", "2B: Asking", "2C: Vacant"]
    expect tab.is_visible("Ann Okafor in 2B · Mar 1, 2027 · Affects those above and beside")

    replies(court.flo, id, :trial(day(6, 1)))
    replies(court.cy, id, :agree)
    issues(court.meg, id)
    tab.reload()
    expect tab.texts(css(".permit dd"))[..2] == ["June 1, 2027", "Those above and beside"]
  })
}

test "only the household, the neighbors who have a say and the managers see a request" {
  play(() => {
    court = alder_court()
    id = asks(court.ann, :below)
    for client in [court.ann, court.al, court.bo, court.bea, court.meg] {
      expect can_see(client, id)
    }

    for client in [court.cy, court.ed, court.flo, joined("mal")] { expect not can_see(client, id) }
    expect anonymous().send(Server.requests.detail(id)) fails e and e.kind is :signed_out
  })
}

test "only someone who lives here can ask" {
  play(() => {
    for client in [alder_court().meg, joined("mal")] {
      expect asks(client) fails e
        and e.message == "Only someone who lives here can ask for an exception."
    }
  })
}

test "someone who moves in next door gets a say, and someone who moves out loses it" {
  play(() => {
    court = alder_court()
    id = asks(court.ann, :beside)
    gil = new_resident(court.meg, "Gil Moreau", "2C")
    court.move_out("cy", "2A")
    expect awaited(gil, id) == ["2C"] and not can_see(court.cy, id)
  })
}

test "the next household doesn't see what the last one asked for" {
  play(() => {
    court = alder_court()
    id = asks(court.cy)
    gil = new_resident(court.meg, "Gil Moreau", "2A")
    expect can_see(gil, id)
    court.move_out("cy", "2A")
    expect not can_see(gil, id)
  })
}

test "a lapsed request's diagram names the household that asked, and not the next one" {
  play(() => {
    court = alder_court()
    id = asks(court.cy)
    court.move_out("cy", "2A")
    _ = new_resident(court.meg, "Gil Moreau", "2A")
    diagram = court.meg.send(Server.requests.detail(id)).diagram
    expect diagram.first_where(tile => tile.mark is :asking)?.names == ["Cy Tanaka"]
  })
}

test "a request can still be read after its apartment is removed" {
  play(() => {
    court = alder_court()
    (id, home) = (asks(court.cy), apartment_id(court.meg, "2A"))
    court.move_out("cy", "2A")
    court.meg.send(Server.floor_plan.remove(home, Seen.of(placed("2A", 2, 1))))
    summary = court.meg.send(Server.requests.detail(id)).summary
    expect summary.apartment == "2A" and summary.status == :lapsed
    expect issues(court.meg, id) fails e and e.message == "The household that asked has moved out."
  })
}

test "the next household below doesn't see a request that was closed before it came" {
  play(() => {
    court = alder_court()
    id = asks(court.cy, :below)
    replies(court.ed, id, :agree)
    issues(court.meg, id)
    gil = new_resident(court.meg, "Gil Moreau", "1A")
    expect can_see(gil, id)
    court.move_out("ed", "1A")
    court.move_in("ed", "1C")
    expect not can_see(gil, id) and not can_see(court.ed, id) and can_see(court.cy, id)
  })
}

// ## Through the page

test "a resident sees who each direction goes to, and asks" with test_tabs {
  play(() => {
    tab = alder_court().ann.open_tab("/ask")
    expect tab.is_visible("This goes to Loft, 2A, and 1B.")
    tab.click("Hard floor")
    expect ticked(tab) == ["Below"] and drawn_marks(tab) == ["2B: Asking", "1B: To answer"]
    tab.click("Beside")
    expect tab.is_visible("This goes to 2A and 1B.")
    tab.click("Below")
    expect drawn_marks(tab) == ["2A: To answer", "2B: Asking", "2C: Vacant"]
    expect tab.is_visible("This goes to 2A.")

    tab.type("In a few words", " ")
    tab.click("Send the request")
    expect tab.is_visible("Enter a few words, up to 80 characters.")
    tab.type("In a few words", "Oak boards")
    tab.click("Send the request")
    expect tab.texts(css("h1")) == ["Oak boards"] and tab.address().starts_with("/requests/")
    expect tab.is_visible("Ann Okafor in 2B · Mar 1, 2027 · Affects those beside")
    expect drawn_marks(tab) == ["2A: To answer", "2B: Asking", "2C: Vacant"]
  })
}

test "a request with no direction is refused, and what was typed stays" with test_tabs {
  play(() => {
    court = alder_court()
    tab = court.ann.open_tab("/ask")
    tab.type("In a few words", "A piano")
    tab.click("All around")
    expect ticked(tab).is_empty() and tab.is_visible("No direction is ticked yet.")
    tab.click("Send the request")
    expect tab.is_visible("Pick at least one direction.")
      and tab.value("In a few words") == "A piano"
    expect court.meg.send(Server.requests.list()).is_empty()
  })
}

test "picking a topic leaves the directions that the resident has picked" with test_tabs {
  play(() => {
    court = alder_court()
    tab = court.ann.open_tab("/ask")
    tab.click("Beside")
    tab.click("Balcony grill")
    tab.type("In a few words", "A gas grill")
    tab.click("Send the request")
    expect court.ann.send(Server.requests.list())[0].subject.reach == Way.below_and_above.reach()
  })
}

test "the space bar picks a direction too, and the next request starts afresh" with test_tabs {
  play(() => {
    court = alder_court()
    tab = court.ann.open_tab("/ask")
    tab.press_in("Below", "space")
    tab.click("Hard floor")
    tab.type("In a few words", "Oak boards")
    tab.click("Send the request")
    expect court.ann.send(Server.requests.list())[0].subject.reach == Way.above_and_beside.reach()
    tab.click("Ask")
    expect tab.value("In a few words") == "" and tab.is_checked("All around")
  })
}

type Filling = topic(Topic) | side(Side) | all_around | title | details | reload
type Fillings = List<Filling> where it.size <= 6

test "a request is sent as it was filled in, in any order and through a reload" (
  fillings: Fillings,
  is_asking_again: Bool,
) with test_tabs {
  set_time_limit(3m)
  play(() => {
    court = alder_court()
    address = if is_asking_again { "/ask/{asks(court.ann, :beside, "A cello")}" } else { "/ask" }
    tab = court.ann.open_tab(address)
    var topic = Topic.piano, title: Text = "A cello", details: Text = ""
    var picked: Reach? = if is_asking_again { Way.beside.reach() } else { none }
    if not is_asking_again { tab.type("In a few words", title) }
    for i, filling in fillings {
      match filling {
        :topic(new_topic) => {
          topic = new_topic
          tab.click(topic_labels[Int(topic)])
        }
        :side(side) => {
          was = picked else ticked_reach(tab)
          picked = Reach.of(it => was.covers(it) != (it == side))
          tab.click(box_labels[Int(side)])
        }
        :all_around => {
          was = picked else ticked_reach(tab)
          picked = Reach.of(_ => was != Way.all_around.reach())
          tab.click("All around")
        }
        :title => {
          title = "Title {i}"
          tab.type("In a few words", title)
        }
        :details => {
          details = "Details {i}"
          tab.type("Details", details)
        }
        :reload => {
          wait(3s)
          tab.reload()
        }
      }
    }

    // A request needs a direction.
    if picked == Way.nowhere.reach() {
      picked = Way.below.reach()
      tab.click("Below")
    }

    shown = ticked_reach(tab)
    tab.click("Send the request")
    sent = court.ann.send(Server.requests.list()).first()?.subject
    expect sent == Subject { topic, title, details, reach: picked else shown }
  })
}

const topic_labels: List<Text> = [
  "Piano or music", "Hard floor", "Balcony grill", "Pet", "Renovation", "Something else",
]

fn ticked_reach(tab: BrowserTab) -> Reach {
  Reach.of(side => tab.is_checked(box_labels[Int(side)]))
}

test "the diagram shows just the apartments that touch, each in its place" with test_tabs {
  play(() => {
    tab = alder_court().ed.open_tab("/ask")
    tab.click("Hard floor")
    expect tab.is_visible("Nobody lives there, so it goes straight to the manager.")
    expect drawn_cells(tab) == [
      "2A row 1, columns 1 to 1",
      "2B row 1, columns 2 to 2",
      "1A row 2, columns 1 to 1",
      "1B row 2, columns 2 to 2",
    ]
  })
}

test "a wide neighbor is cut off at the diagram's edge" with test_tabs {
  play(() => {
    court = alder_court()
    _ = court.meg.send(Server.floor_plan.add(placed("Shop", 0, 1, width: 6)))
    expect drawn_cells(court.ed.open_tab("/ask")).last() == "Shop row 3, columns 1 to 2"
  })
}

test "asking again starts from the earlier request" with test_tabs {
  play(() => {
    court = alder_court()
    tab = court.al.open_tab("/ask/{asks(court.ann, :above_and_beside, "A cello")}")
    expect tab.value("In a few words") == "A cello" and ticked(tab) == ["Above", "Beside"]
    tab.click("Send the request")
    expect court.flo.send(Server.requests.list()).map(it => it.asked_by)
      == ["Al Okafor", "Ann Okafor"]
  })
}

test "the full list has each request that concerns someone, with its last day" with test_tabs {
  play(() => {
    court = alder_court()
    expect court.flo.open_tab("/requests").is_visible("There are no requests yet.")
    cello = asks(court.ann, :below, "A cello")
    replies(court.bo, cello, :trial(day(4, 2)))
    issues(court.meg, cello)
    _ = asks(court.ed, :beside, "A tuba")
    _ = asks(court.flo, :below, "A harp")

    tab = court.bo.open_tab("/requests")
    expect tab.texts(css("tbody tr:nth-child(2) td")) == [
      "A cello", "2B", "Ann Okafor", "Piano or music", "Mar 1, 2027", "Permitted", "Apr 2, 2027",
    ]
    expect tab.texts(css(".row-link")) == ["A tuba", "A cello"]
    expect court.meg.open_tab("/requests").texts(css(".row-link"))
      == ["A harp", "A tuba", "A cello"]
  })
}

test "the full list still has a trial's last day once it has ended" with test_tabs {
  play(() => {
    court = alder_court()
    id = asks(court.ann, :below)
    replies(court.bo, id, :trial(day(3, 2)))
    issues(court.meg, id)
    wait(48h)
    expect court.meg.open_tab("/requests").texts(css("tbody td"))[5..] == ["Ended", "Mar 2, 2027"]
  })
}
