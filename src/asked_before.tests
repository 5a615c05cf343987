// The list of earlier requests on a request's screen.
import calls { Seen }
import test_tabs { BrowserTab, css }
import server/scenarios { TestClient, becomes_true, kill, start, wait }
import ../share/subject { Title }
import ./floor_plan
import ./helpers/accounts { signed_in }
import ./helpers/alder_court { alder_court, apartment_id, new_resident }
import ./helpers/inboxes { mailed_by }
import ./helpers/lookups { awaited, can_see }
import ./helpers/screens { screen_of }
import ./helpers/steps { adds, asks, day, declines, issues, placed, replies, revokes, withdraws }
import ./main { play }
import ./requests

with scenarios

// The titles that the server lists, and how many it leaves over.
fn history(client: TestClient, id: Str) -> (List<Text>, Int) {
  sent = client.send(Server.requests.detail(id)).history
  (sent.newest.map(summary => Text(summary.subject.title)), sent.left_over)
}

test "a request lists only those that were asked before it, even across a restart" {
  play(() => {
    court = alder_court()
    (first, second) = (asks(court.ann, :below, "A cello"), asks(court.al, :below, "A harp"))
    kill()
    start([])
    third = asks(court.ann, :below, "A tuba")
    expect history(court.bo, first) == ([], 0)
    expect history(court.bo, second) == (["A cello"], 0)
    expect history(court.bo, third) == (["A harp", "A cello"], 0)
  })
}

test "a neighbor isn't told of an earlier request until it reaches them" {
  play(() => {
    court = alder_court()
    (cello, harp) = (asks(court.ann, :below, "A cello"), asks(court.ann, :all_around, "A harp"))
    expect history(court.bo, harp) == (["A cello"], 0) and history(court.cy, harp) == ([], 0)
    adds(court.meg, cello, :beside)
    expect history(court.cy, harp) == (["A cello"], 0) and history(court.flo, harp) == ([], 0)
  })
}

test "a hidden request takes none of the five lines, and isn't among those left over" {
  play(() => {
    court = alder_court()
    for n in 1..=6 {
      _ = asks(court.ann, :below, "Below {n}")
      _ = asks(court.ann, :beside, "Beside {n}")
    }

    id = asks(court.ann)
    expect history(court.bo, id) == (["Below 6", "Below 5", "Below 4", "Below 3", "Below 2"], 1)
    expect history(court.al, id) == (["Beside 6", "Below 6", "Beside 5", "Below 5", "Beside 4"], 7)
    expect history(court.flo, id) == ([], 0)
  })
}

test "a new household isn't told what the last one asked, though those who saw it are" {
  play(() => {
    court = alder_court()
    cello = asks(court.cy, :all_around, "A cello")
    replies(court.ed, cello, :refuse)
    court.move_out("cy", "2A")
    gil = new_resident(court.meg, "Gil Moreau", "2A")
    harp = asks(gil, :all_around, "A harp")

    // It has lapsed, and Flo hadn't answered it.
    for client in [gil, court.flo] { expect history(client, harp) == ([], 0) }
    for client in [court.ed, court.meg] { expect history(client, harp) == (["A cello"], 0) }
  })
}

test "a new neighbor isn't told of a request that was closed before they came" {
  play(() => {
    court = alder_court()
    cello = asks(court.cy, :below, "A cello")
    declines(court.meg, cello, "Too loud")
    court.move_out("ed", "1A")
    hal = new_resident(court.meg, "Hal Ito", "1A")
    harp = asks(court.cy, :below, "A harp")
    expect history(hal, harp) == ([], 0) and history(court.cy, harp) == (["A cello"], 0)
  })
}

test "requests stay with their apartment, and follow neither its resident nor its name" {
  play(() => {
    court = alder_court()
    issues(court.meg, asks(court.ed, :below, "A cello"))
    court.move_out("ed", "1A")
    court.move_in("ed", "1C")
    expect history(court.meg, asks(court.ed, :below, "A harp")) == ([], 0)

    place = placed("1A", 1, 1)
    court.meg.send(Server.floor_plan.remove(apartment_id(court.meg, "1A"), Seen.of(place)))
    _ = court.meg.send(Server.floor_plan.add(place))
    gil = new_resident(court.meg, "Gil Moreau", "1A")
    expect history(court.meg, asks(gil, :below, "A tuba")) == ([], 0)
  })
}

// ## Through the page

fn titles(tab: BrowserTab) -> List<Text> { tab.texts(css(".asked-before a")) }

fn lines(tab: BrowserTab) -> List<Text> {
  (facts, statuses) =
    (tab.texts(css(".asked-before small")), tab.texts(css(".asked-before .badge")))
  List.filled_by(facts.size, i => "{titles(tab)[i]} · {facts[i]} · {statuses[i]}")
}

fn has_list(tab: BrowserTab) -> Bool {
  expect tab.is_visible("Conversation")  // So it's a request's screen, and not a refusal.
  tab.is_visible("Asked before")
}

test "asking again after a trial shows the trial, and then that it has ended" with test_tabs {
  play(() => {
    court = alder_court()
    first = asks(court.ann, :below, "An upright piano")
    tab = screen_of(court.ann, first)
    expect not has_list(tab)
    tab.close()
    replies(court.bo, first, :trial(day(4, 1)))
    issues(court.meg, first)

    wait(24h * 24)
    var second: Text = ""
    expect mailed_by(() => { second = asks(court.ann, :below, "Keep the piano") }) == "bo bea"
    expect awaited(court.ann, second) == ["1B"]
    for client in [court.ann, court.bo, court.meg] {
      later = screen_of(client, second)
      expect has_list(later)
        and lines(later)
          == ["An upright piano · Mar 1, 2027 · Those below · Permitted until Apr 1, 2027"]
      later.click("An upright piano")
      expect later.address() == "/requests/{first}" and not has_list(later)
      expect later.texts(css(".permit h2")) == ["An upright piano"]
      later.close()
    }

    wait(24h * 8)
    ann = signed_in("ann")  // Her session has run out by 2 April.
    expect lines(screen_of(ann, second))
      == ["An upright piano · Mar 1, 2027 · Those below · Ended on Apr 1, 2027"]
    expect not has_list(screen_of(ann, first))
  })
}

test "a line follows its request's status, and stays once the later one is decided" with test_tabs {
  play(() => {
    court = alder_court()
    oak = asks(court.ann, :below, "Oak", topic: :hard_floor)
    replies(court.bo, oak, :refuse)
    cork = asks(court.al, :above, "Cork", topic: :hard_floor)
    replies(court.flo, cork, :agree)
    tab = screen_of(court.meg, cork)
    expect tab.texts(css(".standing h2")) == ["Ready to issue"]
    expect lines(tab) == ["Oak · Mar 1, 2027 · Those below · Refused for now"]

    // Flo wasn't asked about the oak.
    above = screen_of(court.flo, cork)
    expect not has_list(above) and not above.received_text().contains("Oak")

    withdraws(court.ann, oak)
    withdrawn: List<Text> = ["Oak · Mar 1, 2027 · Those below · Withdrawn"]
    expect becomes_true(10s, () => lines(tab) == withdrawn)
    tab.click("Decline the request")
    tab.type("Reason", "Cork is too thin.")
    tab.click("Decline")
    expect tab.texts(css(".standing h2")) == ["Declined"] and lines(tab) == withdrawn
  })
}

test "another topic, or another apartment's request, isn't listed" with test_tabs {
  play(() => {
    court = alder_court()
    for id in [
      asks(court.ann, :above, topic: :pet),
      asks(court.cy, :above),
      asks(court.ann, :above),
    ] {
      for client in [court.meg, court.flo] { expect not has_list(screen_of(client, id)) }
    }
  })
}

test "the newest five are shown, and a last line counts the rest" with test_tabs {
  play(() => {
    court = alder_court()
    var ids = List<Text>()
    for n in 1..=8 {
      ids.push(asks(court.ann, :beside, "Grill {n}", topic: :grill))
    }

    tab = screen_of(court.cy, ids[7])
    expect titles(tab) == ["Grill 7", "Grill 6", "Grill 5", "Grill 4", "Grill 3"]
    expect tab.texts(css(".asked-before li"))[5..] == ["and 2 more"]
    tab.click("Grill 7")
    expect titles(tab) == ["Grill 6", "Grill 5", "Grill 4", "Grill 3", "Grill 2"]
    expect tab.texts(css(".asked-before li"))[5..] == ["and 1 more"]
    tab.click("Grill 6")
    expect titles(tab) == ["Grill 5", "Grill 4", "Grill 3", "Grill 2", "Grill 1"]
    expect tab.count(css(".asked-before li")) == 5
  })
}

test "a line outlasts a renaming, and has its request's directions of today" with test_tabs {
  play(() => {
    court = alder_court()
    dog = asks(court.ann, :below, "A dog", topic: :pet)
    court.rearrange(placed("2B", 2, 2), placed("2 Middle", 2, 2))
    cat = asks(court.ann, :below, "A cat", topic: :pet)
    tab = screen_of(court.ann, cat)
    expect lines(tab) == ["A dog · Mar 1, 2027 · Those below · Waiting for neighbors"]

    adds(court.meg, dog, :beside, "It barks.")
    for neighbor in [court.bo, court.cy] { replies(neighbor, dog, :agree) }
    expect becomes_true(10s, () => {
      lines(tab) == ["A dog · Mar 1, 2027 · Those below and beside · Ready to issue"]
    })

    expect tab.is_visible("Ann Okafor in 2 Middle · Mar 1, 2027 · Affects those below")
    expect tab.is_visible("0 of 1 answered. Still to answer: 1B.")
  })
}

test "the list follows the floor plan, as the earlier request's neighbors change" with test_tabs {
  play(() => {
    court = alder_court()
    (cello, harp) = (asks(court.ann, :below, "A cello"), asks(court.ann, :all_around, "A harp"))
    expect titles(screen_of(court.bo, harp)) == ["A cello"]
    expect not has_list(screen_of(court.cy, harp))

    court.rearrange(placed("1B", 1, 2), placed("1B", 0, 2))
    court.rearrange(placed("2A", 2, 1), placed("2A", 1, 2))
    tab = screen_of(court.cy, harp)
    expect lines(tab) == ["A cello · Mar 1, 2027 · Those below · Waiting for neighbors"]
    tab.click("A cello")
    expect tab.address() == "/requests/{cello}"
    expect tab.is_visible("0 of 1 answered. Still to answer: 2A.")
    expect not has_list(screen_of(court.flo, harp))
    expect not can_see(court.bo, cello) and not can_see(court.bo, harp)
  })
}

fn fits_a_phone(tab: BrowserTab) -> Bool {
  tab.resize(320, 700)
  boxes = tab.bounding_boxes(css(".asked-before :is(a, small, .badge)"))
  not tab.overflows_horizontally(css("html"))
    and not tab.overflows_horizontally(css(".asked-before"))
    and boxes.all(box => box.x >= 0.0 and box.x + box.width <= 320.0)
}

test "a permit's screen has the list, which fits a phone and isn't printed" with test_tabs {
  play(() => {
    court = alder_court()
    kitchen = asks(court.cy, :above, "Kitchen", topic: :renovation)
    replies(court.flo, kitchen, :agree)
    issues(court.meg, kitchen)
    revokes(court.meg, kitchen, "Too much dust")
    bathroom = asks(court.cy, :above, "Bathroom", topic: :renovation)
    replies(court.flo, bathroom, :agree)
    issues(court.meg, bathroom)

    tab = screen_of(court.cy, bathroom)
    expect tab.texts(css(".permit h2")) == ["Bathroom"]
    expect lines(tab) == ["Kitchen · Mar 1, 2027 · Those above · Revoked"]
    expect fits_a_phone(tab) and tab.screen().contains("Kitchen")
    tab.set_printing(true)
    printed = tab.screen()
    expect printed.contains("Bathroom")
    expect not printed.contains("Kitchen") and not printed.contains("Asked before")
  })
}

test "the longest title and status fit a phone too" with test_tabs {
  play(() => {
    court = alder_court()
    first = asks(court.ann, :below_and_beside, Title.of("W".repeat(80)) else never)
    for neighbor in [court.bo, court.cy] { replies(neighbor, first, :trial(day(11, 30))) }
    issues(court.meg, first)
    tab = screen_of(court.ann, asks(court.ann))
    expect titles(tab) == ["W".repeat(80)] and fits_a_phone(tab)
  })
}
