import test_tabs { BrowserTab, css }
import server/scenarios { TestClient, anonymous, wait }
import ./helpers/accounts { invited, joined }
import ./helpers/alder_court { alder_court }
import ./helpers/inboxes { mailed_by }
import ./helpers/lookups { awaited, can_see, rule_of, status_of }
import ./helpers/screens { screen_of, ticked }
import ./helpers/steps { Way, asks, issues, replies, sets_rule }
import ./main { play }
import ./requests

with scenarios

const unset = Rule { wording: "", reach: Reach {} }
const carpet = "Every floor must be carpeted."

test "each topic has a rule that's empty at first, and only a manager changes it" {
  play(() => {
    court = alder_court()
    expect court.ann.send(Server.house_rules.list())
      == Topic.all.map(topic => TopicRule { topic, rule: unset })

    sets_rule(court.meg, :hard_floor, :below, carpet)
    expect sets_rule(court.ann, :hard_floor, :nowhere) fails e and e.kind is :forbidden
    expect rule_of(court.ann, :hard_floor) == Rule { wording: carpet, reach: Way.below.reach() }
    expect rule_of(court.ann, :piano) == unset
  })
}

test "the server refuses a wording of 2,001 characters, whatever the page does" {
  play(() => {
    (court, (size, status)) = (alder_court(), each((2_000, 200), (2_001, 400)))
    (seen, rule) = (`{"wording":"","reach":{}}`, `{"wording":"WORDS","reach":{}}`)
    body = "\{\"topic\":\"pet\",\"seen\":{seen},\"rule\":{rule.replace("WORDS", "é".repeat(size))}}"
    expect court.meg.post("/_calls/house_rules/change", body).status() == status
  })
}

test "only residents and managers read the rules" {
  play(() => {
    court = alder_court()
    court.move_out("cy", "2A")
    for client in [joined("gil"), court.cy] {
      expect client.send(Server.house_rules.list()) fails e and e.kind is :forbidden
    }

    expect anonymous().send(Server.house_rules.list()) fails e and e.kind is :signed_out
  })
}

test "a request that lacks a direction of its rule is refused, and one that has them all isn't" {
  play(() => {
    court = alder_court()
    sets_rule(court.meg, :hard_floor, :below, carpet)
    expect mailed_by(() => {
      expect asks(court.ann, :above, topic: :hard_floor) fails e
        and e.message == "The house rule says that those below have to be asked."
    }) == ""

    expect court.meg.send(Server.requests.list()).is_empty()
    expect awaited(court.ann, asks(court.ann, :below_and_above, topic: :hard_floor))
      == ["Loft", "1B"]
    expect status_of(court.ed, asks(court.ed, :below, topic: :hard_floor)) == :open(:agreed(none))
    expect awaited(court.ann, asks(court.ann, :above, topic: :piano)) == ["Loft"]
  })
}

test "a request under another topic escapes the rule, and doesn't list the refused one" {
  play(() => {
    court = alder_court()
    sets_rule(court.meg, :piano, :all_around)
    replies(court.cy, asks(court.ann), :refuse)
    id = asks(court.ann, :above, "A piano", topic: :other)
    replies(court.flo, id, :agree)
    detail = court.meg.send(Server.requests.detail(id))
    expect detail.summary.status == :open(:agreed(none)) and detail.history.newest.is_empty()
    expect not can_see(court.cy, id)
  })
}

// ## Through the page

fn open_piano_rule(manager: TestClient) -> BrowserTab {
  tab = manager.open_tab("/rules")
  tab.click("Change the rule for Piano or music")
  tab
}

test "a manager sets a rule of up to 2,000 characters, and a resident reads it" with test_tabs {
  play(() => {
    court = alder_court()
    tab = open_piano_rule(court.meg)
    tab.type("Wording", "é".repeat(2_001))
    tab.click("Below")
    tab.click("Beside")
    tab.click("Save")
    expect tab.is_visible("Keep it to 2,000 characters.") and rule_of(court.ann, :piano) == unset
    tab.type("Wording", "é".repeat(2_000))
    tab.click("Save")
    expect tab.count(css("dialog")) == 0

    ann = court.ann.open_tab("/")
    ann.click("Rules")
    expect ann.texts(css(".house-rules h2")).size == 6 and ann.count(css("main button")) == 0
    expect ann.texts(css(".house-rules p"))[..3] == [
      "é".repeat(2_000),
      "Those below and beside have to be asked.",
      "The resident picks who is asked.",
    ]
  })
}

test "the dialog starts from the saved rule, and not from what was typed for another"
    with test_tabs {
  play(() => {
    court = alder_court()
    sets_rule(court.meg, :hard_floor, :below, carpet)
    tab = open_piano_rule(court.meg)
    tab.type("Wording", "No pianos.")
    tab.click("Above")
    wait(3s)
    if each(true, false) { tab.click("Cancel") } else { tab.reload() }
    tab.click("Change the rule for Hard floor")
    expect tab.value("Wording") == carpet
    tab.click("Below")
    tab.click("Save")
    expect rule_of(court.ann, :hard_floor) == Rule { wording: carpet, reach: Reach {} }
  })
}

type Timing = before_typing | after_typing | after_pressing

test "a save is refused once if another manager has changed the rule, and shows what's new"
    with test_tabs {
  play(() => {
    (court, (max, _)) = (alder_court(), invited("max", :manager))
    sets_rule(court.meg, :piano, :below, "No pianos.")
    (tab, timing) =
      (open_piano_rule(max), each<Timing>(:before_typing, :after_typing, :after_pressing))
    if timing is not :before_typing { tab.type("Wording", "No grand pianos.") }
    if timing is :after_pressing {
      tab.set_network(:late_request(5s))
      tab.click("Save")
    }

    sets_rule(court.meg, :piano, :nowhere, "No music after ten.")
    wait(20s)
    tab.set_network(:ok)
    if timing is :before_typing { tab.type("Wording", "No grand pianos.") }
    if timing is not :after_pressing { tab.click("Save") }
    wait(20s)
    expect rule_of(max, :piano).wording == "No music after ten."
    expect tab.count(css("dialog .form-error")) == 1 and tab.value("Wording") == "No grand pianos."
    expect tab.texts(css("dialog .alert p"))[1..]
      == ["No music after ten.", "The resident picks who is asked."]

    tab.click("Save")
    expect rule_of(max, :piano) == Rule { wording: "No grand pianos.", reach: Reach {} }
  })
}

test "the form shows the topic's rule, with its directions ticked for good" with test_tabs {
  play(() => {
    court = alder_court()
    sets_rule(court.meg, :hard_floor, :below, carpet)
    sets_rule(court.meg, :pet, :beside)
    sets_rule(court.meg, :grill, :nowhere, "No open flames.")
    tab = court.ann.open_tab("/ask")
    expect tab.count(css(".quoted")) == 0

    // A rule's directions take the suggestion's place, and one that has none leaves it.
    tab.click("Pet")
    expect ticked(tab) == ["Beside"]
    tab.click("Balcony grill")
    expect ticked(tab) == ["Above"] and tab.is_visible("No open flames.")

    tab.click("Hard floor")
    expect tab.texts(css(".quoted p")) == [carpet, "Those below have to be asked."]
    expect ticked(tab) == ["Below"]
      and tab.is_disabled("Below")
      and tab.is_visible("This goes to 1B.")
    tab.click("All around")
    tab.click("All around")
    expect ticked(tab) == ["Below"]
    tab.click("Above")
    expect tab.is_visible("This goes to Loft and 1B.")
    tab.type("In a few words", "Oak boards")
    tab.click("Send the request")
    expect tab.is_visible("Ann Okafor in 2B · Mar 1, 2027 · Affects those below and above")
  })
}

test "a form that's sent behind its rule is refused, and keeps what was typed" with test_tabs {
  play(() => {
    court = alder_court()
    tab = court.ann.open_tab("/ask")
    tab.click("Balcony grill")
    tab.type("In a few words", "A gas grill")
    tab.type("Details", "On Sundays")
    tab.set_network(:late_request(5s))
    tab.click("Send the request")
    sets_rule(court.meg, :grill, :beside)
    tab.set_network(:ok)
    wait(20s)
    expect tab.is_visible("The house rule says that those beside have to be asked.")
    expect court.meg.send(Server.requests.list()).is_empty()
    expect tab.value("In a few words") == "A gas grill" and tab.value("Details") == "On Sundays"
    expect ticked(tab) == ["Above", "Beside"]
  })
}

test "asking again starts with the earlier request's directions and the rule's" with test_tabs {
  play(() => {
    court = alder_court()
    id = asks(court.ed, :below)
    issues(court.meg, id)
    sets_rule(court.meg, :piano, :beside)
    tab = court.ed.open_tab("/ask/{id}")
    expect ticked(tab) == ["Below", "Beside"] and tab.is_disabled("Beside")
    tab.click("Below")
    expect ticked(tab) == ["Beside"]
  })
}

test "a request and its permit keep the wording that the rule had when it was asked"
    with test_tabs {
  play(() => {
    court = alder_court()
    sets_rule(court.meg, :piano, :below, "No pianos.")
    id = asks(court.ann, :below)
    replies(court.bo, id, :refuse)
    expect mailed_by(() => sets_rule(court.meg, :piano, :nowhere, "No music after ten.")) == ""
    detail = court.bo.send(Server.requests.detail(id))
    expect detail.summary.status == :open(:refused) and detail.messages.size == 1
    expect detail.basis.asked == ["1B"]

    tab = screen_of(court.ann, asks(court.ann, :beside))
    expect tab.texts(css(".quoted p")) == ["No music after ten."]
    tab.visit("/requests/{id}")
    expect tab.texts(css(".quoted p")) == ["No pianos."]
    replies(court.bo, id, :agree)
    issues(court.meg, id)
    tab.reload()
    expect tab.texts(css(".permit dd"))[1..3] == ["Those below", "No pianos."]
  })
}
