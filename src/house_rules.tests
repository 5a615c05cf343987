import test_tabs { BrowserTab, css }
import server/scenarios { TestClient, anonymous, wait }
import ./account { joined }
import ./alder_court { alder_court }
import ./main { play }
import ./people { invited }
import ./requests { Way }

with scenarios

pub fn rule_of(client: TestClient, topic: Topic) -> Rule {
  rules = client.send(Server.house_rules.list())
  copy (rules.first_where(row => row.topic == topic) else panic("each topic has one")).rule
}

pub fn sets_rule(manager: TestClient, topic: Topic, way: Way, wording: Note = "") {
  (seen, rule) = (Seen.of(rule_of(manager, topic)), Rule { wording, reach: way.reach() })
  manager.send(Server.house_rules.change(topic, seen, rule))
}

const unset = Rule { wording: "", reach: Reach {} }
const carpet = "Every floor must be carpeted."

test "each topic has a rule that's empty at first, and only a manager changes it" {
  play(() => {
    court = alder_court()
    expect court.ann.send(Server.house_rules.list())
      == Topic.all.map(topic => TopicRule { topic, rule: unset })

    sets_rule(court.meg, :hard_floor, :below, carpet)
    expect sets_rule(court.ann, :hard_floor, :nowhere) fails e and e.kind is :forbidden
    expect rule_of(court.ann, :hard_floor) == Rule { wording: carpet, reach: Way.below.reach() }
    expect rule_of(court.ann, :piano) == unset
  })
}

test "the server refuses a wording of 2,001 characters, whatever the page does" {
  play(() => {
    (court, (size, status)) = (alder_court(), each((2_000, 200), (2_001, 400)))
    (seen, rule) = (`{"wording":"","reach":{}}`, `{"wording":"WORDS","reach":{}}`)
    body = "\{\"topic\":\"pet\",\"seen\":{seen},\"rule\":{rule.replace("WORDS", "é".repeat(size))}}"
    expect court.meg.post("/_calls/house_rules/change", body).status() == status
  })
}

test "only residents and managers read the rules" {
  play(() => {
    court = alder_court()
    court.move_out("cy", "2A")
    for client in [joined("gil"), court.cy] {
      expect client.send(Server.house_rules.list()) fails e and e.kind is :forbidden
    }

    expect anonymous().send(Server.house_rules.list()) fails e and e.kind is :signed_out
  })
}

// ## Through the page

fn open_piano_rule(manager: TestClient) -> BrowserTab {
  tab = manager.open_tab("/rules")
  tab.click("Change the rule for Piano or music")
  tab
}

test "a manager sets a rule of up to 2,000 characters, and a resident reads it" with test_tabs {
  play(() => {
    court = alder_court()
    tab = open_piano_rule(court.meg)
    tab.type("Wording", "é".repeat(2_001))
    tab.click("Below")
    tab.click("Beside")
    tab.click("Save")
    expect tab.is_visible("Keep it to 2,000 characters.") and rule_of(court.ann, :piano) == unset
    tab.type("Wording", "é".repeat(2_000))
    tab.click("Save")
    expect tab.count(css("dialog")) == 0

    ann = court.ann.open_tab("/")
    ann.click("Rules")
    expect ann.texts(css(".house-rules h2")).size == 6 and ann.count(css("main button")) == 0
    expect ann.texts(css(".house-rules p"))[..3] == [
      "é".repeat(2_000),
      "Those below and beside have to be asked.",
      "The resident picks who is asked.",
    ]
  })
}

test "the dialog starts from the saved rule, and not from what was typed for another"
    with test_tabs {
  play(() => {
    court = alder_court()
    sets_rule(court.meg, :hard_floor, :below, carpet)
    tab = open_piano_rule(court.meg)
    tab.type("Wording", "No pianos.")
    tab.click("Above")
    wait(3s)
    if each(true, false) { tab.click("Cancel") } else { tab.reload() }
    tab.click("Change the rule for Hard floor")
    expect tab.value("Wording") == carpet
    tab.click("Below")
    tab.click("Save")
    expect rule_of(court.ann, :hard_floor) == Rule { wording: carpet, reach: Reach {} }
  })
}

type Timing = before_typing | after_typing | after_pressing

test "a save is refused once if another manager has changed the rule, and shows what's new"
    with test_tabs {
  play(() => {
    (court, (max, _)) = (alder_court(), invited("max", :manager))
    sets_rule(court.meg, :piano, :below, "No pianos.")
    (tab, timing) =
      (open_piano_rule(max), each<Timing>(:before_typing, :after_typing, :after_pressing))
    if timing is not :before_typing { tab.type("Wording", "No grand pianos.") }
    if timing is :after_pressing {
      tab.set_network(:late_request(5s))
      tab.click("Save")
    }

    sets_rule(court.meg, :piano, :nowhere, "No music after ten.")
    wait(20s)
    tab.set_network(:ok)
    if timing is :before_typing { tab.type("Wording", "No grand pianos.") }
    if timing is not :after_pressing { tab.click("Save") }
    wait(20s)
    expect rule_of(max, :piano).wording == "No music after ten."
    expect tab.count(css("dialog .form-error")) == 1 and tab.value("Wording") == "No grand pianos."
    expect tab.texts(css("dialog .alert p"))[1..]
      == ["No music after ten.", "The resident picks who is asked."]

    tab.click("Save")
    expect rule_of(max, :piano) == Rule { wording: "No grand pianos.", reach: Reach {} }
  })
}
