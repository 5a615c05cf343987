// What happens between people, and when the network or the server fails them.
import calls { Edit, Seen }
import tasks
import test_tabs { css }
import server/scenarios { Reply, TestClient, checkpoint, kill, start, wait }
import ../share/subject { Subject }
import ./answers
import ./building { Settings }
import ./conversation
import ./directions
import ./floor_plan
import ./helpers/accounts { id_of, joined, sets_disabled, signed_in }
import ./helpers/alder_court { alder_court, apartment_id, new_resident }
import ./helpers/inboxes { mailed_by, mails_to }
import ./helpers/lookups {
  awaited, ballot_of, can_see, directions_of, events_in, rule_of, status_of,
}
import ./helpers/screens { screen_of }
import ./helpers/steps {
  Way, asks, call_to_decline, call_to_issue, call_to_withdraw, day, issues, placed, replies,
}
import ./house_rules { Rule }
import ./main { play }
import ./requests
import ./residents

with scenarios

test "of two housemates who answer at once, one is saved and the other is told" {
  set_time_limit(2m)
  play(() => {
    court = alder_court()
    id = asks(court.ann, :below)
    seen = ballot_of(court.bo, id)
    simulate(only: [], () => {
      sent = tasks.map_index(2, i => match i {
        0 => court.bo.post_call(Server.answers.give(seen, :agree, ""))
        else => court.bea.post_call(Server.answers.give(seen, :refuse, ""))
      })

      expect sent.count(reply => reply.status() == 200) == 1
      expect status_of(court.ann, id)
        == :open(if sent[0].status() == 200 { :agreed(none) } else { :refused })
    })
  })
}

test "if a neighbor refuses just as the manager issues, exactly one of them succeeds" {
  set_time_limit(2m)
  play(() => {
    court = alder_court()
    id = asks(court.ann, :below)
    replies(court.bo, id, :agree)
    ballot = ballot_of(court.bo, id)
    issuing = call_to_issue(court.meg, id)
    simulate(only: [], () => {
      sent = tasks.map_index(2, i => match i {
        0 => court.meg.post_call(issuing)
        else => court.bo.post_call(Server.answers.give(ballot, :refuse, ""))
      })

      expect sent.count(reply => reply.status() == 200) == 1
      expect status_of(court.ann, id)
        == if sent[0].status() == 200 { :permitted(none) } else { :open(:refused) }
    })
  })
}

test "if a neighbor adds a note just as the manager decides, exactly one of them succeeds" {
  set_time_limit(2m)
  play(() => {
    court = alder_court()
    id = asks(court.ann, :below)
    replies(court.bo, id, :agree)
    deciding = if each(true, false) {
      call_to_issue(court.meg, id)
    } else {
      call_to_decline(court.meg, id, "No")
    }

    noting = Server.answers.give(ballot_of(court.bo, id), :agree, "Only before 8 pm")
    simulate(only: [], () => {
      sent = tasks.map_index(2, i => match i {
        0 => court.meg.post_call(deciding)
        else => court.bo.post_call(noting)
      })

      expect sent.count(reply => reply.status() == 200) == 1
      expect (status_of(court.ann, id) is :open(_)) == (sent[1].status() == 200)
    })
  })
}

test "if someone moves in just as the apartment answers, they hear of it just if it's theirs too" {
  set_time_limit(2m)
  play(() => {
    (court, gil) = (alder_court(), joined("gil"))
    id = asks(court.ann, :beside)
    answering = Server.answers.give(ballot_of(court.cy, id), :refuse, "")
    moving = Server.residents.move_in(apartment_id(court.meg, "2A"), id_of(court.meg, "gil"))
    wait(30s)
    since = checkpoint()
    simulate(only: [], () => {
      sent = tasks.map_index(2, i => match i {
        0 => court.cy.post_call(answering)
        else => court.meg.post_call(moving)
      })

      wait(30s)
      expect sent.all(reply => reply.status() == 200) and mails_to("cy", since).size == 1
      may_answer = gil.send(Server.requests.detail(id)).ballot is not none
      expect mails_to("gil", since).size == if may_answer { 1 } else { 0 }
    })
  })
}

fn requiring(manager: TestClient, way: Way) -> (Seen<Rule>, Rule) {
  (Seen.of(rule_of(manager, :piano)), Rule { wording: "", reach: way.reach() })
}

test "if a rule changes just as one request is issued and another asked, neither gets round it" {
  set_time_limit(2m)
  play(() => {
    (court, admin) = (alder_court(), signed_in("admin"))
    id = asks(court.ann, :beside)
    replies(court.cy, id, :agree)
    issuing = call_to_issue(court.meg, id)
    (seen, rule) = requiring(admin, :below)
    subject = Subject { topic: :piano, title: "A harp", details: "", reach: Way.above.reach() }
    wait(30s)
    simulate(only: [], () => {
      sent = tasks.map_index(3, i => match i {
        0 => admin.post_call(Server.house_rules.change(:piano, seen, rule))
        1 => court.meg.post_call(issuing)
        else => court.cy.post_call(Server.requests.ask(subject))
      })

      expect sent[0].status() == 200
        and sent[1].status() is 200 | 403
        and sent[2].status() is 200 | 400
      (is_issued, is_asked) = (sent[1].status() == 200, sent[2].status() == 200)
      expect status_of(court.ann, id) == if is_issued { :permitted(none) } else { :open(:waiting) }
      expect directions_of(court.ann, id) == if is_issued { "beside" } else { "below and beside" }
      expect court.ed.send(Server.requests.list()).size == if is_asked { 1 } else { 0 }
    })
  })
}

test "if two managers add the same direction at once, it's added once" {
  set_time_limit(2m)
  play(() => {
    (court, admin) = (alder_court(), signed_in("admin"))
    (id, (seen, rule)) = (asks(court.ann, :beside), requiring(admin, :below))
    wait(30s)
    since = checkpoint()
    simulate(only: [], () => {
      sent = tasks.map_index(2, i => match i {
        0 => admin.post_call(Server.house_rules.change(:piano, seen, rule))
        else => court.meg.post_call(Server.directions.add(id, rule.reach, "It's loud."))
      })

      wait(30s)
      expect sent[0].status() == 200 and sent[1].status() is 200 | 400
      expect events_in(court.ann, id)
        == if sent[1].status() == 200 {
          [("meg", :added(rule.reach, :reason))]
        } else {
          [("Admin", :added(rule.reach, :house_rule))]
        }

      expect mails_to("bo", since).size == 1
    })
  })
}

test "an answer on its way doesn't count for an apartment that its sender has since moved to" {
  play(() => {
    court = alder_court()
    id = asks(court.ann)
    ballot = ballot_of(court.bo, id)
    court.move_out("bo", "1B")
    expect court.bo.send(Server.answers.give(ballot, :agree, "")) fails e and e.kind is :not_found
    court.move_in("bo", "2C")
    expect court.bo.send(Server.answers.give(ballot, :agree, "")) fails e
      and e.code == "changed_elsewhere"
    expect awaited(court.ann, id) == ["Loft", "2A", "2C", "1B"]
  })
}

test "a request is made once, whatever the network does" with test_tabs {
  play(() => {
    court = alder_court()
    tab = court.ann.open_tab("/ask")
    tab.type("In a few words", "A piano")
    tab.set_network(each(:lost_request(1), :lost_reply(1), :repeat(5s)))
    tab.click("Send the request")
    wait(45s)
    expect court.meg.send(Server.requests.list()).size == 1 and tab.texts(css("h1")) == ["A piano"]
  })
}

test "a refusal that arrives after the permission is explained" with test_tabs {
  play(() => {
    court = alder_court()
    id = asks(court.ann, :below)
    replies(court.bo, id, :agree)
    tab = screen_of(court.bo, id)
    tab.click("Change the answer")
    tab.click("Refuse")
    tab.set_network(:late_request(5s))
    tab.click("Send the answer")
    issues(court.meg, id)
    wait(20s)
    expect tab.has_text(css("body"), "The permission has already been issued.")
    expect tab.texts(css(".standing h2")) == ["Permitted"]
  })
}

test "a permission is issued once, even if the server crashes or its disk fails" {
  set_time_limit(2m)
  play(() => {
    court = alder_court()
    id = asks(court.ann, :below)
    replies(court.bo, id, :trial(day(4, 1)))
    wait(30s)
    issuing = call_to_issue(court.meg, id)
    same_call = court.meg.with_header("idempotency-key", "first-issue")
    _ = simulate(() => same_call.post_call(issuing))
    same_call.send(issuing)

    kill()
    start([])
    detail = court.ann.send(Server.requests.detail(id))
    expect detail.summary.status == :permitted(day(4, 1))
    expect detail.messages.map(message => message.event)
      == [:answered(:trial(day(4, 1))), :decided(:permitted(day(4, 1)))]
  })
}

test "a request can still be read after its apartment is removed" {
  play(() => {
    court = alder_court()
    (id, home) = (asks(court.cy), apartment_id(court.meg, "2A"))
    court.move_out("cy", "2A")
    court.meg.send(Server.floor_plan.remove(home, Seen.of(placed("2A", 2, 1))))
    summary = court.meg.send(Server.requests.detail(id)).summary
    expect summary.apartment == "2A" and summary.status == :lapsed
    expect issues(court.meg, id) fails e and e.message == "The household that asked has moved out."
  })
}

test "a manager who lives here answers for their own apartment alone, and still needs consent" {
  play(() => {
    court = alder_court()
    court.move_in("meg", "2C")
    id = asks(court.ann, :beside)
    replies(court.meg, id, :agree)
    expect awaited(court.ann, id) == ["2A"]
    expect issues(court.meg, asks(court.meg, :beside)) fails e and e.kind is :forbidden
  })
}

// Nothing is ever deleted, and a screen that has grown too large can't be opened again.
test "a resident can't go on asking or writing without end" {
  set_time_limit(2m)
  play(() => {
    court = alder_court()
    id = asks(court.ed, :below)
    subject = Subject { topic: :piano, title: "A piano", details: "", reach: Way.below.reach() }
    is_asking = each(true, false)
    statuses = List.filled_by(120, _ => {
      if is_asking {
        return court.ed.post_call(Server.requests.ask(subject)).status()
      }

      court.ed.post_call(Server.conversation.write(id, "Hello")).status()
    })

    expect statuses == List.filled(99, 200) + List.filled(21, 403)
  })
}

type Deed = ask | withdraw | write | agree | refuse | trial
type Round = List<Deed> where 1 <= it.size <= 3

// Bo has a say in `id`, and asks about the floor below, where nobody lives.
fn post_deed(bo: TestClient, deed: Deed, id: Str) -> Reply {
  subject = Subject { topic: :piano, title: "Drums", details: "", reach: Way.below.reach() }
  match deed {
    :ask => bo.post_call(Server.requests.ask(subject))
    :withdraw => {
      newest = bo.send(Server.requests.list())[0].id
      bo.post_call(call_to_withdraw(bo, newest))
    }
    :write => bo.post_call(Server.conversation.write(id, "Hello"))
    :agree => bo.post_call(Server.answers.give(ballot_of(bo, id), :agree, ""))
    :refuse => bo.post_call(Server.answers.give(ballot_of(bo, id), :refuse, ""))
    :trial => bo.post_call(Server.answers.give(ballot_of(bo, id), :trial(day(4, 1)), ""))
  }
}

// The most is 100 requests, answers and messages, each followed by a withdrawal or a refusal, and
// the refusal that came before them.
test "whatever a resident does over and over, a day's worth of it stays small" (round: Round) {
  set_time_limit(5m)
  play(() => {
    court = alder_court()
    id = asks(court.ann, :below)
    var saved = 0
    loop {
      statuses = round.map(deed => post_deed(court.bo, deed, id).status())
      expect statuses.all(status => status is 200 | 403)
      if not statuses.has(200) { break }
      saved += statuses.count(status => status == 200)
      expect saved <= 201
    }
  })
}

// ## What a manager can still do alone
// The manager is trusted with who lives where, and with the time zone. These show what that allows,
// and what trace it leaves.

test "a manager who empties an apartment can answer for it, but only in their own name" {
  play(() => {
    court = alder_court()
    id = asks(court.ann, :beside)
    replies(court.cy, id, :refuse)
    court.move_out("cy", "2A")
    court.move_in("meg", "2A")
    replies(court.meg, id, :agree)
    court.move_in("cy", "2A")
    expect court.cy.send(Server.requests.detail(id)).ballot is none
    issues(court.meg, id)
    court.move_out("meg", "2A")

    detail = court.cy.send(Server.requests.detail(id))
    expect detail.summary.status == :permitted(none)
    expect detail.messages.map(message => (message.author, message.event)) == [
      ("Cy Tanaka", :answered(:refuse)),
      ("meg", :answered(:agree)),
      ("meg", :decided(:permitted(none))),
    ]
    expect detail.diagram.first_where(tile => tile.label == "2A")?.names == ["meg", "Cy Tanaka"]
  })
}

test "a manager who moves a neighbor out can issue without them, and their refusal stays on record" {
  play(() => {
    court = alder_court()
    id = asks(court.ann, :beside)
    replies(court.cy, id, :refuse)
    court.move_out("cy", "2A")
    issues(court.meg, id)
    court.move_in("cy", "2A")

    detail = court.ann.send(Server.requests.detail(id))
    expect detail.summary.status == :permitted(none) and detail.basis.vacant == ["2A", "2C"]
    expect detail.messages[0].event == :answered(:refuse) and not can_see(court.cy, id)
  })
}

test "a second account can change a refusal under the refuser's name, if it was there before" {
  play(() => {
    court = alder_court()
    id = asks(court.ann, :beside)
    double = new_resident(court.meg, "Cy Tanaka", "2A", login: "double")
    replies(court.cy, id, :refuse)
    expect mailed_by(() => replies(double, id, :agree)) == "admin meg ann al cy"
    court.move_out("double", "2A")

    issues(court.meg, id)
    detail = court.cy.send(Server.requests.detail(id))
    expect detail.messages[..2].map(message => (message.author, message.event))
      == [("Cy Tanaka", :answered(:refuse)), ("Cy Tanaka", :answered(:agree))]
    expect detail.diagram.first_where(tile => tile.label == "2A")?.names == ["Cy Tanaka"]
  })
}

test "a manager who disables a refuser for a while can replace their answer with no mail to them" {
  play(() => {
    court = alder_court()
    id = asks(court.ann, :beside)
    replies(court.cy, id, :refuse)
    expect mailed_by(() => {
      sets_disabled(court.meg, "cy", true)
      court.move_out("cy", "2A")
      court.move_in("meg", "2A")
      replies(court.meg, id, :agree)
      court.move_in("cy", "2A")
      wait(1m)
      sets_disabled(court.meg, "cy", false)
    }) == "admin ann al"

    expect status_of(court.ann, id) == :open(:agreed(none))
  })
}

test "a lapsed permission that nobody revokes comes back over a neighbor who was never asked" {
  play(() => {
    court = alder_court()
    id = asks(court.cy, :below)
    replies(court.ed, id, :agree)
    issues(court.meg, id)
    court.move_out("cy", "2A")
    court.move_out("ed", "1A")
    gil = new_resident(court.meg, "Gil Moreau", "1A")
    court.move_in("cy", "2A")
    expect status_of(court.cy, id) == :permitted(none) and not can_see(gil, id)
  })
}

test "changing the time zone can bring back a permission that has just ended" {
  play(() => {
    court = alder_court()
    id = asks(court.ann, :below)
    replies(court.bo, id, :trial(day(3, 1)))
    issues(court.meg, id)
    wait(15h)
    expect status_of(court.ann, id) == :expired(day(3, 1))
    in_chicago = Settings { name: "Alder Court", zone: "America/Chicago" }
    moving = Edit.of(court.meg.send(Server.building.settings()), in_chicago)
    _ = court.meg.send(Server.building.change_settings(moving))
    expect status_of(court.ann, id) == :permitted(day(3, 1))
  })
}
