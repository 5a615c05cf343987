// Races between people, and what happens when the network or the server fails them.
import calls { Seen }
import tasks
import test_tabs { css }
import server/scenarios { TestClient, checkpoint, kill, start, wait }
import ../share/subject { Subject }
import ./answers
import ./directions
import ./helpers/accounts { id_of, joined, signed_in }
import ./helpers/alder_court { alder_court, apartment_id }
import ./helpers/inboxes { mails_to }
import ./helpers/lookups { awaited, ballot_of, directions_of, events_in, rule_of, status_of }
import ./helpers/screens { screen_of }
import ./helpers/steps { Way, asks, call_to_decline, call_to_issue, day, issues, replies }
import ./house_rules { Rule }
import ./main { play }
import ./requests
import ./residents

with scenarios

test "of two housemates who answer at once, one is saved and the other is told" {
  set_time_limit(2m)
  play(() => {
    court = alder_court()
    id = asks(court.ann, :below)
    seen = ballot_of(court.bo, id)
    simulate(only: [], () => {
      sent = tasks.map_index(2, i => match i {
        0 => court.bo.post_call(Server.answers.give(seen, :agree, ""))
        else => court.bea.post_call(Server.answers.give(seen, :refuse, ""))
      })

      expect sent.count(reply => reply.status() == 200) == 1
      expect status_of(court.ann, id)
        == :open(if sent[0].status() == 200 { :agreed(none) } else { :refused })
    })
  })
}

test "if a neighbor refuses just as the manager issues, exactly one of them succeeds" {
  set_time_limit(2m)
  play(() => {
    court = alder_court()
    id = asks(court.ann, :below)
    replies(court.bo, id, :agree)
    ballot = ballot_of(court.bo, id)
    issuing = call_to_issue(court.meg, id)
    simulate(only: [], () => {
      sent = tasks.map_index(2, i => match i {
        0 => court.meg.post_call(issuing)
        else => court.bo.post_call(Server.answers.give(ballot, :refuse, ""))
      })

      expect sent.count(reply => reply.status() == 200) == 1
      expect status_of(court.ann, id)
        == if sent[0].status() == 200 { :permitted(none) } else { :open(:refused) }
    })
  })
}

test "if a neighbor adds a note just as the manager decides, exactly one of them succeeds" {
  set_time_limit(2m)
  play(() => {
    court = alder_court()
    id = asks(court.ann, :below)
    replies(court.bo, id, :agree)
    deciding = if each(true, false) {
      call_to_issue(court.meg, id)
    } else {
      call_to_decline(court.meg, id, "No")
    }

    noting = Server.answers.give(ballot_of(court.bo, id), :agree, "Only before 8 pm")
    simulate(only: [], () => {
      sent = tasks.map_index(2, i => match i {
        0 => court.meg.post_call(deciding)
        else => court.bo.post_call(noting)
      })

      expect sent.count(reply => reply.status() == 200) == 1
      expect (status_of(court.ann, id) is :open(_)) == (sent[1].status() == 200)
    })
  })
}

test "if someone moves in just as the apartment answers, they hear of it just if it's theirs too" {
  set_time_limit(2m)
  play(() => {
    (court, gil) = (alder_court(), joined("gil"))
    id = asks(court.ann, :beside)
    answering = Server.answers.give(ballot_of(court.cy, id), :refuse, "")
    moving = Server.residents.move_in(apartment_id(court.meg, "2A"), id_of(court.meg, "gil"))
    wait(30s)
    since = checkpoint()
    simulate(only: [], () => {
      sent = tasks.map_index(2, i => match i {
        0 => court.cy.post_call(answering)
        else => court.meg.post_call(moving)
      })

      wait(30s)
      expect sent.all(reply => reply.status() == 200) and mails_to("cy", since).size == 1
      may_answer = gil.send(Server.requests.detail(id)).ballot is not none
      expect mails_to("gil", since).size == if may_answer { 1 } else { 0 }
    })
  })
}

fn requiring(manager: TestClient, way: Way) -> (Seen<Rule>, Rule) {
  (Seen.of(rule_of(manager, :piano)), Rule { wording: "", reach: way.reach() })
}

test "if a rule changes just as one request is issued and another asked, neither gets round it" {
  set_time_limit(2m)
  play(() => {
    (court, admin) = (alder_court(), signed_in("admin"))
    id = asks(court.ann, :beside)
    replies(court.cy, id, :agree)
    issuing = call_to_issue(court.meg, id)
    (seen, rule) = requiring(admin, :below)
    subject = Subject { topic: :piano, title: "A harp", details: "", reach: Way.above.reach() }
    wait(30s)
    simulate(only: [], () => {
      sent = tasks.map_index(3, i => match i {
        0 => admin.post_call(Server.house_rules.change(:piano, seen, rule))
        1 => court.meg.post_call(issuing)
        else => court.cy.post_call(Server.requests.ask(subject))
      })

      expect sent[0].status() == 200
        and sent[1].status() is 200 | 403
        and sent[2].status() is 200 | 400
      (is_issued, is_asked) = (sent[1].status() == 200, sent[2].status() == 200)
      expect status_of(court.ann, id) == if is_issued { :permitted(none) } else { :open(:waiting) }
      expect directions_of(court.ann, id) == if is_issued { "beside" } else { "below and beside" }
      expect court.ed.send(Server.requests.list()).size == if is_asked { 1 } else { 0 }
    })
  })
}

test "if two managers add the same direction at once, it's added once" {
  set_time_limit(2m)
  play(() => {
    (court, admin) = (alder_court(), signed_in("admin"))
    (id, (seen, rule)) = (asks(court.ann, :beside), requiring(admin, :below))
    wait(30s)
    since = checkpoint()
    simulate(only: [], () => {
      sent = tasks.map_index(2, i => match i {
        0 => admin.post_call(Server.house_rules.change(:piano, seen, rule))
        else => court.meg.post_call(Server.directions.add(id, rule.reach, "It's loud."))
      })

      wait(30s)
      expect sent[0].status() == 200 and sent[1].status() is 200 | 400
      expect events_in(court.ann, id)
        == if sent[1].status() == 200 {
          [("meg", :added(rule.reach, :reason))]
        } else {
          [("Admin", :added(rule.reach, :house_rule))]
        }

      expect mails_to("bo", since).size == 1
    })
  })
}

test "an answer on its way doesn't count for an apartment that its sender has since moved to" {
  play(() => {
    court = alder_court()
    id = asks(court.ann)
    ballot = ballot_of(court.bo, id)
    court.move_out("bo", "1B")
    expect court.bo.send(Server.answers.give(ballot, :agree, "")) fails e and e.kind is :not_found
    court.move_in("bo", "2C")
    expect court.bo.send(Server.answers.give(ballot, :agree, "")) fails e
      and e.code == "changed_elsewhere"
    expect awaited(court.ann, id) == ["Loft", "2A", "2C", "1B"]
  })
}

test "a request is made once, whatever the network does" with test_tabs {
  play(() => {
    court = alder_court()
    tab = court.ann.open_tab("/ask")
    tab.type("In a few words", "A piano")
    tab.set_network(each(:lost_request(1), :lost_reply(1), :repeat(5s)))
    tab.click("Send the request")
    wait(45s)
    expect court.meg.send(Server.requests.list()).size == 1 and tab.texts(css("h1")) == ["A piano"]
  })
}

test "a refusal that arrives after the permission is explained" with test_tabs {
  play(() => {
    court = alder_court()
    id = asks(court.ann, :below)
    replies(court.bo, id, :agree)
    tab = screen_of(court.bo, id)
    tab.click("Change the answer")
    tab.click("Refuse")
    tab.set_network(:late_request(5s))
    tab.click("Send the answer")
    issues(court.meg, id)
    wait(20s)
    expect tab.has_text(css("body"), "The permission has already been issued.")
    expect tab.texts(css(".standing h2")) == ["Permitted"]
  })
}

test "a permission is issued once, even if the server crashes or its disk fails" {
  set_time_limit(2m)
  play(() => {
    court = alder_court()
    id = asks(court.ann, :below)
    replies(court.bo, id, :trial(day(4, 1)))
    wait(30s)
    issuing = call_to_issue(court.meg, id)
    same_call = court.meg.with_header("idempotency-key", "first-issue")
    _ = simulate(() => same_call.post_call(issuing))
    same_call.send(issuing)

    kill()
    start([])
    detail = court.ann.send(Server.requests.detail(id))
    expect detail.summary.status == :permitted(day(4, 1))
    expect detail.messages.map(message => message.event)
      == [:answered(:trial(day(4, 1))), :decided(:permitted(day(4, 1)))]
  })
}
