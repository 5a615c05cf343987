import tasks
import test_tabs { css }
import server/scenarios { Reply, TestClient, kill, start, wait }
import ../share/subject { Subject }
import ./answers
import ./conversation
import ./helpers/alder_court { alder_court }
import ./helpers/lookups { ballot_of, status_of }
import ./helpers/screens { screen_of }
import ./helpers/steps { Way, asks, call_to_withdraw, day, replies, withdraws }
import ./main { play }
import ./requests

with scenarios

fn writes(client: TestClient, id: Str, times: Int) {
  for _ in 0..times { client.send(Server.conversation.write(id, "Hello")) }
}

test "someone who has used up their day can still refuse and withdraw, and go on tomorrow" {
  set_time_limit(2m)
  play(() => {
    court = alder_court()
    (anns, bos) = (asks(court.ann, :below), asks(court.bo, :above))
    replies(court.bo, anns, :agree)
    writes(court.bo, anns, 98)
    expect writes(court.bo, bos, 1) fails e and e.message.contains("100 times today")

    replies(court.bo, anns, :refuse)
    withdraws(court.bo, bos)
    expect status_of(court.ann, anns) == :open(:refused) and status_of(court.ann, bos) == :withdrawn
    writes(court.bea, anns, 1)

    // A scene starts just after 09:00.
    kill()
    start([])
    wait(14h)
    expect replies(court.bo, anns, :agree) fails e and e.kind is :forbidden
    wait(1h)
    replies(court.bo, anns, :agree)
    expect status_of(court.ann, anns) == :open(:agreed(none))
  })
}

test "of several messages sent at once, only as many are saved as the day has left" {
  set_time_limit(2m)
  play(() => {
    court = alder_court()
    id = asks(court.ed, :below)
    writes(court.ed, id, 97)
    sent = tasks.map_index(5, _ => court.ed.post_call(Server.conversation.write(id, "Hello")))
    expect sent.map(reply => reply.status()).sorted() == [200, 200, 403, 403, 403]
  })
}

// Nothing is ever deleted, and a screen that has grown too large can't be opened again.
test "a resident can't go on asking or writing without end" {
  set_time_limit(2m)
  play(() => {
    court = alder_court()
    id = asks(court.ed, :below)
    subject = Subject { topic: :piano, title: "A piano", details: "", reach: Way.below.reach() }
    is_asking = each(true, false)
    statuses = List.filled_by(120, _ => {
      if is_asking {
        return court.ed.post_call(Server.requests.ask(subject)).status()
      }

      court.ed.post_call(Server.conversation.write(id, "Hello")).status()
    })

    expect statuses == List.filled(99, 200) + List.filled(21, 403)
  })
}

type Deed = ask | withdraw | write | agree | refuse | trial
type Round = List<Deed> where 1 <= it.size <= 3

// Bo has a say in `id`, and asks about the floor below, where nobody lives.
fn post_deed(bo: TestClient, deed: Deed, id: Str) -> Reply {
  subject = Subject { topic: :piano, title: "Drums", details: "", reach: Way.below.reach() }
  match deed {
    :ask => bo.post_call(Server.requests.ask(subject))
    :withdraw => {
      newest = bo.send(Server.requests.list())[0].id
      bo.post_call(call_to_withdraw(bo, newest))
    }
    :write => bo.post_call(Server.conversation.write(id, "Hello"))
    :agree => bo.post_call(Server.answers.give(ballot_of(bo, id), :agree, ""))
    :refuse => bo.post_call(Server.answers.give(ballot_of(bo, id), :refuse, ""))
    :trial => bo.post_call(Server.answers.give(ballot_of(bo, id), :trial(day(4, 1)), ""))
  }
}

// The most is 100 requests, answers and messages, each followed by a withdrawal or a refusal, and
// the refusal that came before them.
test "whatever a resident does over and over, a day's worth of it stays small" (round: Round) {
  set_time_limit(5m)
  play(() => {
    court = alder_court()
    id = asks(court.ann, :below)
    var saved = 0
    loop {
      statuses = round.map(deed => post_deed(court.bo, deed, id).status())
      expect statuses.all(status => status is 200 | 403)
      if not statuses.has(200) { break }
      saved += statuses.count(status => status == 200)
      expect saved <= 201
    }
  })
}

test "a manager isn't limited" {
  set_time_limit(2m)
  play(() => {
    court = alder_court()
    expect writes(court.meg, asks(court.ed, :below), 101) succeeds
  })
}

test "a message that's one too many is explained, and stays in its field" with test_tabs {
  set_time_limit(2m)
  play(() => {
    court = alder_court()
    id = asks(court.ed, :below)
    writes(court.ed, id, 99)
    tab = screen_of(court.ed, id)
    tab.type("Add a message", "One more thing")
    tab.click("Send")
    expect tab.has_text(css(".conversation"), "has to wait until tomorrow")
    expect tab.value("Add a message") == "One more thing"
  })
}
