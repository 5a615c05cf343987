import tasks
import test_tabs { css }
import server/scenarios { TestClient, kill, start, wait }
import ./conversation
import ./helpers/alder_court { alder_court }
import ./helpers/lookups { status_of }
import ./helpers/screens { screen_of }
import ./helpers/steps { asks, replies, withdraws }
import ./main { play }

with scenarios

fn writes(client: TestClient, id: Str, times: Int) {
  for _ in 0..times { client.send(Server.conversation.write(id, "Hello")) }
}

test "someone who has used up their day can still refuse and withdraw, and go on tomorrow" {
  set_time_limit(2m)
  play(() => {
    court = alder_court()
    (anns, bos) = (asks(court.ann, :below), asks(court.bo, :above))
    replies(court.bo, anns, :agree)
    writes(court.bo, anns, 98)
    expect writes(court.bo, bos, 1) fails e and e.message.contains("100 times today")

    replies(court.bo, anns, :refuse)
    withdraws(court.bo, bos)
    expect status_of(court.ann, anns) == :open(:refused) and status_of(court.ann, bos) == :withdrawn
    writes(court.bea, anns, 1)

    // A scene starts just after 09:00.
    kill()
    start([])
    wait(14h)
    expect replies(court.bo, anns, :agree) fails e and e.kind is :forbidden
    wait(1h)
    replies(court.bo, anns, :agree)
    expect status_of(court.ann, anns) == :open(:agreed(none))
  })
}

test "of several messages sent at once, only as many are saved as the day has left" {
  set_time_limit(2m)
  play(() => {
    court = alder_court()
    id = asks(court.ed, :below)
    writes(court.ed, id, 97)
    sent = tasks.map_index(5, _ => court.ed.post_call(Server.conversation.write(id, "Hello")))
    expect sent.map(reply => reply.status()).sorted() == [200, 200, 403, 403, 403]
  })
}

test "a manager isn't limited" {
  set_time_limit(2m)
  play(() => {
    court = alder_court()
    expect writes(court.meg, asks(court.ed, :below), 101) succeeds
  })
}

test "a message that's one too many is explained, and stays in its field" with test_tabs {
  set_time_limit(2m)
  play(() => {
    court = alder_court()
    id = asks(court.ed, :below)
    writes(court.ed, id, 99)
    tab = screen_of(court.ed, id)
    tab.type("Add a message", "One more thing")
    tab.click("Send")
    expect tab.has_text(css(".conversation"), "has to wait until tomorrow")
    expect tab.value("Add a message") == "One more thing"
  })
}
