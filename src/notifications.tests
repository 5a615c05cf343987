import calls { Edit }
import server/scenarios { Checkpoint, checkpoint, last_as_reply, wait }
import ./alder_court { alder_court, new_resident }
import ./answers { replies }
import ./decisions { issues }
import ./floor_plan { Placement }
import ./main { play }
import ./people { id_of }
import ./requests { asks }
import ./conversation
import ./building

with scenarios

// Who has been mailed, once for each mail.
fn mailed(since: Checkpoint) -> Text {
  wait(30s)
  logins = ["admin", "meg", "ann", "al", "bo", "bea", "cy", "ed", "flo", "gil"]
  logins
    .flat_map(login => since.outgoing_calls("MAIL {login}@example.com").map(_ => Text(login)))
    .join(" ")
}

test "each step is mailed to those it matters to, and to nobody else" {
  play(() => {
    court = alder_court()
    var since = checkpoint()
    id = asks(court.ann, :below, "A secret cello")
    expect mailed(since) == "bo bea"
    body = last_as_reply(since.outgoing_calls("MAIL bo@example.com")).body
    expect body.lines()
      == ["2B is asking for your answer.", "", "https://app.example/requests/{id}"]

    since = checkpoint()
    court.bo.send(Server.conversation.write(id, "How loud?"))
    expect mailed(since) == "ann al bea"

    since = checkpoint()
    replies(court.bo, id, :agree)
    expect mailed(since) == "admin meg ann al"

    since = checkpoint()
    replies(court.bea, id, :agree)
    expect mailed(since) == "ann al"

    since = checkpoint()
    issues(court.meg, id)
    expect mailed(since) == "ann al bo bea"
  })
}

test "a request that needs nobody's answer goes straight to the managers" {
  play(() => {
    (court, since) = (alder_court(), checkpoint())
    _ = asks(court.ed, :below)
    expect mailed(since) == "admin meg"
  })
}

test "someone who has moved out, moved in since or been disabled isn't mailed" {
  play(() => {
    court = alder_court()
    id = asks(court.ann, :beside)
    replies(court.cy, id, :agree)
    issues(court.meg, id)
    court.move_out("cy", "2A")
    _ = new_resident(court.meg, "Gil Moreau", "2A")
    court.meg.send(Server.people.set_disabled(id_of(court.meg, "al"), true))
    wait(30s)

    since = checkpoint()
    court.meg.send(Server.conversation.write(id, "How is it going?"))
    expect mailed(since) == "ann"
  })
}

test "an apartment's name can't break a mail's subject" {
  play(() => {
    court = alder_court()
    door = court.ann.send(Server.building.doors()).first_where(it => it.is_mine) else never
    was = Placement { label: door.label, spot: door.spot }
    _ = court.meg.send(Server.floor_plan.change(door.id, Edit.of(was, Placement {
      ..was,
      label: "2\nBcc: é",
    })))

    since = checkpoint()
    _ = asks(court.ann, :beside)
    expect mailed(since) == "cy"
  })
}
