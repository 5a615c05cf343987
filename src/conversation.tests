import server/scenarios { TestClient }
import ./helpers/alder_court { alder_court }
import ./helpers/steps { asks }
import ./main { play }
import ./requests

with scenarios

fn lines(client: TestClient, id: Str) -> List<Text> {
  client.send(Server.requests.detail(id)).messages.map(message => {
    "{message.author} ({message.apartment else "-"}): {message.note}"
  })
}

test "everyone concerned can write, and each request has its own conversation" {
  play(() => {
    court = alder_court()
    (id, other_id) = (asks(court.ann, :below), asks(court.ann, :below))
    court.bo.send(Server.conversation.write(id, "Which room?"))
    court.al.send(Server.conversation.write(id, "The study."))
    court.meg.send(Server.conversation.write(id, "Use a rug."))
    expect lines(court.bea, id)
      == ["Bo Lindqvist (1B): Which room?", "Al Okafor (2B): The study.", "meg (-): Use a rug."]
    expect lines(court.bea, other_id).is_empty()
  })
}

test "an outsider can't write, and nobody can send a blank" {
  play(() => {
    court = alder_court()
    id = asks(court.ann, :below)
    expect court.cy.send(Server.conversation.write(id, "Hi")) fails e and e.kind is :not_found
    expect court.bo.send(Server.conversation.write(id, " \n")) fails e
      and e.message == "Write a message first."
  })
}
