// The answers that come while a decision's dialog is open. It covers the conversation, so those
// aren't seen until a press has been refused, and the dialog lists them.
import calls { Seen }
import ../../src/conversation { Message }
import ../../src/requests { Detail }
import ./conversation_list { MessageRow }

// Does for a request's answers what `calls.deciding_on` does for its basis.
pub helper deciding_on(detail: Detail) {
  var count_at_opening = answers_in(detail).size
  var shown = answers_in(detail)

  // allow(unchecked-edit): No refresh changes this count.
  pub live seen = Seen.of(@shown.size)
  pub live since_opening = @shown[@count_at_opening..]

  // The page may not have heard of the newest yet, so this asks the server.
  pub fn catch_up() {
    latest = await Server.requests.detail(detail.summary.id)
    @shown = answers_in(latest)
  }
}

fn answers_in(detail: Detail) -> List<Message> {
  detail.messages.filter(message => message.event is :answered(_))
}

pub view NewAnswers(answers: [Message]) {
  if answers.is_empty() { return }

  <div class="stack conversation">
    <h3>"New answers"</h3>
    <ol>
      for message in answers { <MessageRow message={message}/> }
    </ol>
  </div>
}
