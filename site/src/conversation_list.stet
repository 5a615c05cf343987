// A request's answers, messages and decisions in order, and a form to add a message.
import avatar { Avatar }
import locale
import widgets/relative_time { RelativeTime }
import ../../src/conversation { Message }
import ../../src/state { Event }
import ./layout { NoteField }

pub view ConversationList(request_id: Str, messages: [Message]) {
  <section class="stack conversation">
    <h2>"Conversation"</h2>
    if messages.is_empty() {
      <p class="muted">"Nothing has been said yet. A question here goes to everyone concerned."</p>
    } else {
      <ol>
        for message in messages { <MessageRow message={message}/> }
      </ol>
    }
    <form
      class="inline-form"
      on.submit={
        await Server.conversation.write(request_id, form)
        form.reset()
      }
    >
      <NoteField label="Add a message" rows="1" required/>
      <button>"Send"</button>
    </form>
  </section>
}

pub view MessageRow(message: Message) {
  <li>
    <Avatar name={message.author}/>
    <div>
      <p class="deed">
        <strong>{message.author}</strong>
        " ({message.apartment else "manager"}) {deed(message.event)}"
      </p>
      if not message.note.is_blank() { <p class="written">{message.note}</p> }
    </div>
    <RelativeTime at={message.at} is_past={true} class="muted"/>
  </li>
}

fn deed(event: Event) -> Text {
  match event {
    :wrote => "wrote"
    :answered(:agree) => "agreed"
    :answered(:refuse) => "refused"
    :answered(:trial(until)) => "allowed a trial until {locale.date(until)}"
    :decided(:permitted(_)) => "issued the permission"
    :decided(:declined) => "declined the request"
    :decided(:withdrawn) => "withdrew the request"
    :decided(:revoked) => "revoked the permission"
    :added(added, :reason) => "added those {added.in_words()}"
    :added(added, :house_rule) => "added those {added.in_words()}, because the house rule changed"
  }
}
