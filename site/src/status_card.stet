// Where a request stands, and the buttons that close it or add to its directions.
import calls { Seen }
import icons { Icon }
import locale
import time { Date }
import widgets/dialog { Dialog }
import ../../share/geometry { all_around }
import ../../share/subject { Note }
import ../../src/access { Action }
import ../../src/conversation { Message }
import ../../src/decisions { Basis }
import ../../src/requests { Detail }
import ./add_direction_dialog { AddDirectionDialog }
import ./conversation_list { MessageRow }
import ./diagram
import ./layout { FormButtons, NoteField }
import ./words

table Step | action: Action | button: Str             | verb: Str  | note_label: Str {
  issue    | :issue         | "Issue the permission"  | "Issue"    | "Conditions, if any"
  decline  | :decline       | "Decline the request"   | "Decline"  | "Reason"
  revoke   | :revoke        | "Revoke the permission" | "Revoke"   | "Reason"
  withdraw | :withdraw      | "Withdraw the request"  | "Withdraw" | "A note, if you like"
}

pub view StatusCard(detail: Detail) {
  live decision = calls.deciding_on(detail.basis)
  live status = words.status(detail.summary.status)
  var confirming: Step? = none
  var is_adding = false

  // The dialog covers the conversation. So an answer that comes while it's open isn't seen until a
  // press has been refused, and the dialog lists it.
  var answers_at_opening = 0
  var new_answers = List<Message>()

  fn open_dialog(step: Step) {
    (@confirming, @answers_at_opening, @new_answers) = (step, answers_in(detail).size, [])
  }

  fn send(step: Step, note: Note) {
    // allow(unchecked-edit): No refresh changes this count.
    answers_seen = Seen.of(@answers_at_opening + @new_answers.size)
    match step {
      :issue => await Server.decisions.issue(@decision.seen, answers_seen, note)
      :decline => await Server.decisions.decline(@decision.seen, answers_seen, note)
      :revoke => await Server.decisions.revoke(@decision.seen, note)
      :withdraw => await Server.decisions.withdraw(@decision.seen, note)
    }
  }

  fn take_step(step: Step, note: Note) {
    await send(step, note) catch error {
      if step is :issue | :decline
          and (error.code == "changed_elsewhere" or error.kind is :forbidden) {
        // `detail` is as it was at the press, which may have been before the answer.
        latest = await Server.requests.detail(detail.summary.id)
        @new_answers = answers_in(latest)[@answers_at_opening..]
      }

      fail error
    }

    @confirming = none
  }

  <section class="card stack standing is-{@status.tone}">
    <h2><Icon name={@status.icon}/>{@status.text}</h2>
    <p>{explanation(detail)}</p>
    <div class="row">
      for step in Step.all if detail.allowed.has(step.action) {
        <button class.primary={step is :issue} on.click={open_dialog(step)}>{step.button}</button>
      }
      if detail.allowed.has(:add_direction) and detail.summary.subject.reach != all_around {
        <button on.click={@is_adding = true}>"Add a direction"</button>
      }
      if detail.may_ask_again {
        <a class="button" href="/ask/{detail.summary.id}">"Ask again"</a>
      }
    </div>
  </section>
  if @is_adding {
    <AddDirectionDialog summary={detail.summary} on.close={@is_adding = false}/>
  }
  if @confirming is some(step) {
    <Dialog aria-label={step.button} on.close={@confirming = none}>
      // allow(unchecked-edit): The note is new, and replaces nothing.
      <form on.submit={await take_step(step, form)}>
        <h2>{step.button}</h2>
        <p>{consequence(step, detail)}</p>
        if not @new_answers.is_empty() {
          <div class="stack conversation">
            <h3>"New answers"</h3>
            <ol>
              for message in @new_answers { <MessageRow message={message}/> }
            </ol>
          </div>
        }
        <NoteField label={step.note_label} rows="3"/>
        <FormButtons
          submit={step.verb}
          is_destructive={step is not :issue}
          on.cancel={@confirming = none}
        />
      </form>
    </Dialog>
  }
}

fn answers_in(detail: Detail) -> List<Message> {
  detail.messages.filter(message => message.event is :answered(_))
}

fn explanation(detail: Detail) -> Text {
  match detail.summary.status {
    :open(:waiting) =>
      "{progress(detail)} Still to answer: {locale.list(diagram.awaited(detail.diagram))}."
    :open(:refused) =>
      "{refusers(detail)} refused, so no permission can be issued unless that changes."
    :open(:agreed(ends)) => "{agreement(detail.basis)} {duration(ends)}"
    :permitted(none) => "This permission has no end date."
    :permitted(some(last_day)) => "It's on trial, and {countdown(detail.today, last_day)}."
    :expired(_) => "The trial is over. To go on, the neighbors have to be asked again."
    :declined => "The manager's reason is in the conversation."
    :revoked => "It's no longer allowed. The manager's reason is in the conversation."
    :withdrawn => "The household took this request back."
    :lapsed if detail.allowed.has(:revoke) =>
      "The household that asked has moved out. Unless it's revoked, this comes back if they do."
    :lapsed => "The household that asked has moved out, so this no longer counts."
  }
}

fn consequence(step: Step, detail: Detail) -> Text {
  match step {
    :issue => "{explanation(detail)} The answers can't be changed afterward."
    :decline | :withdraw =>
      "This closes the request for good. It can be asked again, with new answers."
    :revoke => "The permission ends at once, and can't be brought back."
  }
}

fn progress(detail: Detail) -> Text {
  asked = detail.basis.asked.size
  "{asked - diagram.awaited(detail.diagram).size} of {asked} answered."
}

fn refusers(detail: Detail) -> Text {
  locale.list(
    detail.diagram.filter(tile => tile.mark is :answered(:refuse)).map(tile => Text(tile.label))
  )
}

// A manager should know who wasn't asked, in case someone does live there.
fn agreement(basis: Basis) -> Text {
  agreed = if basis.asked.is_empty() {
    "Nobody lives in the affected directions, so nobody was asked."
  } else {
    "{words.labels(basis.asked)} agreed."
  }

  if basis.vacant.is_empty() { return agreed }
  verb = if basis.vacant.size == 1 { "is" } else { "are" }
  "{agreed} {words.labels(basis.vacant)} {verb} vacant."
}

fn duration(ends: Date?) -> Text {
  last_day = ends else return "The permission would have no end date."
  "The permission would end on {locale.date(last_day)}, the earliest trial date."
}

fn countdown(today: Date, last_day: Date) -> Text {
  match time.days_between(today, last_day) {
    0 => "today is its last day"
    1 => "tomorrow is its last day"
    days => "its last day is in {days} days"
  }
}
