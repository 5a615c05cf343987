// Where someone confirms that they issue, decline, revoke or withdraw.
import calls { CallError }
import widgets/dialog { Dialog }
import ../../share/subject { Note }
import ../../src/access { Action }
import ../../src/decisions { Basis }
import ../../src/requests { Detail }
import ./layout { FormButtons, NoteField }
import ./new_answers { NewAnswers }
import ./standing

pub table Step | action: Action | button: Str             | verb: Str  | note_label: Str {
  issue        | :issue         | "Issue the permission"  | "Issue"    | "Conditions, if any"
  decline      | :decline       | "Decline the request"   | "Decline"  | "Reason"
  revoke       | :revoke        | "Revoke the permission" | "Revoke"   | "Reason"
  withdraw     | :withdraw      | "Withdraw the request"  | "Withdraw" | "A note, if you like"
}

pub view DecisionDialog(step: Step, detail: Detail, basis: calls.deciding_on<Basis>, on.close) {
  live answers = new_answers.deciding_on(detail)

  fn send(note: Note) {
    match step {
      :issue => await Server.decisions.issue(basis.seen, @answers.seen, note)
      :decline => await Server.decisions.decline(basis.seen, @answers.seen, note)
      :revoke => await Server.decisions.revoke(basis.seen, note)
      :withdraw => await Server.decisions.withdraw(basis.seen, note)
    }
  }

  fn decide(note: Note) {
    await send(note) catch error {
      if step is :issue | :decline and may_be_for_an_answer(error) { await @answers.catch_up() }
      fail error
    }

    on.close()
  }

  <Dialog aria-label={step.button} on.close={on.close()}>
    // allow(unchecked-edit): The note is new, and replaces nothing.
    <form on.submit={await decide(form)}>
      <h2>{step.button}</h2>
      <p>{consequence(step, detail)}</p>
      <NewAnswers answers={@answers.since_opening}/>
      <NoteField label={step.note_label} rows="3"/>
      <FormButtons submit={step.verb} is_destructive={step is not :issue} on.cancel={on.close()}/>
    </form>
  </Dialog>
}

// The server checks that a step is allowed before it checks what was seen. So if the new answer is
// a refusal, Issue is forbidden, and the manager still has to be shown it.
fn may_be_for_an_answer(error: CallError) -> Bool {
  error.code == "changed_elsewhere" or error.kind is :forbidden
}

fn consequence(step: Step, detail: Detail) -> Text {
  match step {
    :issue => "{standing.explanation(detail)} The answers can't be changed afterward."
    :decline | :withdraw =>
      "This closes the request for good. It can be asked again, with new answers."
    :revoke => "The permission ends at once, and can't be brought back."
  }
}
