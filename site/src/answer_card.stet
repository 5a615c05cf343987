// Where a neighbor gives their apartment's answer, or changes it.
import calls
import icons
import locale
import time { Date }
import ../../share/consent { Choice }
import ../../src/answers { Ballot }
import ./layout { ChoiceFace, Field, NoteField }
import ./words

pub view AnswerCard(ballot: Ballot, today: Date) {
  live decision = calls.deciding_on(ballot)

  // This stays open if a housemate answers meanwhile, so that what was typed isn't lost.
  var is_editing = ballot.choice is none
  var is_trial = false
  live is_needed = consent.is_awaited(ballot.choice, today)

  fn close_form() { (@is_editing, @is_trial) = (false, false) }

  <section class="card stack answer" class.needed={@is_needed}>
    <h2>"Your apartment's answer"</h2>
    <p>{standing_answer(ballot.choice, today)}</p>
    if @is_editing or @is_needed {
      // allow(unchecked-edit): The Seen keeps this from replacing an answer unread.
      <form
        on.submit={
          await Server.answers.give(@decision.seen, form)
          form.reset()
          close_form()
        }
      >
        <fieldset class="choices three" name="choice" aria-label="Your answer">
          for option in Option.all {
            <label class="is-{option.wording().tone}">
              <input
                type="radio"
                name="choice"
                value={option.name}
                required
                on.change={(@is_editing, @is_trial) = (true, option is :trial)}
              />
              <ChoiceFace wording={option.wording()}/>
            </label>
          }
        </fieldset>
        if @is_trial {
          <Field
            label="Last day of the trial"
            name="choice.trial"
            type="date"
            min="{today}"
            value="{today.plus_months(1) else today}"
            required
          />
        }
        <NoteField label="A note, if you like"/>
        <small class="muted">"All who are concerned will see this, with your name."</small>
        <div class="row">
          <button class="primary">"Send the answer"</button>
          if not @is_needed {
            <button type="button" on.click={close_form()}>"Leave it as it is"</button>
          }
        </div>
      </form>
    } else {
      <div><button on.click={@is_editing = true}>"Change the answer"</button></div>
    }
  </section>
}

// For someone whose apartment has a say, but who can't answer for it.
pub view NoAnswerCard(reason: Str) {
  <section class="card stack answer">
    <h2>"Your apartment's answer"</h2>
    <p>{reason}</p>
  </section>
}

// These have the names of Choice's cases, by which the form is read.
type Option = agree | trial | refuse

table Option.wording(self) -> words.Wording {
  :agree  => words.Wording { text: "Agree", icon: icons.check, tone: "success" }
  :trial  => words.Wording { text: "Allow a trial", icon: icons.hourglass, tone: "warning" }
  :refuse => words.Wording { text: "Refuse", icon: icons.x, tone: "danger" }
}

fn standing_answer(choice: Choice?, today: Date) -> Text {
  match choice {
    none =>
      "You answer for everyone you live with. It can be changed until the permission is issued."
    some(:agree) => "Your apartment has agreed."
    some(:refuse) => "Your apartment has refused."
    some(:trial(until)) if until < today =>
      "The trial that you allowed ran out on {locale.date(until)}, so please answer again."
    some(:trial(until)) => "Your apartment allows a trial until {locale.date(until)}."
  }
}
