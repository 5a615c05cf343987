// Where a request stands, and the buttons that close it or add to its directions.
import calls
import icons { Icon }
import ../../share/geometry { all_around }
import ../../src/requests { Detail }
import ./add_direction_dialog { AddDirectionDialog }
import ./decision_dialog { DecisionDialog, Step }
import ./standing
import ./words

type Opened = nothing | decision(Step) | new_direction

pub view StatusCard(detail: Detail) {
  live status = words.status(detail.summary.status)
  var opened = Opened.nothing

  // In the dialog, this would miss a change that came before that opened.
  live basis = calls.deciding_on(detail.basis)

  <section class="card stack standing is-{@status.tone}">
    <h2><Icon name={@status.icon}/>{@status.text}</h2>
    <p>{standing.explanation(detail)}</p>
    <div class="row">
      for step in Step.all if detail.allowed.has(step.action) {
        <button class.primary={step is :issue} on.click={@opened = :decision(step)}>
          {step.button}
        </button>
      }
      if detail.allowed.has(:add_direction) and detail.summary.subject.reach != all_around {
        <button on.click={@opened = :new_direction}>"Add a direction"</button>
      }
      if detail.may_ask_again {
        <a class="button" href="/ask/{detail.summary.id}">"Ask again"</a>
      }
    </div>
  </section>
  match @opened {
    :nothing => {}
    :decision(step) => <DecisionDialog
      step={step}
      detail={detail}
      basis={@basis}
      on.close={@opened = :nothing}
    />
    :new_direction => <AddDirectionDialog summary={detail.summary} on.close={@opened = :nothing}/>
  }
}
