// Where a manager has an open request go to more of its neighbors.
import widgets/dialog { Dialog }
import ../../share/geometry { Reach }
import ../../src/directions
import ../../src/requests { Summary }
import ./direction_boxes { DirectionBoxes }
import ./layout { FormButtons, NoteField }

pub view AddDirectionDialog(summary: Summary, on.close) {
  var picked = Reach {}

  <Dialog aria-label="Add a direction" on.close={on.close()}>
    // allow(unchecked-edit): This only adds, and replaces nothing.
    <form
      on.submit={
        await Server.directions.add(summary.id, @picked, form)
        on.close()
      }
    >
      <h2>"Add a direction"</h2>
      <p>
        "Those who live there will see all of this request, and have to answer it. That can't be undone."
      </p>
      <DirectionBoxes
        legend="Who else does it affect?"
        fixed={summary.subject.reach}
        picked={@picked}
        on.pick={@picked = value}
      />
      <NoteField label="Reason" rows="3"/>
      <FormButtons submit="Add" on.cancel={on.close()}/>
    </form>
  </Dialog>
}
