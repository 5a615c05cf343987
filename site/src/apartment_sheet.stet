// A manager's panel for one apartment: who lives there, and where it is.
import avatar { Avatar }
import calls
import editing { Draft }
import icons { Icon }
import text_search
import widgets/combobox
import widgets/dialog
import widgets/toasts
import ../../src/account { UserName }
import ../../src/building { Door, Resident }
import ../../src/floor_plan { Placement }
import ../../src/people { Person }
import ../../src/residents
import ./building_dialogs { position_hint }
import ./layout { Field }

pub view ApartmentSheet(door: Door, on.close) {
  // Every resident is sent the doors, so those don't say who is disabled.
  live everyone = Server.people.list()

  <dialog.Sheet side={:right} aria-label="Apartment {door.label}" on.close={on.close()}>
    <div class="stack apartment-sheet">
      <header class="row">
        <h2>"Apartment {door.label}"</h2>
        <button class="ghost icon end" aria-label="Close" on.click={on.close()}>
          <Icon name={icons.x}/>
        </button>
      </header>
      if door.residents.is_empty() {
        <p class="muted">"It's vacant, so it has no say in its neighbors' requests."</p>
      } else {
        <ul class="list">
          for resident in door.residents {
            is_disabled = (@everyone else []).any(it => it.id == resident.id and it.is_disabled)
            <ResidentRow door={door} resident={resident} is_disabled={is_disabled}/>
          }
        </ul>
      }
      <MoveInForm door={door} everyone={@everyone else []}/>
      <details>
        <summary>"Invite someone new"</summary>
        <InviteForm door={door}/>
      </details>
      <details>
        <summary>"Rename, move or remove"</summary>
        <PlacementForm door={door}/>
      </details>
    </div>
  </dialog.Sheet>
}

view ResidentRow(door: Door, resident: Resident, is_disabled: Bool) {
  <li>
    <Avatar name={resident.name}/>
    <div>
      "{resident.name} "
      if is_disabled { <span class="badge danger">"Disabled"</span> }
    </div>
    <button
      class="small"
      aria-label="Move out {resident.name}"
      on.click={
        if await dialog.confirm(
          "Move {resident.name} out of {door.label}?",
          detail: "A household's requests, permissions and answers stop counting once all of it has left.",
          accept: "Move out",
        ) {
          await Server.residents.move_out(door.id, resident.id)
        }
      }
    >
      "Move out"
    </button>
  </li>
}

// Offers the people who have an account and no apartment.
view MoveInForm(door: Door, everyone: [Person]) {
  live unhoused = everyone.filter(person => person.home is none and not person.is_disabled)
  var search = ""
  live options = @unhoused
    .map(person => combobox.Option { value: person.id, label: "{person.name} ({person.email})" })
    .filter(option => text_search.contains(option.label, @search))

  // allow(unchecked-edit): This adds a resident, and replaces nothing.
  <form
    class="inline-form"
    on.submit={
      await Server.residents.move_in(door.id, form)
      form.reset()
      @search = ""
    }
  >
    <div>
      <label>
        "Someone who has an account"
        <combobox.SearchableSelect
          name="person_id"
          options={@options}
          placeholder="Name or email"
          required
          on.search={@search = value}
        />
      </label>
    </div>
    <button>"Move in"</button>
  </form>
}

view InviteForm(door: Door) {
  fn invite(name: UserName, email: Text) {
    await Server.people.invite(name, email, none, door.id)
    toasts.show("{name} has been sent a link to join.", kind: :success)
  }

  <form
    on.submit={
      await invite(form)
      form.reset()
    }
  >
    <Field label="Their name" name="name" required autocomplete="off"/>
    <Field label="Their email" name="email" type="email" required autocomplete="off"/>
    <footer><button class="primary">"Invite to {door.label}"</button></footer>
  </form>
}

view PlacementForm(door: Door) {
  live placement = Placement { label: door.label, spot: door.spot }
  live decision = calls.deciding_on(@placement)
  var draft = Draft.of(@placement)

  <form
    edits={edit @draft}
    key={door.id}
    on.submit={
      await Server.floor_plan.change(door.id, form)
      toasts.show("The floor plan has been changed.", kind: :success)
    }
  >
    <Field label="Name on the door" value={edit @draft.label} required/>
    <div class="fields">
      <Field label="Floor" type="number" value={edit @draft.spot.floor} required/>
      <Field label="Position" type="number" value={edit @draft.spot.position} required/>
      <Field label="Width" type="number" value={edit @draft.spot.width} required/>
    </div>
    <p class="muted">"{position_hint} A move changes who has a say in open requests."</p>
    <footer>
      if door.residents.is_empty() {
        <button
          type="button"
          on.click={
            if await dialog.confirm(
              "Remove {door.label}?",
              accept: "Remove",
              is_destructive: true,
            ) {
              await Server.floor_plan.remove(door.id, @decision.seen)
            }
          }
        >
          "Remove the apartment"
        </button>
      }
      <button class="primary">"Save"</button>
    </footer>
  </form>
}
