// The dialogs in which a manager sets up the building.
import editing { Draft }
import text_search
import widgets/combobox
import widgets/dialog { Dialog }
import ../../share/geometry { Spot }
import ../../src/building { Settings }
import ../../src/floor_plan
import ./layout { Field, FormButtons }

pub view AddFloorsDialog(first: Int, on.close) {
  <Dialog aria-label="Add floors" on.close={on.close()}>
    // allow(unchecked-edit): This only adds, and its defaults are suggestions.
    <form
      on.submit={
        await Server.floor_plan.add_floors(form)
        on.close()
      }
    >
      <h2>"Add floors"</h2>
      <p class="muted">{floor_hint}</p>
      <div class="fields">
        <Field label="Lowest floor" name="lowest" type="number" value="{first}" required/>
        <Field label="Highest floor" name="highest" type="number" value="{first}" required/>
      </div>
      <div class="fields">
        <Field label="Apartments on each" name="per_floor" type="number" value="4" required/>
        <label>
          "Named like"
          <select name="naming" value="letters">
            <option value="letters">"3A, 3B, 3C"</option>
            <option value="numbers">"301, 302, 303"</option>
          </select>
        </label>
      </div>
      <FormButtons submit="Add them" on.cancel={on.close()}/>
    </form>
  </Dialog>
}

pub view AddApartmentDialog(spot: Spot, on.close) {
  <Dialog aria-label="Add an apartment" on.close={on.close()}>
    // allow(unchecked-edit): This only adds, and its defaults are suggestions.
    <form
      on.submit={
        _ = await Server.floor_plan.add(form)
        on.close()
      }
    >
      <h2>"Add an apartment"</h2>
      <Field label="Name on the door" name="label" placeholder="3B" autocomplete="off" required/>
      <div class="fields">
        <Field label="Floor" name="spot.floor" type="number" value="{spot.floor}" required/>
        <Field
          label="Position"
          name="spot.position"
          type="number"
          value="{spot.position}"
          required
        />
        <Field label="Width" name="spot.width" type="number" value="1" required/>
      </div>
      <p class="muted">{position_hint}</p>
      <FormButtons submit="Add it" on.cancel={on.close()}/>
    </form>
  </Dialog>
}

const floor_hint = "The ground floor is 0. Leave no gaps in the count, since a floor only adjoins the next one up and down."

pub const position_hint = "Positions count from the left. Leave one empty for a stairwell, and make a large apartment several wide."

pub view SettingsDialog(settings: Settings, on.close) {
  live zones = Server.building.zones()
  var draft = Draft.of(settings)
  var search = ""
  live matches =
    @zones.map(all => all.filter(zone => text_search.contains(zone.replace("_", " "), @search)))

  <Dialog aria-label="Settings" on.close={on.close()}>
    <form
      edits={edit @draft}
      key={1}
      on.submit={
        await Server.building.change_settings(form)
        on.close()
      }
    >
      <h2>"Settings"</h2>
      <Field label="The building's name" value={edit @draft.name} required/>
      <label>
        "Time zone"
        <combobox.SelectField
          value={edit @draft.zone}
          options={@matches.map(found => found.map(zone_option))}
          saved={settings.zone.map(zone_option)}
          placeholder="A city, such as Chicago"
          required
          on.search={@search = value}
        />
      </label>
      <p class="muted">"A trial lasts until midnight on its last day, in this time zone."</p>
      <FormButtons submit="Save" on.cancel={on.close()}/>
    </form>
  </Dialog>
}

fn zone_option(zone: Text) -> combobox.Option {
  combobox.Option { value: zone, label: zone.replace("_", " ") }
}
