// The whole building. A manager lays it out here, and moves people in and out.
import icons { Icon }
import ../../share/geometry { Spot }
import ../../src/account
import ../../src/building { Door }
import ./apartment_sheet { ApartmentSheet }
import ./building_dialogs { AddApartmentDialog, AddFloorsDialog, SettingsDialog }
import ./facade { Cell, Facade, Frame }
import ./layout { Shell }

type Opened = nothing | settings | new_floors | new_apartment(Spot) | apartment(id: Text)

view BuildingScreen() at "/building" in Shell {
  live me = await Server.account.me()
  live settings = await Server.building.settings()
  live doors = await Server.building.doors()
  live frame = facade.frame_around(@doors.map(door => door.spot))
  live next_floor = geometry.Floor.of((@frame?.top else 0) + 1) else 1
  var opened = Opened.nothing

  <title>{@settings.name}</title>
  <header>
    <hgroup>
      <h1>{@settings.name}</h1>
      <p>{census(@doors)}</p>
    </hgroup>
    if @me.is_manager {
      <div class="row">
        <button class="ghost" on.click={@opened = :settings}>
          <Icon name={icons.settings}/>"Settings"
        </button>
        <button on.click={@opened = :new_apartment(Spot { floor: @next_floor, position: 1 })}>
          "Add an apartment"
        </button>
        <button class="primary" on.click={@opened = :new_floors}>"Add floors"</button>
      </div>
    }
  </header>
  if @frame is some(frame) {
    if @me.is_manager {
      <p class="muted">"Pick an apartment to move people in or out, or to change it."</p>
    }
    <Facade frame={frame} label="Floor plan" class="whole">
      for door in @doors.sorted_by(door => facade.reading_order(door.spot)) {
        <Cell frame={frame} spot={door.spot}>
          if @me.is_manager {
            <button
              class="plain door is-{door_class(door)}"
              aria-label="Apartment {door.label}"
              on.click={@opened = :apartment(door.id)}
            >
              <Nameplate door={door}/>
            </button>
          } else {
            <div class="door is-{door_class(door)}"><Nameplate door={door}/></div>
          }
        </Cell>
      }
      if @me.is_manager {
        for gap in gaps(frame, @doors) key (gap.floor, gap.position) {
          <Cell frame={frame} spot={gap}>
            <button
              class="plain gap"
              aria-label="Add an apartment on floor {gap.floor} at position {gap.position}"
              on.click={@opened = :new_apartment(gap)}
            >
              <Icon name={icons.plus}/>
            </button>
          </Cell>
        }
      }
    </Facade>
  } else {
    <div class="empty">
      <Icon name={icons.building_2}/>
      <p>"There are no apartments yet. Add the floors first, and then adjust the odd ones."</p>
    </div>
  }
  match @opened {
    :nothing => {}
    :settings => <SettingsDialog settings={@settings} on.close={@opened = :nothing}/>
    :new_floors => <AddFloorsDialog first={@next_floor} on.close={@opened = :nothing}/>
    :new_apartment(spot) => <AddApartmentDialog spot={spot} on.close={@opened = :nothing}/>
    :apartment(id) => if @doors.first_where(door => door.id == id) is some(door) {
      <ApartmentSheet key={id} door={door} on.close={@opened = :nothing}/>
    }
  }
}

view Nameplate(door: Door) {
  <strong>{door.label}</strong>
  if door.residents.is_empty() { <small>"Vacant"</small> }
  for resident in door.residents { <small>{resident.name}</small> }
}

fn door_class(door: Door) -> Literal {
  if door.is_mine { "mine" } else if door.residents.is_empty() { "vacant" } else { "occupied" }
}

fn census(doors: [Door]) -> Text {
  apartments = doors.size.with_noun("apartment", "apartments")
  vacant = doors.count(door => door.residents.is_empty())
  residents = doors.sum(door => door.residents.size).with_noun("resident", "residents")
  "{apartments} · {vacant} vacant · {residents}"
}

// The positions in the frame that no apartment takes up.
fn gaps(frame: Frame, doors: [Door]) -> List<Spot> {
  var found = List<Spot>()
  for floor in reverse frame.bottom..=frame.top {
    same_floor = doors.filter(door => door.spot.floor == floor)
    for position in frame.left..=frame.right {
      spot = Spot { floor, position }
      if not same_floor.any(door => door.spot.overlaps(spot)) { found.push(spot) }
    }
  }

  found
}
