// The floor plan, which a manager lays out.
import calls
import unicode
import server/backend { Staff, Tx }
import ../share/geometry { Spot }
import ./state { Apartment, State }

pub type Label = state.Label

// What a manager enters for an apartment.
pub data Placement { label: Label, spot: Spot }

export mutation add(_: Staff, edit db: State, edit tx: Tx, placement: Placement) -> Text {
  id = tx.new_id()
  check_fits(db, id, placement)
  db.apartments.insert(id, Apartment { label: placement.label, spot: placement.spot })
  id
}

pub fn find(db: State, id: Str) -> Apartment {
  db.apartments.get(id) else fail calls.not_found("That apartment has been removed.")
}

// Refuses to put the apartment `id` where another is, or to give it another's name.
fn check_fits(db: State, id: Str, placement: Placement) {
  Placement { label, spot } = placement
  if db.apartments.find(it => it.label, unicode.name_key(label)) is some((other_id, other))
      and other_id != id {
    fail calls.invalid("There's already an apartment {other.label}.")
  }

  for row in db.apartments.all_with_key(it => it.floor, spot.floor) {
    if row.key() != id and row.value().spot.overlaps(spot) {
      fail calls.invalid("Apartment {row.value().label} is already in that space.")
    }
  }
}
