// The floor plan, which a manager lays out.
import calls { Edit, Seen }
import unicode
import server/backend { Staff, Tx }
import ../share/geometry { Floor, Position, Spot }
import ./state { Apartment, State }

pub type Label = state.Label

// What a manager enters for an apartment.
pub data Placement { label: Label, spot: Spot }

fn Placement.new(apartment: Apartment) -> Placement {
  Placement { label: apartment.label, spot: apartment.spot }
}

export mutation add(_: Staff, edit db: State, edit tx: Tx, placement: Placement) -> Text {
  add_apartment(edit db, edit tx, placement)
}

// Lays out whole floors at once. If any of the apartments doesn't fit, none is added.
export mutation add_floors(
  _: Staff,
  edit db: State,
  edit tx: Tx,
  lowest: Floor,
  highest: Floor,
  per_floor: Position,
  naming: Naming,
) {
  if highest < lowest {
    fail calls.invalid("That's below the lowest floor.", field: "highest")
  }

  for floor in lowest..=highest {
    invariant keeps_all(old db, db)

    for position in 1..=per_floor {
      label = naming.label(floor, position)
      _ = add_apartment(edit db, edit tx, Placement { label, spot: Spot { floor, position } })
    }
  }
}

// The rules' proofs need to know that adding floors leaves the other apartments alone.
spec fn keeps_all(before: State, after: State) -> Bool {
  every id: Text {
    if before.apartments.row(id) is some(was) {
      after.apartments.row(id) is some(now) and identical(was, now)
    }
  }
}

// Renames, moves or resizes an apartment.
export mutation change(_: Staff, edit db: State, id: Text, edited: Edit<Placement>) -> Placement {
  saved = find(db, id)
  placement = edited.over(Placement(saved))
  check_fits(db, id, placement)
  db.apartments.put(id, Apartment { ..saved, label: placement.label, spot: placement.spot })
  placement
}

export mutation remove(_: Staff, edit db: State, id: Text, seen: Seen<Placement>) {
  saved = db.apartments.get(id) else return
  seen.check_unchanged(Placement(saved))
  if not saved.is_vacant() {
    fail calls.invalid("Someone lives in {saved.label}. Move them out first.")
  }

  db.apartments.remove(id)
}

fn add_apartment(edit db: State, edit tx: Tx, placement: Placement) -> Text {
  id = tx.new_id()
  check_fits(db, id, placement)
  db.apartments.insert(id, Apartment { label: placement.label, spot: placement.spot })
  id
}

pub fn find(db: State, id: Str) -> Apartment {
  db.apartments.get(id) else fail calls.not_found("That apartment has been removed.")
}

// Refuses to put the apartment `id` where another is, or to give it another's name.
fn check_fits(db: State, id: Str, placement: Placement) {
  claim if succeeds {
    every other_id: Text {
      if other_id != id and db.apartments.row(other_id) is some(other) {
        not other.spot.overlaps(placement.spot)
      }
    }
  }

  Placement { label, spot } = placement
  if db.apartments.find(it => it.label, unicode.name_key(label)) is some((other_id, other))
      and other_id != id {
    fail calls.invalid("There's already an apartment {other.label}.")
  }

  for row in db.apartments.all_with_key(it => it.floor, spot.floor) {
    if row.key() != id and row.value().spot.overlaps(spot) {
      fail calls.invalid("Apartment {row.value().label} is already in that space.")
    }
  }
}

// ## Names for new floors

// Letters give 3A and 3B, and numbers give 301 and 302.
pub type Naming = letters | numbers

fn Naming.label(self, floor: Floor, position: Position) -> Label {
  prefix = if floor < 0 { "B{-floor}" } else if floor == 0 { "G" } else { "{floor}" }
  suffix = match self {
    :letters if position <= 26 => letter(position)
    :letters => "A{letter(position - 26)}"
    :numbers => position.zero_pad(2)
  }

  Label.of("{prefix}{suffix}") else panic("that has five characters at most")
}

fn letter(number: Int) -> Text { "ABCDEFGHIJKLMNOPQRSTUVWXYZ"[number - 1..number] }
