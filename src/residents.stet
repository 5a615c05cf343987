// Who lives where, which a manager decides.
import calls
import server/backend { Staff, Tx }
import ./account
import ./floor_plan
import ./state { State }

export mutation move_in(
  _: Staff,
  edit db: State,
  edit tx: Tx,
  apartment_id: Text,
  person_id: Text,
) {
  add_resident(edit db, tx, apartment_id, person_id)
}

// This names the apartment, so that a screen that's behind can't move them out of their next one.
export mutation move_out(_: Staff, edit db: State, apartment_id: Text, person_id: Text) {
  remove_resident(edit db, apartment_id, person_id)
}

pub fn add_resident(edit db: State, tx: Tx, apartment_id: Str, person_id: Str) {
  var apartment = floor_plan.find(db, apartment_id)
  if tx.members.get(person_id) is none {
    fail calls.not_found("That person has no account any more.")
  }

  if apartment.residents.has(person_id) { return }

  // They may have left, and whoever joined them would see their requests and be held to their
  // answers.
  if not apartment.is_vacant()
      and apartment.residents.all(id => tx.members.get(id)?.disabled == true) {
    names = apartment.residents.map(id => account.name_of(db, id)).join(", ")
    fail calls.invalid(
      "Everyone who lives in {apartment.label} is disabled: {names}. Move them out or enable them first."
    )
  }

  if db.home_of(person_id) is some(current) {
    name = account.name_of(db, person_id)
    fail calls.invalid("{name} lives in {current.apartment.label}. Move them out of there first.")
  }

  if person_id == tx.user_id and not apartment.is_vacant() {
    fail calls.forbidden("You can't move yourself in with other people. Ask another manager to.")
  }

  apartment.residents.push(person_id)
  db.apartments.put(apartment_id, apartment)
}

pub fn remove_resident(edit db: State, apartment_id: Str, person_id: Str) {
  _ = db.apartments.update(apartment_id, apartment => {
    apartment.residents.retain(id => id != person_id)
  })
}
