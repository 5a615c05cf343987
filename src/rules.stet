// The tests behind `State.rules`. Each compares the data before and after a change. They're written
// apart from the mutations and their helpers, so that one slip can't be in both.
import server/private_rows
import server/saved_state { Tx }
import ./roles { Role }
import ./state { State }

fn is_by_manager(tx: Tx) -> Bool { tx.role >= Role.manager.rank() }

pub fn names_are_set_fairly(before: State, after: State, tx: Tx) -> Bool {
  is_by_manager(tx) or after.names.all_changes(before.names, (id, _, _) => id == tx.user_id)
}

// ## The floor plan

pub fn only_managers_lay_out(before: State, after: State, tx: Tx) -> Bool {
  is_by_manager(tx)
    or (after.building == before.building
      and after.apartments.all_changes(before.apartments, (_, _, _) => false))
}

pub fn homes_stay(before: State, after: State) -> Bool {
  after.apartments.all_changes(before.apartments, (_, was, now) => {
    now is not none or was?.residents.is_empty() != false
  })
}

pub fn nobody_intrudes(before: State, after: State, tx: Tx) -> Bool {
  after.apartments.all_changes(before.apartments, (_, was, now) => {
    (some(old_row), some(new_row)) = (was, now) else return true
    moves_in = new_row.residents.has(tx.user_id) and not old_row.residents.has(tx.user_id)
    not moves_in or old_row.residents.is_empty()
  })
}

// The one apartment in each one's space is itself.
pub fn nothing_overlaps(before: State, after: State) -> Bool {
  after.apartments.all_new_values(
    before.apartments,
    apartment => apartment.spot,
    spot => {
      same_floor = after.apartments.all_with_key(it => it.floor, spot.floor).values()
      same_floor.count(other => other.spot.overlaps(spot)) == 1
    },
  )
}

// ## Requests

fn lives_in(db: State, user_id: Str, apartment_id: Str) -> Bool {
  db.apartments.get(apartment_id) is some(apartment) and apartment.residents.has(user_id)
}

pub fn residents_ask(before: State, after: State, tx: Tx) -> Bool {
  after.requests.all_changes(before.requests, (_, _, now) => {
    request = now else return true
    request.asked_by == tx.user_id and lives_in(before, tx.user_id, request.apartment_id)
  })
}

pub fn requests_stay(before: State, after: State) -> Bool {
  after.requests.all_old_rows(before.requests, _ => false)
}

// ## Answers

// An answer is never removed either, since that would change it.
pub fn residents_answer(before: State, after: State, tx: Tx) -> Bool {
  after.answers.all_changes(before.answers, ((_, apartment_id), _, now) => {
    now is not none and lives_in(before, tx.user_id, apartment_id)
  })
}

pub fn neighbors_answer(before: State, after: State) -> Bool {
  after.answers.all_changes(before.answers, ((request_id, apartment_id), _, _) => {
    request = before.requests.get(request_id) else return false
    home = before.apartments.get(request.apartment_id) else return false
    neighbor = before.apartments.get(apartment_id) else return false
    home.spot.reaches(neighbor.spot, request.subject.reach)
  })
}

// ## Conversations

pub fn entries_stay(before: State, after: State) -> Bool {
  after.entries.all_old_rows(before.entries, _ => false)
}

pub fn entries_are_signed(before: State, after: State, tx: Tx) -> Bool {
  after.entries.all_changes(before.entries, ((request_id, _), _, now) => {
    stored = now else return true
    stored.read(private_rows.read_as(request_id))?.author_id == tx.user_id
  })
}
