// Who may see and do what. Queries and mutations get their rows from these functions, and don't
// test the user themselves. An export that takes `Staff` is only for managers.
import calls
import server/backend { User }
import ./roles { Role }
import ./state { Apartment, State }

pub fn is_manager(user: User) -> Bool { user.role >= Role.manager.rank() }
pub fn is_admin(user: User) -> Bool { user.role >= Role.admin.rank() }

pub data Home { id: Text, apartment: Apartment }

// Returns the apartment that the user lives in.
pub fn home_of(db: State, user: User) -> Home? {
  (id, apartment) = try db.apartments.find(it => it.resident, user.id)
  Home { id, apartment }
}

// Anyone can create an account, so that alone shows them nothing of the building.
pub fn check_belongs(db: State, user: User) {
  if not is_manager(user) and home_of(db, user) is none {
    fail calls.forbidden("The manager hasn't moved you into an apartment yet.")
  }
}

// Returns every apartment, by id.
pub fn floor_plan(db: State, user: User) -> List<(Text, Apartment)> {
  check_belongs(db, user)
  db.apartments.all().to_list()
}
