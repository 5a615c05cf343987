// Who may see and do what. Queries and mutations get their rows from these functions, and don't
// test the user themselves. An export that takes `Staff` is only for managers.
import calls
import server/backend { User }
import server/private_rows { Private }
import ./polls
import ./roles { Role }
import ./state { Apartment, Entry, Poll, Request, State }

pub fn is_manager(user: User) -> Bool { user.role >= Role.manager.rank() }
pub fn is_admin(user: User) -> Bool { user.role >= Role.admin.rank() }

pub data Home { id: Text, apartment: Apartment }

// Returns the apartment that the user lives in.
pub fn home_of(db: State, user: User) -> Home? {
  (id, apartment) = try db.apartments.find(it => it.resident, user.id)
  if not apartment.residents.has(user.id) { panic("the index has only residents") }
  Home { id, apartment }
}

// Anyone can create an account, so that alone shows them nothing of the building.
pub fn check_belongs(db: State, user: User) {
  if not is_manager(user) and home_of(db, user) is none {
    fail calls.forbidden("The manager hasn't moved you into an apartment yet.")
  }
}

// Returns every apartment, by id.
pub fn floor_plan(db: State, user: User) -> List<(Text, Apartment)> {
  check_belongs(db, user)
  db.apartments.all().to_list()
}

// ## Requests

pub fn home_to_ask_from(db: State, user: User) -> Home {
  home_of(db, user)
    else fail calls.forbidden("Only someone who lives here can ask for an exception.")
}

// What the user's apartment has to do with a request.
pub type Standing = asker | neighbor | outsider

// A request that the user may see. Only this module can make one.
pub check Case {
  pub readonly id: Text,
  pub readonly request: Request,
  pub readonly poll: Poll,
  pub readonly home: Home?,  // the user's own
  pub readonly standing: Standing,
}

// Someone who may not see a request gets the same answer as if it didn't exist.
pub fn case(db: State, user: User, id: Str) -> Case {
  if db.requests.get(id) is some(request) and open_case(db, user, id, request) is some(found) {
    return found
  }

  fail calls.not_found("There's no such request, or it doesn't concern your apartment.")
}

// Returns all that the user may see, newest first.
pub fn cases(db: State, user: User) -> List<Case> {
  newest_first = db.requests.all().reversed().to_list()
  newest_first.filter_map(((id, request)) => open_case(db, user, id, request))
}

fn open_case(db: State, user: User, id: Str, request: Request) -> Case? {
  poll = polls.current(db, request)
  home = home_of(db, user)
  standing = home.map(it => standing_of(it, request, poll)) else :outsider
  if standing is :outsider and not is_manager(user) { return none }
  Case { id, request, poll, home, standing }
}

// A household that moves in later doesn't inherit what the one before it could see.
fn standing_of(home: Home, request: Request, poll: Poll) -> Standing {
  if home.id == request.apartment_id {
    return if home.apartment.houses_any(request.apartment.residents) { :asker } else { :outsider }
  }

  has_say = poll.voices.any(voice => {
    voice.apartment_id == home.id and home.apartment.houses_any(voice.apartment.residents)
  })

  if has_say { :neighbor } else { :outsider }
}

// Returns none if the entry belongs to another request.
pub fn entry(case: Case, stored: Private<Entry>) -> read Entry? {
  from stored

  claim if result is not none { stored.owner == case.id }

  stored.read(private_rows.read_as(case.id))
}
