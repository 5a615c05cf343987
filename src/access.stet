// Who may see and do what. Queries and mutations get their rows from these functions, and don't
// test the user themselves. An export that takes `Staff` is only for managers.
part privacy

import calls
import time { Date }
import server/backend { Now, User }
import server/private_rows { Private }
import ../share/consent { Choice }
import ./diagrams
import ./overview
import ./polls { Status }
import ./requests
import ./roles { Role }
import ./state { Answer, Apartment, Entry, Home, Poll, Request, State }
import ./terms

pub fn is_manager(user: User) -> Bool { user.role >= Role.manager.rank() }
pub fn is_admin(user: User) -> Bool { user.role >= Role.admin.rank() }

// For an export that needs a manager's `User`, to get requests with.
pub fn check_manages(user: User) {
  if not is_manager(user) { fail calls.forbidden("Only a manager can do that.") }
}

// Anyone can create an account, so that alone shows them nothing of the building.
pub fn check_belongs(db: State, user: User) {
  if not is_manager(user) and db.home_of(user.id) is none {
    fail calls.forbidden("The manager hasn't moved you into an apartment yet.")
  }
}

// Returns every apartment, by id.
pub fn floor_plan(db: State, user: User) -> List<(Text, Apartment)> {
  check_belongs(db, user)
  db.apartments.all().to_list()
}

// ## Requests

pub fn home_to_ask_from(db: State, user: User) -> Home {
  claim succeeds == terms.is_resident(db, user.id)

  db.home_of(user.id)
    else fail calls.forbidden("Only someone who lives here can ask for an exception.")
}

// What the user's apartment has to do with a request.
pub type Standing = asker | neighbor | outsider

// A request that the user may see, as it stands today. Only this module can make one.
pub check Case {
  pub readonly id: Text,
  pub readonly request: Request,
  pub readonly poll: Poll,
  pub readonly status: Status,
  pub readonly today: Date,
  is_decided: Bool,  // The status doesn't tell a lapsed permission from a lapsed request.

  // The rest is about whoever is looking.
  user: User,
  pub readonly home: Home?,
  pub readonly standing: Standing,
  pub readonly own_answer: Answer?,  // their apartment's latest, even from an earlier household
}

// Someone who may not see a request gets the same answer as if it didn't exist.
pub fn case(db: State, user: User, now: Moment, id: Str) -> Case {
  if db.requests.get(id) is some(request)
      and visible_case(db, user, db.building.date_at(now), id, request) is some(found) {
    return found
  }

  fail calls.not_found("There's no such request, or it doesn't concern your apartment.")
}

// Returns all that the user may see, newest first.
pub fn cases(db: State, user: User, now: Moment) -> List<Case> {
  claim every case in result { is_fair(case, db, user, now) }
  claim every id: Text {
    if terms.may_see(db, user, id, db.building.date_at(now)) {
      any case in result { case.id == id }
    }
  }

  without_nones(each_case(db, user, now))
}

// This moves each case, where `filter_map` would copy it.
fn without_nones(take all: List<Case?>) -> List<Case> {
  claim identical(result, (old all).filter_map(found => found))

  var kept = List<Case>()
  for found in take all {
    if take found is some(case) { kept.push(case) }
  }

  kept
}

// Has none for each request that the user may not see. privacy.stet compares these one by one.
fn each_case(db: State, user: User, now: Moment) -> List<Case?> {
  claim every found in result {
    if found is some(case) { is_fair(case, db, user, now) }
  }

  claim every id: Text {
    if terms.may_see(db, user, id, db.building.date_at(now)) {
      any found in result { found?.id == id }
    }
  }

  today = db.building.date_at(now)
  newest_first = db.requests.all().reversed().to_list()
  newest_first.map(((id, request)) => visible_case(db, user, today, id, request))
}

// Returns the ids of the same apartment's earlier requests on the same topic, newest first. Seeing
// one request gives no right to another, so this has only those that the user may see.
pub fn earlier_ids(db: State, user: User, later: Case) -> List<Text> {
  proved require identical(db.requests.row(later.id), some(later.request))
  claim every id: Text {
    result.has(id) == terms.is_in_history(db, user, id, later.id, later.today)
  }

  claim terms.is_newest_first(result)

  series = (later.request.apartment_id, later.request.subject.topic.name)
  ids = db.requests.all_with_key(it => it.series, series).keys()
  ids.filter(id => id < later.id and is_visible(db, user, later.today, id)).reversed()
}

fn is_visible(db: State, user: User, today: Date, id: Str) -> Bool {
  claim result == terms.may_see(db, user, id, today)

  if is_manager(user) { return db.requests.has(id) }  // which saves reading the row
  request = db.requests.get(id) else return false
  standing_if_visible(db, user, db.home_of(user.id), today, id, request) is not none
}

// Whether a case is a saved request that the user may see, with its true status.
spec fn is_fair(case: Case, db: State, user: User, now: Moment) -> Bool {
  today = db.building.date_at(now)
  identical(db.requests.row(case.id), some(case.request))
    and case.today == today
    and terms.may_see(db, user, case.id, today)
    and terms.is_true_of(case.status, db, case.id, case.request, today)
    and terms.fits_answers(case.status, db, case.id, case.request, today)
}

fn visible_case(db: State, user: User, today: Date, id: Str, request: Request) -> Case? {
  // Only a manager gets a request that neither comes from their apartment nor reaches it.
  claim if result is some(found) and not is_manager(user) {
    found.home is some(Home { id: home_id, apartment })
      and apartment.residents.has(user.id)
      and (home_id == request.apartment_id
        or any voice in found.poll.voices { voice.apartment_id == home_id })
  }

  claim if identical(db.requests.row(id), some(request)) {
    (result is not none) == terms.may_see(db, user, id, today)
  }

  home = db.home_of(user.id)
  standing = try standing_if_visible(db, user, home, today, id, request)
  poll = polls.poll_of(db, id, request)
  Case {
    id,
    request,
    status: polls.status(db, id, request, poll, today),
    poll,
    today,
    is_decided: db.decisions.has(id),
    user,
    standing,
    own_answer: if home is some(own) { db.answers.get((id, own.id)) } else { none },
    home,
  }
}

// What the user's apartment has answered, if it has a say.
pub fn Case.own_choice(self) -> Choice? {
  home_id = try @home?.id
  @poll.voices.first_where(voice => voice.apartment_id == home_id)?.choice
}

// Returns none if the user may not see the request. A manager sees it even as an outsider. This
// works out no poll, so it's cheap enough for a request that's hidden or only counted.
fn standing_if_visible(
  db: State,
  user: User,
  home: Home?,
  today: Date,
  id: Str,
  request: Request,
) -> Standing? {
  standing = home.map(it => standing_of(db, it, today, id, request)) else :outsider
  if standing is :outsider and not is_manager(user) { none } else { standing }
}

// A household that moves in later doesn't inherit what the one before it could see.
fn standing_of(db: State, home: Home, today: Date, id: Str, request: Request) -> Standing {
  if home.id == request.apartment_id {
    return if home.apartment.houses_any(request.apartment.residents) { :asker } else { :outsider }
  }

  if polls.has_say(db, id, request, home.id, home.apartment, today) { :neighbor } else { :outsider }
}

// Returns those who see a request from its own apartment, by user id.
pub fn askers(db: State, case: Case) -> List<Text> {
  residents_concerned(db, case, [case.request.apartment_id])
}

// Returns those who see it as its neighbors, by user id.
pub fn neighbors(db: State, case: Case) -> List<Text> {
  residents_concerned(db, case, case.poll.voices.map(voice => voice.apartment_id))
}

fn residents_concerned(db: State, case: Case, apartment_ids: [Text]) -> List<Text> {
  db.apartments.get_all(apartment_ids).flat_map(((id, apartment)) => {
    standing = standing_of(db, Home { id, apartment }, case.today, case.id, case.request)
    if standing is :outsider { [] } else { apartment.residents }
  })
}

pub type Action = answer | withdraw | issue | decline | revoke | add_direction

// Returns the request if the user may do `action` to it. Otherwise the page shows why they may not.
pub fn case_to(action: Action, db: State, user: User, now: Moment, id: Str) -> Case {
  // The store's rules would all hold if everything were refused, so this says exactly what isn't.
  claim succeeds == terms.may_do(action, db, user, id, db.building.date_at(now))
  claim if succeeds { result.id == id and is_fair(result, db, user, now) }

  found = case(db, user, now, id)
  if found.why_not(action) is some(reason) { fail calls.forbidden(reason) }
  found
}

pub fn Case.allows(self, action: Action) -> Bool { @why_not(action) is none }

// Returns none if the user may do it. The queries ask this too, so the page offers only what the
// server would allow. The first arm that matches wins.
pub fn Case.why_not(self, action: Action) -> Str? {
  match action {
    :answer if @standing is not :neighbor => "Only the neighbors who were asked can answer."
    :answer if @status is :open(_) and @came_after_answer() => "Your apartment answered before you moved in. Only those who lived there then can change that."

    :withdraw if @standing is not :asker => "Only the household that asked can withdraw a request."
    :withdraw if not @request.apartment.residents.has(@user.id) =>
      "It was asked before you moved in, so you can't do that."

    :issue | :decline | :revoke | :add_direction if not is_manager(@user) =>
      "Only a manager can do that."
    :issue if @status is :open(:waiting) => "Some neighbors still have to answer."
    :issue if @status is :open(:refused) => "A neighbor has refused."

    // A lapsed permission can be revoked too, since it would come back with its household.
    :revoke if @is_decided and @status is :permitted(_) | :lapsed => none
    :revoke => "There's no permission in force to revoke."

    else => why_closed(@status)
  }
}

// An answer belongs to those who lived there when it was given, for as long as any of them stay.
fn Case.came_after_answer(self) -> Bool {
  @home is some(home)
    and @own_answer is some(answer)
    and home.apartment.houses_any(answer.household)
    and not answer.household.has(@user.id)
}

table why_closed(status: Status) -> Str? {
  :open(_)   => none
  :lapsed    => "The household that asked has moved out."
  :withdrawn => "This request has been withdrawn."
  :declined  => "A manager has declined this request."
  else       => "The permission has already been issued."
}

// Returns none if the entry belongs to another request.
pub fn entry(case: Case, stored: Private<Entry>) -> read Entry? {
  from stored

  claim if result is not none { stored.owner == case.id }

  stored.read(private_rows.read_as(case.id))
}
