// What the words of NOTES.md mean, for claims to use. None of this is run. It reads the saved rows
// and shares no helper with the code, apart from the geometry, which has claims of its own.
import time { Date }
import server/backend { User }
import ../share/consent { Choice }
import ../share/geometry { Reach, Side }
import ../share/subject { Subject, Topic }
import ./access { Action }
import ./polls { Status }
import ./rules
import ./state { Outcome, Request, State }

// ## The floor plan

// No position on any floor is in two apartments.
pub spec fn are_all_apart(db: State) -> Bool {
  every id: Text {
    every other_id: Text {
      if db.apartments.row(id) is some(one) and db.apartments.row(other_id) is some(other) {
        id == other_id or not one.spot.overlaps(other.spot)
      }
    }
  }
}

pub proof fn new_building_is_apart() { claim are_all_apart(State {}) }

// ## House rules

pub spec fn has_rule(db: State, topic: Topic, wording: Str, reach: Reach) -> Bool {
  rule = db.house_rules.row(topic.name) else return wording == "" and reach == Reach {}
  rule.wording == wording and rule.reach == reach
}

pub spec fn requires(db: State, topic: Topic, side: Side) -> Bool {
  db.house_rules.row(topic.name) is some(rule) and rule.reach.covers(side)
}

// Every undecided request, even a lapsed one, has each direction that its house rule requires.
pub spec fn all_follow_rules(db: State) -> Bool {
  every id: Text {
    if db.requests.row(id) is some(Request { subject, .. }) and not db.decisions.has(id) {
      every side: Side {
        if requires(db, subject.topic, side) { subject.reach.covers(side) }
      }
    }
  }
}

pub proof fn new_building_follows_rules() { claim all_follow_rules(State {}) }

// ## People

// A resident's rank is 0, and a manager's or an admin's is higher.
pub spec fn manages(user: User) -> Bool { user.role > 0 }

pub spec fn lives_in(db: State, user_id: Str, apartment_id: Str) -> Bool {
  db.apartments.row(apartment_id) is some(apartment) and apartment.residents.has(user_id)
}

pub spec fn is_resident(db: State, user_id: Str) -> Bool {
  any apartment_id: Text { lives_in(db, user_id, apartment_id) }
}

pub spec fn is_occupied(db: State, apartment_id: Str) -> Bool {
  db.apartments.row(apartment_id) is some(apartment) and apartment.residents.size > 0
}

pub spec fn any_remain(db: State, household: [Text], apartment_id: Str) -> Bool {
  any user_id in household { lives_in(db, user_id, apartment_id) }
}

pub spec fn asker_remains(db: State, request: Request) -> Bool {
  any_remain(db, request.apartment.residents, request.apartment_id)
}

// ## Where a request stands

pub spec fn outcome(db: State, request_id: Str) -> Outcome? {
  db.decisions.row(request_id)?.outcome
}

pub spec fn is_open(db: State, request_id: Str, request: Request) -> Bool {
  outcome(db, request_id) is none and asker_remains(db, request)
}

// It was issued, hasn't been revoked, and its last day isn't over.
pub spec fn is_running(db: State, request_id: Str, today: Date) -> Bool {
  outcome(db, request_id) is some(:permitted(ends))
    and (if ends is some(last_day) { today <= last_day })
}

pub spec fn is_in_force(db: State, request_id: Str, request: Request, today: Date) -> Bool {
  is_running(db, request_id, today) and asker_remains(db, request)
}

pub spec fn has_lapsed(db: State, request_id: Str, request: Request, today: Date) -> Bool {
  (outcome(db, request_id) is none or is_running(db, request_id, today))
    and not asker_remains(db, request)
}

// Whether this is the one true thing to say of a request today.
pub spec fn is_true_of(status: Status, db: State, id: Str, request: Request, today: Date) -> Bool {
  match status {
    :open(_) => is_open(db, id, request)
    :permitted(ends) =>
      is_in_force(db, id, request, today) and outcome(db, id) == some(:permitted(ends))
    :expired(last_day) => outcome(db, id) == some(:permitted(some(last_day))) and last_day < today
    :declined => outcome(db, id) == some(:declined)
    :withdrawn => outcome(db, id) == some(:withdrawn)
    :revoked => outcome(db, id) == some(:revoked)
    :lapsed => has_lapsed(db, id, request, today)
  }
}

// ## Who has a say, and who sees

// An apartment's answer counts while someone who lived there when it was given still does.
pub spec fn choice(db: State, request_id: Str, apartment_id: Str) -> Choice? {
  answer = db.answers.row((request_id, apartment_id)) else return none
  if any_remain(db, answer.household, apartment_id) { answer.choice } else { none }
}

// Whether an apartment lies in a request's affected directions, on today's floor plan.
pub spec fn is_reached(db: State, request: Request, apartment_id: Str) -> Bool {
  home = db.apartments.row(request.apartment_id) else request.apartment
  db.apartments.row(apartment_id) is some(other)
    and home.spot.reaches(other.spot, request.subject.reach)
}

// Whether those who live in an apartment now may see a request.
pub spec fn concerns(db: State, id: Str, request: Request, apartment_id: Str, today: Date) -> Bool {
  if apartment_id == request.apartment_id { return asker_remains(db, request) }
  has_to_have_answered = has_lapsed(db, id, request, today)
  decision = db.decisions.row(id)
    else return is_reached(db, request, apartment_id)
      and (if has_to_have_answered { choice(db, id, apartment_id) is not none })

  any voice in decision.poll.voices {
    voice.apartment_id == apartment_id
      and any_remain(db, voice.apartment.residents, apartment_id)
      and (if has_to_have_answered { voice.choice is not none })
  }
}

pub spec fn may_see(db: State, user: User, id: Str, today: Date) -> Bool {
  request = db.requests.row(id) else return false
  manages(user) or any home_id: Text {
    lives_in(db, user.id, home_id) and concerns(db, id, request, home_id, today)
  }
}

// ## Asked before

// Both are saved, from one apartment and on one topic, and the first was asked first.
pub spec fn was_asked_before(db: State, id: Str, later_id: Str) -> Bool {
  db.requests.row(id) is some(request)
    and db.requests.row(later_id) is some(later)
    and request.apartment_id == later.apartment_id
    and request.subject.topic == later.subject.topic
    and id < later_id
}

pub spec fn is_in_history(db: State, user: User, id: Str, later_id: Str, today: Date) -> Bool {
  was_asked_before(db, id, later_id) and may_see(db, user, id, today)
}

// The ids of all that belongs under a request's "Asked before" for this user, newest first.
pub spec fn history(db: State, user: User, later_id: Str, today: Date) -> [Text] {
  ids = db.requests.entries().map(row => row.0)
  ids.filter(id => is_in_history(db, user, id, later_id, today)).reversed()
}

pub spec fn is_newest_first(ids: [Text]) -> Bool {
  every i in 0..ids.size {
    every j in 0..i { ids[i] < ids[j] }
  }
}

// There's only one way to list just those, newest first.
pub proof fn history_is_unique(ids: [Text], db: State, user: User, later_id: Str, today: Date) {
  require every id: Text { ids.has(id) == is_in_history(db, user, id, later_id, today) }
  require is_newest_first(ids)
  claim identical(ids, history(db, user, later_id, today))

  wanted = history(db, user, later_id, today)
  all_ids = db.requests.entries().map(row => row.0)
  prove every i in 0..all_ids.size {
    every j in 0..i { all_ids[j] < all_ids[i] }
  }

  prove is_newest_first(wanted)
  prove every id in ids { all_ids.has(id) }
  prove every id in ids { wanted.has(id) }
  prove every id in wanted { ids.has(id) }
  same_members_sorted(ids, wanted, (a, b) => b < a)
}

// ## Who may do what

// Every occupied apartment in the affected directions agrees, or allows a trial that hasn't passed.
pub spec fn all_consent(db: State, id: Str, request: Request, today: Date) -> Bool {
  every apartment_id: Text {
    if is_reached(db, request, apartment_id) and is_occupied(db, apartment_id) {
      choice(db, id, apartment_id) == some(:agree)
        or (choice(db, id, apartment_id) is some(:trial(until)) and today <= until)
    }
  }
}

pub spec fn any_refuse(db: State, id: Str, request: Request) -> Bool {
  any apartment_id: Text {
    is_reached(db, request, apartment_id) and choice(db, id, apartment_id) == some(:refuse)
  }
}

// No refusal is dropped, and no request is made ready to issue, by a change to its directions that
// the store's rule lets through.
pub proof fn gaining_drops_nobody(db: State, id: Str, request: Request, reach: Reach, today: Date) {
  require rules.includes(reach, request.subject.reach)

  spec wider = Request { ..request, subject: Subject { ..request.subject, reach } }
  claim if any_refuse(db, id, request) { any_refuse(db, id, wider) }
  claim if all_consent(db, id, wider, today) { all_consent(db, id, request, today) }
}

// Whether an open request is called refused, ready to issue or waiting just as its answers say.
pub spec fn fits_answers(
  status: Status,
  db: State,
  id: Str,
  request: Request,
  today: Date,
) -> Bool {
  if status is :open(verdict) {
    (verdict is :refused) == any_refuse(db, id, request)
      and (verdict is :agreed(_)) == all_consent(db, id, request, today)
  }
}

// The apartment's answer was given without this user, by a household of which someone remains.
pub spec fn came_later(db: State, user_id: Str, request_id: Str, apartment_id: Str) -> Bool {
  db.answers.row((request_id, apartment_id)) is some(answer)
    and not answer.household.has(user_id)
    and any_remain(db, answer.household, apartment_id)
}

pub spec fn may_do(action: Action, db: State, user: User, id: Str, today: Date) -> Bool {
  request = db.requests.row(id) else return false
  match action {
    :answer => is_open(db, id, request) and any home_id: Text {
      lives_in(db, user.id, home_id)
        and is_reached(db, request, home_id)
        and not came_later(db, user.id, id, home_id)
    }
    :withdraw => is_open(db, id, request)
      and request.apartment.residents.has(user.id)
      and lives_in(db, user.id, request.apartment_id)
    :issue => manages(user) and is_open(db, id, request) and all_consent(db, id, request, today)
    :decline | :add_direction => manages(user) and is_open(db, id, request)
    :revoke => manages(user) and is_running(db, id, today)
  }
}

// A manager is never left unable to end a permission that could be in force again after some moves.
pub proof fn what_can_return_can_be_revoked(
  db: State,
  moved: State,
  user: User,
  id: Str,
  today: Date,
) {
  require identical(moved, State { ..db, apartments: moved.apartments }) and manages(user)
  claim if db.requests.row(id) is some(request) and is_in_force(moved, id, request, today) {
    may_do(:revoke, db, user, id, today)
  }
}
