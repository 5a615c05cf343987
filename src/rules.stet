// The tests behind `State.rules`. Each compares the data before and after a change. They're written
// apart from the mutations and their helpers, so that one slip can't be in both.
import time { Date }
import server/private_rows { Private }
import server/saved_state { Tx }
import server/store
import ../share/consent { Choice }
import ../share/geometry { Reach }
import ../share/subject { Subject, Topic }
import ./roles { Role }
import ./state { Apartment, Cause, Entry, Event, HouseRule, Poll, Request, State, Voice }

fn is_by_manager(tx: Tx) -> Bool { tx.role >= Role.manager.rank() }

pub fn names_are_set_fairly(before: State, after: State, tx: Tx) -> Bool {
  is_by_manager(tx) or after.names.all_changes(before.names, (id, _, _) => id == tx.user_id)
}

// Requests, decisions and conversations hold only people's ids, and are kept for good.
pub fn names_stay(before: State, after: State) -> Bool {
  after.names.all_changes(before.names, (_, _, now) => now is not none)
}

// ## The floor plan

pub fn only_managers_lay_out(before: State, after: State, tx: Tx) -> Bool {
  is_by_manager(tx)
    or (after.building == before.building
      and after.apartments.all_changes(before.apartments, (_, _, _) => false))
}

pub fn homes_stay(before: State, after: State) -> Bool {
  after.apartments.all_changes(before.apartments, (_, was, now) => {
    now is not none or was?.residents.is_empty() != false
  })
}

pub fn nobody_intrudes(before: State, after: State, tx: Tx) -> Bool {
  after.apartments.all_changes(before.apartments, (_, was, now) => {
    (some(old_row), some(new_row)) = (was, now) else return true
    moves_in = new_row.residents.has(tx.user_id) and not old_row.residents.has(tx.user_id)
    not moves_in or old_row.residents.is_empty()
  })
}

// Those who are disabled may have left, and a newcomer would be taken for one of their household.
pub fn nobody_joins_the_disabled(before: State, after: State, tx: Tx) -> Bool {
  after.apartments.all_changes(before.apartments, (_, was, now) => {
    (some(old_row), some(new_row)) = (was, now) else return true
    new_row.residents.all(id => old_row.residents.has(id))
      or old_row.residents.is_empty()
      or old_row.residents.any(id => tx.members.get(id)?.disabled != true)
  })
}

// The one apartment in each one's space is itself.
pub fn nothing_overlaps(before: State, after: State) -> Bool {
  after.apartments.all_new_values(
    before.apartments,
    apartment => apartment.spot,
    spot => {
      same_floor = after.apartments.all_with_key(it => it.floor, spot.floor).values()
      same_floor.count(other => other.spot.overlaps(spot)) == 1
    },
  )
}

// ## House rules

pub fn only_managers_set_house_rules(before: State, after: State, tx: Tx) -> Bool {
  is_by_manager(tx) or after.house_rules.all_changes(before.house_rules, (_, _, _) => false)
}

pub fn house_rule(db: State, topic: Topic) -> HouseRule {
  db.house_rules.get(topic.name) else HouseRule {}
}

pub fn includes(whole: Reach, part: Reach) -> Bool {
  (whole.below or not part.below)
    and (whole.above or not part.above)
    and (whole.beside or not part.beside)
}

pub fn requests_follow_house_rules(before: State, after: State) -> Bool {
  after.requests.all_changes(before.requests, (_, was, now) => {
    (none, some(request)) = (was, now) else return true
    (rule, reach) = (house_rule(before, request.subject.topic), request.subject.reach)
    reach != Reach {} and includes(reach, rule.reach) and request.rule_wording == rule.wording
  })
}

// This holds of all the rows, so it looks again whenever a request or its rule changes.
pub fn undecided_requests_keep_up(before: State, after: State) -> Bool {
  after.requests.all_changes(before.requests, (id, _, now) => {
    request = now else return true
    keeps_up(after, id, request)
  })
    and after.house_rules.all_changes(before.house_rules, (_, _, _) => {
      after.requests.all().to_list().all(((id, request)) => keeps_up(after, id, request))
    })
}

pub fn keeps_up(db: State, id: Str, request: Request) -> Bool {
  db.decisions.has(id)
    or includes(request.subject.reach, house_rule(db, request.subject.topic).reach)
}

// ## Requests

fn lives_in(db: State, user_id: Str, apartment_id: Str) -> Bool {
  db.apartments.get(apartment_id) is some(apartment) and apartment.residents.has(user_id)
}

pub fn residents_ask(before: State, after: State, tx: Tx) -> Bool {
  after.requests.all_changes(before.requests, (_, was, now) => {
    (none, some(request)) = (was, now) else return true
    request.asked_by == tx.user_id
      and lives_in(before, tx.user_id, request.apartment_id)
      and before.apartments.get(request.apartment_id) == request.apartment
  })
}

pub fn requests_stay(before: State, after: State) -> Bool {
  after.requests.all_changes(before.requests, (_, was, now) => {
    old_row = was else return true
    new_row = now else return false
    reach = new_row.subject.reach
    includes(reach, old_row.subject.reach)
      and new_row == Request { ..old_row, subject: Subject { ..old_row.subject, reach } }
  })
}

pub fn only_managers_add_directions(before: State, after: State, tx: Tx) -> Bool {
  after.requests.all_changes(before.requests, (id, was, _) => {
    was is none or (is_by_manager(tx) and not after.decisions.has(id))
  })
}

// The directions that are in `now` and weren't in `was`.
pub fn gain(was: Reach, now: Reach) -> Reach {
  Reach {
    below: now.below and not was.below,
    above: now.above and not was.above,
    beside: now.beside and not was.beside,
  }
}

// Whether any of the household that asked still lives in its apartment.
fn household_remains(db: State, request_id: Str) -> Bool {
  request = db.requests.get(request_id) else return false
  home = db.apartments.get(request.apartment_id) else return false
  request.apartment.residents.any(user_id => home.residents.has(user_id))
}

// A lapsed permission may still be revoked, through its last day.
pub fn lapsed_requests_rest(before: State, after: State, tx: Tx) -> Bool {
  after.answers.all_changes(before.answers, ((id, _), _, _) => household_remains(before, id))
    and after.decisions.all_changes(before.decisions, (id, was, now) => {
      if household_remains(before, id) { return true }
      (some(:permitted(ends)), some(:revoked)) = (was?.outcome, now?.outcome) else return false
      last_day = ends else return true
      before.building.date_at(tx.now) <= last_day
    })
}

// ## Answers

// An answer is never removed either, since that would change it.
pub fn residents_answer(before: State, after: State, tx: Tx) -> Bool {
  after.answers.all_changes(before.answers, ((_, apartment_id), _, now) => {
    answer = now else return false
    lives_in(before, tx.user_id, apartment_id)
      and before.apartments.get(apartment_id)?.residents == answer.household
  })
}

// Nobody who lived there when it was given, and still does, is overruled by someone who didn't.
pub fn answers_stay_in_household(before: State, after: State, tx: Tx) -> Bool {
  after.answers.all_changes(before.answers, ((_, apartment_id), was, _) => {
    answer = was else return true
    answer.household.has(tx.user_id)
      or not answer.household.any(user_id => lives_in(before, user_id, apartment_id))
  })
}

pub fn neighbors_answer(before: State, after: State) -> Bool {
  after.answers.all_changes(before.answers, ((request_id, apartment_id), _, _) => {
    request = before.requests.get(request_id) else return false
    home = before.apartments.get(request.apartment_id) else return false
    neighbor = before.apartments.get(apartment_id) else return false
    home.spot.reaches(neighbor.spot, request.subject.reach)
  })
}

pub fn answers_are_timely(before: State, after: State) -> Bool {
  after.answers.all_changes(before.answers, ((request_id, _), _, _) => {
    not after.decisions.has(request_id)
  })
}

pub fn trials_lie_ahead(before: State, after: State, tx: Tx) -> Bool {
  after.answers.all_changes(before.answers, (_, _, now) => {
    some(:trial(until)) = now?.choice else return true
    before.building.date_at(tx.now) <= until
  })
}

// ## Decisions

pub fn permissions_have_consent(before: State, after: State, tx: Tx) -> Bool {
  after.decisions.all_changes(before.decisions, (request_id, _, now) => {
    some(:permitted(ends)) = now?.outcome else return true
    has_consent(before, request_id, ends, today: before.building.date_at(tx.now))
  })
}

// This doesn't look at the request's own directions, so it holds even if they've fallen behind.
pub fn permissions_follow_house_rules(before: State, after: State) -> Bool {
  after.decisions.all_changes(before.decisions, (request_id, _, now) => {
    some(:permitted(ends)) = now?.outcome else return true
    request = before.requests.get(request_id) else return false
    home = before.apartments.get(request.apartment_id) else return false
    required = asked_apartments(before, home, house_rule(after, request.subject.topic).reach)
    required.all(((id, other)) => has_allowed(before, request_id, id, other, ends))
  })
}

// Every occupied apartment in the affected directions allows it for at least as long as it lasts.
// If it has an end, that's one of their trial dates, and hasn't passed.
pub fn has_consent(db: State, request_id: Str, ends: Date?, today: Date) -> Bool {
  request = db.requests.get(request_id) else return false
  home = db.apartments.get(request.apartment_id) else return false
  asked = asked_apartments(db, home, request.subject.reach)
  all_allow = asked.all(((id, other)) => has_allowed(db, request_id, id, other, ends))
  last_day = ends else return all_allow
  all_allow
    and today <= last_day
    and asked.any(((id, _)) => db.answers.get((request_id, id))?.choice == some(:trial(last_day)))
}

pub fn asked_apartments(db: State, home: Apartment, reach: Reach) -> List<(Text, Apartment)> {
  everything = db.apartments.all().to_list()
  everything.filter(
    ((_, other)) => other.residents.size > 0 and home.spot.reaches(other.spot, reach)
  )
}

pub fn has_allowed(db: State, request_id: Str, id: Str, apartment: Apartment, ends: Date?) -> Bool {
  answer = db.answers.get((request_id, id)) else return false
  answer.household.any(user_id => apartment.residents.has(user_id)) and allows(answer.choice, ends)
}

pub fn allows(choice: Choice, ends: Date?) -> Bool {
  match choice {
    :agree => true
    :refuse => false
    :trial(until) => ends is some(last_day) and last_day <= until
  }
}

// A closed request's diagram, and who sees it, both come from this record. `decisions_stay` keeps
// it as it is from then on.
pub fn polls_are_accurate(before: State, after: State) -> Bool {
  after.decisions.all_changes(before.decisions, (request_id, was, now) => {
    (none, some(decision)) = (was, now) else return true
    is_accurate(before, request_id, decision.poll)
  })
}

// It has the apartment that asked and just those in the affected directions, vacant or not, each as
// it is now and with the answer that counts for it.
pub fn is_accurate(db: State, request_id: Str, poll: Poll) -> Bool {
  request = db.requests.get(request_id) else return false
  home = db.apartments.get(request.apartment_id) else return false
  everything = db.apartments.all().to_list()
  reached = everything.filter(((_, other)) => home.spot.reaches(other.spot, request.subject.reach))
  poll.home == home
    and poll.voices == reached.map(((id, other)) => {
      Voice {
        apartment_id: id,
        apartment: other,
        choice: counted_choice(db, request_id, id, other),
      }
    })
}

pub fn counted_choice(db: State, request_id: Str, id: Str, apartment: Apartment) -> Choice? {
  answer = try db.answers.get((request_id, id))
  if answer.household.any(user_id => apartment.residents.has(user_id)) {
    answer.choice
  } else {
    none
  }
}

pub fn deciders_are_entitled(before: State, after: State, tx: Tx) -> Bool {
  after.decisions.all_changes(before.decisions, (request_id, _, now) => {
    request = before.requests.get(request_id) else return false
    if now?.outcome == some(:withdrawn) {
      request.apartment.residents.has(tx.user_id)
        and lives_in(before, tx.user_id, request.apartment_id)
    } else {
      is_by_manager(tx)
    }
  })
}

pub fn decisions_stay(before: State, after: State) -> Bool {
  after.decisions.all_changes(before.decisions, (_, was, now) => {
    match (was?.outcome, now?.outcome) {
      (some(:permitted(_)), some(:revoked)) => was?.poll == now?.poll
      (none, outcome) => outcome != some(:revoked)
      else => false
    }
  })
}

// ## Conversations

pub fn entries_stay(before: State, after: State) -> Bool {
  after.entries.all_old_rows(before.entries, _ => false)
}

pub fn entries_are_signed(before: State, after: State, tx: Tx) -> Bool {
  after.entries.all_changes(before.entries, ((request_id, _), _, now) => {
    stored = now else return true
    stored.read(private_rows.read_as(request_id))?.author_id == tx.user_id
  })
}

// A manager can get to answer by moving people about. This and `entries_are_signed` make sure that
// whoever sees the request can then read who answered.
pub fn steps_are_recorded(before: State, after: State) -> Bool {
  after.answers.all_changes(before.answers, ((request_id, _), _, now) => {
    answer = now else return true
    adds_entry(before.entries, after.entries, request_id, :answered(answer.choice))
  })
    and after.decisions.all_changes(before.decisions, (request_id, _, now) => {
      decision = now else return true
      adds_entry(before.entries, after.entries, request_id, :decided(decision.outcome))
    })
    and after.requests.all_changes(before.requests, (request_id, was, now) => {
      (some(old_row), some(new_row)) = (was, now) else return true
      added = gain(old_row.subject.reach, new_row.subject.reach)
      tells_of_gain(before.entries, after.entries, request_id, added)
    })
}

pub type Entries = store.Table<(Text, Text), Private<Entry>>

pub fn adds_entry(before: Entries, after: Entries, request_id: Str, event: Event) -> Bool {
  not after.all_changes(before, (_, _, now) => {
    stored = now else return true
    stored.read(private_rows.read_as(request_id))?.event != event
  })
}

// One change can add to thousands of requests, so this reads just the one conversation.
pub fn tells_of_gain(before: Entries, after: Entries, request_id: Str, added: Reach) -> Bool {
  after.all().under(request_id).to_list().any(((key, stored)) => {
    if before.has(key) { return false }
    some(:added(told, _)) = stored.read(private_rows.read_as(request_id))?.event else return false
    told == added
  })
}

// The converse of `steps_are_recorded`. What was saved earlier doesn't make an entry true, since
// someone else may have done that.
pub fn entries_are_true(before: State, after: State, tx: Tx) -> Bool {
  after.entries.all_changes(before.entries, ((request_id, _), _, now) => {
    stored = now else return true
    entry = stored.read(private_rows.read_as(request_id)) else return false
    match entry.event {
      :wrote => true
      :answered(choice) => {
        (home_id, home) = before.apartments.find(it => it.resident, tx.user_id) else return false
        answer = after.answers.get((request_id, home_id)) else return false
        answer.choice == choice
          and before.answers.get((request_id, home_id)) != answer
          and entry.apartment == home.label
      }
      :decided(outcome) => after.decisions.get(request_id)?.outcome == outcome
        and before.decisions.get(request_id)?.outcome != outcome
      :added(added, cause) => was_added(before, after, request_id, added, cause)
    }
  })
}

// The request gained just these directions. Its house rule gained them too, if that's the cause
// given, and otherwise the request hasn't lapsed.
pub fn was_added(before: State, after: State, request_id: Str, added: Reach, cause: Cause) -> Bool {
  was = before.requests.get(request_id)?.subject else return false
  now = after.requests.get(request_id)?.subject else return false
  added != Reach {} and added == gain(was.reach, now.reach) and match cause {
    :reason => household_remains(before, request_id)
    :house_rule =>
      includes(gain(house_rule(before, was.topic).reach, house_rule(after, was.topic).reach), added)
  }
}

// ## How much one account adds

pub fn tallies_rise(before: State, after: State, tx: Tx) -> Bool {
  after.tallies.all_changes(before.tallies, (user_id, was, now) => {
    tally = now else return false
    earlier = if was is some(last) and last.day == tally.day { last.count } else { 0 }
    user_id == tx.user_id
      and tally.day == before.building.date_at(tx.now)
      and earlier < 100
      and tally.count == earlier + 1
  })
}

// A withdrawal and a turn to refusal go uncounted. Neither can be repeated without a counted step.
pub fn additions_are_counted(before: State, after: State, tx: Tx) -> Bool {
  if is_by_manager(tx) or after.tallies.get(tx.user_id) != before.tallies.get(tx.user_id) {
    return true
  }

  if not after.requests.all_changes(before.requests, (_, _, _) => false) { return false }
  turns_to_refusal(before, after)
    or after.entries.all_changes(before.entries, ((request_id, _), _, _) => {
      after.decisions.has(request_id) and not before.decisions.has(request_id)
    })
}

pub fn turns_to_refusal(before: State, after: State) -> Bool {
  not after.answers.all_changes(before.answers, ((request_id, id), _, now) => {
    apartment = before.apartments.get(id) else return true
    now?.choice != some(:refuse)
      or counted_choice(before, request_id, id, apartment) == some(:refuse)
  })
}
