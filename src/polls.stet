// Works out from the floor plan who has a say in a request, and from their answers where it stands.
import time { Date }
import ../share/consent { Choice, Verdict }
import ../share/geometry { Reach }
import ./rules
import ./state { Apartment, Poll, Request, State, Voice }
import ./terms

// Returns every apartment in the affected directions, whether or not anyone lives there.
pub fn adjoining(db: State, home: Apartment, reach: Reach) -> List<(Text, Apartment)> {
  claim every row in result {
    identical(db.apartments.row(row.0), some(row.1)) and home.spot.reaches(row.1.spot, reach)
  }

  claim every id: Text {
    if db.apartments.row(id) is some(other) and home.spot.reaches(other.spot, reach) {
      any row in result { row.0 == id }
    }
  }

  db.apartments.all().to_list().filter(((_, other)) => home.spot.reaches(other.spot, reach))
}

// Until a request is decided, its poll follows the floor plan as it is now.
pub fn poll_of(db: State, request_id: Str, request: Request) -> Poll {
  claim if db.decisions.row(request_id) is some(decision) {
    identical(result, decision.poll)
  } else {
    is_current(result, db, request_id, request)
  }

  if db.decisions.get(request_id) is some(decision) { return decision.poll }
  home = asking_apartment(db, request)
  voices = adjoining(db, home, request.subject.reach).map(((apartment_id, apartment)) => {
    Voice { apartment_id, apartment, choice: choice_of(db, request_id, apartment_id, apartment) }
  })

  Poll { home, voices }
}

// Whether those who now live in an apartment have a say in a request, or had one when it closed.
// Unlike a whole poll, this doesn't go through the floor plan.
pub fn has_say(
  db: State,
  request_id: Str,
  request: Request,
  apartment_id: Str,
  apartment: Apartment,
  today: Date,
) -> Bool {
  is_on_record = db.decisions.read(request_id, decision => {
    decision.poll.voices.any(voice => {
      voice.apartment_id == apartment_id
        and apartment.houses_any(voice.apartment.residents)
        and (voice.choice is not none or not has_lapsed(db, request_id, request, today))
    })
  })

  if is_on_record is some(had_say) { return had_say }
  home = asking_apartment(db, request)
  if not home.spot.reaches(apartment.spot, request.subject.reach) { return false }

  // A lapsed request is never closed, so it would otherwise go on taking in every newcomer.
  not has_lapsed(db, request_id, request, today)
    or choice_of(db, request_id, apartment_id, apartment) is not none
}

fn has_lapsed(db: State, request_id: Str, request: Request, today: Date) -> Bool {
  status_unless_open(db, request_id, request, today) is some(:lapsed)
}

// If it has been removed, this is as it was when it asked.
fn asking_apartment(db: State, request: Request) -> Apartment {
  db.apartments.get(request.apartment_id) else request.apartment
}

// Whether a poll has just the apartments that the request reaches now, with the answers that count.
spec fn is_current(poll: Poll, db: State, request_id: Str, request: Request) -> Bool {
  (every voice in poll.voices {
    terms.is_reached(db, request, voice.apartment_id)
      and identical(db.apartments.row(voice.apartment_id), some(voice.apartment))
      and voice.choice == terms.choice(db, request_id, voice.apartment_id)
  })
    and every id: Text {
      if terms.is_reached(db, request, id) {
        any voice in poll.voices { voice.apartment_id == id }
      }
    }
}

// An earlier household's answer doesn't speak for those who live there now.
pub fn choice_of(db: State, request_id: Str, apartment_id: Str, apartment: Apartment) -> Choice? {
  claim if identical(db.apartments.row(apartment_id), some(apartment)) {
    result == terms.choice(db, request_id, apartment_id)
  }

  answer = try db.answers.get((request_id, apartment_id))
  if apartment.houses_any(answer.household) { answer.choice } else { none }
}

pub fn verdict(poll: Poll, today: Date) -> Verdict {
  claim (result is :refused) == any voice in poll.voices {
    voice.apartment.residents.size > 0 and voice.choice == some(:refuse)
  }

  claim (result is :agreed(_)) == every voice in poll.voices {
    voice.apartment.residents.size == 0
      or voice.choice == some(:agree)
      or (voice.choice is some(:trial(until)) and today <= until)
  }

  claim if result is :agreed(ends) {
    every voice in poll.voices {
      voice.apartment.is_vacant() or (voice.choice is some(choice) and rules.allows(choice, ends))
    }
  }

  claim if result is :agreed(some(last_day)) {
    today <= last_day and any voice in poll.voices {
      not voice.apartment.is_vacant() and voice.choice == some(:trial(last_day))
    }
  }

  occupied = poll.voices.filter(voice => not voice.apartment.is_vacant())
  consent.verdict(occupied.map(voice => voice.choice), today)
}

pub type Status =
  | open(Verdict)
  | permitted(ends: Date?)
  | expired(last_day: Date)
  | declined
  | withdrawn
  | revoked
  | lapsed  // The household moved out while it was open or permitted.

// Nothing has to run at midnight, since a permission's end is worked out whenever it's looked at.
pub fn status(db: State, request_id: Str, request: Request, poll: Poll, today: Date) -> Status {
  // A permission is never shown as in force unless it was issued, nor after its last day.
  claim if result is :permitted(ends) {
    db.decisions.row(request_id)?.outcome == some(:permitted(ends))
      and (if ends is some(last_day) { today <= last_day })
  }

  // It stays in force through that day unless it's revoked, and lapses just when its household has
  // left.
  claim (result is :permitted(_)) == terms.is_in_force(db, request_id, request, today)
  claim (result is :lapsed) == terms.has_lapsed(db, request_id, request, today)
  claim terms.is_true_of(result, db, request_id, request, today)
  claim if db.decisions.has(request_id) or is_current(poll, db, request_id, request) {
    terms.fits_answers(result, db, request_id, request, today)
  }

  status_unless_open(db, request_id, request, today) else :open(verdict(poll, today))
}

// Only an open request's status depends on its answers.
fn status_unless_open(db: State, request_id: Str, request: Request, today: Date) -> Status? {
  match db.decisions.read(request_id, decision => decision.outcome) {
    some(:declined) => :declined
    some(:withdrawn) => :withdrawn
    some(:revoked) => :revoked
    some(:permitted(some(last_day))) if last_day < today => :expired(last_day)
    _ if has_household_left(db, request) => :lapsed
    some(:permitted(ends)) => :permitted(ends)
    none => none
  }
}

fn has_household_left(db: State, request: Request) -> Bool {
  household = request.apartment.residents
  db.apartments.read(request.apartment_id, home => not home.houses_any(household)) else true
}

// What this module calls agreed is what the store's rule calls consent.
pub proof fn agreement_is_consent(
  db: State,
  request_id: Str,
  request: Request,
  today: Date,
  ends: Date?,
) {
  require db.requests.row(request_id) is some(saved) and identical(saved, request)
  require db.apartments.has(request.apartment_id) and not db.decisions.has(request_id)
  require verdict(poll_of(db, request_id, request), today) == :agreed(ends)
  claim rules.has_consent(db, request_id, ends, today)

  // Each apartment that the rule asks is one that the poll reaches, and so has a voice in it.
  poll = poll_of(db, request_id, request)
  reached = adjoining(db, poll.home, request.subject.reach)
  asked = rules.asked_apartments(db, poll.home, request.subject.reach)
  prove every row in asked {
    not row.1.is_vacant() and any other in reached { identical(other, row) }
  }

  prove every row in asked {
    any voice in poll.voices {
      not voice.apartment.is_vacant() and voice.choice == choice_of(db, request_id, row.0, row.1)
    }
  }

  // The end date comes from one of those voices.
  if ends is some(last_day) {
    prove any row in reached {
      not row.1.is_vacant() and choice_of(db, request_id, row.0, row.1) == some(:trial(last_day))
    }
  }
}

// A request has every direction of its house rule, so those who consent include all that it names.
pub proof fn consent_covers_house_rule(
  db: State,
  request_id: Str,
  request: Request,
  today: Date,
  ends: Date?,
) {
  require identical(db.requests.row(request_id), some(request))
  require rules.has_consent(db, request_id, ends, today) and not db.decisions.has(request_id)
  claim if terms.all_follow_rules(db) and db.apartments.row(request.apartment_id) is some(home) {
    every row in rules.asked_apartments(
      db,
      home,
      rules.house_rule(db, request.subject.topic).reach,
    ) {
      rules.has_allowed(db, request_id, row.0, row.1, ends)
    }
  }
}

// What this module works out for an open request is what the store's rule wants recorded.
pub proof fn open_poll_is_accurate(db: State, request_id: Str, request: Request) {
  require identical(db.requests.row(request_id), some(request))
  require db.apartments.has(request.apartment_id) and not db.decisions.has(request_id)
  claim rules.is_accurate(db, request_id, poll_of(db, request_id, request))
}
