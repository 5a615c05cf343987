// Works out from the floor plan who has a say in a request, and from their answers where it stands.
import time { Date }
import ../share/consent { Choice, Verdict }
import ../share/geometry { Reach }
import ./state { Apartment, Poll, Request, State, Voice }

// Returns every apartment in the affected directions, whether or not anyone lives there.
pub fn adjoining(db: State, home: Apartment, reach: Reach) -> List<(Text, Apartment)> {
  db.apartments.all().to_list().filter(((_, other)) => home.spot.reaches(other.spot, reach))
}

// The poll of a request that's still open follows the floor plan as it is now.
pub fn current(db: State, request_id: Str, request: Request) -> Poll {
  home = db.apartments.get(request.apartment_id) else request.apartment
  voices = adjoining(db, home, request.subject.reach).map(((apartment_id, apartment)) => {
    Voice { apartment_id, apartment, choice: choice_of(db, request_id, apartment_id, apartment) }
  })

  Poll { home, voices }
}

// An earlier household's answer doesn't speak for those who live there now.
fn choice_of(db: State, request_id: Str, apartment_id: Str, apartment: Apartment) -> Choice? {
  answer = try db.answers.get((request_id, apartment_id))
  if apartment.houses_any(answer.household) { answer.choice } else { none }
}

pub fn verdict(poll: Poll, today: Date) -> Verdict {
  occupied = poll.voices.filter(voice => not voice.apartment.is_vacant())
  consent.verdict(occupied.map(voice => voice.choice), today)
}

// A request lapses when the household that made it has moved out.
pub type Status = open(Verdict) | lapsed

pub fn status(db: State, request: Request, poll: Poll, today: Date) -> Status {
  if has_household_left(db, request) { :lapsed } else { :open(verdict(poll, today)) }
}

fn has_household_left(db: State, request: Request) -> Bool {
  home = db.apartments.get(request.apartment_id) else return true
  not home.houses_any(request.apartment.residents)
}
