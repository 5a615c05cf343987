// Works out from the floor plan who has a say in a request.
import ../share/geometry { Reach }
import ./state { Apartment, Poll, Request, State, Voice }

// Returns every apartment in the affected directions, whether or not anyone lives there.
pub fn adjoining(db: State, home: Apartment, reach: Reach) -> List<(Text, Apartment)> {
  db.apartments.all().to_list().filter(((_, other)) => home.spot.reaches(other.spot, reach))
}

// The poll of a request that's still open follows the floor plan as it is now.
pub fn current(db: State, request: Request) -> Poll {
  home = db.apartments.get(request.apartment_id) else request.apartment
  voices = adjoining(db, home, request.subject.reach)
    .map(((apartment_id, apartment)) => { Voice { apartment_id, apartment } })

  Poll { home, voices }
}
