// The drawing of an apartment and those around it.
import time { Date }
import server/backend { User }
import ../share/consent { Choice }
import ../share/geometry { Reach, Spot }
import ./access { Case }
import ./account
import ./polls
import ./state { Apartment, Label, Poll, State, Voice }
import ./terms

// What an apartment has to do with a request.
pub type Mark =
  | asking
  | bystander
  | vacant
  | awaited
  | silent  // It hadn't answered by the time that the request was closed.
  | answered(Choice)
  | trial_passed(Date)  // It has to answer again.

pub data Tile { label: Label, spot: Spot, names: List<Text>, mark: Mark }

pub data Preview { reach: Reach, diagram: List<Tile> }

// Shows a resident who would be asked, for each choice of directions.
export query previews(user: User, db: State) -> List<Preview> {
  claim succeeds == terms.is_resident(db, user.id)

  home = access.home_to_ask_from(db, user).apartment
  choices = List.filled_by(8, bits => Reach.of(side => (bits >> Int(side)) % 2 == 1))
  choices.map(reach => {
    voices = polls.adjoining(db, home, reach)
      .map(((apartment_id, apartment)) => { Voice { apartment_id, apartment } })

    Preview { reach, diagram: draw(db, Poll { home, voices }, unanswered) }
  })
}

pub fn of_case(db: State, case: Case) -> List<Tile> {
  draw(db, poll_to_draw(case), voice => mark_in(case, voice))
}

// Once a request has lapsed, whoever lives in its apartment isn't who asked.
fn poll_to_draw(case: Case) -> Poll {
  var poll = copy case.poll
  if case.status is :lapsed { poll.home.residents = case.request.apartment.residents }
  poll
}

fn mark_in(case: Case, voice: Voice) -> Mark {
  is_open = case.status is :open(_)
  match voice.choice {
    some(:trial(until)) if is_open and until < case.today => :trial_passed(until)
    some(choice) => :answered(choice)
    none if not is_open and not voice.apartment.is_vacant() => :silent
    none => unanswered(voice)
  }
}

fn unanswered(voice: Voice) -> Mark {
  if voice.apartment.is_vacant() { :vacant } else { :awaited }
}

fn draw(db: State, poll: Poll, mark: fn(Voice) -> Mark) -> List<Tile> {
  var tiles: List<Tile> = [tile(db, poll.home, :asking)]
  for voice in poll.voices { tiles.push(tile(db, voice.apartment, mark(voice))) }

  // The rest are only scenery. An old poll may not fit today's floor plan, and then it wins.
  for other in around(db, poll.home.spot) {
    if not tiles.any(drawn => drawn.spot.overlaps(other.spot) or drawn.label == other.label) {
      tiles.push(Tile { label: other.label, spot: other.spot, names: [], mark: :bystander })
    }
  }

  tiles.sorted_by(drawn => (-drawn.spot.floor, drawn.spot.position))
}

fn tile(db: State, apartment: Apartment, mark: Mark) -> Tile {
  names = apartment.residents.map(id => account.name_of(db, id))
  Tile { label: apartment.label, spot: apartment.spot, names, mark }
}

// The apartments that touch a spot, even at a corner.
fn around(db: State, spot: Spot) -> List<Apartment> {
  floors = db.apartments.all_by(it => it.floor).from(spot.floor - 1).through(spot.floor + 1)
  floors.values()
    .filter(other => other.spot.end() >= spot.position and other.spot.position <= spot.end())
}
