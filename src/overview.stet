// What the home screen shows: the requests that matter to the user now, sorted by what's to be
// done.
import time
import server/backend { Now, User }
import ../share/consent
import ./access { Case }
import ./diagrams { Tile }
import ./requests { Summary }
import ./state { State }
import ./terms

// The last two are for managers.
pub type Pile = to_answer | to_issue | mine | next_door | ending_soon | with_neighbors

pub data Card { pile: Pile, summary: Summary, diagram: List<Tile> }

const days_of_warning = 14

export query cards(user: User, db: State, now: Now) -> List<Card> {
  claim succeeds and every card in result { requests.is_truthful(db, now, card.summary) }
  claim succeeds and every card in result {
    terms.may_see(db, user, card.summary.id, db.building.date_at(now))
  }

  cards_of(db, access.cases(db, user, now))
}

fn cards_of(db: State, cases: [Case]) -> List<Card> {
  cases.filter_map(case => Card {
    pile: try pile_of(case),
    summary: Summary(db, case),
    diagram: diagrams.of_case(db, case),
  })
}

// Returns none for a request that's left to the full list.
fn pile_of(case: Case) -> Pile? {
  if case.allows(:answer) and consent.is_awaited(case.own_choice(), case.today) {
    return :to_answer
  }

  if case.allows(:issue) { return :to_issue }
  match (case.standing, case.status) {
    (:asker, :withdrawn) => none
    (:asker, _) => :mine
    (:neighbor, :open(_) | :permitted(_)) => :next_door
    (:outsider, :open(_)) => :with_neighbors
    (:outsider, :permitted(some(last_day)))
      if time.days_between(case.today, last_day) <= days_of_warning => :ending_soon
    else => none
  }
}
