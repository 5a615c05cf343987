// Nothing that a resident asks or writes is ever deleted, and others have to load it. So each
// account may add only so much in a day.
import calls
import server/backend { User }
import ./access
import ./state { State, Tally }

pub const per_day = 100

// Counts a request, an answer or a message, or refuses it. A manager isn't limited, since they
// could invite another account.
pub fn spend(edit db: State, user: User, now: Moment) {
  if access.is_manager(user) { return }
  day = db.building.date_at(now)
  used = if db.tallies.get(user.id) is some(tally) and tally.day == day { tally.count } else { 0 }
  if used >= per_day {
    fail calls.forbidden(
      "You've asked, answered or written {per_day} times today. You can still refuse or withdraw, "
        + "and the rest has to wait until tomorrow."
    )
  }

  db.tallies.put(user.id, Tally { day, count: used + 1 })
}
