// What has been said and done about a request, in order.
import calls
import time { Date }
import server/backend { Tx, User }
import server/private_rows { Private }
import ../share/subject { Note }
import ./access { Case }
import ./account
import ./allowance
import ./notifications
import ./rules
import ./state { Entry, Event, Label, State }
import ./terms

export mutation write(user: User, edit db: State, edit tx: Tx, request_id: Text, note: Note) {
  claim if succeeds {
    terms.may_see(old db, user, request_id, db.building.date_at(old tx.now))
  }

  case = access.case(db, user, tx.now, request_id)
  if note.is_blank() { fail calls.invalid("Write a message first.", field: "note") }
  allowance.spend(edit db, user, tx.now)
  record(edit db, edit tx, case, :wrote, note)
}

// Adds to the conversation, and lets the others know.
pub fn record(edit db: State, edit tx: Tx, case: Case, event: Event, note: Note) {
  claim if succeeds { rules.adds_entry(old db.entries, db.entries, case.id, event) }

  apartment = case.home?.apartment.label
  entry = Entry { author_id: tx.user_id, apartment, at: tx.now, event, note }
  db.entries.insert((case.id, tx.new_id()), Private(case.id, entry))
  notifications.announce(db, edit tx, case, event)
}

// `apartment` is where the author lived at the time. A manager may have none.
pub data Message {
  key id: Text,
  author: Text,
  apartment: Label?,
  at: Moment,
  day: Date,  // in the building's time zone
  event: Event,
  note: Text,
}

pub fn messages(db: State, case: Case) -> List<Message> {
  db.entries.all().under(case.id).map(row => {
    stored = row.value()
    entry = access.entry(case, stored) else panic("an entry is kept under its request")
    Message {
      id: row.key().1,
      author: account.name_of(db, entry.author_id),
      apartment: entry.apartment,
      at: entry.at,
      day: db.building.date_at(entry.at),
      event: entry.event,
      note: entry.note,
    }
  })
}
