// What has been said and done about a request, in order.
import calls
import time { Date }
import server/backend { Tx, User }
import server/private_rows { Private }
import ../share/subject { Note }
import ./access { Case }
import ./account
import ./allowance
import ./notifications
import ./rules
import ./state { Entry, Event, Label, State }
import ./terms

export mutation write(user: User, edit db: State, edit tx: Tx, request_id: Text, note: Note) {
  claim if succeeds {
    terms.may_see(old db, user, request_id, db.building.date_at(old tx.now))
  }

  case = access.case(db, user, tx.now, request_id)
  if note.is_blank() { fail calls.invalid("Write a message first.", field: "note") }
  allowance.spend(edit db, user, tx.now)
  record(edit db, edit tx, case, :wrote, note)
}

// Adds to the conversation, and lets the others know.
pub fn record(edit db: State, edit tx: Tx, case: Case, event: Event, note: Note) {
  claim if succeeds { rules.adds_entry(old db.entries, db.entries, case.id, event) }
  claim if succeeds { has_added(old db, db, case.id, tx.user_id, event) }
  claim if succeeds {
    every key: (Text, Text) {
      if not (old db).entries.has(key) and entry_at(db, key) is some(added) {
        added.apartment == case.home?.apartment.label
      }
    }
  }

  apartment = case.home?.apartment.label
  entry = Entry { author_id: tx.user_id, apartment, at: tx.now, event, note }
  new_key = (copy case.id, tx.new_id())
  db.entries.insert(new_key, Private(case.id, entry))
  prove is_added_at(old db, db, new_key, tx.user_id, event)
  notifications.announce(db, edit tx, case, event)
}

// The conversations are as they were, but for one new entry in this request's.
pub spec fn has_added(
  before: State,
  after: State,
  request_id: Str,
  author_id: Str,
  event: Event,
) -> Bool {
  any key: (Text, Text) {
    key.0 == request_id and is_added_at(before, after, key, author_id, event)
  }
}

pub spec fn is_added_at(
  before: State,
  after: State,
  key: (Text, Text),
  author_id: Str,
  event: Event,
) -> Bool {
  not before.entries.has(key)
    and after.entries.differs_only_at(before.entries, key)
    and entry_at(after, key) is some(entry)
    and entry.author_id == author_id
    and entry.event == event
}

pub spec fn entry_at(db: State, key: (Text, Text)) -> Entry? {
  stored = db.entries.row(key) else return none
  stored.read(private_rows.read_as(key.0))
}

// How often a request has been answered. Each answer counts, even the same choice given again.
pub spec fn answers_given(db: State, request_id: Str) -> Int {
  rows_of(db, request_id).count(row => entry_at(db, row.0)?.event is some(:answered(_)))
}

spec fn rows_of(db: State, request_id: Str) -> [((Text, Text), Private<Entry>)] {
  db.entries.entries().filter(row => row.0.0 == request_id)
}

pub fn answer_count(db: State, case: Case) -> Int {
  claim result == answers_given(db, case.id)

  rows = db.entries.all().under(case.id).to_list()

  // The claim filters the whole table, and this walks one request's range of it. Those have the
  // same rows, and both go in the order of their keys, so they're the same list.
  spec wanted = rows_of(db, case.id)
  prove every row in rows { wanted.has(row) }
  prove every row in wanted { rows.has(row) }
  proof same_members_sorted(rows, wanted, (a, b) => a.0 < b.0)
  prove identical(rows, wanted)

  rows.count(row => access.entry(case, row.1)?.event is some(:answered(_)))
}

// `apartment` is where the author lived at the time. A manager may have none.
pub data Message {
  key id: Text,
  author: Text,
  apartment: Label?,
  at: Moment,
  day: Date,  // in the building's time zone
  event: Event,
  note: Text,
}

pub fn messages(db: State, case: Case) -> List<Message> {
  db.entries.all().under(case.id).map(row => {
    stored = row.value()
    entry = access.entry(case, stored) else panic("an entry is kept under its request")
    Message {
      id: row.key().1,
      author: account.name_of(db, entry.author_id),
      apartment: entry.apartment,
      at: entry.at,
      day: db.building.date_at(entry.at),
      event: entry.event,
      note: entry.note,
    }
  })
}
