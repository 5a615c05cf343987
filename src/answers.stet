// A neighbor's answer to a request.
import calls { Seen }
import server/backend { Tx, User }
import ../share/consent { Choice }
import ../share/subject { Note }
import ./access { Case }
import ./allowance
import ./conversation
import ./polls
import ./rules
import ./state { Answer, Home, State }

// An apartment's answer as one of its residents saw it. They send this back with a new one, so that
// they can't overwrite a housemate's unread.
pub data Ballot { request_id: Text, apartment_id: Text, choice: Choice?, revision: Text? }

// Returns none unless the user's apartment has a say.
pub fn ballot(case: Case) -> Ballot? {
  if case.standing is not :neighbor { return none }
  apartment_id = try case.home?.id
  revision = case.own_answer?.revision
  Ballot { request_id: case.id, apartment_id, choice: case.own_choice(), revision }
}

export mutation give(
  user: User,
  edit db: State,
  edit tx: Tx,
  seen: Seen<Ballot>,
  choice: Choice,
  note: Note,
) {
  // It saves what they chose, for the request and the apartment that they were looking at.
  spec key = (seen.value.request_id, seen.value.apartment_id)
  claim if succeeds {
    db.answers.row(key)?.choice == choice and db.answers.differs_only_at(old db.answers, key)
  }

  // The proofs of the store's rules need these two.
  claim if succeeds and not access.is_manager(user) { is_counted_or_refusal(old db, db, user.id) }
  claim if succeeds { is_given_from_home(old db, db, user.id, key, choice) }

  case = access.case_to(:answer, db, user, tx.now, seen.value.request_id)
  seen.check_unchanged(
    ballot(case) else panic("a neighbor has a say"),
    message: "Your apartment's answer has changed since you saw it. Have a look, and try again.",
  )

  if choice is :trial(until) and until < case.today {
    fail calls.invalid("That day has passed. Choose today or a later one.", field: "choice.trial")
  }

  home = case.home else panic("a neighbor has a home")
  if not is_new_refusal(db, case.id, home, choice) { allowance.spend(edit db, user, tx.now) }
  save(edit db, edit tx, case.id, home, choice)
  conversation.record(edit db, edit tx, case, :answered(choice), note)
}

// The daily limit lets this through, so that nobody is held to an agreement, or kept silent,
// because they've said too much today.
fn is_new_refusal(db: State, request_id: Str, home: Home, choice: Choice) -> Bool {
  choice is :refuse
    and polls.choice_of(db, request_id, home.id, home.apartment) is not some(:refuse)
}

fn save(edit db: State, edit tx: Tx, request_id: Str, home: Home, choice: Choice) {
  // The new revision is what shows that an answer was given, when it's the same as the last one.
  answer = Answer { choice, household: home.apartment.residents, revision: tx.new_id() }
  if db.answers.get((request_id, home.id)) == answer { panic("an id is never given out twice") }
  db.answers.put((request_id, home.id), answer)
}

// ## What the proofs of the store's rules know of an answer

// For the rule on what's counted.
spec fn is_counted_or_refusal(before: State, after: State, user_id: Str) -> Bool {
  after.tallies.row(user_id) != before.tallies.row(user_id) or rules.turns_to_refusal(before, after)
}

// For the rules on who answers, and on what a conversation tells. The answer at `key` is new and
// is the user's own household's, and each new entry tells of just that.
spec fn is_given_from_home(
  before: State,
  after: State,
  user_id: Str,
  key: (Text, Text),
  choice: Choice,
) -> Bool {
  before.apartments.find(it => it.resident, user_id) is some((home_id, home))
    and home_id == key.1
    and identical(before.apartments.row(home_id), some(home))
    and home.residents.has(user_id)
    and after.answers.row(key)?.household == home.residents
    and after.answers.row(key) != before.answers.row(key)
    and every entry_key: (Text, Text) {
      if not identical(after.entries.row(entry_key), before.entries.row(entry_key)) {
        entry_key.0 == key.0
          and conversation.entry_at(after, entry_key) is some(entry)
          and entry.event == :answered(choice)
          and entry.apartment == home.label
      }
    }
}
