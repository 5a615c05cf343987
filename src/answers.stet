// A neighbor's answer to a request.
import calls { Seen }
import server/backend { Tx, User }
import ../share/consent { Choice }
import ../share/subject { Note }
import ./access { Case }
import ./allowance
import ./conversation
import ./polls
import ./rules
import ./state { Answer, State }

// An apartment's answer as one of its residents saw it. They send this back with a new one, so that
// they can't overwrite a housemate's unread.
pub data Ballot { request_id: Text, apartment_id: Text, choice: Choice?, revision: Text? }

// Returns none unless the user's apartment has a say.
pub fn ballot(case: Case) -> Ballot? {
  if case.standing is not :neighbor { return none }
  apartment_id = try case.home?.id
  revision = case.own_answer?.revision
  Ballot { request_id: case.id, apartment_id, choice: case.own_choice(), revision }
}

export mutation give(
  user: User,
  edit db: State,
  edit tx: Tx,
  seen: Seen<Ballot>,
  choice: Choice,
  note: Note,
) {
  // It saves what they chose, for the request and the apartment that they were looking at.
  spec key = (seen.value.request_id, seen.value.apartment_id)
  claim if succeeds {
    db.answers.row(key)?.choice == choice and db.answers.differs_only_at(old db.answers, key)
  }

  // The store's rule on what's counted needs this.
  claim if succeeds and not access.is_manager(user) {
    db.tallies.row(user.id) != (old db).tallies.row(user.id) or rules.turns_to_refusal(old db, db)
  }

  // And its rules on who answers, and on what a conversation tells, need this.
  claim if succeeds {
    (old db).apartments.find(it => it.resident, user.id) is some((home_id, home))
      and home_id == key.1
      and identical((old db).apartments.row(home_id), some(home))
      and home.residents.has(user.id)
      and db.answers.row(key)?.household == home.residents
      and db.answers.row(key) != (old db).answers.row(key)
      and every entry_key: (Text, Text) {
        if not identical(db.entries.row(entry_key), (old db).entries.row(entry_key)) {
          entry_key.0 == key.0
            and conversation.entry_at(db, entry_key) is some(entry)
            and entry.event == :answered(choice)
            and entry.apartment == home.label
        }
      }
  }

  case = access.case_to(:answer, db, user, tx.now, seen.value.request_id)
  home = case.home else panic("a neighbor has a home")
  seen.check_unchanged(
    ballot(case) else panic("a neighbor has a say"),
    message: "Your apartment's answer has changed since you saw it. Have a look, and try again.",
  )

  if choice is :trial(until) and until < case.today {
    fail calls.invalid("That day has passed. Choose today or a later one.", field: "choice.trial")
  }

  // Nobody is held to an agreement, or kept silent, because they've said too much today.
  earlier = polls.choice_of(db, case.id, home.id, home.apartment)
  turns_to_refusal = choice is :refuse and earlier is not some(:refuse)
  if not turns_to_refusal { allowance.spend(edit db, user, tx.now) }

  // The new revision is what shows that an answer was given, when it's the same as the last one.
  answer = Answer { choice, household: home.apartment.residents, revision: tx.new_id() }
  if db.answers.get((case.id, home.id)) == answer { panic("an id is never given out twice") }
  db.answers.put((case.id, home.id), answer)
  conversation.record(edit db, edit tx, case, :answered(choice), note)
  prove earlier == rules.counted_choice(old db, case.id, home.id, home.apartment)
  prove home.apartment.residents.has(user.id)
  prove (old db).apartments.find(it => it.resident, user.id)?.0 == home.id
  prove if turns_to_refusal { rules.turns_to_refusal(old db, db) }
}
