// These tests break each rule on purpose. The mutations never do, so nothing else would notice if a
// rule were weakened or removed.
import server/members
import server/private_rows { Private }
import server/saved_state
import ../share/consent { Choice }
import ../share/geometry { Spot, all_around }
import ../share/subject { Subject }
import ./helpers/steps { Way, day }
import ./polls
import ./state {
  Answer, Apartment, Cause, Decision, Entry, Event, HouseRule, Label, Outcome, Poll, Request, Tally,
  Voice,
}

fn apartment(label: Str, floor: Int, position: Int, residents: List<Text> = []) -> Apartment {
  Apartment { label, spot: Spot { floor, position }, residents }
}

//   Ann in 2A | Cy in 2B | 2C is vacant
//   Bo in 1A  | Di in 1B
//
// Ann has asked all around for a piano, and Bo has refused.
fn sample() -> State {
  var db = State {}
  for row in [
    apartment("2A", 2, 1, residents: ["ann"]),
    apartment("2B", 2, 2, residents: ["cy"]),
    apartment("2C", 2, 3),
    apartment("1A", 1, 1, residents: ["bo"]),
    apartment("1B", 1, 2, residents: ["di"]),
  ] {
    db.apartments.insert(row.label, row)
  }

  db.requests.insert("piano", request_from(db, "2A", "ann"))
  db.entries.insert(("piano", "1"), entry_by(db, "bo"))
  answer(edit db, "1A", :refuse)
  db
}

fn answer(edit db: State, apartment_id: Str, choice: Choice) {
  household = db.apartments.get(apartment_id)?.residents else []
  revision = "{db.answers.get(("piano", apartment_id))?.revision else ""}1"
  db.answers.put(("piano", apartment_id), Answer { choice, household, revision })
}

fn entry_by(db: State, author_id: Str, event: Event = :wrote) -> Private<Entry> {
  home = db.apartments.find(it => it.resident, author_id)?.1.label
  Private("piano", Entry { author_id, apartment: home, at: Moment.epoch(), event, note: "Hm" })
}

fn request_from(db: State, apartment_id: Str, asked_by: Str) -> Request {
  Request {
    apartment_id,
    apartment: db.apartments.get(apartment_id) else panic("it's in the sample"),
    asked_by,
    asked_at: Moment.epoch(),
    subject: Subject { topic: :piano, title: "A piano", details: "", reach: all_around },
  }
}

// What a mutation would save along with its edit. A test of the rules on these leaves them out.
type Bookkeeping = entries_and_tally | only_tally | nothing

// Returns the name of the rule that stops `user_id` from making this edit. Meg is the manager, and
// it's March 10.
fn broken_rule(
  before: State,
  user_id: Str,
  make_edit: fn(edit State),
  adding: Bookkeeping = :entries_and_tally,
) -> Text? {
  role = if user_id == "meg" { Role.manager } else { Role.resident }
  var after = copy before, tx = saved_state.fake_tx(user_id, day(3, 10).start_of_day(), role.rank())
  make_edit(edit after)
  if adding is :entries_and_tally { add_entries(before, edit after, user_id) }
  if adding is not :nothing {
    after.tallies.put(user_id, Tally { day: day(3, 10), count: 1 })
  }

  saved_state.run_rules(before, after, edit tx)
  tx.broken_rule.map(error => "{error.text()}")
}

// Adds each new answer and decision to the conversation.
fn add_entries(before: State, edit db: State, user_id: Str) {
  for (key, given) in db.answers.all().to_list() {
    if before.answers.get(key) == given { continue }
    db.entries.put(("piano", key.1), entry_by(db, user_id, :answered(given.choice)))
  }

  if db.decisions.get("piano") is some(decision) and before.decisions.get("piano") != decision {
    db.entries.put(("piano", "last"), entry_by(db, user_id, :decided(decision.outcome)))
  }
}

test "only a manager sets someone else's name" {
  expect broken_rule(sample(), each("ann", "meg"), db => db.names.put("ann", "Ann")) is none
  expect broken_rule(sample(), "bo", db => db.names.put("ann", "Ann"))
    == "only a manager sets someone else's name"
}

test "a name is never removed" {
  var db = sample()
  db.names.put("ann", "Ann")
  expect broken_rule(db, "meg", after => after.names.put("ann", "Anne")) is none
  expect broken_rule(db, each("ann", "meg"), after => after.names.remove("ann"))
    == "a name is never removed"
}

test "only a manager changes the floor plan" {
  rule = "only a manager changes the floor plan"
  attic = apartment("3A", 3, 1)
  expect broken_rule(sample(), "meg", db => db.apartments.put("3A", attic)) is none
  expect broken_rule(sample(), "ann", db => db.apartments.put(each("3A", "2A"), attic)) == rule
  expect broken_rule(sample(), "ann", db => db.apartments.remove("2C")) == rule
  expect broken_rule(sample(), "ann", db => { db.building.zone = "Asia/Tokyo" }) == rule
}

test "no two apartments overlap" {
  wide = Apartment { label: "Wide", spot: Spot { floor: 2, position: 1, width: 2 } }
  expect broken_rule(sample(), "meg", db => db.apartments.put(each("2A", "new"), wide))
    == "no two apartments overlap"
}

test "an occupied apartment isn't removed" {
  expect broken_rule(sample(), "meg", db => db.apartments.remove("2C")) is none
  expect broken_rule(sample(), "meg", db => db.apartments.remove("2B"))
    == "an occupied apartment isn't removed"
}

test "nobody moves themselves in with other people" {
  expect broken_rule(sample(), "meg", db => db.apartments.put("2C", apartment("2C", 2, 3, ["meg"])))
    is none
  shared = apartment("2B", 2, 2, residents: ["cy", "meg"])
  expect broken_rule(sample(), "meg", db => db.apartments.put("2B", shared))
    == "nobody moves themselves in with other people"
}

test "nobody is put into an apartment whose only residents are disabled" {
  var tx = saved_state.fake_tx("meg", day(3, 10).start_of_day(), Role.manager.rank())
  ids = ["ida", "jo"].map(name => {
    copy members.add_account(
      edit tx,
      "{name}@example.com",
      members.no_password(),
      state.database,
    ).id
  })

  (ida, jo) = (ids[0], ids[1])
  members.disable(edit tx, ida, members.allowed_by_app(), state.database)
  rule = "nobody is put into an apartment whose only residents are disabled"
  (was, now, broken) = each<(List<Text>, List<Text>, Text?)>(
    ([ida], [ida, jo], rule),
    ([ida], [jo], rule),
    ([ida], [], none),
    ([], [ida], none),
    ([jo], [jo, ida], none),
    ([ida, jo], [ida, jo, "gil"], none),
  )

  saved_state.run_rules(with_residents("2C", was), with_residents("2C", now), edit tx)
  expect tx.broken_rule.map(error => "{error.text()}") == broken
}

test "only a manager changes a house rule" {
  rule = "only a manager changes a house rule"
  var db = sample()
  db.house_rules.put("pet", HouseRule { wording: "No pets." })
  lenient = HouseRule { wording: "Cats are fine." }
  expect broken_rule(db, "meg", after => after.house_rules.put("pet", lenient)) is none
  expect broken_rule(db, "ann", after => after.house_rules.put(each("pet", "grill"), lenient))
    == rule
  expect broken_rule(db, "ann", after => after.house_rules.remove("pet")) == rule
}

test "only its residents ask for an apartment" {
  rule = "only its residents ask for an apartment"
  expect broken_rule(
    sample(),
    "bo",
    db => db.requests.put("new", request_from(sample(), "1A", "bo")),
  ) is none
  expect broken_rule(
    sample(),
    "bo",
    db => db.requests.put("new", request_from(sample(), "2A", "bo")),
  ) == rule
  expect broken_rule(
    sample(),
    each("ann", "meg"),
    db => db.requests.put("new", request_from(sample(), "1A", "bo")),
  ) == rule
}

test "a new request has a direction, and its house rule's directions and wording" {
  rule = "a new request has a direction, and its house rule's directions and wording"
  (required, way, wording, broken) = each<(Way, Way, Text, Text?)>(
    (:below, :below, "No pets.", none),
    (:below, :below_and_above, "No pets.", none),
    (:below, :above_and_beside, "No pets.", rule),
    (:above_and_beside, :above, "No pets.", rule),
    (:above_and_beside, :beside, "No pets.", rule),
    (:nowhere, :nowhere, "No pets.", rule),
    (:below, :below, "", rule),
  )

  var db = sample(), request = request_from(sample(), "1A", "bo")
  db.house_rules.put("pet", HouseRule { wording: "No pets.", reach: required.reach() })
  request.subject = Subject { topic: :pet, title: "A cat", details: "", reach: way.reach() }
  request.rule_wording = wording
  expect broken_rule(db, "bo", after => after.requests.put("new", request)) == broken
}

test "a request is never changed, but for gaining directions" {
  rule = "a request is never changed, but for gaining directions"
  expect broken_rule(sample(), "meg", db => db.requests.remove("piano")) == rule
  expect broken_rule(sample(), "ann", db => {
    _ = db.requests.update("piano", request => { request.subject.title = "Drums" })
  }) == rule
}

// Returns the sample, with the request in these directions.
fn asked(way: Way) -> State {
  var db = sample()
  redirect(edit db, way)
  db
}

fn redirect(edit db: State, way: Way) {
  _ = db.requests.update("piano", request => { request.subject.reach = way.reach() })
}

fn tell_of_adding(edit db: State, user_id: Str, way: Way, cause: Cause = :reason) {
  db.entries.put(
    ("piano", "{way.name} {cause.name}"),
    entry_by(db, user_id, :added(way.reach(), cause)),
  )
}

test "a request never loses a direction, and isn't reworded as it gains one" {
  rule = "a request is never changed, but for gaining directions"
  way = each<Way>(:nowhere, :above_and_beside, :below_and_above, :below_and_beside)
  expect broken_rule(sample(), "meg", db => redirect(edit db, way)) == rule
  expect broken_rule(asked(:below), "meg", db => {
    redirect(edit db, :all_around)
    _ = db.requests.update("piano", request => { request.rule_wording = "Pianos are fine." })
  }) == rule
}

test "only a manager adds a direction, and only until the request is decided" {
  rule = "only a manager adds a direction, and only until the request is decided"
  (user_id, is_decided, broken) =
    each<(Text, Bool, Text?)>(("meg", false, none), ("ann", false, rule), ("meg", true, rule))

  var db = asked(:below)
  if is_decided { decide(edit db, :declined) }
  expect broken_rule(db, user_id, after => {
    redirect(edit after, :below_and_beside)
    tell_of_adding(edit after, user_id, :beside)
  }) == broken
}

test "a conversation tells of just the directions that were added, and of the true cause" {
  untold = "each answer, decision and new direction is added to the conversation"
  expect broken_rule(asked(:below), "meg", db => redirect(edit db, :all_around)) == untold
  var foretold = asked(:below)
  tell_of_adding(edit foretold, "meg", :above_and_beside)
  expect broken_rule(foretold, "meg", db => redirect(edit db, :all_around)) == untold
  expect broken_rule(
    sample(),
    "meg",
    db => tell_of_adding(edit db, "meg", each<Way>(:below, :nowhere)),
  ) == told_truly

  (way, cause) =
    each<(Way, Cause)>((:above, :reason), (:all_around, :reason), (:above_and_beside, :house_rule))
  expect broken_rule(asked(:below), "meg", db => {
    redirect(edit db, :all_around)
    tell_of_adding(edit db, "meg", :above_and_beside)
    tell_of_adding(edit db, "meg", way, cause: cause)
  }) == told_truly
}

fn require_for_pianos(edit db: State, way: Way) {
  db.house_rules.put("piano", HouseRule { reach: way.reach() })
}

test "an undecided request gains what its house rule gains, even if it has lapsed" {
  var db = if each(true, false) { sample() } else { with_residents("2A", []) }
  redirect(edit db, :below)
  expect broken_rule(db, "meg", after => require_for_pianos(edit after, :beside))
    == "an undecided request has its house rule's directions"
  expect broken_rule(db, "meg", after => {
    require_for_pianos(edit after, :beside)
    redirect(edit after, :below_and_beside)
    tell_of_adding(edit after, "meg", :beside, cause: :house_rule)
  }) is none
}

test "a lapsed request gains a direction only from its house rule" {
  var db = with_residents("2A", [])
  redirect(edit db, :below)
  expect broken_rule(db, "meg", after => {
    redirect(edit after, :below_and_beside)
    tell_of_adding(edit after, "meg", :beside)
  }) == told_truly
}

test "a permission needs those whom its house rule requires, even if its request lacks them" {
  rule = "a permission has the consent that its house rule requires"
  (required, broken) = each<(Way, Text?)>((:below_and_above, none), (:beside, rule))
  var db = with_answers(:agree, each(some(Choice.refuse), none))
  redirect(edit db, :below)
  expect broken_rule(db, "meg", after => {
    require_for_pianos(edit after, required)
    decide(edit after, :permitted(none))
  }) == broken
}

test "a conversation is only added to, and in one's own name" {
  expect broken_rule(sample(), "cy", db => db.entries.put(("piano", "2"), entry_by(db, "cy")))
    is none
  expect broken_rule(sample(), "meg", db => db.entries.put(("piano", "2"), entry_by(db, "cy")))
    == "nobody writes in another's name"
  expect broken_rule(sample(), each("bo", "meg"), db => db.entries.remove(("piano", "1")))
    == "a conversation is only added to"
}

test "only its residents answer for an apartment" {
  rule = "only its residents answer for an apartment"
  expect broken_rule(sample(), "bo", db => answer(edit db, "1A", :agree)) is none
  expect broken_rule(sample(), each("ann", "cy", "meg"), db => answer(edit db, "1A", :agree))
    == rule
  expect broken_rule(sample(), each("ann", "bo", "meg"), db => answer(edit db, "2B", :agree))
    == rule
  expect broken_rule(sample(), each("bo", "meg"), db => db.answers.remove(("piano", "1A"))) == rule

  for_later_tenants = Answer { choice: :agree, household: ["bo", "gil"], revision: "2" }
  expect broken_rule(sample(), "bo", db => db.answers.put(("piano", "1A"), for_later_tenants))
    == rule
}

test "nobody who came later changes a household's answer" {
  rule = "nobody who came later changes a household's answer"
  choice = each<Choice>(:agree, :refuse, :trial(day(4, 1)))
  (joined, replaced) = (with_residents("1A", ["bo", "gil"]), with_residents("1A", ["gil"]))
  expect broken_rule(joined, "gil", db => answer(edit db, "1A", choice)) == rule
  expect broken_rule(joined, "bo", db => answer(edit db, "1A", choice)) is none
  expect broken_rule(replaced, "gil", db => answer(edit db, "1A", choice)) is none

  unanswered = with_residents("2B", ["cy", "gil"])
  expect broken_rule(unanswered, "gil", db => answer(edit db, "2B", choice)) is none
}

test "only adjoining apartments answer" {
  rule = "only adjoining apartments answer"
  expect broken_rule(sample(), "di", db => answer(edit db, "1B", :agree)) == rule
  expect broken_rule(sample(), "ann", db => answer(edit db, "2A", :agree)) == rule
}

test "a trial isn't set to end in the past" {
  expect broken_rule(sample(), "bo", db => answer(edit db, "1A", :trial(day(3, 10)))) is none
  expect broken_rule(sample(), "bo", db => answer(edit db, "1A", :trial(day(3, 9))))
    == "a trial isn't set to end in the past"
}

fn decide(edit db: State, outcome: Outcome) {
  request = db.requests.get("piano") else panic("it's in the sample")
  db.decisions.put("piano", Decision { outcome, poll: polls.poll_of(db, "piano", request) })
}

fn with_answers(bos: Choice, cys: Choice?) -> State {
  var db = sample()
  answer(edit db, "1A", bos)
  if cys is some(choice) { answer(edit db, "2B", choice) }
  db
}

fn may_issue(db: State, ends: Date?) -> Bool {
  broken = broken_rule(db, "meg", after => decide(edit after, :permitted(ends)))
  expect broken is none or broken == "a permission has its neighbors' consent"
  broken is none
}

test "a permission needs every neighbor's consent" {
  expect may_issue(with_answers(:agree, :agree), none)
  expect not may_issue(with_answers(:agree, none), none)
  expect not may_issue(with_answers(:refuse, :agree), none)

  var moved = with_answers(:agree, :agree)
  moved.apartments.put("1A", apartment("1A", 1, 1, residents: ["gil"]))
  expect not may_issue(moved, none)
}

test "a permission ends on exactly the earliest trial date, which hasn't passed" {
  trials = with_answers(:trial(day(5, 1)), :trial(day(4, 1)))
  expect may_issue(trials, day(4, 1))
  expect not may_issue(trials, each(day(3, 31), day(4, 2), day(5, 1)))
  expect not may_issue(trials, none)
  expect not may_issue(with_answers(:agree, :agree), day(4, 1))
  expect may_issue(with_answers(:agree, :trial(day(3, 10))), day(3, 10))
  expect not may_issue(with_answers(:agree, :trial(day(3, 9))), day(3, 9))
}

test "a manager decides, or the household withdraws" {
  rule = "a manager decides, or the household withdraws"
  agreed = with_answers(:agree, :agree)
  expect broken_rule(agreed, "ann", db => decide(edit db, :permitted(none))) == rule
  expect broken_rule(sample(), "bo", db => decide(edit db, :declined)) == rule
  expect broken_rule(sample(), each("bo", "meg"), db => decide(edit db, :withdrawn)) == rule
  expect broken_rule(sample(), "ann", db => decide(edit db, :withdrawn)) is none
}

// Returns the sample after a manager has changed who lives in an apartment.
fn with_residents(apartment_id: Str, residents: List<Text>) -> State {
  var db = sample()
  _ = db.apartments.update(apartment_id, row => { row.residents = residents })
  db
}

test "only someone who lived there when it was asked, and still does, withdraws" {
  rule = "a manager decides, or the household withdraws"
  (joined, replaced) = (with_residents("2A", ["ann", "gil"]), with_residents("2A", ["gil"]))
  expect broken_rule(joined, "ann", db => decide(edit db, :withdrawn)) is none
  expect broken_rule(joined, "gil", db => decide(edit db, :withdrawn)) == rule
  expect broken_rule(replaced, each("gil", "ann"), db => decide(edit db, :withdrawn)) == rule
}

test "a decision and its answers are final, but a permission can be revoked" {
  rule = "a decision is final, but for revoking"
  var decided = with_answers(:agree, :agree)
  expect broken_rule(decided, "meg", db => decide(edit db, :revoked)) == rule
  decide(edit decided, :permitted(none))
  expect broken_rule(decided, "meg", db => decide(edit db, :revoked)) is none
  expect broken_rule(decided, "meg", db => db.decisions.remove("piano")) == rule
  expect broken_rule(decided, "bo", db => answer(edit db, "1A", :refuse))
    == "answers are final once it's decided"
  decide(edit decided, :revoked)
  expect broken_rule(decided, "meg", db => decide(edit db, :permitted(none))) == rule
}

test "a request is answered or decided only while one of its household remains" {
  (residents, rule) = each<(List<Text>, Text?)>(
    (["gil", "ann"], none),
    (["gil"], "a lapsed request isn't answered or decided, but for revoking"),
    ([], "a lapsed request isn't answered or decided, but for revoking"),
  )

  var db = with_answers(:agree, :agree)
  db.apartments.put("2A", apartment("2A", 2, 1, residents))
  expect broken_rule(db, "bo", after => answer(edit after, "1A", :refuse)) == rule
  expect broken_rule(db, "meg", after => decide(edit after, :permitted(none))) == rule
  expect broken_rule(db, "meg", after => decide(edit after, :declined)) == rule
}

test "a lapsed permission can be revoked through its last day" {
  (ends, rule) = each<(Date?, Text?)>(
    (none, none),
    (day(3, 10), none),
    (day(3, 9), "a lapsed request isn't answered or decided, but for revoking"),
  )

  var db = with_residents("2A", [])
  decide(edit db, :permitted(ends))
  expect broken_rule(db, "meg", after => decide(edit after, :revoked)) == rule
}

fn voice(take apartment: Apartment, choice: Choice? = none) -> Voice {
  Voice { apartment_id: apartment.label, apartment, choice }
}

// Whether a manager may decline the request, and save this poll with it.
fn may_record(db: State, home: Apartment, voices: List<Voice>) -> Bool {
  decision = Decision { outcome: :declined, poll: Poll { home, voices } }
  broken = broken_rule(db, "meg", after => after.decisions.put("piano", decision))
  expect broken is none
    or broken == "a decision records the floor plan and the answers of its moment"
  broken is none
}

test "a decision records who was asked, who lived there and what they had answered" {
  (anns, bos, cys) =
    (apartment("2A", 2, 1, ["ann"]), apartment("1A", 1, 1, ["bo"]), apartment("2B", 2, 2, ["cy"]))
  (refusing, silent) = (voice(bos, :refuse), voice(cys))
  expect may_record(sample(), anns, [refusing, silent])

  expect not may_record(sample(), anns, [silent])
  expect not may_record(sample(), anns, [refusing, silent, silent])
  expect not may_record(sample(), anns, [refusing, voice(apartment("1B", 1, 2, ["di"])), silent])
  expect not may_record(sample(), anns, [voice(bos, each(some(Choice.agree), none)), silent])
  expect not may_record(sample(), anns, [refusing, voice(cys, :agree)])
  expect not may_record(sample(), anns, [refusing, voice(apartment("2B", 2, 2, ["cy", "di"]))])
  expect not may_record(sample(), apartment("2A", 2, 1, ["ann", "di"]), [refusing, silent])
}

test "a decision records vacant apartments, and no answer from a household that has left" {
  (anns, silent) = (apartment("2A", 2, 1, ["ann"]), voice(apartment("2B", 2, 2, ["cy"])))
  residents: List<Text> = if each(true, false) { ["gil"] } else { [] }
  (db, below) = (with_residents("1A", residents), apartment("1A", 1, 1, residents))
  expect may_record(db, anns, [voice(below), silent])
  expect not may_record(db, anns, [voice(below, :refuse), silent])
  expect not may_record(db, anns, [silent])
}

test "revoking leaves the record as it was, whoever has moved since" {
  var db = with_answers(:agree, :agree)
  decide(edit db, :permitted(none))
  db.apartments.put("1A", apartment("1A", 1, 1, ["gil"]))
  expect broken_rule(db, "meg", after => decide(edit after, :revoked)) is none
  expect broken_rule(db, "meg", after => {
    after.decisions.remove("piano")
    decide(edit after, :revoked)
  }) == "a decision is final, but for revoking"
}

test "each answer and decision is added to its own request's conversation, just as it was made" {
  rule = "each answer, decision and new direction is added to the conversation"
  expect broken_rule(sample(), "bo", db => answer(edit db, "1A", :agree), adding: :only_tally)
    == rule
  expect broken_rule(sample(), "meg", db => decide(edit db, :declined), adding: :only_tally) == rule

  (request_id, event, broken) = each<(Text, Event, Text?)>(
    ("piano", :answered(:agree), none),
    ("piano", :answered(:refuse), rule),
    ("piano", :wrote, rule),
    ("drums", :answered(:agree), rule),
  )

  entry = Entry { author_id: "bo", apartment: "1A", at: Moment.epoch(), event, note: "" }
  expect broken_rule(sample(), "bo", db => {
    answer(edit db, "1A", :agree)
    db.entries.put((request_id, "2"), Private(request_id, entry))
  }, adding: :only_tally) == broken
}

const told_truly = "each answer, decision and new direction in a conversation really happened"

test "a conversation doesn't tell of an answer or a decision that wasn't saved" {
  // Bo's refusal is saved, but it wasn't given just now.
  (user_id, event) = each<(Text, Event)>(
    ("bo", :answered(:agree)),
    ("bo", :answered(:refuse)),
    ("cy", :answered(:trial(day(4, 1)))),
    ("meg", :answered(:agree)),
    ("bo", :decided(:permitted(none))),
    ("meg", :decided(:permitted(none))),
    ("meg", :decided(:declined)),
    ("ann", :decided(:withdrawn)),
  )

  expect broken_rule(
    sample(),
    user_id,
    db => db.entries.put(("piano", "2"), entry_by(db, user_id, event)),
  ) == told_truly
}

test "a real answer is no cover for an entry about another choice, request or apartment" {
  (request_id, label, choice) = each<(Text, Label, Choice)>(
    ("piano", "1A", :refuse),
    ("drums", "1A", :agree),
    ("piano", "2B", :agree),
  )

  event = Event.answered(choice)
  entry = Entry { author_id: "bo", apartment: label, at: Moment.epoch(), event, note: "" }
  expect broken_rule(sample(), "bo", db => {
    answer(edit db, "1A", :agree)
    db.entries.put((request_id, "2"), Private(request_id, entry))
  }) == told_truly
}

test "a decision isn't told again later, or as another one" {
  var db = with_answers(:agree, :agree)
  issuing = entry_by(db, "meg", :decided(:permitted(none)))
  expect broken_rule(db, "meg", after => {
    decide(edit after, :declined)
    after.entries.put(("piano", "2"), issuing)
  }) == told_truly

  decide(edit db, :permitted(none))
  expect broken_rule(db, "meg", after => after.entries.put(("piano", "2"), issuing)) == told_truly
}

test "a day's tally only goes up, by its owner, and stops at 100" {
  rule = "a day's tally only goes up, and stops at 100"
  (last_day, last_count, user_id, new_day, count, broken) = each<(Int, Int, Text, Int, Int, Text?)>(
    (10, 99, "bo", 10, 100, none),
    (9, 100, "bo", 10, 1, none),
    (10, 100, "bo", 10, 101, rule),
    (10, 100, "bo", 10, 1, rule),
    (10, 100, "bo", 11, 1, rule),
    (10, 99, "ann", 10, 100, rule),
  )

  var db = sample()
  db.tallies.put("bo", Tally { day: day(3, last_day), count: last_count })
  tally = Tally { day: day(3, new_day), count }
  expect broken_rule(db, user_id, after => after.tallies.put("bo", tally), adding: :nothing)
    == broken
  expect broken_rule(db, user_id, after => after.tallies.remove("bo"), adding: :nothing) == rule
}

test "what a resident adds is counted, unless they withdraw or turn to refusal" {
  rule = "what a resident adds is counted"
  request = request_from(sample(), "1A", "bo")
  expect broken_rule(sample(), "bo", db => db.requests.put("new", request), adding: :nothing)
    == rule

  (user_id, event, broken) = each<(Text, Event, Text?)>(
    ("bo", :wrote, rule),
    ("meg", :wrote, none),
    ("cy", :answered(:agree), rule),
    ("cy", :answered(:refuse), none),
    ("bo", :answered(:refuse), rule),
    ("ann", :decided(:withdrawn), none),
  )

  expect broken_rule(sample(), user_id, db => {
    if event is :answered(choice) {
      answer(edit db, if user_id == "bo" { "1A" } else { "2B" }, choice)
    }

    if event is :decided(outcome) { decide(edit db, outcome) }
    db.entries.put(("piano", "2"), entry_by(db, user_id, event))
  }, adding: :nothing) == broken
}
