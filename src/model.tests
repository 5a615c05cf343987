// Runs generated steps on the real server and on a plain model of NOTES.md, and compares them after
// each. The claims stop short of some of this: that a fair call is accepted, what the diagram
// shows, what's waiting on each home screen, and who is mailed.
//
//   2 | Left: Ann | Right: Bo
//   1 | Cellar: Cy              It can be shifted, to lie under Right.
import calls { Edit, Seen }
import time { Date }
import server/scenarios { Checkpoint, TestClient, checkpoint, kill, start, wait }
import ../share/consent { Choice, Verdict }
import ../share/geometry { Reach, Side }
import ../share/subject { Topic }
import ./answers { Ballot }
import ./conversation
import ./diagrams { Mark }
import ./directions
import ./floor_plan
import ./helpers/accounts { invited, signed_in }
import ./helpers/inboxes { mails_to }
import ./helpers/steps {
  Way, asks, call_to_decline, call_to_issue, call_to_revoke, call_to_withdraw, day, placed,
  sets_rule,
}
import ./main { play }
import ./overview { Pile }
import ./polls { Status }
import ./requests { History }
import ./residents
import ./state { Event, Outcome }

type Person = ann | bo | cy | meg  // Meg is a manager.

table Flat | label: Str {
  left     | "Left"
  right    | "Right"
  cellar   | "Cellar"
}

type Reply = agree | refuse | trial_to_today | trial_to_tomorrow | trial_to_yesterday

// Two topics are enough to show that a rule leaves the others alone.
table Matter | topic: Topic {
  piano      | :piano
  pet        | :pet
}

// A step that's about a request goes to the newest.
type Step =
  | move_in(Person, Flat)
  | move_out(Person)
  | shift_cellar
  | ask(Person, Way, Matter)
  | set_rule(Matter, Way)
  | add(Person, Way)
  | answer(Person, Reply)
  | all_agree
  | issue
  | decline
  | revoke
  | withdraw(Person)
  | write(Person)
  | next_day
  | crash

type Steps = List<Step> where it.size <= 16

// ## The model

data Given { choice: Choice, household: List<Person> }

data Asked {
  id: Text,
  flat: Flat,
  household: List<Person>,
  matter: Matter,
  wording: Text,
  sides: List<Side>,
  additions: List<Event> = [],
  answers: Map<Flat, Given> = Map(),
  outcome: Outcome? = none,
  neighbors_then: Map<Flat, List<Person>> = Map(),  // when it was closed
  choices_then: Map<Flat, Choice?> = Map(),
}

data Model {
  homes: Map<Person, Flat> = Map(),
  is_shifted: Bool = false,
  day_of_march: Int = 1,
  required: Map<Matter, List<Side>> = Map(),
  wordings: Map<Matter, Text> = Map(),
  requests: List<Asked> = [],
  news: List<(Person, Text)> = [],  // the headlines that this step has earned
  news_for_admin: List<Text> = [],
}

fn Model.today(self) -> Date { day(3, @day_of_march) }

fn Model.living_in(self, flat: Flat) -> List<Person> {
  Person.all.filter(it => @homes.get(it) == flat)
}

fn Model.tell(edit self, flat: Flat, headline: Str, except: Person? = none) {
  for person in @living_in(flat) {
    if person != except { @news.push((person, headline)) }
  }
}

fn Model.tell_of_readiness(edit self, asked: Asked, except: Person) {
  if @status(asked) is not :open(:agreed(_)) { return }
  headline: Text = "{asked.flat.label}'s permission is ready to issue"
  if except is not :meg { @news.push((:meg, headline)) }
  @news_for_admin.push(headline)
}

fn Model.has_any(self, flat: Flat, household: [Person]) -> Bool {
  household.any(person => @homes.get(person) == flat)
}

fn Model.reached(self, asked: Asked) -> List<Flat> {
  over_cellar = if @is_shifted { Flat.right } else { Flat.left }
  Flat.all.filter(other => {
    side: Side? = match (asked.flat, other) {
      (:left, :right) | (:right, :left) => :beside
      (flat, :cellar) if flat == over_cellar => :below
      (:cellar, flat) if flat == over_cellar => :above
      else => none
    }

    side is some(direction) and asked.sides.has(direction)
  })
}

// Gives a request those of the sides that it lacks.
fn Model.widen(edit self, index: Int, sides: [Side], cause: state.Cause) {
  was = copy @requests[index]
  added = sides.filter(side => not was.sides.has(side))
  if added.is_empty() { return }
  @requests[index].sides += added
  @requests[index].additions.push(:added(Reach.of(side => added.has(side)), cause))
  if @status(was) is :lapsed { return }
  @tell(was.flat, "A direction has been added to {was.flat.label}'s request", except: :meg)
  for flat in @reached(@requests[index]).filter(it => not @reached(was).has(it)) {
    @tell(flat, "{was.flat.label} is asking for your answer", except: :meg)
  }
}

fn Model.choice(self, asked: Asked, flat: Flat) -> Choice? {
  given = try asked.answers.get(flat)
  if @has_any(flat, given.household) { given.choice } else { none }
}

// While any of those who lived there when it answered remain, only they answer again.
fn Model.may_answer(self, person: Person, asked: Asked) -> Bool {
  home = @homes.get(person) else return false
  remaining = @living_in(home).filter(it => asked.answers.get(home)?.household.has(it) == true)
  @status(asked) is :open(_)
    and @reached(asked).has(home)
    and (remaining.is_empty() or remaining.has(person))
}

fn Model.verdict(self, asked: Asked) -> Verdict {
  var is_waiting = false, ends: Date? = none
  for flat in @reached(asked) {
    if @living_in(flat).is_empty() { continue }
    match @choice(asked, flat) {
      some(:refuse) => return :refused
      some(:agree) => {}
      some(:trial(until)) if until >= @today() => ends = min(until, ends else until)
      else => is_waiting = true
    }
  }

  if is_waiting { :waiting } else { :agreed(ends) }
}

fn Model.status(self, asked: Asked) -> Status {
  has_left = not @has_any(asked.flat, asked.household)
  match asked.outcome {
    none => if has_left { :lapsed } else { :open(@verdict(asked)) }
    some(:permitted(some(last_day))) if @today() > last_day => :expired(last_day)
    some(:permitted(ends)) => if has_left { :lapsed } else { :permitted(ends) }
    some(:declined) => :declined
    some(:withdrawn) => :withdrawn
    some(:revoked) => :revoked
  }
}

fn Model.sees(self, person: Person, asked: Asked) -> Bool {
  person is :meg or @is_concerned(person, asked)
}

// As one of the household, or as a neighbor.
fn Model.is_concerned(self, person: Person, asked: Asked) -> Bool {
  home = @homes.get(person) else return false
  if home == asked.flat { return @has_any(home, asked.household) }
  if asked.outcome is not none {
    return @has_any(home, asked.neighbors_then.get(home) else [])
  }

  @reached(asked).has(home) and (@status(asked) is :open(_) or @choice(asked, home) is not none)
}

// All that belongs under "Asked before" for this person, newest first.
fn Model.asked_before(self, person: Person, later: Asked) -> List<Asked> {
  var found = List<Asked>()
  for asked in @requests {
    if asked.id == later.id { break }
    if asked.flat == later.flat and asked.matter == later.matter and @sees(person, asked) {
      found.insert(0, asked)
    }
  }

  found
}

// What the diagram says of an apartment other than the one that asks.
fn Model.mark(self, asked: Asked, flat: Flat) -> Mark {
  (residents, choice) = if asked.outcome is none {
    if not @reached(asked).has(flat) { return :bystander }
    (@living_in(flat), @choice(asked, flat))
  } else {
    (
      copy asked.neighbors_then.get(flat) else return :bystander,
      asked.choices_then.get(flat) else none,
    )
  }

  if residents.is_empty() { return :vacant }
  is_open = @status(asked) is :open(_)
  given = choice else return if is_open { :awaited } else { :silent }
  if is_open and given is :trial(until) and until < @today() { return :trial_passed(until) }
  :answered(given)
}

// What a request is waiting for this person to do.
fn Model.task(self, person: Person, asked: Asked) -> Pile? {
  if @homes.get(person) is some(home)
      and @mark(asked, home) is :awaited | :trial_passed(_)
      and @may_answer(person, asked) {
    return :to_answer
  }

  if person is :meg and @status(asked) is :open(:agreed(_)) { :to_issue } else { none }
}

// ## Taking a step in both

data World {
  admin: TestClient,
  clients: List<TestClient>,
  user_ids: List<Text>,
  flat_ids: List<Text>,
  model: Model = Model {},
}

fn World.client(self, person: Person) -> read TestClient { @clients[Int(person)] }

fn World.take_step(edit self, step: Step) {
  match step {
    :move_in(person, flat) => {
      @take_move_out(person)
      @admin.send(Server.residents.move_in(@flat_ids[Int(flat)], @user_ids[Int(person)]))
      @model.tell(flat, "Someone has been moved into {flat.label}")
      @model.homes[person] = flat
    }
    :move_out(person) => @take_move_out(person)
    :shift_cellar => {
      (from, to) = if @model.is_shifted { (2, 1) } else { (1, 2) }
      shifting = Edit.of(placed("Cellar", 1, from), placed("Cellar", 1, to))
      _ = @admin.send(Server.floor_plan.change(@flat_ids[Int(Flat.cellar)], shifting))
      @model.is_shifted = not @model.is_shifted
    }
    :ask(person, way, matter) => @take_ask(person, way, matter)
    :set_rule(matter, way) => @take_set_rule(matter, way)
    :add(person, way) => @take_add(person, way)
    :answer(person, reply) => @take_answer(person, reply)
    :all_agree => for person in Person.all { @take_answer(person, :agree) }
    :issue | :decline | :revoke | :withdraw(_) => @take_decision(step)
    :write(person) => @take_write(person)
    :next_day => {
      wait(24h)
      @model.day_of_march += 1
    }
    :crash => {
      kill()
      start([])
    }
  }
}

fn World.newest(self) -> Asked { @model.requests.last() else panic("a scene begins with one") }

fn World.take_move_out(edit self, person: Person) {
  flat = @model.homes.swap_remove(person) else return
  @admin.send(Server.residents.move_out(@flat_ids[Int(flat)], @user_ids[Int(person)]))
  @model.tell(flat, "Someone has been moved out of {flat.label}")
  @model.news.push((person, "You have been moved out of {flat.label}"))
}

fn World.take_ask(edit self, person: Person, way: Way, matter: Matter) {
  flat = @model.homes.get(person) else {
    expect asks(@client(person), way, topic: matter.topic) fails e and e.kind is :forbidden
    return
  }

  sides = way.sides()
  if sides.is_empty() or (@model.required.get(matter) else []).any(side => not sides.has(side)) {
    expect asks(@client(person), way, topic: matter.topic) fails e and e.kind is :invalid
    return
  }

  asked = Asked {
    id: asks(@client(person), way, topic: matter.topic),
    flat,
    household: @model.living_in(flat),
    matter,
    wording: @model.wordings.get(matter) else "",
    sides,
  }

  for other in @model.reached(asked) {
    @model.tell(other, "{flat.label} is asking for your answer")
  }

  @model.tell_of_readiness(asked, except: person)
  @model.requests.push(asked)
}

// Whoever can read a message is mailed about it, once.
fn World.take_write(edit self, person: Person) {
  asked = @newest()
  sent = @client(person).post_call(Server.conversation.write(asked.id, "Hello"))
  expect sent.status() == if @model.sees(person, asked) { 200 } else { 404 }
  if not @model.sees(person, asked) { return }
  headline: Text = "There's a new message about {asked.flat.label}'s request"
  for reader in Person.all.filter(it => it != person and @model.sees(it, asked)) {
    @model.news.push((reader, headline))
  }

  @model.news_for_admin.push(headline)
}

fn World.take_set_rule(edit self, matter: Matter, way: Way) {
  wording: Text = "Ask {way.name} about a {matter.name}."
  sets_rule(@client(:meg), matter.topic, way, wording)
  @model.required[matter] = way.sides()
  @model.wordings[matter] = wording
  for i, asked in copy @model.requests {
    if asked.matter == matter and asked.outcome is none {
      @model.widen(i, way.sides(), :house_rule)
    }
  }
}

fn World.take_add(edit self, person: Person, way: Way) {
  asked = @newest()
  sent = @client(person).post_call(Server.directions.add(asked.id, way.reach(), "It's loud."))
  is_fair = person is :meg
    and @model.status(asked) is :open(_)
    and way.sides().any(side => not asked.sides.has(side))
  expect (sent.status() == 200) == is_fair and sent.status() < 500
  if is_fair { @model.widen(@model.requests.size - 1, way.sides(), :reason) }
}

fn World.take_answer(edit self, person: Person, reply: Reply) {
  (asked, today) = (@newest(), @model.today())
  choice: Choice = match reply {
    :agree => :agree
    :refuse => :refuse
    :trial_to_today => :trial(today)
    :trial_to_tomorrow => :trial(today.plus_days(1) else never)
    :trial_to_yesterday => :trial(today.plus_days(-1) else never)
  }

  // Someone who isn't offered a ballot makes one up.
  home = @model.homes.get(person) else asked.flat
  offered = if @model.sees(person, asked) {
    @client(person).send(Server.requests.detail(asked.id)).ballot
  } else {
    none
  }

  ballot = offered else Ballot {
    request_id: asked.id,
    apartment_id: @flat_ids[Int(home)],
    choice: none,
    revision: none,
  }

  sent = @client(person).post_call(Server.answers.give(Seen.of(ballot), choice, ""))

  has_say = @model.may_answer(person, asked)
  is_fair = has_say and reply is not :trial_to_yesterday
  expect (offered is not none) == has_say
    and (sent.status() == 200) == is_fair
    and sent.status() < 500
  if is_fair {
    given = Given { choice, household: @model.living_in(home) }
    @model.requests[@model.requests.size - 1].answers[home] = given
    @model.tell(home, "A housemate has answered {asked.flat.label}'s request", except: person)
    @model.tell(asked.flat, "A neighbor has answered {asked.flat.label}'s request")
    if @model.status(asked) is not :open(:agreed(_)) {
      @model.tell_of_readiness(@newest(), except: person)
    }
  }
}

fn World.take_decision(edit self, step: Step) {
  var asked = @newest()
  meg = @client(:meg)
  sent = match step {
    :issue => meg.post_call(call_to_issue(@admin, asked.id))
    :decline => meg.post_call(call_to_decline(@admin, asked.id, "No"))
    :revoke => meg.post_call(call_to_revoke(@admin, asked.id, "No"))
    :withdraw(person) => @client(person).post_call(call_to_withdraw(@admin, asked.id))
    else => panic("that's no decision")
  }

  outcome: Outcome? = match (step, @model.status(asked)) {
    (:issue, :open(:agreed(ends))) => :permitted(ends)
    (:decline, :open(_)) => :declined
    (:revoke, :permitted(_)) => :revoked
    (:revoke, :lapsed) if asked.outcome is not none => :revoked
    (:withdraw(person), :open(_))
      if asked.household.has(person) and @model.homes.get(person) == asked.flat => :withdrawn
    else => none
  }

  expect (sent.status() == 200) == (outcome is not none) and sent.status() < 500
  if outcome is none { return }
  (decider, deed): (Person, Str) = match step {
    :issue => (:meg, "permission has been issued")
    :decline => (:meg, "request has been declined")
    :withdraw(person) => (person, "request has been withdrawn")
    else => (:meg, "permission has been revoked")
  }

  for reader in Person.all.filter(it => it != decider and @model.is_concerned(it, asked)) {
    @model.news.push((reader, "{asked.flat.label}'s {deed}"))
  }

  if asked.outcome is none {
    asked.neighbors_then = Map.of(@model.reached(asked), flat => (flat, @model.living_in(flat)))
    asked.choices_then = Map.of(Flat.all, flat => (flat, @model.choice(asked, flat)))
  }

  asked.outcome = outcome
  @model.requests[@model.requests.size - 1] = asked
}

// Each person's list, tasks, ballot and mail are the model's, and so are the newest diagram and
// each request's directions and history. Nobody has been mailed about a request that they can't
// see.
fn World.compare(self, since: Checkpoint) {
  wait(30s)
  expect headlines(mails_to("admin", since)) == @model.news_for_admin.sorted()
  for person in Person.all {
    listed = @client(person).send(Server.requests.list()).map(it => (it.id, it.status))
    visible = @model.requests.reversed().filter(asked => @model.sees(person, asked))
    expect listed == visible.map(asked => (asked.id, @model.status(asked)))
    cards = @client(person).send(Server.overview.cards())
    expect cards.filter(it => it.pile is :to_answer | :to_issue).map(it => (it.summary.id, it.pile))
      == visible.filter_map(asked => (asked.id, try @model.task(person, asked)))
    if @model.sees(person, @newest()) {
      shown = @client(person).send(Server.requests.detail(@newest().id))
      expect (shown.ballot is not none) == @model.may_answer(person, @newest())
      @compare_history(shown.history, @model.asked_before(person, @newest()))
    }

    mails = mails_to(person.name, since)
    expect headlines(mails) == @model.news.filter(it => it.0 == person).map(it => it.1).sorted()
    for mail in mails {
      if mail.cut_text("/requests/").1 is some(id) { expect visible.any(asked => asked.id == id) }
    }
  }

  for asked in @model.requests {
    detail = @admin.send(Server.requests.detail(asked.id))
    expect Side.all.all(side => detail.summary.subject.reach.covers(side) == asked.sides.has(side))
    expect detail.rule_wording == asked.wording
    expect detail.messages.map(it => it.event).filter(it => it is :added(_, _)) == asked.additions
    @compare_history(detail.history, @model.asked_before(:meg, asked))
  }

  newest = @newest()
  diagram = @admin.send(Server.requests.detail(newest.id)).diagram
  for flat in Flat.all {
    drawn = diagram.first_where(tile => tile.label == flat.label)?.mark else :bystander
    expect drawn == if flat == newest.flat { :asking } else { @model.mark(newest, flat) }
  }
}

fn World.compare_history(self, sent: History, earlier: [Asked]) {
  shown = if earlier.size > 5 { earlier[..5] } else { earlier }
  expect sent.newest.map(it => (it.id, it.status, it.subject.reach))
    == shown.map(it => (it.id, @model.status(it), Reach.of(side => it.sides.has(side))))
  expect sent.left_over == earlier.size - shown.size
}

fn headlines(mails: [Text]) -> List<Text> { mails.map(mail => Text(mail.cut('.').0)).sorted() }

fn run_steps(steps: [Step], first_way: Way = :all_around) {
  play(() => {
    (admin, people) = (
      signed_in("admin"),
      Person.all.map(it => invited(it.name, if it is :meg { :manager } else { :resident })),
    )
    flats = [placed("Left", 2, 1), placed("Right", 2, 2), placed("Cellar", 1, 1)]
    var world = World {
      clients: people.map(it => it.0),
      user_ids: people.map(it => it.1),
      flat_ids: flats.map(flat => admin.send(Server.floor_plan.add(flat))),
      admin,
    }

    for step in [
      Step.move_in(:ann, :left),
      :move_in(:bo, :right),
      :move_in(:cy, :cellar),
      :ask(:ann, first_way, :piano),
    ] {
      world.take_step(step)
    }

    wait(30s)
    for step in steps {
      since = checkpoint()
      world.model.news.clear()
      world.model.news_for_admin.clear()
      world.take_step(step)
      world.compare(since)
    }
  })
}

test "the server agrees with a plain model of the rules" (steps: Steps) with scenarios {
  set_time_limit(5m)
  run_steps(steps)
}

// Few generated runs get as far as a permission by themselves.
test "the server agrees with that model once a trial is permitted" (steps: Steps) with scenarios {
  set_time_limit(5m)
  permitting: List<Step> = [:all_agree, :answer(:cy, :trial_to_tomorrow), :issue]
  run_steps(permitting + steps)
}

// Few move a newcomer in after an answer, either.
test "the server agrees with that model once someone joins a household that has answered" (
  steps: Steps,
) with scenarios {
  set_time_limit(5m)
  joining: List<Step> = [:answer(:bo, :trial_to_today), :move_in(:meg, :right)]
  run_steps(joining + steps)
}

// Few write in a request of each status, with the manager living in each place.
test "the server agrees with that model on who hears of a message" (steps: Steps, megs_home: Flat)
    with scenarios {
  set_time_limit(5m)
  opening: List<Step> = [:move_in(:meg, megs_home), :all_agree]
  writing = Person.all.map(person => Step.write(person))
  closing: List<Step> = [:issue, :move_out(:ann), :revoke, :decline]
  run_steps(opening + writing + steps + closing.flat_map(step => writing + [step]) + writing)
}

// A request that's all around has nothing to gain.
test "the server agrees with that model when a request begins with one direction" (
  steps: Steps,
  reply: Reply,
  has_lapsed: Bool,
  last_rule: Way,
) with scenarios {
  set_time_limit(5m)
  var opening: List<Step> = [:answer(:bo, reply)]
  if has_lapsed { opening.push(:move_out(:ann)) }
  closing: List<Step> = [
    :add(:meg, :above),
    :set_rule(:piano, last_rule),
    :move_in(:ann, :left),
    :issue,
  ]
  run_steps(opening + steps + closing, first_way: :beside)
}

// Few ask about the same thing often enough to fill the list of what was asked before.
test "the server agrees with that model when an apartment keeps asking" (
  steps: Steps,
  ways: (Way, Way, Way),
) with scenarios {
  set_time_limit(5m)
  opening: List<Step> = [
    :all_agree,
    :answer(:cy, :trial_to_today),
    :issue,
    :ask(:ann, ways.0, :piano),
    :answer(:bo, :refuse),
    :ask(:ann, :below, :piano),
    :decline,
    :ask(:ann, ways.1, :piano),
    :ask(:ann, :beside, :piano),
    :ask(:ann, ways.2, :piano),
    :ask(:ann, :all_around, :piano),
  ]
  closing = Person.all.map(person => Step.ask(person, :all_around, :piano))
  run_steps(opening + steps + closing)
}
