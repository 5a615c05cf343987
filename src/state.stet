// What the server saves. Rows are held in memory, and each change is synced to a log on disk before
// the reply is sent. rules.stet has the rules that every change has to follow.
import time { Date }
import tzdata
import unicode
import server/members
import server/private_rows { Private }
import server/saved_state
import server/store
import ../share/consent { Choice }
import ../share/geometry { Reach, Spot }
import ../share/subject { Note, Subject, Title, Topic }
import ./notifications
import ./roles { Role }
import ./rules
import ./terms

// A form shows the message that follows each `where`.
pub type UserName = Text
  where not it.is_blank() and it.char_count() <= 100, "Enter a name of up to 100 characters."

// What's on an apartment's door, such as 3B.
pub type Label = Text
  where not it.is_blank() and it.char_count() <= 12, "Enter a name of up to 12 characters."

// `zone` is a time zone's name, such as Europe/Berlin. It decides when a trial's last day is over.
pub data Building { name: Title = "Our building", zone: Text = "UTC" }

pub fn Building.date_at(self, moment: Moment) -> Date {
  local = tzdata.load(@zone) else panic("the zone was checked when it was set")
  local.to_local(moment).date
}

// `residents` has user ids. An apartment that has none is vacant.
pub data Apartment { label: Label, spot: Spot, residents: List<Text> = [] }

pub fn Apartment.is_vacant(self) -> Bool { @residents.is_empty() }

// What a household has asked or answered counts for as long as this is true of it.
pub fn Apartment.houses_any(self, household: [Text]) -> Bool {
  household.any(user_id => @residents.has(user_id))
}

pub data ApartmentIndexes {
  label: store.Index<Text>,
  floor: store.Index<Int>,
  resident: store.Index<Text>,
}

pub ApartmentIndexes is store.Indexes<Text, Apartment> {
  fn add_keys(edit self, _id: Text, apartment: Apartment) {
    // These tell a proof what a lookup by floor or by resident finds.
    claim every floor: Int {
      @floor.has(floor) == ((old @floor).has(floor) or floor == apartment.spot.floor)
    }

    claim every id: Text {
      @resident.has(id) == ((old @resident).has(id) or apartment.residents.has(id))
    }

    @label.add_unique(unicode.name_key(apartment.label))
    @floor.add(apartment.spot.floor)
    for user_id in apartment.residents { @resident.add_unique(user_id) }
  }
}

// What the building says about a topic, and the directions that a request about it has to ask.
pub data HouseRule { wording: Note = "", reach: Reach = Reach {} }

// `apartment` is as it was at the time, so its residents are the household that asked. So is
// `rule_wording`, which is its topic's house rule. Nothing in it changes, but for gaining
// directions.
pub data Request {
  apartment_id: Text,
  apartment: Apartment,
  asked_by: Text,
  asked_at: Moment,
  subject: Subject,
  rule_wording: Note = "",
}

// By the apartment's id and the topic's name.
pub data RequestIndexes { series: store.Index<(Text, Text)> }

pub RequestIndexes is store.Indexes<Text, Request> {
  fn add_keys(edit self, _id: Text, request: Request) {
    @series.add((request.apartment_id, request.subject.topic.name))
  }
}

// `household` is everyone who lived in the apartment when it answered.
pub data Answer { choice: Choice, household: List<Text>, revision: Text }

// An apartment in a request's affected directions.
pub data Voice { apartment_id: Text, apartment: Apartment, choice: Choice? = none }

// The apartment that asks, and all those that its request reaches.
pub data Poll { home: Apartment, voices: List<Voice> }

// `ends` is a permission's last day, or none if it has no end.
pub type Outcome = permitted(ends: Date?) | declined | withdrawn | revoked

// The poll is kept as it was when the request was closed, whoever moves in or out afterward.
pub data Decision { outcome: Outcome, poll: Poll }

// Why a request gained directions: for the reason in the entry's note, or because its rule did.
pub type Cause = reason | house_rule

pub type Event = wrote | answered(Choice) | decided(Outcome) | added(Reach, Cause)

// One step in a request's conversation. `apartment` is where its author lived at the time.
pub data Entry { author_id: Text, apartment: Label?, at: Moment, event: Event, note: Note }

// How many requests, answers and messages someone added on the last day that they added any.
pub data Tally { day: Date, count: Int }

pub type State {
  pub building: Building = Building {},

  // By user id. Show these to others, and not email addresses.
  pub names: store.Table<Text, UserName> = store.Table(),
  pub apartments: store.Table<Text, Apartment, store.InMemory, ApartmentIndexes> = store.Table(),
  pub house_rules: store.Table<Text, HouseRule> = store.Table(),  // by the topic's name

  // By id, and the ids sort in the order that they were asked.
  pub requests: store.Table<Text, Request, store.InMemory, RequestIndexes> = store.Table(),

  // By request and apartment, so an apartment can have only one answer.
  pub answers: store.Table<(Text, Text), Answer> = store.Table(),

  // By request. One that has no decision is open, or has lapsed if its household has left.
  pub decisions: store.Table<Text, Decision> = store.Table(),

  // By request and id. What neighbors say to each other would hurt most to leak, so each row is
  // private, with its request as the owner.
  pub entries: store.Table<(Text, Text), Private<Entry>> = store.Table(),
  pub tallies: store.Table<Text, Tally> = store.Table(),  // by user id
}

pub State is store.Tables

pub data Home { id: Text, apartment: Apartment }

// Returns the apartment that someone lives in.
pub fn State.home_of(self, user_id: Str) -> Home? {
  claim every id: Text { (result?.id == id) == terms.lives_in(self, user_id, id) }
  claim if result is some(home) { identical(@apartments.row(home.id), some(home.apartment)) }

  (id, apartment) = try @apartments.find(it => it.resident, user_id)
  if not apartment.residents.has(user_id) { panic("the index has only residents") }
  Home { id, apartment }
}

// A rule that has never been set is empty.
pub fn State.house_rule(self, topic: Topic) -> HouseRule {
  @house_rules.get(topic.name) else HouseRule {}
}

pub const database = saved_state.Database<State>.new()

// Users sign in with an email address that they've shown is theirs. Their session is in a cookie.
pub const store_options: saved_state.Options = saved_state.Options {
  members: members.Options {
    token_transport: :cookie,
    names: :confirmed_emails,
    // So that an admin who leaves can be removed by another.
    top_role: Role.admin.rank(),
  },
  // A house rule's change rewrites every request that it adds to. This leaves room for as many of
  // the greatest length as a list can hold.
  max_change_bytes: 128 << 20,
}

pub State is saved_state.Stored {
  keeps_members = true
  keeps_jobs = true
  staff_role = Role.manager.rank()  // The lowest rank for an export that takes `Staff`.

  fn add_to_change(before: State, edit after: State, edit tx: saved_state.Tx) {
    notifications.announce_moves(before, after, edit tx)
  }

  // This runs after every change, whichever mutation, job or sign-up made it. If a rule is broken,
  // nothing is saved. Each `proved require` has `stet prove` show that no change would break it.
  fn rules(before: State, after: State, edit tx: saved_state.Tx) {
    // A new table won't compile until it's listed here, as a reminder to give it a rule.
    State {
      building: _,
      names: _,
      apartments: _,
      house_rules: _,
      requests: _,
      answers: _,
      decisions: _,
      entries: _,
      tallies: _,
    } = after

    kept_names = tx.keeps_rule(
      "only a manager sets someone else's name",
      rules.names_are_set_fairly(before, after, tx),
    )
    proved require kept_names

    kept_people = tx.keeps_rule("a name is never removed", rules.names_stay(before, after))
    proved require kept_people

    kept_plan = tx.keeps_rule(
      "only a manager changes the floor plan",
      rules.only_managers_lay_out(before, after, tx),
    )
    proved require kept_plan

    kept_homes =
      tx.keeps_rule("an occupied apartment isn't removed", rules.homes_stay(before, after))
    proved require kept_homes

    kept_households = tx.keeps_rule(
      "nobody moves themselves in with other people",
      rules.nobody_intrudes(before, after, tx),
    )
    proved require kept_households

    kept_newcomers = tx.keeps_rule(
      "nobody is put into an apartment whose only residents are disabled",
      rules.nobody_joins_the_disabled(before, after, tx),
    )
    proved require kept_newcomers

    kept_house_rules = tx.keeps_rule(
      "only a manager changes a house rule",
      rules.only_managers_set_house_rules(before, after, tx),
    )
    proved require kept_house_rules

    kept_askers = tx.keeps_rule(
      "only its residents ask for an apartment",
      rules.residents_ask(before, after, tx),
    )
    proved require kept_askers

    kept_terms = tx.keeps_rule(
      "a new request has a direction, and its house rule's directions and wording",
      rules.requests_follow_house_rules(before, after),
    )
    proved require kept_terms

    kept_requests = tx.keeps_rule(
      "a request is never changed, but for gaining directions",
      rules.requests_stay(before, after),
    )
    proved require kept_requests

    kept_additions = tx.keeps_rule(
      "only a manager adds a direction, and only until the request is decided",
      rules.only_managers_add_directions(before, after, tx),
    )
    proved require kept_additions

    kept_answerers = tx.keeps_rule(
      "only its residents answer for an apartment",
      rules.residents_answer(before, after, tx),
    )
    proved require kept_answerers

    kept_say = tx.keeps_rule(
      "nobody who came later changes a household's answer",
      rules.answers_stay_in_household(before, after, tx),
    )
    proved require kept_say

    kept_reach =
      tx.keeps_rule("only adjoining apartments answer", rules.neighbors_answer(before, after))
    proved require kept_reach

    kept_answers =
      tx.keeps_rule("answers are final once it's decided", rules.answers_are_timely(before, after))
    proved require kept_answers

    kept_trials = tx.keeps_rule(
      "a trial isn't set to end in the past",
      rules.trials_lie_ahead(before, after, tx),
    )
    proved require kept_trials

    kept_consent = tx.keeps_rule(
      "a permission has its neighbors' consent",
      rules.permissions_have_consent(before, after, tx),
    )
    proved require kept_consent

    kept_deciders = tx.keeps_rule(
      "a manager decides, or the household withdraws",
      rules.deciders_are_entitled(before, after, tx),
    )
    proved require kept_deciders

    kept_decisions =
      tx.keeps_rule("a decision is final, but for revoking", rules.decisions_stay(before, after))
    proved require kept_decisions

    kept_lapses = tx.keeps_rule(
      "a lapsed request isn't answered or decided, but for revoking",
      rules.lapsed_requests_rest(before, after, tx),
    )
    proved require kept_lapses

    kept_polls = tx.keeps_rule(
      "a decision records the floor plan and the answers of its moment",
      rules.polls_are_accurate(before, after),
    )
    proved require kept_polls

    kept_entries =
      tx.keeps_rule("a conversation is only added to", rules.entries_stay(before, after))
    proved require kept_entries

    kept_authors =
      tx.keeps_rule("nobody writes in another's name", rules.entries_are_signed(before, after, tx))
    proved require kept_authors

    kept_record = tx.keeps_rule(
      "each answer, decision and new direction is added to the conversation",
      rules.steps_are_recorded(before, after),
    )
    proved require kept_record

    kept_truth = tx.keeps_rule(
      "each answer, decision and new direction in a conversation really happened",
      rules.entries_are_true(before, after, tx),
    )
    proved require kept_truth

    kept_tallies = tx.keeps_rule(
      "a day's tally only goes up, and stops at 100",
      rules.tallies_rise(before, after, tx),
    )
    proved require kept_tallies

    kept_count = tx.keeps_rule(
      "what a resident adds is counted",
      rules.additions_are_counted(before, after, tx),
    )
    proved require kept_count

    has_required_consent = rules.permissions_follow_house_rules(before, after)
    tx.guard_rule("a permission has the consent that its house rule requires", has_required_consent)

    // `invariants` checks the first two as each change is saved.
    if not tx.skips_proof {
      proved require if terms.are_all_apart(before) { terms.are_all_apart(after) }
      proved require if terms.all_follow_rules(before) { terms.all_follow_rules(after) }
      proved require if terms.all_follow_rules(before) { has_required_consent }
    }
  }

  // These are true of all the rows, and a release tests them on the rows that it starts with.
  fn invariants(before: State, after: State, edit checks: saved_state.Checks) {
    checks.guard_rule("no two apartments overlap", rules.nothing_overlaps(before, after))
    checks.guard_rule(
      "an undecided request has its house rule's directions",
      rules.undecided_requests_keep_up(before, after),
    )
  }
}
