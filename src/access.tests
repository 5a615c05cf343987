import calls { Edit }
import server/access_test { Customer }
import server/scenarios { TestClient, anonymous }
import server/two_worlds
import ../share/subject { Subject, Topic }
import ./account
import ./answers
import ./conversation
import ./floor_plan
import ./helpers/accounts { call_to_set_disabled, id_of, invited, joined, signed_in }
import ./helpers/alder_court { alder_court, apartment_id, new_resident }
import ./helpers/lookups { ballot_of }
import ./helpers/steps { Way, adds, asks, declines, issues, placed, replies, revokes }
import ./main { play }
import ./people
import ./requests
import ./residents

// This fails if a user can see or change what's another's, or use what's only for staff. It finds
// each export by itself. What the app is meant to share is listed here.
test "each route keeps users apart" with scenarios {
  set_time_limit(5m)
  access_test.run(with_floors, set_up_users, [
    :shared("/_calls/account/join"),
    :shared("/_calls/reset/*"),
    :shared("/_calls/building/doors /_calls/building/settings /_calls/house_rules/list"),
  ])
}

// Each user has a floor, well away from the other's. An apartment can be added only once, and the
// test can't try such a call if a set-up makes it early, so these are there before the set-ups.
fn with_floors(scene: fn()) {
  play(() => {
    admin = signed_in("admin")
    for name in access_test.names {
      admin.send(Server.floor_plan.add_floors(floor_of(name), floor_of(name), 2, :letters))
    }

    scene()
  })
}

fn floor_of(name: Str) -> Int {
  if name == access_test.names[0] { 10 } else { 20 }
}

// The test above lets a `:shared` route send anything. Each of the next five plays a scene twice,
// changing only a secret, and fails if any route then sends an outsider something different.
test "only staff can tell what a member's email address is" with scenarios {
  set_time_limit(5m)
  two_worlds.run(play, worlds => {
    (admin, (bo, _)) = (signed_in("admin"), invited("bo"))
    (narrow, wide) = (placed("1A", 1, 1), placed("1A", 1, 1, width: 2))
    id = admin.send(Server.floor_plan.add(narrow))
    _ = worlds.secretly_either(
      owner: admin,
      outsiders: [bo, anonymous()],
      () => admin.post_call(Server.people.invite("Ann", "ann@example.com", :resident)),
      () => admin.post_call(Server.people.invite("Ann", "amy@example.com", :resident)),
    )

    // The test can't make up these calls, whose arguments have to agree.
    for outsider in [bo, anonymous()] {
      _ = outsider.post_call(Server.floor_plan.add_floors(2, 2, 1, :letters))
      _ = outsider.post_call(Server.floor_plan.change(id, Edit.of(narrow, wide)))
    }
  })
}

// Signing in is left out, since the test would try Cy's own password.
test "other residents can't tell who is disabled" with scenarios {
  set_time_limit(5m)
  two_worlds.run(
    play,
    worlds => {
      court = alder_court()
      _ = asks(court.cy, :below)
      replies(court.cy, asks(court.ed, :above), :agree)
      disabling = call_to_set_disabled(court.meg, "cy", true)
      _ = worlds.secretly(
        owner: court.meg,
        [court.ed, anonymous()],
        () => court.meg.post_call(disabling),
      )
    },
    except: ["POST /_calls/account/sign_in"],
  )
}

// Cy shares a wall with Ann, but this request is only for those below her.
test "other residents can't tell what was asked, or how it was answered" with scenarios {
  set_time_limit(5m)
  is_about_answer = each(false, true)
  two_worlds.run(play, worlds => {
    court = alder_court()
    outsiders = [court.cy, anonymous()]
    if is_about_answer {
      ballot = ballot_of(court.bo, asks(court.ann, :below))
      _ = worlds.secretly_either(
        owner: court.ann,
        outsiders,
        () => court.bo.post_call(Server.answers.give(ballot, :agree, "Gladly")),
        () => court.bo.post_call(Server.answers.give(ballot, :refuse, "Never")),
      )
    } else {
      subject = Subject { topic: :pet, title: "A python", details: "", reach: Way.below.reach() }
      asking = Server.requests.ask(subject)
      _ = worlds.secretly(owner: court.ann, outsiders, () => court.ann.post_call(asking))
    }
  })
}

// Cy is asked about Ann's last six requests, which fill the list of what she has asked before.
test "a neighbor can't tell from a later request that there was an earlier one" with scenarios {
  set_time_limit(5m)
  two_worlds.run(play, worlds => {
    court = alder_court()
    subject = Subject { topic: :pet, title: "A python", details: "", reach: Way.below.reach() }
    asking = Server.requests.ask(subject)
    _ = worlds.secretly(
      owner: court.ann,
      [court.cy, anonymous()],
      () => court.ann.post_call(asking),
    )
    for _ in 0..6 {
      _ = court.cy.send(Server.requests.detail(asks(court.ann, :beside, topic: :pet)))
    }
  })
}

// Gil has taken over from Cy, who asked, and Hal from Ed, who was asked.
test "later households can't tell what's said about an earlier one's request" with scenarios {
  set_time_limit(5m)
  two_worlds.run(play, worlds => {
    court = alder_court()
    id = asks(court.cy, :below)
    replies(court.ed, id, :agree)
    issues(court.meg, id)
    court.move_out("cy", "2A")
    court.move_out("ed", "1A")
    outsiders = [
      new_resident(court.meg, "Gil Moreau", "2A"),
      new_resident(court.meg, "Hal Ito", "1A"),
    ]
    writing = Server.conversation.write(id, "They took the piano with them")
    _ = worlds.secretly(owner: court.meg, outsiders, () => court.meg.post_call(writing))
  })
}

const only_for_managers = """
  /_calls/people/* /_calls/floor_plan/* /_calls/residents/* /_calls/building/zones
  /_calls/building/change_settings /_calls/decisions/issue /_calls/decisions/decline
  /_calls/decisions/revoke /_calls/house_rules/change /_calls/directions/add
  """

// This names the routes that a manager may use, so a new one counts as only for admins.
const only_for_admins = """
  /_calls/people/* except /_calls/people/list /_calls/people/invite /_calls/people/withdraw
  /_calls/people/set_disabled
  """

// This is called for each of two users, on one server.
fn set_up_users(name: Str) -> Customer {
  // The test can't make up this call. It ends the session, so the user signs in again.
  joined(name).send(Server.account.change_password("a-password", "a-password"))
  (user, signed_out, admin) = (signed_in(name), joined("old-{name}"), signed_in("admin"))
  expect signed_out.post("/_calls/sign_out", "").status() == 204
  ((clerk, _), (leaver, leaver_id)) =
    (invited("clerk-{name}", :manager), invited("left-{name}", :manager))
  settle_in(name, user, admin, housemate_id: leaver_id)
  extend_plan(floor_of(name) + 5, admin)
  Customer {
    people: [user],
    staff: [copy admin, copy clerk],  // They may see every user's data.
    staff_only: [only_for_managers],
    refused: [(signed_out, "/_calls/account/me"), (clerk, only_for_admins)],
    leavers: [(leaver, admin.new_call(Server.people.set_disabled(leaver_id, true)))],
  }
}

// Gives a user a home, a neighbor, and requests at each stage.
fn settle_in(name: Str, user: TestClient, admin: TestClient, housemate_id: Str) {
  neighbor = joined("next-{name}")
  (home, next_door) =
    (apartment_id(admin, "{floor_of(name)}A"), apartment_id(admin, "{floor_of(name)}B"))
  admin.send(Server.residents.move_in(home, id_of(admin, name)))
  admin.send(Server.residents.move_in(home, housemate_id))
  admin.send(Server.residents.move_in(next_door, id_of(admin, "next-{name}")))
  admin.send(Server.people.invite("new-{name}", "new-{name}@example.com", :resident, home))

  for topic in Topic.all {
    _ = asks(user, :beside, "The {topic.name} of {name}", topic: topic)
  }

  replies(user, asks(neighbor, :beside, "The drums beside {name}"), :refuse, "No, says {name}")
  (grill, dog) =
    (asks(user, :above, "The grill of {name}"), asks(user, :above, "The dog of {name}"))
  issues(admin, grill)
  adds(admin, dog, :below, "It has claws, {name}")
  adds(admin, dog, :beside, "It barks, {name}")
  revokes(admin, grill, "Too much smoke, {name}")
  declines(admin, dog, "No dogs, {name}")
}

// Each of these works only once. They come last, so that everyone else can try them first. Even a
// lookup after them, as `call_to_set_disabled` makes, would leave them untried.
fn extend_plan(floor: Int, admin: TestClient) {
  admin.send(Server.floor_plan.add_floors(floor + 1, floor + 1, 1, :letters))
  (narrow, wide) = (placed("{floor}A", floor, 1), placed("{floor}A", floor, 1, width: 2))
  id = admin.send(Server.floor_plan.add(narrow))
  _ = admin.send(Server.floor_plan.change(id, Edit.of(narrow, wide)))
}
