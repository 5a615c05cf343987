// These tests break each rule on purpose. The mutations never do, so nothing else would notice if a
// rule were weakened or removed.
import server/saved_state
import ../share/geometry { Spot }
import ./state { Apartment }

// 1A is below 2A, which is beside 2B.
fn sample() -> State {
  var db = State {}
  db.apartments.insert("1A", Apartment { label: "1A", spot: Spot { floor: 1, position: 1 } })
  db.apartments.insert("2A", Apartment { label: "2A", spot: Spot { floor: 2, position: 1 } })
  db.apartments.insert("2B", Apartment { label: "2B", spot: Spot { floor: 2, position: 2 } })
  db
}

// Returns the name of the rule that stops `user_id` from making this edit. Meg is the manager.
fn broken_rule(user_id: Str, make_edit: fn(edit State)) -> Text? {
  before = sample()
  role = if user_id == "meg" { Role.manager } else { Role.resident }
  var after = copy before, tx = saved_state.fake_tx(user_id, Moment.epoch(), role.rank())
  make_edit(edit after)
  saved_state.run_rules(before, after, edit tx)
  tx.broken_rule.map(error => "{error.text()}")
}

test "only a manager sets someone else's name" {
  expect broken_rule(each("ann", "meg"), db => db.names.put("ann", "Ann")) is none
  expect broken_rule("bo", db => db.names.put("ann", "Ann"))
    == "only a manager sets someone else's name"
}

test "only a manager changes the floor plan" {
  rule = "only a manager changes the floor plan"
  attic = Apartment { label: "3A", spot: Spot { floor: 3, position: 1 } }
  expect broken_rule("meg", db => db.apartments.put("3A", attic)) is none
  expect broken_rule("ann", db => db.apartments.put(each("3A", "2A"), attic)) == rule
  expect broken_rule("ann", db => db.apartments.remove("2B")) == rule
}

test "no two apartments overlap" {
  wide = Apartment { label: "Wide", spot: Spot { floor: 2, position: 1, width: 2 } }
  expect broken_rule("meg", db => db.apartments.put(each("2A", "new"), wide))
    == "no two apartments overlap"
}
