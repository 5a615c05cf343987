test "two spots overlap only if they share a position on one floor" {
  wide = Spot { floor: 2, position: 3, width: 2 }
  expect wide.overlaps(Spot { floor: 2, position: each(3, 4) })
  expect wide.overlaps(Spot { floor: 2, position: 1, width: 9 })
  expect not wide.overlaps(Spot { floor: 2, position: each(2, 5) })
  expect not wide.overlaps(Spot { ..wide, floor: 3 })
}

// A picture of who a request from `home` reaches, on floors 4 down to 0 and positions 1 to 6.
fn picture(home: Spot, reach: Reach) -> List<Text> {
  [4, 3, 2, 1, 0].map(floor => {
    var line = ""
    for position in 1..=6 {
      spot = Spot { floor, position }
      line.add(
        if home.overlaps(spot) { "H" } else if home.reaches(spot, reach) { "x" } else { "." }
      )
    }

    line
  })
}

test "each direction reaches the apartments that share a surface, and no corners" {
  home = Spot { floor: 2, position: 3, width: 2 }
  expect picture(home, Reach { below: true }) == ["......", "......", "..HH..", "..xx..", "......"]
  expect picture(home, Reach { above: true }) == ["......", "..xx..", "..HH..", "......", "......"]
  expect picture(home, Reach { beside: true }) == ["......", "......", ".xHHx.", "......", "......"]
  expect picture(home, all_around) == ["......", "..xx..", ".xHHx.", "..xx..", "......"]
  expect picture(home, Reach { above: true, beside: true })
    == ["......", "..xx..", ".xHHx.", "......", "......"]
  expect picture(home, Reach {}) == ["......", "......", "..HH..", "......", "......"]
}

test "two directions are both named, and three are all around" {
  expect Reach { above: true }.in_words() == "above"
  expect Reach { below: true, beside: true }.in_words() == "below and beside"
  expect Reach { below: true, above: true, beside: true }.in_words() == "all around"
}

test "the basement is below the ground floor" {
  expect Spot { floor: 0, position: 1 }.side_of(Spot { floor: -1, position: 1, width: 3 }) == :below
}
