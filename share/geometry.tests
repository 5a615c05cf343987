test "two spots overlap only if they share a position on one floor" {
  wide = Spot { floor: 2, position: 3, width: 2 }
  expect wide.overlaps(Spot { floor: 2, position: each(3, 4) })
  expect wide.overlaps(Spot { floor: 2, position: 1, width: 9 })
  expect not wide.overlaps(Spot { floor: 2, position: each(2, 5) })
  expect not wide.overlaps(Spot { ..wide, floor: 3 })
}
