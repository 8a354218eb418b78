import ./jars { minute, through }

test "an hour counts for more as the jar gets warmer, between 4 and 32 degrees" {
  expect gained(1h, -18) == 0s and gained(1h, 4) == 0s
  expect gained(1h, 14) == 15m and gained(1h, 24) == 1h
  expect gained(1h, 32) == 7056s and gained(1h, 60) == 7056s
  expect time_to_gain(15m, 14) == 1h
}

test "warmth is counted from the feeding, and follows the temperature" {
  points = through([(30, 50), (120, 50)]) + through([(120, 50), (241, 50)], temperature: 14)
  totals = accumulate(minute(0), points, Fridge([]))
  expect totals.first() == 30m and totals.last() == 150m
}

test "in a silence, only the time outside the refrigerator counts" {
  points = through([(0, 50), (61, 50)]) + through([(5000, 50), (5001, 50)], temperature: 4)
  expect accumulate(minute(0), points, Fridge([(minute(90), :fridge)])).last() == 90m
}
