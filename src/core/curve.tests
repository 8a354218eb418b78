import ./jars { through, with_spikes, with_temperature }

test "a spike of up to ten minutes leaves no trace, wherever it is" {
  steady = through([(0, 50), (120, 50)], every_minutes: each(1, 2, 5, 7, 10, 15, 30))
  for start in -10..120 {
    for height in [Height(0), Height(900)] {
      spiked = with_spikes(steady, [(start, start + 10)], height)
      expect smooth(with_temperature(spiked, start, start + 10, 85)) == smooth(steady)
    }
  }
}

test "a steady rise is left as it is, away from its ends" {
  rising = through([(0, 50), (100, 70)])
  expect smooth(rising)[3..17] == rising[3..17]
}

test "a steady rise keeps its beginning, at any pace and up to 20 mm an hour" {
  rising = through([(0, 50), (300, 50 + 5 * each(0..=20))], each(1..=15))
  (smoothed, posted) = (smooth(rising), thin(rising))

  // Heights are rounded to tenths, so a line that's drawn through two of them is a little off.
  for index in 0..8 {
    expect (smoothed[index].height - posted[index].height).abs() <= 0.3
  }
}

test "heights aren't mixed across a gap, and lone readings are left out" {
  (before, after) = (through([(0, 50), (15, 50)]), through([(300, 90), (360, 90)]))
  lone = through([(150, 400), (160, 400)])
  expect smooth(before + lone + after) == before + after
  expect smooth([]).is_empty()
}
