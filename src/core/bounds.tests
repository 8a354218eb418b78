import ./jars { through, with_spikes }

// The claims about spikes would say nothing if no readings met their condition.
test "two spikes close together are within the claims, and a long one or too many aren't" {
  (pace, minutes, are_brief) = each(
    (1, [(60, 70), (72, 82)][..], true),
    (15, [(60, 60), (90, 90)][..], true),
    (1, [(60, 71)][..], false),
    (15, [(0, 0), (30, 30), (60, 60), (90, 90), (120, 120)][..], false),
  )
  readings = with_spikes(through([(0, 50), (150, 75)], pace), minutes, 200)
  claim Bounds { low: 50, high: 75 }.has_all_but_spikes(readings) == are_brief
}
