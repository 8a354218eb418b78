import ./jars { minute, through, with_jitter, with_spikes }
import ./reading { Height }

test "a spike doesn't move a line" {
  (start, height) = (5 * each(0..10), each(Height(0), Height(200)))
  points = with_spikes(through([(0, 50), (60, 62)]), [(start, start + 10)], height)
  expect usual_rate(points) == 12
  expect Line.fit(points, 12).height_at(minute(90)) == 68
}

test "a stir doesn't change the usual rate" {
  at = each(0..90)
  expect usual_rate(through([(-1, 80), (at, 80), (at + 1, 70), (91, 70)], each(5, 15))) == 0
}

test "jitter is evened out" {
  points = with_jitter(through([(0, 50), (40, 50)]), [2, -2])
  expect Line.fit(points, 0).height == 50
}

expect usual_rate([]) is none and usual_rate(through([(0, 50), (200, 80)], 45)) is none
