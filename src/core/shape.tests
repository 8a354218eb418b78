import random
import ./jars { minute, through, typical, with_random_jitter }
import ./stir { find_stirs }

// Returns the minutes at which the starter was highest, and at which that was confirmed.
fn peak_of(readings: [Point], cold: Fridge = Fridge([])) -> (Int, Int)? {
  points = curve.smooth(readings)
  peak = try find_peak(points, find_stirs(readings), cold)
  ((points[peak.top].at - minute(0)) / 1m, (points[peak.confirmed].at - minute(0)) / 1m)
}

test "a typical cycle has a lag, a peak and a collapse" {
  points = through(typical)
  peak = find_peak(points, find_stirs(points), Fridge([])) else panic("no peak")
  expect find_lag_end(points) == 90 / 5
  expect peak == Peak {
    reached: 355 / 5,
    top: 360 / 5,
    crest: 360 / 5,
    fall_start: 420 / 5,
    confirmed: 480 / 5,
  }

  expect find_collapse(points, find_stirs(points), Fridge([]), peak) == 660 / 5
  expect find_stirs(points).is_empty()
  expect find_peak(points[..peak.confirmed], [], Fridge([])) is none
}

test "a plateau, a short dip and a starter that barely rose have no peak" {
  expect peak_of(through([(0, 50), (300, 100), (900, 96)])) is none
  expect peak_of(through([(0, 50), (300, 100), (340, 88), (380, 100), (600, 110)])) is none
  expect peak_of(through([(0, 50), (60, 50), (300, 59), (900, 40)])) is none
  expect peak_of(through([(0, 0), (900, 0)])) is none
  expect peak_of([]) is none
}

test "a stir isn't a fall, even if the starter stays down" {
  (down_to, every_minutes) = (each(50, 65, 80), each(1, 5, 10, 15))
  readings = through([(0, 50), (300, 95), (301, down_to), (900, down_to)], every_minutes)
  expect peak_of(readings) is none
  expect find_stirs(readings).size == 1
}

test "the peak is found after a stir during the rise" {
  points = through([(0, 50), (200, 80), (201, 55), (420, 100), (1020, 50)])
  expect find_peak(points, find_stirs(points), Fridge([]))?.top == 420 / 5
}

test "a stir after the peak is no collapse, and a second rise is no new peak" {
  points = through([(0, 50), (360, 100), (540, 85), (541, 55), (900, 120), (1200, 90)])
  peak = find_peak(points, find_stirs(points), Fridge([])) else panic("no peak")
  expect peak.top == 360 / 5
  expect find_collapse(points, find_stirs(points), Fridge([]), peak) is none
}

test "a fall that the sensor didn't see confirms nothing" {
  rise = through([(0, 50), (300, 100)])
  expect peak_of(rise + through([(600, 70), (900, 70)])) is none
  expect peak_of(rise + through([(600, 70), (900, 50)])) is not none
}

test "shrinking in the refrigerator isn't a fall, but sinking there is" {
  cold = Fridge([(minute(180), :fridge), (minute(1500), :counter)])
  points = through([(0, 50), (180, 75), (400, 66), (1700, 66), (1900, 100), (2300, 60)])
  expect find_peak(points, find_stirs(points), cold)?.top == 1900 / 5
  expect find_peak(through([(0, 50), (300, 100), (1400, 55)]), [], cold)?.top == 300 / 5
}

test "noise and spikes move the peak by less than an hour" (seed: u64, pace: u8) {
  var rng = random.new(seed)
  var readings = with_random_jitter(through(typical, 1 + Int(pace) % 10), 1.5, edit rng)
  readings[rng.below(readings.size)].height = 400
  readings[rng.below(readings.size)].height = 0
  (top, confirmed) = peak_of(readings) else panic("no peak")
  expect 300 < top < 420 and confirmed > 420
}

test "a dip of under an hour isn't confirmed, even while its recovery is coming in" {
  readings = through(
    [(0, 50), (300, 100), (330, 100), (360, 94), (405, 94), (415, 100), (500, 110)],
    each(1, 5, 10, 15),
  )
  for count in 0..=readings.size { expect peak_of(readings[..count]) is none }
}
