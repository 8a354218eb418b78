import random { Rng }
import ./jars {
  add_jitter, cycle_of, has_observed_peak, minute, percent_of, through, typical, with_jitter,
  with_spikes,
}

test "two spikes make no peak and no stir, wherever they are and however close" {
  (pace, height) = (each(1, 5, 10, 15), each(Height(0), Height(200)))
  length = 10 / pace * pace
  for first in 0..600 by max(pace, 13) / pace * pace {
    for readings_between in [1, 2, 5] {
      second = first + length + pace * (readings_between + 1)
      minutes = [(first, first + length), (second, second + length)]
      cycle = cycle_of(with_spikes(through(typical, pace), minutes, height))
      expect has_observed_peak(cycle, minute(360), within: 1h) and cycle.stirs.is_empty()
      expect 50 <= cycle.curve[0].height <= 55
    }
  }
}

// Adds spikes of up to ten minutes from that time on, with as little as one reading between them.
fn add_burst(edit readings: [Point], from: Moment, spikes: Int, edit rng: Rng) {
  var next = readings.count(reading => reading.at < from)
  (percents, is_mixed) = ([0, 50, 150, 200, 900], rng.below(2) == 0)
  var percent = percents[rng.below(5)]
  for _ in 0..spikes {
    end = readings[next].at + 1m * min(rng.below(16), 10)
    while readings[next].at <= end {
      readings[next].height = percent_of(readings[next].height, percent)
      next += 1
    }

    calm_until = readings[next].at + 1m * rng.below(15)
    next = readings.count(reading => reading.at <= calm_until)
    if is_mixed { percent = percents[rng.below(5)] }
  }
}

test "a starter that's left alone has its peak, despite a burst of spikes" (seed: u64) {
  var rng = random.new(seed), readings = through(typical, 1 + rng.below(15))
  is_jittery = rng.below(2) == 0
  if is_jittery { add_jitter(edit readings, edit rng) }
  add_burst(edit readings, minute(rng.below(700)), 2 + rng.below(2), edit rng)
  cycle = cycle_of(readings)
  expect cycle.peak is some(peak)
    and [peak.reached, peak.top].all(index => (cycle.curve[index].at - minute(360)).abs() <= 90m)
  expect cycle.curve.all(point => 49 <= point.height <= 101)

  // A burst can hide an hour or more. With jitter too, what the starter lost in that time is taken
  // for a stir about once in 2,000 seeds, which is the safer mistake.
  expect is_jittery or (cycle.outcome() is :observed and cycle.stirs.is_empty())
}

test "a burst of spikes makes no peak on a plateau, even while it's coming in" (seed: u64) {
  var rng = random.new(seed)
  var readings = through([(0, 50), (60, 50), (260, 100), (800, 100)], 1 + rng.below(15))
  if rng.below(2) == 0 { add_jitter(edit readings, edit rng) }
  from = minute(rng.below(500))
  add_burst(edit readings, from, 2 + rng.below(3), edit rng)
  expect cycle_of(readings).peak is none

  now = from + 1m * rng.below(200)
  expect cycle_of(readings.filter(reading => reading.at <= now)).peak is none
}

test "beside two spikes, a stir is listed once and makes no peak" (seed: u64) {
  var rng = random.new(seed)
  (pace, low) = (1 + rng.below(15), 75 + rng.below(16))
  at = (330 + rng.below(60)) / pace * pace
  var readings =
    through([(0, 50), (60, 50), (260, 100), (at, 100), (at + 1, low), (700, low)], pace)
  add_burst(edit readings, minute(at - 60 + rng.below(105)), 2, edit rng)
  cycle = cycle_of(readings)
  expect cycle.peak is none and cycle.stir_times().size == 1
}

test "a sensor that gives the same wrong height every few minutes doesn't hide the peak" {
  (period, height) = (each(3, 8, 20), each(Height(0), Height(75), Height(200)))
  minutes = List.filled_by(960 / period, n => (n * period, n * period))
  cycle = cycle_of(with_spikes(through(typical, 1), minutes, height))
  expect has_observed_peak(cycle, minute(360), within: 20m) and cycle.stirs.is_empty()
}

test "a spike lasts up to ten minutes, and moves the height by 3 mm or more" {
  steady = through([(0, 50), (200, 50)], 1)
  (length, height) = (each(10, 11), each(Height(47), Height(47.1), Height(52.9), Height(53)))
  moved = with_spikes(steady, [(100, 100 + length)], height)
  is_flattened = length == 10 and (height == 47 or height == 53)
  expect flatten_spikes(moved) == if is_flattened { steady } else { moved }
}

test "jitter is left for the medians" {
  readings = with_jitter(through([(0, 50), (200, 50)], 1), [3, -3])
  expect flatten_spikes(readings) == readings
}
