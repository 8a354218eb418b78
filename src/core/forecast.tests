import random
import ./fridge { Fridge }
import ./jars { cycle_of, minute, peak_after, through, typical }
import ./reading { Celsius }

const peaks = List.filled(3, peak_after(5h))

fn rising_for(minutes: Int, temperature: Temperature = 24, cold: Fridge = Fridge([])) -> Cycle {
  cycle_of(through([(0, 50), (minutes + 1, 80)], 5, temperature), cold: cold)
}

fn window(earliest: Int, likely: Int, latest: Int, temperature: Temperature = 24) -> Window {
  Window {
    earliest: minute(earliest),
    likely: minute(likely),
    latest: minute(latest),
    temperature,
    cycles: 3,
  }
}

test "at a steady temperature, the window stays put until it's overdue" {
  now = each(10, 120, 280, 330)
  expect predict(rising_for(now), peaks, minute(now)) == :expected(window(270, 300, 330))
  expect predict(rising_for(400), peaks, minute(400)) == :overdue(window(270, 300, 330))
}

test "a cool jar takes longer, unless the baker plans to warm it" {
  cool = rising_for(120, 14)
  expect predict(cool, peaks, minute(120)) == :expected(window(1080, 1200, 1320, 14))
  expect predict(cool, peaks, minute(120), planned: 24) == :expected(window(360, 390, 420))
}

test "a plan doesn't change the warmth that the jar has had since its last reading" {
  expect predict(rising_for(120), peaks, minute(135), planned: 14)
    == :expected(window(675, 795, 915, 14))
}

test "a window that passed while the sensor was silent stays where it was" {
  readings = through([(0, 50), (121, 60)]) + through([(600, 90), (631, 90)])
  expect predict(cycle_of(readings), peaks, minute(630)) == :overdue(window(270, 300, 330))
}

test "a refrigerated jar has a window only if it's to be taken out" {
  chilled = rising_for(120, cold: Fridge([(minute(120), :fridge)]))
  expect predict(chilled, peaks, minute(5000)) == :unknown(:refrigerated)
  expect predict(chilled, peaks, minute(5000), planned: 24) == :expected(window(5150, 5180, 5210))
}

test "there's no window without readings, warmth and an observed peak" {
  expect predict(cycle_of([]), peaks, minute(1)) == :unknown(:no_recent_readings)
  expect predict(rising_for(120), peaks, minute(181)) == :unknown(:no_recent_readings)
  expect predict(rising_for(120, 4), peaks, minute(120)) == :unknown(:too_cold)
  expect predict(rising_for(120), [], minute(120)) == :unknown(:learning)
}

test "a confirmed peak replaces the window" {
  expect predict(cycle_of(through(typical)), [], minute(5000)) == :peaked(minute(350))
}

test "a window is in order, and is overdue just when it has passed" (seed: u64) {
  var rng = random.new(seed)
  earlier = List.filled_by(1 + rng.below(20), _ => {
    peak_after(1m * (60 + rng.below(900)), Celsius.units(rng.below(400)))
  })

  // A sensor's clock may be five minutes ahead.
  minutes = 10 + rng.below(600)
  now = minute(minutes - 5 + rng.below(60))
  planned: Temperature? = if rng.below(2) == 0 { none } else { Celsius.units(100 + rng.below(300)) }
  result = predict(rising_for(minutes, Celsius.units(100 + rng.below(300))), earlier, now, planned)
  expect result is :expected(given) | :overdue(given)
    and minute(0) <= given.earliest <= given.likely <= given.latest
    and (result is :overdue(_)) == (given.latest < now)
}

// The model lives through the cycle a minute at a time, whether or not the sensor saw it.
test "a window's times are when the jar has had the warmth, seen or not" (seed: u64) {
  var rng = random.new(seed)
  (pace, temperature) = (1 + rng.below(15), Celsius.units(140 + rng.below(160)))
  planned: Temperature? = if rng.below(2) == 0 { none } else { Celsius.units(140 + rng.below(160)) }

  // The sensor is silent for a while, some of which the jar may spend in the refrigerator.
  silent_from = 45 + rng.below(200)
  chilled_from = silent_from + rng.below(200)
  chilled_until = chilled_from + rng.below(2) * (61 + rng.below(500))
  silent_until = chilled_until + rng.below(200)
  last = silent_until + 45 + rng.below(100)
  now = last + rng.below(40)
  readings = through([(0, 50), (silent_from, 50)], pace, temperature)
    + through([(silent_until, 50), (last, 50)], pace, temperature)
  cold = Fridge([(minute(chilled_from), :fridge), (minute(chilled_until), :counter)])

  result = predict(cycle_of(readings, cold: cold), peaks, minute(now), planned)
  (:expected(given) | :overdue(given)) = result else panic("no window")
  var so_far = 0s, n = 0
  for (needed, at) in [(270m, given.earliest), (300m, given.likely), (330m, given.latest)] {
    while so_far < needed {
      if not chilled_from <= n < chilled_until {
        so_far += warmth.gained(1m, if n < now { temperature } else { planned else temperature })
      }

      n += 1
    }

    expect minute(n - 1) <= at <= minute(n)
  }
}
