import random
import ./jars { cycle_of, minute, through, typical, with_random_jitter }
import ./reading { Celsius, Height }

// Smoothing flattens the tip at minute 360, so the curve is within 1 mm of its top from minute 350.
test "a full cycle gives a time to peak" {
  expect cycle_of(through(typical, temperature: 14)).peak_time()
    == PeakTime { time: 350m, warmth: 350m / 4, temperature: 14 }
}

test "a flat top's peak is where it begins, whatever jitter does within 1 mm" (seed: u64) {
  var rng = random.new(seed)
  (pace, top, from) = (1 + rng.below(15), 100 + rng.below(50), 240 + rng.below(120))
  until = from + 60 + rng.below(600)
  corners = [(0, 50), (120, 50), (from, top), (until, top), (until + 600, 50)]
  readings = with_random_jitter(through(corners, pace), 0.5, edit rng)
  peak = cycle_of(readings).peak_time() else panic("no observed peak")

  // The last 2 mm of the rise take up to 10 minutes, and the curve's next point is within 15.
  expect -10m <= peak.time - 1m * from <= 15m and peak.warmth == peak.time
}

test "a cycle that's fed again before its fall is sustained is cut short" {
  cycle = cycle_of(through(typical), fed_again: each(1, 200, 360, 470, 510))
  expect cycle.outcome() == :cut_short and cycle.peak_time() is none
  expect cycle_of(through(typical), fed_again: 511).outcome() == :observed
  expect cycle_of(through(typical)[..80]).outcome() == :open
}

test "rise is measured from this cycle's start, even if the feeding was posted early" {
  emptied_at = each(0, 10, 30)
  readings = through([(-120, 20), (-1, 140), (emptied_at, 140)])
    + through([(emptied_at, 40), (60, 40), (300, 100), (400, 100)])
  cycle = cycle_of(readings)
  expect cycle.reading_count == 80 and cycle.curve[0].height == 40
  expect cycle.rise_percent(cycle.curve.size - 1) == 150
}

test "rise isn't measured from what was left in the jar before it was refilled" {
  corners = [(0, 100), (4, 100), (5, 17), (31, 17), (32, 50), (90, 50), (360, 100), (420, 100)]
  cycle = cycle_of(through(corners))
  expect cycle.curve[0].height == 50 and cycle.rise_percent(cycle.curve.size - 1) == 100
}

test "refilling the jar makes no peak" {
  corners = [(0, 17), (20, 17), (21, 50), (90, 50), (360, 44), (960, 44)]
  expect cycle_of(through(corners)).peak is none
}

test "however the jar was emptied and refilled, rise is from where that left it" (seed: u64) {
  var rng = random.new(seed)
  fed = 30 + rng.below(70)
  kept = rng.below(fed * 2 / 3)
  was = if rng.below(2) == 0 { kept } else { fed + rng.below(100) }
  refilled_at = 2 + rng.below(40)
  emptied_at = rng.below(refilled_at)
  top = fed * (1 + rng.below(2))
  feeding = [(0, was), (emptied_at, was), (emptied_at + 1, kept), (refilled_at, kept)]
  life = [(refilled_at + 1, fed), (120, fed), (420, top), (480, top), (1000, fed * 3 / 4)]
  cycle = cycle_of(through(feeding[..] + life, 1 + rng.below(15)))
  expect cycle.curve[0].height.units == fed * 10
  expect cycle.outcome() == if top > fed { :observed } else { :open }
}

test "a jar may be refilled in steps, and a brisk rise is no refilling" {
  in_steps = [(0, 17), (25, 17), (26, 43), (35, 43), (36, 50), (200, 50)]
  expect cycle_of(through(in_steps, each(1, 5))).curve[0].height == 50
  brisk = [(0, 50), (20, 50), (120, 100), (200, 100)]
  expect cycle_of(through(brisk, each(1, 5, 15))).curve[0].height == 50
}

test "a starter that rises from the first minute starts at its first reading" {
  pace = each(5, 15)
  doubled = cycle_of(through([(0, 50), (180, 100), (240, 100)], pace))
  expect doubled.curve[0].height == 50 and doubled.rise_percent(doubled.curve.size - 1) == 100
  expect cycle_of(through([(0, 50), (120, 61), (200, 61), (800, 40)], pace)).outcome() == :observed
}

test "a jar that starts empty has no rise" {
  expect cycle_of(through([(0, 0), (60, 0), (300, 50)])).rise_percent(40) is none
}

test "a peak that a stir, the cold or an outage may have moved isn't observed" {
  stirred = through([(0, 50), (300, 95), (301, 60), (450, 85), (900, 50)])
  expect cycle_of(stirred).outcome() == :stirred_at_peak
  expect cycle_of(through(typical), cold: Fridge([(minute(380), :fridge)])).outcome()
    == :chilled_at_peak

  outage = each(0, 100, 330)
  seen = through(typical).filter(point => not minute(outage) <= point.at < minute(outage + 70))
  expect cycle_of(seen).outcome() == :sensor_gap
}

test "a stir or a stay puts a peak in doubt once the starter has been within 1 mm of its top" {
  top = each(101, 102)
  rise = [(0, 50), (60, 50), (300, 100), (360, 100)]
  rest = [(600, 88), (700, top), (760, top), (1300, 50)]
  stirred = cycle_of(through(rise[..] + [(361, 88)] + rest))
  expect stirred.outcome() == if top == 101 { :stirred_at_peak } else { :observed }

  cold = Fridge([(minute(360), :fridge), (minute(600), :counter)])
  chilled = cycle_of(through(rise[..] + rest), cold: cold)
  expect chilled.outcome() == if top == 101 { :chilled_at_peak } else { :observed }
}

test "a silent week in the refrigerator only pauses a cycle" {
  week = 7 * 24 * 60
  paused = through(typical).map(point => {
    if point.at <= minute(120) { point } else { Point { ..point, at: point.at + 1m * week } }
  })

  cold = Fridge([(minute(120), :fridge), (minute(120 + week), :counter)])
  expect cycle_of(paused, cold: cold).peak_time() == cycle_of(through(typical)).peak_time()
}

test "a starter that's already falling after a silent stay in the refrigerator isn't observed" {
  readings = through([(0, 50), (60, 50), (121, 60)]) + through([(5000, 90), (5400, 55)])
  cycle = cycle_of(readings, cold: Fridge([(minute(120), :fridge), (minute(5000), :counter)]))
  expect cycle.outcome() == :chilled_at_peak and cycle.peak_time() is none
}

test "a starter has to be seen to rise after the refrigerator" {
  height = each(95, 96)
  readings = through([(0, 50), (60, 50), (121, 60)])
    + through([(5000, height), (5060, height), (5200, 100), (5260, 100), (5700, 55)])
  cycle = cycle_of(readings, cold: Fridge([(minute(120), :fridge), (minute(5000), :counter)]))
  expect cycle.outcome() == if height == 95 { :observed } else { :chilled_at_peak }
}

test "however a thermometer fails, a cycle goes by the temperatures that it got right" (seed: u64) {
  var rng = random.new(seed), readings = through([(-60, 50)][..] + typical, 1 + rng.below(15))
  var is_faulty = rng.below(2) == 0
  spell = [2, 10, 100, 10_000][rng.below(4)]
  for edit reading in readings {
    if rng.below(spell) == 0 { is_faulty = not is_faulty }
    off = rng.below(2) * rng.below(800)
    tenths = if is_faulty { [-201 - off, 601 + off] } else { [-200 + off, 600 - off] }
    reading.temperature = Celsius.units(tenths[rng.below(2)])
  }

  // The model searches the cycle's own readings afresh for each one.
  own = readings.filter(reading => minute(0) <= reading.at < minute(900))
  good = own.filter(reading => -20 <= reading.temperature <= 60)
  model = smooth(own.map(reading => {
    source = good.last_where(earlier => earlier.at <= reading.at) else good.first() else reading
    Point { ..reading, temperature: source.temperature }
  }))

  cycle = cycle_of(readings, fed_again: 900)
  expect cycle.curve == model and cycle.reading_count == own.size
  expect cycle.warmth == warmth.accumulate(minute(0), model, Fridge([]))
  expect good.is_empty() or cycle.curve.all(point => -20 <= point.temperature <= 60)
}

test "a peak is learned from just if a temperature can be believed, and it had warmth" (seed: u64) {
  var rng = random.new(seed), readings = through(typical, 1 + rng.below(15))
  choices: List<Temperature> = [-100, -20.1, -20, 0, 4, 4.1, 24, 60, 60.1, 200]
  (first, then) = (choices[rng.below(10)], choices[rng.below(10)])
  changed_at = minute([60 + rng.below(200), 420 + rng.below(500)][rng.below(2)])
  for edit reading in readings {
    reading.temperature = if reading.at < changed_at { first } else { then }
  }

  // The peak is at about minute 350. A faulty temperature counts as the other one.
  believed = [first, then].filter(temperature => -20 <= temperature <= 60)
  by_peak = believed.first_items(if changed_at < minute(350) { 2 } else { 1 })
  is_learned = by_peak.any(temperature => temperature > 4)
  cycle = cycle_of(readings)
  expect (cycle.peak_time() is not none) == is_learned
  expect cycle.outcome().name == if is_learned { "observed" } else { "temperature_fault" }
  expect cycle.peak == cycle_of(jars.with_temperature(readings, 0, 960, 24)).peak
}

test "any readings can be analyzed" (steps: [(u8, Height, Temperature)], chilled_at: u16) {
  var readings = List<Point>(), now = 0
  for (minutes, height, temperature) in steps {
    for _ in 0..4 {
      readings.push(Point { at: minute(now), height, temperature })
      now += 1 + Int(minutes) % 70
    }
  }

  cycle = cycle_of(readings, cold: Fridge([(minute(chilled_at), :fridge)]))
  expect cycle.curve.map(point => point.at).is_sorted()
  expect cycle.warmth.size == cycle.curve.size and cycle.warmth.is_sorted()
}

test "stirs are listed in order and within their cycle, however wild the readings" (seed: u64) {
  var rng = random.new(seed), readings = List<Point>(), at = minute(0)
  heights: List<Height> = [0, 3, 50, 55, 100, 10_000]
  for _ in 0..30 {
    (pace, height) =
      (1s * (1 + rng.below([5, 300, 900, 4000][rng.below(4)])), heights[rng.below(6)])
    for _ in 0..=rng.below(6) {
      readings.push(Point { at, height, temperature: 24 })
      at += pace
    }
  }

  times = cycle_of(readings).stir_times()
  expect times.is_sorted() and times.all(time => minute(0) < time < at)
}
