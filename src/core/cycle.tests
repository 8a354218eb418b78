import random { Rng }
import ./fridge { Place }
import ./jars { add_jitter, add_spike, cycle_of, minute, through, typical, with_spikes }
import ./reading { Celsius, Height, Mm }

// Smoothing flattens the tip at minute 360, so the curve is within 1 mm of its top from minute 350.
test "a full cycle gives a time to peak" {
  expect cycle_of(through(typical, temperature: 14)).peak_time()
    == PeakTime { time: 350m, warmth: 350m / 4, temperature: 14 }
}

test "a flat top's peak is where it begins, whatever jitter does within 1 mm" (seed: u64) {
  var rng = random.new(seed)
  (pace, top, from) = (1 + rng.below(15), 100 + rng.below(50), 240 + rng.below(120))
  until = from + 60 + rng.below(600)
  var readings = through([(0, 50), (120, 50), (from, top), (until, top), (until + 600, 50)], pace)
  for edit point in readings { point.height += Mm.units(rng.below(11) - 5) }
  peak = cycle_of(readings).peak_time() else panic("no observed peak")

  // The last 2 mm of the rise take up to 10 minutes, and the curve's next point is within 15.
  expect -10m <= peak.time - 1m * from <= 15m and peak.warmth == peak.time
}

test "a cycle that's fed again before its fall is sustained is cut short" {
  cycle = cycle_of(through(typical), fed_again: each(1, 200, 360, 470, 510))
  expect cycle.outcome() == :cut_short and cycle.peak_time() is none
  expect cycle_of(through(typical), fed_again: 511).outcome() == :observed
  expect cycle_of(through(typical)[..80]).outcome() == :open
}

test "rise is measured from this cycle's start, even if the feeding was posted early" {
  emptied_at = each(0, 10, 30)
  readings = through([(-120, 20), (-1, 140), (emptied_at, 140)])
    + through([(emptied_at, 40), (60, 40), (300, 100), (400, 100)])
  cycle = cycle_of(readings)
  expect cycle.reading_count == 80 and cycle.curve[0].height == 40
  expect cycle.rise_percent(cycle.curve.size - 1) == 150
}

test "rise isn't measured from what was left in the jar before it was refilled" {
  corners = [(0, 100), (4, 100), (5, 17), (31, 17), (32, 50), (90, 50), (360, 100), (420, 100)]
  cycle = cycle_of(through(corners))
  expect cycle.curve[0].height == 50 and cycle.rise_percent(cycle.curve.size - 1) == 100
}

test "refilling the jar makes no peak" {
  corners = [(0, 17), (20, 17), (21, 50), (90, 50), (360, 44), (960, 44)]
  expect cycle_of(through(corners)).peak is none
}

test "however the jar was emptied and refilled, rise is from where that left it" (seed: u64) {
  var rng = random.new(seed)
  fed = 30 + rng.below(70)
  kept = rng.below(fed * 2 / 3)
  was = if rng.below(2) == 0 { kept } else { fed + rng.below(100) }
  refilled_at = 2 + rng.below(40)
  emptied_at = rng.below(refilled_at)
  top = fed * (1 + rng.below(2))
  feeding = [(0, was), (emptied_at, was), (emptied_at + 1, kept), (refilled_at, kept)]
  life = [(refilled_at + 1, fed), (120, fed), (420, top), (480, top), (1000, fed * 3 / 4)]
  cycle = cycle_of(through(feeding[..] + life, 1 + rng.below(15)))
  expect cycle.curve[0].height.units == fed * 10
  expect cycle.outcome() == if top > fed { :observed } else { :open }
}

test "a jar may be refilled in steps, and a brisk rise is no refilling" {
  in_steps = [(0, 17), (25, 17), (26, 43), (35, 43), (36, 50), (200, 50)]
  expect cycle_of(through(in_steps, each(1, 5))).curve[0].height == 50
  brisk = [(0, 50), (20, 50), (120, 100), (200, 100)]
  expect cycle_of(through(brisk, each(1, 5, 15))).curve[0].height == 50
}

test "a starter that rises from the first minute starts at its first reading" {
  pace = each(5, 15)
  doubled = cycle_of(through([(0, 50), (180, 100), (240, 100)], pace))
  expect doubled.curve[0].height == 50 and doubled.rise_percent(doubled.curve.size - 1) == 100
  expect cycle_of(through([(0, 50), (120, 61), (200, 61), (800, 40)], pace)).outcome() == :observed
}

test "a jar that starts empty has no rise" {
  expect cycle_of(through([(0, 0), (60, 0), (300, 50)])).rise_percent(40) is none
}

test "a peak that a stir, the cold or an outage may have moved isn't observed" {
  stirred = through([(0, 50), (300, 95), (301, 60), (450, 85), (900, 50)])
  expect cycle_of(stirred).outcome() == :stirred_at_peak
  expect cycle_of(through(typical), cold: Fridge([(minute(380), :fridge)])).outcome()
    == :chilled_at_peak

  outage = each(0, 100, 330)
  seen = through(typical).filter(point => not minute(outage) <= point.at < minute(outage + 70))
  expect cycle_of(seen).outcome() == :sensor_gap
}

test "a stir or a stay puts a peak in doubt once the starter has been within 1 mm of its top" {
  top = each(101, 102)
  rise = [(0, 50), (60, 50), (300, 100), (360, 100)]
  rest = [(600, 88), (700, top), (760, top), (1300, 50)]
  stirred = cycle_of(through(rise[..] + [(361, 88)] + rest))
  expect stirred.outcome() == if top == 101 { :stirred_at_peak } else { :observed }

  cold = Fridge([(minute(360), :fridge), (minute(600), :counter)])
  chilled = cycle_of(through(rise[..] + rest), cold: cold)
  expect chilled.outcome() == if top == 101 { :chilled_at_peak } else { :observed }
}

test "a silent week in the refrigerator only pauses a cycle" {
  week = 7 * 24 * 60
  paused = through(typical).map(point => {
    if point.at <= minute(120) { point } else { Point { ..point, at: point.at + 1m * week } }
  })

  cold = Fridge([(minute(120), :fridge), (minute(120 + week), :counter)])
  expect cycle_of(paused, cold: cold).peak_time() == cycle_of(through(typical)).peak_time()
}

test "a starter that's already falling after a silent stay in the refrigerator isn't observed" {
  readings = through([(0, 50), (60, 50), (121, 60)]) + through([(5000, 90), (5400, 55)])
  cycle = cycle_of(readings, cold: Fridge([(minute(120), :fridge), (minute(5000), :counter)]))
  expect cycle.outcome() == :chilled_at_peak and cycle.peak_time() is none
}

test "a starter has to be seen to rise after the refrigerator" {
  height = each(95, 96)
  readings = through([(0, 50), (60, 50), (121, 60)])
    + through([(5000, height), (5060, height), (5200, 100), (5260, 100), (5700, 55)])
  cycle = cycle_of(readings, cold: Fridge([(minute(120), :fridge), (minute(5000), :counter)]))
  expect cycle.outcome() == if height == 95 { :observed } else { :chilled_at_peak }
}

// The jar goes in at the first of these minutes, comes out at the next, and so on.
fn rose_in(readings: [Point], moves: [Int]) -> Bool {
  places = [Place.fridge, :counter]
  cold = Fridge(List.filled_by(moves.size, i => (minute(moves[i]), places[i % 2])))
  cycle_of(readings, cold: cold).rose_in_fridge
}

test "a rise in the refrigerator is 3 mm and a tenth of the starting height" {
  (start, least) = each((20, 3), (50, 5))
  short = each(Mm(0), Mm(0.1))
  readings = through([(0, start), (60, start), (240, 70), (300, 70), (400, 70 + least)])
    + through([(400, 70 + least), (600, 70 + least)])
      .map(point => Point { ..point, height: point.height - short })
  expect rose_in(readings, [270, 500]) == (short == 0)
}

test "each stay's gain is between its moves, or else the ends of the curve" {
  // by 5 mm in 50 minutes
  rising = through([(0, 50), (60, 50), (560, 100), (620, 100)], each(1, 5))
  expect rose_in(rising, [100, 150]) and rose_in(rising, [104, 154])
  expect not rose_in(rising, [104, 146])
  expect not rose_in(rising, [105, 150]) and not rose_in(rising, [100, 145])
  expect rose_in(rising, [-500, 110]) and not rose_in(rising, [-500, 105])
  expect rose_in(rising, [510]) and rose_in(rising, [510, 900]) and not rose_in(rising, [515])
  expect not rose_in(rising, [100, 140, 141, 180]) and rose_in(rising, [100, 140, 200, 250])
  expect not rose_in(rising, []) and not rose_in(rising, [-500, 0]) and not rose_in(rising, [900])
}

test "with a steady sensor's reading at each move, a silent stay's gain is exact" {
  (pace, short) = (each(1, 2, 5, 10, 15), each(Mm(0), Mm(0.1)))
  after = through([(3060, 79), (3150, 110), (3210, 110)], pace)
  readings = through([(0, 50), (120, 50), (180, 74), (181, 74)], pace)
    + after.map(point => Point { ..point, height: point.height - short })
  expect rose_in(readings, [180, 3060]) == (short == 0)
}

test "a rise that was seen in the refrigerator stands once the jar is out, even if it's stirred" {
  readings = through([(0, 50), (60, 50), (3000, 90), (3001, 55), (3100, 55)], each(1, 5, 15))
  now = minute(each(2990, 3000, 3005, 3010, 3020, 3100))
  expect rose_in(readings.filter(point => point.at <= now), [60, 3000])
}

test "a sinking starter whose sensor is lost just inside the refrigerator hasn't risen there" {
  readings = through([(0, 30), (60, 30), (300, 120), (360, 98), (361, 98)])
  expect not rose_in(readings, [each(340..360)])
}

test "a rise on the counter that a sensor is slow to report isn't one in the refrigerator" {
  readings = through([(0, 50), (120, 50), (180, 74), (3060, 74), (3180, 122)], each(1, 5))
  (lost_at, found_at) = (minute(each(150, 180)), minute(each(3060, 3110)))
  expect not rose_in(readings.filter(point => not lost_at < point.at < found_at), [180, 3060])
}

// A jar that's refrigerated partway up its rise, at any minute, and rises on once it's out. Inside,
// its sensor may be heard all the time, not at all, or only near the two moves.
data PausedJar { readings: List<Point>, pace: Int, from: Int, until: Int }

// `gain` is given the least whole millimeters that count as a rise.
fn PausedJar.new(edit rng: Rng, gain: fn(Int) -> Int) -> PausedJar {
  (pace, start, rising_for) = (1 + rng.below(15), 10 * (4 + rng.below(5)), 45 + rng.below(60))
  from = 120 + rising_for
  until = from + 240 + rng.below(1200)
  going_in = start + rising_for * rng.below(50) / 100
  coming_out = going_in + gain(start / 10)
  top = coming_out + 10 + rng.below(50)
  corners = [(0, start), (120, start), (from, going_in), (until, coming_out), (until + 120, top)]
  heard = [0, 0, rng.below(60), 1440][rng.below(4)]
  readings = through(corners[..] + [(until + 300, top)], pace)
    .filter(point => not minute(from + heard) < point.at < minute(until - heard))
  PausedJar { readings, pace, from, until }
}

fn PausedJar.rose(self) -> Bool { rose_in(@readings, [@from, @until]) }

test "only what a starter gains between the two moves is a rise in the refrigerator" (seed: u64) {
  var rng = random.new(seed)
  margin = if rng.below(2) == 0 { 1 } else { -1 }
  expect PausedJar(edit rng, least => least + margin).rose() == (margin > 0)
}

test "jitter and a spike at a move neither make a rise in the refrigerator nor hide one" (
  seed: u64,
) {
  var rng = random.new(seed)
  rose = rng.below(2) == 0
  var jar = PausedJar(edit rng, least => if rose { least + 20 } else { 0 })
  is_jittery = rng.below(2) == 0
  if is_jittery { add_jitter(edit jar.readings, edit rng) }

  // README.md's limit applies: a slow sensor leaves too few readings to see through a small spike,
  // or through jitter and a spike together.
  at = [jar.from, jar.until][rng.below(2)] - 25 + rng.below(40)
  if jar.pace <= 5 {
    add_spike(edit jar.readings, minute(at), edit rng)
  } else if not is_jittery {
    height: Height = if rng.below(2) == 0 { 0 } else { 400 }
    jar.readings = with_spikes(jar.readings, [(at, at + 10)], height)
  }

  expect jar.rose() == rose
}

test "a starter that pauses in the refrigerator is at no moment said to have risen there" (
  seed: u64,
) {
  var rng = random.new(seed)
  jar = PausedJar(edit rng, _ => 0)
  now = minute([jar.from, jar.until][rng.below(2)] + rng.below(60))
  moves = [jar.from, jar.until].filter(at => minute(at) <= now)
  expect not rose_in(jar.readings.filter(point => point.at <= now), moves)
}

test "a rise counts only in a stay that began before the peak's time" {
  // The peak is at minute 300, and its top at 420. A second rise follows.
  first = [(0, 50), (120, 50), (300, 100), (360, 100), (420, 101), (480, 101), (800, 70)]
  readings = through(first[..] + [(1200, 120), (1300, 120)])
  expect rose_in(readings, [299]) and not rose_in(readings, [300])
}

test "over an hour in the refrigerator before the start counts as a rise, once there's a start" {
  level = through([(100, 50), (200, 50)])
  expect rose_in(level, [-500, 61]) and not rose_in(level, [-500, 60])
  expect rose_in(level, [0, 30, 69]) and not rose_in(level, [0, 30, 70])
  expect not rose_in([], [0])
}

test "however a thermometer fails, a cycle goes by the temperatures that it got right" (seed: u64) {
  var rng = random.new(seed), readings = through([(-60, 50)][..] + typical, 1 + rng.below(15))
  var is_faulty = rng.below(2) == 0
  spell = [2, 10, 100, 10_000][rng.below(4)]
  for edit reading in readings {
    if rng.below(spell) == 0 { is_faulty = not is_faulty }
    off = rng.below(2) * rng.below(800)
    tenths = if is_faulty { [-201 - off, 601 + off] } else { [-200 + off, 600 - off] }
    reading.temperature = Celsius.units(tenths[rng.below(2)])
  }

  // The model searches the cycle's own readings afresh for each one.
  own = readings.filter(reading => minute(0) <= reading.at < minute(900))
  good = own.filter(reading => -20 <= reading.temperature <= 60)
  model = smooth(own.map(reading => {
    source = good.last_where(earlier => earlier.at <= reading.at) else good.first() else reading
    Point { ..reading, temperature: source.temperature }
  }))

  cycle = cycle_of(readings, fed_again: 900)
  expect cycle.curve == model and cycle.reading_count == own.size
  expect cycle.warmth == warmth.accumulate(minute(0), model, Fridge([]))
  expect good.is_empty() or cycle.curve.all(point => -20 <= point.temperature <= 60)
}

test "a peak is learned from just if a temperature can be believed, and it had warmth" (seed: u64) {
  var rng = random.new(seed), readings = through(typical, 1 + rng.below(15))
  choices: List<Temperature> = [-100, -20.1, -20, 0, 4, 4.1, 24, 60, 60.1, 200]
  (first, then) = (choices[rng.below(10)], choices[rng.below(10)])
  changed_at = minute([60 + rng.below(200), 420 + rng.below(500)][rng.below(2)])
  for edit reading in readings {
    reading.temperature = if reading.at < changed_at { first } else { then }
  }

  // The peak is at about minute 350. A faulty temperature counts as the other one.
  believed = [first, then].filter(temperature => -20 <= temperature <= 60)
  by_peak = believed.first_items(if changed_at < minute(350) { 2 } else { 1 })
  is_learned = by_peak.any(temperature => temperature > 4)
  cycle = cycle_of(readings)
  expect (cycle.peak_time() is not none) == is_learned
  expect cycle.outcome().name == if is_learned { "observed" } else { "temperature_fault" }
  expect cycle.peak == cycle_of(jars.with_temperature(readings, 0, 960, 24)).peak
}

test "any readings can be analyzed" (steps: [(u8, Height, Temperature)], chilled_at: u16) {
  var readings = List<Point>(), now = 0
  for (minutes, height, temperature) in steps {
    for _ in 0..4 {
      readings.push(Point { at: minute(now), height, temperature })
      now += 1 + Int(minutes) % 70
    }
  }

  cycle = cycle_of(readings, cold: Fridge([(minute(chilled_at), :fridge)]))
  expect cycle.curve.map(point => point.at).is_sorted()
  expect cycle.warmth.size == cycle.curve.size and cycle.warmth.is_sorted()
}

test "stirs are listed in order and within their cycle, however wild the readings" (seed: u64) {
  var rng = random.new(seed), readings = List<Point>(), at = minute(0)
  heights: List<Height> = [0, 3, 50, 55, 100, 10_000]
  for _ in 0..30 {
    (pace, height) =
      (1s * (1 + rng.below([5, 300, 900, 4000][rng.below(4)])), heights[rng.below(6)])
    for _ in 0..=rng.below(6) {
      readings.push(Point { at, height, temperature: 24 })
      at += pace
    }
  }

  times = cycle_of(readings).stir_times()
  expect times.is_sorted() and times.all(time => minute(0) < time < at)
}
