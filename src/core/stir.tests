// These go from posted readings to a cycle, as the baker sees it.
import random { Rng }
import ./curve { Point }
import ./cycle { Cycle }
import ./fridge { Fridge }
import ./jars { minute, through, typical }
import ./reading { Mm }
import ./shape
import ./span { Span }

fn cycle_of(readings: [Point]) -> Cycle {
  Cycle(Span { from: minute(0), until: none }, readings, Fridge([]))
}

fn stirs_of(cycle: Cycle) -> List<Moment> {
  shape.find_stirs(cycle.curve).map(index => cycle.curve[index].at)
}

fn has_observed_peak(cycle: Cycle, at: Moment, within: Duration) -> Bool {
  cycle.outcome() is :observed
    and cycle.peak is some(peak)
    and (cycle.curve[peak.top].at - at).abs() <= within
}

// A jar that has risen and been stirred, whose sensor posts at any pace up to 15 minutes. The stir
// runs from one reading to another, and half the time it loses just what the rule asks.
type StirredJar {
  pace: Duration,
  from: Moment,
  to: Moment,
  high: Mm,
  low: Mm,
  corners: List<Corner>,
}

type Corner { at: Moment, height: Mm }

fn StirredJar.new(edit rng: Rng) -> StirredJar {
  pace = 1s * if rng.below(2) == 0 { 20 + rng.below(881) } else { 60 * (1 + rng.below(15)) }
  from = minute(200) + 1s * rng.below(6000)
  to = from + pace * if rng.below(2) == 0 { 1 } else { 1 + rng.below(40m / pace) }

  start = 200 + rng.below(800)
  high = start * (130 + rng.below(80)) / 100
  least = max(30, (high * max(to - from, 10m).seconds()).ceil_div(200 * 60))
  low = high - least - rng.below(2) * rng.below(high / 4)
  level_at = from - 1m * (rng.below(2) * rng.below(60))
  corners = [
    (minute(0), start),
    (minute(60), start),
    (level_at, high),
    (from, high),
    (to, low),
  ].map(((at, tenths)) => Corner { at, height: Mm.units(tenths) })
  StirredJar { pace, from, to, high: Mm.units(high), low: Mm.units(low), corners }
}

// Goes on in a straight line to that height.
fn StirredJar.then(edit self, time: Duration, height: Mm) {
  @corners.push(Corner { at: @end() + time, height })
}

fn StirredJar.end(self) -> Moment { @corners[@corners.size - 1].at }

fn StirredJar.readings(self) -> List<Point> {
  var readings = List<Point>(), at = @from - @pace * ((@from - minute(0)) / @pace)
  for index in 1..@corners.size {
    (a, b) = (@corners[index - 1], @corners[index])
    while at < b.at {
      change = (b.height - a.height).units * (at - a.at).seconds() / (b.at - a.at).seconds()
      readings.push(Point { at, height: a.height + Mm.units(change), temperature: 24 })
      at += @pace
    }
  }

  readings
}

fn percent_of(height: Mm, percent: Int) -> Mm { Mm.units(height.units * percent / 100) }

test "any stir is listed once, and the peak is still the starter's own" (seed: u64) {
  var rng = random.new(seed), jar = StirredJar(edit rng)
  jar.then(1m * (rng.below(2) * rng.below(200)), jar.low)
  jar.then(5h, percent_of(jar.high, 140))
  top_at = jar.end()
  jar.then(6h, percent_of(jar.high, 80))

  readings = jar.readings()
  cycle = cycle_of(readings)
  expect has_observed_peak(cycle, top_at, within: 20m)
  expect stirs_of(cycle) is [at] and jar.from < at <= jar.to + 10m

  now = jar.from + 1m * rng.below(300)
  expect cycle_of(readings.filter(reading => reading.at <= now)).peak is none
}

test "no part of any stir counts toward a fall" (seed: u64) {
  var rng = random.new(seed), jar = StirredJar(edit rng)
  jar.then(2h, percent_of(jar.low, 96))
  jar.then(4h, percent_of(jar.low, 96))
  cycle = cycle_of(jar.readings())
  expect cycle.peak is none and stirs_of(cycle).size == 1
}

test "a peak that any stir may have moved isn't observed" (seed: u64) {
  var rng = random.new(seed), jar = StirredJar(edit rng)
  jar.then(3h, percent_of(jar.low, 70))
  jar.then(2h, percent_of(jar.low, 70))
  cycle = cycle_of(jar.readings())
  expect cycle.outcome() == :stirred_at_peak and stirs_of(cycle).size == 1
}

// Moves each reading by up to a millimeter, at random or by turns.
fn add_jitter(edit readings: [Point], edit rng: Rng) {
  by_turns = rng.below(2) == 0
  for index, edit reading in readings {
    reading.height += Mm.units(if by_turns { index % 2 * 20 - 10 } else { rng.below(21) - 10 })
  }
}

// Moves the first reading from that time on, and any in up to ten minutes after it.
fn add_spike(edit readings: [Point], from: Moment, edit rng: Rng) {
  start = readings.first_where(reading => reading.at >= from)?.at else panic("no readings then")
  (length, percent) = (1m * rng.below(11), [0, 50, 80, 120, 200, 900][rng.below(6)])
  for edit reading in readings {
    if start <= reading.at <= start + length {
      reading.height = percent_of(reading.height, percent)
    }
  }
}

test "amid jitter and a spike, a stir is listed once and makes no peak" (seed: u64) {
  var rng = random.new(seed)
  (pace, low) = (1 + rng.below(15), 75 + rng.below(16))
  at = (330 + rng.below(60)) / pace * pace
  var readings =
    through([(0, 50), (60, 50), (260, 100), (at, 100), (at + 1, low), (700, low)], pace)
  if rng.below(3) > 0 { add_jitter(edit readings, edit rng) }
  if rng.below(3) > 0 {
    add_spike(edit readings, minute(at - 45 + rng.below(90)), edit rng)
  }

  cycle = cycle_of(readings)
  expect cycle.peak is none and stirs_of(cycle).size == 1
}

const brisk = [(0, 50), (60, 50), (300, 120), (480, 75), (700, 70)]

test "a starter that's left alone has its peak and no stir, despite jitter and a spike" (
  seed: u64,
) {
  var rng = random.new(seed)
  corners = if rng.below(2) == 0 { typical[..] } else { brisk[..] }
  var readings = through(corners, 1 + rng.below(15))
  if rng.below(3) > 0 { add_jitter(edit readings, edit rng) }
  add_spike(edit readings, minute(rng.below(680)), edit rng)
  cycle = cycle_of(readings)
  expect has_observed_peak(cycle, minute(corners[2].0), within: 45m)
  expect stirs_of(cycle).is_empty()
  expect stirs_of(cycle_of(readings[..rng.below(readings.size)])).is_empty()
}
