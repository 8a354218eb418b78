// These go from posted readings to a cycle, as the baker sees it.
import random { Rng }
import ./cycle { Cycle }
import ./jars {
  add_jitter, add_spike, cycle_of, has_observed_peak, minute, percent_of, through, typical,
  with_jitter, with_spikes,
}
import ./reading { Height }

// A jar that has risen and been stirred, whose sensor posts at any pace up to 15 minutes. The stir
// is between the readings at `from` and `to`, which half the time lose just what the rule asks.
type StirredJar {
  pace: Duration,
  from: Moment,
  to: Moment,
  high: Mm,
  low: Mm,
  corners: List<Corner>,
}

type Corner { at: Moment, height: Mm }

fn StirredJar.new(edit rng: Rng) -> StirredJar {
  pace = 1s * if rng.below(2) == 0 { 20 + rng.below(881) } else { 60 * (1 + rng.below(15)) }
  from = minute(200) + 1s * rng.below(6000)
  to = from + pace * if rng.below(2) == 0 { 1 } else { 1 + rng.below(40m / pace) }

  start = 200 + rng.below(800)
  high = start * (130 + rng.below(80)) / 100
  least = max(30, (high * max(to - from, 10m).seconds()).ceil_div(200 * 60))
  low = high - least - rng.below(2) * rng.below(high / 4)
  level_at = from - 1m * (rng.below(2) * rng.below(60))
  corners = [
    (minute(0), start),
    (minute(60), start),
    (level_at, high),
    (from, high),
    (to, low),
  ].map(((at, tenths)) => Corner { at, height: Mm.units(tenths) })
  StirredJar { pace, from, to, high: Mm.units(high), low: Mm.units(low), corners }
}

// Goes on in a straight line to that height.
fn StirredJar.then(edit self, time: Duration, height: Mm) {
  @corners.push(Corner { at: @end() + time, height })
}

fn StirredJar.end(self) -> Moment { @corners[@corners.size - 1].at }

fn StirredJar.readings(self) -> List<Point> {
  var readings = List<Point>(), at = @from - @pace * ((@from - minute(0)) / @pace)
  for index in 1..@corners.size {
    (a, b) = (@corners[index - 1], @corners[index])
    while at < b.at {
      change = (b.height - a.height).units * (at - a.at).seconds() / (b.at - a.at).seconds()
      readings.push(Point { at, height: a.height + Mm.units(change), temperature: 24 })
      at += @pace
    }
  }

  readings
}

test "any stir is listed once, and the peak is still the starter's own" (seed: u64) {
  var rng = random.new(seed), jar = StirredJar(edit rng)
  jar.then(1m * (rng.below(2) * rng.below(200)), jar.low)
  jar.then(5h, percent_of(jar.high, 140))
  top_at = jar.end()
  jar.then(6h, percent_of(jar.high, 80))

  readings = jar.readings()
  cycle = cycle_of(readings)
  expect has_observed_peak(cycle, top_at, within: 20m, last_mm: 23m)
  expect cycle.stir_times() is [at] and jar.from < at <= jar.to + 10m

  now = jar.from + 1m * rng.below(300)
  expect cycle_of(readings.filter(reading => reading.at <= now)).peak is none
}

test "no part of any stir counts toward a fall" (seed: u64) {
  var rng = random.new(seed), jar = StirredJar(edit rng)
  jar.then(2h, percent_of(jar.low, 96))
  jar.then(4h, percent_of(jar.low, 96))
  cycle = cycle_of(jar.readings())
  expect cycle.peak is none and cycle.stir_times().size == 1
}

test "a peak that any stir may have moved isn't observed" (seed: u64) {
  var rng = random.new(seed), jar = StirredJar(edit rng)
  jar.then(3h, percent_of(jar.low, 70))
  jar.then(2h, percent_of(jar.low, 70))
  cycle = cycle_of(jar.readings())
  expect cycle.outcome() == :stirred_at_peak and cycle.stir_times().size == 1
}

test "a stir that a reading catches partway doesn't count toward a fall" {
  expect cycle_of(through([(0, 50), (300, 100), (315, 80), (330, 76), (700, 76)], 15)).peak is none
}

test "the last of a stir's loss doesn't count toward a fall, even after a pause" {
  corners = [(0, 50), (300, 100), (330, 100), (331, 80), (339, 80), (340, 77), (400, 75), (700, 75)]
  expect cycle_of(through(corners, each(1, 5))).peak is none
}

test "amid jitter and a spike, a stir is listed once and makes no peak" (seed: u64) {
  var rng = random.new(seed)
  (pace, low) = (1 + rng.below(15), 75 + rng.below(16))
  at = (330 + rng.below(60)) / pace * pace
  var readings =
    through([(0, 50), (60, 50), (260, 100), (at, 100), (at + 1, low), (700, low)], pace)
  if rng.below(3) > 0 { add_jitter(edit readings, edit rng) }
  if rng.below(3) > 0 {
    add_spike(edit readings, minute(at - 45 + rng.below(90)), edit rng)
  }

  cycle = cycle_of(readings)
  expect cycle.peak is none and cycle.stir_times().size == 1
}

const brisk = [(0, 50), (60, 50), (300, 120), (480, 75), (700, 70)]

// About once in 100,000 seeds, the jitter on the brisk fall lines up into a smooth loss that meets
// the rule for a stir, which no program could tell from one.
test "a starter that's left alone has its peak and no stir, despite jitter and a spike" (
  seed: u64,
) {
  var rng = random.new(seed)
  corners = if rng.below(2) == 0 { typical[..] } else { brisk[..] }
  var readings = through(corners, 1 + rng.below(15))
  if rng.below(3) > 0 { add_jitter(edit readings, edit rng) }
  add_spike(edit readings, minute(rng.below(680)), edit rng)
  cycle = cycle_of(readings)
  expect has_observed_peak(cycle, minute(corners[2].0), within: 45m)
  expect cycle.stir_times().is_empty()
  expect cycle_of(readings[..rng.below(readings.size)]).stir_times().is_empty()
}

// A jar whose readings are high and low by turns, with a spike from that minute for ten more.
fn jittery(corners: [(Int, Int)], pace: Int, jitter: Mm, spike_at: Int, spike: Height) -> Cycle {
  readings = with_jitter(through(corners, pace), [-jitter, jitter])
  cycle_of(with_spikes(readings, [(spike_at, spike_at + 10)], spike))
}

test "a spike as the lag ends is no stir" {
  expect jittery(typical, each(5, 9, 15), 1, each(30, 35, 45), 100).stirs.is_empty()
}

test "jitter late in a brisk fall is no stir, even after a spike" {
  expect jittery(brisk, 9, 1, 414, 181).stirs.is_empty()
}

test "a spike shortly before a stir isn't a second one" {
  corners = [(0, 50), (260, 100), (352, 100), (353, 83), (700, 83)]
  expect jittery(corners, each(2, 8), 1, each(310, 320, 330), 0).stirs.size == 1
}

test "jitter as large as a stir isn't one" {
  cycle = jittery(typical, each(1, 2, 5), 3, 400, 200)
  expect cycle.outcome() == :observed and cycle.stirs.is_empty()
}

test "two stirs half an hour apart are both listed" {
  corners = [(0, 50), (240, 100), (300, 100), (301, 92), (330, 92), (331, 84), (700, 84)]
  cycle = cycle_of(through(corners, each(1, 5, 15)))
  expect cycle.peak is none and cycle.stir_times().size == 2
}

test "a loss just short of the rule is no stir" {
  (high, low, minutes) = each((100, 96, 1), (40, 38, 1), (100, 90, 25))
  corners = [(0, 20), (240, high), (300, high), (300 + minutes, low), (700, low)]
  expect cycle_of(through(corners, 1)).stirs.is_empty()
}

test "emptying the jar just after a feeding is no stir" {
  at = each(15..=55)
  corners = [(0, 140), (at, 140), (at + 1, 40), (70, 40), (300, 100)]
  expect cycle_of(through(corners, each(1, 2, 3, 5))).stir_times().is_empty()
}

test "emptying the jar doesn't put the peak in doubt" {
  at = each(15, 30, 45)
  corners = [(0, 140), (at, 140), (at + 1, 50), (70, 50), (360, 100), (960, 50)]
  expect has_observed_peak(cycle_of(through(corners, each(1, 5, 15))), minute(360), within: 20m)
}

test "a gentle stir just after a feeding is listed" {
  at = each(15, 30, 45)
  corners = [(0, 50), (at, 50), (at + 1, 45), (90, 45), (300, 100)]
  expect cycle_of(through(corners, each(1, 5, 15))).stir_times() is [listed]
    and minute(at) < listed <= minute(at + 15)
}

test "a stir early in the rise is listed once, and makes no peak" (seed: u64) {
  var rng = random.new(seed)
  pace = 1 + rng.below(15)
  lag = rng.below(2) * rng.below(90)

  // A rise that shows in one reading, or for just ten minutes, is a spike.
  at = (lag + max(11, 2 * pace) + rng.below(90)).round_up(pace)
  high = 50 + (at - lag) * rng.below(35) / 100
  low = high - max(3, (high * max(pace, 10)).ceil_div(200)) - rng.below(6)
  rest_until = at + pace + rng.below(2) * 100
  corners = [
    (0, 50),
    (lag, 50),
    (at, high),
    (at + 1, low),
    (rest_until, low),
    (540, 130),
    (1000, 60),
  ]
  readings = through(corners, pace)
  cycle = cycle_of(readings)
  expect has_observed_peak(cycle, minute(540), within: 20m)
  expect cycle.stir_times() is [listed] and minute(at) < listed <= minute(at + pace + 10)
}

test "a stir soon after a gap makes no peak, even with jitter" (seed: u64) {
  var rng = random.new(seed)
  (pace, low) = (1 + rng.below(15), 75 + rng.below(11))
  at = (630 + rng.below(60)).round_up(pace)
  var readings = through([(0, 50), (120, 60)], pace)
    + through([(600, 100), (at, 100), (at + 1, low), (1000, low)], pace)
  if rng.below(3) > 0 { add_jitter(edit readings, edit rng) }
  cycle = cycle_of(readings)
  expect cycle.peak is none and cycle.stir_times().size == 1
}

// README.md's limit applies: with the spike right beside it, the stir may not be listed.
test "a stir that cuts off a steep rise makes no peak, despite a spike on the way up" {
  (low, hit, height) = (each(92, 94, 96), each(195, 210, 225, 270), each(Height(0), Height(200)))
  readings = through([(0, 50), (60, 50), (240, 104), (241, low), (700, low)], 15)
  expect cycle_of(with_spikes(readings, [(hit, hit)], height)).peak is none
}

test "a large loss in the first hour makes no peak, though it isn't listed" {
  corners = each(
    [(0, 40), (19, 40), (20, 100), (45, 100), (46, 70), (300, 70)],
    [(0, 60), (15, 60), (40, 86), (45, 86), (46, 62), (300, 62)],
  )
  cycle = cycle_of(through(corners, each(1, 5, 15)))
  expect cycle.peak is none and cycle.stir_times().is_empty()
}

test "a stir is found though the sensor saw the hand that stirred" {
  corners = [(0, 50), (60, 50), (360, 100), (361, 90), (390, 90), (860, 50)]
  cycle = cycle_of(with_spikes(through(corners, each(1, 5)), [(360, 360)], 200))
  expect cycle.outcome() == :stirred_at_peak and cycle.stir_times().size == 1
}

test "a stir is listed though the starter soon makes up some of it" {
  corners = [(0, 50), (60, 50), (360, 100), (361, 88), (385, 98), (480, 98), (600, 120), (900, 90)]
  expect cycle_of(through(corners, each(1, 5))).stir_times().size == 1
}

test "a stir on a rise is listed if the good readings on its two sides meet the rule" (seed: u64) {
  var rng = random.new(seed)
  pace = 1 + rng.below(15)
  at = (240 + rng.below(200)).round_up(pace)

  // A hand may hide the jar from the stir on. Or else the starter may rise again at once.
  has_spike = rng.below(2) == 0
  seen_at = at + pace + if has_spike { pace + rng.below(11) / pace * pace } else { 0 }
  (regrowth, regrowth_time) = if has_spike { (0, 1) } else { (rng.below(10), 30 + rng.below(30)) }
  low = 100 - max(seen_at - at, 10).ceil_div(2) - regrowth - rng.below(10)
  corners = [
    (0, 50),
    (60, 50),
    (at, 100),
    (at + 1, low),
    (seen_at + regrowth_time, low + regrowth),
    (700, low + regrowth),
  ]
  hand: Height = if rng.below(2) == 0 { 0 } else { 200 }
  cycle = cycle_of(with_spikes(through(corners, pace), [(at + 1, seen_at - 1)], hand))
  expect cycle.peak is none and cycle.stir_times().size == 1
}

// The corners of a rise at up to 1.9% a minute, which may have only just begun, and ends at a
// reading.
fn brisk_rise(pace: Int, edit rng: Rng) -> List<(Int, Int)> {
  (start, rate) = (50 + rng.below(40), 20 + rng.below(170))
  (at, minutes) = ((200 + rng.below(30)).round_up(pace), max(15, 2 * pace) + rng.below(70))
  [(0, start), (at - minutes, start), (at, start + start * rate * minutes / 10_000)]
}

test "however brisk the rise, a stir that cuts it off is listed once and makes no peak" (
  seed: u64,
) {
  var rng = random.new(seed)
  (pace, is_jittery) = (1 + rng.below(15), rng.below(2) == 0)
  rise = brisk_rise(pace, edit rng)
  (at, high) = rise[2]

  // README.md lets jitter hide a stir of a few times the least.
  least = max(3, (high * max(pace, 10)).ceil_div(200))
  low = high - least * (if is_jittery { 4 } else { 1 }) - rng.below(2) * rng.below(least * 2)

  // Then it sinks, or else rises again, at once or after a rest.
  is_sinking = rng.below(3) == 0
  rest_until = at + pace + rng.below(2) * 130
  top_at = rest_until + max(high * 2, (high * 3 / 2 - low) * (4 * pace + 20) / (high - low))
  after: List<(Int, Int)> = if is_sinking {
    [(at + 300, low * 7 / 10), (at + 400, low * 7 / 10)]
  } else {
    [(rest_until, low), (top_at, high * 3 / 2), (top_at + 600, high)]
  }

  var readings = through(rise + [(at + 1, low)] + after, pace)
  if is_jittery { add_jitter(edit readings, edit rng) }
  cycle = cycle_of(readings)
  expect cycle.stir_times() is [listed] and (listed - minute(at)).abs() <= 1m * max(20, 2 * pace)
  expect (cycle.outcome() is :observed) == not is_sinking
  if cycle.peak_time() is some(peak) { expect (peak.time - 1m * top_at).abs() <= 45m }
}

test "however brisk the rise, a starter that's left alone has its peak and no stir" (seed: u64) {
  var rng = random.new(seed)
  pace = 1 + rng.below(15)
  rise = brisk_rise(pace, edit rng)
  ((_, start), (at, high)) = (rise[0], rise[2])
  var readings = through(rise + [(at + 60, high + start / 2), (at + 660, start)], pace)
  if rng.below(2) == 0 { add_jitter(edit readings, edit rng) }

  hit = at - 60 + rng.below(100)
  height: Height = if rng.below(2) == 0 { 0 } else { 500 }
  cycle = cycle_of(with_spikes(readings, [(hit, hit + rng.below(11))], height))
  expect has_observed_peak(cycle, minute(at + 60), within: 45m) and cycle.stirs.is_empty()
}

test "a large stir on a brisk rise is listed, despite a spike near it" {
  (pace, hit, height) = (each(1, 5), each(160, 170, 180, 185, 195), each(Height(0), Height(300)))
  corners = [
    (0, 40),
    (120, 40),
    (180, 76),
    (181, 56),
    (310, 56),
    (385, 106),
    (445, 106),
    (1045, 40),
  ]
  cycle = cycle_of(with_spikes(through(corners, pace), [(hit, hit + 4)], height))
  expect has_observed_peak(cycle, minute(385), within: 20m) and cycle.stir_times().size == 1
}
