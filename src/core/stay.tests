// Most of these go from posted readings to a cycle, as the baker sees it.
import random { Rng }
import ./jars { add_jitter, add_spike, cycle_of, minute, through, with_spikes }
import ./reading { Height }

// The jar goes in at the first of these minutes, comes out at the next, and so on.
fn rose_in(readings: [Point], moves: [Int]) -> Bool {
  places = [Place.fridge, :counter]
  cold = Fridge(List.filled_by(moves.size, i => (minute(moves[i]), places[i % 2])))
  cycle_of(readings, cold: cold).rose_in_fridge
}

test "a rise in the refrigerator is 3 mm and a tenth of the starting height" {
  (start, least) = each((20, 3), (50, 5))
  short = each(Mm(0), Mm(0.1))
  readings = through([(0, start), (60, start), (240, 70), (300, 70), (400, 70 + least)])
    + through([(400, 70 + least), (600, 70 + least)])
      .map(point => Point { ..point, height: point.height - short })
  expect rose_in(readings, [270, 500]) == (short == 0)
}

test "each stay's gain is between its moves, or else the ends of the curve" {
  // by 5 mm in 50 minutes
  rising = through([(0, 50), (60, 50), (560, 100), (620, 100)], each(1, 5))
  expect rose_in(rising, [100, 150]) and rose_in(rising, [104, 154])
  expect not rose_in(rising, [104, 146])
  expect not rose_in(rising, [105, 150]) and not rose_in(rising, [100, 145])
  expect rose_in(rising, [-500, 110]) and not rose_in(rising, [-500, 105])
  expect rose_in(rising, [510]) and rose_in(rising, [510, 900]) and not rose_in(rising, [515])
  expect not rose_in(rising, [100, 140, 141, 180]) and rose_in(rising, [100, 140, 200, 250])
  expect not rose_in(rising, []) and not rose_in(rising, [-500, 0]) and not rose_in(rising, [900])
}

test "with a steady sensor's reading at each move, a silent stay's gain is exact" {
  (pace, short) = (each(1, 2, 5, 10, 15), each(Mm(0), Mm(0.1)))
  after = through([(3060, 79), (3150, 110), (3210, 110)], pace)
  readings = through([(0, 50), (120, 50), (180, 74), (181, 74)], pace)
    + after.map(point => Point { ..point, height: point.height - short })
  expect rose_in(readings, [180, 3060]) == (short == 0)
}

test "a rise that was seen in the refrigerator stands once the jar is out, even if it's stirred" {
  readings = through([(0, 50), (60, 50), (3000, 90), (3001, 55), (3100, 55)], each(1, 5, 15))
  now = minute(each(2990, 3000, 3005, 3010, 3020, 3100))
  expect rose_in(readings.filter(point => point.at <= now), [60, 3000])
}

test "a sinking starter whose sensor is lost just inside the refrigerator hasn't risen there" {
  readings = through([(0, 30), (60, 30), (300, 120), (360, 98), (361, 98)])
  expect not rose_in(readings, [each(340..360)])
}

test "a rise on the counter that a sensor is slow to report isn't one in the refrigerator" {
  readings = through([(0, 50), (120, 50), (180, 74), (3060, 74), (3180, 122)], each(1, 5))
  (lost_at, found_at) = (minute(each(150, 180)), minute(each(3060, 3110)))
  expect not rose_in(readings.filter(point => not lost_at < point.at < found_at), [180, 3060])
}

// A jar that's refrigerated partway up its rise, at any minute, and rises on once it's out. Inside,
// its sensor may be heard all the time, not at all, or only near the two moves.
data PausedJar { readings: List<Point>, pace: Int, from: Int, until: Int }

// `gain` is given the least whole millimeters that count as a rise.
fn PausedJar.new(edit rng: Rng, gain: fn(Int) -> Int) -> PausedJar {
  (pace, start, rising_for) = (1 + rng.below(15), 10 * (4 + rng.below(5)), 45 + rng.below(60))
  from = 120 + rising_for
  until = from + 240 + rng.below(1200)
  going_in = start + rising_for * rng.below(50) / 100
  coming_out = going_in + gain(start / 10)
  top = coming_out + 10 + rng.below(50)
  corners = [(0, start), (120, start), (from, going_in), (until, coming_out), (until + 120, top)]
  heard = [0, 0, rng.below(60), 1440][rng.below(4)]
  readings = through(corners[..] + [(until + 300, top)], pace)
    .filter(point => not minute(from + heard) < point.at < minute(until - heard))
  PausedJar { readings, pace, from, until }
}

fn PausedJar.rose(self) -> Bool { rose_in(@readings, [@from, @until]) }

test "only what a starter gains between the two moves is a rise in the refrigerator" (seed: u64) {
  var rng = random.new(seed)
  margin = if rng.below(2) == 0 { 1 } else { -1 }
  expect PausedJar(edit rng, least => least + margin).rose() == (margin > 0)
}

test "jitter and a spike at a move neither make a rise in the refrigerator nor hide one" (
  seed: u64,
) {
  var rng = random.new(seed)
  rose = rng.below(2) == 0
  var jar = PausedJar(edit rng, least => if rose { least + 20 } else { 0 })
  is_jittery = rng.below(2) == 0
  if is_jittery { add_jitter(edit jar.readings, edit rng) }

  // README.md's limit applies: a slow sensor leaves too few readings to see through a small spike,
  // or through jitter and a spike together.
  at = [jar.from, jar.until][rng.below(2)] - 25 + rng.below(40)
  if jar.pace <= 5 {
    add_spike(edit jar.readings, minute(at), edit rng)
  } else if not is_jittery {
    height: Height = if rng.below(2) == 0 { 0 } else { 400 }
    jar.readings = with_spikes(jar.readings, [(at, at + 10)], height)
  }

  expect jar.rose() == rose
}

test "a starter that pauses in the refrigerator is at no moment said to have risen there" (
  seed: u64,
) {
  var rng = random.new(seed)
  jar = PausedJar(edit rng, _ => 0)
  now = minute([jar.from, jar.until][rng.below(2)] + rng.below(60))
  moves = [jar.from, jar.until].filter(at => minute(at) <= now)
  expect not rose_in(jar.readings.filter(point => point.at <= now), moves)
}

test "a rise counts only in a stay that began before the peak's time" {
  // The peak is at minute 300, and its top at 420. A second rise follows.
  first = [(0, 50), (120, 50), (300, 100), (360, 100), (420, 101), (480, 101), (800, 70)]
  readings = through(first[..] + [(1200, 120), (1300, 120)])
  expect rose_in(readings, [299]) and not rose_in(readings, [300])
}

test "over an hour in the refrigerator before the start counts as a rise, once there's a start" {
  level = through([(100, 50), (200, 50)])
  expect rose_in(level, [-500, 61]) and not rose_in(level, [-500, 60])
  expect rose_in(level, [0, 30, 69]) and not rose_in(level, [0, 30, 70])
  expect not rose_in([], [0])
}

test "a stay with no gain is told from one whose gain isn't known" {
  level = through([(0, 50), (200, 50)])
  heights = Heights { points: level, curve: level, fridge: Fridge([]) }
  expect heights.gain(Span { from: minute(60), until: minute(120) }) == 0
  expect heights.gain(Span { from: minute(190), until: none }) is none
  expect heights.gain(Span { from: minute(300), until: none }) is none
}
