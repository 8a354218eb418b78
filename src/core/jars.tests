// Made-up jars for tests. Times are minutes after the feeding, and heights are millimeters.
import random { Rng }
import ./curve { Point }
import ./cycle { Cycle, PeakTime }
import ./fridge { Fridge }
import ./reading { Height, Mm, Temperature }
import ./span { Span }
import ./warmth

pub fn minute(n: Int) -> Moment { Moment.epoch() + 1m * n }

// Readings along straight lines between corners, each of which is a minute and a height.
pub fn through(
  corners: [(Int, Int)],
  every_minutes: Int = 5,
  temperature: Temperature = 24,
) -> List<Point> {
  var points = List<Point>()
  for index in 1..corners.size {
    ((start, from), (end, to)) = (corners[index - 1], corners[index])
    for n in start..end {
      if n % every_minutes != 0 { continue }
      height = Mm.units(from * 10 + (to - from) * 10 * (n - start) / (end - start))
      points.push(Point { at: minute(n), height, temperature })
    }
  }

  points
}

// It lags for an hour, has doubled after six, and is back down after sixteen.
pub const typical = [(0, 50), (60, 50), (360, 100), (960, 50)]

pub fn peak_after(time: Duration, temperature: Temperature = 24) -> PeakTime {
  PeakTime { time, warmth: warmth.gained(time, temperature), temperature }
}

pub fn percent_of(height: Mm, percent: Int) -> Mm { Mm.units(height.units * percent / 100) }

// Adds each of these to the readings by turns.
pub fn with_jitter(readings: [Point], turns: [Mm]) -> List<Point> {
  List.filled_by(readings.size, index => {
    Point { ..readings[index], height: readings[index].height + turns[index % turns.size] }
  })
}

// Moves each reading at random, by up to that much either way.
pub fn with_random_jitter(readings: [Point], most: Mm, edit rng: Rng) -> List<Point> {
  turns = List.filled_by(readings.size, _ => Mm.units(rng.below(2 * most.units + 1)) - most)
  with_jitter(readings, turns)
}

// Moves each reading by up to a millimeter, at random or by turns.
pub fn add_jitter(edit readings: List<Point>, edit rng: Rng) {
  readings = if rng.below(2) == 0 {
    with_jitter(readings, [-1, 1])
  } else {
    with_random_jitter(readings, 1, edit rng)
  }
}

// Moves the first reading from that time on, and any in up to ten minutes after it.
pub fn add_spike(edit readings: [Point], from: Moment, edit rng: Rng) {
  start = readings.first_where(reading => reading.at >= from)?.at else panic("no readings then")
  (length, percent) = (1m * rng.below(11), [0, 50, 80, 120, 200, 900][rng.below(6)])
  for edit reading in readings {
    if start <= reading.at <= start + length {
      reading.height = percent_of(reading.height, percent)
    }
  }
}

// Gives that height to the readings from the first to the last minute of each pair.
pub fn with_spikes(readings: [Point], minutes: [(Int, Int)], height: Height) -> List<Point> {
  readings.map(reading => {
    is_hit = minutes.any(((first, last)) => minute(first) <= reading.at <= minute(last))
    if is_hit { Point { ..reading, height } } else { reading }
  })
}

// Gives that temperature to the readings from the first minute to the last.
pub fn with_temperature(
  readings: [Point],
  first: Int,
  last: Int,
  temperature: Temperature,
) -> List<Point> {
  readings.map(reading => {
    if minute(first) <= reading.at <= minute(last) {
      Point { ..reading, temperature }
    } else {
      reading
    }
  })
}

// The cycle of a feeding at minute 0.
pub fn cycle_of(readings: [Point], fed_again: Int? = none, cold: Fridge = Fridge([])) -> Cycle {
  Cycle(Span { from: minute(0), until: fed_again.map(minute) }, readings, cold)
}

// `at` is when the starter was highest. A slow one's peak is earlier by what its `last_mm` took.
pub fn has_observed_peak(
  cycle: Cycle,
  at: Moment,
  within: Duration,
  last_mm: Duration = 0s,
) -> Bool {
  cycle.outcome() is :observed
    and cycle.peak is some(peak)
    and (cycle.curve[peak.reached].at - at).abs() <= within + last_mm
    and (cycle.curve[peak.top].at - at).abs() <= within
}
