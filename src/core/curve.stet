// Turns a cycle's readings into a curve that has no brief spikes.
import ./bounds { Bounds }
import ./line { Line, usual_rate }
import ./median { median }
import ./reading { Celsius, Height, Mm, Temperature }
import ./spike { flatten_spikes }

// Readings are thinned to one point in each slot, so it doesn't matter how fast the sensor posts.
pub const slot = 5m

// A point is the median of enough neighbors to cover this time, which even out jitter, and outvote
// what's left of a spike. That never takes more than `max_neighbors` on each side.
const min_window = 25m
const max_neighbors = 3

// So the curve can show a change up to this much later than the readings did.
pub const max_delay = slot * max_neighbors

// After a longer silence, there's no telling what the starter did meanwhile.
pub const max_silence = 1h

pub data Point { at: Moment, height: Height, temperature: Temperature }

pub fn is_gap(earlier: Point, later: Point) -> Bool { later.at - earlier.at > max_silence }

// The points are in order of time. Both ends are included.
pub fn between(points: [Point], start: Moment, end: Moment) -> [Point] {
  later = points[points.partition_point(point => point.at < start)..]
  later[..later.partition_point(point => point.at <= end)]
}

// The newest points have too few neighbors after them, so more readings may still move them.
pub fn is_provisional(point: Point, newest: Point) -> Bool { newest.at - point.at < max_delay }

// The readings are in order of time, and so is the result.
pub fn smooth(readings: [Point]) -> List<Point> {
  claim every point in result { has_time(readings, point.at) }

  // Brief spikes don't take the curve out of the starter's bounds, however close together they are.
  claim every bounds: Bounds {
    if every run in split_at_gaps(readings) { bounds.has_all_but_spikes(run) } {
      every point in result { bounds.accounts_for(readings, point.height) }
    }
  }

  slots = thin(flatten_spikes(readings))

  // One or two points by themselves can't be told from a spike.
  runs = split_at_gaps(slots).filter(run => run.size >= 3)

  var curve = List<Point>()
  for run in runs { curve += smooth_run(run) }

  curve
}

// One point for each slot that has readings. It may still have spikes.
pub fn thin(readings: [Point]) -> List<Point> {
  claim every point in result {
    has_time(readings, point.at) and has_height(readings, point.height)
  }

  in_slots(readings).map(middle_of)
}

pub fn in_slots(readings: [Point]) -> List<[Point]> {
  readings.chunks_by(reading => reading.at.round_down(slot))
}

pub spec fn has_time(points: [Point], at: Moment) -> Bool {
  any point in points { point.at == at }
}

spec fn has_height(points: [Point], height: Height) -> Bool {
  any point in points { point.height == height }
}

pub fn middle_of(readings: [Point]) -> Point {
  require not readings.is_empty()
  claim has_time(readings, result.at) and is_median(readings, result.height)

  Point {
    at: readings[(readings.size - 1) / 2].at,
    height: median_height(readings),
    temperature: Celsius.units(median(readings.map(reading => reading.temperature.units))),
  }
}

// This goes by whole tenths, which sort much faster than decimals.
pub fn median_height(points: [Point]) -> Height {
  require not points.is_empty()
  claim is_median(points, result)

  Mm.units(median(points.map(point => point.height.units)))
}

pub spec fn is_median(points: [Point], height: Height) -> Bool {
  has_height(points, height)
    and points.count(point => point.height <= height) * 2 >= points.size
    and points.count(point => point.height >= height) * 2 >= points.size
}

pub fn split_at_gaps(points: [Point]) -> List<[Point]> {
  claim every run in result {
    every point in run { points.has(point) }
  }

  var runs = List<[Point]>(), start = 0
  for end in 1..=points.size {
    if end == points.size or is_gap(points[end - 1], points[end]) {
      runs.push(points[start..end])
      start = end
    }
  }

  runs
}

// The first few points share one window, so on a rise they'd all get the height of its middle. Each
// comes back down toward its own height, as far as the rise that follows bears that out.
fn smooth_run(run: [Point]) -> List<Point> {
  require not run.is_empty()
  claim every point in result { has_time(run, point.at) and spans_height(run, point.height) }

  medians = running_median(run)
  sharing = window(run, 0, min_window, max_neighbors).size
  middle = (sharing - 1) / 2
  rise = Line.through(medians[middle], usual_rate(medians[middle..sharing]) else 0)
  List.filled_by(run.size, index => {
    point = medians[index]
    if index >= middle { return point }
    Point { ..point, height: min(point.height, max(run[index].height, rise.height_at(point.at))) }
  })
}

spec fn spans_height(points: [Point], height: Height) -> Bool {
  (any below in points { below.height <= height })
    and any above in points { height <= above.height }
}

fn running_median(run: [Point]) -> List<Point> {
  claim every point in result { has_time(run, point.at) and has_height(run, point.height) }

  List.filled_by(run.size, index => Point {
    ..middle_of(window(run, index, min_window, max_neighbors)),
    at: run[index].at,
  })
}

// The fewest points around this one that cover that time, up to a limit.
pub fn window(run: [Point], index: Int, covering: Duration, max_each_side: Int) -> [Point] {
  require 0 <= index < run.size, max_each_side >= 1
  claim result.size > 0
    and any start in 0..=run.size - result.size { result == run[start..start + result.size] }
  claim result.size == min(run.size, 2 * max_each_side + 1)
    or result[result.size - 1].at - result[0].at >= covering

  for each_side in 1..max_each_side {
    near = neighbors(run, index, each_side)
    if near[near.size - 1].at - near[0].at >= covering { return near }
  }

  neighbors(run, index, max_each_side)
}

// Near an end of the run these shift inward, and don't shrink, so a spike there is outvoted too.
fn neighbors(run: [Point], index: Int, each_side: Int) -> [Point] {
  size = min(2 * each_side + 1, run.size)
  start = (index - each_side).clamp(0, run.size - size)
  run[start..start + size]
}
