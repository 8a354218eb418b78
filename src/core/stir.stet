// Finds stirs in the readings as they were posted. The smoothed curve won't do, since smoothing
// clips the top of a stir, and spreads its loss over several points.
import ./curve { between, is_gap, middle_of, Point, split_at_gaps, thin }
import ./line { Line, Rate, rate_between, usual_rate }
import ./reading { Mm, noise, resolution }
import ./spike { jitter_near, longest_spike, without_spikes }
import ./starter { excess_rise, is_gentle, is_steep, is_sudden_drop, least_drop, steepest_rate }

// The starter's level beside a drop is taken over this time, and its rate over the longer one.
const level_window = 40m
const rate_window = 100m

// The readings on each side of a stir. It's clear if there was no jitter or spike beside it.
pub data Stir { from: Point, to: Point, is_clear: Bool }

// The readings are in order of time, and so is the result.
pub fn find_stirs(readings: [Point]) -> List<Stir> {
  split_at_gaps(readings).flat_map(stirs_in_run)
}

fn stirs_in_run(readings: [Point]) -> List<Stir> {
  drops = find_drops(readings)
  if drops.is_empty() { return [] }

  good = credible(readings)
  slots = thin(good)
  (minutes, good_minutes) = (thin_to_minutes(readings), thin_to_minutes(good))
  var stirs = List<Stir>()
  for drop in drops {
    // A drop that overlaps a stir is more of that stir.
    if edit stirs.last() is some(last) and readings[drop.from].at <= last.to.at {
      if readings[drop.to].at > last.to.at { last.to = bottom(readings[drop.to..]) }
      continue
    }

    stir = as_stir(readings, slots, drop)
      else stir_behind_spike(readings, good, slots, drop)
      else stir_between_lines(minutes, readings, drop)
      else stir_between_lines(good_minutes, readings, drop)
      else continue
    if edit stirs.last() is some(last) and is_same_stir(last, stir) {
      last = Stir { ..stir, from: last.from }
    } else {
      stirs.push(stir)
    }
  }

  stirs
}

fn thin_to_minutes(readings: [Point]) -> List<Point> {
  readings.chunks_by(reading => reading.at.round_down(1m)).map(middle_of)
}

// Leaves out the spikes, except where the heights came to one gently, or at the rate that they were
// already rising. That's the top of a rise, which looks like a spike once a stir has cut it off.
fn credible(readings: [Point]) -> List<Point> {
  sure = without_spikes(readings)
  var kept = List<Point>(), next = 0, is_kept = false
  for index, reading in readings {
    is_sure = sure.get(next)?.at == reading.at
    if is_sure { next += 1 }

    is_kept = is_sure
      or (is_kept and is_gentle(readings[index - 1], reading))
      or keeps_rising(kept, reading)
    if is_kept { kept.push(reading) }
  }

  kept
}

// It's in line with the rise of the last ten minutes that were kept, even if a spike came between.
fn keeps_rising(kept: [Point], reading: Point) -> Bool {
  last = kept.last() else return false
  earlier = kept.get(kept.partition_point(point => last.at - point.at >= 10m) - 1) else return false
  reading.at - last.at <= 30m
    and last.height - earlier.height >= noise
    and Line.through(last, rate_between(earlier, last)).excess(reading).abs() <= 4
}

// A spike near a stir can pass for a second one, since the level differs on its two sides too.
fn is_same_stir(earlier: Stir, later: Stir) -> Bool {
  later.from.at - earlier.to.at
    <= if earlier.is_clear and later.is_clear { longest_spike } else { level_window }
}

// Follows a stir down to its last reading. It goes on for as long as the heights drop faster than a
// starter sinks. If it ended between two readings, that step is gentler, but steeper than the next.
fn bottom(readings: [Point]) -> Point {
  var rest = readings
  while rest is [last, next, ..] and is_steep(last, next) { rest = rest[1..] }

  if rest is [last, next, then, ..]
      and last.height - next.height > max(next.height - then.height, 0) + resolution * 2 {
    return next
  }

  rest[0]
}

// Positions of two readings with a sudden drop between them, which may be jitter or a spike.
data Drop { from: Size, to: Size }

// Finds each drop that has no shorter one inside it.
fn find_drops(readings: [Point]) -> List<Drop> {
  var drops = List<Drop>()
  var tops = List<Size>()  // where a drop may yet begin: the readings higher than all since
  for to, reading in readings {
    while tops.last() is some(top) and readings[top].height <= reading.height { _ = tops.pop() }
    for place, from in reverse tops {
      if is_gap(readings[from], reading) { break }
      if is_sudden_drop(readings[from], reading) {
        drops.push(Drop { from, to })
        tops.remove_range(0, place + 1)
        break
      }
    }

    tops.push(to)
  }

  drops
}

// Returns none if the drop is only jitter or a spike, or if it's too soon to tell.
fn as_stir(readings: [Point], slots: [Point], drop: Drop) -> Stir? {
  (from, to) = (readings[drop.from], readings[drop.to])
  (before, after) = try sides_of(readings, slots, drop)
  jitter = jitter_near(readings, drop.from, drop.to)
  is_clear = dwarfs_jitter(from, to, jitter) and stays_down(before, after)
  around = between(slots, from.at - 1h, to.at + 1h)
  if is_clear or lowers_level(before, after, around, jitter) {
    Stir { from, to: bottom(readings[drop.to..]), is_clear }
  } else {
    none
  }
}

// A hand over the jar makes a spike just where the stir is. So this widens a drop to the nearest
// `good` readings, and asks whether those show a clear stir.
fn stir_behind_spike(readings: [Point], good: [Point], slots: [Point], drop: Drop) -> Stir? {
  from = try good.get(good.partition_point(point => point.at <= readings[drop.from].at) - 1)
  to = try good.get(good.partition_point(point => point.at < readings[drop.to].at))
  if is_gap(from, to) or not is_sudden_drop(from, to) { return none }

  wider = Drop {
    from: readings.partition_point(reading => reading.at < from.at),
    to: readings.partition_point(reading => reading.at < to.at),
  }

  if not dwarfs_jitter(from, to, jitter_near(readings, wider.from, wider.to)) { return none }

  (before, after) = try sides_of(readings, slots, wider)
  if not stays_down(before, after) { return none }
  Stir { from, to: bottom(readings[wider.to..]), is_clear: false }
}

// A brisk rise is too recent to show in a side's rate or its level, so those understate the loss.
// This goes by just the `points` nearest the drop. If they run straight on each side for longer
// than a spike, then nothing jumped up to the drop or back from it.
fn stir_between_lines(points: [Point], readings: [Point], drop: Drop) -> Stir? {
  earlier = points[..points.partition_point(point => point.at <= readings[drop.from].at)]
  rest = points[points.partition_point(point => point.at < readings[drop.to].at)..]
  if earlier.size < 3 or rest.is_empty() { return none }

  (from, to) = (earlier[earlier.size - 1], bottom(rest))
  later = rest[rest.partition_point(point => point.at < to.at)..]
  first = earlier.partition_point(point => point.at < from.at - longest_spike) - 1
  last = later.partition_point(point => point.at <= to.at + longest_spike)
  if is_gap(from, to) or not is_sudden_drop(from, to) { return none }
  if first < 0 or max(last, 2) >= later.size { return none }

  (before, after) = (earlier[min(first, earlier.size - 3)..], later[..max(last, 2) + 1])
  jitter = jitter_near(points, earlier.size - 1, earlier.size)
  was_sinking = before[0].height - from.height > jitter
  is_down = later[..last + 1].all(point => from.height - point.height >= noise)
  if was_sinking
      or not is_down
      or outruns_starter(before, jitter)
      or outruns_starter(after, jitter) {
    return none
  }

  // The loss has to meet the rule without what a spike could account for, and half as much again.
  (up, back) = (largest_jump(before), largest_jump(after))
  doubt = max(jitter, max(up, back) + Mm.units((up + back).units / 2))
  if not is_sudden_drop(Point { ..from, height: max(from.height - doubt, 0) }, to) { return none }
  Stir { from, to, is_clear: false }
}

// Spikes in opposite directions can make a straight line too, but a steeper one.
fn outruns_starter(points: [Point], jitter: Mm) -> Bool {
  excess_rise(points[0], points[points.size - 1]) > jitter
}

// How large a jump would bend a straight line as much as these points are bent.
fn largest_jump(points: [Point]) -> Mm {
  require points.size >= 3

  chord = Line.through(points[0], rate_between(points[0], points[points.size - 1]))
  offsets = points.map(point => chord.excess(point).units).sorted()
  Mm.units((offsets[offsets.size - 1] - offsets[0]) * (points.size - 1) / (points.size - 2))
}

fn dwarfs_jitter(from: Point, to: Point, jitter: Mm) -> Bool {
  from.height - to.height >= jitter * 10
}

// Returns none unless the readings on each side outlast a spike.
fn sides_of(readings: [Point], slots: [Point], drop: Drop) -> (Side, Side)? {
  (from, to) = (readings[drop.from], readings[drop.to])
  first = readings.partition_point(reading => reading.at < from.at - longest_spike) - 1
  last = readings.partition_point(reading => reading.at <= to.at + longest_spike)
  if first < 0 or last == readings.size { return none }

  leading = readings[..drop.from + 1].last_items(max(drop.from + 1 - first, 3))
  earlier = between(slots, from.at - rate_window, from.at)
  later = between(slots, to.at, to.at + rate_window)

  // The rate after the drop makes do with fewer readings, so that a stir is listed sooner.
  before = Side(from, leading, earlier, rate_needs: 1h)
  after = Side(to, readings[drop.to..last + 1], later, rate_needs: level_window)
  (before, after)
}

// What came just before a drop, or just after it.
type Side {
  edge: Point,         // the drop's reading on this side
  readings: [Point],   // the edge and its neighbors, which outlast a spike
  slots: [Point],      // the thinned readings in the rate window, less the spikes
  rate: Rate,          // 0 if there's nothing to go by
  is_rate_sure: Bool,  // false if the slots cover too short a time
}

fn Side.new(edge: Point, readings: [Point], slots: [Point], rate_needs: Duration) -> Side {
  // A spike at the edge would make the starter seem to be rising.
  beyond = slots.filter(slot => (slot.at - edge.at).abs() > longest_spike)
  is_covered = beyond.any(slot => (slot.at - edge.at).abs() >= rate_needs)
  rate = usual_rate(beyond)
  Side { edge, readings, slots, rate: rate else 0, is_rate_sure: is_covered and rate is not none }
}

// The highest that the starter would go from the edge by itself.
fn Side.rising(self) -> Line { Line.through(@edge, max(@rate, 0)) }

fn Side.level(self, rate: Rate, jitter: Mm) -> Line {
  near = @slots.filter(slot => (slot.at - @edge.at).abs() <= level_window)
  if near.size >= 3 { return Line.fit(near, rate, jitter) }
  Line.fit(@slots.sorted_by(slot => (slot.at - @edge.at).abs()).first_items(3), rate, jitter)
}

// A spike or jitter has a jump up as well, just before the drop or just after it. A stir has none.
fn stays_down(before: Side, after: Side) -> Bool {
  loss = before.edge.height - after.edge.height
  slack = Mm.units(loss.units / 8)
  was_up = before.readings.all(reading => before.rising().excess(reading) >= -slack)
  is_down = after.readings.all(reading => after.rising().excess(reading) <= slack)
  is_sinking = before.rate < 0 or after.rate < 0

  // A starter may rise again faster than its later rate shows, but a spike would be over by then.
  is_regrowing = after.rises_evenly(loss)
    and after.readings.all(reading => before.edge.height - reading.height >= noise)
  (is_down or (not is_sinking and is_regrowing))
    and (was_up or (before.rate >= 0 and before.rises_evenly(loss)))
}

// The rate doesn't show a rise that has only just begun, or only just been seen. That's no jump if
// a starter could rise so fast, and no step stands out from the rest by half of the loss.
fn Side.rises_evenly(self, loss: Mm) -> Bool {
  if @readings.size < 3 { return false }

  var steps = List<Mm>()
  for index in 1..@readings.size {
    (earlier, later) = (@readings[index - 1], @readings[index])
    if excess_rise(earlier, later) > resolution { return false }
    steps.push(later.height - earlier.height)
  }

  steps.sort()
  (steps[steps.size - 1] - steps[0]) * 2 < loss
}

// Jitter or a spike may have a stir among it. If so, the level after the drop is lower than the
// starter's own sinking explains. That's only an estimate, so four fifths of a stir is enough.
fn lowers_level(before: Side, after: Side, around: [Point], jitter: Mm) -> Bool {
  was_seen = before.slots.any(slot => before.edge.at - slot.at > longest_spike)
  if not (was_seen and after.is_rate_sure) { return false }

  // A burst of spikes can hide an hour of a rise, which is too far to carry a rate.
  if after.slots[0].height - before.slots[before.slots.size - 1].height >= 5 { return false }

  rate_before = if before.is_rate_sure { before.rate } else { min(before.rate, 0) }
  at = before.edge.at

  // Both sides get the lowest rate, since carrying a rise on past its top would invent a drop.
  lowest = min(min(rate_before, after.rate), usual_rate(around) else rate_before)
  rate = max(lowest, steepest_rate(before.level(0, jitter).height))
  low = after.level(rate, jitter).height_at(at)

  // But a rise that was seen to go on right up to the drop does count.
  rise = before.level(max(before.rate, rate), jitter)
  was_rising = before.readings.all(reading => rise.excess(reading).abs() <= 1.5)
  high = if was_rising { rise.height_at(at) } else { before.level(rate, jitter).height_at(at) }

  // Soon after a feeding or a gap, there are too few readings to even out the jitter.
  loss = high - low - if before.is_rate_sure { 0 } else { jitter }
  loss * 5 >= noise * 4 and loss * 100 * 5 >= high * Int(least_drop) * 4
}
