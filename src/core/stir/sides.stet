// Judges a drop by the starter's rate and level on its two sides.
part of stir

// The starter's level beside a drop is taken over this time, and its rate over the longer one.
const level_window = 40m
const rate_window = 100m

// A third rate is taken across the drop, from this long before it to this long after.
const across_window = 1h

// A rate is sure once its slots reach this far from the drop. The one after it makes do with less,
// so that a stir is listed sooner.
const sure_before = 1h
const sure_after = level_window

// A clear stir loses this many times the jitter. That's only a median, so the margin has to be wide
// enough for the worst single step.
const loss_per_jitter = 10

// A reading beside a clear stir may stray by this part of the loss. That's a little more than the
// jitter can be, and far less than the jump of a spike, which is the whole loss.
const loss_per_slack = 8

// A reading that's on a fitted line is within this of it: 1 mm for its own jitter, and half as much
// for what's left in the fit.
const fit_error: Mm = 1.5

// If the slots are this much higher just after a drop than just before, spikes hid some of a rise.
const hidden_rise: Mm = 5

// A hand over the jar makes a spike just where the stir is. So this widens a drop to the nearest
// credible readings, and asks whether those show a clear stir.
fn stir_behind_spike(views: Views, drop: Drop) -> Stir? {
  (posted, credible) = (views.posted, views.credible[..])
  from = try credible.get(credible.partition_point(point => point.at <= posted[drop.from].at) - 1)
  to = try credible.get(credible.partition_point(point => point.at < posted[drop.to].at))
  if is_gap(from, to) or not is_sudden_drop(from, to) { return none }

  wider = Drop {
    from: posted.partition_point(reading => reading.at < from.at),
    to: posted.partition_point(reading => reading.at < to.at),
  }

  if not dwarfs_jitter(from, to, jitter_near(posted, wider.from, wider.to)) { return none }

  (before, after) = try sides_of(views, wider)
  if stays_down(before, after) { wider.to_stir(posted, is_clear: false) } else { none }
}

fn dwarfs_jitter(from: Point, to: Point, jitter: Mm) -> Bool {
  from.height - to.height >= jitter * loss_per_jitter
}

// Returns none unless the readings on each side outlast a spike.
fn sides_of(views: Views, drop: Drop) -> (Side, Side)? {
  readings = views.posted
  (from, to) = (readings[drop.from], readings[drop.to])
  first = readings.partition_point(reading => reading.at < from.at - longest_spike) - 1
  last = readings.partition_point(reading => reading.at <= to.at + longest_spike)
  if first < 0 or last == readings.size { return none }

  leading = readings[..drop.from + 1].last_items(max(drop.from + 1 - first, fewest_points))
  earlier = between(views.slots, from.at - rate_window, from.at)
  later = between(views.slots, to.at, to.at + rate_window)

  before = Side(from, leading, earlier, rate_needs: sure_before)
  after = Side(to, readings[drop.to..last + 1], later, rate_needs: sure_after)
  (before, after)
}

// What came just before a drop, or just after it.
type Side {
  edge: Point,         // the drop's reading on this side
  readings: [Point],   // the edge and its neighbors, which outlast a spike
  slots: [Point],      // the thinned readings in the rate window, less the spikes
  rate: Rate,          // 0 if there's nothing to go by
  is_rate_sure: Bool,  // false if the slots cover too short a time
}

fn Side.new(edge: Point, readings: [Point], slots: [Point], rate_needs: Duration) -> Side {
  // A spike at the edge would make the starter seem to be rising.
  beyond = slots.filter(slot => (slot.at - edge.at).abs() > longest_spike)
  is_covered = beyond.any(slot => (slot.at - edge.at).abs() >= rate_needs)
  rate = usual_rate(beyond)
  Side { edge, readings, slots, rate: rate else 0, is_rate_sure: is_covered and rate is not none }
}

// The highest that the starter would go from the edge by itself.
fn Side.rising(self) -> Line { Line.through(@edge, max(@rate, 0)) }

fn Side.level(self, rate: Rate, jitter: Mm) -> Line {
  near = @slots.filter(slot => (slot.at - @edge.at).abs() <= level_window)
  if near.size >= fewest_points { return Line.fit(near, rate, jitter) }

  nearest_first = @slots.sorted_by(slot => (slot.at - @edge.at).abs())
  Line.fit(nearest_first.first_items(fewest_points), rate, jitter)
}

// A spike or jitter has a jump up as well, just before the drop or just after it. A stir has none.
fn stays_down(before: Side, after: Side) -> Bool {
  loss = before.edge.height - after.edge.height
  slack = Mm.units(loss.units / loss_per_slack)
  was_up = before.readings.all(reading => before.rising().excess(reading) >= -slack)
  is_down = after.readings.all(reading => after.rising().excess(reading) <= slack)
  is_sinking = before.rate < 0 or after.rate < 0

  // A starter may rise again faster than its later rate shows, but a spike would be over by then.
  is_regrowing = after.rises_evenly(loss)
    and after.readings.all(reading => before.edge.height - reading.height >= noise)
  (is_down or (not is_sinking and is_regrowing))
    and (was_up or (before.rate >= 0 and before.rises_evenly(loss)))
}

// The rate doesn't show a rise that has only just begun, or only just been seen. That's no jump if
// a starter could rise so fast, and no step stands out from the rest by half of the loss.
fn Side.rises_evenly(self, loss: Mm) -> Bool {
  if @readings.size < fewest_points { return false }

  var steps = List<Mm>()
  for index in 1..@readings.size {
    (earlier, later) = (@readings[index - 1], @readings[index])
    if excess_rise(earlier, later) > resolution { return false }
    steps.push(later.height - earlier.height)
  }

  steps.sort()
  (steps[steps.size - 1] - steps[0]) * 2 < loss
}

// Jitter or a spike may have a stir among it. If so, the level after the drop is lower than the
// starter's own sinking explains. That's only an estimate, so four fifths of a stir is enough.
fn lowers_level(before: Side, after: Side, slots: [Point], jitter: Mm) -> Bool {
  was_seen = before.slots.any(slot => before.edge.at - slot.at > longest_spike)
  if not (was_seen and after.is_rate_sure) { return false }

  // A burst of spikes can hide an hour of a rise, which is too far to carry a rate.
  step = after.slots[0].height - before.slots[before.slots.size - 1].height
  if step >= hidden_rise { return false }

  rate_before = if before.is_rate_sure { before.rate } else { min(before.rate, 0) }
  at = before.edge.at

  // Both sides get the lowest rate, since carrying a rise on past its top would invent a drop.
  around = between(slots, at - across_window, after.edge.at + across_window)
  lowest = min(min(rate_before, after.rate), usual_rate(around) else rate_before)
  rate = max(lowest, steepest_rate(before.level(0, jitter).height))
  low = after.level(rate, jitter).height_at(at)

  // But a rise that was seen to go on right up to the drop does count.
  rise = before.level(max(before.rate, rate), jitter)
  was_rising = before.readings.all(reading => rise.excess(reading).abs() <= fit_error)
  high = if was_rising { rise.height_at(at) } else { before.level(rate, jitter).height_at(at) }

  // Soon after a feeding or a gap, there are too few readings to even out the jitter.
  loss = high - low - if before.is_rate_sure { 0 } else { jitter }
  loss * 5 >= noise * 4 and loss * 100 * 5 >= high * Int(least_drop) * 4
}
