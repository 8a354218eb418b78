// Judges a drop by whether the points beside it run straight.
part of stir

// A brisk rise is too recent to show in a side's rate or its level, so those understate the loss.
// This goes by just the `points` nearest the drop. If they run straight on each side for longer
// than a spike, then nothing jumped up to the drop or back from it.
fn stir_between_lines(points: [Point], readings: [Point], drop: Drop) -> Stir? {
  earlier = points[..points.partition_point(point => point.at <= readings[drop.from].at)]
  rest = points[points.partition_point(point => point.at < readings[drop.to].at)..]
  if earlier.size < fewest_points or rest.is_empty() { return none }

  (from, to) = (earlier[earlier.size - 1], bottom(rest))
  later = rest[rest.partition_point(point => point.at < to.at)..]
  first = earlier.partition_point(point => point.at < from.at - longest_spike) - 1
  last = later.partition_point(point => point.at <= to.at + longest_spike)
  if is_gap(from, to) or not is_sudden_drop(from, to) { return none }

  // Each side has to outlast a spike, and have enough points to show a bend.
  after_size = max(last + 1, fewest_points)
  if first < 0 or after_size > later.size { return none }

  (before, after) = (earlier[min(first, earlier.size - fewest_points)..], later[..after_size])
  jitter = jitter_near(points, earlier.size - 1, earlier.size)
  was_sinking = before[0].height - from.height > jitter
  is_down = later[..last + 1].all(point => from.height - point.height >= noise)
  if was_sinking
      or not is_down
      or outruns_starter(before, jitter)
      or outruns_starter(after, jitter) {
    return none
  }

  // The loss has to meet the rule without what a spike could account for, and half as much again.
  (up, back) = (largest_jump(before), largest_jump(after))
  doubt = max(jitter, max(up, back) + Mm.units((up + back).units / 2))
  if not is_sudden_drop(Point { ..from, height: max(from.height - doubt, 0) }, to) { return none }
  Stir { from, to, is_clear: false }
}

// Spikes in opposite directions can make a straight line too, but a steeper one.
fn outruns_starter(points: [Point], jitter: Mm) -> Bool {
  excess_rise(points[0], points[points.size - 1]) > jitter
}

// How large a jump would bend a straight line as much as these points are bent.
fn largest_jump(points: [Point]) -> Mm {
  require points.size >= fewest_points

  chord = Line.through(points[0], rate_between(points[0], points[points.size - 1]))
  offsets = points.map(point => chord.excess(point).units).sorted()
  Mm.units((offsets[offsets.size - 1] - offsets[0]) * (points.size - 1) / (points.size - 2))
}
