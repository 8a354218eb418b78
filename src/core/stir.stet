// Finds stirs in the readings as they were posted. The smoothed curve won't do, since smoothing
// clips the top of a stir, and spreads its loss over several points.
part stir/drops, stir/views, stir/sides, stir/lines

import ./curve { between, is_gap, middle_of, Point, split_at_gaps, thin }
import ./line { Line, Rate, rate_between, usual_rate }
import ./reading { Mm, noise, resolution }
import ./spike { jitter_near, longest_spike, without_spikes }
import ./starter { excess_rise, is_gentle, is_steep, is_sudden_drop, least_drop, steepest_rate }

// The readings on each side of a stir. It's clear if there was no jitter or spike beside it.
pub data Stir { from: Point, to: Point, is_clear: Bool }

// The readings are in order of time, and so is the result.
pub fn find_stirs(readings: [Point]) -> List<Stir> {
  split_at_gaps(readings).flat_map(stirs_in_run)
}

fn stirs_in_run(readings: [Point]) -> List<Stir> {
  drops = find_drops(readings)
  if drops.is_empty() { return [] }

  good = credible(readings)
  slots = thin(good)
  (minutes, good_minutes) = (thin_to_minutes(readings), thin_to_minutes(good))
  var stirs = List<Stir>()
  for drop in drops {
    // A drop that overlaps a stir is more of that stir.
    if edit stirs.last() is some(last) and readings[drop.from].at <= last.to.at {
      if readings[drop.to].at > last.to.at { last.to = bottom(readings[drop.to..]) }
      continue
    }

    stir = as_stir(readings, slots, drop)
      else stir_behind_spike(readings, good, slots, drop)
      else stir_between_lines(minutes, readings, drop)
      else stir_between_lines(good_minutes, readings, drop)
      else continue
    if edit stirs.last() is some(last) and is_same_stir(last, stir) {
      last = Stir { ..stir, from: last.from }
    } else {
      stirs.push(stir)
    }
  }

  stirs
}

// A spike near a stir can pass for a second one, since the level differs on its two sides too.
fn is_same_stir(earlier: Stir, later: Stir) -> Bool {
  later.from.at - earlier.to.at
    <= if earlier.is_clear and later.is_clear { longest_spike } else { level_window }
}
