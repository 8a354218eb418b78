// Finds stirs in the readings as they were posted. The smoothed curve won't do, since smoothing
// clips the top of a stir, and spreads its loss over several points.
//
// Every sudden drop is a candidate, and `stir_at` tells the stirs from the jitter and the spikes.
// The thresholds in these parts have only been tried on made-up jars, with jitter of about 1 mm.
part stir/drops, stir/views, stir/sides, stir/lines

import ./curve { between, is_gap, middle_of, Point, split_at_gaps, thin }
import ./line { Line, Rate, rate_between, usual_rate }
import ./reading { Mm, noise, resolution }
import ./spike { jitter_near, longest_spike, without_spikes }
import ./starter { excess_rise, is_gentle, is_steep, is_sudden_drop, least_drop, steepest_rate }

// Any two points lie on a line, so it takes a third to show that one of them is out of place.
const fewest_points = 3

// The readings on each side of a stir. It's clear if there was no jitter or spike beside it.
pub data Stir { from: Point, to: Point, is_clear: Bool }

// The readings are in order of time, and so is the result.
pub fn find_stirs(readings: [Point]) -> List<Stir> {
  split_at_gaps(readings).flat_map(stirs_in_run)
}

fn stirs_in_run(readings: [Point]) -> List<Stir> {
  drops = find_drops(readings)
  if drops.is_empty() { return [] }

  views = Views(readings)
  var stirs = List<Stir>()
  for drop in drops {
    // A drop that overlaps a stir is more of that stir.
    if edit stirs.last() is some(last) and readings[drop.from].at <= last.to.at {
      if readings[drop.to].at > last.to.at { last.to = bottom(readings[drop.to..]) }
      continue
    }

    stir = stir_at(views, drop) else continue
    if edit stirs.last() is some(last) and is_same_stir(last, stir) {
      last = Stir { ..stir, from: last.from }
    } else {
      stirs.push(stir)
    }
  }

  stirs
}

// Returns none if the drop is only jitter or a spike, or if it's too soon to tell.
//
// Any one of these tests is enough, but the first to pass says where the stir begins and ends, and
// whether it's clear. So those that keep the drop's own readings come before those that put others
// in their place, and the one that sees the least of the starter comes last.
fn stir_at(views: Views, drop: Drop) -> Stir? {
  if sides_of(views, drop) is some((before, after)) {
    jitter = jitter_near(views.posted, drop.from, drop.to)

    // A clear stir: the readings are steady on both sides.
    if dwarfs_jitter(before.edge, after.edge, jitter) and stays_down(before, after) {
      return drop.to_stir(views.posted, is_clear: true)
    }

    // A stir amid noise: they aren't, but the starter's level is lower afterward.
    if lowers_level(before, after, views.slots, jitter) {
      return drop.to_stir(views.posted, is_clear: false)
    }
  }

  // The lines are tried twice. The top of a brisk rise may have been left out as a spike, so the
  // first try is with the spikes in. But a real one bends the lines, so the second is without them.
  stir_behind_spike(views, drop)
    else stir_between_lines(views.posted_minutes, views.posted, drop)
    else stir_between_lines(views.credible_minutes, views.posted, drop)
}

// A spike near a stir can pass for a second one, since the level differs on its two sides too.
fn is_same_stir(earlier: Stir, later: Stir) -> Bool {
  later.from.at - earlier.to.at
    <= if earlier.is_clear and later.is_clear { longest_spike } else { level_window }
}
