// Finds the lag, the peak and the collapse of a smoothed curve, whose first point has the cycle's
// starting height. Each is given as a position in the curve.
import ./curve { is_gap, is_provisional, max_delay, Point }
import ./fridge { Fridge }
import ./reading { Mm }
import ./starter { has_dropped, is_steep, is_sudden_drop }
import ./stir { Stir }

const sustained = 1h

// Jitter decides which point of a flat top is highest, so a peak is timed by the first this near.
const near_top: Mm = 1

pub data Peak {
  reached: Size,  // which gives the peak its time, warmth and temperature
  top: Size,      // the highest point, which gives it its height
  crest: Size,    // what the fall was measured from, which is the top unless the jar was disturbed
  fall_start: Size,
  confirmed: Size,
}

fn has_risen(start: Point, point: Point, percent: u8) -> Bool {
  rise = point.height - start.height
  rise > 0 and rise * 100 >= start.height * Int(percent)
}

// Cold shrinks the gas in a starter that has yet to peak, so it takes more to count there.
fn has_fallen(crest: Point, point: Point, fridge: Fridge) -> Bool {
  has_dropped(crest, point, 20) or (has_dropped(crest, point) and not fridge.has_jar(point.at))
}

// The crest is the highest point since the jar was last stirred, unwatched or taken out of the
// refrigerator. Falls are measured from it, so that height lost in those ways isn't a fall. Nor is
// a sudden drop of the curve itself, which may be a stir that was too noisy to make out.
fn is_new_crest(
  crest: Point,
  previous: Point,
  point: Point,
  stirs: [Stir],
  fridge: Fridge,
) -> Bool {
  point.height > crest.height
    or stirs.any(stir => shows_stir(previous, point, stir))
    or is_sudden_drop(previous, point)
    or is_gap(previous, point)
    or (fridge.has_jar(previous.at) and not fridge.has_jar(point.at))
}

// Whether the curve may show some of a stir's loss in this step. Just after the stir, that's so if
// the curve has yet to come down, or is still dropping steeply.
fn shows_stir(previous: Point, point: Point, stir: Stir) -> Bool {
  if point.at <= stir.from.at or previous.at >= stir.to.at + max_delay { return false }
  previous.at < stir.to.at or previous.height > stir.to.height or is_steep(previous, point)
}

// The point that the curve drops furthest to during a stir.
pub fn find_steepest_drop(curve: [Point], stir: Stir) -> Int? {
  first = max(curve.partition_point(point => point.at <= stir.from.at), 1)
  end = min(curve.partition_point(point => point.at < stir.to.at) + 1, curve.size)
  if end <= first { return none }

  drops = List.filled_by(end - first, i => curve[first + i - 1].height - curve[first + i].height)
  first + try drops.find_max_by(drop => drop)
}

pub fn find_lag_end(curve: [Point]) -> Int? {
  curve.find_where(point => has_risen(curve[0], point, 10))
}

// Finds the first peak to be confirmed, so a second rise after a later stir doesn't replace it.
pub fn find_peak(curve: [Point], stirs: [Stir], fridge: Fridge) -> Peak? {
  claim if result is some(peak) {
    is_confirmed(curve, peak) and is_unstirred_fall(curve, stirs, peak)
  }

  if curve.is_empty() { return none }

  var top: Size = 0, crest: Size = 0, fall_start: Size = 1
  for index in 1..curve.size {
    invariant top <= crest < fall_start <= index
    invariant every i in 0..index { curve[i].height <= curve[top].height }
    invariant every i in fall_start..index { is_well_below(curve[i], curve[crest]) }

    // A gap, a sudden drop or a stir begins a new crest, so there has been none since.
    invariant every i in crest..index - 1 { is_gradual(curve[i], curve[i + 1]) }
    invariant every i in crest..index - 1 { is_unstirred(curve[i], curve[i + 1], stirs) }

    point = curve[index]
    if is_provisional(point, curve[curve.size - 1]) { break }
    if point.height > curve[top].height { top = index }
    if is_new_crest(curve[crest], curve[index - 1], point, stirs, fridge) { crest = index }

    if not has_fallen(curve[crest], point, fridge) {
      fall_start = index + 1
    } else if point.at - curve[fall_start].at >= sustained and has_risen(curve[0], curve[top], 20) {
      reached = curve.find_where(near => curve[top].height - near.height <= near_top)
        else panic("the top is near itself")
      return Peak { reached, top, crest, fall_start, confirmed: index }
    }
  }

  none
}

// The starter has collapsed once it's falling, and has lost half of its rise.
pub fn find_collapse(curve: [Point], stirs: [Stir], fridge: Fridge, peak: Peak) -> Int? {
  var crest = peak.crest
  for index in peak.crest + 1..curve.size {
    point = curve[index]
    if is_new_crest(curve[crest], curve[index - 1], point, stirs, fridge) { crest = index }

    has_lost_half = point.height * 2 <= curve[peak.top].height + curve[0].height
    if has_lost_half and has_fallen(curve[crest], point, fridge) { return index }
  }

  none
}

// The rest is what `find_peak` promises. It shares no helper or constant with the code above, so
// that one slip can't change both.

pub spec fn is_confirmed(curve: [Point], peak: Peak) -> Bool {
  is_highest(curve, peak)
    and is_first_near_top(curve, peak.top, peak.reached)
    and is_sustained_fall(curve, peak)
    and is_gradual_fall(curve, peak)
}

// The top is a fifth or more above the start, and nothing was higher before it was confirmed.
spec fn is_highest(curve: [Point], peak: Peak) -> Bool {
  peak.top <= peak.crest < peak.confirmed < curve.size
    and curve[peak.top].height * 5 >= curve[0].height * 6
    and every i in 0..=peak.confirmed { curve[i].height <= curve[peak.top].height }
}

// It's the first point that's 1 mm or less below the top.
pub spec fn is_first_near_top(curve: [Point], top: Int, index: Int) -> Bool {
  0 <= index <= top < curve.size
    and curve[index].height + 1 >= curve[top].height
    and every i in 0..index { curve[i].height + 1 < curve[top].height }
}

spec fn is_sustained_fall(curve: [Point], peak: Peak) -> Bool {
  peak.crest < peak.fall_start < peak.confirmed < curve.size
    and curve[peak.confirmed].at - curve[peak.fall_start].at >= 1h
    and every i in peak.fall_start..=peak.confirmed { is_well_below(curve[i], curve[peak.crest]) }
}

spec fn is_gradual_fall(curve: [Point], peak: Peak) -> Bool {
  peak.confirmed < curve.size
    and every i in peak.crest..peak.confirmed { is_gradual(curve[i], curve[i + 1]) }
}

pub spec fn is_unstirred_fall(curve: [Point], stirs: [Stir], peak: Peak) -> Bool {
  peak.confirmed < curve.size
    and every i in peak.crest..peak.confirmed { is_unstirred(curve[i], curve[i + 1], stirs) }
}

spec fn is_unstirred(earlier: Point, later: Point, stirs: [Stir]) -> Bool {
  every stir in stirs { stir.to.at <= earlier.at or later.at <= stir.from.at }
}

pub spec fn is_well_below(point: Point, crest: Point) -> Bool {
  point.height * 20 <= crest.height * 19 and point.height + 3 <= crest.height
}

// The sensor was watching, and the starter wasn't knocked down, at 1% in two minutes or faster.
spec fn is_gradual(earlier: Point, later: Point) -> Bool {
  time = later.at - earlier.at
  is_fast = later.height * 12_000 <= earlier.height * (12_000 - time.seconds())
  time <= 1h and not (is_well_below(later, earlier) and is_fast)
}
