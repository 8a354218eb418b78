// Finds the lag, the peak and the collapse of a smoothed curve, whose first point has the cycle's
// starting height. Each is given as a position in the curve.
import ./curve { is_gap, is_provisional, Point }
import ./fridge { Fridge }

const sustained = 1h

pub data Peak {
  top: Size,
  crest: Size,  // what the fall was measured from, which is the top unless the jar was disturbed
  fall_start: Size,
  confirmed: Size,
}

fn has_risen(start: Point, point: Point, percent: u8) -> Bool {
  rise = point.height - start.height
  rise > 0 and rise * 100 >= start.height * Int(percent)
}

// Less than 3 mm could be the sensor's noise, however small the starter is.
fn has_dropped(from: Point, to: Point, percent: u8) -> Bool {
  drop = from.height - to.height
  drop >= 3 and drop * 100 >= from.height * Int(percent)
}

// Stirring knocks the gas out at once. A starter doesn't sink by itself at 1% in two minutes.
fn is_stir(earlier: Point, later: Point) -> Bool {
  has_dropped(earlier, later, 5)
    and not is_gap(earlier, later)
    and (earlier.height - later.height) * (100 * 120)
      >= earlier.height * (later.at - earlier.at).seconds()
}

// Cold shrinks the gas in a starter that has yet to peak, so it takes more to count there.
fn has_fallen(crest: Point, point: Point, fridge: Fridge) -> Bool {
  has_dropped(crest, point, 20) or (has_dropped(crest, point, 5) and not fridge.has_jar(point.at))
}

// The crest is the highest point since the jar was last stirred, unwatched or taken out of the
// refrigerator. Falls are measured from it, so that height lost in those ways isn't a fall.
fn is_new_crest(crest: Point, previous: Point, point: Point, fridge: Fridge) -> Bool {
  point.height > crest.height
    or is_stir(previous, point)
    or is_gap(previous, point)
    or (fridge.has_jar(previous.at) and not fridge.has_jar(point.at))
}

pub fn find_stirs(curve: [Point]) -> List<Size> {
  var stirs = List<Size>()
  for index in 1..curve.size {
    if is_stir(curve[index - 1], curve[index]) { stirs.push(index) }
  }

  stirs
}

pub fn find_lag_end(curve: [Point]) -> Int? {
  curve.find_where(point => has_risen(curve[0], point, 10))
}

// Finds the first peak to be confirmed, so a second rise after a later stir doesn't replace it.
pub fn find_peak(curve: [Point], fridge: Fridge) -> Peak? {
  claim if result is some(peak) { is_confirmed(curve, peak) }

  if curve.is_empty() { return none }

  var top: Size = 0, crest: Size = 0, fall_start: Size = 1
  for index in 1..curve.size {
    invariant top <= crest < fall_start <= index
    invariant every i in 0..index { curve[i].height <= curve[top].height }
    invariant every i in fall_start..index { is_well_below(curve[i], curve[crest]) }
    invariant every i in crest..index - 1 { is_gradual(curve[i], curve[i + 1]) }

    point = curve[index]
    if is_provisional(point, curve[curve.size - 1]) { break }
    if point.height > curve[top].height { top = index }
    if is_new_crest(curve[crest], curve[index - 1], point, fridge) { crest = index }

    if not has_fallen(curve[crest], point, fridge) {
      fall_start = index + 1
    } else if point.at - curve[fall_start].at >= sustained and has_risen(curve[0], curve[top], 20) {
      return Peak { top, crest, fall_start, confirmed: index }
    }
  }

  none
}

// The starter has collapsed once it's falling, and has lost half of its rise.
pub fn find_collapse(curve: [Point], fridge: Fridge, peak: Peak) -> Int? {
  var crest = peak.crest
  for index in peak.crest + 1..curve.size {
    point = curve[index]
    if is_new_crest(curve[crest], curve[index - 1], point, fridge) { crest = index }

    has_lost_half = point.height * 2 <= curve[peak.top].height + curve[0].height
    if has_lost_half and has_fallen(curve[crest], point, fridge) { return index }
  }

  none
}

// The rest is what `find_peak` promises. It shares no helper or constant with the code above, so
// that one slip can't change both.

pub spec fn is_confirmed(curve: [Point], peak: Peak) -> Bool {
  is_highest(curve, peak) and is_sustained_fall(curve, peak) and is_gradual_fall(curve, peak)
}

// The top is a fifth or more above the start, and nothing was higher before it was confirmed.
spec fn is_highest(curve: [Point], peak: Peak) -> Bool {
  peak.top <= peak.crest < peak.confirmed < curve.size
    and curve[peak.top].height * 5 >= curve[0].height * 6
    and every i in 0..=peak.confirmed { curve[i].height <= curve[peak.top].height }
}

spec fn is_sustained_fall(curve: [Point], peak: Peak) -> Bool {
  peak.crest < peak.fall_start < peak.confirmed < curve.size
    and curve[peak.confirmed].at - curve[peak.fall_start].at >= 1h
    and every i in peak.fall_start..=peak.confirmed { is_well_below(curve[i], curve[peak.crest]) }
}

spec fn is_gradual_fall(curve: [Point], peak: Peak) -> Bool {
  peak.confirmed < curve.size
    and every i in peak.crest..peak.confirmed { is_gradual(curve[i], curve[i + 1]) }
}

spec fn is_well_below(point: Point, crest: Point) -> Bool {
  point.height * 20 <= crest.height * 19 and point.height + 3 <= crest.height
}

// The sensor was watching, and the starter wasn't knocked down within ten minutes.
spec fn is_gradual(earlier: Point, later: Point) -> Bool {
  later.at - earlier.at <= 1h
    and not (later.at - earlier.at <= 10m and is_well_below(later, earlier))
}
