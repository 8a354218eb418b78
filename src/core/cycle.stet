// One feeding's cycle, and what can be learned from it.
import ./curve { max_silence, Point, smooth }
import ./fridge { Fridge }
import ./median { median }
import ./reading { Temperature, worst_noise }
import ./shape { Peak }
import ./span { Span }
import ./starter { has_dropped, is_sudden_rise }
import ./stay { rose_in_fridge }
import ./stir { find_stirs, Stir }
import ./thermometer { is_plausible, mend_temperatures }
import ./warmth { Warmth }

// A feeding may be posted before the jar has been emptied and refilled, so the starting height is
// the lowest within this time, once the jar is full.
const settling_time = 1h

pub type Cycle {
  pub readonly span: Span,
  pub readonly fridge: Fridge,
  pub readonly reading_count: Size,
  pub readonly has_plausible_temperature: Bool,
  pub readonly curve: List<Point>,    // It begins at the starting height.
  pub readonly warmth: List<Warmth>,  // at each point of the curve
  pub readonly stirs: List<Stir>,     // including the emptying of the jar, which is no fall either
  pub readonly peak: Peak?,

  // Warmth doesn't account for a rise in there, so such cycles are only compared with each other.
  pub readonly rose_in_fridge: Bool,
}
  // Every height, the first included, was taken after this feeding and before the next.
  claim every point in @curve { @span.has(point.at) }
  claim @warmth.size == @curve.size
  claim if @peak is some(peak) { shape.is_confirmed(@curve, peak) }
  claim if @peak is some(peak) { shape.is_unstirred_fall(@curve, @stirs, peak) }

// The readings are in order of time. Any from outside the span are ignored.
pub fn Cycle.new(span: Span, readings: [Point], take fridge: Fridge) -> Cycle {
  claim before smooth(given) {
    every reading in given { span.has(reading.at) }
  }

  // It goes by all of its own readings.
  spec its_own = mend_temperatures(readings.filter(reading => span.has(reading.at)))
  claim result.span == span and result.fridge == fridge and result.reading_count == its_own.size
  claim begins_at_start(result.curve, smooth(its_own), span.from)
  claim result.stirs == find_stirs(its_own)
  claim result.has_plausible_temperature
    == any reading in readings { span.has(reading.at) and -20 <= reading.temperature <= 60 }

  own = mend_temperatures(readings.filter(reading => span.has(reading.at)))
  whole = smooth(own)
  start = find_start(whole, span.from)
  curve = whole[start..]
  stirs = find_stirs(own)
  peak = shape.find_peak(curve, stirs, fridge)
  peak_at = peak.map(found => curve[found.reached].at)
  Cycle {
    span,
    reading_count: own.size,
    has_plausible_temperature: own.any(is_plausible),
    curve,
    warmth: warmth.accumulate(span.from, whole, fridge)[start..],
    peak,
    rose_in_fridge: rose_in_fridge(span.from, own, curve, peak_at, fridge),
    stirs,
    fridge,
  }
}

fn find_start(whole: [Point], fed_at: Moment) -> Size {
  claim result <= whole.size and begins_at_start(whole[result..], whole, fed_at)

  if whole.is_empty() { return 0 }

  var start: Size = 0
  for index, point in whole {
    invariant start <= index and is_start(whole, start, index, fed_at)

    if point.at - fed_at > settling_time { continue }
    if point.height < whole[start].height or is_refilling(whole, index) { start = index }
  }

  start
}

// No starter rises suddenly. The jar may be refilled in several steps, so it's their sum that
// has to be too large for jitter, or for a rise that spikes hid.
fn is_refilling(whole: [Point], index: Size) -> Bool {
  require index < whole.size
  claim result == was_refilled_at(whole, index)

  point = whole[index]
  previous = whole.get(index - 1) else return false
  is_sudden_rise(previous, point) and whole[..index].any(low => {
    point.height - low.height >= worst_noise and has_dropped(point, low, 20)
  })
}

spec fn was_refilled_at(whole: [Point], index: Int) -> Bool {
  if not 0 < index < whole.size { return false }

  (from, to) = (whole[index - 1], whole[index])
  to.height >= from.height + 3
    and to.height * 3000 >= from.height * (3000 + (to.at - from.at).seconds())
    and any low in whole[..index] {
      to.height >= low.height + 7 and to.height * 4 >= low.height * 5
    }
}

// The curve is the whole of it from the start on.
spec fn begins_at_start(curve: [Point], whole: [Point], fed_at: Moment) -> Bool {
  if curve.is_empty() { return whole.is_empty() }

  start = whole.size - curve.size
  start >= 0 and curve == whole[start..] and is_start(whole, start, whole.size, fed_at)
}

// Of the points before `end`, it's the first hour's lowest since the jar was last refilled, or else
// the first.
spec fn is_start(whole: [Point], start: Int, end: Int, fed_at: Moment) -> Bool {
  0 <= start < whole.size
    and end <= whole.size
    and (start == 0 or whole[start].at - fed_at <= 1h)
    and any full in 0..=start {
      (full == 0 or was_refilled_at(whole, full)) and every i in full..end {
        whole[i].at - fed_at > 1h
          or (whole[start].height <= whole[i].height
            and (i == full or not was_refilled_at(whole, i)))
      }
    }
}

// A starter that's just been fed has little gas to lose, so a large drop then is the jar being
// emptied.
fn is_emptying(stir: Stir, span: Span) -> Bool {
  stir.to.at - span.from <= settling_time and has_dropped(stir.from, stir.to, 25)
}

// These are times on the curve, except for a stir that came before the starting height.
pub fn Cycle.stir_times(self) -> List<Moment> {
  listed = @stirs.filter(stir => not is_emptying(stir, @span))
  listed.map(
    stir => shape.find_steepest_drop(@curve, stir).map(index => @curve[index].at) else stir.to.at
  )
}

// How far above the starting height a point is. An empty jar has no answer.
pub fn Cycle.rise_percent(self, index: Size) -> Int? {
  require index < @curve.size
  claim (result is none) == (@curve[0].height == 0)
  claim if result is some(percent) {
    @curve[0].height * (99 + percent)
      < @curve[index].height * 100
      < @curve[0].height * (101 + percent)
  }

  start = @curve[0].height.units
  if start == 0 { return none }
  (@curve[index].height.units - start) * 100 / start
}

// An observed peak. Its time and its temperature leave out any stay in the refrigerator.
pub data PeakTime { time: Duration, warmth: Warmth, temperature: Temperature }

// In the last four, a peak was confirmed, but the starter might otherwise have gone on rising, or
// its warmth isn't known.
pub type Outcome =
  | open
  | cut_short
  | observed
  | sensor_gap
  | chilled_at_peak
  | stirred_at_peak
  | temperature_fault

pub fn Cycle.outcome(self) -> Outcome {
  claim (result is :cut_short) == (@peak is none and @span.until is not none)

  // No stir that was found came between an observed peak and its confirmation.
  claim if result is :observed {
    @peak is some(found) and every stir in @stirs {
      stir.to.at < @curve[found.reached].at or stir.from.at >= @curve[found.confirmed].at
    }
  }

  // The jar was out of the refrigerator for the last of the rise, and from then on. Otherwise the
  // starter may have had its peak in there.
  claim if result is :observed {
    @peak is some(found) and any low in 0..=found.reached {
      (low == 0 or shape.is_well_below(@curve[low], @curve[found.top]))
        and @fridge.time_inside(@curve[low].at, @curve[found.confirmed].at) <= 0s
    }
  }

  // Its warmth can be believed.
  claim if result is :observed {
    @has_plausible_temperature and @peak is some(found) and @warmth[found.reached] > 0s
  }

  peak = @peak else return if @span.until is none { :open } else { :cut_short }
  if @was_unwatched_before(peak.confirmed) {
    :sensor_gap
  } else if @was_chilled_near(peak) {
    :chilled_at_peak
  } else if @was_stirred_between(peak.reached, peak.confirmed) {
    :stirred_at_peak
  } else if not @has_plausible_temperature or @warmth[peak.reached] <= 0s {
    :temperature_fault
  } else {
    :observed
  }
}

// A starter that comes out within 5% of its top may have risen no further, but for jitter.
fn Cycle.was_chilled_near(self, peak: Peak) -> Bool {
  top = @curve[peak.top]
  low = @curve[..peak.reached].find_last_where(point => has_dropped(top, point)) else 0
  @fridge.time_inside(@curve[low].at, @curve[peak.confirmed].at) > 0s
}

fn Cycle.was_stirred_between(self, start: Size, end: Size) -> Bool {
  @stirs.any(stir => stir.to.at >= @curve[start].at and stir.from.at < @curve[end].at)
}

fn Cycle.was_unwatched_before(self, index: Size) -> Bool {
  var seen_at = @span.from
  for point in @curve[..index + 1] {
    if @fridge.time_outside(seen_at, point.at) > max_silence { return true }
    seen_at = point.at
  }

  false
}

pub fn Cycle.peak_time(self) -> PeakTime? {
  claim (result is not none) == (@outcome() is :observed)

  // The starter had been past its top for an hour by the time that it was fed again.
  claim if result is not none and @span.until is some(next_feeding) {
    @peak is some(peak)
      and @curve[peak.confirmed].at < next_feeding
      and next_feeding - @curve[peak.fall_start].at > 1h
  }

  // It ends when the starter first came within 1 mm of its top.
  claim if result is some(learned) {
    @peak is some(peak)
      and shape.is_first_near_top(@curve, peak.top, peak.reached)
      and learned.time == @fridge.time_outside(@span.from, @curve[peak.reached].at)
      and learned.warmth == @warmth[peak.reached]
  }

  if @outcome() is not :observed { return none }
  reached = (try @peak).reached
  on_counter = @curve[..reached + 1].filter(point => not @fridge.has_jar(point.at))
  PeakTime {
    time: @fridge.time_outside(@span.from, @curve[reached].at),
    warmth: @warmth[reached],
    temperature: median(on_counter.map(point => point.temperature)),
  }
}
