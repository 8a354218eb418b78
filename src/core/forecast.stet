// When the current cycle is likely to peak.
import ./curve { max_silence }
import ./cycle { Cycle, PeakTime }
import ./learning
import ./reading { Temperature }
import ./warmth { gained, time_to_gain, Warmth }

// Below this, a degree either way moves the peak by many hours.
pub const coldest: Temperature = 10

pub data Window {
  earliest: Moment,
  likely: Moment,
  latest: Moment,
  temperature: Temperature,
  cycles: Size,
}

pub type Obstacle = refrigerated | no_recent_readings | too_cold | learning
pub type Forecast = peaked(Moment) | expected(Window) | overdue(Window) | unknown(Obstacle)

// `peaks` are those of similar feedings. The jar is taken to stay at its last temperature, unless
// the baker has `planned` another from now on.
pub fn predict(
  cycle: Cycle,
  peaks: [PeakTime],
  now: Moment,
  planned: Temperature? = none,
) -> Forecast {
  claim (result is :peaked(_)) == (cycle.peak is not none)
  claim if result is :expected(_) | :overdue(_) { not peaks.is_empty() }
  claim if result is :peaked(at) and cycle.peak is some(peak) { at == cycle.curve[peak.reached].at }
  claim if result is :expected(given) | :overdue(given) {
    learning.warmth_needed(peaks, given.temperature) is some(needs)
      and given.cycles == needs.cycles
      and given.earliest == time_of(needs.least, cycle, now, given.temperature)
      and given.likely == time_of(needs.likely, cycle, now, given.temperature)
      and given.latest == time_of(needs.most, cycle, now, given.temperature)
  }

  claim if result is :expected(given) and planned is some(asked) { given.temperature == asked }
  claim if is_just_fed(cycle, now) and planned is some(asked) {
    (result is :expected(_)) == (asked >= 10 and not peaks.is_empty())
  }

  if cycle.peak is some(peak) { return :peaked(cycle.curve[peak.reached].at) }
  if planned is none and cycle.fridge.has_jar(now) { return :unknown(:refrigerated) }

  seen_at = cycle.curve.last()?.at else cycle.span.from
  if cycle.fridge.time_outside(seen_at, now) > max_silence { return :unknown(:no_recent_readings) }

  temperature =
    planned else cycle.curve.last()?.temperature else return :unknown(:no_recent_readings)
  if temperature < coldest { return :unknown(:too_cold) }

  needed = learning.warmth_needed(peaks, temperature) else return :unknown(:learning)
  window = Window {
    earliest: time_of(needed.least, cycle, now, temperature),
    likely: time_of(needed.likely, cycle, now, temperature),
    latest: time_of(needed.most, cycle, now, temperature),
    temperature,
    cycles: needed.cycles,
  }

  if now > window.latest { :overdue(window) } else { :expected(window) }
}

pub spec fn is_just_fed(cycle: Cycle, now: Moment) -> Bool {
  cycle.span.from == now and cycle.curve.is_empty() and cycle.fridge.stays.is_empty()
}

// The warmth that a cycle had by some time.
data Total { at: Moment, warmth: Warmth }

// When the cycle had this much warmth, or else when it will, at that temperature from now on.
fn time_of(target: Warmth, cycle: Cycle, now: Moment, temperature: Temperature) -> Moment {
  claim if is_just_fed(cycle, now) and temperature > 4 {
    result >= now and result == now + max(time_to_gain(target, temperature), 0s)
  }

  var earlier = Total { at: cycle.span.from, warmth: 0s }
  if target <= 0s { return earlier.at }

  for later in totals_until(cycle, now, temperature) {
    if later.warmth >= target {
      seconds = cycle.fridge.time_outside(earlier.at, later.at).seconds()
      (part, whole) = (target - earlier.warmth, later.warmth - earlier.warmth)
      taken = seconds.mul_div(part.micros(), whole.micros(), :ceiling) else panic("warmth grew")
      return cycle.fridge.when_outside_for(1s * taken, earlier.at, later.at)
    }

    earlier = later
  }

  earlier.at + time_to_gain(target - earlier.warmth, temperature)
}

// The total at each point of the curve, and then now. The jar is taken to have stayed at its last
// temperature, or at the `assumed` one if it has no readings.
fn totals_until(cycle: Cycle, now: Moment, assumed: Temperature) -> List<Total> {
  seen = List.filled_by(cycle.curve.size, index => {
    Total { at: cycle.curve[index].at, warmth: cycle.warmth[index] }
  })

  last = seen.last() else Total { at: cycle.span.from, warmth: 0s }
  if now <= last.at { return seen }

  temperature = cycle.curve.last()?.temperature else assumed
  unseen = gained(cycle.fridge.time_outside(last.at, now), temperature)
  seen + [Total { at: now, warmth: last.warmth + unseen }]
}
