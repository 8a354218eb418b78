// When the current cycle is likely to peak.
import ./curve { max_silence }
import ./cycle { Cycle, PeakTime }
import ./learning
import ./reading { Temperature }
import ./warmth { time_to_gain, Warmth }

// Below this, a degree either way moves the peak by many hours.
const coldest: Temperature = 10

pub data Window {
  earliest: Moment,
  likely: Moment,
  latest: Moment,
  temperature: Temperature,
  cycles: Size,
}

pub type Obstacle = refrigerated | no_recent_readings | too_cold | learning
pub type Forecast = peaked(Moment) | expected(Window) | overdue(Window) | unknown(Obstacle)

// `peaks` are those of similar feedings. The jar is taken to stay at its last temperature, unless
// the baker has `planned` another from now on.
pub fn predict(
  cycle: Cycle,
  peaks: [PeakTime],
  now: Moment,
  planned: Temperature? = none,
) -> Forecast {
  claim (result is :peaked(_)) == (cycle.peak is not none)
  claim if result is :expected(_) | :overdue(_) { not peaks.is_empty() }
  claim if result is :peaked(at) and cycle.peak is some(peak) { at == cycle.curve[peak.top].at }
  claim if result is :expected(given) | :overdue(given) {
    learning.warmth_needed(peaks, given.temperature) is some(needs)
      and given.cycles == needs.cycles
      and any resumed_at: Moment {
        given.earliest == time_of(needs.least, cycle, resumed_at, given.temperature)
          and given.likely == time_of(needs.likely, cycle, resumed_at, given.temperature)
          and given.latest == time_of(needs.most, cycle, resumed_at, given.temperature)
      }
  }

  if cycle.peak is some(peak) { return :peaked(cycle.curve[peak.top].at) }
  if planned is none and cycle.fridge.has_jar(now) { return :unknown(:refrigerated) }

  seen_at = cycle.curve.last()?.at else cycle.span.from
  unseen = cycle.fridge.time_outside(seen_at, now)
  if unseen > max_silence { return :unknown(:no_recent_readings) }

  temperature =
    planned else cycle.curve.last()?.temperature else return :unknown(:no_recent_readings)
  if temperature < coldest { return :unknown(:too_cold) }

  needed = learning.warmth_needed(peaks, temperature) else return :unknown(:learning)
  window = Window {
    earliest: time_of(needed.least, cycle, now - unseen, temperature),
    likely: time_of(needed.likely, cycle, now - unseen, temperature),
    latest: time_of(needed.most, cycle, now - unseen, temperature),
    temperature,
    cycles: needed.cycles,
  }

  if now > window.latest { :overdue(window) } else { :expected(window) }
}

// When the cycle had this much warmth, or else when it will, if it gains the rest from
// `resumed_at`.
fn time_of(target: Warmth, cycle: Cycle, resumed_at: Moment, temperature: Temperature) -> Moment {
  if cycle.warmth.find_where(so_far => so_far >= target) is some(index) {
    return cycle.curve[index].at
  }

  resumed_at + time_to_gain(target - (cycle.warmth.last() else 0s), temperature)
}
