// The ways to have the starter peak when the baker wants to mix.
import ./forecast { coldest, Forecast, Window }
import ./reading { Celsius, Temperature }
import ./recipe { Recipe }
import ./schedule { Schedule }

pub type Action = wait | take_out | feed(Recipe) | take_out_and_feed(Recipe)

// `at` is when to act, which waiting doesn't need.
pub data Timing { at: Moment?, window: Window }

pub data Option { action: Action, timing: Timing, fits: Bool, try_degrees: Int? }

// `forecast_at` gives the forecast for acting right now, with the jar at that temperature.
pub fn option_for(
  take action: Action,
  schedule: Schedule,
  temperature: Temperature,
  forecast_at: fn(Temperature) -> Forecast,
) -> Option? {
  claim (result is not none) == is_possible(action, schedule, forecast_at(temperature))
  claim if result is some(option) {
    option.action == action and option.follows(forecast_at(temperature), schedule)
  }

  timing = try timing_of(action, schedule, forecast_at(temperature))
  if timing.fits(schedule) {
    return Option { action, timing, fits: true, try_degrees: none }
  }

  try_degrees = nearest_degree(temperature, other => {
    timing_of(action, schedule, forecast_at(other)) is some(retimed) and retimed.fits(schedule)
  })

  Option { action, timing, fits: false, try_degrees }
}

fn Timing.fits(self, schedule: Schedule) -> Bool {
  @window.earliest <= schedule.mix_at <= @window.latest
}

// Every degree is tried, since a window goes by other peaks at another temperature.
fn nearest_degree(temperature: Temperature, would_fit: fn(Temperature) -> Bool) -> Int? {
  var fitting = List<Int>()
  for degrees in 10..=32 {
    if would_fit(Celsius.units(degrees * 10)) { fitting.push(degrees) }
  }

  fitting.min_by(degrees => (degrees * 10 - temperature.units).abs())
}

fn timing_of(action: Action, schedule: Schedule, forecast: Forecast) -> Timing? {
  claim (result is not none) == is_possible(action, schedule, forecast)
  claim if result is some(timing) {
    forecast is :expected(soonest)
      and is_best_time(timing, action, schedule)
      and is_delayed(timing, soonest, action, schedule)
  }

  :expected(soonest) = forecast else return none
  match action {
    :wait => Timing { at: none, window: soonest }
    :take_out => time_taking_out(soonest, schedule)
    :feed(_) | :take_out_and_feed(_) => time_feeding(soonest, schedule)
  }
}

// A time that has already come stays, since the jar has had that warmth.
fn time_taking_out(soonest: Window, schedule: Schedule) -> Timing? {
  now = schedule.now
  if soonest.likely <= now { return none }

  at = schedule.start_for(schedule.warm_up + (soonest.likely - now))
  warm_at = at + schedule.warm_up
  Timing {
    at,
    window: moved(soonest, time => if time > now { warm_at + (time - now) } else { time }),
  }
}

fn time_feeding(soonest: Window, schedule: Schedule) -> Timing {
  at = schedule.start_for(soonest.likely - schedule.now)
  Timing { at, window: moved(soonest, time => at + (time - schedule.now)) }
}

fn moved(window: Window, to: fn(Moment) -> Moment) -> Window {
  Window {
    ..window,
    earliest: to(window.earliest),
    likely: to(window.likely),
    latest: to(window.latest),
  }
}

// Best first. Options that tie stay in the order that they came in.
pub fn ranked(options: [Option], mix_at: Moment) -> List<Option> {
  claim is_permutation(result, options) and is_best_first(result, mix_at)

  options.sorted_by(option => (not option.fits, (option.timing.window.likely - mix_at).abs()))
}

pub type Status = fits | no_fit | learning | too_cold

pub fn status(options: [Option], temperature: Temperature) -> Status {
  if temperature < coldest { return :too_cold }
  if options.is_empty() { return :learning }
  if options.any(option => option.fits) { :fits } else { :no_fit }
}

// The rest is what `option_for` and `ranked` promise. It shares no helper with the code above.

pub spec fn is_possible(action: Action, schedule: Schedule, forecast: Forecast) -> Bool {
  forecast is :expected(soonest) and (if action is :take_out { soonest.likely > schedule.now })
}

// The forecast is the one for acting right now.
pub spec fn Option.follows(self, forecast: Forecast, schedule: Schedule) -> Bool {
  forecast is :expected(soonest)
    and is_best_time(@timing, @action, schedule)
    and is_delayed(@timing, soonest, @action, schedule)
    and @fits == (@timing.window.earliest <= schedule.mix_at <= @timing.window.latest)
}

// The baker is free then, and the peak misses the mixing time only if there's no acting any sooner,
// or any later.
spec fn is_best_time(timing: Timing, action: Action, schedule: Schedule) -> Bool {
  at = timing.at else return action is :wait
  action is not :wait
    and schedule.first <= at <= schedule.last
    and (if timing.window.likely > schedule.mix_at { at == schedule.first })
    and (if timing.window.likely < schedule.mix_at { at == schedule.last })
}

// Its window differs from the soonest one only by the wait and the warm-up.
spec fn is_delayed(timing: Timing, soonest: Window, action: Action, schedule: Schedule) -> Bool {
  at = timing.at else return timing.window == soonest
  timing.window == Window {
    ..soonest,
    earliest: delayed(soonest.earliest, at, action, schedule),
    likely: delayed(soonest.likely, at, action, schedule),
    latest: delayed(soonest.latest, at, action, schedule),
  }
}

spec fn delayed(time: Moment, at: Moment, action: Action, schedule: Schedule) -> Moment {
  wait = at - schedule.now
  if action is not :take_out { return time + wait }
  if time > schedule.now { time + wait + schedule.warm_up } else { time }
}

pub spec fn is_best_first(options: [Option], mix_at: Moment) -> Bool {
  every i in 1..options.size { may_lead(options[i - 1], options[i], mix_at) }
}

spec fn may_lead(option: Option, next: Option, mix_at: Moment) -> Bool {
  if option.fits != next.fits { return option.fits }
  (option.timing.window.likely - mix_at).abs() <= (next.timing.window.likely - mix_at).abs()
}
