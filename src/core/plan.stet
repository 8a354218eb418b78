// The ways to have the starter peak when the baker wants to mix.
import ./forecast { coldest, Forecast, Window }
import ./reading { Temperature }
import ./recipe { Recipe }
import ./schedule { Schedule }

pub type Action = wait | take_out | feed(Recipe) | take_out_and_feed(Recipe)

// `at` is when to act, which waiting doesn't need.
pub data Option { action: Action, at: Moment?, window: Window, fits: Bool }

// The forecast is the one for acting right now.
pub fn option_for(take action: Action, schedule: Schedule, forecast: Forecast) -> Option? {
  :expected(soonest) = forecast else return none
  (at, window) = match action {
    :wait => (none, soonest)
    :take_out => try time_taking_out(soonest, schedule)
    :feed(_) | :take_out_and_feed(_) => time_feeding(soonest, schedule)
  }

  Option { action, at, window, fits: window.earliest <= schedule.mix_at <= window.latest }
}

// A time that has already come stays, since the jar has had that warmth.
fn time_taking_out(soonest: Window, schedule: Schedule) -> (Moment?, Window)? {
  now = schedule.now
  if soonest.likely <= now { return none }

  at = schedule.start_for(schedule.warm_up + (soonest.likely - now))
  (at, moved(soonest, time => if time > now { at + schedule.warm_up + (time - now) } else { time }))
}

fn time_feeding(soonest: Window, schedule: Schedule) -> (Moment?, Window) {
  at = schedule.start_for(soonest.likely - schedule.now)
  (at, moved(soonest, time => at + (time - schedule.now)))
}

fn moved(window: Window, to: fn(Moment) -> Moment) -> Window {
  Window {
    ..window,
    earliest: to(window.earliest),
    likely: to(window.likely),
    latest: to(window.latest),
  }
}

// Best first. Options that tie stay in the order that they came in.
pub fn ranked(options: [Option], mix_at: Moment) -> List<Option> {
  options.sorted_by(option => (not option.fits, (option.window.likely - mix_at).abs()))
}

pub type Status = fits | no_fit | learning | too_cold

pub fn status(options: [Option], temperature: Temperature) -> Status {
  if temperature < coldest { return :too_cold }
  if options.is_empty() { return :learning }
  if options.any(option => option.fits) { :fits } else { :no_fit }
}
