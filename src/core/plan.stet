// The ways to have the starter peak when the baker wants to mix.
import ./forecast { coldest, Forecast, Window }
import ./reading { Temperature }
import ./schedule { Schedule }

pub type Action = wait

pub data Option { action: Action, window: Window, fits: Bool }

pub fn option_for(action: Action, schedule: Schedule, forecast: Forecast) -> Option? {
  :expected(window) = forecast else return none
  Option { action, window, fits: window.earliest <= schedule.mix_at <= window.latest }
}

pub type Status = fits | no_fit | learning | too_cold

pub fn status(options: [Option], temperature: Temperature) -> Status {
  if temperature < coldest { return :too_cold }
  if options.is_empty() { return :learning }
  if options.any(option => option.fits) { :fits } else { :no_fit }
}
