// Units and views that several replies share.
import /src/core/forecast { Window }
import /src/core/reading { Celsius }

pub type Hours = Decimal(2)

pub fn hours(time: Duration) -> Hours {
  Hours.from_ratio(time.seconds(), 3_600, :half_even) else panic("any duration fits")
}

pub data WindowView {
  earliest: Moment,
  likely: Moment,
  latest: Moment,
  temperature_c: Celsius,
  cycles: Int,
}

pub fn window_view(window: Window) -> WindowView {
  Window { earliest, likely, latest, temperature, cycles } = window
  WindowView { earliest, likely, latest, temperature_c: temperature, cycles }
}
