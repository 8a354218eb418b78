// The routes that compare similar feedings.
import json { Json }
import server/http { Later, Request, Staff }
import server/verbs { Verbs }
import /src/core/learning
import /src/history { History, Kind }
import /src/state { database }
import ./feedings { FeedingView }
import ./inputs { chosen_feeding, PlannedTemperature }
import ./outputs { hours, Hours, window_view, WindowView }

pub fn add_routes(edit router: http.Router<Text>) {
  router.read("GET /peak-times", show_peak_times)
  router.read("GET /forecast", show_forecast)
  router.read("GET /trend", show_trend)
}

data Comparison is http.Query { like: Moment? }

data BandView {
  from_c: Int,
  below_c: Int,
  cycles: Int,
  shortest_hours: Hours,
  typical_hours: Hours,
  longest_hours: Hours,
}

data PeakTimesView is Json { like: FeedingView, temperatures: List<BandView> }

fn show_peak_times(_: Staff<Text>, request: Request, query: Later<Comparison>) -> PeakTimesView {
  comparison = inputs.read_query(request, query)
  database.read(request, state => {
    (fed_at, feeding) = chosen_feeding(state, comparison.like)
    bands = learning.by_temperature(History(state).observed_peaks(Kind.on_counter(feeding.recipe)))
    PeakTimesView {
      like: feedings.view(fed_at, feeding),
      temperatures: bands.map(band => BandView {
        from_c: band.from_degrees,
        below_c: band.from_degrees + learning.band_degrees,
        cycles: band.cycles,
        shortest_hours: hours(band.shortest),
        typical_hours: hours(band.typical),
        longest_hours: hours(band.longest),
      }),
    }
  })
}

data ForecastQuery is http.Query { temperature_c: PlannedTemperature? }

data ForecastView {
  fed_at: Moment,
  status: Text,
  window: WindowView? = none,
  peaked_at: Moment? = none,
}

ForecastView is Json { writes_null = true }

fn show_forecast(_: Staff<Text>, request: Request, query: Later<ForecastQuery>) -> ForecastView {
  asked = inputs.read_query(request, query)
  now = Clock.now().round_down(1s)
  planned = asked.temperature_c.map(inputs.temperature)
  database.read(request, state => {
    (fed_at, _) = chosen_feeding(state, none)
    match History(state).forecast(fed_at, now, planned) {
      :peaked(at) => ForecastView { fed_at, status: "peaked", peaked_at: at }
      :expected(window) => ForecastView { fed_at, status: "expected", window: window_view(window) }
      :overdue(window) => ForecastView { fed_at, status: "overdue", window: window_view(window) }
      :unknown(obstacle) => ForecastView { fed_at, status: obstacle.name }
    }
  })
}

data TrendView {
  like: FeedingView,
  trend: Text,
  recent_warmth_hours: Hours?,
  earlier_warmth_hours: Hours?,
}

TrendView is Json { writes_null = true }

fn show_trend(_: Staff<Text>, request: Request, query: Later<Comparison>) -> TrendView {
  comparison = inputs.read_query(request, query)
  database.read(request, state => {
    (fed_at, feeding) = chosen_feeding(state, comparison.like)
    kind = Kind.on_counter(feeding.recipe)
    trend = learning.trend(History(state).observed_peaks(kind, at_most: learning.recent_peaks))
    TrendView {
      like: feedings.view(fed_at, feeding),
      trend: if trend is some(known) { known.direction.name } else { "learning" },
      recent_warmth_hours: trend.map(known => hours(known.recent)),
      earlier_warmth_hours: trend.map(known => hours(known.earlier)),
    }
  })
}
