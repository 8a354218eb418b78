// The routes that show feeding cycles. A cycle's id is its feeding's time.
import error
import json { Json }
import server/http { Later, Request, Staff }
import server/verbs { Verbs }
import /src/core/cycle { Cycle, Outcome }
import /src/core/reading { Celsius, Mm }
import /src/core/shape { Peak }
import /src/history { History }
import /src/state { database, Feeding }
import ./feedings { FeedingView }
import ./inputs { Paging }
import ./outputs { hours, Hours }

pub fn add_routes(edit router: http.Router<Text>) {
  router.read("GET /cycles", list)
  router.read("GET /cycles/:at", show)
}

data PointView {
  at: Moment,
  hours: Hours,
  warmth_hours: Hours,
  height_mm: Mm,
  rise_percent: Int?,
  temperature_c: Celsius,
}

PointView is Json { writes_null = true }

fn point_view(cycle: Cycle, index: Size) -> PointView {
  point = cycle.curve[index]
  PointView {
    at: point.at,
    hours: hours(point.at - cycle.span.from),
    warmth_hours: hours(cycle.warmth[index]),
    height_mm: point.height,
    rise_percent: cycle.rise_percent(index),
    temperature_c: point.temperature,
  }
}

fn peak_view(cycle: Cycle, peak: Peak) -> PointView {
  PointView {
    ..point_view(cycle, peak.reached),
    height_mm: cycle.curve[peak.top].height,
    rise_percent: cycle.rise_percent(peak.top),
  }
}

data CycleView {
  feeding: FeedingView,
  ended_at: Moment?,
  readings: Int,
  outcome: Outcome,
  rose_in_fridge: Bool,
  start: PointView?,
  lag_end: PointView?,
  peak: PointView?,
  peak_confirmed_at: Moment?,
  collapse: PointView?,
  latest: PointView?,
  stirs: List<Moment>,
}

CycleView is Json { writes_null = true }

fn view(cycle: Cycle, feeding: Feeding) -> CycleView {
  curve = cycle.curve
  collapse = if cycle.peak is some(peak) {
    shape.find_collapse(curve, cycle.stirs, cycle.fridge, peak)
  } else {
    none
  }

  CycleView {
    feeding: feedings.view(cycle.span.from, feeding),
    ended_at: cycle.span.until,
    readings: cycle.reading_count,
    outcome: cycle.outcome(),
    rose_in_fridge: cycle.rose_in_fridge,
    start: if curve.is_empty() { none } else { point_view(cycle, 0) },
    lag_end: shape.find_lag_end(curve).map(index => point_view(cycle, index)),
    peak: cycle.peak.map(peak => peak_view(cycle, peak)),
    peak_confirmed_at: cycle.peak.map(peak => curve[peak.confirmed].at),
    collapse: collapse.map(index => point_view(cycle, index)),
    latest: if curve.is_empty() { none } else { point_view(cycle, curve.size - 1) },
    stirs: cycle.stir_times(),
  }
}

data Cycles { cycles: List<CycleView>, next: Text? }
Cycles is Json { writes_null = true }

fn list(_: Staff<Text>, request: Request, query: Later<Paging>) -> Cycles {
  paging = inputs.read_query(request, query)
  database.read(request, state => {
    log = History(state)
    page = state.feedings.all()
      .reversed()
      .page(paging.from, paging.limit, (at, feeding) => { some(view(log.cycle(at), feeding)) })

    Cycles { cycles: page.items, next: page.next }
  })
}

fn show(_: Staff<Text>, request: Request, at: Moment) -> CycleView {
  database.read(request, state => {
    feeding = error.found(state.feedings.get(at))
    view(History(state).cycle(at), feeding)
  })
}
