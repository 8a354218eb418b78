// The route that plans backward from a mixing time.
import error
import json { Json }
import server/http { Later, Request, Staff }
import server/verbs { Verbs }
import /src/core/plan { Option, Status }
import /src/core/recipe { NeededGrams, Recipe }
import /src/core/schedule { Schedule, usual_warm_up, WarmUpMinutes }
import /src/history { History }
import /src/state { database }
import ./inputs { chosen_feeding, PlannedTemperature }
import ./outputs { window_view, WindowView }

pub fn add_routes(edit router: http.Router<Text>) { router.read("GET /plan", show) }

data Wish {
  mix_at: Moment,
  temperature_c: PlannedTemperature,
  free_from: Moment?,
  free_until: Moment?,
  warm_up_minutes: WarmUpMinutes = usual_warm_up,
  need_g: NeededGrams?,
}

// A blank `free_until` mustn't pass for being free all night.
Wish is http.Query { null_is_none = false }

fn Wish.schedule(self, now: Moment) -> Schedule {
  Schedule(
    now.round_down(1s),
    @mix_at.round_down(1s),
    @free_from.map(at => at.round_down(1s)),
    @free_until.map(at => at.round_down(1s)),
    @warm_up_minutes,
  ) catch reason {
    fail match reason {
      :mixing_out_of_range =>
        error.bad_request("mix_at must be in the next 14 days", code: "mixing_out_of_range")
      :never_free => error.bad_request("that leaves no moment to act", code: "never_free")
    }
  }
}

data OptionView {
  action: Text,
  at: Moment?,
  recipe: Recipe?,
  window: WindowView,
  fits: Bool,
  try_c: Int?,
}

OptionView is Json { writes_null = true }

fn option_view(option: Option) -> OptionView {
  Option { action, timing, fits, try_degrees } = option
  (name, recipe): (Str, Recipe?) = match action {
    :wait => ("wait", none)
    :take_out => ("take_out", none)
    :feed(recipe) => ("feed", recipe)
    :take_out_and_feed(recipe) => ("take_out_and_feed", recipe)
  }

  OptionView {
    action: name,
    at: timing.at,
    recipe,
    window: window_view(timing.window),
    fits,
    try_c: try_degrees,
  }
}

data PlanView is Json { mix_at: Moment, status: Status, options: List<OptionView> }

fn show(_: Staff<Text>, request: Request, query: Later<Wish>) -> PlanView {
  wish = inputs.read_query(request, query)
  schedule = wish.schedule(Clock.now())
  temperature = inputs.temperature(wish.temperature_c)
  database.read(request, state => {
    (fed_at, _) = chosen_feeding(state, none)
    options = History(state).options(fed_at, schedule, temperature, wish.need_g)
    PlanView {
      mix_at: schedule.mix_at,
      status: plan.status(options, temperature),
      options: options.map(option_view),
    }
  })
}
