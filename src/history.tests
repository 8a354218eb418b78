// Compares plans with a slow model, which really feeds a copy of the starter and asks for its
// forecast. Now is minute 0.
import random { Rng }
import ./core/forecast { Window }
import ./core/jars { minute, through }
import ./core/plan { Timing }
import ./core/reading { Celsius }
import ./state { Feeding, Move }

const now = minute(0)

data Wish {
  mix_at: Moment,
  free_from: Moment,
  free_until: Moment,
  warm_up_minutes: Int,
  is_chilled: Bool,
  need_g: NeededGrams?,
}

fn Wish.can_act(self, at: Moment) -> Bool {
  now <= at <= @mix_at and @free_from <= at <= @free_until
}

// The time when the baker can act that's nearest to this one.
fn Wish.nearest(self, ideal: Moment) -> Moment {
  ends = [ideal, now, @mix_at, @free_from, @free_until]
  ends.filter(at => @can_act(at)).min_by(at => (at - ideal).abs()) else panic("never free")
}

fn Wish.is_met_by(self, timing: Timing?) -> Bool {
  timing is some(given) and given.window.earliest <= @mix_at <= given.window.latest
}

fn latest_forecast(state: State, at: Moment, temperature: Temperature) -> Forecast {
  fed_at = state.feedings.all().keys().last() else panic("never fed")
  History(state).forecast(fed_at, at, temperature)
}

fn window_if_fed(state: State, recipe: Recipe, at: Moment, temperature: Temperature) -> Window? {
  var fed = copy state
  fed.feedings.put(at, Feeding { recipe, by: "ann" })
  fed.moves.put(at, Move { to: :counter, by: "ann" })
  if latest_forecast(fed, at, temperature) is :expected(window) { window } else { none }
}

fn model_timing(state: State, wish: Wish, action: Action, temperature: Temperature) -> Timing? {
  if action is :feed(recipe) | :take_out_and_feed(recipe) {
    rise = (try window_if_fed(state, recipe, now, temperature)).likely - now
    at = wish.nearest(wish.mix_at - rise)
    return Timing { at, window: try window_if_fed(state, recipe, at, temperature) }
  }

  forecast = latest_forecast(state, now, temperature)
  (:expected(window) | :overdue(window)) = forecast else return none
  if action is :wait {
    return if forecast is :expected(_) { Timing { at: none, window } } else { none }
  }

  if window.likely <= now { return none }
  warm_up = 1m * wish.warm_up_minutes
  at = wish.nearest(now + (wish.mix_at - window.likely) - warm_up)
  times = [window.earliest, window.likely, window.latest].map(time => if time > now {
    time + (at - now) + warm_up
  } else {
    time
  })

  Timing { at, window: Window { ..window, earliest: times[0], likely: times[1], latest: times[2] } }
}

fn model_recipes(state: State) -> List<Recipe> {
  var known = List<Recipe>()
  for (fed_at, feeding) in state.feedings.all().reversed().to_list() {
    tried = History(state).cycle(fed_at)
    is_new = known.all(taken => not feeding.recipe.is_like(taken))
    if tried.outcome() == :observed and not tried.rose_in_fridge and is_new {
      known.push(feeding.recipe)
    }
  }

  known.first_items(10)
}

// Adds a gram at a time to each part, until it has its share of what's needed.
fn model_resized(recipe: Recipe, need_g: Int) -> Recipe {
  parts = [recipe.starter_g, recipe.flour_g, recipe.water_g]
  sized = parts.map(part => {
    var grams = 0
    while grams * parts.sum() < part * need_g { grams += 1 }
    grams
  })

  Recipe { ..recipe, starter_g: sized[0], flour_g: sized[1], water_g: sized[2] }
}

fn model_options(state: State, wish: Wish, temperature: Temperature) -> List<Option> {
  var actions: List<Action> = [if wish.is_chilled { :take_out } else { :wait }]
  for known in model_recipes(state) {
    recipe = if wish.need_g is some(need) { model_resized(known, need) } else { known }
    action: Action = if wish.is_chilled { :take_out_and_feed(recipe) } else { :feed(recipe) }
    if not actions.has(action) { actions.push(action) }
  }

  nearest_first = List
    .filled_by(23, n => 10 + n)
    .sorted_by(degrees => ((Celsius.units(degrees * 10) - temperature).abs(), degrees))
  options = actions.filter_map(action => {
    timing = try model_timing(state, wish, action, temperature)
    fits = wish.is_met_by(timing)
    try_degrees = nearest_first.first_where(degrees => {
      not fits and wish.is_met_by(model_timing(state, wish, action, Celsius.units(degrees * 10)))
    })

    some(Option { action, timing, fits, try_degrees })
  })

  by_nearness = options.sorted_by(option => (option.timing.window.likely - wish.mix_at).abs())
  by_nearness.filter(option => option.fits) + by_nearness.filter(option => not option.fits)
}

// Adds a cycle that ends at that minute, and returns when it began. It may be cut short, and may go
// into the refrigerator, where it rises as it would have outside. The current one stays there.
fn add_drawn_cycle(edit state: State, end: Int, edit rng: Rng) -> Int {
  top = 250 + rng.below(150)
  length = if end == 0 or rng.below(5) == 0 { 1 + rng.below(top + 200) } else { top + 300 }
  fed_at = end - length
  starter_g = [10, 32, 40, 50, 50, 50][rng.below(6)]
  recipe = Recipe { starter_g, flour_g: 50, water_g: 50, flour: "rye" }
  state.feedings.put(minute(fed_at), Feeding { recipe, by: "ann" })
  state.moves.put(minute(fed_at), Move { to: :counter, by: "ann" })

  if end == 0 and rng.below(2) == 0 {
    state.moves.put(minute(-rng.below(min(length, 30))), Move { to: :fridge, by: "ann" })
  } else if length > 160 and rng.below(4) == 0 {
    state.moves.put(minute(fed_at + 100), Move { to: :fridge, by: "ann" })
    state.moves.put(minute(fed_at + 160), Move { to: :counter, by: "ann" })
  }

  temperature = Celsius.units(200 + rng.below(80))
  for point in through([(0, 50), (90, 50), (top, 110), (top + 300, 70)], 15) {
    if point.at >= minute(length) { break }
    state.readings.put(point.at + 1m * fed_at, Reading { height: point.height, temperature })
  }

  fed_at
}

fn drawn_wish(state: State, edit rng: Rng) -> Wish {
  seconds = 1 + rng.below([15_000, 100_000, 14 * 86_400][rng.below(3)])
  free_at = now + 1s * rng.below(seconds + 1)
  last_move = state.moves.all().to_list().last_where(((at, _)) => at <= now)
  Wish {
    mix_at: now + 1s * seconds,
    free_from: free_at - 1s * rng.below(seconds * 2),
    free_until: free_at + 1s * rng.below(seconds * 2),
    warm_up_minutes: rng.below(241),
    is_chilled: last_move?.1.to == :fridge,
    need_g: none,
  }
}

test "a plan agrees with the model, and so with the forecast" (seed: u64) {
  var rng = random.new(seed), state = State {}, end = 0
  for _ in 0..=rng.below(14) { end = add_drawn_cycle(edit state, end, edit rng) }

  (wish, temperature) = (drawn_wish(state, edit rng), Celsius.units(80 + rng.below(280)))
  schedule = Schedule(now, wish.mix_at, wish.free_from, wish.free_until, wish.warm_up_minutes)
  fed_at = state.feedings.all().keys().last() else panic("never fed")

  // Rounding changes a recipe's proportions most when little is needed.
  needed: NeededGrams = 10 + rng.below([10, 50, 9_991][rng.below(3)])
  for need_g in [none, some(needed)] {
    expect History(state).options(fed_at, schedule, temperature, need_g)
      == model_options(state, Wish { ..wish, need_g }, temperature)
  }
}
