// Works out cycles from the stored entries.
import ./core/curve { Point }
import ./core/cycle { Cycle, PeakTime }
import ./core/forecast { Forecast, is_just_fed, predict }
import ./core/fridge { Fridge, Place }
import ./core/learning { recent_peaks }
import ./core/plan { Action, is_best_first, is_possible, Option, option_for, ranked }
import ./core/reading { Reading, Temperature }
import ./core/recipe { NeededGrams, Recipe }
import ./core/schedule { Schedule }
import ./core/span { Span }
import ./state { State }

pub type History { state: read State, feeding_times: List<Moment> }
  claim @feeding_times.strictly_sorted((a, b) => a < b)
  claim every at: Moment {
    @feeding_times.has(at) == (@state.feedings.row(at) is not none)
  }

pub fn History.new(state: State) -> History {
  claim identical(result.state, state)

  History { state, feeding_times: state.feedings.all().keys() }
}

pub fn History.cycle(self, fed_at: Moment) -> Cycle {
  claim result.span.from == fed_at and is_between_feedings(@state, result.span)
  claim result
    == Cycle(result.span, readings_during(@state, result.span), fridge_during(@state, result.span))

  index = @feeding_times.find(fed_at) else panic("a cycle begins with a stored feeding")
  span = Span.after_event(@feeding_times, index)
  Cycle(span, readings_during(@state, span), fridge_during(@state, span))
}

// It runs from one stored feeding to the next, or has no end if that's the last.
spec fn is_between_feedings(state: State, span: Span) -> Bool {
  state.feedings.row(span.from) is not none
    and (if span.until is some(next) { span.from < next and state.feedings.row(next) is not none })
    and every at: Moment {
      if span.has(at) and at != span.from { state.feedings.row(at) is none }
    }
}

pub proof fn cycles_never_overlap(log: History, a: Moment, b: Moment, at: Moment) {
  require a != b
  claim if log.cycle(a) returns first and log.cycle(b) returns second {
    not (first.span.has(at) and second.span.has(at))
  }
}

// Every stored reading of that time, once and in order.
fn readings_during(state: State, span: Span) -> List<Point> {
  claim result.strictly_sorted((a, b) => a.at < b.at)
  claim every point in result {
    span.has(point.at)
      and state.readings.row(point.at)
        == Reading { height: point.height, temperature: point.temperature }
  }

  claim every at: Moment {
    if span.has(at) and state.readings.row(at) is not none {
      any point in result { point.at == at }
    }
  }

  rows = state.readings.all().from(span.from).before(span.until).to_list()
  prove every at: Moment {
    if span.has(at) and state.readings.row(at) is not none { rows.map(row => row.0).has(at) }
  }

  rows.map(((at, measured)) => Point {
    at,
    height: measured.height,
    temperature: measured.temperature,
  })
}

fn fridge_during(state: State, span: Span) -> Fridge {
  claim every at: Moment {
    if span.has(at) { result.has_jar(at) == was_chilled(state, at) }
  }

  Fridge(moves_during(state, span))
}

fn moves_during(state: State, span: Span) -> List<(Moment, Place)> {
  claim are_moves_for(state, span, result)

  last_before = state.moves.all().before(span.from).reversed().limit(1).to_list()
  during = state.moves.all().from(span.from).before(span.until).to_list()
  prove last_before.size <= 1 and every row in last_before { row.0 < span.from }
  prove every at: Moment {
    if at < span.from and state.moves.row(at) is not none {
      last_before.size == 1 and at <= last_before[0].0
    }
  }

  prove every row in during { span.has(row.0) }
  prove during.strictly_sorted((a, b) => a.0 < b.0)
  prove every at: Moment {
    if span.has(at) and state.moves.row(at) is not none { during.map(row => row.0).has(at) }
  }

  (last_before + during).map(((at, move)) => (at, move.to))
}

// They're stored moves in order, and include all of the span's and the last one before it.
spec fn are_moves_for(state: State, span: Span, moves: [(Moment, Place)]) -> Bool {
  moves.strictly_sorted((a, b) => a.0 < b.0)
    and (every move in moves { state.moves.row(move.0)?.to == move.1 })
    and (every at: Moment {
      if span.has(at) and state.moves.row(at) is not none {
        any move in moves { move.0 == at }
      }
    })
    and every at: Moment {
      if at < span.from and state.moves.row(at) is not none {
        moves.size > 0 and at <= moves[0].0 < span.from
      }
    }
}

spec fn is_last_move(state: State, moved_at: Moment, at: Moment) -> Bool {
  moved_at <= at and state.moves.row(moved_at) is not none and every later: Moment {
    if moved_at < later <= at { state.moves.row(later) is none }
  }
}

// The last stored move up to then was into the refrigerator.
spec fn was_chilled(state: State, at: Moment) -> Bool {
  any moved_at: Moment {
    is_last_move(state, moved_at, at) and state.moves.row(moved_at)?.to == :fridge
  }
}

// Which cycles are compared: those of feedings like this recipe, and either just the ones that rose
// in the refrigerator, or just the others.
pub data Kind { recipe: Recipe, rose_in_fridge: Bool }

// Peak times, trends and planned feedings all go by this kind, since a cycle that rose in the
// refrigerator would pass for a quick one.
pub fn Kind.on_counter(recipe: Recipe) -> Kind { Kind { recipe, rose_in_fridge: false } }

// The cycle rose where this kind does. Its feeding isn't compared.
fn Kind.rose_like(self, tried: Cycle) -> Bool { tried.rose_in_fridge == @rose_in_fridge }

// The observed peaks of that kind of cycle, newest first.
pub fn History.observed_peaks(self, kind: Kind, at_most: Size? = none) -> List<PeakTime> {
  claim every peak in result {
    any fed_at in @feeding_times { @similar_peak(fed_at, kind) == peak }
  }

  // No peak is taken to need no warmth, which would put a window at the moment of feeding.
  claim every peak in result { peak.warmth > 0s }

  // It leaves none out, except older ones once it has enough.
  claim any oldest in 0..=@feeding_times.size {
    result == @similar_peaks_since(oldest, kind) and (oldest == 0 or at_most == result.size)
  }

  claim if at_most is some(limit) { result.size <= limit }

  var peaks = List<PeakTime>()
  for index, fed_at in reverse @feeding_times {
    invariant peaks == @similar_peaks_since(index, kind)

    if at_most == peaks.size { break }
    if @similar_peak(fed_at, kind) is some(peak) { peaks.push(peak) }
  }

  peaks
}

// The observed peak of that feeding, if its cycle is of this kind.
fn History.similar_peak(self, fed_at: Moment, kind: Kind) -> PeakTime? {
  spec is_similar =
    @state.feedings.row(fed_at) is some(feeding) and feeding.recipe.is_like(kind.recipe)
  claim result
    == if is_similar and @cycle(fed_at).rose_in_fridge == kind.rose_in_fridge {
      @cycle(fed_at).peak_time()
    } else {
      none
    }

  stored = try @state.feedings.get(fed_at)
  if not stored.recipe.is_like(kind.recipe) { return none }

  similar = @cycle(fed_at)
  if kind.rose_like(similar) { similar.peak_time() } else { none }
}

spec fn History.similar_peaks_since(self, oldest: Int, kind: Kind) -> [PeakTime] {
  decreases @feeding_times.size - oldest

  fed_at = @feeding_times.get(oldest) else return []
  newer = @similar_peaks_since(oldest + 1, kind)
  if @similar_peak(fed_at, kind) is some(peak) { newer + [peak] } else { newer }
}

pub fn History.forecast(self, fed_at: Moment, now: Moment, planned: Temperature?) -> Forecast {
  claim @state.feedings.row(fed_at) is some(feeding)
    and result == predict(
      @cycle(fed_at),
      @observed_peaks(
        Kind { recipe: feeding.recipe, rose_in_fridge: @cycle(fed_at).rose_in_fridge },
        at_most: 20,
      ),
      now,
      planned,
    )

  current = @cycle(fed_at)
  predict(current, @peaks_like(current), now, planned)
}

// The peaks that this cycle's forecast goes by.
fn History.peaks_like(self, current: Cycle) -> List<PeakTime> {
  kind = Kind { recipe: @recipe(current.span.from), rose_in_fridge: current.rose_in_fridge }
  @observed_peaks(kind, at_most: recent_peaks)
}

fn History.recipe(self, fed_at: Moment) -> Recipe {
  @state.feedings.get(fed_at)?.recipe else panic("a cycle begins with a stored feeding")
}

// The ways to have the starter peak at the mixing time. `fed_at` is the latest feeding.
pub fn History.options(
  self,
  fed_at: Moment,
  schedule: Schedule,
  temperature: Temperature,
  need_g: NeededGrams?,
) -> List<Option> {
  // A plan never tells me to act in the past, after I mix, or when I'm not free.
  claim every option in result {
    if option.timing.at is some(at) {
      schedule.now <= schedule.first <= at <= schedule.last <= schedule.mix_at
    }
  }

  claim every option: Option {
    result.has(option)
      == (@unfed_option(fed_at, schedule, temperature) == option
        or any recipe in to_feed(@known_recipes(), need_g) {
          @feeding_option(recipe, schedule, temperature) == option
        })
  }

  // No feeding leaves me short.
  claim every option in result {
    if need_g is some(need) and option.action is :feed(recipe) | :take_out_and_feed(recipe) {
      recipe.total_g() >= need
    }
  }

  claim is_best_first(result, schedule.mix_at)

  var options = List<Option>()
  if @unfed_option(fed_at, schedule, temperature) is some(option) { options.push(option) }

  // Resizing comes first, since rounding can change which feedings are similar, and so the window.
  recipes = to_feed(@known_recipes(), need_g)
  options += recipes.filter_map(recipe => @feeding_option(recipe, schedule, temperature))
  ranked(options, schedule.mix_at)
}

// The known recipes, at the size that's needed. Rounding can make two of them the same.
fn to_feed(known: [Recipe], need_g: NeededGrams?) -> List<Recipe> {
  claim if need_g is none { result == known }
  claim if need_g is some(need) {
    (every recipe in known { result.has(recipe.resized(need)) }) and every sized in result {
      sized.total_g() >= need and any recipe in known { sized == recipe.resized(need) }
    }
  }

  need = need_g else return known
  var recipes = List<Recipe>()
  for recipe in known { recipes.push_unique(recipe.resized(need)) }
  recipes
}

// Letting the current cycle run on, out of the refrigerator.
fn History.unfed_option(
  self,
  fed_at: Moment,
  schedule: Schedule,
  temperature: Temperature,
) -> Option? {
  spec due = if was_chilled(@state, schedule.now) { Action.take_out } else { Action.wait }
  claim (result is not none)
    == is_possible(due, schedule, @forecast(fed_at, schedule.now, temperature))
  claim if result is some(option) {
    option.action == due and option.follows(@forecast(fed_at, schedule.now, temperature), schedule)
  }

  // This is `forecast`, without working out the cycles again for each temperature.
  current = @cycle(fed_at)
  peaks = @peaks_like(current)
  action: Action = if @is_chilled(schedule.now) { :take_out } else { :wait }
  option_for(
    action,
    schedule,
    temperature,
    planned => predict(current, peaks, schedule.now, planned),
  )
}

fn History.feeding_option(
  self,
  recipe: Recipe,
  schedule: Schedule,
  temperature: Temperature,
) -> Option? {
  spec due = if was_chilled(@state, schedule.now) {
    Action.take_out_and_feed(recipe)
  } else {
    Action.feed(recipe)
  }

  spec learned = @observed_peaks(Kind { recipe, rose_in_fridge: false }, at_most: 20)
  spec if_fed_now = predict(just_fed(schedule.now), learned, schedule.now, temperature)
  claim (result is not none) == (temperature >= 10 and not learned.is_empty())
  claim if result is some(option) {
    option.action == due and option.follows(if_fed_now, schedule)
  }

  fresh = just_fed(schedule.now)
  peaks = @observed_peaks(Kind.on_counter(recipe), at_most: recent_peaks)
  action: Action = if @is_chilled(schedule.now) {
    :take_out_and_feed(recipe)
  } else {
    :feed(recipe)
  }

  option_for(action, schedule, temperature, planned => predict(fresh, peaks, schedule.now, planned))
}

// Moving the window of a feeding right now gives just the forecast for a feeding at the later time.
pub proof fn a_planned_feeding_has_its_forecast(
  option: Option,
  schedule: Schedule,
  fed_now: Cycle,
  fed_later: Cycle,
  peaks: [PeakTime],
  temperature: Temperature,
) {
  require option.action is :feed(_) | :take_out_and_feed(_)
  require is_just_fed(fed_now, schedule.now)
  claim if option.timing.at is some(at)
      and is_just_fed(fed_later, at)
      and predict(fed_now, peaks, schedule.now, temperature) returns soonest
      and predict(fed_later, peaks, at, temperature) returns later
      and option.follows(soonest, schedule) {
    later == :expected(option.timing.window)
  }
}

// A cycle that begins then, on the counter.
fn just_fed(at: Moment) -> Cycle {
  claim is_just_fed(result, at)

  Cycle(Span { from: at, until: none }, [], Fridge([]))
}

const max_known_recipes = 10

// The recipes that have given an observed peak on the counter, newest first, with no two alike.
fn History.known_recipes(self) -> List<Recipe> {
  var known = List<Recipe>()
  for fed_at in reverse @feeding_times {
    if known.size == max_known_recipes { break }

    // Comparing recipes comes first, since it's much cheaper than working out a cycle.
    recipe = @recipe(fed_at)
    if known.any(taken => taken.is_like(recipe)) { continue }

    tried = @cycle(fed_at)
    if tried.outcome() is :observed and Kind.on_counter(recipe).rose_like(tried) {
      known.push(recipe)
    }
  }

  known
}

// The current cycle can't say, since its feeding may be dated a few minutes ahead.
fn History.is_chilled(self, now: Moment) -> Bool {
  claim result == was_chilled(@state, now)

  fridge_during(@state, Span { from: now, until: none }).has_jar(now)
}
