// Works out cycles from the stored entries.
import ./core/curve { Point }
import ./core/cycle { Cycle, PeakTime }
import ./core/fridge { Fridge }
import ./core/recipe { Recipe }
import ./core/span { Span }
import ./state { State }

pub type History { state: read State, feeding_times: List<Moment> }

pub fn History.new(state: State) -> History {
  History { state, feeding_times: state.feedings.all().keys() }
}

pub fn History.cycle(self, fed_at: Moment) -> Cycle {
  index = @feeding_times.find(fed_at) else panic("a cycle begins with a stored feeding")
  span = Span.after_event(@feeding_times, index)
  readings = @state.readings.all().from(span.from).before(span.until).map(row => {
    measured = row.value()
    Point { at: row.key(), height: measured.height, temperature: measured.temperature }
  })

  Cycle(span, readings, fridge_during(@state, span))
}

// The observed peaks of feedings like this recipe, newest first.
pub fn History.observed_peaks(self, recipe: Recipe, at_most: Int? = none) -> List<PeakTime> {
  var peaks = List<PeakTime>()
  for row in @state.feedings.all().reversed() {
    if at_most == peaks.size { break }
    if not row.value().recipe.is_like(recipe) { continue }
    if @cycle(row.key()).peak_time() is some(peak) { peaks.push(peak) }
  }

  peaks
}

fn fridge_during(state: State, span: Span) -> Fridge {
  last_before = state.moves.all().before(span.from).reversed().limit(1).to_list()
  during = state.moves.all().from(span.from).before(span.until).to_list()
  Fridge((last_before + during).map(((at, move)) => (at, move.to)))
}
