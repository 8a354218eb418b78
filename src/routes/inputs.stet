// Inputs that several routes share.
import error
import format
import url
import server/http { Later, Request }
import /src/core/reading { Celsius, Height, Mm, Temperature }
import /src/state { Feeding, State }

const max_clock_skew = 5m

// The time that an entry is saved under. It's a whole second, so that the time in a reply names the
// entry exactly.
pub fn entry_time(sent: Moment?, now: Moment) -> Moment {
  at = sent else now
  if at > now + max_clock_skew {
    fail error.bad_request("that time hasn't come yet", code: "in_the_future")
  }

  at.round_down(1s)
}

// These are floats because a sensor may send any number of places, as in 23.4375.
pub type SentHeight = F64 where 0.0 <= it <= 10_000.0, "must be 0 to 10000"
pub type SentTemperature = F64 where -1_000.0 <= it <= 1_000.0, "must be -1000 to 1000"
pub type PlannedTemperature = F64 where -100.0 <= it <= 200.0, "must be -100 to 200"

pub fn height(sent: SentHeight) -> Height {
  Mm.from_float(sent, :half_even) else panic("a sent height is in range")
}

pub fn temperature(sent: SentTemperature) -> Temperature {
  Celsius.from_float(sent, :half_even) else panic("a sent temperature is in range")
}

// Every route reads its query through this, since the library skips a name that it doesn't know.
pub fn read_query<T: http.Query + http.Input>(request: Request, query: Later<T>) -> T {
  known = format.names_of<T, http.InQuery>() catch _ { panic("a query is a record") }
  (_, sent) = request.target().cut('?')
  for param in url.parse_query(sent else "") {
    if not known.has(param.name) {
      fail error.with_field(
        error.bad_request("isn't a known field", code: "unknown_name"),
        param.name,
      )
    }
  }

  query.read()
}

// The feeding at that time, or the latest if no time is given.
pub fn chosen_feeding(state: State, at: Moment?) -> (Moment, Feeding) {
  fed_at = at
    else state.feedings.all().reversed().limit(1).keys().first()
    else fail error.new(404, "the starter hasn't been fed yet", code: "never_fed")
  (fed_at, error.found(state.feedings.get(fed_at)))
}

pub type PageSize = Int where 1 <= it <= 200
pub data Paging is http.Query { from: Text = "", limit: PageSize = 20 }
