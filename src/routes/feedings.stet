// The routes for feedings. A feeding's time is its id.
import error
import json { Json }
import server/http { Created, Reply, Request, Response, Staff }
import server/verbs { Verbs }
import /src/core/recipe { Flour, Grams, Recipe }
import /src/state { database, Feeding }
import ./inputs

pub fn add_routes(edit router: http.Router<Text>) {
  router.write("POST /feedings", add)
  router.write("DELETE /feedings/:at", remove)
}

data NewFeeding is Json {
  at: Moment?,
  starter_g: Grams,
  flour_g: Grams,
  water_g: Grams,
  flour: Flour,
}

pub data FeedingView {
  at: Moment,
  by: Text,
  starter_g: Int,
  flour_g: Int,
  water_g: Int,
  flour: Text,
}

pub FeedingView is Json

pub fn view(at: Moment, feeding: Feeding) -> FeedingView {
  Recipe { starter_g, flour_g, water_g, flour } = feeding.recipe
  FeedingView { at, by: feeding.by, starter_g, flour_g, water_g, flour }
}

fn add(member: Staff<Text>, request: Request, new: NewFeeding) -> Response {
  database.write(request, member, (state, tx) => {
    NewFeeding { at: sent_at, starter_g, flour_g, water_g, flour } = new
    at = inputs.entry_time(sent_at, tx.now)
    if state.feedings.has(at) {
      fail error.conflict("there's already a feeding at that time", code: "time_taken")
    }

    feeding = Feeding { recipe: Recipe { starter_g, flour_g, water_g, flour }, by: tx.user_id }
    state.feedings.insert(at, feeding)
    Created(view(at, feeding)).respond()
  })
}

// For a feeding that was posted by mistake. Its readings go back to the cycle before it.
fn remove(member: Staff<Text>, request: Request, at: Moment) -> Response {
  database.write(request, member, (state, _) => {
    if not state.feedings.has(at) { fail error.not_found() }
    state.feedings.remove(at)
    http.empty(204)
  })
}
