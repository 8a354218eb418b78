// The routes for moves into and out of the refrigerator. A move's time is its id.
import error
import json { Json }
import server/http { Created, Later, Reply, Request, Response, Staff }
import server/verbs { Verbs }
import /src/core/fridge { Place }
import /src/state { database, Move }
import ./inputs { Paging }

pub fn add_routes(edit router: http.Router<Text>) {
  router.read("GET /moves", list)
  router.write("POST /moves", add)
  router.write("DELETE /moves/:at", remove)
}

data NewMove is Json { at: Moment?, to: Place }
data MoveView is Json { at: Moment, to: Place, by: Text }

data Moves { moves: List<MoveView>, next: Text? }
Moves is Json { writes_null = true }

fn list(_: Staff<Text>, request: Request, query: Later<Paging>) -> Moves {
  paging = inputs.read_query(request, query)
  database.read(request, state => {
    page = state.moves.all().reversed().page(paging.from, paging.limit, (at, move) => {
      some(MoveView { at, to: move.to, by: move.by })
    })

    Moves { moves: page.items, next: page.next }
  })
}

fn add(member: Staff<Text>, request: Request, new: NewMove) -> Response {
  database.write(request, member, (state, tx) => {
    at = inputs.entry_time(new.at, tx.now)
    if state.moves.has(at) {
      fail error.conflict("there's already a move at that time", code: "time_taken")
    }

    state.moves.insert(at, Move { to: new.to, by: tx.user_id })
    Created(MoveView { at, to: new.to, by: tx.user_id }).respond()
  })
}

fn remove(member: Staff<Text>, request: Request, at: Moment) -> Response {
  database.write(request, member, (state, _) => {
    if not state.moves.has(at) { fail error.not_found() }
    state.moves.remove(at)
    http.empty(204)
  })
}
