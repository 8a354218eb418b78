// Reads the replies about a history. A cycle's and a forecast's times are given in minutes after
// the feeding, and a plan's in minutes from now.
import time
import server/scenarios { Reply }
import ./requests { client }

pub fn moment_at(reply: Reply, path: Str) -> Moment {
  time.parse(reply.text_at(path)) else panic("not a time")
}

// The latest cycle, or the one that many before it. Both of the routes have to show it alike.
pub fn shown_cycle(back: Int = 0) -> Reply {
  listed = client("ann").get("/cycles")
  shown = client("ann").get("/cycles/{listed.text_at("cycles.{back}.feeding.at")}")
  expect shown.body == listed.json_at("cycles.{back}")
  shown
}

pub fn since_feeding(cycle: Reply, path: Str) -> Duration {
  moment_at(cycle, path) - moment_at(cycle, "feeding.at")
}
