// Reads the replies about a history. A cycle's and a forecast's times are given in minutes after
// the feeding, and a plan's in minutes from now.
import time
import server/scenarios { Reply }
import ./requests { client, plan_path, scene_start }

pub fn moment_at(reply: Reply, path: Str) -> Moment {
  time.parse(reply.text_at(path)) else panic("not a time")
}

// The latest cycle, or the one that many before it. Both of the routes have to show it alike.
pub fn shown_cycle(back: Int = 0) -> Reply {
  listed = client("ann").get("/cycles")
  shown = client("ann").get("/cycles/{listed.text_at("cycles.{back}.feeding.at")}")
  expect shown.body == listed.json_at("cycles.{back}")
  shown
}

pub fn since_feeding(cycle: Reply, path: Str) -> Duration {
  moment_at(cycle, path) - moment_at(cycle, "feeding.at")
}

// Whole minutes are written as "204", and others as "116m15s".
fn minutes_at(reply: Reply, path: Str, since: Moment) -> Text {
  time = moment_at(reply, path) - since
  (minutes, rest) = (time / 1m, time - 1m * (time / 1m))
  if rest == 0s { "{minutes}" } else { "{minutes}m{rest.abs()}" }
}

// Its three times, and how many cycles they come from.
fn window_at(reply: Reply, path: Str, since: Moment) -> Text {
  times = ["earliest", "likely", "latest"].map(name => minutes_at(reply, "{path}.{name}", since))
  "{times.join(" ")} from {reply.int_at("{path}.cycles")}"
}

// Such as "learning", "peaked at 360" or "expected at 24.0 °C: 288 360 432 from 2".
pub fn forecast(query: Str = "") -> Text {
  reply = client("ann").get("/forecast{query}")
  fed_at = moment_at(reply, "fed_at")
  var line = reply.text_at("status")
  if reply.json_at("peaked_at") != "null" { line += " at {minutes_at(reply, "peaked_at", fed_at)}" }
  if reply.json_at("window") != "null" {
    line += " at {reply.json_at("window.temperature_c")} °C: {window_at(reply, "window", fed_at)}"
  }

  line
}

// A line for each band of temperature, such as "2 from 24 °C: 6.00 hours".
pub fn peak_times(query: Str = "") -> List<Text> {
  reply = client("ann").get("/peak-times{query}")
  List.filled_by(reply.int_at("temperatures.size"), i => {
    band = "temperatures.{i}"
    (cycles, from_c) = (reply.int_at("{band}.cycles"), reply.int_at("{band}.from_c"))
    "{cycles} from {from_c} °C: {reply.json_at("{band}.typical_hours")} hours"
  })
}

// The plan's status, and then a line for each option.
pub fn planned(mix_at: Int, more: Str = "", temperature: Str = "24") -> List<Text> {
  reply = client("ann").get(plan_path(mix_at, more, temperature))
  options = List.filled_by(reply.int_at("options.size"), i => describe(reply, "options.{i}"))
  [reply.text_at("status")] + options
}

fn describe(reply: Reply, option: Str) -> Text {
  var line = reply.text_at("{option}.action")
  if reply.json_at("{option}.recipe") != "null" {
    line += " {reply.int_at("{option}.recipe.starter_g")} g"
  }

  if reply.json_at("{option}.at") != "null" {
    line += " at {minutes_at(reply, "{option}.at", scene_start)}"
  }

  line += ": {window_at(reply, "{option}.window", scene_start)}"
  if reply.json_at("{option}.fits") == "true" { line += ", fits" }
  if reply.json_at("{option}.try_c") != "null" { line += ", try {reply.int_at("{option}.try_c")}" }
  line
}

// Each option's recipe, in a plan's order.
pub fn recipes(mix_at: Int, more: Str = "") -> List<Text> {
  reply = client("ann").get(plan_path(mix_at, more))
  List.filled_by(reply.int_at("options.size"), i => {
    recipe = "options.{i}.recipe"
    if reply.json_at(recipe) == "null" { return "null" }
    grams = ["starter_g", "flour_g", "water_g"].map(part => reply.json_at("{recipe}.{part}"))
    "{grams.join(", ")} of {reply.text_at("{recipe}.flour")}"
  })
}
