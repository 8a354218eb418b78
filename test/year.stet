// Sends the built server a year of readings, one a minute, in the largest batches that it takes.
// Then it's killed, and has to answer from what it saved. Last comes one very large cycle.
import exec
import json { Json }
import settings
import web

const weeks = 52
const minutes_in_week = 7 * 24 * 60
const token = "ann-0123456789abcdef"

data Feeding is Json { at: Moment, starter_g: Int, flour_g: Int, water_g: Int, flour: Text }
data Reading { at: Moment, height_mm: F64, temperature_c: F64 }
data Batch is Json { readings: List<Reading> }

fn start() -> exec.Child {
  program = settings.program("PROGRAM") else panic("PROGRAM isn't set")
  options = exec.Start {
    output: :pipe,
    env: [
      exec.Variable { name: "MEMBER_TOKENS", value: "ann:{token}" },
      exec.Variable { name: "SENSOR_TOKENS", value: "jar:jar-0123456789abcdef" },
    ],
    overrides: exec.any_environment(),
  }

  :started(server) = exec.start(program, options) else panic("the server didn't start")
  if Exec.stream(server, :output)?.next() is none { panic("the server didn't get ready") }
  server
}

// It doubles in five hours, stays there for half an hour, and sinks back in five more.
fn height(minute: Int) -> F64 { 50.0 + F64(min(minute, 630 - minute).clamp(0, 300)) / 6.0 }

fn feed(api: web.Client, at: Moment, flour: Str) {
  feeding = Feeding { at, starter_g: 50, flour_g: 50, water_g: 50, flour }
  _ = api.post_json<json.Tree>("/feedings", json.encode(feeding))
}

fn post_cycle(api: web.Client, fed_at: Moment, pace: Duration, count: Size, flour: Str = "rye") {
  feed(api, fed_at, flour)
  readings = List.filled_by(count, n => {
    Reading { at: fed_at + pace * n, height_mm: height(pace * n / 1m), temperature_c: 24.0625 }
  })

  for batch in readings.chunks(5_000) {
    _ = api.post_json<json.Tree>("/readings/batch", json.encode(Batch { readings: batch }))
  }
}

// How many options there are for mixing as far ahead as a plan allows.
fn count_options(api: web.Client, need_g: Int? = none) -> Int {
  mix_at = Clock.now() + 24h * 14
  plan = if need_g is some(need) {
    api.get_json<json.Tree>("/plan?mix_at={mix_at}&temperature_c=24&need_g={need}")
  } else {
    api.get_json<json.Tree>("/plan?mix_at={mix_at}&temperature_c=24")
  }

  plan.at("options").items().list().size
}

// The starter wasn't fed for five weeks, and its sensor posted every second.
fn check_long_cycle(api: web.Client, until: Moment) {
  seconds = 5 * minutes_in_week * 60
  fed_at = until - 1s * seconds
  post_cycle(api, fed_at, pace: 1s, count: seconds, flour: "spelt")

  cycle = api.get_json<json.Tree>("/cycles/{fed_at}")
  if cycle.at("readings").int() != seconds or cycle.at("outcome").text() != "observed" {
    panic("the long cycle is wrong")
  }

  // Every route that looks back at it has to answer too.
  feed(api, Clock.now(), "spelt")
  _ = api.get_json<json.Tree>("/cycles?limit=200")
  _ = api.get_json<json.Tree>("/forecast")
  _ = api.get_json<json.Tree>("/peak-times")
  _ = api.get_json<json.Tree>("/trend")
  if count_options(api) != 3 { panic("a plan should offer waiting, and both flours") }
  if count_options(api, need_g: 10_000) != 3 { panic("resizing should keep every option") }
}

fn main() {
  url = settings.url("URL") else panic("URL isn't set")
  api = web.Client { site: web.site(url), auth: web.bearer_from_secret(token, url) }
  var server = start()
  today = Clock.now().round_down(24h)
  for week in 1..=weeks {
    post_cycle(api, today - 1m * (minutes_in_week * week), pace: 1m, count: minutes_in_week)
  }

  _ = exec.stop(server, :kill, 0s)
  server = start()

  cycles = api.get_json<json.Tree>("/cycles?limit=200")
  var readings = 0
  for cycle in cycles.at("cycles").items() { readings += cycle.at("readings").int() }
  if readings != weeks * minutes_in_week { panic("a reading was lost or counted twice") }

  peak_times = api.get_json<json.Tree>("/peak-times")
  band = peak_times.at("temperatures").item(0)
  if band.at("cycles").int() != weeks { panic("a peak wasn't observed") }
  if band.at("typical_hours").float() != 4.95 {
    panic("the peak isn't the first point near the top")
  }

  if api.get_json<json.Tree>("/trend").at("trend").text() != "steady" {
    panic("the trend is wrong")
  }

  if api.get_json<json.Tree>("/forecast").at("status").text() != "peaked" {
    panic("the forecast is wrong")
  }

  if count_options(api) != 1 { panic("a plan should offer just the one recipe") }

  check_long_cycle(api, until: today - 1m * (minutes_in_week * weeks))
  if exec.stop(server, :term, 10s) is not :exited(0) { panic("the server didn't stop cleanly") }
}
