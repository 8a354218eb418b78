// These tests run the real server on a simulated network, disk and clock. Each begins just after
// 2027-03-01T09:00:00Z.
import json
import tasks
import time
import server/access_test { Customer }
import server/request_search
import server/scenarios { Reply, TestClient, anonymous, as_user, kill, power_loss, start, wait }
import ./core/jars { minute, through, typical, with_spikes, with_temperature }
import ./core/curve { Point }
import ./core/reading { Celsius, Height, Mm, Temperature }
import ./scenes/replies { planned, recipes }
import ./scenes/requests {
  free, plan_path, client, feed, feeding_json, in_minutes, move_jar, post_batch, reading_json,
  scene_start,
}

with scenarios

pub fn with_server(scene: fn()) {
  members = "MEMBER_TOKENS=ann:ann-0123456789abcdef,bo:bo-0123456789abcdef"
  scenarios.run(main, settings: [members, "SENSOR_TOKENS=jar:jar-0123456789abcdef"], scene)
}

test "only a member can post a feeding" {
  with_server(() => {
    body = feeding_json("2027-03-01T08:00:00Z")
    expect anonymous().post("/feedings", body).status() == 401
    expect client("eve").post("/feedings", body).status() == 401
    expect client("jar").post("/feedings", body).status() == 403
    expect client("bo").post("/feedings", body).text_at("by") == "bo"
  })
}

fn hours_ago(hours: Int) -> Text { "{scene_start - 1h * hours}" }

// Posts a made-up jar's readings, as if they began that many hours ago. Those still to come are
// left out.
fn post_jar(hours: Int, points: [Point]) {
  sent = points.filter_map(point => {
    at = scene_start - 1h * hours + (point.at - Moment.epoch())
    if at > Clock.now() { return none }
    some(reading_json("{at}", F64(point.height.units) / 10.0, F64(point.temperature.units) / 10.0))
  })

  expect post_batch(sent).status() == 200
}

// A cycle that lasts that many hours, and may be in the refrigerator from minute 60 to 7260.
data Jar { hours: Int, readings: List<Point>, is_chilled: Bool = false }

fn plain() -> Jar {
  Jar { hours: 17, readings: through([(0, 50), (120, 50), (360, 110), (420, 110), (1020, 50)]) }
}

// Posts the current cycle, which began that many hours ago, and the ones that led up to it.
fn post_history(earlier: [Jar], current: Jar, hours: Int) {
  expect feed(hours_ago(hours)).status() == 201
  post_jar(hours, current.readings)
  if current.is_chilled {
    expect move_jar(hours_ago(hours - 1), "fridge").status() == 201
    expect move_jar(hours_ago(hours - 121), "counter").status() == 201
  }

  if earlier.last() is some(last) {
    post_history(earlier[..earlier.size - 1], last, hours + last.hours)
  }
}

// The window is that many minutes after the feeding, at 24 °C, and comes from two cycles.
fn expect_window(earliest: Int, likely: Int, latest: Int) {
  forecast = client("ann").get("/forecast")
  fed_at = time.parse(forecast.text_at("fed_at")) else panic("not a time")
  for (name, minutes) in [("earliest", earliest), ("likely", likely), ("latest", latest)] {
    expect time.parse(forecast.text_at("window.{name}")) == fed_at + 1m * minutes
  }

  expect forecast.json_at("window.temperature_c") == "24.0"
    and forecast.int_at("window.cycles") == 2
}

fn post_odd_temperature(temperature: Temperature) {
  current = Jar { ..plain(), readings: with_temperature(plain().readings, 105, 120, temperature) }
  post_history([plain(), plain()], current, hours: 2)
}

test "a faulty thermometer doesn't move the window, and its readings are listed as posted" {
  temperature = each(Temperature(85), Temperature(-50), Temperature(60.1), Temperature(-20.1))
  with_server(() => {
    post_odd_temperature(temperature)
    expect_window(288, 360, 432)
    expect client("ann").get("/readings").json_at("readings.0.temperature_c") == "{temperature}"
    expect client("ann").get("/forecast?temperature_c=85").json_at("window.temperature_c") == "85.0"
  })
}

test "readings of 60 °C are believed" {
  with_server(() => {
    post_odd_temperature(60)
    forecast = client("ann").get("/forecast")
    expect ["earliest", "likely", "latest"].map(name => forecast.text_at("window.{name}"))
      == ["2027-03-01T10:18:22.000Z", "2027-03-01T10:55:06.000Z", "2027-03-01T11:31:50.000Z"]
    expect forecast.json_at("window.temperature_c") == "60.0"
  })
}

fn minutes_at(reply: Reply, path: Str) -> F64 {
  at = time.parse(reply.text_at(path)) else panic("not a time")
  (at - scene_start).float_seconds() / 60.0
}

// A feeding and its cycle, which ends at the last corner.
data Fed {
  corners: List<(Int, Int)>,
  starter_g: Int = 50,
  flour_g: Int = 50,
  water_g: Int = 50,
  flour: Text = "rye",
  chilled_from: Int? = none,  // It goes into the refrigerator at that minute, and stays.
  is_silent_inside: Bool = false,
}

const quick = Fed { corners: [(0, 50), (120, 50), (360, 110), (420, 110), (1020, 50)] }

// Each feeding comes as the cycle before it ends, and the last cycle ends now.
fn post_feedings(history: [Fed]) {
  var fed_at = 0
  for fed in reverse history {
    end = fed.corners[fed.corners.size - 1].0
    fed_at -= end
    feeding = json.object()
      .put("at", in_minutes(fed_at))
      .put("starter_g", fed.starter_g)
      .put("flour_g", fed.flour_g)
      .put("water_g", fed.water_g)
      .put("flour", fed.flour)
    expect client("ann").post("/feedings", feeding.finish()).status() == 201

    var readings = through(fed.corners)
    if fed.chilled_from is some(minutes) {
      expect move_jar(in_minutes(fed_at + minutes), "fridge").status() == 201
      readings = with_temperature(readings, minutes, end, 4)
      if fed.is_silent_inside { readings.retain(point => point.temperature != 4) }
    }

    post_jar(0, readings.map(point => Point { ..point, at: point.at + 1m * fed_at }))
  }
}

// A cycle's readings, and the minutes when the jar went into the refrigerator and came out.
data Logged { readings: List<Point>, stay: (Int, Int)? = none }

// These readings include the last corner's.
fn Logged.new(corners: [(Int, Int)], pace: Int = 5) -> Logged {
  (end, height) = corners[corners.size - 1]
  Logged { readings: through(corners + [(end + 1, height)], pace) }
}

fn Logged.as_far_as(self, minutes: Int) -> Logged {
  Logged { ..self, readings: @readings.filter(point => point.at <= minute(minutes)) }
}

// Each feeding comes 5 minutes after the cycle before it ends, and the last reading is now.
fn post_log(cycles: [Logged]) {
  var fed_at = 5
  for cycle in reverse cycles {
    fed_at -= 5 + (cycle.readings[cycle.readings.size - 1].at - minute(0)) / 1m
    expect feed(in_minutes(fed_at)).status() == 201
    if cycle.stay is some((from, until)) {
      expect move_jar(in_minutes(fed_at + from), "fridge").status() == 201
      expect move_jar(in_minutes(fed_at + until), "counter").status() == 201
    }

    post_jar(0, cycle.readings.map(point => Point { ..point, at: point.at + 1m * fed_at }))
  }
}

// The quick cycle, from a thermometer that reads the same throughout.
fn quick_at(temperature: Temperature) -> Logged {
  Logged { readings: with_temperature(Logged(quick.corners).readings, 0, 1020, temperature) }
}

test "a stuck thermometer's cycle keeps its peak, but doesn't shape a window" {
  stuck_at = each(Temperature(-50), Temperature(0), Temperature(85))
  with_server(() => {
    post_log([quick_at(24), quick_at(stuck_at), quick_at(24).as_far_as(60)])
    expect planned(300)[1] == "wait: 228 300 372 from 1, fits"
    forecast = client("ann").get("/forecast")
    expect ["earliest", "likely", "latest"].map(
      name => minutes_at(forecast, "window.{name}") + 60.0
    ) == [288.0, 360.0, 432.0]
    expect forecast.int_at("window.cycles") == 1

    times = client("ann").get("/peak-times")
    expect times.int_at("temperatures.size") == 1 and times.int_at("temperatures.0.from_c") == 24
    cycles = client("ann").get("/cycles")
    expect cycles.text_at("cycles.1.outcome") == "temperature_fault"
    expect cycles.json_at("cycles.1.peak.hours") == "6.00"
  })
}

test "stuck thermometers give no recipe or trend, but a cycle's own forecast is still peaked" {
  with_server(() => {
    post_log([-50, 0, 85, 4].map(degrees => quick_at(Celsius.units(degrees * 10))))
    expect planned(1440) == ["learning"]
    expect client("ann").get("/trend").text_at("trend") == "learning"
    forecast = client("ann").get("/forecast")
    expect forecast.text_at("status") == "peaked" and minutes_at(forecast, "peaked_at") == -660.0
  })
}

test "a thermometer that's stuck at a believable warm value is believed" {
  with_server(() => {
    post_log([quick_at(24), quick_at(20), quick_at(24).as_far_as(60)])
    expect client("ann").get("/cycles").text_at("cycles.1.outcome") == "observed"
    expect client("ann").get("/forecast").int_at("window.cycles") == 2
  })
}

test "a loose probe's reading is saved with its batch and listed, and its height counts" {
  with_server(() => {
    expect feed(in_minutes(-1020)).status() == 201
    sent = quick_at(24).readings.map(point => {
      at = in_minutes((point.at - minute(1020)) / 1m)
      reading_json(
        at,
        F64(point.height.units) / 10.0,
        if point.at == minute(200) { -127.0 } else { 24.0 },
      )
    })

    expect post_batch(sent).body == `{"saved":205,"repeated":0}`
    for _ in 0..2 {
      expect client("ann").get("/readings?limit=200").json_at("readings.164.temperature_c")
        == "-127.0"
      cycle = client("ann").get("/cycles/{in_minutes(-1020)}")
      expect cycle.text_at("outcome") == "observed" and cycle.int_at("readings") == 205
      expect cycle.json_at("peak.hours") == "6.00" and cycle.json_at("peak.warmth_hours") == "6.00"
      kill()
      start([])
    }
  })
}

test "a reading is kept just if it's within 1,000 °C of zero, and a planned one has its own limits" {
  with_server(() => {
    _ = feed(hours_ago(1))
    edges = [-10_001, -10_000, -1_001, -1_000, 2_000, 2_001, 2_010, 2_550, 10_000, 10_001]
    for index, tenths in edges[..] + List.filled_by(60, n => n * 367 - 11_000) {
      degrees = Celsius.units(tenths)
      sent = reading_json(in_minutes(index - 100), 50.0, F64(tenths) / 10.0)
      is_kept = -1_000 <= degrees <= 1_000
      expect client("jar").post("/readings", sent).status() == if is_kept { 200 } else { 400 }
      listed = client("ann").get("/readings?limit=1")
      expect not is_kept or listed.json_at("readings.0.temperature_c") == "{degrees}"

      for path in ["/forecast?temperature_c={degrees}", plan_path(1440, temperature: "{degrees}")] {
        expect client("ann").get(path).status() == if -100 <= degrees <= 200 { 200 } else { 400 }
      }
    }
  })
}

test "a misspelled name in a query is refused and named, unless the token is refused first" {
  with_server(() => {
    post_feedings([quick])
    for (path, name) in [
      (plan_path(1440, free("untill", 600)), "free_untill"),
      (plan_path(1440, "&need=330"), "need"),
      ("/forecast?temperature=30", "temperature"),
      ("/trend?lik=x", "lik"),
      ("/cycles?limt=5", "limt"),
    ] {
      reply = client("ann").get(path)
      expect reply.status() == 400 and reply.text_at("field") == name
      expect anonymous().get(path).status() == 401 and client("jar").get(path).status() == 403
    }

    expect recipes(1440, "&need_g=330") == ["110, 110, 110 of rye"]
  })
}

test "each route takes its own names in a query, and refuses any other as it would in a body" {
  values = Map.of_pairs([
    ("from", ""),
    ("limit", "5"),
    ("like", in_minutes(-1020)),
    ("temperature_c", "24"),
    ("mix_at", in_minutes(1440)),
    ("free_from", in_minutes(0)),
    ("free_until", in_minutes(600)),
    ("warm_up_minutes", "30"),
    ("need_g", "330"),
  ])

  (path, own): (Str, List<Str>) = each(
    ("/readings", ["from", "limit"]),
    ("/moves", ["from", "limit"]),
    ("/cycles", ["from", "limit"]),
    ("/peak-times", ["like"]),
    ("/trend", ["like"]),
    ("/forecast", ["temperature_c"]),
    ("/plan", ["mix_at", "temperature_c", "free_from", "free_until", "warm_up_minutes", "need_g"]),
  )

  with_server(() => {
    post_feedings([quick])
    ann = client("ann")
    right = own.map(name => "{name}={values[name]}").join("&")
    expect ann.get("{path}?{right}").status() == 200
    expect ann.get("{path}?&{right.replace("m", "%6D")}&").status() == 200

    var names = List<Text>()
    for other, _ in values {
      if not own.has(other) { names.push(other) }
    }

    for name in own {
      names += ["{name}s", name.upper_ascii(), name.first_bytes(3)]
    }

    for name in names {
      as_in_body = ann.post("/moves", json.object().put("to", "fridge").put(name, 1).finish())
      for query in ["{right}&{name}=1", "{name}=&{right}", name] {
        reply = ann.get("{path}?{query}")
        expect reply.status() == 400 and reply.body == as_in_body.body
      }
    }
  })
}

test "only a member can read the log or move the jar" {
  with_server(() => {
    _ = feed(hours_ago(1))
    for path in [
      "/cycles",
      "/cycles/{hours_ago(1)}",
      "/readings",
      "/moves",
      "/forecast",
      "/peak-times",
      "/trend",
      plan_path(1440),
    ] {
      expect anonymous().get(path).status() == 401
      expect client("jar").get(path).status() == 403
      expect client("bo").get(path).status() == 200
    }

    expect client("jar").post("/moves", `{"to":"fridge"}`).status() == 403
    expect anonymous().post("/readings", reading_json(hours_ago(1), 50.0)).status() == 401
  })
}

// This sends generated requests, and fails if one breaks a rule in state.stet, panics or gets
// a 500.
test "no sequence of requests breaks a rule" (seed: request_search.Seed) {
  request_search.run(with_server, seed, _ => {
    _ = feed(hours_ago(3))
    _ = move_jar(hours_ago(2), "counter")
    _ = client("jar").post("/readings", reading_json(hours_ago(1), 70.0))
    post_jar(3, through([(0, 50), (15, 50)]))
    _ = feed(hours_ago(4))
    _ = client("ann").delete("/feedings/{hours_ago(4)}")
    _ = move_jar(hours_ago(4), "fridge")
    _ = client("ann").delete("/moves/{hours_ago(4)}")
    Customer { people: [client("ann"), client("bo"), client("jar")] }
  })
}
