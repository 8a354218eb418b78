// These tests run the real server on a simulated network, disk and clock. Each begins just after
// 2027-03-01T09:00:00Z.
import json
import tasks
import server/access_test { Customer }
import server/request_search
import server/scenarios { Reply, TestClient, anonymous, as_user, kill, power_loss, start, wait }
import ./core/jars { minute, through, typical, with_spikes, with_temperature }
import ./core/curve { Point }
import ./scenes/replies { planned, recipes }
import ./scenes/requests {
  free, plan_path, client, feed, feeding_json, in_minutes, move_jar, post_batch, reading_json,
  scene_start,
}

with scenarios

pub fn with_server(scene: fn()) {
  members = "MEMBER_TOKENS=ann:ann-0123456789abcdef,bo:bo-0123456789abcdef"
  scenarios.run(main, settings: [members, "SENSOR_TOKENS=jar:jar-0123456789abcdef"], scene)
}

test "only a member can post a feeding" {
  with_server(() => {
    body = feeding_json("2027-03-01T08:00:00Z")
    expect anonymous().post("/feedings", body).status() == 401
    expect client("eve").post("/feedings", body).status() == 401
    expect client("jar").post("/feedings", body).status() == 403
    expect client("bo").post("/feedings", body).text_at("by") == "bo"
  })
}

fn hours_ago(hours: Int) -> Text { "{scene_start - 1h * hours}" }

// Posts a made-up jar's readings, as if they began that many hours ago. Those still to come are
// left out.
fn post_jar(hours: Int, points: [Point]) {
  sent = points.filter_map(point => {
    at = scene_start - 1h * hours + (point.at - Moment.epoch())
    if at > Clock.now() { return none }
    some(reading_json("{at}", F64(point.height.units) / 10.0, F64(point.temperature.units) / 10.0))
  })

  expect post_batch(sent).status() == 200
}

// A feeding and its cycle, which ends at the last corner.
data Fed {
  corners: List<(Int, Int)>,
  starter_g: Int = 50,
  flour_g: Int = 50,
  water_g: Int = 50,
  flour: Text = "rye",
  chilled_from: Int? = none,  // It goes into the refrigerator at that minute, and stays.
  is_silent_inside: Bool = false,
}

const quick = Fed { corners: [(0, 50), (120, 50), (360, 110), (420, 110), (1020, 50)] }

// Each feeding comes as the cycle before it ends, and the last cycle ends now.
fn post_feedings(history: [Fed]) {
  var fed_at = 0
  for fed in reverse history {
    end = fed.corners[fed.corners.size - 1].0
    fed_at -= end
    feeding = json.object()
      .put("at", in_minutes(fed_at))
      .put("starter_g", fed.starter_g)
      .put("flour_g", fed.flour_g)
      .put("water_g", fed.water_g)
      .put("flour", fed.flour)
    expect client("ann").post("/feedings", feeding.finish()).status() == 201

    var readings = through(fed.corners)
    if fed.chilled_from is some(minutes) {
      expect move_jar(in_minutes(fed_at + minutes), "fridge").status() == 201
      readings = with_temperature(readings, minutes, end, 4)
      if fed.is_silent_inside { readings.retain(point => point.temperature != 4) }
    }

    post_jar(0, readings.map(point => Point { ..point, at: point.at + 1m * fed_at }))
  }
}

test "a misspelled name in a query is refused and named, unless the token is refused first" {
  with_server(() => {
    post_feedings([quick])
    for (path, name) in [
      (plan_path(1440, free("untill", 600)), "free_untill"),
      (plan_path(1440, "&need=330"), "need"),
      ("/forecast?temperature=30", "temperature"),
      ("/trend?lik=x", "lik"),
      ("/cycles?limt=5", "limt"),
    ] {
      reply = client("ann").get(path)
      expect reply.status() == 400 and reply.text_at("field") == name
      expect anonymous().get(path).status() == 401 and client("jar").get(path).status() == 403
    }

    expect recipes(1440, "&need_g=330") == ["110, 110, 110 of rye"]
  })
}

test "each route takes its own names in a query, and refuses any other as it would in a body" {
  values = Map.of_pairs([
    ("from", ""),
    ("limit", "5"),
    ("like", in_minutes(-1020)),
    ("temperature_c", "24"),
    ("mix_at", in_minutes(1440)),
    ("free_from", in_minutes(0)),
    ("free_until", in_minutes(600)),
    ("warm_up_minutes", "30"),
    ("need_g", "330"),
  ])

  (path, own): (Str, List<Str>) = each(
    ("/readings", ["from", "limit"]),
    ("/moves", ["from", "limit"]),
    ("/cycles", ["from", "limit"]),
    ("/peak-times", ["like"]),
    ("/trend", ["like"]),
    ("/forecast", ["temperature_c"]),
    ("/plan", ["mix_at", "temperature_c", "free_from", "free_until", "warm_up_minutes", "need_g"]),
  )

  with_server(() => {
    post_feedings([quick])
    ann = client("ann")
    right = own.map(name => "{name}={values[name]}").join("&")
    expect ann.get("{path}?{right}").status() == 200
    expect ann.get("{path}?&{right.replace("m", "%6D")}&").status() == 200

    var names = List<Text>()
    for other, _ in values {
      if not own.has(other) { names.push(other) }
    }

    for name in own {
      names += ["{name}s", name.upper_ascii(), name.first_bytes(3)]
    }

    for name in names {
      as_in_body = ann.post("/moves", json.object().put("to", "fridge").put(name, 1).finish())
      for query in ["{right}&{name}=1", "{name}=&{right}", name] {
        reply = ann.get("{path}?{query}")
        expect reply.status() == 400 and reply.body == as_in_body.body
      }
    }
  })
}

test "only a member can read the log or move the jar" {
  with_server(() => {
    _ = feed(hours_ago(1))
    for path in [
      "/cycles",
      "/cycles/{hours_ago(1)}",
      "/readings",
      "/moves",
      "/forecast",
      "/peak-times",
      "/trend",
      plan_path(1440),
    ] {
      expect anonymous().get(path).status() == 401
      expect client("jar").get(path).status() == 403
      expect client("bo").get(path).status() == 200
    }

    expect client("jar").post("/moves", `{"to":"fridge"}`).status() == 403
    expect anonymous().post("/readings", reading_json(hours_ago(1), 50.0)).status() == 401
  })
}

// This sends generated requests, and fails if one breaks a rule in state.stet, panics or gets
// a 500.
test "no sequence of requests breaks a rule" (seed: request_search.Seed) {
  request_search.run(with_server, seed, _ => {
    _ = feed(hours_ago(3))
    _ = move_jar(hours_ago(2), "counter")
    _ = client("jar").post("/readings", reading_json(hours_ago(1), 70.0))
    post_jar(3, through([(0, 50), (15, 50)]))
    _ = feed(hours_ago(4))
    _ = client("ann").delete("/feedings/{hours_ago(4)}")
    _ = move_jar(hours_ago(4), "fridge")
    _ = client("ann").delete("/moves/{hours_ago(4)}")
    Customer { people: [client("ann"), client("bo"), client("jar")] }
  })
}
