// A scene runs the real server on a simulated network, disk and clock. These are the ones that span
// all of the routes, and scenes/ has the rest, with a file for each subject.
import server/access_test { Customer }
import server/request_search
import server/scenarios { anonymous }
import ./scenes/made_up { Jar, post_readings }
import ./scenes/requests {
  client, feed, feeding_json, in_minutes, move_jar, plan_path, reading_json,
}

with scenarios

pub fn with_server(scene: fn()) {
  members = "MEMBER_TOKENS=ann:ann-0123456789abcdef,bo:bo-0123456789abcdef"
  scenarios.run(main, settings: [members, "SENSOR_TOKENS=jar:jar-0123456789abcdef"], scene)
}

test "only a member can post a feeding" {
  with_server(() => {
    body = feeding_json("2027-03-01T08:00:00Z")
    expect anonymous().post("/feedings", body).status() == 401
    expect client("eve").post("/feedings", body).status() == 401
    expect client("jar").post("/feedings", body).status() == 403
    expect client("bo").post("/feedings", body).text_at("by") == "bo"
  })
}

test "only a member can read the log or move the jar" {
  with_server(() => {
    _ = feed(in_minutes(-60))
    for path in [
      "/cycles",
      "/cycles/{in_minutes(-60)}",
      "/readings",
      "/moves",
      "/forecast",
      "/peak-times",
      "/trend",
      plan_path(1440),
    ] {
      expect anonymous().get(path).status() == 401
      expect client("jar").get(path).status() == 403
      expect client("bo").get(path).status() == 200
    }

    expect client("jar").post("/moves", `{"to":"fridge"}`).status() == 403
    expect anonymous().post("/readings", reading_json(in_minutes(-60), 50.0)).status() == 401
  })
}

// This sends generated requests, and fails if one breaks a rule in state.stet, panics or gets
// a 500.
test "no sequence of requests breaks a rule" (seed: request_search.Seed) {
  request_search.run(with_server, seed, _ => {
    _ = feed(in_minutes(-180))
    _ = move_jar(in_minutes(-120), "counter")
    _ = client("jar").post("/readings", reading_json(in_minutes(-60), 70.0))
    expect post_readings(Jar([(0, 50), (10, 50)]).readings, fed_at: -180).status() == 200
    _ = feed(in_minutes(-240))
    _ = client("ann").delete("/feedings/{in_minutes(-240)}")
    _ = move_jar(in_minutes(-240), "fridge")
    _ = client("ann").delete("/moves/{in_minutes(-240)}")
    Customer { people: [client("ann"), client("bo"), client("jar")] }
  })
}
