// Saving, listing and deleting feedings, readings and moves.
import tasks
import server/scenarios { kill, power_loss, start }
import /src/main { with_server }
import ./made_up { post_history, quick }
import ./replies { moment_at }
import ./requests {
  client, feed, feeding_json, in_minutes, move_jar, post_batch, reading_json, scene_start,
}

with scenarios

test "a feeding is refused if it's in the future, or has no flour" {
  with_server(() => {
    expect feed("2027-03-01T09:10:00Z").text_at("error") == "in_the_future"
    expect feed("2027-03-01T08:00:00Z", " ").status() == 400
    expect client("ann")
        .post("/feedings", feeding_json("2027-03-01T08:00:00Z", flour_g: 0))
        .status()
      == 400
    expect feed("2027-03-01T09:04:00Z").status() == 201
  })
}

test "a feeding survives a crash, and its second can't be used again" {
  with_server(() => {
    expect feed("2027-03-01T08:00:00.25Z").text_at("at") == "2027-03-01T08:00:00.000Z"
    kill()
    start([])
    expect feed("2027-03-01T09:00:00+01:00").text_at("error") == "time_taken"
  })
}

test "when two members post the same feeding at once, one is saved" {
  with_server(() => {
    statuses = simulate(only: [], () => tasks.map_index(2, i => {
      client(["ann", "bo"][i]).post("/feedings", feeding_json("2027-03-01T08:00:00Z")).status()
    }))

    expect statuses.sorted() == [201, 409]
  })
}

test "a reading is rounded to tenths, and gets the server's time if it has none" {
  with_server(() => {
    expect client("jar")
        .post("/readings", `{"height_mm":50,"temperature_c":23.4375}`)
        .int_at("saved")
      == 1
    expect client("ann").get("/readings").json_at("readings.0")
      == `{"at":"2027-03-01T09:00:00.000Z","height_mm":50.0,"temperature_c":23.4}`
  })
}

test "a batch is saved whole or not at all" {
  with_server(() => {
    (early, late) = ("2027-03-01T07:00:00Z", "2027-03-01T08:00:00Z")
    good = reading_json(late, 60.0)
    expect post_batch([reading_json(early, 50.0)]).status() == 200
    expect post_batch([good, reading_json(early, 51.0)]).status() == 409
    expect post_batch([good, reading_json(early, -1.0)]).status() == 400
    expect post_batch([good, reading_json(early, 50.0, 1_000.1)]).status() == 400
    expect post_batch([good, reading_json("2028-01-01T00:00:00Z", 50.0)]).status() == 400
    expect post_batch([good, `{"height_mm":50,"temperature_c":24}`]).status() == 400
    expect post_batch([good, reading_json(early, 50.0)]).body == `{"saved":1,"repeated":1}`
  })
}

test "a height may be up to 10,000 mm, and a batch may have up to 5,000 readings" {
  with_server(() => {
    jar = client("jar")
    expect jar.post("/readings", reading_json(in_minutes(0), 10_000.1)).status() == 400
    expect jar.post("/readings", reading_json(in_minutes(0), 10_000.0)).int_at("saved") == 1

    sent = List.filled_by(5_001, n => reading_json(in_minutes(n - 6_000), 50.0))
    expect post_batch(sent).status() == 400
    expect post_batch(sent[..5_000]).body == `{"saved":5000,"repeated":0}`
  })
}

test "readings are listed in pages of up to 200, newest first, and each once" {
  with_server(() => {
    ann = client("ann")
    post_history([quick])
    first = ann.get("/readings?limit=200")
    second = ann.get("/readings?limit=200&from={first.text_at("next")}")
    expect first.int_at("readings.size") == 200
    expect second.int_at("readings.size") == 5 and second.json_at("next") == "null"
    for n in 0..205 {
      page = if n < 200 { first } else { second }
      expect moment_at(page, "readings.{n % 200}.at") == scene_start - 5m * n
    }

    for limit in [0, 201] { expect ann.get("/readings?limit={limit}").status() == 400 }
  })
}

test "whatever fails, an acknowledged reading is kept, and a retry doesn't double it" {
  with_server(() => {
    sent = [1, 2].map(hour => reading_json("2027-03-01T0{hour}:00:00Z", 50.0))
    replies = simulate(() => tasks.map_index(2, i => client("jar").post("/readings", sent[i])))
    for i, reply in replies {
      retry = client("jar").post("/readings", sent[i])
      if reply.end is :status(200) { expect retry.int_at("repeated") == 1 }
    }

    expect client("ann").get("/readings").int_at("readings.size") == 2
  })
}

test "moves are listed in pages, newest first" {
  with_server(() => {
    expect move_jar("2027-03-01T08:00:00Z", "counter").status() == 201
    expect move_jar("2027-03-01T07:00:00Z", "fridge").status() == 201
    expect move_jar("2027-03-01T07:00:00Z", "counter").status() == 409
    expect move_jar("2027-03-01T06:00:00Z", "oven").status() == 400
    first = client("ann").get("/moves?limit=1")
    expect first.text_at("moves.0.to") == "counter"
    expect client("ann").get("/moves?from={first.text_at("next")}").text_at("moves.0.to")
      == "fridge"
  })
}

test "a member can take back a feeding or a move" {
  with_server(() => {
    at = "2027-03-01T08:00:00Z"
    paths = ["/feedings/{feed(at).text_at("at")}", "/moves/{move_jar(at, "fridge").text_at("at")}"]
    for path in paths {
      expect client("jar").delete(path).status() == 403
      expect client("bo").delete(path).status() == 204
      expect client("bo").delete(path).status() == 404
    }
  })
}

test "whatever fails, an acknowledged feeding or move is kept" {
  with_server(() => {
    at = "2027-03-01T08:00:00Z"
    replies = simulate(() => tasks.map_index(2, i => if i == 0 {
      feed(at)
    } else {
      move_jar(at, "fridge")
    }))

    power_loss()
    start([])
    if replies[0].end is :status(201) {
      expect client("ann").get("/cycles/{at}").json_at("feeding") == replies[0].body
    }

    if replies[1].end is :status(201) {
      expect client("ann").get("/moves").json_at("moves.0") == replies[1].body
    }
  })
}
