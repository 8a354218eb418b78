// Dividing the readings into cycles, and what each one shows.
import server/scenarios
import /src/core/jars { through, typical }
import /src/core/reading { Height }
import /src/main { with_server }
import ./made_up { flat_topped, Jar, post_history, post_readings }
import ./replies { shown_cycle, since_feeding }
import ./requests { client, feed, in_minutes, move_jar }

with scenarios

test "a cycle shows its lag, peak and collapse, in whatever order its entries came" {
  with_server(() => {
    expect post_readings(through(typical).reversed(), fed_at: -1200).status() == 200
    _ = feed(in_minutes(-1200))
    cycle = client("ann").get("/cycles/{in_minutes(-1200)}")
    expect cycle.text_at("outcome") == "observed" and cycle.json_at("ended_at") == "null"
    expect cycle.json_at("start.height_mm") == "50.0"
    expect cycle.json_at("lag_end.hours") == "1.50"
    expect cycle.json_at("peak.hours") == "5.83" and cycle.int_at("peak.rise_percent") == 98
    expect cycle.json_at("collapse.hours") == "11.17"
    expect client("ann").get("/cycles/{in_minutes(-1140)}").status() == 404
  })
}

test "a feeding that's posted late splits a cycle, and taking it back joins it again" {
  with_server(() => {
    ann = client("ann")
    post_history([Jar(typical)])
    expect post_readings(through([(-60, 10), (0, 10)]), fed_at: -960).status() == 200
    whole = ann.get("/cycles")
    expect whole.int_at("cycles.0.readings") == 193

    _ = feed(in_minutes(-720))
    split = ann.get("/cycles")
    expect split.int_at("cycles.1.readings") == 48 and split.int_at("cycles.0.readings") == 145
    expect split.text_at("cycles.1.outcome") == "cut_short"
      and split.json_at("cycles.1.peak") == "null"
    expect split.json_at("cycles.0.start.height_mm") == "80.1"
    expect split.int_at("cycles.0.peak.rise_percent") == 23

    _ = ann.delete("/feedings/{in_minutes(-720)}")
    expect ann.get("/cycles").body == whole.body
  })
}

test "a cycle with no readings has no start, and the jar stays where it was before the feeding" {
  with_server(() => {
    _ = move_jar(in_minutes(-2400), "counter")
    _ = move_jar(in_minutes(-1800), "fridge")
    _ = feed(in_minutes(-1200))
    expect shown_cycle().json_at("start") == "null"
    expect post_readings(through(typical), fed_at: -1200).status() == 200
    expect shown_cycle().text_at("outcome") == "chilled_at_peak"
  })
}

test "the rise of a jar that stays empty is null" {
  with_server(() => {
    post_history([Jar([(0, 0), (120, 0)])])
    expect shown_cycle().json_at("latest.rise_percent") == "null"
  })
}

test "a bump on a flat top moves the peak only if it's over 1 mm, but gives it its height" {
  (height, hours) = each((Height(111), 6), (Height(111.1), 8))
  with_server(() => {
    post_history([flat_topped.spiked([(480, 540)], height)])
    cycle = shown_cycle()
    expect cycle.json_at("peak.hours") == "{hours}.00"
    expect cycle.json_at("peak.warmth_hours") == "{hours}.00"
    expect cycle.json_at("peak.height_mm") == "{height}"
    expect cycle.int_at("peak.rise_percent") == 122
    expect since_feeding(cycle, "peak.at") == 1h * hours
    expect client("ann").get("/forecast").text_at("peaked_at") == cycle.text_at("peak.at")
  })
}
