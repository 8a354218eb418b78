// What's learned from similar feedings: peak times, the forecast and the trend.
import random
import server/scenarios { wait }
import /src/core/jars { typical, with_random_jitter }
import /src/main { with_server }
import ./made_up { flat_topped, Jar, post_history, post_readings, quick }
import ./replies { forecast, peak_times, shown_cycle }
import ./requests { client, feed, in_minutes, move_jar }

with scenarios

fn peaking_after(hours: Int) -> Jar {
  top = hours * 60
  Jar([(0, 50), (60, 50), (top, 100), (top + 30, 100), (top + 300, 70)])
}

// Of these, only two are observed peaks with rye. Each took about four hours' worth of warmth.
const mixed_history: List<Jar> = [
  peaking_after(16).at_degrees(14),
  peaking_after(4),
  peaking_after(9).fed(flour: "spelt"),
  peaking_after(2).as_far_as(175),  // The next feeding cuts this one short,
  Jar([(0, 97), (240, 70)]),        // and has the rest of its fall.
]

test "peak times are learned only from similar feedings that weren't cut short" {
  with_server(() => {
    expect client("ann").get("/peak-times").text_at("error") == "never_fed"
    post_history(mixed_history)
    expect peak_times() == ["1 from 14 °C: 15.75 hours", "1 from 24 °C: 4.00 hours"]

    spelt = shown_cycle(back: 2).text_at("feeding.at")
    expect peak_times("?like={spelt}") == ["1 from 24 °C: 8.92 hours"]
    expect client("ann").get("/peak-times?like={in_minutes(-60)}").status() == 404
  })
}

test "the forecast goes by the warmth that similar feedings needed" {
  with_server(() => {
    post_history([Jar(typical).as_far_as(120)])
    expect forecast() == "learning"

    post_history(mixed_history, until: -1440)
    expect forecast() == "expected at 24.0 °C: 189 236m15s 283m30s from 2"

    _ = move_jar(in_minutes(0), "fridge")
    expect forecast() == "refrigerated"
    expect forecast("?temperature_c=14") == "expected at 14.0 °C: 396 585 774 from 2"
    expect client("ann").get("/forecast?temperature_c=NaN").status() == 400
  })
}

test "a forecast is overdue after its window, and says peaked only once the fall has lasted" {
  with_server(() => {
    post_history([peaking_after(4), Jar(typical).as_far_as(480)])
    expect forecast() == "overdue at 24.0 °C: 192 240 288 from 1"

    wait(30m)
    expect post_readings(Jar(typical).as_far_as(510).readings, fed_at: -480).status() == 200
    expect forecast() == "peaked at 350"
    expect shown_cycle().text_at("peak_confirmed_at") == "2027-03-01T09:15:00.000Z"
  })
}

test "there's no window once the sensor has been silent for over an hour" {
  with_server(() => {
    post_history([quick, quick.as_far_as(60)], until: -65)
    expect forecast() == "no_recent_readings"
  })
}

test "a forecast says peaked even if the peak's time is in doubt" {
  with_server(() => {
    post_history([quick.silent(after: 240, until: 780)])
    expect shown_cycle().text_at("outcome") == "sensor_gap"
    expect forecast() == "peaked at 225"
  })
}

test "a starter that needs less and less warmth is getting livelier" {
  with_server(() => {
    for days in 1..=4 {
      post_history([peaking_after(3 + days)], until: -1440 * days)
      expect client("ann").get("/trend").text_at("trend")
        == if days < 4 { "learning" } else { "livelier" }
    }

    trend = client("ann").get("/trend")
    expect trend.json_at("recent_warmth_hours") == "4.00"
    expect trend.json_at("earlier_warmth_hours") == "5.92"
  })
}

test "the trend is of feedings like the latest, or like the one that I name" {
  faster = Jar([(0, 50), (120, 50), (300, 110), (360, 110), (960, 50)])
  with_server(() => {
    post_history([faster, faster, quick, quick, quick.fed(flour: "spelt").as_far_as(60)])
    expect client("ann").get("/trend").text_at("trend") == "learning"

    rye = client("ann").get("/trend?like={shown_cycle(back: 4).text_at("feeding.at")}")
    expect rye.text_at("trend") == "slower"
    expect rye.json_at("recent_warmth_hours") == "6.00"
    expect rye.json_at("earlier_warmth_hours") == "5.00"
  })
}

test "jitter on a flat top makes no trend" {
  with_server(() => {
    var rng = random.new(1)
    for back in 0..10 {
      var jar = flat_topped.as_far_as(1195)
      jar.readings = with_random_jitter(jar.readings, 0.3, edit rng)
      post_history([jar], until: -1200 * back)
      expect ["5.92", "6.00"].has(shown_cycle(back).json_at("peak.hours"))
    }

    expect client("ann").get("/trend").text_at("trend") == "steady"
  })
}
