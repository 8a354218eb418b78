// Thermometers that are briefly wrong, stuck or loose.
import server/scenarios { kill, start }
import /src/core/reading { Celsius, Temperature }
import /src/main { with_server }
import ./made_up { Jar, just_fed, post_history, post_readings, quick }
import ./replies { forecast, peak_times, planned, shown_cycle }
import ./requests { client, feed, in_minutes, plan_path, reading_json }

with scenarios

test "a faulty thermometer doesn't move the window, and its readings are listed as posted" {
  temperature = each(Temperature(85), Temperature(-50), Temperature(60.1), Temperature(-20.1))
  with_server(() => {
    post_history([quick, quick, just_fed.at_degrees(temperature, first: 105)])
    expect forecast() == "expected at 24.0 °C: 288 360 432 from 2"
    expect client("ann").get("/readings").json_at("readings.0.temperature_c") == "{temperature}"
    expect forecast("?temperature_c=85").starts_with("expected at 85.0 °C")
  })
}

test "readings of 60 °C are believed" {
  with_server(() => {
    post_history([quick, quick, just_fed.at_degrees(60, first: 105)])
    expect forecast() == "expected at 60.0 °C: 198m22s 235m6s 271m50s from 2"
  })
}

test "a stuck thermometer's cycle keeps its peak, but doesn't shape a window" {
  stuck_at = each(Temperature(-50), Temperature(0), Temperature(85))
  with_server(() => {
    post_history([quick, quick.at_degrees(stuck_at), quick.as_far_as(60)])
    expect planned(300)[1] == "wait: 228 300 372 from 1, fits"
    expect forecast() == "expected at 24.0 °C: 288 360 432 from 1"
    expect peak_times() == ["1 from 24 °C: 6.00 hours"]
    stuck = shown_cycle(back: 1)
    expect stuck.text_at("outcome") == "temperature_fault" and stuck.json_at("peak.hours") == "6.00"
  })
}

test "stuck thermometers give no recipe or trend, but a cycle's own forecast is still peaked" {
  stuck_at: List<Temperature> = [-50, 0, 85, 4]
  with_server(() => {
    post_history(stuck_at.map(temperature => quick.at_degrees(temperature)))
    expect planned(1440) == ["learning"]
    expect client("ann").get("/trend").text_at("trend") == "learning"
    expect forecast() == "peaked at 360"
  })
}

test "a cycle's own forecast believes a thermometer that's wrong throughout" {
  (stuck_at, expected) = each(
    (Temperature(85), "expected at 85.0 °C: 146m56s 183m40s 220m24s from 1"),
    (Temperature(-127), "too_cold"),
  )

  with_server(() => {
    post_history([quick, quick.as_far_as(60).at_degrees(stuck_at)])
    expect forecast() == expected
  })
}

test "a doubt about the peak is named before a faulty thermometer" {
  (jar, outcome) = each(
    (quick.silent(after: 150, until: 240), "sensor_gap"),
    (quick.refrigerated(380, 400), "chilled_at_peak"),
    (Jar([(0, 50), (120, 50), (360, 110), (390, 110), (395, 90), (795, 50)]), "stirred_at_peak"),
  )

  with_server(() => {
    post_history([jar.at_degrees(-50)])
    cycle = shown_cycle()
    expect cycle.text_at("outcome") == outcome and cycle.json_at("peak.hours") == "6.00"
  })
}

test "a thermometer that's stuck at a believable warm value is believed" {
  with_server(() => {
    post_history([quick, quick.at_degrees(20), quick.as_far_as(60)])
    expect shown_cycle(back: 1).text_at("outcome") == "observed"
    expect forecast().ends_with("from 2")
  })
}

test "a loose probe's reading is saved with its batch and listed, and its height counts" {
  with_server(() => {
    expect feed(in_minutes(-1020)).status() == 201
    loose = quick.at_degrees(-127, first: 200, last: 200)
    expect post_readings(loose.readings, fed_at: -1020).body == `{"saved":205,"repeated":0}`
    for _ in 0..2 {
      expect client("ann").get("/readings?limit=200").json_at("readings.164.temperature_c")
        == "-127.0"
      cycle = shown_cycle()
      expect cycle.text_at("outcome") == "observed" and cycle.int_at("readings") == 205
      expect cycle.json_at("peak.hours") == "6.00" and cycle.json_at("peak.warmth_hours") == "6.00"
      kill()
      start([])
    }
  })
}

test "a reading is kept just if it's within 1,000 °C of zero, and a planned one has its own limits" {
  with_server(() => {
    _ = feed(in_minutes(-60))
    edges = [-10_001, -10_000, -1_001, -1_000, 2_000, 2_001, 2_010, 2_550, 10_000, 10_001]
    for index, tenths in edges[..] + List.filled_by(60, n => n * 367 - 11_000) {
      degrees = Celsius.units(tenths)
      sent = reading_json(in_minutes(index - 100), 50.0, F64(tenths) / 10.0)
      is_kept = -1_000 <= degrees <= 1_000
      expect client("jar").post("/readings", sent).status() == if is_kept { 200 } else { 400 }
      listed = client("ann").get("/readings?limit=1")
      expect not is_kept or listed.json_at("readings.0.temperature_c") == "{degrees}"

      for path in ["/forecast?temperature_c={degrees}", plan_path(1440, temperature: "{degrees}")] {
        expect client("ann").get(path).status() == if -100 <= degrees <= 200 { 200 } else { 400 }
      }
    }
  })
}
