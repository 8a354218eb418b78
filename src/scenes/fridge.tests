// Stays in the refrigerator, and keeping the cycles that rose there apart from the others.
import random { Rng }
import server/scenarios
import /src/main { with_server }
import ./made_up { Jar, post_history, quick, risen_inside }
import ./replies { forecast, peak_times, planned, shown_cycle }
import ./requests { client, in_minutes }

with scenarios

test "a rise in the refrigerator gives an observed peak but no peak time, seen or not" {
  jar = each(risen_inside, risen_inside.silent(after: 55, until: 7260))
  with_server(() => {
    post_history([jar])
    cycle = shown_cycle()
    expect cycle.text_at("outcome") == "observed" and cycle.json_at("peak.hours") == "122.00"
    expect cycle.json_at("peak.warmth_hours") == "2.00"
    expect peak_times().is_empty()
    expect cycle.json_at("rose_in_fridge") == "true"
  })
}

test "a starter that barely rose in the refrigerator still gives a peak time" {
  jar = Jar([(0, 50), (60, 50), (7260, 53), (7488, 110), (7548, 110), (8148, 50)])
  with_server(() => {
    post_history([jar.refrigerated(60, 7260, inside: 4)])
    expect peak_times() == ["1 from 24 °C: 4.75 hours"]
    expect shown_cycle().json_at("rose_in_fridge") == "false"
  })
}

test "taking back a move into the refrigerator takes back the doubt about the peak" {
  with_server(() => {
    post_history([quick.refrigerated(380, 400)])
    expect shown_cycle().text_at("outcome") == "chilled_at_peak" and peak_times().is_empty()

    expect client("ann").delete("/moves/{in_minutes(380 - quick.minutes)}").status() == 204
    cycle = shown_cycle()
    expect cycle.text_at("outcome") == "observed" and cycle.json_at("peak.hours") == "6.00"
    expect peak_times() == ["1 from 24 °C: 6.00 hours"]
  })
}

// There's a reading at each move, and none between.
fn paused(coming_out: Int = 74) -> Jar {
  Jar([(0, 50), (120, 50), (180, 74), (3060, coming_out), (3150, 110), (3210, 110), (3810, 50)])
    .refrigerated(180, 3060)
    .silent(after: 180, until: 3060)
}

test "a stay's gain is the height on coming out, less the height on going in" {
  corners = [(0, 50), (120, 50), (186, 72), (3066, 72), (3180, 110), (3240, 110), (3840, 50)]
  heard = Jar(corners, pace: 15).refrigerated(186, 3066, inside: 4)
  (jar, rose) = each((paused(), false), (paused(77), false), (paused(82), true), (heard, false))
  with_server(() => {
    post_history([jar])
    cycle = shown_cycle()
    expect cycle.text_at("outcome") == "observed" and cycle.json_at("rose_in_fridge") == "{rose}"
    bands = peak_times()
    expect if rose { bands.is_empty() } else { bands is [band] and band.starts_with("1 from") }
  })
}

test "rises in the refrigerator don't shape a counter feeding's window, or the trend" {
  with_server(() => {
    post_history([quick, quick, risen_inside, risen_inside, quick.as_far_as(60)])
    expect forecast() == "expected at 24.0 °C: 288 360 432 from 2"
    expect peak_times() == ["2 from 24 °C: 6.00 hours"]
    expect client("ann").get("/trend").text_at("trend") == "learning"
  })
}

test "a starter that rose in the refrigerator gets its window from others that did" {
  with_server(() => {
    post_history([quick, quick, risen_inside, risen_inside, risen_inside.as_far_as(7290)])
    expect forecast() == "expected at 24.0 °C: 7296 7320 7344 from 2"
  })
}

test "the first starter to rise in the refrigerator has no window" {
  with_server(() => {
    post_history([quick, quick, risen_inside.as_far_as(7290)])
    expect forecast() == "learning"
  })
}

test "a starter that only paused in the refrigerator gets its window from the counter's" {
  unpaused = Jar([(0, 50), (120, 50), (270, 110), (330, 110), (930, 50)])
  with_server(() => {
    post_history([unpaused, unpaused, unpaused, paused().as_far_as(3090)])
    expect shown_cycle().json_at("rose_in_fridge") == "false"
    expect forecast() == "expected at 24.0 °C: 3123 3150 3177 from 3"
    expect planned(60)[1] == "wait: 33 60 87 from 3, fits"
  })
}

test "pauses in the refrigerator don't shape the window of a starter that rose there" {
  risen = Jar([(0, 50), (60, 50), (2940, 90), (2970, 100)])
    .refrigerated(60, 2940)
    .silent(after: 60, until: 2940)
  with_server(() => {
    post_history([paused(), paused(), paused(), risen])
    expect shown_cycle().json_at("rose_in_fridge") == "true"
    expect forecast() == "learning"
  })
}

// A day's jar, whose starter is still rising after ten hours. Before that, it may have had a stay
// in the refrigerator, in which it gained a tenth only if it `rose`. The move in may be repeated.
fn drawn_jar(rose: Bool, edit rng: Rng) -> Jar {
  (out, top) = (60 * (3 + rng.below(6)), 660 + rng.below(240))
  height = if rose { 55 + rng.below(40) } else { 50 + rng.below(5) }
  var jar = Jar([(0, 50), (60, 50), (out, height), (top, 110), (1440, 60)], pace: 15)
  if rose or rng.below(2) == 0 {
    repeat = 60 * (1 + rng.below(8))
    jar = jar.refrigerated(60, out)
    for again in 60 + repeat..out by repeat { jar = jar.refrigerated(again) }
  }

  jar.as_far_as(1435)
}

test "no number of cycles of the other kind changes a window, chilled or not" (seed: u64) {
  with_server(() => {
    var rng = random.new(seed)
    (ann, rose) = (client("ann"), rng.below(2) == 0)
    days = 2 + rng.below(30)
    ends = List.filled_by(days, day => -605 - 1440 * day)
    alike = [ends[days - 1], ends[rng.below(days - 1)]]
    post_history([drawn_jar(rose, edit rng).as_far_as(600)])
    for end in alike { post_history([drawn_jar(rose, edit rng)], until: end) }
    [window, times, trend] = [ann.get("/forecast"), ann.get("/peak-times"), ann.get("/trend")]
    expect window.int_at("window.cycles") == 2

    for end in ends {
      if not alike.has(end) { post_history([drawn_jar(not rose, edit rng)], until: end) }
    }

    expect ann.get("/forecast").body == window.body
    if rose {
      expect times.int_at("temperatures.size") == 0
    } else {
      expect ann.get("/peak-times").body == times.body and ann.get("/trend").body == trend.body
    }
  })
}
