// Stirs, and the jitter and spikes that mustn't pass for one.
import server/scenarios
import /src/core/jars { typical }
import /src/main { with_server }
import ./made_up { Jar, post_history }
import ./replies { forecast, peak_times, shown_cycle, since_feeding }

with scenarios

// The jar's peak is observed, and just these stirs are listed, each within 20 minutes.
fn expect_observed(jar: Jar, peak_at: Int, stirs: [Int]) {
  with_server(() => {
    post_history([jar])
    cycle = shown_cycle()
    expect cycle.text_at("outcome") == "observed"
    expect (since_feeding(cycle, "peak.at") - 1m * peak_at).abs() <= 20m
    expect cycle.int_at("stirs.size") == stirs.size
    for index, at in stirs {
      expect (since_feeding(cycle, "stirs.{index}") - 1m * at).abs() <= 20m
    }
  })
}

test "a gentle stir between two readings is listed, and the peak comes later" {
  jar = Jar([(0, 50), (60, 50), (240, 80), (255, 72), (345, 72), (540, 110), (1140, 50)], pace: 15)
  expect_observed(jar, peak_at: 540, stirs: [255])
}

test "a gentle stir over several readings is listed, whichever minute it falls on" {
  at = each(241..=245)
  rise = [(0, 50), (60, 50), (200, 80), (at, 80)]
  jar = Jar(rise[..] + [(at + 2, 73), (330, 73), (540, 110), (1140, 50)], pace: 1)
  expect_observed(jar, peak_at: 540, stirs: [at])
}

test "a stir on the rise in the first hour is listed" {
  jar = Jar([(0, 50), (55, 66), (56, 59), (150, 59), (420, 110), (1000, 55)], pace: 1)
  expect_observed(jar, peak_at: 420, stirs: [56])
}

test "a starter that rests after a gentle stir isn't forecast to have peaked" {
  jar = Jar([(0, 50), (60, 50), (240, 80), (255, 72), (390, 72)], pace: 15)
  with_server(() => {
    post_history([jar], until: -15)
    cycle = shown_cycle()
    expect cycle.text_at("outcome") == "open" and cycle.json_at("peak") == "null"
    expect forecast() == "learning"
  })
}

test "no time to peak is learned from a gentle stir" {
  with_server(() => {
    post_history([Jar([(0, 50), (60, 50), (300, 100), (341, 100), (343, 92), (600, 92)], pace: 1)])
    cycle = shown_cycle()
    expect cycle.text_at("outcome") == "open" and cycle.json_at("peak") == "null"
    expect cycle.int_at("stirs.size") == 1
    expect peak_times().is_empty()
  })
}

const stirred_briskly = Jar(
  [(0, 40), (120, 40), (180, 76), (181, 61), (310, 61), (385, 106), (445, 106), (1045, 40)],
  pace: 1,
).jittered([0, 1, -1])

test "a large stir on a brisk rise is listed, and the peak comes later" {
  rise = [(0, 50), (120, 50), (160, 82)]
  jittery = Jar(rise[..] + [(165, 66), (290, 66), (350, 115), (410, 115), (1010, 50)])
  steady = Jar(rise[..] + [(165, 58), (290, 58), (365, 118), (425, 118), (1025, 50)])
  slow_sensor = Jar(
    [(0, 40), (120, 40), (150, 58), (165, 46), (315, 46), (363, 75), (423, 75), (1023, 40)],
    pace: 15,
  )
  (jar, stirred_at, peak_at) = each(
    (stirred_briskly, 181, 385),
    (jittery.jittered([0, 0.5, -0.5]), 165, 350),
    (steady, 165, 365),
    (slow_sensor, 165, 363),
  )

  expect_observed(jar, peak_at, stirs: [stirred_at])
}

test "a starter that rests after a stir on a brisk rise isn't forecast to have peaked" {
  with_server(() => {
    post_history([stirred_briskly.as_far_as(300)])
    expect shown_cycle().text_at("outcome") == "open"
    expect forecast() == "learning"
  })
}

test "jitter and brief spikes are no stirs" {
  jar = Jar(typical, pace: 1).jittered([-1, 1]).spiked([(400, 409)], 200).spiked([(450, 459)], 0)
  expect_observed(jar, peak_at: 360, stirs: [])
}

test "two spikes close together make no peak" {
  (pace, minutes) = each((1, [(180, 189), (195, 204)]), (15, [(180, 180), (210, 210)]))
  expect_observed(Jar(typical, pace).spiked(minutes, 200), peak_at: 360, stirs: [])
}

test "a brisk fall is no stir" {
  jar = Jar([(0, 50), (60, 50), (300, 120), (480, 75), (700, 70)], pace: 15)
  expect_observed(jar, peak_at: 300, stirs: [])
}
