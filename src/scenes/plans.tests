// Planning backward from a mixing time. A plan's times are minutes from now.
import server/scenarios
import /src/main { with_server }
import ./made_up { Jar, just_fed, post_history, quick, risen_inside, stored, usual_history }
import ./replies { forecast, moment_at, planned }
import ./requests { client, feed, free, in_minutes, move_jar, plan_path, scene_start }

with scenarios

const quick_for_1440 = "feed 50 g at 1080: 1404 1440 1476 from 3, fits"
const slow_for_1440 = "feed 10 g at 780: 1308 1440 1572 from 2, fits"

const too_late_for_240: List<Text> = [
  "feed 50 g at 0: 324 360 396 from 3, try 28",
  "feed 10 g at 0: 528 660 792 from 2",
]

test "README.md's example ends with a window and a plan" {
  with_server(() => {
    post_history([quick, quick.as_far_as(60)])
    expect forecast() == "expected at 24.0 °C: 288 360 432 from 1"
    expect planned(1440) == [
      "fits",
      "feed 50 g at 1080: 1368 1440 1512 from 1, fits",
      "wait: 228 300 372 from 1, try 14",
    ]
  })
}

test "waiting fits if the mixing time is inside the forecast's window" {
  with_server(() => {
    post_history(usual_history + [just_fed])
    expect planned(240) == ["fits", "wait: 204 240 276 from 3, fits"] + too_late_for_240
    for mix_at in [204, 276] {
      expect planned(mix_at)[..2] == ["fits", "wait: 204 240 276 from 3, fits"]
    }

    for (mix_at, degrees) in [(203, 25), (277, 23)] {
      expect planned(mix_at)[..2] == ["no_fit", "wait: 204 240 276 from 3, try {degrees}"]
    }
  })
}

test "each known recipe is fed in time to peak at mixing, and the newest wins a tie" {
  with_server(() => {
    post_history(usual_history)
    expect planned(1440) == ["fits", quick_for_1440, slow_for_1440]
    expect planned(1440, temperature: "9.9") == ["too_cold"]
    expect client("ann").get(plan_path(1440)).json_at("options.1.recipe")
      == `{"starter_g":10,"flour_g":50,"water_g":50,"flour":"rye"}`
  })
}

test "a feeding moves to the nearest time when I'm free" {
  with_server(() => {
    post_history(usual_history)
    expect planned(1440, free("until", 840))
      == ["fits", slow_for_1440, "feed 50 g at 840: 1164 1200 1236 from 3, try 20"]
    expect planned(1440, free("from", 900))
      == ["fits", quick_for_1440, "feed 10 g at 900: 1428 1560 1692 from 2, fits"]
  })
}

test "a feeding is never in the past, even if nothing else fits" {
  with_server(() => {
    post_history(usual_history)
    expect planned(240, each("", free("from", -600))) == ["no_fit"] + too_late_for_240
  })
}

test "a plan's times are cut to the second, and its temperature is rounded to tenths" {
  with_server(() => {
    post_history(usual_history)
    at = "2027-03-02T00:00:00.900Z"
    sent = "mix_at=2027-03-02T09:00:00.900Z&temperature_c=9.96&free_from={at}&free_until={at}"
    whole = plan_path(1440, free("from", 900) + free("until", 900), temperature: "10")
    reply = client("ann").get("/plan?{sent}")
    expect reply.body == client("ann").get(whole).body
    expect moment_at(reply, "mix_at") == scene_start + 1440m
    expect moment_at(reply, "options.0.at") == scene_start + 900m
  })
}

test "a plan believes any temperature, and is no quicker above 32 °C" {
  with_server(() => {
    post_history([quick])
    expect planned(1440, temperature: each("32", "75"))
      == ["fits", "feed 50 g at 1256m20s: 1403m16s 1440 1476m44s from 1, fits"]
  })
}

test "an option that fits comes before one whose peak is nearer" {
  with_server(() => {
    post_history(usual_history)
    expect planned(1440, free("from", 900) + free("until", 1000)) == [
      "fits",
      "feed 10 g at 900: 1428 1560 1692 from 2, fits",
      "feed 50 g at 1000: 1324 1360 1396 from 3, try 22",
    ]
  })
}

test "a recipe is known unless it's similar to a newer one that is" {
  with_server(() => {
    post_history([32, 40, 50].map(starter_g => quick.fed(starter_g)))
    expect planned(1440) == [
      "fits",
      "feed 50 g at 1080: 1368 1440 1512 from 2, fits",
      "feed 32 g at 1080: 1368 1440 1512 from 2, fits",
    ]
  })
}

test "the newest 10 recipes with an observed peak are known" {
  with_server(() => {
    history = List.filled_by(11, n => quick.fed(flour: "mix {n}"))
    post_history(history + [just_fed.fed(flour: "spelt")])
    reply = client("ann").get(plan_path(1440))
    expect reply.int_at("options.size") == 10
    for i in 0..10 {
      expect reply.text_at("options.{i}.recipe.flour") == "mix {10 - i}"
    }
  })
}

test "a refrigerated jar has to be taken out to be fed, even with a move dated just ahead" {
  with_server(() => {
    post_history(usual_history)
    _ = move_jar(in_minutes(0), "fridge")
    _ = move_jar(in_minutes(2), "counter")
    _ = feed(in_minutes(4), "spelt")
    expect planned(1440)
      == ["fits", "take_out_and_{quick_for_1440}", "take_out_and_{slow_for_1440}"]
  })
}

test "a refrigerated jar is taken out in time to warm up and finish rising, seen or not" {
  jar = each(stored(), stored().silent(after: 55))
  with_server(() => {
    post_history(usual_history + [jar])
    for (more, at) in [("", 1080), ("&warm_up_minutes=0", 1140), ("&warm_up_minutes=240", 900)] {
      expect planned(1440, more) == [
        "fits",
        "take_out at {at}: 1404 1440 1476 from 3, fits",
        "take_out_and_{quick_for_1440}",
        "take_out_and_{slow_for_1440}",
      ]
    }
  })
}

test "a refrigerated jar and an early night leave a feeding that fits, or else a cooler spot" {
  with_server(() => {
    post_history(usual_history + [stored()])
    expect planned(1440, free("until", 840)) == [
      "fits",
      "take_out_and_{slow_for_1440}",
      "take_out at 840: 1164 1200 1236 from 3, try 19",
      "take_out_and_feed 50 g at 840: 1164 1200 1236 from 3, try 20",
    ]

    expect planned(1440, free("until", 840) + "&need_g=330") == [
      "fits",
      "take_out_and_feed 30 g at 780: 1308 1440 1572 from 2, fits",
      "take_out at 840: 1164 1200 1236 from 3, try 19",
      "take_out_and_feed 110 g at 840: 1164 1200 1236 from 3, try 20",
    ]

    cooler = planned(1440, free("until", 840), temperature: "19")
    expect cooler.any(line => line.starts_with("take_out at 840:") and line.ends_with("fits"))
  })
}

test "taking the jar out moves only the times that are still to come" {
  (chilled_from, first) = each(
    (320, "take_out at 1340: 1404 1440 1476 from 3, fits"),
    (340, "take_out at 1360: -2616 1440 1476 from 3, fits"),
    (360, "take_out_and_{quick_for_1440}"),
  )

  with_server(() => {
    post_history(usual_history + [stored(chilled_from)])
    expect planned(1440)[1] == first
  })
}

test "taking the jar out can fit before it has warmed up, if its earliest has come" {
  with_server(() => {
    post_history(usual_history + [stored(from: 340)])
    expect planned(30)[..2] == ["fits", "take_out at 0: -2616 80 116 from 3, fits"]
  })
}

test "once the move to the counter is posted, waiting allows for no warm-up" {
  with_server(() => {
    post_history(usual_history + [stored()])
    expect planned(360)[1] == "take_out at 0: 324 360 396 from 3, fits"
    expect move_jar(in_minutes(0), "counter").status() == 201
    expect planned(300)[1] == "wait: 264 300 336 from 3, fits"
  })
}

test "neither a cycle that was cut short nor a first rise in the refrigerator gives an option" {
  with_server(() => {
    cut_short = quick.as_far_as(400).fed(flour: "wheat")
    risen = Jar([(0, 50), (60, 50), (2940, 95)]).refrigerated(60, inside: 4)
    post_history(usual_history + [cut_short, risen])
    expect planned(1440)
      == ["fits", "take_out_and_{quick_for_1440}", "take_out_and_{slow_for_1440}"]
  })
}

test "a recipe that has only risen in the refrigerator isn't known" {
  with_server(() => {
    post_history([risen_inside])
    expect planned(1440) == ["learning"]
  })
}

test "a plan has no options before a feeding, before an observed peak, or below 10 °C" {
  with_server(() => {
    never_fed = client("ann").get(plan_path(1440))
    expect never_fed.status() == 404 and never_fed.text_at("error") == "never_fed"
    post_history([just_fed])
    expect planned(1440) == ["learning"]
    expect planned(1440, temperature: "9.9") == ["too_cold"]
    expect planned(1440, temperature: "10") == ["learning"]
  })
}

test "a plan is refused if a value is bad or missing, or there's no moment to act" {
  with_server(() => {
    post_history(usual_history)
    for path in [
      "/plan?mix_at={in_minutes(1440)}",
      "/plan?temperature_c=24",
      "/plan?mix_at=saturday&temperature_c=24",
      "/plan?mix_at=2027-03-01T09:00:00.999Z&temperature_c=24",
      plan_path(0),
      plan_path(20_161),
      plan_path(1440, temperature: "NaN"),
      plan_path(1440, free("until", -1)),
      plan_path(1440, free("from", 900) + free("until", 840)),
      plan_path(1440, "&free_until="),
      plan_path(1440, "&warm_up_minutes=241"),
      plan_path(1440, "&warm_up_minutes=-1"),
      plan_path(1440, "&warm_up_minutes=1.5"),
      plan_path(1440, "&warm_up_minutes="),
      plan_path(1440, "&need_g=9"),
      plan_path(1440, "&need_g=10001"),
      plan_path(1440, "&need_g=200.5"),
      plan_path(1440, "&need_g=plenty"),
      plan_path(1440, "&need_g="),
    ] {
      expect client("ann").get(path).status() == 400
    }

    expect client("ann").get(plan_path(20_160, free("until", 0))).status() == 200
  })
}
