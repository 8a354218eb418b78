// Resizing a plan's recipes to make what the baker needs.
import server/scenarios
import /src/main { with_server }
import ./made_up { just_fed, post_history, quick, slow, stored, usual_history }
import ./replies { moment_at, planned, recipes }
import ./requests { client, free, plan_path, scene_start }

with scenarios

test "recipes are resized to make what I need, at the same times, and nothing is saved" {
  with_server(() => {
    post_history(usual_history)
    cycles = client("ann").get("/cycles").body
    for (more, quick_g, slow_starter_g, slow_flour_g) in [
      ("&need_g=330", 110, 30, 150),
      ("&need_g=200", 67, 19, 91),
      ("&need_g=66", 22, 6, 30),
      ("&need_g=10000", 3334, 910, 4546),
      ("&need_g=10", 4, 1, 5),
      ("", 50, 10, 50),
    ] {
      expect recipes(1440, more) == [
        "{quick_g}, {quick_g}, {quick_g} of rye",
        "{slow_starter_g}, {slow_flour_g}, {slow_flour_g} of rye",
      ]

      expect planned(1440, more) == [
        "fits",
        "feed {quick_g} g at 1080: 1404 1440 1476 from 3, fits",
        "feed {slow_starter_g} g at 780: 1308 1440 1572 from 2, fits",
      ]
    }

    expect client("ann").get("/cycles").body == cycles
  })
}

test "each part of a resized recipe is rounded up, and its flour stays" {
  with_server(() => {
    post_history([quick.fed(20, 100, 60, "wheat")])
    expect recipes(1440, "&need_g=250") == ["28, 139, 84 of wheat"]
    expect planned(1440, "&need_g=250")
      == ["fits", "feed 28 g at 1080: 1368 1440 1512 from 1, fits"]
  })
}

test "waiting is offered whatever I need" {
  with_server(() => {
    post_history(usual_history + [just_fed])
    expect recipes(240, "&need_g=330") == ["null", "110, 110, 110 of rye", "30, 150, 150 of rye"]
    expect planned(240, "&need_g=330") == [
      "fits",
      "wait: 204 240 276 from 3, fits",
      "feed 110 g at 0: 324 360 396 from 3, try 28",
      "feed 30 g at 0: 528 660 792 from 2",
    ]
  })
}

test "taking the jar out is offered whatever I need" {
  with_server(() => {
    post_history(usual_history + [stored()])
    expect recipes(1440, "&need_g=330") == ["null", "110, 110, 110 of rye", "30, 150, 150 of rye"]
    expect planned(1440, "&need_g=330") == [
      "fits",
      "take_out at 1080: 1404 1440 1476 from 3, fits",
      "take_out_and_feed 110 g at 1080: 1404 1440 1476 from 3, fits",
      "take_out_and_feed 30 g at 780: 1308 1440 1572 from 2, fits",
    ]
  })
}

test "a recipe that's rounded into one unlike any that has peaked isn't offered" {
  with_server(() => {
    // For 12 g, it would be 2, 6 and 6.
    post_history([slow, slow])
    expect planned(1440, "&need_g=12") == ["learning"]
    expect recipes(1440, "&need_g=11") == ["1, 5, 5 of rye"]
  })
}

test "rounding can leave a recipe out at an everyday size, though a smaller one is offered" {
  with_server(() => {
    post_history([quick.fed(5, 100, 100)])
    expect recipes(1440, "&need_g=41") == ["1, 20, 20 of rye"]
    expect planned(1440, "&need_g=42") == ["learning"]
    expect planned(1440, "&need_g=63") == ["learning"]
    expect recipes(1440, "&need_g=64") == ["2, 32, 32 of rye"]
  })
}

test "two recipes that are resized to the same one are offered once, in the newer one's place" {
  with_server(() => {
    post_history([15, 50, 10].map(starter_g => quick.fed(starter_g)))
    expect recipes(1440).size == 3
    expect recipes(1440, "&need_g=12") == ["2, 6, 6 of rye", "4, 4, 4 of rye"]
  })
}

test "a resized recipe can be posted as it's given, and the forecast then has its window" {
  // For 12 g, the slow recipe becomes 2, 6 and 6, which is like only the quicker one before it.
  (need_g, likely) = each((12, 360m), (330, 660m), (10_000, 660m))
  with_server(() => {
    post_history([quick.fed(starter_g: 15), slow])
    reply =
      client("ann").get(plan_path(1440, "&need_g={need_g}" + free("from", 0) + free("until", 0)))
    expect moment_at(reply, "options.0.window.likely") == scene_start + likely
    expect client("ann").post("/feedings", reply.json_at("options.0.recipe")).status() == 201
    expect client("ann").get("/forecast?temperature_c=24").json_at("window")
      == reply.json_at("options.0.window")
  })
}
