// Made-up histories, and how they're posted. A history is a list of jars, oldest first. A jar's own
// times are minutes after its feeding, and its place in a history is in minutes from now.
import json
import server/scenarios { Reply }
import /src/core/curve { Point }
import /src/core/fridge { Place }
import /src/core/jars { minute, through, with_jitter, with_spikes, with_temperature }
import /src/core/reading { Height, Mm, Temperature }
import /src/core/recipe { Flour, Grams, Recipe }
import ./requests { client, in_minutes, move_jar, post_batch, reading_json }

// One feeding, and what happened in the `minutes` after it.
pub data Jar { recipe: Recipe, minutes: Int, readings: List<Point>, moves: List<(Int, Place)> }

// A jar on the counter at 24 °C, whose height runs straight from each corner to the next. It's read
// every `pace` minutes, and ends with its last reading.
pub fn Jar.new(corners: [(Int, Int)], pace: Int = 5) -> Jar {
  (end, height) = corners[corners.size - 1]
  Jar {
    recipe: Recipe { starter_g: 50, flour_g: 50, water_g: 50, flour: "rye" },
    minutes: end / pace * pace,
    readings: through(corners + [(end + 1, height)], pace),
    moves: [],
  }
}

pub fn Jar.fed(
  self,
  starter_g: Grams = 50,
  flour_g: Grams = 50,
  water_g: Grams = 50,
  flour: Flour = "rye",
) -> Jar {
  Jar { ..self, recipe: Recipe { starter_g, flour_g, water_g, flour } }
}

pub fn Jar.as_far_as(self, minutes: Int) -> Jar {
  Jar {
    ..self,
    minutes,
    readings: @readings.filter(point => point.at <= minute(minutes)),
    moves: @moves.filter(((at, _)) => at <= minutes),
  }
}

// A stay in the refrigerator, which may have no end. The sensor reads `inside` there, if it's
// given.
pub fn Jar.refrigerated(self, from: Int, until: Int? = none, inside: Temperature? = none) -> Jar {
  var jar = copy self
  jar.moves.push((from, :fridge))
  if until is some(out) { jar.moves.push((out, :counter)) }

  last = if until is some(out) { out - 1 } else { @minutes }
  if inside is some(cold) { jar.at_degrees(cold, from, last) } else { jar }
}

// There's no reading between those two minutes, or from the first to the end.
pub fn Jar.silent(self, after: Int, until: Int? = none) -> Jar {
  heard_at = minute(until else (@minutes + 1))
  Jar { ..self, readings: @readings.filter(point => not minute(after) < point.at < heard_at) }
}

// The thermometer reads this throughout, or from the first minute to the last.
pub fn Jar.at_degrees(self, temperature: Temperature, first: Int = 0, last: Int? = none) -> Jar {
  Jar { ..self, readings: with_temperature(@readings, first, last else @minutes, temperature) }
}

pub fn Jar.spiked(self, minutes: [(Int, Int)], height: Height) -> Jar {
  Jar { ..self, readings: with_spikes(@readings, minutes, height) }
}

pub fn Jar.jittered(self, turns: [Mm]) -> Jar {
  Jar { ..self, readings: with_jitter(@readings, turns) }
}

// The last jar ends now, or at `until`. Each feeding comes 5 minutes after the jar before it ends.
pub fn post_history(history: [Jar], until: Int = 0) {
  var end = until
  for jar in reverse history {
    fed_at = end - jar.minutes
    feeding = json.object()
      .put("at", in_minutes(fed_at))
      .put("starter_g", jar.recipe.starter_g)
      .put("flour_g", jar.recipe.flour_g)
      .put("water_g", jar.recipe.water_g)
      .put("flour", jar.recipe.flour)
    expect client("ann").post("/feedings", feeding.finish()).status() == 201
    for (at, place) in jar.moves {
      expect move_jar(in_minutes(fed_at + at), place.name).status() == 201
    }

    expect post_readings(jar.readings, fed_at).status() == 200
    end = fed_at - 5
  }
}

// Posts just a jar's readings, as one batch.
pub fn post_readings(readings: [Point], fed_at: Int) -> Reply {
  post_batch(
    readings.map(
      point => reading_json(
        in_minutes(fed_at + (point.at - minute(0)) / 1m),
        F64(point.height.units) / 10.0,
        F64(point.temperature.units) / 10.0,
      )
    )
  )
}

// The rest are the jars that several subjects use.

// It peaks after six hours.
pub const quick = Jar([(0, 50), (120, 50), (360, 110), (420, 110), (1020, 50)])

// The same, but it stays at its top for four hours.
pub const flat_topped = Jar([(0, 50), (120, 50), (360, 110), (600, 110), (1200, 50)])

// A smaller share of starter, which peaks after eleven hours.
pub const slow = Jar([(0, 50), (420, 50), (660, 110), (720, 110), (1320, 50)]).fed(starter_g: 10)

pub const usual_history: List<Jar> = [slow, slow, quick, quick, quick]
pub const just_fed = quick.as_far_as(120)

// It went into the refrigerator at that minute, and is still there two days on, without rising.
pub fn stored(from: Int = 60) -> Jar { Jar([(0, 50), (2940, 50)]).refrigerated(from, inside: 4) }

// It does most of its rising during five days in the refrigerator, and peaks an hour later.
pub const risen_inside = Jar([(0, 50), (60, 50), (7260, 95), (7320, 110), (7380, 110), (7980, 50)])
  .refrigerated(60, 7260, inside: 4)
