// Accumulated warmth, which puts cycles at different temperatures on one scale.
import ./curve { max_silence, Point }
import ./fridge { Fridge }
import ./reading { Temperature }

// The time that the same fermentation would have taken at 24 °C.
pub type Warmth = Duration

// Growth goes with the square of the degrees above 4 °C (Ratkowsky's model), until it levels off at
// 32 °C. At 24 °C, this is 200 * 200 * 25us, or one second.
fn per_second(temperature: Temperature) -> Warmth {
  tenths = temperature.units.clamp(40, 320) - 40
  25us * (tenths * tenths)
}

pub fn gained(time: Duration, temperature: Temperature) -> Warmth {
  per_second(temperature) * time.seconds()
}

pub fn time_to_gain(warmth: Warmth, temperature: Temperature) -> Duration {
  require temperature > 4

  1s * (warmth / per_second(temperature))
}

pub proof fn warmer_is_never_slower(warmth: Warmth, cool: Temperature, warm: Temperature) {
  require warmth >= 0s, 4 < cool <= warm
  claim time_to_gain(warmth, warm) <= time_to_gain(warmth, cool)
}

// Returns the warmth since the feeding at each point of the curve.
pub fn accumulate(fed_at: Moment, curve: [Point], fridge: Fridge) -> List<Warmth> {
  first = curve.first() else return []
  var totals = List<Warmth>(), total = 0s, previous = Point { ..first, at: fed_at }
  for point in curve {
    total += between(previous, point, fridge)
    totals.push(total)
    previous = point
  }

  totals
}

fn between(earlier: Point, later: Point, fridge: Fridge) -> Warmth {
  time = later.at - earlier.at
  if time <= max_silence { return gained(time, earlier.temperature) }

  // A sensor often has no signal in the refrigerator, where nothing is gained. If one end of the
  // gap is cold, the other is the better guess for the time outside.
  gained(fridge.time_outside(earlier.at, later.at), max(earlier.temperature, later.temperature))
}
