// How fast any starter can move by itself, and how much of a move counts.
import ./curve { Point }
import ./line { Line, Rate }
import ./reading { Mm, noise }

// A percentage of the starter's height, each minute.
type Speed = Decimal(1)

const fastest_rise: Speed = 2
const gentle_rise: Speed = 0.5
const fastest_sinking: Speed = 0.4

// Stirring knocks the gas out at once, so it's faster than any sinking.
const slowest_stir: Speed = 0.5

// A fall or a stir loses at least this percentage of the height.
pub const least_drop: u8 = 5

// A drop also has to be more than the sensor's noise, however small the starter is.
pub fn has_dropped(from: Point, to: Point, percent: u8 = least_drop) -> Bool {
  drop = from.height - to.height
  drop >= noise and drop * 100 >= from.height * Int(percent)
}

// It loses as much as a stir does, and as fast.
pub fn is_sudden_drop(earlier: Point, later: Point) -> Bool {
  has_dropped(earlier, later)
    and lead_over(slowest_stir, earlier.height - later.height, earlier, later) >= 0
}

// It's more than noise, and at least as fast as any starter rises.
pub fn is_sudden_rise(earlier: Point, later: Point) -> Bool {
  rise = later.height - earlier.height
  rise >= noise and lead_over(fastest_rise, rise, earlier, later) >= 0
}

// It's no more than noise, or a gentle rise.
pub fn is_gentle(earlier: Point, later: Point) -> Bool {
  rise = later.height - earlier.height
  -noise < rise and (rise < noise or lead_over(gentle_rise, rise, earlier, later) <= 0)
}

// Positive if that change between the points is faster than this speed, and negative if it's
// slower. Only the sign means anything, and it's exact.
fn lead_over(speed: Speed, change: Mm, earlier: Point, later: Point) -> Int {
  change.units * (1_000 * 60)
    - earlier.height.units * (later.at - earlier.at).seconds() * speed.units
}

// The rest go by a `Line`, so unlike those above they're cut to tenths of a millimeter.

fn rate_at(speed: Speed, height: Mm) -> Rate { Mm.units(height.units * speed.units * 60 / 1_000) }

// The lowest rate that a starter of this height can have by itself.
pub fn steepest_rate(height: Mm) -> Rate { rate_at(-fastest_sinking, height) }

// It drops faster than a starter sinks.
pub fn is_steep(earlier: Point, later: Point) -> Bool {
  Line.through(earlier, steepest_rate(earlier.height)).excess(later) < 0
}

// How far the later point is above the highest that a starter could have risen to.
pub fn excess_rise(earlier: Point, later: Point) -> Mm {
  Line.through(earlier, rate_at(fastest_rise, earlier.height)).excess(later)
}
