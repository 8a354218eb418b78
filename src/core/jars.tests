// Made-up jars for tests. Times are minutes after the feeding, and heights are millimeters.
import ./curve { Point }
import ./cycle { PeakTime }
import ./reading { Mm, Temperature }
import ./warmth

pub fn minute(n: Int) -> Moment { Moment.epoch() + 1m * n }

// Readings along straight lines between corners, each of which is a minute and a height.
pub fn through(
  corners: [(Int, Int)],
  every_minutes: Int = 5,
  temperature: Temperature = 24,
) -> List<Point> {
  var points = List<Point>()
  for index in 1..corners.size {
    ((start, from), (end, to)) = (corners[index - 1], corners[index])
    for n in start..end {
      if n % every_minutes != 0 { continue }
      height = Mm.units(from * 10 + (to - from) * 10 * (n - start) / (end - start))
      points.push(Point { at: minute(n), height, temperature })
    }
  }

  points
}

// It lags for an hour, has doubled after six, and is back down after sixteen.
pub const typical = [(0, 50), (60, 50), (360, 100), (960, 50)]

pub fn peak_after(time: Duration, temperature: Temperature = 24) -> PeakTime {
  PeakTime { time, warmth: warmth.gained(time, temperature), temperature }
}
