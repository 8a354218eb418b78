// Straight lines through points, which a brief spike doesn't move.
import ./curve { Point }
import ./median { median }
import ./reading { Mm }

// How far the starter rises in an hour, which is negative if it's sinking.
pub type Rate = Mm

pub data Line { at: Moment, height: Mm, rate: Rate }

pub fn Line.through(point: Point, rate: Rate) -> Line {
  Line { at: point.at, height: point.height, rate }
}

pub fn Line.height_at(self, at: Moment) -> Mm {
  @height + Mm.units(@rate.units * (at - @at).seconds() / 3600)
}

// How far above the line a point is.
pub fn Line.excess(self, point: Point) -> Mm { point.height - @height_at(point.at) }

pub fn rate_between(earlier: Point, later: Point) -> Rate {
  Mm.units((later.height - earlier.height).units * 3600 / (later.at - earlier.at).seconds())
}

// The median rate between points that are up to half an hour apart. Few of those pairs have a spike
// at one end, or a stir between them. The points are in order, each in a different second.
pub fn usual_rate(points: [Point]) -> Rate? {
  var rates = List<Rate>()
  for index, earlier in points {
    for later in points[index + 1..] {
      if later.at - earlier.at > 30m { break }
      rates.push(rate_between(earlier, later))
    }
  }

  if rates.is_empty() { none } else { median(rates) }
}

// The line at this rate that runs through the middle of the points. It takes a mean, which evens
// out jitter better than a median does, but first leaves out the spikes, which are over 5 mm off,
// and more than the sensor's `jitter`.
pub fn Line.fit(points: [Point], rate: Rate, jitter: Mm = 0) -> Line {
  require not points.is_empty()

  guess = Line { at: points[0].at, height: 0, rate }
  heights = points.map(point => guess.excess(point))
  middle = median(heights)
  usual = heights.filter(height => (height - middle).abs() <= max(jitter, 5))
  Line { ..guess, height: Mm.units(usual.sum(height => height.units) / usual.size) }
}
