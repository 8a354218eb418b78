// Whether the starter rose during a stay in the refrigerator. A stay's gain comes from the
// readings, since smoothing flattens a rise beside a silence, and so moves some of it from the
// counter into the stay.
import ./curve { between, in_slots, is_gap, max_silence, middle_of, Point, slot, window }
import ./fridge { Fridge, Place }
import ./line { Line, rate_between }
import ./reading { Mm, noise, resolution, worst_noise }
import ./span { Span }
import ./spike { jitter_near }
import ./starter { excess_rise }

// The sensor should post at least this often, and a brief spike is over sooner.
const longest_step = 15m

// This many points cover two hours or more, and those further from a move say little about it.
const nearby = 25

// The readings and the curve are those of the feeding at `fed_at`. A stay counts only if it began
// before the peak's time, if there is one.
pub fn rose_in_fridge(
  fed_at: Moment,
  readings: [Point],
  curve: [Point],
  peak_at: Moment?,
  fridge: Fridge,
) -> Bool {
  start = curve.first() else return false

  // Nobody knows what it gained before its starting height was taken.
  if fridge.time_inside(fed_at, start.at) > max_silence { return true }

  stays = fridge.stays.filter(stay => if peak_at is some(at) { stay.from < at } else { true })
  if stays.is_empty() { return false }

  heights = Heights { points: thin_to_moves(readings, fridge), curve, fridge }
  stays.any(stay => heights.gain(stay) is some(gain) and is_rise(gain, start))
}

// It's more than noise, and a tenth of the starting height.
fn is_rise(gain: Mm, start: Point) -> Bool { gain >= noise and gain * 10 >= start.height }

// What the height at a move is read from. The curve isn't empty.
type Heights { points: List<Point>, curve: [Point], fridge: read Fridge }

fn Heights.start(self) -> Point { @curve[0] }
fn Heights.newest(self) -> Point { @curve[@curve.size - 1] }

// The height on coming out less the height on going in, or none if there's no telling. Where a stay
// goes past an end of the curve, that end stands in.
fn Heights.gain(self, stay: Span) -> Mm? {
  newest = @newest()
  (from, until) = (max(stay.from, @start().at), min(stay.until else newest.at, newest.at))
  if until <= from { return none }

  // The curve's newest points trail, so just after going in they still show the counter.
  is_still_inside = until == newest.at
  if is_still_inside and until - from < longest_step { return none }

  inside = between(@points, from, until)
  coming_out = if is_still_inside { newest.height } else { try @coming_out(until, inside) }
  coming_out - @going_in(from, inside)
}

// With no steady points on the counter, the curve's last height there stands in for them.
fn Heights.going_in(self, at: Moment, inside: [Point]) -> Mm {
  end = StayEnd(at, @points)
  before = between(@points, @start().at, at).last_items(nearby)
  warm = end.line(before, :counter)
    else Line.through(@curve[@curve.partition_point(point => point.at <= at) - 1], 0)
  end.height(end.line(inside, :fridge), warm, @fridge)
}

// Returns none if there are no steady points on either side.
fn Heights.coming_out(self, at: Moment, inside: [Point]) -> Mm? {
  end = StayEnd(at, @points)
  after = between(@points, at, @newest().at).first_items(nearby)
  cold = end.line(inside, :fridge)
  guide = try (end.line(after, :counter) else cold)
  end.height(cold, guide, @fridge)
}

// One point for each slot, which is the reading at a move if it has one.
fn thin_to_moves(readings: [Point], fridge: Fridge) -> List<Point> {
  moves = Set.of(fridge.stays.flat_map(stay => [stay.from, stay.until else stay.from]))
  in_slots(readings)
    .map(own => own.first_where(reading => moves.has(reading.at)) else middle_of(own))
}

// One end of a stay, and how unsteady the sensor was around it.
type StayEnd { at: Moment, jitter: Mm }

fn StayEnd.new(at: Moment, points: [Point]) -> StayEnd {
  index = points.partition_point(point => point.at < at)
  StayEnd { at, jitter: jitter_near(points, index, index) }
}

fn StayEnd.distance(self, at: Moment) -> Duration { (at - @at).abs() }

// The line from `inside` has none of the counter's rise, so it's the better guide if it's near.
fn StayEnd.height(self, inside: Line?, other: Line, fridge: Fridge) -> Mm {
  farthest = max(@distance(other.at), longest_step)
  line = if inside is some(cold) and @distance(cold.at) <= farthest { cold } else { other }

  // A rise is taken to go on unseen on the counter, but not for long in the refrigerator.
  reach = fridge.time_outside(min(line.at, @at), max(line.at, @at)) + slot
  line.height_at(max(line.at - reach, min(@at, line.at + reach)))
}

// The line through the nearest steady points on one side of the move. It starts from the nearest.
fn StayEnd.line(self, side: [Point], place: Place) -> Line? {
  stretches = steady_stretches(side, place, @jitter)
  stretch = try stretches.min_by(points => @distance(points[0].at))
  edge = if stretch[0].at < @at { stretch.size - 1 } else { 0 }
  near = window(stretch, edge, covering: 20m, max_each_side: 3)
  rate = rate_between(near[0], near[near.size - 1])

  // The fit only evens out jitter, so a steady sensor's height stands. A tenth is just rounding.
  leeway = max(@jitter - resolution, 0)
  error = Line.fit(near, rate).excess(stretch[edge]).clamp(-leeway, leeway)
  Line { at: stretch[edge].at, height: stretch[edge].height - error, rate: max(rate, 0) }
}

// Splits the points where they jump, and keeps the stretches that outlast a spike. A stretch goes
// on past a spike if the points come back to it.
fn steady_stretches(points: [Point], place: Place, jitter: Mm) -> List<List<Point>> {
  var stretches = List<List<Point>>()
  for point in points {
    is_back = stretches is [.., earlier, last]
      and is_brief(last)
      and not goes_on(last, point, place, jitter)
      and goes_on(earlier, point, place, jitter)
    if is_back { _ = stretches.pop() }

    if edit stretches.last() is some(last) and goes_on(last, point, place, jitter) {
      last.push(point)
    } else {
      stretches.push([point])
    }
  }

  stretches.retain(stretch => not is_brief(stretch))
  stretches
}

fn is_brief(stretch: [Point]) -> Bool {
  stretch[stretch.size - 1].at - stretch[0].at < longest_step
}

// The step to this point is no more than jitter, or on the counter a rise that could be its own.
fn goes_on(stretch: [Point], point: Point, place: Place, jitter: Mm) -> Bool {
  last = stretch[stretch.size - 1]
  rise = point.height - last.height
  is_own_rise = rise > 0 and excess_rise(last, point) < 0
  not is_gap(last, point)
    and (rise.abs() < jitter.clamp(noise, worst_noise) or (place is :counter and is_own_rise))
}
