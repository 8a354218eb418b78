// Takes brief spikes out of the readings. The curve's medians won't do, since two spikes close
// together outvote the readings between them.
//
// Those readings look like a spike themselves, in the other direction. What tells them apart is the
// usual height around them: a spike is a brief move away from it.
import ./bounds { Bounds }
import ./curve {
  has_time, in_slots, is_median, median_height, middle_of, Point, split_at_gaps, window,
}
import ./median { median }
import ./reading { Height, Mm, noise, worst_noise }

pub const longest_spike = 10m

// The readings are in order of time. Each keeps its time and its temperature.
pub fn flatten_spikes(readings: [Point]) -> List<Point> {
  claim every point in result { has_time(readings, point.at) }
  claim every bounds: Bounds {
    if every run in split_at_gaps(readings) { bounds.has_all_but_spikes(run) } {
      every point in result { bounds.accounts_for(readings, point.height) }
    }
  }

  split_at_gaps(readings).flat_map(flatten_run)
}

// Brings each spike between the heights on its two sides.
fn flatten_run(run: [Point]) -> List<Point> {
  claim every point in result { has_time(run, point.at) }
  claim every bounds: Bounds {
    if bounds.has_all_but_spikes(run) {
      every point in result { bounds.accounts_for(run, point.height) }
    }
  }

  kept = without_spikes(run)
  if kept.is_empty() or kept.size == run.size { return kept }

  var flattened = copy run, next = 0
  for edit reading in flattened {
    if next < kept.size - 1 and kept[next].at < reading.at { next += 1 }
    reading.height = clamp_between(reading.height, kept[max(next - 1, 0)].height, kept[next].height)
  }

  flattened
}

fn clamp_between(height: Height, a: Height, b: Height) -> Height {
  height.clamp(min(a, b), max(a, b))
}

// A run is in order of time, and has no gap.
pub fn without_spikes(run: [Point]) -> List<Point> {
  claim every point in result { run.has(point) }
  claim every bounds: Bounds {
    if bounds.has_all_but_spikes(run) {
      every point in result { bounds.is_near(point.height) }
    }
  }

  usuals = usual_heights(run)
  var kept = List<Point>(), held = usuals.first() else return []
  for index, usual in usuals {
    invariant every bounds: Bounds {
      if bounds.has_all_but_spikes(run) { bounds.has(held) }
    }

    // What was held at the last reading is mostly near enough, which spares a fast sensor a search
    // of ten minutes' readings for each one.
    height = run[index].height
    held = if usuals.get(index - 1) == usual { clamp_between(held, usual, height) } else { usual }
    if (height - held).abs() >= noise { held = held_height(run, index, usual) }

    if not is_spike(run, index, held, usual) { kept.push(run[index]) }
  }

  kept
}

// For each reading, the median of the two hours around it.
fn usual_heights(run: [Point]) -> List<Height> {
  claim every bounds: Bounds {
    if bounds.has_all_but_spikes(run) {
      every height in result { bounds.has(height) }
    }
  }

  slots = in_slots(run)
  points = slots.map(middle_of)
  var usual = List<Height>()
  for index, readings in slots {
    around = window(points, index, covering: 2h, max_each_side: 12)
    height = median_height(around)
    prove every bounds: Bounds {
      if bounds.is_usual(slots) { bounds.has(height) }
    } by {
      usual_is_in_bounds(bounds, slots, points, around, height)
    }

    usual.grow_by(readings.size, height)
  }

  usual
}

// Jitter is left for the medians, which even it out better.
fn is_spike(run: [Point], index: Size, held: Height, usual: Height) -> Bool {
  size = (run[index].height - held).abs()
  if size >= worst_noise { return true }

  // The foot of a rise looks brief only because nothing was seen before it.
  is_foot = run[index].at - run[0].at <= longest_spike and usual - held >= size
  size >= noise and not is_foot and size > jitter_near(run, index, index)
}

// How far from the usual height toward this reading's the sensor stayed for longer than a spike.
fn held_height(run: [Point], index: Size, usual: Height) -> Height {
  claim every bounds: Bounds {
    if bounds.is_left_briefly(run) and bounds.has(usual) { bounds.has(result) }
  }

  var first = index, last = index, held = run[index].height
  while run[last].at - run[first].at <= longest_spike {
    invariant first <= last < run.size
    invariant every i in first..=last {
      min(usual, run[i].height) <= held <= max(usual, run[i].height)
    }

    earlier = clamp_between(run.get(first - 1)?.height else usual, usual, held)
    later = clamp_between(run.get(last + 1)?.height else usual, usual, held)
    if earlier == usual and later == usual { return usual }

    if (earlier - usual).abs() > (later - usual).abs() {
      first -= 1
      held = earlier
    } else {
      last += 1
      held = later
    }
  }

  held
}

// How much one step from reading to reading usually differs from the next, near these positions.
pub fn jitter_near(run: [Point], from: Size, to: Size) -> Mm {
  near = run[max(from - 12, 0)..min(to + 13, run.size)]
  if near.size < 3 { return 0 }

  Mm.units(median(List.filled_by(near.size - 2, i => {
    (near[i].height + near[i + 2].height - near[i + 1].height * 2).abs().units
  })))
}

proof fn median_is_in_bounds(bounds: Bounds, points: [Point], height: Height) {
  require is_median(points, height), bounds.has_most(points)
  claim bounds.has(height)
}

// Most slots have most of their readings in bounds, so the median of their medians is in bounds.
proof fn usual_is_in_bounds(
  bounds: Bounds,
  slots: [[Point]],
  points: [Point],
  around: [Point],
  height: Height,
) {
  require bounds.is_usual(slots), points.size == slots.size
  require every i in 0..slots.size {
    has_time(slots[i], points[i].at) and is_median(slots[i], points[i].height)
  }

  require around.size > 0,
    any start in 0..=points.size - around.size { around == points[start..start + around.size] }
  require around.size == min(points.size, 25) or around[around.size - 1].at - around[0].at >= 2h
  require is_median(around, height)
  claim bounds.has(height)

  prove every i in 0..slots.size {
    if bounds.has_most(slots[i]) { bounds.has(points[i].height) }
  } by {
    median_is_in_bounds(bounds, slots[i], points[i].height)
  }

  prove every start in 0..=points.size - around.size {
    if around == points[start..start + around.size] { bounds.has_most(around) }
  } by {
    end = start + around.size
    prove slots[start..end].count(slot => bounds.has_most(slot))
      <= around.count(point => bounds.has(point.height))
  }
}
