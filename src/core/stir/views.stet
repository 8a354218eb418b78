// The views of the readings that a drop is judged by.
part of stir

// One run of readings with no gap. Lines go by a point a minute, which evens out a fast sensor's
// jitter and still shows a stir's edges. Rates and levels span hours, so they go by slots.
type Views {
  posted: [Point],                // every reading, which is what a drop's positions refer to
  credible: List<Point>,          // those that aren't spikes
  slots: List<Point>,             // the credible ones, thinned to a point a slot
  posted_minutes: List<Point>,    // every reading, thinned to a point a minute
  credible_minutes: List<Point>,  // the credible ones, likewise
}

fn Views.new(posted: [Point]) -> Views {
  credible = credible_readings(posted)
  Views {
    posted,
    slots: thin(credible),
    posted_minutes: thin_to_minutes(posted),
    credible_minutes: thin_to_minutes(credible),
    credible,
  }
}

fn thin_to_minutes(readings: [Point]) -> List<Point> {
  readings.chunks_by(reading => reading.at.round_down(1m)).map(middle_of)
}

// Leaves out the spikes, except where the heights came to one gently, or at the rate that they were
// already rising. That's the top of a rise, which looks like a spike once a stir has cut it off.
fn credible_readings(readings: [Point]) -> List<Point> {
  sure = without_spikes(readings)
  var kept = List<Point>(), next = 0, is_kept = false
  for index, reading in readings {
    is_sure = sure.get(next)?.at == reading.at
    if is_sure { next += 1 }

    is_kept = is_sure
      or (is_kept and is_gentle(readings[index - 1], reading))
      or keeps_rising(kept, reading)
    if is_kept { kept.push(reading) }
  }

  kept
}

// A rise is carried on unseen for up to this long, which gets a slow sensor past a spike.
const longest_carry = 30m

// Jitter of 1 mm can put a reading this far from a line that's drawn through two others.
const carry_error: Mm = 4

// It's in line with the last rise that was kept, taken over as long as a spike can last.
fn keeps_rising(kept: [Point], reading: Point) -> Bool {
  last = kept.last() else return false
  earlier = kept.get(kept.partition_point(point => last.at - point.at >= longest_spike) - 1)
    else return false
  reading.at - last.at <= longest_carry
    and last.height - earlier.height >= noise
    and Line.through(last, rate_between(earlier, last)).excess(reading).abs() <= carry_error
}
