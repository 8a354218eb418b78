// When the jar was in the refrigerator.
import ./span { Span }

pub type Place = fridge | counter

pub type Fridge { pub readonly stays: List<Span> }

// The moves are in order of time, and the jar is on the counter until the first.
pub fn Fridge.new(moves: [(Moment, Place)]) -> Fridge {
  require every i in 1..moves.size { moves[i - 1].0 <= moves[i].0 }
  claim every at: Moment {
    result.has_jar(at) == any i in 0..moves.size { is_chilled_by(moves, i, at) }
  }

  times = moves.map(((at, _)) => at)
  var stays = List<Span>()
  for index, (_, place) in moves {
    invariant every stay in stays {
      if stay.until is some(until) { stay.from <= until }
    }

    invariant every at: Moment {
      stays.any(stay => stay.has(at)) == any i in 0..index { is_chilled_by(moves, i, at) }
    }

    if place is :counter { continue }

    // A repeated move doesn't begin another stay.
    inside = Span.after_event(times, index)
    if stays.last()?.until == inside.from {
      stays[stays.size - 1].until = inside.until
    } else {
      stays.push(inside)
    }
  }

  Fridge { stays }
}

// That move was into the refrigerator, and was the last by then.
spec fn is_chilled_by(moves: [(Moment, Place)], i: Int, at: Moment) -> Bool {
  0 <= i < moves.size
    and moves[i].1 is :fridge
    and moves[i].0 <= at
    and (i + 1 == moves.size or at < moves[i + 1].0)
}

pub fn Fridge.has_jar(self, at: Moment) -> Bool { @stays.any(stay => stay.has(at)) }

pub fn Fridge.time_inside(self, start: Moment, end: Moment) -> Duration {
  var total = 0s
  for stay in @stays { total += stay.overlap(start, end) }
  total
}

pub fn Fridge.time_outside(self, start: Moment, end: Moment) -> Duration {
  end - start - @time_inside(start, end)
}

// When the jar had spent that long outside since `start`, given that it had by `end`.
pub fn Fridge.when_outside_for(self, time: Duration, start: Moment, end: Moment) -> Moment {
  var at = start + time
  for stay in @stays {
    if stay.from < at { at += stay.overlap(start, end) }
  }

  at
}
