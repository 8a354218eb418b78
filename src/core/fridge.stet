// When the jar was in the refrigerator.
import ./span { Span }

pub type Place = fridge | counter

pub type Fridge { stays: List<Span> }

// The moves are in order of time, and the jar is on the counter until the first.
pub fn Fridge.new(moves: [(Moment, Place)]) -> Fridge {
  claim every at: Moment {
    result.has_jar(at) == any i in 0..moves.size {
      moves[i].1 is :fridge and moves[i].0 <= at and (i + 1 == moves.size or at < moves[i + 1].0)
    }
  }

  times = moves.map(((at, _)) => at)
  var stays = List<Span>()
  for index, (_, place) in moves {
    if place is :fridge { stays.push(Span.after_event(times, index)) }
  }

  Fridge { stays }
}

pub fn Fridge.has_jar(self, at: Moment) -> Bool { @stays.any(stay => stay.has(at)) }

pub fn Fridge.time_inside(self, start: Moment, end: Moment) -> Duration {
  var total = 0s
  for stay in @stays { total += stay.overlap(start, end) }
  total
}

pub fn Fridge.time_outside(self, start: Moment, end: Moment) -> Duration {
  end - start - @time_inside(start, end)
}

// When the jar had spent that long outside since `start`, given that it had by `end`.
pub fn Fridge.when_outside_for(self, time: Duration, start: Moment, end: Moment) -> Moment {
  var at = start + time
  for stay in @stays {
    if stay.from < at { at += stay.overlap(start, end) }
  }

  at
}
