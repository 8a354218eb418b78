// The terms of the claims about spikes. They share no helper or constant with the code, so that one
// slip can't change both.
import ./curve { Point }
import ./reading { Height }

// Heights that the starter itself stayed within.
pub data Bounds { low: Height, high: Height }

pub spec fn Bounds.has(self, height: Height) -> Bool { @low <= height <= @high }

pub spec fn Bounds.is_near(self, height: Height) -> Bool { @low - 7 < height < @high + 7 }

pub spec fn Bounds.has_most(self, points: [Point]) -> Bool {
  points.count(point => @has(point.height)) * 2 > points.size
}

// Whatever is out of bounds is a brief spike, of any size or shape.
pub spec fn Bounds.has_all_but_spikes(self, run: [Point]) -> Bool {
  @is_left_briefly(run) and @is_usual(run.chunks_by(reading => reading.at.round_down(5m)))
}

// Readings that go on for over ten minutes have one in bounds.
pub spec fn Bounds.is_left_briefly(self, run: [Point]) -> Bool {
  every first in 0..run.size {
    every last in first..run.size {
      if run[last].at - run[first].at > 10m {
        any i in first..=last { @has(run[i].height) }
      }
    }
  }
}

// In any two hours, or in all of a shorter run, most slots have most of their readings in bounds.
pub spec fn Bounds.is_usual(self, slots: [[Point]]) -> Bool {
  every start in 0..slots.size {
    every end in start + 1..=slots.size {
      if end - start >= min(slots.size, 25) or is_two_hours_before(slots[start], slots[end - 1]) {
        slots[start..end].count(slot => @has_most(slot)) * 2 > end - start
      }
    }
  }
}

pub spec fn is_two_hours_before(earlier: [Point], later: [Point]) -> Bool {
  any a in earlier {
    any b in later { b.at - a.at >= 2h }
  }
}

// The height is between those of two readings that are less than 7 mm out of bounds.
pub spec fn Bounds.accounts_for(self, readings: [Point], height: Height) -> Bool {
  (any below in readings { @is_near(below.height) and below.height <= height })
    and (any above in readings { @is_near(above.height) and height <= above.height })
}
