// Divides time among a list of events, such as feedings.

// It includes `from` but not `until`, and the last one has no end.
pub data Span { from: Moment, until: Moment? }

pub fn Span.has(self, at: Moment) -> Bool {
  claim result == match @until {
    some(until) => @from <= at < until
    none => @from <= at
  }

  @from <= at and not (@until is some(until) and until <= at)
}

// The time from one event to the next.
pub fn Span.after_event(events: [Moment], index: Size) -> Span {
  require index < events.size

  Span { from: events[index], until: events.get(index + 1) }
}

// With feedings as the events, this puts each reading in at most one cycle.
pub proof fn spans_never_overlap(events: [Moment], a: Size, b: Size, at: Moment) {
  require events.is_sorted(), a < b < events.size
  claim not (Span.after_event(events, a).has(at) and Span.after_event(events, b).has(at))
}

// How much of the time from `start` to `end` is in this span.
pub fn Span.overlap(self, start: Moment, end: Moment) -> Duration {
  max(min(@until else end, end) - max(@from, start), 0s)
}
