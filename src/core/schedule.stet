// When the baker wants to mix, and is free to act.

const horizon = 24h * 14

// The baker can act from `first` to `last`, ends included.
pub type Schedule {
  pub readonly now: Moment,
  pub readonly mix_at: Moment,
  pub readonly first: Moment,
  pub readonly last: Moment,
}
  claim @now <= @first <= @last <= @mix_at

pub type Unplannable = mixing_out_of_range | never_free

pub fn Schedule.new(
  now: Moment,
  mix_at: Moment,
  free_from: Moment? = none,
  free_until: Moment? = none,
) -> Schedule {
  if not 0s < mix_at - now <= horizon { fail Unplannable.mixing_out_of_range }

  (first, last) = (max(now, free_from else now), min(mix_at, free_until else mix_at))
  if first > last { fail Unplannable.never_free }

  Schedule { now, mix_at, first, last }
}

// When to start something that takes this long, so that it ends as near to mixing as it can.
pub fn Schedule.start_for(self, time: Duration) -> Moment {
  min(max(@mix_at - time, @first), @last)
}
