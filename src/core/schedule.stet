// When the baker wants to mix, and is free to act.

const horizon = 24h * 14

pub type WarmUpMinutes = Int where 0 <= it <= 240
pub const usual_warm_up: WarmUpMinutes = 60

// The baker can act from `first` to `last`, ends included. A jar that's taken out of the
// refrigerator gains no warmth until `warm_up` has passed.
pub type Schedule {
  pub readonly now: Moment,
  pub readonly mix_at: Moment,
  pub readonly first: Moment,
  pub readonly last: Moment,
  pub readonly warm_up: Duration,
}
  claim @now <= @first <= @last <= @mix_at and @warm_up >= 0s

pub type Unplannable = mixing_out_of_range | never_free

pub fn Schedule.new(
  now: Moment,
  mix_at: Moment,
  free_from: Moment? = none,
  free_until: Moment? = none,
  warm_up_minutes: WarmUpMinutes = usual_warm_up,
) -> Schedule {
  claim succeeds
    == (now < mix_at
      and mix_at - now <= 336h
      and any at: Moment { can_act(at, now, mix_at, free_from, free_until) })
  claim if succeeds {
    result.now == now and result.mix_at == mix_at and result.warm_up == 1m * warm_up_minutes
  }

  claim if succeeds {
    every at: Moment {
      (result.first <= at <= result.last) == can_act(at, now, mix_at, free_from, free_until)
    }
  }

  if not 0s < mix_at - now <= horizon { fail Unplannable.mixing_out_of_range }

  (first, last) = (max(now, free_from else now), min(mix_at, free_until else mix_at))
  if first > last { fail Unplannable.never_free }

  Schedule { now, mix_at, first, last, warm_up: 1m * warm_up_minutes }
}

spec fn can_act(at: Moment, now: Moment, mix_at: Moment, from: Moment?, until: Moment?) -> Bool {
  now <= at <= mix_at
    and (if from is some(start) { start <= at })
    and (if until is some(end) { at <= end })
}

// When to start something that takes this long, so that it ends as near to mixing as it can.
pub fn Schedule.start_for(self, time: Duration) -> Moment {
  min(max(@mix_at - time, @first), @last)
}
