// Inputs that several routes share.
import error

const max_clock_skew = 5m

// The time that an entry is saved under. It's a whole second, so that the time in a reply names the
// entry exactly.
pub fn entry_time(sent: Moment?, now: Moment) -> Moment {
  at = sent else now
  if at > now + max_clock_skew {
    fail error.bad_request("that time hasn't come yet", code: "in_the_future")
  }

  at.round_down(1s)
}
