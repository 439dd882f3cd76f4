// The times that a farmer or a reader may give.
import error
import time

// How far a client's clock may run ahead of the server's.
const max_clock_lead = 1h

pub fn check(at: Moment, now: Moment) {
  // An offset can reach back past the year 0, and such a time can't be written out again.
  if at.ms() < time.min_millis {
    fail error.bad_request("a time is too early", code: "early_time")
  }

  // A mistyped year would otherwise be saved, and take effect when nobody expects it.
  if at > now + max_clock_lead {
    fail error.bad_request("a time can't be more than an hour from now", code: "future_time")
  }
}
