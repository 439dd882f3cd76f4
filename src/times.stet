// The times that a farmer or a reader may give.
import error

// How far a client's clock may run ahead of the server's.
const max_clock_lead = 1h

// A mistyped year would otherwise be saved, and take effect when nobody expects it.
pub fn check(at: Moment, now: Moment) {
  if at > now + max_clock_lead {
    fail error.bad_request("a time can't be more than an hour from now", code: "future_time")
  }
}
