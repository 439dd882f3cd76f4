// When one sensor's hotspot starts and ends. Only a start leads to an email.
import ./bin { Threshold }
import ./trend { Finding }

// What one check made of a sensor.
pub type Sign = hot | calm | unknown

// A sensor in the air is calm, since the grain that was warming has gone.
pub fn sign_of(finding: Finding, threshold: Threshold) -> Sign {
  claim (result is :hot) == (finding is :trend(rate) and rate >= threshold)
  claim (result is :unknown) == (finding is :missing_days)

  if finding is :missing_days { return :unknown }
  if finding.is_flagged(threshold) { :hot } else { :calm }
}

// Every bin is checked hourly. After a longer gap than this, as when the server was down, nobody
// knows that a sensor stayed calm.
const max_gap = 3h

// An unbroken run of checks that found the sensor calm.
pub data Calm { since: Moment, last_checked: Moment }

// `alert` is the id of the alert that announced it. `replaced` has those of the hotspots whose
// place it took, oldest first, since one of them is open again if the later alerts are withdrawn.
pub data Hotspot { alert: Text, calm: Calm? = none, replaced: List<Text> = [] }

// The hotspot that starts when the sensor is flagged, and this one turns out to be over.
pub fn Hotspot.replaced_by(self, new_alert: Str) -> Hotspot {
  Hotspot { alert: new_alert, replaced: @replaced + [@alert] }
}

// What's open once this alert has been withdrawn.
pub fn Hotspot.without(self, withdrawn: Str) -> Hotspot? {
  var replaced = @replaced.filter(id => id != withdrawn)
  alert = if @alert == withdrawn { try replaced.pop() } else { @alert }
  Hotspot { ..self, alert, replaced }
}

// Returns the sensor's open hotspot after a check. One that starts now belongs to `new_alert`.
pub fn follow(open: Hotspot?, sign: Sign, now: Moment, new_alert: Str) -> Hotspot? {
  claim if open is none { (result is not none) == (sign is :hot) }
  claim if result is some(after) { after.alert == (open?.alert else new_alert) }
  claim if open is some(before) {
    (result is none)
      == (sign is :calm
        and before.calm is some(calm)
        and now - calm.since >= 24h
        and now - calm.last_checked <= 3h)
  }

  hotspot = open else {
    return if sign is :hot { Hotspot { alert: new_alert } } else { none }
  }

  if sign is not :calm { return Hotspot { ..hotspot, calm: none } }
  since = if hotspot.calm is some(run) and now - run.last_checked <= max_gap {
    run.since
  } else {
    now
  }

  if now - since >= 24h { return none }
  Hotspot { ..hotspot, calm: Calm { since, last_checked: now } }
}

pub data Check { at: Moment, sign: Sign }

spec fn all_calm_after(time: Moment, checks: [Check]) -> Bool {
  every check in checks { check.at <= time or check.sign is :calm }
}

// This is true of a sensor that has no hotspot yet, and the lemma shows that each check keeps it
// so.
pub spec fn agrees_with(open: Hotspot?, checks: [Check]) -> Bool {
  if open?.calm is some(calm) { all_calm_after(calm.since, checks) } else { true }
}

// A hotspot never ends, and so never leads to a second email, within a day of a check that found it
// hot or couldn't tell.
pub proof fn ends_only_after_a_calm_day(open: Hotspot?, past: [Check], check: Check, alert: Str) {
  require agrees_with(open, past), every earlier in past { earlier.at <= check.at }

  claim agrees_with(follow(open, check.sign, check.at, alert), past + [check])
  claim if open is not none and follow(open, check.sign, check.at, alert) is none {
    all_calm_after(check.at - 24h, past + [check])
  }
}
