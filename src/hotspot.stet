// One sensor's open hotspot, and what the checks have watched of it. Only its start leads to an
// email. earlier_alerts.stet lists all of the ways in which it can end.
import server/store
import ./bin { Height, Threshold }
import ./fills { History, Span }
import ./trend { Finding }

// What one check made of a sensor.
pub type Sign = hot | calm | in_air | unknown

pub fn sign_of(finding: Finding, threshold: Threshold) -> Sign {
  claim (result is :hot) == (finding is :trend(fitted) and fitted.hundredths_per_day >= threshold)
  claim (result is :in_air) == (finding is :above_grain)
  claim (result is :unknown) == (finding is :missing_days)

  match finding {
    :above_grain => :in_air
    :missing_days => :unknown
    :trend(_) => if finding.is_flagged(threshold) { :hot } else { :calm }
  }
}

// Every bin is checked hourly. After a longer gap than this, as when the server was down, nobody
// knows that a sensor stayed calm.
const max_gap = 3h

// An unbroken run of checks that found the sensor calm or in the air. 24 hours of that is a
// *watched day*. `in_air` has the first and last check of each spell in the air, since a fill level
// may yet show that it was buried then.
pub data WatchedRun { since: Moment, last_checked: Moment, in_air: List<Span> = [] }

// The start of the last part of the run, which doesn't rest on time in the air.
pub fn WatchedRun.buried_since(self) -> Moment {
  claim result == @since or any spell in @in_air { result == spell.until }
  claim result >= @since
    and if @is_in_order() {
      every spell in @in_air { spell.until <= result }
    }

  max(@since, @in_air.last()?.until else @since)
}

fn WatchedRun.add_check(edit self, sign: Sign, now: Moment) {
  if sign is :in_air {
    if edit @in_air.last() is some(spell) and spell.until == @last_checked {
      spell.until = now
    } else {
      @in_air.push(Span { from: now, until: now })
    }
  }

  @last_checked = now
}

// Whether it has an unbroken day without the time in the air that `history` doesn't bear out.
fn WatchedRun.has_full_day(self, history: History, height_cm: Height) -> Bool {
  claim if @is_in_order() {
    result == any start: Moment { @has_day_from(start, history, height_cm) }
  }

  var since = @since
  for i, spell in @in_air {
    invariant if @is_in_order() {
      reached = if i == 0 { @since } else { @in_air[i - 1].until }
      @since <= since <= reached and @is_first_try(since, reached, history, height_cm)
    }

    burials = history.burials(height_cm, spell)
    for j, burial in burials {
      invariant if @is_in_order() {
        reached = if j == 0 { spell.from } else { burials[j - 1].until }
        @since <= since <= reached and @is_first_try(since, reached, history, height_cm)
      }

      if burial.from - since >= 24h { return true }
      since = burial.until
    }
  }

  @last_checked - since >= 24h
}

pub data Hotspot {
  // The id of the alert that announced it.
  alert: Text,
  // The run that the latest check is part of.
  watched_run: WatchedRun? = none,
  // Earlier runs that lasted a day, but only with their time in the air.
  long_runs: List<WatchedRun> = [],
  // The alerts of the hotspots whose place it took, oldest first. One of those is open again if the
  // later alerts are withdrawn.
  replaced: List<Text> = [],
  // The start of the calm day in the readings, if that's what let it take their place. It's kept
  // for the store's rules, which have no time to search for one.
  after_calm_day: Moment? = none,
}

// These are the names that the fields are saved under.
pub Hotspot is store.Row {
  watched_run as "calm"
  long_runs as "long_calms"
}

// The alerts of the hotspots that it replaced, oldest first, and then its own.
pub fn Hotspot.alerts(self) -> List<Text> {
  claim identical(result, @all_alerts())

  @replaced + [@alert]
}

// The same hotspot, once its run of calm checks has been broken.
fn Hotspot.interrupted(self) -> Hotspot {
  var long_runs = copy @long_runs
  if @watched_run is some(run) and run.last_checked - run.since >= 24h { long_runs.push(run) }
  Hotspot { ..self, watched_run: none, long_runs }
}

// Whether either has come since its alert. A watched day that rests on time in the air is only
// judged here, when the sensor is flagged again, so that late levels count.
pub fn Hotspot.finds_new_grain_or_watched_day(
  self,
  history: History,
  height_cm: Height,
  alerted: Moment,
  now: Moment,
) -> Bool {
  claim if history.has_new_grain(height_cm, alerted, now) { result }
  claim result == @has_new_grain_or_watched_day(history, height_cm, alerted, now)

  history.has_new_grain(height_cm, alerted, now) or @interrupted().long_runs.any(run => {
    run.last_checked > alerted and run.has_full_day(history, height_cm)
  })
}

// The hotspot that starts when the sensor is flagged, and this one turns out to be over.
pub fn Hotspot.replaced_by(self, new_alert: Str, after_calm_day: Moment? = none) -> Hotspot {
  Hotspot { ..@interrupted(), alert: new_alert, replaced: @alerts(), after_calm_day }
}

// The alerts of the hotspots that came before this alert's, oldest first.
pub fn Hotspot.alerts_before(self, alert: Str) -> List<Text> {
  spec all = @all_alerts()
  claim if all.has(alert) {
    result.size < all.size
      and all[result.size] == alert
      and result == all[..result.size]
      and not result.has(alert)
  } else {
    result.is_empty()
  }

  alerts = @alerts()
  position = alerts.find_where(id => id == alert) else return []
  copy alerts[..position]
}

// What's open once this alert has been withdrawn.
pub fn Hotspot.without(self, withdrawn: Str) -> Hotspot? {
  claim is_withdrawn(result, self, withdrawn)

  var replaced = @replaced.filter(id => id != withdrawn)
  alert = if @alert == withdrawn { try replaced.pop() } else { @alert }
  Hotspot { ..self, alert, replaced }
}

// Returns the sensor's open hotspot after a check. One that starts now belongs to `new_alert`.
pub fn follow(open: Hotspot?, sign: Sign, now: Moment, new_alert: Str) -> Hotspot? {
  claim if open is none { (result is not none) == (sign is :hot) }
  claim if result is some(after) { after.alert == (open?.alert else new_alert) }
  claim if open is some(before) {
    (result is none)
      == (sign is :calm
        and before.watched_run is some(run)
        and now - run.buried_since() >= 24h
        and now - run.last_checked <= 3h)
  }

  hotspot = open else {
    return if sign is :hot { Hotspot { alert: new_alert } } else { none }
  }

  if sign is :hot | :unknown { return hotspot.interrupted() }
  is_unbroken = hotspot.watched_run is some(earlier) and now - earlier.last_checked <= max_gap
  var next = if is_unbroken { copy hotspot } else { hotspot.interrupted() }
  var run = next.watched_run.take() else WatchedRun { since: now, last_checked: now }
  run.add_check(sign, now)
  if now - run.buried_since() >= 24h { return none }
  Hotspot { ..next, watched_run: run }
}

// ## What the claims mean

// A claim can't use `alerts`, since a proof doesn't assume that building a list succeeds.
pub spec fn Hotspot.all_alerts(self) -> [Text] { @replaced + [@alert] }

// This is so unless the clock was set back during the run.
spec fn WatchedRun.is_in_order(self) -> Bool {
  @since <= @last_checked
    and (every spell in @in_air { @since <= spell.from <= spell.until <= @last_checked })
    and every j in 0..@in_air.size {
      every i in 0..j { @in_air[i].until <= @in_air[j].from }
    }
}

// Whether the checks took the sensor to be in the air at this time, and the levels now bury it.
spec fn WatchedRun.is_undone(self, time: Moment, history: History, height_cm: Height) -> Bool {
  height_cm <= history.level_at(time) and any spell in @in_air { spell.from <= time < spell.until }
}

spec fn WatchedRun.has_day_from(self, start: Moment, history: History, height_cm: Height) -> Bool {
  @since <= start and @last_checked - start >= 24h and every time: Moment {
    if start <= time and time - start < 24h { not @is_undone(time, history, height_cm) }
  }
}

spec fn WatchedRun.is_clear(
  self,
  from: Moment,
  until: Moment,
  history: History,
  height_cm: Height,
) -> Bool {
  every time: Moment {
    if from <= time < until { not @is_undone(time, history, height_cm) }
  }
}

// No day starts before `since`, and nothing is undone from then to `until`.
spec fn WatchedRun.is_first_try(
  self,
  since: Moment,
  until: Moment,
  history: History,
  height_cm: Height,
) -> Bool {
  @is_clear(since, until, history, height_cm) and every start: Moment {
    start >= since or not @has_day_from(start, history, height_cm)
  }
}

// What `finds_new_grain_or_watched_day` decides.
pub spec fn Hotspot.has_new_grain_or_watched_day(
  self,
  history: History,
  height_cm: Height,
  alerted: Moment,
  now: Moment,
) -> Bool {
  history.has_new_grain(height_cm, alerted, now)
    or (any run in @long_runs { ends_hotspot(run, history, height_cm, alerted) })
    or (@watched_run is some(run)
      and run.last_checked - run.since >= 24h
      and ends_hotspot(run, history, height_cm, alerted))
}

spec fn ends_hotspot(
  run: WatchedRun,
  history: History,
  height_cm: Height,
  alerted: Moment,
) -> Bool {
  run.last_checked > alerted and run.has_full_day(history, height_cm)
}

// Whether `after` has all of the alerts that `before` had, in the same order, except this one.
pub spec fn is_withdrawn(after: Hotspot?, before: Hotspot?, alert: Str) -> Bool {
  opaque
  was = before else return after is none
  kept = was.all_alerts().filter(id => id != alert)
  open = after else return kept.is_empty()
  open.all_alerts() == kept
    and open.watched_run == was.watched_run
    and open.long_runs == was.long_runs
}

pub proof fn withdrawing_again_changes_nothing(a: Hotspot?, b: Hotspot?, c: Hotspot?, alert: Str) {
  claim if is_withdrawn(b, a, alert) and is_withdrawn(c, b, alert) { is_withdrawn(c, a, alert) }
}

// ## A hotspot through many checks

pub data Check { at: Moment, sign: Sign }

spec fn all_calm_after(time: Moment, checks: [Check]) -> Bool {
  every check in checks { check.at <= time or check.sign is :calm | :in_air }
}

spec fn is_watched_day(run: WatchedRun, checks: [Check]) -> Bool {
  run.last_checked - run.since >= 24h and every check in checks {
    if run.since < check.at < run.last_checked { check.sign is :calm | :in_air }
  }
}

// This is true of a sensor that has no hotspot yet, and the lemmas show that each check keeps it
// so.
pub spec fn agrees_with(open: Hotspot?, checks: [Check], now: Moment) -> Bool {
  hotspot = open else return true
  (every run in hotspot.long_runs {
    run.is_in_order() and run.last_checked <= now and is_watched_day(run, checks)
  })
    and if hotspot.watched_run is some(run) {
      run.is_in_order() and run.last_checked <= now and all_calm_after(run.since, checks)
    } else {
      true
    }
}

// A check never removes a hotspot within a day of one that found it hot or couldn't tell.
pub proof fn ends_only_after_a_watched_day(
  open: Hotspot?,
  past: [Check],
  check: Check,
  alert: Str,
) {
  require agrees_with(open, past, check.at), every earlier in past { earlier.at <= check.at }

  claim agrees_with(follow(open, check.sign, check.at, alert), past + [check], check.at)
  claim if open is not none and follow(open, check.sign, check.at, alert) is none {
    all_calm_after(check.at - 24h, past + [check])
  }
}

// Nor does it replace one, unless there's new grain, or a whole day without such a check, whose
// time in the air the levels still show.
pub proof fn is_replaced_only_after_a_day(
  open: Hotspot,
  past: [Check],
  check: Check,
  history: History,
  height_cm: Height,
  alerted: Moment,
  alert: Str,
) {
  require agrees_with(open, past, check.at)

  claim agrees_with(open.replaced_by(alert), past + [check], check.at)
  claim if open.finds_new_grain_or_watched_day(history, height_cm, alerted, check.at) {
    history.has_new_grain(height_cm, alerted, check.at) or any run in open.interrupted().long_runs {
      run.last_checked > alerted
        and is_watched_day(run, past)
        and any start: Moment { run.has_day_from(start, history, height_cm) }
    }
  }
}
