// Whether a flagged sensor's earlier alerts hold back another email.
//
// Its latest alert holds it back until that hotspot has ended, which takes one of these:
// 1. *New grain*: the levels put the sensor above the grain for a full day, and then bury it again.
//    fills.stet finds that.
// 2. A *watched day*: for 24 hours, every check found it calm or in the air. hotspot.stet keeps
//    track, and removes the hotspot at once if none of that day was in the air.
// 3. A *calm day*: its readings give it a trend under the threshold for 24 hours of the last 14
//    days, whether or not a check saw that. cooling.stet searches for one.
//
// In two cases an alert doesn't count, and the one before it decides instead:
// 4. A *false alarm*: its email has gone, but the levels now show that its trend came of air, or of
//    the step from old grain to new.
// 5. A *withdrawal*: a late level took the sensor out of it while its email waited. That's done by
//    correcting.stet, so this module never sees such an alert.
//
// The answer is worked out afresh each time, since more readings and levels may yet come. It's
// asked twice:
// - `…_by_readings` decides. It reads too much to run during a change.
// - `…_by_levels` goes only by the levels and dates, so it can run as a check is saved, and in the
//   store's rules. It takes a calm day on trust if the dates fit, and passes over any alert that
//   the levels put *in doubt*. So it allows all that the readings do, and more.
part earlier_alerts_proofs

import ./alert { Alert, Digest, Spot }
import ./bin { Bin, Criteria, Height, WindowDays }
import ./cooling
import ./fills { Span }
import ./hotspot { Hotspot }
import ./scans { Scan, TimeRange }
import ./state { BinKey, ScanKey, SensorKey, State }
import ./survey { Sensor }
import ./trend { Reading, Window }

// How far back the readings are searched for a calm day.
const lookback_days = 14

// A sensor is free to start a new hotspot. If that rests on a calm day in its readings, this says
// when the day began.
pub data Release { calm_day: Moment? = none }

pub type Releases = Map<SensorKey, Release>

// ## By the readings

// The flagged sensors whose open hotspots don't hold them back.
pub fn releases_by_readings(
  state: State,
  key: BinKey,
  bin: Bin,
  sensors: [Sensor],
  now: Moment,
) -> Releases {
  claim are_releases_by_readings(result, state, key, bin, sensors, now)

  var released = Releases(), inquiry = Inquiry()
  for done, found in sensors {
    invariant are_releases_by_readings(released, state, key, bin, sensors[..done], now)

    if not found.finding.is_flagged(bin.threshold) { continue }
    place = (key.0, key.1, found.cable, found.sensor)
    open = state.hotspots.get(place) else continue
    released[place] =
      inquiry.release_by_readings(state, bin, place, open, open.alerts(), now) else continue
  }

  released
}

// Keeps what has been read from disk about one bin. An alert may name every sensor, and a cable's
// sensors may have any number of alerts. Only one cable's scans are kept at a time.
pub type Inquiry {
  digests: Digests = Digests(),
  cable: Int = 0,
  scans: Map<TimeRange, List<(ScanKey, Scan)>> = Map(),
}

pub fn Inquiry.new() -> Inquiry { Inquiry {} }

// Returns none if these alerts, which are oldest first, hold the sensor back as of `now`. The
// latest decides, unless it was a false alarm, which leaves that to the one before.
pub fn Inquiry.release_by_readings(
  edit self,
  state: State,
  bin: Bin,
  place: SensorKey,
  open: Hotspot,
  alerts: [Text],
  now: Moment,
) -> Release? {
  proved require @is_true(state, (place.0, place.1), bin)
  proved require state.hotspots.row(place) == open

  claim @is_true(state, (place.0, place.1), bin)
  claim is_verdict(result, state, bin, place, alerts, now)

  height_cm = bin.height_of(place.2, place.3)
  for at, id in reverse alerts {
    invariant @is_true(state, (place.0, place.1), bin)
    invariant every j in at..alerts.size {
      is_passed_over(state, bin, place, alerts[j])
        and is_doubted(state, bin, place, alerts[j])
        and not has_ended_by_readings(state, bin, place, alerts[j], now)
    }

    alert = digest_of(state, (place.0, place.1), bin, id, edit @digests)
    if open.finds_new_grain_or_watched_day(bin.history, height_cm, alert.at, now) {
      return Release {}
    }

    if @find_calm_day(state, bin, place, id, now) is some(calm_day) { return Release { calm_day } }

    // If the sensor's latest alert is still waiting, it's left for correcting.stet, which may keep
    // it.
    if id == open.alert and alert.is_waiting { return none }
    if not @finds_false_alarm(state, bin, place, id) { return none }
    proof false_alarm_is_in_doubt(state, bin, place, id)
  }

  Release {}
}

fn Inquiry.find_calm_day(
  edit self,
  state: State,
  bin: Bin,
  place: SensorKey,
  id: Str,
  now: Moment,
) -> Moment? {
  proved require @is_true(state, (place.0, place.1), bin)

  claim @is_true(state, (place.0, place.1), bin)
  claim (result is not none) == has_calm_day(state, bin, place, id, now)
  claim if result is some(start) {
    state.alerts.row((place.0, place.1, id)) is some(saved)
      and saved.at <= start
      and now - start >= 24h
  }

  alert = digest_of(state, (place.0, place.1), bin, id, edit @digests)
  if now - alert.at < 24h { return none }
  readings = @readings_in(state, place, TimeRange.days_up_to(now, bin.window_days + lookback_days))
  cooling.find_calm_day(
    bin.height_of(place.2, place.3),
    bin.history,
    readings,
    Criteria {
      window_days: bin.window_days,
      threshold: min(bin.threshold, alert.criteria.threshold),
    },
    Span { from: max(alert.at, now - 24h * lookback_days), until: now },
  )
}

// Whether the alert was a false alarm for this sensor. Readings are only read if the levels call
// for it.
fn Inquiry.finds_false_alarm(edit self, state: State, bin: Bin, place: SensorKey, id: Str) -> Bool {
  proved require @is_true(state, (place.0, place.1), bin)

  claim @is_true(state, (place.0, place.1), bin)
  claim result == was_false_alarm(state, bin, place, id)

  proof false_alarm_is_in_doubt(state, bin, place, id)
  alert = digest_of(state, (place.0, place.1), bin, id, edit @digests)
  height_cm = bin.height_of(place.2, place.3)
  if not alert.is_in_doubt(bin, height_cm) { return false }
  readings = @readings_in(state, place, widened(alert.at, alert.criteria.window_days))
  is_false_alarm(alert, bin, height_cm, readings)
}

// Alerts of the same week and length share one wider range, so that their scans are read once.
fn widened(end: Moment, days: WindowDays) -> TimeRange {
  claim result.after <= end - 24h * days and end <= result.through

  TimeRange.days_up_to(end.round_up(168h), days + 7)
}

fn is_false_alarm(alert: Digest, bin: Bin, height_cm: Height, readings: [Reading]) -> Bool {
  claim every saved: Alert {
    if alert.is_of(saved, bin) { result == shows_false_alarm(readings, saved, bin, height_cm) }
  }

  window = alert.window()
  if trend.of_grain(height_cm, bin.history, readings, window) is some(fitted) {
    if fitted.hundredths_per_day >= alert.criteria.threshold { return false }
  }

  times = readings.map(reading => reading.at).filter(at => window.start() < at <= window.end)
  bin.history.has_late_air(alert.fills_revision, height_cm, times)
    or bin.history.has_old_grain(height_cm, times, window.end)
}

fn Inquiry.readings_in(
  edit self,
  state: State,
  place: SensorKey,
  range: TimeRange,
) -> List<Reading> {
  proved require @has_saved_scans(state, (place.0, place.1))

  claim @has_saved_scans(state, (place.0, place.1)) and identical(@digests, old @digests)
  claim result == saved_readings(state, place, range)

  (farm, bin, cable, sensor) = place
  if cable != @cable { (@cable, @scans) = (cable, Map()) }
  scans = @scans.get_or_insert_by(range, () => survey.scans_in(state, (farm, bin), cable, range))
  survey.readings_of(scans, sensor)
}

// ## By the levels and dates alone

// An alert may have been withdrawn or judged again since the bin was examined, so each hotspot is
// looked at again before it's replaced.
pub fn confirm_by_levels(
  state: State,
  key: BinKey,
  bin: Bin,
  releases: Releases,
  now: Moment,
) -> Releases {
  proved require identical(state.bins.row(key), some(bin))

  claim every place: SensorKey {
    is_kept = (place.0, place.1) == key and is_released_by_both(releases, place, state, now)
    result.get(place) == if is_kept { releases.get(place) } else { none }
  }

  var kept = Releases(), digests = Digests()
  for place, release in releases {
    invariant are_digests(digests, state, key, bin)
    invariant every other: SensorKey {
      is_kept = (other.0, other.1) == key
        and not _rest.has(other)
        and is_released_by_both(releases, other, state, now)
      kept.get(other) == if is_kept { releases.get(other) } else { none }
    }

    if (place.0, place.1) != key { continue }
    if may_replace_by_levels(state, bin, place, release.calm_day, now, edit digests) {
      kept[place] = release
    }
  }

  kept
}

// Whether each of these sensors has no hotspot, or one that its hotspot in `after` may replace.
pub fn may_start_by_levels(
  state: State,
  key: BinKey,
  spots: [Spot],
  after: State,
  now: Moment,
) -> Bool {
  claim result == every spot in spots {
    is_startable_by_levels(state, (key.0, key.1, spot.cable, spot.sensor), after, now)
  }

  saved = state.bins.get(key)
  var digests = Digests()
  for done, spot in spots {
    invariant if saved is some(bin) { are_digests(digests, state, key, bin) }
    invariant every earlier in spots[..done] {
      is_startable_by_levels(state, (key.0, key.1, earlier.cable, earlier.sensor), after, now)
    }

    place = (key.0, key.1, spot.cable, spot.sensor)
    if not state.hotspots.has(place) { continue }
    bin = saved else return false
    calm_day = after.hotspots.get(place)?.after_calm_day
    if not may_replace_by_levels(state, bin, place, calm_day, now, edit digests) { return false }
  }

  true
}

// `calm_day` is the start of one that the readings are said to show.
fn may_replace_by_levels(
  state: State,
  bin: Bin,
  place: SensorKey,
  calm_day: Moment?,
  now: Moment,
  edit digests: Digests,
) -> Bool {
  proved require identical(state.bins.row((place.0, place.1)), some(bin))
  proved require are_digests(digests, state, (place.0, place.1), bin)

  claim are_digests(digests, state, (place.0, place.1), bin)
  claim result == is_replaceable_by_levels(state, place, calm_day, now)

  open = state.hotspots.get(place) else return false
  height_cm = bin.find_height(place.2, place.3) else return false
  alerts = open.alerts()
  var times = List<Moment>()
  for at, id in reverse alerts {
    invariant are_digests(digests, state, (place.0, place.1), bin)
      and times.size == alerts.size - at
    invariant every j in at..alerts.size {
      is_doubted(state, bin, place, alerts[j])
        and state.alerts.row((place.0, place.1, alerts[j]))?.at == times[alerts.size - 1 - j]
    }

    alert = digest_of(state, (place.0, place.1), bin, id, edit digests)
    times.push(alert.at)
    if alert.is_in_doubt(bin, height_cm) and not (id == open.alert and alert.is_waiting) {
      continue
    }

    return times.any(alerted => {
      (calm_day is some(start) and alerted <= start and now - start >= 24h)
        or open.finds_new_grain_or_watched_day(bin.history, height_cm, alerted, now)
    })
  }

  true
}

// ## What both know of an alert

// By the alert's id. An alert is on disk, and may name every sensor.
type Digests = Map<Text, Digest>

fn digest_of(state: State, key: BinKey, bin: Bin, id: Str, edit digests: Digests) -> Digest {
  proved require are_digests(digests, state, key, bin)

  claim are_digests(digests, state, key, bin)
  claim state.alerts.row((key.0, key.1, id)) is some(alert) and result.is_of(alert, bin)

  if digests.get(id) is some(known) { return known }
  digest = state.alerts.get((key.0, key.1, id))?.digest(bin) else panic("a hotspot has its alerts")
  digests[id] = digest
  digest
}
