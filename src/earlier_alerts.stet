// Whether a sensor's earlier alerts hold back another. One doesn't if its hotspot is over, or if a
// level that came after its email shows that it was a false alarm. That's worked out afresh each
// time, since more readings and levels may yet come.
import ./alert { Alert, Digest }
import ./bin { Bin, Criteria, Height, WindowDays }
import ./cooling
import ./fills { Span }
import ./hotspot { Hotspot }
import ./scans { Scan }
import ./state { BinKey, Digests, ScanKey, SensorKey, State }
import ./survey { Sensor }
import ./trend { Reading, Window }

// How far back the readings are searched for a calm day.
const lookback_days = 14

// A sensor is free to start a new hotspot. If that rests on a calm day in its readings, this says
// when the day began.
pub data Release { calm_day: Moment? = none }

pub type Releases = Map<SensorKey, Release>

// The flagged sensors whose open hotspots don't hold them back.
pub fn releases_by_readings(
  state: State,
  key: BinKey,
  bin: Bin,
  sensors: [Sensor],
  now: Moment,
) -> Releases {
  claim are_releases_by_readings(result, state, key, bin, sensors, now)

  var released = Releases(), inquiry = Inquiry()
  for done, found in sensors {
    invariant are_releases_by_readings(released, state, key, bin, sensors[..done], now)

    if not found.finding.is_flagged(bin.threshold) { continue }
    place = (key.0, key.1, found.cable, found.sensor)
    open = state.hotspots.get(place) else continue
    released[place] =
      inquiry.release_by_readings(state, bin, place, open, open.alerts(), now) else continue
  }

  released
}

// Keeps what has been read from disk about one bin. An alert may name every sensor, and a cable's
// sensors may have any number of alerts. Only one cable's scans are kept at a time.
pub type Inquiry {
  digests: Digests = Digests(),
  cable: Int = 0,
  scans: Map<Window, List<(ScanKey, Scan)>> = Map(),
}

pub fn Inquiry.new() -> Inquiry { Inquiry {} }

// Returns none if these alerts, which are oldest first, hold the sensor back as of `now`. The
// latest decides, unless it was a false alarm, which leaves that to the one before.
pub fn Inquiry.release_by_readings(
  edit self,
  state: State,
  bin: Bin,
  place: SensorKey,
  open: Hotspot,
  alerts: [Text],
  now: Moment,
) -> Release? {
  proved require @is_true(state, (place.0, place.1), bin)
  proved require state.hotspots.row(place) == open

  claim @is_true(state, (place.0, place.1), bin)
  claim is_verdict(result, state, bin, place, alerts, now)

  height_cm = bin.height_of(place.2, place.3)
  for at, id in reverse alerts {
    invariant @is_true(state, (place.0, place.1), bin)
    invariant every j in at..alerts.size {
      is_passed_over(state, bin, place, alerts[j])
        and state.is_doubted(bin, place, alerts[j])
        and not has_ended_by_readings(state, bin, place, alerts[j], now)
    }

    alert = state.digest_of((place.0, place.1), bin, id, edit @digests)
    if open.finds_new_grain_or_watched_day(bin.history, height_cm, alert.at, now) {
      return Release {}
    }

    if @find_calm_day(state, bin, place, id, now) is some(calm_day) { return Release { calm_day } }

    // If the sensor's latest alert is still waiting, it's left for correcting.stet, which may keep
    // it.
    if id == open.alert and alert.is_waiting { return none }
    if not @finds_false_alarm(state, bin, place, id) { return none }
    proof false_alarm_is_in_doubt(state, bin, place, id)
  }

  Release {}
}

fn Inquiry.find_calm_day(
  edit self,
  state: State,
  bin: Bin,
  place: SensorKey,
  id: Str,
  now: Moment,
) -> Moment? {
  proved require @is_true(state, (place.0, place.1), bin)

  claim @is_true(state, (place.0, place.1), bin)
  claim (result is not none) == has_calm_day(state, bin, place, id, now)
  claim if result is some(start) {
    state.alerts.row((place.0, place.1, id)) is some(saved)
      and saved.at <= start
      and now - start >= 24h
  }

  alert = state.digest_of((place.0, place.1), bin, id, edit @digests)
  if now - alert.at < 24h { return none }
  readings = @readings_in(state, place, Window { end: now, days: bin.window_days + lookback_days })
  cooling.find_calm_day(
    bin.height_of(place.2, place.3),
    bin.history,
    readings,
    Criteria {
      window_days: bin.window_days,
      threshold: min(bin.threshold, alert.criteria.threshold),
    },
    Span { from: max(alert.at, now - 24h * lookback_days), until: now },
  )
}

// Whether the alert was a false alarm for this sensor. Readings are only read if the levels call
// for it.
fn Inquiry.finds_false_alarm(edit self, state: State, bin: Bin, place: SensorKey, id: Str) -> Bool {
  proved require @is_true(state, (place.0, place.1), bin)

  claim @is_true(state, (place.0, place.1), bin)
  claim result == was_false_alarm(state, bin, place, id)

  proof false_alarm_is_in_doubt(state, bin, place, id)
  alert = state.digest_of((place.0, place.1), bin, id, edit @digests)
  height_cm = bin.height_of(place.2, place.3)
  if not alert.is_in_doubt(bin, height_cm) { return false }
  readings = @readings_in(state, place, widened(alert.at, alert.criteria.window_days))
  is_false_alarm(alert, bin, height_cm, readings)
}

// Alerts of the same week and length share one wider window, so that their scans are read once.
fn widened(end: Moment, days: WindowDays) -> Window {
  claim result.start() <= end - 24h * days and end <= result.end

  Window { end: end.round_up(168h), days: days + 7 }
}

fn is_false_alarm(alert: Digest, bin: Bin, height_cm: Height, readings: [Reading]) -> Bool {
  claim every saved: Alert {
    if alert.is_of(saved, bin) { result == shows_false_alarm(readings, saved, bin, height_cm) }
  }

  window = alert.window()
  if trend.of_grain(height_cm, bin.history, readings, window) is some((rate, _)) {
    if rate >= alert.criteria.threshold { return false }
  }

  times = readings.map(reading => reading.at).filter(at => window.start() < at <= window.end)
  bin.history.has_late_air(alert.fills_revision, height_cm, times)
    or bin.history.has_old_grain(height_cm, times, window.end)
}

fn Inquiry.readings_in(edit self, state: State, place: SensorKey, window: Window) -> List<Reading> {
  proved require @has_saved_scans(state, (place.0, place.1))

  claim @has_saved_scans(state, (place.0, place.1)) and identical(@digests, old @digests)
  claim result == saved_readings(state, place, window)

  (farm, bin, cable, sensor) = place
  if cable != @cable { (@cable, @scans) = (cable, Map()) }
  scans = @scans.get_or_insert_by(window, () => survey.scans_in(state, (farm, bin), cable, window))
  survey.readings_of(scans, sensor)
}

// ## What the claims mean

// A late level puts one of the window's readings in the air, or one is of grain that had been
// replaced by the alert's time. And the readings that count miss a day, or don't reach the
// threshold.
spec fn shows_false_alarm(readings: [Reading], alert: Alert, bin: Bin, height_cm: Height) -> Bool {
  opaque
  criteria = alert.criteria else bin.criteria()
  window = Window { end: alert.at, days: criteria.window_days }
  (any reading in readings {
    window.start() < reading.at <= window.end
      and (bin.history.is_late_air(alert.fills_revision, height_cm, reading.at)
        or bin.history.is_old_grain(height_cm, reading.at, alert.at))
  }) and not trend.is_warming(height_cm, bin.history, readings, window, criteria.threshold)
}

spec fn saved_readings(state: State, place: SensorKey, window: Window) -> [Reading] {
  survey.given_by(survey.saved_scans(state, (place.0, place.1), place.2, window), place.3)
}

// Each sensor goes by its own height and its own saved readings.
spec fn was_false_alarm(state: State, bin: Bin, place: SensorKey, id: Str) -> Bool {
  opaque
  state.alerts.row((place.0, place.1, id)) is some(alert)
    and bin.find_height(place.2, place.3) is some(height_cm)
    and shows_false_alarm(
      saved_readings(state, place, widened(alert.at, alert.criteria_in(bin).window_days)),
      alert,
      bin,
      height_cm,
    )
}

spec fn is_passed_over(state: State, bin: Bin, place: SensorKey, id: Str) -> Bool {
  is_awaited = state.hotspots.row(place)?.alert == id
    and state.alerts.row((place.0, place.1, id))?.email == :waiting
  not is_awaited and was_false_alarm(state, bin, place, id)
}

// The sensor's own readings show a calm day since this alert, and in the last 14 days.
spec fn has_calm_day(state: State, bin: Bin, place: SensorKey, id: Str, now: Moment) -> Bool {
  opaque
  alert = state.alerts.row((place.0, place.1, id)) else return false
  height_cm = bin.find_height(place.2, place.3) else return false
  readings = saved_readings(state, place, Window { end: now, days: bin.window_days + 14 })
  threshold = min(bin.threshold, alert.criteria?.threshold else bin.threshold)
  criteria = Criteria { window_days: bin.window_days, threshold }
  any start: Moment {
    alert.at <= start
      and 24h <= now - start <= 14 * 24h
      and cooling.is_calm_day(height_cm, bin.history, readings, criteria, start)
  }
}

// Each alert was a false alarm, or else its hotspot or a later one is over.
pub spec fn is_released_by_readings(
  state: State,
  bin: Bin,
  place: SensorKey,
  alerts: [Text],
  now: Moment,
) -> Bool {
  opaque
  every i in 0..alerts.size {
    is_passed_over(state, bin, place, alerts[i])
      or any j in i..alerts.size { has_ended_by_readings(state, bin, place, alerts[j], now) }
  }
}

spec fn has_ended_by_readings(
  state: State,
  bin: Bin,
  place: SensorKey,
  id: Str,
  now: Moment,
) -> Bool {
  state.may_have_ended_by_levels(bin, place, id, none, now)
    or has_calm_day(state, bin, place, id, now)
}

// A release also passes the look at the levels and dates, so saving a check doesn't hold it back.
spec fn is_verdict(
  verdict: Release?,
  state: State,
  bin: Bin,
  place: SensorKey,
  alerts: [Text],
  now: Moment,
) -> Bool {
  (verdict is not none) == is_released_by_readings(state, bin, place, alerts, now)
    and if verdict is some(release) {
      state.is_released_by_levels(bin, place, alerts, release.calm_day, now)
    } else {
      true
    }
}

pub spec fn are_releases_by_readings(
  found: Releases,
  state: State,
  key: BinKey,
  bin: Bin,
  sensors: [Sensor],
  now: Moment,
) -> Bool {
  every place: SensorKey {
    if is_flagged_in(sensors, key, bin, place) and state.hotspots.row(place) is some(open) {
      is_verdict(found.get(place), state, bin, place, open.alerts(), now)
    } else {
      not found.has(place)
    }
  }
}

spec fn is_flagged_in(sensors: [Sensor], key: BinKey, bin: Bin, place: SensorKey) -> Bool {
  any found in sensors {
    place == (key.0, key.1, found.cable, found.sensor) and found.finding.is_flagged(bin.threshold)
  }
}

pub spec fn Inquiry.is_true(self, state: State, key: BinKey, bin: Bin) -> Bool {
  state.agrees_with(@digests, key, bin) and @has_saved_scans(state, key)
}

spec fn Inquiry.has_saved_scans(self, state: State, key: BinKey) -> Bool {
  every window, kept in @scans {
    identical(kept, survey.saved_scans(state, key, @cable, window))
  }
}

proof fn false_alarm_is_in_doubt(state: State, bin: Bin, place: SensorKey, id: Str) {
  claim if was_false_alarm(state, bin, place, id) {
    state.alerts.row((place.0, place.1, id)) is some(alert)
      and bin.find_height(place.2, place.3) is some(height_cm)
      and alert.is_in_doubt(bin, height_cm)
  }
}
