// A level that's recorded after an email has gone may show that it was about air. Such an email
// holds no hotspot open. Nothing is saved about that, since the level may yet be corrected.
import ./alert { Alert, Digest }
import ./bin { Bin, Height, WindowDays }
import ./hotspot { Hotspot }
import ./scans { Scan }
import ./state { BinKey, Digests, ScanKey, SensorKey, State }
import ./survey { Sensor }
import ./trend { Reading, Window }

// The flagged sensors whose latest email was about air, and that no earlier hotspot holds either.
// An alert that's still waiting is left for correcting.stet, which may keep it.
pub fn disproved_hotspots(
  state: State,
  key: BinKey,
  bin: Bin,
  sensors: [Sensor],
  now: Moment,
) -> Set<SensorKey> {
  proved require identical(state.bins.row(key), some(bin))

  claim every place: SensorKey {
    result.has(place)
      == (is_flagged_in(sensors, key, bin, place) and is_disproved(state, place, now))
  }

  var disproved = Set<SensorKey>(), inquiry = Inquiry()
  for done, found in sensors {
    invariant inquiry.is_true(state, key, bin)
    invariant every place: SensorKey {
      disproved.has(place)
        == (is_flagged_in(sensors[..done], key, bin, place) and is_disproved(state, place, now))
    }

    if not found.finding.is_flagged(bin.threshold) { continue }
    place = (key.0, key.1, found.cable, found.sensor)
    open = state.hotspots.get(place) else continue
    latest = inquiry.digest_of(state, key, bin, open.alert)
    if latest.is_waiting or not inquiry.finds_air(state, bin, place, open.alert) { continue }
    if inquiry.leave_free(state, bin, place, open, open.replaced, now) { disproved.add(place) }
  }

  disproved
}

// Keeps what has been read from disk about one bin. An alert may name every sensor, and a cable's
// sensors may have any number of alerts. Only one cable's scans are kept at a time.
pub type Inquiry {
  digests: Digests = Digests(),
  cable: Int = 0,
  scans: Map<Window, List<(ScanKey, Scan)>> = Map(),
}

pub fn Inquiry.new() -> Inquiry { Inquiry {} }

// Whether each of these alerts for the sensor was about air, or its hotspot is over by `now`.
pub fn Inquiry.leave_free(
  edit self,
  state: State,
  bin: Bin,
  place: SensorKey,
  open: Hotspot,
  alerts: [Text],
  now: Moment,
) -> Bool {
  proved require @is_true(state, (place.0, place.1), bin)
  proved require state.hotspots.row(place) == open

  claim @is_true(state, (place.0, place.1), bin)
  claim result == leave_free(state, bin, place, alerts, now)

  height_cm = bin.cables[place.2].sensor_heights_cm[place.3]
  for id in reverse alerts {
    alert = @digest_of(state, (place.0, place.1), bin, id)
    if open.is_over(bin.history, height_cm, alert.at, now) { continue }
    if not @finds_air(state, bin, place, id) { return false }
  }

  true
}

// Whether the alert was about air for this sensor. Readings are only read if the levels call for
// it.
fn Inquiry.finds_air(edit self, state: State, bin: Bin, place: SensorKey, id: Str) -> Bool {
  proved require @is_true(state, (place.0, place.1), bin)

  claim @is_true(state, (place.0, place.1), bin)
  claim result == was_about_air(state, bin, place, id)

  proof air_is_in_doubt(state, bin, place, id)
  alert = @digest_of(state, (place.0, place.1), bin, id)
  height_cm = bin.cables[place.2].sensor_heights_cm[place.3]
  if not alert.is_in_doubt(bin, height_cm) { return false }
  readings = @readings_in(state, place, widened(alert.at, alert.criteria.window_days))
  is_about_air(alert, bin, height_cm, readings)
}

// Alerts of the same week and length share one wider window, so that their scans are read once.
fn widened(end: Moment, days: WindowDays) -> Window {
  claim result.start() <= end - 24h * days and end <= result.end

  Window { end: end.round_up(168h), days: days + 7 }
}

fn is_about_air(alert: Digest, bin: Bin, height_cm: Height, readings: [Reading]) -> Bool {
  claim every saved: Alert {
    if alert.is_of(saved, bin) { result == shows_air(readings, saved, bin, height_cm) }
  }

  window = alert.window()
  if trend.of_grain(height_cm, bin.history, readings, window) is some((rate, _)) {
    if rate >= alert.criteria.threshold { return false }
  }

  times = readings.map(reading => reading.at).filter(at => window.start() < at <= window.end)
  bin.history.has_late_air(alert.fills_revision, height_cm, times)
    or bin.history.has_old_grain(height_cm, times, window.end)
}

fn Inquiry.digest_of(edit self, state: State, key: BinKey, bin: Bin, id: Str) -> Digest {
  state.digest_of(key, bin, id, edit @digests) else panic("a hotspot has its alerts")
}

fn Inquiry.readings_in(edit self, state: State, place: SensorKey, window: Window) -> List<Reading> {
  proved require @has_saved_scans(state, (place.0, place.1))

  claim @has_saved_scans(state, (place.0, place.1)) and identical(@digests, old @digests)
  claim result == saved_readings(state, place, window)

  (farm, bin, cable, sensor) = place
  if cable != @cable { (@cable, @scans) = (cable, Map()) }
  scans = @scans.get_or_insert_by(window, () => survey.scans_in(state, (farm, bin), cable, window))
  survey.readings_of(scans, sensor)
}

// ## What the claims mean

// A late level puts one of the window's readings in the air, or one is of grain that had been
// replaced by the alert's time. And the readings that count miss a day, or don't reach the
// threshold.
spec fn shows_air(readings: [Reading], alert: Alert, bin: Bin, height_cm: Height) -> Bool {
  opaque
  criteria = alert.criteria else bin.criteria()
  window = Window { end: alert.at, days: criteria.window_days }
  (any reading in readings {
    window.start() < reading.at <= window.end
      and (bin.history.is_late_air(alert.fills_revision, height_cm, reading.at)
        or bin.history.is_old_grain(height_cm, reading.at, alert.at))
  }) and not trend.is_warming(height_cm, bin.history, readings, window, criteria.threshold)
}

spec fn saved_readings(state: State, place: SensorKey, window: Window) -> [Reading] {
  survey.given_by(survey.saved_scans(state, (place.0, place.1), place.2, window), place.3)
}

// Each sensor goes by its own height and its own saved readings.
spec fn was_about_air(state: State, bin: Bin, place: SensorKey, id: Str) -> Bool {
  state.alerts.row((place.0, place.1, id)) is some(alert)
    and bin.cables.get(place.2)?.sensor_heights_cm.get(place.3) is some(height_cm)
    and shows_air(
      saved_readings(state, place, widened(alert.at, alert.criteria_in(bin).window_days)),
      alert,
      bin,
      height_cm,
    )
}

spec fn holds_nothing(state: State, bin: Bin, place: SensorKey, id: Str, now: Moment) -> Bool {
  was_about_air(state, bin, place, id)
    or (state.hotspots.row(place) is some(open)
      and bin.cables.get(place.2)?.sensor_heights_cm.get(place.3) is some(height_cm)
      and state.alerts.row((place.0, place.1, id)) is some(alert)
      and open.has_ended(bin.history, height_cm, alert.at, now))
}

pub spec fn leave_free(
  state: State,
  bin: Bin,
  place: SensorKey,
  alerts: [Text],
  now: Moment,
) -> Bool {
  every id in alerts { holds_nothing(state, bin, place, id, now) }
}

pub spec fn is_disproved(state: State, place: SensorKey, now: Moment) -> Bool {
  state.hotspots.row(place) is some(open)
    and state.bins.row((place.0, place.1)) is some(bin)
    and state.alerts.row((place.0, place.1, open.alert))?.email != :waiting
    and was_about_air(state, bin, place, open.alert)
    and leave_free(state, bin, place, open.replaced, now)
}

pub spec fn is_flagged_in(sensors: [Sensor], key: BinKey, bin: Bin, place: SensorKey) -> Bool {
  any found in sensors {
    place == (key.0, key.1, found.cable, found.sensor) and found.finding.is_flagged(bin.threshold)
  }
}

pub spec fn Inquiry.is_true(self, state: State, key: BinKey, bin: Bin) -> Bool {
  state.agrees_with(@digests, key, bin) and @has_saved_scans(state, key)
}

spec fn Inquiry.has_saved_scans(self, state: State, key: BinKey) -> Bool {
  every window, kept in @scans {
    identical(kept, survey.saved_scans(state, key, @cable, window))
  }
}

proof fn air_is_in_doubt(state: State, bin: Bin, place: SensorKey, id: Str) {
  claim if was_about_air(state, bin, place, id) {
    state.alerts.row((place.0, place.1, id)) is some(alert)
      and bin.cables.get(place.2)?.sensor_heights_cm.get(place.3) is some(height_cm)
      and alert.is_in_doubt(bin, height_cm)
  }
}

// So the look at the levels, as a check is saved, doesn't hold back any of these.
pub proof fn disproved_is_doubted(state: State, place: SensorKey, now: Moment) {
  claim if is_disproved(state, place, now) { state.is_doubted(place, now) }
}
