// A level that's recorded after an email has gone may show that it was about air. Such an email
// holds no hotspot open. Nothing is saved about that, since the level may yet be corrected.
import ./alert { Alert }
import ./bin { Bin, Height }
import ./hotspot { Hotspot }
import ./state { AlertKey, BinKey, SensorKey, State, has_spot }
import ./survey { Sensor }
import ./trend { Reading, Window }

// The flagged sensors whose latest email was about air, and that no earlier hotspot holds either.
// An alert that's still waiting is left for correcting.stet, which may keep it.
pub fn disproved_hotspots(
  state: State,
  key: BinKey,
  bin: Bin,
  sensors: [Sensor],
  now: Moment,
) -> Set<SensorKey> {
  proved require identical(state.bins.row(key), some(bin))

  claim every place: SensorKey {
    result.has(place)
      == (is_flagged_in(sensors, key, bin, place) and is_disproved(state, place, now))
  }

  var disproved = Set<SensorKey>(), verdicts = Verdicts()
  for done, found in sensors {
    invariant every place: SensorKey {
      disproved.has(place)
        == (is_flagged_in(sensors[..done], key, bin, place) and is_disproved(state, place, now))
    }

    if not found.finding.is_flagged(bin.threshold) { continue }
    place = (key.0, key.1, found.cable, found.sensor)
    open = state.hotspots.get(place) else continue
    latest = verdicts.on(state, (key.0, key.1, open.alert), bin)
    if latest.is_waiting or not latest.about_air.has(place) { continue }
    if verdicts.leave_free(state, bin, place, open, open.replaced, now) { disproved.add(place) }
  }

  disproved
}

data Verdict { at: Moment, is_waiting: Bool, about_air: Set<SensorKey> }

// An alert and its readings are on disk, and it may name every sensor, so each is judged only once.
pub type Verdicts { known: Map<AlertKey, Frozen<Verdict>> = Map() }

pub fn Verdicts.new() -> Verdicts { Verdicts {} }

// Whether each of these alerts for the sensor was about air, or its hotspot is over by `now`.
pub fn Verdicts.leave_free(
  edit self,
  state: State,
  bin: Bin,
  place: SensorKey,
  open: Hotspot,
  alerts: [Text],
  now: Moment,
) -> Bool {
  proved require @are_true(state, bin)
  proved require state.hotspots.row(place) == open

  claim @are_true(state, bin)
  claim result == leave_free(state, bin, place, alerts, now)

  height_cm = bin.cables[place.2].sensor_heights_cm[place.3]
  for id in reverse alerts {
    verdict = @on(state, (place.0, place.1, id), bin)
    if verdict.about_air.has(place) { continue }
    if not open.is_over(bin.history, height_cm, verdict.at, now) { return false }
  }

  true
}

fn Verdicts.on(edit self, state: State, key: AlertKey, bin: Bin) -> Frozen<Verdict> {
  proved require @are_true(state, bin)

  claim @are_true(state, bin) and is_verdict(result, state, bin, key)

  @known.get_or_insert_by(key, () => {
    alert = state.alerts.get(key) else panic("a hotspot has its alerts")
    about_air = sensors_in_air(state, (key.0, key.1), bin, alert)
    Frozen.of(Verdict { at: alert.at, is_waiting: alert.email is :waiting, about_air })
  })
}

// The sensors for which the alert was about air. Readings are only read where the levels call for
// it.
fn sensors_in_air(state: State, key: BinKey, bin: Bin, alert: Alert) -> Set<SensorKey> {
  claim every place: SensorKey {
    result.has(place) == ((place.0, place.1) == key and is_air_at(state, bin, alert, place))
  }

  var found = Set<SensorKey>()
  doubt = alert.doubt(bin)
  for cable, layout in bin.cables {
    invariant every place: SensorKey {
      found.has(place)
        == ((place.0, place.1) == key and place.2 < cable and is_air_at(state, bin, alert, place))
    }

    heights_cm = layout.sensor_heights_cm
    suspects = alert.spots.filter(
      spot => spot.cable == cable and doubt.reaches(bin, heights_cm[spot.sensor])
    )
    prove every place: SensorKey {
      if (place.0, place.1) == key and place.2 == cable and is_air_at(state, bin, alert, place) {
        has_spot(suspects, place)
      }
    } by {
      air_is_in_doubt(state, bin, alert, place)
    }

    if suspects.is_empty() { continue }
    scans = survey.scans_in(state, key, cable, alert.window(bin))
    for done, spot in suspects {
      invariant every place: SensorKey {
        is_done = place.2 < cable or has_spot(suspects[..done], place)
        found.has(place)
          == ((place.0, place.1) == key and is_done and is_air_at(state, bin, alert, place))
      }

      readings = survey.readings_of(scans, spot.sensor)
      if is_about_air(alert, bin, heights_cm[spot.sensor], readings) {
        found.add((key.0, key.1, cable, spot.sensor))
      }
    }
  }

  found
}

fn is_about_air(alert: Alert, bin: Bin, height_cm: Height, readings: [Reading]) -> Bool {
  claim result == shows_air(readings, alert, bin, height_cm)

  window = alert.window(bin)
  if trend.of_grain(height_cm, bin.history, readings, window) is some((rate, _)) {
    if rate >= alert.criteria_in(bin).threshold { return false }
  }

  times = readings.map(reading => reading.at).filter(at => window.start() < at <= window.end)
  bin.history.has_late_air(alert.fills_revision, height_cm, times)
    or bin.history.has_old_grain(height_cm, times, window.end)
}

// ## What the claims mean

// A late level puts one of the window's readings in the air, or one is of grain that had been
// replaced by the alert's time. And the readings that count miss a day, or don't reach the
// threshold.
spec fn shows_air(readings: [Reading], alert: Alert, bin: Bin, height_cm: Height) -> Bool {
  opaque
  criteria = alert.criteria else bin.criteria()
  window = Window { end: alert.at, days: criteria.window_days }
  (any reading in readings {
    window.start() < reading.at <= window.end
      and (bin.history.is_late_air(alert.fills_revision, height_cm, reading.at)
        or bin.history.is_old_grain(height_cm, reading.at, alert.at))
  }) and not trend.is_warming(height_cm, bin.history, readings, window, criteria.threshold)
}

// Each sensor goes by its own height and its own saved readings.
spec fn is_air_at(state: State, bin: Bin, alert: Alert, place: SensorKey) -> Bool {
  (farm, id, cable, sensor) = place
  days = alert.criteria?.window_days else bin.window_days
  scans = survey.saved_scans(state, (farm, id), cable, Window { end: alert.at, days })
  has_spot(alert.spots, place)
    and bin.cables.get(cable)?.sensor_heights_cm.get(sensor) is some(height_cm)
    and shows_air(survey.given_by(scans, sensor), alert, bin, height_cm)
}

spec fn was_about_air(state: State, bin: Bin, place: SensorKey, id: Str) -> Bool {
  state.alerts.row((place.0, place.1, id)) is some(alert) and is_air_at(state, bin, alert, place)
}

spec fn holds_nothing(state: State, bin: Bin, place: SensorKey, id: Str, now: Moment) -> Bool {
  was_about_air(state, bin, place, id)
    or (state.hotspots.row(place) is some(open)
      and bin.cables.get(place.2)?.sensor_heights_cm.get(place.3) is some(height_cm)
      and state.alerts.row((place.0, place.1, id)) is some(alert)
      and open.has_ended(bin.history, height_cm, alert.at, now))
}

pub spec fn leave_free(
  state: State,
  bin: Bin,
  place: SensorKey,
  alerts: [Text],
  now: Moment,
) -> Bool {
  every id in alerts { holds_nothing(state, bin, place, id, now) }
}

pub spec fn is_disproved(state: State, place: SensorKey, now: Moment) -> Bool {
  state.hotspots.row(place) is some(open)
    and state.bins.row((place.0, place.1)) is some(bin)
    and state.alerts.row((place.0, place.1, open.alert))?.email != :waiting
    and was_about_air(state, bin, place, open.alert)
    and leave_free(state, bin, place, open.replaced, now)
}

pub spec fn is_flagged_in(sensors: [Sensor], key: BinKey, bin: Bin, place: SensorKey) -> Bool {
  any found in sensors {
    place == (key.0, key.1, found.cable, found.sensor) and found.finding.is_flagged(bin.threshold)
  }
}

pub spec fn Verdicts.are_true(self, state: State, bin: Bin) -> Bool {
  every key, verdict in @known { is_verdict(verdict, state, bin, key) }
}

spec fn is_verdict(verdict: Verdict, state: State, bin: Bin, key: AlertKey) -> Bool {
  state.alerts.row(key) is some(alert)
    and verdict.at == alert.at
    and verdict.is_waiting == (alert.email is :waiting)
    and every place: SensorKey {
      verdict.about_air.has(place)
        == ((place.0, place.1) == (key.0, key.1) and was_about_air(state, bin, place, key.2))
    }
}

proof fn air_is_in_doubt(state: State, bin: Bin, alert: Alert, place: SensorKey) {
  claim if is_air_at(state, bin, alert, place) {
    bin.cables.get(place.2)?.sensor_heights_cm.get(place.3) is some(height_cm)
      and alert.is_in_doubt(bin, height_cm)
  }
}

// So the look at the levels, as a check is saved, doesn't hold back any of these.
pub proof fn disproved_is_doubted(state: State, place: SensorKey, now: Moment) {
  claim if is_disproved(state, place, now) { state.is_doubted(place, now) }
}
