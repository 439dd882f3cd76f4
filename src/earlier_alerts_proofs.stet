// What the claims in earlier_alerts.stet mean, and the lemma that they need.
part of earlier_alerts

// ## By the readings

// A late level puts one of the window's readings in the air, or one is of grain that had been
// replaced by the alert's time. And the readings that count miss a day, or don't reach the
// threshold.
spec fn shows_false_alarm(readings: [Reading], alert: Alert, bin: Bin, height_cm: Height) -> Bool {
  opaque
  criteria = alert.criteria else bin.criteria()
  window = Window { end: alert.at, days: criteria.window_days }
  (any reading in readings {
    window.start() < reading.at <= window.end
      and (bin.history.is_late_air(alert.fills_revision, height_cm, reading.at)
        or bin.history.is_old_grain(height_cm, reading.at, alert.at))
  }) and not trend.is_warming(height_cm, bin.history, readings, window, criteria.threshold)
}

spec fn saved_readings(state: State, place: SensorKey, range: TimeRange) -> [Reading] {
  survey.given_by(survey.saved_scans(state, (place.0, place.1), place.2, range), place.3)
}

// Each sensor goes by its own height and its own saved readings.
spec fn was_false_alarm(state: State, bin: Bin, place: SensorKey, id: Str) -> Bool {
  opaque
  state.alerts.row((place.0, place.1, id)) is some(alert)
    and bin.find_height(place.2, place.3) is some(height_cm)
    and shows_false_alarm(
      saved_readings(state, place, widened(alert.at, alert.criteria_in(bin).window_days)),
      alert,
      bin,
      height_cm,
    )
}

spec fn is_passed_over(state: State, bin: Bin, place: SensorKey, id: Str) -> Bool {
  is_awaited = state.hotspots.row(place)?.alert == id
    and state.alerts.row((place.0, place.1, id))?.email == :waiting
  not is_awaited and was_false_alarm(state, bin, place, id)
}

// The sensor's own readings show a calm day since this alert, and in the last 14 days.
spec fn has_calm_day(state: State, bin: Bin, place: SensorKey, id: Str, now: Moment) -> Bool {
  opaque
  alert = state.alerts.row((place.0, place.1, id)) else return false
  height_cm = bin.find_height(place.2, place.3) else return false
  readings = saved_readings(state, place, TimeRange.days_up_to(now, bin.window_days + 14))
  threshold = min(bin.threshold, alert.criteria?.threshold else bin.threshold)
  criteria = Criteria { window_days: bin.window_days, threshold }
  any start: Moment {
    alert.at <= start
      and 24h <= now - start <= 14 * 24h
      and cooling.is_calm_day(height_cm, bin.history, readings, criteria, start)
  }
}

// Each alert was a false alarm, or else its hotspot or a later one is over.
pub spec fn is_released_by_readings(
  state: State,
  bin: Bin,
  place: SensorKey,
  alerts: [Text],
  now: Moment,
) -> Bool {
  opaque
  every i in 0..alerts.size {
    is_passed_over(state, bin, place, alerts[i])
      or any j in i..alerts.size { has_ended_by_readings(state, bin, place, alerts[j], now) }
  }
}

spec fn has_ended_by_readings(
  state: State,
  bin: Bin,
  place: SensorKey,
  id: Str,
  now: Moment,
) -> Bool {
  may_have_ended_by_levels(state, bin, place, id, none, now)
    or has_calm_day(state, bin, place, id, now)
}

pub spec fn are_releases_by_readings(
  found: Releases,
  state: State,
  key: BinKey,
  bin: Bin,
  sensors: [Sensor],
  now: Moment,
) -> Bool {
  every place: SensorKey {
    if is_flagged_in(sensors, key, bin, place) and state.hotspots.row(place) is some(open) {
      is_verdict(found.get(place), state, bin, place, open.all_alerts(), now)
    } else {
      not found.has(place)
    }
  }
}

spec fn is_flagged_in(sensors: [Sensor], key: BinKey, bin: Bin, place: SensorKey) -> Bool {
  any found in sensors {
    place == (key.0, key.1, found.cable, found.sensor) and found.finding.is_flagged(bin.threshold)
  }
}

proof fn false_alarm_is_in_doubt(state: State, bin: Bin, place: SensorKey, id: Str) {
  claim if was_false_alarm(state, bin, place, id) {
    state.alerts.row((place.0, place.1, id)) is some(alert)
      and bin.find_height(place.2, place.3) is some(height_cm)
      and alert.is_in_doubt(bin, height_cm)
  }
}

// ## By the levels and dates alone

pub spec fn is_startable_by_levels(
  state: State,
  place: SensorKey,
  after: State,
  now: Moment,
) -> Bool {
  state.hotspots.row(place) is none
    or is_replaceable_by_levels(state, place, after.hotspots.row(place)?.after_calm_day, now)
}

pub spec fn is_replaceable_by_levels(
  state: State,
  place: SensorKey,
  calm_day: Moment?,
  now: Moment,
) -> Bool {
  open = state.hotspots.row(place) else return false
  bin = state.bins.row((place.0, place.1)) else return false
  state.alerts.row((place.0, place.1, open.alert)) is not none
    and is_released_by_levels(state, bin, place, open.all_alerts(), calm_day, now)
}

// Each alert is in doubt, or else its hotspot or a later one is over.
spec fn is_released_by_levels(
  state: State,
  bin: Bin,
  place: SensorKey,
  alerts: [Text],
  calm_day: Moment?,
  now: Moment,
) -> Bool {
  opaque
  every i in 0..alerts.size {
    is_doubted(state, bin, place, alerts[i]) or any j in i..alerts.size {
      may_have_ended_by_levels(state, bin, place, alerts[j], calm_day, now)
    }
  }
}

// The sensor's latest alert isn't in doubt until its email has gone.
spec fn is_doubted(state: State, bin: Bin, place: SensorKey, id: Str) -> Bool {
  state.alerts.row((place.0, place.1, id)) is some(alert)
    and bin.find_height(place.2, place.3) is some(height_cm)
    and alert.is_in_doubt(bin, height_cm)
    and not (state.hotspots.row(place)?.alert == id and alert.email is :waiting)
}

// Each hotspot goes by its own bin's levels, its own sensor's height and its own alert's time.
spec fn may_have_ended_by_levels(
  state: State,
  bin: Bin,
  place: SensorKey,
  id: Str,
  calm_day: Moment?,
  now: Moment,
) -> Bool {
  state.hotspots.row(place) is some(open)
    and bin.find_height(place.2, place.3) is some(height_cm)
    and state.alerts.row((place.0, place.1, id)) is some(alert)
    and (open.has_new_grain_or_watched_day(bin.history, height_cm, alert.at, now)
      or (calm_day is some(start) and alert.at <= start and now - start >= 24h))
}

// ## By both

// The readings gave it one of these releases, and the levels and dates still allow that.
pub spec fn is_released_by_both(
  releases: Releases,
  place: SensorKey,
  state: State,
  now: Moment,
) -> Bool {
  releases.get(place) is some(release)
    and is_replaceable_by_levels(state, place, release.calm_day, now)
}

// A release also passes the look at the levels and dates, so saving a check doesn't hold it back.
spec fn is_verdict(
  verdict: Release?,
  state: State,
  bin: Bin,
  place: SensorKey,
  alerts: [Text],
  now: Moment,
) -> Bool {
  (verdict is not none) == is_released_by_readings(state, bin, place, alerts, now)
    and if verdict is some(release) {
      is_released_by_levels(state, bin, place, alerts, release.calm_day, now)
    } else {
      true
    }
}

// ## What has been read from disk

pub spec fn Inquiry.is_true(self, state: State, key: BinKey, bin: Bin) -> Bool {
  are_digests(@digests, state, key, bin) and @has_saved_scans(state, key)
}

spec fn Inquiry.has_saved_scans(self, state: State, key: BinKey) -> Bool {
  every range, kept in @scans {
    identical(kept, survey.saved_scans(state, key, @cable, range))
  }
}

spec fn are_digests(digests: Digests, state: State, key: BinKey, bin: Bin) -> Bool {
  every id, digest in digests {
    state.alerts.row((key.0, key.1, id)) is some(alert) and digest.is_of(alert, bin)
  }
}
