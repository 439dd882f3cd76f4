// A level that's recorded late may show that an unsent alert counted readings of air. So the alert
// is judged again, as of its own time and by its own criteria. A check of the present wouldn't do,
// since the reader may have stopped since then, or the grain have cooled or been taken out.
import ./earlier_alerts { Inquiry }
import ./alert { Alert, Spot }
import ./bin { Bin }
import ./state { AlertKey, Correction, SensorKey, State, has_spot }
import ./survey { Sensor }
import ./trend { Ends }

// Returns none unless the alert is waiting, and a late level may have changed it.
pub fn examine(state: State, key: AlertKey) -> Correction? {
  claim succeeds
  claim if succeeds {
    (result is not none)
      == (state.bins.row((key.0, key.1)) is some(bin)
        and state.alerts.row(key) is some(alert)
        and alert.email is :waiting
        and bin.history.is_revised(alert.fills_revision, alert.at))
  }

  claim if succeeds
      and result is some(correction)
      and state.bins.row((key.0, key.1)) is some(present)
      and state.alerts.row(key) is some(alert) {
    criteria = alert.criteria else present.criteria()
    bin = Bin { ..present, window_days: criteria.window_days, threshold: criteria.threshold }
    correction.fills_revision == bin.history.revision()
      and correction.criteria == criteria
      and any sensors: List<Sensor> {
        survey.is_survey_of(sensors, state, (key.0, key.1), bin, alert.at)
          and is_corrected(correction.spots, state, key, bin, alert, sensors)
      }
  }

  present = try state.bins.get((key.0, key.1))
  alert = try state.alerts.get(key)
  if not is_due(alert, present) { return none }

  bin = present.with_criteria(alert.criteria_in(present))
  sensors = survey.judge(state, (key.0, key.1), bin, alert.at)
  Correction {
    fills_revision: bin.history.revision(),
    criteria: bin.criteria(),
    spots: standing_spots(state, key, bin, alert, sensors),
  }
}

// The alert was examined outside this change, so it may no longer need the correction.
pub fn save(edit state: State, key: AlertKey, correction: Correction) {
  bin = state.bins.get((key.0, key.1)) else return
  alert = state.alerts.get(key) else return
  if is_due(alert, bin) and correction.fills_revision > alert.fills_revision {
    state.correct_alert(key, correction)
  }
}

fn is_due(alert: Alert, bin: Bin) -> Bool {
  alert.email is :waiting and bin.history.is_revised(alert.fills_revision, alert.at)
}

fn standing_spots(
  state: State,
  key: AlertKey,
  bin: Bin,
  alert: Alert,
  sensors: [Sensor],
) -> List<Spot> {
  claim is_corrected(result, state, key, bin, alert, sensors)

  (farm, bin_id, id) = key

  // An alert that was saved before ends were kept stays without them.
  has_ends = alert.spots.any(spot => spot.ends is not none)
  var spots = List<Spot>(), inquiry = Inquiry()
  for found in sensors {
    Sensor { cable, sensor, depth_cm, finding, .. } = found
    place = (farm, bin_id, cable, sensor)
    :trend(fitted) = finding else continue
    if not (finding.is_flagged(bin.threshold) and has_spot(alert.spots, place)) { continue }

    // The level may also have undone what made this a new hotspot.
    if state.hotspots.get(place) is some(open) {
      if inquiry.release_by_readings(state, bin, place, open, open.alerts_before(id), alert.at)
          is none {
        continue
      }
    }

    ends: Ends? = if has_ends { fitted.ends } else { none }
    spots.push(Spot {
      cable,
      sensor,
      depth_cm,
      hundredths_per_day: fitted.hundredths_per_day,
      ends,
    })
  }

  spots
}

// ## What the claims mean

// The alert keeps each of its sensors that was warming, with that sensor's true depth, rate and
// ends, unless that would be a second email for an earlier hotspot. It keeps no other.
spec fn is_corrected(
  spots: [Spot],
  state: State,
  key: AlertKey,
  bin: Bin,
  alert: Alert,
  sensors: [Sensor],
) -> Bool {
  (every spot in spots {
    any found in sensors {
      describes(spot, found, alert) and stands(found, state, key, bin, alert)
    }
  })
    and every found in sensors {
      if stands(found, state, key, bin, alert) {
        any spot in spots { describes(spot, found, alert) }
      }
    }
}

spec fn describes(spot: Spot, found: Sensor, alert: Alert) -> Bool {
  had_ends = any earlier in alert.spots { earlier.ends is not none }
  if had_ends { return found.is_described_by(spot) }
  spot.ends is none
    and found.finding is :trend(fitted)
    and found.is_described_by(Spot { ..spot, ends: fitted.ends })
}

spec fn stands(found: Sensor, state: State, key: AlertKey, bin: Bin, alert: Alert) -> Bool {
  place: SensorKey = (key.0, key.1, found.cable, found.sensor)
  is_repeat = state.hotspots.row(place) is some(open)
    and not earlier_alerts.is_released_by_readings(
      state,
      bin,
      place,
      open.alerts_before(key.2),
      alert.at,
    )
  has_spot(alert.spots, place)
    and found.finding is :trend(fitted)
    and fitted.hundredths_per_day >= bin.threshold
    and not is_repeat
}
