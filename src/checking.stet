// One check of a bin. The slow part only reads, so it holds up no upload, and a short change then
// starts and ends the hotspots.
import server/saved_state { Tx }
import server/store
import ./alert { Alert, Spot }
import ./alert_mail
import ./bin { Bin, Criteria, Threshold }
import ./hotspot { Hotspot }
import ./state { AlertKey, BinKey, SensorKey, State }
import ./survey { Sensor }
import ./earlier_alerts { Releases, is_released_by_both }

pub type Findings {
  at: Moment,
  fills_revision: Size,
  criteria: Criteria,
  sensors: List<Sensor>,
  releases: Releases,  // the flagged sensors whose open hotspots don't hold them back
}
  claim survey.is_in_order(@sensors)

// Returns none if the bin has been deleted.
pub fn examine(state: State, key: BinKey, now: Moment) -> Findings? {
  claim succeeds and (result is none) == (state.bins.row(key) is none)
  claim if succeeds and result is some(findings) {
    findings.at == now
      and findings.fills_revision == state.bins.row(key)?.history.revision()
      and findings.criteria == state.bins.row(key)?.criteria()
      and survey.is_survey(findings.sensors, state, key, now)
  }

  claim if succeeds and result is some(findings) and state.bins.row(key) is some(bin) {
    earlier_alerts.are_releases_by_readings(
      findings.releases, state, key, bin, findings.sensors, now,
    )
  }

  bin = try state.bins.get(key)
  sensors = survey.of_bin(state, key, now)
  Findings {
    at: now,
    fills_revision: bin.history.revision(),
    criteria: bin.criteria(),
    releases: earlier_alerts.releases_by_readings(state, key, bin, sensors, now),
    sensors,
  }
}

pub fn save(edit state: State, edit tx: Tx, key: BinKey, findings: Findings) {
  spec was = old state
  spec is_current = was.bins.row(key) is some(bin)
    and not bin.history.is_revised(findings.fills_revision, findings.at)
    and bin.criteria() == findings.criteria
  spec threshold = was.bins.row(key)?.threshold else 1
  claim if not is_current { identical(state, was) and alert_mail.queue never called }

  // Each hotspot that starts is in an alert, whose email is queued.
  claim if succeeds and is_current {
    every found in findings.sensors {
      place = place_of(key, found)
      is_not_held = was.hotspots.row(place) is none
        or is_released_by_both(findings.releases, place, was, tx.now)
      if is_flagged(found, threshold) and is_not_held {
        any alert_mail.queue(_, queued) returned _ {
          (queued.0, queued.1) == key
            and state.hotspots.row(place)?.alert == queued.2
            and state.alerts.row(queued) is some(alert)
            and alert.email is :waiting
            and (alert.at, alert.fills_revision) == (findings.at, findings.fills_revision)
            and alert.criteria == findings.criteria
            and any spot in alert.spots { found.is_described_by(spot) }
        }
      }
    }
  }

  // No alert names any other sensor.
  claim every new: AlertKey {
    if was.alerts.row(new) is none and state.alerts.row(new) is some(alert) {
      (new.0, new.1) == key and every spot in alert.spots {
        any found in findings.sensors {
          place = place_of(key, found)
          found.is_described_by(spot)
            and is_flagged(found, threshold)
            and (was.hotspots.row(place) is none
              or is_released_by_both(findings.releases, place, was, tx.now))
        }
      }
    }
  }

  // Any other sensor's hotspot takes one step, by that sensor's own finding.
  claim if is_current {
    every found in findings.sensors {
      (before, after) =
        (was.hotspots.row(place_of(key, found)), state.hotspots.row(place_of(key, found)))
      is_flagged(found, threshold)
          and (before is none
            or is_released_by_both(findings.releases, place_of(key, found), was, tx.now))
        or is_followed(after, before, found, threshold, min(findings.at, tx.now))
    }
  }

  // No other bin's hotspot is touched.
  claim every place: SensorKey {
    if (place.0, place.1) != key {
      identical(state.hotspots.row(place), was.hotspots.row(place))
    }
  }

  bin = state.bins.get(key) else return

  // A fill level that came in meanwhile may show that some readings were of air, and new criteria
  // flag other sensors. Either change asked for another check.
  if bin.history.is_revised(findings.fills_revision, findings.at) { return }
  if bin.criteria() != findings.criteria { return }

  alert_id = tx.new_id()
  round = Round {
    bin: key,
    at: min(findings.at, tx.now),  // The clock may have been set back.
    threshold: bin.threshold,
    releases: earlier_alerts.confirm_by_levels(state, key, bin, findings.releases, tx.now),
    alert: alert_id,
  }

  spots = round.follow_all(edit state.hotspots, findings.sensors)
  if spots.is_empty() { return }
  alert = Alert {
    at: findings.at,
    fills_revision: findings.fills_revision,
    spots,
    criteria: findings.criteria,
  }

  state.alerts.insert((key.0, key.1, alert_id), alert)
  alert_mail.queue(edit tx, (key.0, key.1, alert_id))
}

fn place_of(key: BinKey, found: Sensor) -> SensorKey { (key.0, key.1, found.cable, found.sensor) }

// What a check applies to all of a bin's sensors. `alert` is for any hotspots that start.
data Round { bin: BinKey, at: Moment, threshold: Threshold, releases: Releases, alert: Text }

type Hotspots = store.Table<SensorKey, Hotspot>

// Returns the hotspots that start.
fn Round.follow_all(self, edit hotspots: Hotspots, sensors: [Sensor]) -> List<Spot> {
  proved require survey.is_in_order(sensors)

  claim @has_followed(hotspots, old hotspots, sensors)
  claim @lists_starts(result, old hotspots, sensors)

  var spots = List<Spot>()
  for done, found in sensors {
    invariant @has_followed(hotspots, old hotspots, sensors[..done])
    invariant @lists_starts(spots, old hotspots, sensors[..done])

    place = place_of(@bin, found)
    before = hotspots.get(place)
    if @starts(before, found) and found.finding is :trend(fitted) {
      spots.push(Spot {
        cable: found.cable,
        sensor: found.sensor,
        depth_cm: found.depth_cm,
        hundredths_per_day: fitted.hundredths_per_day,
        ends: fitted.ends,
      })
    }

    after = @follow(before, found)
    if after == before { continue }
    if after is some(open) { hotspots.put(place, open) } else { hotspots.remove(place) }
  }

  spots
}

fn Round.starts(self, before: Hotspot?, found: Sensor) -> Bool {
  found.finding.is_flagged(@threshold) and (before is none or @releases.has(place_of(@bin, found)))
}

fn Round.follow(self, before: Hotspot?, found: Sensor) -> Hotspot? {
  claim @is_next(result, before, found)

  if @starts(before, found) and before is some(open) {
    return open.replaced_by(@alert, @releases[place_of(@bin, found)].calm_day)
  }

  hotspot.follow(before, hotspot.sign_of(found.finding, @threshold), @at, @alert)
}

// ## What the claims mean

spec fn Round.has_followed(self, after: Hotspots, before: Hotspots, sensors: [Sensor]) -> Bool {
  after.has_same_origin(before)
    and (every found in sensors {
      @is_next(after.row(place_of(@bin, found)), before.row(place_of(@bin, found)), found)
    })
    and every place: SensorKey {
      identical(after.row(place), before.row(place))
        or any found in sensors { place == place_of(@bin, found) }
    }
}

spec fn Round.is_next(self, after: Hotspot?, before: Hotspot?, found: Sensor) -> Bool {
  if @starts(before, found) {
    return after?.alert == @alert
      and (before is none
        or after?.after_calm_day == @releases.get(place_of(@bin, found))?.calm_day)
  }

  is_watched_day = before?.watched_run is some(run)
    and found.finding is :trend(fitted)
    and fitted.hundredths_per_day < @threshold
    and @at - run.buried_since() >= 24h
    and @at - run.last_checked <= 3h
  (if is_watched_day { after is none } else { after?.alert == before?.alert })
    and is_followed(after, before, found, @threshold, @at)
}

// This is the step that the lemmas on a watched day are about.
spec fn is_followed(
  after: Hotspot?,
  before: Hotspot?,
  found: Sensor,
  threshold: Threshold,
  at: Moment,
) -> Bool {
  opaque
  if hotspot.follow(before, hotspot.sign_of(found.finding, threshold), at, "") returns next {
    after == next
  }
}

spec fn Round.lists_starts(self, spots: [Spot], before: Hotspots, sensors: [Sensor]) -> Bool {
  (every spot in spots {
    any found in sensors {
      found.is_described_by(spot) and @starts(before.row(place_of(@bin, found)), found)
    }
  })
    and every found in sensors {
      if @starts(before.row(place_of(@bin, found)), found) {
        any spot in spots { found.is_described_by(spot) }
      }
    }
}

spec fn is_flagged(found: Sensor, threshold: Int) -> Bool {
  found.finding is :trend(fitted) and fitted.hundredths_per_day >= threshold
}
