// One check of a bin. The slow part only reads, so it holds up no upload, and a short change then
// starts and ends the hotspots.
import server/saved_state { Tx }
import ./alert { Alert, Spot }
import ./alert_mail
import ./hotspot
import ./state { BinKey, SensorKey, State }
import ./survey

pub data Findings {
  at: Moment,
  fills_revision: Size,
  sensors: List<survey.Sensor>,
  ended: Set<SensorKey>,  // the open hotspots that the fill levels show to be over
}

// Returns none if the bin has been deleted.
pub fn examine(state: State, key: BinKey, now: Moment) -> Findings? {
  bin = try state.bins.get(key)
  Findings {
    at: now,
    fills_revision: bin.history.revision(),
    sensors: survey.of_bin(state, key, now),
    ended: state.ended_hotspots(key, now),
  }
}

pub fn save(edit state: State, edit tx: Tx, key: BinKey, findings: Findings) {
  bin = state.bins.get(key) else return

  // A fill level that came in meanwhile may show that some readings were of air. Recording it asked
  // for another check.
  if bin.history.is_revised(findings.fills_revision, findings.at) { return }

  (farm, id) = key
  alert_id = tx.new_id()
  var spots = List<Spot>()
  for survey.Sensor { cable, sensor, depth_cm, finding, .. } in findings.sensors {
    place = (farm, id, cable, sensor)
    before = state.hotspots.get(place)
    sign = hotspot.sign_of(finding, bin.threshold)
    after = if sign is :hot and before is some(open) and findings.ended.has(place) {
      some(open.replaced_by(alert_id))
    } else {
      hotspot.follow(before, sign, findings.at, alert_id)
    }

    if after == before { continue }
    if after is some(open) { state.hotspots.put(place, open) } else { state.hotspots.remove(place) }
    if after?.alert == alert_id {
      :trend(hundredths_per_day) = finding else panic("only a trend starts a hotspot")
      spots.push(Spot { cable, sensor, depth_cm, hundredths_per_day })
    }
  }

  if spots.is_empty() { return }
  alert = Alert { at: findings.at, fills_revision: findings.fills_revision, spots }
  state.alerts.insert((farm, id, alert_id), alert)
  alert_mail.queue(edit tx, (farm, id, alert_id))
}
