import ./bin { Bin, Cable }
import ./fills { Fill, Level }
import ./scans { Celsius, Scan }

const north: BinKey = ("ann", "north")
const now = Moment.from_seconds(1_800_000_000)

fn record_fill(edit state: State, level_cm: Level, at: Moment) {
  _ = state.bins.update(north, bin => bin.history.record(Fill { at, level_cm }))
}

// Its sensors are at 1, 2 and 3 m, and all but the middle one warm by a degree a day.
fn warming_bin() -> State {
  var state = State {}
  cable = Cable { name: "center", sensor_heights_cm: [100, 200, 300] }
  state.bins.insert(north, Bin { name: "North", cables: [cable], window_days: 3, threshold: 30 })
  record_fill(edit state, 400, now - 240h)
  for days in 0..3 {
    warming = Celsius.units(2_000 - 100 * days)
    state.scans.insert(("ann", "north", 0, now - 24h * days), Scan {
      celsius: [warming, 9, warming],
    })
  }

  state
}

fn findings_of(state: State) -> Findings { examine(state, north, now) else panic("it's there") }

test "hotspots that start together share an alert, and checking again adds none" {
  var state = warming_bin(), tx = saved_state.fake_tx("ann", now)
  findings = findings_of(state)
  for _ in 0..2 { save(edit state, edit tx, north, findings) }
  expect state.alerts.all().values().map(alert => alert.spots) == [
    [
      Spot { cable: 0, sensor: 0, depth_cm: 300, hundredths_per_day: 100 },
      Spot { cable: 0, sensor: 2, depth_cm: 100, hundredths_per_day: 100 },
    ],
  ]
}

test "findings are dropped if a fill level is recorded, or the bin deleted, before they're saved" {
  var state = warming_bin(), tx = saved_state.fake_tx("ann", now)
  findings = findings_of(state)
  if each(true, false) { record_fill(edit state, 0, now - 100h) } else { state.bins.remove(north) }
  save(edit state, edit tx, north, findings)
  expect state.alerts.size() == 0 and state.hotspots.size() == 0
}
