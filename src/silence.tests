import ./bin { Cable, SilenceHours }
import ./fills { Fill }
import ./scans { Celsius, Scan }

const north: BinKey = ("ann", "north")
const now = Moment.from_seconds(1_800_000_000)

// Its one sensor is at 1 m, and has long been just buried.
fn buried_bin(silence_hours: SilenceHours) -> Bin {
  cable = Cable { name: "center", sensor_heights_cm: [100] }
  var bin = Bin { name: "North", cables: [cable], window_days: 3, threshold: 30, silence_hours }
  bin.history.record(Fill { at: now - 240h, level_cm: 100 })
  bin
}

fn is_found_silent(bin: Bin, state: State = State {}) -> Bool {
  of_bin(state, north, bin, now)[0][0].is_silent
}

test "a sensor is silent only once its bin has existed for silence_hours, or has no date" {
  hours: SilenceHours = each(6, 24)
  bin = buried_bin(hours)
  expect is_found_silent(bin)
  expect is_found_silent(Bin { ..bin, added_at: now - 1h * hours })
  expect not is_found_silent(Bin { ..bin, added_at: now - 1h * hours + 1us })
}

test "a sensor is silent only if it has been buried for all of silence_hours" {
  var bin = buried_bin(6)
  (emptied, refilled, expected) = each(
    (-7h, -6h, true),
    (-7h, -6h + 1us, false),
    (-3h, -3h + 1us, false),
    (0s, 1h, false),
    (1us, 1h, true),
  )

  bin.history.record(Fill { at: now + emptied, level_cm: 99 })
  bin.history.record(Fill { at: now + refilled, level_cm: 100 })
  expect is_found_silent(bin) == expected
}

test "a null, a reading exactly that old and a future one don't end a silence" {
  (time, celsius, expected) = each<(Duration, Celsius?, Bool)>(
    (-6h, 9, true),
    (-6h + 1us, 9, false),
    (0s, 9, false),
    (0s, none, true),
    (1us, 9, true),
  )

  var state = State {}
  state.scans.insert(("ann", "north", 0, now + time), Scan { celsius: [celsius] })
  expect is_found_silent(buried_bin(6), state) == expected
}
