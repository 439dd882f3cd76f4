// Finds the time of each sensor's latest reading.
import ./bin { Bin }
import ./scans { Scan }
import ./state { BinKey, CableKey, State }

// A time for each of a cable's sensors, or none for one that has no reading.
pub type Times = List<Moment?>

// Each sensor's latest reading up to `now`, in grain or air, by cable.
pub fn of_bin(state: State, key: BinKey, bin: Bin, now: Moment) -> List<Times> {
  var cables = List<Times>()
  for cable, layout in bin.cables {
    cables.push(of_cable(state, (key.0, key.1, cable), layout.sensor_heights_cm.size, now))
  }

  cables
}

fn of_cable(state: State, key: CableKey, sensor_count: Size, now: Moment) -> Times {
  (farm, bin, cable) = key
  var times: Times = List.filled(sensor_count, none)
  for row in state.scans.all().under(key).through((farm, bin, cable, now)).reversed() {
    note(edit times, row.key().3, row.value())
    if not times.has(none) { break }
  }

  times
}

fn note(edit times: Times, at: Moment, scan: Scan) {
  for sensor, celsius in scan.celsius {
    if celsius is not none { times[sensor] = later(times[sensor], at) }
  }
}

pub fn later(a: Moment?, b: Moment?) -> Moment? {
  first = a else return b
  second = b else return a
  max(first, second)
}
