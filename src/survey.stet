// Assesses every sensor of a bin from its saved readings. Trends aren't stored, so none can outlast
// the readings and fill levels that it came from.
import ./bin { Height }
import ./state { BinKey, State }
import ./trend { Finding, Reading, Window }

// `cable` and `sensor` are positions in the bin and on the cable. The depth is below the grain's
// surface, so it's negative in the air.
pub data Sensor { cable: Int, sensor: Int, height_cm: Height, depth_cm: Int, finding: Finding }

pub fn of_bin(state: State, key: BinKey, now: Moment) -> List<Sensor> {
  bin = state.bin(key)
  window = Window { end: now, days: bin.window_days }
  level = bin.history.level_at(now)
  var sensors = List<Sensor>()
  for cable, layout in bin.cables {
    readings = readings_by_sensor(state, key, cable, layout.sensor_heights_cm.size, window)
    for sensor, height_cm in layout.sensor_heights_cm {
      finding = trend.assess(height_cm, bin.history, readings[sensor], window)
      sensors.push(Sensor { cable, sensor, height_cm, depth_cm: level - height_cm, finding })
    }
  }

  sensors
}

fn readings_by_sensor(
  state: State,
  key: BinKey,
  cable: Int,
  sensor_count: Size,
  window: Window,
) -> List<List<Reading>> {
  (farm, id) = key
  var readings = List.filled(sensor_count, List<Reading>())
  scans = state.scans.all()
    .after((farm, id, cable, window.start()))
    .through((farm, id, cable, window.end))
  for row in scans {
    at = row.key().3
    for sensor, given in row.value().celsius {
      if given is some(celsius) { readings[sensor].push(Reading { at, celsius }) }
    }
  }

  readings
}
