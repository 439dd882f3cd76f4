// Assesses every sensor of a bin from its saved readings. Trends aren't stored, so none can outlast
// the readings and fill levels that it came from.
import server/store
import ./alert { Spot }
import ./bin { Bin, Height }
import ./scans { Celsius, Scan, TimeRange }
import ./state { BinKey, ScanKey, State }
import ./trend { Finding, Reading, Window }

// `cable` and `sensor` are positions in the bin and on the cable. The depth is below the grain's
// surface, so it's negative in the air.
pub data Sensor { cable: Int, sensor: Int, height_cm: Height, depth_cm: Int, finding: Finding }

pub fn of_bin(state: State, key: BinKey, now: Moment) -> List<Sensor> {
  claim succeeds == (state.bins.row(key) is not none)
  claim if succeeds { is_survey(result, state, key, now) }

  judge(state, key, state.bin(key), now)
}

// This goes by the window of `bin`, which needn't be the one that's saved.
pub fn judge(state: State, key: BinKey, bin: Bin, now: Moment) -> List<Sensor> {
  claim is_survey_of(result, state, key, bin, now)

  window = Window { end: now, days: bin.window_days }
  range = TimeRange.days_up_to(now, bin.window_days)
  var sensors = List<Sensor>()
  for cable in 0..bin.cables.size {
    invariant every found in sensors {
      found.cable < cable and is_judged(found, state, key, bin, now)
    }

    judged = of_cable(bin, cable, scans_in(state, key, cable, range), window)

    // This spares the prover a long search.
    proof appending_keeps_cables(sensors, judged, bin, cable)
    sensors.append(judged)
  }

  sensors
}

pub fn scans_in(state: State, key: BinKey, cable: Int, range: TimeRange) -> List<(ScanKey, Scan)> {
  claim identical(result, saved_scans(state, key, cable, range))

  (farm, id) = key
  rows = state.scans.all()
    .under((farm, id, cable))
    .after((farm, id, cable, range.after))
    .through((farm, id, cable, range.through))
    .to_list()
  spec saved = saved_scans(state, key, cable, range)
  prove every row in rows { is_wanted(row.0, key, cable, range) }
  prove every row in rows { state.scans.entries().has(row) }
  prove every row in rows { saved.has(row) }
  prove every row in saved {
    is_wanted(row.0, key, cable, range) and state.scans.row(row.0) == row.1
  }

  prove every row in saved {
    any other in rows { other.0 == row.0 }
  }

  prove every row in saved { rows.has(row) }
  proof same_members_sorted(rows, saved, (a, b) => a.0 < b.0)
  rows
}

fn of_cable(bin: Bin, cable: Int, scans: [(ScanKey, Scan)], window: Window) -> List<Sensor> {
  require 0 <= cable < bin.cables.size

  claim result.size == bin.cables[cable].sensor_heights_cm.size
  claim every sensor, found in result {
    found.cable == cable and found.sensor == sensor and is_judged_by(found, bin, scans, window)
  }

  level = bin.history.level_at(window.end)
  var sensors = List<Sensor>()
  for sensor, height_cm in bin.cables[cable].sensor_heights_cm {
    finding = trend.assess(height_cm, bin.history, readings_of(scans, sensor), window)
    sensors.push(Sensor { cable, sensor, height_cm, depth_cm: level - height_cm, finding })
  }

  sensors
}

pub fn readings_of(scans: [(ScanKey, Scan)], sensor: Size) -> List<Reading> {
  claim result == given_by(scans, sensor)

  var readings = List<Reading>()
  for ((_, _, _, at), scan) in scans {
    if scan.celsius[sensor] is some(celsius) { readings.push(Reading { at, celsius }) }
  }

  readings
}

// ## What the claims mean

// Every sensor of the bin is listed once, with what its own saved readings say about it.
pub spec fn is_survey(sensors: [Sensor], state: State, key: BinKey, now: Moment) -> Bool {
  state.bins.row(key) is some(bin) and is_survey_of(sensors, state, key, bin, now)
}

pub spec fn is_survey_of(
  sensors: [Sensor],
  state: State,
  key: BinKey,
  bin: Bin,
  now: Moment,
) -> Bool {
  is_in_order(sensors)
    and (every found in sensors { is_judged(found, state, key, bin, now) })
    and every cable in 0..bin.cables.size { has_cable(sensors, bin, cable) }
}

pub spec fn Sensor.is_described_by(self, spot: Spot) -> Bool {
  spot.cable == @cable
    and spot.sensor == @sensor
    and spot.depth_cm == @depth_cm
    and @finding is :trend(fitted)
    and spot.hundredths_per_day == fitted.hundredths_per_day
    and spot.ends == fitted.ends
}

// By cable and then by sensor, so that none is listed twice.
pub spec fn is_in_order(sensors: [Sensor]) -> Bool {
  every j in 0..sensors.size {
    every i in 0..j {
      (sensors[i].cable, sensors[i].sensor) < (sensors[j].cable, sensors[j].sensor)
    }
  }
}

spec fn has_cable(sensors: [Sensor], bin: Bin, cable: Int) -> Bool {
  0 <= cable < bin.cables.size and every sensor in 0..bin.cables[cable].sensor_heights_cm.size {
    any found in sensors { found.cable == cable and found.sensor == sensor }
  }
}

proof fn appending_keeps_cables(earlier: [Sensor], judged: [Sensor], bin: Bin, cable: Int) {
  require 0 <= cable < bin.cables.size, judged.size == bin.cables[cable].sensor_heights_cm.size
  require every c in 0..cable { has_cable(earlier, bin, c) }
  require every sensor, found in judged { found.cable == cable and found.sensor == sensor }

  claim every c in 0..=cable { has_cable(earlier + judged, bin, c) }
}

spec fn is_judged(found: Sensor, state: State, key: BinKey, bin: Bin, now: Moment) -> Bool {
  scans = saved_scans(state, key, found.cable, TimeRange.days_up_to(now, bin.window_days))
  is_judged_by(found, bin, scans, Window { end: now, days: bin.window_days })
}

spec fn is_judged_by(found: Sensor, bin: Bin, scans: [(ScanKey, Scan)], window: Window) -> Bool {
  bin.cables.get(found.cable) is some(cable)
    and cable.sensor_heights_cm.get(found.sensor) == found.height_cm
    and found.depth_cm == bin.history.level_at(window.end) - found.height_cm
    and trend.is_finding(
      found.finding,
      found.height_cm,
      bin.history,
      given_by(scans, found.sensor),
      window,
    )
}

// A sensor that sent null has no reading in that scan.
pub spec fn given_by(scans: [(ScanKey, Scan)], sensor: Int) -> [Reading] {
  scans.filter_map(((key, scan)) => {
    if scan.celsius.get(sensor) is some(some(celsius)) {
      some(Reading { at: key.3, celsius })
    } else {
      none
    }
  })
}

pub spec fn saved_scans(
  state: State,
  key: BinKey,
  cable: Int,
  range: TimeRange,
) -> [(ScanKey, Scan)] {
  state.scans.entries().filter(row => is_wanted(row.0, key, cable, range))
}

spec fn is_wanted(found: ScanKey, key: BinKey, cable: Int, range: TimeRange) -> Bool {
  (found.0, found.1) == key
    and found.2 == cable
    and not is_through(found, (key.0, key.1, cable, range.after))
    and is_through(found, (key.0, key.1, cable, range.through))
}

// This is the store's own order of keys. A proof can't see that it goes by time, so that's tested.
pub spec fn is_through(key: ScanKey, last: store.Prefix<ScanKey>) -> Bool {
  last.follows(key) or last.covers(key)
}

// ## No temperature is made up, or is another sensor's, or is of air

pub proof fn gives_own_readings(
  sensors: [Sensor],
  state: State,
  key: BinKey,
  now: Moment,
  found: Sensor,
) {
  require is_survey(sensors, state, key, now), sensors.has(found)

  claim if found.finding is :trend(fitted) {
    was_read_in_grain(fitted.ends.first, found, state, key, now)
      and was_read_in_grain(fitted.ends.last, found, state, key, now)
  }

  if state.bins.row(key) is some(bin) {
    window = Window { end: now, days: bin.window_days }
    scans = saved_scans(state, key, found.cable, TimeRange.days_up_to(now, bin.window_days))
    readings = given_by(scans, found.sensor)
    trend.ends_are_of_grain(found.finding, found.height_cm, bin.history, readings, window)

    prove every reading in readings {
      if reading.at <= now and found.height_cm <= bin.history.level_at(reading.at) {
        was_read_in_grain(reading.celsius, found, state, key, now)
      }
    }
  }
}

spec fn was_read_in_grain(
  celsius: Celsius,
  found: Sensor,
  state: State,
  key: BinKey,
  now: Moment,
) -> Bool {
  bin = state.bins.row(key) else return false
  height_cm = bin.find_height(found.cable, found.sensor) else return false
  any row in state.scans.entries() {
    ((farm, id, cable, at), scan) = row
    (farm, id) == key
      and cable == found.cable
      and scan.celsius.get(found.sensor) == some(some(celsius))
      and at <= now
      and height_cm <= bin.history.level_at(at)
  }
}

// ## A survey is the same whatever other farms have saved

pub proof fn ignores_other_farms(
  a: State,
  b: State,
  key: BinKey,
  now: Moment,
  from_a: [Sensor],
  from_b: [Sensor],
) {
  require a.agrees_on(b, key.0)
  require is_survey(from_a, a, key, now), is_survey(from_b, b, key, now)

  claim identical(from_a, from_b)

  prove every found in from_a { from_b.has(found) } by { is_in_both(a, b, key, now, found, from_b) }
  prove every found in from_b { from_a.has(found) } by { is_in_both(b, a, key, now, found, from_a) }

  same_members_sorted(from_a, from_b, (x, y) => (x.cable, x.sensor) < (y.cable, y.sensor))
}

proof fn is_in_both(a: State, b: State, key: BinKey, now: Moment, found: Sensor, from_b: [Sensor]) {
  require a.agrees_on(b, key.0), is_survey(from_b, b, key, now)
  require a.bins.row(key) is some(bin) and is_judged(found, a, key, bin, now)

  claim from_b.has(found)

  if a.bins.row(key) is some(bin) {
    range = TimeRange.days_up_to(now, bin.window_days)
    same_scans(a, b, key, found.cable, range)
    prove any other in from_b { other.cable == found.cable and other.sensor == found.sensor }

    window = Window { end: now, days: bin.window_days }
    readings = given_by(saved_scans(a, key, found.cable, range), found.sensor)
    prove every other in from_b {
      if other.cable == found.cable and other.sensor == found.sensor {
        other.finding == found.finding
      }
    } by {
      trend.finding_is_unique(
        other.finding, found.finding, found.height_cm, bin.history, readings, window,
      )
    }
  }
}

proof fn same_scans(a: State, b: State, key: BinKey, cable: Int, range: TimeRange) {
  require a.agrees_on(b, key.0)

  claim identical(saved_scans(a, key, cable, range), saved_scans(b, key, cable, range))

  (in_a, in_b) = (saved_scans(a, key, cable, range), saved_scans(b, key, cable, range))
  prove every row in in_a {
    is_wanted(row.0, key, cable, range) and b.scans.row(row.0) == row.1
  }

  prove every row in in_a { b.scans.entries().has(row) }
  prove every row in in_a { in_b.has(row) }
  prove every row in in_b {
    is_wanted(row.0, key, cable, range) and a.scans.row(row.0) == row.1
  }

  prove every row in in_b { a.scans.entries().has(row) }
  prove every row in in_b { in_a.has(row) }
  same_members_sorted(in_a, in_b, (x, y) => x.0 < y.0)
}
