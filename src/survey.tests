import ./bin { Bin, Cable, WindowDays }
import ./fills { Fill }
import ./scans { Celsius, Scan }
import ./trend { Ends, Trend }

const now = Moment.from_seconds(1_800_000_000)

// In key order, the bin that's surveyed has one of its own farm's on each side.
table Place | key: BinKey {
  earlier   | ("ann", "east")
  north     | ("ann", "north")
  later     | ("ann", "north2")
  elsewhere | ("bo", "north")
}

const cables: List<Cable> = [
  Cable { name: "center", sensor_heights_cm: [100, 200, 500] },
  Cable { name: "wall", sensor_heights_cm: [300, 450, 50] },
]

fn state_with_bins(window_days: WindowDays) -> State {
  var bin = Bin { name: "North", cables, window_days, threshold: 30 }, state = State {}
  bin.history.record(Fill { at: now - 1_000h, level_cm: 400 })
  for place in Place.all { state.bins.insert(place.key, bin) }
  state
}

fn put_scan(edit state: State, place: Place, cable: Int, at: Moment, celsius: List<Celsius?>) {
  (farm, id) = place.key
  state.scans.put((farm, id, cable, at), Scan { celsius })
}

fn findings(state: State) -> List<Finding> {
  of_bin(state, Place.north.key, now).map(sensor => sensor.finding)
}

test "every day of the bin's own window needs a reading" {
  days: WindowDays = each(3, 4, 5, 30)
  var state = state_with_bins(days)
  for day in 0..days {
    expect findings(state)[0] == :missing_days
    put_scan(edit state, :north, 0, now - 24h * day, [Celsius.units(-50 * day), 9, 9])
  }

  put_scan(edit state, :north, 0, now - 24h * days, [99, 9, 9])
  expect findings(state)[0] == :trend(Trend {
    hundredths_per_day: 50,
    ends: Ends { first: Celsius.units(-50 * (days - 1)), last: 0 },
  })
}

test "a null is no reading, and the sensors after it still count" {
  var state = state_with_bins(3)
  for day in 0..3 {
    warming = Celsius.units(2_000 - 100 * day)
    put_scan(edit state, :north, 0, now - 24h * day, [none, warming, none])
    put_scan(edit state, :north, 1, now - 24h * day, [9, none, warming])
    put_scan(edit state, :north, 1, now - 24h * day - 1h, [none, none, none])
  }

  rising = Finding.trend(Trend { hundredths_per_day: 100, ends: Ends { first: 18, last: 20 } })
  level = Finding.trend(Trend { hundredths_per_day: 0, ends: Ends { first: 9, last: 9 } })
  expect findings(state) == [:missing_days, rising, :above_grain, level, :above_grain, rising]
}

type Days = Int where 3 <= it <= 5
type DaysAgo = Int where 0 <= it <= 5
type Nudge = Int where -1 <= it <= 1

// Its time is within a microsecond of the edge of a day.
data Sent { place: Place, is_wall: Bool, days_ago: DaysAgo, nudge: Nudge, celsius: [Celsius?; 3] }

test "each sensor is judged by its own readings, and by all of them" (
  days: Days,
  sent: List<Sent>,
) {
  var state = state_with_bins(days), own = Map<(Int, Moment), List<Celsius?>>()
  daily = List.filled_by(10, i => Sent {
    place: :north,
    is_wall: i < 5,
    days_ago: i % 5,
    nudge: -1,
    celsius: [9, 9, 9],
  })

  for it in daily + sent {
    (cable, at) = (if it.is_wall { 1 } else { 0 }, now - 24h * it.days_ago + 1us * it.nudge)
    put_scan(edit state, it.place, cable, at, copy it.celsius[..])
    if it.place is :north { own[(cable, at)] = copy it.celsius[..] }
  }

  history = state.bin(Place.north.key).history
  var expected = List<Sensor>()
  for cable, layout in cables {
    for sensor, height_cm in layout.sensor_heights_cm {
      var readings = List<Reading>()
      for (on_cable, at), given in own {
        if on_cable == cable and given[sensor] is some(celsius) {
          readings.push(Reading { at, celsius })
        }
      }

      finding = trend.assess(height_cm, history, readings, Window { end: now, days })
      expected.push(Sensor { cable, sensor, height_cm, depth_cm: 400 - height_cm, finding })
    }
  }

  expect of_bin(state, Place.north.key, now) == expected
}
