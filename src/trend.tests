import ./fills { Fill, Level }

const now = Moment.from_seconds(1_800_000_000)
const window = Window { end: now, days: 3 }

// Each pair is how many hours ago, and the level from then on.
fn history_of(levels: [(Int, Level)]) -> History {
  var history = History()
  for (hours, level_cm) in levels { history.record(Fill { at: now - 1h * hours, level_cm }) }
  history
}

fn readings_of(taken: [(Int, Celsius)]) -> List<Reading> {
  taken.map(((hours, celsius)) => Reading { at: now - 1h * hours, celsius })
}

fn in_full_bin(readings: [Reading]) -> Finding {
  assess(100, history_of([(999, 800)]), readings, window)
}

fn trend_of(rate: Int, first: Celsius, last: Celsius) -> Finding {
  :trend(Trend { hundredths_per_day: rate, ends: Ends { first, last } })
}

expect in_full_bin(readings_of([(48, 10), (24, 10.5), (0, 11)])) == trend_of(50, 10, 11)
expect in_full_bin(readings_of([(48, 0), (24, -1), (0, -2)])) == trend_of(-100, 0, -2)
expect in_full_bin(readings_of([(48, 10), (24, 30), (0, 10)])) == trend_of(0, 10, 10)
expect in_full_bin([]) == :missing_days

test "many readings don't make up for a day without one" {
  expect in_full_bin(readings_of([(60, 1), (50, 2), (48, 3), (23, 4), (9, 5), (0, 6)]))
    == :missing_days
}

test "the window has its last moment, and not its first" {
  rising = readings_of([(48, 10), (24, 11), (0, 12)])
  outside = [Reading { at: now - 72h, celsius: 99 }, Reading { at: now + 1ms, celsius: 99 }]
  expect in_full_bin(rising + outside) == trend_of(100, 10, 12)
  expect in_full_bin(rising + [Reading { at: now - 72h + 1ms, celsius: 99 }]) is :trend(fitted)
    and fitted.hundredths_per_day != 100
    and fitted.ends.first == 99
}

test "a cold night in the air doesn't make level grain seem to warm" {
  readings = readings_of([(70, -20), (50, 10), (30, 10), (10, 10)])
  expect assess(100, history_of([(60, 800)]), readings, window) == trend_of(0, 10, 10)
  expect assess(100, history_of([(45, 800)]), readings, window) == :missing_days
  expect assess(100, history_of([(999, 800), (1, 99)]), readings, window) == :above_grain
}

test "a trend's ends are its earliest and latest readings, and not its coolest and warmest" {
  readings = readings_of([(24, 15), (0, 14), (60, 12), (48, 11)])
  expect in_full_bin(each(readings, readings.reversed())) == trend_of(122, 12, 14)
}

test "a trend's ends are told apart from readings in the same second" {
  close = [Reading { at: now - 48h + 1us, celsius: 9 }, Reading { at: now - 1us, celsius: 13 }]
  expect in_full_bin(close + readings_of([(48, 10), (24, 11), (0, 12)])) == trend_of(150, 10, 12)
}

test "the largest window of the most extreme readings doesn't overflow" {
  readings = List.filled_by(3_100, i => {
    Reading { at: now - 836s * i, celsius: if i < 1_550 { 300 } else { -100 } }
  })

  expect assess(100, history_of([(999, 800)]), readings, Window { end: now, days: 30 })
    == trend_of(2000, -100, 300)
}

type Hours = Int where -2 <= it <= 80

// The textbook's slope, in floating point. Each pair is hours ago and degrees.
fn plain_slope(points: [(Int, F64)]) -> F64 {
  var mean_day = 0.0, mean_degrees = 0.0, rise = 0.0, run = 0.0
  for (hours, degrees) in points {
    mean_day -= F64(hours) / 24.0 / F64(points.size)
    mean_degrees += degrees / F64(points.size)
  }

  for (hours, degrees) in points {
    from_mean = -F64(hours) / 24.0 - mean_day
    rise += from_mean * (degrees - mean_degrees)
    run += from_mean * from_mean
  }

  rise / run
}

test "a trend agrees with the textbook" (
  extra: List<(Hours, Celsius)>,
  daily: [Celsius; 3],
  emptied: Hours,
  refilled: Hours,
) {
  history = history_of([(999, 100), (emptied, 99), (refilled, 100)])
  var taken: List<(Int, Celsius)> = [(60, daily[0]), (36, daily[1]), (12, daily[2])]
  for (hours, celsius) in extra { taken.push((hours, celsius)) }

  is_new_grain = refilled >= 0 and emptied - refilled >= 24
  counted = taken
    .filter(((hours, _)) => 0 <= hours < 72 and not is_in_air(hours, emptied, refilled))
    .filter(((hours, _)) => not is_new_grain or hours <= refilled)
  points = counted.map(((hours, celsius)) => (hours, F64(celsius.units) / 100.0))

  finding = assess(100, history, readings_of(taken), window)
  if is_in_air(0, emptied, refilled) {
    expect finding == :above_grain
  } else if Set.of(points.map(((hours, _)) => hours / 24)).size < 3 {
    expect finding == :missing_days
  } else {
    :trend(fitted) = finding else panic("there should be a trend")
    expect (F64(fitted.hundredths_per_day) - 100.0 * plain_slope(points)).abs() < 0.500_001

    by_time = counted.sorted_by(((hours, celsius)) => (-hours, celsius)).map(((_, it)) => it)
    expect fitted.ends.first == by_time.first() and fitted.ends.last == by_time.last()
  }
}

fn is_in_air(hours: Int, emptied: Int, refilled: Int) -> Bool {
  hours <= emptied and not (hours <= refilled <= emptied)
}
