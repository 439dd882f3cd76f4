// Fits a trend to one sensor's readings. It's all in whole numbers, so the order in which they're
// added up can't change the answer.
import ./bin { Height, Threshold, WindowDays }
import ./fills { History }
import ./scans { Celsius }

const seconds_per_day = 86_400

pub data Reading { at: Moment, celsius: Celsius }

// Periods of 24 hours, counted back from `end`. Each has its last moment, and not its first.
pub data Window { end: Moment, days: WindowDays }

pub fn Window.start(self) -> Moment { @end - 24h * @days }

// Which day of the window a time is in, where 0 is the latest.
fn Window.day_of(self, at: Moment) -> Int { (@end - at).micros().floor_div(24h.micros()) }

// The earliest and the latest of the readings that a trend was fitted to.
pub data Ends { first: Celsius, last: Celsius }

pub data Trend { hundredths_per_day: Int, ends: Ends }

pub type Finding = above_grain | missing_days | trend(Trend)

pub fn Finding.is_flagged(self, threshold: Threshold) -> Bool {
  self is :trend(fitted) and fitted.hundredths_per_day >= threshold
}

// What the readings say about the sensor at `height`, as of the window's end.
pub fn assess(height: Height, history: History, readings: [Reading], window: Window) -> Finding {
  spec counted = in_grain_and_window(height, history, readings, window)
  claim (result is :above_grain) == (height > history.level_at(window.end))
  claim if result is not :above_grain { (result is :trend(_)) == covers_every_day(counted, window) }

  claim if result is :trend(fitted) {
    fitted.hundredths_per_day == least_squares(counted, window.end)
  }

  claim if result is :trend(fitted) { are_ends(fitted.ends, counted) }
  claim is_finding(result, height, history, readings, window)

  if not history.buries(height, window.end) { return :above_grain }
  :trend(of_grain(height, history, readings, window) else return :missing_days)
}

// The trend of the window's readings of grain, even if the sensor is in the air now.
// It starts afresh with new grain. Returns none if a day has no such reading.
pub fn of_grain(height: Height, history: History, readings: [Reading], window: Window) -> Trend? {
  spec counted = in_grain_and_window(height, history, readings, window)
  claim (result is not none) == covers_every_day(counted, window)
  claim if result is some(fitted) {
    fitted.hundredths_per_day == least_squares(counted, window.end)
  }

  claim if result is some(fitted) { are_ends(fitted.ends, counted) }

  since = history.latest_new_grain(height, window.start(), window.end) else window.start()
  usable = readings.filter(reading => {
    0 <= window.day_of(reading.at) < window.days
      and reading.at >= since
      and history.buries(height, reading.at)
  })

  if not has_every_day(usable, window) { return none }
  Trend { hundredths_per_day: slope(usable, window.end), ends: ends_of(usable) }
}

// Readings at the same time go by their temperatures, so that their order can't matter.
fn ends_of(readings: [Reading]) -> Ends {
  claim are_ends(result, readings)

  var first = readings[0], last = readings[0]
  for done, reading in readings {
    invariant readings.has(first) and readings.has(last)
    invariant every seen in readings[..done] {
      are_in_order(first, seen) and are_in_order(seen, last)
    }

    if reading.precedes(first) { first = reading }
    if last.precedes(reading) { last = reading }
  }

  Ends { first: first.celsius, last: last.celsius }
}

fn Reading.precedes(self, other: Reading) -> Bool { (@at, @celsius) < (other.at, other.celsius) }

fn has_every_day(readings: [Reading], window: Window) -> Bool {
  claim result == covers_every_day(readings, window)

  var is_read = List.filled(window.days, false)
  for done, reading in readings {
    invariant every day in 0..window.days {
      is_read[day] == any seen in readings[..done] { window.day_of(seen.at) == day }
    }

    is_read[window.day_of(reading.at)] = true
  }

  not is_read.has(false)
}

// The least-squares slope, to the nearest hundredth of a degree per day.
fn slope(readings: [Reading], origin: Moment) -> Int {
  claim result == least_squares(readings, origin)

  count = i128(readings.size)
  sum_x = i128(readings.sum(reading => reading.seconds_from(origin)))
  sum_y = i128(readings.sum(reading => reading.celsius.units))
  sum_xx = readings.sum(reading => reading.seconds_from(origin) * reading.seconds_from(origin))
  sum_xy = readings.sum(reading => reading.seconds_from(origin) * reading.celsius.units)
  rise = (count * sum_xy - sum_x * sum_y) * seconds_per_day
  run = count * sum_xx - sum_x * sum_x
  if run <= 0 { panic("readings from three days differ in time") }
  Int((2 * rise + run).floor_div(2 * run))
}

fn Reading.seconds_from(self, origin: Moment) -> Int { @at.seconds() - origin.seconds() }

// ## What the claims mean

// All that `assess` claims of a finding, for its callers' claims to use.
pub spec fn is_finding(
  finding: Finding,
  height: Height,
  history: History,
  readings: [Reading],
  window: Window,
) -> Bool {
  opaque
  counted = in_grain_and_window(height, history, readings, window)
  is_buried = height <= history.level_at(window.end)
  match finding {
    :above_grain => not is_buried
    :missing_days => is_buried and not covers_every_day(counted, window)
    :trend(fitted) => {
      is_buried
        and covers_every_day(counted, window)
        and fitted.hundredths_per_day == least_squares(counted, window.end)
        and are_ends(fitted.ends, counted)
    }
  }
}

// Whether the readings of grain have every day of the window, and a trend that reaches the
// threshold.
pub spec fn is_warming(
  height: Height,
  history: History,
  readings: [Reading],
  window: Window,
  threshold: Int,
) -> Bool {
  counted = in_grain_and_window(height, history, readings, window)
  covers_every_day(counted, window) and least_squares(counted, window.end) >= threshold
}

pub spec fn in_grain_and_window(
  height: Height,
  history: History,
  readings: [Reading],
  window: Window,
) -> [Reading] {
  readings.filter(reading => {
    height <= history.level_at(reading.at)
      and 0 <= age(reading, window) < window.days * 24h.micros()
      and not history.has_new_grain(height, reading.at, window.end)
  })
}

spec fn age(reading: Reading, window: Window) -> Int { window.end.micros() - reading.at.micros() }

pub spec fn covers_every_day(readings: [Reading], window: Window) -> Bool {
  every day in 0..window.days {
    any reading in readings {
      day * 24h.micros() <= age(reading, window) < (day + 1) * 24h.micros()
    }
  }
}

spec fn are_ends(ends: Ends, readings: [Reading]) -> Bool {
  (any first in readings {
    first.celsius == ends.first and every other in readings { are_in_order(first, other) }
  })
    and any last in readings {
      last.celsius == ends.last and every other in readings { are_in_order(other, last) }
    }
}

spec fn are_in_order(a: Reading, b: Reading) -> Bool {
  a.at < b.at or (a.at == b.at and a.celsius <= b.celsius)
}

pub spec fn x(reading: Reading, origin: Moment) -> Int { reading.at.seconds() - origin.seconds() }

pub spec fn least_squares(readings: [Reading], origin: Moment) -> Int {
  sum_x = readings.sum(reading => x(reading, origin))
  sum_y = readings.sum(reading => reading.celsius.units)
  sum_xx = readings.sum(reading => x(reading, origin) * x(reading, origin))
  sum_xy = readings.sum(reading => x(reading, origin) * reading.celsius.units)
  rise = (readings.size * sum_xy - sum_x * sum_y) * 86_400
  run = readings.size * sum_xx - sum_x * sum_x
  if run > 0 { (2 * rise + run).floor_div(2 * run) } else { 0 }
}

// Each end is one of the readings, from under the grain and from no later than the window's end.
pub proof fn ends_are_of_grain(
  finding: Finding,
  height: Height,
  history: History,
  readings: [Reading],
  window: Window,
) {
  require is_finding(finding, height, history, readings, window)

  claim if finding is :trend(Trend { ends, .. }) {
    every celsius in [ends.first, ends.last] {
      any reading in readings {
        reading.celsius == celsius
          and reading.at <= window.end
          and height <= history.level_at(reading.at)
      }
    }
  }
}

// The readings allow just one finding.
pub proof fn finding_is_unique(
  a: Finding,
  b: Finding,
  height: Height,
  history: History,
  readings: [Reading],
  window: Window,
) {
  require is_finding(a, height, history, readings, window)
  require is_finding(b, height, history, readings, window)

  claim a == b
}

// Two sets of readings that differ only in what was read in the air give the same finding.
pub proof fn air_never_counts(
  height: Height,
  history: History,
  a: [Reading],
  b: [Reading],
  window: Window,
) {
  require a.filter(reading => height <= history.level_at(reading.at))
    == b.filter(reading => height <= history.level_at(reading.at))

  claim if assess(height, history, a, window) returns first {
    if assess(height, history, b, window) returns second { first == second }
  }

  // On each side, the readings that count come from those that were buried.
  air_is_left_out(height, history, a, window)
  air_is_left_out(height, history, b, window)
}

proof fn air_is_left_out(height: Height, history: History, readings: [Reading], window: Window) {
  claim in_grain_and_window(height, history, readings, window)
    == readings.filter(reading => height <= history.level_at(reading.at)).filter(reading => {
      0 <= age(reading, window) < window.days * 24h.micros()
        and not history.has_new_grain(height, reading.at, window.end)
    })
}

pub proof fn order_never_matters(
  height: Height,
  history: History,
  a: [Reading],
  b: [Reading],
  window: Window,
) {
  require is_permutation(a, b)

  claim if assess(height, history, a, window) returns first {
    if assess(height, history, b, window) returns second { first == second }
  }

  counted_a = in_grain_and_window(height, history, a, window)
  counted_b = in_grain_and_window(height, history, b, window)
  fit_ignores_order(counted_a, counted_b, window)
}

proof fn fit_ignores_order(a: [Reading], b: [Reading], window: Window) {
  require is_permutation(a, b)

  claim covers_every_day(a, window) == covers_every_day(b, window)
  claim least_squares(a, window.end) == least_squares(b, window.end)
  claim every from_a: Ends {
    every from_b: Ends {
      if are_ends(from_a, a) and are_ends(from_b, b) { from_a == from_b }
    }
  }
}

pub proof fn origin_never_matters(readings: [Reading], a: Moment, b: Moment) {
  claim least_squares(readings, a) == least_squares(readings, b)

  sums_shift(readings, a, b)
}

proof fn sums_shift(readings: [Reading], a: Moment, b: Moment) {
  spec shift = b.seconds() - a.seconds()
  spec sum_x = readings.sum(reading => x(reading, b))
  claim readings.sum(reading => x(reading, a)) == sum_x + readings.size * shift
  claim readings.sum(reading => x(reading, a) * x(reading, a))
    == readings.sum(reading => x(reading, b) * x(reading, b))
      + 2 * shift * sum_x
      + readings.size * shift * shift
  claim readings.sum(reading => x(reading, a) * reading.celsius.units)
    == readings.sum(reading => x(reading, b) * reading.celsius.units)
      + shift * readings.sum(reading => reading.celsius.units)

  if not readings.is_empty() { sums_shift(readings[..readings.size - 1], a, b) }
}
