// What the claims in cooling.stet mean, and the lemmas that they need.
part of cooling

pub spec fn is_calm_day(
  height: Height,
  history: History,
  readings: [Reading],
  criteria: Criteria,
  start: Moment,
) -> Bool {
  every time: Moment {
    if 0s <= time - start < 24h { is_calm(height, history, readings, criteria, time) }
  }
}

spec fn is_calm(
  height: Height,
  history: History,
  readings: [Reading],
  criteria: Criteria,
  time: Moment,
) -> Bool {
  opaque
  window = Window { end: time, days: criteria.window_days }
  counted = in_grain_and_window(height, history, readings, window)
  height <= history.level_at(time)
    and covers_every_day(counted, window)
    and least_squares(counted, time) < criteria.threshold
}

spec fn has_day(span: Span, start: Moment) -> Bool {
  span.from <= start and span.until - start >= 24h
}

spec fn are_spells(spans: [Span]) -> Bool {
  every span in spans { span.from < span.until }
}

spec fn covers(spells: [Span], time: Moment) -> Bool {
  any spell in spells { spell.from <= time < spell.until }
}

spec fn is_clear_day(spells: [Span], start: Moment) -> Bool {
  every time: Moment {
    if 0s <= time - start < 24h { not covers(spells, time) }
  }
}

spec fn is_buried_day(height: Height, history: History, start: Moment) -> Bool {
  every time: Moment {
    if 0s <= time - start < 24h { height <= history.level_at(time) }
  }
}

// They're right for all that's before `reached`, and no clear day is split between two of them.
spec fn are_gaps(found: [Span], spells: [Span], span: Span, reached: Moment) -> Bool {
  (every gap in found { span.from <= gap.from < gap.until <= span.until })
    and (every time: Moment {
      covers(found, time)
        == (span.from <= time < span.until and time < reached and not covers(spells, time))
    })
    and every start: Moment {
      if start < reached and has_day(span, start) and is_clear_day(spells, start) {
        any gap in found { has_day(gap, start) }
      }
    }
}

spec fn are_warm_spells(
  spells: [Span],
  grain: [Reading],
  criteria: Criteria,
  span: Span,
  reached: Moment,
) -> Bool {
  are_spells(spells) and every time: Moment {
    if span.from <= time < reached {
      covers(spells, time)
        == (least_squares(in_window(grain, criteria.window_days, time), span.until)
          >= criteria.threshold)
    }
  }
}

spec fn is_in_order(readings: [Reading]) -> Bool {
  every j in 0..readings.size {
    every i in 0..j { readings[i].at < readings[j].at }
  }
}

spec fn grain_near(
  height: Height,
  history: History,
  readings: [Reading],
  days: WindowDays,
  span: Span,
) -> [Reading] {
  readings.filter(reading => {
    span.from - 24h * days < reading.at < span.until and height <= history.level_at(reading.at)
  })
}

spec fn is_near(grain: [Reading], days: WindowDays, span: Span) -> Bool {
  is_on_calendar(span)
    and every reading in grain { span.from - 24h * days < reading.at < span.until }
}

spec fn in_window(grain: [Reading], days: WindowDays, end: Moment) -> [Reading] {
  grain.filter(reading => 0s <= end - reading.at < 24h * days)
}

spec fn Fit.is_of(self, readings: [Reading], origin: Moment) -> Bool {
  @origin == origin
    and @count == readings.size
    and @x == readings.sum(reading => trend.x(reading, origin))
    and @y == readings.sum(reading => reading.celsius.units)
    and @xx == readings.sum(reading => trend.x(reading, origin) * trend.x(reading, origin))
    and @xy == readings.sum(reading => trend.x(reading, origin) * reading.celsius.units)
}

spec fn Fit.rounded_slope(self) -> Int {
  (rise, run) = ((@count * @xy - @x * @y) * 86_400, @count * @xx - @x * @x)
  if run > 0 { (2 * rise + run).floor_div(2 * run) } else { 0 }
}

// Whether the wait for reading `i` leaves the sensor without a trend at this time.
spec fn is_spoiled(
  height: Height,
  history: History,
  grain: [Reading],
  days: WindowDays,
  span: Span,
  i: Int,
  time: Moment,
) -> Bool {
  before = grain.get(i - 1)?.at else (span.from - 24h * days)
  after = grain.get(i)?.at else span.until
  after - before > 24h and wait_spoils(height, history, days, before, after, time)
}

spec fn wait_spoils(
  height: Height,
  history: History,
  days: WindowDays,
  before: Moment,
  after: Moment,
  time: Moment,
) -> Bool {
  opaque
  if history.has_new_grain(height, before, after) {
    before + 24h <= time < after + 24h * (days - 1)
  } else {
    any day in 0..days { is_between(day, time, before, after) }
  }
}

// Whether this day of the window that ends at `time` falls between the two readings.
spec fn is_between(day: Int, time: Moment, before: Moment, after: Moment) -> Bool {
  before + 24h * (day + 1) <= time < after + 24h * day
}

proof fn window_is_slice(grain: [Reading], days: WindowDays, end: Moment, oldest: Int, next: Int) {
  require 0 <= oldest <= next <= grain.size
  require every i, reading in grain {
    (oldest <= i < next) == (0s <= end - reading.at < 24h * days)
  }

  claim identical(in_window(grain, days, end), grain[oldest..next])

  if not grain.is_empty() {
    size = grain.size - 1
    window_is_slice(grain[..size], days, end, min(oldest, size), min(next, size))
  }
}

proof fn gaps_decide(
  height: Height,
  history: History,
  readings: [Reading],
  grain: [Reading],
  days: WindowDays,
  span: Span,
  time: Moment,
) {
  require span.from <= time < span.until, is_in_order(grain), is_on_calendar(span)
  require identical(grain, grain_near(height, history, readings, days, span))

  spec window = Window { end: time, days }
  spec counted = in_grain_and_window(height, history, readings, window)
  claim if any i in 0..grain.size + 1 { is_spoiled(height, history, grain, days, span, i, time) } {
    not covers_every_day(counted, window)
  } else {
    covers_every_day(counted, window) and identical(counted, in_window(grain, days, time))
  }

  prove every reading in counted {
    grain.has(reading) and not history.has_new_grain(height, reading.at, time)
  }

  prove every i in 0..grain.size + 1 {
    if is_spoiled(height, history, grain, days, span, i, time) {
      not covers_every_day(counted, window)
    }
  } by {
    spoiling_empties_a_day(height, history, grain, days, span, i, time)
  }

  if not (any i in 0..grain.size + 1 { is_spoiled(height, history, grain, days, span, i, time) }) {
    prove every reading in grain {
      if 0s <= time - reading.at < 24h * days {
        not history.has_new_grain(height, reading.at, time)
      }
    } by {
      old_grain_spoils(height, history, grain, days, span, reading, time)
    }

    all_grain_counts(height, history, readings, days, span, time)
    prove every day in 0..days {
      any reading in counted { is_on_day(reading, day, time) }
    } by {
      empty_day_spoils(height, history, grain, days, span, day, time)
    }
  }
}

proof fn all_grain_counts(
  height: Height,
  history: History,
  readings: [Reading],
  days: WindowDays,
  span: Span,
  time: Moment,
) {
  require span.from <= time < span.until, is_on_calendar(span)
  require every reading in readings {
    if 0s <= time - reading.at < 24h * days and height <= history.level_at(reading.at) {
      not history.has_new_grain(height, reading.at, time)
    }
  }

  claim identical(
    in_grain_and_window(height, history, readings, Window { end: time, days }),
    in_window(grain_near(height, history, readings, days, span), days, time),
  )

  if not readings.is_empty() {
    all_grain_counts(height, history, readings[..readings.size - 1], days, span, time)
  }
}

spec fn is_on_day(reading: Reading, day: Int, end: Moment) -> Bool {
  day * 24h.micros() <= end.micros() - reading.at.micros() < (day + 1) * 24h.micros()
}

spec fn is_empty_day(
  height: Height,
  history: History,
  grain: [Reading],
  day: Int,
  time: Moment,
) -> Bool {
  every reading in grain {
    if is_on_day(reading, day, time) { history.has_new_grain(height, reading.at, time) }
  }
}

proof fn spoiling_empties_a_day(
  height: Height,
  history: History,
  grain: [Reading],
  days: WindowDays,
  span: Span,
  i: Int,
  time: Moment,
) {
  require span.from <= time < span.until, is_in_order(grain), is_near(grain, days, span)
  require 0 <= i <= grain.size, is_spoiled(height, history, grain, days, span, i, time)

  claim any day in 0..days { is_empty_day(height, history, grain, day, time) }

  before = grain.get(i - 1)?.at else (span.from - 24h * days)
  after = grain.get(i)?.at else span.until
  if history.has_new_grain(height, before, after) {
    prove is_empty_day(height, history, grain, if time < after { 0 } else { days - 1 }, time)
  }
}

proof fn empty_day_spoils(
  height: Height,
  history: History,
  grain: [Reading],
  days: WindowDays,
  span: Span,
  day: Int,
  time: Moment,
) {
  require span.from <= time < span.until, is_near(grain, days, span), 0 <= day < days

  spec i = grain.find_where(reading => reading.at > time - 24h * day) else grain.size
  claim (any reading in grain { is_on_day(reading, day, time) })
    or is_spoiled(height, history, grain, days, span, i, time)

  before = grain.get(i - 1)?.at else (span.from - 24h * days)
  after = grain.get(i)?.at else span.until
  unfold wait_spoils(height, history, days, before, after, time)
}

proof fn old_grain_spoils(
  height: Height,
  history: History,
  grain: [Reading],
  days: WindowDays,
  span: Span,
  reading: Reading,
  time: Moment,
) {
  require span.from <= time < span.until, is_in_order(grain), is_near(grain, days, span)
  require every other in grain { height <= history.level_at(other.at) }
  require grain.has(reading), time - reading.at < 24h * days

  claim if history.has_new_grain(height, reading.at, time) {
    any i in 0..grain.size + 1 { is_spoiled(height, history, grain, days, span, i, time) }
  }

  if history.latest_new_grain(height, reading.at, time) is some(refilled) {
    i = grain.find_where(other => other.at >= refilled) else grain.size
    prove i > 0
    (before, after) = (grain[i - 1].at, grain.get(i)?.at else span.until)
    prove refilled - before > 24h and reading.at <= before
    prove history.has_new_grain(height, before, after)
    unfold wait_spoils(height, history, days, before, after, time)
    prove is_spoiled(height, history, grain, days, span, i, time)
  }
}
