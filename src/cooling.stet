// Searches one sensor's readings for a calm day: an unbroken 24 hours in which it had a trend under
// the threshold at every moment. Fitting each moment's window afresh would take far too long, so
// this lists the spells in which it had no such trend, and looks between them.
part cooling_proofs

import time as calendar
import ./bin { Criteria, Height, Threshold, WindowDays }
import ./fills { History, Span }
import ./trend { Reading, Window, covers_every_day, in_grain_and_window, least_squares }

// Returns the start of the first calm day that lies within `span`.
pub fn find_calm_day(
  height: Height,
  history: History,
  readings: [Reading],
  criteria: Criteria,
  span: Span,
) -> Moment? {
  require every i in 1..readings.size { readings[i - 1].at < readings[i].at }
  require is_on_calendar(span)

  claim if result is some(start) {
    has_day(span, start) and is_calm_day(height, history, readings, criteria, start)
  } else {
    every start: Moment {
      not (has_day(span, start) and is_calm_day(height, history, readings, criteria, start))
    }
  }

  earliest = span.from - 24h * criteria.window_days
  grain = readings.filter(reading => {
    earliest < reading.at < span.until and history.buries(height, reading.at)
  })

  breaks = warm_spells(grain, criteria, span)
    + spells_missing_days(height, history, grain, criteria.window_days, span)
  prove every time: Moment {
    if span.from <= time < span.until {
      is_calm(height, history, readings, criteria, time)
        == (height <= history.level_at(time) and not covers(breaks, time))
    }
  } by {
    gaps_decide(height, history, readings, grain, criteria.window_days, span, time)
    trend.origin_never_matters(in_window(grain, criteria.window_days, time), time, span.until)
  }

  first_day_buried(height, history, breaks, span)
}

// The first day under the grain that has none of the breaks.
fn first_day_buried(height: Height, history: History, breaks: [Span], span: Span) -> Moment? {
  proved require are_spells(breaks)

  claim if result is some(start) {
    has_day(span, start) and is_clear_day(breaks, start) and is_buried_day(height, history, start)
  } else {
    every start: Moment {
      not (has_day(span, start)
        and is_clear_day(breaks, start)
        and is_buried_day(height, history, start))
    }
  }

  stretches = gaps(breaks, span)
  for done, stretch in stretches {
    invariant every passed in stretches[..done] {
      every start: Moment {
        not (has_day(passed, start) and is_buried_day(height, history, start))
      }
    }

    if not lasts_a_day(stretch) { continue }
    in_air = gaps(history.burials(height, stretch), stretch)
    if gaps(in_air, stretch).first_where(lasts_a_day) is some(calm) { return calm.from }
  }

  none
}

// Times are clamped at the ends of their range, which is thousands of years further out.
fn is_on_calendar(span: Span) -> Bool {
  calendar.min_millis <= span.from.ms() <= span.until.ms() <= calendar.max_millis
}

fn lasts_a_day(span: Span) -> Bool { span.until - span.from >= 24h }

// The parts of `span` that none of the spells covers, in order.
fn gaps(spells: [Span], span: Span) -> List<Span> {
  proved require are_spells(spells)

  claim are_gaps(result, spells, span, span.until)

  var found = List<Span>(), from = span.from
  sorted = spells.sorted_by(spell => spell.from)
  for done, spell in sorted {
    invariant span.from <= from and every passed in sorted[..done] { passed.until <= from }
    invariant are_gaps(found, spells, span, from)

    if spell.from >= span.until { break }
    if from < spell.from { found.push(Span { from, until: spell.from }) }
    from = max(from, spell.until)
  }

  if from < span.until { found.push(Span { from, until: span.until }) }
  found
}

// When the window's readings didn't have a slope under the threshold. That only changes as a
// reading enters or leaves the window.
fn warm_spells(grain: [Reading], criteria: Criteria, span: Span) -> List<Span> {
  proved require is_in_order(grain), is_near(grain, criteria.window_days, span)

  claim are_warm_spells(result, grain, criteria, span, span.until)

  length = 24h * criteria.window_days
  var spells = List<Span>(), fit = Fit { origin: span.until }, from = span.from
  var oldest = 0, next = 0  // The window has `grain[oldest..next]`.
  while from < span.until {
    invariant span.from <= from and are_warm_spells(spells, grain, criteria, span, from)
    invariant every spell in spells { spell.until <= from }
    invariant 0 <= oldest <= next <= grain.size and fit.is_of(grain[oldest..next], span.until)
    invariant next == 0 or grain[next - 1].at <= from
    invariant oldest == 0 or grain[oldest - 1].at + length <= from

    while next < grain.size and grain[next].at <= from {
      invariant 0 <= oldest <= next <= grain.size and fit.is_of(grain[oldest..next], span.until)
      invariant next == 0 or grain[next - 1].at <= from

      fit.add(grain[next], 1)
      next += 1
    }

    while oldest < next and grain[oldest].at + length <= from {
      invariant 0 <= oldest <= next <= grain.size and fit.is_of(grain[oldest..next], span.until)
      invariant oldest == 0 or grain[oldest - 1].at + length <= from

      fit.add(grain[oldest], -1)
      oldest += 1
    }

    var until = span.until
    if next < grain.size { until = min(until, grain[next].at) }
    if oldest < next { until = min(until, grain[oldest].at + length) }
    prove every time: Moment {
      if from <= time < until {
        identical(in_window(grain, criteria.window_days, time), grain[oldest..next])
      }
    } by {
      window_is_slice(grain, criteria.window_days, time, oldest, next)
    }

    if not fit.is_under(criteria.threshold) {
      if edit spells.last() is some(spell) and spell.until == from {
        spell.until = until
      } else {
        spells.push(Span { from, until })
      }
    }

    from = until
  }

  spells
}

// When a day of the window fell between two readings, or new grain didn't yet cover the window.
fn spells_missing_days(
  height: Height,
  history: History,
  grain: [Reading],
  days: WindowDays,
  span: Span,
) -> List<Span> {
  proved require is_near(grain, days, span)

  claim are_spells(result)
  claim every time: Moment {
    covers(result, time)
      == any i in 0..grain.size + 1 { is_spoiled(height, history, grain, days, span, i, time) }
  }

  var spells = List<Span>()
  for i in 0..grain.size + 1 {
    invariant every time: Moment {
      covers(spells, time)
        == any j in 0..i { is_spoiled(height, history, grain, days, span, j, time) }
    }

    before = if i == 0 { span.from - 24h * days } else { grain[i - 1].at }
    after = if i == grain.size { span.until } else { grain[i].at }
    if after - before > 24h {
      spells += spells_of_wait(height, history, days, before, after)
    }
  }

  spells
}

// Those that come of one long wait for a reading.
fn spells_of_wait(
  height: Height,
  history: History,
  days: WindowDays,
  before: Moment,
  after: Moment,
) -> List<Span> {
  proved require after - before > 24h, after.ms() <= calendar.max_millis

  claim are_spells(result)
  claim every time: Moment {
    covers(result, time) == wait_spoils(height, history, days, before, after, time)
  }

  if history.has_new_grain(height, before, after) {
    return [Span { from: before + 24h, until: after + 24h * (days - 1) }]
  }

  var spells = List<Span>()
  for day in 0..days {
    spells.push(Span { from: before + 24h * (day + 1), until: after + 24h * day })
  }

  spells
}

// The sums for a least-squares slope, in seconds from `origin` and hundredths of a degree.
type Fit { origin: Moment, count: Int = 0, x: Int = 0, y: Int = 0, xx: Int = 0, xy: Int = 0 }

// A weight of -1 takes the reading out again.
fn Fit.add(edit self, reading: Reading, weight: Int) {
  (x, y) = (reading.at.seconds() - @origin.seconds(), reading.celsius.units)
  @count += weight
  @x += weight * x
  @y += weight * y
  @xx += weight * x * x
  @xy += weight * x * y
}

// Whether the slope per day, rounded as a trend's is, is under the threshold.
fn Fit.is_under(self, threshold: Threshold) -> Bool {
  claim result == (@rounded_slope() < threshold)

  rise = (i128(@count) * @xy - i128(@x) * @y) * 24h.seconds()
  run = i128(@count) * @xx - i128(@x) * @x
  run <= 0 or 2 * rise + run < 2 * run * threshold
}
