// Searches one sensor's readings for a calm day: an unbroken 24 hours in which it had a trend under
// the threshold at every moment. Fitting each moment's window afresh would take far too long, so
// this lists the spells in which it had no such trend, and looks between them.
import ./bin { Criteria, Height, Threshold, WindowDays }
import ./fills { History, Span }
import ./trend { Reading }

// Returns the start of the first calm day that lies within `span`.
pub fn find_calm_day(
  height: Height,
  history: History,
  readings: [Reading],
  criteria: Criteria,
  span: Span,
) -> Moment? {
  require every i in 1..readings.size { readings[i - 1].at < readings[i].at }

  claim if result is some(start) { span.from <= start and span.until - start >= 24h }

  earliest = span.from - 24h * criteria.window_days
  grain = readings.filter(reading => {
    earliest < reading.at < span.until and history.buries(height, reading.at)
  })

  breaks = warm_spells(grain, criteria, span)
    + spells_missing_days(height, history, grain, criteria.window_days, span)
  for stretch in gaps(breaks, span).filter(lasts_a_day) {
    in_air = gaps(history.burials(height, stretch), stretch)
    if gaps(in_air, stretch).first_where(lasts_a_day) is some(calm) { return calm.from }
  }

  none
}

fn lasts_a_day(span: Span) -> Bool { span.until - span.from >= 24h }

// The parts of `span` that none of the spells covers, in order.
fn gaps(spells: [Span], span: Span) -> List<Span> {
  claim every gap in result { span.from <= gap.from and gap.until <= span.until }

  var found = List<Span>(), from = span.from
  for spell in spells.sorted_by(spell => spell.from) {
    if spell.from >= span.until { break }
    if from < spell.from { found.push(Span { from, until: spell.from }) }
    from = max(from, spell.until)
  }

  if from < span.until { found.push(Span { from, until: span.until }) }
  found
}

// When the window's readings didn't have a slope under the threshold. That only changes as a
// reading enters or leaves the window.
fn warm_spells(grain: [Reading], criteria: Criteria, span: Span) -> List<Span> {
  length = 24h * criteria.window_days
  var spells = List<Span>(), fit = Fit { origin: span.until }, from = span.from
  var oldest = 0, next = 0  // The window has `grain[oldest..next]`.
  while from < span.until {
    while next < grain.size and grain[next].at <= from {
      fit.add(grain[next], 1)
      next += 1
    }

    while oldest < next and grain[oldest].at + length <= from {
      fit.add(grain[oldest], -1)
      oldest += 1
    }

    var until = span.until
    if next < grain.size { until = min(until, grain[next].at) }
    if oldest < next { until = min(until, grain[oldest].at + length) }
    if not fit.is_under(criteria.threshold) {
      if edit spells.last() is some(spell) and spell.until == from {
        spell.until = until
      } else {
        spells.push(Span { from, until })
      }
    }

    from = until
  }

  spells
}

// When a day of the window fell between two readings, or new grain didn't yet cover the window.
fn spells_missing_days(
  height: Height,
  history: History,
  grain: [Reading],
  days: WindowDays,
  span: Span,
) -> List<Span> {
  var spells = List<Span>()
  for i in 0..=grain.size {
    before = if i == 0 { span.from - 24h * days } else { grain[i - 1].at }
    after = if i == grain.size { span.until } else { grain[i].at }
    if after - before <= 24h { continue }
    if history.has_new_grain(height, before, after) {
      spells.push(Span { from: before + 24h, until: after + 24h * (days - 1) })
      continue
    }

    for day in 0..days {
      spells.push(Span { from: before + 24h * (day + 1), until: after + 24h * day })
    }
  }

  spells
}

// The sums for a least-squares slope, in seconds from `origin` and hundredths of a degree.
type Fit { origin: Moment, count: Int = 0, x: Int = 0, y: Int = 0, xx: Int = 0, xy: Int = 0 }

// A weight of -1 takes the reading out again.
fn Fit.add(edit self, reading: Reading, weight: Int) {
  (x, y) = (reading.at.seconds() - @origin.seconds(), reading.celsius.units)
  @count += weight
  @x += weight * x
  @y += weight * y
  @xx += weight * x * x
  @xy += weight * x * y
}

// Whether the slope per day, rounded as a trend's is, is under the threshold.
fn Fit.is_under(self, threshold: Threshold) -> Bool {
  rise = (i128(@count) * @xy - i128(@x) * @y) * 24h.seconds()
  run = i128(@count) * @xx - i128(@x) * @x
  2 * rise + run < 2 * run * threshold
}
