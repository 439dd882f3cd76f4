import ./fills { Fill }
import ./scans { Celsius }
import ./trend { Window }

const usual = Criteria { window_days: 3, threshold: 30 }

fn hour(n: Int) -> Moment { Moment.from_seconds(1_800_000_000) + 1h * n }

fn full_bin() -> History {
  var history = History()
  history.record(Fill { at: hour(-9_999), level_cm: 100 })
  history
}

fn reading(at: Moment, hundredths: Int) -> Reading {
  Reading { at, celsius: Celsius.units(hundredths) }
}

fn calm_day(readings: [Reading], until: Moment, history: History = full_bin()) -> Moment? {
  find_calm_day(100, history, readings, usual, Span { from: hour(0), until })
}

fn steady(hours: [Int]) -> List<Reading> { hours.map(n => reading(hour(n), 900)) }

expect calm_day([], hour(336)) is none

test "a calm day takes a full 24 hours, without a moment in the air or short of a reading" {
  var readings = steady([-60, -36, -12, 12])
  expect calm_day(readings, hour(24)) == hour(0)
  expect calm_day(readings, hour(24) - 1us) is none

  var history = full_bin()
  history.record(Fill { at: hour(5), level_cm: 99 })
  history.record(Fill { at: hour(5) + 1us, level_cm: 100 })
  expect calm_day(readings, hour(36), history) == hour(5) + 1us

  readings[3].at += 1us
  expect calm_day(readings, hour(24)) is none
}

test "new grain isn't calm until it covers the window" {
  (emptied, expected) = each((hour(-25), hour(47)), (hour(-25) + 1us, hour(0)))
  var history = full_bin()
  history.record(Fill { at: emptied, level_cm: 0 })
  history.record(Fill { at: hour(-1), level_cm: 100 })
  readings = steady([-73, -49, -25, -1, 0, 23, 47, 71])
  expect calm_day(readings, hour(80), history) == expected
}

test "a slope that rounds up to the threshold isn't under it" {
  rise = each(58, 59)
  readings = [(-48, 0), (-24, 29), (0, rise)].map(((n, hundredths)) => reading(hour(n), hundredths))
  expect (calm_day(readings, hour(24)) is none) == (rise == 59)
}

test "the longest search of the most extreme readings doesn't overflow" {
  readings = List.filled_by(4_500, i => {
    reading(hour(-720) + 844s * (i + 1), if i < 2_250 { -10_000 } else { 30_000 })
  })

  threshold = each(1, 10_000)
  criteria = Criteria { window_days: 30, threshold }
  found =
    find_calm_day(100, full_bin(), readings, criteria, Span { from: hour(0), until: hour(336) })
  expect (found is none) == (threshold == 1)
}

// ## Against a fit of each hour's window

table Pause  | hours: Int {
  usual      | 6
  short      | 1
  uneven     | 11
  day        | 24
  over_a_day | 25
  long       | 40
}

type Change = Int where -20 <= it <= 40
type Hours = Int where 1 <= it <= 30
type FewDays = Int where 3 <= it <= 5
type LowThreshold = Int where 1 <= it <= 60

// In the air, nothing is read, or else something far too warm.
type Step = read(Pause, Change) | read_for_a_day(Change) | in_air(Hours, is_read: Bool)
type Steps = List<Step> where it.size <= 25

data Diary { history: History, readings: List<Reading> = [], now: Int = -96, hundredths: Int = 0 }

fn Diary.read(edit self, pause: Pause, change: Int) {
  @now += pause.hours
  @hundredths += change
  @readings.push(reading(hour(@now), @hundredths))
}

fn Diary.play(edit self, step: Step) {
  match step {
    :read(pause, change) => @read(pause, change)
    :read_for_a_day(change) => for _ in 0..4 { @read(:usual, change) }
    :in_air(hours, is_read) => {
      @history.record(Fill { at: hour(@now + 1), level_cm: 99 })
      if is_read { @readings.push(reading(hour(@now + 1), 30_000)) }
      @now += 1 + hours
      @history.record(Fill { at: hour(@now), level_cm: 100 })
    }
  }
}

// Nothing changes but on the hour.
fn Diary.plain_calm_day(self, criteria: Criteria, from: Int) -> Moment? {
  var since = from
  for n in from..@now {
    window = Window { end: hour(n), days: criteria.window_days }
    finding = trend.assess(100, @history, @readings, window)
    if not (finding is :trend(fitted) and fitted.hundredths_per_day < criteria.threshold) {
      since = n + 1
    }

    if n + 1 - since == 24 { return hour(since) }
  }

  none
}

test "the calm day is the first that the trends would have shown" (
  steps: Steps,
  window_days: FewDays,
  threshold: LowThreshold,
  from: Hours,
) {
  var diary = Diary { history: full_bin() }
  (warming, settling) = (Step.read_for_a_day(20), Step.read_for_a_day(0))
  for step in List.filled(4, warming) + steps + List.filled(5, settling) { diary.play(step) }

  criteria = Criteria { window_days, threshold }
  span = Span { from: hour(from), until: hour(diary.now) }
  expect find_calm_day(100, diary.history, diary.readings, criteria, span)
    == diary.plain_calm_day(criteria, from)
}
