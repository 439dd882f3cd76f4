// Compares the alerts with a plain model, over seasons in which levels are recorded late. Time
// passes in ticks of six hours. That's too long a gap for a watched day, which checking.tests
// covers.
import server/saved_state { Tx }
import ./alert { Delivery }
import ./bin { Bin }
import ./checking
import ./correcting
import ./fills { Fill, History, Level }
import ./scans { Celsius, Scan }
import ./state { AlertKey, ScanKey, State }
import ./trend { Ends, Finding, Reading, Window }
import ./fixtures { crossed_cables, heights, north, places, state_with_bin }

const day = 4

fn time_of(tick: Int) -> Moment { Moment.from_seconds(1_800_000_000) + 6h * tick }

// How much a cable's temperature changes in a tick.
table Grain | hundredths: Int {
  warming   | 25
  steady    | 0
  jumping   | 300
  cooling   | -25
  unread    | 0
}

table Surface | level_cm: Level {
  empty       | 0
  half        | 100
  full        | 300
}

table Settings | window_days: Int | threshold: Int {
  usual        | 3                | 30
  longer       | 4                | 30
  higher       | 3                | 100
}

type Ticks = Int where 0 <= it <= 14
type Few = Int where 0 <= it <= 3

type Step =
  | run(Ticks, center: Grain, wall: Grain, email: Delivery)
  | run_unchecked(Ticks, center: Grain, wall: Grain)
  | record(ticks_ago: Ticks, surface: Surface)
  | record_spell(ticks_ago: Ticks, length: Few, surface: Surface)
  | adjust(Settings)
  | retry(alerts_ago: Few, email: Delivery)

type FewSteps = List<Step> where it.size <= 6

// An alert as it was last judged, when the farmer had recorded so many levels.
data Told {
  key: AlertKey,
  tick: Int,
  level_count: Int,
  settings: Settings,
  sensors: List<Int>,
  ends: List<Ends?>,  // for each of those sensors
  email: Delivery = :waiting,
}

data Season {
  state: State,
  tick: Int = 0,
  settings: Settings = :usual,
  levels: List<(Int, Level)> = [],  // by when they were recorded, each with its tick
  temperatures: [Int; 2] = [1_000, 1_000],
  readings: Map<(Int, Int), Int> = Map(),  // by cable and tick
  told: List<Told> = [],
}

// ## The model

// The position in `levels` of the one that's in effect.
fn Season.level_for(self, tick: Int) -> Int {
  var found = 0
  for i, (at, _) in @levels {
    if @levels[found].0 <= at <= tick { found = i }
  }

  found
}

fn Season.is_in_air(self, sensor: Int, tick: Int) -> Bool {
  heights[sensor] > @levels[@level_for(tick)].1
}

fn Season.ticks_read(self, sensor: Int, end: Int, settings: Settings) -> List<Int> {
  List
    .filled_by(day * settings.window_days, i => end - i)
    .filter(tick => @readings.has((places[sensor].0, tick)))
}

// Whether a full day in the air ended after the first tick, and by the last.
fn Season.has_day_in_air(self, sensor: Int, first: Int, last: Int) -> Bool {
  any end in first + 1..=last {
    every tick in end - day..end { @is_in_air(sensor, tick) }
  }
}

// Those that were read in the grain that the sensor is in at the end.
fn Season.ticks_counted(self, sensor: Int, end: Int, settings: Settings) -> List<Int> {
  in_grain = @ticks_read(sensor, end, settings).filter(tick => not @is_in_air(sensor, tick))
  var counted = List<Int>()
  for tick in in_grain {
    if @has_day_in_air(sensor, tick, counted.last() else end) { break }
    counted.push(tick)
  }

  counted
}

// This goes by the readings that count, even if the sensor is in the air at the end.
fn Season.finding(self, sensor: Int, end: Int, settings: Settings) -> Finding {
  readings = @ticks_counted(sensor, end, settings).map(tick => {
    Reading { at: time_of(tick), celsius: Celsius.units(@readings[(places[sensor].0, tick)]) }
  })

  var always_full = History()
  always_full.record(Fill { at: Moment.epoch(), level_cm: 1 })
  window = Window { end: time_of(end), days: settings.window_days }
  trend.assess(1, always_full, readings, window)
}

fn Season.was_warming(self, sensor: Int, end: Int, settings: Settings) -> Bool {
  @finding(sensor, end, settings).is_flagged(settings.threshold)
}

// Each sensor's earliest and latest readings of grain in the window.
fn Season.ends_of(self, sensors: [Int], end: Int, settings: Settings) -> List<Ends?> {
  sensors.map(sensor => {
    ticks = @ticks_counted(sensor, end, settings)
    first = Celsius.units(@readings[(places[sensor].0, try ticks.min())])
    last = Celsius.units(@readings[(places[sensor].0, try ticks.max())])
    some(Ends { first, last })
  })
}

fn Season.is_flagged(self, sensor: Int, tick: Int, settings: Settings) -> Bool {
  not @is_in_air(sensor, tick) and @was_warming(sensor, tick, settings)
}

fn Season.was_false_alarm(self, alert: Told, sensor: Int) -> Bool {
  not @was_warming(sensor, alert.tick, alert.settings)
    and @ticks_read(sensor, alert.tick, alert.settings).any(tick => {
      if @is_in_air(sensor, tick) { return @level_for(tick) >= alert.level_count }
      @has_day_in_air(sensor, tick, alert.tick)
    })
}

// Whether it had a trend under the threshold at each tick of a day, since the alert and in the last
// 14 days. Nothing changes between ticks.
fn Season.has_cooled(self, alert: Told, sensor: Int, now: Int, settings: Settings) -> Bool {
  threshold = min(settings.threshold, alert.settings.threshold)
  var start = max(alert.tick, now - 14 * day)
  while start + day <= now {
    last_unsettled = List.filled_by(day, i => start + i).last_where(tick => {
      @is_in_air(sensor, tick)
        or not (@finding(sensor, tick, settings) is :trend(fitted)
          and fitted.hundredths_per_day < threshold)
    }) else return true

    start = last_unsettled + 1
  }

  false
}

fn Season.is_over(self, alert: Told, sensor: Int, now: Int, settings: Settings) -> Bool {
  @has_day_in_air(sensor, alert.tick, now) or @has_cooled(alert, sensor, now, settings)
}

// A false alarm leaves it to the one before.
fn Season.leave_free(self, alerts: [Told], sensor: Int, now: Int, settings: Settings) -> Bool {
  latest = alerts.find_last_where(alert => alert.sensors.has(sensor)) else return true
  @is_over(alerts[latest], sensor, now, settings)
    or (@was_false_alarm(alerts[latest], sensor)
      and @leave_free(alerts[..latest], sensor, now, settings))
}

// An alert that's still waiting is left to be corrected.
fn Season.is_due(self, sensor: Int) -> Bool {
  if not @is_flagged(sensor, @tick, @settings) { return false }
  is_awaited = @told.last_where(alert => alert.sensors.has(sensor)) is some(latest)
    and latest.email is :waiting
    and not @is_over(latest, sensor, @tick, @settings)
  not is_awaited and @leave_free(@told, sensor, @tick, @settings)
}

// ## The steps, which change both the State and the model

// Makes a change, which the store's rules have to allow.
fn Season.change(edit self, make_edit: fn(edit State, edit Tx)) {
  before = copy @state
  var tx = saved_state.fake_tx("ann", time_of(@tick))
  make_edit(edit @state, edit tx)
  saved_state.run_rules(before, @state, edit tx)
  expect tx.broken_rule is none
}

fn Season.expect_same_alerts(self) {
  listed = @state.alerts.all().values().map(alert => {
    (alert.at, alert.spots.map(spot => (spot.cable, spot.sensor)), alert.email)
  })

  expect listed == @told.map(alert => {
    (time_of(alert.tick), alert.sensors.map(sensor => places[sensor]), alert.email)
  })

  expect @state.alerts.all().values().map(alert => alert.spots.map(spot => spot.ends))
    == @told.map(alert => alert.ends)
}

fn Season.record(edit self, tick: Int, level_cm: Level) {
  @levels.push((tick, level_cm))
  _ = @state.bins.update(north, bin => bin.history.record(Fill { at: time_of(tick), level_cm }))
}

fn Season.adjust(edit self, settings: Settings) {
  @settings = settings
  _ = @state.bins.update(north, bin => {
    bin = Bin { ..bin, window_days: settings.window_days, threshold: settings.threshold }
  })
}

fn Season.read(edit self, grains: [Grain]) {
  @tick += 1
  for cable, grain in grains {
    @temperatures[cable] = (@temperatures[cable] + grain.hundredths).clamp(-10_000, 30_000)
    var celsius: Celsius? = none
    if grain is not :unread {
      @readings[(cable, @tick)] = @temperatures[cable]
      celsius = Celsius.units(@temperatures[cable])
    }

    @state.scans.put(("ann", "north", cable, time_of(@tick)), Scan { celsius: [celsius, celsius] })
  }
}

fn Season.check(edit self, email: Delivery) {
  sensors = List.filled_by(places.size, sensor => sensor).filter(sensor => @is_due(sensor))
  findings = checking.examine(@state, north, time_of(@tick)) else panic("it's there")
  @change((state, tx) => checking.save(edit state, edit tx, north, findings))
  if not sensors.is_empty() {
    key = @state.alerts.all().keys().last() else panic("there should be an alert")
    ends = @ends_of(sensors, @tick, @settings)
    @told.push(Told {
      key,
      tick: @tick,
      level_count: @levels.size,
      settings: @settings,
      sensors,
      ends,
    })
  }

  @expect_same_alerts()
  if not sensors.is_empty() { @try_email(@told.size - 1, email) }
}

fn Season.try_email(edit self, position: Int, email: Delivery) {
  var alert = copy @told.get(position) else return
  if alert.email is not :waiting { return }
  if @levels[alert.level_count..].any(((tick, _)) => tick <= alert.tick) {
    sensors = alert.sensors.filter(sensor => {
      @is_flagged(sensor, alert.tick, alert.settings)
        and @leave_free(@told[..position], sensor, alert.tick, alert.settings)
    })

    ends = @ends_of(sensors, alert.tick, alert.settings)
    alert = Told { ..alert, level_count: @levels.size, sensors, ends }
  }

  if correcting.examine(@state, alert.key) is some(correction) {
    @change((state, _) => correcting.save(edit state, alert.key, correction))
  }

  @change((state, _) => {
    _ = state.alerts.update(alert.key, found => { found.email = email })
  })

  @told[position] = Told { ..alert, email }
  @told.retain(it => not it.sensors.is_empty())
  @expect_same_alerts()
}

// It begins with an alert for a jump on the center cable, and for steady warming on the wall.
fn Season.new(email: Delivery = :sent) -> Season {
  var season = Season { state: state_with_bin(crossed_cables) }
  season.record(-100, 300)
  for _ in 0..4 * day { season.read([:steady, :warming]) }
  season.read([:jumping, :warming])
  season.read([:jumping, :warming])
  season.check(email)
  season
}

fn Season.play(edit self, steps: [Step]) {
  for step in steps {
    match step {
      :run(ticks, center, wall, email) => for _ in 0..ticks {
        @read([center, wall])
        @check(email)
      }
      :run_unchecked(ticks, center, wall) => for _ in 0..ticks { @read([center, wall]) }
      :record(ticks_ago, surface) => @record(@tick - ticks_ago, surface.level_cm)
      :record_spell(ticks_ago, length, surface) => {
        @record(@tick - ticks_ago, surface.level_cm)
        @record(@tick - ticks_ago + length + 1, 300)
      }
      :adjust(settings) => @adjust(settings)
      :retry(alerts_ago, email) => @try_email(@told.size - 1 - alerts_ago, email)
    }
  }
}

test "warming is alerted exactly if each earlier email there is over, or was a false alarm" (
  steps: List<Step>,
) {
  set_time_limit(120s)
  var season = Season()
  season.play(steps + [Step.run(14, :warming, :warming, :sent)])
}

// The alert that follows an email about air waits, whatever else the season brings.
test "a waiting alert is corrected alike, whatever the bin's settings have become" (
  steps: List<Step>,
  is_first_old: Bool,
) {
  set_time_limit(120s)
  var season = Season()
  season.play([late_spell, jump(:waiting)] + steps)
  season.record(-100, 300)
  if is_first_old {
    _ = season.state.alerts.update(season.told[0].key, alert => { alert.criteria = none })
  }

  keys = season.told.map(alert => alert.key)
  expected = keys.map(key => correcting.examine(season.state, key))
  for settings in Settings.all {
    season.adjust(settings)
    expect keys.map(key => correcting.examine(season.state, key)) == expected
  }
}

// The levels are recorded `delay` ticks after the refill.
test "however the old grain and the new differ, the new grain's warming is emailed" (
  old_grain: Grain,
  air: Grain,
  extra_ticks: Few,
  delay: Few,
) {
  set_time_limit(120s)
  var season = Season()
  spell = day + extra_ticks
  season.play([:run(4, old_grain, :steady, :sent), :run(spell, air, :steady, :sent)])
  season.read([:jumping, :steady])
  season.play([
    :run(delay, :steady, :steady, :sent),
    :record(delay + spell, :empty),
    :record(delay, :full),
    :run(6 - delay, :steady, :steady, :sent),
  ])

  began = season.tick
  season.play([:run(14, :warming, :steady, :sent)])
  expect season.told.count(alert => alert.tick > began and alert.sensors.has(0)) == 1
}

test "after steady days that no check saw, warming gets one email, whatever came before" (
  steps: FewSteps,
) {
  set_time_limit(120s)
  var season = Season()
  season.play(steps + [:run_unchecked(day, :steady, :steady), :record(0, :full), :adjust(:usual)])
  season.play([:run_unchecked(14, :steady, :steady), :run_unchecked(day, :steady, :steady)])

  began = season.tick
  season.play([:run(14, :warming, :steady, :sent)])
  expect season.told.filter(alert => alert.tick > began).map(alert => alert.sensors) == [[0, 1]]
}

// ## Seasons that are seldom drawn

// The last two readings were of air, for the sensors at 3 m.
const late_spell = Step.record_spell(1, 1, :half)

fn jump(email: Delivery) -> Step { :run(1, :jumping, :warming, email) }

fn Season.alerted(self) -> List<List<Int>> { @told.map(alert => alert.sensors) }

test "an unconfirmed email about air holds nothing open, but a waiting one is left to be corrected" {
  email = each(Delivery.all)
  var season = Season(email)
  season.play([late_spell, jump(:sent)])
  expect season.told.size == if email is :waiting { 1 } else { 2 }

  // A correction takes out both upper sensors, since they were in the air at the alert's time.
  season.play([:retry(0, :sent), jump(:sent)])
  expect season.alerted() == if email is :waiting { [[0, 3], [1, 2]] } else { [[0, 1, 2, 3], [1]] }
}

test "a second email about air leaves an earlier hotspot open, if that turns out to be true" {
  var season = Season()
  season.play([late_spell, :adjust(:higher), jump(:sent), :record_spell(0, 0, :half)])
  is_first_true = each(false, true)
  if is_first_true { season.play([:record(2, :full), :record(1, :half)]) }
  expect season.told.map(alert => season.was_false_alarm(alert, 1)) == [not is_first_true, true]

  season.play([jump(:sent)])
  expect season.told.size == if is_first_true { 2 } else { 3 }
}

test "the alert that follows an email about air outlasts a late level, unless that email was true" {
  var season = Season()
  surface = each(Surface.half, Surface.full)
  season.play([late_spell, jump(:waiting), :record(2, surface), :retry(0, :sent)])
  expect season.told.size == if surface is :half { 2 } else { 1 }
}

test "an email isn't about air just because of a reading that came late" {
  var season = Season()
  key: ScanKey = ("ann", "north", 0, time_of(season.tick - 10))
  season.state.scans.put(key, Scan { celsius: [40, 40] })
  season.readings[(0, season.tick - 10)] = 4_000
  expect not season.was_warming(1, season.tick, :usual)

  // This spell in the air falls between two readings.
  for (level_cm, ago) in [(0, 2h), (300, 1h)] {
    fill = Fill { at: time_of(season.tick) - ago, level_cm }
    _ = season.state.bins.update(north, bin => bin.history.record(fill))
  }

  season.play([:run(14, :jumping, :warming, :sent)])
  expect season.told.size == 1
}

test "an alert that was saved without its criteria goes by the bin's present ones" {
  var season = Season()
  is_old = each(false, true)
  if is_old {
    _ = season.state.alerts.update(season.told[0].key, alert => { alert.criteria = none })
    season.told[0].settings = :higher
  }

  // Without its last reading, the center's trend is between the two thresholds.
  season.play([:adjust(:higher), :record_spell(0, 0, :half), jump(:sent)])
  expect season.told.size == if is_old { 2 } else { 1 }
}

// An older build could send one, though the levels were recorded on time.
test "an email that spanned a refill holds nothing open, even if no level has come since" {
  var season = Season()
  season.play([:record(9, :empty), :record(9 - day, :full)])
  _ = season.state.alerts.update(season.told[0].key, alert => { alert.fills_revision = 3 })
  season.told[0].level_count = 3
  season.play([:run(14, :warming, :warming, :sent)])
  expect season.alerted() == [[0, 1, 2, 3], [0, 1, 2, 3]]
}

// The center cable is calm for a day and a half, and then jumps, which raises an alert that waits.
fn cooled_and_heated() -> Season {
  var season = Season()
  season.play([
    :run_unchecked(14, :steady, :warming),
    :run_unchecked(2, :steady, :warming),
    jump(:waiting),
  ])
  expect season.alerted() == [[0, 1, 2, 3], [0, 1]]
  season
}

test "the alert that follows a calm day outlasts a late level, new settings and a long wait" {
  var season = cooled_and_heated()
  season.play(List.filled(each(0, 6), Step.run_unchecked(14, :warming, :warming)))
  season.adjust(each(Settings.all))
  season.record(-100, 300)
  season.play([:retry(0, :sent)])
  expect season.alerted() == [[0, 1, 2, 3], [0, 1]]
}

test "an alert is withdrawn from a sensor whose calm day turns out to have a spell in the air" {
  var season = cooled_and_heated()
  season.play([:record_spell(3, 0, :half), :retry(0, :sent)])
  expect season.alerted() == [[0, 1, 2, 3], [0]]
}

test "an email about air doesn't bring back a hotspot that had cooled before it" {
  var season = cooled_and_heated()
  season.play([:retry(0, :sent), :record_spell(0, 0, :half), jump(:sent)])
  expect season.alerted() == [[0, 1, 2, 3], [0, 1], [1]]
}

test "steady warming isn't a calm day just because the threshold was or is above it" {
  var season = Season()
  season.play([
    :adjust(:higher),
    :run_unchecked(14, :steady, :warming),
    :run_unchecked(day, :steady, :warming),
  ])
  (then, later) = each((Settings.usual, Settings.higher), (Settings.higher, Settings.usual))
  season.play([:adjust(then), jump(:sent), jump(:sent), jump(:sent)])

  // Half a degree a day is between the two thresholds.
  for _ in 0..10 {
    season.play([:run_unchecked(1, :warming, :warming), :run_unchecked(1, :steady, :warming)])
  }

  season.play([:adjust(later), jump(:sent), jump(:sent)])
  expect season.is_flagged(0, season.tick, later) and season.alerted() == [[0, 1, 2, 3], [0, 1]]
}
