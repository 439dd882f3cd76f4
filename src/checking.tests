import ./bin { Bin, Cable }
import ./fills { Fill, Level }
import ./hotspot { WatchedRun, Hotspot }
import ./scans { Celsius, Scan }
import ./state { Correction }
import ./trend { Ends, Finding, Trend }
import ./correcting
import ./fixtures { crossed_cables, heights, north, places, state_with_bin }

const now = Moment.from_seconds(1_800_000_000)

fn record_fill(edit state: State, level_cm: Level, at: Moment) {
  _ = state.bins.update(north, bin => bin.history.record(Fill { at, level_cm }))
}

// Its sensors are at 1, 2 and 3 m, and all but the middle one warm by a degree a day.
fn warming_bin() -> State {
  var state = state_with_bin([Cable { name: "center", sensor_heights_cm: [100, 200, 300] }])
  record_fill(edit state, 400, now - 240h)
  for days in 0..3 {
    warming = Celsius.units(2_000 - 100 * days)
    state.scans.insert(("ann", "north", 0, now - 24h * days), Scan {
      celsius: [warming, 9, warming],
    })
  }

  state
}

fn findings_of(state: State, at: Moment = now) -> Findings {
  examine(state, north, at) else panic("it's there")
}

test "hotspots that start together share an alert, and checking again adds none" {
  var state = warming_bin(), tx = saved_state.fake_tx("ann", now)
  findings = findings_of(state)
  for _ in 0..2 { save(edit state, edit tx, north, findings) }
  ends = Ends { first: 18, last: 20 }
  expect state.alerts.all().values().map(alert => alert.spots) == [
    [
      Spot { cable: 0, sensor: 0, depth_cm: 300, hundredths_per_day: 100, ends },
      Spot { cable: 0, sensor: 2, depth_cm: 100, hundredths_per_day: 100, ends },
    ],
  ]
}

test "findings are dropped if a fill level is recorded, or the bin deleted, before they're saved" {
  var state = warming_bin(), tx = saved_state.fake_tx("ann", now)
  findings = findings_of(state)
  if each(true, false) { record_fill(edit state, 0, now - 100h) } else { state.bins.remove(north) }
  save(edit state, edit tx, north, findings)
  expect state.alerts.size() == 0 and state.hotspots.size() == 0
}

test "a check isn't judged by a threshold that came with a longer window" {
  var state = warming_bin(), tx = saved_state.fake_tx("ann", now)
  _ = state.bins.update(north, bin => { bin.threshold = 150 })
  findings = findings_of(state)

  // Before this the trend is below the threshold, and after it two days have no reading.
  _ = state.bins.update(north, bin => { bin = Bin { ..bin, window_days: 5, threshold: 50 } })
  save(edit state, edit tx, north, findings)
  expect state.alerts.size() == 0
}

test "an alert keeps its own criteria, and takes the bin's only if it was saved without any" {
  var state = warming_bin(), tx = saved_state.fake_tx("ann", now)
  save(edit state, edit tx, north, findings_of(state))
  [key] = state.alerts.all().keys() else panic("there should be one alert")
  _ = state.bins.update(north, bin => { bin.threshold = 50 })
  expect state.alerts.get(key)?.criteria == Criteria { window_days: 3, threshold: 30 }

  is_old = each(false, true)
  if is_old {
    _ = state.alerts.update(key, alert => { alert.criteria = none })
  }

  record_fill(edit state, 350, now - 100h)
  state.correct_alert(key, correcting.examine(state, key) else panic("the level is late"))
  expect state.alerts.get(key)?.criteria
    == Criteria { window_days: 3, threshold: if is_old { 50 } else { 30 } }
}

test "a late level takes air out of an alert's temperatures, and gives an older alert none" {
  var state = warming_bin(), tx = saved_state.fake_tx("ann", now)
  state.scans.insert(("ann", "north", 0, now - 60h), Scan { celsius: [-5, 9, -4] })
  save(edit state, edit tx, north, findings_of(state))
  [key] = state.alerts.all().keys() else panic("there should be one alert")
  expect first_temperatures(state) == [-5, -4]

  is_old = each(false, true)
  if is_old {
    _ = state.alerts.update(key, alert => {
      for edit spot in alert.spots { spot.ends = none }
    })
  }

  record_fill(edit state, 200, now - 70h)
  record_fill(edit state, 400, now - 50h)
  state.correct_alert(key, correcting.examine(state, key) else panic("the levels are late"))
  expect first_temperatures(state) == if is_old { [none, none] } else { [-5, 18] }
}

fn first_temperatures(state: State) -> List<Celsius?> {
  state.alerts.all().values().flat_map(alert => alert.spots.map(spot => spot.ends?.first))
}

type FewDays = Int where 3 <= it <= 5
type NearRate = Int where 98 <= it <= 102
type Settings { window_days: FewDays, threshold: NearRate }
type Interruption = adjust(Settings) | record(Ticks, Surface)

fn interrupt(edit state: State, interruption: Interruption) {
  match interruption {
    :adjust(Settings { window_days, threshold }) => {
      _ = state.bins.update(north, bin => { bin = Bin { ..bin, window_days, threshold } })
    }
    :record(ticks_ago, surface) => record_fill(edit state, surface.level_cm, now - 3h * ticks_ago)
  }
}

// Each sensor's alert, and how calm each open hotspot is, once these findings have been saved.
fn outcome(before: State, findings: Findings?) -> (List<List<Spot>>, List<WatchedRun?>) {
  var state = copy before, tx = saved_state.fake_tx("ann", now)
  if findings is some(found) { save(edit state, edit tx, north, found) }
  (
    state.alerts.all().values().map(alert => alert.spots),
    state.hotspots.all().values().map(open => open.watched_run),
  )
}

// Each of these changes asks for another check, so saving nothing loses nothing.
test "whatever the farmer changes during a check, it saves what a fresh one would, or nothing" (
  settings: Settings,
  interruptions: List<Interruption>,
) {
  var state = warming_bin()
  state.alerts.insert(("ann", "north", "old"), Alert { at: now - 9h, fills_revision: 1, spots: [] })
  state.hotspots.insert(("ann", "north", 0, 1), Hotspot { alert: "old" })
  interrupt(edit state, :adjust(settings))

  stale = findings_of(state)
  for interruption in interruptions {
    interrupt(edit state, interruption)
    expect [outcome(state, findings_of(state)), outcome(state, none)].has(outcome(state, stale))
  }
}

test "a hotspot is replaced only if it's still over when the check is saved" {
  var state = warming_bin(), tx = saved_state.fake_tx("ann", now)
  earlier = Alert { at: now - 200h, fills_revision: 1, spots: [] }
  state.alerts.insert(("ann", "north", "earlier"), earlier)
  state.hotspots.insert(("ann", "north", 0, 0), Hotspot { alert: "earlier" })
  record_fill(edit state, 0, now - 150h)
  record_fill(edit state, 400, now - 100h)

  findings = findings_of(state)
  for _ in 0..2 { save(edit state, edit tx, north, findings) }
  expect state.alerts.size() == 2
  expect state.hotspots.get(("ann", "north", 0, 0))?.replaced == ["earlier"]
}

test "a hotspot starts even if the clock is set back before its check is saved" {
  var state = warming_bin(), tx = saved_state.fake_tx("ann", now - 1h)
  save(edit state, edit tx, north, findings_of(state))
  expect state.alerts.size() == 1
}

// ## A season, drawn at random

// Time passes in ticks of three hours, and a check ends each tick that the server is up for.
const day = 8

type Ticks = Int where 0 <= it <= 12

table Grain | finding: Finding {
  warming   | :trend(Trend { hundredths_per_day: 100, ends: Ends { first: 18, last: 20 } })
  steady    | :trend(Trend { hundredths_per_day: 0, ends: Ends { first: 9, last: 9 } })
  unread    | :missing_days
}

table Surface | level_cm: Level {
  empty       | 0
  half        | 200
  full        | 400
}

type Step =
  | run(Ticks, Grain)
  | stay_down(Ticks)
  | record(ticks_ago: Ticks, surface: Surface)
  | withdraw(alerts_ago: Ticks)

const south: BinKey = ("ann", "south")

// It has a cable that the season's bin doesn't, and hotspots that nothing there may touch.
fn add_second_bin(edit state: State) {
  extra = Cable { name: "door", sensor_heights_cm: [50] }
  state.bins.insert(south, Bin {
    name: "South",
    cables: crossed_cables + [extra],
    window_days: 3,
    threshold: 30,
  })

  spots = (places + [(2, 0)]).map(((cable, sensor)) => {
    Spot { cable, sensor, depth_cm: 0, hundredths_per_day: 100 }
  })

  state.alerts.insert(("ann", "south", "first"), Alert { at: now - 240h, fills_revision: 0, spots })
  for spot in spots {
    state.hotspots.insert(("ann", "south", spot.cable, spot.sensor), Hotspot { alert: "first" })
  }
}

data Season {
  state: State,
  tick: Int = 0,
  levels: Map<Int, Level> = Map(),          // what was last recorded for each tick
  found: Map<(Int, Int), Finding> = Map(),  // by sensor and tick
}

fn time_of(tick: Int) -> Moment { now + 3h * tick }

fn Season.new() -> Season {
  var season = Season { state: state_with_bin(crossed_cables) }
  add_second_bin(edit season.state)
  season.record(-day, 400)
  season.check(:warming)
  season
}

fn Season.record(edit self, tick: Int, level_cm: Level) {
  @levels[tick] = level_cm
  record_fill(edit @state, level_cm, time_of(tick))
}

fn Season.is_in_air(self, sensor: Int, tick: Int) -> Bool {
  latest = @levels.keys().filter(at => at <= tick).max() else return true
  heights[sensor] > @levels[latest]
}

// The tick of the latest alert that's listed for the sensor.
fn Season.last_alert(self, sensor: Int) -> Int? {
  alerts = @state.alerts.all().under(north).values()
  alerts
    .filter(alert => alert.spots.any(spot => (spot.cable, spot.sensor) == places[sensor]))
    .map(alert => (alert.at - now).seconds() / 3h.seconds())
    .max()
}

fn Season.has_no_hotspot(self, sensor: Int) -> Bool {
  alerted = @last_alert(sensor) else return true
  any end in alerted + 1..=@tick { @is_day_in_air(sensor, end) or @is_watched_day(sensor, end) }
}

fn Season.is_day_in_air(self, sensor: Int, end: Int) -> Bool {
  every tick in end - day..end { @is_in_air(sensor, tick) }
}

// Each check found it steady or in the air, and the levels still agree about its time in the air.
fn Season.is_watched_day(self, sensor: Int, end: Int) -> Bool {
  every tick in end - day..end {
    match (@found.get((sensor, tick)), @found.get((sensor, tick + 1))) {
      (some(:above_grain), some(:above_grain)) => @is_in_air(sensor, tick)
      (
        some(:above_grain | :trend(Trend { hundredths_per_day: 0, .. })),
        some(:above_grain | :trend(Trend { hundredths_per_day: 0, .. })),
      ) => true
      _ => false
    }
  }
}

// Makes a change, which the store's rules have to allow.
fn Season.change(edit self, make_edit: fn(edit State, edit Tx)) {
  before = copy @state
  var tx = saved_state.fake_tx("ann", time_of(@tick))
  make_edit(edit @state, edit tx)
  saved_state.run_rules(before, @state, edit tx)
  expect tx.broken_rule is none
  expect @state.hotspots.all().under(south).to_list()
    == before.hotspots.all().under(south).to_list()
}

fn Season.withdraw(edit self, alerts_ago: Int) {
  key = @state.alerts.all().under(north).keys().reversed().get(alerts_ago) else return
  @record(-day, @levels[-day])  // The rules ask for a late level, and this one changes nothing.
  correction = Correction { fills_revision: 0, criteria: @state.bin(north).criteria(), spots: [] }
  @change((state, _) => state.correct_alert(key, correction))
}

fn Season.check(edit self, grain: Grain) {
  @tick += 1
  sensors = List.filled_by(heights.size, sensor => survey.Sensor {
    cable: places[sensor].0,
    sensor: places[sensor].1,
    height_cm: heights[sensor],
    depth_cm: 0,
    finding: if @is_in_air(sensor, @tick) { :above_grain } else { grain.finding },
  })

  for sensor, it in sensors { @found[(sensor, @tick)] = it.finding }
  is_due = List.filled_by(sensors.size, sensor => {
    sensors[sensor].finding.is_flagged(30) and @has_no_hotspot(sensor)
  })

  releases =
    earlier_alerts.releases_by_readings(@state, north, @state.bin(north), sensors, time_of(@tick))
  findings = Findings { ..findings_of(@state, time_of(@tick)), sensors, releases }
  @change((state, tx) => save(edit state, edit tx, north, findings))
  expect List.filled_by(sensors.size, sensor => @last_alert(sensor) == @tick) == is_due
}

fn play(steps: [Step]) {
  var season = Season()
  for step in steps {
    match step {
      :run(ticks, grain) => for _ in 0..ticks { season.check(grain) }
      :stay_down(ticks) => season.tick += ticks
      :record(ticks_ago, surface) => season.record(season.tick - ticks_ago, surface.level_cm)
      :withdraw(alerts_ago) => season.withdraw(alerts_ago)
    }
  }

  season.record(season.tick + 1, 400)
  season.check(:warming)
}

test "a second alert comes exactly after a day in the air or a watched day" (steps: List<Step>) {
  play(steps)
}

// Few drawn seasons are calm for long, so this tries each place for a late level in one that is.
test "a late level under a day of calm checks allows a second alert exactly when the model does" {
  set_time_limit(120s)
  var steps: List<Step> = [:run(each(0, 5), :steady)]
  spells: List<Ticks> = each([3, 4], [9])
  for ticks in spells {
    steps += [Step.record(0, :half), Step.run(ticks, :steady)]
    steps += [Step.record(0, :full), Step.run(2, :steady)]
  }

  steps.push(
    each(Step.run(0, :steady), Step.run(6, :steady), Step.run(1, :unread), Step.stay_down(1))
  )
  for ticks_ago in 0..=12 { play(steps + [Step.record(ticks_ago, :full)]) }
}
