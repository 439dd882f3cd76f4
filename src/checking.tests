import ./bin { Bin, Cable, Height }
import ./fills { Fill, Level }
import ./scans { Celsius, Scan }
import ./trend { Finding }

const north: BinKey = ("ann", "north")
const now = Moment.from_seconds(1_800_000_000)

fn record_fill(edit state: State, level_cm: Level, at: Moment) {
  _ = state.bins.update(north, bin => bin.history.record(Fill { at, level_cm }))
}

// Its sensors are at 1, 2 and 3 m, and all but the middle one warm by a degree a day.
fn warming_bin() -> State {
  var state = State {}
  cable = Cable { name: "center", sensor_heights_cm: [100, 200, 300] }
  state.bins.insert(north, Bin { name: "North", cables: [cable], window_days: 3, threshold: 30 })
  record_fill(edit state, 400, now - 240h)
  for days in 0..3 {
    warming = Celsius.units(2_000 - 100 * days)
    state.scans.insert(("ann", "north", 0, now - 24h * days), Scan {
      celsius: [warming, 9, warming],
    })
  }

  state
}

fn findings_of(state: State) -> Findings { examine(state, north, now) else panic("it's there") }

test "hotspots that start together share an alert, and checking again adds none" {
  var state = warming_bin(), tx = saved_state.fake_tx("ann", now)
  findings = findings_of(state)
  for _ in 0..2 { save(edit state, edit tx, north, findings) }
  expect state.alerts.all().values().map(alert => alert.spots) == [
    [
      Spot { cable: 0, sensor: 0, depth_cm: 300, hundredths_per_day: 100 },
      Spot { cable: 0, sensor: 2, depth_cm: 100, hundredths_per_day: 100 },
    ],
  ]
}

test "findings are dropped if a fill level is recorded, or the bin deleted, before they're saved" {
  var state = warming_bin(), tx = saved_state.fake_tx("ann", now)
  findings = findings_of(state)
  if each(true, false) { record_fill(edit state, 0, now - 100h) } else { state.bins.remove(north) }
  save(edit state, edit tx, north, findings)
  expect state.alerts.size() == 0 and state.hotspots.size() == 0
}

// ## A season, drawn at random

// Time passes in ticks of three hours, and a check ends each tick that the server is up for.
const day = 8

type Ticks = Int where 0 <= it <= 12

table Grain | finding: Finding {
  warming   | :trend(100)
  steady    | :trend(0)
  unread    | :missing_days
}

table Surface | level_cm: Level {
  empty       | 0
  half        | 200
  full        | 400
}

type Step = run(Ticks, Grain) | stay_down(Ticks) | record(ticks_ago: Ticks, surface: Surface)

const heights: List<Height> = [100, 300]

// `levels` has the level that was last recorded for each tick.
data Season { state: State, tick: Int = 0, levels: Map<Int, Level> = Map() }

fn time_of(tick: Int) -> Moment { now + 3h * tick }

fn Season.new() -> Season {
  var season = Season { state: State {} }
  cable = Cable { name: "center", sensor_heights_cm: heights }
  bin = Bin { name: "North", cables: [cable], window_days: 3, threshold: 30 }
  season.state.bins.insert(north, bin)
  season.record(-day, 400)
  season.check(:warming)
  season
}

fn Season.record(edit self, tick: Int, level_cm: Level) {
  @levels[tick] = level_cm
  record_fill(edit @state, level_cm, time_of(tick))
}

fn Season.is_in_air(self, sensor: Int, tick: Int) -> Bool {
  latest = @levels.keys().filter(at => at <= tick).max() else return true
  heights[sensor] > @levels[latest]
}

// The tick of the latest alert that's listed for the sensor.
fn Season.last_alert(self, sensor: Int) -> Int? {
  alerts = @state.alerts.all().values()
  alerts
    .filter(alert => alert.spots.any(spot => spot.sensor == sensor))
    .map(alert => (alert.at - now).seconds() / 3h.seconds())
    .max()
}

fn Season.is_new_grain(self, sensor: Int) -> Bool {
  alerted = @last_alert(sensor) else return true
  any end in alerted + 1..=@tick {
    every tick in end - day..end { @is_in_air(sensor, tick) }
  }
}

fn Season.check(edit self, grain: Grain) {
  @tick += 1
  sensors = List.filled_by(heights.size, sensor => survey.Sensor {
    cable: 0,
    sensor,
    height_cm: heights[sensor],
    depth_cm: 0,
    finding: if @is_in_air(sensor, @tick) { :above_grain } else { grain.finding },
  })

  is_due = sensors.map(it => it.finding.is_flagged(30) and @is_new_grain(it.sensor))
  fills_revision = @state.bin(north).history.revision()
  before = copy @state
  var tx = saved_state.fake_tx("ann", time_of(@tick))
  save(edit @state, edit tx, north, Findings { at: time_of(@tick), fills_revision, sensors })
  saved_state.run_rules(before, @state, edit tx)
  expect tx.broken_rule is none
  for sensor in 0..heights.size {
    if is_due[sensor] { expect @last_alert(sensor) == @tick }
  }
}

fn play(steps: [Step]) {
  var season = Season()
  for step in steps {
    match step {
      :run(ticks, grain) => for _ in 0..ticks { season.check(grain) }
      :stay_down(ticks) => season.tick += ticks
      :record(ticks_ago, surface) => season.record(season.tick - ticks_ago, surface.level_cm)
    }
  }

  season.record(season.tick + 1, 400)
  season.check(:warming)
}

test "new grain gets an alert, however its levels are recorded" (steps: List<Step>) { play(steps) }
