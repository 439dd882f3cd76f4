// These tests break each rule in `State.rules` on purpose. The routes never do, so nothing else
// would notice if a rule were weakened.
import ./alert { Delivery, Spot }
import ./bin { Cable }
import ./fills { Fill, Level, Span }
import ./hotspot { WatchedRun }
import ./notice { Notice }
import ./trend
import ./fixtures { bin_with, north, state_with_bin }

const one_sensor: List<Cable> = [Cable { name: "center", sensor_heights_cm: [100] }]
const criteria = Criteria { window_days: 3, threshold: 30 }

fn record_fill(edit state: State, level_cm: Level, time: Duration) {
  fill = Fill { at: Moment.epoch() + time, level_cm }
  _ = state.bins.update(north, bin => bin.history.record(fill))
}

// Returns whether the rules let `farm` make this edit.
fn is_allowed(before: State, farm: Str, make_edit: fn(edit State)) -> Bool {
  var after = copy before, tx = saved_state.fake_tx(farm, Moment.epoch())
  make_edit(edit after)
  saved_state.run_rules(before, after, edit tx)
  tx.broken_rule is none
}

test "a farm can change only its own rows" {
  before = state_with_bin(one_sensor)
  expect is_allowed(before, "ann", state => state.bins.remove(north))
  expect not is_allowed(before, each("bo", ""), state => state.bins.remove(north))
  expect not is_allowed(
    before,
    "bo",
    state => state.bins.insert(("ann", "south"), bin_with(one_sensor)),
  )

  scan = Scan { celsius: [10] }
  key: ScanKey = ("ann", "north", 0, Moment.epoch())
  expect is_allowed(before, "ann", state => state.scans.insert(key, scan))
  expect not is_allowed(before, "bo", state => state.scans.insert(key, scan))

  summary = Summary { times: [none], through: Moment.epoch() }
  for farm in ["ann", "bo"] {
    expect is_allowed(before, farm, state => state.last_reads.insert(("ann", "north", 0), summary))
      == (farm == "ann")
    expect is_allowed(before, farm, state => state.notices.insert(north, Notices {}))
      == (farm == "ann")
  }
}

const sensor: SensorKey = ("ann", "north", 0, 0)

fn add_alert(edit state: State, id: Str) {
  spot = Spot { cable: 0, sensor: 0, depth_cm: 100, hundredths_per_day: 50 }
  state.alerts.insert(("ann", "north", id), Alert {
    at: Moment.epoch(),
    fills_revision: 0,
    spots: [spot],
  })
}

fn start_hotspot(edit state: State, alert: Str) {
  add_alert(edit state, alert)
  state.hotspots.put(sensor, Hotspot { alert })
}

test "an alert is only for hotspots that start with it" {
  var before = state_with_bin(one_sensor)
  expect is_allowed(before, "ann", state => start_hotspot(edit state, "first"))
  expect not is_allowed(before, "bo", state => start_hotspot(edit state, "first"))
  expect not is_allowed(before, "ann", state => add_alert(edit state, "first"))

  start_hotspot(edit before, "first")
  expect not is_allowed(before, "ann", state => add_alert(edit state, "second"))
  expect not is_allowed(before, "ann", state => start_hotspot(edit state, "second"))
}

test "a hotspot stays open until it has been calm for a day" {
  var before = state_with_bin(one_sensor)
  start_hotspot(edit before, "first")
  expect not is_allowed(before, "ann", state => state.hotspots.remove(sensor))

  calm_for = each(24h - 1ms, 24h)
  watched_run = WatchedRun { since: Moment.epoch() - calm_for, last_checked: Moment.epoch() }
  before.hotspots.put(sensor, Hotspot { alert: "first", watched_run })
  expect is_allowed(before, "ann", state => state.hotspots.remove(sensor)) == (calm_for == 24h)
}

test "a day that rests on time in the air doesn't remove a hotspot" {
  var before = state_with_bin(one_sensor)
  start_hotspot(edit before, "first")
  spell = Span { from: Moment.epoch() - 30h, until: Moment.epoch() - 23h }
  watched_run = WatchedRun { since: spell.from, last_checked: Moment.epoch(), in_air: [spell] }
  before.hotspots.put(sensor, Hotspot { alert: "first", watched_run })
  expect not is_allowed(before, "ann", state => state.hotspots.remove(sensor))
}

// The first alert is from `ago`, and the bin has just been refilled after being empty for so long.
fn refilled_after(empty_for: Duration, ago: Duration = 48h) -> State {
  var state = state_with_bin(one_sensor)
  start_hotspot(edit state, "first")
  _ = state.alerts.update(("ann", "north", "first"), alert => { alert.at -= ago })
  for (level_cm, age) in [(350, 240h), (0, empty_for), (350, 0s)] {
    _ = state.bins.update(north, bin => bin.history.record(Fill {
      at: Moment.epoch() - age,
      level_cm,
    }))
  }

  state
}

fn replace_hotspot(edit state: State) {
  add_alert(edit state, "second")
  state.hotspots.put(sensor, Hotspot { alert: "first" }.replaced_by("second"))
}

test "a hotspot is replaced after a day in the air, which ended after its alert" {
  expect is_allowed(refilled_after(24h, ago: 1ms), "ann", replace_hotspot)
  expect not is_allowed(refilled_after(24h, ago: 0s), "ann", replace_hotspot)
  expect not is_allowed(refilled_after(24h - 1ms), "ann", replace_hotspot)
}

test "a hotspot is replaced after a late level puts its sensor in the air in its sent alert's window" {
  var before = state_with_bin(one_sensor)
  record_fill(edit before, 350, -240h)
  start_hotspot(edit before, "first")
  email = each(Delivery.all)
  revision = each(1, 3)
  _ = before.alerts.update(("ann", "north", "first"), alert => {
    alert = Alert { ..alert, email, fills_revision: revision }
  })

  (level_cm, refilled) = each((99, -71h), (100, -71h), (99, -73h))
  record_fill(edit before, level_cm, refilled - 1h)
  record_fill(edit before, 350, refilled)
  expect is_allowed(before, "ann", replace_hotspot)
    == (email != :waiting and revision == 1 and level_cm == 99 and refilled == -71h)
}

test "a hotspot is replaced after a calm day in the readings, if that's between its alert and now" {
  start = each(-48h - 1ms, -48h, -24h, -24h + 1ms)
  is_replaced = is_allowed(refilled_after(1h), "ann", state => {
    add_alert(edit state, "second")
    state.hotspots.put(
      sensor,
      Hotspot { alert: "first" }.replaced_by("second", Moment.epoch() + start),
    )
  })

  expect is_replaced == (start == -48h or start == -24h)
}

// It changes nothing, but the rules take any alert since then to need judging again.
fn record_late_level(edit state: State) { record_fill(edit state, 350, -240h) }

fn withdraw(edit state: State, id: Str) {
  state.correct_alert(("ann", "north", id), Correction { fills_revision: 0, criteria, spots: [] })
}

test "withdrawing an alert has to reopen the hotspot that it replaced" {
  var before = refilled_after(24h)
  replace_hotspot(edit before)
  record_late_level(edit before)
  expect is_allowed(before, "ann", state => withdraw(edit state, "second"))
  expect not is_allowed(before, "ann", state => {
    state.alerts.remove(("ann", "north", "second"))
    state.hotspots.remove(sensor)
  })
}

// ## On a second cable

const wall: SensorKey = ("ann", "north", 1, 0)

fn add_wall_alert(edit state: State, id: Str, at: Moment) {
  spot = Spot { cable: 1, sensor: 0, depth_cm: 50, hundredths_per_day: 50 }
  state.alerts.insert(("ann", "north", id), Alert { at, fills_revision: 0, spots: [spot] })
}

// The center's sensor is at 1 m, and the wall's at 3 m. For the last day the grain was at 2 m.
fn half_emptied() -> State {
  var bin = bin_with(one_sensor), state = State {}
  bin.cables = bin.cables + [Cable { name: "wall", sensor_heights_cm: [300] }]
  for (level_cm, age) in [(350, 240h), (200, 24h), (350, 0s)] {
    bin.history.record(Fill { at: Moment.epoch() - age, level_cm })
  }

  state.bins.insert(north, bin)
  start_hotspot(edit state, "first")
  _ = state.alerts.update(("ann", "north", "first"), alert => { alert.at -= 48h })
  state
}

fn start_on_wall(edit state: State, id: Str, at: Moment = Moment.epoch()) {
  add_wall_alert(edit state, id, at)
  state.hotspots.put(wall, state.hotspots.get(wall)?.replaced_by(id) else Hotspot { alert: id })
}

test "a hotspot starts only with a new alert that names its own cable" {
  before = half_emptied()
  expect is_allowed(before, "ann", state => start_on_wall(edit state, "wall"))
  alert = each("first", "none")
  expect not is_allowed(before, "ann", state => state.hotspots.put(wall, Hotspot { alert }))
  expect not is_allowed(before, "ann", state => {
    state.alerts.insert(("ann", "north", "empty"), Alert {
      at: Moment.epoch(),
      fills_revision: 0,
      spots: [],
    })

    state.hotspots.put(wall, Hotspot { alert: "empty" })
  })

  var ended = copy before
  add_wall_alert(edit ended, "wall", Moment.epoch())
  expect not is_allowed(ended, "ann", state => state.hotspots.put(wall, Hotspot { alert: "wall" }))
}

test "a hotspot is replaced by the height of its own sensor" {
  var before = half_emptied()
  start_on_wall(edit before, "wall", Moment.epoch() - 48h)
  expect is_allowed(before, "ann", state => start_on_wall(edit state, "second"))
  expect not is_allowed(before, "ann", replace_hotspot)
}

test "a withdrawn alert leaves none of its hotspots open" {
  var before = half_emptied()
  start_on_wall(edit before, "wall", Moment.epoch() - 48h)
  if each(false, true) { start_on_wall(edit before, "second") }
  record_late_level(edit before)
  expect is_allowed(before, "ann", state => withdraw(edit state, "wall"))
  expect not is_allowed(before, "ann", state => state.alerts.remove(("ann", "north", "wall")))
}

const both: AlertKey = ("ann", "north", "both")

fn spots_on(cables: [Int]) -> List<Spot> {
  cables.map(cable => Spot { cable, sensor: 0, depth_cm: 50, hundredths_per_day: 50 })
}

// Its one alert has an open hotspot on each of these cables.
fn alerted_on(cables: [Int], email: Delivery = :waiting) -> State {
  var state = State { bins: half_emptied().bins }
  alert = Alert { at: Moment.epoch(), fills_revision: 3, spots: spots_on(cables), email }
  state.alerts.insert(both, alert)
  for cable in cables {
    state.hotspots.put(("ann", "north", cable, 0), Hotspot { alert: "both" })
  }

  state
}

// Judges it again, by a level that comes late.
fn set_spots(edit state: State, cables: [Int]) {
  record_late_level(edit state)
  _ = state.alerts.update(both, alert => {
    alert = Alert { ..alert, fills_revision: 4, spots: spots_on(cables) }
  })
}

test "an alert is corrected only while it waits, and never gains a sensor" {
  email = each(Delivery.all)
  correction = Correction { fills_revision: 4, criteria, spots: spots_on([0]) }
  var before = alerted_on([0, 1], email)
  record_late_level(edit before)
  expect is_allowed(before, "ann", state => state.correct_alert(both, correction))
    == (email == :waiting)
  expect not is_allowed(alerted_on([0]), "ann", state => set_spots(edit state, [0, 1]))
}

test "a waiting alert isn't dropped when no level has been recorded" {
  before = alerted_on([0])
  correction = Correction { fills_revision: 3, criteria, spots: [] }
  expect not is_allowed(before, "ann", state => state.correct_alert(both, correction))
}

test "an alert changes only after a level for a time up to its own, unless its bin is deleted" {
  var before = alerted_on([0, 1])
  lead = each(-1ms, 0s, 1ms)
  record_fill(edit before, 350, lead)
  slower = spots_on([0, 1]).map(spot => Spot { ..spot, hundredths_per_day: 49 })
  warmer = spots_on([0, 1]).map(spot => Spot { ..spot, ends: trend.Ends { first: 34, last: 35 } })
  spots = each([], spots_on([0]), slower, warmer)
  correction = Correction { fills_revision: 4, criteria, spots }
  expect is_allowed(before, "ann", state => state.correct_alert(both, correction)) == (lead <= 0s)

  before.delete_bin(north, Moment.epoch())
  expect is_allowed(before, "ann", state => state.alerts.remove(both))
}

test "an alert can't be made to look as if a level were late" {
  var before = alerted_on([0], each(Delivery.all))
  if each(false, true) { record_late_level(edit before) }
  (fills_revision, time) = each((2, 0s), (3, 1h), (4, 1h))
  expect not is_allowed(before, "ann", state => {
    _ = state.alerts.update(both, alert => {
      alert = Alert { ..alert, fills_revision, at: alert.at + time }
    })
  })
}

test "a corrected alert gives up the hotspots that it leaves out, and no others" {
  closed: List<SensorKey> = each([], [sensor], [wall], [sensor, wall])
  is_kept = is_allowed(alerted_on([0, 1]), "ann", state => {
    set_spots(edit state, [0])
    for place in closed { state.hotspots.remove(place) }
  })

  expect is_kept == (closed == [wall])
}

// ## Emails and limits

fn set_email(edit state: State, email: Delivery) {
  _ = state.alerts.update(("ann", "north", "first"), alert => { alert.email = email })
}

test "an alert that was sent isn't withdrawn or sent again" {
  var before = state_with_bin(one_sensor)
  start_hotspot(edit before, "first")
  email = each(Delivery.all)
  set_email(edit before, email)
  expect is_allowed(before, "ann", state => set_email(edit state, :waiting)) == (email != :sent)

  record_late_level(edit before)
  may_withdraw = is_allowed(before, "ann", state => {
    state.alerts.remove(("ann", "north", "first"))
    state.hotspots.remove(sensor)
  })

  expect may_withdraw == (email == :waiting)
}

test "an alert isn't emailed once a level is recorded for a time up to its own" {
  var before = state_with_bin(one_sensor)
  start_hotspot(edit before, "first")
  lead = each(-1ms, 0s, 1ms)
  _ = before.bins.update(north, bin => bin.history.record(Fill {
    at: Moment.epoch() + lead,
    level_cm: 0,
  }))

  email = each(Delivery.unconfirmed, Delivery.sent)
  expect is_allowed(before, "ann", state => set_email(edit state, email)) == (lead > 0s)
}

fn set_notices(edit state: State, times: [Duration], is_waiting: Bool = true) {
  handed_over = times.map(time => Notice { at: Moment.epoch() + time, named: Map() })
  state.notices.put(north, Notices { handed_over, is_waiting })
}

test "a bin's notices are at least 24 hours apart" {
  var before = state_with_bin(one_sensor)
  last = each(-24h, -24h + 1ms, 1h)
  set_notices(edit before, [last])
  expect is_allowed(before, "ann", state => set_notices(edit state, [last, 0s])) == (last == -24h)
}

test "a notice can't be backdated or forgotten, to let the next one through" {
  var before = state_with_bin(one_sensor)
  is_waiting = each(false, true)
  set_notices(edit before, [-72h, -48h], is_waiting)
  expect is_allowed(before, "ann", state => set_notices(edit state, [-72h])) == is_waiting
  times: List<Duration> = each([], [0s], [-72h, -60h], [-72h, -48h, -24h])
  expect not is_allowed(before, "ann", state => set_notices(edit state, times))
  expect not is_allowed(before, "ann", state => state.notices.remove(north))

  before.delete_bin(north, Moment.epoch())
  expect is_allowed(before, "ann", state => state.notices.remove(north))
}

test "a notice that's dated in the future can be brought back to the present, and no further" {
  var before = state_with_bin(one_sensor)
  set_notices(edit before, [-48h, 100h], is_waiting: false)
  expect is_allowed(before, "ann", state => set_notices(edit state, [-48h, 0s]))
  times: List<Duration> = each([-48h], [-48h, -1ms], [-48h, 1ms], [0s, 0s])
  expect not is_allowed(before, "ann", state => set_notices(edit state, times))
}

test "a bin's cables can't be changed" {
  before = state_with_bin(one_sensor)
  expect is_allowed(before, "ann", state => state.bins.put(north, Bin {
    ..bin_with(one_sensor),
    name: "N",
  }))

  moved = Cable { name: "center", sensor_heights_cm: [200] }
  expect not is_allowed(before, "ann", state => state.bins.put(north, bin_with([moved])))
}

test "a reading only gives way to a warmer one, until its bin is deleted" {
  key: ScanKey = ("ann", "north", 0, Moment.epoch())
  var before = state_with_bin(one_sensor)
  before.scans.insert(key, Scan { celsius: [none, 10] })
  expect is_allowed(before, "ann", state => state.scans.put(key, Scan { celsius: [-5, 10.01] }))
  lost = each(Scan { celsius: [20, 9.99] }, Scan { celsius: [20, none] }, Scan { celsius: [20] })
  expect not is_allowed(before, "ann", state => state.scans.put(key, lost))
  expect not is_allowed(before, "ann", state => state.scans.remove(key))

  before.delete_bin(north, Moment.epoch())
  expect is_allowed(before, "ann", state => state.scans.remove(key))
}

fn add_bins(edit state: State, count: Int) {
  for i in 0..count { state.bins.insert(("ann", "{i}"), bin_with(one_sensor)) }
}

test "a farm has at most 200 bins" {
  expect is_allowed(State {}, "ann", state => add_bins(edit state, 200))
  expect not is_allowed(State {}, "ann", state => add_bins(edit state, 201))
}

// A claim on `rules` says that the limit is enforced, and slow/fullest_farm.py reaches it.
expect max_scans == 10_000_000

test "a closed account's bins are deleted, and nobody else's are" {
  var state = state_with_bin(one_sensor), tx = saved_state.fake_tx("ann", Moment.epoch())
  state.bins.insert(("bo", "north"), bin_with(one_sensor))
  state.remove_farm(edit tx, "ann")
  expect state.bins.all().keys() == [("bo", "north")]
}
