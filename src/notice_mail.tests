import tasks
import time
import server/scenarios { OutgoingCall, checkpoint, kill, move_clock, set_peer, start, wait }
import ./bin { Bin, Cable, Position, SilenceHours }
import ./fills { Fill }
import ./last_reads
import ./reading_routes { NewScan }
import ./scans { Celsius }
import ./scenes { Reading, ago, degrees, listed, mute, sign_up, upload, with_server }
import ./stories { Reader, Story, empty_north, never_reads }

with scenarios

const heights_cm: List<Int> = [100, 200, 300, 500]

fn begin(take reader: Reader) -> Story { stories.read_north(reader, heights_cm) }

fn Story.emails(self, subject: Str = "No readings from bin North") -> List<OutgoingCall> {
  @since.outgoing_calls("MAIL ann@example.com").filter(call => call.header("subject") == subject)
}

// A call's own time counts from the start of the scene.
fn time_of(email: OutgoingCall) -> Moment { ago(1ms * (checkpoint().since - email.at)) }

// Whether it was sent by the first check from `due` on.
fn came_at(email: OutgoingCall, due: Moment) -> Bool { due <= time_of(email) <= due + 1h + 1s }

fn Story.last_read(self, hour: Int) -> Text { "Last read: {time.format_http(@hour(hour))}" }

fn Story.line(self, depth: Str, height: Str, hour: Int) -> Text {
  "Cable center, {depth} m deep ({height} m above the floor). {@last_read(hour)}"
}

// The trends' value for each sensor.
fn Story.shown(self, field: Str) -> Text {
  trends = @trends()
  List.filled_by(4, i => trends.json_at("sensors.{i}.{field}")).join(" ")
}

fn Story.overview(self) -> Text {
  overview = @farmer.get("/overview")
  ["level_cm", "buried", "flagged", "missing_days", "silent", "muted"]
    .map(field => "{field} {overview.int_at("bins.0.{field}")}")
    .join(", ")
}

fn Story.last_notice_at(self) -> Moment? {
  json.decode<Moment?>(@farmer.get("/overview").json_at("bins.0.last_notice_at"))
}

fn steady(_hour: Int) -> List<Int?>? { [1_000, 1_000, 1_000, 1_000] }

fn stops(hour: Int) -> List<Int?>? {
  if hour <= 0 { steady(hour) } else { none }
}

test "a reader that stops leads to a notice after a day, and to another each week" {
  set_time_limit(120s)
  with_server(() => {
    north = begin(stops)
    north.follow_until(23)
    expect north.shown("silent") == "false false false false" and north.emails().is_empty()

    north.follow_until(30)
    expect north.shown("silent") == "true true true false"
    expect north.overview()
      == "level_cm 350, buried 3, flagged 0, missing_days 3, silent 3, muted 0"
    expect north.last_notice_at() is some(at) and at <= time_of(north.emails()[0]) < at + 1s

    north.follow_until(100)
    if each(false, true) {
      kill()
      start([])
    }

    north.follow_until(200)
    [first, second] = north.emails() else panic("there should be two")
    expect came_at(first, north.hour(24)) and came_at(second, time_of(first) + 168h)
    expect first.contains("Every buried sensor") and first.contains(north.last_read(0))
    expect listed(first) == "" and second.body == first.body
    expect north.count_alerts() == 0
  })
}

fn fails_from_the_top(hour: Int) -> List<Int?>? {
  if hour <= 0 { return steady(hour) }
  [1_000, if hour <= 6 { 1_000 } else { none }, none, none]
}

test "a sensor that falls silent just after a notice waits a day, and the next names both" {
  set_time_limit(120s)
  with_server(() => {
    north = begin(fails_from_the_top)
    north.follow_until(230)
    [first, second, third] = north.emails() else panic("there should be three")
    expect came_at(first, north.hour(24))
    expect came_at(second, time_of(first) + 24h) and came_at(third, time_of(second) + 168h)

    (upper, middle) = (north.line("0.50", "3.00", 0), north.line("1.50", "2.00", 6))
    expect listed(first) == upper
    expect listed(second) == "{middle}\n{upper}" and listed(third) == listed(second)
    expect north.shown("silent") == "false true true false"
    expect north.shown("last_read_at").ends_with(json.encode(north.hour(0)))
  })
}

test "one new reading starts a new silence, but a repeated upload doesn't" {
  set_time_limit(120s)
  with_server(() => {
    north = begin(steady)
    north.wait_until(30)
    hour = each(30, 0)
    north.upload(hour, hour)
    north.wait_until(200)
    [first, second] = north.emails() else panic("there should be two")
    expect came_at(second, if hour == 30 { north.hour(54) } else { time_of(first) + 168h })
    expect second.contains(north.last_read(hour))
  })
}

test "a notice that waits for the relay is dropped if the readings return" {
  set_time_limit(120s)
  with_server(() => {
    north = begin(steady)
    north.wait_until(20)
    set_peer("smtp", :down)
    north.wait_until(50)
    north.upload(6, 48)
    north.follow_until(60)
    set_peer("smtp", :ok)
    north.follow_until(240)
    expect north.emails().is_empty() and north.last_notice_at() is none
  })
}

test "a notice outlasts a relay that's down or refuses it, and its week counts from the handover" {
  set_time_limit(120s)
  with_server(() => {
    north = begin(stops)
    north.wait_until(20)
    set_peer("smtp", each(:down, :status(451), :status(550)))
    north.wait_until(40)
    kill()
    start([])
    north.wait_until(60)
    wait(1m)
    expect north.last_notice_at() is none

    set_peer("smtp", :ok)
    later = Story { ..north, since: checkpoint() }
    later.wait_until(240)
    [first, second] = later.emails() else panic("there should be two")
    expect time_of(first) <= north.hour(62) and came_at(second, time_of(first) + 168h)
  })
}

test "a bin that's never read has its first notice once it's old enough, if it has a level" {
  set_time_limit(120s)
  with_server(() => {
    (settings, hours) = each(("", 24), (`"silence_hours":6,`, 6))
    north = empty_north(never_reads, heights_cm, settings)
    north.record(350, -240)
    _ = scenes.add_bin(north.farmer)
    north.wait_until(60)
    [first] = north.emails() else panic("there should be one")
    expect came_at(first, north.hour(hours)) and first.contains("Last read: never")
  })
}

test "a silence counts from when the levels on record buried the sensors again" {
  set_time_limit(120s)
  with_server(() => {
    north = begin(stops)
    north.wait_until(10)
    north.record(0, 8)
    north.wait_until(40)
    north.record(350, 30)
    north.wait_until(60)
    [first] = north.emails() else panic("there should be one")
    expect came_at(first, north.hour(54))
  })
}

fn one_warms_and_one_fails(hour: Int) -> List<Int?>? {
  if hour <= 0 { steady(hour) } else { [1_000 + 25 * hour / 6, 1_000, none, 1_000] }
}

test "a muted sensor gets a hotspot email, but no notice until it's unmuted" {
  set_time_limit(120s)
  with_server(() => {
    north = begin(one_warms_and_one_fails)
    expect mute(north.farmer, north.bin, [("center", 100), ("center", 300)]).status() == 204
    north.follow_until(100)
    [hotspot] = north.emails("Hotspot in bin North") else panic("there should be one")
    expect came_at(hotspot, north.hour(24))
    expect listed(hotspot)
      == "Cable center, 2.50 m deep (1.00 m above the floor): +0.31 °C a day, from 10.00 to 11.00 °C"

    expect north.overview()
      == "level_cm 350, buried 3, flagged 1, missing_days 1, silent 1, muted 2"
    expect mute(north.farmer, north.bin, [("center", 250)]).status() == 400
    expect north.shown("muted") == "true false true false"
    expect north.shown("silent") == "false false true false"
    north.follow_until(200)
    expect north.emails().is_empty()

    expect mute(north.farmer, north.bin, []).status() == 204
    wait(5s)
    expect north.emails().map(listed) == [north.line("0.50", "3.00", 0)]
  })
}

fn warms_through_a_gap(hour: Int) -> List<Int?>? {
  if 0 < hour < 48 { none } else { [1_000 + 25 * hour / 6, 1_000, 1_000, 1_000] }
}

test "a gap in a hotspot's readings leads to a notice, and to no second hotspot email" {
  set_time_limit(120s)
  with_server(() => {
    north = begin(warms_through_a_gap)
    expect north.count_alerts() == 1
    north.follow_until(240)
    [only] = north.emails() else panic("there should be one")
    expect came_at(only, north.hour(24))
    expect north.emails("Hotspot in bin North").size == 1
  })
}

test "a notice can name all but one of the largest bin's sensors" {
  set_time_limit(120s)
  with_server(() => {
    ann = sign_up("ann")
    cables = List.filled_by(50, i => Cable {
      name: "{i}".pad_end(80, 'x'),
      sensor_heights_cm: List.filled_by(50, sensor => sensor + 1),
    })

    body = json.object().put("name", "North").put("silence_hours", 6).put("cables", cables).finish()
    bin = "/bins/{ann.post("/bins", body).text_at("id")}"
    north = Story(ann, bin, never_reads)
    north.wait_until(7)
    celsius = List.filled_by(50, sensor => if sensor == 0 { some(degrees(900)) } else { none })
    upload(ann, bin, [Reading { cable: cables[0].name, at: ago(0s), celsius }])
    north.record(350, -240)
    wait(5s)
    expect north.emails().map(email => listed(email).lines().size) == [2_499]
  })
}

// ## What happens while a notice waits

type Meanwhile = nothing | all_muted | emptied | hours_raised | deleted | account_closed

test "a waiting notice is dropped once nothing is due" {
  set_time_limit(120s)
  with_server(() => {
    north = begin(stops)
    north.adjust(`{"silence_hours":6}`)
    set_peer("smtp", :down)
    north.wait_until(9)
    meanwhile = each(Meanwhile.all)
    match meanwhile {
      :nothing => {}
      :all_muted =>
        _ = mute(north.farmer, north.bin, [("center", 100), ("center", 200), ("center", 300)])
      :emptied => north.record(0, 8)
      :hours_raised => north.adjust(`{"silence_hours":24}`)
      :deleted => _ = north.farmer.delete(north.bin)
      :account_closed => _ = scenes.log_in("ann").delete("/me")
    }

    set_peer("smtp", :ok)
    north.wait_until(12)
    expect north.emails().size == if meanwhile is :nothing { 1 } else { 0 }

    // The one that was dropped doesn't hold up the next.
    if meanwhile is :hours_raised {
      north.wait_until(26)
      expect north.emails().map(email => came_at(email, north.hour(24))) == [true]
    }
  })
}

test "a notice that waited says what's true when it goes" {
  set_time_limit(120s)
  with_server(() => {
    north = begin(fails_from_the_top)
    set_peer("smtp", :down)
    north.follow_until(36)
    north.record(400, 35)
    _ = mute(north.farmer, north.bin, [("center", 300)])
    set_peer("smtp", :ok)
    north.follow_until(38)
    expect north.emails().map(listed) == [north.line("2.00", "2.00", 6)]
  })
}

test "a notice that the relay may have isn't sent again, or undone by the next one's failures" {
  set_time_limit(120s)
  with_server(() => {
    north = begin(stops)
    set_peer("smtp", :drop)
    north.wait_until(26)
    set_peer("smtp", :ok)
    north.wait_until(190)
    handed_over = north.last_notice_at()
    expect handed_over is not none and north.emails().size == 1

    set_peer("smtp", each(:down, :status(451)))
    north.wait_until(200)
    wait(1m)
    expect north.last_notice_at() == handed_over
  })
}

test "whatever fails or races, one notice is handed over, and it's sent at most once" {
  set_time_limit(5m)
  with_server(() => {
    north = empty_north(never_reads, heights_cm, `"silence_hours":6,`)
    north.wait_until(7)
    body = json.object().put("level_cm", 350).put("at", "{north.hour(-240)}").finish()
    simulate(() => {
      tasks.each_index(2, _ => { _ = north.farmer.post("{north.bin}/fills", body) })
      wait(2s)
    })

    north.record(350, -240)
    wait(2h, jumps: 10)
    expect north.last_notice_at() is not none and north.emails().size <= 1
  })
}

// ## A clock that's wrong for a while

// The server restarts with its clock ahead, which is put right ten minutes later. That may end
// Ann's login.
fn Story.run_ahead(edit self, lead: Duration, meanwhile: fn(edit Story)) {
  kill()
  move_clock(lead)
  start([])
  @farmer = scenes.log_in("ann")
  meanwhile(edit self)
  wait(10m)
  move_clock(-lead)
  @farmer = scenes.log_in("ann")
}

fn dies_after_a_day(hour: Int) -> List<Int?>? { stops(hour - 24) }

test "notices go on after the clock was briefly ahead" {
  set_time_limit(120s)
  with_server(() => {
    var north = begin(dies_after_a_day)
    north.wait_until(1)
    north.run_ahead(24h * each(365, 30), _ => {})
    north.since = checkpoint()
    north.wait_until(3)
    expect north.last_notice_at() is some(at) and north.hour(1) < at <= north.hour(3)

    north.follow_until(900)
    emails = north.emails()
    expect emails.size == 6 and came_at(emails[0], north.hour(48))
    for i in 1..6 { expect came_at(emails[i], time_of(emails[i - 1]) + 168h) }
  })
}

test "a clock that's set back just after a notice brings no second one before the reminder" {
  set_time_limit(120s)
  with_server(() => {
    north = begin(dies_after_a_day)
    north.follow_until(49)
    expect north.emails().size == 1
    move_clock(-2h)
    north.wait_until(49 + 6 * 24)
    expect north.emails().size == 1
    north.wait_until(46 + 8 * 24)
    expect north.emails().size == 2
  })
}

type DaysAhead = Int where 1 <= it <= 400
type Relay = up | down | refusing

test "whatever is saved while the clock is ahead, a silent bin gets its weekly notices afterward" (
  days: DaysAhead,
  relay: Relay,
  is_added_meanwhile: Bool,
  is_restarted: Bool,
) {
  set_time_limit(120s)
  with_server(() => {
    var north = begin(stops)
    if relay is not :up {
      set_peer("smtp", if relay is :down { :down } else { :status(451) })
    }

    north.run_ahead(24h * days, ahead => {
      if not is_added_meanwhile { return }
      ahead.bin = scenes.add_bin(ahead.farmer, "South")
      ahead.record(350, -240)
    })

    if is_restarted {
      kill()
      start([])
    }

    set_peer("smtp", :ok)
    subject = "No readings from bin {if is_added_meanwhile { "South" } else { "North" }}"
    north.since = checkpoint()
    wait(168h + 3h, jumps: 60)
    expect north.emails(subject).size == 1
    wait(168h + 6h, jumps: 60)
    expect north.emails(subject).size == 2
  })
}

// ## Against a plain model, in whole hours

const key: BinKey = ("ann", "north")
const cable_names: List<Text> = ["center", "wall"]
const positions: List<Position> = [(0, 0), (0, 1), (1, 0), (1, 1)]

fn height_at(position: Position) -> Int { 100 + 100 * position.0 + 200 * position.1 }
fn moment(hour: Int) -> Moment { Moment.from_seconds(1_800_000_000) + 1h * hour }

data Model {
  now: Int = 0,
  silence_hours: Int = 24,
  levels: Map<Int, Int> = Map.of_pairs([(-240, 350)]),  // by hour
  readings: List<(Position, Int)> = [],
  muted: List<Position> = [],
  namings: List<(Int, Position, Int?)> = [],  // each notice's hour, a sensor, and its last reading
}

fn Model.is_buried(self, position: Position, hour: Int) -> Bool {
  @levels[@levels.keys().filter(at => at <= hour).max() else -240] >= height_at(position)
}

fn Model.last_read(self, position: Position) -> Int? {
  @readings.filter(it => it.0 == position and it.1 <= @now).map(it => it.1).max()
}

fn Model.is_silent(self, position: Position) -> Bool {
  first = @now - @silence_hours
  first >= 0
    and (every hour in first..=@now { @is_buried(position, hour) })
    and not @readings.any(it => it.0 == position and first < it.1 <= @now)
}

// The sensors that a notice would name now, if one is due.
fn Model.to_name(self) -> List<Position>? {
  named = positions.filter(position => @is_silent(position) and not @muted.has(position))
  is_due = named.any(position => {
    not @namings.any(it => @now - it.0 < 168 and it.1 == position and it.2 == @last_read(position))
  })

  if is_due and @namings.all(it => @now - it.0 >= 24) { named } else { none }
}

type HoursAgo = Int where -1 <= it <= 30
type LevelStep = Int where 0 <= it <= 4
type Outcome = taken | refused | unreachable
type Pause = hour | six_hours | nearly_a_day | day | six_days

type Event =
  | read(is_wall: Bool, when: HoursAgo, is_read: [Bool; 2])
  | level(step: LevelStep, when: HoursAgo)
  | mute(are_muted: [Bool; 4])
  | set_hours(SilenceHours)
  | nothing

fn apply(edit state: State, edit model: Model, event: Event) {
  var bin = state.bin(key)
  match event {
    :read(is_wall, when, is_read) => {
      (cable, hour) = (if is_wall { 1 } else { 0 }, model.now - when)
      celsius: List<Celsius?> = [0, 1].map(i => if is_read[i] { some(degrees(900)) } else { none })
      scan = NewScan { cable: cable_names[cable], at: moment(hour), celsius }
      reading_routes.save_scans(edit state, key, [scan], moment(model.now))
      for i in 0..2 {
        if is_read[i] { model.readings.push(((cable, i), hour)) }
      }
    }
    :level(step, when) => {
      bin.history.record(Fill { at: moment(model.now - when), level_cm: 100 * step })
      model.levels[model.now - when] = 100 * step
    }
    :mute(are_muted) => {
      model.muted = positions.filter(position => are_muted[2 * position.0 + position.1])
      bin.muted = Set.of(model.muted)
    }
    :set_hours(hours) => (bin.silence_hours, model.silence_hours) = (hours, hours)
    :nothing => {}
  }

  state.bins.put(key, bin)
}

fn waiting_state() -> State {
  cables = List.filled_by(2, cable => Cable {
    name: cable_names[cable],
    sensor_heights_cm: [height_at((cable, 0)), height_at((cable, 1))],
  })

  var bin = Bin { name: "North", cables, window_days: 3, threshold: 30, added_at: moment(0) }
  bin.history.record(Fill { at: moment(-240), level_cm: 350 })
  var state = State {}
  state.bins.insert(key, bin)
  state.notices.insert(key, Notices { is_waiting: true })
  last_reads.complete(edit state, key, last_reads.find_missing(state, key, moment(0)))
  state
}

test "each try's notice names the silent, unmuted sensors, exactly when the model has one due" (
  steps: List<(Pause, Event, Outcome)>,
) {
  var state = waiting_state(), model = Model {}
  for (pause, event, outcome) in steps {
    model.now += [1, 6, 23, 24, 144][Int(pause)]
    apply(edit state, edit model, event)
    (now, previous) = (moment(model.now), state.notices_of(key))
    expect previous.last_at() == model.namings.last().map(it => moment(it.0))

    due = due_notice(state, key, now)
    expect due.map(draft => draft.named.map(it => (it.cable, it.sensor))) == model.to_name()
    draft = due else continue
    buried = positions.filter(position => model.is_buried(position, model.now))
    latest = buried.filter_map(position => model.last_read(position)).max().map(moment)
    expect draft.extent
      == if buried.all(it => model.is_silent(it)) { :whole_bin(latest) } else { :some_sensors }

    if outcome is not :unreachable { expect hand_over(edit state, key, draft, now) }
    if outcome is :taken {
      for position in model.to_name() else [] {
        model.namings.push((model.now, position, model.last_read(position)))
      }
    } else {
      take_back(edit state, key, previous)
    }
  }
}

test "a notice isn't handed over if it has gone out of date since it was written" {
  var state = waiting_state(), model = Model { now: 24 }
  written = due_notice(state, key, moment(24)) else panic("one is due")
  event = each<Event>(
    :nothing,
    :read(false, 0, [true, false]),
    :level(2, 0),
    :mute([true, false, false, false]),
  )

  apply(edit state, edit model, event)
  expect hand_over(edit state, key, written, moment(24) + 1s) == (event is :nothing)
  expect (state.notices_of(key).last_at() is not none) == (event is :nothing)
}

test "a try that fails takes back only its own notice, though a check has redated them meanwhile" {
  var state = waiting_state()
  first = due_notice(state, key, moment(500)) else panic("one is due")
  expect hand_over(edit state, key, first, moment(500))

  previous = state.notices_of(key)
  if each(false, true) { expect hand_over(edit state, key, first, moment(700)) }
  redate(edit state, key, moment(30))
  take_back(edit state, key, previous)
  expect state.notices_of(key).handed_over.map(notice => notice.at) == [moment(30)]
}
