import time
import server/scenarios {
  Checkpoint, OutgoingCall, TestClient, checkpoint, kill, set_peer, start, wait,
}
import ./scenes { Reading, ago, count_alerts, degrees, fill, mute, sign_up, upload, with_server }

with scenarios

// What the sensors at 1, 2, 3 and 5 m read at an hour, in hundredths of a degree. It's none while
// the reader is off.
type Reader = fn(Int) -> List<Int?>?

// Ann's bin North, whose hour 0 is `start`.
data North { ann: TestClient, bin: Text, start: Moment, since: Checkpoint, reader: Reader }

fn add_north(take reader: Reader, settings: Str = "") -> North {
  ann = sign_up("ann")
  body = `{"name":"North","window_days":3,`
    + settings
    + `"cables":[{"name":"center","sensor_heights_cm":[100,200,300,500]}]}`

  bin = "/bins/{ann.post("/bins", body).text_at("id")}"
  North { ann, bin, start: ago(0s), since: checkpoint(), reader }
}

// It has long been filled to 3.5 m, and has been read up to hour 0.
fn begin(take reader: Reader) -> North {
  north = add_north(reader)
  north.record(350, -240)
  north.upload(-96, 0)
  north
}

fn North.hour(self, hour: Int) -> Moment { @start + 1h * hour }
fn North.record(self, level_cm: Int, hour: Int) { fill(@ann, @bin, level_cm, @hour(hour)) }

fn North.upload(self, first: Int, last: Int) {
  var readings = List<Reading>()
  for hour in first..=last by 6 {
    given = @reader(hour) else continue
    celsius = given.map(hundredths => hundredths.map(it => degrees(it)))
    readings.push(Reading { cable: "center", at: @hour(hour), celsius })
  }

  if not readings.is_empty() { upload(@ann, @bin, readings) }
}

fn North.wait_until(self, hour: Int) {
  left = @hour(hour) - ago(0s)
  if left > 0s { wait(left, jumps: left.seconds() / 3_600 + 1) }
}

// Uploads the readings as they're taken.
fn North.follow_until(self, last: Int) {
  for hour in 6..=last by 6 {
    if @hour(hour) <= ago(0s) or @reader(hour) is none { continue }
    @wait_until(hour)
    @upload(hour, hour)
  }

  @wait_until(last)
}

fn North.emails(self, subject: Str = "No readings from bin North") -> List<OutgoingCall> {
  @since.outgoing_calls("MAIL ann@example.com").filter(call => call.header("subject") == subject)
}

// A call's own time counts from the start of the scene.
fn time_of(email: OutgoingCall) -> Moment { ago(1ms * (checkpoint().since - email.at)) }

// Whether it was sent by the first check from `due` on.
fn came_at(email: OutgoingCall, due: Moment) -> Bool { due <= time_of(email) <= due + 1h + 1s }

fn North.last_read(self, hour: Int) -> Text { "Last read: {time.format_http(@hour(hour))}" }

fn listed(email: OutgoingCall) -> Text {
  email.body.lines().filter(line => line.starts_with("Cable")).join("\n")
}

fn North.line(self, depth: Str, height: Str, hour: Int) -> Text {
  "Cable center, {depth} m deep ({height} m above the floor). {@last_read(hour)}"
}

// The trends' value for each sensor.
fn North.shown(self, field: Str) -> Text {
  trends = @ann.get("{@bin}/trends")
  List.filled_by(4, i => trends.json_at("sensors.{i}.{field}")).join(" ")
}

fn North.overview(self) -> Text {
  overview = @ann.get("/overview")
  ["level_cm", "buried", "flagged", "missing_days", "silent", "muted"]
    .map(field => "{field} {overview.int_at("bins.0.{field}")}")
    .join(", ")
}

fn North.last_notice_at(self) -> Moment? {
  json.decode<Moment?>(@ann.get("/overview").json_at("bins.0.last_notice_at"))
}

fn steady(_hour: Int) -> List<Int?>? { [1_000, 1_000, 1_000, 1_000] }

fn stops(hour: Int) -> List<Int?>? {
  if hour <= 0 { steady(hour) } else { none }
}

fn never_reads(_hour: Int) -> List<Int?>? { none }

test "a reader that stops leads to a notice after a day, and to another each week" {
  set_time_limit(120s)
  with_server(() => {
    north = begin(stops)
    north.follow_until(23)
    expect north.shown("silent") == "false false false false" and north.emails().is_empty()

    north.follow_until(30)
    expect north.shown("silent") == "true true true false"
    expect north.overview()
      == "level_cm 350, buried 3, flagged 0, missing_days 3, silent 3, muted 0"
    expect north.last_notice_at() is some(at) and at <= time_of(north.emails()[0]) < at + 1s

    north.follow_until(100)
    if each(false, true) {
      kill()
      start([])
    }

    north.follow_until(200)
    [first, second] = north.emails() else panic("there should be two")
    expect came_at(first, north.hour(24)) and came_at(second, time_of(first) + 168h)
    expect first.contains("Every buried sensor") and first.contains(north.last_read(0))
    expect listed(first) == "" and second.body == first.body
    expect count_alerts(north.ann, north.bin) == 0
  })
}

fn fails_from_the_top(hour: Int) -> List<Int?>? {
  if hour <= 0 { return steady(hour) }
  [1_000, if hour <= 6 { 1_000 } else { none }, none, none]
}

test "a sensor that falls silent just after a notice waits a day, and the next names both" {
  set_time_limit(120s)
  with_server(() => {
    north = begin(fails_from_the_top)
    north.follow_until(230)
    [first, second, third] = north.emails() else panic("there should be three")
    expect came_at(first, north.hour(24))
    expect came_at(second, time_of(first) + 24h) and came_at(third, time_of(second) + 168h)

    (upper, middle) = (north.line("0.50", "3.00", 0), north.line("1.50", "2.00", 6))
    expect listed(first) == upper
    expect listed(second) == "{middle}\n{upper}" and listed(third) == listed(second)
    expect north.shown("silent") == "false true true false"
    expect north.shown("last_read_at").ends_with(json.encode(north.hour(0)))
  })
}

test "one new reading starts a new silence, but a repeated upload doesn't" {
  set_time_limit(120s)
  with_server(() => {
    north = begin(steady)
    north.wait_until(30)
    hour = each(30, 0)
    north.upload(hour, hour)
    north.wait_until(200)
    [first, second] = north.emails() else panic("there should be two")
    expect came_at(second, if hour == 30 { north.hour(54) } else { time_of(first) + 168h })
    expect second.contains(north.last_read(hour))
  })
}

test "a notice that waits for the relay is dropped if the readings return" {
  set_time_limit(120s)
  with_server(() => {
    north = begin(steady)
    north.wait_until(20)
    set_peer("smtp", :down)
    north.wait_until(50)
    north.upload(6, 48)
    north.follow_until(60)
    set_peer("smtp", :ok)
    north.follow_until(240)
    expect north.emails().is_empty() and north.last_notice_at() is none
  })
}

test "a notice outlasts a relay that's down or refuses it, and its week counts from the handover" {
  set_time_limit(120s)
  with_server(() => {
    north = begin(stops)
    north.wait_until(20)
    set_peer("smtp", each(:down, :status(451), :status(550)))
    north.wait_until(40)
    kill()
    start([])
    north.wait_until(60)
    wait(1m)
    expect north.last_notice_at() is none

    set_peer("smtp", :ok)
    later = North { ..north, since: checkpoint() }
    later.wait_until(240)
    [first, second] = later.emails() else panic("there should be two")
    expect time_of(first) <= north.hour(62) and came_at(second, time_of(first) + 168h)
  })
}

test "a bin that's never read has its first notice once it's old enough, if it has a level" {
  set_time_limit(120s)
  with_server(() => {
    (settings, hours) = each(("", 24), (`"silence_hours":6,`, 6))
    north = add_north(never_reads, settings)
    north.record(350, -240)
    _ = scenes.add_bin(north.ann)
    north.wait_until(60)
    [first] = north.emails() else panic("there should be one")
    expect came_at(first, north.hour(hours)) and first.contains("Last read: never")
  })
}

test "a silence counts from when the levels on record buried the sensors again" {
  set_time_limit(120s)
  with_server(() => {
    north = begin(stops)
    north.wait_until(10)
    north.record(0, 8)
    north.wait_until(40)
    north.record(350, 30)
    north.wait_until(60)
    [first] = north.emails() else panic("there should be one")
    expect came_at(first, north.hour(54))
  })
}

fn one_warms_and_one_fails(hour: Int) -> List<Int?>? {
  if hour <= 0 { steady(hour) } else { [1_000 + 25 * hour / 6, 1_000, none, 1_000] }
}

test "a muted sensor gets a hotspot email, but no notice until it's unmuted" {
  set_time_limit(120s)
  with_server(() => {
    north = begin(one_warms_and_one_fails)
    expect mute(north.ann, north.bin, [("center", 100), ("center", 300)]).status() == 204
    north.follow_until(100)
    [hotspot] = north.emails("Hotspot in bin North") else panic("there should be one")
    expect came_at(hotspot, north.hour(24))
    expect listed(hotspot) == "Cable center, 2.50 m deep (1.00 m above the floor): +0.31 °C a day"

    expect north.overview()
      == "level_cm 350, buried 3, flagged 1, missing_days 1, silent 1, muted 2"
    expect mute(north.ann, north.bin, [("center", 250)]).status() == 400
    expect north.shown("muted") == "true false true false"
    expect north.shown("silent") == "false false true false"
    north.follow_until(200)
    expect north.emails().is_empty()

    expect mute(north.ann, north.bin, []).status() == 204
    wait(5s)
    expect north.emails().map(listed) == [north.line("0.50", "3.00", 0)]
  })
}

fn warms_through_a_gap(hour: Int) -> List<Int?>? {
  if 0 < hour < 48 { none } else { [1_000 + 25 * hour / 6, 1_000, 1_000, 1_000] }
}

test "a gap in a hotspot's readings leads to a notice, and to no second hotspot email" {
  set_time_limit(120s)
  with_server(() => {
    north = begin(warms_through_a_gap)
    expect count_alerts(north.ann, north.bin) == 1
    north.follow_until(240)
    [only] = north.emails() else panic("there should be one")
    expect came_at(only, north.hour(24))
    expect north.emails("Hotspot in bin North").size == 1
  })
}
