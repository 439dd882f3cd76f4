import json
import time
import server/scenarios {
  Checkpoint, OutgoingCall, Reply, TestClient, checkpoint, kill, set_peer, start, wait,
}
import ./scans { Celsius }
import ./scenes {
  Reading, add_filled_bin, ago, count_alerts, degrees, fill, sign_up, upload, warming, with_server,
}

with scenarios

fn emails(since: Checkpoint) -> List<OutgoingCall> {
  since.outgoing_calls("MAIL").filter(call => call.header("subject").starts_with("Hotspot"))
}

fn delivery(farmer: TestClient, bin: Str) -> Text {
  farmer.get("{bin}/alerts").text_at("alerts.0.email")
}

test "the farmer gets one email, which leaves out the sensor in the air" {
  with_server(() => {
    (ann, _) = (sign_up("ann"), sign_up("bo"))
    north = add_filled_bin(ann)
    since = checkpoint()
    tasks.each_index(4, _ => upload(ann, north, warming(80)))
    wait(5s)
    kill()
    start([])
    wait(3h, jumps: 10)

    [email] = emails(since) else panic("there should be one email")
    expect since.places_reached("m deep") == [:mail("ann@example.com")]
    expect email.header("subject") == "Hotspot in bin North"
    expect email.contains("Cable center, 2.50 m deep (1.00 m above the floor): +0.80 °C a day")
    expect not email.contains("5.00 m")
    expect delivery(ann, north) == "sent"
  })
}

// Reads the center cable every six hours, while it changes by this much each time.
fn follow_grain(farmer: TestClient, bin: Str, edit hundredths: Int, step: Int, days: Int) {
  for _ in 0..4 * days {
    wait(6h, jumps: 7)
    hundredths += step
    upload(farmer, bin, [
      Reading { cable: "center", at: ago(0s), celsius: [degrees(hundredths), 0] },
    ])
  }
}

test "a second email takes a calm day in between" {
  set_time_limit(120s)
  with_server(() => {
    ann = sign_up("ann")
    north = add_filled_bin(ann)
    since = checkpoint()
    upload(ann, north, warming(80))
    var hundredths = 2_000
    follow_grain(ann, north, edit hundredths, 20, 2)

    // After two level days, the trend has been below the threshold for less than one.
    level_days = each(2, 3)
    follow_grain(ann, north, edit hundredths, 0, level_days)
    expect ann.get("{north}/trends").text_at("sensors.0.status") == "below_threshold"
    expect emails(since).size == 1

    follow_grain(ann, north, edit hundredths, 300, 1)
    expect emails(since).size == if level_days == 2 { 1 } else { 2 }
  })
}

test "new grain gets its own email, but a reader that comes back doesn't" {
  set_time_limit(120s)
  with_server(() => {
    ann = sign_up("ann")
    north = add_filled_bin(ann)
    since = checkpoint()
    upload(ann, north, warming(80))
    wait(1m)
    is_emptied = each(true, false)
    if is_emptied { fill(ann, north, 0, ago(0s)) }
    wait(120h, jumps: 130)

    fill(ann, north, 350, ago(80h))
    upload(ann, north, warming(80))
    wait(1m)
    expect emails(since).size == if is_emptied { 2 } else { 1 }
  })
}

test "the email outlasts a relay that's down or refuses it, and a restart" {
  set_time_limit(120s)
  with_server(() => {
    ann = sign_up("ann")
    north = add_filled_bin(ann)
    set_peer("smtp", each(:down, :status(451), :status(550)))
    upload(ann, north, warming(80))
    wait(100h, jumps: 20)
    kill()
    start([])
    wait(1m)
    expect delivery(ann, north) == "waiting"

    since = checkpoint()
    set_peer("smtp", :ok)
    wait(3h, jumps: 20)
    expect emails(since).size == 1 and delivery(ann, north) == "sent"
  })
}

test "an email that's still waiting follows a fill level that's recorded late" {
  with_server(() => {
    ann = sign_up("ann")
    north = add_filled_bin(ann)
    set_peer("smtp", :down)
    upload(ann, north, warming(80))
    expect count_alerts(ann, north) == 1

    since = checkpoint()
    level_cm = each(50, 200)
    fill(ann, north, level_cm, ago(100h))
    set_peer("smtp", :ok)
    wait(5m)
    is_buried = level_cm == 200
    expect emails(since).map(email => email.contains("1.00 m deep"))
      == if is_buried { [true] } else { [] }
    expect count_alerts(ann, north) == emails(since).size
  })
}

test "a late level doesn't lose a waiting email, though the reader has since gone silent" {
  set_time_limit(120s)
  with_server(() => {
    ann = sign_up("ann")
    north = add_filled_bin(ann)
    set_peer("smtp", :down)
    upload(ann, north, warming(80))
    expect count_alerts(ann, north) == 1

    since = checkpoint()
    fill(ann, north, 200, ago(100h))
    wait(25h, jumps: 26)
    set_peer("smtp", :ok)
    wait(2h, jumps: 10)
    expect emails(since).map(email => email.contains("Cable center, 1.00 m deep")) == [true]
    expect count_alerts(ann, north) == 1 and delivery(ann, north) == "sent"
  })
}

test "taking grain out after a hotspot has started doesn't withdraw its email" {
  with_server(() => {
    ann = sign_up("ann")
    north = add_filled_bin(ann)
    set_peer("smtp", :down)
    upload(ann, north, warming(80))
    expect count_alerts(ann, north) == 1

    since = checkpoint()
    fill(ann, north, 0, ago(0s))
    set_peer("smtp", :ok)
    wait(5m)
    expect emails(since).size == 1
  })
}

test "whatever fails, the email is sent at most once, and one that's lost is shown as unconfirmed" {
  set_time_limit(5m)
  with_server(() => {
    ann = sign_up("ann")
    north = add_filled_bin(ann)
    readings = warming(80)
    since = checkpoint()
    simulate(() => {
      _ = ann.post("{north}/readings", scenes.upload_body(readings))
      wait(2s)
    })

    upload(ann, north, readings)
    wait(2h, jumps: 10)
    expect ann.get("{north}/alerts").int_at("alerts.size") == 1
    match delivery(ann, north) {
      "sent" => expect emails(since).size == 1
      else => expect delivery(ann, north) == "unconfirmed" and emails(since).size <= 1
    }
  })
}

// ## Fill levels that are recorded late

// A bin whose first hotspot was emailed at `start`. Its sensors all read alike.
data Story { farmer: TestClient, bin: Text, sensor_count: Size, start: Moment, since: Checkpoint }

fn set_up_story(heights_cm: List<Int>) -> Story {
  farmer = sign_up("ann")
  body = `{"name":"North","window_days":3,"cables":[{"name":"center","sensor_heights_cm":HEIGHTS}]}`
  added = farmer.post("/bins", body.replace("HEIGHTS", json.encode(heights_cm)))
  bin = "/bins/{added.text_at("id")}"
  story = Story { farmer, bin, sensor_count: heights_cm.size, start: ago(0s), since: checkpoint() }
  story.record(350, -240h)
  story
}

fn begin_story(heights_cm: List<Int> = [100]) -> Story {
  story = set_up_story(heights_cm)
  upload(story.farmer, story.bin, List.filled_by(12, i => story.reading(-6h * i, 2_000 - 20 * i)))
  expect story.count_emails() == 1
  story
}

fn Story.reading(self, time: Duration, hundredths: Int) -> Reading {
  celsius = List.filled(@sensor_count, some(degrees(hundredths)))
  Reading { cable: "center", at: @start + time, celsius }
}

fn Story.record(self, level_cm: Int, time: Duration) {
  fill(@farmer, @bin, level_cm, @start + time)
}

fn Story.wait_until(self, time: Duration) {
  left = @start + time - ago(0s)
  if left > 0s { wait(left, jumps: left.seconds() / 3_600 + 1) }
}

// Uploads the new grain's readings as they're taken, up to `time`. It's read every six hours from
// 80h on, and warms by a degree a day.
fn Story.follow_until(self, time: Duration) {
  elapsed = ago(0s) - @start
  for i in 0..24 {
    due = 80h + 6h * i
    if elapsed < due <= time {
      @wait_until(due)
      upload(@farmer, @bin, [@reading(due, 1_025 + 25 * i)])
    }
  }

  @wait_until(time)
}

// Every alert that's listed has had its email.
fn Story.count_emails(self) -> Int {
  alerts = count_alerts(@farmer, @bin)
  expect emails(@since).size == alerts
  alerts
}

test "new grain gets its own email when the levels are recorded late, in either order" {
  set_time_limit(120s)
  with_server(() => {
    story = begin_story()
    story.follow_until(74h)
    for (level_cm, time) in each([(0, 2h), (350, 74h)], [(350, 74h), (0, 2h)]) {
      story.record(level_cm, time)
      wait(1m)
    }

    story.follow_until(127h)
    expect story.count_emails() == 1
    story.follow_until(128h)
    expect story.count_emails() == 2
    expect emails(story.since)[1]
      .contains("Cable center, 2.50 m deep (1.00 m above the floor): +1.00 °C a day")
    story.follow_until(218h)
    expect story.count_emails() == 2

    // Neither the same spell nor one before the alert counts for a third.
    for (level_cm, time) in [(0, 2h), (350, 74h), (0, -200h), (350, -150h)] {
      story.record(level_cm, time)
      wait(1m)
    }

    kill()
    start([])
    wait(2h)
    expect story.count_emails() == 2
  })
}

test "new grain that's already flagged is emailed as soon as the levels are recorded" {
  set_time_limit(120s)
  with_server(() => {
    story = begin_story()
    story.follow_until(200h)
    story.record(0, 2h)
    wait(1m)
    expect story.count_emails() == 1
    story.record(350, 74h)
    expect story.count_emails() == 2
    story.follow_until(218h)
    expect story.count_emails() == 2
  })
}

test "a spell above the grain has to last a full day, even if the server was down for it" {
  set_time_limit(120s)
  with_server(() => {
    story = begin_story()
    is_down = each(false, true)
    if is_down { kill() }
    story.follow_until(74h)
    if is_down { start([]) }
    (refilled, expected) = each((26h, 2), (26h - 1m, 1))
    story.record(0, 2h)
    wait(1m)
    story.record(350, refilled)
    story.follow_until(218h)
    expect story.count_emails() == expected
  })
}

test "an emptying that's corrected doesn't end a hotspot" {
  set_time_limit(120s)
  with_server(() => {
    story = begin_story()
    story.follow_until(74h)
    story.record(0, 2h)
    wait(1m)
    story.record(350, 74h)
    story.follow_until(75h)
    story.record(350, 2h)
    story.follow_until(218h)
    expect story.count_emails() == 1
  })
}

test "a sensor that stayed buried keeps its hotspot" {
  set_time_limit(120s)
  with_server(() => {
    story = begin_story([100, 300])
    story.follow_until(74h)
    story.record(200, 2h)
    wait(1m)
    story.record(350, 74h)
    story.follow_until(218h)
    expect story.count_emails() == 2

    [first, second] = emails(story.since) else panic("there are two")
    expect first.contains("2.50 m deep") and first.contains("0.50 m deep")
    expect second.contains("0.50 m deep (3.00 m above the floor)")
    expect not second.contains("2.50 m deep")
  })
}

// Only the second cable is read. Its sensor is at 3 m, and the first cable's is at 1 m.
fn add_two_cable_bin(farmer: TestClient, name: Str) -> Text {
  body = `{"name":"NAME","window_days":3,"cables":[`
    + `{"name":"center","sensor_heights_cm":[100]},{"name":"wall","sensor_heights_cm":[300]}]}`

  bin = "/bins/{farmer.post("/bins", body.replace("NAME", name)).text_at("id")}"
  fill(farmer, bin, 350, ago(240h))
  bin
}

fn warm_wall(farmer: TestClient, bin: Str) {
  upload(farmer, bin, List.filled_by(3, day => {
    Reading { cable: "wall", at: ago(24h * day), celsius: [degrees(2_000 - 100 * day)] }
  }))
}

test "new grain on a second cable is emailed, and the next bin's old hotspot isn't" {
  set_time_limit(120s)
  with_server(() => {
    ann = sign_up("ann")
    (north, south) = (add_two_cable_bin(ann, "North"), add_two_cable_bin(ann, "South"))
    for bin in [north, south] { warm_wall(ann, bin) }
    wait(80h, jumps: 81)

    since = checkpoint()
    fill(ann, north, 200, ago(78h))
    fill(ann, north, 350, ago(54h))
    for bin in [north, south] { warm_wall(ann, bin) }
    expect [north, south].map(bin => count_alerts(ann, bin)) == [2, 1]

    [email] = emails(since) else panic("there should be one email")
    expect email.header("subject") == "Hotspot in bin North"
    expect email.contains("Cable wall, 0.50 m deep (3.00 m above the floor): +1.00 °C a day")
  })
}

test "a hotspot on a second cable starts again when its alert is withdrawn" {
  with_server(() => {
    ann = sign_up("ann")
    north = add_two_cable_bin(ann, "North")
    set_peer("smtp", :down)
    warm_wall(ann, north)
    expect count_alerts(ann, north) == 1

    since = checkpoint()
    fill(ann, north, 500, ago(100h))
    set_peer("smtp", :ok)
    wait(5m)
    expect emails(since).map(email => email.contains("Cable wall, 2.00 m deep")) == [true]
    expect count_alerts(ann, north) == 1
  })
}

test "new grain's email waits for the relay, and is withdrawn if the emptying is corrected" {
  set_time_limit(120s)
  with_server(() => {
    story = begin_story()
    story.follow_until(128h)
    set_peer("smtp", :down)
    story.record(0, 2h)
    story.record(350, 74h)
    expect count_alerts(story.farmer, story.bin) == 2

    (level_cm, expected) = each((350, 1), (50, 2))
    story.record(level_cm, 2h)
    set_peer("smtp", :ok)
    story.follow_until(134h)
    expect story.count_emails() == expected
  })
}

test "a spell that only seemed long to the checks doesn't end a hotspot" {
  set_time_limit(120s)
  with_server(() => {
    story = begin_story()
    story.follow_until(2h)
    story.record(0, 2h)
    story.follow_until(28h)
    (refilled, expected) = each((26h, 2), (26h - 1m, 1), (2h, 1))
    story.record(350, refilled)
    story.follow_until(134h)
    expect story.count_emails() == expected
  })
}

test "time in the air completes a calm day, unless it turns out not to have been" {
  set_time_limit(120s)
  with_server(() => {
    story = begin_story()
    _ = story.farmer.patch(story.bin, `{"threshold_hundredths_per_day":90}`)
    story.follow_until(14h)
    story.record(0, 14h)
    story.follow_until(28h)
    (refilled, expected) = each((26h, 2), (22h, 1))
    story.record(350, refilled)
    story.follow_until(134h)
    expect story.count_emails() == expected
  })
}

// ## Levels that are recorded while an email waits

type HoursAgo = Int where 0 <= it <= 80
type LevelStep = Int where 0 <= it <= 4
type LateLevels = List<(HoursAgo, LevelStep)> where it.size <= 4
type Sequel = nothing | reader_stops | grain_cools | bin_is_emptied

// What the emails about this bin have said of each sensor.
fn sensor_lines(since: Checkpoint, name: Str) -> List<Text> {
  emails(since)
    .filter(email => email.header("subject") == "Hotspot in bin {name}")
    .flat_map(email => email.body.lines().map(line => "{line}"))
    .filter(line => line.starts_with("Cable"))
    .sorted()
}

// Both cables warm ever faster, so each reading that's left out changes the rate.
fn quickening(end: Moment) -> List<Reading> {
  List.filled_by(12, i => i).flat_map(i => {
    celsius = degrees(1_000 + 5 * (11 - i) * (11 - i))
    ["center", "wall"].map(cable => Reading { cable, at: end - 6h * i, celsius: [celsius] })
  })
}

test "an email that waited says what it would have, had the levels been recorded on time" (
  levels: LateLevels,
  sequel: Sequel,
) {
  set_time_limit(120s)
  with_server(() => {
    ann = sign_up("ann")
    (timely, late) = (add_two_cable_bin(ann, "Timely"), add_two_cable_bin(ann, "Late"))
    (since, end) = (checkpoint(), ago(0s))
    for (hours, step) in levels { fill(ann, timely, 100 * step, end - 1h * hours) }
    upload(ann, timely, quickening(end))
    wait(5s)
    expected = sensor_lines(since, "Timely")

    set_peer("smtp", :down)
    upload(ann, late, quickening(end))
    expect count_alerts(ann, late) == 1
    wait(2h, jumps: 3)
    match sequel {
      :nothing => {}
      :reader_stops => wait(24h, jumps: 3)
      :grain_cools => upload(ann, late, ["center", "wall"].map(cable => {
        Reading { cable, at: ago(0s), celsius: [-30] }
      }))
      :bin_is_emptied => fill(ann, late, 0, ago(0s))
    }

    for (hours, step) in levels { fill(ann, late, 100 * step, end - 1h * hours) }
    set_peer("smtp", :ok)
    wait(2h, jumps: 3)
    expect sensor_lines(since, "Late") == expected
  })
}

// With these levels, only the windows that end 18 to 24 hours after the alert have every day.
test "a late level has an alert's own window judged again, and not those that followed it" {
  set_time_limit(120s)
  with_server(() => {
    ann = sign_up("ann")
    north = add_two_cable_bin(ann, "North")
    (since, end) = (checkpoint(), ago(0s))
    set_peer("smtp", :down)
    upload(ann, north, quickening(end))
    expect count_alerts(ann, north) == 1

    wait(26h, jumps: 6)
    fill(ann, north, 0, end - 66h)
    fill(ann, north, 100, end - 30h)
    set_peer("smtp", :ok)
    wait(2h, jumps: 3)
    expect emails(since).is_empty() and count_alerts(ann, north) == 0
  })
}

test "a sensor that's taken out of an alert gets its own email later, and the other gets no second" {
  set_time_limit(120s)
  with_server(() => {
    ann = sign_up("ann")
    north = add_two_cable_bin(ann, "North")
    (since, end) = (checkpoint(), ago(0s))
    set_peer("smtp", :down)
    upload(ann, north, quickening(end))
    expect count_alerts(ann, north) == 1

    fill(ann, north, 200, end - 100h)
    set_peer("smtp", :ok)
    wait(5m)
    center: Text =
      "Cable center, 1.00 m deep (1.00 m above the floor): +2.20 °C a day, from 10.00 to 16.05 °C"
    expect sensor_lines(since, "North") == [center]

    fill(ann, north, 350, end - 100h)
    expect count_alerts(ann, north) == 2
    expect sensor_lines(since, "North") == [
      center,
      "Cable wall, 0.50 m deep (3.00 m above the floor): +2.20 °C a day, from 10.00 to 16.05 °C",
    ]
  })
}

// ## Emails that turn out to be about air

// What a bin's sensors read at each hour, in hundredths of a degree. It's empty if nothing is read.
type Temperatures = fn(Int) -> List<Int>

// A bin that's read every six hours. The readings up to hour 0 are uploaded together, at `start`.
data Diary { story: Story, temperatures: Temperatures }

fn begin_diary(
  take temperatures: Temperatures,
  first_hour: Int = -96,
  heights_cm: List<Int> = [100],
  is_relay_down: Bool = false,
  alerts: Int = 1,
) -> Diary {
  diary = Diary { story: set_up_story(heights_cm), temperatures }
  if is_relay_down { set_peer("smtp", :down) }
  readings = List.filled_by(1 - first_hour / 6, i => diary.reading(-6 * i))
  upload(diary.story.farmer, diary.story.bin, readings)
  expect count_alerts(diary.story.farmer, diary.story.bin) == alerts
  diary
}

fn Diary.reading(self, hour: Int) -> Reading {
  celsius = @temperatures(hour).map(hundredths => some(degrees(hundredths)))
  Reading { cable: "center", at: @story.start + 1h * hour, celsius }
}

// Uploads the readings as they're taken.
fn Diary.follow_until(self, last_hour: Int) {
  elapsed = ago(0s) - @story.start
  for hour in 6..=last_hour by 6 {
    if 1h * hour <= elapsed or @temperatures(hour).is_empty() { continue }
    @story.wait_until(1h * hour)
    upload(@story.farmer, @story.bin, [@reading(hour)])
  }

  @story.wait_until(1h * last_hour)
}

// Each level is in centimeters, and from an hour.
fn Diary.record(self, levels: [(Int, Int)]) {
  for (level_cm, hour) in levels { @story.record(level_cm, 1h * hour) }
}

fn Diary.alerts(self) -> Reply { @story.farmer.get("{@story.bin}/alerts") }

// The hour of each email, and what it said of each sensor.
fn Diary.emailed(self) -> List<(Int, Text)> {
  count = @story.count_emails()
  alerts = @alerts()
  List.filled_by(count, i => {
    at = time.parse_moment(alerts.text_at("alerts.{count - 1 - i}.at")) else panic("it's a time")
    lines = emails(@story.since)[i].body.lines().filter(line => line.starts_with("Cable"))
    ((at - @story.start).seconds() / 3_600, lines.join("\n"))
  })
}

fn lower(rate: Str, first: Str, last: Str) -> Text {
  "Cable center, 2.50 m deep (1.00 m above the floor): {rate} °C a day, from {first} to {last} °C"
}

fn upper(rate: Str, first: Str, last: Str) -> Text {
  "Cable center, 0.50 m deep (3.00 m above the floor): {rate} °C a day, from {first} to {last} °C"
}

fn air_then_warming(hour: Int) -> List<Int> {
  [if hour < 0 { 200 } else { 1_500 + 25 * hour / 6 }]
}

fn always_warming(hour: Int) -> List<Int> { [1_500 + 25 * hour / 6] }

test "an email about the jump from air to grain doesn't silence the new grain" {
  set_time_limit(120s)
  with_server(() => {
    diary = begin_diary(air_then_warming)
    first = diary.alerts().json_at("alerts.0")
    diary.follow_until(1)
    diary.record([(0, -96), (350, 0)])
    diary.follow_until(24)
    if each(false, true) {
      kill()
      start([])
    }

    diary.follow_until(144)
    expect diary.emailed()
      == [(0, lower("+2.00", "2.00", "15.00")), (48, lower("+1.00", "15.00", "17.00"))]
    expect diary.alerts().json_at("alerts.1") == first
  })
}

fn warm_air_then_warming(hour: Int) -> List<Int> {
  [if hour < -6 { 1_000 } else if hour <= 0 { 2_300 } else { 1_000 + 100 * hour / 6 }]
}

test "nor does an email about a few hours in warm air" {
  set_time_limit(120s)
  with_server(() => {
    diary = begin_diary(warm_air_then_warming)
    diary.follow_until(2)
    diary.record([(0, -8), (350, 1)])
    diary.follow_until(144)
    expect diary.emailed()
      == [(0, lower("+3.64", "10.00", "23.00")), (12, lower("+0.57", "10.00", "12.00"))]
  })
}

test "an email that was true even without the air gets no second, though the window has changed" {
  set_time_limit(120s)
  with_server(() => {
    diary = begin_diary(always_warming, first_hour: -66)
    diary.follow_until(1)
    expect diary.story.farmer.patch(diary.story.bin, `{"window_days":5}`).status() == 200
    diary.record([(0, -8), (350, -4)])
    diary.follow_until(144)
    expect diary.emailed() == [(0, lower("+1.00", "12.25", "15.00"))]
  })
}

test "an email wasn't about air if the level that said so has been corrected" {
  set_time_limit(120s)
  with_server(() => {
    diary = begin_diary(air_then_warming)
    diary.follow_until(1)
    diary.record([(0, -96), (350, 0)])
    diary.follow_until(2)
    diary.record([(350, -96)])
    diary.follow_until(144)
    expect diary.emailed() == [(0, lower("+2.00", "2.00", "15.00"))]
  })
}

fn air_above_warming(hour: Int) -> List<Int> { always_warming(hour) + air_then_warming(hour) }

test "an email can be about air for one of its sensors, and true of another" {
  set_time_limit(120s)
  with_server(() => {
    diary = begin_diary(air_above_warming, heights_cm: [100, 300])
    diary.follow_until(1)
    diary.record([(200, -96), (350, 0)])
    diary.follow_until(144)
    expect diary.emailed() == [
      (0, upper("+2.00", "2.00", "15.00") + "\n" + lower("+1.00", "12.25", "15.00")),
      (48, upper("+1.00", "15.00", "17.00")),
    ]
  })
}

// ## A refill with warmer grain

fn refilled_then_heating(hour: Int) -> List<Int> {
  [if hour <= 24 { 500 } else { 2_000 + 48 * max(hour - 72, 0) / 6 }]
}

fn Diary.status(self) -> Text {
  @story.farmer.get("{@story.bin}/trends").text_at("sensors.0.status")
}

test "a trend starts afresh after a full day out of the grain" {
  set_time_limit(120s)
  with_server(() => {
    diary = begin_diary(refilled_then_heating, alerts: 0)
    for (level_cm, hour) in [(0, each(1, 2)), (350, 26)] {
      diary.follow_until(hour)
      diary.record([(level_cm, hour)])
    }

    for hour in 26..=78 {
      diary.follow_until(hour)
      expect diary.status() == if hour < 78 { "missing_days" } else { "below_threshold" }
    }

    diary.follow_until(300)
    expect diary.emailed() == [(90, lower("+0.45", "20.00", "21.44"))]
  })
}

test "after a shorter spell, the step to warmer grain is emailed, and holds back the next" {
  set_time_limit(120s)
  with_server(() => {
    diary = begin_diary(refilled_then_heating, alerts: 0)
    for (level_cm, hour) in [(0, 3), (350, 26)] {
      diary.follow_until(hour)
      diary.record([(level_cm, hour)])
    }

    diary.follow_until(300)
    expect diary.emailed() == [(30, lower("+5.00", "5.00", "20.00"))]
  })
}

fn unread_while_empty(hour: Int) -> List<Int> {
  if 0 < hour <= 24 { [] } else { refilled_then_heating(hour) }
}

test "an email whose trend spanned a day out of the grain was about air, though none was read" {
  set_time_limit(120s)
  with_server(() => {
    diary = begin_diary(unread_while_empty, alerts: 0)
    diary.follow_until(31)
    diary.record([(0, 1), (350, 26)])
    diary.follow_until(300)
    expect diary.emailed()
      == [(30, lower("+5.00", "5.00", "20.00")), (90, lower("+0.45", "20.00", "21.44"))]
  })
}

// ## A long wait for the relay

test "an email waits over a week for the relay, though the reader has stopped" {
  set_time_limit(120s)
  with_server(() => {
    diary = begin_diary(always_warming, first_hour: -66, is_relay_down: true)
    diary.story.wait_until(200h)
    expect emails(diary.story.since).is_empty()

    set_peer("smtp", :ok)
    diary.story.wait_until(202h)
    expect diary.emailed() == [(0, lower("+1.00", "12.25", "15.00"))]
  })
}

fn reaches_twenty(hour: Int) -> List<Int> { [2_000 + 20 * hour / 6] }

test "new settings don't lose a waiting email that a late level has judged again" {
  set_time_limit(120s)
  with_server(() => {
    diary = begin_diary(reaches_twenty, first_hour: -66, is_relay_down: true)
    diary.story.wait_until(1h)
    change = each(`{"window_days":5}`, `{"threshold_hundredths_per_day":100}`)
    expect diary.story.farmer.patch(diary.story.bin, change).status() == 200
    diary.record([(360, -1)])
    diary.story.wait_until(10h)

    set_peer("smtp", :ok)
    diary.story.wait_until(12h)
    expect diary.emailed() == [(0, lower("+0.80", "17.80", "20.00").replace("2.50 m", "2.60 m"))]
  })
}

// ## A hotspot that cools unwatched

// It's steady from hour 0 to `last_steady`, and then rises by `step` at each reading.
fn heats_again(hour: Int, last_steady: Int, step: Int) -> List<Int> {
  if hour <= 0 { reaches_twenty(hour) } else { [2_000 + step * max(hour - last_steady, 0) / 6] }
}

fn Diary.upload_at(self, hour: Int, first: Int, last: Int) {
  @story.wait_until(1h * hour)
  readings = List.filled_by((last - first) / 6 + 1, i => @reading(first + 6 * i))
  upload(@story.farmer, @story.bin, readings)
}

const first_email: (Int, Text) = (0, lower("+0.80", "17.80", "20.00"))

test "a hotspot ends though the server is off for four hours each night" {
  set_time_limit(120s)
  with_server(() => {
    diary = begin_diary(heats_again(_, 240, 48))
    for midnight in 0..336 by 24 {
      diary.follow_until(midnight + 1)
      kill()
      diary.follow_until(midnight + 5)
      start([])
    }

    diary.follow_until(336)
    expect diary.emailed() == [first_email, (258, lower("+0.39", "20.00", "21.44"))]
  })
}

test "a hotspot ends though its calm days are uploaded only with the next warming" {
  set_time_limit(120s)
  with_server(() => {
    diary = begin_diary(heats_again(_, 240, 48))
    diary.upload_at(288, 6, 288)
    diary.follow_until(336)
    expect diary.emailed() == [first_email, (288, lower("+1.53", "20.00", "23.84"))]
  })
}

test "a hotspot ends though the reader uploads once a day, three hours late" {
  set_time_limit(120s)
  with_server(() => {
    diary = begin_diary(heats_again(_, 240, 48))
    for midnight in 24..=336 by 24 { diary.upload_at(midnight + 3, midnight - 18, midnight) }
    expect diary.emailed() == [first_email, (267, lower("+0.60", "20.00", "21.92"))]
  })
}

test "a hotspot ends if late readings show 24 calm hours, and not if they show 18" {
  set_time_limit(120s)
  with_server(() => {
    last_steady = each(60, 54)
    diary = begin_diary(heats_again(_, last_steady, 300))
    diary.upload_at(120, 6, 120)
    second = (120, lower("+11.54", "20.00", "50.00"))
    expect diary.emailed() == if last_steady == 60 { [first_email, second] } else { [first_email] }
  })
}

// ## The temperatures at a trend's ends

// Each pair is a time from hour 0, and what the sensor at 1 m read then.
type Taken = List<(Duration, Celsius?)>

const rising: Taken = [(-48h, 12), (-24h, 12.8), (0h, 13.6)]

const rising_line =
  "Cable center, 2.50 m deep (1.00 m above the floor): +0.80 °C a day, from 12.00 to 13.60 °C"

fn set_up_north() -> Story { set_up_story([100, 200, 500]) }

// The other two sensors read 10 degrees.
fn Story.upload(self, taken: Taken) {
  upload(@farmer, @bin, taken.map(((time, celsius)) => {
    Reading { cable: "center", at: @start + time, celsius: [celsius, 10, 10] }
  }))

  wait(1s)
}

fn Story.lines(self) -> List<Text> { sensor_lines(@since, "North") }

// Its rate, and its first and last temperatures.
fn figures(reply: Reply, path: Str) -> Text {
  ["trend_hundredths_per_day", "first_celsius", "last_celsius"]
    .map(field => reply.json_at("{path}.{field}"))
    .join(" ")
}

fn Story.trend(self, sensor: Int) -> Text {
  figures(@farmer.get("{@bin}/trends"), "sensors.{sensor}")
}

fn Story.hotspot(self) -> Text { figures(@farmer.get("{@bin}/alerts"), "alerts.0.hotspots.0") }

test "the email, the alert and the trends say how warm it was and is" {
  with_server(() => {
    north = set_up_north()
    north.upload(rising)
    expect north.lines() == [rising_line] and north.hotspot() == "80 12.00 13.60"
    expect [0, 1, 2].map(sensor => north.trend(sensor))
      == ["80 12.00 13.60", "0 10.00 10.00", "null null null"]
  })
}

test "a reading before the window isn't the first, nor a future one the last until it has come" {
  with_server(() => {
    north = set_up_north()
    north.upload(rising + [(-73h, 30), (30m, 14)])
    expect north.trend(0) == "80 12.00 13.60"
    north.wait_until(1h)
    expect north.trend(0) == "91 12.00 14.00"
    expect north.lines() == [rising_line] and north.hotspot() == "80 12.00 13.60"
  })
}

test "a temperature below zero has its minus sign" {
  with_server(() => {
    north = set_up_north()
    north.upload([(-48h, -1.65), (-24h, -0.85), (0h, -0.05)])
    expect north.lines() == [lower("+0.80", "-1.65", "-0.05")]
    expect north.hotspot() == "80 -1.65 -0.05"
  })
}

test "a null is at neither end" {
  with_server(() => {
    north = set_up_north()
    north.upload([(-60h, none), (-54h, 12), (-30h, 12.8), (-6h, 13.6), (0h, none)])
    expect north.lines() == [rising_line]
  })
}

test "the temperatures are real readings, and needn't be the coolest and the warmest" {
  with_server(() => {
    north = set_up_north()
    north.upload([(-60h, 12), (-48h, 11), (-24h, 15), (0h, 14)])
    expect north.lines() == [lower("+1.22", "12.00", "14.00")]
  })
}

test "a sensor that misses a day has no temperatures" {
  with_server(() => {
    north = set_up_north()
    north.upload([(-48h, 12), (0h, 13.6)])
    expect north.farmer.get("{north.bin}/trends").text_at("sensors.0.status") == "missing_days"
    expect north.trend(0) == "null null null" and north.count_emails() == 0
  })
}

test "an upload doesn't change the temperatures of an email that waits, and nor does a restart" {
  set_time_limit(120s)
  with_server(() => {
    north = set_up_north()
    set_peer("smtp", :down)
    north.upload(rising)
    north.wait_until(6h)

    // Nor does one that replaces the alert's own readings, or comes before them.
    has_old_readings = each(false, true)
    if has_old_readings { north.upload([(-60h, 11), (0h, 13.7)]) }
    north.upload([(6h, 14.4)])
    north.wait_until(8h)
    kill()
    start([])
    north.wait_until(10h)
    if not has_old_readings { expect north.trend(0) == "98 12.00 14.40" }

    set_peer("smtp", :ok)
    north.wait_until(12h)
    expect north.count_emails() == 1
    expect north.lines() == [rising_line] and north.hotspot() == "80 12.00 13.60"
  })
}

test "a late level takes a reading of air out of an email that waits, and out of its alert" {
  with_server(() => {
    north = set_up_north()
    set_peer("smtp", :down)
    north.upload(rising + [(-60h, -5)])
    expect north.hotspot().ends_with(" -5.00 13.60")

    north.record(0, -70h)
    north.record(350, -50h)
    set_peer("smtp", :ok)
    wait(5m)
    expect north.lines() == [rising_line] and north.hotspot() == "80 12.00 13.60"
  })
}

// The last build without the temperatures saved this, in a scene's first seconds. Ann's bins South
// and North each have the `rising` readings and an alert, and North's email is waiting. The zeros
// at the end of the log were cut off.
const older_data: [(Str, [u8])] = embed "../test/before_temperatures/"

fn with_older_data(scene: fn()) {
  files = older_data.map(((name, bytes)) => ("data/{name}", bytes))
  scenes.with_server_on(files.map(((path, bytes)) => (path[..], bytes)), scene)
}

test "an older build's alerts have no temperatures, and its waiting email goes once" {
  with_older_data(() => {
    since = checkpoint()
    wait(3s)
    ann = scenes.log_in("ann")
    [south, north] =
      [0, 1].map(i => "/bins/{ann.get("/bins").text_at("bins.{i}.id")}") else panic("there are two")
    for bin in [south, north] {
      expect figures(ann.get("{bin}/trends"), "sensors.0") == "80 12.00 13.60"
    }

    wait(3h, jumps: 10)
    expect emails(since).size == 1
    expect sensor_lines(since, "North")
      == ["Cable center, 2.50 m deep (1.00 m above the floor): +0.80 °C a day"]
    for (bin, at) in [(south, "09:00:00.271"), (north, "09:00:01.445")] {
      expect ann.get("{bin}/alerts").json_at("alerts")
        == `[{"at":"2027-03-01T`
          + at
          + `Z",`
          + `"hotspots":[{"cable":"center","height_cm":100,"depth_cm":250,`
          + `"trend_hundredths_per_day":80,"first_celsius":null,"last_celsius":null}],"email":"sent"}]`
    }
  })
}

test "a hotspot that an older build saved ends at a calm day in its readings" {
  set_time_limit(120s)
  with_older_data(() => {
    wait(3s)
    ann = scenes.log_in("ann")
    bin = "/bins/{ann.get("/bins").text_at("bins.0.id")}"
    south = Story { farmer: ann, bin, sensor_count: 3, start: ago(0s), since: checkpoint() }
    south.wait_until(120h)
    south.upload(
      List.filled_by(20, i => (6h * (i + 1), some(degrees(if i < 19 { 1_360 } else { 2_000 }))))
    )
    expect sensor_lines(south.since, "South") == [lower("+0.98", "13.60", "20.00")]
  })
}
