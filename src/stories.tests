// A story follows one of Ann's bins through a scene, on its one cable, `center`. Times are in hours
// from the story's start.
import json
import time
import server/scenarios { Checkpoint, OutgoingCall, Reply, TestClient, checkpoint, wait }
import ./scenes { Reading, ago, degrees, sign_up }

// What each sensor reads at an hour, in hundredths of a degree. It's none while the reader is off.
pub type Reader = fn(Int) -> List<Int?>?

pub fn never_reads(_hour: Int) -> List<Int?>? { none }

pub fn always_warming(hour: Int) -> List<Int?>? { [1_500 + 25 * hour / 6] }

pub fn reaches_twenty(hour: Int) -> List<Int?>? { [2_000 + 20 * hour / 6] }

// The cable is read every six hours. `follow_until` begins with the reading at `first_followed`.
pub data Story {
  farmer: TestClient,
  bin: Text,
  start: Moment,
  since: Checkpoint,
  reader: Reader,
  first_followed: Int = 6,
}

// Hour 0 is now.
pub fn Story.new(farmer: TestClient, bin: Str, take reader: Reader) -> Story {
  Story { farmer, bin, start: ago(0s), since: checkpoint(), reader }
}

// Ann signs up and adds North, which has a window of 3 days and no level yet. `settings` is more
// JSON fields, each followed by a comma.
pub fn empty_north(take reader: Reader, heights_cm: List<Int>, settings: Str = "") -> Story {
  farmer = sign_up("ann")
  body = `{"name":"North","window_days":3,`
    + settings
    + `"cables":[{"name":"center","sensor_heights_cm":HEIGHTS}]}`

  added = farmer.post("/bins", body.replace("HEIGHTS", json.encode(heights_cm)))
  Story(farmer, "/bins/{added.text_at("id")}", reader)
}

// North has long been filled to 3.5 m.
pub fn filled_north(take reader: Reader, heights_cm: List<Int> = [100]) -> Story {
  story = empty_north(reader, heights_cm)
  story.record(350, -240)
  story
}

// North is filled, and its readings from hour -96 to hour 0 have been uploaded together.
pub fn read_north(take reader: Reader, heights_cm: List<Int> = [100]) -> Story {
  story = filled_north(reader, heights_cm)
  story.upload(-96, 0)
  story
}

// North's readings from `first_hour` to hour 0 have raised an alert, and it has been emailed.
pub fn emailed_north(
  take reader: Reader,
  heights_cm: List<Int> = [100],
  first_hour: Int = -96,
) -> Story {
  story = filled_north(reader, heights_cm)
  story.upload(first_hour, 0)
  expect story.count_emails() == 1
  story
}

// ## What happens

pub fn Story.hour(self, hour: Int) -> Moment { @start + 1h * hour }

pub fn Story.wait_until(self, hour: Int) {
  left = @hour(hour) - ago(0s)
  if left > 0s { wait(left, jumps: left.seconds() / 3_600 + 1) }
}

pub fn Story.record(self, level_cm: Int, hour: Int, early_by: Duration = 0s) {
  scenes.fill(@farmer, @bin, level_cm, @hour(hour) - early_by)
}

pub fn Story.adjust(self, settings: Str) { expect @farmer.patch(@bin, settings).status() == 200 }

// Uploads the readings of these hours together.
pub fn Story.upload(self, first: Int, last: Int) {
  var readings = List<Reading>()
  for hour in first..=last by 6 {
    given = @reader(hour) else continue
    celsius = given.map(hundredths => hundredths.map(it => degrees(it)))
    readings.push(Reading { cable: "center", at: @hour(hour), celsius })
  }

  if not readings.is_empty() { scenes.upload(@farmer, @bin, readings) }
}

// Uploads the readings as they're taken.
pub fn Story.follow_until(self, last: Int) {
  for hour in @first_followed..=last by 6 {
    if @hour(hour) <= ago(0s) or @reader(hour) is none { continue }
    @wait_until(hour)
    @upload(hour, hour)
  }

  @wait_until(last)
}

// ## What Ann sees

pub fn Story.trends(self) -> Reply { @farmer.get("{@bin}/trends") }
pub fn Story.alerts(self) -> Reply { @farmer.get("{@bin}/alerts") }
pub fn Story.count_alerts(self) -> Int { scenes.count_alerts(@farmer, @bin) }
pub fn Story.hotspot_emails(self) -> List<OutgoingCall> { scenes.hotspot_emails(@since) }

// Every alert that's listed has to have had its email.
pub fn Story.count_emails(self) -> Int {
  alerts = @count_alerts()
  expect @hotspot_emails().size == alerts
  alerts
}

// The hour of each hotspot's email, and what it said of each sensor.
pub fn Story.emailed(self) -> List<(Int, Text)> {
  count = @count_emails()
  alerts = @alerts()
  List.filled_by(count, i => {
    at = time.parse_moment(alerts.text_at("alerts.{count - 1 - i}.at")) else panic("it's a time")
    ((at - @start).seconds() / 3_600, scenes.listed(@hotspot_emails()[i]))
  })
}

// An email's line about the sensor at 1 m, under a level of 3.5 m.
pub fn line_at_1m(rate: Str, first: Str, last: Str) -> Text {
  "Cable center, 2.50 m deep (1.00 m above the floor): {rate} °C a day, from {first} to {last} °C"
}
