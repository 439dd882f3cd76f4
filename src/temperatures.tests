// Scenes about the first and last temperatures that a trend, an alert and its email give.
import server/scenarios { kill, set_peer, start, wait }
import ./scans { Celsius }
import ./scenes { Reading, figures, sensor_lines, upload, with_server }
import ./stories { Story, filled_north, line_at_1m, never_reads }

with scenarios

// Each pair is a time from hour 0, and what the sensor at 1 m read then.
type Taken = List<(Duration, Celsius?)>

const rising: Taken = [(-48h, 12), (-24h, 12.8), (0h, 13.6)]

const rising_line =
  "Cable center, 2.50 m deep (1.00 m above the floor): +0.80 °C a day, from 12.00 to 13.60 °C"

fn set_up_north() -> Story { filled_north(never_reads, [100, 200, 500]) }

// The other two sensors read 10 degrees.
fn Story.upload_taken(self, taken: Taken) {
  upload(@farmer, @bin, taken.map(((time, celsius)) => {
    Reading { cable: "center", at: @start + time, celsius: [celsius, 10, 10] }
  }))

  wait(1s)
}

fn Story.lines(self) -> List<Text> { sensor_lines(@since, "North") }

fn Story.trend(self, sensor: Int) -> Text { figures(@trends(), "sensors.{sensor}") }

fn Story.hotspot(self) -> Text { figures(@alerts(), "alerts.0.hotspots.0") }

test "the email, the alert and the trends say how warm the grain was and is" {
  with_server(() => {
    north = set_up_north()
    north.upload_taken(rising)
    expect north.lines() == [rising_line] and north.hotspot() == "80 12.00 13.60"
    expect [0, 1, 2].map(sensor => north.trend(sensor))
      == ["80 12.00 13.60", "0 10.00 10.00", "null null null"]
  })
}

test "a reading before the window isn't the first, nor a future one the last until it has come" {
  with_server(() => {
    north = set_up_north()
    north.upload_taken(rising + [(-73h, 30), (30m, 14)])
    expect north.trend(0) == "80 12.00 13.60"
    north.wait_until(1)
    expect north.trend(0) == "91 12.00 14.00"
    expect north.lines() == [rising_line] and north.hotspot() == "80 12.00 13.60"
  })
}

test "a temperature below zero has its minus sign" {
  with_server(() => {
    north = set_up_north()
    north.upload_taken([(-48h, -1.65), (-24h, -0.85), (0h, -0.05)])
    expect north.lines() == [line_at_1m("+0.80", "-1.65", "-0.05")]
    expect north.hotspot() == "80 -1.65 -0.05"
  })
}

test "a null is neither the first nor the last temperature of an email" {
  with_server(() => {
    north = set_up_north()
    north.upload_taken([(-60h, none), (-54h, 12), (-30h, 12.8), (-6h, 13.6), (0h, none)])
    expect north.lines() == [rising_line]
  })
}

test "the temperatures are real readings, and needn't be the coolest and the warmest" {
  with_server(() => {
    north = set_up_north()
    north.upload_taken([(-60h, 12), (-48h, 11), (-24h, 15), (0h, 14)])
    expect north.lines() == [line_at_1m("+1.22", "12.00", "14.00")]
  })
}

test "a sensor that misses a day has no temperatures" {
  with_server(() => {
    north = set_up_north()
    north.upload_taken([(-48h, 12), (0h, 13.6)])
    expect north.trends().text_at("sensors.0.status") == "missing_days"
    expect north.trend(0) == "null null null" and north.count_emails() == 0
  })
}

test "an upload doesn't change the temperatures of an email that waits, and nor does a restart" {
  set_time_limit(120s)
  with_server(() => {
    north = set_up_north()
    set_peer("smtp", :down)
    north.upload_taken(rising)
    north.wait_until(6)

    // Nor does one that replaces the alert's own readings, or comes before them.
    has_old_readings = each(false, true)
    if has_old_readings { north.upload_taken([(-60h, 11), (0h, 13.7)]) }
    north.upload_taken([(6h, 14.4)])
    north.wait_until(8)
    kill()
    start([])
    north.wait_until(10)
    if not has_old_readings { expect north.trend(0) == "98 12.00 14.40" }

    set_peer("smtp", :ok)
    north.wait_until(12)
    expect north.count_emails() == 1
    expect north.lines() == [rising_line] and north.hotspot() == "80 12.00 13.60"
  })
}

test "a late level takes a reading of air out of an email that waits, and out of its alert" {
  with_server(() => {
    north = set_up_north()
    set_peer("smtp", :down)
    north.upload_taken(rising + [(-60h, -5)])
    expect north.hotspot().ends_with(" -5.00 13.60")

    north.record(0, -70)
    north.record(350, -50)
    set_peer("smtp", :ok)
    wait(5m)
    expect north.lines() == [rising_line] and north.hotspot() == "80 12.00 13.60"
  })
}
