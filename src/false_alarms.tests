// Scenes in which an email that was sent turns out to have been about air.
import server/scenarios { kill, start }
import ./scenes { with_server }
import ./stories { always_warming, emailed_north, line_at_1m }

with scenarios

fn line_at_3m(rate: Str, first: Str, last: Str) -> Text {
  "Cable center, 0.50 m deep (3.00 m above the floor): {rate} °C a day, from {first} to {last} °C"
}

fn air_then_warming(hour: Int) -> List<Int?>? {
  [if hour < 0 { 200 } else { 1_500 + 25 * hour / 6 }]
}

test "an email about the jump from air to grain doesn't silence the new grain" {
  set_time_limit(120s)
  with_server(() => {
    north = emailed_north(air_then_warming)
    first = north.alerts().json_at("alerts.0")
    north.follow_until(1)
    north.record(0, -96)
    north.record(350, 0)
    north.follow_until(24)
    if each(false, true) {
      kill()
      start([])
    }

    north.follow_until(144)
    expect north.emailed()
      == [(0, line_at_1m("+2.00", "2.00", "15.00")), (48, line_at_1m("+1.00", "15.00", "17.00"))]
    expect north.alerts().json_at("alerts.1") == first
  })
}

fn warm_air_then_warming(hour: Int) -> List<Int?>? {
  [if hour < -6 { 1_000 } else if hour <= 0 { 2_300 } else { 1_000 + 100 * hour / 6 }]
}

test "an email about a few hours in warm air doesn't silence later warming" {
  set_time_limit(120s)
  with_server(() => {
    north = emailed_north(warm_air_then_warming)
    north.follow_until(2)
    north.record(0, -8)
    north.record(350, 1)
    north.follow_until(144)
    expect north.emailed()
      == [(0, line_at_1m("+3.64", "10.00", "23.00")), (12, line_at_1m("+0.57", "10.00", "12.00"))]
  })
}

test "an email that was true even without the air gets no second, though the window has changed" {
  set_time_limit(120s)
  with_server(() => {
    north = emailed_north(always_warming, first_hour: -66)
    north.follow_until(1)
    north.adjust(`{"window_days":5}`)
    north.record(0, -8)
    north.record(350, -4)
    north.follow_until(144)
    expect north.emailed() == [(0, line_at_1m("+1.00", "12.25", "15.00"))]
  })
}

test "an email wasn't about air if the level that said so has been corrected" {
  set_time_limit(120s)
  with_server(() => {
    north = emailed_north(air_then_warming)
    north.follow_until(1)
    north.record(0, -96)
    north.record(350, 0)
    north.follow_until(2)
    north.record(350, -96)
    north.follow_until(144)
    expect north.emailed() == [(0, line_at_1m("+2.00", "2.00", "15.00"))]
  })
}

fn air_above_warming(hour: Int) -> List<Int?>? {
  (try always_warming(hour)) + (try air_then_warming(hour))
}

test "an email can be about air for one of its sensors, and true of another" {
  set_time_limit(120s)
  with_server(() => {
    north = emailed_north(air_above_warming, heights_cm: [100, 300])
    north.follow_until(1)
    north.record(200, -96)
    north.record(350, 0)
    north.follow_until(144)
    expect north.emailed() == [
      (0, line_at_3m("+2.00", "2.00", "15.00") + "\n" + line_at_1m("+1.00", "12.25", "15.00")),
      (48, line_at_3m("+1.00", "15.00", "17.00")),
    ]
  })
}
