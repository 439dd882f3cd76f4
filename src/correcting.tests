// Scenes in which a level is recorded while an email waits for the relay.
import server/scenarios { checkpoint, set_peer, wait }
import ./scenes {
  Reading, add_filled_bin, add_two_cable_bin, ago, count_alerts, degrees, delivery, fill,
  hotspot_emails, sensor_lines, sign_up, upload, warm_wall, warming, with_server,
}
import ./stories { filled_north, line_at_1m, reaches_twenty }

with scenarios

test "an email that's still waiting follows a fill level that's recorded late" {
  with_server(() => {
    ann = sign_up("ann")
    north = add_filled_bin(ann)
    set_peer("smtp", :down)
    upload(ann, north, warming(80))
    expect count_alerts(ann, north) == 1

    since = checkpoint()
    level_cm = each(50, 200)
    fill(ann, north, level_cm, ago(100h))
    set_peer("smtp", :ok)
    wait(5m)
    is_buried = level_cm == 200
    expect hotspot_emails(since).map(email => email.contains("1.00 m deep"))
      == if is_buried { [true] } else { [] }
    expect count_alerts(ann, north) == hotspot_emails(since).size
  })
}

test "a late level doesn't lose a waiting email, though the reader has since gone silent" {
  set_time_limit(120s)
  with_server(() => {
    ann = sign_up("ann")
    north = add_filled_bin(ann)
    set_peer("smtp", :down)
    upload(ann, north, warming(80))
    expect count_alerts(ann, north) == 1

    since = checkpoint()
    fill(ann, north, 200, ago(100h))
    wait(25h, jumps: 26)
    set_peer("smtp", :ok)
    wait(2h, jumps: 10)
    expect hotspot_emails(since).map(email => email.contains("Cable center, 1.00 m deep")) == [true]
    expect count_alerts(ann, north) == 1 and delivery(ann, north) == "sent"
  })
}

test "taking grain out after a hotspot has started doesn't withdraw its email" {
  with_server(() => {
    ann = sign_up("ann")
    north = add_filled_bin(ann)
    set_peer("smtp", :down)
    upload(ann, north, warming(80))
    expect count_alerts(ann, north) == 1

    since = checkpoint()
    fill(ann, north, 0, ago(0s))
    set_peer("smtp", :ok)
    wait(5m)
    expect hotspot_emails(since).size == 1
  })
}

test "a late level corrects the depth of a waiting alert on a second cable" {
  with_server(() => {
    ann = sign_up("ann")
    north = add_two_cable_bin(ann, "North")
    set_peer("smtp", :down)
    warm_wall(ann, north)
    expect count_alerts(ann, north) == 1

    since = checkpoint()
    fill(ann, north, 500, ago(100h))
    set_peer("smtp", :ok)
    wait(5m)
    expect hotspot_emails(since).map(email => email.contains("Cable wall, 2.00 m deep")) == [true]
    expect count_alerts(ann, north) == 1
  })
}

test "new settings don't lose a waiting email that a late level has judged again" {
  set_time_limit(120s)
  with_server(() => {
    north = filled_north(reaches_twenty)
    set_peer("smtp", :down)
    north.upload(-66, 0)
    expect north.count_alerts() == 1

    north.wait_until(1)
    change = each(`{"window_days":5}`, `{"threshold_hundredths_per_day":100}`)
    north.adjust(change)
    north.record(360, -1)
    north.wait_until(10)

    set_peer("smtp", :ok)
    north.wait_until(12)
    expect north.emailed()
      == [(0, line_at_1m("+0.80", "17.80", "20.00").replace("2.50 m", "2.60 m"))]
  })
}

type HoursAgo = Int where 0 <= it <= 80
type LevelStep = Int where 0 <= it <= 4
type LateLevels = List<(HoursAgo, LevelStep)> where it.size <= 4
type Sequel = nothing | reader_stops | grain_cools | bin_is_emptied

// Both cables warm ever faster, so each reading that's left out changes the rate.
fn quickening(end: Moment) -> List<Reading> {
  List.filled_by(12, i => i).flat_map(i => {
    celsius = degrees(1_000 + 5 * (11 - i) * (11 - i))
    ["center", "wall"].map(cable => Reading { cable, at: end - 6h * i, celsius: [celsius] })
  })
}

test "an email that waited says what it would have, had the levels been recorded on time" (
  levels: LateLevels,
  sequel: Sequel,
) {
  set_time_limit(120s)
  with_server(() => {
    ann = sign_up("ann")
    (timely, late) = (add_two_cable_bin(ann, "Timely"), add_two_cable_bin(ann, "Late"))
    (since, end) = (checkpoint(), ago(0s))
    for (hours, step) in levels { fill(ann, timely, 100 * step, end - 1h * hours) }
    upload(ann, timely, quickening(end))
    wait(5s)
    expected = sensor_lines(since, "Timely")

    set_peer("smtp", :down)
    upload(ann, late, quickening(end))
    expect count_alerts(ann, late) == 1
    wait(2h, jumps: 3)
    match sequel {
      :nothing => {}
      :reader_stops => wait(24h, jumps: 3)
      :grain_cools => upload(ann, late, ["center", "wall"].map(cable => {
        Reading { cable, at: ago(0s), celsius: [-30] }
      }))
      :bin_is_emptied => fill(ann, late, 0, ago(0s))
    }

    for (hours, step) in levels { fill(ann, late, 100 * step, end - 1h * hours) }
    set_peer("smtp", :ok)
    wait(2h, jumps: 3)
    expect sensor_lines(since, "Late") == expected
  })
}

// With these levels, only the windows that end 18 to 24 hours after the alert have every day.
test "a late level has an alert's own window judged again, and not those that followed it" {
  set_time_limit(120s)
  with_server(() => {
    ann = sign_up("ann")
    north = add_two_cable_bin(ann, "North")
    (since, end) = (checkpoint(), ago(0s))
    set_peer("smtp", :down)
    upload(ann, north, quickening(end))
    expect count_alerts(ann, north) == 1

    wait(26h, jumps: 6)
    fill(ann, north, 0, end - 66h)
    fill(ann, north, 100, end - 30h)
    set_peer("smtp", :ok)
    wait(2h, jumps: 3)
    expect hotspot_emails(since).is_empty() and count_alerts(ann, north) == 0
  })
}

test "a sensor that's taken out of an alert gets its own email later, and the other gets no second" {
  set_time_limit(120s)
  with_server(() => {
    ann = sign_up("ann")
    north = add_two_cable_bin(ann, "North")
    (since, end) = (checkpoint(), ago(0s))
    set_peer("smtp", :down)
    upload(ann, north, quickening(end))
    expect count_alerts(ann, north) == 1

    fill(ann, north, 200, end - 100h)
    set_peer("smtp", :ok)
    wait(5m)
    center: Text =
      "Cable center, 1.00 m deep (1.00 m above the floor): +2.20 °C a day, from 10.00 to 16.05 °C"
    expect sensor_lines(since, "North") == [center]

    fill(ann, north, 350, end - 100h)
    expect count_alerts(ann, north) == 2
    expect sensor_lines(since, "North") == [
      center,
      "Cable wall, 0.50 m deep (3.00 m above the floor): +2.20 °C a day, from 10.00 to 16.05 °C",
    ]
  })
}
