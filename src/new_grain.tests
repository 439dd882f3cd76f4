// Scenes in which a sensor comes out of the grain, and is buried again.
import server/scenarios { checkpoint, kill, set_peer, start, wait }
import ./scenes {
  add_filled_bin, add_two_cable_bin, ago, count_alerts, fill, hotspot_emails, sign_up, upload,
  warm_wall, warming, with_server,
}
import ./stories { Story, emailed_north, line_at_1m, read_north }

with scenarios

test "new grain gets its own email, but a reader that comes back doesn't" {
  set_time_limit(120s)
  with_server(() => {
    ann = sign_up("ann")
    north = add_filled_bin(ann)
    since = checkpoint()
    upload(ann, north, warming(80))
    wait(1m)
    is_emptied = each(true, false)
    if is_emptied { fill(ann, north, 0, ago(0s)) }
    wait(120h, jumps: 130)

    fill(ann, north, 350, ago(80h))
    upload(ann, north, warming(80))
    wait(1m)
    expect hotspot_emails(since).size == if is_emptied { 2 } else { 1 }
  })
}

// ## Fill levels that are recorded late

// The old grain reaches 20 degrees at hour 0. The new grain warms by a degree a day from hour 80.
fn old_then_new(hour: Int, sensor_count: Size) -> List<Int?>? {
  hundredths = if hour <= 0 { 2_000 + 20 * hour / 6 } else { 1_025 + 25 * (hour - 80) / 6 }
  List.filled(sensor_count, some(hundredths))
}

// The old grain's hotspot is emailed at hour 0, and nothing more is read until hour 80.
fn emailed_old_grain(heights_cm: List<Int> = [100]) -> Story {
  north = emailed_north(old_then_new(_, heights_cm.size), heights_cm, first_hour: -66)
  Story { ..north, first_followed: 80 }
}

test "new grain gets its own email when the levels are recorded late, in either order" {
  set_time_limit(120s)
  with_server(() => {
    north = emailed_old_grain()
    north.follow_until(74)
    for (level_cm, hour) in each([(0, 2), (350, 74)], [(350, 74), (0, 2)]) {
      north.record(level_cm, hour)
      wait(1m)
    }

    north.follow_until(127)
    expect north.count_emails() == 1
    north.follow_until(128)
    expect north.count_emails() == 2
    expect north.hotspot_emails()[1]
      .contains("Cable center, 2.50 m deep (1.00 m above the floor): +1.00 °C a day")
    north.follow_until(218)
    expect north.count_emails() == 2

    // Neither the same spell nor one before the alert counts for a third.
    for (level_cm, hour) in [(0, 2), (350, 74), (0, -200), (350, -150)] {
      north.record(level_cm, hour)
      wait(1m)
    }

    kill()
    start([])
    wait(2h)
    expect north.count_emails() == 2
  })
}

test "new grain that's already flagged is emailed as soon as the levels are recorded" {
  set_time_limit(120s)
  with_server(() => {
    north = emailed_old_grain()
    north.follow_until(200)
    north.record(0, 2)
    wait(1m)
    expect north.count_emails() == 1
    north.record(350, 74)
    expect north.count_emails() == 2
    north.follow_until(218)
    expect north.count_emails() == 2
  })
}

test "a spell above the grain has to last a full day, even if the server was down for it" {
  set_time_limit(120s)
  with_server(() => {
    north = emailed_old_grain()
    is_down = each(false, true)
    if is_down { kill() }
    north.follow_until(74)
    if is_down { start([]) }
    (early_by, expected) = each((0m, 2), (1m, 1))
    north.record(0, 2)
    wait(1m)
    north.record(350, 26, early_by)
    north.follow_until(218)
    expect north.count_emails() == expected
  })
}

test "an emptying that's corrected doesn't end a hotspot" {
  set_time_limit(120s)
  with_server(() => {
    north = emailed_old_grain()
    north.follow_until(74)
    north.record(0, 2)
    wait(1m)
    north.record(350, 74)
    north.follow_until(75)
    north.record(350, 2)
    north.follow_until(218)
    expect north.count_emails() == 1
  })
}

test "a sensor that stayed buried keeps its hotspot" {
  set_time_limit(120s)
  with_server(() => {
    north = emailed_old_grain([100, 300])
    north.follow_until(74)
    north.record(200, 2)
    wait(1m)
    north.record(350, 74)
    north.follow_until(218)
    expect north.count_emails() == 2

    [first, second] = north.hotspot_emails() else panic("there are two")
    expect first.contains("2.50 m deep") and first.contains("0.50 m deep")
    expect second.contains("0.50 m deep (3.00 m above the floor)")
    expect not second.contains("2.50 m deep")
  })
}

test "new grain on a second cable is emailed, and the next bin's old hotspot isn't" {
  set_time_limit(120s)
  with_server(() => {
    ann = sign_up("ann")
    (north, south) = (add_two_cable_bin(ann, "North"), add_two_cable_bin(ann, "South"))
    for bin in [north, south] { warm_wall(ann, bin) }
    wait(80h, jumps: 81)

    since = checkpoint()
    fill(ann, north, 200, ago(78h))
    fill(ann, north, 350, ago(54h))
    for bin in [north, south] { warm_wall(ann, bin) }
    expect [north, south].map(bin => count_alerts(ann, bin)) == [2, 1]

    [email] = hotspot_emails(since) else panic("there should be one email")
    expect email.header("subject") == "Hotspot in bin North"
    expect email.contains("Cable wall, 0.50 m deep (3.00 m above the floor): +1.00 °C a day")
  })
}

test "new grain's email waits for the relay, and is withdrawn if the emptying is corrected" {
  set_time_limit(120s)
  with_server(() => {
    north = emailed_old_grain()
    north.follow_until(128)
    set_peer("smtp", :down)
    north.record(0, 2)
    north.record(350, 74)
    expect north.count_alerts() == 2

    (level_cm, expected) = each((350, 1), (50, 2))
    north.record(level_cm, 2)
    set_peer("smtp", :ok)
    north.follow_until(134)
    expect north.count_emails() == expected
  })
}

test "a spell that only seemed long to the checks doesn't end a hotspot" {
  set_time_limit(120s)
  with_server(() => {
    north = emailed_old_grain()
    north.follow_until(2)
    north.record(0, 2)
    north.follow_until(28)
    (refilled, early_by, expected) = each((26, 0m, 2), (26, 1m, 1), (2, 0m, 1))
    north.record(350, refilled, early_by)
    north.follow_until(134)
    expect north.count_emails() == expected
  })
}

test "time in the air completes a watched day, unless a late level buries the sensor then" {
  set_time_limit(120s)
  with_server(() => {
    north = emailed_old_grain()
    north.adjust(`{"threshold_hundredths_per_day":90}`)
    north.follow_until(14)
    north.record(0, 14)
    north.follow_until(28)
    (refilled, expected) = each((26, 2), (22, 1))
    north.record(350, refilled)
    north.follow_until(134)
    expect north.count_emails() == expected
  })
}

// ## A refill with warmer grain

fn refilled_then_heating(hour: Int) -> List<Int?>? {
  [if hour <= 24 { 500 } else { 2_000 + 48 * max(hour - 72, 0) / 6 }]
}

test "a trend starts afresh after a full day out of the grain" {
  set_time_limit(120s)
  with_server(() => {
    north = read_north(refilled_then_heating)
    expect north.count_alerts() == 0
    for (level_cm, hour) in [(0, each(1, 2)), (350, 26)] {
      north.follow_until(hour)
      north.record(level_cm, hour)
    }

    for hour in 26..=78 {
      north.follow_until(hour)
      expect north.trends().text_at("sensors.0.status")
        == if hour < 78 { "missing_days" } else { "below_threshold" }
    }

    north.follow_until(300)
    expect north.emailed() == [(90, line_at_1m("+0.45", "20.00", "21.44"))]
  })
}

test "after under a day in the air, the step to warmer grain is emailed, and holds back the next" {
  set_time_limit(120s)
  with_server(() => {
    north = read_north(refilled_then_heating)
    expect north.count_alerts() == 0
    for (level_cm, hour) in [(0, 3), (350, 26)] {
      north.follow_until(hour)
      north.record(level_cm, hour)
    }

    north.follow_until(300)
    expect north.emailed() == [(30, line_at_1m("+5.00", "5.00", "20.00"))]
  })
}

fn unread_while_empty(hour: Int) -> List<Int?>? {
  if 0 < hour <= 24 { none } else { refilled_then_heating(hour) }
}

test "an email whose trend spanned a day out of the grain was a false alarm, with no air read" {
  set_time_limit(120s)
  with_server(() => {
    north = read_north(unread_while_empty)
    expect north.count_alerts() == 0
    north.follow_until(31)
    north.record(0, 1)
    north.record(350, 26)
    north.follow_until(300)
    expect north.emailed()
      == [(30, line_at_1m("+5.00", "5.00", "20.00")), (90, line_at_1m("+0.45", "20.00", "21.44"))]
  })
}
