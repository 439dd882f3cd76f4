import server/scenarios { Checkpoint, Reply, TestClient, checkpoint, kill, set_peer, start, wait }
import ./scenes {
  Reading, add_filled_bin, add_two_cable_bin, ago, count_alerts, degrees, delivery, figures, fill,
  hotspot_emails, sensor_lines, sign_up, upload, warm_wall, warming, with_server,
}
import ./stories {
  Story, always_warming, emailed_north, filled_north, line_at_1m, never_reads, reaches_twenty,
  read_north,
}

with scenarios

test "the farmer gets one email, which leaves out the sensor in the air" {
  with_server(() => {
    (ann, _) = (sign_up("ann"), sign_up("bo"))
    north = add_filled_bin(ann)
    since = checkpoint()
    tasks.each_index(4, _ => upload(ann, north, warming(80)))
    wait(5s)
    kill()
    start([])
    wait(3h, jumps: 10)

    [email] = hotspot_emails(since) else panic("there should be one email")
    expect since.places_reached("m deep") == [:mail("ann@example.com")]
    expect email.header("subject") == "Hotspot in bin North"
    expect email.contains("Cable center, 2.50 m deep (1.00 m above the floor): +0.80 °C a day")
    expect not email.contains("5.00 m")
    expect delivery(ann, north) == "sent"
  })
}

// Reads the center cable every six hours, while it changes by this much each time.
fn follow_grain(farmer: TestClient, bin: Str, edit hundredths: Int, step: Int, days: Int) {
  for _ in 0..4 * days {
    wait(6h, jumps: 7)
    hundredths += step
    upload(farmer, bin, [
      Reading { cable: "center", at: ago(0s), celsius: [degrees(hundredths), 0] },
    ])
  }
}

test "a second email takes a calm day in between" {
  set_time_limit(120s)
  with_server(() => {
    ann = sign_up("ann")
    north = add_filled_bin(ann)
    since = checkpoint()
    upload(ann, north, warming(80))
    var hundredths = 2_000
    follow_grain(ann, north, edit hundredths, 20, 2)

    // After two level days, the trend has been below the threshold for less than one.
    level_days = each(2, 3)
    follow_grain(ann, north, edit hundredths, 0, level_days)
    expect ann.get("{north}/trends").text_at("sensors.0.status") == "below_threshold"
    expect hotspot_emails(since).size == 1

    follow_grain(ann, north, edit hundredths, 300, 1)
    expect hotspot_emails(since).size == if level_days == 2 { 1 } else { 2 }
  })
}

test "new grain gets its own email, but a reader that comes back doesn't" {
  set_time_limit(120s)
  with_server(() => {
    ann = sign_up("ann")
    north = add_filled_bin(ann)
    since = checkpoint()
    upload(ann, north, warming(80))
    wait(1m)
    is_emptied = each(true, false)
    if is_emptied { fill(ann, north, 0, ago(0s)) }
    wait(120h, jumps: 130)

    fill(ann, north, 350, ago(80h))
    upload(ann, north, warming(80))
    wait(1m)
    expect hotspot_emails(since).size == if is_emptied { 2 } else { 1 }
  })
}

test "the email outlasts a relay that's down or refuses it, and a restart" {
  set_time_limit(120s)
  with_server(() => {
    ann = sign_up("ann")
    north = add_filled_bin(ann)
    set_peer("smtp", each(:down, :status(451), :status(550)))
    upload(ann, north, warming(80))
    wait(100h, jumps: 20)
    kill()
    start([])
    wait(1m)
    expect delivery(ann, north) == "waiting"

    since = checkpoint()
    set_peer("smtp", :ok)
    wait(3h, jumps: 20)
    expect hotspot_emails(since).size == 1 and delivery(ann, north) == "sent"
  })
}

test "whatever fails, the email is sent at most once, and one that's lost is shown as unconfirmed" {
  set_time_limit(5m)
  with_server(() => {
    ann = sign_up("ann")
    north = add_filled_bin(ann)
    readings = warming(80)
    since = checkpoint()
    simulate(() => {
      _ = ann.post("{north}/readings", scenes.upload_body(readings))
      wait(2s)
    })

    upload(ann, north, readings)
    wait(2h, jumps: 10)
    expect ann.get("{north}/alerts").int_at("alerts.size") == 1
    match delivery(ann, north) {
      "sent" => expect hotspot_emails(since).size == 1
      else => expect delivery(ann, north) == "unconfirmed" and hotspot_emails(since).size <= 1
    }
  })
}

// ## Fill levels that are recorded late

// The old grain reaches 20 degrees at hour 0. The new grain warms by a degree a day from hour 80.
fn old_then_new(hour: Int, sensor_count: Size) -> List<Int?>? {
  hundredths = if hour <= 0 { 2_000 + 20 * hour / 6 } else { 1_025 + 25 * (hour - 80) / 6 }
  List.filled(sensor_count, some(hundredths))
}

// The old grain's hotspot is emailed at hour 0, and nothing more is read until hour 80.
fn emailed_old_grain(heights_cm: List<Int> = [100]) -> Story {
  north = emailed_north(old_then_new(_, heights_cm.size), heights_cm, first_hour: -66)
  Story { ..north, first_followed: 80 }
}

test "new grain gets its own email when the levels are recorded late, in either order" {
  set_time_limit(120s)
  with_server(() => {
    north = emailed_old_grain()
    north.follow_until(74)
    for (level_cm, hour) in each([(0, 2), (350, 74)], [(350, 74), (0, 2)]) {
      north.record(level_cm, hour)
      wait(1m)
    }

    north.follow_until(127)
    expect north.count_emails() == 1
    north.follow_until(128)
    expect north.count_emails() == 2
    expect north.hotspot_emails()[1]
      .contains("Cable center, 2.50 m deep (1.00 m above the floor): +1.00 °C a day")
    north.follow_until(218)
    expect north.count_emails() == 2

    // Neither the same spell nor one before the alert counts for a third.
    for (level_cm, hour) in [(0, 2), (350, 74), (0, -200), (350, -150)] {
      north.record(level_cm, hour)
      wait(1m)
    }

    kill()
    start([])
    wait(2h)
    expect north.count_emails() == 2
  })
}

test "new grain that's already flagged is emailed as soon as the levels are recorded" {
  set_time_limit(120s)
  with_server(() => {
    north = emailed_old_grain()
    north.follow_until(200)
    north.record(0, 2)
    wait(1m)
    expect north.count_emails() == 1
    north.record(350, 74)
    expect north.count_emails() == 2
    north.follow_until(218)
    expect north.count_emails() == 2
  })
}

test "a spell above the grain has to last a full day, even if the server was down for it" {
  set_time_limit(120s)
  with_server(() => {
    north = emailed_old_grain()
    is_down = each(false, true)
    if is_down { kill() }
    north.follow_until(74)
    if is_down { start([]) }
    (early_by, expected) = each((0m, 2), (1m, 1))
    north.record(0, 2)
    wait(1m)
    north.record(350, 26, early_by)
    north.follow_until(218)
    expect north.count_emails() == expected
  })
}

test "an emptying that's corrected doesn't end a hotspot" {
  set_time_limit(120s)
  with_server(() => {
    north = emailed_old_grain()
    north.follow_until(74)
    north.record(0, 2)
    wait(1m)
    north.record(350, 74)
    north.follow_until(75)
    north.record(350, 2)
    north.follow_until(218)
    expect north.count_emails() == 1
  })
}

test "a sensor that stayed buried keeps its hotspot" {
  set_time_limit(120s)
  with_server(() => {
    north = emailed_old_grain([100, 300])
    north.follow_until(74)
    north.record(200, 2)
    wait(1m)
    north.record(350, 74)
    north.follow_until(218)
    expect north.count_emails() == 2

    [first, second] = north.hotspot_emails() else panic("there are two")
    expect first.contains("2.50 m deep") and first.contains("0.50 m deep")
    expect second.contains("0.50 m deep (3.00 m above the floor)")
    expect not second.contains("2.50 m deep")
  })
}

test "new grain on a second cable is emailed, and the next bin's old hotspot isn't" {
  set_time_limit(120s)
  with_server(() => {
    ann = sign_up("ann")
    (north, south) = (add_two_cable_bin(ann, "North"), add_two_cable_bin(ann, "South"))
    for bin in [north, south] { warm_wall(ann, bin) }
    wait(80h, jumps: 81)

    since = checkpoint()
    fill(ann, north, 200, ago(78h))
    fill(ann, north, 350, ago(54h))
    for bin in [north, south] { warm_wall(ann, bin) }
    expect [north, south].map(bin => count_alerts(ann, bin)) == [2, 1]

    [email] = hotspot_emails(since) else panic("there should be one email")
    expect email.header("subject") == "Hotspot in bin North"
    expect email.contains("Cable wall, 0.50 m deep (3.00 m above the floor): +1.00 °C a day")
  })
}

test "new grain's email waits for the relay, and is withdrawn if the emptying is corrected" {
  set_time_limit(120s)
  with_server(() => {
    north = emailed_old_grain()
    north.follow_until(128)
    set_peer("smtp", :down)
    north.record(0, 2)
    north.record(350, 74)
    expect north.count_alerts() == 2

    (level_cm, expected) = each((350, 1), (50, 2))
    north.record(level_cm, 2)
    set_peer("smtp", :ok)
    north.follow_until(134)
    expect north.count_emails() == expected
  })
}

test "a spell that only seemed long to the checks doesn't end a hotspot" {
  set_time_limit(120s)
  with_server(() => {
    north = emailed_old_grain()
    north.follow_until(2)
    north.record(0, 2)
    north.follow_until(28)
    (refilled, early_by, expected) = each((26, 0m, 2), (26, 1m, 1), (2, 0m, 1))
    north.record(350, refilled, early_by)
    north.follow_until(134)
    expect north.count_emails() == expected
  })
}

test "time in the air completes a calm day, unless it turns out not to have been" {
  set_time_limit(120s)
  with_server(() => {
    north = emailed_old_grain()
    north.adjust(`{"threshold_hundredths_per_day":90}`)
    north.follow_until(14)
    north.record(0, 14)
    north.follow_until(28)
    (refilled, expected) = each((26, 2), (22, 1))
    north.record(350, refilled)
    north.follow_until(134)
    expect north.count_emails() == expected
  })
}

// ## A refill with warmer grain

fn refilled_then_heating(hour: Int) -> List<Int?>? {
  [if hour <= 24 { 500 } else { 2_000 + 48 * max(hour - 72, 0) / 6 }]
}

test "a trend starts afresh after a full day out of the grain" {
  set_time_limit(120s)
  with_server(() => {
    north = read_north(refilled_then_heating)
    expect north.count_alerts() == 0
    for (level_cm, hour) in [(0, each(1, 2)), (350, 26)] {
      north.follow_until(hour)
      north.record(level_cm, hour)
    }

    for hour in 26..=78 {
      north.follow_until(hour)
      expect north.trends().text_at("sensors.0.status")
        == if hour < 78 { "missing_days" } else { "below_threshold" }
    }

    north.follow_until(300)
    expect north.emailed() == [(90, line_at_1m("+0.45", "20.00", "21.44"))]
  })
}

test "after a shorter spell, the step to warmer grain is emailed, and holds back the next" {
  set_time_limit(120s)
  with_server(() => {
    north = read_north(refilled_then_heating)
    expect north.count_alerts() == 0
    for (level_cm, hour) in [(0, 3), (350, 26)] {
      north.follow_until(hour)
      north.record(level_cm, hour)
    }

    north.follow_until(300)
    expect north.emailed() == [(30, line_at_1m("+5.00", "5.00", "20.00"))]
  })
}

fn unread_while_empty(hour: Int) -> List<Int?>? {
  if 0 < hour <= 24 { none } else { refilled_then_heating(hour) }
}

test "an email whose trend spanned a day out of the grain was about air, though none was read" {
  set_time_limit(120s)
  with_server(() => {
    north = read_north(unread_while_empty)
    expect north.count_alerts() == 0
    north.follow_until(31)
    north.record(0, 1)
    north.record(350, 26)
    north.follow_until(300)
    expect north.emailed()
      == [(30, line_at_1m("+5.00", "5.00", "20.00")), (90, line_at_1m("+0.45", "20.00", "21.44"))]
  })
}

// ## A long wait for the relay

test "an email waits over a week for the relay, though the reader has stopped" {
  set_time_limit(120s)
  with_server(() => {
    north = filled_north(always_warming)
    set_peer("smtp", :down)
    north.upload(-66, 0)
    expect north.count_alerts() == 1

    north.wait_until(200)
    expect north.hotspot_emails().is_empty()

    set_peer("smtp", :ok)
    north.wait_until(202)
    expect north.emailed() == [(0, line_at_1m("+1.00", "12.25", "15.00"))]
  })
}

// ## A hotspot that cools unwatched

// It's steady from hour 0 to `last_steady`, and then rises by `step` at each reading.
fn heats_again(hour: Int, last_steady: Int, step: Int) -> List<Int?>? {
  if hour <= 0 { reaches_twenty(hour) } else { [2_000 + step * max(hour - last_steady, 0) / 6] }
}

const first_email: (Int, Text) = (0, line_at_1m("+0.80", "17.80", "20.00"))

test "a hotspot ends though the server is off for four hours each night" {
  set_time_limit(120s)
  with_server(() => {
    north = emailed_north(heats_again(_, 240, 48))
    for midnight in 0..336 by 24 {
      north.follow_until(midnight + 1)
      kill()
      north.follow_until(midnight + 5)
      start([])
    }

    north.follow_until(336)
    expect north.emailed() == [first_email, (258, line_at_1m("+0.39", "20.00", "21.44"))]
  })
}

test "a hotspot ends though its calm days are uploaded only with the next warming" {
  set_time_limit(120s)
  with_server(() => {
    north = emailed_north(heats_again(_, 240, 48))
    north.wait_until(288)
    north.upload(6, 288)
    north.follow_until(336)
    expect north.emailed() == [first_email, (288, line_at_1m("+1.53", "20.00", "23.84"))]
  })
}

test "a hotspot ends though the reader uploads once a day, three hours late" {
  set_time_limit(120s)
  with_server(() => {
    north = emailed_north(heats_again(_, 240, 48))
    for midnight in 24..=336 by 24 {
      north.wait_until(midnight + 3)
      north.upload(midnight - 18, midnight)
    }

    expect north.emailed() == [first_email, (267, line_at_1m("+0.60", "20.00", "21.92"))]
  })
}

test "a hotspot ends if late readings show 24 calm hours, and not if they show 18" {
  set_time_limit(120s)
  with_server(() => {
    last_steady = each(60, 54)
    north = emailed_north(heats_again(_, last_steady, 300))
    north.wait_until(120)
    north.upload(6, 120)
    second = (120, line_at_1m("+11.54", "20.00", "50.00"))
    expect north.emailed() == if last_steady == 60 { [first_email, second] } else { [first_email] }
  })
}
