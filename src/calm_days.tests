// Scenes in which a hotspot ends because its grain stops warming.
import server/scenarios { TestClient, checkpoint, kill, start, wait }
import ./scenes {
  Reading, add_filled_bin, ago, degrees, hotspot_emails, sign_up, upload, warming, with_server,
}
import ./stories { emailed_north, line_at_1m, reaches_twenty, read_north }

with scenarios

// Reads the center cable every six hours, while it changes by this much each time.
fn follow_grain(farmer: TestClient, bin: Str, edit hundredths: Int, step: Int, days: Int) {
  for _ in 0..4 * days {
    wait(6h, jumps: 7)
    hundredths += step
    upload(farmer, bin, [
      Reading { cable: "center", at: ago(0s), celsius: [degrees(hundredths), 0] },
    ])
  }
}

test "a second email takes a calm day in between" {
  set_time_limit(120s)
  with_server(() => {
    ann = sign_up("ann")
    north = add_filled_bin(ann)
    since = checkpoint()
    upload(ann, north, warming(80))
    var hundredths = 2_000
    follow_grain(ann, north, edit hundredths, 20, 2)

    // After two level days, the trend has been below the threshold for less than one.
    level_days = each(2, 3)
    follow_grain(ann, north, edit hundredths, 0, level_days)
    expect ann.get("{north}/trends").text_at("sensors.0.status") == "below_threshold"
    expect hotspot_emails(since).size == 1

    follow_grain(ann, north, edit hundredths, 300, 1)
    expect hotspot_emails(since).size == if level_days == 2 { 1 } else { 2 }
  })
}

// ## A hotspot that cools unwatched

// It's steady from hour 0 to `last_steady`, and then rises by `step` at each reading.
fn heats_again(hour: Int, last_steady: Int, step: Int) -> List<Int?>? {
  if hour <= 0 { reaches_twenty(hour) } else { [2_000 + step * max(hour - last_steady, 0) / 6] }
}

const first_email: (Int, Text) = (0, line_at_1m("+0.80", "17.80", "20.00"))

test "a hotspot ends though the server is off for four hours each night" {
  set_time_limit(120s)
  with_server(() => {
    north = emailed_north(heats_again(_, 240, 48))
    for midnight in 0..336 by 24 {
      north.follow_until(midnight + 1)
      kill()
      north.follow_until(midnight + 5)
      start([])
    }

    north.follow_until(336)
    expect north.emailed() == [first_email, (258, line_at_1m("+0.39", "20.00", "21.44"))]
  })
}

test "a hotspot ends though its calm days are uploaded only with the next warming" {
  set_time_limit(120s)
  with_server(() => {
    north = emailed_north(heats_again(_, 240, 48))
    north.wait_until(288)
    north.upload(6, 288)
    north.follow_until(336)
    expect north.emailed() == [first_email, (288, line_at_1m("+1.53", "20.00", "23.84"))]
  })
}

test "a hotspot ends though the reader uploads once a day, three hours late" {
  set_time_limit(120s)
  with_server(() => {
    north = emailed_north(heats_again(_, 240, 48))
    for midnight in 24..=336 by 24 {
      north.wait_until(midnight + 3)
      north.upload(midnight - 18, midnight)
    }

    expect north.emailed() == [first_email, (267, line_at_1m("+0.60", "20.00", "21.92"))]
  })
}

test "a hotspot ends if late readings show 24 calm hours, and not if they show 18" {
  set_time_limit(120s)
  with_server(() => {
    last_steady = each(60, 54)
    north = emailed_north(heats_again(_, last_steady, 300))
    north.wait_until(120)
    north.upload(6, 120)
    second = (120, line_at_1m("+11.54", "20.00", "50.00"))
    expect north.emailed() == if last_steady == 60 { [first_email, second] } else { [first_email] }
  })
}

test "a calm day in late readings ends a hotspot only if it began in the last 14 days" {
  set_time_limit(120s)
  with_server(() => {
    north = emailed_north(heats_again(_, 48, 48))
    uploaded = each(372, 384)
    north.wait_until(uploaded)
    north.upload(6, uploaded)
    second = (372, line_at_1m("+1.92", "40.64", "45.92"))
    expect north.emailed() == if uploaded == 372 { [first_email, second] } else { [first_email] }
  })
}

fn warms_slowly(hour: Int) -> List<Int?>? { [1_000 + 10 * max(hour, 0) / 6] }

test "a wider window can find a calm day in grain that never stopped warming" {
  set_time_limit(120s)
  with_server(() => {
    north = read_north(warms_slowly)
    north.follow_until(151)
    north.adjust(`{"window_days":7}`)
    north.follow_until(240)
    expect north.emailed()
      == [(48, line_at_1m("+0.32", "10.00", "10.80")), (151, line_at_1m("+0.39", "10.00", "12.50"))]
  })
}
