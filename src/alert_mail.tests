import server/scenarios {
  Checkpoint, OutgoingCall, TestClient, checkpoint, kill, set_peer, start, wait,
}
import ./scenes {
  Reading, add_filled_bin, ago, count_alerts, degrees, fill, sign_up, upload, warming, with_server,
}

with scenarios

fn emails(since: Checkpoint) -> List<OutgoingCall> {
  since.outgoing_calls("MAIL").filter(call => call.header("subject").starts_with("Hotspot"))
}

fn delivery(farmer: TestClient, bin: Str) -> Text {
  farmer.get("{bin}/alerts").text_at("alerts.0.email")
}

test "the farmer gets one email, which leaves out the sensor in the air" {
  with_server(() => {
    (ann, _) = (sign_up("ann"), sign_up("bo"))
    north = add_filled_bin(ann)
    since = checkpoint()
    tasks.each_index(4, _ => upload(ann, north, warming(80)))
    wait(5s)
    kill()
    start([])
    wait(3h, jumps: 10)

    [email] = emails(since) else panic("there should be one email")
    expect since.places_reached("m deep") == [:mail("ann@example.com")]
    expect email.header("subject") == "Hotspot in bin North"
    expect email.contains("Cable center, 2.50 m deep (1.00 m above the floor): +0.80 °C a day")
    expect not email.contains("5.00 m")
    expect delivery(ann, north) == "sent"
  })
}

// Reads the center cable every six hours, while it changes by this much each time.
fn follow_grain(farmer: TestClient, bin: Str, edit hundredths: Int, step: Int, days: Int) {
  for _ in 0..4 * days {
    wait(6h, jumps: 7)
    hundredths += step
    upload(farmer, bin, [
      Reading { cable: "center", at: ago(0s), celsius: [degrees(hundredths), 0] },
    ])
  }
}

test "a second email takes a calm day in between" {
  set_time_limit(120s)
  with_server(() => {
    ann = sign_up("ann")
    north = add_filled_bin(ann)
    since = checkpoint()
    upload(ann, north, warming(80))
    var hundredths = 2_000
    follow_grain(ann, north, edit hundredths, 20, 2)

    // After two level days, the trend has been below the threshold for less than one.
    level_days = each(2, 3)
    follow_grain(ann, north, edit hundredths, 0, level_days)
    expect ann.get("{north}/trends").text_at("sensors.0.status") == "below_threshold"
    expect emails(since).size == 1

    follow_grain(ann, north, edit hundredths, 300, 1)
    expect emails(since).size == if level_days == 2 { 1 } else { 2 }
  })
}

test "new grain gets its own email, but a reader that comes back doesn't" {
  set_time_limit(120s)
  with_server(() => {
    ann = sign_up("ann")
    north = add_filled_bin(ann)
    since = checkpoint()
    upload(ann, north, warming(80))
    wait(1m)
    is_emptied = each(true, false)
    if is_emptied { fill(ann, north, 0, ago(0s)) }
    wait(120h, jumps: 130)

    fill(ann, north, 350, ago(80h))
    upload(ann, north, warming(80))
    wait(1m)
    expect emails(since).size == if is_emptied { 2 } else { 1 }
  })
}

test "the email outlasts a relay that's down or refuses it, and a restart" {
  set_time_limit(120s)
  with_server(() => {
    ann = sign_up("ann")
    north = add_filled_bin(ann)
    set_peer("smtp", each(:down, :status(451), :status(550)))
    upload(ann, north, warming(80))
    wait(100h, jumps: 20)
    kill()
    start([])
    wait(1m)
    expect delivery(ann, north) == "waiting"

    since = checkpoint()
    set_peer("smtp", :ok)
    wait(3h, jumps: 20)
    expect emails(since).size == 1 and delivery(ann, north) == "sent"
  })
}

test "an email that's still waiting follows a fill level that's recorded late" {
  with_server(() => {
    ann = sign_up("ann")
    north = add_filled_bin(ann)
    set_peer("smtp", :down)
    upload(ann, north, warming(80))
    expect count_alerts(ann, north) == 1

    since = checkpoint()
    level_cm = each(50, 200)
    fill(ann, north, level_cm, ago(100h))
    set_peer("smtp", :ok)
    wait(5m)
    is_buried = level_cm == 200
    expect emails(since).map(email => email.contains("1.00 m deep"))
      == if is_buried { [true] } else { [] }
    expect count_alerts(ann, north) == emails(since).size
  })
}

test "taking grain out after a hotspot has started doesn't withdraw its email" {
  with_server(() => {
    ann = sign_up("ann")
    north = add_filled_bin(ann)
    set_peer("smtp", :down)
    upload(ann, north, warming(80))
    expect count_alerts(ann, north) == 1

    since = checkpoint()
    fill(ann, north, 0, ago(0s))
    set_peer("smtp", :ok)
    wait(5m)
    expect emails(since).size == 1
  })
}

test "whatever fails, the email is sent at most once, and one that's lost is shown as unconfirmed" {
  set_time_limit(5m)
  with_server(() => {
    ann = sign_up("ann")
    north = add_filled_bin(ann)
    readings = warming(80)
    since = checkpoint()
    simulate(() => {
      _ = ann.post("{north}/readings", scenes.upload_body(readings))
      wait(2s)
    })

    upload(ann, north, readings)
    wait(2h, jumps: 10)
    expect ann.get("{north}/alerts").int_at("alerts.size") == 1
    match delivery(ann, north) {
      "sent" => expect emails(since).size == 1
      else => expect delivery(ann, north) == "unconfirmed" and emails(since).size <= 1
    }
  })
}
