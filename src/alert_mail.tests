import server/scenarios { checkpoint, kill, set_peer, start, wait }
import ./scenes { add_filled_bin, delivery, hotspot_emails, sign_up, upload, warming, with_server }
import ./stories { always_warming, filled_north, line_at_1m }

with scenarios

test "the farmer gets one email, which leaves out the sensor in the air" {
  with_server(() => {
    (ann, _) = (sign_up("ann"), sign_up("bo"))
    north = add_filled_bin(ann)
    since = checkpoint()
    tasks.each_index(4, _ => upload(ann, north, warming(80)))
    wait(5s)
    kill()
    start([])
    wait(3h, jumps: 10)

    [email] = hotspot_emails(since) else panic("there should be one email")
    expect since.places_reached("m deep") == [:mail("ann@example.com")]
    expect email.header("subject") == "Hotspot in bin North"
    expect email.contains("Cable center, 2.50 m deep (1.00 m above the floor): +0.80 °C a day")
    expect not email.contains("5.00 m")
    expect delivery(ann, north) == "sent"
  })
}

test "the email outlasts a relay that's down or refuses it, and a restart" {
  set_time_limit(120s)
  with_server(() => {
    ann = sign_up("ann")
    north = add_filled_bin(ann)
    set_peer("smtp", each(:down, :status(451), :status(550)))
    upload(ann, north, warming(80))
    wait(100h, jumps: 20)
    kill()
    start([])
    wait(1m)
    expect delivery(ann, north) == "waiting"

    since = checkpoint()
    set_peer("smtp", :ok)
    wait(3h, jumps: 20)
    expect hotspot_emails(since).size == 1 and delivery(ann, north) == "sent"
  })
}

test "an email waits over a week for the relay, though the reader has stopped" {
  set_time_limit(120s)
  with_server(() => {
    north = filled_north(always_warming)
    set_peer("smtp", :down)
    north.upload(-66, 0)
    expect north.count_alerts() == 1

    north.wait_until(200)
    expect north.hotspot_emails().is_empty()

    set_peer("smtp", :ok)
    north.wait_until(202)
    expect north.emailed() == [(0, line_at_1m("+1.00", "12.25", "15.00"))]
  })
}

fn read_daily(hour: Int) -> List<Int?>? {
  if hour % 24 == 0 { [1_360 + 80 * hour / 24] } else { none }
}

test "an email that waited has its bin's new name" {
  with_server(() => {
    north = filled_north(read_daily)
    set_peer("smtp", :down)
    north.upload(-48, 0)
    expect north.count_alerts() == 1 and delivery(north.farmer, north.bin) == "waiting"

    north.adjust(`{"name":"Old north"}`)
    kill()
    set_peer("smtp", :ok)
    start([])
    wait(5m)
    expect north.emailed() == [(0, line_at_1m("+0.80", "12.00", "13.60"))]
    email = north.hotspot_emails()[0]
    expect email.header("subject") == "Hotspot in bin Old north"
    expect email.body.contains("Grain is warming in bin Old north")
  })
}

test "whatever fails, the email is sent at most once, and one that's lost is shown as unconfirmed" {
  set_time_limit(5m)
  with_server(() => {
    ann = sign_up("ann")
    north = add_filled_bin(ann)
    readings = warming(80)
    since = checkpoint()
    simulate(() => {
      _ = ann.post("{north}/readings", scenes.upload_body(readings))
      wait(2s)
    })

    upload(ann, north, readings)
    wait(2h, jumps: 10)
    expect ann.get("{north}/alerts").int_at("alerts.size") == 1
    match delivery(ann, north) {
      "sent" => expect hotspot_emails(since).size == 1
      else => expect delivery(ann, north) == "unconfirmed" and hotspot_emails(since).size <= 1
    }
  })
}
