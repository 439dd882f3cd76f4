import server/scenarios { TestClient, kill, set_disk_fault, start, wait }
import ./scenes {
  Reading, add_bin, add_filled_bin, ago, count_alerts, fill, sign_up, upload, warming, with_server,
}

with scenarios

test "an upload, a fill level or a lower threshold leads to a check" {
  with_server(() => {
    ann = sign_up("ann")
    (north, south, west) = (add_filled_bin(ann), add_bin(ann), add_filled_bin(ann))
    for (bin, rate) in [(north, 80), (south, 80), (west, 20)] { upload(ann, bin, warming(rate)) }
    expect [north, south, west].map(bin => count_alerts(ann, bin)) == [1, 0, 0]
    expect ann.get("{north}/alerts").json_at("alerts.0.hotspots")
      == `[{"cable":"center","height_cm":100,"depth_cm":250,"trend_hundredths_per_day":80,`
        + `"first_celsius":17.80,"last_celsius":20.00}]`

    fill(ann, south, 350, ago(240h))
    _ = ann.patch(west, `{"threshold_hundredths_per_day":20}`)
    expect [north, south, west].map(bin => count_alerts(ann, bin)) == [1, 1, 1]
  })
}

test "a hotspot that only the passing of time reveals is found within the hour" {
  with_server(() => {
    ann = sign_up("ann")
    north = add_filled_bin(ann)
    about_to_leave_window = Reading { cable: "center", at: ago(72h - 10m), celsius: [40, 40] }
    upload(ann, north, warming(80) + [about_to_leave_window])
    expect count_alerts(ann, north) == 0
    wait(1h, jumps: 10)
    expect count_alerts(ann, north) == 1
  })
}

// The readings are there, but they only count once the clock has moved on by a minute.
fn add_bin_about_to_warm(farmer: TestClient) -> Text {
  bin = add_filled_bin(farmer)
  upload(
    farmer,
    bin,
    warming(80) + [Reading { cable: "center", at: ago(72h - 1m), celsius: [40, 40] }],
  )
  bin
}

test "every bin is checked at startup, and a farm with many doesn't hold up one with few" {
  with_server(() => {
    (ann, bo) = (sign_up("ann"), sign_up("bo"))
    (busy, quiet) = each((ann, bo), (bo, ann))
    many = List.filled_by(12, _ => add_bin_about_to_warm(busy))
    only = add_bin_about_to_warm(quiet)
    kill()
    wait(2m)
    set_disk_fault(:slow(100ms))
    start([])
    wait(10s)

    its_turn = quiet.get("{only}/alerts").text_at("alerts.0.at")
    others = many.map(bin => busy.get("{bin}/alerts").text_at("alerts.0.at"))
    expect others.count(at => at <= its_turn) <= 3
  })
}

test "a check that couldn't be saved is made again within the hour" {
  with_server(() => {
    ann = sign_up("ann")
    north = add_bin_about_to_warm(ann)
    set_disk_fault(:full)
    wait(90m, jumps: 10)
    expect count_alerts(ann, north) == 0

    set_disk_fault(:ok)
    wait(1h, jumps: 10)
    expect count_alerts(ann, north) == 1
  })
}
