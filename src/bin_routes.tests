import tasks
import server/scenarios { TestClient, kill, start }
import ./scenes { add_bin, sign_up, with_server }

with scenarios

const one_cable = `{"name":"North","cables":[{"name":"center","sensor_heights_cm":[100,200]}]}`

test "a bin is saved once for each idempotency key, and survives a crash" {
  with_server(() => {
    ann = sign_up("ann").with_header("idempotency-key", "k")
    created = ann.post("/bins", one_cable)
    expect created.status() == 201
    expect created.int_at("window_days") == 5
    expect created.int_at("threshold_hundredths_per_day") == 30

    kill()
    start([])
    expect ann.post("/bins", one_cable).text_at("id") == created.text_at("id")
    expect ann.get("/bins").int_at("bins.size") == 1
  })
}

test "a bin that makes no sense is refused" {
  with_server(() => {
    ann = sign_up("ann")
    for (part, mistake) in [
      ("[100,200]", "[]"),
      ("[100,200]", "[100,100]"),
      ("[100,200]", "[0,100]"),
      ("North", " "),
      ("North", `No\nrth`),
      ("]}]", `]},{"name":"center","sensor_heights_cm":[1]}]`),
      ("]}]", `]}],"window_days":2`),
      ("]}]", `]}],"threshold_hundredths_per_day":0`),
    ] {
      expect ann.post("/bins", one_cable.replace(part, mistake)).status() == 400
    }
  })
}

// The status for a bin with so many cables, whose sensors go down from `top_cm`.
fn status_for(farmer: TestClient, cable_count: Size, sensor_count: Size, top_cm: Int) -> Int {
  heights = json.encode(List.filled_by(sensor_count, i => top_cm - i))
  cables = List.filled_by(cable_count, i => {
    `{"name":"NAME","sensor_heights_cm":HEIGHTS}`.replace("NAME", "{i}").replace("HEIGHTS", heights)
  })

  farmer.post("/bins", `{"name":"North","cables":[` + cables.join(",") + "]}").status()
}

test "a bin may have 50 cables of 50 sensors, up to 100 m high, and a window of 30 days" {
  with_server(() => {
    ann = sign_up("ann")
    expect status_for(ann, 50, 50, 10_000) == 201
    expect status_for(ann, 51, 1, 100) == 400
    expect status_for(ann, 1, 51, 100) == 400
    expect status_for(ann, 1, 1, 10_001) == 400

    north = add_bin(ann)
    expect ann.patch(north, `{"window_days":30}`).int_at("window_days") == 30
    expect ann.patch(north, `{"window_days":31}`).status() == 400
  })
}

test "a farm's last place for a bin goes to one of the requests that race for it" {
  with_server(() => {
    (ann, bo) = (sign_up("ann"), sign_up("bo"))
    for _ in 0..199 { _ = add_bin(ann) }
    expect tasks.map([1, 2, 3], _ => ann.post("/bins", one_cable).status()).sorted()
      == [201, 409, 409]
    expect bo.post("/bins", one_cable).status() == 201
  })
}

test "a farmer lists their own bins, and adjusts only what they send" {
  with_server(() => {
    (ann, bo) = (sign_up("ann"), sign_up("bo"))
    north = add_bin(ann)
    expect ann.get("/bins").text_at("bins.0.name") == "North"
    expect bo.get("/bins").int_at("bins.size") == 0
    expect bo.get(north).status() == 404

    expect ann.patch(north, `{"threshold_hundredths_per_day":75}`).status() == 200
    expect ann.patch(north, `{"cables":[]}`).status() == 400
    shown = ann.get(north)
    expect shown.int_at("threshold_hundredths_per_day") == 75 and shown.int_at("window_days") == 3
    expect shown.json_at("cables.0.sensor_heights_cm") == "[100,500]"
  })
}

test "silence_hours is 6 to 24, and 24 if it's left out" {
  with_server(() => {
    ann = sign_up("ann")
    north = add_bin(ann)
    expect ann.get(north).int_at("silence_hours") == 24

    for (hours, is_allowed) in [(5, false), (25, false), (24, true), (6, true)] {
      created = ann.post("/bins", one_cable.replace("]}]", `]}],"silence_hours":` + "{hours}"))
      adjusted = ann.patch(north, json.object().put("silence_hours", hours).finish())
      for reply in [created, adjusted] {
        expect if is_allowed {
          reply.int_at("silence_hours") == hours
        } else {
          reply.status() == 400
        }
      }
    }

    expect ann.patch(north, `{"window_days":4}`).status() == 200
    expect ann.get(north).int_at("silence_hours") == 6
  })
}
