import server/scenarios { kill, start, stored_rows }
import ./scenes { sign_up, with_server }

with scenarios

const one_cable = `{"name":"North","cables":[{"name":"center","sensor_heights_cm":[100,200]}]}`

test "a bin is saved once for each idempotency key, and survives a crash" {
  with_server(() => {
    ann = sign_up("ann").with_header("idempotency-key", "k")
    created = ann.post("/bins", one_cable)
    expect created.status() == 201
    expect created.int_at("window_days") == 5
    expect created.int_at("threshold_hundredths_per_day") == 30

    kill()
    start([])
    expect ann.post("/bins", one_cable).text_at("id") == created.text_at("id")
    expect stored_rows("bins").size == 1
  })
}

test "a bin that makes no sense is refused" {
  with_server(() => {
    ann = sign_up("ann")
    for (part, mistake) in [
      ("[100,200]", "[]"),
      ("[100,200]", "[100,100]"),
      ("[100,200]", "[0,100]"),
      ("North", " "),
      ("North", `No\nrth`),
      ("]}]", `]},{"name":"center","sensor_heights_cm":[1]}]`),
      ("]}]", `]}],"window_days":2`),
      ("]}]", `]}],"threshold_hundredths_per_day":0`),
    ] {
      expect ann.post("/bins", one_cable.replace(part, mistake)).status() == 400
    }
  })
}
