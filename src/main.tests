// Tests of the whole server. The first two find each route by themselves.
import server/access_test { Customer }
import server/request_search
import server/scenarios { as_user }
import ./scenes {
  add_filled_bin, add_key, count_alerts, log_in, sign_up, upload, warming, with_server,
}

with scenarios

fn set_up_farm(name: Str) -> Customer {
  (farmer, spare) = (sign_up(name), log_in(name))
  reader = as_user("{name}_reader").with_login(add_key(farmer, name), token_at: "key")
  bin = add_filled_bin(farmer, "{name}'s bin")
  upload(reader, bin, warming(80))
  expect count_alerts(farmer, bin) == 1
  Customer {
    people: [farmer, reader],
    refused: [(reader, "/* except /bins/:id/readings /codes /join /login /healthz")],
    leavers: [(spare, spare.new_request("POST", "/logout", ""))],
  }
}

test "each route keeps farms apart" {
  set_time_limit(5m)
  access_test.run(with_server, set_up_farm)
}

test "no sequence of requests breaks a rule" (seed: request_search.Seed) {
  set_time_limit(120s)
  request_search.run(with_server, seed, set_up_farm)
}
