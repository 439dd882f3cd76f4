// Tests of the whole server. The first two find each route by themselves.
import server/access_test { Customer }
import server/request_search
import server/scenarios
import ./scenes { add_bin, ago, count_alerts, fill, log_in, sign_up, upload, warming, with_server }

with scenarios

fn set_up_farm(name: Str) -> Customer {
  (farmer, spare) = (sign_up(name), log_in(name))
  bin = add_bin(farmer, "{name}'s bin")
  fill(farmer, bin, 300, ago(240h))
  upload(farmer, bin, warming(80))
  expect count_alerts(farmer, bin) == 1
  Customer { people: [farmer], leavers: [(spare, spare.new_request("POST", "/logout", ""))] }
}

test "each route keeps farms apart" {
  set_time_limit(5m)
  access_test.run(with_server, set_up_farm)
}

test "no sequence of requests breaks a rule" (seed: request_search.Seed) {
  request_search.run(with_server, seed, set_up_farm)
}
