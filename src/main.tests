// Tests of the whole server. They find each route by themselves.
import server/access_test { Customer }
import server/request_search
import server/scenarios { anonymous, as_user }
import server/two_worlds
import ./scenes {
  add_filled_bin, add_key, count_alerts, log_in, mailed_code, mute, reset_with, sign_up, upload,
  warming, with_server,
}

with scenarios

fn set_up_farm(name: Str) -> Customer {
  _ = sign_up(name)
  expect reset_with(mailed_code(name, "/forgot"), "{name} password").status() == 204
  (farmer, spare) = (log_in(name), log_in(name))
  reader = as_user("{name}_reader").with_login(add_key(farmer, name), token_at: "key")
  bin = add_filled_bin(farmer, "{name}'s bin")
  upload(reader, bin, warming(80))
  expect count_alerts(farmer, bin) == 1
  expect mute(farmer, bin, [("wall", 100)]).status() == 204
  Customer {
    people: [farmer, reader],
    refused: [(reader, "/* except /bins/:id/readings /codes /join /login /forgot /reset /healthz")],
    leavers: [(spare, spare.new_request("POST", "/logout", ""))],
  }
}

test "each route keeps farms apart" {
  set_time_limit(5m)
  access_test.run(with_server, set_up_farm)
}

test "no sequence of requests breaks a rule" (seed: request_search.Seed) {
  set_time_limit(120s)
  request_search.run(with_server, seed, set_up_farm)
}

test "no reply to Bo, his reader or a stranger depends on what Ann has" {
  set_time_limit(5m)
  two_worlds.run(with_server, worlds => {
    (ann, bo) = (sign_up("ann"), sign_up("bo"))
    reader = as_user("bo_reader").with_login(add_key(bo, "bo"), token_at: "key")
    bos_bin = add_filled_bin(bo)
    upload(bo, bos_bin, warming(80))
    expect count_alerts(bo, bos_bin) == 1

    _ = worlds.secretly(owner: ann, outsiders: [bo, reader, anonymous()], () => {
      anns_bin = add_filled_bin(ann, "Secret")
      upload(ann, anns_bin, warming(120))
      expect count_alerts(ann, anns_bin) == 1
      expect mute(ann, anns_bin, [("wall", 100)]).status() == 204
      _ = add_key(ann, "ann")
      ann.get(anns_bin)
    })

    worlds.also_get(["{bos_bin}/readings.csv?from=2027-02-28"])
  })
}

test "anyone can ask whether the server is up" {
  with_server(() => { expect scenarios.anonymous().get("/healthz").status() == 200 })
}
