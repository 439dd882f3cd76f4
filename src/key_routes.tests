import server/scenarios { as_user, wait }
import ./scenes {
  add_filled_bin, add_key, count_alerts, log_in, sign_up, upload, upload_body, warming, with_server,
}

with scenarios

test "a reader's key can only upload to its own farm's bins, until it's revoked" {
  with_server(() => {
    (ann, bo) = (sign_up("ann"), sign_up("bo"))
    (anns_bin, bos_bin) = (add_filled_bin(ann), add_filled_bin(bo))
    expect ann.post("/keys", `{"label":"yard","password":"a wrong guess"}`).status() == 403
    reader = as_user("reader").with_login(add_key(ann, "ann"), token_at: "key")
    upload(reader, anns_bin, warming(80))
    expect count_alerts(ann, anns_bin) == 1

    expect reader.post("{bos_bin}/readings", upload_body(warming(80))).status() == 404
    expect reader.post("{anns_bin}/fills", `{"level_cm":0}`).status() == 401
    expect reader.get("{anns_bin}/readings.csv").status() == 401

    expect ann.delete("/keys/{ann.get("/keys").text_at("keys.0.id")}").status() == 204
    expect reader.post("{anns_bin}/readings", upload_body(warming(80))).status() == 401
  })
}

test "logging out ends only that login, and not the key that it made" {
  with_server(() => {
    first = sign_up("ann")
    north = add_filled_bin(first)
    second = log_in("ann")
    reader = as_user("reader").with_login(add_key(second, "ann"), token_at: "key")
    expect second.post("/logout", "").status() == 204
    expect second.get("/bins").status() == 401 and first.get("/bins").status() == 200
    upload(reader, north, warming(80))
  })
}

test "a login lasts 30 days even if it's used, and a key outlasts it" {
  set_time_limit(120s)
  with_server(() => {
    ann = sign_up("ann")
    reader = as_user("reader").with_login(add_key(ann, "ann"), token_at: "key")
    wait(30 * 24h - 1h, jumps: 3)
    north = add_filled_bin(ann)
    wait(2h)
    expect ann.get("/bins").status() == 401
    upload(reader, north, warming(80))
  })
}

test "a farm may have 400 keys" {
  set_time_limit(120s)
  with_server(() => {
    ann = sign_up("ann")
    for _ in 0..400 { expect add_key(ann, "ann").status() == 201 }

    expect add_key(ann, "ann").status() == 409
    expect ann.get("/keys").int_at("keys.size") == 400
  })
}
