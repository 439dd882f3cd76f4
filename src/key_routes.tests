import server/scenarios { as_user }
import ./scenes {
  add_filled_bin, add_key, count_alerts, sign_up, upload, upload_body, warming, with_server,
}

with scenarios

test "a reader's key can only upload to its own farm's bins, until it's revoked" {
  with_server(() => {
    (ann, bo) = (sign_up("ann"), sign_up("bo"))
    (anns_bin, bos_bin) = (add_filled_bin(ann), add_filled_bin(bo))
    expect ann.post("/keys", `{"label":"yard","password":"a wrong guess"}`).status() == 403
    reader = as_user("reader").with_login(add_key(ann, "ann"), token_at: "key")
    upload(reader, anns_bin, warming(80))
    expect count_alerts(ann, anns_bin) == 1

    expect reader.post("{bos_bin}/readings", upload_body(warming(80))).status() == 404
    expect reader.post("{anns_bin}/fills", `{"level_cm":0}`).status() == 401
    expect reader.get("{anns_bin}/readings.csv").status() == 401

    expect ann.delete("/keys/{ann.get("/keys").text_at("keys.0.id")}").status() == 204
    expect reader.post("{anns_bin}/readings", upload_body(warming(80))).status() == 401
  })
}

test "a farm may have 400 keys" {
  set_time_limit(120s)
  with_server(() => {
    ann = sign_up("ann")
    for _ in 0..400 { expect add_key(ann, "ann").status() == 201 }

    expect add_key(ann, "ann").status() == 409
    expect ann.get("/keys").int_at("keys.size") == 400
  })
}
