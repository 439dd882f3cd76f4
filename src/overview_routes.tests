import server/scenarios { as_user }
import ./scenes { add_bin, add_filled_bin, add_key, mute, sign_up, upload, warming, with_server }

with scenarios

test "the overview has each of the farm's bins, in the order of the list" {
  with_server(() => {
    ann = sign_up("ann")
    (south, north) = (add_bin(ann, "South"), add_filled_bin(ann, "North"))
    upload(ann, north, warming(80))
    expect mute(ann, south, [("center", 500)]).status() == 204

    (overview, list) = (ann.get("/overview"), ann.get("/bins"))
    expect overview.int_at("bins.size") == 2
    expect overview.json_at("bins.0").replace(list.text_at("bins.0.id"), "ID")
      == `{"id":"ID","name":"South","level_cm":0,"last_notice_at":null,`
        + `"buried":0,"flagged":0,"missing_days":0,"silent":0,"muted":1}`
    expect overview.json_at("bins.1").replace(list.text_at("bins.1.id"), "ID")
      == `{"id":"ID","name":"North","level_cm":350,"last_notice_at":null,`
        + `"buried":2,"flagged":1,"missing_days":1,"silent":0,"muted":0}`
  })
}

test "another farm sees nothing and mutes nothing, and a reader's key can use neither route" {
  with_server(() => {
    (ann, bo) = (sign_up("ann"), sign_up("bo"))
    north = add_filled_bin(ann)
    expect bo.get("/overview").json_at("bins") == "[]"
    expect mute(bo, north, [("center", each(100, 250))]).status() == 404

    reader = as_user("reader").with_login(add_key(ann, "ann"), token_at: "key")
    expect reader.get("/overview").status() == 401
    expect mute(reader, north, [("center", 100)]).status() == 401
    expect ann.get("/overview").int_at("bins.0.muted") == 0
  })
}
