import server/scenarios { TestClient, kill, start }
import ./scenes { add_filled_bin, mute, sign_up, with_server }

with scenarios

fn muted(farmer: TestClient, bin: Str) -> List<Bool> {
  trends = farmer.get("{bin}/trends")
  List.filled_by(3, i => trends.json_at("sensors.{i}.muted") == "true")
}

test "a list of mutes replaces the last, and outlasts an adjustment and a restart" {
  with_server(() => {
    ann = sign_up("ann")
    (north, south) = (add_filled_bin(ann), add_filled_bin(ann))
    expect mute(ann, north, [("center", 500), ("wall", 100), ("center", 500)]).status() == 204
    expect ann.patch(north, `{"name":"Old north"}`).status() == 200
    kill()
    start([])
    expect muted(ann, north) == [false, true, true] and muted(ann, south) == [false, false, false]

    expect mute(ann, north, [("center", 100)]).status() == 204
    expect muted(ann, north) == [true, false, false]
    expect mute(ann, north, []).status() == 204
    expect muted(ann, north) == [false, false, false]
  })
}

test "a list with an unknown sensor changes nothing" {
  with_server(() => {
    ann = sign_up("ann")
    north = add_filled_bin(ann)
    expect mute(ann, north, [("wall", 100)]).status() == 204
    for (cable, height_cm) in [("wall", 500), ("center", 0), ("roof", 100), ("", 100)] {
      refusal = mute(ann, north, [("center", 100), (cable, height_cm)])
      expect refusal.status() == 400 and refusal.contains("unknown_sensor")
    }

    expect ann.put("{north}/muted", `{}`).status() == 400
    expect muted(ann, north) == [false, false, true]
  })
}
