import tasks
import server/scenarios { Reply, wait }
import ./scenes { Reading, add_bin, ago, fill, sign_up, upload, warming, with_server }

with scenarios

fn statuses(trends: Reply) -> List<Text> {
  List.filled_by(trends.int_at("sensors.size"), i => trends.text_at("sensors.{i}.status"))
}

test "only a buried sensor with a reading on each day has a trend" {
  with_server(() => {
    ann = sign_up("ann")
    north = add_bin(ann)
    fill(ann, north, 350, ago(240h))
    upload(ann, north, warming(80))

    trends = ann.get("{north}/trends")
    expect statuses(trends) == ["flagged", "above_grain", "missing_days"]
    expect trends.int_at("sensors.0.trend_hundredths_per_day") == 80
    expect trends.int_at("sensors.0.depth_cm") == 250
    expect trends.json_at("sensors.1.trend_hundredths_per_day") == "null"

    for (threshold, status) in [(80, "flagged"), (81, "below_threshold")] {
      _ = ann.patch(north, json.object().put("threshold_hundredths_per_day", threshold).finish())
      expect statuses(ann.get("{north}/trends"))[0] == status
    }
  })
}

test "a fill level that's recorded late decides which of the earlier readings count" {
  with_server(() => {
    ann = sign_up("ann")
    north = add_bin(ann)
    upload(ann, north, warming(80))
    expect statuses(ann.get("{north}/trends")) == ["above_grain", "above_grain", "above_grain"]

    fill(ann, north, 600, ago(1h))
    expect statuses(ann.get("{north}/trends")) == ["missing_days", "missing_days", "missing_days"]

    fill(ann, north, 350, ago(240h))
    expect statuses(ann.get("{north}/trends")) == ["flagged", "missing_days", "missing_days"]
  })
}

test "uploads that race, and disagree, give the same trend in every order" {
  with_server(() => {
    ann = sign_up("ann")
    north = add_bin(ann)
    fill(ann, north, 350, ago(240h))
    (warmer, cooler) = (warming(80), warming(200))
    uploads = [copy warmer[..5], cooler, copy warmer[5..]]
    simulate(only: [], () => tasks.each_index(3, i => upload(ann, north, uploads[i])))
    expect ann.get("{north}/trends").int_at("sensors.0.trend_hundredths_per_day") == 80
  })
}

fn of_each_sensor(trends: Reply, field: Str) -> List<Text> {
  List.filled_by(trends.int_at("sensors.size"), i => trends.json_at("sensors.{i}.{field}"))
}

test "the trends say when each sensor was last read, and which buried ones are silent" {
  with_server(() => {
    ann = sign_up("ann")
    north = add_bin(ann)
    fill(ann, north, 350, ago(240h))
    readings = warming(0)
    upload(ann, north, readings)
    expect ann.patch(north, `{"silence_hours":6}`).status() == 200
    wait(6h - 1m, jumps: 3)
    before = ann.get("{north}/trends")
    expect of_each_sensor(before, "silent") == ["false", "false", "false"]

    wait(1m)
    (after, last) = (ann.get("{north}/trends"), json.encode(readings[0].at))
    expect of_each_sensor(after, "silent") == ["true", "false", "true"]
    expect of_each_sensor(after, "last_read_at") == [last, last, "null"]
    expect statuses(after) == statuses(before)
  })
}

test "a trend's temperatures are its sensor's first and last readings of grain" {
  with_server(() => {
    ann = sign_up("ann")
    north = add_bin(ann)
    fill(ann, north, 350, ago(240h))
    upload(ann, north, warming(80) + [Reading { cable: "wall", at: ago(1h), celsius: [5] }])
    before = ann.get("{north}/trends")
    expect statuses(before) == ["flagged", "above_grain", "missing_days"]
    expect of_each_sensor(before, "first_celsius") == ["17.80", "null", "null"]
    expect of_each_sensor(before, "last_celsius") == ["20.00", "null", "null"]

    // The two earliest readings and the latest turn out to be of air.
    for (level_cm, age) in [(0, 70h), (350, 57h), (0, 2h), (350, 0s)] {
      wait(1s)
      fill(ann, north, level_cm, ago(age))
    }

    after = ann.get("{north}/trends")
    expect after.json_at("sensors.0.first_celsius") == "18.20"
    expect after.json_at("sensors.0.last_celsius") == "19.80"
  })
}
