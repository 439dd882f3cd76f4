// Scenes that start on data that an older build saved.
import server/scenarios { checkpoint, wait }
import ./scenes { figures, hotspot_emails, sensor_lines }
import ./stories { Story, line_at_1m }

with scenarios

// The last build without the temperatures saved this, in a scene's first seconds. Ann's bins South
// and North each have the `rising` readings and an alert, and North's email is waiting. The zeros
// at the end of the log were cut off.
const older_data: [(Str, [u8])] = embed "../test/before_temperatures/"

fn with_older_data(scene: fn()) {
  files = older_data.map(((name, bytes)) => ("data/{name}", bytes))
  scenes.with_server_on(files.map(((path, bytes)) => (path[..], bytes)), scene)
}

test "an older build's alerts have no temperatures, and its waiting email goes once" {
  with_older_data(() => {
    since = checkpoint()
    wait(3s)
    ann = scenes.log_in("ann")
    [south, north] =
      [0, 1].map(i => "/bins/{ann.get("/bins").text_at("bins.{i}.id")}") else panic("there are two")
    for bin in [south, north] {
      expect figures(ann.get("{bin}/trends"), "sensors.0") == "80 12.00 13.60"
    }

    wait(3h, jumps: 10)
    expect hotspot_emails(since).size == 1
    expect sensor_lines(since, "North")
      == ["Cable center, 2.50 m deep (1.00 m above the floor): +0.80 °C a day"]
    for (bin, at) in [(south, "09:00:00.271"), (north, "09:00:01.445")] {
      expect ann.get("{bin}/alerts").json_at("alerts")
        == `[{"at":"2027-03-01T`
          + at
          + `Z",`
          + `"hotspots":[{"cable":"center","height_cm":100,"depth_cm":250,`
          + `"trend_hundredths_per_day":80,"first_celsius":null,"last_celsius":null}],"email":"sent"}]`
    }
  })
}

fn steady_then_jumping(hour: Int) -> List<Int?>? {
  [if hour < 120 { 1_360 } else { 2_000 }, 1_000, 1_000]
}

test "a hotspot that an older build saved ends at a calm day in its readings" {
  set_time_limit(120s)
  with_older_data(() => {
    wait(3s)
    ann = scenes.log_in("ann")
    bin = "/bins/{ann.get("/bins").text_at("bins.0.id")}"
    south = Story(ann, bin, steady_then_jumping)
    south.wait_until(120)
    south.upload(6, 120)
    wait(1s)
    expect sensor_lines(south.since, "South") == [line_at_1m("+0.98", "13.60", "20.00")]
  })
}
