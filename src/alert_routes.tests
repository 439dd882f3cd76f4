import ./alert { Spot }
import ./bin { Cable }
import ./trend

const north: BinKey = ("ann", "north")

// Each bin has 120 alerts, a second apart, and the other farm's are the later ones.
fn state_with_alerts() -> State {
  var state = State {}
  cable = Cable { name: "center", sensor_heights_cm: [100] }
  for (farm, first) in [("ann", 0), ("bo", 1_000)] {
    state.bins.insert((farm, "north"), Bin {
      name: "N",
      cables: [cable],
      window_days: 3,
      threshold: 30,
    })

    for i in 0..120 {
      alert = Alert { at: Moment.from_seconds(first + i), fills_revision: 0, spots: [] }
      state.alerts.insert((farm, "north", i.zero_pad(3)), alert)
    }
  }

  state
}

test "the pages have each of the bin's alerts once, newest first" {
  state = state_with_alerts()
  var seconds = List<Int>(), cursor: Text = ""
  loop {
    page = page_of(state, north, cursor)
    seconds += page.alerts.map(alert => alert.at.seconds())
    cursor = page.next else break
  }

  expect seconds == List.filled_by(120, i => 119 - i)
}

test "another farm's cursor doesn't lead to its alerts" {
  state = state_with_alerts()
  cursor = page_of(state, ("bo", "north"), "").next else panic("there are three pages")
  expect page_of(state, north, cursor).alerts == page_of(state, north, "").alerts
}

test "a hotspot is listed with its two temperatures, which are null in an older alert" {
  spot = Spot { cable: 0, sensor: 0, depth_cm: 250, hundredths_per_day: 80 }
  spots: List<Spot> = [Spot { ..spot, ends: trend.Ends { first: -1.65, last: 0.05 } }, spot]
  shown =
    view(state_with_alerts().bin(north), Alert { at: Moment.epoch(), fills_revision: 0, spots })
  before = `{"cable":"center","height_cm":100,"depth_cm":250,"trend_hundredths_per_day":80,`
  expect shown.hotspots.map(hotspot => json.encode(hotspot)) == [
    before + `"first_celsius":-1.65,"last_celsius":0.05}`,
    before + `"first_celsius":null,"last_celsius":null}`,
  ]
}
