import time
import server/scenarios
import ./bin { Bin, Cable }
import ./scenes { add_bin, ago, fill, sign_up, with_server }

test "fill levels are listed in order of time, and can be recorded late or corrected"
    with scenarios {
  with_server(() => {
    ann = sign_up("ann")
    north = add_bin(ann)
    now = ann.post("{north}/fills", `{"level_cm":300}`)
    expect now.status() == 201 and now.is_time_near("at", 0s)
    fill(ann, north, 800, ago(48h))
    fill(ann, north, 350, time.parse(now.text_at("at")) else panic("that's a time"))

    fills = ann.get("{north}/fills")
    expect fills.int_at("fills.size") == 2
    expect fills.int_at("fills.0.level_cm") == 800 and fills.int_at("fills.1.level_cm") == 350
  })
}

test "a fill level that's negative or in the future is refused" with scenarios {
  with_server(() => {
    ann = sign_up("ann")
    north = add_bin(ann)
    expect ann.post("{north}/fills", `{"level_cm":-1}`).status() == 400
    expect ann.post("{north}/fills", `{"level_cm":1,"at":"2072-03-01T00:00:00Z"}`).status() == 400
    expect ann.get("{north}/fills").int_at("fills.size") == 0
  })
}

test "a bin can have 10,000 fill records" {
  cable = Cable { name: "center", sensor_heights_cm: [100] }
  var bin = Bin { name: "North", cables: [cable], window_days: 3, threshold: 30 }, state = State {}
  for i in 1..10_000 {
    bin.history.record(Fill { at: Moment.from_seconds(i), level_cm: 1 })
  }

  state.bins.insert(("ann", "north"), bin)

  last = Fill { at: Moment.epoch(), level_cm: 2 }
  save_fill(edit state, ("ann", "north"), last, last.at)
  expect save_fill(edit state, ("ann", "north"), last, last.at) fails error.Error {
    status: 409,
    ..,
  }
}
