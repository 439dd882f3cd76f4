import server/scenarios { TestClient, checkpoint, kill, set_peer, start, wait }
import ./alert { Alert }
import ./bin { Bin, Cable }
import ./hotspot { Hotspot }
import ./last_reads { Summary }
import ./notice { Notices }
import ./scans { Scan }
import ./scenes {
  Reading, add_filled_bin, ago, count_alerts, sign_up, upload, warming, with_server,
}

fn add_rows(edit state: State, key: BinKey) {
  (farm, id) = key
  cable = Cable { name: "center", sensor_heights_cm: [100] }
  state.bins.insert(key, Bin { name: id, cables: [cable], window_days: 3, threshold: 30 })
  state.hotspots.insert((farm, id, 0, 0), Hotspot { alert: "first" })
  state.alerts.insert((farm, id, "first"), Alert {
    at: Moment.epoch(),
    fills_revision: 0,
    spots: [],
  })

  state.last_reads.insert((farm, id, 0), Summary { times: [none], through: Moment.epoch() })
  state.notices.insert(key, Notices {})
  for i in 0..2_012 {
    state.scans.insert((farm, id, 0, Moment.from_seconds(i)), Scan { celsius: [9] })
  }
}

fn row_counts(state: State) -> List<Int> {
  State { bins, deleted_bins, scans, hotspots, alerts, last_reads, notices } = state
  [
    bins.size(),
    deleted_bins.size(),
    scans.size(),
    hotspots.size(),
    alerts.size(),
    last_reads.size(),
    notices.size(),
  ]
}

test "purging removes all of a deleted bin's rows, and no others" {
  var state = State {}, tx = saved_state.fake_tx("ann", Moment.epoch())
  keys: List<BinKey> = [("ann", "north"), ("ann", "north2"), ("bo", "north")]
  for key in keys { add_rows(edit state, key) }
  state.delete_bin(keys[0], Moment.epoch())

  purge_batch(edit state, edit tx, keys[0])
  expect row_counts(state) == [2, 1, 4_036, 2, 2, 2, 3]
  for _ in 0..2 { purge_batch(edit state, edit tx, keys[0]) }
  expect row_counts(state) == [2, 0, 4_024, 2, 2, 2, 2]
  expect state.scans.count_under(keys[0]) == 0
}

// It has an open hotspot, and more scans than one batch.
fn add_used_bin(farmer: TestClient) -> Text {
  bin = add_filled_bin(farmer)
  upload(farmer, bin, warming(80))
  hourly = List.filled_by(2_000, i => Reading { cable: "wall", at: ago(1h * i), celsius: [9] })
  upload(farmer, bin, hourly)
  expect count_alerts(farmer, bin) == 1
  bin
}

test "deleting a bin or an account purges it and ends its waiting email, and nobody else's"
    with scenarios {
  set_time_limit(120s)
  with_server(() => {
    (ann, bo) = (sign_up("ann"), sign_up("bo"))
    set_peer("smtp", :down)
    (anns_bin, bos_bin) = (add_used_bin(ann), add_used_bin(bo))

    since = checkpoint()
    expect ann.delete(each(anns_bin, "/me")).status() == 204
    kill()
    start([])
    set_peer("smtp", :ok)
    wait(2m)
    expect since.log_lines().count(line => line.contains("purged a deleted bin")) == 1
    expect count_alerts(bo, bos_bin) == 1
    expect since.places_reached("Hotspot") == [:mail("bo@example.com")]
  })
}
