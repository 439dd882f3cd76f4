import server/scenarios { TestClient, checkpoint, kill, set_peer, start, wait }
import server/scenarios_disk { disk_store_rows }
import ./scenes {
  Reading, add_filled_bin, ago, count_alerts, sign_up, upload, warming, with_server,
}

with scenarios

// It has an open hotspot, and more scans than one batch.
fn add_used_bin(farmer: TestClient) -> Text {
  bin = add_filled_bin(farmer)
  upload(farmer, bin, warming(80))
  upload(farmer, bin, List.filled_by(2_000, i => Reading {
    cable: "wall",
    at: ago(1h * i),
    celsius: [9],
  }))

  expect count_alerts(farmer, bin) == 1
  bin
}

fn row_counts() -> List<Int> {
  ["bins", "deleted_bins", "scans", "hotspots", "alerts"].map(name => disk_store_rows(name).size)
}

test "deleting a bin or an account removes its rows and its waiting email, and nobody else's" {
  set_time_limit(120s)
  with_server(() => {
    (ann, bo) = (sign_up("ann"), sign_up("bo"))
    set_peer("smtp", :down)
    (anns_bin, _) = (add_used_bin(ann), add_used_bin(bo))
    expect row_counts() == [2, 0, 4_024, 2, 2]

    since = checkpoint()
    expect ann.delete(each(anns_bin, "/me")).status() == 204
    kill()
    start([])
    set_peer("smtp", :ok)
    wait(2m)
    expect row_counts() == [1, 0, 2_012, 1, 1]
    expect since.places_reached("Hotspot") == [:mail("bo@example.com")]
  })
}
