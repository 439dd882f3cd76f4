// The route that lists a bin's alerts, newest first.
import error
import json { Json }
import server/http { Request, SignedIn }
import server/store
import server/verbs { Verbs }
import ./alert { Alert, Delivery }
import ./bin { Bin }
import ./scans { Celsius }
import ./state { AlertKey, BinKey, State, database }

pub fn add_routes(edit router: http.Router<Text>) { router.read("GET /bins/:id/alerts", list) }

data SpotView {
  cable: Text,
  height_cm: Int,
  depth_cm: Int,
  trend_hundredths_per_day: Int,
  first_celsius: Celsius?,
  last_celsius: Celsius?,
}

data AlertView { at: Moment, hotspots: List<SpotView>, email: Delivery }
data AlertPage { alerts: List<AlertView>, next: Text? }
SpotView is Json { writes_null = true }
AlertPage is Json { writes_null = true }

data Wanted is http.Query { from: Text = "" }

fn list(caller: SignedIn<Text>, request: Request, id: Str, wanted: Wanted) -> AlertPage {
  database.read(request, state => page_of(state, (caller.id, id), wanted.from))
}

// The reply is a plain 404, or what `build` makes of this bin's rows and no others.
fn page_of(state: State, key: BinKey, cursor: Str) -> AlertPage {
  claim before build(bin, alerts, start) {
    start == cursor and identical(state.bins.row(key), some(bin)) and every found: AlertKey {
      alerts.plan.rows.get(found)
        == if (found.0, found.1) == key { state.alerts.row(found) } else { none }
    }
  }

  claim if state.bins.row(key) is none {
    fails e and identical(e, error.not_found())
  } else {
    succeeds and any build(_, _, _) returned page { identical(page, result) }
  }

  build(state.bin(key), state.alerts.all().under(key), cursor)
}

// This isn't given the State, and a walk can only be narrowed, so it can't reach any other bin.
fn build(
  bin: Bin,
  take alerts: store.Iter<AlertKey, Alert, store.OnDisk>,
  cursor: Str,
) -> AlertPage {
  page = alerts.reversed().page(cursor, 50, (_, alert) => view(bin, alert))
  AlertPage { alerts: page.items, next: page.next }
}

fn view(bin: Bin, alert: Alert) -> AlertView {
  hotspots = alert.spots.map(spot => SpotView {
    cable: bin.cables[spot.cable].name,
    height_cm: bin.height_of(spot.cable, spot.sensor),
    depth_cm: spot.depth_cm,
    trend_hundredths_per_day: spot.hundredths_per_day,
    first_celsius: spot.ends?.first,
    last_celsius: spot.ends?.last,
  })

  AlertView { at: alert.at, hotspots, email: alert.email }
}
