// The route that lists a bin's alerts, newest first.
import json { Json }
import server/http { Request, SignedIn }
import server/verbs { Verbs }
import ./alert { Alert, Delivery }
import ./bin { Bin }
import ./state { database }

pub fn add_routes(edit router: http.Router<Text>) { router.read("GET /bins/:id/alerts", list) }

data SpotView { cable: Text, height_cm: Int, depth_cm: Int, trend_hundredths_per_day: Int }
data AlertView { at: Moment, hotspots: List<SpotView>, email: Delivery }
data AlertPage { alerts: List<AlertView>, next: Text? }
AlertPage is Json { writes_null = true }

data Wanted is http.Query { from: Text = "" }

fn list(caller: SignedIn<Text>, request: Request, id: Str, wanted: Wanted) -> AlertPage {
  database.read(request, state => {
    bin = state.bin((caller.id, id))
    rows = state.alerts.all().under((caller.id, id)).reversed()
    page = rows.page(wanted.from, 50, (_, alert) => view(bin, alert))
    AlertPage { alerts: page.items, next: page.next }
  })
}

fn view(bin: Bin, alert: Alert) -> AlertView {
  hotspots = alert.spots.map(spot => SpotView {
    cable: bin.cables[spot.cable].name,
    height_cm: bin.cables[spot.cable].sensor_heights_cm[spot.sensor],
    depth_cm: spot.depth_cm,
    trend_hundredths_per_day: spot.hundredths_per_day,
  })

  AlertView { at: alert.at, hotspots, email: alert.email }
}
