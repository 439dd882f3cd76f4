// The route that shows the whole farm at a glance.
import json { Json }
import server/http { Request, SignedIn }
import server/verbs { Verbs }
import ./state { State, database }
import ./trend_routes { Trends }

pub fn add_routes(edit router: http.Router<Text>) {
  // It fits every bin's trends, which takes over a minute for the fullest farm.
  router.with(http.Options { slow: :finish, time_limit: 10m }, group => {
    group.read("GET /overview", show)
  })
}

pub data BinOverview {
  id: Text,
  name: Text,
  level_cm: Int,
  last_notice_at: Moment?,
  buried: Int,
  flagged: Int,
  missing_days: Int,
  silent: Int,
  muted: Int,
}

pub data Overview { bins: List<BinOverview> }
BinOverview is Json { writes_null = true }
Overview is Json

fn show(caller: SignedIn<Text>, request: Request) -> Overview {
  now = Clock.now()
  database.read(request, state => overview_of(state, caller.id, now))
}

pub fn overview_of(state: State, farm: Str, now: Moment) -> Overview {
  bins = state.bins_of(farm).map(((key, bin)) => {
    view(key.1, bin.name, state.notices_of(key).last_at(), trend_routes.trends_of(state, key, now))
  })

  Overview { bins }
}

fn view(id: Str, name: Str, last_notice_at: Moment?, trends: Trends) -> BinOverview {
  BinOverview {
    id,
    name,
    level_cm: trends.level_cm,
    last_notice_at,
    buried: trends.sensors.count(sensor => sensor.status is not :above_grain),
    flagged: trends.sensors.count(sensor => sensor.status is :flagged),
    missing_days: trends.sensors.count(sensor => sensor.status is :missing_days),
    silent: trends.sensors.count(sensor => sensor.silent),
    muted: trends.sensors.count(sensor => sensor.muted),
  }
}
