// The route that shows the whole farm at a glance.
import json { Json }
import server/http { Request, SignedIn }
import server/verbs { Verbs }
import ./bin_routes
import ./state { BinKey, State, database }
import ./trend_routes { Trends }

pub fn add_routes(edit router: http.Router<Text>) {
  // It fits every bin's trends, which takes about a minute for the fullest farm.
  router.with(http.Options { time_limit: 10m, cpu: 60s }, group => {
    group.read("GET /overview", show)
  })
}

pub data BinOverview {
  id: Text,
  name: Text,
  level_cm: Int,
  last_notice_at: Moment?,
  buried: Int,
  flagged: Int,
  missing_days: Int,
  silent: Int,
  muted: Int,
}

pub data Overview { bins: List<BinOverview> }
BinOverview is Json { writes_null = true }
Overview is Json

// Each bin has a read of its own, since the store's upkeep may end one that takes over 10 s.
fn show(caller: SignedIn<Text>, request: Request) -> Overview {
  var bins = List<BinOverview>()
  for listed in database.read(request, state => bin_routes.list_of(state, caller.id)).bins {
    now = Clock.now()
    found = database.read(request, state => overview_of(state, (caller.id, listed.id), now))
    if found is some(bin) { bins.push(bin) }
  }

  Overview { bins }
}

// Returns none if the bin has been deleted.
pub inline fn overview_of(state: State, key: BinKey, now: Moment) -> BinOverview? {
  bin = try state.bins.get(key)
  view(key.1, bin.name, state.notices_of(key).last_at(), trend_routes.trends_of(state, key, now))
}

fn view(id: Str, name: Str, last_notice_at: Moment?, trends: Trends) -> BinOverview {
  BinOverview {
    id,
    name,
    level_cm: trends.level_cm,
    last_notice_at,
    buried: trends.sensors.count(sensor => sensor.status is not :above_grain),
    flagged: trends.sensors.count(sensor => sensor.status is :flagged),
    missing_days: trends.sensors.count(sensor => sensor.status is :missing_days),
    silent: trends.sensors.count(sensor => sensor.silent),
    muted: trends.sensors.count(sensor => sensor.muted),
  }
}
