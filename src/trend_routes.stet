// The route that shows each sensor's trend.
import json { Json }
import server/http { Request, SignedIn }
import server/verbs { Verbs }
import ./bin { Bin }
import ./scans { Celsius }
import ./silence { Watch, Watches }
import ./state { BinKey, State, database }
import ./survey

pub fn add_routes(edit router: http.Router<Text>) {
  // The largest bin takes longer than a request usually may.
  router.with(http.Options { slow: :finish }, group => group.read("GET /bins/:id/trends", show))
}

pub type Status = above_grain | missing_days | below_threshold | flagged

pub data SensorView {
  cable: Text,
  height_cm: Int,
  depth_cm: Int?,
  status: Status,
  trend_hundredths_per_day: Int?,
  first_celsius: Celsius?,
  last_celsius: Celsius?,
  silent: Bool,
  muted: Bool,
  last_read_at: Moment?,
}

pub data Trends { at: Moment, level_cm: Int, sensors: List<SensorView> }
SensorView is Json { writes_null = true }
Trends is Json

fn show(caller: SignedIn<Text>, request: Request, id: Str) -> Trends {
  now = Clock.now()
  database.read(request, state => trends_of(state, (caller.id, id), now))
}

pub fn trends_of(state: State, key: BinKey, now: Moment) -> Trends {
  bin = state.bin(key)
  view_all(bin, survey.of_bin(state, key, now), silence.of_bin(state, key, bin, now), now)
}

fn view_all(bin: Bin, sensors: List<survey.Sensor>, watches: Watches, now: Moment) -> Trends {
  views = sensors.map(it => view(bin, it, watches[it.cable][it.sensor]))
  Trends { at: now, level_cm: bin.history.level_at(now), sensors: views }
}

fn view(bin: Bin, sensor: survey.Sensor, watch: Watch) -> SensorView {
  fitted = if sensor.finding is :trend(found) { some(found) } else { none }
  SensorView {
    cable: bin.cables[sensor.cable].name,
    height_cm: sensor.height_cm,
    depth_cm: if sensor.finding is :above_grain { none } else { sensor.depth_cm },
    status: match sensor.finding {
      :above_grain => :above_grain
      :missing_days => :missing_days
      :trend(_) => if sensor.finding.is_flagged(bin.threshold) {
        :flagged
      } else {
        :below_threshold
      }
    },
    trend_hundredths_per_day: fitted?.hundredths_per_day,
    first_celsius: fitted?.ends.first,
    last_celsius: fitted?.ends.last,
    silent: watch.is_silent,
    muted: watch.is_muted,
    last_read_at: watch.last_read_at,
  }
}
