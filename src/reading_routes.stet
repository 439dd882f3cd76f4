// The route to which a reader uploads its cables' temperatures.
import error
import json { Json }
import server/http { Request, Response, SignedIn }
import server/verbs { Verbs }
import ./bin { Bin, Name }
import ./last_reads { Summary }
import ./scans { Celsius, Scan }
import ./check_queue
import ./state { BinKey, ScanKey, State, database }
import ./times

pub fn add_routes(edit router: http.Router<Text>) {
  // This is the only route that takes a reader's key. "_" lets the farmer use it too.
  router.with(http.Options { max_body: 4 << 20, caller_kinds: ["_", "key"] }, group => {
    group.write("POST /bins/:id/readings", upload)
  })
}

// This bounds the work of fitting a window.
const max_daily_scans = 100

pub data NewScan is Json { cable: Name, at: Moment, celsius: List<Celsius?> }
type NewScans = List<NewScan> where it.size <= 2_000, "can have at most 2,000 entries"
data Upload is Json { readings: NewScans }

fn upload(caller: SignedIn<Text>, request: Request, id: Str, given: Upload) -> Response {
  response = database.write(request, caller, (state, tx) => {
    save_scans(edit state, (tx.user_id, id), given.readings, tx.now)
    http.empty(204)
  })

  check_queue.request((caller.id, id))
  response
}

pub fn save_scans(edit state: State, key: BinKey, uploaded: [NewScan], now: Moment) {
  claim every other: ScanKey {
    (other.0, other.1) == key or identical(state.scans.row(other), (old state.scans).row(other))
  }

  claim every at: ScanKey {
    if (old state.scans).row(at) is some(saved) {
      state.scans.row(at) is some(kept) and kept.keeps(saved)
    }
  }

  bin = state.bin(key)
  (farm, id) = key
  var cable_days = Set<(Int, Moment)>(), summaries = Map<Int, Summary>()
  for new in uploaded {
    times.check(new.at, now)
    cable = cable_of(bin, new)
    var scan = Scan { celsius: new.celsius }
    if state.scans.get((farm, id, cable, new.at)) is some(saved) { scan = scans.merge(saved, scan) }
    summaries
      .get_or_insert_by(cable, () => {
        last_reads.summary_at(state, (farm, id, cable), scan.celsius.size, now)
      })
      .add(new.at, scan)

    state.scans.put((farm, id, cable, new.at), scan)
    cable_days.add((cable, new.at.round_down(24h)))
  }

  for cable, summary in summaries { state.last_reads.put((farm, id, cable), summary) }
  for (cable, midnight) in cable_days {
    that_day =
      state.scans.all().from((farm, id, cable, midnight)).before((farm, id, cable, midnight + 24h))
    if that_day.count() > max_daily_scans {
      fail error.conflict("a cable can be read at most 100 times a day", code: "too_many_readings")
    }
  }
}

// Returns the position of the cable that this scan is of, and fails unless it fits that cable.
fn cable_of(bin: Bin, new: NewScan) -> Int {
  position = bin.cables.find_where(cable => cable.name == new.cable)
    else fail error.bad_request("the bin has no cable of that name", code: "unknown_cable")

  if new.celsius.size != bin.cables[position].sensor_heights_cm.size {
    fail error.bad_request("send a temperature or null for each sensor", code: "wrong_sensor_count")
  }

  position
}
