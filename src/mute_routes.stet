// The route with which a farmer keeps dead sensors out of the notices.
import error
import json { Json }
import server/http { Request, Response, SignedIn }
import server/verbs { Verbs }
import ./bin { Bin, Position }
import ./check_queue
import ./state { database }

pub fn add_routes(edit router: http.Router<Text>) {
  // This has room for all of the largest bin's sensors, with the longest names.
  router.with(
    http.Options { max_body: 4 << 20 },
    group => group.write("PUT /bins/:id/muted", replace_list),
  )
}

data SensorName is Json { cable: Text, height_cm: Int }
data MuteList is Json { sensors: List<SensorName> }

fn replace_list(caller: SignedIn<Text>, request: Request, id: Str, wanted: MuteList) -> Response {
  response = database.write(request, caller, (state, tx) => {
    var bin = state.bin((tx.user_id, id))
    var muted = Set<Position>()
    for name in wanted.sensors {
      muted.add(
        position_of(bin, name)
          else fail error.bad_request("the bin has no such sensor", code: "unknown_sensor")
      )
    }

    bin.muted = muted
    state.bins.put((tx.user_id, id), bin)
    http.empty(204)
  })

  check_queue.request((caller.id, id))
  response
}

fn position_of(bin: Bin, name: SensorName) -> Position? {
  cable = try bin.cables.find_where(layout => layout.name == name.cable)
  (cable, try bin.cables[cable].sensor_heights_cm.find_where(it => it == name.height_cm))
}
