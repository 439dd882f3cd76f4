// The routes with which a farmer records how full a bin is.
import error
import json { Json }
import server/http { Created, Reply, Request, Response, SignedIn }
import server/verbs { Verbs }
import ./fills { Fill, Level }
import ./check_queue
import ./state { database }
import ./times

pub fn add_routes(edit router: http.Router<Text>) {
  router.write("POST /bins/:id/fills", record)
  router.read("GET /bins/:id/fills", list)
}

const max_fills = 10_000

data NewFill is Json { level_cm: Level, at: Moment? }

fn record(caller: SignedIn<Text>, request: Request, id: Str, new: NewFill) -> Response {
  response = database.write(request, caller, (state, tx) => {
    var bin = state.bin((tx.user_id, id))
    fill = Fill { at: new.at else tx.now, level_cm: new.level_cm }
    times.check(fill.at, tx.now)
    bin.history.record(fill)
    if bin.history.revision() > max_fills {
      fail error.conflict(
        "a bin's level can be recorded at most 10,000 times",
        code: "too_many_fills",
      )
    }

    state.bins.put((tx.user_id, id), bin)
    Created(fill).respond()
  })

  check_queue.request((caller.id, id))
  response
}

data FillList is Json { fills: List<Fill> }

fn list(caller: SignedIn<Text>, request: Request, id: Str) -> FillList {
  database.read(request, state => FillList { fills: state.bin((caller.id, id)).history.fills })
}
