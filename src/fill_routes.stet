// The routes with which a farmer records how full a bin is.
import error
import json { Json }
import server/http { Created, Reply, Request, Response, SignedIn }
import server/verbs { Verbs }
import ./fills { Fill, Level }
import ./check_queue
import ./state { BinKey, State, database }
import ./times

pub fn add_routes(edit router: http.Router<Text>) {
  router.write("POST /bins/:id/fills", record)
  router.read("GET /bins/:id/fills", list)
}

const max_fills = 10_000

data NewFill is Json { level_cm: Level, at: Moment? }

fn record(caller: SignedIn<Text>, request: Request, id: Str, new: NewFill) -> Response {
  response = database.write(request, caller, (state, tx) => {
    fill = Fill { at: new.at else tx.now, level_cm: new.level_cm }
    save_fill(edit state, (tx.user_id, id), fill, tx.now)
    Created(fill).respond()
  })

  check_queue.request((caller.id, id))
  response
}

fn save_fill(edit state: State, key: BinKey, fill: Fill, now: Moment) {
  var bin = state.bin(key)
  times.check(fill.at, now)
  if bin.history.revision() >= max_fills {
    fail error.conflict("a bin can have at most 10,000 fill records", code: "too_many_fills")
  }

  bin.history.record(fill)
  state.bins.put(key, bin)
}

pub data FillList is Json { fills: List<Fill> }

fn list(caller: SignedIn<Text>, request: Request, id: Str) -> FillList {
  database.read(request, state => list_of(state, (caller.id, id)))
}

pub fn list_of(state: State, key: BinKey) -> FillList {
  FillList { fills: state.bin(key).history.fills }
}
