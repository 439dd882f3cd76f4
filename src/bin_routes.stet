// The routes that describe a farm's bins.
import json { Json }
import server/http { Created, Reply, Request, Response, SignedIn }
import server/verbs { Verbs }
import ./bin { Bin, Cable, Cables, Name, SilenceHours, Threshold, WindowDays }
import ./check_queue
import ./state { BinKey, State, database }

pub fn add_routes(edit router: http.Router<Text>) {
  router.write("POST /bins", create)
  router.read("GET /bins", list)
  router.read("GET /bins/:id", show)
  router.write("PATCH /bins/:id", adjust)
  router.write("DELETE /bins/:id", delete)
}

data NewBin is Json {
  name: Name,
  cables: Cables,
  window_days: WindowDays = 5,
  threshold_hundredths_per_day: Threshold = 30,
  silence_hours: SilenceHours = 24,
}

pub data BinView is Json {
  id: Text,
  name: Text,
  cables: List<Cable>,
  window_days: Int,
  threshold_hundredths_per_day: Int,
  silence_hours: Int,
}

fn view(id: Str, bin: Bin) -> BinView {
  BinView {
    id,
    name: bin.name,
    cables: bin.cables,
    window_days: bin.window_days,
    threshold_hundredths_per_day: bin.threshold,
    silence_hours: bin.silence_hours,
  }
}

fn create(caller: SignedIn<Text>, request: Request, new: NewBin) -> Response {
  database.write(request, caller, (state, tx) => {
    id = tx.new_id()
    bin = Bin {
      name: new.name,
      cables: new.cables,
      window_days: new.window_days,
      threshold: new.threshold_hundredths_per_day,
      silence_hours: new.silence_hours,
      added_at: tx.now,
    }

    state.bins.insert((tx.user_id, id), bin)
    Created(view(id, bin)).respond()
  })
}

pub data BinName is Json { id: Text, name: Text }
pub data BinList is Json { bins: List<BinName> }

fn list(caller: SignedIn<Text>, request: Request) -> BinList {
  database.read(request, state => list_of(state, caller.id))
}

pub fn list_of(state: State, farm: Str) -> BinList {
  BinList { bins: state.bins_of(farm).map(((key, bin)) => BinName { id: key.1, name: bin.name }) }
}

fn show(caller: SignedIn<Text>, request: Request, id: Str) -> BinView {
  database.read(request, state => view_of(state, (caller.id, id)))
}

pub fn view_of(state: State, key: BinKey) -> BinView { view(key.1, state.bin(key)) }

// The cables can't be changed, since they say what the saved readings mean.
data Adjustment is Json {
  name: Name?,
  window_days: WindowDays?,
  threshold_hundredths_per_day: Threshold?,
  silence_hours: SilenceHours?,
}

fn adjust(caller: SignedIn<Text>, request: Request, id: Str, wanted: Adjustment) -> Response {
  response = database.write(request, caller, (state, tx) => {
    var bin = state.bin((tx.user_id, id))
    if wanted.name is some(name) { bin.name = name }
    if wanted.window_days is some(days) { bin.window_days = days }
    if wanted.threshold_hundredths_per_day is some(threshold) { bin.threshold = threshold }
    if wanted.silence_hours is some(hours) { bin.silence_hours = hours }
    state.bins.put((tx.user_id, id), bin)
    http.json_of(200, view(id, bin))
  })

  check_queue.request((caller.id, id))
  response
}

fn delete(caller: SignedIn<Text>, request: Request, id: Str) -> Response {
  database.write(request, caller, (state, tx) => {
    _ = state.bin((tx.user_id, id))
    state.delete_bin((tx.user_id, id), tx.now)
    http.empty(204)
  })
}
