// The routes that describe a farm's bins.
import json { Json }
import server/http { Created, Reply, Request, Response, SignedIn }
import server/verbs { Verbs }
import ./bin { Bin, Cable, Cables, Name, Threshold, WindowDays }
import ./state { database }

pub fn add_routes(edit router: http.Router<Text>) { router.write("POST /bins", create) }

data NewBin is Json {
  name: Name,
  cables: Cables,
  window_days: WindowDays = 5,
  threshold_hundredths_per_day: Threshold = 30,
}

data BinView is Json {
  id: Text,
  name: Text,
  cables: List<Cable>,
  window_days: Int,
  threshold_hundredths_per_day: Int,
}

fn view(id: Str, bin: Bin) -> BinView {
  BinView {
    id,
    name: bin.name,
    cables: bin.cables,
    window_days: bin.window_days,
    threshold_hundredths_per_day: bin.threshold,
  }
}

fn create(caller: SignedIn<Text>, request: Request, new: NewBin) -> Response {
  database.write(request, caller, (state, tx) => {
    id = tx.new_id()
    bin = Bin {
      name: new.name,
      cables: new.cables,
      window_days: new.window_days,
      threshold: new.threshold_hundredths_per_day,
    }

    state.bins.insert((tx.user_id, id), bin)
    Created(view(id, bin)).respond()
  })
}
