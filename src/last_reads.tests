import ./bin { Cable }
import ./reading_routes { NewScan, save_scans }
import ./scans { Celsius }
import ./fixtures { bin_with, north, state_with_bin }

const names: List<Text> = ["center", "wall"]
const cables = names.map(name => Cable { name, sensor_heights_cm: [100, 200] })

fn minute(n: Int) -> Moment { Moment.from_seconds(1_800_000_000) + 1m * n }

// In minutes from now.
type Offset = Int where -3 <= it <= 3

data Sent { is_wall: Bool, offset: Offset, is_read: [Bool; 2] }

fn Sent.cable(self) -> Int {
  if @is_wall { 1 } else { 0 }
}

fn Sent.celsius(self) -> List<Celsius?> {
  @is_read.map(is_read => if is_read { some(Celsius.units(900)) } else { none })
}

type Few = List<Sent> where it.size <= 4

// A check's search and its saving are steps of their own, and the clock can go either way.
type Step = upload(Few) | move_clock(Offset) | search | complete

fn plain_last_reads(state: State, now: Moment) -> List<Times> {
  scans = state.scans.all().to_list()
  List.filled_by(2, cable => List.filled_by(2, sensor => {
    scans
      .filter(((key, scan)) => key.2 == cable and key.3 <= now and scan.celsius[sensor] is not none)
      .map(((key, _)) => key.3)
      .max()
  }))
}

test "the latest readings are those that a look at every scan would find" (
  from_older_build: Few,
  steps: List<Step>,
) {
  var state = state_with_bin(cables), clock = 0, found = List<(Int, Summary)>()
  for sent in from_older_build {
    key = ("ann", "north", sent.cable(), minute(sent.offset))
    state.scans.put(key, Scan { celsius: sent.celsius() })
  }

  for step in steps {
    match step {
      :upload(scans) => {
        uploaded = scans.map(sent => NewScan {
          cable: names[sent.cable()],
          at: minute(clock + sent.offset),
          celsius: sent.celsius(),
        })

        save_scans(edit state, north, uploaded, minute(clock))
      }
      :move_clock(minutes) => clock += minutes
      :search => found = find_missing(state, north, minute(clock))
      :complete => complete(edit state, north, replace(edit found, []))
    }

    for asked in clock - 3..=clock + 3 {
      expect of_bin(state, north, bin_with(cables), minute(asked))
        == plain_last_reads(state, minute(asked))
    }
  }
}

// The old scans are taken away, so only the summary can give the answer.
test "a dead sensor's old scans are searched once, even when its next reading is in the future" {
  var state = state_with_bin(cables)
  state.scans.put(("ann", "north", 0, minute(-500_000)), Scan { celsius: [9, 9] })
  complete(edit state, north, find_missing(state, north, minute(0)))
  expect find_missing(state, north, minute(1)).is_empty()

  state.scans.remove(("ann", "north", 0, minute(-500_000)))
  ahead = NewScan { cable: "center", at: minute(30), celsius: [9, none] }
  save_scans(edit state, north, [ahead], minute(1))
  expect of_bin(state, north, bin_with(cables), minute(29))[0]
    == [minute(-500_000), minute(-500_000)]
  expect of_bin(state, north, bin_with(cables), minute(30))[0] == [minute(30), minute(-500_000)]
}

test "a bin that's deleted during the search gets no summary" {
  var state = state_with_bin(cables)
  found = find_missing(state, north, minute(0))
  state.delete_bin(north, minute(0))
  complete(edit state, north, found)
  expect state.last_reads.size() == 0
}
