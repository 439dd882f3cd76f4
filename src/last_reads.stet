// Finds the time of each sensor's latest reading. For a dead sensor, a search would go through
// years of scans, so uploads keep a summary of each cable, and only what's after it is searched.
import ./bin { Bin }
import ./scans { Scan }
import ./state { BinKey, CableKey, ScanKey, State }
import ./survey

// A time for each of a cable's sensors, or none for one that has no reading.
pub type Times = List<Moment?>

// Each sensor's latest reading up to `through`. That stops short of readings that are still in the
// future. Until it's complete, it may leave out scans that were saved before it was begun.
pub data Summary { times: Times, through: Moment, is_complete: Bool = false }

// Each sensor's latest reading up to `now`, in grain or air, by cable.
pub fn of_bin(state: State, key: BinKey, bin: Bin, now: Moment) -> List<Times> {
  claim are_latest(result, state, key, bin, now)

  var cables = List<Times>()
  for cable, layout in bin.cables {
    cables.push(of_cable(state, (key.0, key.1, cable), layout.sensor_heights_cm.size, now))
  }

  cables
}

fn of_cable(state: State, key: CableKey, sensor_count: Size, now: Moment) -> Times {
  claim result.size == sensor_count
  claim every sensor, time in result { is_latest(time, state, key, sensor, now) }

  if state.last_reads.get(key) is some(summary) and summary.holds_at(now) {
    return merge(summary.times, search(state, key, sensor_count, summary.through, now))
  }

  search(state, key, sensor_count, none, now)
}

// It can have a reading that's later than `now`, as when the clock has been set back.
fn Summary.holds_at(self, now: Moment) -> Bool {
  @is_complete and not @times.any(time => time is some(at) and at > now)
}

fn search(state: State, key: CableKey, sensor_count: Size, after: Moment?, now: Moment) -> Times {
  claim result.size == sensor_count
  claim every sensor, time in result {
    (if time is some(at) { is_found(at, state, key, sensor, after, now) } else { true })
      and every at: Moment {
        if is_found(at, state, key, sensor, after, now) { is_up_to(at, time) }
      }
  }

  (farm, bin, cable) = key
  var rows = state.scans.all().under(key).through((farm, bin, cable, now))
  if after is some(start) { rows = rows.after((farm, bin, cable, start)) }
  var times: Times = List.filled(sensor_count, none)
  for row in rows.reversed() {
    invariant times.size == sensor_count
    invariant every sensor, time in times {
      if time is some(at) { is_found(at, state, key, sensor, after, now) }
    }

    invariant every sensor, time in times {
      every at: Moment {
        if is_found(at, state, key, sensor, after, now) {
          is_up_to(at, time) or (time is none and _rest.rows_left().has((farm, bin, cable, at)))
        }
      }
    }

    note(edit times, row.key().3, row.value())
    if not times.has(none) { break }
  }

  times
}

fn note(edit times: Times, at: Moment, scan: Scan) {
  claim times.size == (old times).size
  claim every sensor, was in old times {
    times[sensor] == if scan.celsius.get(sensor) is some(some(_)) { later(was, at) } else { was }
  }

  for sensor, celsius in scan.celsius {
    if celsius is not none { times[sensor] = later(times[sensor], at) }
  }
}

fn merge(a: Times, b: Times) -> Times {
  require a.size == b.size

  List.filled_by(a.size, i => later(a[i], b[i]))
}

pub fn later(a: Moment?, b: Moment?) -> Moment? {
  first = a else return b
  second = b else return a
  max(first, second)
}

// ## Keeping the summaries

// An upload begins with this, and adds its scans. It takes in those that were in the future last
// time, so it never has far to search.
pub fn summary_at(state: State, key: CableKey, sensor_count: Size, now: Moment) -> Summary {
  saved = state.last_reads.get(key)
    else return Summary { times: List.filled(sensor_count, none), through: now }

  times = merge(saved.times, search(state, key, sensor_count, saved.through, now))
  Summary { ..saved, times, through: max(saved.through, now) }
}

pub fn Summary.add(edit self, at: Moment, scan: Scan) {
  if at <= @through { note(edit @times, at, scan) }
}

// A full summary for each cable that lacks one. This may be too slow to run in a change.
pub fn find_missing(state: State, key: BinKey, now: Moment) -> List<(Int, Summary)> {
  bin = state.bins.get(key) else return []
  var found = List<(Int, Summary)>()
  for cable, layout in bin.cables {
    if state.last_reads.get((key.0, key.1, cable))?.is_complete == true { continue }
    times = search(state, (key.0, key.1, cable), layout.sensor_heights_cm.size, none, now)
    found.push((cable, Summary { times, through: now, is_complete: true }))
  }

  found
}

// What has been uploaded since the search is in the saved summary, so the two are joined.
pub fn complete(edit state: State, key: BinKey, found: [(Int, Summary)]) {
  if not state.bins.has(key) { return }
  for (cable, searched) in found {
    var summary = copy searched
    if state.last_reads.get((key.0, key.1, cable)) is some(saved) {
      summary.times = merge(summary.times, saved.times)
      summary.through = min(summary.through, saved.through)
    }

    state.last_reads.put((key.0, key.1, cable), summary)
  }
}

// ## What the claims mean

pub spec fn are_latest(cables: [Times], state: State, key: BinKey, bin: Bin, now: Moment) -> Bool {
  cables.size == bin.cables.size and every cable, times in cables {
    times.size == bin.cables[cable].sensor_heights_cm.size
      and every sensor, time in times { is_latest(time, state, (key.0, key.1, cable), sensor, now) }
  }
}

pub spec fn is_latest(
  time: Moment?,
  state: State,
  key: CableKey,
  sensor: Int,
  now: Moment,
) -> Bool {
  (if time is some(at) { is_known(at, state, key, sensor, now) } else { true })
    and every at: Moment {
      if is_known(at, state, key, sensor, now) { is_up_to(at, time) }
    }
}

// This takes a summary's word for the scans that it covers. That it's right is only tested.
spec fn is_known(at: Moment, state: State, key: CableKey, sensor: Int, now: Moment) -> Bool {
  if state.last_reads.row(key) is some(summary) and summary.holds_at(now) {
    summary.times.get(sensor) == some(some(at))
      or is_found(at, state, key, sensor, summary.through, now)
  } else {
    is_found(at, state, key, sensor, none, now)
  }
}

spec fn is_found(
  at: Moment,
  state: State,
  key: CableKey,
  sensor: Int,
  after: Moment?,
  now: Moment,
) -> Bool {
  found: ScanKey = (key.0, key.1, key.2, at)
  state.scans.row(found)?.celsius.get(sensor) is some(some(_))
    and survey.is_through(found, (key.0, key.1, key.2, now))
    and not (after is some(start) and survey.is_through(found, (key.0, key.1, key.2, start)))
}

spec fn is_up_to(at: Moment, time: Moment?) -> Bool { time is some(latest) and at <= latest }
