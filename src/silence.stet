// Finds the buried sensors that have stopped being read.
import ./bin { Bin }
import ./last_reads { Times }
import ./state { BinKey, State }

// `cable` and `sensor` are positions in the bin and on the cable. The depth is negative in the air.
pub data Watch {
  cable: Int,
  sensor: Int,
  depth_cm: Int,
  last_read_at: Moment?,
  is_silent: Bool,
  is_muted: Bool,
}

// By cable, and then by sensor.
pub type Watches = List<List<Watch>>

pub fn of_bin(state: State, key: BinKey, bin: Bin, now: Moment) -> Watches {
  judge(bin, last_reads.of_bin(state, key, bin, now), now)
}

// The same in one list.
pub fn list(state: State, key: BinKey, bin: Bin, now: Moment) -> List<Watch> {
  claim every watch in result { is_true(watch, state, key, bin, now) }

  var watches = List<Watch>()
  for on_cable in of_bin(state, key, bin, now) { watches.extend(on_cable) }
  watches
}

fn judge(bin: Bin, times: [Times], now: Moment) -> Watches {
  claim result.size == bin.cables.size
  claim every cable, layout in bin.cables {
    result[cable].size == layout.sensor_heights_cm.size
      and every sensor, height_cm in layout.sensor_heights_cm {
        watch = result[cable][sensor]
        (watch.cable, watch.sensor) == (cable, sensor)
          and watch.depth_cm == bin.history.level_at(now) - height_cm
          and watch.last_read_at == times[cable][sensor]
          and watch.is_silent == is_silent(bin, height_cm, watch.last_read_at, now)
          and watch.is_muted == bin.muted.has((cable, sensor))
      }
  }

  period = 1h * bin.silence_hours
  is_too_new = bin.added_at is some(added) and now - added < period
  (level_cm, lowest_cm) = (bin.history.level_at(now), bin.history.lowest_level(now - period, now))
  List.filled_by(bin.cables.size, cable => {
    heights_cm = bin.cables[cable].sensor_heights_cm
    List.filled_by(heights_cm.size, sensor => {
      last_read_at = times[cable][sensor]
      is_read = last_read_at is some(at) and now - at < period
      Watch {
        cable,
        sensor,
        depth_cm: level_cm - heights_cm[sensor],
        last_read_at,
        is_silent: not is_too_new and heights_cm[sensor] <= lowest_cm and not is_read,
        is_muted: bin.muted.has((cable, sensor)),
      }
    })
  })
}

// ## What the claims mean

pub spec fn is_true(watch: Watch, state: State, key: BinKey, bin: Bin, now: Moment) -> Bool {
  Watch { cable, sensor, last_read_at, .. } = watch
  bin.find_height(cable, sensor) is some(height_cm)
    and last_reads.is_latest(last_read_at, state, (key.0, key.1, cable), sensor, now)
    and watch.is_silent == is_silent(bin, height_cm, last_read_at, now)
    and watch.is_muted == bin.muted.has((cable, sensor))
}

spec fn is_silent(bin: Bin, height_cm: Int, last_read_at: Moment?, now: Moment) -> Bool {
  period = 1h * bin.silence_hours
  (if bin.added_at is some(added) { now - added >= period } else { true })
    and (if last_read_at is some(at) { now - at >= period } else { true })
    and every time: Moment {
      if now - period <= time <= now { height_cm <= bin.history.level_at(time) }
    }
}
