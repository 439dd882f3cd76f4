// Finds the buried sensors that have stopped being read.
import ./bin { Bin }
import ./last_reads { Times }
import ./state { BinKey, State }

// `cable` and `sensor` are positions in the bin and on the cable. The depth is negative in the air.
pub data Watch {
  cable: Int,
  sensor: Int,
  depth_cm: Int,
  last_read_at: Moment?,
  is_silent: Bool,
  is_muted: Bool,
}

// By cable and then by sensor, like a survey.
pub fn of_bin(state: State, key: BinKey, bin: Bin, now: Moment) -> List<Watch> {
  judge(bin, last_reads.of_bin(state, key, bin, now), now)
}

pub fn judge(bin: Bin, times: [Times], now: Moment) -> List<Watch> {
  start = now - 1h * bin.silence_hours
  is_too_new = bin.added_at is some(added) and added > start
  (level_cm, lowest_cm) = (bin.history.level_at(now), bin.history.lowest_level(start, now))
  var watches = List<Watch>()
  for cable, layout in bin.cables {
    for sensor, height_cm in layout.sensor_heights_cm {
      last_read_at = times[cable][sensor]
      is_read = last_read_at is some(at) and at > start
      watches.push(Watch {
        cable,
        sensor,
        depth_cm: level_cm - height_cm,
        last_read_at,
        is_silent: not is_too_new and height_cm <= lowest_cm and not is_read,
        is_muted: bin.muted.has((cable, sensor)),
      })
    }
  }

  watches
}
