// Whether a hotspot may be replaced, as far as the levels and the dates alone can tell. The
// readings decide, in earlier_alerts.stet, but they take too long to read during a change.
part of state

// By the alert's id. An alert is on disk, and may name every sensor.
pub type Digests = Map<Text, Digest>

// `calm_day` is the start of one that the readings are said to show.
pub fn State.may_replace_by_levels(
  self,
  bin: Bin,
  place: SensorKey,
  calm_day: Moment?,
  now: Moment,
  edit digests: Digests,
) -> Bool {
  proved require identical(@bins.row((place.0, place.1)), some(bin))
  proved require @agrees_with(digests, (place.0, place.1), bin)

  claim @agrees_with(digests, (place.0, place.1), bin)
  claim result == @is_replaceable_by_levels(place, calm_day, now)

  open = @hotspots.get(place) else return false
  height_cm = bin.find_height(place.2, place.3) else return false
  alerts = open.alerts()
  var times = List<Moment>()
  for at, id in reverse alerts {
    invariant @agrees_with(digests, (place.0, place.1), bin) and times.size == alerts.size - at
    invariant every j in at..alerts.size {
      @is_doubted(bin, place, alerts[j])
        and @alerts.row((place.0, place.1, alerts[j]))?.at == times[alerts.size - 1 - j]
    }

    alert = @digest_of((place.0, place.1), bin, id, edit digests)
    times.push(alert.at)
    if alert.is_in_doubt(bin, height_cm) and not (id == open.alert and alert.is_waiting) {
      continue
    }

    return times.any(alerted => {
      (calm_day is some(start) and alerted <= start and now - start >= 24h)
        or open.finds_new_grain_or_watched_day(bin.history, height_cm, alerted, now)
    })
  }

  true
}

pub fn State.digest_of(self, key: BinKey, bin: Bin, id: Str, edit digests: Digests) -> Digest {
  proved require @agrees_with(digests, key, bin)

  claim @agrees_with(digests, key, bin)
  claim @alerts.row((key.0, key.1, id)) is some(alert) and result.is_of(alert, bin)

  if digests.get(id) is some(known) { return known }
  digest = @alerts.get((key.0, key.1, id))?.digest(bin) else panic("a hotspot has its alerts")
  digests[id] = digest
  digest
}

// ## What the claims mean

pub spec fn State.is_replaceable_by_levels(
  self,
  place: SensorKey,
  calm_day: Moment?,
  now: Moment,
) -> Bool {
  open = @hotspots.row(place) else return false
  bin = @bins.row((place.0, place.1)) else return false
  @alerts.row((place.0, place.1, open.alert)) is not none
    and @is_released_by_levels(bin, place, open.alerts(), calm_day, now)
}

// Each alert is in doubt, or else its hotspot or a later one is over.
pub spec fn State.is_released_by_levels(
  self,
  bin: Bin,
  place: SensorKey,
  alerts: [Text],
  calm_day: Moment?,
  now: Moment,
) -> Bool {
  opaque
  every i in 0..alerts.size {
    @is_doubted(bin, place, alerts[i]) or any j in i..alerts.size {
      @may_have_ended_by_levels(bin, place, alerts[j], calm_day, now)
    }
  }
}

// The sensor's latest alert isn't in doubt until its email has gone.
pub spec fn State.is_doubted(self, bin: Bin, place: SensorKey, id: Str) -> Bool {
  @alerts.row((place.0, place.1, id)) is some(alert)
    and bin.find_height(place.2, place.3) is some(height_cm)
    and alert.is_in_doubt(bin, height_cm)
    and not (@hotspots.row(place)?.alert == id and alert.email is :waiting)
}

// Each hotspot goes by its own bin's levels, its own sensor's height and its own alert's time.
pub spec fn State.may_have_ended_by_levels(
  self,
  bin: Bin,
  place: SensorKey,
  id: Str,
  calm_day: Moment?,
  now: Moment,
) -> Bool {
  @hotspots.row(place) is some(open)
    and bin.find_height(place.2, place.3) is some(height_cm)
    and @alerts.row((place.0, place.1, id)) is some(alert)
    and (open.has_new_grain_or_watched_day(bin.history, height_cm, alert.at, now)
      or (calm_day is some(start) and alert.at <= start and now - start >= 24h))
}

pub spec fn State.agrees_with(self, digests: Digests, key: BinKey, bin: Bin) -> Bool {
  every id, digest in digests {
    @alerts.row((key.0, key.1, id)) is some(alert) and digest.is_of(alert, bin)
  }
}
