// The hotspots that may be held open only by emails about air, as far as the levels alone can tell.
// The readings decide, in air_alerts.stet, but they take too long to read during a change.
part of state

// By the alert's id. An alert is on disk, and may name every sensor.
pub type Digests = Map<Text, Digest>

pub fn State.doubted_hotspots(self, key: BinKey, now: Moment) -> Set<SensorKey> {
  claim every place: SensorKey {
    result.has(place) == ((place.0, place.1) == key and @is_doubted(place, now))
  }

  bin = @bins.get(key) else return Set()
  var doubted = Set<SensorKey>(), digests = Digests()
  for row in @hotspots.all().under(key) {
    invariant @agrees_with(digests, key, bin)
    invariant every place: SensorKey {
      doubted.has(place)
        == ((place.0, place.1) == key
          and not _rest.rows_left().has(place)
          and @is_doubted(place, now))
    }

    ((_, _, cable, sensor), open) = (row.key(), row.value())
    height_cm = bin.cables[cable].sensor_heights_cm[sensor]
    if @doubts_hotspot(key, bin, open, height_cm, now, edit digests) { doubted.add(row.key()) }
  }

  doubted
}

fn State.doubts_hotspot(
  self,
  key: BinKey,
  bin: Bin,
  open: Hotspot,
  height_cm: Height,
  now: Moment,
  edit digests: Digests,
) -> Bool {
  proved require @agrees_with(digests, key, bin)

  claim @agrees_with(digests, key, bin)
  claim result == @has_doubted_alerts(key, bin, open, height_cm, now)

  latest = @digest_of(key, bin, open.alert, edit digests) else return false
  if latest.is_waiting or not latest.is_in_doubt(bin, height_cm) { return false }
  for done, id in open.replaced {
    invariant @agrees_with(digests, key, bin)
    invariant every passed in open.replaced[..done] {
      @is_doubted_or_over(key, bin, open, height_cm, passed, now)
    }

    earlier = @digest_of(key, bin, id, edit digests) else return false
    if earlier.is_in_doubt(bin, height_cm) { continue }
    if not open.is_over(bin.history, height_cm, earlier.at, now) { return false }
  }

  true
}

pub fn State.digest_of(self, key: BinKey, bin: Bin, id: Str, edit digests: Digests) -> Digest? {
  proved require @agrees_with(digests, key, bin)

  claim @agrees_with(digests, key, bin)
  claim if @alerts.row((key.0, key.1, id)) is some(alert) {
    result is some(digest) and digest.is_of(alert, bin)
  } else {
    result is none
  }

  if digests.get(id) is some(known) { return known }
  digest = (try @alerts.get((key.0, key.1, id))).digest(bin)
  digests[id] = digest
  digest
}

// ## What the claims mean

// Its latest alert has gone and is in doubt, and each earlier one is in doubt too, or else over.
pub spec fn State.is_doubted(self, place: SensorKey, now: Moment) -> Bool {
  (farm, id, cable, sensor) = place
  @hotspots.row(place) is some(open)
    and @bins.row((farm, id)) is some(bin)
    and bin.cables.get(cable)?.sensor_heights_cm.get(sensor) is some(height_cm)
    and @has_doubted_alerts((farm, id), bin, open, height_cm, now)
}

spec fn State.has_doubted_alerts(
  self,
  key: BinKey,
  bin: Bin,
  open: Hotspot,
  height_cm: Height,
  now: Moment,
) -> Bool {
  @alerts.row((key.0, key.1, open.alert)) is some(latest)
    and latest.email is not :waiting
    and latest.is_in_doubt(bin, height_cm)
    and every id in open.replaced { @is_doubted_or_over(key, bin, open, height_cm, id, now) }
}

spec fn State.is_doubted_or_over(
  self,
  key: BinKey,
  bin: Bin,
  open: Hotspot,
  height_cm: Height,
  id: Str,
  now: Moment,
) -> Bool {
  @alerts.row((key.0, key.1, id)) is some(alert)
    and (alert.is_in_doubt(bin, height_cm) or open.has_ended(bin.history, height_cm, alert.at, now))
}

pub spec fn State.agrees_with(self, digests: Digests, key: BinKey, bin: Bin) -> Bool {
  every id, digest in digests {
    @alerts.row((key.0, key.1, id)) is some(alert) and digest.is_of(alert, bin)
  }
}
