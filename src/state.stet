// The stored data, and the rules that every change has to follow.
part state_rules

import error
import server/saved_state { Tx }
import server/store
import ./alert { Alert, Spot }
import ./bin { Bin, Criteria }
import ./earlier_alerts
import ./hotspot { Hotspot, is_withdrawn }
import ./last_reads { Summary }
import ./notice { Notices }
import ./scans { Scan }

// A farm's id, which is its account's, and the bin's. Every row's key begins with these, so a route
// that builds its key from the caller can't find another farm's rows.
pub type BinKey = (Text, Text)

// The farm, the bin, and the cable's position in the bin.
pub type CableKey = (Text, Text, Int)

// The farm, the bin, the cable's position in the bin, and the time.
pub type ScanKey = (Text, Text, Int, Moment)

// The farm, the bin, the cable's position in the bin, and the sensor's on the cable.
pub type SensorKey = (Text, Text, Int, Int)

// The farm, the bin and the alert's id. Ids are in order of time.
pub type AlertKey = (Text, Text, Text)

pub data DeletedIndexes { purge: store.Due }

pub DeletedIndexes is store.Indexes<BinKey, Moment> {
  fn add_keys(edit self, _key: BinKey, due: Moment) { @purge.add(due) }
}

pub type State {
  pub bins: store.Table<BinKey, Bin> = store.Table(),
  pub deleted_bins: store.Table<BinKey, Moment, store.InMemory, DeletedIndexes> = store.Table(),
  pub scans: store.Table<ScanKey, Scan, store.OnDisk> = store.Table(),
  pub hotspots: store.Table<SensorKey, Hotspot> = store.Table(),  // only those that are open
  pub alerts: store.Table<AlertKey, Alert, store.OnDisk> = store.Table(),
  pub last_reads: store.Table<CableKey, Summary> = store.Table(),
  pub notices: store.Table<BinKey, Notices, store.OnDisk> = store.Table(),
}

pub State is store.Tables

pub const database = saved_state.Database<State>.new()

const max_bins = 200
const max_scans = 10_000_000

// Another farm's bin gets 404, like one that doesn't exist.
pub fn State.bin(self, key: BinKey) -> Bin { error.found(@bins.get(key)) }

pub fn State.notices_of(self, key: BinKey) -> Notices { @notices.get(key) else Notices {} }

pub fn State.bins_of(self, farm: Str) -> List<(BinKey, Bin)> {
  claim identical(result, @bins.entries().filter(row => row.0.0 == farm))

  rows = @bins.all().under(farm).to_list()
  spec own = @bins.entries().filter(row => row.0.0 == farm)
  prove every row in rows { @bins.entries().has(row) }
  prove every row in rows { own.has(row) }
  prove every row in own {
    any other in rows { other.0 == row.0 }
  }

  prove every row in own { rows.has(row) }
  proof same_members_sorted(rows, own, (a, b) => a.0 < b.0)
  rows
}

// Whether the two have the same bins, readings and notices for this farm, whatever else they have.
pub spec fn State.agrees_on(self, other: State, farm: Str) -> Bool {
  (every key: BinKey {
    key.0 != farm
      or (identical(@bins.row(key), other.bins.row(key))
        and identical(@notices.row(key), other.notices.row(key)))
  })
    and (every key: CableKey {
      key.0 != farm or identical(@last_reads.row(key), other.last_reads.row(key))
    })
    and every key: ScanKey {
      key.0 != farm or identical(@scans.row(key), other.scans.row(key))
    }
}

// What's left of an alert, once it has been judged again by this revision of its bin's history, and
// by these criteria.
pub data Correction { fills_revision: Size, criteria: Criteria, spots: List<Spot> }

// The alert is withdrawn from each sensor that's left out, and any hotspot that it replaced there
// is open again. An alert that has no sensor left is removed.
pub fn State.correct_alert(edit self, key: AlertKey, correction: Correction) {
  claim @alerts.row(key)
    == if (old @alerts).row(key) is some(was) and not correction.spots.is_empty() {
      some(Alert {
        ..was,
        fills_revision: correction.fills_revision,
        criteria: correction.criteria,
        spots: correction.spots,
      })
    } else {
      none
    }

  claim if (old @alerts).row(key) is some(was) { names_only(correction.spots, was.spots) }
  claim every other: AlertKey {
    other == key or @alerts.row(other) == (old @alerts).row(other)
  }

  claim every place: SensorKey {
    was = (old @hotspots).row(place)
    if (old self).names(key, place) and not has_spot(correction.spots, place) {
      is_withdrawn(@hotspots.row(place), was, key.2)
    } else {
      @hotspots.row(place) == was
    }
  }

  (farm, bin, id) = key
  Correction { fills_revision, criteria, spots } = correction
  alert = @alerts.get(key) else return
  if not names_only(spots, alert.spots) { panic("a correction adds no sensor") }
  if spots.is_empty() {
    @alerts.remove(key)
  } else {
    @alerts.put(key, Alert { ..alert, fills_revision, criteria, spots })
  }

  for done, spot in alert.spots {
    invariant every place: SensorKey {
      was = (old @hotspots).row(place)
      if (place.0, place.1) == (farm, bin)
          and has_spot(alert.spots[..done], place)
          and not has_spot(spots, place) {
        is_withdrawn(@hotspots.row(place), was, id)
      } else {
        @hotspots.row(place) == was
      }
    }

    place = (farm, bin, spot.cable, spot.sensor)
    if has_spot(spots, place) { continue }
    open = @hotspots.get(place) else continue
    if open.without(id) is some(left) {
      @hotspots.put(place, left)
    } else {
      @hotspots.remove(place)
    }

    proof hotspot.withdrawing_again_changes_nothing(
      (old @hotspots).row(place),
      open,
      @hotspots.row(place),
      id,
    )
  }
}

pub spec fn State.names(self, alert: AlertKey, place: SensorKey) -> Bool {
  (place.0, place.1) == (alert.0, alert.1)
    and @alerts.row(alert) is some(found)
    and has_spot(found.spots, place)
}

pub fn has_spot(spots: [Spot], place: SensorKey) -> Bool {
  spots.any(spot => spot.cable == place.2 and spot.sensor == place.3)
}

// Whether each of these spots is at a sensor that's among the earlier ones.
pub fn names_only(spots: [Spot], earlier: [Spot]) -> Bool {
  spots.all(spot => {
    earlier.any(other => other.cable == spot.cable and other.sensor == spot.sensor)
  })
}

// The bin is gone at once, and purging.stet removes its other rows.
pub fn State.delete_bin(edit self, key: BinKey, now: Moment) {
  @bins.remove(key)
  @deleted_bins.insert(key, now)
}

// Deletes a closed account's bins. The library calls it as that farm.
pub fn State.remove_farm(edit self, edit tx: Tx, _farm: Str) {
  for key in @bins.all().under(tx.user_id).keys() { @delete_bin(key, tx.now) }
}

pub State is saved_state.Stored {
  keeps_members = true
  keeps_jobs = true

  // state_rules.stet has a function for each rule that's proved.
  fn rules(before: State, after: State, edit tx: Tx) {
    // This limit is too large for a test to reach quickly.
    claim if after.scans.count_in(:under(tx.user_id)) > 10_000_000 { tx.broken_rule is not none }

    kept_own_rows = tx.keeps_rule(
      "a farm can change only its own rows",
      touches_only_own_rows(before, after, tx.user_id),
    )
    proved require kept_own_rows

    kept_cables = tx.keeps_rule("a bin's cables can't be changed", keeps_cables(before, after))
    proved require kept_cables

    kept_readings =
      tx.keeps_rule("a reading only gives way to a warmer one", keeps_readings(before, after))
    proved require kept_readings

    kept_new_spots = tx.keeps_rule(
      "an alert is only for hotspots that start with it",
      alerts_only_new_hotspots(before, after),
    )
    proved require kept_new_spots

    kept_as_judged = tx.keeps_rule(
      "an alert is changed or withdrawn only for a late level",
      keeps_alerts_as_judged(before, after),
    )
    proved require kept_as_judged

    kept_sent = tx.keeps_rule(
      "an alert that was sent isn't withdrawn or sent again",
      keeps_sent_alerts(before, after),
    )
    proved require kept_sent

    kept_current = tx.keeps_rule(
      "an alert isn't emailed if a late level may undo it",
      emails_only_current_alerts(before, after),
    )
    proved require kept_current

    kept_announced = tx.keeps_rule(
      "a hotspot starts only with a new alert that names it",
      announces_new_hotspots(before, after),
    )
    proved require kept_announced

    kept_withdrawn = tx.keeps_rule(
      "a withdrawn alert leaves none of its hotspots open",
      closes_withdrawn_hotspots(before, after),
    )
    proved require kept_withdrawn

    kept_open = tx.keeps_rule(
      "a hotspot stays until a watched day, a new alert or a withdrawal",
      keeps_hotspots_open(before, after, tx.now),
    )
    proved require kept_open

    kept_released = tx.keeps_rule(
      "a new alert names no sensor that the levels and dates hold back",
      alerts_only_released_sensors(before, after, tx.now),
    )
    proved require kept_released

    kept_apart = tx.keeps_rule(
      "a bin's notices are at least 24 hours apart",
      keeps_notices_apart(before, after, tx.now),
    )
    proved require kept_apart

    tx.guard_rule(
      "a farm has at most 200 bins",
      after.bins.count_under(tx.user_id) <= max_bins,
      message: "You have too many bins.",
    )

    tx.guard_rule(
      "a farm has at most 10,000,000 scans",
      after.scans.count_under(tx.user_id) <= max_scans,
      message: "You have too many readings.",
    )
  }
}
