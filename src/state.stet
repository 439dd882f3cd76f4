// The stored data, and the rules that every change has to follow.
import error
import server/saved_state { Tx }
import server/store
import ./alert { Alert, Digest, Spot }
import ./bin { Bin, Criteria }
import ./earlier_alerts
import ./hotspot { Hotspot, is_withdrawn }
import ./last_reads { Summary }
import ./notice { Notices }
import ./scans { Scan }

// A farm's id, which is its account's, and the bin's. Every row's key begins with these, so a route
// that builds its key from the caller can't find another farm's rows.
pub type BinKey = (Text, Text)

// The farm, the bin, and the cable's position in the bin.
pub type CableKey = (Text, Text, Int)

// The farm, the bin, the cable's position in the bin, and the time.
pub type ScanKey = (Text, Text, Int, Moment)

// The farm, the bin, the cable's position in the bin, and the sensor's on the cable.
pub type SensorKey = (Text, Text, Int, Int)

// The farm, the bin and the alert's id. Ids are in order of time.
pub type AlertKey = (Text, Text, Text)

pub data DeletedIndexes { purge: store.Due }

pub DeletedIndexes is store.Indexes<BinKey, Moment> {
  fn add_keys(edit self, _key: BinKey, due: Moment) { @purge.add(due) }
}

pub type State {
  pub bins: store.Table<BinKey, Bin> = store.Table(),
  pub deleted_bins: store.Table<BinKey, Moment, store.InMemory, DeletedIndexes> = store.Table(),
  pub scans: store.Table<ScanKey, Scan, store.OnDisk> = store.Table(),
  pub hotspots: store.Table<SensorKey, Hotspot> = store.Table(),  // only those that are open
  pub alerts: store.Table<AlertKey, Alert, store.OnDisk> = store.Table(),
  pub last_reads: store.Table<CableKey, Summary> = store.Table(),
  pub notices: store.Table<BinKey, Notices, store.OnDisk> = store.Table(),
}

pub State is store.Tables

pub const database = saved_state.Database<State>.new()

const max_bins = 200
const max_scans = 10_000_000

// Another farm's bin gets 404, like one that doesn't exist.
pub fn State.bin(self, key: BinKey) -> Bin { error.found(@bins.get(key)) }

pub fn State.notices_of(self, key: BinKey) -> Notices { @notices.get(key) else Notices {} }

pub fn State.bins_of(self, farm: Str) -> List<(BinKey, Bin)> {
  claim identical(result, @bins.entries().filter(row => row.0.0 == farm))

  rows = @bins.all().under(farm).to_list()
  spec own = @bins.entries().filter(row => row.0.0 == farm)
  prove every row in rows { @bins.entries().has(row) }
  prove every row in rows { own.has(row) }
  prove every row in own {
    any other in rows { other.0 == row.0 }
  }

  prove every row in own { rows.has(row) }
  proof same_members_sorted(rows, own, (a, b) => a.0 < b.0)
  rows
}

// Whether the two have the same bins, readings and notices for this farm, whatever else they have.
pub spec fn State.agrees_on(self, other: State, farm: Str) -> Bool {
  (every key: BinKey {
    key.0 != farm
      or (identical(@bins.row(key), other.bins.row(key))
        and identical(@notices.row(key), other.notices.row(key)))
  })
    and (every key: CableKey {
      key.0 != farm or identical(@last_reads.row(key), other.last_reads.row(key))
    })
    and every key: ScanKey {
      key.0 != farm or identical(@scans.row(key), other.scans.row(key))
    }
}

// What's left of an alert, once it has been judged again by this revision of its bin's history, and
// by these criteria.
pub data Correction { fills_revision: Size, criteria: Criteria, spots: List<Spot> }

// The alert is withdrawn from each sensor that's left out, and any hotspot that it replaced there
// is open again. An alert that has no sensor left is removed.
pub fn State.correct_alert(edit self, key: AlertKey, correction: Correction) {
  claim @alerts.row(key)
    == if (old @alerts).row(key) is some(was) and not correction.spots.is_empty() {
      some(Alert {
        ..was,
        fills_revision: correction.fills_revision,
        criteria: correction.criteria,
        spots: correction.spots,
      })
    } else {
      none
    }

  claim if (old @alerts).row(key) is some(was) { names_only(correction.spots, was.spots) }
  claim every other: AlertKey {
    other == key or @alerts.row(other) == (old @alerts).row(other)
  }

  claim every place: SensorKey {
    was = (old @hotspots).row(place)
    if (old self).names(key, place) and not has_spot(correction.spots, place) {
      is_withdrawn(@hotspots.row(place), was, key.2)
    } else {
      @hotspots.row(place) == was
    }
  }

  (farm, bin, id) = key
  Correction { fills_revision, criteria, spots } = correction
  alert = @alerts.get(key) else return
  if not names_only(spots, alert.spots) { panic("a correction adds no sensor") }
  if spots.is_empty() {
    @alerts.remove(key)
  } else {
    @alerts.put(key, Alert { ..alert, fills_revision, criteria, spots })
  }

  for done, spot in alert.spots {
    invariant every place: SensorKey {
      was = (old @hotspots).row(place)
      if (place.0, place.1) == (farm, bin)
          and has_spot(alert.spots[..done], place)
          and not has_spot(spots, place) {
        is_withdrawn(@hotspots.row(place), was, id)
      } else {
        @hotspots.row(place) == was
      }
    }

    place = (farm, bin, spot.cable, spot.sensor)
    if has_spot(spots, place) { continue }
    open = @hotspots.get(place) else continue
    if open.without(id) is some(left) {
      @hotspots.put(place, left)
    } else {
      @hotspots.remove(place)
    }

    proof hotspot.withdrawing_again_changes_nothing(
      (old @hotspots).row(place),
      open,
      @hotspots.row(place),
      id,
    )
  }
}

pub spec fn State.names(self, alert: AlertKey, place: SensorKey) -> Bool {
  (place.0, place.1) == (alert.0, alert.1)
    and @alerts.row(alert) is some(found)
    and has_spot(found.spots, place)
}

pub fn has_spot(spots: [Spot], place: SensorKey) -> Bool {
  spots.any(spot => spot.cable == place.2 and spot.sensor == place.3)
}

// Whether each of these spots is at a sensor that's among the earlier ones.
pub fn names_only(spots: [Spot], earlier: [Spot]) -> Bool {
  spots.all(spot => {
    earlier.any(other => other.cable == spot.cable and other.sensor == spot.sensor)
  })
}

// The bin is gone at once, and purging.stet removes its other rows.
pub fn State.delete_bin(edit self, key: BinKey, now: Moment) {
  @bins.remove(key)
  @deleted_bins.insert(key, now)
}

// Deletes a closed account's bins. The library calls it as that farm.
pub fn State.remove_farm(edit self, edit tx: Tx, _farm: Str) {
  for key in @bins.all().under(tx.user_id).keys() { @delete_bin(key, tx.now) }
}

pub State is saved_state.Stored {
  keeps_members = true
  keeps_jobs = true

  fn rules(before: State, after: State, edit tx: Tx) {
    // This limit is too large for a test to reach quickly.
    claim if after.scans.count_in(:under(tx.user_id)) > 10_000_000 { tx.broken_rule is not none }

    // A new table won't compile until it's listed here.
    State { bins, deleted_bins, scans, hotspots, alerts, last_reads, notices } = after

    only_own_rows = bins.all_changes(before.bins, ((farm, _), _, _) => farm == tx.user_id)
      and deleted_bins.all_changes(before.deleted_bins, ((farm, _), _, _) => farm == tx.user_id)
      and scans.all_changes(before.scans, ((farm, _, _, _), _, _) => farm == tx.user_id)
      and hotspots.all_changes(before.hotspots, ((farm, _, _, _), _, _) => farm == tx.user_id)
      and alerts.all_changes(before.alerts, ((farm, _, _), _, _) => farm == tx.user_id)
      and last_reads.all_changes(before.last_reads, ((farm, _, _), _, _) => farm == tx.user_id)
      and notices.all_changes(before.notices, ((farm, _), _, _) => farm == tx.user_id)
    kept_only_own_rows = tx.keeps_rule("a farm can change only its own rows", only_own_rows)
    proved require kept_only_own_rows

    same_cables = bins.all_changes(before.bins, (_, was, is_now) => {
      was is none or is_now is none or was?.cables == is_now?.cables
    })

    kept_same_cables = tx.keeps_rule("a bin's cables can't be changed", same_cables)
    proved require kept_same_cables

    stay_saved = scans.all_changes(before.scans, ((farm, bin, _, _), was, is_now) => {
      saved = was else return true
      if is_now is some(scan) { scan.keeps(saved) } else { not bins.has((farm, bin)) }
    })

    kept_stay_saved = tx.keeps_rule("a reading only gives way to a warmer one", stay_saved)
    proved require kept_stay_saved

    only_new_hotspots = alerts.all_changes(before.alerts, ((farm, bin, id), was, is_now) => {
      alert = is_now else return true
      if was is some(earlier) {
        return earlier.spots == alert.spots
          or (earlier.email is :waiting and names_only(alert.spots, earlier.spots))
      }

      alert.spots.all(spot => {
        place = (farm, bin, spot.cable, spot.sensor)
        before.hotspots.get(place)?.alert != id and hotspots.get(place)?.alert == id
      })
    })

    kept_only_new_hotspots =
      tx.keeps_rule("an alert is only for hotspots that start with it", only_new_hotspots)
    proved require kept_only_new_hotspots

    stays_as_judged = alerts.all_changes(before.alerts, ((farm, bin, _), was, is_now) => {
      earlier = was else return true
      if is_now is some(alert) {
        if (Alert { ..alert, email: earlier.email }) == earlier { return true }

        // Otherwise a later change could pass off an old level as a late one.
        if alert.at != earlier.at or alert.fills_revision <= earlier.fills_revision { return false }
      }

      not bins.has((farm, bin))
        or bins.read((farm, bin), found => {
          earlier.email is :waiting and found.history.is_revised(earlier.fills_revision, earlier.at)
        }) == true
    })

    kept_stays_as_judged =
      tx.keeps_rule("an alert is changed or withdrawn only for a late level", stays_as_judged)
    proved require kept_stays_as_judged

    stays_sent = alerts.all_changes(before.alerts, ((farm, bin, _), was, is_now) => {
      match (was?.email, is_now?.email) {
        (none, _) | (some(:waiting), _) | (some(:unconfirmed), some(_)) | (_, some(:sent)) => true
        _ => not bins.has((farm, bin))
      }
    })

    kept_stays_sent =
      tx.keeps_rule("an alert that was sent isn't withdrawn or sent again", stays_sent)
    proved require kept_stays_sent

    goes_by_levels = alerts.all_changes(before.alerts, ((farm, bin, _), was, is_now) => {
      alert = is_now else return true
      was?.email != :waiting
        or alert.email is :waiting
        or bins.read((farm, bin), found => {
          not found.history.is_revised(alert.fills_revision, alert.at)
        }) == true
    })

    kept_goes_by_levels =
      tx.keeps_rule("an alert isn't emailed if a late level may undo it", goes_by_levels)
    proved require kept_goes_by_levels

    are_announced = hotspots.all_changes(before.hotspots, (place, was, is_now) => {
      open = is_now else return true
      if was?.alert == open.alert { return true }
      if not before.alerts.has((place.0, place.1, open.alert)) {
        if after.is_named(place, open.alert) { return true }
      }

      was is some(earlier) and after.has_withdrawn(before, place, earlier)
    })

    kept_are_announced =
      tx.keeps_rule("a hotspot starts only with a new alert that names it", are_announced)
    proved require kept_are_announced

    leaves_none = alerts.all_changes(before.alerts, ((farm, bin, id), was, is_now) => {
      earlier = was else return true
      is_now?.spots == earlier.spots or not bins.has((farm, bin)) or earlier.spots.all(spot => {
        place = (farm, bin, spot.cable, spot.sensor)
        if is_now is some(alert) and has_spot(alert.spots, place) { return true }
        open = hotspots.get(place) else return true
        open.alert != id and not open.replaced.has(id)
      })
    })

    kept_leaves_none =
      tx.keeps_rule("a withdrawn alert leaves none of its hotspots open", leaves_none)
    proved require kept_leaves_none

    stays_open = hotspots.all_changes(before.hotspots, (place, was, is_now) => {
      open = was else return true
      if is_now?.alert == open.alert or not bins.has((place.0, place.1)) { return true }
      if is_now is some(next) {
        // One that's replaced has a new alert, which the second half of this rule looks at.
        if not before.alerts.has((place.0, place.1, next.alert))
            and alerts.has((place.0, place.1, next.alert)) {
          return true
        }
      } else if open.watched_run is some(run) and tx.now - run.buried_since() >= 24h {
        return true
      }

      after.has_withdrawn(before, place, open)
        and is_now?.alert == open.replaced.last_where(id => id != open.alert)
    })
      and alerts.all_changes(before.alerts, ((farm, bin, _), was, is_now) => {
        alert = is_now else return true
        was is not none
          or earlier_alerts.may_start_by_levels(before, (farm, bin), alert.spots, after, tx.now)
      })

    kept_stays_open = tx.keeps_rule(
      "a hotspot stays open until a day calm or in the air, or until a late level shows air",
      stays_open,
    )
    proved require kept_stays_open

    are_apart = notices.all_changes(before.notices, (key, was, is_now) => {
      row = is_now else return not bins.has(key)
      earlier = was else Notices {}
      (had, has) = (earlier.handed_over, row.handed_over)
      if has == had { return true }

      // A check brings those that are dated in the future back to the present.
      if has == earlier.redated(tx.now).handed_over { return true }

      // A try takes back one that the relay refused.
      if earlier.is_waiting and not had.is_empty() and has == had[..had.size - 1] { return true }
      row.last_at() == tx.now
        and has.get(has.size - 2)?.at == earlier.last_at()
        and not (earlier.last_at() is some(last) and tx.now - last < 24h)
    })

    kept_are_apart = tx.keeps_rule("a bin's notices are at least 24 hours apart", are_apart)
    proved require kept_are_apart

    tx.guard_rule(
      "a farm has at most 200 bins",
      bins.count_under(tx.user_id) <= max_bins,
      message: "You have too many bins.",
    )

    tx.guard_rule(
      "a farm has at most 10,000,000 scans",
      scans.count_under(tx.user_id) <= max_scans,
      message: "You have too many readings.",
    )
  }
}

// ## What only the rules use

// This reads the whole alert from disk, so the rules ask it last.
fn State.is_named(self, place: SensorKey, alert: Str) -> Bool {
  @alerts.read((place.0, place.1, alert), found => has_spot(found.spots, place)) == true
}

// Whether this hotspot's alert was there `before`, and is now gone or leaves its sensor out.
fn State.has_withdrawn(self, before: State, place: SensorKey, open: Hotspot) -> Bool {
  before.alerts.has((place.0, place.1, open.alert)) and not @is_named(place, open.alert)
}
