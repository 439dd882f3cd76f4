// The rules that `State.rules` lists. Each function says whether a change keeps one of them.
part of state

fn touches_only_own_rows(before: State, after: State, caller: Str) -> Bool {
  // A new table won't compile until it's listed here.
  State { bins, deleted_bins, scans, hotspots, alerts, last_reads, notices } = after

  bins.all_changes(before.bins, ((farm, _), _, _) => farm == caller)
    and deleted_bins.all_changes(before.deleted_bins, ((farm, _), _, _) => farm == caller)
    and scans.all_changes(before.scans, ((farm, _, _, _), _, _) => farm == caller)
    and hotspots.all_changes(before.hotspots, ((farm, _, _, _), _, _) => farm == caller)
    and alerts.all_changes(before.alerts, ((farm, _, _), _, _) => farm == caller)
    and last_reads.all_changes(before.last_reads, ((farm, _, _), _, _) => farm == caller)
    and notices.all_changes(before.notices, ((farm, _), _, _) => farm == caller)
}

fn keeps_cables(before: State, after: State) -> Bool {
  after.bins.all_changes(before.bins, (_, was, is_now) => {
    was is none or is_now is none or was?.cables == is_now?.cables
  })
}

fn keeps_readings(before: State, after: State) -> Bool {
  after.scans.all_changes(before.scans, ((farm, bin, _, _), was, is_now) => {
    saved = was else return true
    if is_now is some(scan) { scan.keeps(saved) } else { not after.bins.has((farm, bin)) }
  })
}

// ## Alerts

fn alerts_only_new_hotspots(before: State, after: State) -> Bool {
  after.alerts.all_changes(before.alerts, ((farm, bin, id), was, is_now) => {
    alert = is_now else return true
    if was is some(earlier) {
      return earlier.spots == alert.spots
        or (earlier.email is :waiting and names_only(alert.spots, earlier.spots))
    }

    alert.spots.all(spot => {
      place = (farm, bin, spot.cable, spot.sensor)
      before.hotspots.get(place)?.alert != id and after.hotspots.get(place)?.alert == id
    })
  })
}

// This goes alert by alert, and not hotspot by hotspot, so that each earlier alert is read from
// disk once, however many sensors it named.
fn alerts_only_released_sensors(before: State, after: State, now: Moment) -> Bool {
  after.alerts.all_changes(before.alerts, ((farm, bin, _), was, is_now) => {
    alert = is_now else return true
    was is not none
      or earlier_alerts.may_start_by_levels(before, (farm, bin), alert.spots, after, now)
  })
}

fn keeps_alerts_as_judged(before: State, after: State) -> Bool {
  after.alerts.all_changes(before.alerts, ((farm, bin, _), was, is_now) => {
    earlier = was else return true
    if is_now is some(alert) {
      if (Alert { ..alert, email: earlier.email }) == earlier { return true }

      // Otherwise a later change could pass off an old level as a late one.
      if alert.at != earlier.at or alert.fills_revision <= earlier.fills_revision { return false }
    }

    not after.bins.has((farm, bin))
      or after.bins.read((farm, bin), found => {
        earlier.email is :waiting and found.history.is_revised(earlier.fills_revision, earlier.at)
      }) == true
  })
}

fn keeps_sent_alerts(before: State, after: State) -> Bool {
  after.alerts.all_changes(before.alerts, ((farm, bin, _), was, is_now) => {
    match (was?.email, is_now?.email) {
      (none, _) | (some(:waiting), _) | (some(:unconfirmed), some(_)) | (_, some(:sent)) => true
      _ => not after.bins.has((farm, bin))
    }
  })
}

fn emails_only_current_alerts(before: State, after: State) -> Bool {
  after.alerts.all_changes(before.alerts, ((farm, bin, _), was, is_now) => {
    alert = is_now else return true
    was?.email != :waiting
      or alert.email is :waiting
      or after.bins.read((farm, bin), found => {
        not found.history.is_revised(alert.fills_revision, alert.at)
      }) == true
  })
}

// ## Hotspots

fn announces_new_hotspots(before: State, after: State) -> Bool {
  after.hotspots.all_changes(before.hotspots, (place, was, is_now) => {
    open = is_now else return true
    if was?.alert == open.alert { return true }
    if not before.alerts.has((place.0, place.1, open.alert)) {
      if after.is_named(place, open.alert) { return true }
    }

    was is some(earlier) and after.has_withdrawn(before, place, earlier)
  })
}

fn closes_withdrawn_hotspots(before: State, after: State) -> Bool {
  after.alerts.all_changes(before.alerts, ((farm, bin, id), was, is_now) => {
    earlier = was else return true
    is_now?.spots == earlier.spots or not after.bins.has((farm, bin)) or earlier.spots.all(spot => {
      place = (farm, bin, spot.cable, spot.sensor)
      if is_now is some(alert) and has_spot(alert.spots, place) { return true }
      open = after.hotspots.get(place) else return true
      open.alert != id and not open.replaced.has(id)
    })
  })
}

fn keeps_hotspots_open(before: State, after: State, now: Moment) -> Bool {
  after.hotspots.all_changes(before.hotspots, (place, was, is_now) => {
    open = was else return true
    if is_now?.alert == open.alert or not after.bins.has((place.0, place.1)) { return true }
    if is_now is some(next) {
      if after.has_added(before, (place.0, place.1, next.alert)) { return true }
    } else if open.watched_run is some(run) and now - run.buried_since() >= 24h {
      return true
    }

    after.has_withdrawn(before, place, open)
      and is_now?.alert == open.replaced.last_where(id => id != open.alert)
  })
}

fn State.has_added(self, before: State, alert: AlertKey) -> Bool {
  not before.alerts.has(alert) and @alerts.has(alert)
}

// This reads the whole alert from disk, so the rules ask it last.
fn State.is_named(self, place: SensorKey, alert: Str) -> Bool {
  @alerts.read((place.0, place.1, alert), found => has_spot(found.spots, place)) == true
}

// Whether this hotspot's alert was there `before`, and is now gone or leaves its sensor out.
fn State.has_withdrawn(self, before: State, place: SensorKey, open: Hotspot) -> Bool {
  before.alerts.has((place.0, place.1, open.alert)) and not @is_named(place, open.alert)
}

// ## Notices

fn keeps_notices_apart(before: State, after: State, now: Moment) -> Bool {
  after.notices.all_changes(before.notices, (key, was, is_now) => {
    later = is_now else return not after.bins.has(key)
    earlier = was else Notices {}
    later.handed_over == earlier.handed_over
      or redates_notices(earlier, later, now)
      or takes_back_notice(earlier, later)
      or adds_notice_after_a_day(earlier, later, now)
  })
}

// A check brings those that are dated in the future back to the present.
fn redates_notices(earlier: Notices, later: Notices, now: Moment) -> Bool {
  later.handed_over == earlier.redated(now).handed_over
}

// A try takes back one that the relay refused.
fn takes_back_notice(earlier: Notices, later: Notices) -> Bool {
  count = earlier.handed_over.size
  earlier.is_waiting and count > 0 and later.handed_over == earlier.handed_over[..count - 1]
}

fn adds_notice_after_a_day(earlier: Notices, later: Notices, now: Moment) -> Bool {
  later.last_at() == now
    and later.handed_over.get(later.handed_over.size - 2)?.at == earlier.last_at()
    and not (earlier.last_at() is some(last) and now - last < 24h)
}
