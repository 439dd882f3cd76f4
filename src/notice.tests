import ./bin { Cable }

const now = Moment.from_seconds(1_800_000_000)

fn north() -> Bin {
  cable = Cable { name: "center", sensor_heights_cm: [100, 200, 500] }
  Bin { name: "North", cables: [cable], window_days: 3, threshold: 30 }
}

// The grain is at 2 m.
fn watch(sensor: Int, last_read_at: Moment?, is_silent: Bool, is_muted: Bool = false) -> Watch {
  depth_cm = 200 - north().cables[0].sensor_heights_cm[sensor]
  Watch { cable: 0, sensor, depth_cm, last_read_at, is_silent, is_muted }
}

fn first_draft(watches: [Watch]) -> Draft {
  draft(north(), watches, Notices {}, now) else panic("one is due")
}

fn would_send(watches: [Watch], notices: Notices, after: Duration) -> Bool {
  draft(north(), watches, notices, now + after) is not none
}

test "a sensor is due again after 7 days, or after 24 hours if it was read in between" {
  last_read_at = each<Moment?>(none, now - 40h)
  (same, read_since) = (watch(0, last_read_at, true), watch(0, now - 30h, true))
  var notices = Notices {}
  notices.add(first_draft([same]), now)
  expect not would_send([same], notices, 168h - 1ms) and would_send([same], notices, 168h)
  expect not would_send([read_since], notices, 24h - 1ms) and would_send([read_since], notices, 24h)
  expect not would_send([read_since], notices, -200h)
}

test "a notice that left a muted sensor out doesn't change when that sensor is due" {
  (lower, upper) = (watch(0, none, true), watch(1, none, true))
  var notices = Notices {}
  notices.add(first_draft([lower, watch(1, none, true, is_muted: true)]), now)
  expect not would_send([lower], notices, 24h) and would_send([upper], notices, 24h)

  for day in 1..=6 { notices.add(first_draft([upper]), now + 24h * day) }
  expect not would_send([lower], notices, 168h - 1ms)
  notices.add(first_draft([upper]), now + 1_000h)
  expect notices.handed_over.map(notice => notice.at) == [now + 144h, now + 1_000h]
}

test "a notice lists its sensors while any buried one isn't silent" {
  watches = [watch(0, none, true), watch(1, now, false, is_muted: each(false, true))]
  expect first_draft(watches).text(north()) == """
    These sensors in bin North have been silent for 24 hours or more.

    Cable center, 1.00 m deep (1.00 m above the floor). Last read: never

    You'll be reminded each week, unless you mute them.

    """
}

test "a notice about the whole bin goes by the muted sensors too, and not by those in the air" {
  watches = [
    watch(0, now - 50h, true),
    watch(1, now - 25h, true, is_muted: true),
    watch(2, now, false),
  ]

  expect first_draft(watches).named == [watches[0]]
  expect first_draft(watches).text(north()) == """
    Every buried sensor in bin North is silent, and has been for 24 hours or more.
    Last read: Thu, 14 Jan 2027 07:00:00 GMT

    Check the reader and its key.

    """
}

expect not would_send([watch(0, none, true, is_muted: true), watch(2, none, false)], Notices {}, 0s)
