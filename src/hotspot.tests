import ./trend { Ends, Trend }

// Each run is a sign and how many hourly checks find it. None is hours with no check.
fn count_starts(runs: [(Sign?, Int)]) -> Int {
  var open: Hotspot? = none, now = Moment.epoch(), starts = 0
  for (found, hours) in runs {
    for _ in 0..hours {
      now += 1h
      after = follow(open, found else continue, now, "alert")
      if open is none and after is not none { starts += 1 }
      open = after
    }
  }

  starts
}

expect count_starts([(:calm, 50), (:unknown, 50)]) == 0
expect count_starts([(:hot, 100)]) == 1

test "a watched day takes 24 hours from the first calm check to the last" {
  expect count_starts([(:hot, 1), (:calm, 24), (:hot, 1)]) == 1
  expect count_starts([(:hot, 1), (:calm, 25), (:hot, 1)]) == 2
}

test "heat, missing readings or a long gap in the checks start a watched day again" {
  interruption: (Sign?, Int) = each((some(Sign.hot), 1), (some(Sign.unknown), 1), (none, 3))
  expect count_starts([(:hot, 1), (:calm, 20), interruption, (:calm, 24), (:hot, 1)]) == 1
  expect count_starts([(:hot, 1), (:calm, 20), interruption, (:calm, 25), (:hot, 1)]) == 2
}

test "a short gap in the checks doesn't start a watched day again" {
  expect count_starts([(:hot, 1), (:calm, 20), (none, 2), (:calm, 3), (:hot, 1)]) == 2
}

test "a reader that's silent for weeks doesn't end a hotspot" {
  expect count_starts([(:hot, 1), (:unknown, 500), (:hot, 1)]) == 1
}

test "a trend is hot from the threshold on, whatever its temperatures" (ends: Ends) {
  expect sign_of(:trend(Trend { hundredths_per_day: 30, ends: ends }), 30) == :hot
  expect sign_of(:trend(Trend { hundredths_per_day: 29, ends: ends }), 30) == :calm
}

expect sign_of(:above_grain, 30) == :in_air

test "an alert's hotspot took the place of those before it" {
  open = Hotspot { alert: "a" }.replaced_by("b").replaced_by("c")
  expect ["a", "b", "c", "d"].map(id => open.alerts_before(id).join(" ")) == ["", "a", "a b", ""]
}
