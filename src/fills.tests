fn hour(n: Int) -> Moment { Moment.epoch() + 1h * n }

type Hour = Int where 0 <= it <= 5

test "a level is in effect from its own moment until the next" {
  var history = History {}
  history.record(Fill { at: hour(5), level_cm: 200 })
  history.record(Fill { at: hour(1), level_cm: 600 })
  expect not history.buries(1, hour(1) - 1ms)
  expect history.buries(600, hour(1)) and not history.buries(601, hour(1))
  expect history.buries(600, hour(5) - 1ms) and not history.buries(600, hour(5))
}

test "the level agrees with a search of all that was recorded" (
  records: List<(Hour, Level)>,
  asked: Hour,
) {
  var history = History {}, latest = -1, expected = 0
  for (at, level_cm) in records {
    history.record(Fill { at: hour(at), level_cm })
    if latest <= at <= asked { (latest, expected) = (at, level_cm) }
  }

  expect history.level_at(hour(asked)) == expected
}

test "earlier levels stand unless the history says that it's been revised" (
  before: List<(Hour, Level)>,
  after: List<(Hour, Level)>,
  asked: Hour,
) {
  var history = History {}
  for (at, level_cm) in before { history.record(Fill { at: hour(at), level_cm }) }
  original = copy history
  for (at, level_cm) in after { history.record(Fill { at: hour(at), level_cm }) }

  is_revised = history.is_revised(original.revision(), hour(asked))
  expect is_revised == after.any(((at, _)) => at <= asked)
  if not is_revised {
    for at in 0..=asked {
      expect history.level_at(hour(at)) == original.level_at(hour(at))
    }
  }
}
