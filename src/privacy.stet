// Proves that these replies, and their refusals, don't depend on any other farm's data. Each
// function makes one reply from two states, which may differ in everything but the caller's rows.
// Nothing calls them. A proof can't compare two long walks, so the sheet and the alerts have claims
// of their own, on `sheet_of` and `page_of`.
import error
import ./bin_routes
import ./fill_routes
import ./last_reads { Times }
import ./overview_routes
import ./state { BinKey, State }
import ./survey { Sensor }
import ./trend_routes

type Outcome<T> = replied(T) | refused(error.Error)

inline fn outcome<T>(reply: fn() -> T fails error.Error) -> Outcome<T> {
  :replied(reply() catch refusal { return :refused(refusal) })
}

pub fn bins_are_private(a: State, b: State, farm: Str) -> ProofOnly<Bool> fails nothing {
  claim if a.agrees_on(b, farm) { result }

  (first, second) =
    (outcome(() => bin_routes.list_of(a, farm)), outcome(() => bin_routes.list_of(b, farm)))
  proof same_bins(a, b, farm)
  proof_only(identical(first, second))
}

pub fn bin_is_private(a: State, b: State, key: BinKey) -> ProofOnly<Bool> fails nothing {
  claim if a.agrees_on(b, key.0) { result }

  first = outcome(() => bin_routes.view_of(a, key))
  second = outcome(() => bin_routes.view_of(b, key))
  proof_only(identical(first, second))
}

pub fn fills_are_private(a: State, b: State, key: BinKey) -> ProofOnly<Bool> fails nothing {
  claim if a.agrees_on(b, key.0) { result }

  first = outcome(() => fill_routes.list_of(a, key))
  second = outcome(() => fill_routes.list_of(b, key))
  proof_only(identical(first, second))
}

pub fn trends_are_private(a: State, b: State, key: BinKey, now: Moment) -> ProofOnly<Bool>
    fails nothing {
  claim if a.agrees_on(b, key.0) { result }

  first = outcome(() => trend_routes.trends_of(a, key, now))
  second = outcome(() => trend_routes.trends_of(b, key, now))
  proof same_sensors(a, b, key, now)
  proof_only(identical(first, second))
}

pub fn overview_is_private(a: State, b: State, key: BinKey, now: Moment) -> ProofOnly<Bool>
    fails nothing {
  claim if a.agrees_on(b, key.0) { result }

  first = outcome(() => overview_routes.overview_of(a, key, now))
  second = outcome(() => overview_routes.overview_of(b, key, now))
  proof same_sensors(a, b, key, now)
  proof_only(identical(first, second))
}

proof fn same_sensors(a: State, b: State, key: BinKey, now: Moment) {
  claim every from_a: List<Sensor> {
    every from_b: List<Sensor> {
      if a.agrees_on(b, key.0)
          and survey.is_survey(from_a, a, key, now)
          and survey.is_survey(from_b, b, key, now) {
        identical(from_a, from_b)
      }
    }
  } by {
    survey.ignores_other_farms(a, b, key, now, from_a, from_b)
  }

  claim every from_a: List<Times> {
    every from_b: List<Times> {
      if a.agrees_on(b, key.0)
          and a.bins.row(key) is some(bin)
          and last_reads.are_latest(from_a, a, key, bin, now)
          and last_reads.are_latest(from_b, b, key, bin, now) {
        identical(from_a, from_b)
      }
    }
  }
}

proof fn same_bins(a: State, b: State, farm: Str) {
  claim if a.agrees_on(b, farm) {
    identical(
      a.bins.entries().filter(row => row.0.0 == farm),
      b.bins.entries().filter(row => row.0.0 == farm),
    )
  }

  if a.agrees_on(b, farm) {
    in_a = a.bins.entries().filter(row => row.0.0 == farm)
    in_b = b.bins.entries().filter(row => row.0.0 == farm)
    prove every row in in_a {
      row.0.0 == farm and identical(b.bins.row(row.0), some(row.1))
    }

    prove every row in in_a { b.bins.entries().has(row) }
    prove every row in in_a { in_b.has(row) }
    prove every row in in_b {
      row.0.0 == farm and identical(a.bins.row(row.0), some(row.1))
    }

    prove every row in in_b { a.bins.entries().has(row) }
    prove every row in in_b { in_a.has(row) }
    same_members_sorted(in_a, in_b, (x, y) => x.0 < y.0)
  }
}
