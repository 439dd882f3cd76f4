// A scan is the readings of one cable at one time.

pub type Celsius = Decimal(2) where -100 <= it <= 300

// It has a place for each of the cable's sensors, which is none if that sensor gave no reading.
pub data Scan { celsius: List<Celsius?> }

// The times to fetch scans for. Like a trend's window, it has its last moment, and not its first.
pub data TimeRange { after: Moment, through: Moment }

pub fn TimeRange.days_up_to(end: Moment, days: Int) -> TimeRange {
  claim result.through == end and result.after == end - 24h * days

  TimeRange { after: end - 24h * days, through: end }
}

// Combines two uploads for the same cable and time. Keeping the first or the last would make a
// trend depend on which of them arrived first, so each sensor keeps its warmer reading.
pub fn merge(a: Scan, b: Scan) -> Scan {
  require a.celsius.size == b.celsius.size

  claim result.celsius.size == a.celsius.size
  claim every i in 0..a.celsius.size { result.celsius[i] == warmer(a.celsius[i], b.celsius[i]) }

  Scan { celsius: List.filled_by(a.celsius.size, i => warmer(a.celsius[i], b.celsius[i])) }
}

// Whether it has each of the earlier scan's readings, or a warmer one in its place.
pub fn Scan.keeps(self, earlier: Scan) -> Bool {
  @celsius.size == earlier.celsius.size and every i, given in earlier.celsius {
    if given is some(was) { @celsius[i] is some(kept) and kept >= was } else { true }
  }
}

fn warmer(a: Celsius?, b: Celsius?) -> Celsius? {
  claim result == a or result == b
  claim (result is none) == (a is none and b is none)

  first = a else return b
  second = b else return a
  if first >= second { first } else { second }
}

pub proof fn merging_ignores_order_and_repeats(a: Scan, b: Scan, c: Scan) {
  require a.celsius.size == b.celsius.size == c.celsius.size

  claim merge(a, b) == merge(b, a)
  claim merge(merge(a, b), c) == merge(a, merge(b, c))
  claim merge(a, a) == a
}

expect merge(Scan { celsius: [1.5, none, 4, none] }, Scan { celsius: [2, -3, none, none] })
  == Scan { celsius: [2, -3, 4, none] }
