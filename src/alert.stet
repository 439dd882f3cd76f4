// An alert announces the hotspots that started in one check of a bin.
import time
import ./bin { Bin, Criteria, Height, Hundredths }
import ./fills { Level }
import ./trend { Ends, Window }

// `cable` and `sensor` are positions in the bin and on the cable. A spot has no ends if its alert
// was saved before they were kept.
pub data Spot {
  cable: Int,
  sensor: Int,
  depth_cm: Int,
  hundredths_per_day: Int,
  ends: Ends? = none,
}

// An email is `unconfirmed` from just before the relay can have it until the relay answers. If no
// answer comes, it stays so, and isn't sent again.
pub type Delivery = waiting | unconfirmed | sent

// It was last judged by these criteria, and by this revision of its bin's history. An alert has no
// criteria if it was saved before they were kept.
pub data Alert {
  at: Moment,
  fills_revision: Size,
  spots: List<Spot>,
  email: Delivery = :waiting,
  criteria: Criteria? = none,
}

// For an alert that has no criteria, the bin's present ones stand in.
pub fn Alert.criteria_in(self, bin: Bin) -> Criteria { @criteria else bin.criteria() }

pub fn Alert.window(self, bin: Bin) -> Window {
  Window { end: @at, days: @criteria_in(bin).window_days }
}

// What later checks need to know of an alert. `lowest_late_level` is the lowest in its window that
// has been recorded since it was last judged.
pub data Digest {
  at: Moment,
  criteria: Criteria,
  fills_revision: Size,
  is_waiting: Bool,
  lowest_late_level: Level?,
}

pub fn Alert.digest(self, bin: Bin) -> Digest {
  claim result.is_of(self, bin)

  Digest {
    at: @at,
    criteria: @criteria_in(bin),
    fills_revision: @fills_revision,
    is_waiting: @email is :waiting,
    lowest_late_level: bin.history.lowest_late_level(@fills_revision, @window(bin).start(), @at),
  }
}

pub fn Digest.window(self) -> Window { Window { end: @at, days: @criteria.window_days } }

// The alert can only have been a false alarm for a sensor that's above a late level, or whose grain
// came after the window's first day.
pub fn Digest.is_in_doubt(self, bin: Bin, height_cm: Height) -> Bool {
  (@lowest_late_level is some(level) and level < height_cm)
    or bin.history.has_new_grain(height_cm, @window().start() + 24h, @at)
}

pub spec fn Digest.is_of(self, alert: Alert, bin: Bin) -> Bool {
  (@at, @criteria, @fills_revision) == (alert.at, alert.criteria_in(bin), alert.fills_revision)
    and @is_waiting == (alert.email is :waiting)
    and every height_cm: Height {
      @is_in_doubt(bin, height_cm) == alert.is_in_doubt(bin, height_cm)
    }
}

pub spec fn Alert.is_in_doubt(self, bin: Bin, height_cm: Height) -> Bool {
  opaque
  bin.history.has_late_air_between(@fills_revision, height_cm, @window(bin).start(), @at)
    or bin.history.has_new_grain(height_cm, @window(bin).start() + 24h, @at)
}

pub fn subject(bin: Bin) -> Text { "Hotspot in bin {bin.name}" }

pub fn Alert.text(self, bin: Bin) -> Text {
  var text = "Grain is warming in bin {bin.name}, as of {time.format_http(@at)}.\n\n"
  for spot in @spots.sorted_by(spot => -spot.hundredths_per_day) {
    sensor = bin.describe_sensor(spot.cable, spot.sensor, spot.depth_cm)
    rate = Hundredths.units(spot.hundredths_per_day)
    text.add("{sensor}: +{rate} °C a day")
    if spot.ends is some(ends) { text.add(", from {ends.first} to {ends.last} °C") }
    text.add("\n")
  }

  text + "\nYou won't be emailed about a sensor again until its warming has eased for a full day.\n"
}
