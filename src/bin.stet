// A grain bin: where its sensors hang, how full it has been, and how much warming counts as a
// hotspot.
import json { Json }
import ./fills

pub type Name = Text
  where not it.is_blank()
      and it.char_count() <= 80
      and not it.chars.any(c => c.is_unsafe_to_print()), "must be 1 to 80 printable characters"

// Centimeters above the bin's floor. It's never 0, so that an empty bin buries no sensor.
pub type Height = Int where 1 <= it <= 10_000

pub type Heights = List<Height>
  where 1 <= it.size <= 50 and Set.of(it).size == it.size, "must be 1 to 50 different heights"

// The reader sends a cable's temperatures in the order of its heights.
pub data Cable is Json { name: Name, sensor_heights_cm: Heights }

pub type Cables = List<Cable>
  where 1 <= it.size <= 50 and Set.of(it.map(cable => cable.name)).size == it.size,
    "must be 1 to 50 cables with different names"

// A sensor, by its cable's position in the bin, and its own on the cable.
pub type Position = (Int, Int)

// Two days would let a pair of readings, a minute apart, pass for a trend.
pub type WindowDays = Int where 3 <= it <= 30

// Hundredths of a degree per day.
pub type Threshold = Int where 1 <= it <= 10_000

// How long a buried sensor may go unread before it counts as silent.
pub type SilenceHours = Int where 6 <= it <= 24

// What a sensor's trend is judged by.
pub data Criteria { window_days: WindowDays, threshold: Threshold }

pub data Bin {
  name: Name,
  cables: Cables,
  window_days: WindowDays,
  threshold: Threshold,
  history: fills.History = fills.History(),
  silence_hours: SilenceHours = 24,
  added_at: Moment? = none,  // none if the bin was saved before this was kept
  muted: Set<Position> = Set(),
}

// `cable` and `sensor` are positions in the bin and on the cable.
pub fn Bin.height_of(self, cable: Int, sensor: Int) -> Height {
  @cables[cable].sensor_heights_cm[sensor]
}

// Returns none if the bin has no such sensor, which claims and the store's rules have to allow for.
pub fn Bin.find_height(self, cable: Int, sensor: Int) -> Height? {
  claim if 0 <= cable < @cables.size and 0 <= sensor < @cables[cable].sensor_heights_cm.size {
    result == @cables[cable].sensor_heights_cm[sensor]
  } else {
    result is none
  }

  @cables.get(cable)?.sensor_heights_cm.get(sensor)
}

// Shows centimeters as meters, and hundredths of a degree as degrees.
pub type Hundredths = Decimal(2)

// How an email says where a sensor is.
pub fn Bin.describe_sensor(self, cable: Int, sensor: Int, depth_cm: Int) -> Text {
  (depth, height) = (Hundredths.units(depth_cm), Hundredths.units(@height_of(cable, sensor)))
  "Cable {@cables[cable].name}, {depth} m deep ({height} m above the floor)"
}

pub fn Bin.criteria(self) -> Criteria {
  Criteria { window_days: @window_days, threshold: @threshold }
}

pub fn Bin.with_criteria(self, criteria: Criteria) -> Bin {
  Bin { ..self, window_days: criteria.window_days, threshold: criteria.threshold }
}
