// An alert announces the hotspots that started in one check of a bin.
import time
import ./bin { Bin, Criteria }

// `cable` and `sensor` are positions in the bin and on the cable.
pub data Spot { cable: Int, sensor: Int, depth_cm: Int, hundredths_per_day: Int }

// An email is `unconfirmed` from just before the relay can have it until the relay answers. If no
// answer comes, it stays so, and isn't sent again.
pub type Delivery = waiting | unconfirmed | sent

// It was last judged by these criteria, and by this revision of its bin's history. An alert has no
// criteria if it was saved before they were kept.
pub data Alert {
  at: Moment,
  fills_revision: Size,
  spots: List<Spot>,
  email: Delivery = :waiting,
  criteria: Criteria? = none,
}

pub fn subject(bin: Bin) -> Text { "Hotspot in bin {bin.name}" }

pub fn Alert.text(self, bin: Bin) -> Text {
  var text = "Grain is warming in bin {bin.name}, as of {time.format_http(@at)}.\n\n"
  for spot in @spots.sorted_by(spot => -spot.hundredths_per_day) {
    cable = bin.cables[spot.cable]
    depth = Hundredths.units(spot.depth_cm)
    height = Hundredths.units(cable.sensor_heights_cm[spot.sensor])
    rate = Hundredths.units(spot.hundredths_per_day)
    text.add("Cable {cable.name}, {depth} m deep ({height} m above the floor): +{rate} °C a day\n")
  }

  text + "\nYou won't be emailed about a sensor again until its warming has eased for a full day.\n"
}

type Hundredths = Decimal(2)
