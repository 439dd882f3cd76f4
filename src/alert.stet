// An alert announces the hotspots that started in one check of a bin.

// `cable` and `sensor` are positions in the bin and on the cable.
pub data Spot { cable: Int, sensor: Int, depth_cm: Int, hundredths_per_day: Int }

pub data Alert { at: Moment, spots: List<Spot> }
