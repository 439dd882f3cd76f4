// Rows for the tests that work on a State, with no server.
import ./bin { Bin, Cable, Height, Position }
import ./state { BinKey, State }

pub const north: BinKey = ("ann", "north")

pub fn bin_with(cables: List<Cable>) -> Bin {
  Bin { name: "North", cables, window_days: 3, threshold: 30 }
}

pub fn state_with_bin(cables: List<Cable>) -> State {
  var state = State {}
  state.bins.insert(north, bin_with(cables))
  state
}

// ## The bin of a season that's drawn at random

// Half a bin buries the first sensor of one cable, and the second of the other.
pub const crossed_cables: List<Cable> = [
  Cable { name: "center", sensor_heights_cm: [100, 300] },
  Cable { name: "wall", sensor_heights_cm: [300, 100] },
]

// The models number the sensors in this order.
pub const places: List<Position> = [(0, 0), (0, 1), (1, 0), (1, 1)]
pub const heights: List<Height> = [100, 300, 300, 100]
