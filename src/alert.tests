import ./bin { Cable }
import ./scans { Celsius }

test "the email names the bin, and each cable, depth and rate, fastest first" {
  center = Cable { name: "center", sensor_heights_cm: [100, 200] }
  wall = Cable { name: "wall", sensor_heights_cm: [50] }
  bin = Bin { name: "North", cables: [center, wall], window_days: 5, threshold: 30 }
  slow = Spot { cable: 0, sensor: 1, depth_cm: 5, hundredths_per_day: 30 }
  fast = Spot { cable: 1, sensor: 0, depth_cm: 155, hundredths_per_day: 107 }
  expect Alert { at: Moment.epoch(), fills_revision: 0, spots: [slow, fast] }.text(bin).lines()[..4]
    == [
      "Grain is warming in bin North, as of Thu, 01 Jan 1970 00:00:00 GMT.",
      "",
      "Cable wall, 1.55 m deep (0.50 m above the floor): +1.07 °C a day",
      "Cable center, 0.05 m deep (2.00 m above the floor): +0.30 °C a day",
    ]
}

fn two_decimals(celsius: Celsius) -> Text {
  (sign, size) = (if celsius.units < 0 { "-" } else { "" }, celsius.units.abs())
  "{sign}{size / 100}.{(size % 100).zero_pad(2)}"
}

test "each line of an email ends with its own two temperatures, which don't change the lines' order" (
  slow: Ends,
  fast: Ends,
) {
  cable = Cable { name: "center", sensor_heights_cm: [100, 200] }
  bin = Bin { name: "North", cables: [cable], window_days: 5, threshold: 30 }
  spots: List<Spot> = [
    Spot { cable: 0, sensor: 0, depth_cm: 250, hundredths_per_day: 30, ends: slow },
    Spot { cable: 0, sensor: 1, depth_cm: 150, hundredths_per_day: 31, ends: fast },
  ]

  expect Alert { at: Moment.epoch(), fills_revision: 0, spots }.text(bin).lines()[2..4] == [
    "Cable center, 1.50 m deep (2.00 m above the floor): +0.31 °C a day, "
      + "from {two_decimals(fast.first)} to {two_decimals(fast.last)} °C",
    "Cable center, 2.50 m deep (1.00 m above the floor): +0.30 °C a day, "
      + "from {two_decimals(slow.first)} to {two_decimals(slow.last)} °C",
  ]
}
