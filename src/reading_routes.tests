import random
import server/scenarios
import ./bin { Cable }
import ./scenes { Reading, add_bin, ago, sign_up, upload_body, with_server }
import ./stories { filled_north, never_reads }
import ./fixtures { north, state_with_bin }

const cables: List<Cable> = [Cable { name: "center", sensor_heights_cm: [100, 200] }]

fn scan_at(minute: Int, lower: Celsius? = 10, upper: Celsius? = 10) -> NewScan {
  NewScan { cable: "center", at: Moment.epoch() + 1m * minute, celsius: [lower, upper] }
}

const later = Moment.epoch() + 240h

// With so few minutes, uploads often disagree about the same one.
type Minute = Int where 0 <= it <= 3

test "what's saved doesn't depend on the order, grouping or repeats of uploads" (
  sent: List<(Minute, Celsius?, Celsius?)>,
  seed: u64,
) {
  in_order = sent.map(((minute, lower, upper)) => scan_at(minute, lower, upper))
  var together = state_with_bin(cables), one_by_one = state_with_bin(cables)
  save_scans(edit together, north, in_order, later)

  var shuffled = in_order + in_order, rng = random.new(seed)
  rng.shuffle(edit shuffled)
  for scan in shuffled { save_scans(edit one_by_one, north, [scan], later) }
  expect one_by_one.scans.all().to_list() == together.scans.all().to_list()
}

test "a cable can be read 100 times a day, not counting repeats" {
  var state = state_with_bin(cables)
  save_scans(edit state, north, List.filled_by(100, minute => scan_at(minute)), later)
  save_scans(edit state, north, [scan_at(0), scan_at(-1), scan_at(24 * 60)], later)
  expect save_scans(edit state, north, [scan_at(100)], later) fails error.Error { status: 409, .. }
}

test "an upload with a reading that doesn't fit is refused" with scenarios {
  with_server(() => {
    ann = sign_up("ann")
    readings = "{add_bin(ann)}/readings"
    now = "{ago(0s)}"
    good = `{"readings":[{"cable":"center","at":"NOW","celsius":[-2.25,null]}]}`.replace("NOW", now)
    expect ann.post(readings, good).status() == 204
    for (part, mistake) in [
      ("center", "centre"),
      ("center", "wall"),
      ("-2.25", "-127"),
      ("-2.25", "-2.255"),
      (now, "{ago(-2h)}"),
    ] {
      expect ann.post(readings, good.replace(part, mistake)).status() == 400
    }
  })
}

test "an upload that's refused saves none of its good entries" with scenarios {
  with_server(() => {
    story = filled_north(never_reads)
    entries = ["center", "roof"].map(cable => Reading { cable, at: story.hour(0), celsius: [12] })
    refusal = story.farmer.post("{story.bin}/readings", upload_body(entries))
    expect refusal.status() == 400 and refusal.contains("unknown_cable")
    expect story.farmer.get("{story.bin}/readings.csv").body.lines().size == 1
    expect story.trends().json_at("sensors.0.last_read_at") == "null"
  })
}

test "an upload may have 2,000 entries, of -100 to 300 degrees" with scenarios {
  with_server(() => {
    ann = sign_up("ann")
    readings = "{add_bin(ann)}/readings"
    many =
      List.filled_by(2_001, i => Reading { cable: "center", at: ago(1h * i), celsius: [-100, 300] })
    expect ann.post(readings, upload_body(many)).status() == 400
    expect ann.post(readings, upload_body(copy many[1..])).status() == 204

    (limit, beyond) = each(("-100.00", "-100.01"), ("300.00", "300.01"))
    expect ann.post(readings, upload_body([many[0]]).replace(limit, beyond)).status() == 400
  })
}

test "a time may be up to an hour ahead" {
  var state = state_with_bin(cables)
  save_scans(edit state, north, [scan_at(60)], Moment.epoch())
  expect save_scans(edit state, north, [scan_at(60)], Moment.epoch() - 1ms) fails error.Error {
    status: 400,
    ..,
  }
}
