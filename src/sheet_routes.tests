import error
import json
import server/scenarios { Reply, TestClient }
import ./bin { Cable }
import ./scenes { Reading, add_bin, fill, sign_up, upload, with_server }
import ./stories { Story, empty_north, never_reads }

const header = "time,cable,height_cm,celsius,fill_level_cm,in_grain"

fn moment(text: Str) -> Moment { time.parse(text) else panic("that's a time") }

// None of these tests' cells needs its quotes.
fn lines(sheet: Reply) -> List<Text> {
  sheet.body.trim_prefix("\u{feff}").replace(`"`, "").lines().map(line => "{line}")
}

test "the sheet has each reading once, with the fill level of its time" with scenarios {
  with_server(() => {
    ann = sign_up("ann")
    (north, south) = (add_bin(ann), add_bin(ann, "South"))
    (first, second) = (moment("2027-02-01T23:59:59Z"), moment("2027-02-02T00:00:00Z"))
    fill(ann, north, 500, first)
    fill(ann, north, 300, second)
    upload(ann, south, [Reading { cable: "wall", at: first, celsius: [1] }])
    upload(ann, north, [
      Reading { cable: "wall", at: first, celsius: [7] },
      Reading { cable: "wall", at: second, celsius: [none] },
      Reading { cable: "center", at: second, celsius: [12.25, -4] },
      Reading { cable: "center", at: first, celsius: [none, 11.5] },
    ])

    rows: List<Text> = [
      "2027-02-01T23:59:59.000Z,center,500,11.50,500,yes",
      "2027-02-02T00:00:00.000Z,center,100,12.25,300,yes",
      "2027-02-02T00:00:00.000Z,center,500,-4.00,300,no",
      "2027-02-01T23:59:59.000Z,wall,100,7.00,500,yes",
    ]

    sheet = ann.get("{north}/readings.csv")
    expect sheet.header("content-disposition").contains("readings.csv")
    expect lines(sheet) == [header, rows[0], rows[1], rows[2], rows[3]]
    expect lines(ann.get("{north}/readings.csv?to=2027-02-01")) == [header, rows[0], rows[3]]
    expect lines(ann.get("{north}/readings.csv?from=2027-02-02")) == [header, rows[1], rows[2]]
    expect lines(ann.get("{north}/readings.csv?from=2027-02-03&to=2027-02-01")) == [header]
    expect sign_up("bo").get("{north}/readings.csv").status() == 404
  })
}

test "two spellings of one time share a row, which goes by UTC and the latest levels"
    with scenarios {
  with_server(() => {
    Story { farmer, bin, .. } = empty_north(never_reads, [100])
    fill(farmer, bin, 350, moment("2026-01-01T00:00:00Z"))
    for body in [
      `{"readings":[{"cable":"center","at":"2026-12-01T18:30:00-06:00","celsius":[12.50]}]}`,
      `{"readings":[{"cable":"center","at":"2026-12-02T00:30:00Z","celsius":[12.00]}]}`,
    ] {
      expect farmer.post("{bin}/readings", body).status() == 204
    }

    reading = "2026-12-02T00:30:00.000Z,center,100,12.50"
    expect lines(farmer.get("{bin}/readings.csv")) == [header, "{reading},350,yes"]
    expect lines(farmer.get("{bin}/readings.csv?to=2026-12-01")) == [header]

    fill(farmer, bin, 99, moment("2026-12-02T00:00:00Z"))
    expect lines(farmer.get("{bin}/readings.csv")) == [header, "{reading},99,no"]
  })
}

test "a cable's name can't run as a formula, and the earliest time can be shown" with scenarios {
  with_server(() => {
    ann = sign_up("ann")
    added = ann.post("/bins", `{"name":"N","cables":[{"name":"=1+1","sensor_heights_cm":[1]}]}`)
    bin = "/bins/{added.text_at("id")}"
    body = `{"readings":[{"cable":"=1+1","at":"0000-01-01T00:00:00Z","celsius":[1]}]}`
    expect ann.post("{bin}/readings", body).status() == 204
    expect lines(ann.get("{bin}/readings.csv"))[1] == "0000-01-01T00:00:00.000Z,'=1+1,1,1.00,0,no"
    expect ann.post("{bin}/readings", body.replace("Z", "+05:00")).status() == 400
    expect ann.post("{bin}/fills", `{"level_cm":1,"at":"2027-01-01T00:00:00.123456Z"}`)
        .text_at("at")
      == "2027-01-01T00:00:00.123456Z"
  })
}

// The sheet's cable column, for a bin with these cables and a reading of each.
fn cable_column(farmer: TestClient, names: [Text]) -> List<Text> {
  cables = names.map(name => Cable { name, sensor_heights_cm: [100] })
  added = farmer.post("/bins", json.object().put("name", "N").put("cables", cables).finish())
  bin = "/bins/{added.text_at("id")}"
  upload(farmer, bin, names.map(cable => Reading { cable, at: Moment.epoch(), celsius: [-1] }))
  rows = csv.rows(farmer.get("{bin}/readings.csv").body, ',')
  for row in rows[1..] { expect row[2..] == ["100", "-1.00", "0", "no"] }
  rows[1..].map(row => row[1])
}

test "only a name that a spreadsheet would change gets an apostrophe" with scenarios {
  with_server(() => {
    expect cable_column(sign_up("ann"), ["Cable 1", "C1", "2", "007", "3-4", "=1+1"])
      == ["Cable 1", "C1", "2", "'007", "'3-4", "'=1+1"]
  })
}

test "a name with any letter beside its number is left alone" with scenarios {
  with_server(() => {
    ann = sign_up("ann")
    for pattern in ["?1", "?12", "? 1", "?-1", "?1-2", "?07", "1?", "Cable 3-4 ?"] {
      for letters in ["ABCDEFGHIJKLMNOPQRSTUVWXYZ", "abcdefghijklmnopqrstuvwxyzøя"] {
        names = letters.char_list().map(letter => pattern.replace("?", "{letter}"))
        expect cable_column(ann, names) == names
      }
    }
  })
}

test "a name that could be a formula or become a number is marked" with scenarios {
  with_server(() => {
    var names: List<Text> = ["007", "3-4", "1.50", "1/2", "1E5", "2e-3", "123456789012", "TRUE"]
    for start in ["=", "+", "-", "@", " =", " -"] {
      names += ["1+1", "E1", "SUM(C1)", "1+e"].map(rest => start + rest)
    }

    expect cable_column(sign_up("ann"), names) == names.map(name => "'{name}")
  })
}

test "spaces don't hide a formula, at the start of a name or after a semicolon" with scenarios {
  with_server(() => {
    ann = sign_up("ann")
    for lead in [" ", "   ", "\u{a0}", "\u{3000}", ` "`, `" `] {
      formulas = signs.char_list().flat_map(sign => ["{lead}{sign}SUM(A:A)", "{lead}{sign}A1"])
      expect cable_column(ann, formulas) == formulas.map(formula => "'{formula}")
      expect cable_column(ann, formulas.map(formula => "Wall;{formula}"))
        == formulas.map(formula => "Wall;'{formula}")
    }

    ordinary: List<Text> = [" Wall", "Wall - east", "Wall, +2 m", "Wall; east = low", `"Old" one`]
    expect cable_column(ann, ordinary) == ordinary
  })
}

const signs = "=+-@＝＋－＠"

// Whether a spreadsheet that drops spaces would run any cell of this text.
fn has_formula(sheet: Str, separator: csv.Separator) -> Bool {
  cells = if separator == ',' {
    csv.rows(sheet, ',').flat_map(row => row)
  } else {
    sheet.replace(`"`, "").split(';').map(cell => "{cell}")
  }

  cells.any(cell => unicode.trim(cell).char_list().first() is some(c) and signs.contains("{c}"))
}

test "no short name runs as a formula, whichever separator the spreadsheet expects" {
  pieces: List<Text> = ["", " ", "\u{a0}", ";", ",", `"`, "'", "e", "1", "=", "-", "@", "＋"]
  first = each(pieces)
  for rest in pieces.flat_map(a => pieces.flat_map(b => pieces.map(c => a + b + c))) {
    cable = Cable { name: "{first}{rest}SUM(A:A)", sensor_heights_cm: [100] }
    bin = Bin { name: "N", cables: [cable], window_days: 3, threshold: 1 }
    var sheet = csv.Writer.for_people(',')
    write_scan(edit sheet, bin, 0, label_of(cable.name), Moment.epoch(), Scan { celsius: [1] })
    text = sheet.take_text()
    expect not has_formula(text, ',') and not has_formula(text, ';')
  }
}

test "a sheet that's too large is refused, and part of it isn't" {
  var state = State {}
  cable = Cable { name: "center", sensor_heights_cm: [100, 200] }
  state.bins.insert(("ann", "north"), Bin {
    name: "N",
    cables: [cable],
    window_days: 3,
    threshold: 1,
  })

  for day in 0..3 {
    state.scans.insert(("ann", "north", 0, Moment.epoch() + 24h * day), Scan { celsius: [1, 2] })
  }

  whole = Period { from: none, to: none }
  (bin, scans) = (state.bin(("ann", "north")), state.scans.all())
  check_size(bin, scans, ("ann", "north"), whole, 6)
  expect check_size(bin, scans, ("ann", "north"), whole, 5) fails error.Error { status: 400, .. }
  check_size(bin, scans, ("ann", "north"), Period { from: none, to: time.Date.of(1970, 1, 2) }, 5)
}

// The test above has a smaller limit, and test/largest_bin.py downloads a sheet of just this size.
expect max_rows == 1_000_000
