// The route from which a farmer downloads a bin's readings as a sheet.
import csv
import error
import time
import unicode
import server/http { Request, Response, SignedIn }
import server/sheets
import server/store
import server/verbs { Verbs }
import ./bin { Bin }
import ./scans { Scan }
import ./state { BinKey, ScanKey, State, database }

pub fn add_routes(edit router: http.Router<Text>) {
  // A sheet is built in memory. The largest takes 50 MB, or 400 MB with the longest cable names.
  router.with(http.Options { memory: 1 << 30, slow: :finish }, group => {
    group.read("GET /bins/:id/readings.csv", download)
  })
}

// Spreadsheets can't open many more.
const max_rows = 1_000_000

// Dates in UTC. Both are included.
data Period is http.Query { from: time.Date?, to: time.Date? }

fn download(caller: SignedIn<Text>, request: Request, id: Str, period: Period) -> Response {
  database.read(request, state => sheet_of(state, (caller.id, id), period))
}

// The reply is a plain 404, or what `build` makes of this bin's rows and no others.
fn sheet_of(state: State, key: BinKey, period: Period) -> Response {
  claim before build(bin, scans, bin_key, dates) {
    bin_key == key
      and dates == period
      and identical(state.bins.row(key), some(bin))
      and every found: ScanKey {
        scans.plan.rows.get(found)
          == if (found.0, found.1) == key { state.scans.row(found) } else { none }
      }
  }

  claim if state.bins.row(key) is none {
    fails e and identical(e, error.not_found())
  } else if succeeds {
    any build(_, _, _, _) returned sheet { identical(sheet, result) }
  } else {
    fails e and any build(_, _, _, _) failed refusal { identical(refusal, e) }
  }

  build(state.bin(key), state.scans.all().under(key), key, period)
}

type Scans = store.Iter<ScanKey, Scan, store.OnDisk>

// This isn't given the State, and a walk can only be narrowed, so it can't reach any other bin.
fn build(bin: Bin, scans: Scans, key: BinKey, period: Period) -> Response {
  check_size(bin, scans, key, period, max_rows)
  var sheet = csv.Writer.for_people(',')
  sheet.write_row(["time", "cable", "height_cm", "celsius", "fill_level_cm", "in_grain"])
  for cable, layout in bin.cables {
    label = label_of(layout.name)
    for row in narrowed(copy scans, key, cable, period) {
      write_scan(edit sheet, bin, cable, label, row.key().3, row.value())
    }
  }

  sheets.download("readings.csv", sheet)
}

fn narrowed(take whole: Scans, key: BinKey, cable: Int, period: Period) -> Scans {
  (farm, id) = key
  var scans = whole.under((farm, id, cable))
  if period.from is some(first) { scans = scans.from((farm, id, cable, first.start_of_day())) }
  if period.to is some(last) {
    scans = scans.before((farm, id, cable, last.start_of_day() + 24h))
  }

  scans
}

fn check_size(bin: Bin, scans: Scans, key: BinKey, period: Period, limit: Int) {
  var rows = 0
  for cable, layout in bin.cables {
    rows += narrowed(copy scans, key, cable, period).count() * layout.sensor_heights_cm.size
  }

  if rows > limit {
    fail error.bad_request("ask for fewer days, with from and to", code: "sheet_too_large")
  }
}

// Writes a row for each sensor that gave a reading.
fn write_scan(edit sheet: csv.Writer, bin: Bin, cable: Int, label: Label, at: Moment, scan: Scan) {
  layout = bin.cables[cable]
  (time_text, level) = ("{at}", "{bin.history.level_at(at)}")
  formats: [csv.ColumnFormat; 2] = [:general, label.format]
  for sensor, height in layout.sensor_heights_cm {
    celsius = scan.celsius[sensor] else continue
    in_grain = if bin.history.buries(height, at) { "yes" } else { "no" }
    cells = [time_text, label.text, "{height}", "{celsius}", level, in_grain]
    sheet.write_row_with_nulls(cells, nulls: [], kinds: formats)
  }
}

// How a cable's name is written. In any format, the library puts an apostrophe before a formula
// that doesn't follow spaces.
data Label { text: Text, format: csv.ColumnFormat }

// Each kind of name takes one branch, which decides what else gets an apostrophe in front.
fn label_of(name: Str) -> Label {
  text = mark_after_semicolons(name)
  bare = unicode.trim(name).lower_ascii()
  if is_spaced_formula(name) and not has_digit(name) {
    // Like " =SUM(A:A)". No format marks it, so that's done here.
    Label { text: "'{text}", format: :general }
  } else if is_spaced_formula(name) or bare.get(0) is some('=' | '+' | '-' | '@') {
    // Like " =A1" or "-1". :codes marks any name with a digit. A mark of our own would be doubled.
    Label { text, format: :codes }
  } else if (bare.starts_with("e") or bare.ends_with("e")) and has_digit(name) {
    // Like "E1" or "1E", which is left alone. :words would take its E for an exponent.
    Label { text, format: :general }
  } else {
    // :words marks a name that would become a number, like "007" or "3-4".
    Label { text, format: :words }
  }
}

// A spreadsheet that's set to semicolons starts a cell after each one.
fn mark_after_semicolons(name: Str) -> Text {
  var cells = name.split(';').map(cell => "{cell}")
  for edit cell in cells[1..] {
    if is_spaced_formula(cell) { cell.insert(0, "'") }
  }

  cells.join(";")
}

// Some spreadsheets drop the spaces before a formula, and run it.
fn is_spaced_formula(cell: Str) -> Bool {
  var is_spaced = false
  for c in cell.chars {
    if c.is_space() {
      is_spaced = true
    } else if c != '"' {
      return is_spaced and c is '=' | '+' | '-' | '@' | '＝' | '＋' | '－' | '＠'
    }
  }

  false
}

fn has_digit(name: Str) -> Bool { name.bytes.any(byte => byte.is_digit()) }
