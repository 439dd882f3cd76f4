// The route from which a farmer downloads a bin's readings as a sheet.
import csv
import error
import time
import unicode
import server/http { Request, Response, SignedIn }
import server/sheets
import server/store
import server/verbs { Verbs }
import ./bin { Bin }
import ./scans { Scan }
import ./state { BinKey, ScanKey, State, database }

pub fn add_routes(edit router: http.Router<Text>) {
  // A sheet is built in memory. The largest takes 50 MB, or 400 MB with the longest cable names.
  router.with(http.Options { memory: 1 << 30, slow: :finish }, group => {
    group.read("GET /bins/:id/readings.csv", download)
  })
}

// Spreadsheets can't open many more.
const max_rows = 1_000_000

// Dates in UTC. Both are included.
data Period is http.Query { from: time.Date?, to: time.Date? }

fn download(caller: SignedIn<Text>, request: Request, id: Str, period: Period) -> Response {
  database.read(request, state => sheet_of(state, (caller.id, id), period))
}

// The reply is a plain 404, or what `build` makes of this bin's rows and no others.
fn sheet_of(state: State, key: BinKey, period: Period) -> Response {
  claim before build(bin, scans, bin_key, dates) {
    bin_key == key
      and dates == period
      and identical(state.bins.row(key), some(bin))
      and every found: ScanKey {
        scans.plan.rows.get(found)
          == if (found.0, found.1) == key { state.scans.row(found) } else { none }
      }
  }

  claim if state.bins.row(key) is none {
    fails e and identical(e, error.not_found())
  } else if succeeds {
    any build(_, _, _, _) returned sheet { identical(sheet, result) }
  } else {
    fails e and any build(_, _, _, _) failed refusal { identical(refusal, e) }
  }

  build(state.bin(key), state.scans.all().under(key), key, period)
}

type Scans = store.Iter<ScanKey, Scan, store.OnDisk>

// This isn't given the State, and a walk can only be narrowed, so it can't reach any other bin.
fn build(bin: Bin, scans: Scans, key: BinKey, period: Period) -> Response {
  check_size(bin, scans, key, period, max_rows)
  var sheet = csv.Writer.for_people(',')
  sheet.write_row(["time", "cable", "height_cm", "celsius", "fill_level_cm", "in_grain"])
  for cable, layout in bin.cables {
    label = label_of(layout.name)
    for row in narrowed(copy scans, key, cable, period) {
      write_scan(edit sheet, bin, cable, label, row.key().3, row.value())
    }
  }

  sheets.download("readings.csv", sheet)
}

fn narrowed(take whole: Scans, key: BinKey, cable: Int, period: Period) -> Scans {
  (farm, id) = key
  var scans = whole.under((farm, id, cable))
  if period.from is some(first) { scans = scans.from((farm, id, cable, first.start_of_day())) }
  if period.to is some(last) {
    scans = scans.before((farm, id, cable, last.start_of_day() + 24h))
  }

  scans
}

fn check_size(bin: Bin, scans: Scans, key: BinKey, period: Period, limit: Int) {
  var rows = 0
  for cable, layout in bin.cables {
    rows += narrowed(copy scans, key, cable, period).count() * layout.sensor_heights_cm.size
  }

  if rows > limit {
    fail error.bad_request("ask for fewer days, with from and to", code: "sheet_too_large")
  }
}

// Writes a row for each sensor that gave a reading.
fn write_scan(edit sheet: csv.Writer, bin: Bin, cable: Int, label: Label, at: Moment, scan: Scan) {
  layout = bin.cables[cable]
  (time_text, level) = ("{at}", "{bin.history.level_at(at)}")
  formats: [csv.ColumnFormat; 2] = [:general, label.format]
  for sensor, height in layout.sensor_heights_cm {
    celsius = scan.celsius[sensor] else continue
    in_grain = if bin.history.buries(height, at) { "yes" } else { "no" }
    cells = [time_text, label.text, "{height}", "{celsius}", level, in_grain]
    sheet.write_row_with_nulls(cells, nulls: [], kinds: formats)
  }
}

// How a cable's name is written.
data Label { text: Text, format: csv.ColumnFormat }

fn label_of(name: Str) -> Label {
  Label { text: mark_spaced_formulas(name), format: name_format(name) }
}

// The library doesn't mark a formula that follows spaces, which some spreadsheets drop. One that's
// set to semicolons starts a cell after each of those too.
fn mark_spaced_formulas(name: Str) -> Text {
  var cells = name.split(';').map(cell => "{cell}")
  for i, edit cell in cells {
    // :codes marks the start of such a name, and would double a mark that was there already.
    if i == 0 and has_digit(name) { continue }
    if is_spaced_formula(cell) { cell.insert(0, "'") }
  }

  cells.join(";")
}

fn is_spaced_formula(cell: Str) -> Bool {
  var is_spaced = false
  for c in cell.chars {
    if c.is_space() {
      is_spaced = true
    } else if c != '"' {
      return is_spaced and c is '=' | '+' | '-' | '@' | '＝' | '＋' | '－' | '＠'
    }
  }

  false
}

// Every format marks a formula. :words also marks what would become a number, and :codes marks any
// name with a digit.
fn name_format(name: Str) -> csv.ColumnFormat {
  bare = unicode.trim(name).lower_ascii()
  if bare.get(0) is some('=' | '+' | '-' | '@') or is_spaced_formula(name) { return :codes }

  // :words takes any E for an exponent, even in E1 or 1E.
  is_lettered = bare.starts_with("e") or bare.ends_with("e")
  if is_lettered and has_digit(name) { :general } else { :words }
}

fn has_digit(name: Str) -> Bool { name.bytes.any(byte => byte.is_digit()) }
