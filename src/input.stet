// Turns the operator's three CSV files into a schedule, or says what's wrong with them.
import csv
import unicode
import ./refusal { Refusal }
import ./schedule { Driver, Minutes, Place, PlaceId, Ride, Schedule }
import ./stamp { Stamp }

type Name = Text
  where not it.is_blank(), "can't be blank",
    not it.chars.any(c => c.is_unsafe_to_print()), "can't have control characters"

data RideRow is csv.Csv {
  ride: Name,
  passenger: Name,
  phone: Name,
  pickup: Text,
  from: Name,
  to: Name,
}

data DriverRow is csv.Csv { driver: Name, phone: Name, base: Name, start: Text, end: Text }
data TravelRow is csv.Csv { from: Name, to: Name, minutes: Minutes }

// The places that the rides and the drivers name, numbered as they first appear.
type PlaceIds = Map<Text, PlaceId>

pub fn parse(rides_csv: Str, drivers_csv: Str, travel_csv: Str) -> Schedule {
  check_one_line_per_row("rides.csv", rides_csv)
  check_one_line_per_row("drivers.csv", drivers_csv)
  check_one_line_per_row("travel.csv", travel_csv)
  parse_with_line_breaks(rides_csv, drivers_csv, travel_csv)
}

// Only for comparing the files with a saved evening, which may have begun with such cells.
pub fn parse_with_line_breaks(rides_csv: Str, drivers_csv: Str, travel_csv: Str) -> Schedule {
  var place_ids: PlaceIds = Map()
  rides = parse_rides(rides_csv, edit place_ids)
  drivers = parse_drivers(drivers_csv, edit place_ids)
  schedule = Schedule { places: parse_travel(travel_csv, place_ids), rides, drivers }

  if rides.first_where(ride => schedule.minutes(ride.from, ride.to) == 0) is some(ride) {
    fail bad("travel.csv", "the trip of ride {ride.name} would take no time")
  }

  schedule
}

fn parse_rides(text: Str, edit place_ids: PlaceIds) -> List<Ride> {
  file = "rides.csv"
  rows = decode<RideRow>(file, text)
  check_unique(file, rows.map(row => row.ride), name => name)
  rows.map(row => Ride {
    name: row.ride,
    passenger: row.passenger,
    phone: row.phone,
    pickup: parse_time(file, "the pickup of {row.ride}", row.pickup),
    from: place_id(edit place_ids, row.from),
    to: place_id(edit place_ids, row.to),
  })
}

fn parse_drivers(text: Str, edit place_ids: PlaceIds) -> List<Driver> {
  file = "drivers.csv"
  rows = decode<DriverRow>(file, text)
  check_unique(file, rows.map(row => row.driver), name => name)

  // One person under two names could be given two rides at one time.
  check_unique(file, rows.map(row => row.phone), phone_key)

  rows.map(row => {
    start = parse_time(file, "the start of {row.driver}", row.start).at
    end = parse_time(file, "the end of {row.driver}", row.end).at
    if end <= start {
      fail bad(file, "the hours of {row.driver} don't end after they start")
    }

    base = place_id(edit place_ids, row.base)
    Driver { name: row.driver, phone: row.phone, base, start, end }
  })
}

// A row holds for both directions, unless the other direction has a row of its own.
fn parse_travel(text: Str, place_ids: PlaceIds) -> List<Place> {
  file = "travel.csv"
  var listed = Map<(PlaceId, PlaceId), Minutes>()
  for row in decode<TravelRow>(file, text) {
    from = place_ids.get(row.from) else continue
    to = place_ids.get(row.to) else continue
    if listed.has((from, to)) { fail bad(file, "{row.from} to {row.to} is listed twice") }
    listed[(from, to)] = row.minutes
  }

  place_ids.map((name, from) => Place {
    name,
    minutes_to: place_ids.map((other, to) => {
      if (listed.get((from, to)) else listed.get((to, from))) is some(minutes) { return minutes }
      if from != to { fail bad(file, "there's no time between {name} and {other}") }
      0
    }),
  })
}

// Two stray quotation marks would make one cell of all the rows between them. Other mistakes are
// left for `decode` to report.
fn check_one_line_per_row(file: Str, text: Str) {
  var reader = csv.reader_with_blank_lines(text, ','), line = 1
  loop {
    has_row = reader.next() catch e {
      if e.line > line { break }
      false
    }

    if not has_row { return }
    if reader.row.any(cell => cell.has('\n') or cell.has('\r')) { break }
    line += 1
  }

  fail bad(file, "line {line}: a cell has a line break. Look for a stray quotation mark")
}

fn decode<Row: csv.Csv + Owned>(file: Str, text: Str) -> List<Row> {
  // A file that was emptied by mistake mustn't pass for a morning with no rides.
  if text.is_blank() { fail bad(file, "it has no header") }
  csv.decode<Row>(text, ',', csv.RecordOptions { trim_cells: true }) catch e {
    fail bad(file, "{e}")
  }
}

fn place_id(edit place_ids: PlaceIds, name: Str) -> PlaceId {
  place_ids.get_or_insert(name, PlaceId(place_ids.size))
}

fn parse_time(file: Str, what: Str, text: Str) -> Stamp {
  Stamp.parse(text) else fail bad(file, "{what} has to be a time like 2027-01-09T05:30+01:00")
}

// A number is known by its digits, however it's spaced. One with letters may be an app's address.
fn phone_key(phone: Str) -> Text {
  if phone.chars.any(unicode.is_letter) { return phone }
  phone.chars.filter_map(unicode.digit_value).map(digit => "{digit}").join("")
}

fn check_unique(file: Str, names: [Text], key: fn(Str) -> Text) {
  var seen = Set<Text>()
  for name in names {
    if not seen.add(key(name)) { fail bad(file, "{name} is listed twice") }
  }
}

fn bad(file: Str, problem: Str) -> Refusal { Refusal("{file}: {problem}") }
