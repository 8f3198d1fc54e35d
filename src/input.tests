const rides = """
  ride,passenger,phone,pickup,from,to
  R1,"Lee, Ann",+101,2027-01-09T05:00+01:00,Town,Airport
  R2, Bo ,+102,2027-01-09T06:00+01:00,Airport,Village
  """

const drivers = """
  driver,phone,base,start,end
  Dee,+201,Town,2027-01-09T04:00+01:00,2027-01-09T09:00+01:00
  """

const travel = """
  from,to,minutes
  Town,Airport,30
  Airport,Town,35
  Village,Airport,50
  Village,Town,20
  Village,Village,5
  Moon,Town,9000
  """

fn problem(rides_csv: Str = rides, drivers_csv: Str = drivers, travel_csv: Str = travel) -> Text {
  _ = parse(rides_csv, drivers_csv, travel_csv) catch e { return e.message }
  "none"
}

test "a travel time holds both ways, unless the way back has its own" {
  day = parse(rides, drivers, travel)
  expect day.places.map(place => place.name) == ["Town", "Airport", "Village"]
  expect day.places.map(place => place.minutes_to) == [[0, 30, 20], [35, 0, 50], [20, 50, 5]]
  expect day.rides.map(ride => ride.passenger) == ["Lee, Ann", "Bo"]
}

test "a mistake is refused, with its file" {
  expect problem(rides.replace("R2", "R1")) == "rides.csv: R1 is listed twice"
  expect problem(rides.replace("06:00+01:00", "06:00"))
    == "rides.csv: the pickup of R2 has to be a time like 2027-01-09T05:30+01:00"
  expect problem(rides.replace("+102", " ")).contains("can't be blank")
  expect problem(rides.replace("Bo", "B\u{1b}o")).contains("control characters")
  expect problem("") == "rides.csv: it has no header"
  expect problem("R1,Ann,+101,2027-01-09T05:00+01:00,Town,Airport").starts_with("rides.csv: ")
  expect problem(rides.replace("Village", "Vilage"))
    == "travel.csv: there's no time between Town and Vilage"
  expect problem(rides.replace("Town,Airport", "Town,Town"))
    == "travel.csv: the trip of ride R1 would take no time"
  expect problem(drivers_csv: drivers.replace("09:00", "04:00"))
    == "drivers.csv: the hours of Dee don't end after they start"
  expect problem(drivers_csv: drivers + "\nDi,+201,Town,2027-01-09T04:00Z,2027-01-09T09:00Z")
    == "drivers.csv: +201 is listed twice"
  expect problem(travel_csv: travel + "\nTown,Airport,31")
    == "travel.csv: Town to Airport is listed twice"
  expect problem(travel_csv: travel.replace("30", "-30")).starts_with("travel.csv: ")
}

test "a damaged file never causes a panic" (file: u8, position: u16, byte: u8) {
  var texts = [rides, drivers, travel].map(text => copy text.bytes)
  edit damaged = texts[Int(file) % 3]
  damaged[Int(position) % damaged.size] = byte
  _ = problem(texts[0].utf8_lossy(), texts[1].utf8_lossy(), texts[2].utf8_lossy())
}

fn problem_with_phones(first: Str, second: Str) -> Text {
  another = "\nDi,{second},Town,2027-01-09T04:00Z,2027-01-09T09:00Z"
  problem(drivers_csv: drivers.replace("+201", first) + another)
}

test "two drivers can't have one phone, with spaces or without" {
  expect problem_with_phones("+15550201", "+1 555 0201")
    == "drivers.csv: +1 555 0201 is listed twice"
}

// Each of these is a digit, and the mark that's written before it.
fn written(number: [(u8, u8)]) -> Text {
  marks: [Str] = ["", " ", "-", ".", "(", ") ", "/", "+", "\u{a0}", "\u{2011}"]
  "1" + number.map(((digit, mark)) => "{marks[Int(mark) % marks.size]}{digit % 10}").join("")
}

test "two phones are the same just if their digits are" (number: List<(u8, u8)>, last: u8) {
  plain = "+1" + number.map(((digit, _)) => "{digit % 10}").join("") + "0"
  spelled = written(number + [(last, 1)])
  expect problem_with_phones(plain, spelled)
    == if last % 10 == 0 { "drivers.csv: {spelled} is listed twice" } else { "none" }
}

test "an address with letters is compared as it's written" {
  expect problem_with_phones("app:ann-1", "app:bo-1") == "none"
  expect problem_with_phones("app:bo-1", "app:bo-1") == "drivers.csv: app:bo-1 is listed twice"
}

const notes: [Str] = ["", "bags", `"`, `""`, `""""`, `"a, b"`, `"a`, `a"`, "\"a\nb\"", "\"\r\""]

// The first note is the name of their column.
test "every line of rides.csv is a ride, or the file is refused" (
  picks: [u8; 4],
  has_blank_lines: Bool,
) {
  ending = each("\n", "\r\n").repeat(if has_blank_lines { 2 } else { 1 })
  count = each(1..4)
  text = List
    .filled_by(count + 1, at => {
      start = if at == 0 { "{rides.lines()[0]}" } else { rides.lines()[1].replace("R1", "R{at}") }
      "{start},{notes[Int(picks[at]) % notes.size]}{ending}"
    })
    .join("")

  is_plain = picks[..count + 1].all(pick => Int(pick) % notes.size is 0 | 1 | 3 | 4 | 5)
  read = parse(text, drivers, travel).rides.size catch _ { -1 }
  expect read == if is_plain { count } else { -1 }
}

test "a line break is refused in any cell of any file, with the line where its row begins" {
  (file, row, line_break) = (each(0..3), each(0..2), each("\n", "\r\n", "\r"))
  var texts: List<Text> = [rides.replace(`"Lee, Ann"`, "Ann"), drivers, travel]
  var rows = texts[file].lines().map(line => line.split(',').map(cell => "{cell}"))
  edit cell = rows[row][each(0..6) % rows[0].size]
  cell = "\"{cell}{line_break}\""
  texts[file] = rows.map(cells => cells.join(",")).join("\n\n")

  name = ["rides", "drivers", "travel"][file]
  expect problem(texts[0], texts[1], texts[2])
    .starts_with("{name}.csv: line {2 * row + 1}: a cell has a line break")
}

test "a stray quotation mark is blamed on its own row, and not on the next quoted cell" {
  expect problem(rides.replace("Town,Airport", "Town,\"Airport").replace(" Bo ", `"Bo"`))
    .starts_with("rides.csv: line 2: a cell has a line break")
}
