// Compares whole feeds with a model that's written from the spec, and shares no code with the
// program.
import tasks
import time { Date }
import ./feed { Files }
import ./layout
import ./problems { File }
import ./samples { calendar_header, file_of, sample, stop_times_header }

// The ranges are small, so that rows often share a service, a day, a stop or a time.
type Day = Int where 1 <= it <= 10  // in February 2027, which starts on a Monday
type Pick = Int where 0 <= it <= 2
type PickupType = Int where 0 <= it <= 3
type Hour = Int where 21 <= it <= 26
type Few<T> = List<T> where it.size <= 30

data Pattern { days: [Bool; 7], first: Day, last: Day }
data Change { service: Pick, day: Day, is_added: Bool }

data Row {
  trip: Pick,
  sequence: Day,
  stop: Pick,
  arrival: Hour?,
  departure: Hour?,
  pickup: PickupType,
}

// Trip n has the service `services[n]`.
data World { patterns: [Pattern?; 3], changes: Few<Change>, services: [Pick; 3], rows: Few<Row> }

fn gtfs_date(day: Int) -> Text { "202702{day.zero_pad(2)}" }

fn gtfs_time(hour: Hour?) -> Text {
  if hour is some(given) { "{given}:10:00" } else { "" }
}

fn World.files(self) -> Files {
  var weeks: List<Text> = [calendar_header]
  for service, entry in @patterns {
    pattern = entry else continue
    days = pattern.days.map(runs => if runs { "1" } else { "0" }).join(",")
    weeks.push("V{service},{days},{gtfs_date(pattern.first)},{gtfs_date(pattern.last)}")
  }

  var dates: List<Text> = ["service_id,date,exception_type"]
  for change in @changes {
    dates.push("V{change.service},{gtfs_date(change.day)},{if change.is_added { 1 } else { 2 }}")
  }

  var trips: List<Text> = ["route_id,service_id,trip_id"]
  for trip, service in @services { trips.push("R,V{service},T{trip}") }

  var calls: List<Text> = ["{stop_times_header},pickup_type"]
  for row in @rows {
    times = "{gtfs_time(row.arrival)},{gtfs_time(row.departure)}"
    calls.push("T{row.trip},{row.sequence},S{row.stop + 1},{times},{row.pickup}")
  }

  var files = sample()
  files[:calendar] = file_of(weeks)
  files[:calendar_dates] = file_of(dates)
  files[:trips] = file_of(trips)
  files[:stop_times] = file_of(calls)
  files
}

fn World.runs(self, trip: Pick, day: Day) -> Bool {
  service = @services[trip]
  for change in @changes {
    if change.service == service and change.day == day { return change.is_added }
  }

  @patterns[service] is some(pattern)
    and pattern.first <= day <= pattern.last
    and pattern.days[(day - 1) % 7]
}

// A line of the table. An untimed one is sorted just after its `second`.
data Line { second: Int, is_untimed: Bool, is_arrival: Bool, text: Text }

fn second_of(hour: Int) -> Int { hour * 3600 + 600 }

fn hms(second: Int) -> Text {
  [second / 3600, second % 3600 / 60, second % 60].map(part => part.zero_pad(2)).join(":")
}

fn is_timed(row: Row) -> Bool { row.arrival is not none or row.departure is not none }

// Takes one trip's rows, in order, and the position of an untimed one.
fn estimate(rows: [Row], at: Int) -> Int {
  var k = 1, rest = 1
  while at - k >= 0 and not is_timed(rows[at - k]) { k += 1 }
  while at + rest < rows.size and not is_timed(rows[at + rest]) { rest += 1 }
  from = rows.get(at - k)
  to = rows.get(at + rest)
  match (from?.departure else from?.arrival, to?.arrival else to?.departure) {
    (some(a), some(b)) if b >= a => second_of(a) + ((b - a) * 3600 * k).floor_div(k + rest)
    (some(a), _) => second_of(a)
    (none, some(b)) => second_of(b)
    (none, none) => 0
  }
}

fn time_and_clock(mark: Str, second: Int) -> Text {
  clock = if second < 86_400 { hms(second) } else { "{hms(second - 86_400)} +1 day" }
  "{mark}{hms(second)} {mark}{clock}"
}

// Takes one trip's rows, in order.
fn line_for(rows: [Row], at: Int, estimates: Bool) -> Line {
  row = rows[at]
  is_arrival = at == rows.size - 1 or row.pickup == 1
  shown = if is_arrival { row.arrival else row.departure } else { row.departure else row.arrival }
  if shown is some(hour) {
    text = "{time_and_clock("", second_of(hour))} T{row.trip}"
    return Line { second: second_of(hour), is_untimed: false, is_arrival, text }
  }

  left = rows[..at].filter_map(other => other.departure else other.arrival)
  reached = rows[at..].filter_map(other => other.arrival else other.departure)
  var rest = "T{row.trip}"
  if left.last() is some(hour) { rest.add(" after {hour}:10:00") }
  if reached.first() is some(hour) { rest.add(" before {hour}:10:00") }
  if estimates {
    second = estimate(rows, at)
    return Line {
      second,
      is_untimed: false,
      is_arrival,
      text: "{time_and_clock("~", second)} {rest}",
    }
  }

  second = second_of(left.last() else reached.first() else 0)
  Line { second, is_untimed: true, is_arrival, text: "untimed {rest}" }
}

fn World.expected_lines(self, day: Day, estimates: Bool) -> List<Line> {
  var lines = List<Line>()
  for trip in 0..3 {
    if not @runs(trip, day) { continue }
    rows = @rows.filter(row => row.trip == trip).sorted_by(row => row.sequence)
    for at, row in rows {
      if row.stop == 0 { lines.push(line_for(rows, at, estimates)) }
    }
  }

  lines.sorted_by(line => (line.second, line.is_untimed))
}

// Drops the route, the destination and the notes that have no time from each line of the table.
fn printed_lines(page: Str) -> List<Text> {
  page.lines().filter_map(line => {
    words = line.words().map(word => word.trim_suffix(";"))
    route = try words.find_where(word => word == "10")
    if words.size < route + 3 or words[0] == "10" { return none }
    times = words[route + 3..].filter(word => word is "after" | "before" or word.has(':'))
    (words[..route] + [words[route + 2]] + times).join(" ")
  })
}

test "the printed timetable matches the model" (world: World, day: Day) {
  estimates = each(false, true)
  date = Date.of(2027, 2, day) else panic("that's a day in February")
  page = layout.stop_timetable(feed.read(world.files()), "S1", date, estimates)
    else panic("S1 is a stop")
  lines = world.expected_lines(day, estimates)
  expect printed_lines(page) == lines.map(line => line.text)

  departures = lines.count(line => not line.is_arrival)
  expect page.contains(
    if lines.is_empty() { "\nNo departures" } else { "\n{departures} departure" }
  )
}

test "each step back in time is reported on its own line" (world: World) {
  var expected = List<Int?>()
  for trip in 0..3 {
    var last_hour = 0
    for sequence in 1..=10 {
      for at, row in world.rows {
        if row.trip != trip or row.sequence != sequence { continue }
        for entry in [row.arrival, row.departure] {
          hour = entry else continue
          if hour < last_hour { expected.push(at + 2) }
          last_hour = hour
        }
      }
    }
  }

  reported = feed.read(world.files()).problems.found
    .filter(problem => problem.message.contains("backward") and problem.severity is :error)
  expect reported.map(problem => problem.line) == expected.sorted_by(line => line else 0)
}

table Damage      | bytes: List<u8> {
  erased          | []
  quote           | ['"']
  comma           | [',']
  line_feed       | ['\n']
  carriage_return | ['\r']
  nine            | ['9']
  not_utf8        | [0xff]
}

test "a damaged feed is read to its end, and each problem has a real line" (
  edits: Few<(File, u8, Damage)>,
) {
  var files = sample()
  for (file, position, damage) in edits {
    contents = copy files[file]
    at = Int(position) % contents.size
    files[file] = concat([contents[..at], damage.bytes, contents[at + 1..]])
  }

  found = tasks.isolated(limits: tasks.Limits { cpu: :total(5s), memory: 1 << 28 }, () => {
    loaded = feed.read(files)
    _ = layout.stop_timetable(loaded, "S1", Date { year: 2027, month: 1, day: 15 })
    copy loaded.problems.found
  })

  for problem in found {
    if problem.line is some(line) { expect 1 <= line <= files[problem.file].split('\n').count() }
  }
}
