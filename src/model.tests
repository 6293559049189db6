// Compares whole feeds with a model that's written from the spec, and shares no code with the
// program.
import tasks
import time { Date }
import ./feed { Files }
import ./layout
import ./problems { File }
import ./samples { calendar_header, file_of, sample, stop_times_header }
import ./window

// The ranges are small, so that rows often share a service, a day, a stop or a time.
type Day = Int where 1 <= it <= 10  // of a season
type Pick = Int where 0 <= it <= 2
type PickupType = Int where 0 <= it <= 3
type Hour = Int where 0 <= it <= 49, it <= 2 or 21 <= it <= 26 or it == 49
type Few<T> = List<T> where it.size <= 30

// Each starts on a Monday in 2027. On its day 7, at `change` o'clock in UTC, New York's clocks go
// from `before` hours behind UTC to `after`.
table Season | month: Int | monday: Int | change: Int | before: Int | after: Int {
  winter     | 2          | 1           | 0           | 5           | 5
  spring     | 3          | 8           | 7           | 5           | 4
  autumn     | 11         | 1           | 6           | 4           | 5
}

fn Season.date(self, day: Int) -> Text {
  "2027-{@month.zero_pad(2)}-{(@monday + day - 1).zero_pad(2)}"
}

data Pattern { days: [Bool; 7], first: Day, last: Day }
data Change { service: Pick, day: Day, is_added: Bool }

data Row {
  trip: Pick,
  sequence: Day,
  stop: Pick,
  arrival: Hour?,
  departure: Hour?,
  pickup: PickupType,
}

// Trip n has the service `services[n]`.
data World { patterns: [Pattern?; 3], changes: Few<Change>, services: [Pick; 3], rows: Few<Row> }

fn Season.gtfs_date(self, day: Int) -> Text { @date(day).replace("-", "") }

fn gtfs_time(hour: Hour?) -> Text {
  if hour is some(given) { "{given}:10:00" } else { "" }
}

fn World.files(self, season: Season = :winter) -> Files {
  var weeks: List<Text> = [calendar_header]
  for service, entry in @patterns {
    pattern = entry else continue
    days = pattern.days.map(runs => if runs { "1" } else { "0" }).join(",")
    weeks.push(
      "V{service},{days},{season.gtfs_date(pattern.first)},{season.gtfs_date(pattern.last)}"
    )
  }

  var dates: List<Text> = ["service_id,date,exception_type"]
  for change in @changes {
    code = if change.is_added { 1 } else { 2 }
    dates.push("V{change.service},{season.gtfs_date(change.day)},{code}")
  }

  var trips: List<Text> = ["route_id,service_id,trip_id"]
  for trip, service in @services { trips.push("R,V{service},T{trip}") }

  var calls: List<Text> = ["{stop_times_header},pickup_type"]
  for row in @rows {
    times = "{gtfs_time(row.arrival)},{gtfs_time(row.departure)}"
    calls.push("T{row.trip},{row.sequence},S{row.stop + 1},{times},{row.pickup}")
  }

  var files = sample()
  files[:calendar] = file_of(weeks)
  files[:calendar_dates] = file_of(dates)
  files[:trips] = file_of(trips)
  files[:stop_times] = file_of(calls)
  files
}

fn World.runs(self, trip: Pick, day: Int) -> Bool {
  service = @services[trip]
  for change in @changes {
    if change.service == service and change.day == day { return change.is_added }
  }

  @patterns[service] is some(pattern)
    and pattern.first <= day <= pattern.last
    and pattern.days[(day - 1) % 7]
}

// A line of the table. An untimed one is sorted just after its `second`.
data Line { second: Int, is_untimed: Bool, is_arrival: Bool, mark: Text, trip: Pick, notes: Text }

fn second_of(hour: Int) -> Int { hour * 3600 + 600 }

fn hms(second: Int) -> Text {
  [second / 3600, second % 3600 / 60, second % 60].map(part => part.zero_pad(2)).join(":")
}

fn is_timed(row: Row) -> Bool { row.arrival is not none or row.departure is not none }

// Takes one trip's rows, in order, and the position of an untimed one.
fn estimate(rows: [Row], at: Int) -> Int {
  var k = 1, rest = 1
  while at - k >= 0 and not is_timed(rows[at - k]) { k += 1 }
  while at + rest < rows.size and not is_timed(rows[at + rest]) { rest += 1 }
  from = rows.get(at - k)
  to = rows.get(at + rest)
  match (from?.departure else from?.arrival, to?.arrival else to?.departure) {
    (some(a), some(b)) if b >= a => second_of(a) + ((b - a) * 3600 * k).floor_div(k + rest)
    (some(a), _) => second_of(a)
    (none, some(b)) => second_of(b)
    (none, none) => 0
  }
}

fn Line.text(self) -> Text {
  if @is_untimed { return "untimed T{@trip}{@notes}" }
  days = ["", " +1 day", " +2 days"][@second / 86_400]
  "{@mark}{hms(@second)} {@mark}{hms(@second % 86_400)}{days} T{@trip}{@notes}"
}

// Takes one trip's rows, in order.
fn line_for(rows: [Row], at: Int, estimates: Bool) -> Line {
  row = rows[at]
  is_arrival = at == rows.size - 1 or row.pickup == 1
  line = Line { second: 0, is_untimed: false, is_arrival, mark: "", trip: row.trip, notes: "" }
  shown = if is_arrival { row.arrival else row.departure } else { row.departure else row.arrival }
  if shown is some(hour) { return Line { ..line, second: second_of(hour) } }

  left = rows[..at].filter_map(other => other.departure else other.arrival)
  reached = rows[at..].filter_map(other => other.arrival else other.departure)
  var notes = ""
  if left.last() is some(hour) { notes.add(" after {hms(second_of(hour))}") }
  if reached.first() is some(hour) { notes.add(" before {hms(second_of(hour))}") }
  if estimates {
    return Line { ..line, second: estimate(rows, at), mark: "~", notes }
  }

  second = (left.last() else reached.first()).map(hour => second_of(hour)) else 0
  Line { ..line, second, is_untimed: true, notes }
}

fn World.expected_lines(self, day: Day, estimates: Bool) -> List<Line> {
  var lines = List<Line>()
  for trip in 0..3 {
    if not @runs(trip, day) { continue }
    rows = @rows.filter(row => row.trip == trip).sorted_by(row => row.sequence)
    for at, row in rows {
      if row.stop == 0 { lines.push(line_for(rows, at, estimates)) }
    }
  }

  lines.sorted_by(line => (line.second, line.is_untimed))
}

// Drops the route, the destination and the notes that have no time from each line of the table.
fn printed_lines(page: Str) -> List<Text> {
  page.lines().filter_map(line => {
    words = line.words().map(word => word.trim_suffix(";"))
    route = try words.find_where(word => word == "10")
    if words.size < route + 3 or words[1].starts_with("departure") { return none }
    times = words[route + 3..].filter(word => word is "after" | "before" or word.has(':'))
    (words[..route] + [words[route + 2]] + times).join(" ")
  })
}

test "the printed timetable matches the model" (world: World, day: Day) {
  estimates = each(false, true)
  date = Date.of(2027, 2, day) else panic("that's a day in February")
  page = layout.stop_timetable(feed.read(world.files()), "S1", date, estimates)
    else panic("S1 is a stop")
  lines = world.expected_lines(day, estimates)
  expect printed_lines(page) == lines.map(line => line.text())

  departures = lines.count(line => not line.is_arrival)
  expect page.contains(
    if lines.is_empty() { "\nNo departures" } else { "\n{departures} departure" }
  )
}

test "a total of ten arrivals isn't taken for a row of route 10" {
  row = Row { trip: 0, sequence: 1, stop: 0, arrival: none, departure: none, pickup: 1 }
  world = World {
    patterns: [none, none, none],
    changes: [Change { service: 0, day: 1, is_added: true }],
    services: [0, 0, 0],
    rows: List.filled(10, row),
  }

  date = Date.of(2027, 2, 1) else panic("that's a day in February")
  page = layout.stop_timetable(feed.read(world.files()), "S1", date) else panic("S1 is a stop")
  expect page.ends_with("\n0 departures, and 10 arrivals with no pickup\n")
  expect printed_lines(page) == world.expected_lines(1, false).map(line => line.text())
}

// The model's moments and clock times are seconds since the midnight that starts day 0.
fn Season.hours_behind(self, moment: Int) -> Int {
  if moment < (7 * 24 + @change) * 3600 { @before } else { @after }
}

fn Season.shown_at(self, moment: Int) -> Int { moment - @hours_behind(moment) * 3600 }

fn Season.first_moment(self, shown: Int) -> Int {
  var moment = shown
  while @shown_at(moment) < shown { moment += 60 }
  moment
}

fn Season.written(self, shown: Int) -> Text {
  "{@date(shown / 86_400)}T{hms(shown % 86_400).first_bytes(5)}"
}

// Returns the rows and the notes on idle dates, as `printed_board` does.
fn World.expected_board(self, season: Season, from: Int, to: Int) -> List<Text> {
  var rows = List<(Int, Text)>()
  for day in 1..=10 {
    start = season.first_moment(day * 86_400 + 12 * 3600) - 12 * 3600
    for line in @expected_lines(day, true) {
      moment = start + line.second
      if moment < season.first_moment(from) or moment >= season.first_moment(to) { continue }
      shown = season.shown_at(moment)
      letters = if season.hours_behind(moment) == 4 { "EDT" } else { "EST" }
      clock = "{season.date(shown / 86_400)} {line.mark}{hms(shown % 86_400)} {letters}"
      time = "{season.date(day)} {line.mark}{hms(line.second)}"
      rows.push((moment, "{clock} T{line.trip} {time}{line.notes}"))
    }
  }

  var lines = rows.sorted_by(row => row.0).map(row => copy row.1)
  for day in from / 86_400..=(to - 1) / 86_400 {
    if [0, 1, 2].any(trip => @runs(trip, day)) { continue }
    lines.push("None of the feed's trips runs on service date {season.date(day)}.")
  }

  lines
}

// Drops the title, the header and the total, and from each row what `printed_lines` does.
fn World.printed_board(self, season: Season, from: Int, to: Int) -> List<Text> {
  ends = window.parse(season.written(from), season.written(to))
  page = layout.stop_board(feed.read(@files(season)), "S1", ends) else panic("S1 is a stop")
  page.lines().filter_map(line => {
    if line.starts_with("None") { return copy line }
    if not line.starts_with("2027") { return none }
    words = line.words().map(word => word.trim_suffix(";"))
    times = words[8..].filter(word => word is "after" | "before" or word.has(':'))
    (words[..3] + words[5..8] + times).join(" ")
  })
}

// A clock time in steps of ten minutes, from 21:00 to 03:00, on a night around the change.
type Night = Int where 5 <= it <= 9
type Step = Int where -18 <= it <= 18
data End { night: Night, step: Step }

fn End.shown(self) -> Int { @night * 86_400 + @step * 600 }

test "the printed board matches the model" (world: World, ends: [End; 2]) {
  season = each(Season.all)
  times = ends.map(end => end.shown()).sorted()
  (from, to) = (times[0], times[1] + 600)
  expect world.printed_board(season, from, to) == world.expected_board(season, from, to)
}

test "back-to-back boards have the rows of one long one" (world: World, step: Step) {
  season = each(Season.all)
  (from, cut, to) = (3 * 86_400, End { night: 7, step }.shown(), 10 * 86_400)
  halves = world.printed_board(season, from, cut) + world.printed_board(season, cut, to)
  expect halves.filter(line => line.starts_with("2027"))
    == world.printed_board(season, from, to).filter(line => line.starts_with("2027"))
}

test "each step back in time is reported on its own line" (world: World) {
  var expected = List<Int?>()
  for trip in 0..3 {
    var last_hour = 0
    for sequence in 1..=10 {
      for at, row in world.rows {
        if row.trip != trip or row.sequence != sequence { continue }
        for entry in [row.arrival, row.departure] {
          hour = entry else continue
          if hour < last_hour { expected.push(at + 2) }
          last_hour = hour
        }
      }
    }
  }

  reported = feed.read(world.files()).problems.found
    .filter(problem => problem.message.contains("backward") and problem.severity is :error)
  expect reported.map(problem => problem.line) == expected.sorted_by(line => line else 0)
}

table Damage      | bytes: List<u8> {
  erased          | []
  quote           | ['"']
  comma           | [',']
  line_feed       | ['\n']
  carriage_return | ['\r']
  nine            | ['9']
  not_utf8        | [0xff]
}

test "a damaged feed is read to its end, and each problem has a real line" (
  edits: Few<(File, u8, Damage)>,
) {
  var files = sample()
  for (file, position, damage) in edits {
    contents = copy files[file]
    at = Int(position) % contents.size
    files[file] = concat([contents[..at], damage.bytes, contents[at + 1..]])
  }

  week = window.parse("2027-01-08T00:00", "2027-01-15T00:00")
  found = tasks.isolated(limits: tasks.Limits { cpu: :total(5s), memory: 1 << 28 }, () => {
    loaded = feed.read(files)
    _ = layout.stop_timetable(loaded, "S1", Date { year: 2027, month: 1, day: 15 })
    _ = layout.stop_board(loaded, "S1", week)
    copy loaded.problems.found
  })

  for problem in found {
    if problem.line is some(line) { expect 1 <= line <= files[problem.file].split('\n').count() }
  }
}
