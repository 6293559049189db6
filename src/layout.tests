import ./feed { Files }
import ./samples { file_of, problems_in, sample, stop_times_header }

fn printed(files: Files, stop_id: Str, date: Str) -> Text {
  day = Date.parse(date) else panic("that's a date")
  stop_timetable(feed.read(files), stop_id, day) else panic("that's a stop")
}

fn times_at(files: Files, stop_id: Str) -> List<Text> {
  printed(files, stop_id, "2027-01-15")
    .lines()
    .filter(line => line.has(':'))
    .map(line => copy line.first_bytes(8))
}

test "every kind of line" {
  var files = sample()
  files[:trips] = file_of([
    "route_id,service_id,trip_id,trip_headsign",
    "R,WK,A,Uptown",
    "R,WK,B,",
    "Q,WK,C,Depot",
  ])
  files[:stop_times] = file_of([
    "{stop_times_header},pickup_type,timepoint,stop_headsign",
    "A,1,S2,07:58:00,08:00:00,2,,Loop",
    "A,2,S2,,,3,,",
    "A,3,S2,08:20:00,08:20:00,1,,",
    "B,1,S2,25:10:00,25:10:00,,0,",
    "B,2,S3,25:20:00,25:20:00,,,",
    "C,1,S2,23:50:00,23:50:00,1,,",
    "C,2,S1,23:55:00,23:55:00,,,",
  ])
  expect printed(files, "S2", "2027-01-15") == """
    Second (S2), service date Friday 2027-01-15

    Time      Clock            Route  To      Trip  Notes
    08:00:00  08:00:00         10     Loop    A     phone for pickup
    untimed                    10     Uptown  A     after 08:00:00; before 08:20:00; on request
    08:20:00  08:20:00         10     Uptown  A     ends here
    23:50:00  23:50:00         Q      Depot   C     no pickup
    25:10:00  01:10:00 +1 day  10     Third   B     approximate

    3 departures, and 2 arrivals with no pickup

    """
}

test "an empty timetable says if the whole feed is idle" {
  expect printed(sample(), "S3", "2027-01-15")
    == "Third (S3), service date Friday 2027-01-15\n\nNo departures.\n"
  expect printed(sample(), "S1", "2028-01-03")
    .ends_with("\nNo departures. None of the feed's trips runs on this date.\n")
}

test "names can't send codes to the terminal" {
  var files = sample()
  files[:stops] = file_of(["stop_id,stop_name", "S1,a\u{1b}[2J", "S2,b\u{1b}[2J"])
  expect not printed(files, "S1", "2027-01-15").contains("\u{1b}")
}

test "a station lists the departures from all of its platforms" {
  var files = sample()
  files[:stops] = file_of([
    "stop_id,stop_name,stop_lat,stop_lon,location_type,parent_station",
    "HUB,Hub,0,0,1,",
    "S1,North,0,0,0,HUB",
    "S2,South,0,0,0,HUB",
    "S3,Airport,0,0,0,",
  ])
  files[:stop_times] = file_of([
    stop_times_header,
    "T,1,S2,08:00:00,08:00:00",
    "T,2,S1,08:02:00,08:02:00",
    "T,3,S3,08:30:00,08:30:00",
  ])
  expect printed(files, "HUB", "2027-01-15") == """
    Hub (HUB), service date Friday 2027-01-15

    Time      Clock     Stop  Route  To       Trip  Notes
    08:00:00  08:00:00  S2    10     Airport  T
    08:02:00  08:02:00  S1    10     Airport  T

    2 departures

    """
}

fn in_zone(name: Str) -> Files {
  var files = sample()
  files[:agency] =
    file_of(["agency_name,agency_url,agency_timezone", "Metro,https://metro.example,{name}"])
  files[:stops] = file_of(["stop_id,stop_name,stop_timezone", "S1,First,Asia/Tokyo", "S2,Second,"])
  files[:calendar_dates] =
    file_of(["service_id,date,exception_type", "WK,20270313,1", "WK,20270327,1", "WK,20271106,1"])
  files[:stop_times] = file_of([stop_times_header, "T,1,S1,,26:30:00", "T,2,S2,,27:00:00"])
  files
}

test "clock times follow the clock changes of the agency's zone, and not the stop's" {
  (name, date, shown): (Str, Str, Str) = each(
    ("America/New_York", "2027-03-13", "03:30:00 EDT +1 day"),
    ("America/New_York", "2027-03-27", "02:30:00 +1 day"),
    ("America/New_York", "2027-11-06", "01:30:00 EST +1 day"),
    ("Europe/Paris", "2027-03-13", "02:30:00 +1 day"),
    ("Europe/Paris", "2027-03-27", "03:30:00 CEST +1 day"),
    ("Mars/Olympus", "2027-03-13", "02:30:00 +1 day"),
  )
  expect printed(in_zone(name), "S1", date).lines().filter(line => line.contains("Second"))
    == ["26:30:00  {shown}  10     Second  T"]
}

test "a station's timetable has no other station's trips, and a platform's has only its own" {
  var files = sample()
  files[:stops] = file_of([
    "stop_id,stop_name,location_type,parent_station",
    "S1,Hub North,0,HUB",
    "S2,Port East,0,PORT",
    "S3,Port West,0,PORT",
    "HUB,Hub,1,",
    "PORT,Port,1,",
    "DEPOT,Depot,1,",
  ])
  files[:stop_times] =
    file_of([stop_times_header, "T,1,S1,,08:00:00", "T,2,S2,,08:10:00", "T,3,S3,,08:20:00"])
  expect times_at(files, "HUB") == ["08:00:00"]
  expect times_at(files, "PORT") == ["08:10:00", "08:20:00"]
  expect times_at(files, "S2") == ["08:10:00"]
  expect times_at(files, "DEPOT").is_empty()
}

test "where a stop, a route or a trip is repeated, its first row counts" {
  var files = sample()
  files[:stops] = file_of([
    "stop_id,stop_name,location_type,parent_station",
    "HUB,Hub,1,",
    "S1,First,0,HUB",
    "S2,Second,0,",
    "HUB,Hub Again,0,",
    "S1,First Again,0,",
    "S2,Second Again,0,HUB",
  ])
  files[:routes] = file_of(["route_id,route_short_name,route_type", "R,10,3", "R,20,3", "Q,30,3"])
  files[:trips] = file_of(["route_id,service_id,trip_id,trip_headsign", "R,WK,T,", "Q,WK,T,Away"])
  expect printed(files, "HUB", "2027-01-15") == """
    Hub (HUB), service date Friday 2027-01-15

    Time      Clock     Stop  Route  To      Trip  Notes
    08:00:00  08:00:00  S1    10     Second  T

    1 departure

    """
}

test "a route shows its short name or else its long one, and an unknown last stop shows its ID" {
  var files = sample()
  files[:routes] = file_of([
    "route_id,route_short_name,route_long_name",
    "R,10,Harbor Line",
    "Q,,Ferry",
  ])
  files[:trips] = file_of(["route_id,service_id,trip_id", "R,WK,a", "Q,WK,b"])
  files[:stop_times] =
    file_of([stop_times_header, "a,1,S1,,8:00:00", "a,2,S2,,", "b,1,S1,,9:00:00", "b,2,S9,,"])
  expect printed(files, "S1", "2027-01-15").lines()[3..5]
    == ["08:00:00  08:00:00  10     Second  a", "09:00:00  09:00:00  Ferry  S9      b"]
}

test "the feed isn't called idle if any of its trips runs" {
  var files = sample()
  files[:trips] = file_of(["route_id,service_id,trip_id", "R,NEVER,U", "R,WK,T"])
  expect printed(files, "S3", "2027-01-15").ends_with("\nNo departures.\n")
}

test "a direction mark in a stop's name is left out of the title, as it is in the table" {
  var files = sample()
  files[:stops] =
    file_of(["stop_id,stop_name", "S1,שוק{each("\u{200e}", "\u{200f}", "\u{61c}")} 5"])
  expect printed(files, "S1", "2027-01-15").lines()[0]
    == "שוק 5 (S1), service date Friday 2027-01-15"
}

test "an untimed stop still goes by when its trip left a stop with no pickup" {
  var files = sample()
  files[:trips] = file_of(["route_id,service_id,trip_id", "R,WK,A", "R,WK,B"])
  files[:stop_times] = file_of([
    "{stop_times_header},pickup_type",
    "A,1,S1,08:00:00,08:10:00,1",
    "A,2,S2,,,",
    "A,3,S3,08:20:00,08:30:00,",
    "B,1,S2,08:05:00,08:05:00,",
    "B,2,S3,08:15:00,08:15:00,",
  ])
  expect printed(files, "S2", "2027-01-15").lines()[3..5] == [
    "08:05:00  08:05:00  10     Third  B",
    "untimed             10     Third  A     after 08:10:00; before 08:20:00",
  ]
}

fn board_of(files: Files, from: Str, to: Str) -> Text {
  stop_board(feed.read(files), "S1", window.parse(from, to)) else panic("that's a stop")
}

test "a board is in the agency's zone, or in UTC if it has no valid one" {
  (name, shown): (Str, Str) = each(
    ("America/New_York", "03:30:00 EDT"),
    ("Asia/Kathmandu", "02:30:00 +0545"),
    ("Mars/Olympus", "02:30:00 UTC"),
  )
  page = board_of(in_zone(name), "2027-03-14T00:00", "2027-03-14T04:00")
  expect page.lines().filter(line => line.contains("Second"))
    == ["2027-03-14  {shown}  10     Second  T     2027-03-13    26:30:00"]
}

test "a window within a skipped hour is empty, and its title is as it was written" {
  expect board_of(in_zone("America/New_York"), "2027-03-14T02:00", "2027-03-14T02:45") == """
    First (S1), from Sunday 2027-03-14 02:00 until Sunday 2027-03-14 02:45
    Times are in America/New_York, but this stop is in Asia/Tokyo.

    No departures.
    None of the feed's trips runs on service date 2027-03-14.

    """
}

test "a board shows the last evening of the year 9999, when UTC is past it" {
  var files = sample()
  files[:calendar_dates] = file_of(["service_id,date,exception_type", "WK,99991231,1"])
  files[:stop_times] = file_of([stop_times_header, "T,1,S1,,23:00:00", "T,2,S2,,23:10:00"])
  expect board_of(files, "9999-12-31T22:00", "9999-12-31T23:59").lines()[3]
    == "9999-12-31  23:00:00 EST  10     Second  T     9999-12-31    23:00:00"
}

// US/Eastern has New York's clocks under another name.
table ZoneCell | text: Str          | is_valid: Bool {
  empty        | ""                 | false
  unknown      | "Mars/Olympus"     | false
  new_york     | "America/New_York" | true
  eastern      | "US/Eastern"       | true
  chicago      | "America/Chicago"  | true
}

table KindCell  | text: Str | is_refused: Bool {
  platform      | "0"       | false
  station       | "1"       | false
  entrance      | "2"       | true
  node          | "3"       | true
  boarding_area | "4"       | true
  bad           | "5"       | false
}

// A row of stops.txt. The sample's trip calls at S1 and S2, and IDs are often repeated.
type StopNumber = Int where 1 <= it <= 4
data StopRow { number: StopNumber, kind: KindCell, parent: StopNumber?, zone: ZoneCell }
type StopRows = List<StopRow> where it.size <= 6

fn with_stops(agency_zone: ZoneCell, rows: [StopRow]) -> Files {
  var files = sample()
  files[:agency] = files[:agency].replace("America/New_York", agency_zone.text)
  var lines: List<Text> = ["stop_id,stop_name,location_type,parent_station,stop_timezone"]
  for row in rows {
    parent = if row.parent is some(number) { "S{number}" } else { "" }
    lines.push("S{row.number},Stop,{row.kind.text},{parent},{row.zone.text}")
  }

  files[:stops] = file_of(lines)
  files
}

// The first row with an ID counts.
fn row_for(rows: [StopRow], number: StopNumber?) -> StopRow? {
  rows.first_where(row => row.number == number)
}

// A timetable with and without estimates and a board, on a day with a trip and on one without.
fn pages_of(files: Files, number: StopNumber) -> List<Text> {
  loaded = feed.read(files)
  var pages = List<Text?>()
  for day in [15, 16] {
    date = Date { year: 2027, month: 1, day }
    for estimates in [false, true] {
      pages.push(stop_timetable(loaded, "S{number}", date, estimates))
    }

    pages.push(stop_board(loaded, "S{number}", window.parse("{date}T00:00", "{date}T23:00")))
  }

  pages.map(page => page else panic("that's a stop or a station"))
}

fn zone_line(agency_zone: ZoneCell, rows: [StopRow], row: StopRow) -> Text {
  var own = row.zone
  if row.kind is not :station and row_for(rows, row.parent) is some(parent) {
    if parent.kind is :station { own = parent.zone }
  }

  if not agency_zone.is_valid or not own.is_valid or own == agency_zone { return "" }
  "Times are in {agency_zone.text}, but this stop is in {own.text}.\n"
}

test "each page says so under its title if its stop is in another zone, and is otherwise the same" (
  agency_zone: ZoneCell,
  rows: StopRows,
) {
  without_zones = rows.map(row => StopRow { ..row, zone: :empty })
  for number in 1..=4 {
    row = row_for(rows, number) else continue
    if row.kind.is_refused { continue }
    line = zone_line(agency_zone, rows, row)
    expect pages_of(with_stops(agency_zone, rows), number)
      == pages_of(with_stops(agency_zone, without_zones), number).map(page => {
        (heading, rest) = page.cut_text("\n\n")
        "{heading}\n{line}\n{rest else panic("a blank line follows the heading")}"
      })
  }
}

test "check and each page say so of just the stations that have no platforms" (rows: StopRows) {
  files = with_stops(:new_york, rows)
  counted = [1, 2, 3, 4].filter_map(number => row_for(rows, number))
  var warnings = List<Text>()
  for at, row in rows {
    if row.kind.is_refused or row_for(rows[..at], row.number) is not none { continue }
    inside = counted.filter(other => other.parent == row.number)
    var line = ""
    if row.kind is :station and inside.all(other => other.kind is :entrance | :node) {
      line = "This station has no platforms in stops.txt.\n"
      warnings.push("stops.txt:{at + 2}: warning: station \"S{row.number}\" has no platforms")
    }

    for page in pages_of(files, row.number) {
      under_title = page.cut('\n').1 else panic("a page has more than its title")
      expect under_title.starts_with("{line}{zone_line(:new_york, rows, row)}\n")
    }
  }

  expect problems_in(files).filter(text => text.contains("no platforms")) == warnings
}
