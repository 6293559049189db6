import ./feed { Files }
import ./samples { file_of, sample, stop_times_header }

fn printed(files: Files, stop_id: Str, date: Str) -> Text {
  day = Date.parse(date) else panic("that's a date")
  stop_timetable(feed.read(files), stop_id, day) else panic("that's a stop")
}

test "every kind of line" {
  var files = sample()
  files[:trips] = file_of([
    "route_id,service_id,trip_id,trip_headsign",
    "R,WK,A,Uptown",
    "R,WK,B,",
    "Q,WK,C,Depot",
  ])
  files[:stop_times] = file_of([
    "{stop_times_header},pickup_type,timepoint,stop_headsign",
    "A,1,S2,07:58:00,08:00:00,2,,Loop",
    "A,2,S2,,,3,,",
    "A,3,S2,08:20:00,08:20:00,1,,",
    "B,1,S2,25:10:00,25:10:00,,0,",
    "B,2,S3,25:20:00,25:20:00,,,",
    "C,1,S2,23:50:00,23:50:00,1,,",
    "C,2,S1,23:55:00,23:55:00,,,",
  ])
  expect printed(files, "S2", "2027-01-15") == """
    Second (S2), service date Friday 2027-01-15

    Time      Clock            Route  To      Trip  Notes
    08:00:00  08:00:00         10     Loop    A     phone for pickup
    untimed                    10     Uptown  A     after 08:00:00; before 08:20:00; on request
    08:20:00  08:20:00         10     Uptown  A     ends here
    23:50:00  23:50:00         Q      Depot   C     no pickup
    25:10:00  01:10:00 +1 day  10     Third   B     approximate

    3 departures, and 2 arrivals with no pickup

    """
}

test "an empty timetable says if the whole feed is idle" {
  expect printed(sample(), "S3", "2027-01-15")
    == "Third (S3), service date Friday 2027-01-15\n\nNo departures.\n"
  expect printed(sample(), "S1", "2028-01-03")
    .ends_with("\nNo departures. None of the feed's trips runs on this date.\n")
}

test "names can't send codes to the terminal" {
  var files = sample()
  files[:stops] = file_of(["stop_id,stop_name", "S1,a\u{1b}[2J", "S2,b\u{1b}[2J"])
  expect not printed(files, "S1", "2027-01-15").contains("\u{1b}")
}

test "a station lists the departures from all of its platforms" {
  var files = sample()
  files[:stops] = file_of([
    "stop_id,stop_name,stop_lat,stop_lon,location_type,parent_station",
    "HUB,Hub,0,0,1,",
    "S1,North,0,0,0,HUB",
    "S2,South,0,0,0,HUB",
    "S3,Airport,0,0,0,",
  ])
  files[:stop_times] = file_of([
    stop_times_header,
    "T,1,S2,08:00:00,08:00:00",
    "T,2,S1,08:02:00,08:02:00",
    "T,3,S3,08:30:00,08:30:00",
  ])
  expect printed(files, "HUB", "2027-01-15") == """
    Hub (HUB), service date Friday 2027-01-15

    Time      Clock     Stop  Route  To       Trip  Notes
    08:00:00  08:00:00  S2    10     Airport  T
    08:02:00  08:02:00  S1    10     Airport  T

    2 departures

    """
}
