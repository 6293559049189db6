// These tests run the real main on a simulated machine.
import system { FakeDisk, FakeStdout }
import server/scenarios { CommandResult, remove_file, run_command, write_file }
import ./samples { file_of, sample, sample_lines }
import ./end_to_end/edits { add_column, add_lines, keep_first_lines, replace_in, write_lines }

// Runs a test's commands on a machine that has the sample feed in the folder `feed`.
pub fn with_tool(scene: fn()) {
  scenarios.run(main, autostart: false, () => {
    for file, contents in sample() { write_file("feed/{file.file_name}", contents) }
    scene()
  })
}

const night_owl: [(Str, [u8])] = embed "../examples/night-owl/"

// As `with_tool`, but `feed` is a copy of examples/night-owl.
pub fn with_night_owl(scene: fn()) {
  scenarios.run(main, autostart: false, () => {
    for (name, contents) in night_owl { write_file("feed/{name}", contents) }
    scene()
  })
}

// Each way to print a page from the sample feed.
pub const page_commands: [Str; 3] = [
  "departures feed S1 2027-01-15",
  "departures --estimate feed S1 2027-01-15",
  "board feed S1 2027-01-15T05:00 2027-01-15T09:00",
]

pub const sample_timetable = """
  First (S1), service date Friday 2027-01-15

  Time      Clock     Route  To      Trip  Notes
  08:00:00  08:00:00  10     Second  T

  1 departure

  """

pub const may_be_wrong = "gtfs: the feed has errors, so this timetable may be wrong\n"

pub const frequencies_note = "note: frequencies.txt isn't read, so a trip that it repeats is listed once, at its stop_times.txt times\n"

test "a trip that's cut from stop_times.txt is an error, whatever dates it runs on" with scenarios {
  with_night_owl(() => {
    keep_first_lines("stop_times.txt", each(8, 7))
    errors = """
      trips.txt:4: error: trip_id "inbound" has fewer than two stop times
      trips.txt:5: error: trip_id "late" has fewer than two stop times
      trips.txt:6: error: trip_id "holiday" has fewer than two stop times

      """
    stdout = """
      Market Street (MARKET), service date Friday 2027-01-15

      Time      Clock            Route  To      Trip   Notes
      06:12:00  06:12:00         10     Harbor  early
      25:10:00  01:10:00 +1 day  N1     Harbor  owl

      2 departures

      """
    expect run_command("departures feed MARKET 2027-01-15")
      == CommandResult { exit_code: 1, stdout, stderr: errors + may_be_wrong }
    expect run_command("check feed")
      == CommandResult { exit_code: 1, stdout: "{errors}3 errors, 0 warnings\n" }
  })
}

test "a feed with no trips is an error" with scenarios {
  with_night_owl(() => {
    for name in ["trips.txt", "stop_times.txt"] { keep_first_lines(name, 1) }
    report = "trips.txt: error: the file has no trips\n"
    expect run_command("check feed")
      == CommandResult { exit_code: 1, stdout: "{report}1 error, 0 warnings\n" }
    outcome = run_command("departures feed MARKET 2027-01-15")
    expect outcome.exit_code == 1 and outcome.stderr == report + may_be_wrong
  })
}

test "an entrance, a generic node or a boarding area is refused" with scenarios {
  (code, parent): (Int, Str) = each((2, "CENTRAL"), (3, "CENTRAL"), (4, "C1"))
  with_night_owl(() => {
    add_lines("stops.txt", ["E1,North Door,40.7503,-73.9903,{code},{parent}"])
    stderr = "gtfs: E1 isn't a stop or a station; try its parent_station {parent}\n"
    expect run_command("departures feed E1 2027-01-15") == CommandResult { exit_code: 2, stderr }
  })
}

test "one with no parent is refused too, after the feed's errors" with scenarios {
  with_night_owl(() => {
    add_lines("stops.txt", ["E1,North Door,40.7503,-73.9903,{each(2..=4)},"])
    stderr = "stops.txt:7: error: parent_station is missing\ngtfs: E1 isn't a stop or a station\n"
    expect run_command("departures feed E1 2027-01-15") == CommandResult { exit_code: 2, stderr }
  })
}

test "a stop with a bad location_type still gets its timetable" with scenarios {
  with_tool(() => {
    stops = "stop_id,stop_name,stop_lat,stop_lon,location_type\nS1,First,0,0,5\nS2,Second,0,0,"
    write_file("feed/stops.txt", stops)
    report = "stops.txt:2: error: location_type \"5\" isn't a number from 0 to 4\n"
    expect run_command("departures feed S1 2027-01-15")
      == CommandResult { exit_code: 1, stdout: sample_timetable, stderr: report + may_be_wrong }
  })
}

test "an arrival is listed when it gets in, and a departure when it leaves" with scenarios {
  with_night_owl(() => {
    keep_first_lines("trips.txt", 5)
    write_lines("stop_times.txt", [
      "trip_id,arrival_time,departure_time,stop_id,stop_sequence,pickup_type",
      "owl,23:40:00,23:40:00,C2,1,",
      "owl,23:58:00,24:10:00,HARBOR,2,1",
      "owl,24:20:00,24:20:00,MARKET,3,",
      "early,06:00:00,06:00:00,C1,1,",
      "early,06:25:00,06:40:00,HARBOR,2,",
      "inbound,06:20:00,06:30:00,HARBOR,1,",
      "inbound,06:55:00,06:55:00,C1,2,",
      "late,23:45:00,23:45:00,C1,1,",
      "late,,24:05:00,HARBOR,2,",
    ])
    stdout = """
      Harbor (HARBOR), service date Friday 2027-01-15

      Time      Clock            Route  To               Trip     Notes
      06:25:00  06:25:00         10     Harbor           early    ends here
      06:30:00  06:30:00         10     Central Station  inbound
      23:58:00  23:58:00         N1     Harbor           owl      no pickup
      24:05:00  00:05:00 +1 day  10     Harbor           late     ends here

      1 departure, and 3 arrivals with no pickup

      """
    expect run_command("departures feed HARBOR 2027-01-15") == CommandResult { stdout }
  })
}

test "--estimate shows estimates, and sorts by them as by the feed's own times" with scenarios {
  with_night_owl(() => {
    add_lines("stops.txt", [
      "PARK,Park Avenue,40.7450,-73.9920,0,",
      "MILL,Mill Lane,40.7350,-73.9970,0,",
    ])
    add_lines("trips.txt", ["10,WEEKDAY,slow,Harbor", "N1,WEEKDAY,tie,Harbor"])
    add_lines("stop_times.txt", [
      "slow,23:30:00,23:45:00,C1,1",
      "slow,,,PARK,2",
      "slow,,,MILL,3",
      "slow,,,MARKET,50",
      "slow,24:10:01,24:30:00,HARBOR,60",
      "tie,24:03:45,24:03:45,MARKET,1",
      "tie,24:15:00,24:15:00,HARBOR,2",
    ])
    stdout = """
      Market Street (MARKET), service date Friday 2027-01-15

      Time       Clock             Route  To               Trip     Notes
      06:12:00   06:12:00          10     Harbor           early
      ~17:12:30  ~17:12:30         10     Central Station  inbound  after 17:00:00; before 17:25:00
      23:50:00   23:50:00          10     Harbor           late
      ~24:03:45  ~00:03:45 +1 day  10     Harbor           slow     after 23:45:00; before 24:10:01
      24:03:45   00:03:45 +1 day   N1     Harbor           tie
      25:10:00   01:10:00 +1 day   N1     Harbor           owl

      6 departures

      """
    expect run_command("departures --estimate feed MARKET 2027-01-15") == CommandResult { stdout }
    expect run_command("departures feed MARKET 2027-01-15 --estimate") == CommandResult { stdout }
  })
}

test "a board runs past midnight, with estimates, and says when the feed is idle" with scenarios {
  with_night_owl(() => {
    stdout = """
      Market Street (MARKET), from Friday 2027-01-15 17:00 until Saturday 2027-01-16 02:00

      Date        Clock          Route  To               Trip     Service date  Time       Notes
      2027-01-15  ~17:12:30 EST  10     Central Station  inbound  2027-01-15    ~17:12:30  after 17:00:00; before 17:25:00
      2027-01-15  23:50:00 EST   10     Harbor           late     2027-01-15    23:50:00
      2027-01-16  01:10:00 EST   N1     Harbor           owl      2027-01-15    25:10:00

      3 departures
      None of the feed's trips runs on service date 2027-01-16.

      """
    expect run_command("board feed MARKET 2027-01-15T17:00 2027-01-16T02:00")
      == CommandResult { stdout }
  })
}

test "a station's board has its platforms and its arrivals" with scenarios {
  with_night_owl(() => {
    stdout = """
      Central Station (CENTRAL), from Monday 2027-01-18 10:00 until Wednesday 2027-01-20 01:00

      Date        Clock         Stop  Route  To               Trip     Service date  Time      Notes
      2027-01-18  10:00:00 EST  C1    10     Harbor           holiday  2027-01-18    10:00:00
      2027-01-19  06:00:00 EST  C1    10     Harbor           early    2027-01-19    06:00:00
      2027-01-19  17:25:00 EST  C1    10     Central Station  inbound  2027-01-19    17:25:00  ends here
      2027-01-19  23:40:00 EST  C1    10     Harbor           late     2027-01-19    23:40:00

      3 departures, and 1 arrival with no pickup

      """
    expect run_command("board feed CENTRAL 2027-01-18T10:00 2027-01-20T01:00")
      == CommandResult { stdout }
  })
}

test "a board from an expired feed names each date" with scenarios {
  with_night_owl(() => {
    stdout = """
      Market Street (MARKET), from Saturday 2028-01-01 02:00 until Tuesday 2028-01-04 00:00

      No departures.
      None of the feed's trips runs on service date 2028-01-01.
      None of the feed's trips runs on service date 2028-01-02.
      None of the feed's trips runs on service date 2028-01-03.

      """
    expect run_command("board feed MARKET 2028-01-01T02:00 2028-01-04T00:00")
      == CommandResult { stdout }
  })
}

// As `with_night_owl`, but six trips leave MARKET in the small hours of every day.
fn with_night_trips(scene: fn()) {
  with_night_owl(() => {
    remove_file("feed/calendar_dates.txt")
    for name in ["calendar.txt", "trips.txt", "stop_times.txt"] { keep_first_lines(name, 1) }
    add_lines("calendar.txt", ["DAILY,1,1,1,1,1,1,1,20270101,20271231"])
    for (id, leaves, arrives) in [
      ("a", "00:30:00", "00:40:00"),
      ("b", "01:10:00", "01:20:00"),
      ("c", "25:10:00", "25:20:00"),
      ("d", "26:10:00", "26:20:00"),
      ("e", "27:00:00", "27:10:00"),
      ("f", "49:45:00", "49:55:00"),
    ] {
      add_lines("trips.txt", ["N1,DAILY,{id},Harbor"])
      add_lines("stop_times.txt", [
        "{id},{leaves},{leaves},MARKET,1",
        "{id},{arrives},{arrives},HARBOR,2",
      ])
    }

    scene()
  })
}

test "a board has both showings of a repeated hour" with scenarios {
  with_night_trips(() => {
    stdout = """
      Market Street (MARKET), from Sunday 2027-11-07 01:00 until Sunday 2027-11-07 02:00

      Date        Clock         Route  To      Trip  Service date  Time      Notes
      2027-11-07  01:10:00 EDT  N1     Harbor  c     2027-11-06    25:10:00
      2027-11-07  01:30:00 EDT  N1     Harbor  a     2027-11-07    00:30:00
      2027-11-07  01:45:00 EDT  N1     Harbor  f     2027-11-05    49:45:00
      2027-11-07  01:10:00 EST  N1     Harbor  d     2027-11-06    26:10:00
      2027-11-07  01:10:00 EST  N1     Harbor  b     2027-11-07    01:10:00

      5 departures

      """
    expect run_command("board feed MARKET 2027-11-07T01:00 2027-11-07T02:00")
      == CommandResult { stdout }
  })
}

test "a board that ends in a skipped hour ends at the jump" with scenarios {
  with_night_trips(() => {
    stdout = """
      Market Street (MARKET), from Saturday 2027-03-13 23:00 until Sunday 2027-03-14 02:30

      Date        Clock         Route  To      Trip  Service date  Time      Notes
      2027-03-13  23:30:00 EST  N1     Harbor  a     2027-03-14    00:30:00
      2027-03-14  00:10:00 EST  N1     Harbor  b     2027-03-14    01:10:00
      2027-03-14  01:10:00 EST  N1     Harbor  c     2027-03-13    25:10:00
      2027-03-14  01:45:00 EST  N1     Harbor  f     2027-03-12    49:45:00

      4 departures

      """
    expect run_command("board feed MARKET 2027-03-13T23:00 2027-03-14T02:30")
      == CommandResult { stdout }
  })
}

test "a board has the refusals, notes and exit codes of a timetable" with scenarios {
  id: Str = each("MARKET", "E1", "S9")
  with_night_owl(() => {
    add_lines("stops.txt", ["E1,North Door,40.7503,-73.9903,2,{each("CENTRAL", "")}"])
    write_file("feed/frequencies.txt", "?")
    listed = run_command("departures feed {id} 2027-01-15")
    outcome = run_command("board feed {id} 2027-01-15T00:00 2027-01-16T00:00")
    expect outcome.exit_code == listed.exit_code and outcome.stderr == listed.stderr
    expect outcome.stdout.is_empty() == (id != "MARKET")
  })
}

// Takes so many lines, and then fails.
type FillingStderr { room: Size }

FillingStderr is Stderr {
  fn write(edit self, _bytes: [u8]) -> Stderr.write {
    if @room == 0 { return :failed(:full) }
    @room -= 1
    :done
  }
}

test "there's no timetable unless the whole list is written, including its last line"
    with Fs, Disk, FileInfo, FileControl = FakeDisk.new(),
      Stderr = FillingStderr { room: each(0..=10) },
      Stdout, Console = FakeStdout.new() {
  for file, contents in sample() { Fs.files["feed/{file.file_name}"] = contents }
  rows = List.filled_by(11, n => "T,{n + 3},GONE,09:00:00,09:00:00")
  Fs.files["feed/stop_times.txt"] = file_of(sample_lines(:stop_times) + rows)
  expect departures("feed", "S1", "2027-01-15", Departures { estimate: false }) fails io.Error {
    reason: :full,
    ..,
  }

  expect Stdout.out.is_empty()

  Stderr.room = 11
  expect departures("feed", "S1", "2027-01-15", Departures { estimate: false }) == 1
  expect Stdout.out.starts_with("First (S1)")
}

test "a removal with a misspelled service is an error, and the timetable says so" with scenarios {
  with_night_owl(() => {
    replace_in("calendar_dates.txt", "WEEKDAY", "Weekday")
    report = "calendar_dates.txt:2: error: "
      + "service_id \"Weekday\" has no weekly pattern to remove 2027-01-18 from\n"
    stdout = """
      Market Street (MARKET), service date Monday 2027-01-18

      Time      Clock            Route  To               Trip     Notes
      06:12:00  06:12:00         10     Harbor           early
      10:10:00  10:10:00         10     Harbor           holiday
      untimed                    10     Central Station  inbound  after 17:00:00; before 17:25:00
      23:50:00  23:50:00         10     Harbor           late
      25:10:00  01:10:00 +1 day  N1     Harbor           owl

      5 departures

      """
    expect run_command("departures feed MARKET 2027-01-18")
      == CommandResult { exit_code: 1, stdout, stderr: report + may_be_wrong }
  })
}

test "without calendar.txt, removals are errors unless their service has an added date"
    with scenarios {
  with_night_owl(() => {
    remove_file("feed/calendar.txt")
    keep_first_lines("calendar_dates.txt", 2)
    add_lines("calendar_dates.txt", [
      "HOLIDAY,20270119,2",
      "HOLIDAY,20270118,1",
      "WEEKDAY,20270215,2",
    ])
    stdout = """
      calendar_dates.txt:2: error: service_id "WEEKDAY" has no weekly pattern to remove 2027-01-18 from
      calendar_dates.txt:3: warning: service_id "HOLIDAY" has no weekly pattern to remove 2027-01-19 from
      calendar_dates.txt:5: error: service_id "WEEKDAY" has no weekly pattern to remove 2027-02-15 from
      2 errors, 1 warning

      """
    expect run_command("check feed") == CommandResult { exit_code: 1, stdout }
    expect run_command("departures feed MARKET 2027-01-15").exit_code == 1
  })
}

test "a column with wrong capitals is an error, and isn't read" with scenarios {
  with_night_owl(() => {
    stdout = run_command("departures feed MARKET 2027-01-15").stdout
    for column in ["Pickup_Type", "PICKUP_TYPE"] { add_column("stop_times.txt", column, "1") }
    add_column("stop_times.txt", "Shape_Dist_Traveled")
    add_column("trips.txt", "Trip_Headsign", "Elsewhere")
    report = "stop_times.txt:1: error: "
      + "the column pickup_type is missing, but the header has \"Pickup_Type\"\n"
    expect run_command("check feed")
      == CommandResult { exit_code: 1, stdout: "{report}1 error, 0 warnings\n" }
    expect run_command("departures feed MARKET 2027-01-15")
      == CommandResult { exit_code: 1, stdout, stderr: report + may_be_wrong }
  })
}

test "a required column with wrong capitals is just one error" with scenarios {
  with_night_owl(() => {
    replace_in("stop_times.txt", "stop_id", "Stop_ID")
    report =
      "stop_times.txt:1: error: the column stop_id is missing, but the header has \"Stop_ID\"\n"
    expect run_command("check feed")
      == CommandResult { exit_code: 1, stdout: "{report}1 error, 0 warnings\n" }
  })
}

const chicago_note = "Times are in America/New_York, but this stop is in America/Chicago.\n"

test "a stop in another time zone keeps its times, under a line that says so" with scenarios {
  with_night_owl(() => {
    add_column("stops.txt", "stop_timezone", by_id: [("MARKET", "America/Chicago")])
    title = "Market Street (MARKET), service date Friday 2027-01-15\n"
    rest = """

      Time      Clock            Route  To               Trip     Notes
      06:12:00  06:12:00         10     Harbor           early
      untimed                    10     Central Station  inbound  after 17:00:00; before 17:25:00
      23:50:00  23:50:00         10     Harbor           late
      25:10:00  01:10:00 +1 day  N1     Harbor           owl

      4 departures

      """
    expect run_command("departures feed MARKET 2027-01-15")
      == CommandResult { stdout: title + chicago_note + rest }
  })
}

test "a platform is in its station's time zone, and not its own" with scenarios {
  with_night_owl(() => {
    add_column("stops.txt", "stop_timezone", by_id: [
      ("CENTRAL", "America/Chicago"),
      ("C1", "America/Denver"),
    ])
    stdout = """
      Central Station Bay 1 (C1), from Friday 2027-01-15 06:00 until Friday 2027-01-15 07:00
      Times are in America/New_York, but this stop is in America/Chicago.

      Date        Clock         Route  To      Trip   Service date  Time      Notes
      2027-01-15  06:00:00 EST  10     Harbor  early  2027-01-15    06:00:00

      1 departure

      """
    expect run_command("board feed C1 2027-01-15T06:00 2027-01-15T07:00")
      == CommandResult { stdout }
  })
}

test "a station with no platforms says so, and check warns of it" with scenarios {
  with_night_owl(() => {
    replace_in("stops.txt", ",CENTRAL", ",")
    add_lines("stops.txt", ["E1,North Entrance,40.7503,-73.9903,2,CENTRAL"])
    add_column("stops.txt", "stop_timezone", by_id: [("CENTRAL", "America/Chicago")])
    stdout = """
      Central Station (CENTRAL), service date Friday 2027-01-15
      This station has no platforms in stops.txt.
      Times are in America/New_York, but this stop is in America/Chicago.

      No departures.

      """
    expect run_command("departures feed CENTRAL 2027-01-15") == CommandResult { stdout }
    expect run_command("check feed") == CommandResult {
      stdout: "stops.txt:2: warning: station \"CENTRAL\" has no platforms\n0 errors, 1 warning\n",
    }
  })
}

test "a station has no platforms if parent_station has wrong capitals" with scenarios {
  with_night_owl(() => {
    replace_in("stops.txt", "parent_station", "Parent_Station")
    add_column("stop_times.txt", "Pickup_Type", "1")
    stdout = """
      stops.txt:1: error: the column parent_station is missing, but the header has "Parent_Station"
      stops.txt:2: warning: station "CENTRAL" has no platforms
      stop_times.txt:1: error: the column pickup_type is missing, but the header has "Pickup_Type"
      2 errors, 1 warning

      """
    expect run_command("check feed") == CommandResult { exit_code: 1, stdout }
  })
}
