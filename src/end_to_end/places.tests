// Which IDs get a page, and the lines under its title.
import server/scenarios { CommandResult, run_command, write_file }
import ../main { may_be_wrong, sample_timetable, with_night_owl, with_tool }
import ./edits { add_column, add_lines, replace_in }

test "an entrance, a generic node or a boarding area is refused" with scenarios {
  (code, parent): (Int, Str) = each((2, "CENTRAL"), (3, "CENTRAL"), (4, "C1"))
  with_night_owl(() => {
    add_lines("stops.txt", ["E1,North Door,40.7503,-73.9903,{code},{parent}"])
    stderr = "gtfs: E1 isn't a stop or a station; try its parent_station {parent}\n"
    expect run_command("departures feed E1 2027-01-15") == CommandResult { exit_code: 2, stderr }
  })
}

test "one with no parent is refused too, after the feed's errors" with scenarios {
  with_night_owl(() => {
    add_lines("stops.txt", ["E1,North Door,40.7503,-73.9903,{each(2..=4)},"])
    stderr = "stops.txt:7: error: parent_station is missing\ngtfs: E1 isn't a stop or a station\n"
    expect run_command("departures feed E1 2027-01-15") == CommandResult { exit_code: 2, stderr }
  })
}

test "a stop with a bad location_type still gets its timetable" with scenarios {
  with_tool(() => {
    stops = "stop_id,stop_name,stop_lat,stop_lon,location_type\nS1,First,0,0,5\nS2,Second,0,0,"
    write_file("feed/stops.txt", stops)
    report = "stops.txt:2: error: location_type \"5\" isn't a number from 0 to 4\n"
    expect run_command("departures feed S1 2027-01-15")
      == CommandResult { exit_code: 1, stdout: sample_timetable, stderr: report + may_be_wrong }
  })
}

const chicago_note = "Times are in America/New_York, but this stop is in America/Chicago.\n"

test "a stop in another time zone keeps its times, under a line that says so" with scenarios {
  with_night_owl(() => {
    add_column("stops.txt", "stop_timezone", by_start: [("MARKET", "America/Chicago")])
    title = "Market Street (MARKET), service date Friday 2027-01-15\n"
    rest = """

      Time      Clock            Route  To               Trip     Notes
      06:12:00  06:12:00         10     Harbor           early
      untimed                    10     Central Station  inbound  after 17:00:00; before 17:25:00
      23:50:00  23:50:00         10     Harbor           late
      25:10:00  01:10:00 +1 day  N1     Harbor           owl

      4 departures

      """
    expect run_command("departures feed MARKET 2027-01-15")
      == CommandResult { stdout: title + chicago_note + rest }
  })
}

test "a platform is in its station's time zone, and not its own" with scenarios {
  with_night_owl(() => {
    add_column("stops.txt", "stop_timezone", by_start: [
      ("CENTRAL", "America/Chicago"),
      ("C1", "America/Denver"),
    ])
    stdout = """
      Central Station Bay 1 (C1), from Friday 2027-01-15 06:00 until Friday 2027-01-15 07:00
      Times are in America/New_York, but this stop is in America/Chicago.

      Date        Clock         Route  To      Trip   Service date  Time      Notes
      2027-01-15  06:00:00 EST  10     Harbor  early  2027-01-15    06:00:00

      1 departure

      """
    expect run_command("board feed C1 2027-01-15T06:00 2027-01-15T07:00")
      == CommandResult { stdout }
  })
}

test "a station with no platforms says so, and check warns of it" with scenarios {
  with_night_owl(() => {
    replace_in("stops.txt", ",CENTRAL", ",")
    add_lines("stops.txt", ["E1,North Entrance,40.7503,-73.9903,2,CENTRAL"])
    add_column("stops.txt", "stop_timezone", by_start: [("CENTRAL", "America/Chicago")])
    stdout = """
      Central Station (CENTRAL), service date Friday 2027-01-15
      This station has no platforms in stops.txt.
      Times are in America/New_York, but this stop is in America/Chicago.

      No departures.

      """
    expect run_command("departures feed CENTRAL 2027-01-15") == CommandResult { stdout }
    expect run_command("check feed") == CommandResult {
      stdout: "stops.txt:2: warning: station \"CENTRAL\" has no platforms\n0 errors, 1 warning\n",
    }
  })
}

test "a station has no platforms if parent_station has wrong capitals" with scenarios {
  with_night_owl(() => {
    replace_in("stops.txt", "parent_station", "Parent_Station")
    add_column("stop_times.txt", "Pickup_Type", "1")
    stdout = """
      stops.txt:1: error: the column parent_station is missing, but the header has "Parent_Station"
      stops.txt:2: warning: station "CENTRAL" has no platforms
      stop_times.txt:1: error: the column pickup_type is missing, but the header has "Pickup_Type"
      2 errors, 1 warning

      """
    expect run_command("check feed") == CommandResult { exit_code: 1, stdout }
  })
}

test "a platform gets no line for its own time zone, or for another station's lack of platforms"
    with scenarios {
  with_night_owl(() => {
    add_lines("stops.txt", ["DEPOT,Depot,40.7200,-74.0100,1,"])
    add_column("stops.txt", "stop_timezone", by_start: [("C2", "America/Chicago")])
    stdout = """
      Central Station Bay 2 (C2), service date Friday 2027-01-15

      Time      Clock            Route  To      Trip  Notes
      25:00:00  01:00:00 +1 day  N1     Harbor  owl

      1 departure

      """
    expect run_command("departures feed C2 2027-01-15") == CommandResult { stdout }
  })
}
