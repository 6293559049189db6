// Slips that would give a wrong timetable unless they were errors: lost rows, misspelled services
// and wrong capitals.
import server/scenarios { CommandResult, remove_file, run_command }
import ../main { may_be_wrong, with_night_owl }
import ./edits { add_column, add_lines, keep_first_lines, replace_in }

test "a trip that's cut from stop_times.txt is an error, whatever dates it runs on" with scenarios {
  with_night_owl(() => {
    keep_first_lines("stop_times.txt", each(8, 7))
    errors = """
      trips.txt:4: error: trip_id "inbound" has fewer than two stop times
      trips.txt:5: error: trip_id "late" has fewer than two stop times
      trips.txt:6: error: trip_id "holiday" has fewer than two stop times

      """
    stdout = """
      Market Street (MARKET), service date Friday 2027-01-15

      Time      Clock            Route  To      Trip   Notes
      06:12:00  06:12:00         10     Harbor  early
      25:10:00  01:10:00 +1 day  N1     Harbor  owl

      2 departures

      """
    expect run_command("departures feed MARKET 2027-01-15")
      == CommandResult { exit_code: 1, stdout, stderr: errors + may_be_wrong }
    expect run_command("check feed")
      == CommandResult { exit_code: 1, stdout: "{errors}3 errors, 0 warnings\n" }
  })
}

test "a feed with no trips is an error" with scenarios {
  with_night_owl(() => {
    for name in ["trips.txt", "stop_times.txt"] { keep_first_lines(name, 1) }
    report = "trips.txt: error: the file has no trips\n"
    expect run_command("check feed")
      == CommandResult { exit_code: 1, stdout: "{report}1 error, 0 warnings\n" }
    outcome = run_command("departures feed MARKET 2027-01-15")
    expect outcome.exit_code == 1 and outcome.stderr == report + may_be_wrong
  })
}

test "a removal with a misspelled service is an error, and the timetable says so" with scenarios {
  with_night_owl(() => {
    replace_in("calendar_dates.txt", "WEEKDAY", "Weekday")
    report = "calendar_dates.txt:2: error: "
      + "service_id \"Weekday\" has no weekly pattern to remove 2027-01-18 from\n"
    stdout = """
      Market Street (MARKET), service date Monday 2027-01-18

      Time      Clock            Route  To               Trip     Notes
      06:12:00  06:12:00         10     Harbor           early
      10:10:00  10:10:00         10     Harbor           holiday
      untimed                    10     Central Station  inbound  after 17:00:00; before 17:25:00
      23:50:00  23:50:00         10     Harbor           late
      25:10:00  01:10:00 +1 day  N1     Harbor           owl

      5 departures

      """
    expect run_command("departures feed MARKET 2027-01-18")
      == CommandResult { exit_code: 1, stdout, stderr: report + may_be_wrong }
  })
}

test "without calendar.txt, removals are errors unless their service has an added date"
    with scenarios {
  with_night_owl(() => {
    remove_file("feed/calendar.txt")
    keep_first_lines("calendar_dates.txt", 2)
    add_lines("calendar_dates.txt", [
      "HOLIDAY,20270119,2",
      "HOLIDAY,20270118,1",
      "WEEKDAY,20270215,2",
    ])
    stdout = """
      calendar_dates.txt:2: error: service_id "WEEKDAY" has no weekly pattern to remove 2027-01-18 from
      calendar_dates.txt:3: warning: service_id "HOLIDAY" has no weekly pattern to remove 2027-01-19 from
      calendar_dates.txt:5: error: service_id "WEEKDAY" has no weekly pattern to remove 2027-02-15 from
      2 errors, 1 warning

      """
    expect run_command("check feed") == CommandResult { exit_code: 1, stdout }
    expect run_command("departures feed MARKET 2027-01-15").exit_code == 1
  })
}

test "a column with wrong capitals is an error, and isn't read" with scenarios {
  with_night_owl(() => {
    stdout = run_command("departures feed MARKET 2027-01-15").stdout
    for column in ["Pickup_Type", "PICKUP_TYPE"] { add_column("stop_times.txt", column, "1") }
    add_column("stop_times.txt", "Shape_Dist_Traveled")
    add_column("trips.txt", "Trip_Headsign", "Elsewhere")
    report = "stop_times.txt:1: error: "
      + "the column pickup_type is missing, but the header has \"Pickup_Type\"\n"
    expect run_command("check feed")
      == CommandResult { exit_code: 1, stdout: "{report}1 error, 0 warnings\n" }
    expect run_command("departures feed MARKET 2027-01-15")
      == CommandResult { exit_code: 1, stdout, stderr: report + may_be_wrong }
  })
}

test "a required column with wrong capitals is just one error" with scenarios {
  with_night_owl(() => {
    replace_in("stop_times.txt", "stop_id", "Stop_ID")
    report =
      "stop_times.txt:1: error: the column stop_id is missing, but the header has \"Stop_ID\"\n"
    expect run_command("check feed")
      == CommandResult { exit_code: 1, stdout: "{report}1 error, 0 warnings\n" }
  })
}

test "with several agencies, an ID column with wrong capitals is just one error" with scenarios {
  with_night_owl(() => {
    replace_in("agency.txt", "agency_id", "Agency_ID")
    add_lines("agency.txt", ["FB,Ferry Board,https://ferry.example,America/New_York"])
    stdout = """
      agency.txt:1: error: the column agency_id is missing, but the header has "Agency_ID"
      1 error, 0 warnings

      """
    expect run_command("check feed") == CommandResult { exit_code: 1, stdout }
  })
}

test "a pattern with a bad date counts for removals, and a repeated row adds no date"
    with scenarios {
  with_night_owl(() => {
    replace_in("calendar.txt", "20271231", "20271331")
    add_lines("calendar_dates.txt", ["EXTRA,20270119,2", "EXTRA,20270119,1"])
    stdout = """
      calendar.txt:2: error: end_date "20271331" isn't a date written as YYYYMMDD
      calendar_dates.txt:4: error: service_id "EXTRA" has no weekly pattern to remove 2027-01-19 from
      calendar_dates.txt:5: error: service_id "EXTRA" already has an exception on 2027-01-19
      3 errors, 0 warnings

      """
    expect run_command("check feed") == CommandResult { exit_code: 1, stdout }
  })
}
