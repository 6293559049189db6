// What each command says of a feed's errors and warnings.
import server/scenarios { CommandResult, run_command, write_file }
import ../main { may_be_wrong, sample_timetable, with_night_owl, with_tool }
import ../problems { File }
import ../samples { sample_lines, stop_times_header }
import ./edits { add_lines, lines_of, replace_in }

// A row that gives the sample feed one error, and leaves its timetable as it is.
table faulty_row(file: File) -> (Str, Str) {
  :agency         => ("B,,https://bus.example,America/New_York", "agency_name is missing")
  :stops          => ("S4,,0,0", "stop_name is missing")
  :routes         => ("Q,20,", "route_type is missing")
  :calendar       => ("X,1,1,1,1,1,1,,20270101,20271231", "sunday is missing")
  :calendar_dates => ("WK,,1", "date is missing")
  :trips          => ("R,WK,", "trip_id is missing")
  :stop_times     => ("T,,S3,09:00:00,09:00:00", "stop_sequence is missing")
}

test "every command prints an error in any file, and exits with 1" with scenarios {
  file = each(File.all)
  with_tool(() => {
    // With a second agency, the route has to name its own.
    if file is :agency {
      write_file("feed/routes.txt", "route_id,route_short_name,route_type,agency_id\nR,10,3,A")
    }

    (row, message) = faulty_row(file)
    add_lines(file.file_name, [copy row])
    report = "{file.file_name}:{sample_lines(file).size + 1}: error: {message}\n"
    expect run_command("check feed")
      == CommandResult { exit_code: 1, stdout: "{report}1 error, 0 warnings\n" }
    expect run_command("departures feed S1 2027-01-15")
      == CommandResult { exit_code: 1, stdout: sample_timetable, stderr: report + may_be_wrong }
    board = run_command("board feed S1 2027-01-15T05:00 2027-01-15T09:00")
    expect board.exit_code == 1 and board.stderr == report + may_be_wrong
  })
}

test "every command reports a backward time, whatever the stop and the date" with scenarios {
  with_tool(() => {
    rows = "T,1,S1,08:00:00,08:00:00\nT,2,S2,07:00:00,07:00:00\n"
    write_file("feed/stop_times.txt", "{stop_times_header}\n{rows}")
    report = "stop_times.txt:3: error: time runs backward: "
      + "arrival_time 07:00:00 is before departure_time 08:00:00 on line 2\n"
    stderr = report + may_be_wrong
    expect run_command("check feed")
      == CommandResult { exit_code: 1, stdout: "{report}1 error, 0 warnings\n" }
    expect run_command("departures feed S1 2027-01-15")
      == CommandResult { exit_code: 1, stdout: sample_timetable, stderr }
    expect run_command("departures feed S3 2030-01-01").stderr == stderr
    expect run_command("board feed S3 2030-01-01T00:00 2030-01-01T01:00").stderr == stderr
    expect run_command("departures feed S9 2027-01-15").stderr.starts_with(report)
  })
}

test "a timetable comes with its few errors, even one that has no line, and no warning"
    with scenarios {
  with_tool(() => {
    write_file("feed/agency.txt", "")
    add_lines("stops.txt", ["S4,,,0"])
    add_lines("calendar_dates.txt", ["X,20270115,2", "X,20270116,1"])
    errors = """
      agency.txt: error: the file is empty
      stops.txt:5: error: stop_name is missing
      stops.txt:5: error: stop_lat is missing

      """
    expect run_command("departures feed S1 2027-01-15")
      == CommandResult { exit_code: 1, stdout: sample_timetable, stderr: errors + may_be_wrong }
  })
}

test "a board from a feed with errors comes with them" with scenarios {
  with_night_owl(() => {
    replace_in("stop_times.txt", "17:25", "16:25")
    report = "stop_times.txt:10: error: time runs backward: "
      + "arrival_time 16:25:00 is before departure_time 17:00:00 on line 8\n"
    stdout = """
      Market Street (MARKET), from Friday 2027-01-15 12:00 until Saturday 2027-01-16 00:00

      Date        Clock          Route  To               Trip     Service date  Time       Notes
      2027-01-15  ~17:00:00 EST  10     Central Station  inbound  2027-01-15    ~17:00:00  after 17:00:00; before 16:25:00
      2027-01-15  23:50:00 EST   10     Harbor           late     2027-01-15    23:50:00

      2 departures

      """
    expect run_command("board feed MARKET 2027-01-15T12:00 2027-01-16T00:00")
      == CommandResult { exit_code: 1, stdout, stderr: report + may_be_wrong }
  })
}

test "warnings alone exit with 0, and only check prints them" with scenarios {
  with_tool(() => {
    add_lines("stops.txt", ["S4, Fourth,0,0"])
    add_lines("calendar_dates.txt", ["X,20270115,2", "X,20270116,1"])
    add_lines("trips.txt", ["R,WK,U"])
    add_lines("stop_times.txt", ["U,1,S3,09:00:00,", "U,2,S2,09:10:00,09:10:00"])
    stdout = """
      stops.txt:5: warning: spaces around values are ignored, here and in the rest of the file
      calendar_dates.txt:3: warning: service_id "X" has no weekly pattern to remove 2027-01-15 from
      stop_times.txt:4: warning: only one of arrival_time and departure_time is given, so it stands for both
      0 errors, 3 warnings

      """
    expect run_command("check feed") == CommandResult { stdout }
    expect run_command("departures feed S1 2027-01-15")
      == CommandResult { stdout: sample_timetable }
  })
}

test "lines stay true past a stray quote, a byte-order mark, CR LF and a blank line"
    with scenarios {
  with_night_owl(() => {
    replace_in("stops.txt", "Market Street", `"Market Street`)
    replace_in("stops.txt", "Harbor,40.7300", `"Harbor, Pier 1",94.7300`)
    replace_in("stop_times.txt", "24:05:00", "00:05:00")
    var lines = lines_of("stop_times.txt")
    lines.insert(10, "")
    write_file("feed/stop_times.txt", "\u{feff}{lines.join("\r\n")}\r\n")
    stdout = """
      stops.txt:5: error: the row isn't valid CSV: a quote isn't closed
      stops.txt:6: error: stop_lat "94.7300" isn't a latitude from -90 to 90
      stop_times.txt:14: error: time runs backward: arrival_time 00:05:00 is before departure_time 23:50:00 on line 13
      3 errors, 0 warnings

      """
    expect run_command("check feed") == CommandResult { exit_code: 1, stdout }
  })
}
