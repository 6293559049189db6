// Arguments, exit codes, and trouble with reading or printing.
import server/scenarios { CommandResult, run_command, start_command, write_file }
import ../main { sample_timetable, with_night_owl, with_tool }
import ./edits { add_lines }

test "a valid feed passes" with scenarios {
  with_tool(() => {
    expect run_command("check feed") == CommandResult { stdout: "0 errors, 0 warnings\n" }
  })
}

test "a feed with errors exits with 1" with scenarios {
  with_tool(() => {
    write_file("other/readme.txt", "")
    outcome = run_command("check other")
    expect outcome.exit_code == 1
    expect outcome.stdout.starts_with("agency.txt: error: the file is missing\n")
    expect outcome.stdout.ends_with("6 errors, 0 warnings\n")
  })
}

test "a folder that can't be read exits with 2" with scenarios {
  with_tool(() => {
    expect run_command("check nowhere")
      == CommandResult { exit_code: 2, stderr: "gtfs: \"nowhere\": no such file or folder\n" }
    expect run_command("check feed/stops.txt").exit_code == 2
  })
}

test "a reader that goes away ends the tool with 141" with scenarios {
  with_tool(() => {
    process = start_command("check feed")
    process.close_output()
    expect process.wait_for_exit(1m) == 141
  })
}

test "a wrong command line exits with 2" with scenarios {
  with_tool(() => {
    outcome = run_command(each("", "check", "departures feed S1", "arrivals feed"))
    expect outcome.exit_code == 2 and outcome.stdout.is_empty() and not outcome.stderr.is_empty()
  })
}

test "a timetable's date can be written either way" with scenarios {
  with_tool(() => {
    expect run_command("departures feed S1 2027-01-15")
      == CommandResult { stdout: sample_timetable }
    expect run_command("departures feed S1 20270115") == CommandResult { stdout: sample_timetable }
  })
}

test "an unknown stop or an impossible date exits with 2" with scenarios {
  with_tool(() => {
    expect run_command("departures feed S9 2027-01-15")
      == CommandResult { exit_code: 2, stderr: "gtfs: stops.txt has no stop_id S9\n" }
    outcome = run_command("departures feed S1 2027-02-29")
    expect outcome.exit_code == 2 and outcome.stdout.is_empty()
    expect outcome.stderr.contains("DATE has to be a real date")
  })
}

test "a stop's ID is matched exactly, and may start with a dash" with scenarios {
  with_tool(() => {
    add_lines("stops.txt", ["-s1,Lower,0,0"])
    expect run_command("departures feed -- -s1 2027-01-15")
      == CommandResult { stdout: "Lower (-s1), service date Friday 2027-01-15\n\nNo departures.\n" }
    expect run_command("departures feed s1 2027-01-15").exit_code == 2
  })
}

test "a wrong window exits with 2, before the feed is read" with scenarios {
  (to, message): (Str, Str) = each(
    ("2027-01-15T02:00", "TO has to be later than FROM"),
    ("2027-01-23T00:00", "TO's date can be at most seven days after FROM's"),
    ("2027-01-15T24:00", "FROM and TO have to be real dates with times"),
  )
  with_night_owl(() => {
    outcome = run_command("board {each("feed", "nowhere")} MARKET 2027-01-15T23:00 {to}")
    expect outcome.exit_code == 2 and outcome.stdout.is_empty()
    expect outcome.stderr.contains(message)
  })
}
