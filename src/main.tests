// These tests run the real main on a simulated machine.
import server/scenarios { CommandResult, run_command, start_command, write_file }
import ./samples { sample, stop_times_header }

// Runs a test's commands on a machine that has the sample feed in the folder `feed`.
fn with_tool(scene: fn()) {
  scenarios.run(main, autostart: false, () => {
    for file, contents in sample() { write_file("feed/{file.file_name}", contents) }
    scene()
  })
}

test "a valid feed passes" with scenarios {
  with_tool(() => {
    expect run_command("check feed") == CommandResult { stdout: "0 errors, 0 warnings\n" }
  })
}

test "a feed with errors exits with 1" with scenarios {
  with_tool(() => {
    write_file("other/readme.txt", "")
    outcome = run_command("check other")
    expect outcome.exit_code == 1
    expect outcome.stdout.starts_with("agency.txt: error: the file is missing\n")
    expect outcome.stdout.ends_with("6 errors, 0 warnings\n")
  })
}

test "a folder that can't be read exits with 2" with scenarios {
  with_tool(() => {
    expect run_command("check nowhere")
      == CommandResult { exit_code: 2, stderr: "gtfs: \"nowhere\": no such file or folder\n" }
    expect run_command("check feed/stops.txt").exit_code == 2
  })
}

test "a reader that goes away ends the tool with 141" with scenarios {
  with_tool(() => {
    process = start_command("check feed")
    process.close_output()
    expect process.wait_for_exit(1m) == 141
  })
}

const sample_timetable = """
  First (S1), service date Friday 2027-01-15

  Time      Clock     Route  To      Trip  Notes
  08:00:00  08:00:00  10     Second  T

  1 departure

  """

test "a timetable's date can be written either way" with scenarios {
  with_tool(() => {
    expect run_command("departures feed S1 2027-01-15")
      == CommandResult { stdout: sample_timetable }
    expect run_command("departures feed S1 20270115") == CommandResult { stdout: sample_timetable }
  })
}

test "an unknown stop or an impossible date exits with 2" with scenarios {
  with_tool(() => {
    expect run_command("departures feed S9 2027-01-15")
      == CommandResult { exit_code: 2, stderr: "gtfs: stops.txt has no stop_id S9\n" }
    outcome = run_command("departures feed S1 2027-02-29")
    expect outcome.exit_code == 2 and outcome.stdout.is_empty()
    expect outcome.stderr.contains("DATE has to be a real date")
  })
}

test "both commands report a backward time, whatever the stop and the date" with scenarios {
  with_tool(() => {
    rows = "T,1,S1,08:00:00,08:00:00\nT,2,S2,07:00:00,07:00:00\n"
    write_file("feed/stop_times.txt", "{stop_times_header}\n{rows}")
    report = "stop_times.txt:3: error: time runs backward: "
      + "arrival_time 07:00:00 is before departure_time 08:00:00 on line 2\n"
    stderr = "{report}gtfs: the feed has errors, so this timetable may be wrong\n"
    expect run_command("check feed")
      == CommandResult { exit_code: 1, stdout: "{report}1 error, 0 warnings\n" }
    expect run_command("departures feed S1 2027-01-15")
      == CommandResult { exit_code: 1, stdout: sample_timetable, stderr }
    expect run_command("departures feed S3 2030-01-01").stderr == stderr
    expect run_command("departures feed S9 2027-01-15").stderr.starts_with(report)
  })
}

test "files that are left out get a note, which isn't an error" with scenarios {
  with_tool(() => {
    for name in ["shapes.txt", "frequencies.txt", "map.png"] { write_file("feed/{name}", "?") }
    expect run_command("check feed") == CommandResult {
      stdout: "note: not checked: frequencies.txt, shapes.txt\n0 errors, 0 warnings\n",
    }

    outcome = run_command("departures feed S1 2027-01-15")
    expect outcome.exit_code == 0 and outcome.stdout == sample_timetable
    expect outcome.stderr.starts_with("note: frequencies.txt isn't read")
    expect run_command("--help").stdout.contains("live updates are left out")
  })
}
