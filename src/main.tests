// These tests run the real main on a simulated machine.
import server/scenarios { CommandResult, run_command, start_command, write_file }
import ./samples { sample }

// Runs a test's commands on a machine that has the sample feed in the folder `feed`.
fn with_tool(scene: fn()) {
  scenarios.run(main, autostart: false, () => {
    for file, contents in sample() { write_file("feed/{file.file_name}", contents) }
    scene()
  })
}

test "a valid feed passes" with scenarios {
  with_tool(() => {
    expect run_command("check feed") == CommandResult { stdout: "0 errors, 0 warnings\n" }
  })
}

test "a feed with errors exits with 1" with scenarios {
  with_tool(() => {
    write_file("other/readme.txt", "")
    outcome = run_command("check other")
    expect outcome.exit_code == 1
    expect outcome.stdout.starts_with("agency.txt: error: the file is missing\n")
    expect outcome.stdout.ends_with("6 errors, 0 warnings\n")
  })
}

test "a folder that can't be read exits with 2" with scenarios {
  with_tool(() => {
    expect run_command("check nowhere")
      == CommandResult { exit_code: 2, stderr: "gtfs: \"nowhere\": no such file or folder\n" }
    expect run_command("check feed/stops.txt").exit_code == 2
  })
}

test "a reader that goes away ends the tool with 141" with scenarios {
  with_tool(() => {
    process = start_command("check feed")
    process.close_output()
    expect process.wait_for_exit(1m) == 141
  })
}
