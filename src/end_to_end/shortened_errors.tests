// The first ten errors, the later backward times and the count that come with a page.
import server/scenarios { CommandResult, run_command, write_file }
import ../main { frequencies_note, may_be_wrong, page_commands, with_night_owl, with_tool }
import ./edits { add_lines, replace_in }

const advice = "; run gtfs check to see them all\n"

// Gives the sample feed a second trip, with `count` calls at an unknown stop from line 4 on.
fn add_broken_trip(count: Int) {
  add_lines("trips.txt", ["R,WK,U"])
  add_lines("stop_times.txt", List.filled_by(count, n => "U,{n},GONE,09:00:00,09:00:00"))
}

// The errors for `count` such calls in a row.
fn unknown_stops(count: Int, first_line: Int = 4) -> Text {
  List
    .filled_by(
      count,
      n => "stop_times.txt:{first_line + n}: error: stop_id \"GONE\" isn't in stops.txt\n",
    )
    .join("")
}

test "a timetable comes with ten errors and a count of the rest, and check has all" with scenarios {
  command = each(page_commands)
  (count, note): (Int, Text) = each(
    (10, ""),
    (11, "gtfs: 1 more error{advice}"),
    (12, "gtfs: 2 more errors{advice}"),
    (1010, "gtfs: 1,000 more errors{advice}"),
  )
  with_tool(() => {
    stdout = run_command(command).stdout
    add_broken_trip(count)
    expect run_command(command)
      == CommandResult { exit_code: 1, stdout, stderr: unknown_stops(10) + note + may_be_wrong }
    expect run_command("check feed") == CommandResult {
      exit_code: 1,
      stdout: "{unknown_stops(count)}{count.with_commas()} errors, 0 warnings\n",
    }
  })
}

test "the ten errors are for the whole feed" with scenarios {
  with_tool(() => {
    add_lines("stops.txt", ["S4,,0,0"])
    add_lines("routes.txt", ["Q,20,"])
    add_broken_trip(11)
    errors =
      "stops.txt:5: error: stop_name is missing\nroutes.txt:3: error: route_type is missing\n"
    expect run_command(each(page_commands)).stderr
      == "{errors}{unknown_stops(8)}gtfs: 3 more errors{advice}{may_be_wrong}"
  })
}

test "warnings don't count among the ten errors, or among the rest" with scenarios {
  (count, note): (Int, Text) = each((10, ""), (12, "gtfs: 2 more errors{advice}"))
  with_tool(() => {
    add_lines("stops.txt", ["S4, Fourth,0,0"])
    add_broken_trip(count)
    add_lines("stop_times.txt", ["U,99,S3,10:00:00,"])
    expect run_command("check feed").stdout.ends_with("\n{count} errors, 2 warnings\n")
    expect run_command(each(page_commands)).stderr == unknown_stops(10) + note + may_be_wrong
  })
}

test "a refusal, or the note on frequencies, follows the shortened list" with scenarios {
  with_tool(() => {
    add_broken_trip(14)
    write_file("feed/frequencies.txt", "?")
    command = each(page_commands)
    errors = "{unknown_stops(10)}gtfs: 4 more errors{advice}"
    expect run_command(command.replace("S1", "GONE"))
      == CommandResult { exit_code: 2, stderr: errors + "gtfs: stops.txt has no stop_id GONE\n" }
    expect run_command(command).stderr == errors + frequencies_note + may_be_wrong
  })
}

test "backward times after the tenth error are printed, and aren't counted as left out"
    with scenarios {
  (count, note): (Int, Text) = each((10, ""), (13, "gtfs: 3 more errors{advice}"))
  with_tool(() => {
    add_broken_trip(count)
    add_lines("stop_times.txt", ["T,3,S3,07:00:00,07:00:00", "U,99,S3,09:30:00,09:20:00"])
    reports = """
      stop_times.txt:{count + 4}: error: time runs backward: arrival_time 07:00:00 is before departure_time 08:10:00 on line 3
      stop_times.txt:{count + 5}: error: time runs backward: departure_time 09:20:00 is before arrival_time 09:30:00

      """
    command = each(page_commands)
    errors = unknown_stops(10) + reports + note
    expect run_command(command).stderr == errors + may_be_wrong
    expect run_command(command.replace("S1", "S9")).stderr
      == errors + "gtfs: stops.txt has no stop_id S9\n"
  })
}

// What a row of stop_times.txt may have wrong with it.
table Flaw     | cells: Str {
  sound        | "S2,09:00:00,09:00:00"
  one_time     | "S2,09:00:00,"
  unknown_stop | "GONE,09:00:00,09:00:00"
  bad_times    | "S2,soon,later"
  backward     | "S2,09:00:00,08:59:00"
  lookalike    | "time runs backward,09:00:00,09:00:00"
}

type Flaws = List<Flaw> where it.size <= 30
type Calls = Int where 0 <= it <= 12

test "the errors that are printed and those left out add up to check's" (
  flaws: Flaws,
  unknown: Calls,
) with scenarios {
  with_tool(() => {
    add_broken_trip(unknown)
    for at, flaw in flaws { add_lines("stop_times.txt", ["T,{at + 3},{flaw.cells}"]) }
    checked = run_command("check feed")
    errors = checked.stdout.lines().filter(line => line.contains(": error: "))
    expect checked.stdout.contains("\n{errors.size} error")

    first = errors.first_items(10)
    kept =
      first + errors[first.size..].filter(line => line.contains(": error: time runs backward: "))
    note = match errors.size - kept.size {
      0 => ""
      1 => "gtfs: 1 more error{advice}"
      else => "gtfs: {errors.size - kept.size} more errors{advice}"
    }

    expect run_command(each(page_commands)).stderr == "{kept.join("\n")}\n{note}{may_be_wrong}"
  })
}

test "a call with bad times gets an estimate, after a shortened list with a backward time"
    with scenarios {
  with_night_owl(() => {
    replace_in("stop_times.txt", "06:10:00,06:12:00", "6.10,6.12")
    add_lines("stop_times.txt", List.filled_by(10, n => "holiday,10:30:00,10:30:00,GONE,{n + 4}"))
    add_lines("stop_times.txt", ["holiday,10:20:00,10:20:00,HARBOR,14"])
    stdout = """
      Market Street (MARKET), service date Friday 2027-01-15

      Time       Clock            Route  To               Trip     Notes
      ~06:12:30  ~06:12:30        10     Harbor           early    after 06:00:00; before 06:25:00
      ~17:12:30  ~17:12:30        10     Central Station  inbound  after 17:00:00; before 17:25:00
      23:50:00   23:50:00         10     Harbor           late
      25:10:00   01:10:00 +1 day  N1     Harbor           owl

      4 departures

      """
    bad_times = """
      stop_times.txt:6: error: arrival_time "6.10" isn't a time written as HH:MM:SS
      stop_times.txt:6: error: departure_time "6.12" isn't a time written as HH:MM:SS

      """
    report = "stop_times.txt:27: error: time runs backward: "
      + "arrival_time 10:20:00 is before departure_time 10:30:00 on line 26\n"
    errors = bad_times + unknown_stops(8, first_line: 17) + report
    stderr = "{errors}gtfs: 2 more errors{advice}{may_be_wrong}"
    expect run_command("departures --estimate feed MARKET 2027-01-15")
      == CommandResult { exit_code: 1, stdout, stderr }
  })
}
