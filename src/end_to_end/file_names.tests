// Files that aren't read, and names that look like those of calendar or frequencies files.
import server/scenarios { CommandResult, remove_file, run_command, write_file }
import ../main {
  frequencies_note, may_be_wrong, page_commands, sample_timetable, with_night_owl, with_tool,
}
import ../problems { File }
import ./edits { add_column, lines_of, move_file, write_lines }

// Leaves no trip that depends on calendar_dates.txt alone.
fn remove_holiday() {
  for name in ["calendar_dates.txt", "trips.txt", "stop_times.txt"] {
    kept = lines_of(name).filter(line => not line.lower_ascii().contains("holiday"))
    write_lines(name, kept)
  }
}

// How a file's name may start, given a word such as "calendar". Only `exact` is taken for that
// word.
type Stem = exact | shorter | longer | hidden | prefixed | unrelated

fn Stem.text(self, word: Str) -> Text {
  match self {
    :exact => word
    :shorter => word.first_bytes(word.size - 1)
    :longer => "{word}_attributes"
    :hidden => ".{word}"
    :prefixed => "old.{word}"
    :unrelated => "stops"
  }
}

const endings: [Str; 8] = ["", ".", ".txt", ".TXT", ".csv", ".txt.txt", ".txt ", ".é"]

type Ending = Int where 0 <= it < 8
type Letter = Int where 0 <= it < 14
data Name { stem: Stem, capitals: List<Letter>, ending: Ending }
type Names = List<Name> where it.size <= 6

fn Name.text(self, word: Str) -> Text {
  var text = ""
  for at, byte in @stem.text(word).bytes {
    text.push_char(
      Char(if @capitals.any(letter => letter == at) { byte.upper_ascii() } else { byte })
    )
  }

  text + endings[@ending]
}

// Adds a file for each name that isn't one of the feed's own. Returns those that are taken for the
// word, in order.
fn add_files_named_after(word: Str, names: [Name]) -> List<Text> {
  var alike = Set<Text>()
  for name in names {
    text = name.text(word)
    if File.all.any(file => file.file_name == text) { continue }
    write_file("feed/{text}", "?")
    if name.stem is :exact { alike.add(text) }
  }

  alike.keys().sorted()
}

test "files that are left out get a note, which isn't an error" with scenarios {
  with_tool(() => {
    for name in ["shapes.txt", "frequencies.txt", "map.png"] { write_file("feed/{name}", "?") }
    expect run_command("check feed") == CommandResult {
      stdout: "note: not checked: frequencies.txt, shapes.txt\n0 errors, 0 warnings\n",
    }

    outcome = run_command("departures feed S1 2027-01-15")
    expect outcome.exit_code == 0 and outcome.stdout == sample_timetable
    expect outcome.stderr.starts_with("note: frequencies.txt isn't read")
    expect run_command("--help").stdout.contains("live updates are left out")
  })
}

test "a misnamed calendar file is an error, and isn't read" with scenarios {
  with_night_owl(() => {
    remove_holiday()
    move_file("calendar_dates.txt", "Calendar_Dates.txt")
    report =
      "calendar_dates.txt: error: the file is missing, but the folder has \"Calendar_Dates.txt\"\n"
    stdout = """
      Market Street (MARKET), service date Monday 2027-01-18

      Time      Clock            Route  To               Trip     Notes
      06:12:00  06:12:00         10     Harbor           early
      untimed                    10     Central Station  inbound  after 17:00:00; before 17:25:00
      23:50:00  23:50:00         10     Harbor           late
      25:10:00  01:10:00 +1 day  N1     Harbor           owl

      4 departures

      """
    expect run_command("departures feed MARKET 2027-01-18")
      == CommandResult { exit_code: 1, stdout, stderr: report + may_be_wrong }
  })
}

test "each misnamed file is an error, unless the rightly named one is there" with scenarios {
  with_night_owl(() => {
    remove_holiday()
    move_file("calendar_dates.txt", "calendar_dates.txt.txt")
    for name in ["calendar_dates.csv", "calendar.txt.bak"] { write_file("feed/{name}", "?") }
    stdout = """
      calendar_dates.txt: error: the file is missing, but the folder has "calendar_dates.csv"
      calendar_dates.txt: error: the file is missing, but the folder has "calendar_dates.txt.txt"
      note: not checked: calendar_dates.txt.txt
      2 errors, 0 warnings

      """
    expect run_command("check feed") == CommandResult { exit_code: 1, stdout }
  })
}

test "a name that only starts like a calendar file's is no error" with scenarios {
  with_night_owl(() => {
    remove_file("feed/calendar.txt")
    write_file("feed/calendar_attributes.txt", "service_id,service_description\nWEEKDAY,Weekday\n")
    write_file(
      "feed/calendar_dates.txt",
      "service_id,date,exception_type\nWEEKDAY,20270115,1\nHOLIDAY,20270118,1\n",
    )
    expect run_command("check feed") == CommandResult {
      stdout: "note: not checked: calendar_attributes.txt\n0 errors, 0 warnings\n",
    }
  })
}

type CalendarNames = List<(Name, Bool)> where it.size <= 6

test "every command names each file that looks like an absent calendar file, and no other" (
  names: CalendarNames,
  lacks_weeks: Bool,
  lacks_dates: Bool,
) with scenarios {
  with_tool(() => {
    var errors = ""
    if lacks_weeks and lacks_dates {
      errors.add("calendar.txt: error: the file is missing, and so is calendar_dates.txt\n")
    }

    for (file, is_absent) in [(File.calendar, lacks_weeks), (File.calendar_dates, lacks_dates)] {
      own = names.filter(((_, is_for_dates)) => is_for_dates == (file is :calendar_dates))
      alike = add_files_named_after(file.name, own.map(((name, _)) => name))
      if not is_absent { continue }
      remove_file("feed/{file.file_name}")
      for name in alike {
        errors.add("{file.file_name}: error: the file is missing, but the folder has \"{name}\"\n")
      }
    }

    exit_code = if errors.is_empty() { 0 } else { 1 }
    checked = run_command("check feed")
    expect checked.exit_code == exit_code
    expect checked.stdout.lines().filter(line => line.contains(": error: ")) == errors.lines()
    for command in page_commands {
      listed = run_command(command)
      expect listed.exit_code == exit_code
      expect listed.stderr == if errors.is_empty() { "" } else { errors + may_be_wrong }
    }
  })
}

test "Frequencies.txt gets the note that frequencies.txt does" with scenarios {
  with_night_owl(() => {
    add_column("stops.txt", "stop_timezone", "America/New_York")
    write_file(
      "feed/Frequencies.txt",
      "trip_id,start_time,end_time,headway_secs\nearly,06:00:00,09:00:00,600\n",
    )
    stdout = """
      Market Street (MARKET), from Friday 2027-01-15 07:00 until Friday 2027-01-15 08:00

      No departures.

      """
    expect run_command("board feed MARKET 2027-01-15T07:00 2027-01-15T08:00")
      == CommandResult { stdout, stderr: frequencies_note }
  })
}

test "any names like frequencies.txt get one note, and no others do" (names: Names) with scenarios {
  with_tool(() => {
    command = each(page_commands)
    stdout = run_command(command).stdout
    alike = add_files_named_after("frequencies", names)
    stderr = if alike.is_empty() { "" } else { frequencies_note }
    expect run_command(command) == CommandResult { stdout, stderr }
    expect run_command("check feed").exit_code == 0
  })
}
