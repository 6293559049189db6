// The tests in end_to_end/ run the real main on a simulated machine, with a file for each subject.
// This is what they share, and one test that needs main's private names.
import system { FakeDisk, FakeStdout }
import server/scenarios { write_file }
import ./samples { file_of, sample, sample_lines }

// Runs a test's commands on a machine that has the sample feed in the folder `feed`.
pub fn with_tool(scene: fn()) {
  scenarios.run(main, autostart: false, () => {
    for file, contents in sample() { write_file("feed/{file.file_name}", contents) }
    scene()
  })
}

const night_owl: [(Str, [u8])] = embed "../examples/night-owl/"

// As `with_tool`, but `feed` is a copy of examples/night-owl.
pub fn with_night_owl(scene: fn()) {
  scenarios.run(main, autostart: false, () => {
    for (name, contents) in night_owl { write_file("feed/{name}", contents) }
    scene()
  })
}

// Each way to print a page from the sample feed.
pub const page_commands: [Str; 3] = [
  "departures feed S1 2027-01-15",
  "departures --estimate feed S1 2027-01-15",
  "board feed S1 2027-01-15T05:00 2027-01-15T09:00",
]

pub const sample_timetable = """
  First (S1), service date Friday 2027-01-15

  Time      Clock     Route  To      Trip  Notes
  08:00:00  08:00:00  10     Second  T

  1 departure

  """

pub const may_be_wrong = "gtfs: the feed has errors, so this timetable may be wrong\n"

pub const frequencies_note = "note: frequencies.txt isn't read, so a trip that it repeats is listed once, at its stop_times.txt times\n"

// Takes so many lines, and then fails.
type FillingStderr { room: Size }

FillingStderr is Stderr {
  fn write(edit self, _bytes: [u8]) -> Stderr.write {
    if @room == 0 { return :failed(:full) }
    @room -= 1
    :done
  }
}

test "there's no timetable unless the whole list is written, including its last line"
    with Fs, Disk, FileInfo, FileControl = FakeDisk.new(),
      Stderr = FillingStderr { room: each(0..=10) },
      Stdout, Console = FakeStdout.new() {
  for file, contents in sample() { Fs.files["feed/{file.file_name}"] = contents }
  rows = List.filled_by(11, n => "T,{n + 3},GONE,09:00:00,09:00:00")
  Fs.files["feed/stop_times.txt"] = file_of(sample_lines(:stop_times) + rows)
  expect departures("feed", "S1", "2027-01-15", Departures { estimate: false }) fails io.Error {
    reason: :full,
    ..,
  }

  expect Stdout.out.is_empty()

  Stderr.room = 11
  expect departures("feed", "S1", "2027-01-15", Departures { estimate: false }) == 1
  expect Stdout.out.starts_with("First (S1)")
}
