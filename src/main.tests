// These tests run the real main on a simulated machine.
import system { FakeDisk, FakeStdout }
import server/scenarios { CommandResult, remove_file, run_command, write_file }
import ./samples { file_of, sample, sample_lines }
import ./end_to_end/edits { add_lines, keep_first_lines, write_lines }

// Runs a test's commands on a machine that has the sample feed in the folder `feed`.
pub fn with_tool(scene: fn()) {
  scenarios.run(main, autostart: false, () => {
    for file, contents in sample() { write_file("feed/{file.file_name}", contents) }
    scene()
  })
}

const night_owl: [(Str, [u8])] = embed "../examples/night-owl/"

// As `with_tool`, but `feed` is a copy of examples/night-owl.
pub fn with_night_owl(scene: fn()) {
  scenarios.run(main, autostart: false, () => {
    for (name, contents) in night_owl { write_file("feed/{name}", contents) }
    scene()
  })
}

// Each way to print a page from the sample feed.
pub const page_commands: [Str; 3] = [
  "departures feed S1 2027-01-15",
  "departures --estimate feed S1 2027-01-15",
  "board feed S1 2027-01-15T05:00 2027-01-15T09:00",
]

pub const sample_timetable = """
  First (S1), service date Friday 2027-01-15

  Time      Clock     Route  To      Trip  Notes
  08:00:00  08:00:00  10     Second  T

  1 departure

  """

pub const may_be_wrong = "gtfs: the feed has errors, so this timetable may be wrong\n"

pub const frequencies_note = "note: frequencies.txt isn't read, so a trip that it repeats is listed once, at its stop_times.txt times\n"

test "an arrival is listed when it gets in, and a departure when it leaves" with scenarios {
  with_night_owl(() => {
    keep_first_lines("trips.txt", 5)
    write_lines("stop_times.txt", [
      "trip_id,arrival_time,departure_time,stop_id,stop_sequence,pickup_type",
      "owl,23:40:00,23:40:00,C2,1,",
      "owl,23:58:00,24:10:00,HARBOR,2,1",
      "owl,24:20:00,24:20:00,MARKET,3,",
      "early,06:00:00,06:00:00,C1,1,",
      "early,06:25:00,06:40:00,HARBOR,2,",
      "inbound,06:20:00,06:30:00,HARBOR,1,",
      "inbound,06:55:00,06:55:00,C1,2,",
      "late,23:45:00,23:45:00,C1,1,",
      "late,,24:05:00,HARBOR,2,",
    ])
    stdout = """
      Harbor (HARBOR), service date Friday 2027-01-15

      Time      Clock            Route  To               Trip     Notes
      06:25:00  06:25:00         10     Harbor           early    ends here
      06:30:00  06:30:00         10     Central Station  inbound
      23:58:00  23:58:00         N1     Harbor           owl      no pickup
      24:05:00  00:05:00 +1 day  10     Harbor           late     ends here

      1 departure, and 3 arrivals with no pickup

      """
    expect run_command("departures feed HARBOR 2027-01-15") == CommandResult { stdout }
  })
}

test "--estimate shows estimates, and sorts by them as by the feed's own times" with scenarios {
  with_night_owl(() => {
    add_lines("stops.txt", [
      "PARK,Park Avenue,40.7450,-73.9920,0,",
      "MILL,Mill Lane,40.7350,-73.9970,0,",
    ])
    add_lines("trips.txt", ["10,WEEKDAY,slow,Harbor", "N1,WEEKDAY,tie,Harbor"])
    add_lines("stop_times.txt", [
      "slow,23:30:00,23:45:00,C1,1",
      "slow,,,PARK,2",
      "slow,,,MILL,3",
      "slow,,,MARKET,50",
      "slow,24:10:01,24:30:00,HARBOR,60",
      "tie,24:03:45,24:03:45,MARKET,1",
      "tie,24:15:00,24:15:00,HARBOR,2",
    ])
    stdout = """
      Market Street (MARKET), service date Friday 2027-01-15

      Time       Clock             Route  To               Trip     Notes
      06:12:00   06:12:00          10     Harbor           early
      ~17:12:30  ~17:12:30         10     Central Station  inbound  after 17:00:00; before 17:25:00
      23:50:00   23:50:00          10     Harbor           late
      ~24:03:45  ~00:03:45 +1 day  10     Harbor           slow     after 23:45:00; before 24:10:01
      24:03:45   00:03:45 +1 day   N1     Harbor           tie
      25:10:00   01:10:00 +1 day   N1     Harbor           owl

      6 departures

      """
    expect run_command("departures --estimate feed MARKET 2027-01-15") == CommandResult { stdout }
    expect run_command("departures feed MARKET 2027-01-15 --estimate") == CommandResult { stdout }
  })
}

test "a board runs past midnight, with estimates, and says when the feed is idle" with scenarios {
  with_night_owl(() => {
    stdout = """
      Market Street (MARKET), from Friday 2027-01-15 17:00 until Saturday 2027-01-16 02:00

      Date        Clock          Route  To               Trip     Service date  Time       Notes
      2027-01-15  ~17:12:30 EST  10     Central Station  inbound  2027-01-15    ~17:12:30  after 17:00:00; before 17:25:00
      2027-01-15  23:50:00 EST   10     Harbor           late     2027-01-15    23:50:00
      2027-01-16  01:10:00 EST   N1     Harbor           owl      2027-01-15    25:10:00

      3 departures
      None of the feed's trips runs on service date 2027-01-16.

      """
    expect run_command("board feed MARKET 2027-01-15T17:00 2027-01-16T02:00")
      == CommandResult { stdout }
  })
}

test "a station's board has its platforms and its arrivals" with scenarios {
  with_night_owl(() => {
    stdout = """
      Central Station (CENTRAL), from Monday 2027-01-18 10:00 until Wednesday 2027-01-20 01:00

      Date        Clock         Stop  Route  To               Trip     Service date  Time      Notes
      2027-01-18  10:00:00 EST  C1    10     Harbor           holiday  2027-01-18    10:00:00
      2027-01-19  06:00:00 EST  C1    10     Harbor           early    2027-01-19    06:00:00
      2027-01-19  17:25:00 EST  C1    10     Central Station  inbound  2027-01-19    17:25:00  ends here
      2027-01-19  23:40:00 EST  C1    10     Harbor           late     2027-01-19    23:40:00

      3 departures, and 1 arrival with no pickup

      """
    expect run_command("board feed CENTRAL 2027-01-18T10:00 2027-01-20T01:00")
      == CommandResult { stdout }
  })
}

test "a board from an expired feed names each date" with scenarios {
  with_night_owl(() => {
    stdout = """
      Market Street (MARKET), from Saturday 2028-01-01 02:00 until Tuesday 2028-01-04 00:00

      No departures.
      None of the feed's trips runs on service date 2028-01-01.
      None of the feed's trips runs on service date 2028-01-02.
      None of the feed's trips runs on service date 2028-01-03.

      """
    expect run_command("board feed MARKET 2028-01-01T02:00 2028-01-04T00:00")
      == CommandResult { stdout }
  })
}

// As `with_night_owl`, but six trips leave MARKET in the small hours of every day.
fn with_night_trips(scene: fn()) {
  with_night_owl(() => {
    remove_file("feed/calendar_dates.txt")
    for name in ["calendar.txt", "trips.txt", "stop_times.txt"] { keep_first_lines(name, 1) }
    add_lines("calendar.txt", ["DAILY,1,1,1,1,1,1,1,20270101,20271231"])
    for (id, leaves, arrives) in [
      ("a", "00:30:00", "00:40:00"),
      ("b", "01:10:00", "01:20:00"),
      ("c", "25:10:00", "25:20:00"),
      ("d", "26:10:00", "26:20:00"),
      ("e", "27:00:00", "27:10:00"),
      ("f", "49:45:00", "49:55:00"),
    ] {
      add_lines("trips.txt", ["N1,DAILY,{id},Harbor"])
      add_lines("stop_times.txt", [
        "{id},{leaves},{leaves},MARKET,1",
        "{id},{arrives},{arrives},HARBOR,2",
      ])
    }

    scene()
  })
}

test "a board has both showings of a repeated hour" with scenarios {
  with_night_trips(() => {
    stdout = """
      Market Street (MARKET), from Sunday 2027-11-07 01:00 until Sunday 2027-11-07 02:00

      Date        Clock         Route  To      Trip  Service date  Time      Notes
      2027-11-07  01:10:00 EDT  N1     Harbor  c     2027-11-06    25:10:00
      2027-11-07  01:30:00 EDT  N1     Harbor  a     2027-11-07    00:30:00
      2027-11-07  01:45:00 EDT  N1     Harbor  f     2027-11-05    49:45:00
      2027-11-07  01:10:00 EST  N1     Harbor  d     2027-11-06    26:10:00
      2027-11-07  01:10:00 EST  N1     Harbor  b     2027-11-07    01:10:00

      5 departures

      """
    expect run_command("board feed MARKET 2027-11-07T01:00 2027-11-07T02:00")
      == CommandResult { stdout }
  })
}

test "a board that ends in a skipped hour ends at the jump" with scenarios {
  with_night_trips(() => {
    stdout = """
      Market Street (MARKET), from Saturday 2027-03-13 23:00 until Sunday 2027-03-14 02:30

      Date        Clock         Route  To      Trip  Service date  Time      Notes
      2027-03-13  23:30:00 EST  N1     Harbor  a     2027-03-14    00:30:00
      2027-03-14  00:10:00 EST  N1     Harbor  b     2027-03-14    01:10:00
      2027-03-14  01:10:00 EST  N1     Harbor  c     2027-03-13    25:10:00
      2027-03-14  01:45:00 EST  N1     Harbor  f     2027-03-12    49:45:00

      4 departures

      """
    expect run_command("board feed MARKET 2027-03-13T23:00 2027-03-14T02:30")
      == CommandResult { stdout }
  })
}

test "a board has the refusals, notes and exit codes of a timetable" with scenarios {
  id: Str = each("MARKET", "E1", "S9")
  with_night_owl(() => {
    add_lines("stops.txt", ["E1,North Door,40.7503,-73.9903,2,{each("CENTRAL", "")}"])
    write_file("feed/frequencies.txt", "?")
    listed = run_command("departures feed {id} 2027-01-15")
    outcome = run_command("board feed {id} 2027-01-15T00:00 2027-01-16T00:00")
    expect outcome.exit_code == listed.exit_code and outcome.stderr == listed.stderr
    expect outcome.stdout.is_empty() == (id != "MARKET")
  })
}

// Takes so many lines, and then fails.
type FillingStderr { room: Size }

FillingStderr is Stderr {
  fn write(edit self, _bytes: [u8]) -> Stderr.write {
    if @room == 0 { return :failed(:full) }
    @room -= 1
    :done
  }
}

test "there's no timetable unless the whole list is written, including its last line"
    with Fs, Disk, FileInfo, FileControl = FakeDisk.new(),
      Stderr = FillingStderr { room: each(0..=10) },
      Stdout, Console = FakeStdout.new() {
  for file, contents in sample() { Fs.files["feed/{file.file_name}"] = contents }
  rows = List.filled_by(11, n => "T,{n + 3},GONE,09:00:00,09:00:00")
  Fs.files["feed/stop_times.txt"] = file_of(sample_lines(:stop_times) + rows)
  expect departures("feed", "S1", "2027-01-15", Departures { estimate: false }) fails io.Error {
    reason: :full,
    ..,
  }

  expect Stdout.out.is_empty()

  Stderr.room = 11
  expect departures("feed", "S1", "2027-01-15", Departures { estimate: false }) == 1
  expect Stdout.out.starts_with("First (S1)")
}
