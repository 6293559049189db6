// What `board` prints.
import server/scenarios { CommandResult, remove_file, run_command, write_file }
import ../main { with_night_owl }
import ./edits { add_lines, keep_first_lines, vary_calls_at_market }

// As `with_night_owl`, but six trips leave MARKET in the small hours of every day.
fn with_night_trips(scene: fn()) {
  with_night_owl(() => {
    remove_file("feed/calendar_dates.txt")
    for name in ["calendar.txt", "trips.txt", "stop_times.txt"] { keep_first_lines(name, 1) }
    add_lines("calendar.txt", ["DAILY,1,1,1,1,1,1,1,20270101,20271231"])
    for (id, leaves, arrives) in [
      ("a", "00:30:00", "00:40:00"),
      ("b", "01:10:00", "01:20:00"),
      ("c", "25:10:00", "25:20:00"),
      ("d", "26:10:00", "26:20:00"),
      ("e", "27:00:00", "27:10:00"),
      ("f", "49:45:00", "49:55:00"),
    ] {
      add_lines("trips.txt", ["N1,DAILY,{id},Harbor"])
      add_lines("stop_times.txt", [
        "{id},{leaves},{leaves},MARKET,1",
        "{id},{arrives},{arrives},HARBOR,2",
      ])
    }

    scene()
  })
}

test "a board runs past midnight, with estimates, and says when the feed is idle" with scenarios {
  with_night_owl(() => {
    stdout = """
      Market Street (MARKET), from Friday 2027-01-15 17:00 until Saturday 2027-01-16 02:00

      Date        Clock          Route  To               Trip     Service date  Time       Notes
      2027-01-15  ~17:12:30 EST  10     Central Station  inbound  2027-01-15    ~17:12:30  after 17:00:00; before 17:25:00
      2027-01-15  23:50:00 EST   10     Harbor           late     2027-01-15    23:50:00
      2027-01-16  01:10:00 EST   N1     Harbor           owl      2027-01-15    25:10:00

      3 departures
      None of the feed's trips runs on service date 2027-01-16.

      """
    expect run_command("board feed MARKET 2027-01-15T17:00 2027-01-16T02:00")
      == CommandResult { stdout }
  })
}

test "a station's board has its platforms and its arrivals" with scenarios {
  with_night_owl(() => {
    stdout = """
      Central Station (CENTRAL), from Monday 2027-01-18 10:00 until Wednesday 2027-01-20 01:00

      Date        Clock         Stop  Route  To               Trip     Service date  Time      Notes
      2027-01-18  10:00:00 EST  C1    10     Harbor           holiday  2027-01-18    10:00:00
      2027-01-19  06:00:00 EST  C1    10     Harbor           early    2027-01-19    06:00:00
      2027-01-19  17:25:00 EST  C1    10     Central Station  inbound  2027-01-19    17:25:00  ends here
      2027-01-19  23:40:00 EST  C1    10     Harbor           late     2027-01-19    23:40:00

      3 departures, and 1 arrival with no pickup

      """
    expect run_command("board feed CENTRAL 2027-01-18T10:00 2027-01-20T01:00")
      == CommandResult { stdout }
  })
}

test "a board from an expired feed names each date" with scenarios {
  with_night_owl(() => {
    stdout = """
      Market Street (MARKET), from Saturday 2028-01-01 02:00 until Tuesday 2028-01-04 00:00

      No departures.
      None of the feed's trips runs on service date 2028-01-01.
      None of the feed's trips runs on service date 2028-01-02.
      None of the feed's trips runs on service date 2028-01-03.

      """
    expect run_command("board feed MARKET 2028-01-01T02:00 2028-01-04T00:00")
      == CommandResult { stdout }
  })
}

test "a board has both showings of a repeated hour" with scenarios {
  with_night_trips(() => {
    stdout = """
      Market Street (MARKET), from Sunday 2027-11-07 01:00 until Sunday 2027-11-07 02:00

      Date        Clock         Route  To      Trip  Service date  Time      Notes
      2027-11-07  01:10:00 EDT  N1     Harbor  c     2027-11-06    25:10:00
      2027-11-07  01:30:00 EDT  N1     Harbor  a     2027-11-07    00:30:00
      2027-11-07  01:45:00 EDT  N1     Harbor  f     2027-11-05    49:45:00
      2027-11-07  01:10:00 EST  N1     Harbor  d     2027-11-06    26:10:00
      2027-11-07  01:10:00 EST  N1     Harbor  b     2027-11-07    01:10:00

      5 departures

      """
    expect run_command("board feed MARKET 2027-11-07T01:00 2027-11-07T02:00")
      == CommandResult { stdout }
  })
}

test "a board that ends in a skipped hour ends at the jump" with scenarios {
  with_night_trips(() => {
    stdout = """
      Market Street (MARKET), from Saturday 2027-03-13 23:00 until Sunday 2027-03-14 02:30

      Date        Clock         Route  To      Trip  Service date  Time      Notes
      2027-03-13  23:30:00 EST  N1     Harbor  a     2027-03-14    00:30:00
      2027-03-14  00:10:00 EST  N1     Harbor  b     2027-03-14    01:10:00
      2027-03-14  01:10:00 EST  N1     Harbor  c     2027-03-13    25:10:00
      2027-03-14  01:45:00 EST  N1     Harbor  f     2027-03-12    49:45:00

      4 departures

      """
    expect run_command("board feed MARKET 2027-03-13T23:00 2027-03-14T02:30")
      == CommandResult { stdout }
  })
}

test "a board has the refusals, notes and exit codes of a timetable" with scenarios {
  id: Str = each("MARKET", "E1", "S9")
  with_night_owl(() => {
    add_lines("stops.txt", ["E1,North Door,40.7503,-73.9903,2,{each("CENTRAL", "")}"])
    write_file("feed/frequencies.txt", "?")
    listed = run_command("departures feed {id} 2027-01-15")
    outcome = run_command("board feed {id} 2027-01-15T00:00 2027-01-16T00:00")
    expect outcome.exit_code == listed.exit_code and outcome.stderr == listed.stderr
    expect outcome.stdout.is_empty() == (id != "MARKET")
  })
}

test "a board has each call's own route name, destination and notes" with scenarios {
  with_night_owl(() => {
    vary_calls_at_market()
    stdout = """
      Market Street (MARKET), from Friday 2027-01-15 01:10 until Saturday 2027-01-16 00:00

      Date        Clock          Route      To                     Trip     Service date  Time       Notes
      2027-01-15  01:10:00 EST   Night Owl  Harbor                 owl      2027-01-14    25:10:00
      2027-01-15  06:12:00 EST   10         Harbor via Mill        early    2027-01-15    06:12:00   phone for pickup
      2027-01-15  ~17:12:30 EST  10         Central Station Bay 1  inbound  2027-01-15    ~17:12:30  after 17:00:00; before 17:25:00; on request
      2027-01-15  23:50:00 EST   10         Harbor                 late     2027-01-15    23:50:00   approximate

      4 departures

      """
    expect run_command("board feed MARKET 2027-01-15T01:10 2027-01-16T00:00")
      == CommandResult { stdout }
  })
}
