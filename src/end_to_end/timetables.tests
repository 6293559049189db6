// What `departures` prints.
import server/scenarios { CommandResult, run_command }
import ../main { with_night_owl }
import ./edits { add_lines, keep_first_lines, replace_in, vary_calls_at_market, write_lines }

test "an arrival is listed when it gets in, and a departure when it leaves" with scenarios {
  with_night_owl(() => {
    keep_first_lines("trips.txt", 5)
    write_lines("stop_times.txt", [
      "trip_id,arrival_time,departure_time,stop_id,stop_sequence,pickup_type",
      "owl,23:40:00,23:40:00,C2,1,",
      "owl,23:58:00,24:10:00,HARBOR,2,1",
      "owl,24:20:00,24:20:00,MARKET,3,",
      "early,06:00:00,06:00:00,C1,1,",
      "early,06:25:00,06:40:00,HARBOR,2,",
      "inbound,06:20:00,06:30:00,HARBOR,1,",
      "inbound,06:55:00,06:55:00,C1,2,",
      "late,23:45:00,23:45:00,C1,1,",
      "late,,24:05:00,HARBOR,2,",
    ])
    stdout = """
      Harbor (HARBOR), service date Friday 2027-01-15

      Time      Clock            Route  To               Trip     Notes
      06:25:00  06:25:00         10     Harbor           early    ends here
      06:30:00  06:30:00         10     Central Station  inbound
      23:58:00  23:58:00         N1     Harbor           owl      no pickup
      24:05:00  00:05:00 +1 day  10     Harbor           late     ends here

      1 departure, and 3 arrivals with no pickup

      """
    expect run_command("departures feed HARBOR 2027-01-15") == CommandResult { stdout }
  })
}

test "--estimate shows estimates, and sorts by them as by the feed's own times" with scenarios {
  with_night_owl(() => {
    add_lines("stops.txt", [
      "PARK,Park Avenue,40.7450,-73.9920,0,",
      "MILL,Mill Lane,40.7350,-73.9970,0,",
    ])
    add_lines("trips.txt", ["10,WEEKDAY,slow,Harbor", "N1,WEEKDAY,tie,Harbor"])
    add_lines("stop_times.txt", [
      "slow,23:30:00,23:45:00,C1,1",
      "slow,,,PARK,2",
      "slow,,,MILL,3",
      "slow,,,MARKET,50",
      "slow,24:10:01,24:30:00,HARBOR,60",
      "tie,24:03:45,24:03:45,MARKET,1",
      "tie,24:15:00,24:15:00,HARBOR,2",
    ])
    stdout = """
      Market Street (MARKET), service date Friday 2027-01-15

      Time       Clock             Route  To               Trip     Notes
      06:12:00   06:12:00          10     Harbor           early
      ~17:12:30  ~17:12:30         10     Central Station  inbound  after 17:00:00; before 17:25:00
      23:50:00   23:50:00          10     Harbor           late
      ~24:03:45  ~00:03:45 +1 day  10     Harbor           slow     after 23:45:00; before 24:10:01
      24:03:45   00:03:45 +1 day   N1     Harbor           tie
      25:10:00   01:10:00 +1 day   N1     Harbor           owl

      6 departures

      """
    expect run_command("departures --estimate feed MARKET 2027-01-15") == CommandResult { stdout }
    expect run_command("departures feed MARKET 2027-01-15 --estimate") == CommandResult { stdout }
  })
}

test "a timetable has each call's own route name, destination and notes" with scenarios {
  with_night_owl(() => {
    vary_calls_at_market()
    stdout = """
      Market Street (MARKET), service date Friday 2027-01-15

      Time      Clock            Route      To                     Trip     Notes
      06:12:00  06:12:00         10         Harbor via Mill        early    phone for pickup
      untimed                    10         Central Station Bay 1  inbound  after 17:00:00; before 17:25:00; on request
      23:50:00  23:50:00         10         Harbor                 late     approximate
      25:10:00  01:10:00 +1 day  Night Owl  Harbor                 owl

      4 departures

      """
    expect run_command("departures feed MARKET 20270115") == CommandResult { stdout }
  })
}

test "a station's timetable names its platforms, and follows a clock change" with scenarios {
  with_night_owl(() => {
    add_lines("calendar_dates.txt", ["WEEKDAY,20270313,1"])
    replace_in("stop_times.txt", ",25:", ",26:")
    stdout = """
      Central Station (CENTRAL), service date Saturday 2027-03-13

      Time      Clock                Stop  Route  To               Trip     Notes
      06:00:00  06:00:00             C1    10     Harbor           early
      17:25:00  17:25:00             C1    10     Central Station  inbound  ends here
      23:40:00  23:40:00             C1    10     Harbor           late
      26:00:00  03:00:00 EDT +1 day  C2    N1     Harbor           owl

      3 departures, and 1 arrival with no pickup

      """
    expect run_command("departures feed CENTRAL 2027-03-13") == CommandResult { stdout }
  })
}
