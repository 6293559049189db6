import tasks
import ./feed
import ./samples { file_of, sample, stop_times_header }
import ./trips { Call }

// Returns the visits to S2 on a day of January 2027. The trips A to C run from Monday to Friday.
fn visits_on(day: Int, rows: [Text]) -> List<(Text, When)> {
  var files = sample()
  files[:trips] = file_of(["route_id,service_id,trip_id", "R,WK,A", "R,WK,B", "R,WK,C"])
  files[:stop_times] = file_of([stop_times_header, rows.join("\n")])
  loaded = feed.read(files)
  date = Date.of(2027, 1, day) else panic("that's a day in January")
  visits(loaded.trips, loaded.calendar, Set.of(["S2"]), date)
    .map(visit => (copy loaded.trips[visit.trip].id, visit.when))
}

test "an after-midnight trip stays on its service date, after the late evening's" {
  rows: List<Text> = ["A,1,S2,25:10:00,25:10:00", "B,1,S2,23:00:00,23:00:00", "C,1,S2,,5:00:00"]
  expect visits_on(15, rows) == [("C", :at(18_000)), ("B", :at(82_800)), ("A", :at(90_600))]
  expect visits_on(16, rows).is_empty()
}

test "a loop is listed each time that it calls, and ties keep the order of trips.txt" {
  expect visits_on(4, ["B,1,S2,,0:00:10", "A,1,S2,0:00:01,0:00:10", "A,2,S1,,", "A,3,S2,0:00:30,"])
    == [("A", :at(10)), ("B", :at(10)), ("A", :at(30))]
}

test "an untimed stop goes after its trip's previous time" {
  expect visits_on(4, [
    "A,1,S1,0:00:05,0:00:10",
    "A,2,S3,,",
    "A,3,S2,,",
    "A,4,S1,0:00:40,0:00:50",
    "B,1,S2,,0:00:10",
    "C,1,S2,,0:00:11",
  ]) == [("B", :at(10)), ("A", :between(10, 40, 30)), ("C", :at(11))]
}

test "a trip with no times at all is still listed" {
  expect visits_on(4, ["A,1,S2,,"]) == [("A", :between(none, none, 0))]
}

test "an untimed stop lies between its trip's nearest times" {
  expect visits_on(4, [
    "A,1,S1,,0:00:01",
    "A,2,S3,,0:00:10",
    "A,3,S2,,",
    "A,4,S3,0:00:20,",
    "A,5,S1,0:00:30,",
  ]) == [("A", :between(10, 20, 15))]
}

test "an untimed first stop goes by its trip's next time" {
  expect visits_on(4, ["A,1,S2,,", "A,2,S1,0:00:20,", "B,1,S2,,0:00:10", "C,1,S2,,0:00:30"])
    == [("B", :at(10)), ("A", :between(none, 20, 20)), ("C", :at(30))]
}

test "estimates count calls from a departure to the next arrival, and are rounded down" {
  expect visits_on(4, [
    "A,1,S1,0:00:01,0:00:10",
    "A,2,S2,,",
    "A,90,S2,noon,",
    "A,91,S1,0:00:21,0:00:30",
    "A,92,S2,,",
    "A,99,S1,0:00:31,0:00:50",
  ]) == [("A", :between(10, 21, 13)), ("A", :between(10, 21, 17)), ("A", :between(30, 31, 30))]
}

test "the estimate is the earlier time if the later one is missing or runs backward" {
  expect visits_on(4, ["A,1,S1,,0:00:30", "A,2,S2,,", "A,3,S1,0:00:10,0:00:40", "A,4,S2,,"])
    == [("A", :between(30, 10, 30)), ("A", :between(40, none, 40))]
}

test "a long trip is listed quickly, however its untimed stops lie" {
  // For each stretch of 50,000 calls, whether they're timed, and whether they're at S2.
  stretches: List<(Bool, Bool)> = each(
    [(false, true)],
    [(true, true)],
    [(false, false), (false, true)],
    [(false, true), (false, false)],
    [(true, false), (false, true), (true, true)],
  )
  var loaded = feed.read(sample()), calls = List<Call>()
  for (is_timed, is_here) in stretches {
    time: ServiceTime? = if is_timed { 3600 } else { none }
    stop_id: Text = if is_here { "S2" } else { "S1" }
    calls.grow_by(50_000, Call { line: 2, sequence: 0, stop_id, arrival: time, departure: time })
  }

  loaded.trips[0].calls = calls
  count = tasks.isolated(limits: tasks.Limits { cpu: :total(2s) }, () => {
    visits(loaded.trips, loaded.calendar, Set.of(["S2"]), Date {
      year: 2027,
      month: 1,
      day: 4,
    }).size
  })

  expect count == 50_000 * stretches.count(((_, is_here)) => is_here)
}
