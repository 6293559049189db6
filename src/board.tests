import tzdata
import ./feed
import ./samples { calendar_header, file_of, sample, stop_times_header }
import ./window

// Lists the calls at S2 as "TRIP.POSITION SERVICE-DATE". The trips B and A run on every date.
fn listed(zone_name: Str, rows: [Text], from: Str, to: Str) -> List<Text> {
  var files = sample()
  files[:calendar] = file_of([calendar_header, "ALL,1,1,1,1,1,1,1,00000101,99991231"])
  files[:calendar_dates] = file_of(["service_id,date,exception_type", "ALL,20270601,2"])
  files[:trips] = file_of(["route_id,service_id,trip_id", "R,ALL,B", "R,ALL,A"])
  files[:stop_times] = file_of([stop_times_header, rows.join("\n")])
  loaded = feed.read(files)
  local = tzdata.load(zone_name) else panic("that's a zone")
  ends = window.parse(from, to)
  start = clock.first_showing(local, ends.from)
  end = clock.first_showing(local, ends.to)
  entries(loaded.trips, loaded.calendar, Set.of(["S2"]), local, start, end)
    .map(entry => "{loaded.trips[entry.visit.trip].id}.{entry.visit.call} {entry.date}")
}

test "a board includes its start, and not its end" {
  rows: List<Text> = ["A,1,S2,,7:59:59", "A,2,S2,,8:00:00", "A,3,S2,,8:59:59", "A,4,S2,,9:00:00"]
  expect listed("Asia/Tokyo", rows, "2027-01-15T08:00", "2027-01-15T09:00")
    == ["A.1 2027-01-15", "A.2 2027-01-15"]
}

test "a call is listed for each service date that its service runs on" {
  expect listed("UTC", ["A,1,S2,,25:00:00"], "2027-06-01T00:00", "2027-06-04T12:00")
    == ["A.0 2027-05-31", "A.0 2027-06-02", "A.0 2027-06-03"]
}

test "the service date may be 41 days earlier" {
  name: Str = each("UTC", "Pacific/Kiritimati", "Pacific/Pago_Pago")
  rows: List<Text> = ["A,1,S2,,999:59:59"]
  expect listed(name, rows, "2027-02-11T15:59", "2027-02-11T16:00") == ["A.0 2027-01-01"]
  expect listed(name, rows, "2027-02-12T00:00", "2027-02-13T00:00") == ["A.0 2027-01-02"]
  expect listed(name, ["A,1,S2,,984:00:00"], "2027-02-11T00:00", "2027-02-11T00:01")
    == ["A.0 2027-01-01"]
}

test "the service date may be the next day" {
  expect listed("America/New_York", ["A,1,S2,,0:30:00"], "2027-03-13T23:00", "2027-03-13T23:59")
    == ["A.0 2027-03-14"]
}

test "ties go by service date, then trips.txt, then stop_sequence, estimates or not" {
  rows: List<Text> = [
    "A,10,S2,,1:00:00",
    "A,9,S2,,",
    "A,8,S2,,1:00:00",
    "A,11,S2,,25:00:00",
    "B,1,S2,,1:00:00",
  ]
  expect listed("UTC", rows, "2027-01-15T01:00", "2027-01-15T01:01")
    == ["A.3 2027-01-14", "B.0 2027-01-15", "A.0 2027-01-15", "A.1 2027-01-15", "A.2 2027-01-15"]
}

test "the first and last dates have boards" {
  name: Str = each("UTC", "Asia/Tokyo", "America/New_York")
  rows: List<Text> = ["A,1,S2,,0:00:00", "A,2,S2,,23:58:00", "A,3,S2,,25:00:00"]
  expect listed(name, rows, "0000-01-01T00:00", "0000-01-02T00:00")
    == ["A.0 0000-01-01", "A.1 0000-01-01"]
  expect listed(name, rows, "9999-12-31T00:00", "9999-12-31T23:59")
    == ["A.0 9999-12-31", "A.2 9999-12-30", "A.1 9999-12-31"]
}
