import ./feed
import ./problems { File }
import ./samples { calendar_header, file_of, problems_in, problems_with, sample }

const dates_header = "service_id,date,exception_type"

// Returns the days of January 2027 on which the service X runs. The 4th is a Monday.
fn january(patterns: List<Text>, exceptions: List<Text>) -> List<Int> {
  var files = sample()
  files[:calendar] = file_of([calendar_header, patterns.join("\n")])
  files[:calendar_dates] = file_of([dates_header, exceptions.join("\n")])
  calendar = feed.read(files).calendar
  var days = List<Int>()
  for day in 1..=31 {
    if calendar.runs("X", Date.of(2027, 1, day) else panic("January has 31 days")) {
      days.push(day)
    }
  }

  days
}

test "each column is its own day of the week" {
  day = each(0..7)
  flags = List.filled_by(7, at => if at == day { "1" } else { "0" }).join(",")
  expect january(["X,{flags},20270104,20270117"], []) == [4 + day, 11 + day]
}

test "both ends of the range are included" {
  expect january(["X,1,1,1,1,1,1,1,20270105,20270107"], []) == [5, 6, 7]
  expect january(["X,1,1,1,1,1,1,1,20270105,20270105"], []) == [5]
  expect january(["X,0,0,0,0,0,0,1,00000101,99991231"], []) == [3, 10, 17, 24, 31]
}

test "exceptions override the pattern, even outside its range" {
  exceptions: List<Text> = ["X,20270111,2", "X,20270109,1", "X,20270130,1", "Y,20270104,2"]
  expect january(["X,1,0,0,0,0,0,0,20270101,20270120"], exceptions) == [4, 9, 18, 30]
}

test "a service can be made of exceptions alone" {
  expect january([], ["X,20270120,1", "X,20270102,1", "X,20270103,2"]) == [2, 20]
  expect january([], []).is_empty()
}

test "where rows conflict, the first counts" {
  patterns: List<Text> = ["X,1,0,0,0,0,0,0,20270101,20270112", "X,1,1,1,1,1,1,1,20270101,20270131"]
  expect january(patterns, ["X,20270104,2", "X,20270104,1"]) == [11]
}

test "a pattern may last a single day, but can't end the day before it starts" {
  expect problems_with(:calendar, [calendar_header, "WK,1,1,1,1,1,0,0,20270105,20270105"])
    .is_empty()
  expect problems_with(:calendar, [calendar_header, "WK,1,1,1,1,1,0,0,20270101,20261231"])
    == ["calendar.txt:2: error: end_date is before start_date"]
}

test "a bad flag counts as 0, and a bad pattern or exception is left out" {
  expect january(["X,2,,yes,1,0,0,0,20270104,20270110"], []) == [7]
  expect january(["X,1,1,1,1,1,1,1,{each("20270100,20270131", "20270101,")}"], ["X,20270109,1"])
    == [9]
  expect january([], ["X,20270104,3", "X,20270104,1", "X,20270105,", "X,2027016,1"]) == [4]
}

test "bad patterns" {
  expect problems_with(:calendar, [
    calendar_header,
    "WK,1,1,1,1,1,2,,20270102,20270101",
    "WK,1,1,1,1,1,0,0,2027-01-01,20270229",
  ])
    == [
      `calendar.txt:2: error: saturday "2" isn't 0 or 1`,
      "calendar.txt:2: error: sunday is missing",
      "calendar.txt:2: error: end_date is before start_date",
      `calendar.txt:3: error: service_id "WK" is already defined on line 2`,
      `calendar.txt:3: error: start_date "2027-01-01" isn't a date written as YYYYMMDD`,
      `calendar.txt:3: error: end_date "20270229" isn't a date written as YYYYMMDD`,
    ]
}

test "bad exceptions" {
  expect problems_with(:calendar_dates, [
    dates_header,
    "WK,20280229,1",
    "WK,20280229,2",
    ",,0",
    "wk,20270118,2",
  ])
    == [
      `calendar_dates.txt:3: error: service_id "WK" already has an exception on 2028-02-29`,
      "calendar_dates.txt:4: error: service_id is missing",
      "calendar_dates.txt:4: error: date is missing",
      `calendar_dates.txt:4: error: exception_type "0" isn't 1 (added) or 2 (removed)`,
      `calendar_dates.txt:5: error: service_id "wk" has no weekly pattern to remove 2027-01-18 from`,
    ]
}

test "a missing service_id column is one error, even if the other file has its own" {
  var files = sample()
  files[:calendar_dates] = file_of([dates_header, "EXTRA,20270109,1"])
  files[:trips] = file_of(["route_id,service_id,trip_id", "R,{each("WK", "EXTRA")},T"])
  file: File = each(:calendar, :calendar_dates)
  files[file] = files[file].replace("service_id", "service")
  expect problems_in(files) == ["{file.file_name}:1: error: the column service_id is missing"]
}

test "a missing or empty calendar file hides no broken reference" {
  var files = sample()
  files[:trips] = file_of(["route_id,service_id,trip_id", "R,SUN,T"])
  file: File = each(:calendar, :calendar_dates)
  if each(true, false) { files[file] = [] } else { files.swap_remove(file) }
  expect problems_in(files)
    .has(`trips.txt:2: error: service_id "SUN" isn't in calendar.txt or calendar_dates.txt`)
}

test "a calendar file that can't be read is one error, and no service is said to be missing" {
  var files = sample()
  files[:calendar_dates] = file_of([dates_header, "EXTRA,20270109,1", "WK,20270118,2"])
  files[:trips] = file_of(["route_id,service_id,trip_id", "R,EXTRA,T"])
  file: File = each(:calendar_dates, :calendar)
  files[file] = files[file].replace("\n", "\r")
  expect problems_in(files)
    == ["{file.file_name}:1: error: the header isn't valid CSV: a CR isn't followed by an LF"]
}

// The ranges are small, so that rows often share a service or a day.
type Pick = Int where 0 <= it <= 2
type Day = Int where 1 <= it <= 6
data Change { service: Pick, day: Day, is_added: Bool }
type Changes = List<Change> where it.size <= 8

test "a removal from a service with no pattern is an error, unless a date is added to it" (
  has_pattern: [Bool; 3],
  changes: Changes,
) {
  var weeks: List<Text> = [calendar_header], dates: List<Text> = [dates_header]
  for service in 0..3 {
    if has_pattern[service] { weeks.push("V{service},1,1,1,1,1,0,0,20270101,20271231") }
  }

  // The first row for a service and a day counts.
  var counted = Map<(Pick, Day), (Int, Bool)>()
  for change in changes {
    dates.push("V{change.service},2027010{change.day},{if change.is_added { 1 } else { 2 }}")
    _ = counted.get_or_insert((change.service, change.day), (dates.size, change.is_added))
  }

  var expected = List<Text>()
  for (service, day), (line, is_added) in counted {
    if is_added or has_pattern[service] { continue }
    ever_runs = counted.any((key, row) => key.0 == service and row.1)
    expected.push(
      "calendar_dates.txt:{line}: {if ever_runs { "warning" } else { "error" }}: "
        + "service_id \"V{service}\" has no weekly pattern to remove 2027-01-0{day} from"
    )
  }

  var files = sample()
  files[:calendar] = file_of(weeks)
  if weeks.size == 1 and each(true, false) { files.swap_remove(:calendar) }
  files[:calendar_dates] = file_of(dates)
  expect problems_in(files).filter(text => text.contains("no weekly pattern")) == expected
}
