// Tries each column that's checked, with values on both sides of its limits.
import time { Date }
import ./feed
import ./layout
import ./problems { File }
import ./samples { file_of, problems_with, sample, sample_lines }

// Returns the lines with `names` in place of `column`, or at the end if it's absent. Under each
// name, `value_for` gives the value from the row's number and what it had in that column.
fn rewrite_column(
  lines: [Text],
  column: Str,
  names: [Text],
  value_for: fn(Int, Str) -> Text,
) -> List<Text> {
  var rows = lines.map(line => line.split(',').map(cell => copy cell))
  position = rows[0].find_where(name => name == column) else rows[0].size
  for number, edit row in rows {
    had = if position < row.size { row.remove(position) } else { "" }
    for at, name in names {
      row.insert(position + at, if number == 0 { copy name } else { value_for(number, had) })
    }
  }

  rows.map(row => row.join(","))
}

// Returns the sample feed's problems once the first row of `file` has this value.
fn problems_of(file: File, column: Str, value: Str) -> List<Text> {
  lines = rewrite_column(sample_lines(file), column, [copy column], (number, had) => {
    if number == 1 { value } else { had }
  })

  problems_with(file, lines)
}

// The values are separated by spaces. Each bad one has to be one error, which names it.
fn expect_limits(file: File, column: Str, good: Str, bad: Str) {
  for value in good.words() { expect problems_of(file, column, value) == [] }
  for value in bad.words() {
    start = "{file.file_name}:2: error: {column} \"{value}\" isn't "
    expect problems_of(file, column, value).map(text => copy text.first_bytes(start.size))
      == [start]
  }
}

test "numbered choices" {
  expect_limits(:stops, "wheelchair_boarding", "0 1 2", "-1 3 yes")
  expect_limits(:trips, "direction_id", "0 1", "-1 2 north")
  for column in ["wheelchair_accessible", "bikes_allowed"] {
    expect_limits(:trips, column, "0 1 2", "-1 3 1.0")
  }

  for column in ["pickup_type", "drop_off_type"] {
    expect_limits(:stop_times, column, "0 1 2 3", "-1 4")
  }

  expect_limits(:stop_times, "timepoint", "0 1", "-1 2")
  for column in "monday tuesday wednesday thursday friday saturday sunday".words() {
    expect_limits(:calendar, column, "0 1", "-1 2 true")
  }

  expect_limits(:calendar_dates, "exception_type", "1 2", "0 3")
  expect_limits(:routes, "route_type", "0 1 2 3 4 5 6 7 11 12 100 1799", "-1 8 10 13 99 1800")
}

test "numbers and colors" {
  expect_limits(:stops, "stop_lat", "-90 90 0.5", "-90.01 90.01 inf north")
  expect_limits(:stops, "stop_lon", "-180 180 0.5", "-180.01 180.01 inf")
  expect_limits(:routes, "route_sort_order", "0 100000", "-1 1.5")
  for column in ["route_color", "route_text_color"] {
    expect_limits(:routes, column, "000000 fFfFfF", "fff 0000000 00000g +00000")
  }
}

test "dates and times" {
  expect_limits(:calendar, "start_date", "20240229 20271231", "20230229 20261301 2027011 020270101")
  expect_limits(:calendar, "end_date", "20270101 99991231", "20270431 20280100 2027-1-1")
  expect_limits(:calendar_dates, "date", "20000229", "21000229 +2027011")
  expect_limits(:stop_times, "arrival_time", "0:00:00 008:00:00", "8:00 0:60:00 0008:00:00")
  expect_limits(:stop_times, "departure_time", "8:09:59", "8:00:60 8:0:00")
}

test "URLs and time zones" {
  for (file, column) in [
    (File.agency, "agency_url"),
    (:stops, "stop_url"),
    (:routes, "route_url"),
  ] {
    expect_limits(file, column, "http://a.example https://a.example/b", "a.example ftp://a.example")
  }

  for (file, column) in [(File.agency, "agency_timezone"), (:stops, "stop_timezone")] {
    expect_limits(file, column, "UTC Asia/Kolkata", "Paris +01:00")
  }
}

table required_columns(file: File) -> Str {
  :agency         => "agency_name agency_url agency_timezone"
  :stops          => "stop_id"
  :routes         => "route_id route_type"
  :calendar       => "service_id monday tuesday wednesday thursday friday saturday sunday start_date end_date"
  :calendar_dates => "service_id date exception_type"
  :trips          => "route_id service_id trip_id"
  :stop_times     => "trip_id stop_sequence stop_id"
}

test "a required column has to be there, and has to have a value" {
  file = each(File.all)
  for column in required_columns(file).words() {
    expect problems_of(file, column, "").has("{file.file_name}:2: error: {column} is missing")

    lines = rewrite_column(sample_lines(file), column, ["other"], (_, had) => had)
    expect problems_with(file, lines)
      == ["{file.file_name}:1: error: the column {column} is missing"]
  }
}

// All that GTFS gives the file, whether or not the program reads them.
fn gtfs_columns(file: File) -> List<Text> {
  others: Str = match file {
    :agency => """
      agency_id agency_lang agency_phone agency_fare_url agency_email cemv_support
      """
    :stops => """
      stop_code stop_name tts_stop_name stop_desc stop_lat stop_lon zone_id stop_url location_type
      parent_station stop_timezone wheelchair_boarding level_id platform_code stop_access
      """
    :routes => """
      agency_id route_short_name route_long_name route_desc route_url route_color route_text_color
      route_sort_order continuous_pickup continuous_drop_off network_id cemv_support
      """
    :calendar | :calendar_dates => ""
    :trips => """
      trip_headsign trip_short_name direction_id block_id shape_id wheelchair_accessible
      bikes_allowed cars_allowed
      """
    :stop_times => """
      arrival_time departure_time location_group_id location_id stop_headsign
      start_pickup_drop_off_window end_pickup_drop_off_window pickup_type drop_off_type
      continuous_pickup continuous_drop_off shape_dist_traveled timepoint pickup_booking_rule_id
      drop_off_booking_rule_id
      """
  }

  "{required_columns(file)} {others}".words().map(word => copy word)
}

data Outcome { problems: List<Text>, timetable: Text? }

// What the sample feed gives once `file` has these `names` in place of `column`, with `value` under
// each. Its route names its agency and has no name, so that each column that's read matters.
fn outcome_with(file: File, column: Str, names: [Text], value: Str) -> Outcome {
  route: List<Text> = ["route_id,route_type,agency_id", "R,3,A"]
  lines = if file is :routes { route } else { sample_lines(file) }
  var files = sample()
  files[:routes] = file_of(route)
  files[file] = file_of(rewrite_column(lines, column, names, (_, _) => value))
  loaded = feed.read(files)
  Outcome {
    problems: loaded.problems.found.map(problem => problem.text()),
    timetable: layout.stop_timetable(loaded, "S1", Date { year: 2027, month: 1, day: 15 }),
  }
}

// This keeps each reader's `check_capitals_of` in step with what it reads. It takes a column to be
// read if its values can change what the program prints.
test "wrong capitals are one error in each column that's read, and change nothing else" {
  file = each(File.all)
  for column in gtfs_columns(file) {
    absent = outcome_with(file, column, [], "")
    rightly_named = outcome_with(file, column, [column], "?")
    is_read =
      ["A", "S1", ""].any(value => outcome_with(file, column, [column], value) != rightly_named)
    upper = column.upper_ascii()
    mixed = upper.first_bytes(1) + column.last_bytes(column.size - 1)
    expect outcome_with(file, column, [upper, column], "?") == rightly_named

    missing = "{file.file_name}:1: error: the column {column} is missing"
    for (first, second) in [(upper, mixed), (mixed, upper)] {
      misnamed = outcome_with(file, column, [first, second], "?")
      report = "{missing}, but the header has \"{first}\""
      expect misnamed.problems.count(text => text == report) == if is_read { 1 } else { 0 }
      expect misnamed.problems.filter(text => text != report)
        == absent.problems.filter(text => text != missing)
      expect misnamed.timetable == absent.timetable
    }
  }
}
