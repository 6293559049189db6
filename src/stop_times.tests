import ./samples { problems_with, stop_times_header }

// The rows start on line 2.
fn problems_of(rows: [Text]) -> List<Text> {
  problems_with(:stop_times, [stop_times_header, rows.join("\n")])
}

test "rows may be in any order, with gaps in the sequence and untimed stops" {
  expect problems_of(["T,10,S3,25:00:00,25:00:00", "T,9,S2,,", "T,0,S1,9:00:00,9:00:00"]).is_empty()
}

test "bad values and references" {
  expect problems_with(:stop_times, [
    "{stop_times_header},pickup_type,timepoint",
    "T,1,S9,08:00:00,8am,4,",
    "T,2,S2,,,,1",
    "T,-3,S2,08:05:00,08:05:00,,",
    "T,4,S3,08:10:00,,,",
    "U,1,,08:10:00,08:10:00,,",
  ])
    == [
      `stop_times.txt:2: error: stop_id "S9" isn't in stops.txt`,
      `stop_times.txt:2: error: departure_time "8am" isn't a time written as HH:MM:SS`,
      `stop_times.txt:2: error: pickup_type "4" isn't a number from 0 to 3`,
      "stop_times.txt:3: error: timepoint is 1, but the stop has no times",
      `stop_times.txt:4: error: stop_sequence "-3" isn't a whole number`,
      "stop_times.txt:5: warning: only one of arrival_time and departure_time is given, so it stands for both",
      `stop_times.txt:6: error: trip_id "U" isn't in trips.txt`,
      "stop_times.txt:6: error: stop_id is missing",
    ]
}

test "a trip needs times at both ends, and its own sequence number for each stop" {
  expect problems_of(["T,3,S3,,", "T,2,S2,08:00:00,08:00:00", "T,1,S1,,", "T,2,S2,,"]) == [
    "stop_times.txt:2: error: the trip's last stop has no times",
    "stop_times.txt:4: error: the trip's first stop has no times",
    "stop_times.txt:5: error: stop_sequence 2 is already used for this trip on line 3",
  ]
}

test "a trip that goes nowhere is an error" {
  expect problems_of([each("", "T,1,S1,08:00:00,08:00:00")])
    == [`trips.txt:2: error: trip_id "T" has fewer than two stop times`]
}

test "a trip can't call at a whole station" {
  expect problems_with(:stops, [
    "stop_id,stop_name,stop_lat,stop_lon,location_type",
    "S1,First,0,0,1",
    "S2,Second,0,0,0",
  ])
    == [
      `stops.txt:2: warning: station "S1" has no platforms`,
      `stop_times.txt:2: error: stop_id "S1" is a station, not a stop or platform`,
    ]
}

test "nor at any other part of one" {
  (code, parent, noun): (Int, Str, Str) =
    each((2, "HUB", "an entrance"), (3, "HUB", "a generic node"), (4, "S2", "a boarding area"))
  expect problems_with(:stops, [
    "stop_id,stop_name,stop_lat,stop_lon,location_type,parent_station",
    "S1,First,0,0,{code},{parent}",
    "S2,Second,0,0,0,HUB",
    "HUB,Hub,0,0,1,",
  ]) == ["stop_times.txt:2: error: stop_id \"S1\" is {noun}, not a stop or platform"]
}

test "either time alone gets a warning" {
  expect problems_of(["T,1,S1,{each(",08:00:00", "08:00:00,")}", "T,2,S2,09:00:00,09:00:00"]) == [
    "stop_times.txt:2: warning: only one of arrival_time and departure_time is given, so it stands for both",
  ]
}

test "bad times at a trip's end aren't reported as missing too" {
  expect problems_of(["T,1,S1,08:00:00,08:00:00", "T,2,S2,soon,later"]) == [
    `stop_times.txt:3: error: arrival_time "soon" isn't a time written as HH:MM:SS`,
    `stop_times.txt:3: error: departure_time "later" isn't a time written as HH:MM:SS`,
  ]
}
