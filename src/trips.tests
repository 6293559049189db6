import ./samples { problems_with }

test "bad values and references" {
  expect problems_with(:trips, [
    "route_id,service_id,trip_id,direction_id",
    "R,WK,T,1",
    "Q,SUN,T,2",
    ",,,",
  ])
    == [
      `trips.txt:3: error: trip_id "T" is already defined on line 2`,
      `trips.txt:3: error: route_id "Q" isn't in routes.txt`,
      `trips.txt:3: error: service_id "SUN" isn't in calendar.txt or calendar_dates.txt`,
      `trips.txt:3: error: direction_id "2" isn't 0 or 1`,
      "trips.txt:4: error: trip_id is missing",
      "trips.txt:4: error: route_id is missing",
      "trips.txt:4: error: service_id is missing",
    ]
}

const broken_calls: List<Text> = [
  `stop_times.txt:2: error: trip_id "T" isn't in trips.txt`,
  `stop_times.txt:3: error: trip_id "T" isn't in trips.txt`,
]

test "a header with no rows is an error" {
  expect problems_with(:trips, ["route_id,service_id,trip_id{each("", "\n", "\r\n \r\n")}"])
    == ["trips.txt: error: the file has no trips"] + broken_calls
  expect problems_with(:trips, ["route_id,service_id"]) == [
    "trips.txt: error: the file has no trips",
    "trips.txt:1: error: the column trip_id is missing",
  ]
}

test "but a file with no usable header, or with only bad rows, has just its own errors" {
  expect problems_with(:trips, []) == ["trips.txt: error: the file is empty"]
  expect problems_with(:trips, [`"route_id,service_id`])
    == ["trips.txt:1: error: the header isn't valid CSV: a quote isn't closed"]
  expect problems_with(:trips, ["route_id,service_id,trip_id", "R,WK,"])
    == ["trips.txt:2: error: trip_id is missing"] + broken_calls
}
