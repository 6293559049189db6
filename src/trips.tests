import ./samples { problems_with }

test "bad values and references" {
  expect problems_with(:trips, [
    "route_id,service_id,trip_id,direction_id",
    "R,WK,T,1",
    "Q,SUN,T,2",
    ",,,",
  ])
    == [
      `trips.txt:3: error: trip_id "T" is already defined on line 2`,
      `trips.txt:3: error: route_id "Q" isn't in routes.txt`,
      `trips.txt:3: error: service_id "SUN" isn't in calendar.txt or calendar_dates.txt`,
      `trips.txt:3: error: direction_id "2" isn't 0 or 1`,
      "trips.txt:4: error: trip_id is missing",
      "trips.txt:4: error: route_id is missing",
      "trips.txt:4: error: service_id is missing",
    ]
}
