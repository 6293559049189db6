import ./samples { problems_with }

test "bad values and references" {
  expect problems_with(:routes, [
    "route_id,agency_id,route_short_name,route_long_name,route_type,route_color",
    "R,A,,Crosstown,700,00ff7F",
    "R,,1,,3,",
    "Q,Z,,,8,#00ff7F",
    ",A,2,,,",
  ])
    == [
      `routes.txt:3: error: route_id "R" is already defined on line 2`,
      "routes.txt:4: error: route_short_name and route_long_name are both missing",
      `routes.txt:4: error: agency_id "Z" isn't in agency.txt`,
      `routes.txt:4: error: route_type "8" isn't a known route type`,
      `routes.txt:4: error: route_color "#00ff7F" isn't six hexadecimal digits`,
      "routes.txt:5: error: route_id is missing",
      "routes.txt:5: error: route_type is missing",
    ]
}

test "a missing ID column is one error, however many rows refer to it" {
  expect problems_with(:routes, ["route_short_name,route_type", "10,3"])
    == ["routes.txt:1: error: the column route_id is missing"]
}
