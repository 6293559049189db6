import ./samples { problems_with }

// The rows given start on line 4.
fn problems_adding(rows: List<Text>) -> List<Text> {
  start: List<Text> = [
    "stop_id,stop_name,stop_lat,stop_lon,location_type,parent_station",
    "S1,First,90,-180,,HUB",
    "S2,Second,-90,180,0,",
  ]
  problems_with(:stops, start + rows + ["HUB,Hub,0,0,1,"])
}

test "a station may come after its parts, and hidden parts need no name or position" {
  expect problems_adding(["E,Door,0,0,2,HUB", "N,,,,3,HUB", "B,,,,4,S1"]).is_empty()
}

test "bad values" {
  expect problems_adding(["A,,90.1,,,", "B,Odd,NaN,181,5,HUB", "S1,Again,0,0,,"]) == [
    "stops.txt:4: error: stop_name is missing",
    "stops.txt:4: error: stop_lon is missing",
    `stops.txt:4: error: stop_lat "90.1" isn't a latitude from -90 to 90`,
    `stops.txt:5: error: location_type "5" isn't a number from 0 to 4`,
    `stops.txt:5: error: stop_lat "NaN" isn't a latitude from -90 to 90`,
    `stops.txt:5: error: stop_lon "181" isn't a longitude from -180 to 180`,
    `stops.txt:6: error: stop_id "S1" is already defined on line 2`,
  ]
}

test "bad parents" {
  expect problems_adding([
    "A,a,0,0,0,X", "B,b,0,0,0,B", "C,c,0,0,1,HUB", "D,d,0,0,2,", "E,,,,4,HUB",
  ])
    == [
      `stops.txt:4: error: parent_station "X" isn't in stops.txt`,
      `stops.txt:5: error: parent_station "B" is a stop or platform, but has to be a station`,
      "stops.txt:6: error: a station can't have a parent_station",
      `stops.txt:6: warning: station "C" has no platforms`,
      "stops.txt:7: error: parent_station is missing",
      `stops.txt:8: error: parent_station "HUB" is a station, but has to be a stop or platform`,
    ]
}

test "an entrance needs a name and a position, and every part of a station needs a parent" {
  expect problems_adding(["E,,,,2,HUB", "N,,,,3,", "B,,,,4,", "X,,,,1,"]) == [
    "stops.txt:4: error: stop_name is missing",
    "stops.txt:4: error: stop_lat is missing",
    "stops.txt:4: error: stop_lon is missing",
    "stops.txt:5: error: parent_station is missing",
    "stops.txt:6: error: parent_station is missing",
    "stops.txt:7: error: stop_name is missing",
    "stops.txt:7: error: stop_lat is missing",
    "stops.txt:7: error: stop_lon is missing",
    `stops.txt:7: warning: station "X" has no platforms`,
  ]
}
