import ./samples { file_of, problems_in, problems_with, sample }

const header = "agency_id,agency_name,agency_url,agency_timezone"

test "a lone agency needs no ID" {
  expect problems_with(:agency, [header, ",Metro,http://metro.example,UTC"]).is_empty()
}

test "there has to be an agency" {
  expect problems_with(:agency, [header]) == ["agency.txt: error: the file has no agencies"]
}

test "bad values" {
  expect problems_with(:agency, [header, "A,,metro.example,Mars/Olympus"]) == [
    "agency.txt:2: error: agency_name is missing",
    `agency.txt:2: error: agency_url "metro.example" isn't an http or https URL`,
    `agency.txt:2: error: agency_timezone "Mars/Olympus" isn't a time zone, such as Europe/Paris`,
  ]
}

test "several agencies need their own IDs and one time zone, and each route has to name one" {
  expect problems_with(:agency, [
    header,
    ",Metro,http://metro.example,Europe/Paris",
    "B,Bus,http://bus.example,Europe/Paris",
    "B,Boat,http://boat.example,Europe/Oslo",
    "C,Tram,http://tram.example,Europe/Paris",
  ])
    == [
      "agency.txt:2: error: agency_id is missing, and the feed has several agencies",
      `agency.txt:4: error: agency_id "B" is already defined on line 3`,
      `agency.txt:4: error: agency_timezone "Europe/Oslo" isn't the first agency's`,
      "routes.txt:2: error: agency_id is missing",
    ]
}

fn problems_without_ids(agencies: Size) -> List<Text> {
  var files = sample()
  rows = "Metro,http://metro.example,UTC\n".repeat(agencies)
  files[:agency] = file_of(["agency_name,agency_url,agency_timezone", rows])
  files[:routes] = file_of(["route_id,route_short_name,route_type,agency_id", "R,10,3,A"])
  problems_in(files)
}

test "several agencies with no ID column are one error, however many routes name one" {
  expect problems_without_ids(2)
    == ["agency.txt:1: error: the column agency_id is missing, and the feed has several agencies"]
}

test "a lone agency needs no ID column, so a route that names one is wrong" {
  expect problems_without_ids(1) == [`routes.txt:2: error: agency_id "A" isn't in agency.txt`]
}

test "several agencies whose ID column has wrong capitals are one error too" {
  var files = sample()
  rows = "A,Metro,http://metro.example,UTC\nB,Bus,http://bus.example,UTC"
  files[:agency] = file_of([header.replace("agency_id", "Agency_ID"), rows])
  files[:routes] = file_of(["route_id,route_short_name,route_type,agency_id", "R,10,3,A"])
  expect problems_in(files)
    == [`agency.txt:1: error: the column agency_id is missing, but the header has "Agency_ID"`]
}
