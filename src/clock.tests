import tzdata

fn in_new_york(date: Str, time: Str) -> Text {
  text(
    tzdata.load("America/New_York") else panic("that's a zone"),
    Date.parse(date) else panic("that's a date"),
    service_time.parse(time) else panic("that's a time"),
  )
}

test "an ordinary night" {
  date: Str = each("2027-01-15", "2027-07-15", "0000-01-01", "9999-12-31")
  expect in_new_york(date, "00:00:00") == "00:00:00"
  expect in_new_york(date, "23:59:59") == "23:59:59"
  expect in_new_york(date, "24:00:00") == "00:00:00 +1 day"
  expect in_new_york(date, "25:10:00") == "01:10:00 +1 day"
  expect in_new_york(date, "999:59:59") == "15:59:59 +41 days"
}

test "the clocks go forward at 02:00 on 14 March 2027" {
  expect in_new_york("2027-03-13", "25:59:59") == "01:59:59 +1 day"
  expect in_new_york("2027-03-13", "26:00:00") == "03:00:00 EDT +1 day"
  expect in_new_york("2027-03-14", "00:30:00") == "23:30:00 EST -1 day"
  expect in_new_york("2027-03-14", "03:00:00") == "03:00:00"
}

test "the clocks go back at 02:00 on 7 November 2027" {
  expect in_new_york("2027-11-06", "25:10:00") == "01:10:00 +1 day"
  expect in_new_york("2027-11-06", "26:10:00") == "01:10:00 EST +1 day"
  expect in_new_york("2027-11-07", "00:10:00") == "01:10:00 EDT"
  expect in_new_york("2027-11-07", "01:10:00") == "01:10:00"
}

fn first_in_utc(name: Str, wall: Str) -> Text {
  local = tzdata.load(name) else panic("that's a zone")
  parsed = zone.parse_iso8601(wall) else panic("that's a time")
  zone.format("%F %T", first_showing(local, parsed.local_time()))
}

test first_in_utc {
  "America/New_York", "2027-01-15T23:00"    => "2027-01-16 04:00:00"
  "America/New_York", "2027-03-14T01:59"    => "2027-03-14 06:59:00"
  "America/New_York", "2027-03-14T02:00"    => "2027-03-14 07:00:00"
  "America/New_York", "2027-03-14T02:30"    => "2027-03-14 07:00:00"
  "America/New_York", "2027-03-14T03:01"    => "2027-03-14 07:01:00"
  "America/New_York", "2027-11-07T01:00"    => "2027-11-07 05:00:00"
  "America/New_York", "2027-11-07T01:59"    => "2027-11-07 05:59:00"
  "America/New_York", "2027-11-07T02:00"    => "2027-11-07 07:00:00"
  "America/New_York", "0000-01-01T00:00"    => "0000-01-01 04:56:02"
  "America/Havana", "2026-03-08T00:00"      => "2026-03-08 05:00:00"
  "Australia/Lord_Howe", "2027-10-03T02:15" => "2027-10-02 15:30:00"
  "Pacific/Apia", "2011-12-30T08:00"        => "2011-12-30 10:00:00"
  "Pacific/Apia", "9999-12-31T23:59"        => "9999-12-31 10:59:00"
}
