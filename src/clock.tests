import tzdata

fn in_new_york(date: Str, time: Str) -> Text {
  text(
    tzdata.load("America/New_York") else panic("that's a zone"),
    Date.parse(date) else panic("that's a date"),
    service_time.parse(time) else panic("that's a time"),
  )
}

test "an ordinary night" {
  date: Str = each("2027-01-15", "2027-07-15", "0000-01-01", "9999-12-31")
  expect in_new_york(date, "00:00:00") == "00:00:00"
  expect in_new_york(date, "23:59:59") == "23:59:59"
  expect in_new_york(date, "24:00:00") == "00:00:00 +1 day"
  expect in_new_york(date, "25:10:00") == "01:10:00 +1 day"
  expect in_new_york(date, "999:59:59") == "15:59:59 +41 days"
}

test "the clocks go forward at 02:00 on 14 March 2027" {
  expect in_new_york("2027-03-13", "25:59:59") == "01:59:59 +1 day"
  expect in_new_york("2027-03-13", "26:00:00") == "03:00:00 EDT +1 day"
  expect in_new_york("2027-03-14", "00:30:00") == "23:30:00 EST -1 day"
  expect in_new_york("2027-03-14", "03:00:00") == "03:00:00"
}

test "the clocks go back at 02:00 on 7 November 2027" {
  expect in_new_york("2027-11-06", "25:10:00") == "01:10:00 +1 day"
  expect in_new_york("2027-11-06", "26:10:00") == "01:10:00 EST +1 day"
  expect in_new_york("2027-11-07", "00:10:00") == "01:10:00 EDT"
  expect in_new_york("2027-11-07", "01:10:00") == "01:10:00"
}
