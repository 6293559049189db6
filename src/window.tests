test "a time is written in exactly one way" {
  bad: Str = each(
    "",
    "2027-01-15",
    "2027-01-15T",
    "2027-01-15 23:00",
    "2027-01-15t23:00",
    "20270115T23:00",
    "2027-1-15T23:00",
    "2027-02-29T23:00",
    "+027-01-15T23:00",
    " 2027-01-15T23:00",
    "2027-01-15T24:00",
    "2027-01-15T23:60",
    "2027-01-15T9:00",
    "2027-01-15T 9:00",
    "2027-01-15T+9:00",
    "2027-01-15T9:000",
    "2027-01-15T23.00",
    "2027-01-15T23:é",
    "2027-01-15T23:00Z",
    "2027-01-15T23:00:00",
  )
  expect parse(bad, "2027-01-16T02:00") fails :bad_time
  expect parse("2027-01-14T02:00", bad) fails :bad_time
}

test "every date and minute is read" (date: Date, hour: time.Hour, minute: time.MinuteOrSecond) {
  expect parse_time("{date}T{hour.zero_pad(2)}:{minute.zero_pad(2)}")
    == LocalTime { date, time: TimeOfDay { hour, minute, second: 0, ms: 0 } }
}

test "TO is later than FROM, and its date at most seven days later" {
  expect parse("2027-12-28T10:00", each("2027-12-28T10:01", "2028-01-04T23:59")) succeeds
  expect parse("2027-12-28T10:00", each("2027-12-28T10:00", "2027-12-27T11:00")) fails :not_later
  expect parse("2027-12-28T23:59", each("2028-01-05T00:00", "9999-12-31T00:00")) fails :too_long
}

fn days(from: Str, to: Str) -> List<Int> { parse(from, to).dates().map(date => date.day) }

test "the dates leave out TO's only if it's at midnight" {
  expect days("2027-01-30T23:59", "2027-02-01T00:01") == [30, 31, 1]
  expect days("2027-01-30T23:59", "2027-02-01T00:00") == [30, 31]
  expect days("2027-01-30T00:00", "2027-01-30T00:01") == [30]
}
