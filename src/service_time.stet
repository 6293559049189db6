// Times as GTFS gives them, which count from the start of a service date and don't wrap at
// midnight.

pub const limit = 1000 * 3600

// Seconds, up to 999:59:59. GTFS writes two digits of hours, but the longest trains need three.
pub type ServiceTime = Int where 0 <= it < limit

// Reads HH:MM:SS, where the hours may have one to three digits.
pub fn parse(text: Str) -> ServiceTime? {
  (hours, some(rest)) = text.cut(':') else return none
  (minutes, some(seconds)) = rest.cut(':') else return none
  if hours.size > 3 { return none }
  (try hours.parse_digits(10)) * 3600 + (try sixtieths(minutes)) * 60 + (try sixtieths(seconds))
}

fn sixtieths(text: Str) -> Int? {
  number = try text.parse_digits(10)
  if text.size == 2 and number < 60 { number } else { none }
}

pub fn format(time: ServiceTime) -> Text {
  "{(time / 3600).zero_pad(2)}:{(time / 60 % 60).zero_pad(2)}:{(time % 60).zero_pad(2)}"
}

expect parse("25:10:00") == 90_600
expect parse("8:05:09") == 29_109
expect parse("999:59:59") == 3_599_999
expect parse(each("", "08:00", "08:60:00", "08:00:60", "8:5:00", ":00:00", "-1:00:00")) is none
expect parse(each("1000:00:00", "08:00:00:00", "08:00:00.5", "8:00:00 PM")) is none
expect format(90_600) == "25:10:00"
expect format(61) == "00:01:01"

test "a time reads back as it was" (time: ServiceTime) { expect parse(format(time)) == time }
