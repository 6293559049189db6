// The kinds of value that several files have.
import tzdata
import url
import ./sheet { Sheet }

pub fn whole_number(text: Str) -> Int? { text.parse_digits(10) }

// Reads one of GTFS's numbered choices, which may be empty.
pub fn choice(edit sheet: Sheet, column: Str, low: Int, high: Int) -> Int? {
  text = sheet.text(column)
  if text.is_empty() { return none }
  if whole_number(text) is some(number) and low <= number <= high { return number }

  expected = if high == low + 1 { "{low} or {high}" } else { "a number from {low} to {high}" }
  sheet.error("{column} \"{text}\" isn't {expected}")
  none
}

const zone_names: Set<Text> = Set.of(tzdata.names())

// Returns just the name, since loading a zone is too slow to do for each row.
pub fn zone_name(edit sheet: Sheet, column: Str) -> Text? {
  sheet.optional(column, "a time zone, such as Europe/Paris", name => known_zone(name))
}

fn known_zone(name: Str) -> Text? {
  if zone_names.has(name) { name } else { none }
}

pub fn check_url(edit sheet: Sheet, column: Str) {
  _ = sheet.optional(column, "an http or https URL", text => web_host(text))
}

fn web_host(text: Str) -> Text? {
  parts = try url.parse(text)
  scheme = try parts.normalized_scheme()
  host = try parts.normalized_host()
  if scheme is "http" | "https" and not host.is_empty() { host } else { none }
}

expect whole_number("007") == 7
expect whole_number(each("-1", "+1", "1.0", "", "9223372036854775808")) is none
expect web_host("HTTPS://Metro.example/a?b") == "metro.example"
expect web_host(each("metro.example", "ftp://metro.example", "http://")) is none
