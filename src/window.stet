// The two clock times that a board lies between.
import time { Date, TimeOfDay }
import zone { LocalTime }

const max_days = 7

// It includes `from`, and not `to`.
pub data Window { from: LocalTime, to: LocalTime }

pub table Mistake | message: LogLine {
  bad_time        | "FROM and TO have to be real dates with times, as in 2027-01-15T23:00"
  not_later       | "TO has to be later than FROM"
  too_long        | "TO's date can be at most seven days after FROM's"
}

pub fn parse(from_text: Str, to_text: Str) -> Window {
  claim succeeds
    == (parse_time(from_text) is some(start)
      and parse_time(to_text) is some(end)
      and start.date.at(start.time) < end.date.at(end.time)
      and time.days_between(start.date, end.date) <= 7)

  claim if succeeds {
    parse_time(from_text) == result.from and parse_time(to_text) == result.to
  }

  from = parse_time(from_text) else fail Mistake.bad_time
  to = parse_time(to_text) else fail Mistake.bad_time
  if (to.date, to.time) <= (from.date, from.time) { fail Mistake.not_later }
  if time.days_between(from.date, to.date) > max_days { fail Mistake.too_long }
  Window { from, to }
}

fn parse_time(text: Str) -> LocalTime? {
  (date, some(clock)) = text.cut('T') else return none
  if clock.size != "HH:MM".size { return none }
  LocalTime { date: try Date.parse(date), time: try TimeOfDay.parse(clock) }
}

// A window that ends at midnight has none of the date that starts then.
pub fn Window.dates(self) -> List<Date> {
  @from.date.through(@to.date).filter(date => date.start_of_day() < @to.date.at(@to.time))
}
