// Which dates a service runs on.
import time { Date }

// `days` starts with Monday.
pub data Weekly { days: [Bool; 7], first: Date, last: Date }
pub type Exception = added | removed

// What calendar.txt has for a service. A row with a bad date is `unusable`. It gives no dates, but
// still shows that the service was meant to have a pattern.
pub type Pattern = absent | unusable | weekly(Weekly)

pub type Service {
  pub readonly pattern: Pattern,
  pub readonly exceptions: Map<Date, Exception> = Map(),
  // This is asked for each removal, so searching the exceptions would be too slow.
  pub readonly has_added_date: Bool = false,
}
  claim @has_added_date == any date: Date { @exceptions.get(date) == :added }

pub fn Service.new(pattern: Pattern) -> Service { Service { pattern } }

pub spec fn Service.weekly(self) -> Weekly? {
  if @pattern is :weekly(weekly) { weekly } else { none }
}

// Returns false if the date already has an exception, which then stays.
pub fn Service.add_exception(edit self, date: Date, exception: Exception) -> Bool {
  claim result == not (old @exceptions).has(date)
  claim if result { @runs_on(date) == (exception is :added) }
  claim every other: Date {
    if other != date or not result { @runs_on(other) == (old self).runs_on(other) }
  }

  if @exceptions.has(date) { return false }
  @exceptions[date] = exception
  if exception is :added { @has_added_date = true }
  true
}

pub fn Service.runs_on(self, date: Date) -> Bool {
  claim if @exceptions.get(date) is some(exception) { result == (exception is :added) }
  claim if not @exceptions.has(date) {
    result
      == (@pattern is :weekly(weekly)
        and weekly.days[date.weekday() - 1]
        and not date < weekly.first
        and not date > weekly.last)
  }

  if @exceptions.get(date) is some(exception) { return exception is :added }
  :weekly(weekly) = @pattern else return false
  weekly.first <= date <= weekly.last and weekly.days[date.weekday() - 1]
}
