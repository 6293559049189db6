// Which dates a service runs on.
import time { Date }

// `days` starts with Monday.
pub data Weekly { days: [Bool; 7], first: Date, last: Date }
pub type Exception = added | removed

pub type Service {
  pub readonly weekly: Weekly?,
  pub readonly exceptions: Map<Date, Exception> = Map(),
}

pub fn Service.new(weekly: Weekly?) -> Service { Service { weekly } }

// Returns false if the date already has an exception, which then stays.
pub fn Service.add_exception(edit self, date: Date, exception: Exception) -> Bool {
  claim result == not (old @exceptions).has(date)
  claim if result { @runs_on(date) == (exception is :added) }
  claim every other: Date {
    if other != date or not result { @runs_on(other) == (old self).runs_on(other) }
  }

  if @exceptions.has(date) { return false }
  @exceptions[date] = exception
  true
}

pub fn Service.runs_on(self, date: Date) -> Bool {
  claim if @exceptions.get(date) is some(exception) { result == (exception is :added) }
  claim if not @exceptions.has(date) {
    result
      == (@weekly is some(weekly)
        and weekly.days[date.weekday() - 1]
        and not date < weekly.first
        and not date > weekly.last)
  }

  if @exceptions.get(date) is some(exception) { return exception is :added }
  weekly = @weekly else return false
  weekly.first <= date <= weekly.last and weekly.days[date.weekday() - 1]
}
