// Puts services together from the rows of calendar.txt and calendar_dates.txt.
import time { Date }
import ./service { Exception, Service, Weekly }

// `weekly` is none if the row has a bad date.
pub data PatternRow { service_id: Text, weekly: Weekly? }
pub data ExceptionRow { service_id: Text, date: Date, exception: Exception }

// `patterns` and `exceptions` are all that was added, in the files' order.
pub type Services {
  by_id: Map<Text, Service> = Map(),
  pub readonly patterns: ProofOnly<List<PatternRow>> = proof_only([]),
  pub readonly exceptions: ProofOnly<List<ExceptionRow>> = proof_only([]),
}
  claim every id: Text { @by_id.get(id)?.weekly() == first_pattern(@patterns, id) }
  claim every id: Text {
    every date: Date {
      @by_id.get(id)?.exceptions.get(date) == first_exception(@exceptions, id, date)
    }
  }
  claim every id: Text {
    if @exceptions.size == 0 { @by_id.has(id) == @patterns.any(row => row.service_id == id) }
  }

spec fn first_pattern(rows: [PatternRow], id: Text) -> Weekly? {
  rows.first_where(row => row.service_id == id)?.weekly
}

spec fn first_exception(rows: [ExceptionRow], id: Text, date: Date) -> Exception? {
  rows.first_where(row => row.service_id == id and row.date == date)?.exception
}

pub spec fn Services.rows_say_runs(self, id: Text, date: Date) -> Bool {
  if first_exception(@exceptions, id, date) is some(exception) { return exception is :added }
  first_pattern(@patterns, id) is some(weekly)
    and weekly.first <= date <= weekly.last
    and weekly.days[date.weekday() - 1]
}

pub fn Services.new() -> Services {
  claim result.patterns.size == 0 and result.exceptions.size == 0

  Services {}
}

pub fn Services.add_pattern(edit self, service_id: Str, weekly: Weekly?) {
  proved require @exceptions.size == 0
  claim @patterns == old @patterns + [PatternRow { service_id, weekly }]
  claim @exceptions == old @exceptions

  @patterns = proof_only(@patterns + [PatternRow { service_id, weekly }])
  if @by_id.has(service_id) { return }
  @by_id[service_id] = Service(if weekly is some(usable) { :weekly(usable) } else { :unusable })
}

// Returns false if the service already has an exception on that date, which then stays.
pub fn Services.add_exception(
  edit self,
  service_id: Str,
  date: Date,
  exception: Exception,
) -> Bool {
  claim @exceptions == old @exceptions + [ExceptionRow { service_id, date, exception }]
  claim @patterns == old @patterns
  claim result == (first_exception(old @exceptions, service_id, date) is none)

  @exceptions = proof_only(@exceptions + [ExceptionRow { service_id, date, exception }])
  @by_id.get_or_insert(service_id, Service(:absent)).add_exception(date, exception)
}

pub fn Services.has_pattern(self, service_id: Str) -> Bool {
  @by_id.get(service_id)?.pattern is some(:weekly(_) | :unusable)
}

pub fn Services.has_added_date(self, service_id: Str) -> Bool {
  @by_id.get(service_id)?.has_added_date else false
}

pub fn Services.runs(self, service_id: Str, date: Date) -> Bool {
  claim result == @rows_say_runs(service_id, date)

  // Nobody waits for a trip on a date that was only ever removed, or misses one on a date that was
  // only ever added, whatever other rows there are.
  claim every row in @exceptions {
    if row.service_id == service_id and row.date == date and not @is_contradicted(row) {
      result == (row.exception is :added)
    }
  }

  service = @by_id.get(service_id) else return false
  service.runs_on(date)
}

spec fn Services.is_contradicted(self, row: ExceptionRow) -> Bool {
  any other in @exceptions {
    other.service_id == row.service_id
      and other.date == row.date
      and other.exception != row.exception
  }
}
