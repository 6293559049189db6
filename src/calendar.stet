// Reads calendar.txt and calendar_dates.txt, which define services between them.
import time { Date }
import ./fields
import ./ids { Ids }
import ./problems { Problems }
import ./service { Exception, Weekly }
import ./services { Services }
import ./sheet { Sheet }

pub data Calendar { ids: Ids, services: Services }

// A row that removes a date from a service that has no weekly pattern.
data StrayRemoval { line: Int, service_id: Text, date: Date }

// These start with Monday, as `Date.weekday` does.
pub const day_names: [Str; 7] = [
  "monday",
  "tuesday",
  "wednesday",
  "thursday",
  "friday",
  "saturday",
  "sunday",
]

pub fn Calendar.runs(self, service_id: Str, date: Date) -> Bool {
  claim result == @services.rows_say_runs(service_id, date)

  @services.runs(service_id, date)
}

pub fn read(patterns: [u8]?, exceptions: [u8]?, edit problems: Problems) -> Calendar {
  // No row is skipped.
  claim before Sheet.next(_) {
    Calendar.read_pattern.calls.size + Calendar.read_exception.calls.size
      == Sheet.next.calls.count(call => call.result == true)
  }

  claim Sheet.next.calls.count(call => call.result == false) == 2

  var columns: List<Str> = ["service_id", "start_date", "end_date"]
  columns.extend(day_names)
  var weeks = Sheet.open(:calendar, patterns, columns)
  var dates = Sheet.open(:calendar_dates, exceptions, ["service_id", "date", "exception_type"])
  is_readable =
    not (weeks.is_empty and dates.is_empty) and not lacks_ids(weeks) and not lacks_ids(dates)
  ids = Ids("calendar.txt or calendar_dates.txt", is_readable)

  var calendar = Calendar { ids, services: Services() }
  var strays = List<StrayRemoval>()
  while weeks.next() { calendar.read_pattern(edit weeks) }
  while dates.next() { calendar.read_exception(edit dates, edit strays) }
  problems.add_all(weeks.problems)
  problems.add_all(dates.problems)

  // A date may be added later in the file than a removal.
  for stray in strays { stray.report(calendar.services, edit problems) }
  calendar
}

// If the ID is misspelled, the service that was meant still runs. If the pattern was lost, its
// trips vanish. Only a service that's made of added dates has a reason to have no pattern.
fn StrayRemoval.report(self, services: Services, edit problems: Problems) {
  message = "service_id \"{@service_id}\" has no weekly pattern to remove {@date} from"
  if services.has_added_date(@service_id) {
    problems.warn(:calendar_dates, @line, message)
  } else {
    problems.error(:calendar_dates, @line, message)
  }
}

// Any service might be defined in such a file, so no reference can be called broken.
fn lacks_ids(sheet: Sheet) -> Bool { not sheet.is_empty and not sheet.has_column("service_id") }

spec fn is_flagged(sheet: Sheet, column: Str) -> Bool {
  not sheet.text(column).is_empty() and fields.whole_number(sheet.text(column)) == 1
}

// The sheet's current row has this pattern, or has a bad date if it's none.
spec fn is_pattern_in(sheet: Sheet, pattern: Weekly?) -> Bool {
  start = parse_date(sheet.text("start_date"))
  end = parse_date(sheet.text("end_date"))
  weekly = pattern else return start is none or end is none
  weekly.first == start
    and weekly.last == end
    and weekly.days[0] == is_flagged(sheet, "monday")
    and weekly.days[1] == is_flagged(sheet, "tuesday")
    and weekly.days[2] == is_flagged(sheet, "wednesday")
    and weekly.days[3] == is_flagged(sheet, "thursday")
    and weekly.days[4] == is_flagged(sheet, "friday")
    and weekly.days[5] == is_flagged(sheet, "saturday")
    and weekly.days[6] == is_flagged(sheet, "sunday")
}

fn Calendar.read_pattern(edit self, edit sheet: Sheet) {
  proved require @services.exceptions.size == 0
  spec service_id = (old sheet).text("service_id")
  spec earlier = old @services.patterns

  claim @services.exceptions.size == 0
  claim if service_id.is_empty() {
    @services.patterns == earlier
  } else {
    @services.patterns.last() is some(row)
      and @services.patterns == earlier + [row]
      and row.service_id == service_id
      and is_pattern_in(old sheet, row.weekly)
  }

  _ = @ids.define(edit sheet, "service_id")
  weekly = read_weekly(edit sheet)
  id = sheet.text("service_id")
  if not id.is_empty() { @services.add_pattern(id, weekly) }
}

fn read_weekly(edit sheet: Sheet) -> Weekly? {
  claim is_pattern_in(old sheet, result) and sheet.is_on_row_of(old sheet)

  var days = [false; 7]
  for at, column in day_names {
    invariant every day in 0..at { days[day] == is_flagged(old sheet, day_names[day]) }

    days[at] = sheet.require_value(column) and fields.choice(edit sheet, column, 0, 1) == 1
  }

  start = read_date(edit sheet, "start_date")
  end = read_date(edit sheet, "end_date")
  weekly = Weekly { days, first: try start, last: try end }
  if weekly.last < weekly.first { sheet.error("end_date is before start_date") }
  weekly
}

fn Calendar.read_exception(edit self, edit sheet: Sheet, edit strays: List<StrayRemoval>) {
  spec service_id = (old sheet).text("service_id")
  spec day = parse_date((old sheet).text("date"))
  spec code = (old sheet).text("exception_type")
  spec earlier = old @services.exceptions

  claim @services.patterns == old @services.patterns
  claim if service_id.is_empty() or day is none or (code != "1" and code != "2") {
    @services.exceptions == earlier
  } else {
    @services.exceptions.last() is some(row)
      and @services.exceptions == earlier + [row]
      and row.service_id == service_id
      and row.date == day
      and (row.exception is :added) == (code == "1")
  }

  has_id = sheet.require_value("service_id")
  when = read_date(edit sheet, "date")
  kind = sheet.required("exception_type", "1 (added) or 2 (removed)", text => exception_type(text))
  if not has_id { return }

  id = copy sheet.text("service_id")
  @ids.include(id, sheet.line)
  (some(date), some(exception)) = (when, kind) else return
  if not @services.add_exception(id, date, exception) {
    sheet.error("service_id \"{id}\" already has an exception on {date}")
  } else if exception is :removed and @ids.is_readable and not @services.has_pattern(id) {
    strays.push(StrayRemoval { line: sheet.line, service_id: id, date })
  }
}

table exception_type(text: Str) -> Exception? {
  "1"  => :added
  "2"  => :removed
  else => none
}

fn read_date(edit sheet: Sheet, column: Str) -> Date? {
  sheet.required(column, "a date written as YYYYMMDD", text => parse_date(text))
}

// Reads YYYYMMDD.
pub fn parse_date(text: Str) -> Date? {
  claim if result is some(date) {
    text.size == 8 and text.parse_digits(10) == date.year * 10_000 + date.month * 100 + date.day
  }

  if text.size != 8 { return none }
  digits = try text.parse_digits(10)
  Date.of(digits / 10_000, digits / 100 % 100, digits % 100)
}
