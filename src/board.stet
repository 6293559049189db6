// Which trips call at a stop between two moments, whatever their service dates, and in what order.
import time { Date }
import zone { LocalTime, Zone }
import ./calendar { Calendar }
import ./clock
import ./service_time
import ./timetable { Visit }
import ./trips { Trip }

// One line of a board, which is a line of the timetable for the service date `date`.
pub data Entry { moment: Moment, date: Date, visit: Visit }

// A service date, and the moment that its times count from.
data ServiceDay { date: Date, start: Moment }

// What a board was asked for.
spec data Query {
  trips: [Trip],
  calendar: Calendar,
  stop_ids: Set<Text>,
  local: Zone,
  from: Moment,
  to: Moment,
}

// In microseconds.
spec fn Query.moment_of(self, trip: Trip, call: Int, date: Date) -> Int {
  clock.service_start(@local, date).micros() + timetable.time_of(trip, call) * 1_000_000
}

// Whether the call is made there on that service date, at a moment that's in the window.
spec fn Query.is_due(self, trip: Trip, call: Int, date: Date) -> Bool {
  timetable.is_served(trip, call, @calendar, @stop_ids, date)
    and @from.micros() <= @moment_of(trip, call, date) < @to.micros()
}

spec fn Query.allows(self, entry: Entry) -> Bool {
  visit = entry.visit
  timetable.is_at(visit, @trips, @stop_ids)
    and @is_due(@trips[visit.trip], visit.call, entry.date)
    and entry.moment.micros() == @moment_of(@trips[visit.trip], visit.call, entry.date)
}

spec fn times_listed(entries: [Entry], trip: Int, call: Int, date: Date) -> Int {
  entries.count(
    entry => entry.visit.trip == trip and entry.visit.call == call and entry.date == date
  )
}

// The board includes `from`, and not `to`.
pub fn entries(
  trips: [Trip],
  calendar: Calendar,
  stop_ids: Set<Text>,
  local: Zone,
  from: Moment,
  to: Moment,
) -> List<Entry> {
  // A call is listed once for each service date on which it's due, and for no other.
  spec query = Query { trips, calendar, stop_ids, local, from, to }
  claim every t, trip in trips {
    every c: Int, date: Date {
      times_listed(result, t, c, date) == if query.is_due(trip, c, date) { 1 } else { 0 }
    }
  }

  // Each entry has its call's own time or estimate, and the moment which that gives.
  claim every entry in result { query.allows(entry) }

  claim every j, second in result {
    every first in result[..j] {
      (first.moment, first.date, first.visit.trip, first.visit.call)
        <= (second.moment, second.date, second.visit.trip, second.visit.call)
    }
  }

  days = days_near(local, from, to)
  visits = timetable.visits_where(trips, stop_ids, _ => true)
  var found = List<Entry>()
  for v, visit in visits {
    invariant every entry in found { query.allows(entry) }
    invariant every t, trip in trips {
      every c: Int, date: Date {
        times_listed(found, t, c, date)
          == if query.is_due(trip, c, date) { timetable.times_listed(visits[..v], t, c) } else { 0 }
      }
    }

    spec earlier = found
    for d, day in days {
      invariant every entry in found { query.allows(entry) }
      invariant every t, trip in trips {
        every c: Int, date: Date {
          is_added = t == visit.trip and c == visit.call and query.is_due(trip, c, date)
          added = if is_added { days[..d].count(each => each.date == date) } else { 0 }
          times_listed(found, t, c, date) == times_listed(earlier, t, c, date) + added
        }
      }

      moment = day.start + Duration.from_seconds(visit.when.time())
      if from <= moment < to and calendar.runs(trips[visit.trip].service_id, day.date) {
        found.push(Entry { moment, date: day.date, visit })
      }
    }
  }

  found.sorted_by(entry => (entry.moment, entry.date, entry.visit.trip, entry.visit.call))
}

// Two back-to-back boards list each call just as often as one board over both windows does.
pub proof fn loses_and_doubles_nothing(
  trips: [Trip],
  calendar: Calendar,
  stop_ids: Set<Text>,
  local: Zone,
  from: LocalTime,
  middle: LocalTime,
  to: LocalTime,
) {
  require from.date.at(from.time) <= middle.date.at(middle.time) <= to.date.at(to.time)

  spec start = clock.first_showing(local, from)
  spec join = clock.first_showing(local, middle)
  spec end = clock.first_showing(local, to)
  claim every t in 0..trips.size {
    every c: Int, date: Date {
      times_listed(entries(trips, calendar, stop_ids, local, start, join), t, c, date)
          + times_listed(entries(trips, calendar, stop_ids, local, join, end), t, c, date)
        == times_listed(entries(trips, calendar, stop_ids, local, start, end), t, c, date)
    }
  }

  clock.keeps_order(local, from, middle)
  clock.keeps_order(local, middle, to)
}

// Returns every service date that could have a time between these moments, and a few more.
fn days_near(local: Zone, from: Moment, to: Moment) -> List<ServiceDay> {
  claim every day in result { day.start == clock.service_start(local, day.date) }
  claim every date: Date {
    start = clock.service_start(local, date).micros()
    if from.micros() < start + service_time.limit * 1_000_000 and start < to.micros() {
      result.count(day => day.date == date) == 1
    }
  }

  slack = Duration.from_seconds(clock.max_offset)
  first = time.date(from - Duration.from_seconds(service_time.limit) - slack)
  first.through(time.date(to + slack))
    .map(date => ServiceDay { date, start: clock.service_start(local, date) })
}
