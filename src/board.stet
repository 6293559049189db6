// Which trips call at a stop between two moments, whatever their service dates, and in what order.
import time { Date }
import zone { Zone }
import ./calendar { Calendar }
import ./clock
import ./service_time
import ./timetable { Visit }
import ./trips { Trip }

// One line of a board, which is a line of the timetable for the service date `date`.
pub data Entry { moment: Moment, date: Date, visit: Visit }

// A service date, and the moment that its times count from.
data ServiceDay { date: Date, start: Moment }

// The board includes `from`, and not `to`.
pub fn entries(
  trips: [Trip],
  calendar: Calendar,
  stop_ids: Set<Text>,
  local: Zone,
  from: Moment,
  to: Moment,
) -> List<Entry> {
  days = days_near(local, from, to)
  var found = List<Entry>()
  for visit in timetable.visits_on_any_date(trips, stop_ids) {
    for day in days {
      moment = day.start + Duration.from_seconds(visit.when.time())
      if from <= moment < to and calendar.runs(trips[visit.trip].service_id, day.date) {
        found.push(Entry { moment, date: day.date, visit })
      }
    }
  }

  found.sorted_by(entry => (entry.moment, entry.date, entry.visit.trip, entry.visit.call))
}

// Returns every service date that could have a time between these moments, and a few more.
fn days_near(local: Zone, from: Moment, to: Moment) -> List<ServiceDay> {
  slack = Duration.from_seconds(clock.max_offset)
  first = time.date(from - Duration.from_seconds(service_time.limit) - slack)
  first.through(time.date(to + slack))
    .map(date => ServiceDay { date, start: clock.service_start(local, date) })
}
