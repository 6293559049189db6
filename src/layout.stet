// Lays out a stop's timetable as text.
import time { Date }
import unicode
import zone { Zone }
import ./calendar { day_names }
import ./clock
import ./feed { Feed }
import ./service_time { format }
import ./timetable { Visit, When }
import ./trips { Pickup }

const stop_column = 2

// Returns none if the feed has no such stop or station. A station's covers all of its platforms.
pub fn stop_timetable(
  feed: Feed,
  stop_id: Str,
  date: Date,
  shows_estimates: Bool = false,
) -> Text? {
  // Only a place that trips may call at, or a station, is ever said to have departures or none.
  claim (result is not none)
    == (feed.stops.by_id.get(stop_id) is some(place)
      and place.kind is none | some(:platform | :station))
  claim if result is not none { timetable.visits called }

  // The visits are those of the whole feed, on that date, to that stop or that station's platforms.
  claim before timetable.visits(trips, calendar, ids, day, uses_estimates) {
    identical(trips, feed.trips)
      and identical(calendar, feed.calendar)
      and day == date
      and uses_estimates == shows_estimates
      and every id: Text {
        ids.has(id)
          == (id == stop_id
            or (feed.stops.by_id.get(stop_id)?.kind == :station
              and feed.stops.is_inside(id, stop_id)))
      }
  }

  claim before clock.text(shown_in, day, _) {
    day == date and if feed.zone is some(agency_zone) { identical(shown_in, agency_zone) }
  }

  stop = try feed.stops.by_id.get(stop_id)
  if stop.kind is some(:entrance | :node | :boarding_area) { return none }
  is_station = stop.kind == :station
  stop_ids = if is_station { feed.stops.with_children(stop_id) } else { Set.of([copy stop_id]) }
  visits = timetable.visits(feed.trips, feed.calendar, stop_ids, date, shows_estimates)
  day = day_names[date.weekday() - 1]
  weekday = day.first_bytes(1).upper_ascii() + day.last_bytes(day.size - 1)
  title = printable("{stop.name} ({stop_id}), service date {weekday} {date}")
  if visits.is_empty() { return "{title}\n\n{why_empty(feed, date)}\n" }

  // A feed with no valid zone has had an error for that. UTC gives clock times with no changes.
  local = feed.zone else Zone.new_utc()
  var rows: List<List<Text>> = [["Time", "Clock", "Stop", "Route", "To", "Trip", "Notes"]]
  for visit in visits { rows.push(row(feed, local, date, visit, shows_estimates)) }
  if not is_station {
    for edit cells in rows { _ = cells.remove(stop_column) }
  }

  "{title}\n\n{unicode.format_table(rows, [])}\n{totals(feed, visits)}\n"
}

// Makes text safe for a terminal in the same way as the table's cells.
fn printable(take text: Text) -> Text { unicode.format_table([[text]], []).trim_suffix("\n") }

fn why_empty(feed: Feed, date: Date) -> Str {
  if feed.trips.any(trip => feed.calendar.runs(trip.service_id, date)) { return "No departures." }
  "No departures. None of the feed's trips runs on this date."
}

fn row(feed: Feed, local: Zone, date: Date, visit: Visit, shows_estimates: Bool) -> List<Text> {
  trip = feed.trips[visit.trip]
  when = visit.when
  has_time = shows_estimates or when is :at(_)
  [
    if has_time { marked(when, format(when.time())) } else { "untimed" },
    if has_time { marked(when, clock.text(local, date, when.time())) } else { "" },
    trip.calls[visit.call].stop_id,
    feed.routes.names.get(trip.route_id) else trip.route_id,
    destination(feed, visit),
    trip.id,
    notes(feed, visit).join("; "),
  ]
}

fn marked(when: When, take time: Text) -> Text {
  match when {
    :at(_) => time
    :between(_, _, _) => "~{time}"
  }
}

fn destination(feed: Feed, visit: Visit) -> Text {
  trip = feed.trips[visit.trip]
  own_headsign = trip.calls[visit.call].headsign
  if not own_headsign.is_empty() { return own_headsign }
  if not trip.headsign.is_empty() { return trip.headsign }
  last_id = trip.calls[trip.calls.size - 1].stop_id
  feed.stops.by_id.get(last_id)?.name else last_id
}

fn notes(feed: Feed, visit: Visit) -> List<Text> {
  trip = feed.trips[visit.trip]
  call = trip.calls[visit.call]
  var found = List<Text>()
  match visit.when {
    :at(_) => if call.is_approximate { found.push("approximate") }
    :between(earlier, later, _) => {
      if earlier is some(time) { found.push("after {format(time)}") }
      if later is some(time) { found.push("before {format(time)}") }
    }
  }

  if trip.ends_at(visit.call) {
    found.push("ends here")
  } else if pickup_note(call.pickup) is some(note) {
    found.push(note)
  }

  found
}

table pickup_note(pickup: Pickup) -> Str? {
  :regular      => none
  :not_offered  => "no pickup"
  :phone_agency => "phone for pickup"
  :ask_driver   => "on request"
}

fn totals(feed: Feed, visits: [Visit]) -> Text {
  count = visits.count(visit => not feed.trips[visit.trip].is_arrival(visit.call))
  departures = count.with_noun("departure", "departures")
  if count == visits.size { return departures }
  "{departures}, and {(visits.size - count).with_noun("arrival", "arrivals")} with no pickup"
}
