// Lays out a stop's timetable or board as text.
import time { Date }
import unicode
import zone { LocalTime, Zone }
import ./board { Entry }
import ./calendar { day_names }
import ./clock
import ./feed { Feed }
import ./places { Place }
import ./service_time { format }
import ./timetable { Visit, When }
import ./trips { Pickup, Trip }
import ./window { Window }

const stop_column = 2

// Only a place that trips may call at, or a station, is ever said to have departures or none.
spec fn is_listable(feed: Feed, stop_id: Str) -> Bool {
  feed.stops.by_id.get(stop_id) is some(place) and place.kind is none | some(:platform | :station)
}

// These are just that stop, or that station and its platforms.
spec fn are_ids_for(ids: Set<Text>, feed: Feed, stop_id: Str) -> Bool {
  every id: Text {
    ids.has(id)
      == (id == stop_id
        or (feed.stops.by_id.get(stop_id)?.kind == :station and feed.stops.is_inside(id, stop_id)))
  }
}

// `period` ends the title.
fn heading_of(place: Place, period: Str) -> Text {
  "{printable("{place.title}, {period}")}\n{place.subtitles}"
}

// Only a station's table keeps the column for the stop.
fn format_table(place: Place, take rows: List<List<Text>>) -> Text {
  if not place.is_station {
    for edit cells in rows { _ = cells.remove(stop_column) }
  }

  unicode.format_table(rows, [])
}

// A feed with no valid zone has had an error for that. UTC gives clock times with no changes.
fn zone_of(feed: Feed) -> Zone { feed.zone else Zone.new_utc() }

// Returns none if the feed has no such stop or station.
pub fn stop_timetable(
  feed: Feed,
  stop_id: Str,
  date: Date,
  shows_estimates: Bool = false,
) -> Text? {
  claim (result is not none) == is_listable(feed, stop_id)
  claim if result is not none { timetable.visits called }

  // The visits are those of the whole feed, on that date, to that stop or that station's platforms.
  claim before timetable.visits(trips, calendar, ids, day, uses_estimates) {
    identical(trips, feed.trips)
      and identical(calendar, feed.calendar)
      and day == date
      and uses_estimates == shows_estimates
      and are_ids_for(ids, feed, stop_id)
  }

  claim before clock.text(shown_in, day, _) {
    day == date and if feed.zone is some(agency_zone) { identical(shown_in, agency_zone) }
  }

  place = try places.find(feed, stop_id)
  visits = timetable.visits(feed.trips, feed.calendar, place.stop_ids, date, shows_estimates)
  heading = heading_of(place, "service date {with_weekday(date)}")
  if visits.is_empty() { return "{heading}\n{why_empty(feed, date)}\n" }

  local = zone_of(feed)
  var rows: List<List<Text>> = [["Time", "Clock", "Stop", "Route", "To", "Trip", "Notes"]]
  for visit in visits { rows.push(row(feed, local, date, visit, shows_estimates)) }
  "{heading}\n{format_table(place, rows)}\n{totals(feed, visits)}\n"
}

// Returns none if the feed has no such stop or station.
pub fn stop_board(feed: Feed, stop_id: Str, window: Window) -> Text? {
  claim (result is not none) == is_listable(feed, stop_id)
  claim if result is not none { board.entries called }

  // The entries are those of the whole feed, in that window, at that stop or that station's
  // platforms.
  claim before board.entries(trips, calendar, ids, shown_in, start, end) {
    identical(trips, feed.trips)
      and identical(calendar, feed.calendar)
      and are_ids_for(ids, feed, stop_id)
      and (if feed.zone is some(agency_zone) { identical(shown_in, agency_zone) })
      and start == clock.first_showing(shown_in, window.from)
      and end == clock.first_showing(shown_in, window.to)
  }

  place = try places.find(feed, stop_id)
  local = zone_of(feed)
  from = clock.first_showing(local, window.from)
  to = clock.first_showing(local, window.to)
  entries = board.entries(feed.trips, feed.calendar, place.stop_ids, local, from, to)
  heading = heading_of(place, "from {day_and_time(window.from)} until {day_and_time(window.to)}")
  "{heading}\n{board_table(feed, place, local, entries)}\n{idle_notes(feed, window)}"
}

fn board_table(feed: Feed, place: Place, local: Zone, entries: [Entry]) -> Text {
  if entries.is_empty() { return "No departures." }
  var rows: List<List<Text>> = [
    ["Date", "Clock", "Stop", "Route", "To", "Trip", "Service date", "Time", "Notes"],
  ]
  for entry in entries { rows.push(board_row(feed, local, entry)) }
  "{format_table(place, rows)}\n{totals(feed, entries.map(entry => entry.visit))}"
}

fn idle_notes(feed: Feed, window: Window) -> Text {
  window.dates()
    .filter(date => feed.is_idle_on(date))
    .map(date => "None of the feed's trips runs on service date {date}.\n")
    .join("")
}

fn day_and_time(wall: LocalTime) -> Text {
  "{with_weekday(wall.date)} {wall.time.hour.zero_pad(2)}:{wall.time.minute.zero_pad(2)}"
}

fn with_weekday(date: Date) -> Text {
  day = day_names[date.weekday() - 1]
  "{day.first_bytes(1).upper_ascii()}{day.last_bytes(day.size - 1)} {date}"
}

// Makes text safe for a terminal in the same way as the table's cells.
fn printable(take text: Text) -> Text { unicode.format_table([[text]], []).trim_suffix("\n") }

fn why_empty(feed: Feed, date: Date) -> Str {
  if not feed.is_idle_on(date) { return "No departures." }
  "No departures. None of the feed's trips runs on this date."
}

fn row(feed: Feed, local: Zone, date: Date, visit: Visit, shows_estimates: Bool) -> List<Text> {
  // Time and Clock have ~ exactly when they show an estimate.
  spec is_estimate = shows_estimates and visit.when is :between(_, _, _)
  claim result[0].starts_with("~") == is_estimate and result[1].starts_with("~") == is_estimate

  trip = feed.trips[visit.trip]
  when = visit.when
  has_time = shows_estimates or when is :at(_)
  [
    if has_time { marked(when, format(when.time())) } else { "untimed" },
    if has_time { marked(when, clock.text(local, date, when.time())) } else { "" },
    trip.calls[visit.call].stop_id,
    route_name(feed, trip),
    destination(feed, visit),
    trip.id,
    notes(feed, visit).join("; "),
  ]
}

fn board_row(feed: Feed, local: Zone, entry: Entry) -> List<Text> {
  // Clock and Time have ~ exactly when they show an estimate.
  spec is_estimate = entry.visit.when is :between(_, _, _)
  claim result[1].starts_with("~") == is_estimate and result[7].starts_with("~") == is_estimate

  visit = entry.visit
  trip = feed.trips[visit.trip]
  (date, time) = clock.date_and_time(local, entry.moment)
  [
    "{date}",
    marked(visit.when, time),
    trip.calls[visit.call].stop_id,
    route_name(feed, trip),
    destination(feed, visit),
    trip.id,
    "{entry.date}",
    marked(visit.when, format(visit.when.time())),
    notes(feed, visit).join("; "),
  ]
}

fn marked(when: When, take time: Text) -> Text {
  match when {
    :at(_) => time
    :between(_, _, _) => "~{time}"
  }
}

fn route_name(feed: Feed, trip: Trip) -> Text {
  feed.routes.names.get(trip.route_id) else trip.route_id
}

fn destination(feed: Feed, visit: Visit) -> Text {
  trip = feed.trips[visit.trip]
  own_headsign = trip.calls[visit.call].headsign
  if not own_headsign.is_empty() { return own_headsign }
  if not trip.headsign.is_empty() { return trip.headsign }
  last_id = trip.calls[trip.calls.size - 1].stop_id
  feed.stops.by_id.get(last_id)?.name else last_id
}

fn notes(feed: Feed, visit: Visit) -> List<Text> {
  trip = feed.trips[visit.trip]
  call = trip.calls[visit.call]
  var found = List<Text>()
  match visit.when {
    :at(_) => if call.is_approximate { found.push("approximate") }
    :between(earlier, later, _) => {
      if earlier is some(time) { found.push("after {format(time)}") }
      if later is some(time) { found.push("before {format(time)}") }
    }
  }

  if trip.ends_at(visit.call) {
    found.push("ends here")
  } else if pickup_note(call.pickup) is some(note) {
    found.push(note)
  }

  found
}

table pickup_note(pickup: Pickup) -> Str? {
  :regular      => none
  :not_offered  => "no pickup"
  :phone_agency => "phone for pickup"
  :ask_driver   => "on request"
}

fn totals(feed: Feed, visits: [Visit]) -> Text {
  count = visits.count(visit => not feed.trips[visit.trip].is_arrival(visit.call))
  departures = count.with_noun("departure", "departures")
  if count == visits.size { return departures }
  "{departures}, and {(visits.size - count).with_noun("arrival", "arrivals")} with no pickup"
}
