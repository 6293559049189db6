// Lays out a stop's timetable or board as text.
import time { Date }
import unicode
import zone { LocalTime, Zone }
import ./board { Entry }
import ./calendar { day_names }
import ./clock
import ./feed { Feed }
import ./listing { Listing, Times }
import ./places { Place }
import ./service_time { format }
import ./timetable { Visit, When }
import ./window { Window }

// Only a place that trips may call at, or a station, is ever said to have departures or none.
spec fn is_listable(feed: Feed, stop_id: Str) -> Bool {
  feed.stops.by_id.get(stop_id) is some(place) and place.kind is none | some(:platform | :station)
}

// These are just that stop, or that station and its platforms.
spec fn are_ids_for(ids: Set<Text>, feed: Feed, stop_id: Str) -> Bool {
  every id: Text {
    ids.has(id)
      == (id == stop_id
        or (feed.stops.by_id.get(stop_id)?.kind == :station and feed.stops.is_inside(id, stop_id)))
  }
}

// Returns none if the feed has no such stop or station.
pub fn stop_timetable(
  feed: Feed,
  stop_id: Str,
  date: Date,
  shows_estimates: Bool = false,
) -> Text? {
  claim (result is not none) == is_listable(feed, stop_id)
  claim if result is not none { timetable.visits called }

  // The visits are those of the whole feed, on that date, to that stop or that station's platforms.
  claim before timetable.visits(trips, calendar, ids, day, uses_estimates) {
    identical(trips, feed.trips)
      and identical(calendar, feed.calendar)
      and day == date
      and uses_estimates == shows_estimates
      and are_ids_for(ids, feed, stop_id)
  }

  claim before clock.text(shown_in, day, _) {
    day == date and if feed.zone is some(agency_zone) { identical(shown_in, agency_zone) }
  }

  place = try places.find(feed, stop_id)
  visits = timetable.visits(feed.trips, feed.calendar, place.stop_ids, date, shows_estimates)
  heading = heading_of(place, "service date {with_weekday(date)}")
  "{heading}\n{timetable_table(feed, place, date, visits, shows_estimates)}\n"
}

fn timetable_table(
  feed: Feed,
  place: Place,
  date: Date,
  visits: [Visit],
  shows_estimates: Bool,
) -> Text {
  if visits.is_empty() { return why_empty(feed, date) }
  local = zone_of(feed)
  var listing = Listing(place, [:time, :clock, :stop, :route, :to, :trip, :notes])
  for visit in visits {
    listing.add(feed, visit, timetable_times(local, date, visit.when, shows_estimates))
  }

  listing.text()
}

fn why_empty(feed: Feed, date: Date) -> Str {
  if not feed.is_idle_on(date) { return "No departures." }
  "No departures. None of the feed's trips runs on this date."
}

fn timetable_times(local: Zone, date: Date, when: When, shows_estimates: Bool) -> Times {
  // Time and Clock have ~ exactly when they show an estimate.
  spec is_estimate = shows_estimates and when is :between(_, _, _)
  claim result.time.starts_with("~") == is_estimate and result.clock.starts_with("~") == is_estimate

  if not shows_estimates and when is not :at(_) { return Times { time: "untimed", clock: "" } }
  Times {
    time: marked(when, format(when.time())),
    clock: marked(when, clock.text(local, date, when.time())),
  }
}

// Returns none if the feed has no such stop or station.
pub fn stop_board(feed: Feed, stop_id: Str, window: Window) -> Text? {
  claim (result is not none) == is_listable(feed, stop_id)
  claim if result is not none { board.entries called }

  // The entries are those of the whole feed, in that window, at that stop or that station's
  // platforms.
  claim before board.entries(trips, calendar, ids, shown_in, start, end) {
    identical(trips, feed.trips)
      and identical(calendar, feed.calendar)
      and are_ids_for(ids, feed, stop_id)
      and (if feed.zone is some(agency_zone) { identical(shown_in, agency_zone) })
      and start == clock.first_showing(shown_in, window.from)
      and end == clock.first_showing(shown_in, window.to)
  }

  place = try places.find(feed, stop_id)
  local = zone_of(feed)
  from = clock.first_showing(local, window.from)
  to = clock.first_showing(local, window.to)
  entries = board.entries(feed.trips, feed.calendar, place.stop_ids, local, from, to)
  heading = heading_of(place, "from {day_and_time(window.from)} until {day_and_time(window.to)}")
  "{heading}\n{board_table(feed, place, local, entries)}\n{idle_notes(feed, window)}"
}

fn board_table(feed: Feed, place: Place, local: Zone, entries: [Entry]) -> Text {
  if entries.is_empty() { return "No departures." }
  var listing =
    Listing(place, [:date, :clock, :stop, :route, :to, :trip, :service_date, :time, :notes])
  for entry in entries { listing.add(feed, entry.visit, board_times(local, entry)) }
  listing.text()
}

fn board_times(local: Zone, entry: Entry) -> Times {
  // Time and Clock have ~ exactly when they show an estimate.
  spec is_estimate = entry.visit.when is :between(_, _, _)
  claim result.time.starts_with("~") == is_estimate and result.clock.starts_with("~") == is_estimate

  when = entry.visit.when
  (date, shown) = clock.date_and_time(local, entry.moment)
  Times {
    time: marked(when, format(when.time())),
    clock: marked(when, shown),
    date: "{date}",
    service_date: "{entry.date}",
  }
}

fn idle_notes(feed: Feed, window: Window) -> Text {
  window.dates()
    .filter(date => feed.is_idle_on(date))
    .map(date => "None of the feed's trips runs on service date {date}.\n")
    .join("")
}

// `period` ends the title.
fn heading_of(place: Place, period: Str) -> Text {
  "{printable("{place.title}, {period}")}\n{place.subtitles}"
}

// A feed with no valid zone has had an error for that. UTC gives clock times with no changes.
fn zone_of(feed: Feed) -> Zone { feed.zone else Zone.new_utc() }

fn marked(when: When, take time: Text) -> Text {
  match when {
    :at(_) => time
    :between(_, _, _) => "~{time}"
  }
}

fn day_and_time(wall: LocalTime) -> Text {
  "{with_weekday(wall.date)} {wall.time.hour.zero_pad(2)}:{wall.time.minute.zero_pad(2)}"
}

fn with_weekday(date: Date) -> Text {
  day = day_names[date.weekday() - 1]
  "{day.first_bytes(1).upper_ascii()}{day.last_bytes(day.size - 1)} {date}"
}

// Makes text safe for a terminal in the same way as the table's cells.
fn printable(take text: Text) -> Text { unicode.format_table([[text]], []).trim_suffix("\n") }
