// Finds the stop or station that a timetable or a board is for.
import ./feed { Feed }
import ./stops { Stop }

// A stop, or a station with all of its platforms. `subtitles` are the lines under its title.
pub data Place { title: Text, subtitles: Text, is_station: Bool, stop_ids: Set<Text> }

// Returns none if the feed has no such stop or station.
pub fn find(feed: Feed, stop_id: Str) -> Place? {
  stop = try feed.stops.by_id.get(stop_id)
  if stop.kind is some(:entrance | :node | :boarding_area) { return none }
  is_station = stop.kind == :station
  stop_ids = if is_station { feed.stops.with_children(stop_id) } else { Set.of([copy stop_id]) }
  subtitles = platforms_subtitle(feed, stop_id) + zone_subtitle(feed, stop)
  Place { title: "{stop.name} ({stop_id})", subtitles, is_station, stop_ids }
}

fn platforms_subtitle(feed: Feed, stop_id: Str) -> Text {
  if not feed.stops.stations_without_platforms.has(stop_id) { return "" }
  "This station has no platforms in stops.txt.\n"
}

fn zone_subtitle(feed: Feed, stop: Stop) -> Text {
  shown_in = feed.zone?.name() else return ""
  own = feed.stops.zone_name_of(stop) else return ""
  if own == shown_in { "" } else { "Times are in {shown_in}, but this stop is in {own}.\n" }
}
