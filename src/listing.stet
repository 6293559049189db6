// The table of calls in a timetable or a board, with its totals.
import unicode
import ./feed { Feed }
import ./places { Place }
import ./timetable { Visit }
import ./wording

pub table Column | heading: Str {
  date           | "Date"
  time           | "Time"
  clock          | "Clock"
  stop           | "Stop"
  route          | "Route"
  to             | "To"
  trip           | "Trip"
  service_date   | "Service date"
  notes          | "Notes"
}

// The cells that say when a call is made. Only a board has the dates.
pub data Times { time: Text, clock: Text, date: Text = "", service_date: Text = "" }

// The first of `rows` has the headings.
pub type Listing {
  columns: List<Column>,
  rows: List<List<Text>>,
  departures: Int = 0,
  arrivals: Int = 0,
}

// Only a station's table keeps the column for the stop.
pub fn Listing.new(place: Place, wanted: [Column]) -> Listing {
  columns = wanted.filter(column => place.is_station or column is not :stop)
  headings = columns.map(column => copy column.heading)
  Listing { columns, rows: [headings] }
}

pub fn Listing.add(edit self, feed: Feed, visit: Visit, times: Times) {
  @rows.push(@columns.map(column => cell(column, feed, visit, times)))
  if feed.trips[visit.trip].is_arrival(visit.call) { @arrivals += 1 } else { @departures += 1 }
}

fn cell(column: Column, feed: Feed, visit: Visit, times: Times) -> Text {
  // So these two keep the ~ of an estimate, and don't gain one.
  claim if column is :time { result == times.time }
  claim if column is :clock { result == times.clock }

  trip = feed.trips[visit.trip]
  match column {
    :date => times.date
    :time => times.time
    :clock => times.clock
    :stop => trip.calls[visit.call].stop_id
    :route => wording.route_name(feed, trip)
    :to => wording.destination(feed, visit)
    :trip => trip.id
    :service_date => times.service_date
    :notes => wording.notes(feed, visit).join("; ")
  }
}

pub fn Listing.text(self) -> Text {
  var text = unicode.format_table(@rows, [])
  text.add("\n{@totals()}")
  text
}

fn Listing.totals(self) -> Text {
  departures = @departures.with_noun("departure", "departures")
  if @arrivals == 0 { return departures }
  "{departures}, and {@arrivals.with_noun("arrival", "arrivals")} with no pickup"
}
