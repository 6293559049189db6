// Reads trips.txt.
import ./fields
import ./ids { Ids }
import ./problems { Problems }
import ./service_time { ServiceTime }
import ./sheet { Sheet }

// These are in the order of their pickup_type codes.
pub type Pickup = regular | not_offered | phone_agency | ask_driver

// A trip's call at a stop, which is a row of stop_times.txt. A time is none if it's empty or bad,
// and `has_empty_times` means that both were empty.
pub data Call {
  line: Int,
  sequence: Int,
  stop_id: Text,
  arrival: ServiceTime?,
  departure: ServiceTime?,
  has_empty_times: Bool = false,
  is_approximate: Bool = false,
  pickup: Pickup = :regular,
  headsign: Text = "",
}

// Where only one time is given, it stands for both.
pub fn Call.arrives(self) -> ServiceTime? { @arrival else @departure }
pub fn Call.leaves(self) -> ServiceTime? { @departure else @arrival }

// `calls` is in order of stop_sequence.
pub data Trip {
  line: Int,
  id: Text,
  route_id: Text,
  service_id: Text,
  headsign: Text,
  calls: List<Call> = [],
}

pub fn Trip.ends_at(self, call: Size) -> Bool { call == @calls.size - 1 }

// Nobody can board at such a call. Any other is a departure.
pub fn Trip.is_arrival(self, call: Size) -> Bool {
  @ends_at(call) or @calls[call].pickup is :not_offered
}

pub data Trips { ids: Ids, list: List<Trip> }

pub spec fn has_unique_ids(trips: [Trip]) -> Bool {
  every j in 0..trips.size {
    every i in 0..j { trips[i].id != trips[j].id }
  }
}

const required_columns: [Str] = ["route_id", "service_id", "trip_id"]

const other_columns_read: [Str] = [
  "trip_headsign",
  "direction_id",
  "wheelchair_accessible",
  "bikes_allowed",
]

// The trips have no calls until stop_times.txt is read.
pub fn read(contents: [u8]?, route_ids: Ids, service_ids: Ids, edit problems: Problems) -> Trips {
  claim has_unique_ids(result.list)
  claim contents is none or result.list.size > 0 or problems.has_error()
  claim problems.includes(old problems)

  var sheet = Sheet.open(:trips, contents, required_columns, check_capitals_of: other_columns_read)
  var trips = Trips { ids: Ids("trips.txt", sheet.has_column("trip_id")), list: [] }
  var has_rows = false
  while sheet.next() {
    invariant every trip in trips.list { trips.ids.has(trip.id) }
    invariant trips.list.size > 0 or sheet.problems.has_error() or not has_rows

    has_rows = true
    new_id = trips.ids.define(edit sheet, "trip_id")
    route_ids.check_reference(edit sheet, "route_id")
    service_ids.check_reference(edit sheet, "service_id")
    _ = fields.choice(edit sheet, "direction_id", 0, 1)
    _ = fields.choice(edit sheet, "wheelchair_accessible", 0, 2)
    _ = fields.choice(edit sheet, "bikes_allowed", 0, 2)

    id = new_id else continue
    trips.list.push(Trip {
      line: sheet.line,
      id,
      route_id: sheet.text("route_id"),
      service_id: sheet.text("service_id"),
      headsign: sheet.text("trip_headsign"),
    })
  }

  problems.add_all(sheet.problems)
  if sheet.has_header() and not has_rows { problems.error(:trips, none, "the file has no trips") }
  trips
}
