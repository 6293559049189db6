// What a timetable or a board says of a call's route, destination and notes.
import ./feed { Feed }
import ./service_time { format }
import ./timetable { Visit }
import ./trips { Pickup, Trip }

pub fn route_name(feed: Feed, trip: Trip) -> Text {
  feed.routes.names.get(trip.route_id) else trip.route_id
}

pub fn destination(feed: Feed, visit: Visit) -> Text {
  trip = feed.trips[visit.trip]
  own_headsign = trip.calls[visit.call].headsign
  if not own_headsign.is_empty() { return own_headsign }
  if not trip.headsign.is_empty() { return trip.headsign }
  last_id = trip.calls[trip.calls.size - 1].stop_id
  feed.stops.by_id.get(last_id)?.name else last_id
}

pub fn notes(feed: Feed, visit: Visit) -> List<Text> {
  trip = feed.trips[visit.trip]
  call = trip.calls[visit.call]
  var found = List<Text>()
  match visit.when {
    :at(_) => if call.is_approximate { found.push("approximate") }
    :between(earlier, later, _) => {
      if earlier is some(time) { found.push("after {format(time)}") }
      if later is some(time) { found.push("before {format(time)}") }
    }
  }

  if trip.ends_at(visit.call) {
    found.push("ends here")
  } else if pickup_note(call.pickup) is some(note) {
    found.push(note)
  }

  found
}

table pickup_note(pickup: Pickup) -> Str? {
  :regular      => none
  :not_offered  => "no pickup"
  :phone_agency => "phone for pickup"
  :ask_driver   => "on request"
}
