// Reads stop_times.txt.
import ./backward
import ./fields
import ./problems { Problems }
import ./service_time { ServiceTime }
import ./sheet { Sheet }
import ./stops { Stops }
import ./trips { Call, Pickup, Trips }

const required_columns: [Str] = [
  "trip_id",
  "stop_sequence",
  "stop_id",
  "arrival_time",
  "departure_time",
]

// Gives each trip its calls.
pub fn read(contents: [u8]?, stops: Stops, edit trips: Trips, edit problems: Problems) {
  var sheet = Sheet.open(:stop_times, contents, required_columns)
  var calls_by_trip = Map<Text, List<Call>>()
  while sheet.next() {
    trips.ids.check_reference(edit sheet, "trip_id")
    check_stop(edit sheet, stops)
    sequence = sheet.required("stop_sequence", "a whole number", text => fields.whole_number(text))
    call = read_call(edit sheet, sequence else 0)
    if sequence is none or sheet.text("trip_id").is_empty() {
      // The call has no place in a trip, so its times can only be compared with each other.
      backward.check([call], edit sheet.problems)
    } else {
      calls_by_trip.get_or_insert(sheet.text("trip_id"), []).push(call)
    }
  }

  problems.add_all(sheet.problems)
  for _, edit calls in calls_by_trip {
    calls.sort_by(call => call.sequence)
    check_sequence(calls, edit problems)
    check_ends(calls, edit problems)
    backward.check(calls, edit problems)
  }

  for edit trip in trips.list {
    trip.calls = calls_by_trip.swap_remove(trip.id) else []
    if trip.calls.size < 2 and sheet.has_column("trip_id") and sheet.has_column("stop_sequence") {
      problems.warn(:trips, trip.line, "trip_id \"{trip.id}\" has fewer than two stop times")
    }
  }
}

fn check_stop(edit sheet: Sheet, stops: Stops) {
  stops.ids.check_reference(edit sheet, "stop_id")
  kind = stops.by_id.get(sheet.text("stop_id"))?.kind else return
  if kind is not :platform {
    sheet.error("stop_id \"{sheet.text("stop_id")}\" is {kind.noun}, not a stop or platform")
  }
}

fn read_call(edit sheet: Sheet, sequence: Int) -> Call {
  arrival = read_time(edit sheet, "arrival_time")
  departure = read_time(edit sheet, "departure_time")
  lacks_arrival = sheet.text("arrival_time").is_empty()
  lacks_departure = sheet.text("departure_time").is_empty()
  if lacks_arrival != lacks_departure {
    sheet.warn("only one of arrival_time and departure_time is given, so it stands for both")
  }

  is_untimed = lacks_arrival and lacks_departure
  timepoint = fields.choice(edit sheet, "timepoint", 0, 1)
  if is_untimed and timepoint == 1 { sheet.error("timepoint is 1, but the stop has no times") }
  pickup_type = fields.choice(edit sheet, "pickup_type", 0, 3) else 0
  _ = fields.choice(edit sheet, "drop_off_type", 0, 3)
  Call {
    line: sheet.line,
    sequence,
    stop_id: sheet.text("stop_id"),
    arrival,
    departure,
    is_untimed,
    is_approximate: timepoint == 0,
    pickup: Pickup.all[pickup_type],
    headsign: sheet.text("stop_headsign"),
  }
}

fn read_time(edit sheet: Sheet, column: Str) -> ServiceTime? {
  sheet.optional(column, "a time written as HH:MM:SS", text => service_time.parse(text))
}

fn check_sequence(calls: [Call], edit problems: Problems) {
  for at in 1..calls.size {
    before = calls[at - 1]
    if calls[at].sequence != before.sequence { continue }
    message = "stop_sequence {before.sequence} is already used for this trip on line {before.line}"
    problems.error(:stop_times, calls[at].line, message)
  }
}

fn check_ends(calls: [Call], edit problems: Problems) {
  for at, call in calls {
    if call.is_untimed and (at == 0 or at == calls.size - 1) {
      end = if at == 0 { "first" } else { "last" }
      problems.error(:stop_times, call.line, "the trip's {end} stop has no times")
    }
  }
}
