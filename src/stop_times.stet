// Reads stop_times.txt.
import ./backward { has_earlier_time, is_reported, runs_forward }
import ./fields
import ./grouping { Grouping, calls_in, calls_of, is_ascending, is_in_order }
import ./problems { Problems }
import ./service_time { ServiceTime }
import ./sheet { Sheet }
import ./stops { Stops }
import ./trips { Call, Pickup, Trip, Trips, has_unique_ids }

const required_columns: [Str] = [
  "trip_id",
  "stop_sequence",
  "stop_id",
  "arrival_time",
  "departure_time",
]

const other_columns_read: [Str] = [
  "timepoint",
  "pickup_type",
  "drop_off_type",
  "stop_headsign",
]

// Gives each trip its calls.
pub fn read(contents: [u8]?, stops: Stops, edit trips: Trips, edit problems: Problems) {
  proved require has_unique_ids(trips.list)
  claim every trip in trips.list { is_checked(trip.calls, problems) }
  claim contents is none
    or problems.has_error()
    or every trip in trips.list { trip.calls.size >= 2 }
  claim trips.list.size == (old trips).list.size and problems.includes(old problems)

  // No row is skipped.
  claim before Sheet.next(_) { read_row.calls.size == Sheet.next.calls.size }
  claim before assemble_trips(_, _, _) { last Sheet.next returned false }
  claim assemble_trips called

  var sheet =
    Sheet.open(:stop_times, contents, required_columns, check_capitals_of: other_columns_read)
  var grouping = Grouping()
  while sheet.next() {
    trips.ids.check_reference(edit sheet, "trip_id")
    check_stop(edit sheet, stops)
    read_row(edit sheet, edit grouping)
  }

  problems.add_all(sheet.problems)
  assemble_trips(grouping, edit trips.list, edit problems)
  if sheet.has_column("trip_id") and sheet.has_column("stop_sequence") {
    check_lengths(trips.list, edit problems)
  }
}

spec fn time_in(sheet: Sheet, column: Str) -> ServiceTime? {
  if sheet.text(column).is_empty() { none } else { service_time.parse(sheet.text(column)) }
}

// The call has the line, the stop and the times of the sheet's current row.
spec fn is_call_in(sheet: Sheet, call: Call) -> Bool {
  call.line == sheet.line
    and call.stop_id == sheet.text("stop_id")
    and call.arrival == time_in(sheet, "arrival_time")
    and call.departure == time_in(sheet, "departure_time")
}

fn read_row(edit sheet: Sheet, edit grouping: Grouping) {
  spec trip_id = (old sheet).text("trip_id")
  spec number = fields.whole_number((old sheet).text("stop_sequence"))

  // A row is added once if it has a trip_id and a stop_sequence, whatever else is wrong with it.
  claim if trip_id.is_empty() or number is none {
    grouping.rows == (old grouping).rows
  } else {
    grouping.rows.last() is some(row)
      and grouping.rows == (old grouping).rows + [row]
      and row.trip_id == trip_id
      and row.call.sequence == number
      and is_call_in(old sheet, row.call)
  }

  sequence = sheet.required("stop_sequence", "a whole number", text => fields.whole_number(text))
  call = read_call(edit sheet, sequence else 0)
  if sequence is none or sheet.text("trip_id").is_empty() {
    // The call has no place in a trip, so its times can only be compared with each other.
    backward.check([call], edit sheet.problems)
  } else {
    grouping.add(sheet.text("trip_id"), call)
  }
}

// The calls are in order of stop_sequence, and if their times run backward, that's reported.
pub spec fn is_checked(calls: [Call], problems: Problems) -> Bool {
  is_ascending(calls)
    and (runs_forward(calls) or any call in calls { is_reported(problems, call.line) })
}

fn assemble_trips(take grouping: Grouping, edit trips: List<Trip>, edit problems: Problems) {
  proved require has_unique_ids(trips)
  spec rows = (old grouping).rows

  // Each trip gets its own rows, once each and in order, and nothing else about it changes.
  claim trips.size == (old trips).size
  claim every at, trip in trips {
    trip == Trip { ..(old trips)[at], calls: trip.calls }
      and is_in_order(trip.calls, calls_of(rows, trip.id))
      and is_checked(trip.calls, problems)
  }

  // Wherever two of a trip's rows are in the file, and even if trips.txt doesn't have the trip.
  claim every first in rows {
    every second in rows {
      if first.trip_id == second.trip_id
          and first.call.sequence < second.call.sequence
          and has_earlier_time(second.call, first.call) {
        any call in calls_of(rows, first.trip_id) { is_reported(problems, call.line) }
      }
    }
  }

  calls_by_trip = grouping.into_ordered()
  check_trips(calls_by_trip, edit problems)
  give_out(calls_by_trip, edit trips)
}

fn give_out(take calls_by_trip: Map<Text, List<Call>>, edit trips: List<Trip>) {
  proved require has_unique_ids(trips)
  claim trips.size == (old trips).size
  claim every at, trip in trips {
    identical(trip, Trip { ..(old trips)[at], calls: trip.calls })
      and identical(trip.calls, calls_in(old calls_by_trip, trip.id))
  }

  for at, edit trip in trips {
    invariant every i in at..trips.size {
      identical(calls_by_trip.get(trips[i].id), (old calls_by_trip).get(trips[i].id))
    }

    trip.calls = calls_by_trip.swap_remove(trip.id) else []
  }
}

fn check_trips(calls_by_trip: Map<Text, List<Call>>, edit problems: Problems) {
  claim every _, calls in calls_by_trip {
    runs_forward(calls) or any call in calls { is_reported(problems, call.line) }
  }

  for _, calls in calls_by_trip {
    check_sequence(calls, edit problems)
    check_ends(calls, edit problems)
    backward.check(calls, edit problems)
  }
}

fn check_lengths(trips: [Trip], edit problems: Problems) {
  claim problems.has_error() or every trip in trips { trip.calls.size >= 2 }
  claim problems.includes(old problems)

  for trip in trips {
    if trip.calls.size < 2 {
      problems.error(:trips, trip.line, "trip_id \"{trip.id}\" has fewer than two stop times")
    }
  }
}

fn check_stop(edit sheet: Sheet, stops: Stops) {
  stops.ids.check_reference(edit sheet, "stop_id")
  kind = stops.by_id.get(sheet.text("stop_id"))?.kind else return
  if kind is not :platform {
    sheet.error("stop_id \"{sheet.text("stop_id")}\" is {kind.noun}, not a stop or platform")
  }
}

fn read_call(edit sheet: Sheet, sequence: Int) -> Call {
  claim result.sequence == sequence and is_call_in(old sheet, result)
  claim sheet.is_on_row_of(old sheet)

  arrival = read_time(edit sheet, "arrival_time")
  departure = read_time(edit sheet, "departure_time")
  lacks_arrival = sheet.text("arrival_time").is_empty()
  lacks_departure = sheet.text("departure_time").is_empty()
  if lacks_arrival != lacks_departure {
    sheet.warn("only one of arrival_time and departure_time is given, so it stands for both")
  }

  has_empty_times = lacks_arrival and lacks_departure
  timepoint = fields.choice(edit sheet, "timepoint", 0, 1)
  if has_empty_times and timepoint == 1 { sheet.error("timepoint is 1, but the stop has no times") }
  pickup_type = fields.choice(edit sheet, "pickup_type", 0, 3) else 0
  _ = fields.choice(edit sheet, "drop_off_type", 0, 3)
  Call {
    line: sheet.line,
    sequence,
    stop_id: sheet.text("stop_id"),
    arrival,
    departure,
    has_empty_times,
    is_approximate: timepoint == 0,
    pickup: Pickup.all[pickup_type],
    headsign: sheet.text("stop_headsign"),
  }
}

fn read_time(edit sheet: Sheet, column: Str) -> ServiceTime? {
  sheet.optional(column, "a time written as HH:MM:SS", text => service_time.parse(text))
}

fn check_sequence(calls: [Call], edit problems: Problems) {
  claim problems.includes(old problems)

  for at in 1..calls.size {
    before = calls[at - 1]
    if calls[at].sequence != before.sequence { continue }
    message = "stop_sequence {before.sequence} is already used for this trip on line {before.line}"
    problems.error(:stop_times, calls[at].line, message)
  }
}

fn check_ends(calls: [Call], edit problems: Problems) {
  claim problems.includes(old problems)

  for at, call in calls {
    if call.has_empty_times and (at == 0 or at == calls.size - 1) {
      end = if at == 0 { "first" } else { "last" }
      problems.error(:stop_times, call.line, "the trip's {end} stop has no times")
    }
  }
}
