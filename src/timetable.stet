// Which trips call at a stop on a service date, and in what order.
import time { Date }
import ./calendar { Calendar }
import ./gaps { Gap }
import ./service_time { ServiceTime }
import ./trips { Trip }

// An untimed call has the trip's nearest times on each side, which only a bad feed lacks.
pub type When =
  | at(ServiceTime)
  | between(earlier: ServiceTime?, later: ServiceTime?, estimate: ServiceTime)

// Returns the feed's own time, or else the estimate.
pub fn When.time(self) -> ServiceTime {
  match self {
    :at(time) | :between(_, _, time) => time
  }
}

// One line of a timetable, which is for `trips[trip].calls[call]`.
pub data Visit { trip: Size, call: Size, when: When }

pub spec fn is_served(
  trip: Trip,
  call: Int,
  calendar: Calendar,
  stop_ids: Set<Text>,
  date: Date,
) -> Bool {
  0 <= call < trip.calls.size
    and stop_ids.has(trip.calls[call].stop_id)
    and calendar.services.rows_say_runs(trip.service_id, date)
}

// It's when the trip gets in if nobody can board, and otherwise when it leaves. Only a call with
// neither time has an estimate.
spec fn has_time_of(when: When, trip: Trip, at: Int) -> Bool {
  call = trip.calls.get(at) else return false
  can_board = at < trip.calls.size - 1 and call.pickup is not :not_offered
  (due, other) = if can_board {
    (call.departure, call.arrival)
  } else {
    (call.arrival, call.departure)
  }

  match when {
    :at(time) => due == time or (due is none and other == time)
    :between(_, _, estimate) => call.departure is none
      and call.arrival is none
      and estimate == gaps.estimate_for(trip.calls, at)
  }
}

// The time that places a call on a board.
pub spec fn time_of(trip: Trip, at: Int) -> Int {
  call = trip.calls.get(at) else return 0
  can_board = at < trip.calls.size - 1 and call.pickup is not :not_offered
  own = if can_board { call.departure else call.arrival } else { call.arrival else call.departure }
  own else gaps.estimate_for(trip.calls, at)
}

spec fn belongs(
  visit: Visit,
  trips: [Trip],
  calendar: Calendar,
  stop_ids: Set<Text>,
  date: Date,
) -> Bool {
  visit.trip < trips.size
    and is_served(trips[visit.trip], visit.call, calendar, stop_ids, date)
    and has_time_of(visit.when, trips[visit.trip], visit.call)
}

pub spec fn times_listed(visits: [Visit], trip: Int, call: Int) -> Int {
  visits.count(visit => visit.trip == trip and visit.call == call)
}

pub fn visits(
  trips: [Trip],
  calendar: Calendar,
  stop_ids: Set<Text>,
  date: Date,
  uses_estimates: Bool = false,
) -> List<Visit> {
  // Each call that's made there on that date is listed once.
  claim every t, trip in trips {
    every c in 0..trip.calls.size {
      if is_served(trip, c, calendar, stop_ids, date) { times_listed(result, t, c) == 1 }
    }
  }

  // Nothing else is listed, and each time is the call's own, which isn't wrapped at midnight.
  claim every visit in result { belongs(visit, trips, calendar, stop_ids, date) }

  // So 25:10:00 comes after 23:50:00.
  claim every j in 0..result.size {
    every i in 0..j {
      if result[i].when is :at(first) and result[j].when is :at(second) { first <= second }
    }
  }

  claim every j in 0..result.size {
    every i in 0..j {
      if uses_estimates { result[i].when.time() <= result[j].when.time() }
    }
  }

  found = visits_where(trips, stop_ids, trip => calendar.runs(trip.service_id, date))
  found.sorted_by(visit => if uses_estimates { visit.when.time() } else { rank(visit.when) })
}

pub spec fn is_at(visit: Visit, trips: [Trip], stop_ids: Set<Text>) -> Bool {
  visit.trip < trips.size
    and visit.call < trips[visit.trip].calls.size
    and stop_ids.has(trips[visit.trip].calls[visit.call].stop_id)
    and has_time_of(visit.when, trips[visit.trip], visit.call)
    and visit.when.time() == time_of(trips[visit.trip], visit.call)
}

// Returns each call that the wanted trips make at these stops, in the order of trips.txt.
pub fn visits_where(
  trips: [Trip],
  stop_ids: Set<Text>,
  is_wanted: pure fn(Trip) -> Bool,
) -> List<Visit> {
  claim every t, trip in trips {
    every c, call in trip.calls {
      if is_wanted(trip) and stop_ids.has(call.stop_id) { times_listed(result, t, c) == 1 }
    }
  }

  claim every visit in result {
    is_at(visit, trips, stop_ids) and is_wanted(trips[visit.trip])
  }

  var found = List<Visit>()
  for t, trip in trips {
    if not is_wanted(trip) { continue }
    whens = timings(trip)
    for c, call in trip.calls {
      invariant every visit in found {
        (visit.trip < t or (visit.trip == t and visit.call < c))
          and is_at(visit, trips, stop_ids)
          and is_wanted(trips[visit.trip])
      }

      if stop_ids.has(call.stop_id) { found.push(Visit { trip: t, call: c, when: whens[c] }) }
    }
  }

  found
}

fn timings(trip: Trip) -> List<When> {
  claim result.size == trip.calls.size
  claim every at, when in result { has_time_of(when, trip, at) }

  var found = List<When>(), gap = Gap { start: -1, end: -1, earlier: none, later: none }
  for at, call in trip.calls {
    invariant if gap.end < at {
      at == 0 or not gaps.is_untimed(trip.calls[at - 1])
    } else {
      gap.start < at and gap.is_in(trip.calls)
    }

    shown = if trip.is_arrival(at) { call.arrives() } else { call.leaves() }
    if shown is some(time) {
      found.push(:at(time))
      continue
    }

    // A run of untimed calls looks ahead just once.
    if gap.end < at { gap = gaps.starting_at(trip.calls, at) }
    found.push(:between(gap.earlier, gap.later, gap.estimate(at)))
  }

  found
}

// Without its estimate, an untimed call goes just after the time at which its trip was last seen.
fn rank(when: When) -> Int {
  match when {
    :at(time) => 2 * time
    :between(earlier, later, _) => 2 * (earlier else later else 0) + 1
  }
}
