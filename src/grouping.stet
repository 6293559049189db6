// Groups the rows of stop_times.txt by trip, and puts each trip's in order.
import ./trips { Call }

pub data Row { trip_id: Text, call: Call }

// `rows` is all that was added, in the file's order.
pub type Grouping {
  by_trip: Map<Text, List<Call>> = Map(),
  pub readonly rows: ProofOnly<List<Row>> = proof_only([]),
}
  claim every id: Text { calls_in(@by_trip, id) == calls_of(@rows, id) }

pub spec fn calls_of(rows: [Row], trip_id: Text) -> [Call] {
  rows.filter(row => row.trip_id == trip_id).map(row => row.call)
}

pub spec fn calls_in(by_trip: Map<Text, List<Call>>, trip_id: Text) -> [Call] {
  if by_trip.get(trip_id) is some(calls) { calls } else { [] }
}

pub spec fn is_ascending(calls: [Call]) -> Bool {
  every j in 0..calls.size {
    every i in 0..j { calls[i].sequence <= calls[j].sequence }
  }
}

// `calls` has each of `unordered` once, by stop_sequence, and in the same order where that's equal.
pub spec fn is_in_order(calls: [Call], unordered: [Call]) -> Bool {
  is_permutation(calls, unordered)
    and is_ascending(calls)
    and keeps_ties(calls, unordered, (a, b) => a.sequence < b.sequence)
}

pub fn Grouping.new() -> Grouping {
  claim result.rows.size == 0

  Grouping {}
}

pub fn Grouping.add(edit self, trip_id: Str, take call: Call) {
  claim @rows == old @rows + [Row { trip_id, call: old call }]

  @rows = proof_only(@rows + [Row { trip_id, call }])
  @by_trip.get_or_insert(trip_id, []).push(call)
}

pub fn Grouping.into_ordered(take self) -> Map<Text, List<Call>> {
  claim every id: Text {
    is_in_order(calls_in(result, id), calls_of((old self).rows, id))
  }

  var by_trip = take @by_trip
  for _, edit calls in by_trip { calls.sort_by(call => call.sequence) }
  by_trip
}
