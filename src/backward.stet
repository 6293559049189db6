// Finds times that run backward within a trip.
import ./problems { Problem, Problems }
import ./service_time { ServiceTime, format }
import ./trips { Call }

type Column = arrival_time | departure_time
data Stamp { line: Int, column: Column, time: ServiceTime }

spec fn is_backward(earlier: ServiceTime?, later: ServiceTime?) -> Bool {
  earlier is some(first) and later is some(second) and second < first
}

// Some time of `call` is before some time of `other`.
pub spec fn has_earlier_time(call: Call, other: Call) -> Bool {
  is_backward(other.arrival, call.arrival)
    or is_backward(other.arrival, call.departure)
    or is_backward(other.departure, call.arrival)
    or is_backward(other.departure, call.departure)
}

// No time is before any that precedes it, however far back.
pub spec fn runs_forward(calls: [Call]) -> Bool {
  (every call in calls { not is_backward(call.arrival, call.departure) })
    and every j in 0..calls.size {
      every i in 0..j { not has_earlier_time(calls[j], calls[i]) }
    }
}

// The last time that any of these calls has.
spec fn last_time(calls: [Call]) -> ServiceTime? {
  call = calls.last() else return none
  call.departure else call.arrival else last_time(calls[..calls.size - 1])
}

spec fn steps_back(earlier: [Call], call: Call) -> Bool {
  is_backward(last_time(earlier), call.arrival else call.departure)
    or is_backward(call.arrival, call.departure)
}

// There's an error for a backward time on that line of stop_times.txt.
pub spec fn is_reported(problems: Problems, line: Int) -> Bool {
  any problem in problems.found {
    problem.file is :stop_times
      and problem.line == line
      and problem.severity is :error
      and problem.message.starts_with("time runs backward")
  }
}

// Takes one trip's calls, in order. Each time is compared with the one before it, and not with the
// latest so far, so that one time that's far too late is one error and not one for each later stop.
pub fn check(calls: [Call], edit problems: Problems) {
  claim (problems.count(:error) > (old problems).count(:error)) == not runs_forward(calls)
  claim runs_forward(calls) or any call in calls { is_reported(problems, call.line) }

  // Each step back is reported on its own line.
  claim every at, call in calls {
    if steps_back(calls[..at], call) { is_reported(problems, call.line) }
  }

  claim problems.includes(old problems)

  var previous: Stamp? = none
  spec errors = problems.count(:error)
  for at, call in calls {
    invariant previous?.time == last_time(calls[..at])
    invariant every i in 0..at {
      if steps_back(calls[..i], calls[i]) { is_reported(problems, calls[i].line) }
    }

    invariant problems.count(:error) == errors
      or any i in 0..at { is_reported(problems, calls[i].line) }
    invariant problems.count(:error) >= errors
    invariant (problems.count(:error) == errors) == runs_forward(calls[..at])
    invariant match previous {
      none => every i in 0..at { calls[i].arrival is none and calls[i].departure is none }
      some(last) => any i in 0..at {
        calls[i].arrival == last.time or calls[i].departure == last.time
      }
    }

    invariant every i in 0..at {
      if problems.count(:error) == errors {
        not is_backward(calls[i].arrival, previous?.time)
          and not is_backward(calls[i].departure, previous?.time)
      }
    }

    if call.arrival is some(time) {
      advance(edit previous, Stamp { line: call.line, column: :arrival_time, time }, edit problems)
    }

    if call.departure is some(time) {
      advance(
        edit previous,
        Stamp { line: call.line, column: :departure_time, time },
        edit problems,
      )
    }

    // This step keeps the proof quick.
    prove if problems.count(:error) == errors {
      every i in 0..at { not has_earlier_time(call, calls[i]) }
    }
  }
}

fn advance(edit previous: Stamp?, next: Stamp, edit problems: Problems) {
  if previous is some(last) and next.time < last.time {
    problems.error(:stop_times, next.line, describe(last, next))
  }

  previous = next
}

fn describe(last: Stamp, next: Stamp) -> Text {
  claim result.starts_with("time runs backward")

  place = if last.line == next.line { "" } else { " on line {last.line}" }
  "time runs backward: {next.text()} is before {last.text()}{place}"
}

// Returns whether `check` made this problem. No other message starts with these words, or with a
// value from the feed.
pub fn is_step_back_error(problem: Problem) -> Bool {
  problem.message.starts_with("time runs backward")
}

fn Stamp.text(self) -> Text { "{@column.name} {format(@time)}" }
