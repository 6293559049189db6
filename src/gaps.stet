// Estimates times for a trip's untimed calls.
import ./service_time { ServiceTime }
import ./trips { Call }

// A run of untimed calls. The trip leaves its call `start` at `earlier`, and reaches its call `end`
// at `later`. Only in a bad feed is one of those outside the trip, and then it has no time.
pub data Gap { start: Int, end: Int, earlier: ServiceTime?, later: ServiceTime? }

// `first` is the position of the run's first call.
pub fn starting_at(calls: [Call], first: Size) -> Gap {
  var end: Int = first
  while end < calls.size and calls[end].arrives() is none { end += 1 }
  Gap {
    start: first - 1,
    end,
    earlier: calls.get(first - 1)?.leaves(),
    later: calls.get(end)?.arrives(),
  }
}

// Spaces the calls evenly, whatever the distances between their stops.
pub fn Gap.estimate(self, at: Size) -> ServiceTime {
  require @start < at < @end

  if @earlier is some(left) and @later is some(reached) and left <= reached {
    return left + (reached - left) * (at - @start) / (@end - @start)
  }

  @earlier else @later else 0
}
