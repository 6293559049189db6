// Estimates times for a trip's untimed calls.
import ./backward { runs_forward }
import ./service_time { ServiceTime }
import ./trips { Call }

// Neither time is usable, whether it was empty or bad.
pub spec fn is_untimed(call: Call) -> Bool { call.arrival is none and call.departure is none }

// The position of the nearest timed call before `at`, or -1.
pub spec fn timed_before(calls: [Call], at: Int) -> Int {
  claim if 0 <= at <= calls.size {
    -1 <= result < at
      and (result == -1 or not is_untimed(calls[result]))
      and every i in result + 1..at { is_untimed(calls[i]) }
  }

  call = calls.get(at - 1) else return -1
  if is_untimed(call) { timed_before(calls, at - 1) } else { at - 1 }
}

// The position of the nearest timed call after `at`, or the number of calls.
pub spec fn timed_after(calls: [Call], at: Int) -> Int {
  claim if 0 <= at < calls.size {
    at < result <= calls.size
      and (result == calls.size or not is_untimed(calls[result]))
      and every i in at + 1..result { is_untimed(calls[i]) }
  }

  decreases calls.size - at

  call = calls.get(at + 1) else return calls.size
  if is_untimed(call) { timed_after(calls, at + 1) } else { at + 1 }
}

// The estimate that README.md gives for the untimed call `at`.
pub spec fn estimate_for(calls: [Call], at: Int) -> Int {
  k = at - timed_before(calls, at)
  n = timed_after(calls, at) - timed_before(calls, at)
  previous = calls.get(timed_before(calls, at))
  next = calls.get(timed_after(calls, at))
  match (previous?.departure else previous?.arrival, next?.arrival else next?.departure) {
    (some(a), some(b)) => if b < a or n <= 0 { a } else { a + (b - a) * k / n }
    (some(a), none) => a
    (none, some(b)) => b
    (none, none) => 0
  }
}

// In a trip that runs forward, an estimate isn't before any earlier call's time, or after any later
// one's.
pub proof fn estimates_lie_between(calls: [Call], at: Int, other: Int) {
  require runs_forward(calls), 0 <= at < calls.size, 0 <= other < calls.size, is_untimed(calls[at])
  claim every given in [calls[other].arrival, calls[other].departure] {
    if given is some(time) {
      if other < at { time <= estimate_for(calls, at) } else { estimate_for(calls, at) <= time }
    }
  }
}

// Nor is it before an earlier estimate.
pub proof fn estimates_run_forward(calls: [Call], first: Int, second: Int) {
  require runs_forward(calls), 0 <= first < second < calls.size
  require is_untimed(calls[first]), is_untimed(calls[second])
  claim estimate_for(calls, first) <= estimate_for(calls, second)
}

// A run of untimed calls. The trip leaves its call `start` at `earlier`, and reaches its call `end`
// at `later`. Only in a bad feed is one of those outside the trip, and then it has no time.
pub data Gap { start: Int, end: Int, earlier: ServiceTime?, later: ServiceTime? }

pub spec fn Gap.is_in(self, calls: [Call]) -> Bool {
  -1 <= @start < @end <= calls.size
    and (@start == -1 or not is_untimed(calls[@start]))
    and (@end == calls.size or not is_untimed(calls[@end]))
    and (every i in @start + 1..@end { is_untimed(calls[i]) })
    and @earlier == calls.get(@start)?.leaves()
    and @later == calls.get(@end)?.arrives()
}

// `first` is the position of the run's first call.
pub fn starting_at(calls: [Call], first: Size) -> Gap {
  proved require first < calls.size and is_untimed(calls[first])
  proved require first == 0 or not is_untimed(calls[first - 1])
  claim result.is_in(calls) and result.start < first < result.end

  var end: Int = first
  while end < calls.size and calls[end].arrives() is none { end += 1 }
  Gap {
    start: first - 1,
    end,
    earlier: calls.get(first - 1)?.leaves(),
    later: calls.get(end)?.arrives(),
  }
}

// Spaces the calls evenly, whatever the distances between their stops.
pub fn Gap.estimate(self, at: Size) -> ServiceTime {
  require @start < at < @end

  if @earlier is some(left) and @later is some(reached) and left <= reached {
    return left + (reached - left) * (at - @start) / (@end - @start)
  }

  @earlier else @later else 0
}
