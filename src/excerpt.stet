// Chooses which of a feed's errors come with a timetable. `check` prints them all.
import ./backward
import ./problems { Problem }

const first_errors = 10

pub data Excerpt { errors: List<Problem>, left_out: Int }

spec fn errors_in(found: [Problem]) -> [Problem] {
  found.filter(problem => problem.severity is :error)
}

// These are the errors that come with a timetable, in order.
pub spec fn due(found: [Problem]) -> [Problem] {
  errors = errors_in(found)
  cut = min(errors.size, 10)
  errors[..cut] + errors[cut..].filter(error => error.message.starts_with("time runs backward"))
}

// Takes the first ten errors, and any later backward times, since every command has to report
// those.
pub fn of(found: [Problem]) -> Excerpt {
  claim result.errors == due(found)
  claim result.errors.size + result.left_out == found.count(problem => problem.severity is :error)

  var errors = List<Problem>(), left_out = 0
  for at, problem in found {
    invariant errors == due(found[..at])
    invariant errors.size + left_out == errors_in(found[..at]).size

    if problem.severity is not :error { continue }
    if errors.size < first_errors or backward.is_step_back_error(problem) {
      errors.push(problem)
    } else {
      left_out += 1
    }
  }

  Excerpt { errors, left_out }
}

pub fn Excerpt.left_out_note(self) -> Text? {
  if @left_out == 0 { return none }
  "gtfs: {@left_out.with_noun("more error", "more errors")}; run gtfs check to see them all"
}
