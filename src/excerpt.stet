// Chooses which of a feed's errors come with a timetable. `check` prints them all.
import ./backward
import ./problems { Problem }

const first_errors = 10

pub data Excerpt { errors: List<Problem>, left_out: Int }

// Takes the first ten errors, and any later backward times, since every command has to report
// those.
pub fn of(found: [Problem]) -> Excerpt {
  var errors = List<Problem>(), left_out = 0
  for problem in found {
    if problem.severity is not :error { continue }
    if errors.size < first_errors or backward.is_report(problem) {
      errors.push(problem)
    } else {
      left_out += 1
    }
  }

  Excerpt { errors, left_out }
}

pub fn Excerpt.left_out_note(self) -> Text? {
  if @left_out == 0 { return none }
  "gtfs: {@left_out.with_noun("more error", "more errors")}; run gtfs check to see them all"
}
