// What's wrong with a feed, and where.
import printf

// The files that are read, in the order in which their problems are listed.
pub table File   | file_name: Str {
  agency         | "agency.txt"
  stops          | "stops.txt"
  routes         | "routes.txt"
  calendar       | "calendar.txt"
  calendar_dates | "calendar_dates.txt"
  trips          | "trips.txt"
  stop_times     | "stop_times.txt"
}

pub type Severity = error | warning

// A problem with the whole file has no line.
pub data Problem { file: File, line: Int?, severity: Severity, message: Text }

pub fn Problem.text(self) -> Text {
  place = if @line is some(line) { "{@file.file_name}:{line}" } else { "{@file.file_name}" }
  "{place}: {@severity.name}: {printf.replace_control_chars(@message)}"
}

pub type Problems { pub readonly found: List<Problem> = [] }
  // A problem that has been found is never dropped.
  claim every method { @includes(old self) }

pub spec fn Problems.includes(self, other: Problems) -> Bool {
  every problem in other.found { @found.has(problem) }
}

pub spec fn Problems.has_error(self) -> Bool {
  any problem in @found { problem.severity is :error }
}

pub fn Problems.new() -> Problems { Problems {} }

pub fn Problems.error(edit self, file: File, line: Int?, take message: Text) {
  @found.push(Problem { file, line, severity: :error, message })
}

pub fn Problems.warn(edit self, file: File, line: Int?, take message: Text) {
  @found.push(Problem { file, line, severity: :warning, message })
}

pub fn Problems.add_all(edit self, other: Problems) {
  claim @includes(other)

  @found.extend(other.found)
}

pub fn Problems.sort(edit self) {
  @found.sort_by(problem => (Int(problem.file), problem.line else 0))
}

pub fn Problems.count(self, severity: Severity) -> Int {
  @found.count(problem => problem.severity == severity)
}

pub fn Problems.summary(self) -> Text {
  errors = @count(:error).with_noun("error", "errors")
  warnings = @count(:warning).with_noun("warning", "warnings")
  "{errors}, {warnings}"
}

test "problems are listed by file and line, and can't send codes to the terminal" {
  var problems = Problems()
  problems.error(:trips, 10, "two\nlines")
  problems.warn(:trips, 9, "odd")
  problems.error(:stops, none, "missing")
  problems.sort()
  expect problems.found.map(problem => problem.text()) == [
    "stops.txt: error: missing",
    "trips.txt:9: warning: odd",
    "trips.txt:10: error: two\u{fffd}lines",
  ]
  expect problems.summary() == "2 errors, 1 warning"
}
