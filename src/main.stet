// The command line. This is the only module that reads files or prints.
import cli
import io
import time { Date }
import ./backward
import ./calendar
import ./excerpt
import ./feed { Feed, Files }
import ./layout
import ./file_names
import ./problems { File, Problems }
import ./window

// Validates a GTFS Schedule feed, and prints its stops' timetables.
// Fares, shapes, transfers, frequency-based trips and live updates are left out.
data Options { command: Command }

type Command =
  | check(folder: cli.File)  // report bad values and broken references
  // list what leaves on a service date
  | departures(folder: cli.File, stop_id: Text, date: Text, Departures)
  // list what leaves between two clock times, written as 2027-01-15T23:00
  | board(folder: cli.File, stop_id: Text, from: Text, to: Text)

data Departures {
  estimate: Bool,  // estimate times for untimed stops, marked with ~
}

Options is cli.Cli { command as "COMMAND" }

const exit_feed_errors: u8 = 1
const exit_trouble: u8 = 2
const exit_closed_pipe: u8 = 141

fn read_files(folder: Path, names: [Text]) -> Files {
  var files = Files()
  for file in File.all {
    if names.any(name => name == file.file_name) {
      files[file] = io.read("{folder}/{file.file_name}")
    }
  }

  files
}

fn has_errors(feed: Feed) -> Bool { feed.problems.count(:error) > 0 }

spec fn exit_code_for(feed: Feed) -> Int {
  if feed.problems.has_error() { 1 } else { 0 }
}

fn check(folder: Path) -> u8 {
  claim if succeeds {
    last feed.read returned loaded and result == exit_code_for(loaded)
  }

  names = io.list_names(folder)
  loaded = feed.read(read_files(folder, names), names)
  io.with_stdout(add => {
    for problem in loaded.problems.found { add("{problem.text()}\n") }
    if file_names.unread_files_note(names) is some(note) { add("{note}\n") }
    add("{loaded.problems.summary()}\n")
  })

  if has_errors(loaded) { exit_feed_errors } else { 0 }
}

spec fn is_on_stderr(line: Str) -> Bool {
  any Stderr.write(bytes) returned :done { bytes == "{line}\n".bytes }
}

// Standard error has the errors that are due, and the number of the others if there are any, in
// just that many lines.
spec fn has_printed_errors(problems: Problems) -> Bool {
  due = excerpt.due(problems.found)
  left_out = problems.count(:error) - due.size
  (every problem in due { is_on_stderr(problem.text()) })
    and Stderr.write.calls.size == due.size + (if left_out > 0 { 1 } else { 0 })
    and (left_out == 0
      or is_on_stderr(
        "gtfs: {left_out.with_noun("more error", "more errors")}; run gtfs check to see them all"
      ))
}

// Each trip whose times run backward has an error on standard error that says so.
spec fn has_told_of_backward_trips(feed: Feed) -> Bool {
  every trip in feed.trips {
    backward.runs_forward(trip.calls) or any call in trip.calls {
      any problem in feed.problems.found {
        problem.line == call.line
          and problem.file is :stop_times
          and problem.message.starts_with("time runs backward")
          and is_on_stderr(problem.text())
      }
    }
  }
}

// Unlike `io.print_error`, this fails if the line is lost.
fn print_to_stderr(line: Str) {
  claim if succeeds { is_on_stderr(line) }

  if Stderr.write("{line}\n") is :failed(reason) { fail io.error("standard error", reason) }
}

fn print_errors(problems: Problems) {
  claim if succeeds { has_printed_errors(problems) }

  chosen = excerpt.of(problems.found)
  for problem in chosen.errors { print_to_stderr(problem.text()) }
  if chosen.left_out_note() is some(note) { print_to_stderr(note) }
}

fn why_refused(feed: Feed, stop_id: Str) -> LogLine {
  place = feed.stops.by_id.get(stop_id) else return "gtfs: stops.txt has no stop_id {stop_id}"
  if place.parent_id.is_empty() { return "gtfs: {stop_id} isn't a stop or a station" }
  "gtfs: {stop_id} isn't a stop or a station; try its parent_station {place.parent_id}"
}

// Prints a page, which is a timetable or a board. `lay_out` returns none if it refuses the stop.
fn print_page(folder: Path, stop_id: Str, lay_out: pure fn(Feed) -> Text?) -> u8 {
  // No page is printed until the list of the feed's errors has been.
  claim before io.with_stdout(_) {
    last feed.read returned loaded and has_printed_errors(loaded.problems)
  }

  // However many other errors there are, they hide no trip that runs backward.
  claim before io.with_stdout(_) {
    last feed.read returned loaded and has_told_of_backward_trips(loaded)
  }

  // That goes for a refused ID too.
  claim if succeeds {
    last feed.read returned loaded and has_told_of_backward_trips(loaded)
  }

  // A page isn't printed in any other way.
  claim never uses Stdout except [io.with_stdout]

  claim if succeeds {
    io.with_stdout never called
      or (last feed.read returned loaded and result == exit_code_for(loaded))
  }

  // A page with exit code 0 comes from a feed whose trips each have at least two stop times.
  claim if succeeds and result == 0 {
    io.with_stdout never called or (last feed.read returned loaded and loaded.has_whole_trips())
  }

  names = io.list_names(folder)
  loaded = feed.read(read_files(folder, names), names)
  print_errors(loaded.problems)
  text = lay_out(loaded) else return io.report(exit_trouble, why_refused(loaded, stop_id))

  io.with_stdout(add => add(text))
  if file_names.frequencies_note(names) is some(note) { print_to_stderr(note) }
  if not has_errors(loaded) { return 0 }
  io.report(exit_feed_errors, "gtfs: the feed has errors, so this timetable may be wrong")
}

fn departures(folder: Path, stop_id: Str, date_text: Str, options: Departures) -> u8 {
  claim never uses Stdout except [print_page, cli.report]
  claim if succeeds { print_page never called or last print_page returned result }

  date = Date.parse(date_text)
    else calendar.parse_date(date_text)
    else return cli.report(
      cli.invalid("gtfs", "DATE has to be a real date, as in 2027-01-15 or 20270115")
    )

  print_page(
    folder,
    stop_id,
    loaded => layout.stop_timetable(loaded, stop_id, date, options.estimate),
  )
}

fn board(folder: Path, stop_id: Str, from: Str, to: Str) -> u8 {
  claim never uses Stdout except [print_page, cli.report]
  claim if succeeds {
    print_page never called or (last print_page returned code and result == code)
  }

  ends = window.parse(from, to) catch e { return cli.report(cli.invalid("gtfs", e.message)) }
  print_page(folder, stop_id, loaded => layout.stop_board(loaded, stop_id, ends))
}

fn run(command: Command) -> u8 {
  match command {
    :check(folder) => check(folder.path())
    :departures(folder, stop_id, date, options) => departures(folder.path(), stop_id, date, options)
    :board(folder, stop_id, from, to) => board(folder.path(), stop_id, from, to)
  }
}

fn main() -> u8 {
  options = cli.read<Options>("gtfs") catch e { return cli.report(e) }
  run(options.command) catch e {
    if e.reason is :closed { exit_closed_pipe } else { io.report(exit_trouble, "gtfs: {e}") }
  }
}
