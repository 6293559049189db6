// Changes the files in a simulated machine's folder `feed`.
import server/scenarios { read_file, remove_file, write_file }
import ../samples { file_of }

pub fn lines_of(name: Str) -> List<Text> {
  contents = read_file("feed/{name}") else panic("the feed has that file")
  contents.lines().map(line => copy line)
}

pub fn write_lines(name: Str, lines: [Text]) { write_file("feed/{name}", file_of(lines)) }

pub fn add_lines(name: Str, lines: [Text]) { write_lines(name, lines_of(name) + lines) }

pub fn keep_first_lines(name: Str, count: Size) { write_lines(name, lines_of(name)[..count]) }

pub fn replace_in(name: Str, from: Str, to: Str) {
  write_lines(name, lines_of(name).map(line => line.replace(from, to)))
}

// Each row gets `value`, unless `by_start` has another for the values that the row starts with.
pub fn add_column(name: Str, column: Str, value: Str = "", by_start: [(Str, Str)] = []) {
  var lines = lines_of(name)
  for at, edit line in lines {
    cell = by_start.first_where(((start, _)) => line.starts_with("{start},"))?.1 else value
    line.add(",{if at == 0 { column } else { cell }}")
  }

  write_lines(name, lines)
}

pub fn move_file(name: Str, new_name: Str) {
  write_lines(new_name, lines_of(name))
  remove_file("feed/{name}")
}

// Gives night-owl's calls at MARKET each kind of note, route name and destination.
pub fn vary_calls_at_market() {
  replace_in("routes.txt", "N1,HT,N1", "N1,HT,")
  replace_in("trips.txt", "inbound,Central Station", "inbound,")
  early = "early,06:10:00"
  add_column("stop_times.txt", "pickup_type", by_start: [
    ("owl,25:10:00", "0"),
    (early, "2"),
    ("inbound,", "3"),
  ])
  add_column("stop_times.txt", "timepoint", by_start: [
    ("owl,25:10:00", "1"),
    ("late,23:50:00", "0"),
  ])
  add_column("stop_times.txt", "stop_headsign", by_start: [(early, "Harbor via Mill")])
}
