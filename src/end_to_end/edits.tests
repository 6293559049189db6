// Changes the files in a simulated machine's folder `feed`.
import server/scenarios { read_file, remove_file, write_file }
import ../samples { file_of }

pub fn lines_of(name: Str) -> List<Text> {
  contents = read_file("feed/{name}") else panic("the feed has that file")
  contents.lines().map(line => copy line)
}

pub fn write_lines(name: Str, lines: [Text]) { write_file("feed/{name}", file_of(lines)) }

pub fn add_lines(name: Str, lines: [Text]) { write_lines(name, lines_of(name) + lines) }

pub fn keep_first_lines(name: Str, count: Size) { write_lines(name, lines_of(name)[..count]) }

pub fn replace_in(name: Str, from: Str, to: Str) {
  write_lines(name, lines_of(name).map(line => line.replace(from, to)))
}

// Each row gets `value`, unless `by_id` has another for the ID that the row starts with.
pub fn add_column(name: Str, column: Str, value: Str = "", by_id: [(Str, Str)] = []) {
  var lines = lines_of(name)
  for at, edit line in lines {
    cell = by_id.first_where(((id, _)) => line.starts_with("{id},"))?.1 else value
    line.add(",{if at == 0 { column } else { cell }}")
  }

  write_lines(name, lines)
}

pub fn move_file(name: Str, new_name: Str) {
  write_lines(new_name, lines_of(name))
  remove_file("feed/{name}")
}
