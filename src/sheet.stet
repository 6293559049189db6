// Reads one of a feed's CSV files a row at a time, and collects that file's problems.
import csv
import ./problems { File, Problems }
import ./salvage

pub type Sheet {
  pub readonly file: File,
  pub readonly line: Int = 1,          // where the current row starts
  pub readonly is_empty: Bool = true,  // the file is absent, or has only blank lines
  pub problems: Problems = Problems(),
  rest: [u8],
  lines_read: Int = 0,
  reader: csv.LineReader,
  columns: List<Text> = [],
  missing_columns: List<Text> = [],
  cells: List<Text> = [],
  has_warned_of_spaces: Bool = false,
}

// The two differ at most in their problems.
pub spec fn Sheet.is_on_row_of(self, other: Sheet) -> Bool {
  @file == other.file
    and @line == other.line
    and identical(@columns, other.columns)
    and identical(@cells, other.cells)
}

// It's the same sheet as `earlier`, with the same header, and has lost none of its problems.
pub spec fn Sheet.follows(self, earlier: Sheet) -> Bool {
  identical(@columns, earlier.columns)
    and identical(@missing_columns, earlier.missing_columns)
    and @problems.includes(earlier.problems)
}

spec fn Sheet.has_all(self, required_columns: [Str]) -> Bool {
  @missing_columns.is_empty() and every column in required_columns { @has_column(column) }
}

// Reads the header. A file that's absent, or has no usable header, has no rows.
// `check_capitals_of` has to list all the other columns that the caller reads, since the header is
// checked before any row is read, and even if there are none.
pub fn Sheet.open(
  file: File,
  contents: [u8]?,
  required_columns: [Str],
  check_capitals_of: [Str] = [],
) -> Sheet {
  claim contents is none or result.problems.has_error() or result.has_all(required_columns)

  var reader = csv.line_reader(',')
  reader.reread_after_error = true
  reader.max_row_bytes = Size.largest()

  var sheet = Sheet { file, rest: contents else [], reader }
  if contents is none { return sheet }
  header = sheet.advance()
  sheet.is_empty = header is :need_input
  match header {
    :row => {
      sheet.check_line_breaks()
      sheet.use_header(required_columns, check_capitals_of)
    }
    :invalid(reason) => {
      sheet.error("the header isn't valid CSV: {reason.message()}")
      if sheet.is_legible_header(required_columns) {
        sheet.use_header(required_columns, check_capitals_of)
      }
    }
    :need_input => sheet.problems.error(file, none, "the file is empty")
  }

  sheet
}

// A stray quote in a header mustn't hide the file's rows. But if lines end in CR alone, the header
// is the whole file, and its cells aren't columns.
fn Sheet.is_legible_header(self, required_columns: [Str]) -> Bool {
  required_columns.all(column => @cells.any(cell => cell == column))
    and not @cells.any(cell => cell.has('\r'))
}

fn Sheet.use_header(edit self, required_columns: [Str], other_columns: [Str]) {
  proved require @missing_columns.is_empty()
  claim @problems.has_error() or @has_all(required_columns)
  claim @problems.includes(old @problems)

  @columns = @cells.map(cell => copy cell.trim())
  @warn_of_spaces()

  var seen = Set<Text>()
  for column in copy @columns {
    if seen.has(column) and not column.is_empty() { @error("the column {column} is repeated") }
    seen.add(column)
  }

  for at, column in required_columns {
    invariant @problems.has_error() or @has_all(required_columns[..at])

    @check_column(column, is_required: true)
  }

  for column in other_columns { @check_column(column, is_required: false) }
}

// A column gets one error at most. Wrong capitals are one even if the file could do without it.
fn Sheet.check_column(edit self, column: Str, is_required: Bool) {
  if @has_column(column) { return }
  if @name_with_wrong_capitals(column) is some(name) {
    @error("the column {column} is missing, but the header has \"{name}\"")
  } else if is_required {
    @error("the column {column} is missing")
  }

  if is_required { @missing_columns.push(column) }
}

// Returns the first name in the header that differs from the column's only in its ASCII capitals.
fn Sheet.name_with_wrong_capitals(self, column: Str) -> Text? {
  @columns.first_where(name => name != column and name.equals_no_case_ascii(column))
}

pub fn Sheet.has_wrong_capitals(self, column: Str) -> Bool {
  @name_with_wrong_capitals(column) is not none
}

// Moves to the next row, or returns false at the end. A damaged row is reported and then read as
// well as it can be, so that its times are still checked and its ID can still be referred to.
pub fn Sheet.next(edit self) -> Bool {
  claim @follows(old self)

  if not @has_header() { return false }
  match @advance() {
    :need_input => return false
    :invalid(reason) => @error("the row isn't valid CSV: {reason.message()}")
    :row => {
      if @cells.size != @columns.size {
        values = @cells.size.with_noun("value", "values")
        @error("the row has {values}, but the header has {@columns.size}")
      }

      @check_line_breaks()
    }
  }

  @warn_of_spaces()
  true
}

// CSV allows these between quotes, but GTFS doesn't.
fn Sheet.check_line_breaks(edit self) {
  if @cells.any(cell => cell.has('\n')) {
    @error("a quoted value runs over more than one line")
  } else if @cells.any(cell => cell.has('\r')) {
    @error("a quoted value has a CR in it")
  }
}

// Fills `cells` and `line` from the next row. Returns :need_input at the end of the file.
fn Sheet.advance(edit self) -> csv.LineResult {
  loop {
    step = if @reader.reread_next() is some(again) {
      again
    } else if @reader.is_mid_row() and not @can_continue_value() {
      @reader.end()
    } else if not @rest.is_empty() {
      @read_line()
    } else {
      return :need_input
    }

    match step {
      :need_input => continue
      :row if @reader.row is [only] and only.is_blank() and not @reader.raw_lines().has('"') =>
        continue
      :row => @cells = @reader.row
      :invalid(_) => @cells = salvage.values(@reader.raw_lines())
    }

    @line = @reader.line
    return step
  }
}

// A quoted value may only run on into a line that has too few commas to be a row of its own.
// Otherwise a pair of stray quotes would hide the rows between them.
fn Sheet.can_continue_value(self) -> Bool {
  not @rest.is_empty() and @rest.cut('\n').0.count(byte => byte == ',') + 1 < @columns.size
}

fn Sheet.read_line(edit self) -> csv.LineResult {
  end = if @rest.find('\n') is some(at) { at + 1 } else { @rest.size }
  line = @rest[..end]
  @rest = @rest[end..]
  @lines_read += 1
  if line.utf8() is not none { return @reader.add_line(line) }

  @problems.error(@file, @lines_read, "the line isn't valid UTF-8")
  @reader.add_line(line.utf8_lossy())
}

// A feed that pads one value tends to pad them all, so this warns once for each file.
fn Sheet.warn_of_spaces(edit self) {
  if @has_warned_of_spaces or @cells.all(cell => cell.trim().size == cell.size) { return }
  @has_warned_of_spaces = true
  @warn("spaces around values are ignored, here and in the rest of the file")
}

pub fn Sheet.error(edit self, take message: Text) { @problems.error(@file, @line, message) }

pub fn Sheet.warn(edit self, take message: Text) { @problems.warn(@file, @line, message) }

pub fn Sheet.has_header(self) -> Bool { not @columns.is_empty() }

pub fn Sheet.has_column(self, column: Str) -> Bool { @columns.any(name => name == column) }

// Returns the current row's value, which is empty if the file or the row doesn't have the column.
pub fn Sheet.text(self, column: Str) -> Str {
  at = @columns.find_where(name => name == column) else return ""
  cell = @cells.get(at) else return ""
  cell.trim()
}

// Returns whether the value is there, and reports it if not, unless the header already was.
pub fn Sheet.require_value(edit self, column: Str) -> Bool {
  if not @text(column).is_empty() { return true }
  if not @missing_columns.any(name => name == column) { @error("{column} is missing") }
  false
}

// Parses a value that may be empty. If it's bad, this reports that it isn't what was `expected`.
pub fn Sheet.optional<T: Owned>(edit self, column: Str, expected: Str, parse: fn(Str) -> T?) -> T? {
  text = @text(column)
  if text.is_empty() { return none }
  value = parse(text)
  if value is none { @error("{column} \"{text}\" isn't {expected}") }
  value
}

pub fn Sheet.required<T: Owned>(edit self, column: Str, expected: Str, parse: fn(Str) -> T?) -> T? {
  if @require_value(column) { @optional(column, expected, parse) } else { none }
}
