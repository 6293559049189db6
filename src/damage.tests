// Damages some of a feed's rows, and expects the rest to have just the problems that were planted
// in them, each on its true line. The lines are counted here, as the files are written.
import ./feed { Files }
import ./problems { File }
import ./samples { calendar_header, sample_lines, stop_times_header }

type Fault = valid | bad_value | broken_reference
type Hour = Int where 22 <= it <= 25
type Rank = Int where 1 <= it <= 5

// `quote_before` and `quote_after` go at the edge of a value, where a pair of them is valid CSV.
type Damage =
  | erased
  | comma
  | quote
  | quote_before
  | quote_after
  | line_feed
  | carriage_return
  | nine
  | not_utf8

// Three edits can't turn a row's ID or stop_sequence into another row's, which would be a problem
// in an undamaged row that wasn't planted.
type Edits = List<(u8, Damage)> where 1 <= it.size <= 3
type Content = intact(Fault, Rank, Hour) | damaged(Edits)
type Ending = lf | crlf | blank_line | line_of_spaces
data Row { content: Content, ending: Ending }

// Each of the seven files gets one row for each of these, and then the rows that they refer to.
type Rows = List<Row> where it.size <= 20

table header(file: File) -> Str {
  :agency         => "agency_id,agency_name,agency_url,agency_timezone"
  :stops          => "stop_id,stop_name,stop_lat,stop_lon,parent_station"
  :routes         => "route_id,route_short_name,route_type,agency_id"
  :calendar       => calendar_header
  :calendar_dates => "service_id,date,exception_type"
  :trips          => "route_id,service_id,trip_id,direction_id"
  :stop_times     => stop_times_header
}

// No part of a drawn row spells the ID of one of these in the same file.
fn last_rows(file: File) -> List<Text> {
  match file {
    :agency => ["X,Metro,http://a.example,America/New_York"]
    :stops => ["S1,First,40,-74,"]
    :routes => ["R,10,3,X"]
    :trips => ["R,WK,T,"]
    :stop_times => ["T,0,S1,00:00:00,00:00:00", "T,10000,S1,99:00:00,99:00:00"]
    :calendar | :calendar_dates => [sample_lines(file)[1]]
  }
}

// A row and its error, if it has one. # stands for its ID or its stop_sequence, and @ for a time.
table template(file: File, fault: Fault) -> (Str, Str?) {
  :agency         | :bad_value        => ("#,,http://a.example,America/New_York", "agency_name is missing")
  :agency         | _                 => ("#,Bus,http://a.example,America/New_York", none)
  :stops          | :valid            => ("#,Stop,0,0,", none)
  :stops          | :bad_value        => ("#,Stop,,0,", "stop_lat is missing")
  :stops          | :broken_reference => ("#,Stop,0,0,?", `parent_station "?" isn't in stops.txt`)
  :routes         | :valid            => ("#,20,3,X", none)
  :routes         | :bad_value        => ("#,20,8,X", `route_type "8" isn't a known route type`)
  :routes         | :broken_reference => ("#,20,3,?", `agency_id "?" isn't in agency.txt`)
  :calendar       | :bad_value        => ("#,2,1,1,1,1,1,1,20270101,20270131", `monday "2" isn't 0 or 1`)
  :calendar       | _                 => ("#,1,1,1,1,1,1,1,20270101,20270131", none)
  :calendar_dates | :bad_value        => ("#,,1", "date is missing")
  :calendar_dates | _                 => ("#,20270101,1", none)
  :trips          | :valid            => ("R,WK,#,0", none)
  :trips          | :bad_value        => ("R,WK,#,2", `direction_id "2" isn't 0 or 1`)
  :trips          | :broken_reference => ("?,WK,#,0", `route_id "?" isn't in routes.txt`)
  :stop_times     | :valid            => ("T,#,S1,@,@", none)
  :stop_times     | :bad_value        => ("T,#,S1,@,x", `departure_time "x" isn't a time written as HH:MM:SS`)
  :stop_times     | :broken_reference => ("T,#,?,@,@", `stop_id "?" isn't in stops.txt`)
}

fn edited(row: [u8], position: Int, damage: Damage) -> List<u8> {
  at = position % row.size
  start = if row[..at].find_last(',') is some(comma) { comma + 1 } else { 0 }
  end = at + row[at..].find_or_end(',')
  (from, to, bytes): (Int, Int, List<u8>) = match damage {
    :erased => (at, at + 1, [])
    :comma => (at, at + 1, [','])
    :quote => (at, at + 1, ['"'])
    :quote_before => (start, start, ['"'])
    :quote_after => (end, end, ['"'])
    :line_feed => (at, at + 1, ['\n'])
    :carriage_return => (at, at + 1, ['\r'])
    :nine => (at, at + 1, ['9'])
    :not_utf8 => (at, at + 1, [0xff])
  }

  concat([row[..from], bytes, row[to..]])
}

table ending_text(ending: Ending) -> Str {
  :lf             => "\n"
  :crlf           => "\r\n"
  :blank_line     => "\n\n"
  :line_of_spaces => "\r\n \r\n"
}

// A file, with what has to be reported of it.
data Written {
  contents: List<u8>,
  planted: List<(Int, Text)> = [],
  damaged_lines: Set<Int> = Set(),
  // The stop_sequence, line and hour of each undamaged stop time, and the column of its last time.
  calls: List<(Int, Int, Int, Text)> = [],
}

fn Written.next_line(self) -> Int { @contents.count(byte => byte == '\n') + 1 }

fn Written.add_intact(edit self, file: File, id: Str, fault: Fault, sequence: Int, hour: Hour) {
  line = @next_line()
  (row, error) = template(file, fault)
  key = if file is :stop_times { "{sequence}" } else { copy id }
  @contents.extend(row.replace("#", key).replace("@", "{hour}:00:00"))
  if error is some(message) { @planted.push((line, "error: {message}")) }
  if file is :trips {
    @planted.push((line, "error: trip_id \"{id}\" has fewer than two stop times"))
  }

  if file is :stop_times {
    @calls.push((sequence, line, hour, if fault is :bad_value { "arrival" } else { "departure" }))
  }
}

// A damaged stop time is an untimed stop in the middle of the same trip as the undamaged ones.
fn Written.add_damaged(edit self, file: File, id: Str, edits: Edits) {
  text = if file is :stop_times { "T,3555,S1,," } else { template(file, :valid).0.replace("#", id) }
  var row = copy text.bytes
  for (position, damage) in edits { row = edited(row, position, damage) }

  first = @next_line()
  @contents.extend(row)
  for line in first..=@next_line() { @damaged_lines.add(line) }
}

fn Written.add_backward_times(edit self) {
  calls = @calls.sorted()
  for at in 1..calls.size {
    (_, earlier_line, earlier, column) = calls[at - 1]
    (_, line, hour, _) = calls[at]
    if hour >= earlier { continue }
    message = "error: time runs backward: arrival_time {hour}:00:00 "
      + "is before {column}_time {earlier}:00:00 on line {earlier_line}"
    @planted.push((line, message))
  }
}

fn write(file: File, rows: [Row]) -> Written {
  var written = Written { contents: concat([header(file), "\n"]) }
  for at, row in rows {
    id = "{Char(u8('a' + at))}".repeat(7)
    match row.content {
      :intact(fault, rank, hour) => written.add_intact(file, id, fault, rank * 1000 + at, hour)
      :damaged(edits) => written.add_damaged(file, id, edits)
    }

    written.contents.extend(ending_text(row.ending))
  }

  written.contents.extend(last_rows(file).join("\n"))
  written.add_backward_times()
  written
}

fn expect_planted_problems(rows: [Row]) {
  written = File.all.map(file => write(file, rows))
  files: Files = Map.of(File.all, file => (file, copy written[Int(file)].contents))
  found = feed.read(files).problems.found
  for file in File.all {
    own = written[Int(file)]
    reported = found
      .filter(problem => problem.file == file)
      .map(problem => (problem.line else 0, "{problem.severity.name}: {problem.message}"))
    expect reported.filter(((line, _)) => not own.damaged_lines.has(line)).sorted()
      == own.planted.sorted()

    // Most damage can leave a valid row, but this kind can't.
    for at, line in own.contents.split(u8('\n')).list() {
      expect reported.has((at + 1, "error: the line isn't valid UTF-8")) == line.has(0xff)
    }
  }
}

test "damaged rows hide no problem in the others, and add none" (rows: Rows) {
  expect_planted_problems(rows)
}

// Drawn rows seldom have a pair of quotes that makes valid CSV of the lines between them.
test "nor does a pair of stray quotes" (between: Rows, opening: u8, closing: u8) {
  first = Row { content: :damaged([(opening, :quote_before)]), ending: :lf }
  last = Row { content: :damaged([(closing, :quote_after)]), ending: :lf }
  expect_planted_problems([first] + between + [last])
}
