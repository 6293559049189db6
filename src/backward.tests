import ./samples { problems_with, stop_times_header }

// The rows start on line 2.
fn reversals_in(rows: [Text]) -> List<Text> {
  problems_with(:stop_times, [stop_times_header, rows.join("\n")])
    .filter(problem => problem.contains("backward"))
}

fn lines_of_reversals(rows: [Text]) -> List<Int> {
  reversals_in(rows).filter_map(problem => problem.split(':').get(1)?.to_int())
}

test "a clock that wraps at midnight runs backward" {
  expect reversals_in(["T,1,S1,23:50:00,23:50:00", "T,2,S2,00:10:00,00:10:00"]) == [
    "stop_times.txt:3: error: time runs backward: arrival_time 00:10:00 is before departure_time 23:50:00 on line 2",
  ]
}

test "a departure can't be before its own arrival" {
  expect reversals_in(["T,1,S1,08:00:01,08:00:00"]) == [
    "stop_times.txt:2: error: time runs backward: departure_time 08:00:00 is before arrival_time 08:00:01",
  ]
}

test "equal times, and times past midnight, run forward" {
  expect reversals_in(["T,1,S1,9:00:00,9:00:00", "T,2,S2,09:00:00,23:59:59", "T,3,S3,24:00:00,"])
    .is_empty()
}

test "untimed stops, bad times, shuffled rows and other trips hide nothing" {
  expect lines_of_reversals([
    "T,10,S3,,07:00:00",
    "U,1,S1,06:00:00,06:00:00",
    "T,9,S2,,",
    "T,8,S2,soon,soon",
    "T,2,S1,08:00:00,",
  ]) == [2]
}

test "a row's other errors hide nothing" {
  second: Text = each(
    "X,2,S9,07:00:00,07:00:00",
    "X,1,S2,07:00:00,07:00:00",
    "X,2,S2,07:00:00",
    "X,2,S\"2,07:00:00,07:00:00",
    "X,two,S2,09:00:00,08:30:00",
    ",2,S2,09:00:00,08:30:00",
  )
  expect lines_of_reversals(["X,1,S1,08:00:00,08:00:00", second]) == [3]
}

test "each step back is one error" {
  expect lines_of_reversals([
    "T,1,S1,18:00:00,18:00:00",
    "T,2,S2,08:10:00,08:10:00",
    "T,3,S3,08:20:00,08:20:00",
    "T,4,S1,08:15:00,08:14:00",
  ]) == [3, 5, 5]
}

test "a stray quote hides nothing in a row that also has a quoted comma" {
  expect problems_with(:stop_times, [
    "stop_headsign,{stop_times_header},note",
    ",T,1,S1,08:00:00,08:00:00,",
    `"Harbor, Pier",T,2,S2,07:00:00,07:00:00,6" step`,
  ])
    == [
      "stop_times.txt:3: error: the row isn't valid CSV: an unquoted cell contains a quote",
      "stop_times.txt:3: error: time runs backward: arrival_time 07:00:00 is before departure_time 08:00:00 on line 2",
    ]
}
