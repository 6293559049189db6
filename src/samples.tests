// A small valid feed, which tests change a file at a time.
import ./feed { Files }
import ./problems { File }

pub const calendar_header =
  "service_id,monday,tuesday,wednesday,thursday,friday,saturday,sunday,start_date,end_date"

pub const stop_times_header = "trip_id,stop_sequence,stop_id,arrival_time,departure_time"

pub fn sample_lines(file: File) -> List<Text> {
  match file {
    :agency => [
      "agency_id,agency_name,agency_url,agency_timezone",
      "A,Metro,https://metro.example,America/New_York",
    ]
    :stops => [
      "stop_id,stop_name,stop_lat,stop_lon",
      "S1,First,40,-74",
      "S2,Second,40.1,-74",
      "S3,Third,40.2,-74",
    ]
    :routes => ["route_id,route_short_name,route_type", "R,10,3"]
    :calendar => [calendar_header, "WK,1,1,1,1,1,0,0,20270101,20271231"]
    :calendar_dates => ["service_id,date,exception_type", "WK,20270109,1"]
    :trips => ["route_id,service_id,trip_id", "R,WK,T"]
    :stop_times => [stop_times_header, "T,1,S1,08:00:00,08:00:00", "T,2,S2,08:10:00,08:10:00"]
  }
}

pub fn file_of(lines: [Text]) -> List<u8> { lines.join("\n").into_bytes() }

pub fn sample() -> Files {
  Map.of(File.all, file => (file, file_of(sample_lines(file))))
}

pub fn problems_in(files: Files) -> List<Text> {
  feed.read(files).problems.found.map(problem => problem.text())
}

// Returns the sample feed's problems once `file` has these lines instead.
pub fn problems_with(file: File, lines: [Text]) -> List<Text> {
  var files = sample()
  files[file] = file_of(lines)
  problems_in(files)
}
