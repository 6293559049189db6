// Reads and checks a whole feed.
import system
import time { Date }
import zone { Zone }
import ./agencies
import ./calendar { Calendar }
import ./file_names
import ./problems { File, Problems }
import ./routes { Routes }
import ./stop_times
import ./stops { Stops }
import ./trips { Trip }

// The contents of the files that the feed has.
pub type Files = Map<File, List<u8>>

pub data Feed {
  zone: Zone?,
  stops: Stops,
  routes: Routes,
  calendar: Calendar,
  trips: List<Trip>,
  problems: Problems,
}

// There are trips, and each has at least two stop times.
pub spec fn Feed.has_whole_trips(self) -> Bool {
  @trips.size > 0 and every trip in @trips { trip.calls.size >= 2 }
}

// None of the feed's trips runs on that service date.
pub fn Feed.is_idle_on(self, date: Date) -> Bool {
  not @trips.any(trip => @calendar.runs(trip.service_id, date))
}

// `names` lists the feed's folder, if it came from one.
pub fn read(files: Files, names: [Text] = []) -> Feed {
  claim every trip in result.trips { stop_times.is_checked(trip.calls, result.problems) }
  claim result.has_whole_trips() or result.problems.has_error()

  var problems = Problems()
  check_presence(files, names, edit problems)
  all_agencies = agencies.read(files.get(:agency), edit problems)
  all_stops = stops.read(files.get(:stops), edit problems)
  all_routes = routes.read(files.get(:routes), all_agencies, edit problems)
  whole_calendar = calendar.read(files.get(:calendar), files.get(:calendar_dates), edit problems)
  var all_trips = trips.read(files.get(:trips), all_routes.ids, whole_calendar.ids, edit problems)
  stop_times.read(files.get(:stop_times), all_stops, edit all_trips, edit problems)
  problems.sort()
  Feed {
    zone: all_agencies.zone,
    stops: all_stops,
    routes: all_routes,
    calendar: whole_calendar,
    trips: all_trips.list,
    problems,
  }
}

fn check_presence(files: Files, names: [Text], edit problems: Problems) {
  claim (files.has(:trips) and files.has(:stop_times)) or problems.has_error()

  for file in File.all {
    if files.has(file) { continue }
    match file {
      :agency | :stops | :routes | :trips | :stop_times =>
        problems.error(file, none, "the file is missing")
      :calendar => {
        if not files.has(:calendar_dates) {
          problems.error(file, none, "the file is missing, and so is calendar_dates.txt")
        }

        report_misnamed(file, names, edit problems)
      }
      :calendar_dates => report_misnamed(file, names, edit problems)
    }
  }
}

// A feed may do without this file, so nothing else would show that it's there under a wrong name.
fn report_misnamed(file: File, names: [Text], edit problems: Problems) {
  claim problems.includes(old problems)

  alike = names.filter(name => file_names.looks_like(name, file.file_name))
  for name in alike.sorted_by(name => system.raw_name_bytes(name)) {
    problems.error(file, none, "the file is missing, but the folder has \"{name}\"")
  }
}
