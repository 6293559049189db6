// Reads and checks a whole feed.
import ./problems { File, Problems }

// The contents of the files that the feed has.
pub type Files = Map<File, List<u8>>

pub data Feed { problems: Problems }

pub fn read(files: Files) -> Feed {
  var problems = Problems()
  check_presence(files, edit problems)
  problems.sort()
  Feed { problems }
}

fn check_presence(files: Files, edit problems: Problems) {
  for file in File.all {
    if files.has(file) { continue }
    match file {
      :agency | :stops | :routes | :trips | :stop_times =>
        problems.error(file, none, "the file is missing")
      :calendar => if not files.has(:calendar_dates) {
        problems.error(file, none, "the file is missing, and so is calendar_dates.txt")
      }
      :calendar_dates => {}
    }
  }
}
