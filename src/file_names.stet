// Judges the names in a feed's folder: which were meant for a GTFS file, and which aren't read.
import printf
import ./problems { File }

// The two are the same up to their first dots, ignoring ASCII capitals.
pub fn looks_like(name: Str, file_name: Str) -> Bool {
  name.cut('.').0.equals_no_case_ascii(file_name.cut('.').0)
}

pub fn unread_files_note(names: [Text]) -> Text? {
  unread =
    names.filter(name => name.ends_with(".txt") and File.all.all(file => file.file_name != name))
  if unread.is_empty() { return none }
  "note: not checked: {printf.replace_control_chars(unread.join(", "))}"
}

// Of the files that are left out, this is the only one that changes what leaves a stop.
pub fn frequencies_note(names: [Text]) -> Str? {
  if not names.any(name => looks_like(name, "frequencies.txt")) { return none }
  "note: frequencies.txt isn't read, so a trip that it repeats is listed once, at its stop_times.txt times"
}
