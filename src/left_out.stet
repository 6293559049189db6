// Says what a feed has that this program doesn't read. These notes take the names in its folder.
import printf
import ./problems { File }

pub fn unread_files_note(names: [Text]) -> Text? {
  unread =
    names.filter(name => name.ends_with(".txt") and File.all.all(file => file.file_name != name))
  if unread.is_empty() { return none }
  "note: not checked: {printf.replace_control_chars(unread.join(", "))}"
}

// Of the files that are left out, this is the only one that changes what leaves a stop.
pub fn frequencies_note(names: [Text]) -> Str? {
  if not names.has("frequencies.txt") { return none }
  "note: frequencies.txt isn't read, so a trip that it repeats is listed once, at its stop_times.txt times"
}
