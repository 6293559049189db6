import system
import ./samples { file_of, problems_in, sample }

fn problems_without(missing: [File]) -> List<Text> {
  var files = sample()
  files.retain((file, _) => not missing.has(file))
  problems_in(files)
}

expect problems_in(sample()).is_empty()

test "a missing file is one error, however many rows refer to it" {
  file: File = each(:agency, :stops, :routes, :trips, :stop_times)
  expect problems_without([file]) == ["{file.file_name}: error: the file is missing"]
}

test "either calendar file will do" {
  expect problems_without([:calendar]).is_empty()
  expect problems_without([:calendar_dates]).is_empty()
  expect problems_without([:calendar, :calendar_dates])
    == ["calendar.txt: error: the file is missing, and so is calendar_dates.txt"]
}

test "misnamed files are listed in byte order, even if a name isn't UTF-8" {
  var files = sample()
  files.swap_remove(:calendar)
  not_utf8 = system.decode_file_name(concat(["calendar.", [0x80]]))
  names: List<Text> = ["Calendar.txt", "calendar", "calendar.\n", not_utf8, "calendar.é"]
  expect read(files, names.reversed()).problems.found.map(problem => problem.message)
    == names.map(name => "the file is missing, but the folder has \"{name}\"")
}

// Each file defines an ID that's in no other, and every kind of reference is used.
fn linked_feed() -> Files {
  var files = sample()
  files[:agency].extend("\nB,Bus,https://bus.example,America/New_York")
  files[:stops] = file_of([
    "stop_id,stop_name,stop_lat,stop_lon,location_type,parent_station",
    "HUB,Hub,0,0,1,",
    "S1,First,0,0,0,HUB",
    "S2,Second,0,0,0,",
  ])
  files[:routes] = file_of(["route_id,route_short_name,route_type,agency_id", "R,10,3,A"])
  files[:calendar].extend("\nSUN,0,0,0,0,0,0,1,20270101,20271231")
  files[:calendar_dates].extend("\nWK,20270118,2\nEXTRA,20270118,1")
  files[:trips] = file_of(["route_id,service_id,trip_id", "R,SUN,T", "R,EXTRA,U"])
  files[:stop_times].extend("\nU,1,S1,09:00:00,09:00:00\nU,2,S2,09:10:00,09:10:00")
  files
}

expect problems_in(linked_feed()).is_empty()

// The file as another program might have saved it, and with each column misnamed in turn.
fn misread_forms(contents: [u8]) -> List<List<u8>> {
  var forms: List<List<u8>> = [
    contents.replace("\n", "\r"),
    contents.replace(",", ";"),
    contents.replace(",", "\";\""),
    concat([[0xff, 0xfe], contents.replace("\n", "\r\n").flat_map(byte => [byte, 0])]),
  ]
  header = contents.cut('\n').0
  for at in 0..header.size {
    if at == 0 or header[at - 1] == ',' {
      forms.push(concat([contents[..at], "x", contents[at..]]))
    }
  }

  forms
}

test "trouble with one file's header is never blamed on another file" {
  file = each(File.all)
  for form in misread_forms(linked_feed()[file]) {
    var files = linked_feed()
    files[file] = form
    expect problems_in(files).filter(text => not text.starts_with(file.file_name)) == []
  }
}
