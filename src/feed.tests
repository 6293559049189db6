import ./samples { problems_in, sample }

fn problems_without(missing: [File]) -> List<Text> {
  var files = sample()
  files.retain((file, _) => not missing.has(file))
  problems_in(files)
}

expect problems_in(sample()).is_empty()

test "a missing file is one error, however many rows refer to it" {
  file: File = each(:agency, :stops, :routes, :trips, :stop_times)
  expect problems_without([file]) == ["{file.file_name}: error: the file is missing"]
}

test "either calendar file will do" {
  expect problems_without([:calendar]).is_empty()
  expect problems_without([:calendar_dates]).is_empty()
  expect problems_without([:calendar, :calendar_dates])
    == ["calendar.txt: error: the file is missing, and so is calendar_dates.txt"]
}
