// Reads agency.txt.
import tzdata
import zone { Zone }
import ./fields
import ./ids { Ids }
import ./problems { Problems }
import ./sheet { Sheet }

// Every time in the feed is in `zone`, which is none if no agency has a valid one.
pub data Agencies { ids: Ids, count: Int, zone: Zone? }

const required_columns: [Str] = ["agency_name", "agency_url", "agency_timezone"]

pub fn read(contents: [u8]?, edit problems: Problems) -> Agencies {
  var sheet = Sheet.open(:agency, contents, required_columns, check_capitals_of: ["agency_id"])
  var agencies = Agencies { ids: Ids("agency.txt", sheet.has_header()), count: 0, zone: none }
  var lines_without_id = List<Int>()
  header_line = sheet.line
  while sheet.next() {
    agencies.count += 1
    if sheet.text("agency_id").is_empty() {
      lines_without_id.push(sheet.line)
    } else {
      _ = agencies.ids.define(edit sheet, "agency_id")
    }

    for column in required_columns { _ = sheet.require_value(column) }
    fields.check_url(edit sheet, "agency_url")
    read_zone(edit sheet, edit agencies.zone)
  }

  if agencies.count == 0 and sheet.has_header() {
    problems.error(:agency, none, "the file has no agencies")
  }

  if agencies.count > 1 and not sheet.has_column("agency_id") {
    // The sheet has already reported wrong capitals, and one error is enough for the column.
    if not sheet.has_wrong_capitals("agency_id") {
      message = "the column agency_id is missing, and the feed has several agencies"
      problems.error(:agency, header_line, message)
    }

    agencies.ids = Ids("agency.txt", false)
  } else if agencies.count > 1 {
    for line in lines_without_id {
      problems.error(:agency, line, "agency_id is missing, and the feed has several agencies")
    }
  }

  problems.add_all(sheet.problems)
  agencies
}

fn read_zone(edit sheet: Sheet, edit shared_zone: Zone?) {
  name = fields.zone_name(edit sheet, "agency_timezone") else return
  if shared_zone is none {
    shared_zone = tzdata.load(name) else panic("tzdata loads each zone that it names")
  } else if shared_zone?.name() != name {
    sheet.error("agency_timezone \"{name}\" isn't the first agency's")
  }
}
