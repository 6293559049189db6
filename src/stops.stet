// Reads stops.txt.
import ./fields
import ./ids { Ids }
import ./problems { Problems }
import ./sheet { Sheet }

// These are in the order of their location_type codes. `is_public` kinds need a name and a
// position.
pub table Kind  | noun: Str            | is_public: Bool | needs_parent: Bool {
  platform      | "a stop or platform" | true            | false
  station       | "a station"          | true            | false
  entrance      | "an entrance"        | true            | true
  node          | "a generic node"     | false           | true
  boarding_area | "a boarding area"    | false           | true
}

table parent_kind(kind: Kind) -> Kind? {
  :platform or :entrance or :node => :station
  :boarding_area                  => :platform
  :station                        => none
}

// `kind` is none if location_type is bad, and `zone_name` if stop_timezone is empty or bad.
pub data Stop { line: Int, name: Text, kind: Kind?, parent_id: Text, zone_name: Text? }
pub data Stops { ids: Ids, by_id: Map<Text, Stop>, stations_without_platforms: Set<Text> }

const other_columns_read: [Str] = [
  "stop_name",
  "stop_lat",
  "stop_lon",
  "location_type",
  "parent_station",
  "stop_timezone",
  "wheelchair_boarding",
  "stop_url",
]

pub fn read(contents: [u8]?, edit problems: Problems) -> Stops {
  var sheet = Sheet.open(:stops, contents, ["stop_id"], check_capitals_of: other_columns_read)
  var ids = Ids("stops.txt", sheet.has_column("stop_id")), by_id = Map<Text, Stop>()
  var children = List<Stop>()
  while sheet.next() {
    new_id = ids.define(edit sheet, "stop_id")
    stop = read_stop(edit sheet)
    if not stop.parent_id.is_empty() { children.push(stop) }
    if new_id is some(id) { by_id[id] = stop }
  }

  problems.add_all(sheet.problems)
  var stops = Stops { ids, by_id, stations_without_platforms: Set() }

  // A parent may come later in the file than its child.
  for child in children {
    if stops.parent_problem(child) is some(message) { problems.error(:stops, child.line, message) }
  }

  stops.stations_without_platforms = find_stations_without_platforms(stops.by_id)
  for id in stops.stations_without_platforms {
    problems.warn(:stops, stops.by_id[id].line, "station \"{id}\" has no platforms")
  }

  stops
}

fn read_stop(edit sheet: Sheet) -> Stop {
  kind = read_kind(edit sheet)
  if kind?.is_public else false {
    for column in ["stop_name", "stop_lat", "stop_lon"] { _ = sheet.require_value(column) }
  }

  if kind?.needs_parent else false { _ = sheet.require_value("parent_station") }
  _ = sheet.optional("stop_lat", "a latitude from -90 to 90", text => degrees(text, 90))
  _ = sheet.optional("stop_lon", "a longitude from -180 to 180", text => degrees(text, 180))
  zone_name = fields.zone_name(edit sheet, "stop_timezone")
  _ = fields.choice(edit sheet, "wheelchair_boarding", 0, 2)
  fields.check_url(edit sheet, "stop_url")
  Stop {
    line: sheet.line,
    name: sheet.text("stop_name"),
    kind,
    parent_id: sheet.text("parent_station"),
    zone_name,
  }
}

fn read_kind(edit sheet: Sheet) -> Kind? {
  if sheet.text("location_type").is_empty() { return :platform }
  Kind.all[try fields.choice(edit sheet, "location_type", 0, Kind.all.size - 1)]
}

fn degrees(text: Str, limit: F64) -> F64? {
  value = try text.to_float()
  if -limit <= value <= limit { value } else { none }
}

fn Stops.parent_problem(self, child: Stop) -> Text? {
  parent_id = child.parent_id
  if @ids.is_broken(parent_id) { return "parent_station \"{parent_id}\" isn't in stops.txt" }
  expected = parent_kind(try child.kind) else return "a station can't have a parent_station"
  actual = try @by_id.get(parent_id)?.kind
  if actual == expected { return none }
  "parent_station \"{parent_id}\" is {actual.noun}, but has to be {expected.noun}"
}

// Nothing but entrances and generic nodes is inside these. Any other child is a platform, or has
// had an error of its own.
fn find_stations_without_platforms(by_id: Map<Text, Stop>) -> Set<Text> {
  var found = Set<Text>()
  for id, stop in by_id {
    if stop.kind == :station { found.add(id) }
  }

  for _, stop in by_id {
    if stop.kind is not some(:entrance | :node) { _ = found.swap_remove(stop.parent_id) }
  }

  found
}

// A platform in a station takes the station's stop_timezone, even an empty one.
pub fn Stops.zone_name_of(self, stop: Stop) -> Text? {
  parent = @by_id.get(stop.parent_id) else return stop.zone_name
  if parent.kind == :station and stop.kind != :station { parent.zone_name } else { stop.zone_name }
}

pub spec fn Stops.is_inside(self, id: Text, parent_id: Str) -> Bool {
  @by_id.get(id) is some(stop) and stop.parent_id == parent_id
}

// Returns the ID with those of the places directly inside it, such as a station's platforms.
pub fn Stops.with_children(self, stop_id: Str) -> Set<Text> {
  claim every id: Text { result.has(id) == (id == stop_id or @is_inside(id, stop_id)) }

  var found = Set<Text>()
  found.add(stop_id)
  for id, stop in @by_id {
    if stop.parent_id == stop_id { found.add(id) }
  }

  found
}
