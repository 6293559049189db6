// Reads routes.txt.
import ./agencies { Agencies }
import ./fields
import ./ids { Ids }
import ./problems { Problems }
import ./sheet { Sheet }

// `names` has the name to show for each route_id, if the route has one.
pub data Routes { ids: Ids, names: Map<Text, Text> }

const other_columns_read: [Str] = [
  "route_short_name",
  "route_long_name",
  "agency_id",
  "route_sort_order",
  "route_color",
  "route_text_color",
  "route_url",
]

pub fn read(contents: [u8]?, agencies: Agencies, edit problems: Problems) -> Routes {
  var sheet =
    Sheet.open(:routes, contents, ["route_id", "route_type"], check_capitals_of: other_columns_read)
  var routes = Routes { ids: Ids("routes.txt", sheet.has_column("route_id")), names: Map() }
  while sheet.next() {
    new_id = routes.ids.define(edit sheet, "route_id")
    if read_name(edit sheet) is some(name) and new_id is some(id) { routes.names[id] = name }
    if agencies.count > 1 or not sheet.text("agency_id").is_empty() {
      agencies.ids.check_reference(edit sheet, "agency_id")
    }

    _ = sheet.required("route_type", "a known route type", text => route_type(text))
    _ = sheet.optional("route_sort_order", "a whole number", text => fields.whole_number(text))
    for column in ["route_color", "route_text_color"] {
      _ = sheet.optional(column, "six hexadecimal digits", text => color(text))
    }

    fields.check_url(edit sheet, "route_url")
  }

  problems.add_all(sheet.problems)
  routes
}

fn read_name(edit sheet: Sheet) -> Text? {
  for column in ["route_short_name", "route_long_name"] {
    if not sheet.text(column).is_empty() { return sheet.text(column) }
  }

  sheet.error("route_short_name and route_long_name are both missing")
  none
}

// The codes from 100 up are the extended route types, which many European feeds use.
fn route_type(text: Str) -> Int? {
  code = try fields.whole_number(text)
  if code is 0..=7 | 11 | 12 | 100..=1799 { code } else { none }
}

fn color(text: Str) -> Int? {
  if text.size == 6 { text.parse_digits(16) } else { none }
}
