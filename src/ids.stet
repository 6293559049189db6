// The IDs that one file defines and others refer to.
import ./sheet { Sheet }

pub type Ids {
  source: Text,
  // If the file or its ID column is missing, that one error stands for every reference to it.
  pub readonly is_readable: Bool,
  lines: Map<Text, Int> = Map(),
}

// `source` names the file in messages.
pub fn Ids.new(source: Str, is_readable: Bool) -> Ids { Ids { source, is_readable } }

pub spec fn Ids.has(self, id: Text) -> Bool { @lines.has(id) }

// Returns the row's ID if it's a new one. So where an ID is repeated, its first row counts.
pub fn Ids.define(edit self, edit sheet: Sheet, column: Str) -> Text? {
  claim if result is some(id) { @has(id) and not (old self).has(id) }
  claim every id: Text {
    if (old self).has(id) { @has(id) }
  }

  if not sheet.require_value(column) { return none }
  id = copy sheet.text(column)
  if @lines.get(id) is some(first) {
    sheet.error("{column} \"{id}\" is already defined on line {first}")
    return none
  }

  @lines[id] = sheet.line
  id
}

// Adds an ID that may be on many rows.
pub fn Ids.include(edit self, id: Str, line: Int) { _ = @lines.get_or_insert(id, line) }

pub fn Ids.is_broken(self, id: Str) -> Bool { @is_readable and not @lines.has(id) }

// Reports the row's value if it's missing, or isn't one of these IDs.
pub fn Ids.check_reference(self, edit sheet: Sheet, column: Str) {
  if sheet.require_value(column) and @is_broken(sheet.text(column)) {
    sheet.error("{column} \"{sheet.text(column)}\" isn't in {@source}")
  }
}
