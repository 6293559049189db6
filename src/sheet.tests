// Returns each row as its line and its values of a and b, and then the problems.
fn read_all(contents: [u8]) -> List<Text> {
  var sheet = Sheet.open(:stops, contents, ["a"]), rows = List<Text>()
  while sheet.next() {
    _ = sheet.require_value("a")
    rows.push("{sheet.line} {sheet.text("a")}|{sheet.text("b")}")
  }

  rows + sheet.problems.found.map(problem => problem.text())
}

test "columns are found by name, past a byte-order mark, CR LF, quotes and blank lines" {
  expect read_all("\u{feff}\"b\",x,a\r\n\r\n\"1,\"\"2\"\"\",,3\r\n\n4,,5")
    == ["3 3|1,\"2\"", "5 5|4"]
}

test "lines stay true after a value with a line break" {
  expect read_all("a,b\n1,\"x\ny\"\n,z\n") == [
    "2 1|x\ny",
    "4 |z",
    "stops.txt:2: error: a quoted value runs over more than one line",
    "stops.txt:4: error: a is missing",
  ]
}

test "a quote that's never closed hides no rows" {
  expect read_all("a,b\n1,\"x\n2,y\n3,z\n") == [
    "2 1|x",
    "3 2|y",
    "4 3|z",
    "stops.txt:2: error: the row isn't valid CSV: a quote isn't closed",
  ]
  expect read_all("a,b\n1,\"x\n2,\"y\"\n3,z\n")[..3] == ["2 1|x", "3 2|y", "4 3|z"]
}

test "a pair of stray quotes hides no rows" {
  expect read_all("a,b\n1,\"x\n\n,y\n3,z\"\n") == [
    "2 1|x",
    "4 |y",
    "5 3|z",
    "stops.txt:2: error: the row isn't valid CSV: a quote isn't closed",
    "stops.txt:4: error: a is missing",
    "stops.txt:5: error: the row isn't valid CSV: an unquoted cell contains a quote",
  ]
}

test "a quoted line break isn't a blank line" {
  expect read_all("a,b\n\"\n\"\n")
    .has("stops.txt:2: error: a quoted value runs over more than one line")
}

test "a damaged row is reported, and still read" {
  expect read_all(concat(["a,b\n1\n2,x,y\n3,caf", [0xe9], "\n"])) == [
    "2 1|",
    "3 2|x",
    "4 3|caf\u{fffd}",
    "stops.txt:2: error: the row has 1 value, but the header has 2",
    "stops.txt:3: error: the row has 3 values, but the header has 2",
    "stops.txt:4: error: the line isn't valid UTF-8",
  ]
}

test "a bad header is reported once" {
  expect read_all("") == ["stops.txt: error: the file is empty"]
  expect read_all("b\n1\n") == ["2 |1", "stops.txt:1: error: the column a is missing"]
  expect read_all("a,a\n1,2\n") == ["2 1|", "stops.txt:1: error: the column a is repeated"]
  expect read_all("\"b,c\n1,2\n")
    == ["stops.txt:1: error: the header isn't valid CSV: a quote isn't closed"]
  expect read_all("a,b\r1,2\r3,2\r")
    == ["stops.txt:1: error: the header isn't valid CSV: a CR isn't followed by an LF"]
}

test "a stray quote in the header hides no rows" {
  start: Str = each("", "\u{feff}")
  expect read_all("{start}\"a,b\n1,2\n,4\n") == [
    "2 1|2",
    "3 |4",
    "stops.txt:1: error: the header isn't valid CSV: a quote isn't closed",
    "stops.txt:3: error: a is missing",
  ]
}

test "spaces are dropped, with one warning" {
  expect read_all("a,b\n 1,2 \n3, 4\n") == [
    "2 1|2",
    "3 3|4",
    "stops.txt:2: warning: spaces around values are ignored, here and in the rest of the file",
  ]
}

test "a bad value is reported with what was expected" {
  var sheet = Sheet.open(:stops, "a,b,c\n1,x,\n", [])
  expect sheet.next()
  expect sheet.required("a", "a number", text => text.to_int()) == 1
  expect sheet.optional("b", "a number", text => text.to_int()) is none
  expect sheet.optional("c", "a number", text => text.to_int()) is none
  expect sheet.problems.found.map(problem => problem.message) == ["b \"x\" isn't a number"]
}

test "a line of spaces is blank" { expect read_all(" \na,b\n \t\n1,2\n  ") == ["4 1|2"] }

test "a header may have spaces, and columns with no name" {
  expect read_all("b , a,,\n1,2,,\n") == [
    "2 2|1",
    "stops.txt:1: warning: spaces around values are ignored, here and in the rest of the file",
  ]
}

test "a row of any length is read" {
  long = "x".repeat(2 << 20)
  expect read_all("a,c,b\n1,\"{long},\",2\n3,,4\n") == ["2 1|2", "3 3|4"]
}

test "a CR between quotes is a line break, in a row or in the header" {
  expect read_all("a,b\n1,\"x\r2,y\"\n")
    == ["2 1|x\r2,y", "stops.txt:2: error: a quoted value has a CR in it"]
  expect read_all("a,\"b\r1,x\"") == ["stops.txt:1: error: a quoted value has a CR in it"]
}

test "an empty quoted value isn't a blank line" {
  expect read_all("a,b\n\"\"\n")
    .has("stops.txt:2: error: the row has 1 value, but the header has 2")
}

table Piece       | text: Str {
  letter          | "x"
  space           | " "
  comma           | ","
  quote           | "\""
  opening_quote   | "x,\""
  line_feed       | "\n"
  carriage_return | "\r"
}

type Pieces = List<Piece> where it.size <= 8

test "a file with no errors has a row for each line that isn't blank" (pieces: Pieces) {
  contents = "a,{each("b\n", "")}" + pieces.map(piece => piece.text).join("")
  var sheet = Sheet.open(:stops, contents, ["a"]), rows = 0
  while sheet.next() { rows += 1 }

  lines = contents.replace("\r", "\n").lines().count(line => not line.is_blank())
  expect rows == lines - 1 or sheet.problems.count(:error) > 0
}

// A value starts with a letter, or its opening quote could pair up with a stray one.
fn value_of(pieces: Pieces) -> Text {
  "v{pieces.map(piece => piece.text.trim_chars("\n").trim_chars("\r")).join("")}".trim()
}

fn quoted(value: Str) -> Text { "\"{value.replace("\"", "\"\"")}\"" }

test "damage to one value leaves the row's others as they were" (first: Pieces, last: Pieces) {
  (a, b) = (value_of(first), value_of(last))
  for damaged in [`"x`, `x"`, `x"y`, `"x"y`, `"x"y"`, `"`, ` "x,y" `, "x\r"] {
    expect read_all("a,c,b\n{quoted(a)},{damaged},{quoted(b)}\n")[0] == "2 {a}|{b}"
  }

  expect read_all("a,b\r\r\n{quoted(a)},{quoted(b)}\r\r\n")[0] == "2 {a}|{b}"
}

test "wrong capitals are reported on the header's own line, and only ASCII ones count" {
  sheet = Sheet.open(:stops, "\n\nA,\"B\",É\n1,2,3\n", ["a"], ["b", "é"])
  expect sheet.problems.found.map(problem => problem.text()) == [
    `stops.txt:3: error: the column a is missing, but the header has "A"`,
    `stops.txt:3: error: the column b is missing, but the header has "B"`,
  ]
}
