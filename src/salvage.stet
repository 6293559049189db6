// Makes out the values of a line that isn't valid CSV. `csv.repair` won't do, since it gives up on
// a quote that's never closed.

// Each value that's quoted properly is read as usual, and any other ends at the next comma.
pub fn values(line: [u8]) -> List<Text> {
  text = line.utf8_lossy()
  var found = List<Text>(), rest = text.trim_prefix("\u{feff}")
  loop {
    (value, after) = cut_quoted(rest) else cut_unquoted(rest)
    found.push(value)
    rest = after else return found
  }
}

// Returns the first value and what follows its comma, or none if it isn't quoted properly. There
// may be spaces around the quotes.
fn cut_quoted(text: Str) -> (Text, Str?)? {
  var value = "", rest = try text.trim_start().strip_prefix("\"")
  loop {
    (part, some(after_quote)) = rest.cut('"') else return none
    value.add(part)
    rest = after_quote
    rest = rest.strip_prefix("\"") else break
    value.push('"')
  }

  (gap, after) = rest.cut(',')
  if gap.is_blank() { (value, after) } else { none }
}

fn cut_unquoted(text: Str) -> (Text, Str?) {
  (value, after) = text.cut(',')
  (value.trim().trim_chars("\""), after)
}
