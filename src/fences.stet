// Finds where Markdown's fences begin and end, and whether a writer could have meant otherwise.

pub type Fence {
  pub readonly label: Text,
  marker: Text,  // its backticks or tildes
  column: Int,   // where they begin
}

// A fence begins its line, after any indent and any markers of list items.
pub fn opened_by(line: Str) -> Fence? {
  var rest = line.trim_start()
  while after_list_marker(rest) is some(item) { rest = item }
  size = max(rest.skip(0, "`"), rest.skip(0, "~"))
  if size < 3 or rest[size..].has('`') { return none }
  Fence {
    label: rest[size..].trim(),
    marker: rest[..size],
    column: width(line[..line.size - rest.size]),
  }
}

const digits = ascii_set("0123456789")

fn after_list_marker(text: Str) -> Str? {
  at = text.skip(0, digits)
  is_marker = if at == 0 { text.get(at) is '-' | '*' | '+' } else { text.get(at) is '.' | ')' }
  if is_marker and text.get(at + 1) is ' ' | '\t' { text[at + 1..].trim_start() } else { none }
}

// Whether the line is just this fence's marker, or a longer one.
pub fn Fence.is_marker(self, line: Str) -> Bool {
  text = line.trim()
  text.starts_with(@marker) and text.bytes.all(byte => byte == @marker[0])
}

// With four more spaces before it than the fence has, a marker is part of the text in Markdown.
pub fn Fence.is_closed_by(self, line: Str) -> Bool {
  @is_marker(line) and indent(line) < @column + 4
}

// If the fence is in a list, this line ends the item, and the fence with it.
pub fn Fence.is_right_of(self, line: Str) -> Bool { not line.is_blank() and indent(line) < @column }

// Whether the writer may have taken the fence to be over by this line, or to go on past it.
pub fn Fence.is_put_in_doubt_by(self, line: Str) -> Bool {
  if @is_right_of(line) { return true }
  if @is_marker(line) { return indent(line) > max(@column, 3) }
  opened_by(line) is some(inner) and inner.marker.starts_with(@marker)
}

fn indent(line: Str) -> Int { width(line[..line.size - line.trim_start().size]) }

fn width(text: Str) -> Int {
  var columns = 0
  for byte in text.bytes {
    columns += if byte == '\t' { 4 - columns % 4 } else { 1 }
  }

  columns
}
