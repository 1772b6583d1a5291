// Finds where Markdown's fences begin and end, and whether a writer could have meant otherwise.

pub type Contents = prose | instructions | declarations

table contents_of(label: Str) -> Contents {
  "step"   => :instructions
  "inputs" => :declarations
  else     => :prose
}

pub type Fence {
  pub readonly contents: Contents,
  has_label: Bool,
  marker: Text,  // its backticks or tildes
  column: Int,   // where they begin
}

// A fence begins its line, after any indent and any markers of list items.
pub fn opened_by(line: Str) -> Fence? {
  var rest = line.trim_start()
  while after_list_marker(rest) is some(item) { rest = item }
  size = max(rest.skip(0, "`"), rest.skip(0, "~"))
  if size < 3 or rest[size..].has('`') { return none }
  label = rest[size..].trim()
  Fence {
    contents: contents_of(label),
    has_label: not label.is_empty(),
    marker: rest[..size],
    column: width(line[..line.size - rest.size]),
  }
}

const digits = ascii_set("0123456789")

fn after_list_marker(text: Str) -> Str? {
  at = text.skip(0, digits)
  is_marker = if at == 0 { text.get(at) is '-' | '*' | '+' } else { text.get(at) is '.' | ')' }
  if is_marker and text.get(at + 1) is ' ' | '\t' { text[at + 1..].trim_start() } else { none }
}

// Whether the line is just this fence's marker, or a longer one.
fn Fence.is_marker(self, line: Str) -> Bool {
  text = line.trim()
  text.starts_with(@marker) and text.bytes.all(byte => byte == @marker[0])
}

// Only prose can quote its marker. That takes four more spaces than the fence has, as in Markdown.
pub fn Fence.is_closed_by(self, line: Str) -> Bool {
  @is_marker(line) and (@contents is not :prose or indent(line) < @column + 4)
}

// If the fence is in a list, this line ends the item, and the fence with it.
fn Fence.is_right_of(self, line: Str) -> Bool { not line.is_blank() and indent(line) < @column }

// Whether the writer may have taken the fence to be over by this line, or to go on past it.
fn Fence.is_put_in_doubt_by(self, line: Str, is_heading: Bool) -> Bool {
  if @contents is not :prose { return is_heading and @is_right_of(line) }
  if @is_right_of(line) { return true }
  if @is_marker(line) { return indent(line) > max(@column, 3) }
  opened_by(line) is some(inner) and inner.marker.starts_with(@marker)
}

fn indent(line: Str) -> Int { width(line[..line.size - line.trim_start().size]) }

fn width(text: Str) -> Int {
  var columns = 0
  for byte in text.bytes {
    columns += if byte == '\t' { 4 - columns % 4 } else { 1 }
  }

  columns
}

// Together, these are a mistake.
data Suspicion {
  doubtful_line: Int? = none,     // It makes it unclear where a fence begins or ends.
  has_hidden_step: Bool = false,  // or a part of one
}

// A fence may only hide a step's heading or block if it's clear where that fence begins and ends.
pub type Judge {
  latest: Suspicion = Suspicion {},   // about the last fence that was begun
  earlier: Suspicion = Suspicion {},  // about all those above it
}

pub fn Judge.new() -> Judge { Judge {} }

pub fn Judge.begin_fence(edit self, fence: Fence) {
  @earlier = Suspicion {
    doubtful_line: @latest.doubtful_line else @earlier.doubtful_line,
    has_hidden_step: @latest.has_hidden_step or @earlier.has_hidden_step,
  }

  // With no label, this may be the end of a fence whose start was taken for an earlier one's end.
  @latest = if fence.has_label { Suspicion {} } else { @earlier }
}

// Takes each line after the fence's first. `is_heading` says whether it would begin a step outside.
pub fn Judge.see_line(edit self, fence: Fence, line: Str, line_number: Int, is_heading: Bool) {
  if @latest.doubtful_line is none and fence.is_put_in_doubt_by(line, is_heading) {
    @latest.doubtful_line = line_number
  }

  opens_block = opened_by(line) is some(inner) and inner.contents is not :prose
  if is_heading or opens_block { @latest.has_hidden_step = true }
}

// The line to report, if the last fence may hide a step.
pub fn Judge.unclear_line(self) -> Int? {
  if @latest.has_hidden_step { @latest.doubtful_line } else { none }
}
