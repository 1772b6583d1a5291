// A runbook is a Markdown file. Each `##` heading begins a step, whose prose is advice for the
// person, and whose fenced `step` block has the instructions for the guide. A fenced `inputs`
// block above the steps declares what a run has to be given.

pub data Runbook {
  introduction: List<Text> = [],
  inputs: List<Input> = [],
  secrets: List<Name> = [],
  steps: List<Step> = [],
}

// With no choices, any value will do.
pub data Input { name: Name, default: Text? = none, choices: List<Text> = [] }

pub fn Input.allows(self, value: Text) -> Bool { @choices.is_empty() or @choices.has(value) }

// Whether an input or a secret can have this value. Bytes that aren't UTF-8 come from the command
// line and the environment as characters that are unsafe to print.
pub fn is_value(text: Str) -> Bool {
  not text.is_empty() and not text.chars.any(c => c.is_unsafe_to_print())
}

pub data Step {
  title: Text,
  advice: List<Text> = [],
  preconditions: List<Text> = [],
  commands: List<Text> = [],
  folder_changes: List<Text> = [],  // those of the commands that change folder
  captures: List<Capture> = [],
  checks: List<Text> = [],
  wait: Seconds? = none,    // how long its captures and checks may take to pass
  undoes: List<Text> = [],  // the titles of earlier steps
  is_unrepeatable: Bool = false,
  comments: List<Text> = [],
  has_block: Bool = false,
  // How many lines of the file come before the place for another `run:`, or for a missing block.
  insertion_line: Int = 0,
}

pub type Seconds = Int where 1 <= it <= 3600

pub data Capture { name: Name, command: Text }

// The name of a shell variable, which is safe to put in a command without quotes.
pub type Name = Text where is_name(it)

pub const name_bytes = ascii_set_where(c => c is 'a'..='z' | 'A'..='Z' | '0'..='9' | '_')

pub fn is_name(text: Str) -> Bool {
  text.size > 0 and not text[0].is_digit() and text.skip(0, name_bytes) == text.size
}

// How the step at `index` is named to the person, who counts from 1.
pub fn Runbook.label(self, index: Int) -> Text { "{index + 1}. {@steps[index].title}" }

pub fn Runbook.position_of(self, title: Str) -> Size {
  @steps.find_where(step => step.title == title) else panic("the step is the book's")
}

pub fn Runbook.has_title(self, title: Str) -> Bool {
  claim result == any step in @steps { step.title == title }

  @steps.any(step => step.title == title)
}

pub fn Runbook.has_input(self, name: Str) -> Bool { @inputs.any(input => input.name == name) }

pub fn Runbook.declares(self, name: Str) -> Bool {
  @has_input(name) or @secrets.any(secret => secret == name)
}

pub fn Runbook.captures_name(self, name: Str) -> Bool {
  @steps.any(step => step.captures_name(name))
}

pub fn Step.captures_name(self, name: Str) -> Bool {
  @captures.any(capture => capture.name == name)
}
