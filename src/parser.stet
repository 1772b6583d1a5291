// Reads a runbook. It's strict, since a misspelled `unrepeatable` mustn't pass for advice.
import ./bash
import ./fences { Fence, Judge }
import ./folder_changes { changes_folder }
import ./runbook { Capture, Input, Name, Runbook, Seconds, Step, is_value }

pub data Mistake { line_number: Int, problem: Problem }

pub table Problem     | message: Str {
  no_steps            | "there are no steps: begin each with a `## ` heading"
  empty_title         | "a step needs a title"
  repeated_title      | "an earlier step has this title"
  block_outside_step  | "a step block needs a `## ` heading above it"
  second_block        | "a step can have only one step block"
  unclosed_fence      | "this fence is never closed"
  unclear_fence       | "it's unclear whether a fence ends here, which could hide a step. Line up each fence's lines, and give one that quotes another a longer marker"
  unclosed_comment    | "this comment is never closed"
  stray_mark          | "`unrepeatable` only counts inside the step block"
  unknown_instruction | "expected needs:, run:, capture:, check:, wait:, undoes: or unrepeatable"
  out_of_order        | "write needs:, run:, capture: and check: in that order"
  no_command          | "expected a command"
  control_character   | "a command can't contain a control character"
  bad_capture         | "expected `capture: NAME = command`"
  shells_own_name     | "the shell uses this name itself, so capture into another"
  repeated_capture    | "this name is already captured"
  unknown_step        | "no earlier step has this title"
  nothing_to_repeat   | "`unrepeatable` is about a step's run: lines, and this step has none"
  bad_wait            | "expected `wait: SECONDS`, with a whole number from 1 to 3600"
  second_wait         | "a step can have only one wait: line"
  nothing_to_wait_for | "`wait:` is about a step's check: lines, and this step has none"
  misplaced_inputs    | "the inputs block has to come before the first step"
  second_inputs       | "a runbook can have only one inputs block"
  bad_declaration     | "expected `input: NAME`, `input: NAME = DEFAULT`, `choice: NAME = WORDS` or `secret: NAME`"
  bad_value           | "a default or a choice can't be empty, or contain a control character"
  reserved_name       | "the shell uses this name itself, so declare another"
  already_declared    | "this name is already declared in the inputs block"
}

data OpenFence { fence: Fence, line_number: Int }

data Parser {
  book: Runbook = Runbook {},
  open: OpenFence? = none,
  judge: Judge = Judge.new(),
  comment_line: Int? = none,  // where the `<!--` is, until its `-->`
  has_inputs_block: Bool = false,
  wait_line: Int? = none,  // where the open block's `wait:` is
}

pub fn parse(source: Str) -> Runbook {
  var parser = Parser {}
  for index, line in source.trim_prefix("\u{feff}").lines() {
    line_number = index + 1
    parser.read_line(line, line_number) catch Problem(problem) {
      fail Mistake { line_number, problem }
    }
  }

  if parser.open is some(open) {
    fail Mistake { line_number: open.line_number, problem: :unclosed_fence }
  }

  if parser.comment_line is some(line_number) {
    fail Mistake { line_number, problem: :unclosed_comment }
  }

  if parser.book.steps.is_empty() { fail Mistake { line_number: 1, problem: :no_steps } }
  parser.book
}

// A Problem is this line's. One that belongs to an earlier line is a Mistake already.
fn Parser.read_line(edit self, line: Str, line_number: Int) {
  text = line.trim()
  if @open is not none {
    @read_fenced_line(line, line_number)
  } else if @comment_line is not none or text.starts_with("<!--") {
    @comment_line = if text.contains("-->") { none } else { @comment_line else line_number }
    @add_prose(line, line_number)
  } else if fences.opened_by(line) is some(fence) {
    @open_fence(fence, line, line_number)
  } else if is_step_heading(line) {
    @add_step(text.trim_prefix("##").trim(), line_number)
  } else if text.equals_no_case_ascii("unrepeatable") {
    fail Problem.stray_mark
  } else {
    @add_prose(line, line_number)
  }
}

// With more than three spaces before it, it's code in Markdown.
fn is_step_heading(line: Str) -> Bool {
  indent = line.skip(0, " ")
  line.words().first() == "##" and indent <= 3 and line[indent] == '#'
}

fn Parser.open_fence(edit self, take fence: Fence, line: Str, line_number: Int) {
  match fence.contents {
    :prose => @add_prose(line, line_number)
    :instructions => @open_block(line_number)
    :declarations => @open_inputs_block()
  }

  @judge.begin_fence(fence)
  @open = OpenFence { fence, line_number }
}

fn Parser.read_fenced_line(edit self, line: Str, line_number: Int) {
  fence = @open?.fence else panic("a fence is open")
  @judge.see_line(fence, line, line_number, is_heading: is_step_heading(line))
  if @judge.unclear_line() is some(unclear) {
    fail Mistake { line_number: unclear, problem: :unclear_fence }
  }

  text = line.trim()
  is_closing = fence.is_closed_by(line)
  match fence.contents {
    :prose => @add_prose(line, line_number)
    :instructions if is_closing => @close_block()
    :instructions => if not text.is_empty() { @add_instruction(text, line_number) }
    :declarations => if not is_closing { @add_declaration(text) }
  }

  if is_closing { @open = none }
}

fn Parser.open_inputs_block(edit self) {
  if @has_inputs_block { fail Problem.second_inputs }
  if not @book.steps.is_empty() { fail Problem.misplaced_inputs }
  @has_inputs_block = true
}

fn Parser.add_declaration(edit self, text: Str) {
  if text.is_empty() or text.starts_with("#") { return }
  (keyword, some(argument)) = text.cut(':') else fail Problem.bad_declaration
  (left, right) = argument.cut('=')
  name = Name.of(copy left.trim()) else fail Problem.bad_declaration
  if not bash.can_be_read_only(name) { fail Problem.reserved_name }
  if @book.declares(name) { fail Problem.already_declared }
  match (keyword, right) {
    ("input", none) => @book.inputs.push(Input { name })
    ("input", some(default)) => @book.inputs.push(Input { name, default: parse_value(default) })
    ("choice", some(words)) => @book.inputs.push(Input { name, choices: parse_choices(words) })
    ("secret", none) => @book.secrets.push(name)
    else => fail Problem.bad_declaration
  }
}

fn parse_choices(text: Str) -> List<Text> {
  if text.is_blank() { fail Problem.bad_value }
  text.words().list().map(word => parse_value(word))
}

fn parse_value(text: Str) -> Text {
  if not is_value(text.trim()) { fail Problem.bad_value }
  text.trim()
}

fn Parser.add_step(edit self, title: Str, line_number: Int) {
  if title.is_empty() { fail Problem.empty_title }
  if @book.steps.any(step => step.title == title) { fail Problem.repeated_title }
  @book.steps.push(Step { title, insertion_line: line_number })
}

fn Parser.add_prose(edit self, line: Str, line_number: Int) {
  if line.is_blank() { return }
  edit step = @book.steps.last() else return @book.introduction.push(line)
  step.advice.push(line)
  if not step.has_block { step.insertion_line = line_number }
}

fn Parser.open_block(edit self, line_number: Int) {
  edit step = @book.steps.last() else fail Problem.block_outside_step
  if step.has_block { fail Problem.second_block }
  step.has_block = true
  step.insertion_line = line_number
}

// Only the end of a block shows what it lacks.
fn Parser.close_block(edit self) {
  step = @book.steps.last() else panic("a block only opens inside a step")
  if step.is_unrepeatable and step.commands.is_empty() { fail Problem.nothing_to_repeat }
  if @wait_line.take() is some(line_number) and step.checks.is_empty() {
    fail Mistake { line_number, problem: :nothing_to_wait_for }
  }
}

fn Parser.add_instruction(edit self, text: Str, line_number: Int) {
  var step = @book.steps.pop() else panic("a block only opens inside a step")
  (keyword, rest) = text.cut(':')
  argument = (rest else "").trim()
  match keyword {
    _ if text.starts_with("#") => step.comments.push(text)
    "unrepeatable" if rest is none => step.is_unrepeatable = true
    "needs" => {
      if step.commands.size + step.captures.size + step.checks.size > 0 {
        fail Problem.out_of_order
      }

      step.preconditions.push(parse_command(argument))
    }
    "run" => {
      if step.captures.size + step.checks.size > 0 { fail Problem.out_of_order }
      step.commands.push(parse_command(argument))
      if changes_folder(argument) { step.folder_changes.push(argument) }
    }
    "capture" => {
      if step.checks.size > 0 { fail Problem.out_of_order }
      capture = parse_capture(argument)
      if step.captures_name(capture.name) or @book.captures_name(capture.name) {
        fail Problem.repeated_capture
      }

      if @book.declares(capture.name) { fail Problem.already_declared }
      step.captures.push(capture)
    }
    "check" => step.checks.push(parse_command(argument))
    "wait" => {
      if step.wait is not none { fail Problem.second_wait }
      step.wait = parse_seconds(argument)
      @wait_line = line_number
    }
    "undoes" => {
      if not @book.steps.any(earlier => earlier.title == argument) { fail Problem.unknown_step }
      step.undoes.push(argument)
    }
    else => fail Problem.unknown_instruction
  }

  if step.captures.is_empty() and step.checks.is_empty() { step.insertion_line = line_number }
  @book.steps.push(step)
}

fn parse_capture(text: Str) -> Capture {
  (left, some(right)) = text.cut('=') else fail Problem.bad_capture
  name = Name.of(copy left.trim()) else fail Problem.bad_capture
  if bash.uses_name(name) { fail Problem.shells_own_name }
  Capture { name, command: parse_command(right.trim()) }
}

fn parse_seconds(text: Str) -> Seconds {
  number = text.parse_digits(10) else fail Problem.bad_wait
  Seconds.of(number) else fail Problem.bad_wait
}

fn parse_command(text: Str) -> Text {
  // As a check, a mere comment would always pass.
  if text.is_empty() or text.starts_with("#") { fail Problem.no_command }

  // The terminal would take a control character for a key, such as Enter or Ctrl-C.
  if text.chars.any(c => c != '\t' and c.is_unsafe_to_print()) { fail Problem.control_character }
  text
}
