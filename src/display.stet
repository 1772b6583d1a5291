// Shows the shell's output unchanged, and fits the guide's own lines in between.
import printf

const erase_line = "\r\u{1b}[K"

// What the cursor comes just after.
type Cursor = line_start | output | part_of_prompt(List<u8>) | prompt(List<u8>)

pub type Display { has_color: Bool, cursor: Cursor = :line_start }

pub fn Display.new(has_color: Bool) -> Display { Display { has_color } }

pub fn Display.show(edit self, output: [u8]) {
  Stdout.write(output)
  if edit @cursor is :part_of_prompt(prompt) { return prompt.extend(output) }
  is_at_start = output.last() is some('\r' | '\n') or output.ends_with(erase_line)
  @cursor = if is_at_start { :line_start } else { :output }
}

// Gives the prompt a line of its own, so that `say` never erases a command's output with it.
pub fn Display.begin_prompt(edit self) {
  if @cursor is not :line_start { Stdout.write("\r\n") }
  @cursor = :part_of_prompt([])
}

pub fn Display.end_prompt(edit self) {
  if @cursor is :part_of_prompt(prompt) { @cursor = :prompt(prompt) }
}

// A message goes above an empty prompt, so the cursor stays where the line editor expects it.
pub fn Display.say(edit self, message: Str) {
  text = "guide| " + printf.replace_control_chars(message.replace("\t", "    "))
  line = if @has_color { "\u{1b}[36m{text}\u{1b}[0m\r\n" } else { "{text}\r\n" }
  match @cursor {
    :line_start => Stdout.write(line)
    :output => {
      Stdout.write("\r\n{line}")
      @cursor = :line_start
    }
    :part_of_prompt(prompt) | :prompt(prompt) => Stdout.write(concat([erase_line, line, prompt]))
  }
}
