// The `guide` command, by which the person tells the guide what they've decided.

pub type Action = status | here | done(reason: Text) | retry

// With no number, it's about the current step.
pub data Request { step_number: Int?, action: Action }

pub const help: List<Text> = [
  "Ctrl-G                   hand the keyboard back (twice sends it to a running program)",
  "guide status             show where each step stands",
  "guide [N] done [REASON]  count the current step, or step N, as done without its check",
  "guide [N] retry          let me type the step once more, or take back a `done`",
  "guide here               have me work in this folder from now on",
  "exit                     stop here, and pick up later",
]

// The number comes first, so that a reason such as "3 replicas are up" can't choose a step.
pub fn parse(words: [Text]) -> Request? {
  claim if result is some(request) and request.action is :done(_) { words.has("done") }
  claim if result is some(request) and request.action is :retry { words.has("retry") }

  step_number = (try words.first()).to_int()
  rest = if step_number is none { words } else { words[1..] }
  action: Action = match rest {
    ["status"] => :status
    ["here"] => :here
    ["retry"] => :retry
    ["done"] => :done("no reason given")
    ["done", ..] => :done(rest[1..].join(" "))
    else => return none
  }

  Request { step_number, action }
}

const joiners = ascii_set(";&|`(<>\n")
const subtleties = ascii_set("\\#$`")

// The line without what's in quotes, or all of it if those might not mean just what they seem to.
fn outside_quotes(line: Str) -> Text {
  if line.find_in(subtleties) is not none { return line }
  var outside = "", quote: Char? = none
  for c in line.chars {
    match quote {
      none => if c is '\'' | '"' { quote = c } else { outside.push_char(c) }
      some(opening) => if c == opening { quote = none }
    }
  }

  outside
}

// Whether a line only speaks to the guide, and so can't have changed anything.
pub fn is_only_request(line: Str) -> Bool {
  line.words().first() == "guide" and outside_quotes(line).find_in(joiners) is none
}

// Whether a line may go on to run something else once it has spoken to the guide.
pub fn has_command_after_request(line: Str) -> Bool {
  outside = outside_quotes(line)
  parts = outside.split_in(joiners).list()
  first = parts.find_where(part => part.words().has("guide")) else return false
  parts[first + 1..].any(part => not part.is_blank() and not is_only_request(part))
}

expect parse(["2", "retry"]) == Request { step_number: 2, action: :retry }
expect parse(["done", "3", "are", "up"]) == Request { step_number: none, action: :done("3 are up") }
expect parse([]) is none and parse(["2"]) is none and parse(["retry", "2"]) is none
expect is_only_request(" guide done it works") and not is_only_request("guide retry; migrate")
