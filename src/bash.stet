// All that the guide knows of bash's syntax and its line editor.
import ./places { WayBack }
import ./runbook { Capture, Name, Runbook, Step }
import ./secrets { Secrets }

const hooks: [u8] = embed "hooks.bash"

// The script that starts a session, with its secrets and inputs, and each captured variable as the
// run last had it. Bash reads it from a pipe.
pub fn startup_script(
  token: Str,
  book: Runbook,
  secrets: Secrets,
  inputs: Map<Name, Text>,
  values: Map<Name, Text>,
) -> List<u8> {
  // With HISTFILE unset, bash would trim ~/.history. It trims as soon as HISTFILESIZE is set.
  var script = "HISTFILE=\n__guide_token={token}\n__guide_names=()\n__guide_fixed=()\n"
  script += "OLDPWD={places.unknown}\n"
  script += "__guide_secrets=({secrets.values.keys().join(" ")})\n"

  // SHELLOPTS may have set these, which would show the next lines.
  if not secrets.values.is_empty() { script += "set +o verbose +o xtrace\n" }
  for name, value in secrets.values { script += fixing_lines(name, value) }
  for name, value in inputs { script += fixing_lines(name, value) }
  for step in book.steps {
    for capture in step.captures {
      script += "__guide_names+=({capture.name})\nunset {capture.name}\n"
      if values.get(capture.name) is some(value) { script += "{capture.name}={quote(value)}\n" }
    }
  }

  concat([script, hooks])
}

// Unsetting a name takes away any special meaning, such as RANDOM has.
fn fixing_lines(name: Name, value: Str) -> Text {
  "__guide_fixed+=({name})\nunset {name}\ndeclare -rx {name}={quote(value)}\n"
}

const own_prefixes: List<Text> = ["__", "BASH", "READLINE_"]
const own_names = """
  _ COLUMNS DIRSTACK EUID HISTCONTROL HISTFILE HISTIGNORE LINES OLDPWD PATH PIPESTATUS PPID
  PROMPT_COMMAND PS0 PS1 PS2 PWD SHELLOPTS UID
  """

// Whether bash or the hooks would overwrite this variable, refuse to set it, or break without it.
pub fn uses_name(name: Str) -> Bool {
  own_names.words().has(name) or own_prefixes.any(prefix => name.starts_with(prefix))
}

// Bash or the hooks change these, which a capture can live with, but a read-only variable can't.
const adjusted_names = "FUNCNEST HISTSIZE HISTTIMEFORMAT SHLVL TMOUT"

pub fn can_be_read_only(name: Str) -> Bool {
  not uses_name(name) and not adjusted_names.words().has(name)
}

// The keys that clear the line, paste `line` and press Enter. In a paste, a tab is just a tab.
pub fn keys_for(line: Str) -> Text { "\u{1b}[7770~\u{1b}[200~{line}\u{1b}[201~\r" }

pub fn check_line(condition: Str) -> Text { "guide_check {quote(condition)}" }

pub fn capture_line(capture: Capture) -> Text {
  "guide_capture {capture.name} {quote(capture.command)}"
}

// A condition that holds if the step would pass with new values. It keeps none of them.
pub fn trial_of(step: Step) -> Text {
  var line = "set -e"
  for capture in step.captures { line += "; {capture.name}=$(eval {quote(capture.command)})" }
  for check in step.checks { line += "; (set +e; eval {quote(check)})" }
  line
}

pub fn change_folder_line(folder: Str) -> Text { "guide_cd {quote_folder(folder)}" }

pub fn way_back_line(way_back: WayBack) -> Text {
  folders = [way_back.previous] + way_back.stack
  "guide_way_back " + folders.map(folder => quote_folder(folder)).join(" ")
}

// A folder's name may have control characters, which the terminal would take for keys.
fn quote_folder(folder: Str) -> Text {
  var word = ""
  for c in quote(folder).chars {
    if Int(c) < 0x20 or Int(c) == 0x7f {
      word += "'$'\\x{Int(c).hex(2)}''"
    } else {
      word.push_char(c)
    }
  }

  word
}

expect change_folder_line("/a\rb") == `guide_cd '/a'$'\x0d''b'`

// The variables that a command expands, as $NAME or anywhere inside ${...}, $[...] or ((...)).
// Quotes aren't looked at, so there may be too many.
pub fn expanded_names(command: Str) -> List<Text> {
  var names = List<Text>(), depth = 0, at = 0
  while at < command.size {
    previous = command.get(at - 1)
    end = command.bytes.skip(at, runbook.name_bytes)
    if end > at and (depth > 0 or previous == '$') { names.push(command[at..end]) }
    match command[at] {
      '{' | '[' if depth > 0 or previous == '$' => depth += 1
      '(' if depth > 0 or previous == '(' => depth += 1
      '}' | ']' | ')' if depth > 0 => depth -= 1
      else => {}
    }

    at = max(end, at + 1)
  }

  names
}

expect expanded_names(`rm -r $A/x "${B_2%/}"`) == ["A", "B_2"] and expanded_names("").is_empty()
expect expanded_names(`é $(((A) * B)) C=$(D) ${é}`) == ["A", "B"]

// Whether a line is `exit` by itself, with or without a number.
pub fn is_only_exit(line: Str) -> Bool {
  claim if result { not line.is_empty() }

  match line.words().list() {
    ["exit"] => true
    ["exit", number] => {
      digits = number.strip_prefix("-") else number.trim_prefix("+")
      not digits.is_empty() and digits.bytes.all(byte => byte.is_digit())
    }
    else => false
  }
}

expect is_only_exit(" exit\t2") and not is_only_exit(each("", "exit2", "exit -", "exit 2 3"))

fn quote(text: Str) -> Text { "'" + text.replace("'", `'\''`) + "'" }

expect quote("it's $HOME") == `'it'\''s $HOME'`
