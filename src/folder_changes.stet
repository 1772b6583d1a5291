// Finds the `run:` lines that may leave the shell in another folder.
import ./places { WayBack, unknown }
import ./runbook

const changers = "cd popd pushd"
const lead_ins = "! -- -p builtin command do elif else eval if then time until while"
const separators = ascii_set(";&|)")  // A `)` that closes nothing ends a pattern of a `case`.
const arrows = ascii_set("<>")

// Whether the line has `cd`, `pushd` or `popd` as a command, outside quotes and parentheses.
pub fn changes_folder(line: Str) -> Bool {
  commands_of(line).any(command => changers.words().has(command.name))
}

// Whether the line has a `cd -` or a `popd` that leads to a folder which the guide doesn't know.
pub fn goes_back_blindly(line: Str, way_back: WayBack) -> Bool {
  is_lost = way_back.stack.has(unknown)
  var knows_previous = way_back.previous != unknown
  var known_depth = way_back.stack.find(unknown) else 0
  for index, command in commands_of(line) {
    if not changers.words().has(command.name) { continue }

    // In a run that hasn't moved yet, an earlier command may have a `cd` that the guide can't see.
    if command.has_dash and not knows_previous and (is_lost or index == 0) { return true }
    if command.name == "popd" and is_lost and known_depth == 0 { return true }
    if command.name == "pushd" { known_depth += 1 }
    if command.name == "popd" { known_depth -= 1 }
    knows_previous = true
  }

  false
}

data Command { name: Text, has_dash: Bool }

fn commands_of(line: Str) -> List<Command> {
  var text = top_level_of(line)
  for redirection in [">&", "<&", "&>", ">|"] { text = text.replace(redirection, ">") }
  for boundary in ["\{ ", " ]] "] { text = text.replace(boundary, ";") }
  text.split_in(separators).filter_map(part => Command {
    name: try command_name(part),
    has_dash: part.replace(">", " ").words().has("-"),
  })
}

// The first word that isn't a keyword, an assignment or a redirection.
fn command_name(command: Str) -> Str? {
  var is_target = false
  for word in command.words() {
    name = word[..word.find_in(arrows) else word.size]
    is_redirection = name != word and name.bytes.all(byte => byte.is_digit())
    is_assignment = name.cut('=') is (left, some(_)) and runbook.is_name(left.trim_suffix("+"))
    if not (is_target or is_redirection or is_assignment or lead_ins.words().has(name)) {
      return name
    }

    is_target = word.ends_with("<") or word.ends_with(">")
  }

  none
}

table Enclosure | closer: Char {
  single_quotes | '\''
  dollar_quotes | '\''
  double_quotes | '"'
  backticks     | '`'
  braces        | '}'  // as in ${NAME}
  substitution  | ')'  // as in $(date), which is a part of a word
  parentheses   | ')'
}

// The line without its comment, and with a `%` for each thing that's enclosed or escaped.
fn top_level_of(line: Str) -> Text {
  var text = "", open = List<Enclosure>(), previous = ' '
  for c in line.replace("\t", " ").chars {
    inside: Enclosure? = open.last()
    if previous == '\\' and inside != :single_quotes {
      if inside is none {
        text.push_char(if c is 'a'..='z' { c } else { '%' })
      }

      previous = '%'
      continue
    }

    if inside?.closer == c {
      _ = open.pop()
      if open.is_empty() {
        text += if inside == :parentheses { "%;" } else { "%" }
      }
    } else if opened_by(c, previous, inside) is some(enclosure) {
      open.push(enclosure)
    } else if inside is none and c != '\\' {
      if c == '#' and previous is ' ' | ';' | '&' | '|' { break }
      text.push_char(c)
    }

    previous = c
  }

  text
}

fn opened_by(c: Char, previous: Char, inside: Enclosure?) -> Enclosure? {
  if inside is some(:single_quotes | :dollar_quotes | :backticks) { return none }
  match (previous, c) {
    (_, '`') => :backticks
    ('$', '{') => :braces
    ('$', '(') => :substitution
    _ if inside == :double_quotes => none
    ('$', '\'') => :dollar_quotes
    (_, '\'') => :single_quotes
    (_, '"') => :double_quotes
    _ if inside == :braces => none
    ('<' | '>', '(') => :substitution
    (_, '(') => :parentheses
    else => none
  }
}
