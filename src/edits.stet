// Turns a run's departures into suggested edits.
//
// Each is a comment in its step's block, since only the person can tell a fix from a look around.
// Taking the `#` off a suggested line adopts it.
import diff
import printf
import ./progress { Departure, Progress }
import ./runbook { Runbook }

// A patch for the file with this name, which is empty if there's nothing to suggest.
pub fn patch(name: Str, source: Str, book: Runbook, progress: Progress) -> List<u8> {
  hunks = diff.unified(source, annotate(source, book, progress), 3)
  if hunks.is_empty() { [] } else { concat(["--- {name}\t\n+++ {name}\t\n", hunks]) }
}

fn annotate(source: Str, book: Runbook, progress: Progress) -> Text {
  line_end = if source.contains("\r\n") { "\r" } else { "" }
  var lines: List<Text> = source.split('\n').map(line => copy line)
  for step in reverse book.steps {
    var added = suggestions(progress.departures.get(step.title) else continue)
    added.retain(comment => not step.comments.has(comment))
    if not step.has_block and not added.is_empty() { added = ["```step"] + added + ["```"] }
    for offset, line in added { lines.insert(step.insertion_line + offset, line + line_end) }
  }

  lines.join("\n")
}

fn suggestions(departures: [Departure]) -> List<Text> {
  var comments = List<Text>()
  for text in Set.of(departures.map(suggestion)) {
    for line in text.lines() {
      comments.push(("# " + printf.replace_control_chars(line.replace("\t", " "))).trim())
    }
  }

  comments
}

fn suggestion(departure: Departure) -> Text {
  match departure {
    :ran(command, 0) if not command.has('\n') => "run: {command}"
    :ran(command, status) => "You ran this, which ended with status {status}: {command}"
    :changed_value(name) => "You set {name} by hand, so look at how it's captured."
    :precondition_failed(command) =>
      "An earlier step may be missing, as this didn't hold: {command}"
    :command_failed(command, status) => "This failed with status {status}: {command}"
    :check_failed => "The commands succeeded but the check failed, so one may be missing."
    :passed_untyped => "The check passed before the guide typed anything. Are these commands needed, or is it too weak?"
    :lapsed =>
      "This passed, and failed later. If a later step undoes it, give that one an `undoes:` line."
    :overridden(reason) => "You overrode this step, so it may need a better check: {reason}"
    :retry_allowed => "You allowed a retry. Say in the advice when that's safe."
  }
}
