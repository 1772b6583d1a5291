// Guesses at what older versions didn't save. The earliest kept only the end of each route. Then
// came its settled changes, and last its trail.
part of progress

// If only the step's end was saved, that vouches for its first change of folder, unless that
// failed.
fn Progress.guess_settled_changes(self, step: Step, route: Route) -> List<Text> {
  first = step.folder_changes.first() else return []
  if route.end is not none and not @failed_commands(step).has(first) { [first] } else { [] }
}

// With no trail, a move may be that of a line which failed, and which the step no longer has. A
// route from `guide here` looks like an older one, so this goes for that too.
fn Progress.guess_if_move_has_lost_its_line(self, step: Step, route: Route) -> Bool {
  if route.end is none or not route.trail.is_empty() { return false }
  has_other_cause = route.settled is some(lines) and not lines.is_empty()
  @failed_commands(step).any(line => {
    may_be_cause = not has_other_cause or (changes_folder(line) and not @is_waiting(step))
    may_be_cause and not step.commands.has(line)
  })
}

fn Progress.failed_commands(self, step: Step) -> List<Text> {
  var lines = List<Text>()
  for departure in @departures.get(step.title) else [] {
    if departure is :command_failed(line, _) { lines.push(line) }
  }

  lines
}
