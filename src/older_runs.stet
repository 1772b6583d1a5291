// Reads the progress that older versions saved, and guesses at what they left out.
part of progress

// The first layout, which had each part of a route in a map of its own. The earliest runs only have
// `moves`. Then came `settled_changes`, and last `trails`.
type ProgressV1 {
  standings: Map<Text, Standing> = Map(),
  started: Set<Text> = Set(),
  waiting: Set<Text> = Set(),
  departures: Map<Text, List<Departure>> = Map(),
  inputs: Map<Name, Text> = Map(),
  values: Map<Name, Text> = Map(),
  doubts: Map<Name, Trust> = Map(),
  folder: Text? = none,
  moves: Map<Text, Text> = Map(),
  trails: Map<Text, List<Stop>> = Map(),
  kept_folders: Map<Text, Text> = Map(),
  settled_changes: Map<Text, List<Text>> = Map(),
  has_reached_end: Bool = false,
  session_id: Text? = none,
}

pub ProgressV1 is Json

pub Progress is Json {
  is_saved = true
  version = 2

  fn upgrade(take old: ProgressV1) -> Progress {
    var routes = Map<Text, Route>()
    for title, folder in old.moves { routes.get_or_insert(title, Route {}).end = folder }
    for title, trail in old.trails { routes.get_or_insert(title, Route {}).trail = trail }
    for title, lines in old.settled_changes {
      routes.get_or_insert(title, Route {}).settled = lines
    }

    Progress {
      standings: old.standings,
      started: old.started,
      waiting: old.waiting,
      departures: old.departures,
      inputs: old.inputs,
      values: old.values,
      doubts: old.doubts,
      folder: old.folder,
      routes,
      kept_folders: old.kept_folders,
      has_reached_end: old.has_reached_end,
      session_id: old.session_id,
    }
  }
}

// The guesses depend on the runbook, so `upgrade` can't make them.

// If only the step's end was saved, that vouches for its first change of folder, unless that
// failed.
fn Progress.guess_settled_changes(self, step: Step, route: Route) -> List<Text> {
  first = step.folder_changes.first() else return []
  if route.end is not none and not @failed_commands(step).has(first) { [first] } else { [] }
}

// With no trail, a move may be that of a line which failed, and which the step no longer has. A
// route from `guide here` looks like an older one, so this goes for that too.
fn Progress.guess_if_move_has_lost_its_line(self, step: Step, route: Route) -> Bool {
  if route.end is none or not route.trail.is_empty() { return false }
  has_other_cause = route.settled is some(lines) and not lines.is_empty()
  @failed_commands(step).any(line => {
    may_be_cause = not has_other_cause or (changes_folder(line) and not @is_waiting(step))
    may_be_cause and not step.commands.has(line)
  })
}

fn Progress.failed_commands(self, step: Step) -> List<Text> {
  var lines = List<Text>()
  for departure in @departures.get(step.title) else [] {
    if departure is :command_failed(line, _) { lines.push(line) }
  }

  lines
}
