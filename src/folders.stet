// Where each step begins and ends.
part of progress

// A done step's `cd` that the guide hasn't typed, so that it doesn't know where the step ends.
pub data UntypedChange { index: Size, line: Text }

// A command of a step's, and where it left the shell.
pub data Stop { line: Text, place: Place }

// A step begins where the steps before it left the shell, whatever later ones have done since.
pub fn Progress.folder_before(self, book: Runbook, title: Str) -> Text? {
  for earlier in reverse book.steps[..book.position_of(title)] {
    if @moves.get(earlier.title) is some(folder) { return folder }
  }

  @folder
}

pub fn Progress.folder_after(self, book: Runbook, title: Str) -> Text? {
  if @kept_folders.get(title) is some(folder) { return folder }
  if @moves.get(title) is some(folder) { folder } else { @folder_before(book, title) }
}

pub fn Progress.place_before(self, book: Runbook, title: Str) -> Place? {
  earlier = book.steps[..book.position_of(title)]
  Place { folder: try @folder_before(book, title), way_back: @way_back_after(earlier) }
}

pub fn Progress.place_after(self, book: Runbook, title: Str) -> Place? {
  so_far = book.steps[..book.position_of(title) + 1]
  Place { folder: try @folder_after(book, title), way_back: @way_back_after(so_far) }
}

fn Progress.way_back_after(self, steps: [Step]) -> WayBack {
  for step in reverse steps {
    if @trails.get(step.title)?.last() is some(stop) { return stop.place.way_back }

    // It has moved with no trail, as after `guide here` or in an earlier version.
    if @moves.has(step.title) or @settled_changes.has(step.title) { return places.lost }
  }

  WayBack {}
}

// Records that the step's command at `position` took the shell from one place to another, or not.
pub fn Progress.follow_command(
  edit self,
  book: Runbook,
  step: Step,
  position: Size,
  has_succeeded: Bool,
  from: Place,
  to: Place,
) {
  // A repeat that stops between `cd app` and `cd ..` mustn't leave the later steps in app.
  may_move_on =
    not has_succeeded or step.commands[position + 1..].any(line => step.folder_changes.has(line))
  is_end_known = not step.folder_changes.is_empty() and @unsettled_change(step) is none
  if is_end_known and may_move_on { return }

  command = step.commands[position]
  is_change = has_succeeded and step.folder_changes.has(command)
  var trail = surviving(@trails.get(step.title) else [], step.commands[..position])
  if not is_change and to == from {
    // A whole try shows where the step ends, even if it has lost a `cd` that the guide can't see.
    is_whole = has_succeeded and position == step.commands.size - 1
    if not is_whole or @place_after(book, step.title) == to { return }
    trail = []
  }

  var settled = @settled_changes_of(step)
  if is_change and not covers(settled, step.commands, position) { settled.push(command) }
  @settled_changes[step.title] = settled
  trail.push(Stop { line: command, place: to })
  @trails[step.title] = trail
  @mark_moved(book, step.title, to.folder)
}

// The stops before the first whose line isn't among these commands, in the same order.
fn surviving(trail: [Stop], commands: [Text]) -> List<Stop> {
  var kept = List<Stop>()
  for command in commands {
    if trail.get(kept.size) is some(stop) and stop.line == command { kept.push(stop) }
  }

  kept
}

// The person has said where the step ends.
pub fn Progress.choose_end(edit self, book: Runbook, step: Step, folder: Str) {
  @settled_changes[step.title] = step.folder_changes
  _ = @trails.swap_remove(step.title)
  @mark_moved(book, step.title, folder)
}

// Takes back the moves of each line that's gone from an unfinished step.
fn Progress.drop_gone_moves(edit self, book: Runbook) {
  for index, step in book.steps {
    if @is_done(step.title) { continue }
    _ = @kept_folders.swap_remove(step.title)
    kept = @trail_after_edit(step) else continue

    // These began where this step used to end.
    rest = book.steps[index + 1..]
    end = rest.find_where(later => @is_done(later.title) and @moves.has(later.title)) else rest.size
    for later in reverse rest[..end] {
      if not @is_done(later.title) {
        @cut_trail(book, later.title, [])
      } else if @folder_after(book, later.title) is some(folder) {
        @kept_folders[later.title] = folder
      }
    }

    @cut_trail(book, step.title, kept)
  }
}

// Returns none if the step still has every line that moved it.
fn Progress.trail_after_edit(self, step: Step) -> List<Stop>? {
  trail = @trails.get(step.title) else []
  traced: List<Text> = trail.map(stop => copy stop.line)
  settled = @settled_changes.get(step.title) else []
  for at in 0..settled.size {
    if not covers(traced, settled, at) and not covers(step.commands, settled, at) { return [] }
  }

  // With no trail, the move may be that of a line that failed.
  if trail.is_empty() and @moves.has(step.title) {
    for departure in @departures.get(step.title) else [] {
      :command_failed(line, _) = departure else continue
      may_be_cause = settled.is_empty() or (changes_folder(line) and not @is_waiting(step))
      if may_be_cause and not step.commands.has(line) { return [] }
    }
  }

  kept = surviving(trail, step.commands)
  if kept.size < trail.size { kept } else { none }
}

fn Progress.cut_trail(edit self, book: Runbook, title: Str, take kept: List<Stop>) {
  settled = @settled_changes.swap_remove(title) else []
  _ = @trails.swap_remove(title)
  _ = @moves.swap_remove(title)
  last = kept.last() else return
  @mark_moved(book, title, last.place.folder)
  @settled_changes[title] = kept.map(stop => copy stop.line).filter(line => settled.has(line))
  @trails[title] = kept
}

// The first that leaves it unknown where the step with this title begins.
pub fn Progress.untyped_change_before(self, book: Runbook, title: Str) -> UntypedChange? {
  claim if result is none { @has_settled_changes_before(book, title) }

  for index, step in book.steps {
    if step.title == title { break }
    if @unsettled_change(step) is some(line) and @is_done(step.title) {
      return UntypedChange { index, line }
    }
  }

  none
}

pub spec fn Progress.has_settled_changes_before(self, book: Runbook, title: Str) -> Bool {
  every index, step in book.steps {
    if is_done_in(@standings, step.title)
        and every at in 0..=index { book.steps[at].title != title } {
      @has_settled_changes(step)
    }
  }
}

spec fn Progress.has_settled_changes(self, step: Step) -> Bool {
  every line in step.folder_changes {
    match @settled_changes.get(step.title) {
      some(settled) => settled.has(line)
      none => @moves.has(step.title) and line == step.folder_changes[0]
    }
  }
}

fn Progress.unsettled_change(self, step: Step) -> Text? {
  claim if result is none { @has_settled_changes(step) }

  for at, line in step.folder_changes {
    if not covers(@settled_changes_of(step), step.folder_changes, at) { return line }
  }

  none
}

// Whether `settled` has the line at `at`. A step may have the same one twice, as with `cd ..`.
fn covers(settled: [Text], lines: [Text], at: Size) -> Bool {
  claim if result { settled.has(lines[at]) }

  settled.count(line => line == lines[at]) > lines[..at].count(line => line == lines[at])
}

fn Progress.settled_changes_of(self, step: Step) -> List<Text> {
  if @settled_changes.get(step.title) is some(lines) { return lines }

  // An earlier version saved just the move, which vouches for the first change unless that failed.
  first = step.folder_changes.first() else return []
  has_failed = @departures.get(step.title) is some(departures)
    and departures.any(departure => departure is :command_failed(line, _) and line == first)
  if @moves.has(step.title) and not has_failed { [first] } else { [] }
}

fn Progress.mark_moved(edit self, book: Runbook, title: Str, folder: Str) {
  if @folder_before(book, title) == folder {
    _ = @moves.swap_remove(title)
  } else {
    @moves[title] = folder
  }
}

pub fn Progress.forget_folders(edit self) {
  @folder = none
  @moves = Map()
  @trails = Map()
  @kept_folders = Map()
}
