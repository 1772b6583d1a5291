// Where each step begins and ends. What has to be guessed about an older run is in older_runs.stet.
part of progress

// A done step's `cd` that the guide hasn't typed, so that it doesn't know where the step ends.
pub data UntypedChange { index: Size, line: Text }

// A step begins where the steps before it left the shell, whatever later ones have done since.
pub fn Progress.folder_before(self, book: Runbook, title: Str) -> Text? {
  for earlier in reverse book.steps[..book.position_of(title)] {
    if @route_end(earlier.title) is some(folder) { return folder }
  }

  @folder
}

pub fn Progress.folder_after(self, book: Runbook, title: Str) -> Text? {
  if @kept_folders.get(title) is some(folder) { return folder }
  if @route_end(title) is some(folder) { folder } else { @folder_before(book, title) }
}

pub fn Progress.place_before(self, book: Runbook, title: Str) -> Place? {
  earlier = book.steps[..book.position_of(title)]
  Place { folder: try @folder_before(book, title), way_back: @way_back_after(earlier) }
}

pub fn Progress.place_after(self, book: Runbook, title: Str) -> Place? {
  so_far = book.steps[..book.position_of(title) + 1]
  Place { folder: try @folder_after(book, title), way_back: @way_back_after(so_far) }
}

fn Progress.way_back_after(self, steps: [Step]) -> WayBack {
  for step in reverse steps {
    route = @route(step.title) else continue
    return if route.trail.last() is some(stop) { stop.place.way_back } else { places.lost }
  }

  WayBack {}
}

// Records that the step's command at `position` took the shell from one place to another, or not.
pub fn Progress.follow_command(
  edit self,
  book: Runbook,
  step: Step,
  position: Size,
  has_succeeded: Bool,
  from: Place,
  to: Place,
) {
  // A repeat that stops between `cd app` and `cd ..` mustn't leave the later steps in app.
  may_move_on =
    not has_succeeded or step.commands[position + 1..].any(line => step.folder_changes.has(line))
  is_end_known = not step.folder_changes.is_empty() and @unsettled_change(step) is none
  if is_end_known and may_move_on { return }

  stop = Stop { line: step.commands[position], place: to }
  is_change = has_succeeded and step.folder_changes.has(stop.line)
  is_whole_try = has_succeeded and position == step.commands.size - 1
  var settled = @settled_lines(step)
  if is_change or to != from {
    if is_change and not covers(settled, step.commands, position) { settled.push(stop.line) }
    earlier = surviving(@route(step.title)?.trail else [], step.commands[..position])
    @set_route(book, step.title, to.folder, earlier + [stop], settled)
  } else if is_whole_try and @place_after(book, step.title) != to {
    // The route is out of date, as when a file that the step sources has lost its `cd`.
    @set_route(book, step.title, to.folder, [stop], settled)
  }
}

// The stops before the first whose line isn't among these commands, in the same order.
fn surviving(trail: [Stop], commands: [Text]) -> List<Stop> {
  var kept = List<Stop>()
  for command in commands {
    if trail.get(kept.size) is some(stop) and stop.line == command { kept.push(stop) }
  }

  kept
}

fn lines_of(trail: [Stop]) -> List<Text> { trail.map(stop => copy stop.line) }

// The person has said where the step ends.
pub fn Progress.choose_end(edit self, book: Runbook, step: Step, folder: Str) {
  @set_route(book, step.title, folder, trail: [], settled: step.folder_changes)
}

// The person wants every step to work in the folder of the next prompt.
pub fn Progress.forget_folders(edit self) {
  @folder = none
  @kept_folders = Map()
  @forget_route_ends()
}

// Takes back the moves of each line that's gone from an unfinished step.
fn Progress.drop_gone_moves(edit self, book: Runbook) {
  for index, step in book.steps {
    if @is_done(step.title) { continue }
    _ = @kept_folders.swap_remove(step.title)
    kept = @trail_after_edit(step) else continue
    @detach_steps_after(book, index)
    @shorten_route(book, step.title, kept)
  }
}

// Returns none if the step still has every line that moved it.
fn Progress.trail_after_edit(self, step: Step) -> List<Stop>? {
  route = try @route(step.title)
  if route.has_lost_untraced_change(step) or @guess_if_move_has_lost_its_line(step, route) {
    return []
  }

  kept = surviving(route.trail, step.commands)
  if kept.size < route.trail.size { kept } else { none }
}

// Whether the step no longer has a settled change that isn't on the trail. Then there's no telling
// where its other lines would lead.
fn Route.has_lost_untraced_change(self, step: Step) -> Bool {
  settled = @settled else return false
  traced = lines_of(@trail)
  any at in 0..settled.size {
    not covers(traced, settled, at) and not covers(step.commands, settled, at)
  }
}

// The step at `index` is about to end elsewhere. Of the steps that began from its old end, a done
// one keeps its folder, and an unfinished one loses its route.
fn Progress.detach_steps_after(edit self, book: Runbook, index: Size) {
  rest = book.steps[index + 1..]
  count = rest.find_where(later => @is_done(later.title) and @route_end(later.title) is not none)
    else rest.size
  for later in reverse rest[..count] {
    if not @is_done(later.title) {
      @remove_route(later.title)
    } else if @folder_after(book, later.title) is some(folder) {
      @kept_folders[later.title] = folder
    }
  }
}

fn Progress.shorten_route(edit self, book: Runbook, title: Str, kept: List<Stop>) {
  last = kept.last() else return @remove_route(title)
  settled = @route(title)?.settled else []
  @set_route(book, title, last.place.folder, kept, lines_of(kept).filter(line => settled.has(line)))
}

// The first that leaves it unknown where the step with this title begins.
pub fn Progress.untyped_change_before(self, book: Runbook, title: Str) -> UntypedChange? {
  claim if result is none { @has_settled_changes_before(book, title) }

  for index, step in book.steps {
    if step.title == title { break }
    if @unsettled_change(step) is some(line) and @is_done(step.title) {
      return UntypedChange { index, line }
    }
  }

  none
}

pub spec fn Progress.has_settled_changes_before(self, book: Runbook, title: Str) -> Bool {
  every index, step in book.steps {
    if is_done_in(@standings, step.title)
        and every at in 0..=index { book.steps[at].title != title } {
      @has_settled_changes(step)
    }
  }
}

// It reads the saved maps itself, so that it shares nothing with the code that it judges.
spec fn Progress.has_settled_changes(self, step: Step) -> Bool {
  every line in step.folder_changes {
    match @settled_changes.get(step.title) {
      some(settled) => settled.has(line)
      none => @moves.has(step.title) and line == step.folder_changes[0]
    }
  }
}

fn Progress.unsettled_change(self, step: Step) -> Text? {
  claim if result is none { @has_settled_changes(step) }

  for at, line in step.folder_changes {
    if not covers(@settled_lines(step), step.folder_changes, at) { return line }
  }

  none
}

fn Progress.settled_lines(self, step: Step) -> List<Text> {
  route = @route(step.title) else return []
  if route.settled is some(lines) { lines } else { @guess_settled_changes(step, route) }
}

// Whether `settled` has the line at `at`. A step may have the same one twice, as with `cd ..`.
fn covers(settled: [Text], lines: [Text], at: Size) -> Bool {
  claim if result { settled.has(lines[at]) }

  settled.count(line => line == lines[at]) > lines[..at].count(line => line == lines[at])
}
