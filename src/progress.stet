// What a run has found and done so far. This is all that survives a crash.
//
// Steps are known by their titles, so that the runbook can be corrected in the middle of a run.
import json { Json }
import ./folder_changes { changes_folder }
import ./places { Place, WayBack }
import ./runbook { Name, Runbook, Step }
import ./secrets { Secrets }

pub type Standing =
  | pending
  | passed
  | overridden(reason: Text)
  | lapsed  // It passed earlier, and then a recheck failed.

pub fn Standing.is_done(self) -> Bool {
  claim result == (self is :passed | :overridden(_))

  match self {
    :passed | :overridden(_) => true
    :pending | :lapsed => false
  }
}

// How far a captured value can be relied on.
pub type Trust =
  | trusted
  | unconfirmed  // The earlier steps haven't been rechecked since it was captured.
  | stale        // They have, and one had lapsed.

// A way in which the run differed from what the runbook says.
pub type Departure =
  | ran(command: Text, status: Int)  // by the person
  | changed_value(name: Name)
  | precondition_failed(command: Text)
  | command_failed(command: Text, status: Int)
  | check_failed
  | passed_untyped
  | lapsed
  | overridden(reason: Text)
  | retry_allowed

// A done step's `cd` that the guide hasn't typed, so that it doesn't know where the step ends.
pub data UntypedChange { index: Size, line: Text }

// A command of a step's, and where it left the shell.
pub data Stop { line: Text, place: Place }

pub type Progress {
  standings: Map<Text, Standing> = Map(),
  // The steps whose commands may have been typed, by the guide or by the person.
  pub readonly started: Set<Text> = Set(),
  waiting: Set<Text> = Set(),  // the steps whose waits have begun and not ended
  pub readonly departures: Map<Text, List<Departure>> = Map(),
  pub readonly inputs: Map<Name, Text> = Map(),
  pub values: Map<Name, Text> = Map(),
  doubts: Map<Name, Trust> = Map(),  // about the values that aren't trusted
  pub folder: Text? = none,          // where the first step begins
  moves: Map<Text, Text> = Map(),    // where a step's commands took the shell, if anywhere
  // The commands that made each move, in order. An earlier version saved none.
  trails: Map<Text, List<Stop>> = Map(),
  // Where a done step is rechecked, if a `cd` above it has been edited out.
  kept_folders: Map<Text, Text> = Map(),
  // Each step's changes of folder that were typed with success, or answered for by `guide here`.
  settled_changes: Map<Text, List<Text>> = Map(),
  pub has_reached_end: Bool = false,
  // By this, a guide knows its own file when that's brought back, as by `git stash pop`.
  pub session_id: Text? = none,
}
  // Nothing makes a run forget that a step was started.
  claim every method {
    every title in old @started { @started.has(title) }
  }
  claim every method except [hold_inputs] { identical(@inputs, old @inputs) }
  // There are only two ways for a step to become done.
  claim every method except [mark_passed, override] {
    every title: Text {
      if is_done_in(@standings, title) { is_done_in(old @standings, title) }
    }
  }

pub Progress is Json { is_saved = true }

spec fn is_done_in(standings: Map<Text, Standing>, title: Str) -> Bool {
  standings.get(title) is some(:passed | :overridden(_))
}

pub spec fn Progress.keeps_starts_of(self, earlier: Progress) -> Bool {
  every title in earlier.started { @started.has(title) }
}

pub spec fn Progress.keeps_standings_of(self, earlier: Progress) -> Bool {
  identical(@standings, earlier.standings)
}

pub spec fn Progress.keeps_waits_of(self, earlier: Progress) -> Bool {
  every title in earlier.waiting { @waiting.has(title) }
}

pub spec fn Progress.is_stale(self, name: Name) -> Bool { @doubts.get(name) is some(:stale) }

pub spec fn Progress.is_no_staler_than(self, earlier: Progress) -> Bool {
  every name: Name {
    if @is_stale(name) { earlier.is_stale(name) }
  }
}

pub spec fn Progress.has_sound_values(self, step: Step) -> Bool {
  every capture in step.captures { not @is_stale(capture.name) }
}

pub fn Progress.new() -> Progress {
  claim every title: Text { not result.is_done(title) }

  Progress {}
}

pub fn Progress.hold_inputs(edit self, take inputs: Map<Name, Text>) { @inputs = inputs }

// An earlier session may have saved what's now a secret, as when it made the new token. It may also
// have captured into a name that's now declared.
pub fn Progress.hide_secrets(edit self, book: Runbook, secrets: Secrets) {
  @values.retain((name, value) => not book.declares(name) and secrets.found_in(value) is none)
  for _, edit standing in @standings {
    if edit standing is :overridden(reason) { reason = secrets.hide(reason) }
  }

  for _, edit departures in @departures {
    for edit departure in departures {
      if edit departure is :ran(text, _) | :overridden(text) { text = secrets.hide(text) }
    }
  }
}

pub fn Progress.standing(self, title: Str) -> Standing { @standings.get(title) else :pending }

pub fn Progress.is_done(self, title: Str) -> Bool { @standing(title).is_done() }

pub fn Progress.mark_passed(edit self, title: Str) {
  claim every other: Text {
    @is_done(other) == (other == title or (old self).is_done(other))
  }

  @standings[title] = :passed
  @end_wait(title)
}

pub fn Progress.override(edit self, title: Str, reason: Str) {
  claim every other: Text {
    @is_done(other) == (other == title or (old self).is_done(other))
  }

  @standings[title] = :overridden(reason)
  @end_wait(title)
  @note(title, :overridden(reason))
}

pub fn Progress.mark_lapsed(edit self, title: Str) {
  claim not @is_done(title) and @started.has(title)

  @standings[title] = :lapsed
  @started.add(title)  // Someone did it once, even if the guide didn't.
  @note(title, :lapsed)
}

// Takes back an override. A step that passed is left for its check to decide.
pub fn Progress.reopen(edit self, title: Str) {
  if @standing(title) is :overridden(_) { @standings[title] = :pending }
  @note(title, :retry_allowed)
}

pub fn Progress.mark_started(edit self, title: Str) { @started.add(title) }

pub fn Progress.begin_wait(edit self, title: Str) { @waiting.add(title) }

pub fn Progress.end_wait(edit self, title: Str) { _ = @waiting.swap_remove(title) }

// The step may have lost its `wait:` line since an earlier session.
pub fn Progress.is_waiting(self, step: Step) -> Bool {
  step.wait is not none and @waiting.has(step.title)
}

pub fn Progress.note(edit self, title: Str, take departure: Departure) {
  @departures.get_or_insert(title, []).push(departure)
}

pub fn Progress.trust(self, name: Name) -> Trust { @doubts.get(name) else :trusted }

pub fn Progress.set_trust(edit self, name: Name, trust: Trust) {
  claim every other: Name {
    @is_stale(other) == if other == name { trust is :stale } else { (old self).is_stale(other) }
  }

  if trust is :trusted { _ = @doubts.swap_remove(name) } else { @doubts[name] = trust }
}

pub fn Progress.has_stale_value(self, step: Step) -> Bool {
  claim result == not @has_sound_values(step)

  step.captures.any(capture => @trust(capture.name) is :stale)
}

// The rechecks are over, so what isn't stale by now is trusted.
pub fn Progress.confirm_values(edit self) {
  claim every name: Name { @is_stale(name) == (old self).is_stale(name) }

  @doubts.retain((_, trust) => trust is :stale)
}

// The step at `index` has lapsed, and may have done so before these were captured.
pub fn Progress.spoil_values_after(edit self, book: Runbook, index: Int) {
  for later in book.steps[index + 1..] {
    for capture in later.captures {
      if @trust(capture.name) is :unconfirmed and @values.has(capture.name) {
        @set_trust(capture.name, :stale)
      }
    }
  }
}

// The first step before the current one that has a stale value.
pub fn Progress.next_to_refresh(self, book: Runbook) -> Size? {
  claim if result is some(index) { index < book.steps.size }
  claim if result is none {
    every index in 0..(@current(book) else book.steps.size) { @has_sound_values(book.steps[index]) }
  }

  book.steps[..@current(book) else book.steps.size].find_where(step => @has_stale_value(step))
}

// A step begins where the steps before it left the shell, whatever later ones have done since.
pub fn Progress.folder_before(self, book: Runbook, title: Str) -> Text? {
  for earlier in reverse book.steps[..book.position_of(title)] {
    if @moves.get(earlier.title) is some(folder) { return folder }
  }

  @folder
}

pub fn Progress.folder_after(self, book: Runbook, title: Str) -> Text? {
  if @kept_folders.get(title) is some(folder) { return folder }
  if @moves.get(title) is some(folder) { folder } else { @folder_before(book, title) }
}

pub fn Progress.place_before(self, book: Runbook, title: Str) -> Place? {
  earlier = book.steps[..book.position_of(title)]
  Place { folder: try @folder_before(book, title), way_back: @way_back_after(earlier) }
}

pub fn Progress.place_after(self, book: Runbook, title: Str) -> Place? {
  so_far = book.steps[..book.position_of(title) + 1]
  Place { folder: try @folder_after(book, title), way_back: @way_back_after(so_far) }
}

fn Progress.way_back_after(self, steps: [Step]) -> WayBack {
  for step in reverse steps {
    if @trails.get(step.title)?.last() is some(stop) { return stop.place.way_back }

    // It has moved with no trail, as after `guide here` or in an earlier version.
    if @moves.has(step.title) or @settled_changes.has(step.title) { return places.lost }
  }

  WayBack {}
}

// Records that the step's command at `position` took the shell from one place to another, or not.
pub fn Progress.follow_command(
  edit self,
  book: Runbook,
  step: Step,
  position: Size,
  has_succeeded: Bool,
  from: Place,
  to: Place,
) {
  // A repeat that stops between `cd app` and `cd ..` mustn't leave the later steps in app.
  may_move_on =
    not has_succeeded or step.commands[position + 1..].any(line => step.folder_changes.has(line))
  is_end_known = not step.folder_changes.is_empty() and @unsettled_change(step) is none
  if is_end_known and may_move_on { return }

  command = step.commands[position]
  is_change = has_succeeded and step.folder_changes.has(command)
  var trail = surviving(@trails.get(step.title) else [], step.commands[..position])
  if not is_change and to == from {
    // A whole try shows where the step ends, even if it has lost a `cd` that the guide can't see.
    is_whole = has_succeeded and position == step.commands.size - 1
    if not is_whole or @place_after(book, step.title) == to { return }
    trail = []
  }

  var settled = @settled_changes_of(step)
  if is_change and not covers(settled, step.commands, position) { settled.push(command) }
  @settled_changes[step.title] = settled
  trail.push(Stop { line: command, place: to })
  @trails[step.title] = trail
  @mark_moved(book, step.title, to.folder)
}

// The stops before the first whose line isn't among these commands, in the same order.
fn surviving(trail: [Stop], commands: [Text]) -> List<Stop> {
  var kept = List<Stop>()
  for command in commands {
    if trail.get(kept.size) is some(stop) and stop.line == command { kept.push(stop) }
  }

  kept
}

// The person has said where the step ends.
pub fn Progress.choose_end(edit self, book: Runbook, step: Step, folder: Str) {
  @settled_changes[step.title] = step.folder_changes
  _ = @trails.swap_remove(step.title)
  @mark_moved(book, step.title, folder)
}

// Takes back the moves of each line that's gone from an unfinished step. This has to follow an edit
// of the runbook, and whatever makes a step unfinished again.
pub fn Progress.drop_gone_moves(edit self, book: Runbook) {
  for index, step in book.steps {
    if @is_done(step.title) { continue }
    _ = @kept_folders.swap_remove(step.title)
    kept = @trail_after_edit(step) else continue

    // These began where this step used to end.
    rest = book.steps[index + 1..]
    end = rest.find_where(later => @is_done(later.title) and @moves.has(later.title)) else rest.size
    for later in reverse rest[..end] {
      if not @is_done(later.title) {
        @cut_trail(book, later.title, [])
      } else if @folder_after(book, later.title) is some(folder) {
        @kept_folders[later.title] = folder
      }
    }

    @cut_trail(book, step.title, kept)
  }
}

// Returns none if the step still has every line that moved it.
fn Progress.trail_after_edit(self, step: Step) -> List<Stop>? {
  trail = @trails.get(step.title) else []
  traced: List<Text> = trail.map(stop => copy stop.line)
  settled = @settled_changes.get(step.title) else []
  for at in 0..settled.size {
    if not covers(traced, settled, at) and not covers(step.commands, settled, at) { return [] }
  }

  // With no trail, the move may be that of a line that failed.
  if trail.is_empty() and @moves.has(step.title) {
    for departure in @departures.get(step.title) else [] {
      :command_failed(line, _) = departure else continue
      may_be_cause = settled.is_empty() or (changes_folder(line) and not @is_waiting(step))
      if may_be_cause and not step.commands.has(line) { return [] }
    }
  }

  kept = surviving(trail, step.commands)
  if kept.size < trail.size { kept } else { none }
}

fn Progress.cut_trail(edit self, book: Runbook, title: Str, take kept: List<Stop>) {
  settled = @settled_changes.swap_remove(title) else []
  _ = @trails.swap_remove(title)
  _ = @moves.swap_remove(title)
  last = kept.last() else return
  @mark_moved(book, title, last.place.folder)
  @settled_changes[title] = kept.map(stop => copy stop.line).filter(line => settled.has(line))
  @trails[title] = kept
}

// The first that leaves it unknown where the step with this title begins.
pub fn Progress.untyped_change_before(self, book: Runbook, title: Str) -> UntypedChange? {
  claim if result is none { @has_settled_changes_before(book, title) }

  for index, step in book.steps {
    if step.title == title { break }
    if @unsettled_change(step) is some(line) and @is_done(step.title) {
      return UntypedChange { index, line }
    }
  }

  none
}

pub spec fn Progress.has_settled_changes_before(self, book: Runbook, title: Str) -> Bool {
  every index, step in book.steps {
    if is_done_in(@standings, step.title)
        and every at in 0..=index { book.steps[at].title != title } {
      @has_settled_changes(step)
    }
  }
}

spec fn Progress.has_settled_changes(self, step: Step) -> Bool {
  every line in step.folder_changes {
    match @settled_changes.get(step.title) {
      some(settled) => settled.has(line)
      none => @moves.has(step.title) and line == step.folder_changes[0]
    }
  }
}

fn Progress.unsettled_change(self, step: Step) -> Text? {
  claim if result is none { @has_settled_changes(step) }

  for at, line in step.folder_changes {
    if not covers(@settled_changes_of(step), step.folder_changes, at) { return line }
  }

  none
}

// Whether `settled` has the line at `at`. A step may have the same one twice, as with `cd ..`.
fn covers(settled: [Text], lines: [Text], at: Size) -> Bool {
  claim if result { settled.has(lines[at]) }

  settled.count(line => line == lines[at]) > lines[..at].count(line => line == lines[at])
}

fn Progress.settled_changes_of(self, step: Step) -> List<Text> {
  if @settled_changes.get(step.title) is some(lines) { return lines }

  // An earlier version saved just the move, which vouches for the first change unless that failed.
  first = step.folder_changes.first() else return []
  has_failed = @departures.get(step.title) is some(departures)
    and departures.any(departure => departure is :command_failed(line, _) and line == first)
  if @moves.has(step.title) and not has_failed { [first] } else { [] }
}

fn Progress.mark_moved(edit self, book: Runbook, title: Str, folder: Str) {
  if @folder_before(book, title) == folder {
    _ = @moves.swap_remove(title)
  } else {
    @moves[title] = folder
  }
}

pub fn Progress.forget_folders(edit self) {
  @folder = none
  @moves = Map()
  @trails = Map()
  @kept_folders = Map()
}

// The position of the first step that isn't done.
pub fn Progress.current(self, book: Runbook) -> Size? {
  claim every index in 0..(result else book.steps.size) {
    is_done_in(@standings, book.steps[index].title)
  }

  claim if result is some(index) {
    index < book.steps.size and not is_done_in(@standings, book.steps[index].title)
  }

  book.steps.find_where(step => not @is_done(step.title))
}

pub fn Progress.is_finished(self, book: Runbook) -> Bool {
  @has_reached_end and @current(book) is none
}

// The titles of the unrepeatable steps that would be typed again, if this run were forgotten before
// its end.
pub fn Progress.tries_at_stake(self, book: Runbook) -> List<Text> {
  if @is_finished(book) { return [] }
  book.steps
    .filter(step => step.is_unrepeatable and @started.has(step.title))
    .map(step => copy step.title)
}

// Whether a step has passed, and its check is still expected to. One that a later step undoes only
// has to hold until the steps between them are done.
pub fn Progress.should_still_pass(self, book: Runbook, index: Int) -> Bool {
  claim result == @is_relied_on(book, index)

  title = book.steps[index].title
  if @standing(title) is not :passed { return false }
  for later in book.steps[index + 1..] {
    if later.undoes.has(title) { return false }
    if not @is_done(later.title) { break }
  }

  true
}

pub spec fn Progress.is_relied_on(self, book: Runbook, index: Int) -> Bool {
  0 <= index < book.steps.size
    and @standings.get(book.steps[index].title) is some(:passed)
    and every later in index + 1..book.steps.size {
      if book.steps[later].undoes.has(book.steps[index].title) {
        any between in index + 1..later { not is_done_in(@standings, book.steps[between].title) }
      }
    }
}

// A step that the runbook no longer has, and that would look untried under a new title. One that's
// done may never have been started here, as when the person did it on another machine.
pub fn Progress.lost_step(self, book: Runbook) -> Text? {
  claim if result is none {
    every title in @started { book.has_title(title) }
  }

  // An unrepeatable step that looks untried can't be a done one whose title has gone.
  claim if result is none and book.steps.any(step => @awaits_only_try(step)) {
    every title: Text {
      if @is_done(title) { book.has_title(title) }
    }
  }

  claim if result is some(title) {
    not book.has_title(title) and (@started.has(title) or @is_done(title))
  }

  for title in @started {
    if not book.has_title(title) { return title }
  }

  if not book.steps.any(step => @awaits_only_try(step)) { return none }
  for title, standing in @standings {
    if standing.is_done() and not book.has_title(title) { return title }
  }

  none
}

fn Progress.awaits_only_try(self, step: Step) -> Bool {
  claim result
    == (step.is_unrepeatable
      and not (@started.has(step.title) or is_done_in(@standings, step.title)))

  step.is_unrepeatable and not @started.has(step.title) and not @is_done(step.title)
}

// Where things stand, with a line for each step, each input and each value.
pub fn Progress.summary(self, book: Runbook) -> List<Text> {
  var lines = List<Text>()
  for index, step in book.steps {
    standing: Text = match @standing(step.title) {
      :pending => if @started.has(step.title) { "started" } else { "to do" }
      :passed => "done"
      :overridden(reason) => "done on your word: {reason}"
      :lapsed => "needs repeating"
    }

    mark = if step.is_unrepeatable { " (unrepeatable)" } else { "" }
    lines.push("{book.label(index)}{mark}: {standing}")
  }

  lines.append(@input_lines(book))
  for name, value in @values { lines.push("{name}={value}") }
  lines
}

pub fn Progress.input_lines(self, book: Runbook) -> List<Text> {
  book.inputs.filter_map(input => "input {input.name}={try @inputs.get(input.name)}")
}
