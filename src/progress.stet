// What a run has found and done so far. This is all that survives a crash.
//
// Steps are known by their titles, so that the runbook can be corrected in the middle of a run.
part folders, older_runs, routes

import json { Json }
import ./folder_changes { changes_folder }
import ./places { Place, WayBack }
import ./runbook { Name, Runbook, Step }
import ./secrets { Secrets }

pub type Standing =
  | pending
  | passed
  | overridden(reason: Text)
  | lapsed  // It passed earlier, and then a recheck failed.

pub fn Standing.is_done(self) -> Bool {
  claim result == (self is :passed | :overridden(_))

  match self {
    :passed | :overridden(_) => true
    :pending | :lapsed => false
  }
}

// How far a captured value can be relied on.
pub type Trust =
  | trusted
  | unconfirmed  // The earlier steps haven't been rechecked since it was captured.
  | stale        // They have, and one had lapsed.

// A way in which the run differed from what the runbook says.
pub type Departure =
  | ran(command: Text, status: Int)  // by the person
  | changed_value(name: Name)
  | precondition_failed(command: Text)
  | command_failed(command: Text, status: Int)
  | check_failed
  | passed_untyped
  | lapsed
  | overridden(reason: Text)
  | retry_allowed

pub type Progress {
  standings: Map<Text, Standing> = Map(),
  // The steps whose commands may have been typed, by the guide or by the person.
  pub readonly started: Set<Text> = Set(),
  waiting: Set<Text> = Set(),  // the steps whose waits have begun and not ended
  pub readonly departures: Map<Text, List<Departure>> = Map(),
  pub readonly inputs: Map<Name, Text> = Map(),
  pub values: Map<Name, Text> = Map(),
  doubts: Map<Name, Trust> = Map(),  // about the values that aren't trusted
  pub folder: Text? = none,          // where the first step begins
  // These three hold each step's Route. Read and change them by way of routes.stet.
  moves: Map<Text, Text> = Map(),
  trails: Map<Text, List<Stop>> = Map(),
  settled_changes: Map<Text, List<Text>> = Map(),
  // Where a done step is rechecked, if a `cd` above it has been edited out.
  kept_folders: Map<Text, Text> = Map(),
  pub has_reached_end: Bool = false,
  // By this, a guide knows its own file when that's brought back, as by `git stash pop`.
  pub session_id: Text? = none,
}
  // Nothing makes a run forget that a step was started.
  claim every method {
    every title in old @started { @started.has(title) }
  }
  claim every method except [hold_inputs] { identical(@inputs, old @inputs) }
  // There are only two ways for a step to become done.
  claim every method except [mark_passed, override] {
    every title: Text {
      if is_done_in(@standings, title) { is_done_in(old @standings, title) }
    }
  }

pub Progress is Json { is_saved = true }

spec fn is_done_in(standings: Map<Text, Standing>, title: Str) -> Bool {
  standings.get(title) is some(:passed | :overridden(_))
}

pub spec fn Progress.keeps_starts_of(self, earlier: Progress) -> Bool {
  every title in earlier.started { @started.has(title) }
}

pub spec fn Progress.keeps_standings_of(self, earlier: Progress) -> Bool {
  identical(@standings, earlier.standings)
}

pub spec fn Progress.keeps_waits_of(self, earlier: Progress) -> Bool {
  every title in earlier.waiting { @waiting.has(title) }
}

pub spec fn Progress.is_stale(self, name: Name) -> Bool { @doubts.get(name) is some(:stale) }

pub spec fn Progress.is_no_staler_than(self, earlier: Progress) -> Bool {
  every name: Name {
    if @is_stale(name) { earlier.is_stale(name) }
  }
}

pub spec fn Progress.has_sound_values(self, step: Step) -> Bool {
  every capture in step.captures { not @is_stale(capture.name) }
}

pub fn Progress.new() -> Progress {
  claim every title: Text { not result.is_done(title) }

  Progress {}
}

// The runbook may have been edited since the last session.
pub fn Progress.begin_session(edit self, book: Runbook) {
  @has_reached_end = false
  @drop_gone_moves(book)
}

pub fn Progress.hold_inputs(edit self, take inputs: Map<Name, Text>) { @inputs = inputs }

// An earlier session may have saved what's now a secret, as when it made the new token. It may also
// have captured into a name that's now declared.
pub fn Progress.hide_secrets(edit self, book: Runbook, secrets: Secrets) {
  @values.retain((name, value) => not book.declares(name) and secrets.found_in(value) is none)
  for _, edit standing in @standings {
    if edit standing is :overridden(reason) { reason = secrets.hide(reason) }
  }

  for _, edit departures in @departures {
    for edit departure in departures {
      if edit departure is :ran(text, _) | :overridden(text) { text = secrets.hide(text) }
    }
  }
}

pub fn Progress.standing(self, title: Str) -> Standing { @standings.get(title) else :pending }

pub fn Progress.is_done(self, title: Str) -> Bool { @standing(title).is_done() }

pub fn Progress.mark_passed(edit self, title: Str) {
  claim every other: Text {
    @is_done(other) == (other == title or (old self).is_done(other))
  }

  @standings[title] = :passed
  @end_wait(title)
}

pub fn Progress.override(edit self, title: Str, reason: Str) {
  claim every other: Text {
    @is_done(other) == (other == title or (old self).is_done(other))
  }

  @standings[title] = :overridden(reason)
  @end_wait(title)
  @note(title, :overridden(reason))
}

pub fn Progress.mark_lapsed(edit self, book: Runbook, title: Str) {
  claim not @is_done(title) and @started.has(title)

  @standings[title] = :lapsed
  @started.add(title)  // Someone did it once, even if the guide didn't.
  @note(title, :lapsed)
  @drop_gone_moves(book)
}

// Takes back an override. A step that passed is left for its check to decide.
pub fn Progress.reopen(edit self, book: Runbook, title: Str) {
  if @standing(title) is :overridden(_) { @standings[title] = :pending }
  @note(title, :retry_allowed)
  @drop_gone_moves(book)
}

pub fn Progress.mark_started(edit self, title: Str) { @started.add(title) }

pub fn Progress.begin_wait(edit self, title: Str) { @waiting.add(title) }

pub fn Progress.end_wait(edit self, title: Str) { _ = @waiting.swap_remove(title) }

// The step may have lost its `wait:` line since an earlier session.
pub fn Progress.is_waiting(self, step: Step) -> Bool {
  step.wait is not none and @waiting.has(step.title)
}

pub fn Progress.note(edit self, title: Str, take departure: Departure) {
  @departures.get_or_insert(title, []).push(departure)
}

pub fn Progress.trust(self, name: Name) -> Trust { @doubts.get(name) else :trusted }

pub fn Progress.set_trust(edit self, name: Name, trust: Trust) {
  claim every other: Name {
    @is_stale(other) == if other == name { trust is :stale } else { (old self).is_stale(other) }
  }

  if trust is :trusted { _ = @doubts.swap_remove(name) } else { @doubts[name] = trust }
}

pub fn Progress.has_stale_value(self, step: Step) -> Bool {
  claim result == not @has_sound_values(step)

  step.captures.any(capture => @trust(capture.name) is :stale)
}

// The rechecks are over, so what isn't stale by now is trusted.
pub fn Progress.confirm_values(edit self) {
  claim every name: Name { @is_stale(name) == (old self).is_stale(name) }

  @doubts.retain((_, trust) => trust is :stale)
}

// The step at `index` has lapsed, and may have done so before these were captured.
pub fn Progress.spoil_values_after(edit self, book: Runbook, index: Int) {
  for later in book.steps[index + 1..] {
    for capture in later.captures {
      if @trust(capture.name) is :unconfirmed and @values.has(capture.name) {
        @set_trust(capture.name, :stale)
      }
    }
  }
}

// The first step before the current one that has a stale value.
pub fn Progress.next_to_refresh(self, book: Runbook) -> Size? {
  claim if result is some(index) { index < book.steps.size }
  claim if result is none {
    every index in 0..(@current(book) else book.steps.size) { @has_sound_values(book.steps[index]) }
  }

  book.steps[..@current(book) else book.steps.size].find_where(step => @has_stale_value(step))
}

// The position of the first step that isn't done.
pub fn Progress.current(self, book: Runbook) -> Size? {
  claim every index in 0..(result else book.steps.size) {
    is_done_in(@standings, book.steps[index].title)
  }

  claim if result is some(index) {
    index < book.steps.size and not is_done_in(@standings, book.steps[index].title)
  }

  book.steps.find_where(step => not @is_done(step.title))
}

pub fn Progress.is_finished(self, book: Runbook) -> Bool {
  @has_reached_end and @current(book) is none
}

// The titles of the unrepeatable steps that would be typed again, if this run were forgotten before
// its end.
pub fn Progress.tries_at_stake(self, book: Runbook) -> List<Text> {
  if @is_finished(book) { return [] }
  book.steps
    .filter(step => step.is_unrepeatable and @started.has(step.title))
    .map(step => copy step.title)
}

// Whether a step has passed, and its check is still expected to. One that a later step undoes only
// has to hold until the steps between them are done.
pub fn Progress.should_still_pass(self, book: Runbook, index: Int) -> Bool {
  claim result == @is_relied_on(book, index)

  title = book.steps[index].title
  if @standing(title) is not :passed { return false }
  for later in book.steps[index + 1..] {
    if later.undoes.has(title) { return false }
    if not @is_done(later.title) { break }
  }

  true
}

pub spec fn Progress.is_relied_on(self, book: Runbook, index: Int) -> Bool {
  0 <= index < book.steps.size
    and @standings.get(book.steps[index].title) is some(:passed)
    and every later in index + 1..book.steps.size {
      if book.steps[later].undoes.has(book.steps[index].title) {
        any between in index + 1..later { not is_done_in(@standings, book.steps[between].title) }
      }
    }
}

// A step that the runbook no longer has, and that would look untried under a new title. One that's
// done may never have been started here, as when the person did it on another machine.
pub fn Progress.lost_step(self, book: Runbook) -> Text? {
  claim if result is none {
    every title in @started { book.has_title(title) }
  }

  // An unrepeatable step that looks untried can't be a done one whose title has gone.
  claim if result is none and book.steps.any(step => @awaits_only_try(step)) {
    every title: Text {
      if @is_done(title) { book.has_title(title) }
    }
  }

  claim if result is some(title) {
    not book.has_title(title) and (@started.has(title) or @is_done(title))
  }

  for title in @started {
    if not book.has_title(title) { return title }
  }

  if not book.steps.any(step => @awaits_only_try(step)) { return none }
  for title, standing in @standings {
    if standing.is_done() and not book.has_title(title) { return title }
  }

  none
}

fn Progress.awaits_only_try(self, step: Step) -> Bool {
  claim result
    == (step.is_unrepeatable
      and not (@started.has(step.title) or is_done_in(@standings, step.title)))

  step.is_unrepeatable and not @started.has(step.title) and not @is_done(step.title)
}

// Where things stand, with a line for each step, each input and each value.
pub fn Progress.summary(self, book: Runbook) -> List<Text> {
  var lines = List<Text>()
  for index, step in book.steps {
    standing: Text = match @standing(step.title) {
      :pending => if @started.has(step.title) { "started" } else { "to do" }
      :passed => "done"
      :overridden(reason) => "done on your word: {reason}"
      :lapsed => "needs repeating"
    }

    mark = if step.is_unrepeatable { " (unrepeatable)" } else { "" }
    lines.push("{book.label(index)}{mark}: {standing}")
  }

  lines.append(@input_lines(book))
  for name, value in @values { lines.push("{name}={value}") }
  lines
}

pub fn Progress.input_lines(self, book: Runbook) -> List<Text> {
  book.inputs.filter_map(input => "input {input.name}={try @inputs.get(input.name)}")
}
