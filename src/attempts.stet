// Decides whether a step's commands may be typed, and from which one.
//
// None of this is saved. After a crash an attempt can't be resumed, and a retry has to be allowed
// again, since nobody knows whether the last command was typed.
import ./bash
import ./progress { Progress }
import ./runbook { Step }

pub data Attempt { title: Text, typed_count: Size }

// It's unique so that nobody can keep a copy, and go back to it once a command has been typed.
pub unique type Attempts {
  pub readonly open: Attempt? = none,
  pub readonly allowed_retries: Set<Text> = Set(),
}
  claim every method except [allow_retry] {
    every title in @allowed_retries { (old @allowed_retries).has(title) }
  }
  claim every method except [begin_or_resume, count_typed] { @open is none or @open == old @open }

pub fn Attempts.new() -> Attempts {
  claim result.open is none and result.allowed_retries.is_empty()

  Attempts {}
}

pub fn Attempts.is_under_way(self, step: Step) -> Bool {
  @open is some(attempt) and attempt.title == step.title and attempt.typed_count > 0
}

// How many of the step's commands have been typed in the attempt that's open.
pub spec fn Attempts.typed_count(self, step: Step) -> Int {
  if @open is some(attempt) and attempt.title == step.title { attempt.typed_count } else { 0 }
}

// Returns the position of the first command to type, or none if the step may not be tried again.
pub fn Attempts.begin_or_resume(edit self, step: Step, edit progress: Progress) -> Size? {
  claim progress.started.has(step.title)
  claim if old @open is some(attempt) and attempt.title == step.title {
    result == attempt.typed_count
  } else if step.is_unrepeatable
      and (old progress.started).has(step.title)
      and not (old @allowed_retries).has(step.title) {
    result is none
  } else {
    result == 0 and not @allowed_retries.has(step.title)
  }

  is_spent = step.is_unrepeatable and progress.started.has(step.title)
  progress.mark_started(step.title)
  if @open is some(attempt) and attempt.title == step.title { return attempt.typed_count }
  if is_spent and not @allowed_retries.has(step.title) { return none }
  _ = @allowed_retries.swap_remove(step.title)
  @open = Attempt { title: step.title, typed_count: 0 }
  0
}

pub fn Attempts.count_typed(edit self, step: Step, typed_count: Size) {
  @open = Attempt { title: step.title, typed_count }
}

pub fn Attempts.close(edit self) { @open = none }

// Leave to retry a step doesn't outlast the need for it.
pub fn Attempts.settle(edit self, step: Step) {
  if @open is some(attempt) and attempt.title == step.title { @close() }
  _ = @allowed_retries.swap_remove(step.title)
}

pub fn Attempts.allow_retry(edit self, step: Step) { @allowed_retries.add(step.title) }

// Whether a line that the person ran has to count as a try at an unrepeatable step. It's empty if
// the shell couldn't say what it was, and then it may have been anything.
pub fn may_have_tried(line: Str, step: Step, is_current: Bool) -> Bool {
  claim if step.is_unrepeatable and (is_current or line.is_empty()) {
    result == not bash.is_only_exit(line)
  }

  step.is_unrepeatable
    and not bash.is_only_exit(line)
    and (is_current
      or line.is_empty()
      or step.commands.any(command => squeezed(line).contains(squeezed(command))))
}

fn squeezed(line: Str) -> Text { line.words().list().join(" ") }
