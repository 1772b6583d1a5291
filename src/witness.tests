// Judges NOTES.md's rules 3 to 5, 8 and 11 from what the terminal showed. It shares no logic with
// the guide. No two lines of the runbook may be alike, and each `done` or `retry` has to have a
// step number.
import ./pretend { Sight }
import ./runbook { Runbook, Step }

// What has happened to a step's values since they were captured.
type Values =
  | sound
  | awaiting_rechecks
  | spoiled  // An earlier step failed its recheck.
  | in_use   // A later step's command has been typed.

data Knowledge {
  values: Values = :sound,
  has_passed: Bool = false,
  is_overridden: Bool = false,
  may_be_undone: Bool = false,  // An earlier step has been repeated since its checks passed.
  was_tried: Bool = false,
  may_retry: Bool = false,
  is_waiting: Bool = false,  // Its commands have succeeded, and its time hasn't run out.
}

pub type Witness {
  book: Runbook,
  steps: List<Knowledge>,
  answers: Map<Text, Bool> = Map(),  // since the guide last got the keyboard
  streak: List<Text> = [],  // the lines that have been answered with yes, with nothing in between
  next_command: Text? = none,  // of an attempt that may go on
}

// Fails the test at the first thing that breaks a rule.
pub fn Witness.new(book: Runbook, seen: [Sight]) -> Witness {
  var witness = Witness { book, steps: List.filled(book.steps.size, Knowledge {}) }
  for sight in seen {
    if sight is :guide_asked(line, true) { witness.streak.push(line) } else { witness.streak = [] }
    match sight {
      :restarted => {
        witness.answers = Map()
        witness.end_permissions()
      }
      :seized => witness.answers = Map()
      :wait_ran_out => witness.see_wait_run_out()
      :person_ran(line) => witness.see_person_run(line)
      :guide_asked(line, succeeded) => {
        witness.see_capture(line, succeeded)
        witness.see_answer(line, succeeded)
      }
      :guide_ran(line, succeeded) => witness.see_guide_run(line, succeeded)
    }

    witness.see_if_rechecks_are_over()
  }

  witness
}

pub fn Witness.is_done(self, index: Int) -> Bool {
  @steps[index].has_passed or @steps[index].is_overridden
}

// Every step that has passed has been checked in this turn, unless its time to be undone has come.
pub fn Witness.expect_up_to_date(self) {
  for index, step in @book.steps {
    if @must_still_pass(index) {
      expect @has_passed_in_turn(step)
      expect @next_command is not none or not @steps[index].may_be_undone
    }
  }

  expect @steps[..@current() else @steps.size].all(known => known.values is not :spoiled)
}

fn Witness.must_still_pass(self, index: Int) -> Bool {
  is_excused = any later in index + 1..@steps.size {
    @book.steps[later].undoes.has(@book.steps[index].title)
      and every between in index..later { @is_done(between) }
  }

  @steps[index].has_passed and not is_excused
}

fn Witness.has_passed_in_turn(self, step: Step) -> Bool {
  step.checks.all(check => @answers.get(check) == true)
}

fn Witness.see_if_rechecks_are_over(edit self) {
  for index, step in @book.steps {
    if @must_still_pass(index) and not @has_passed_in_turn(step) { return }
  }

  for edit known in @steps {
    if known.values is :awaiting_rechecks { known.values = :sound }
  }
}

fn Witness.current(self) -> Int? {
  @steps.find_where(known => not known.has_passed and not known.is_overridden)
}

fn Witness.end_permissions(edit self) {
  @next_command = none
  for edit known in @steps { known.may_retry = false }
}

fn Witness.see_person_run(edit self, line: Str) {
  if line == "guide here" { return }
  if line.words().list() is ["guide", number, action] {
    index = (number.to_int() else panic("a request has a step number")) - 1
    @steps[index].is_overridden = action == "done"
    @steps[index].may_retry = action == "retry"
    if action == "done" {
      @steps[index].has_passed = false
      @steps[index].is_waiting = false
    }

    if not @is_done(index) and @steps[index].values is :in_use { @steps[index].values = :sound }
    return
  }

  @end_permissions()
  for index, step in @book.steps {
    if index == @current() or step.commands.has(line) { @steps[index].was_tried = true }
  }
}

fn Witness.see_capture(edit self, line: Str, succeeded: Bool) {
  index = @book.steps.find_where(step => step.captures.any(capture => capture.command == line))
    else return
  expect @steps[index].values is not :in_use
  if succeeded { @steps[index].values = :awaiting_rechecks } else { @see_failure(index) }
}

fn Witness.see_failure(edit self, index: Int) {
  edit known = @steps[index]
  if not known.has_passed { return }
  known.has_passed = false
  known.was_tried = true
  if known.values is :in_use { known.values = :sound }
  for edit later in @steps[index + 1..] {
    if later.values is :awaiting_rechecks { later.values = :spoiled }
  }
}

fn Witness.see_answer(edit self, line: Str, succeeded: Bool) {
  @answers[line] = succeeded
  index = @book.steps.find_where(step => step.checks.has(line)) else return
  checks = @book.steps[index].checks
  expect not @steps[index].is_overridden
  if not succeeded {
    @see_failure(index)
  } else if line == checks.last() and checks.all(check => @answers.get(check) == true) {
    edit known = @steps[index]
    if known.is_waiting { expect @streak.ends_with(questions_of(@book.steps[index])) }
    known.is_waiting = false
    known.has_passed = true
    known.may_be_undone = false
    known.may_retry = false
  }
}

fn questions_of(step: Step) -> List<Text> {
  step.captures.map(capture => copy capture.command) + step.checks
}

fn Witness.see_wait_run_out(edit self) {
  index = @current() else panic("the guide waited when every step was done")
  step = @book.steps[index]
  expect step.wait is not none and (step.commands.is_empty() or @steps[index].is_waiting)
  @steps[index].is_waiting = false
}

fn Witness.see_guide_run(edit self, line: Str, succeeded: Bool) {
  index = @current() else panic("the guide ran a command when every step was done")
  step = @book.steps[index]
  position = step.commands.find(line) else panic("the command isn't the current step's")
  if line != @next_command {
    expect position == 0
    @see_attempt_begin(index)
  }

  @expect_up_to_date()
  @next_command = if succeeded { step.commands.get(position + 1) } else { none }
  @steps[index].is_waiting = step.wait is not none and succeeded and @next_command is none
  for edit earlier in @steps[..index] { earlier.values = :in_use }
  for edit later in @steps[index + 1..] { later.may_be_undone = true }
}

fn Witness.see_attempt_begin(edit self, index: Int) {
  step = @book.steps[index]
  expect step.preconditions.all(precondition => @answers.get(precondition) == true)

  // The guide has seen that nobody did the step in the meantime.
  questions = questions_of(step)
  expect step.checks.is_empty() or questions.any(question => @answers.get(question) == false)

  edit known = @steps[index]
  if known.is_waiting or (step.is_unrepeatable and known.was_tried) { expect known.may_retry }
  known.was_tried = true
  known.may_retry = false
  @next_command = none
}
