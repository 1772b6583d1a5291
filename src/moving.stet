// Takes the shell to where a step's lines belong, and asks the person if the guide can't know that.
part of guide

// Puts the shell in the wanted folder, with that place's way back for `cd -` and `popd`. The person
// or a later step may have moved on, and `rm -r build` means something else there. If a done step
// above this one has an untyped `cd`, no place can be trusted, so the guide asks about that first.
fn Guide.go_to_place_or_ask(edit self, step: Step, wanted: Place?) {
  claim before Shell.type_line(_) { has_kept_keyboard() }
  claim if succeeds { @is_undisturbed(old self) }
  claim before Guide.type_line(_, line) {
    last bash.change_folder_line returned line or last bash.way_back_line returned line
  }

  // This comes before each of the step's lines, so none is typed past an untyped `cd`.
  claim if succeeds {
    (old @progress).has_settled_changes_before(@book, step.title)
  }

  @ask_about_untyped_change(step)
  Place { folder, way_back } = wanted else return
  if folder != @session.place.folder {
    Shell.say("Going to this step's folder. `guide here` would have me work in yours.")
    @type_move(bash.change_folder_line(folder))
  }

  if way_back != @session.place.way_back { @type_move(bash.way_back_line(way_back)) }
}

// Hands over if there's one above the step. The person answers with `guide here`.
fn Guide.ask_about_untyped_change(edit self, step: Step) {
  change = @progress.untyped_change_before(@book, step.title) else return
  @step_in_question = change.index
  fail Handover.untyped_change(@book.label(change.index), change.line)
}

fn Guide.type_move(edit self, line: Str) {
  @type_line(line)
  if @wait_for_outcome().status != 0 { fail Handover.folder_is_gone }
}

// In `cd -; rm -r build`, the rest would run in the wrong folder once the `cd` had failed.
fn Guide.require_way_back(self, command: Str) {
  if folder_changes.goes_back_blindly(command, @session.place.way_back) {
    fail Handover.way_back_unknown(command)
  }
}

// Answers `guide here`. The line may still move on, so the folder is taken at the next prompt.
fn Guide.work_here(edit self) {
  // The person may answer what the guide would ask next, as after overriding a step.
  if @step_in_question is none and @progress.current(@book) is some(current) {
    @step_in_question = @progress.untyped_change_before(@book, @book.steps[current].title)?.index
  }

  if @step_in_question is some(index) {
    @step_ending_here = index
    Shell.say("I'll take it that {@book.label(index)} ends in this folder.")
  } else {
    @progress.forget_folders()
    Shell.say("I'll work in this folder from now on.")
  }
}

// Takes the folder at a prompt, if the run is new or the person has said `guide here`.
fn Guide.adopt_folder(edit self, folder: Str) {
  if @progress.folder is none { @progress.folder = folder }
  if @step_ending_here.take() is some(index) {
    @progress.choose_end(@book, @book.steps[index], folder)
  }
}
