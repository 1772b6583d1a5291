// Follows what happens in the shell, whoever has the keyboard.
part of guide

// Deals with all that's waiting to be read, so that the guide knows of every key before it types.
fn Guide.catch_up(edit self) {
  claim if succeeds { @is_undisturbed(old self) }
  claim @attempts.open is none or @attempts.open == old @attempts.open
  claim if succeeds {
    @session.is_guides_turn() and last Shell.next returned :quiet
  }

  loop {
    event = @listen(wait: false)
    if not @session.is_guides_turn() { fail Seized {} }
    if event is :quiet { return }
  }
}

// Meanwhile a key still takes the keyboard at once, and a background job's output is still shown.
fn Guide.pause(edit self, time: Duration) {
  claim if succeeds { @is_undisturbed(old self) }

  end = Clock.monotonic() + time
  loop {
    @catch_up()
    left = end - Clock.monotonic()
    if left <= 0s { return }
    _ = Shell.idle(left)  // If the session is ending, catch_up finds that out.
  }
}

fn Guide.wait_for_outcome(edit self) -> Outcome {
  claim if succeeds {
    last Session.next returned :guide_finished(outcome) and result == outcome
  }

  claim if succeeds { @is_undisturbed(old self) }
  claim @attempts.open is none or @attempts.open == old @attempts.open

  loop {
    event = @listen(wait: true)
    if @session.keyboard.holder is not :guide { fail Seized {} }
    if event is :guide_finished(outcome) { return outcome }
  }
}

fn Guide.listen(edit self, wait: Bool) -> Event {
  claim if succeeds and @session.keyboard.holder is :guide { @is_undisturbed(old self) }
  claim @attempts.open is none or @attempts.open == old @attempts.open
  claim if succeeds and result is :quiet { last Shell.next returned :quiet }
  claim before Guide.answer_request(_, words) { last Session.next returned :person_asked(words) }

  claim if succeeds and result is :person_started(line) and not requests.is_only_request(line) {
    @has_allowed_for(line)
  }

  // The shell holds a line that it has reported until this call, so what it may try is saved first.
  claim before Session.next(_, _) { Guide.try_to_save(_, :next_event) returned _ }

  @try_to_save(:next_event)
  event = @session.next(wait)
  if @session.known_folder() is some(folder) { @adopt_folder(folder) }
  match event {
    :quiet | :handled => {}
    :guide_finished(outcome) => @finish_command(outcome.status)
    :person_started(line) => if not requests.is_only_request(line) { @allow_for_improvising(line) }
    :person_finished(lines, status) => @record_commands(lines, status)
    :value(name, text, is_by_person) => {
      @keep_value(name, text)
      if is_by_person {
        @progress.set_trust(name, :trusted)
        @note_departure(:changed_value(name))
      }
    }
    :unexportable(name) => @unexportable = name
    :person_asked(words) => {
      @answer_request(words)
      if @session.persons_line() is some(line) and requests.has_command_after_request(line) {
        @allow_for_improvising(line)
      }
    }
  }

  if event is :guide_finished(_) | :person_started(_) | :person_finished(_, _) {
    @try_to_save(:between_lines)
  }

  event
}

// A step's command may end after the person has taken the keyboard.
fn Guide.finish_command(edit self, status: Int) {
  RunningCommand { step, position, place } = @running_command.take() else return
  @attempt_place = @session.place
  @progress.follow_command(
    @book,
    step,
    position,
    has_succeeded: status == 0,
    from: place,
    to: @session.place,
  )
  if status != 0 {
    @attempts.close()
    @progress.note(step.title, :command_failed(step.commands[position], status))
  } else if step.wait is not none and position == step.commands.size - 1 {
    @progress.begin_wait(step.title)
  }
}

fn Guide.keep_value(edit self, name: Name, text: Text?) {
  claim if @progress.values.get(name) is some(value) { @secrets.are_absent_from(value) }

  if text is some(value) {
    secret = @secrets.found_in(value) else {
      @progress.values[name] = value
      return
    }

    Shell.say("{name} contains {secret}, so it counts as having no value.")
  }

  _ = @progress.values.swap_remove(name)
}

// As in a shell's history, a line that begins with a space is kept out of the record.
fn Guide.record_commands(edit self, lines: [Text], status: Int) {
  claim before Progress.note(_, _, departure) {
    departure is :ran(text, _) and (old @secrets).are_absent_from(text)
  }

  kept = lines.filter(
    line => not (line.is_empty() or line.starts_with(" ") or requests.is_only_request(line))
  )
  if not kept.is_empty() {
    @note_departure(:ran(@secrets.hide(kept.join("\n")), status))
  }
}

// Once every step is done, a departure belongs to the last one.
fn Guide.note_departure(edit self, take departure: Departure) {
  index = @progress.current(@book) else (@book.steps.size - 1)
  @progress.note(@book.steps[index].title, departure)
}

// No attempt or leave to retry outlasts the person's line, and any but `exit` counts as a try.
spec fn Guide.has_allowed_for(self, line: Str) -> Bool {
  @attempts.open is none
    and @attempts.allowed_retries.is_empty()
    and every index, step in @book.steps {
      if step.is_unrepeatable and (@progress.current(@book) == index or line.is_empty()) {
        @progress.started.has(step.title) or bash.is_only_exit(line)
      }
    }
}

// The person's line may do anything, so what was decided before it no longer stands.
fn Guide.allow_for_improvising(edit self, line: Str) {
  claim @has_allowed_for(line)

  @attempts = Attempts.new()
  current = @progress.current(@book)
  for index, step in @book.steps {
    if attempts.may_have_tried(line, step, is_current: index == current) {
      @progress.mark_started(step.title)
    }
  }
}

// A request is about the step whose number it begins with, or else the current one.
spec fn Guide.is_meant(self, words: [Text], title: Str) -> Bool {
  any index, step in @book.steps {
    step.title == title and match words[0].to_int() {
      some(number) => number == index + 1
      none => @progress.current(@book) == index
    }
  }
}

fn Guide.answer_request(edit self, words: [Text]) {
  claim before Progress.override(_, title, _) {
    words.has("done") and (old self).is_meant(words, title)
  }

  claim before Progress.override(_, _, reason) { (old @secrets).are_absent_from(reason) }
  claim before Attempts.allow_retry(_, step) {
    words.has("retry") and (old self).is_meant(words, step.title)
  }

  request = requests.parse(words) else return say_all(requests.help)
  match request.action {
    :status => say_all(@progress.summary(@book))
    :here => @work_here()
    :done(reason) => {
      index = @find_step(request.step_number) else return Shell.say("There is no such step.")
      @progress.override(@book.steps[index].title, @secrets.hide(reason))
      @attempts.settle(@book.steps[index])
      @step_in_question = none
      Shell.say("Done on your word: {@book.label(index)}")
      @warn_of_unchecked_values(@book.steps[index])
    }
    :retry => {
      index = @find_step(request.step_number) else return Shell.say("There is no such step.")
      @progress.reopen(@book, @book.steps[index].title)
      @attempts.settle(@book.steps[index])
      @step_in_question = none
      @attempts.allow_retry(@book.steps[index])
      Shell.say("I'll try this once more, unless its check passes: {@book.label(index)}")
    }
  }
}

fn Guide.warn_of_unchecked_values(self, step: Step) {
  for capture in step.captures {
    if @progress.trust(capture.name) is :stale {
      Shell.say("I'll still capture {capture.name} again, unless you give it another value.")
    } else if @progress.values.get(capture.name) is some(value) {
      Shell.say("Later steps will use {capture.name}={value}, so set it now if that's wrong.")
    }
  }
}

fn Guide.find_step(self, step_number: Int?) -> Int? {
  number = step_number else return @progress.current(@book)
  if 1 <= number <= @book.steps.size { number - 1 } else { none }
}
