// Walks through the steps.
//
// Each time that the guide gets the keyboard, it begins a new turn, and works out what to do from
// the checks. A turn ends by failing, with `Seized` or with a Handover, unless all is done.
part listening, moving, saving

import ./attempts { Attempts }
import ./bash
import ./outside_record { OutsideRecord }
import ./folder_changes
import ./handover { Handover }
import ./journal { Journal }
import ./places { Place }
import ./progress { Departure, Progress, Trust }
import ./requests
import ./runbook { Capture, Name, Runbook, Seconds, Step }
import ./secrets { Secrets }
import ./session { Ended, Event, Outcome, Session, Shell }

const pause_between_rounds = 1s

data Seized {}
data RunningCommand { step: Step, position: Size, place: Place }

pub type Guide {
  pub readonly book: read Runbook,
  secrets: Secrets,
  journal: Journal,
  record: read OutsideRecord,
  has_warned_of_record: Bool = false,
  pub readonly progress: Progress,
  last_saved: Progress,
  session: Session,
  attempts: Attempts,
  running_command: RunningCommand? = none,
  attempt_place: Place? = none,    // where the last command left the shell
  step_in_question: Size? = none,  // the one whose end `guide here` is about
  step_ending_here: Size? = none,  // from that `guide here` until the next prompt gives the folder
  announced_lapses: Set<Int>,
  unexportable: Name? = none,  // an input or a secret that this shell's commands can no longer see
}
  claim every method {
    @progress.keeps_starts_of(old @progress) and identical(@book, old @book)
  }
  claim every method { identical(@progress.inputs, old @progress.inputs) }

pub fn Guide.new(
  book: Runbook,
  take secrets: Secrets,
  take journal: Journal,
  record: OutsideRecord,
  take progress: Progress,
) -> Guide {
  // If a waiting step had lapsed, the person heard of that before its wait began.
  var announced_lapses = Set<Int>()
  for index, step in book.steps {
    if progress.is_waiting(step) { announced_lapses.add(index) }
  }

  Guide {
    book,
    secrets,
    journal,
    record,
    progress,
    last_saved: progress,
    session: Session.new(),
    attempts: Attempts.new(),
    announced_lapses,
  }
}

pub fn Guide.into_journal(take self) -> Journal { take @journal }

// Goes on until every step is done or the session ends, and returns how far it got.
pub fn Guide.conduct(edit self) -> Progress {
  // Each thing that a rule is about can be done in only one place, whose claims state the rule.
  claim never uses Session.type_line except [Guide.type_line]
  claim never uses Session.next except [Guide.listen]
  claim never uses Guide.type_line except [
    Guide.run_commands,
    Guide.holds,
    Guide.capture_value,
    Guide.go_to_place_or_ask,
  ]
  claim never uses Guide.run_commands except [Guide.perform]
  claim never uses Guide.perform except [Guide.take_turn]
  claim never uses Guide.wait_for_checks except [Guide.perform]
  claim never uses Guide.pause except [Guide.wait_for_checks]
  claim never uses Shell.idle except [Guide.pause]
  claim never uses Guide.holds except [Guide.verify, Guide.checks_pass, Guide.perform]
  claim never uses Guide.capture_value except [Guide.capture_all]
  claim never uses Guide.capture_all except [Guide.verify, Guide.refresh_values]
  claim never uses Progress.mark_lapsed except [Guide.note_lapse]
  claim never uses Progress.mark_passed except [Guide.verify]
  claim never uses Progress.override except [Guide.answer_request]
  claim never uses Attempts.begin_or_resume except [Guide.run_commands]
  claim never uses Attempts.count_typed except [Guide.run_commands]
  claim never uses Attempts.allow_retry except [Guide.answer_request]
  claim never uses files except [Journal.save, Journal.is_in_place, OutsideRecord.keep]
  claim never uses Journal.save except [Guide.save]

  claim result.keeps_starts_of(old @progress)
  claim identical(result.inputs, old @progress.inputs)

  @progress.begin_session(@book)
  say_all(@book.introduction)
  say_all(@progress.input_lines(@book))
  Shell.say("Any key takes the keyboard from me, and Ctrl-G hands it back.")
  @try_to_save(:new_session)
  @take_turns() catch Ended {} {}
  @progress
}

fn Guide.take_turns(edit self) {
  // A new session begins with the guide at the keyboard, whoever had it.
  claim never uses Session.new

  // All of the guide's lines are typed in a turn.
  claim never uses Shell.type_line except [Guide.take_turn]
  claim before Guide.take_turn(guide) {
    guide.progress.inputs.is_empty()
      or any Journal.save(_, saved) returned _ { identical(saved.inputs, guide.progress.inputs) }
  }

  var is_first_turn = true
  while not @progress.has_reached_end {
    while not @session.is_guides_turn() { _ = @listen(wait: true) }
    @step_in_question = none
    {
      if is_first_turn { @require_save(:first_turn) }
      is_first_turn = false
      @take_turn()
    } catch stop {
      match stop {
        Seized(_) => {}
        Ended(ended) => fail ended
        Handover(reason) => {
          @session.hand_over()
          Shell.say(reason.message())
          Shell.say("Over to you. Ctrl-G hands back, and `guide help` says more.")
        }
      }
    }
  }
}

// These are about the calls made by the function whose claim uses them. So in take_turn, a step was
// confirmed if its checks have passed in this turn.
spec fn was_confirmed(step: Step) -> Bool { Guide.checks_pass(_, step) returned true }

spec fn were_confirmed(book: Runbook, indexes: Set<Int>) -> Bool {
  every index in indexes {
    0 <= index < book.steps.size and was_confirmed(book.steps[index])
  }
}

spec fn is_up_to_date(book: Runbook, progress: Progress) -> Bool {
  every index, step in book.steps {
    if progress.is_relied_on(book, index) { was_confirmed(step) }
  }
}

spec fn Guide.has_refreshed_values(self) -> Bool {
  every index in 0..(@progress.current(@book) else @book.steps.size) {
    @progress.has_sound_values(@book.steps[index])
  }
}

spec fn has_kept_keyboard() -> Bool {
  every Session.next(session, _) returned _ { session.keyboard.holder is :guide }
}

// Nothing has happened that the guide would have to look into.
spec fn Guide.is_undisturbed(self, earlier: Guide) -> Bool {
  has_kept_keyboard()
    and @progress.keeps_standings_of(earlier.progress)
    and @progress.keeps_waits_of(earlier.progress)
    and @progress.is_no_staler_than(earlier.progress)
    and (@attempts.open is none or @attempts.open == earlier.attempts.open)
    and every title in @attempts.allowed_retries { earlier.attempts.allowed_retries.has(title) }
}

fn Guide.take_turn(edit self) {
  // A turn ends if the person gets the keyboard, so all of its checks follow the last hand-back.
  claim before Shell.type_line(_) { has_kept_keyboard() }

  // It performs the first step that isn't done, once those that it relies on have passed again.
  claim before Guide.perform(_, _) { last Guide.recheck returned _ }
  claim before Guide.perform(guide, step) {
    is_up_to_date(guide.book, guide.progress)
      and guide.progress.current(guide.book) is some(index)
      and guide.book.steps[index] == step
  }

  // No step before it has a stale value, and none has at the end.
  claim before Guide.perform(guide, _) { guide.has_refreshed_values() }
  claim if succeeds { @has_refreshed_values() }

  // The person may have done the step, so it isn't begun without a look.
  claim before Guide.perform(_, step) {
    (old @attempts).is_under_way(step) or last Guide.verify(_, step, _) returned false
  }

  claim if succeeds {
    has_kept_keyboard() and is_up_to_date(@book, @progress) and @progress.current(@book) is none
  }

  var fresh = Set<Int>()  // the steps whose checks have passed in this turn
  loop {
    // The prover can find the first by itself, but only by a long search that may fail.
    invariant @progress.keeps_starts_of(old @progress)
    invariant @attempts.open is none or @attempts.open == old @attempts.open
    invariant has_kept_keyboard() and identical(@book, old @book)
    invariant were_confirmed(@book, fresh)

    @refresh_values(edit fresh)
    prove @progress.keeps_starts_of(old @progress) and were_confirmed(@book, fresh)

    index = @progress.current(@book) else break
    step = @book.steps[index]
    Shell.say("== {@book.label(index)} ==")

    trust: Trust = if @next_to_recheck(fresh) is none { :trusted } else { :unconfirmed }

    // If the person only answered a prompt, as for a password, the attempt just goes on.
    if not @attempts.is_under_way(step) and @verify(step, trust) {
      if not step.commands.is_empty() and not @progress.started.has(step.title) {
        @progress.note(step.title, :passed_untyped)
      }

      Shell.say("Done: its check passes, so there's nothing to type.")
      fresh.add(index)
      continue
    }

    @recheck(edit fresh)
    prove @progress.keeps_starts_of(old @progress) and were_confirmed(@book, fresh)

    // A recheck that returns has found no lapse, so this is still the step to do.
    prove @progress.current(@book) == index
    @perform(step)
    fresh.add(index)
    fresh.retain(other => other <= index)  // Repeating a step may undo the ones after it.
  }

  @recheck(edit fresh)
  prove @progress.current(@book) is none
  @catch_up()
  prove @progress.current(@book) is none
  @progress.has_reached_end = true

  // The prover can find this by itself, but only by a long search.
  prove every step in @book.steps { @progress.has_sound_values(step) }
}

// Captures the stale values again, once the steps before them are done.
fn Guide.refresh_values(edit self, edit fresh: Set<Int>) {
  claim before Shell.type_line(_) { has_kept_keyboard() }
  claim before Guide.capture_all(_, step, _) { Guide.go_to_place_or_ask(_, step, _) returned _ }
  claim if succeeds {
    has_kept_keyboard() and (@attempts.open is none or @attempts.open == old @attempts.open)
  }

  claim if succeeds { @has_refreshed_values() }
  claim every index in fresh {
    (old fresh).has(index) or (0 <= index < @book.steps.size and was_confirmed(@book.steps[index]))
  }

  while @progress.next_to_refresh(@book) is some(index) {
    invariant @progress.keeps_starts_of(old @progress)

    step = @book.steps[index]
    Shell.say("Capturing again for {@book.label(index)}, since an earlier step had lapsed.")
    if @progress.standing(step.title) is :overridden(_) {
      @go_to_place_or_ask(step, @progress.place_after(@book, step.title))
      if not @capture_all(step, :unconfirmed) { fail Handover.cannot_refresh }
    } else if @verify(step, :unconfirmed) {
      fresh.add(index)
    } else {
      @note_lapse(index)
    }

    if @next_to_recheck(fresh) is none { @progress.confirm_values() }
  }
}

// Reruns the checks that passed before this turn, and stops if the guide would have to go back.
fn Guide.recheck(edit self, edit fresh: Set<Int>) {
  claim before Shell.type_line(_) { has_kept_keyboard() }
  claim if succeeds {
    @is_undisturbed(old self) and every index in 0..@book.steps.size {
      if @progress.is_relied_on(@book, index) { fresh.has(index) }
    }
  }

  claim every index in fresh {
    (old fresh).has(index) or (0 <= index < @book.steps.size and was_confirmed(@book.steps[index]))
  }

  // A step that's found to be done has no leave to retry left over.
  claim if succeeds {
    every index in fresh {
      (old fresh).has(index) or not @attempts.allowed_retries.has(@book.steps[index].title)
    }
  }

  // Each lapse can make more steps relevant, so the search starts over.
  while @next_to_recheck(fresh) is some(index) {
    invariant has_kept_keyboard() and identical(@book, old @book)
    invariant @progress.keeps_standings_of(old @progress) or @has_unannounced_lapse(from: 0)
    invariant @progress.is_no_staler_than(old @progress) or @has_unannounced_lapse(from: 0)

    // The prover can find this by itself, but only by a long search.
    invariant every other in fresh {
      (old fresh).has(other)
        or (0 <= other < @book.steps.size
          and not @attempts.allowed_retries.has(@book.steps[other].title))
    }

    Shell.say("Rechecking {@book.label(index)}")
    if @checks_pass(@book.steps[index]) {
      fresh.add(index)
      @attempts.settle(@book.steps[index])
    } else {
      @note_lapse(index)
    }
  }

  @progress.confirm_values()
  var labels = List<Text>()
  for index, step in @book.steps {
    invariant if labels.is_empty() {
      (@progress.keeps_standings_of(old @progress) and @progress.is_no_staler_than(old @progress))
        or @has_unannounced_lapse(from: index)
    }

    if @progress.standing(step.title) is :lapsed and not @announced_lapses.has(index) {
      @announced_lapses.add(index)
      labels.push(@book.label(index))
    }
  }

  if not labels.is_empty() { fail Handover.lapsed(labels) }
}

fn Guide.note_lapse(edit self, index: Int) {
  @progress.mark_lapsed(@book, @book.steps[index].title)
  @progress.spoil_values_after(@book, index)
  _ = @announced_lapses.swap_remove(index)
}

spec fn Guide.has_unannounced_lapse(self, from: Int) -> Bool {
  any index, step in @book.steps {
    index >= from and @progress.standing(step.title) is :lapsed and not @announced_lapses.has(index)
  }
}

fn Guide.next_to_recheck(self, fresh: Set<Int>) -> Int? {
  claim if result is none {
    every index in 0..@book.steps.size {
      fresh.has(index) or not @progress.is_relied_on(@book, index)
    }
  }

  for index in 0..@book.steps.size {
    if not fresh.has(index) and @progress.should_still_pass(@book, index) { return index }
  }

  none
}

fn Guide.perform(edit self, step: Step) {
  claim before Shell.type_line(_) { has_kept_keyboard() }
  claim before Guide.holds(_, _) { Guide.go_to_place_or_ask(_, step, _) returned _ }
  claim before Guide.run_commands(_, performed) {
    performed == step
      and Guide.go_to_place_or_ask(_, step, _) returned _
      and ((old @attempts).is_under_way(step)
        or every precondition in step.preconditions { Guide.holds(_, precondition) returned true })
  }

  // It waits once the step's commands or preconditions have succeeded, and doesn't type them again.
  claim before Guide.wait_for_checks(_, awaited, limit) {
    awaited == step
      and step.wait == limit
      and ((old @progress).is_waiting(step)
        or Guide.run_commands(_, step) returned _
        or (step.commands.is_empty()
          and ((old @attempts).is_under_way(step)
            or Guide.require_preconditions(_, step) returned _)))
  }

  claim if (old @progress).is_waiting(step)
      and not (old @attempts.allowed_retries).has(step.title) {
    Guide.run_commands never called
  }

  // A wait types no commands, so a later step's attempt can outlast it.
  claim if succeeds {
    was_confirmed(step)
      and has_kept_keyboard()
      and (@attempts.open is none
        or (step.wait is not none and @attempts.open == old @attempts.open))
  }

  say_all(step.advice)

  // A wait that was cut short just begins afresh, unless the person has asked for another try.
  if not @progress.is_waiting(step) or @attempts.allowed_retries.has(step.title) {
    if @attempts.is_under_way(step) {
      @go_to_place_or_ask(step, @attempt_place)
    } else {
      @go_to_place_or_ask(step, @progress.place_before(@book, step.title))
      @require_preconditions(step)
    }

    if not step.commands.is_empty() { @run_commands(step) }
  }

  if step.checks.is_empty() { fail Handover.no_check }
  if step.wait is some(limit) {
    @wait_for_checks(step, limit)
  } else if step.commands.is_empty() {
    fail Handover.by_hand
  } else if not @verify(step, :trusted) {
    @note_failed_check(step)
    fail Handover.check_failed
  }

  Shell.say("Done.")
}

// Runs the step's captures and checks in rounds, until one passes or the time has run out.
fn Guide.wait_for_checks(edit self, step: Step, limit: Seconds) {
  proved require step.wait is not none
  claim before Shell.type_line(_) { has_kept_keyboard() }

  // For a waiting step, the claims of `verify` make each round a whole one.
  claim before Guide.verify(guide, verified, _) {
    verified == step and guide.progress.is_waiting(step)
  }

  claim if succeeds { last Guide.verify returned true and was_confirmed(step) }
  claim if succeeds {
    has_kept_keyboard()
      and (@attempts.open is none or @attempts.open == old @attempts.open)
      and @attempts.open?.title != step.title
  }

  @progress.begin_wait(step.title)
  began = Clock.monotonic()
  var is_first_round = true
  while not @verify(step, :trusted) {
    seconds = (Clock.monotonic() - began).seconds()
    if seconds >= limit {
      @progress.end_wait(step.title)
      if not step.commands.is_empty() { @note_failed_check(step) }
      fail Handover.waited_in_vain(limit, seconds)
    }

    if is_first_round {
      Shell.say("I'm waiting up to {limit.with_noun("second")} for it to pass.")
    }

    is_first_round = false
    @pause(pause_between_rounds)
  }
}

fn Guide.note_failed_check(edit self, step: Step) {
  @attempts.close()
  @progress.note(step.title, :check_failed)
}

// Marks the step as done if its checks pass. What it captures gets this much trust.
fn Guide.verify(edit self, step: Step, trust: Trust) -> Bool {
  claim before Progress.mark_passed(_, title) {
    title == step.title and last Guide.checks_pass(_, step) returned true
  }

  // To become done, a waiting step has to pass all of its captures and then its checks, in one go.
  claim if (old @progress).is_waiting(step) {
    Guide.capture_all.calls.size <= 1 and Guide.checks_pass.calls.size <= 1
  }

  claim before Guide.checks_pass(_, _) {
    if (old @progress).is_waiting(step) and not (old @progress).is_done(step.title) {
      every capture in step.captures { Guide.capture_value(_, capture, _) returned true }
    }
  }

  claim before Shell.type_line(_) { has_kept_keyboard() }
  claim if succeeds {
    has_kept_keyboard() and (@attempts.open is none or @attempts.open == old @attempts.open)
  }

  claim if succeeds and not result { @is_undisturbed(old self) }
  claim if succeeds and result { was_confirmed(step) and @attempts.open?.title != step.title }
  claim if succeeds and result { not @attempts.allowed_retries.has(step.title) }
  claim before Guide.capture_all(_, captured, _) {
    captured == step and Guide.go_to_place_or_ask(_, step, _) returned _
  }

  claim before Guide.holds(_, _) { Guide.go_to_place_or_ask(_, step, _) returned _ }

  @go_to_place_or_ask(step, @progress.place_after(@book, step.title))

  // Later steps have used a lapsed step's values. So unless the guide has repeated it or is waiting
  // for it, those are only replaced if that's what it takes for it to pass.
  may_keep_values = @progress.standing(step.title) is :lapsed
    and step.captures.any(capture => @progress.values.has(capture.name))
    and not @progress.has_stale_value(step)
    and not @attempts.is_under_way(step)
    and not @progress.is_waiting(step)
  var passes = may_keep_values and @checks_pass(step)
  prove @is_undisturbed(old self) and @progress.keeps_starts_of(old @progress)
  if not passes and (not may_keep_values or @holds(bash.trial_of(step))) {
    prove @is_undisturbed(old self) and @progress.keeps_starts_of(old @progress)
    passes = @capture_all(step, trust) and @checks_pass(step)
  }

  if not passes { return false }
  @progress.mark_passed(step.title)
  @attempts.settle(step)
  true
}

// Once a step is done, only its stale values are replaced.
fn Guide.capture_all(edit self, step: Step, trust: Trust) -> Bool {
  require trust is not :stale
  claim before Shell.type_line(_) { has_kept_keyboard() }
  claim if succeeds { @is_undisturbed(old self) }
  claim if succeeds and result and not (old @progress).is_done(step.title) {
    every capture in step.captures { Guide.capture_value(_, capture, _) returned true }
  }

  for capture in step.captures {
    if @progress.is_done(step.title) and @progress.trust(capture.name) is not :stale { continue }
    if not @capture_value(capture, trust) { return false }
  }

  true
}

fn Guide.capture_value(edit self, capture: Capture, trust: Trust) -> Bool {
  require trust is not :stale
  claim before Shell.type_line(_) { has_kept_keyboard() }
  claim if succeeds { @is_undisturbed(old self) }
  claim before Guide.type_line(_, line) { last bash.capture_line returned line }
  claim if succeeds {
    last Guide.wait_for_outcome returned outcome and result == (outcome.answer == 0)
  }

  earlier_trust = @progress.trust(capture.name)
  @require_values(capture.command, apart_from: capture.name)
  @type_line(bash.capture_line(capture))

  // The new value is kept even if this wait is cut short, so the doubt has to come first.
  if earlier_trust is :trusted { @progress.set_trust(capture.name, trust) }
  is_captured = @wait_for_outcome().answer == 0
  @progress.set_trust(capture.name, if is_captured { trust } else { earlier_trust })
  is_captured
}

fn Guide.checks_pass(edit self, step: Step) -> Bool {
  claim before Shell.type_line(_) { has_kept_keyboard() }
  claim if succeeds { @is_undisturbed(old self) }
  claim if succeeds and result {
    step.checks.size > 0 and every check in step.checks { Guide.holds(_, check) returned true }
  }

  claim before Guide.holds(_, _) { Guide.go_to_place_or_ask(_, step, _) returned _ }

  @go_to_place_or_ask(step, @progress.place_after(@book, step.title))
  for check in step.checks {
    if not @holds(check) { return false }
  }

  not step.checks.is_empty()
}

fn Guide.require_preconditions(edit self, step: Step) {
  claim if succeeds { @is_undisturbed(old self) }

  for precondition in step.preconditions {
    if not @holds(precondition) {
      @progress.note(step.title, :precondition_failed(precondition))
      fail Handover.precondition_failed(precondition)
    }
  }
}

fn Guide.holds(edit self, condition: Str) -> Bool {
  claim before Shell.type_line(_) { has_kept_keyboard() }
  claim if succeeds { @is_undisturbed(old self) }
  claim if succeeds {
    last Guide.wait_for_outcome returned outcome and result == (outcome.answer == 0)
  }

  claim before Guide.type_line(_, line) { last bash.check_line(condition) returned line }

  @require_values(condition)
  @type_line(bash.check_line(condition))
  passes = @wait_for_outcome().answer == 0
  Shell.say(if passes { "  yes" } else { "  no" })
  passes
}

fn Guide.run_commands(edit self, step: Step) {
  claim before Shell.type_line(_) { has_kept_keyboard() }
  claim if succeeds { has_kept_keyboard() }
  claim before Guide.type_line(_, _) {
    any Journal.save(_, saved) returned _ { saved.started.has(step.title) }
  }

  claim before Guide.type_line(_, _) {
    (any OutsideRecord.keep(_, _, kept) returned _ { kept.started.has(step.title) })
      or OutsideRecord.keep failed
  }

  claim before Guide.type_line(_, _) {
    not step.is_unrepeatable
      or not (old @progress.started).has(step.title)
      or (old @attempts.allowed_retries).has(step.title)
      or (old @attempts.open is some(attempt) and attempt.title == step.title)
  }

  // An attempt types the commands in order, and goes on with the first that it hasn't typed.
  claim before Shell.type_line(line) {
    step.commands.get((old @attempts).typed_count(step) + Shell.type_line.calls.size) == line
  }

  // However this ends, an attempt that can be resumed has counted every line that was typed.
  claim if @attempts.open is some(attempt) and attempt.title == step.title {
    attempt.typed_count == (old @attempts).typed_count(step) + Shell.type_line.calls.size
  }

  claim if succeeds {
    (old @attempts).typed_count(step) + Shell.type_line.calls.size >= step.commands.size
      and (@attempts.open is none or @attempts.open?.title == step.title)
  }

  first = @attempts.begin_or_resume(step, edit @progress) else fail Handover.already_tried
  @progress.end_wait(step.title)
  @require_save(:step_start)

  for position in first..step.commands.size {
    invariant position == first + Shell.type_line.calls.size
    invariant if @attempts.open is some(attempt) { attempt.typed_count == position }

    @require_save(:next_command)
    @require_values(step.commands[position])
    @require_way_back(step.commands[position])
    @type_line(step.commands[position])
    @attempts.count_typed(step, position + 1)
    @running_command = RunningCommand { step, position, place: @session.place }
    status = @wait_for_outcome().status
    if status != 0 { fail Handover.command_failed(status) }
  }
}

// With its step overridden, a value may never have been captured, and `rm -r $OLD/` mustn't run.
fn Guide.require_values(self, command: Str, apart_from: Str = "") {
  for name in bash.expanded_names(command) {
    if name != apart_from and not @progress.values.has(name) and @book.captures_name(name) {
      fail Handover.missing_value(name)
    }
  }
}

fn Guide.type_line(edit self, line: Str) {
  claim before Shell.type_line(_) { has_kept_keyboard() }
  claim if succeeds { @is_undisturbed(old self) }

  // No key is waiting to be read.
  claim before Session.type_line(_, _) { last Shell.next returned :quiet }
  claim before Shell.type_line(typed) { typed == line }
  claim Shell.type_line.calls.size == if succeeds { 1 } else { 0 }

  @catch_up()
  if @unexportable is some(name) { fail Handover.unexportable(name) }
  @session.type_line(line)
}

fn say_all(lines: [Text]) {
  for line in lines { Shell.say(line) }
}
