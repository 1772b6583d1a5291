// One shell that two typists share. Every line that the guide types goes through this module.
import ./keyboard { Holder, Keyboard, handoff_key }
import ./places { Place }
import ./replies { SplitReply, has_key, reply_size }
import ./reports { Prompt, Report }
import ./runbook { Name }

// The shell and the person's terminal. Its output reaches the screen without passing through here.
pub port Shell {
  // The keys are all that the terminal sent, including its own replies. A line that's reported as
  // started doesn't run until the next call.
  next(wait: Bool) within forever -> keys(List<u8>) | report(Report) | quiet | ended

  // Lets up to this much time go by, but returns as soon as `next` may have something to read.
  idle(limit: Duration) within forever
  type_line(line: Str)  // for the guide
  pass_on(keys: [u8])   // for the person
  say(message: Str)     // shows a line to the person, which the shell doesn't see
}

// The shell has exited, the terminal is gone, or a signal has asked the guide to stop.
pub data Ended {}

// Only a check or a capture that ran to its end has an answer.
pub data Outcome { status: Int, answer: Int? }

pub type Event =
  | quiet    // Nothing is waiting to be read.
  | handled  // Something came that only matters to the keyboard.
  | guide_finished(Outcome)
  | person_started(line: Text)
  | person_finished(lines: List<Text>, status: Int)
  | person_asked(words: List<Text>)
  | value(name: Name, text: Text?, is_by_person: Bool)
  | unexportable(name: Name)

// Whose line the shell is working on. A paste of the person's may have several.
type Running = nothing | guides(answer: Int?) | persons(lines: List<Text>)

pub type Session {
  pub readonly keyboard: Keyboard,
  pub readonly place: Place = Place { folder: "" },  // the shell's, at its last prompt
  running: Running = :nothing,
  split_reply: SplitReply = :outside,
}
  // The keyboard only returns to the guide by way of `next`, whose claims say when.
  claim every method except [next, follow] {
    if @keyboard.holder is :guide { old @keyboard.holder is :guide }
  }

pub fn Session.new() -> Session { Session { keyboard: Keyboard.new() } }

pub fn Session.is_guides_turn(self) -> Bool {
  @keyboard.holder is :guide and @keyboard.is_at_prompt
}

// None before the first prompt, and while a line is running, since that may change it.
pub fn Session.known_folder(self) -> Text? {
  if @running is :nothing and not @place.folder.is_empty() { @place.folder } else { none }
}

// The person's line that the shell is running.
pub fn Session.persons_line(self) -> Text? {
  if @running is :persons(lines) { copy lines.last() } else { none }
}

pub fn Session.type_line(edit self, line: Str) {
  proved require @keyboard.holder is :guide and @keyboard.is_at_prompt
  claim @running is :guides(none) and not @keyboard.is_at_prompt

  Shell.type_line(line)
  @keyboard.leave_prompt()
  @running = :guides(none)
}

pub fn Session.hand_over(edit self) {
  claim @keyboard.holder is :person

  @keyboard.hand_over()
}

// Deals with one thing that the person or the shell has done.
pub fn Session.next(edit self, wait: Bool) -> Event {
  claim if last Shell.next returned :keys(keys) and has_key(keys) { @keyboard.holder is not :guide }
  claim if @keyboard.holder is :guide and old @keyboard.holder is not :guide {
    old @keyboard.holder is :person_handing_back
      and @keyboard.is_at_prompt
      and last Shell.next returned :report(:handed_back)
  }

  claim if succeeds and result is :quiet { last Shell.next returned :quiet }
  claim if succeeds and result is :person_asked(words) {
    @keyboard.holder is not :guide and last Shell.next returned :report(:request(words))
  }

  // A line's answer is one that the shell has reported since that line was typed.
  claim if @running is :guides(answer) and @running != old @running {
    old @running is :guides(_)
      and last Shell.next returned :report(:answer(status))
      and answer == status
  }

  claim if succeeds and result is :guide_finished(outcome) {
    old @running == :guides(outcome.answer) and last Shell.next returned :report(:prompt(_))
  }

  // Only the person's Ctrl-G begins a hand-back, and any other key cancels one.
  claim if @keyboard.holder is :person_handing_back {
    (last Shell.next returned :keys(keys) and keys.has(0x07))
      or (old @keyboard.holder is :person_handing_back
        and not (last Shell.next returned :keys(later) and has_key(later)))
  }

  // The shell gets what the terminal sent, once, or else a Ctrl-G that was kept for this prompt.
  claim Shell.next.calls.size == 1 and Shell.pass_on.calls.size <= 1
  claim after Shell.next returned :keys(_) { Shell.pass_on called }
  claim before Shell.pass_on(passed) {
    (last Shell.next returned :keys(keys) and is_relay_of(passed, keys))
      or (passed == [0x07]
        and old @keyboard.holder is :person_handing_back
        and last Shell.next returned :report(:prompt(_)))
  }

  match Shell.next(wait) {
    :keys(keys) => {
      @press(keys)
      :handled
    }
    :report(report) => @follow(report)
    :quiet => :quiet
    :ended | :canceled | :timed_out | :malformed => fail Ended {}
  }
}

// The same bytes in the same order, except that a Ctrl-G may be held back.
spec fn is_relay_of(passed: [u8], keys: [u8]) -> Bool {
  passed.size <= keys.size and passed.filter(key => key != 0x07) == keys.filter(key => key != 0x07)
}

fn Session.press(edit self, keys: [u8]) {
  claim if @keyboard.holder is :guide { not has_key(keys) and old @keyboard.holder is :guide }
  claim if @keyboard.holder is :person_handing_back and not keys.has(0x07) {
    not has_key(keys) and old @keyboard.holder is :person_handing_back
  }

  claim before Shell.pass_on(sent) { is_relay_of(sent, keys) }

  earlier_holder = @keyboard.holder
  var passed = List<u8>(), at = 0, was_typed = false
  while at < keys.size {
    invariant is_relay_of(passed, keys[..at])
    invariant if @keyboard.holder is :guide
        or (@keyboard.holder is :person_handing_back and not keys.has(0x07)) {
      @keyboard.holder == earlier_holder and has_key(keys[at..]) == has_key(keys)
    }

    if reply_size(keys[at..]) is some(size) {
      passed.extend(keys[at..at + size])
      at += size
    } else {
      if @press_key(keys[at]) { passed.push(keys[at]) }
      at += 1
      was_typed = true
    }
  }

  if was_typed { @announce_holder(earlier_holder) }
  Shell.pass_on(passed)
}

// Returns whether to pass the key to the shell now.
fn Session.press_key(edit self, key: u8) -> Bool {
  is_closing_bell = @split_reply.is_closing_bell(key)
  @split_reply = @split_reply.followed_by(key)
  if not is_closing_bell { return @keyboard.press(key) }
  @keyboard.hand_over()
  true
}

fn Session.announce_holder(self, earlier_holder: Holder) {
  if earlier_holder is :guide { Shell.say("You have the keyboard. Ctrl-G hands it back.") }
  if @keyboard.holder is :person_handing_back and not @keyboard.is_at_prompt {
    Shell.say("I'll take over at this shell's next prompt, unless you press another key first.")
    if @running is :nothing {
      Shell.say("If it's already at one, press Ctrl-C and then Ctrl-G.")
    }
  }

  if earlier_holder is :person_handing_back
      and @keyboard.holder is :person
      and @keyboard.is_at_prompt {
    Shell.say("You still have the keyboard.")
  }
}

fn Session.follow(edit self, report: Report) -> Event {
  match report {
    :started(line) => {
      @keyboard.leave_prompt()
      match edit @running {
        :guides(_) => return :handled
        :persons(lines) => lines.push(line)
        :nothing => @running = :persons([line])
      }

      return :person_started(line)
    }
    :incomplete => {
      @keyboard.leave_prompt()
      if @keyboard.holder is :guide {
        @keyboard.hand_over()
        Shell.say("That command is incomplete. Finish it or press Ctrl-C, and then press Ctrl-G.")
      }
    }
    :answer(status) => if @running is :guides(_) { @running = :guides(status) }
    :value(name, text) => return :value(name, text, is_by_person: @running is :persons(_))
    :unexportable(name) => return :unexportable(name)
    :withheld(name, secret) => Shell.say("{name} would contain {secret}, so that capture fails.")
    // A runbook's own lines can't override a step or allow a retry.
    :request(words) => if @running is :persons(_) and @keyboard.holder is not :guide {
      return :person_asked(words)
    }
    :prompt(prompt) => return @reach_prompt(prompt)
    :handed_back => @keyboard.confirm_hand_back()
  }

  :handled
}

fn Session.reach_prompt(edit self, prompt: Prompt) -> Event {
  @place = prompt.place
  if @keyboard.reach_prompt(prompt.has_typeahead) { Shell.pass_on([handoff_key]) }
  if prompt.has_typeahead and @keyboard.holder is :guide {
    @keyboard.hand_over()
    Shell.say("That command left some input unread. Press Ctrl-C to clear it, and then Ctrl-G.")
  }

  match replace(edit @running, :nothing) {
    :nothing => :handled
    :guides(answer) => :guide_finished(Outcome { status: prompt.status, answer })
    :persons(lines) => :person_finished(lines, prompt.status)
  }
}
