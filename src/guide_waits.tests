// Steps with a `wait:` line.
import sim
import system { FakeDisk }
import ./pretend { PretendShell }
import ./rehearsal {
  book_of, by_hand, interrupt_wait, make_a, make_b, play, saved, slow_start, times_said, turn,
}
import ./session { Shell }

with Shell = PretendShell.new(), Fs, Disk, FileInfo, FileControl = FakeDisk.new()

// Has another process run this line.
fn after(delay: Duration, line: Str) { Shell.upcoming.push((Clock.monotonic() + delay, line)) }

test "a step waits until its check passes, and that's no departure" {
  after(2.5s, "make up")
  book = book_of([slow_start + each("", "; unrepeatable"), make_b])
  expect play(book, []) == "has up, go, has up, has up, has up, has up, has b, make b, has b"
  expect saved().is_finished(book) and saved().departures.is_empty()
  expect times_said("waiting") == 1
}

test "the guide doesn't say that it's waiting if the first round passes" {
  expect play(book_of([make_a + "; wait: 20"]), []) == "has a, make a, has a"
  expect times_said("waiting") == 0
}

test "a step with no commands waits once its preconditions hold" {
  after(1.5s, "make up")
  book = book_of(["needs: has b; check: has up; wait: 20"])
  expect play(book, [turn("make b")])
    == "has up, has b, > make b, has up, has b, has up, has up, has up"
  expect saved().is_finished(book)
}

test "a wait has a round each second until its time has run out" {
  sim.set_max_delay(0ms)  // Rounds that take time would be fewer.
  (limit, words) = each((1, "1 second,"), (2, "2 seconds,"), (3600, "3,600 seconds,"))
  began = Clock.monotonic()
  _ = play(book_of(["run: go; check: has up; wait: {limit}"]), [])
  expect (Clock.monotonic() - began).seconds() == limit and times_said("I waited {words}") == 1
  expect Shell.entered == ["has up", "go"] + List<Text>.filled(limit + 1, "has up")
  expect saved().departures["A"] == [:check_failed] and not saved().is_done("A")
}

test "with no commands, a wait that runs out is no departure, and a hand-back begins another" {
  _ = play(book_of(["check: has up; wait: 2"]), [turn("")])
  expect times_said("I waited") == 2 and saved().departures.is_empty()
}

test "after a wait has run out, a step is repeated unless it's unrepeatable" {
  mark = each("", "; unrepeatable")
  book = book_of([slow_start + mark])
  log = if each(true, false) { play(book, [turn("")]) } else { play(book, []) + play(book, []) }
  tries = if mark.is_empty() { 2 } else { 1 }
  expect log.count("go") == tries and times_said("I waited") == tries
}

test "each round begins with the first capture" {
  after(0.5s, "make id")
  after(1.5s, "make up")
  book = book_of(["run: go; capture: A = any; capture: B = has id; check: has up; wait: 20"])
  expect play(book, []).ends_with("go, any, has id, any, has id, has up, any, has id, has up")
  expect saved().is_finished(book)
}

test "checks that pass in different rounds don't make a step done" {
  (first, second) = each(("a", "b"), ("b", "a"))
  Shell.things.add(first)
  after(2s, "drop {first}")
  after(5s, "make {second}")
  _ = play(book_of(["run: go; check: has a; check: has b; wait: 8"]), [])
  expect not saved().is_done("A") and times_said("I waited 8 seconds") == 1
}

test "a precondition, a failed command or a recheck doesn't wait" {
  lines = each("needs: has b; " + slow_start, "run: has b; " + slow_start, make_a + "; wait: 20")
  _ = play(book_of([lines, by_hand]), [turn("drop a, make c")])
  expect not saved().is_done("A") and Shell.idle never called
}

test "a wait that's cut short begins afresh, without the preconditions or the commands" {
  book =
    book_of(["needs: lacks b; run: make b; check: has up; wait: 3" + each("", "; unrepeatable")])
  is_restart = each(true, false)
  var log = interrupt_wait(book, each("", "ls"), hands_back: not is_restart)
  began = Clock.monotonic()
  if is_restart {
    log += play(book, [])
    expect (Clock.monotonic() - began).seconds() == 3
  }

  expect log.count("lacks b") == 1 and log.count("make b") == 1
  expect times_said("waiting") == 2 and times_said("I waited 3 seconds") == 1
}

test "the step is waiting even if its last command ends while the person has the keyboard" {
  after(1.5s, "make up")
  _ = play(book_of([slow_start]), [turn("ls", patience: each(0..30))])
  expect Shell.entered.count(line => line == "go") == 1 and saved().is_done("A")
}

test "a step isn't waiting if a command is still to come" {
  book = book_of(["run: first; run: has b; " + slow_start])
  _ = play(book, [turn("ls", patience: each(0..20)), turn("")])
  expect times_said("waiting") == 0
}

test "earlier steps are rechecked, and repeated if need be, before a wait goes on" {
  after(1.5s, "make up")
  book = book_of([make_a, slow_start])
  expect interrupt_wait(book, "drop a").ends_with("go, has up, > drop a, has up, has a")
  expect play(book, [turn("")]) == "has a, has a, make a, has a, has up, has up, has up, has up"
  expect saved().is_finished(book)
}

test "`guide retry` starts a waiting step from the top, unless another command comes first" {
  (lines, tries) =
    each(("guide retry", 2), ("guide done, guide 1 retry", 2), ("guide retry, ls", 1))
  expect interrupt_wait(book_of([slow_start + each("", "; unrepeatable")]), lines).count("go")
    == tries
}

test "a retry whose command fails doesn't go back to the earlier wait" {
  book = book_of(["run: lacks fault; " + slow_start])
  _ = interrupt_wait(book, "make fault, guide retry")
  expect play(book, []) == "has up, lacks fault" and times_said("waiting") == 1
}

test "a step that has passed after a wait is repeated if it lapses" {
  after(0.5s, "make up")
  expect play(book_of([slow_start, by_hand]), [turn("drop up"), turn("")]).count("go") == 2
}

test "a step that has lost its wait: line isn't waiting" {
  _ = interrupt_wait(book_of([slow_start]), "", hands_back: false)
  expect play(book_of(["run: go; check: has up"]), []) == "has up, go, has up"
}

test "a lapsed step's wait captures in the round that passes, even after a restart" {
  book = book_of([each("", "run: go; ") + "capture: A = id; check: has up; wait: 20", by_hand])
  Shell.things.add("up")
  after(1.5s, "make up")
  is_restart = each(true, false)
  var log = interrupt_wait(book, "", hands_back: not is_restart, turns: [turn("drop up"), turn("")])
  if is_restart {
    if each(true, false) { Shell.things.add("up") }
    log = play(book, [])
  }

  expect log.ends_with("id, has up, has c") and times_said("No longer done") == 1
}
