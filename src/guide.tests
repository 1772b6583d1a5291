// Typing steps, the person's requests and rechecks. The guide_*.tests files have the other
// subjects.
import system { FakeDisk }
import ./pretend { PretendShell, Turn }
import ./rehearsal { Patience, book_of, by_hand, make_a, make_b, play, saved, turn }

with Shell = PretendShell.new(), Fs, Disk, FileInfo, FileControl = FakeDisk.new()

fn outage() -> Runbook {
  book_of([make_a, by_hand, "undoes: A; run: drop a; check: lacks a", "check: has d"])
}

test "routine steps are checked, typed and checked again" {
  book = book_of([make_a, "needs: has a; " + make_b, "run: never; check: has b"])
  expect play(book, []) == "has a, make a, has a, has b, has a, make b, has b, has b"
  expect saved().is_finished(book)
}

test "a step isn't done just because its commands succeed" {
  _ = play(book_of([each("run: make a", "run: make a; check: has a; check: has b")]), [turn("")])
  expect not saved().is_done("A")
}

test "nothing is typed until the preconditions hold" {
  expect play(book_of(["needs: has b; " + make_a]), [turn("make b")])
    == "has a, has b, > make b, has a, has b, make a, has a"
}

test "a failed command stops the step, which starts over after a hand-back" {
  expect play(book_of(["run: first; run: has b; " + make_a]), [turn("make b")])
    == "has a, first, has b, > make b, has a, first, has b, make a, has a"
}

test "a repeatable step whose check failed starts over after a hand-back" {
  expect play(book_of(["run: first; check: has a"]), [turn("")])
    == "has a, first, has a, has a, first, has a"
}

test "an incomplete line gives the person the keyboard" {
  expect play(book_of(["run: ls |; " + make_a]), []) == "has a"
  expect Shell.said.any(line => line.contains("incomplete"))
}

test "a step that the person did isn't typed" {
  expect play(book_of([make_a]), [turn("make a", patience: 0)]) == "> make a, has a"
}

test "the person can override a step, and take that back" {
  book = book_of(["check: has never", make_a, make_b])
  expect play(book, [turn("guide done 3 are up, guide 2 done, guide 3 done, guide 3 retry")])
    .ends_with("> guide 3 retry, has b, make b, has b")
  expect saved().summary(book) == [
    "1. A: done on your word: 3 are up",
    "2. B: done on your word: no reason given",
    "3. C: done",
  ]
}

test "a quoted reason isn't taken for a command" {
  book = book_of(["", make_a + "; unrepeatable"])
  _ = play(book, [turn("guide done 'fine (I looked)'")])
  expect saved().is_finished(book) and saved().departures.get("A") is some([:overridden(_)])
}

test "a request that makes no sense changes nothing" {
  _ = play(book_of([""]), [turn("guide 0 done, guide 2 done, guide -1 retry, guide don, guide")])
  expect not saved().is_done("A") and saved().departures.is_empty()
}

test "a runbook can't override its own step" {
  _ = play(book_of(["run: guide done; check: has a"]), [turn("", patience: each(0..12))])
  expect not saved().is_done("A")
}

test "a hand-back rechecks the steps that passed, but not those that were overridden" {
  expect play(book_of([make_a, "check: has never", by_hand, make_b]), [turn("guide done, make c")])
    .ends_with("> make c, has c, has b, has a, make b, has b")
}

test "a step that was undone is announced, and repeated after the next hand-back" {
  book = book_of([make_a, make_b, by_hand])
  expect play(book, [turn("drop a, make c")]).ends_with("> make c, has c, has a, has b")
  expect saved().summary(book) == ["1. A: needs repeating", "2. B: done", "3. C: done"]

  expect play(book, []) == "has a, has b, has c"
  expect play(book, [turn("")]).ends_with("make a, has a, has b, has c")
  expect saved().is_finished(book)
}

test "every step that was undone is announced before anything more is typed" {
  book = book_of([make_a, make_b, by_hand, "run: make d; check: has d"])
  expect play(book, [turn("drop a, drop b, make c")]).ends_with("has c, has d, has a, has b")
  expect Shell.said.any(line => line.starts_with("No longer done: 1. A; 2. B."))
}

test "a step that a later one undoes is left alone, even if the person did that one" {
  _ = play(outage(), [turn(each("make c", "make c, drop a")), turn("make d")])
  expect Shell.entered.count(line => line == "make a") == 1 and saved().is_finished(outage())
}

test "a step that a later one undoes is needed again if one in between has to be repeated" {
  _ = play(outage(), [turn("make c"), turn("drop c"), turn(""), turn(""), turn("make c, make d")])
  expect Shell.entered.filter(line => line == "make a" or line == "drop a")
    == ["make a", "drop a", "make a", "drop a"]
  expect saved().is_finished(outage())
}

table Move   | line: Str {
  look       | "ls"
  undo_a     | "drop a"
  undo_b     | "drop b"
  do_b       | "make b"
  do_c       | "make c"
  undo_c     | "drop c"
  override_b | "guide 2 done"
  override_c | "guide 3 done"
  retry_b    | "guide 2 retry"
}

data Visit { moves: List<Move>, patience: Patience?, leaves_afterward: Bool }

test "whatever the person does, the rules hold" (visits: List<Visit>) {
  book = book_of([make_a, make_b + "; unrepeatable", by_hand])
  var log = List<Text>(), turns = List<Turn>()
  for index, visit in visits {
    turns.push(Turn { lines: visit.moves.map(move => copy move.line), patience: visit.patience })
    if not visit.leaves_afterward and index < visits.size - 1 { continue }

    // The pretend shell fails the test if the guide types out of turn.
    _ = play(book, replace(edit turns, []))
    log.extend(Shell.entered)
    for number, thing in ["a", "b", "c"] {
      if saved().is_finished(book) {
        expect Shell.things.has(thing) or log.has("> guide {number + 1} done")
      }
    }
  }

  var may_type_b = true
  for line in log {
    if line == "make b" { expect may_type_b }
    if line.ends_with("make b") { may_type_b = false }
    if line == "> guide 2 retry" { may_type_b = true }
  }
}
