import sim
import system { FakeDisk }
import ./parser
import ./pretend { PretendShell, Turn }
import ./rehearsal { run_session, run_unclosed_session, saved }

with Shell = PretendShell.new(), Fs, Disk, FileInfo, FileControl = FakeDisk.new()

// Each step is its block's lines with "; " between them. The titles are A, B and so on.
fn book_of(steps: [Str]) -> Runbook {
  var source = ""
  for index, step in steps {
    source += "## {"ABCDEF"[index..index + 1]}\n```step\n{step.replace("; ", "\n")}\n```\n"
  }

  parser.parse(source)
}

// Runs a session, and returns every line that was entered in it.
fn play(book: Runbook, turns: [Turn]) -> Text {
  Shell.entered = []
  _ = run_session(book, turns)
  Shell.entered.join(", ")
}

fn turn(lines: Str, patience: Int? = none) -> Turn {
  Turn {
    lines: lines.split(',').filter(line => not line.is_empty()).map(line => copy line.trim()),
    patience,
  }
}

const make_a = "run: make a; check: has a"
const make_b = "run: make b; check: has b"

test "routine steps are checked, typed and checked again" {
  book = book_of([make_a, "needs: has a; " + make_b, "run: never; check: has b"])
  expect play(book, []) == "has a, make a, has a, has b, has a, make b, has b, has b"
  expect saved().is_finished(book)
}

test "a step isn't done just because its commands succeed" {
  _ = play(book_of([each("run: make a", "run: make a; check: has a; check: has b")]), [turn("")])
  expect not saved().is_done("A")
}

test "nothing is typed until the preconditions hold" {
  expect play(book_of(["needs: has b; " + make_a]), [turn("make b")])
    == "has a, has b, > make b, has a, has b, make a, has a"
}

test "a failed command stops the step, which starts over after a hand-back" {
  expect play(book_of(["run: first; run: has b; " + make_a]), [turn("make b")])
    == "has a, first, has b, > make b, has a, first, has b, make a, has a"
}

test "a hand-back with nothing run doesn't go on past a command that failed" {
  book = book_of(["run: first; run: has b; " + make_a + "; unrepeatable"])
  _ = play(book, [turn("", patience: each(0..20)), turn("")])
  expect Shell.entered.filter(line => line != "has a") == ["first", "has b"]
}

test "a repeatable step whose check failed starts over after a hand-back" {
  expect play(book_of(["run: first; check: has a"]), [turn("")])
    == "has a, first, has a, has a, first, has a"
}

test "an incomplete line gives the person the keyboard" {
  expect play(book_of(["run: ls |; " + make_a]), []) == "has a"
  expect Shell.said.any(line => line.contains("incomplete"))
}

test "a step that the person did isn't typed" {
  expect play(book_of([make_a]), [turn("make a", patience: 0)]) == "> make a, has a"
}

test "a step goes on where it was, whenever the person takes the keyboard and runs nothing" {
  book = book_of(["run: first; run: make a; check: has a; unrepeatable"])
  _ = play(book, [turn("", patience: each(0..20))])
  expect Shell.entered.filter(line => line != "has a") == ["first", "make a"]
  expect saved().is_finished(book)
}

test "an unrepeatable step isn't retried after a hand-back or a restart" {
  book = book_of(["run: send; check: has a; unrepeatable"])
  expect play(book, [turn("")]) == "has a, send, has a, has a"
  expect play(book, [turn("make a")]) == "has a, > make a, has a"
  expect saved().is_finished(book)
}

test "an unrepeatable step that the person may have tried isn't typed" {
  book = book_of(["check: has a", "run: send mail; check: has b; unrepeatable"])
  expect play(book, [turn("make a, send mail")]) == "has a, > make a, > send mail, has a, has b"
}

test "a step that can't be recorded isn't typed" {
  for _ in 0..3 { Disk.write_at.answer_next(:failed(:full)) }
  _ = run_unclosed_session(book_of([make_a]), saved())
  expect Shell.entered == ["has a"]
  expect Shell.said.any(line => line.contains("can't record"))
}

test "the person can override a step, and take that back" {
  book = book_of(["check: has never", make_a, make_b])
  expect play(book, [turn("guide done 3 are up, guide 2 done, guide 3 done, guide 3 retry")])
    .ends_with("> guide 3 retry, has b, make b, has b")
  expect saved().summary(book) == [
    "1. A: done on your word: 3 are up",
    "2. B: done on your word: no reason given",
    "3. C: done",
  ]
}

test "a quoted reason isn't taken for a command" {
  book = book_of(["", make_a + "; unrepeatable"])
  _ = play(book, [turn("guide done 'fine (I looked)'")])
  expect saved().is_finished(book) and saved().departures.get("A") is some([:overridden(_)])
}

test "a request that makes no sense changes nothing" {
  _ = play(book_of([""]), [turn("guide 0 done, guide 2 done, guide -1 retry, guide don, guide")])
  expect not saved().is_done("A") and saved().departures.is_empty()
}

test "a runbook can't override its own step" {
  _ = play(book_of(["run: guide done; check: has a"]), [turn("", patience: each(0..12))])
  expect not saved().is_done("A")
}

test "leave to retry is good for one try, and not after another command or a restart" {
  book = book_of(["run: send; check: has a; unrepeatable"])
  _ = play(book, [turn("guide retry, guide retry"), turn(""), turn("guide retry, ls")])
  expect Shell.entered.count(line => line == "send") == 2
  expect play(book, [turn("")]) == "has a, has a"
}

const by_hand = "check: has c"

test "a hand-back rechecks the steps that passed, but not those that were overridden" {
  expect play(book_of([make_a, "check: has never", by_hand, make_b]), [turn("guide done, make c")])
    .ends_with("> make c, has c, has b, has a, make b, has b")
}

test "a step that was undone is announced, and repeated after the next hand-back" {
  book = book_of([make_a, make_b, by_hand])
  expect play(book, [turn("drop a, make c")]).ends_with("> make c, has c, has a, has b")
  expect saved().summary(book) == ["1. A: needs repeating", "2. B: done", "3. C: done"]

  expect play(book, []) == "has a, has b, has c"
  expect play(book, [turn("")]).ends_with("make a, has a, has b, has c")
  expect saved().is_finished(book)
}

test "every step that was undone is announced before anything more is typed" {
  book = book_of([make_a, make_b, by_hand, "run: make d; check: has d"])
  expect play(book, [turn("drop a, drop b, make c")]).ends_with("has c, has d, has a, has b")
  expect Shell.said.any(line => line.starts_with("No longer done: 1. A; 2. B."))
}

test "an unrepeatable step that was undone isn't repeated" {
  _ = play(book_of([make_a + "; unrepeatable", by_hand]), [turn("drop a"), turn(""), turn("")])
  expect Shell.entered.count(line => line == "make a") == 1 and not saved().is_done("A")
}

test "nor is one that had passed without being typed" {
  Shell.things.add("a")
  _ = play(book_of([make_a + "; unrepeatable", by_hand]), [turn("drop a"), turn(""), turn("")])
  expect not Shell.entered.has("make a")
}

test "leave to retry ends when the step's check passes" {
  book = book_of([make_a + "; unrepeatable", "", "run: drop a"])
  _ = play(book, [turn("guide 1 retry, guide done"), turn("guide done"), turn("")])
  expect Shell.entered.count(line => line == "make a") == 1
}

const capture_a = "run: make a; capture: A = has a; check: has a"

test "a recheck keeps a captured value, and repeating its step replaces it" {
  book = book_of([capture_a, by_hand])
  _ = play(book, [turn("ls")])
  expect saved().values.get("A") == "1"
  _ = play(book, [turn("drop a"), turn("make a")])
  expect saved().values.get("A") == "1"
  _ = play(book, [turn("drop a"), turn("")])
  expect saved().values.get("A") == "2"
}

test "however often a lapsed step is looked at, it keeps its values unless it's repeated" (
  sessions: List<List<Patience?>>,
) {
  step = each("", "run: send; unrepeatable; ") + "capture: A = id; check: lacks fault"
  book = book_of([step, by_hand])
  _ = play(book, [turn("make fault")])
  for patiences in sessions {
    _ = play(book, patiences.map(patience => turn("", patience)))
  }

  _ = play(book, [turn("drop fault")])
  expect saved().is_done("A") and saved().values.get("A") == "1"
}

// The person does B and C, and undoes A.
const spoil = "drop a, make c, make b"

fn count_book(count: Str) -> Runbook {
  book_of([make_a, by_hand, count + "; check: has b", "run: make d $N; check: has d"])
}

// The lines from the repair of A until the next command.
fn lines_after_repair(log: Str) -> Text {
  after = log.split_text("make a, ").last() else panic("a split has a part")
  after.cut_text(", make d").0
}

test "whenever the guide is interrupted or left, a stale value is captured before it's used" {
  book = count_book("capture: N = count")
  var pause = turn("", patience: each(0..40))
  pause.hands_back = each(true, false)
  var turns: List<Turn> = [turn(spoil), turn(""), turn("")]
  turns.insert(each(1, 2), pause)
  log = play(book, turns) + ", " + play(book, [turn("")])
  expect saved().is_finished(book) and lines_after_repair(log).contains("count")
}

test "that comes before any look at a later step, however the lapsed step is done" {
  mend = each("", "make a", "guide 1 done")
  log = play(count_book("capture: N = count"), [turn(spoil), turn(mend)])
  expect log.count("count, has b, has d") == 2 and saved().values.get("N") == "2"
}

test "a stale value isn't kept though its own step lapsed or was overridden" {
  book = count_book("capture: N = count")
  _ = play(book, [turn(spoil), turn(each("drop b", "guide 3 done")), turn("make b")])
  expect saved().is_finished(book) and saved().values.get("N") == "2"
}

test "if an overridden step's stale value can't be captured, the guide hands over" {
  _ = play(count_book("capture: N = has b id"), [
    turn(spoil),
    turn("guide 3 done, drop b"),
    turn(""),
  ])
  expect not Shell.things.has("d") and Shell.said.count(line => line.contains("its old value")) == 2
}

test "a step that fails once its values are captured again has lapsed" {
  mark = each("", "unrepeatable; ")
  book = count_book(mark + "run: send; capture: N = " + each("lacks a", "count; check: lacks a"))
  _ = play(book, [turn(spoil), turn("")])
  expect saved().standing("C") is :lapsed and not Shell.entered.has("send")
  _ = play(book, [turn("")])
  expect Shell.entered.has("send") == mark.is_empty()
}

test "a value that needed no recheck is trusted at once" {
  book = book_of([make_a, "capture: N = count; check: ok", "check: use $M", "capture: M = id"])
  _ = play(book, [turn("drop a, guide done"), turn("")])
  expect Shell.entered.count(line => line == "make a") == 2 and saved().values.get("N") == "1"
}

test "a step isn't done if a capture fails, though its check would pass" {
  _ = play(book_of(["run: make a; capture: B = has b; check: has a"]), [turn("")])
  expect not saved().is_done("A")
}

test "no kind of line is typed with a value that was never captured" {
  user = each("needs: use $A", "run: use $A", "capture: B = use $A", "check: use $A")
  _ = play(book_of([capture_a, user]), [turn("guide done", patience: 0)])
  expect not Shell.entered.has("use $A")
  expect Shell.said.any(line => line.starts_with("A has no value"))
}

test "a value that was never captured isn't taken for zero in a sum" {
  line = "keep $((A + 1)) rows"
  _ = play(book_of([capture_a, "run: {line}"]), [turn("guide done", patience: 0)])
  expect not Shell.entered.has(line)
}

test "a repeat that stops short of a step's `cd` doesn't move the later steps" {
  book = book_of(["run: lacks fault; run: cd app; " + make_a, by_hand, make_b])
  _ = play(book, [turn("drop a, make fault, make c"), turn(""), turn("make a")])
  expect saved().is_finished(book) and Shell.places.has(("make b", "/app/"))
}

test "nor does one that stops between two of them" {
  book = book_of(["run: cd app; run: lacks fault; run: cd /top/; " + make_a, by_hand, make_b])
  _ = play(book, [turn("drop a, make fault, make c"), turn(""), turn(each("make a", "guide done"))])
  expect saved().is_finished(book) and Shell.places.has(("make b", "/top/"))
}

// The lines that the guide has named, when it asked where a step ends.
fn untyped_lines() -> List<Text> {
  Shell.said.filter_map(message => copy message.cut_text("seen this succeed: ").1)
}

test "each skipped step's folder is asked for, and the answer can be corrected" {
  Shell.things = Set.of(["a", "b"])
  book = book_of(["run: cd x; " + make_a, "run: cd y; " + make_b, "run: make c; check: has c"])
  _ = play(book, [turn("guide 2 done, guide here, cd x, guide here"), turn("cd y, guide here")])
  expect untyped_lines() == ["cd x", "cd y"] and Shell.places.has(("make c", "/x/y/"))
  expect saved().folder == "/" and saved().folder_after(book, "A") == "/x/"
}

test "a `cd` that a step has twice has to be typed twice" {
  book = book_of(["run: cd up; run: has b; run: cd up; " + make_a, make_b])
  _ = play(book, [turn(each("guide done", "make a"))])
  expect untyped_lines() == ["cd up"] and not Shell.entered.has("make b")
}

test "`guide here` answers for a step only once that's done" {
  book = book_of([make_a, "needs: has c; run: cd app", make_b])
  _ = play(book, [turn("guide here, guide done")])
  expect untyped_lines() == ["cd app"]
}

test "it can then be said before the guide asks" {
  book = book_of([make_a, "needs: has c; run: cd app", make_b])
  _ = play(book, [turn("cd app, guide done, guide here")])
  expect untyped_lines() == [] and Shell.places.has(("make b", "/app/"))
  expect not Shell.places.has(("has a", "/app/"))
}

test "at a later handover, it replaces every step's folder again" {
  Shell.things.add("b")
  book = book_of([make_a, "run: cd app; " + make_b, by_hand])
  _ = play(book, [turn("cd app, guide here"), turn("cd /new/, guide here, make c")])
  expect saved().is_finished(book) and Shell.places.has(("has a", "/new/"))
}

test "the last step's `cd` isn't asked about" {
  Shell.things.add("a")
  book = book_of(["run: cd app; " + make_a])
  expect run_session(book, []).is_finished(book)
}

// Where the guide has typed this line, since the last call.
fn folders_of(line: Str) -> List<Text> {
  replace(edit Shell.places, Set())
    .filter_map(((typed, folder)) => if typed == line { copy folder } else { none })
}

const make_d = "run: make d; check: has d"

test "a done step keeps its folder when its `cd` is edited out, until that's taken back" {
  _ = play(book_of(["run: cd app", by_hand]), [turn("guide done")])
  Shell.places = Set()
  book = book_of([make_a, by_hand])
  _ = play(book, [])
  expect folders_of("has c") == ["/app/"]
  _ = play(book, [turn("guide 1 retry")])
  expect folders_of("make a") == ["/"] and saved().folder_after(book, "B") == "/"
}

test "a done step below an edited one is rechecked where it was, and repeated where it now begins" {
  _ = play(book_of(["run: cd app; " + make_a, make_b, by_hand, make_d]), [turn("drop a")])
  Shell.places = Set()
  book = book_of([make_a, make_b, by_hand, make_d])
  _ = play(book, [turn("")])
  expect folders_of("has b") == ["/app/"]
  _ = play(book, [turn("drop b, make c"), turn("")])
  expect saved().is_finished(book) and Shell.places.has(("make d", "/"))
  expect folders_of("make b") == ["/"]
}

test "an unfinished step below an edited one loses the move that it made from there" {
  failing = "run: cd sub; run: has fix; " + make_b
  _ = play(book_of(["run: cd app; " + make_a, failing]), [turn("drop a")])
  Shell.places = Set()
  _ = play(book_of([make_a, failing]), [turn("")])
  expect folders_of("has b") == ["/"]
}

test "a waiting step keeps the folder of a `cd` that it still has" {
  _ = interrupt_wait(book_of(["run: cd app; run: cd sub; " + start]), "", hands_back: false)
  Shell.places = Set()
  _ = play(book_of(["run: cd app; run: go on; check: has up; wait: 1"]), [])
  expect folders_of("has up") == ["/app/"]
}

fn outage() -> Runbook {
  book_of([make_a, by_hand, "undoes: A; run: drop a; check: lacks a", "check: has d"])
}

test "a step that a later one undoes is left alone, even if the person did that one" {
  _ = play(outage(), [turn(each("make c", "make c, drop a")), turn("make d")])
  expect Shell.entered.count(line => line == "make a") == 1 and saved().is_finished(outage())
}

test "it's needed again if a step in between has to be repeated" {
  _ = play(outage(), [turn("make c"), turn("drop c"), turn(""), turn(""), turn("make c, make d")])
  expect Shell.entered.filter(line => line == "make a" or line == "drop a")
    == ["make a", "drop a", "make a", "drop a"]
  expect saved().is_finished(outage())
}

test "whatever fails, no command of an unrepeatable step is typed twice" {
  book = book_of(["run: send; run: make a; check: has a; unrepeatable"])
  Shell.turns = [turn("")]
  simulate(() => sim.with_crashes(() => {
    _ = run_unclosed_session(book, saved()) catch _ { return }
  }))

  Disk.restart(Sim.below(9))
  Shell.things = Set()  // Even its check no longer shows that it was done.
  Shell.turns = [turn(""), turn("")]
  _ = run_unclosed_session(book, saved())
  for command in book.steps[0].commands { expect Shell.entered.count(line => line == command) <= 1 }
}

table Move   | line: Str {
  look       | "ls"
  undo_a     | "drop a"
  undo_b     | "drop b"
  do_b       | "make b"
  do_c       | "make c"
  undo_c     | "drop c"
  override_b | "guide 2 done"
  override_c | "guide 3 done"
  retry_b    | "guide 2 retry"
}

type Patience = Int where 0 <= it <= 30
data Visit { moves: List<Move>, patience: Patience?, leaves_afterward: Bool }

test "whatever the person does, the rules hold" (visits: List<Visit>) {
  book = book_of([make_a, make_b + "; unrepeatable", by_hand])
  var log = List<Text>(), turns = List<Turn>()
  for index, visit in visits {
    turns.push(Turn { lines: visit.moves.map(move => copy move.line), patience: visit.patience })
    if not visit.leaves_afterward and index < visits.size - 1 { continue }

    // The pretend shell fails the test if the guide types out of turn.
    _ = play(book, replace(edit turns, []))
    log.extend(Shell.entered)
    for number, thing in ["a", "b", "c"] {
      if saved().is_finished(book) {
        expect Shell.things.has(thing) or log.has("> guide {number + 1} done")
      }
    }
  }

  var may_type_b = true
  for line in log {
    if line == "make b" { expect may_type_b }
    if line.ends_with("make b") { may_type_b = false }
    if line == "> guide 2 retry" { may_type_b = true }
  }
}

test "nothing is typed, not even a check, until the inputs are saved" {
  book = parser.parse("```inputs\ninput: HOST\n```\n## A\n```step\nrun: make a\ncheck: has a\n```")
  var progress = Progress.new()
  progress.folder = "/"  // As in a restart that adds an input, there's nothing else to save.
  progress.hold_inputs(Map.of_pairs([("HOST", "db1")]))
  hands_back = each(true, false)
  Shell.turns = if hands_back { [turn("")] } else { [] }
  Disk.write_at.answer_next(:failed(:full))
  _ = run_unclosed_session(book, progress)
  expect Shell.said[0] == "input HOST=db1"
  expect Shell.said.any(line => line.contains("can't record"))
  expect Shell.entered.join(", ") == if hands_back { "has a, make a, has a" } else { "" }
  expect saved().inputs.has("HOST") == hands_back
}

test "nothing more is typed in a shell whose commands can't see an input" {
  book = book_of(["run: declare -a HOST; " + make_a])
  expect play(book, [turn("")]) == "has a, declare -a HOST"
  expect Shell.said.count(line => line.starts_with("HOST has become an array")) == 2
}

test "a stand-in is recorded in place of a secret, but the line as typed decides what was tried" {
  book = book_of(["", "run: send s3cret; check: has sent; unrepeatable"])
  expect play(book, [turn("send s3cret, guide 1 done used s3cret")])
    == "> send s3cret, > guide 1 done used s3cret, has sent"
  expect saved().departures["A"] == [:ran("send $TOKEN", 0), :overridden("used $TOKEN")]
  expect saved().standing("A") == :overridden("used $TOKEN")
}

test "a value that contains a secret counts as none, whoever sets it" {
  book = book_of(["run: set URL s3cret; capture: URL = leak URL; check: true", "run: get $URL"])
  _ = play(book, [turn("set URL clean, set URL xs3cretx, guide done")])
  expect saved().values.is_empty() and not Shell.entered.has("get $URL")
  expect Shell.said.has("URL would contain TOKEN, so that capture fails.")
  expect Shell.said.all(line => not line.contains("s3cret"))
}

// Has another process run this line.
fn after(delay: Duration, line: Str) { Shell.upcoming.push((Clock.monotonic() + delay, line)) }

fn times_said(words: Str) -> Int { Shell.said.count(line => line.contains(words)) }

const start = "run: go; check: has up; wait: 20"

test "a step waits until its check passes, and that's no departure" {
  after(2.5s, "make up")
  book = book_of([start + each("", "; unrepeatable"), make_b])
  expect play(book, []) == "has up, go, has up, has up, has up, has up, has b, make b, has b"
  expect saved().is_finished(book) and saved().departures.is_empty()
  expect times_said("waiting") == 1
}

test "the guide doesn't say that it's waiting if the first round passes" {
  expect play(book_of([make_a + "; wait: 20"]), []) == "has a, make a, has a"
  expect times_said("waiting") == 0
}

test "a step with no commands waits once its preconditions hold" {
  after(1.5s, "make up")
  book = book_of(["needs: has b; check: has up; wait: 20"])
  expect play(book, [turn("make b")])
    == "has up, has b, > make b, has up, has b, has up, has up, has up"
  expect saved().is_finished(book)
}

test "a wait has a round each second until its time has run out" {
  sim.set_max_delay(0ms)  // Rounds that take time would be fewer.
  (limit, words) = each((1, "1 second,"), (2, "2 seconds,"), (3600, "3,600 seconds,"))
  began = Clock.monotonic()
  _ = play(book_of(["run: go; check: has up; wait: {limit}"]), [])
  expect (Clock.monotonic() - began).seconds() == limit and times_said("I waited {words}") == 1
  expect Shell.entered == ["has up", "go"] + List<Text>.filled(limit + 1, "has up")
  expect saved().departures["A"] == [:check_failed] and not saved().is_done("A")
}

test "with no commands, a wait that runs out is no departure, and a hand-back begins another" {
  _ = play(book_of(["check: has up; wait: 2"]), [turn("")])
  expect times_said("I waited") == 2 and saved().departures.is_empty()
}

test "after a wait has run out, a step is repeated unless it's unrepeatable" {
  mark = each("", "; unrepeatable")
  book = book_of([start + mark])
  log = if each(true, false) { play(book, [turn("")]) } else { play(book, []) + play(book, []) }
  tries = if mark.is_empty() { 2 } else { 1 }
  expect log.count("go") == tries and times_said("I waited") == tries
}

test "each round begins with the first capture" {
  after(0.5s, "make id")
  after(1.5s, "make up")
  book = book_of(["run: go; capture: A = any; capture: B = has id; check: has up; wait: 20"])
  expect play(book, []).ends_with("go, any, has id, any, has id, has up, any, has id, has up")
  expect saved().is_finished(book)
}

test "checks that pass in different rounds don't make a step done" {
  (first, second) = each(("a", "b"), ("b", "a"))
  Shell.things.add(first)
  after(2s, "drop {first}")
  after(5s, "make {second}")
  _ = play(book_of(["run: go; check: has a; check: has b; wait: 8"]), [])
  expect not saved().is_done("A") and times_said("I waited 8 seconds") == 1
}

test "nothing else waits" {
  lines = each("needs: has b; " + start, "run: has b; " + start, make_a + "; wait: 20")
  _ = play(book_of([lines, by_hand]), [turn("drop a, make c")])
  expect not saved().is_done("A") and Shell.idle never called
}

// Once the guide says that it's waiting, the person takes the keyboard.
fn interrupt_wait(book: Runbook, lines: Str, hands_back: Bool = true, turns: [Turn] = []) -> Text {
  Shell.responses["for it to pass."] = Turn { ..turn(lines, patience: 0), hands_back }
  Shell.responds_once = true
  play(book, turns)
}

test "a wait that's cut short begins afresh, without the preconditions or the commands" {
  book =
    book_of(["needs: lacks b; run: make b; check: has up; wait: 3" + each("", "; unrepeatable")])
  is_restart = each(true, false)
  var log = interrupt_wait(book, each("", "ls"), hands_back: not is_restart)
  began = Clock.monotonic()
  if is_restart {
    log += play(book, [])
    expect (Clock.monotonic() - began).seconds() == 3
  }

  expect log.count("lacks b") == 1 and log.count("make b") == 1
  expect times_said("waiting") == 2 and times_said("I waited 3 seconds") == 1
}

test "the step is waiting even if its last command ends while the person has the keyboard" {
  after(1.5s, "make up")
  _ = play(book_of([start]), [turn("ls", patience: each(0..30))])
  expect Shell.entered.count(line => line == "go") == 1 and saved().is_done("A")
}

test "it isn't waiting if a command is still to come" {
  book = book_of(["run: first; run: has b; " + start])
  _ = play(book, [turn("ls", patience: each(0..20)), turn("")])
  expect times_said("waiting") == 0
}

test "earlier steps are rechecked, and repeated if need be, before a wait goes on" {
  after(1.5s, "make up")
  book = book_of([make_a, start])
  expect interrupt_wait(book, "drop a").ends_with("go, has up, > drop a, has up, has a")
  expect play(book, [turn("")]) == "has a, has a, make a, has a, has up, has up, has up, has up"
  expect saved().is_finished(book)
}

test "`guide retry` starts a waiting step from the top, unless another command comes first" {
  (lines, tries) =
    each(("guide retry", 2), ("guide done, guide 1 retry", 2), ("guide retry, ls", 1))
  expect interrupt_wait(book_of([start + each("", "; unrepeatable")]), lines).count("go") == tries
}

test "a retry whose command fails doesn't go back to the earlier wait" {
  book = book_of(["run: lacks fault; " + start])
  _ = interrupt_wait(book, "make fault, guide retry")
  expect play(book, []) == "has up, lacks fault" and times_said("waiting") == 1
}

test "a step that has passed after a wait is repeated if it lapses" {
  after(0.5s, "make up")
  expect play(book_of([start, by_hand]), [turn("drop up"), turn("")]).count("go") == 2
}

test "a step that has lost its wait: line isn't waiting" {
  _ = interrupt_wait(book_of([start]), "", hands_back: false)
  expect play(book_of(["run: go; check: has up"]), []) == "has up, go, has up"
}

test "a lapsed step's wait captures in the round that passes, even after a restart" {
  book = book_of([each("", "run: go; ") + "capture: A = id; check: has up; wait: 20", by_hand])
  Shell.things.add("up")
  after(1.5s, "make up")
  is_restart = each(true, false)
  var log = interrupt_wait(book, "", hands_back: not is_restart, turns: [turn("drop up"), turn("")])
  if is_restart {
    if each(true, false) { Shell.things.add("up") }
    log = play(book, [])
  }

  expect log.ends_with("id, has up, has c") and times_said("No longer done") == 1
}

test "whatever fails, an unrepeatable step that waits is neither typed twice nor taken for done" {
  book = book_of(["run: send; check: has up; wait: 1; unrepeatable"])
  simulate(() => sim.with_crashes(() => {
    _ = run_unclosed_session(book, saved()) catch _ { return }
  }))

  Disk.restart(Sim.below(9))
  Shell.turns = [turn("")]
  expect not run_unclosed_session(book, saved()).is_done("A")
    and Shell.entered.count(line => line == "send") <= 1
}
