// Captured values, inputs and secrets, as the guide's lines meet them.
import system { FakeDisk }
import ./pretend { PretendShell, Turn }
import ./rehearsal { Patience, book_of, by_hand, make_a, play, saved, turn }
import ./runbook { Runbook }
import ./session { Shell }

with Shell = PretendShell.new(), Fs, Disk, FileInfo, FileControl = FakeDisk.new()

const capture_a = "run: make a; capture: A = has a; check: has a"

// The person does B and C, and undoes A.
const spoil = "drop a, make c, make b"

fn count_book(count: Str) -> Runbook {
  book_of([make_a, by_hand, count + "; check: has b", "run: make d $N; check: has d"])
}

// The lines from the repair of A until the next command.
fn lines_after_repair(log: Str) -> Text {
  after = log.split_text("make a, ").last() else panic("a split has a part")
  after.cut_text(", make d").0
}

test "a step isn't done if a capture fails, though its check would pass" {
  _ = play(book_of(["run: make a; capture: B = has b; check: has a"]), [turn("")])
  expect not saved().is_done("A")
}

test "no kind of line is typed with a value that was never captured" {
  user = each("needs: use $A", "run: use $A", "capture: B = use $A", "check: use $A")
  _ = play(book_of([capture_a, user]), [turn("guide done", patience: 0)])
  expect not Shell.entered.has("use $A")
  expect Shell.said.any(line => line.starts_with("A has no value"))
}

test "a value that was never captured isn't taken for zero in a sum" {
  line = "keep $((A + 1)) rows"
  _ = play(book_of([capture_a, "run: {line}"]), [turn("guide done", patience: 0)])
  expect not Shell.entered.has(line)
}

test "a recheck keeps a captured value, and repeating its step replaces it" {
  book = book_of([capture_a, by_hand])
  _ = play(book, [turn("ls")])
  expect saved().values.get("A") == "1"
  _ = play(book, [turn("drop a"), turn("make a")])
  expect saved().values.get("A") == "1"
  _ = play(book, [turn("drop a"), turn("")])
  expect saved().values.get("A") == "2"
}

test "however often a lapsed step is looked at, it keeps its values unless it's repeated" (
  sessions: List<List<Patience?>>,
) {
  step = each("", "run: send; unrepeatable; ") + "capture: A = id; check: lacks fault"
  book = book_of([step, by_hand])
  _ = play(book, [turn("make fault")])
  for patiences in sessions {
    _ = play(book, patiences.map(patience => turn("", patience)))
  }

  _ = play(book, [turn("drop fault")])
  expect saved().is_done("A") and saved().values.get("A") == "1"
}

test "a value that needed no recheck is trusted at once" {
  book = book_of([make_a, "capture: N = count; check: ok", "check: use $M", "capture: M = id"])
  _ = play(book, [turn("drop a, guide done"), turn("")])
  expect Shell.entered.count(line => line == "make a") == 2 and saved().values.get("N") == "1"
}

test "whenever the guide is interrupted or left, a stale value is captured before it's used" {
  book = count_book("capture: N = count")
  var pause = turn("", patience: each(0..40))
  pause.hands_back = each(true, false)
  var turns: List<Turn> = [turn(spoil), turn(""), turn("")]
  turns.insert(each(1, 2), pause)
  log = play(book, turns) + ", " + play(book, [turn("")])
  expect saved().is_finished(book) and lines_after_repair(log).contains("count")
}

test "however a lapse is mended, a stale value is captured before any look at a later step" {
  mend = each("", "make a", "guide 1 done")
  log = play(count_book("capture: N = count"), [turn(spoil), turn(mend)])
  expect log.count("count, has b, has d") == 2 and saved().values.get("N") == "2"
}

test "a stale value isn't kept though its own step lapsed or was overridden" {
  book = count_book("capture: N = count")
  _ = play(book, [turn(spoil), turn(each("drop b", "guide 3 done")), turn("make b")])
  expect saved().is_finished(book) and saved().values.get("N") == "2"
}

test "if an overridden step's stale value can't be captured, the guide hands over" {
  _ = play(count_book("capture: N = has b id"), [
    turn(spoil),
    turn("guide 3 done, drop b"),
    turn(""),
  ])
  expect not Shell.things.has("d") and Shell.said.count(line => line.contains("its old value")) == 2
}

test "a step that fails once its values are captured again has lapsed" {
  mark = each("", "unrepeatable; ")
  book = count_book(mark + "run: send; capture: N = " + each("lacks a", "count; check: lacks a"))
  _ = play(book, [turn(spoil), turn("")])
  expect saved().standing("C") is :lapsed and not Shell.entered.has("send")
  _ = play(book, [turn("")])
  expect Shell.entered.has("send") == mark.is_empty()
}

test "nothing more is typed in a shell whose commands can't see an input" {
  book = book_of(["run: declare -a HOST; " + make_a])
  expect play(book, [turn("")]) == "has a, declare -a HOST"
  expect Shell.said.count(line => line.starts_with("HOST has become an array")) == 2
}

test "a stand-in is recorded in place of a secret, but the line as typed decides what was tried" {
  book = book_of(["", "run: send s3cret; check: has sent; unrepeatable"])
  expect play(book, [turn("send s3cret, guide 1 done used s3cret")])
    == "> send s3cret, > guide 1 done used s3cret, has sent"
  expect saved().departures["A"] == [:ran("send $TOKEN", 0), :overridden("used $TOKEN")]
  expect saved().standing("A") == :overridden("used $TOKEN")
}

test "a value that contains a secret counts as none, whoever sets it" {
  book = book_of(["run: set URL s3cret; capture: URL = leak URL; check: true", "run: get $URL"])
  _ = play(book, [turn("set URL clean, set URL xs3cretx, guide done")])
  expect saved().values.is_empty() and not Shell.entered.has("get $URL")
  expect Shell.said.has("URL would contain TOKEN, so that capture fails.")
  expect Shell.said.all(line => not line.contains("s3cret"))
}
