// An unrepeatable step is only tried again when the person says so.
import system { FakeDisk }
import ./pretend { PretendShell }
import ./rehearsal { book_of, by_hand, make_a, play, saved, turn }
import ./session { Shell }

with Shell = PretendShell.new(), Fs, Disk, FileInfo, FileControl = FakeDisk.new()

test "a step goes on where it was, whenever the person takes the keyboard and runs nothing" {
  book = book_of(["run: first; run: make a; check: has a; unrepeatable"])
  _ = play(book, [turn("", patience: each(0..20))])
  expect Shell.entered.filter(line => line != "has a") == ["first", "make a"]
  expect saved().is_finished(book)
}

test "a hand-back with nothing run doesn't go on past a command that failed" {
  book = book_of(["run: first; run: has b; " + make_a + "; unrepeatable"])
  _ = play(book, [turn("", patience: each(0..20)), turn("")])
  expect Shell.entered.filter(line => line != "has a") == ["first", "has b"]
}

test "an unrepeatable step isn't retried after a hand-back or a restart" {
  book = book_of(["run: send; check: has a; unrepeatable"])
  expect play(book, [turn("")]) == "has a, send, has a, has a"
  expect play(book, [turn("make a")]) == "has a, > make a, has a"
  expect saved().is_finished(book)
}

test "an unrepeatable step that the person may have tried isn't typed" {
  book = book_of(["check: has a", "run: send mail; check: has b; unrepeatable"])
  expect play(book, [turn("make a, send mail")]) == "has a, > make a, > send mail, has a, has b"
}

test "an unrepeatable step that was undone isn't repeated" {
  _ = play(book_of([make_a + "; unrepeatable", by_hand]), [turn("drop a"), turn(""), turn("")])
  expect Shell.entered.count(line => line == "make a") == 1 and not saved().is_done("A")
}

test "an unrepeatable step that had passed without being typed isn't repeated" {
  Shell.things.add("a")
  _ = play(book_of([make_a + "; unrepeatable", by_hand]), [turn("drop a"), turn(""), turn("")])
  expect not Shell.entered.has("make a")
}

test "leave to retry is good for one try, and not after another command or a restart" {
  book = book_of(["run: send; check: has a; unrepeatable"])
  _ = play(book, [turn("guide retry, guide retry"), turn(""), turn("guide retry, ls")])
  expect Shell.entered.count(line => line == "send") == 2
  expect play(book, [turn("")]) == "has a, has a"
}

test "leave to retry ends when the step's check passes" {
  book = book_of([make_a + "; unrepeatable", "", "run: drop a"])
  _ = play(book, [turn("guide 1 retry, guide done"), turn("guide done"), turn("")])
  expect Shell.entered.count(line => line == "make a") == 1
}
