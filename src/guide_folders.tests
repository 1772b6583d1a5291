// Which folder each line is typed in, and when the guide asks.
import system { FakeDisk }
import ./pretend { PretendShell }
import ./rehearsal {
  book_of, by_hand, interrupt_wait, make_a, make_b, make_d, play, run_session, saved, slow_start,
  turn,
}
import ./session { Shell }

with Shell = PretendShell.new(), Fs, Disk, FileInfo, FileControl = FakeDisk.new()

// The lines that the guide has named, when it asked where a step ends.
fn untyped_lines() -> List<Text> {
  Shell.said.filter_map(message => copy message.cut_text("seen this succeed: ").1)
}

// Where the guide has typed this line, since the last call.
fn folders_of(line: Str) -> List<Text> {
  replace(edit Shell.places, Set())
    .filter_map(((typed, folder)) => if typed == line { copy folder } else { none })
}

test "a repeat that stops short of a step's `cd` doesn't move the later steps" {
  book = book_of(["run: lacks fault; run: cd app; " + make_a, by_hand, make_b])
  _ = play(book, [turn("drop a, make fault, make c"), turn(""), turn("make a")])
  expect saved().is_finished(book) and Shell.places.has(("make b", "/app/"))
}

test "a repeat that stops between two `cd`s doesn't move the later steps" {
  book = book_of(["run: cd app; run: lacks fault; run: cd /top/; " + make_a, by_hand, make_b])
  _ = play(book, [turn("drop a, make fault, make c"), turn(""), turn(each("make a", "guide done"))])
  expect saved().is_finished(book) and Shell.places.has(("make b", "/top/"))
}

test "each skipped step's folder is asked for, and the answer can be corrected" {
  Shell.things = Set.of(["a", "b"])
  book = book_of(["run: cd x; " + make_a, "run: cd y; " + make_b, "run: make c; check: has c"])
  _ = play(book, [turn("guide 2 done, guide here, cd x, guide here"), turn("cd y, guide here")])
  expect untyped_lines() == ["cd x", "cd y"] and Shell.places.has(("make c", "/x/y/"))
  expect saved().folder == "/" and saved().folder_after(book, "A") == "/x/"
}

test "a `cd` that a step has twice has to be typed twice" {
  book = book_of(["run: cd up; run: has b; run: cd up; " + make_a, make_b])
  _ = play(book, [turn(each("guide done", "make a"))])
  expect untyped_lines() == ["cd up"] and not Shell.entered.has("make b")
}

test "`guide here` answers for a step only once that's done" {
  book = book_of([make_a, "needs: has c; run: cd app", make_b])
  _ = play(book, [turn("guide here, guide done")])
  expect untyped_lines() == ["cd app"]
}

test "`guide here` can answer for a done step before the guide asks" {
  book = book_of([make_a, "needs: has c; run: cd app", make_b])
  _ = play(book, [turn("cd app, guide done, guide here")])
  expect untyped_lines() == [] and Shell.places.has(("make b", "/app/"))
  expect not Shell.places.has(("has a", "/app/"))
}

test "at a later handover, `guide here` replaces every step's folder again" {
  Shell.things.add("b")
  book = book_of([make_a, "run: cd app; " + make_b, by_hand])
  _ = play(book, [turn("cd app, guide here"), turn("cd /new/, guide here, make c")])
  expect saved().is_finished(book) and Shell.places.has(("has a", "/new/"))
}

test "the last step's `cd` isn't asked about" {
  Shell.things.add("a")
  book = book_of(["run: cd app; " + make_a])
  expect run_session(book, []).is_finished(book)
}

test "a done step keeps its folder when its `cd` is edited out, until that's taken back" {
  _ = play(book_of(["run: cd app", by_hand]), [turn("guide done")])
  Shell.places = Set()
  book = book_of([make_a, by_hand])
  _ = play(book, [])
  expect folders_of("has c") == ["/app/"]
  _ = play(book, [turn("guide 1 retry")])
  expect folders_of("make a") == ["/"] and saved().folder_after(book, "B") == "/"
}

test "a done step below an edited one is rechecked where it was, and repeated where it now begins" {
  _ = play(book_of(["run: cd app; " + make_a, make_b, by_hand, make_d]), [turn("drop a")])
  Shell.places = Set()
  book = book_of([make_a, make_b, by_hand, make_d])
  _ = play(book, [turn("")])
  expect folders_of("has b") == ["/app/"]
  _ = play(book, [turn("drop b, make c"), turn("")])
  expect saved().is_finished(book) and Shell.places.has(("make d", "/"))
  expect folders_of("make b") == ["/"]
}

test "an unfinished step below an edited one loses the move that it made from there" {
  failing = "run: cd sub; run: has fix; " + make_b
  _ = play(book_of(["run: cd app; " + make_a, failing]), [turn("drop a")])
  Shell.places = Set()
  _ = play(book_of([make_a, failing]), [turn("")])
  expect folders_of("has b") == ["/"]
}

test "a waiting step keeps the folder of a `cd` that it still has" {
  _ = interrupt_wait(book_of(["run: cd app; run: cd sub; " + slow_start]), "", hands_back: false)
  Shell.places = Set()
  _ = play(book_of(["run: cd app; run: go on; check: has up; wait: 1"]), [])
  expect folders_of("has up") == ["/app/"]
}
