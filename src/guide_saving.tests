// What the guide does when a save fails, or a crash comes.
import sim
import system { FakeDisk }
import ./parser
import ./pretend { PretendShell }
import ./progress { Progress }
import ./rehearsal { book_of, make_a, run_unclosed_session, saved, turn }
import ./session { Shell }

with Shell = PretendShell.new(), Fs, Disk, FileInfo, FileControl = FakeDisk.new()

test "a step that can't be recorded isn't typed" {
  for _ in 0..3 { Disk.write_at.answer_next(:failed(:full)) }
  _ = run_unclosed_session(book_of([make_a]), saved())
  expect Shell.entered == ["has a"]
  expect Shell.said.any(line => line.contains("can't record"))
}

test "nothing is typed, not even a check, until the inputs are saved" {
  book = parser.parse("```inputs\ninput: HOST\n```\n## A\n```step\nrun: make a\ncheck: has a\n```")
  var progress = Progress.new()
  progress.folder = "/"  // As in a restart that adds an input, there's nothing else to save.
  progress.hold_inputs(Map.of_pairs([("HOST", "db1")]))
  hands_back = each(true, false)
  Shell.turns = if hands_back { [turn("")] } else { [] }
  Disk.write_at.answer_next(:failed(:full))
  _ = run_unclosed_session(book, progress)
  expect Shell.said[0] == "input HOST=db1"
  expect Shell.said.any(line => line.contains("can't record"))
  expect Shell.entered.join(", ") == if hands_back { "has a, make a, has a" } else { "" }
  expect saved().inputs.has("HOST") == hands_back
}

test "whatever fails, no command of an unrepeatable step is typed twice" {
  book = book_of(["run: send; run: make a; check: has a; unrepeatable"])
  Shell.turns = [turn("")]
  simulate(() => sim.with_crashes(() => {
    _ = run_unclosed_session(book, saved()) catch _ { return }
  }))

  Disk.restart(Sim.below(9))
  Shell.things = Set()  // Even its check no longer shows that it was done.
  Shell.turns = [turn(""), turn("")]
  _ = run_unclosed_session(book, saved())
  for command in book.steps[0].commands { expect Shell.entered.count(line => line == command) <= 1 }
}

test "whatever fails, an unrepeatable step that waits is neither typed twice nor taken for done" {
  book = book_of(["run: send; check: has up; wait: 1; unrepeatable"])
  simulate(() => sim.with_crashes(() => {
    _ = run_unclosed_session(book, saved()) catch _ { return }
  }))

  Disk.restart(Sim.below(9))
  Shell.turns = [turn("")]
  expect not run_unclosed_session(book, saved()).is_done("A")
    and Shell.entered.count(line => line == "send") <= 1
}
