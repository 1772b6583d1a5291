// Runs the guide against the pretend shell, for the tests of what it types.
import system { FakeDisk }
import ./bookmarks { Bookmarks }
import ./guide { Guide }
import ./journal { Journal }
import ./pretend { PretendShell, Turn }
import ./progress { Progress }
import ./runbook { Runbook }
import ./secrets { Secrets }
import ./session { Shell }

with Shell = PretendShell.new(), Fs, Disk, FileInfo, FileControl = FakeDisk.new()

pub fn saved() -> Progress { journal.load("state") }

// Ends as a crash would, without the last save. The secret TOKEN is `s3cret`.
pub fn run_unclosed_session(book: Runbook, take progress: Progress) -> Progress {
  Shell.restart(progress.values)
  secrets = Secrets { values: Map.of_pairs([("TOKEN", "s3cret")]) }
  marks = Bookmarks("/state", "/state")
  var guide = Guide.new(book, secrets, Journal.open("state"), marks, progress)
  guide.conduct()
}

// Picks up the saved run, with a person who takes these turns and then leaves.
pub fn run_session(book: Runbook, turns: [Turn]) -> Progress {
  Shell.turns = copy turns
  progress = run_unclosed_session(book, saved())
  Journal.open("state").close(progress)
  progress
}
