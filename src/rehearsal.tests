// Runs the guide against the pretend shell, for the tests of what it types.
import system { FakeDisk }
import ./outside_record { OutsideRecord }
import ./guide { Guide }
import ./journal { Journal }
import ./parser
import ./pretend { PretendShell, Turn }
import ./progress { Progress }
import ./runbook { Runbook }
import ./secrets { Secrets }
import ./session { Shell }
import ./state_folder { StateFolder }

with Shell = PretendShell.new(), Fs, Disk, FileInfo, FileControl = FakeDisk.new()

pub const make_a = "run: make a; check: has a"
pub const make_b = "run: make b; check: has b"
pub const make_d = "run: make d; check: has d"
pub const by_hand = "check: has c"
pub const slow_start = "run: go; check: has up; wait: 20"

// How many times the guide listens before the person takes the keyboard.
pub type Patience = Int where 0 <= it <= 30

// Each step is its block's lines with "; " between them. The titles are A, B and so on.
pub fn book_of(steps: [Str]) -> Runbook {
  var source = ""
  for index, step in steps {
    source += "## {"ABCDEF"[index..index + 1]}\n```step\n{step.replace("; ", "\n")}\n```\n"
  }

  parser.parse(source)
}

pub fn turn(lines: Str, patience: Int? = none) -> Turn {
  Turn {
    lines: lines.split(',').filter(line => not line.is_empty()).map(line => copy line.trim()),
    patience,
  }
}

pub fn saved() -> Progress { journal.load("state") }

// Ends as a crash would, without the last save. The secret TOKEN is `s3cret`.
pub fn run_unclosed_session(book: Runbook, take progress: Progress) -> Progress {
  Shell.restart(progress.values)
  secrets = Secrets { values: Map.of_pairs([("TOKEN", "s3cret")]) }
  record = OutsideRecord(StateFolder { path: "/state", given: "/state" })
  var guide = Guide.new(book, secrets, Journal.open("state"), record, progress)
  guide.conduct()
}

// Picks up the saved run, with a person who takes these turns and then leaves.
pub fn run_session(book: Runbook, turns: [Turn]) -> Progress {
  Shell.turns = copy turns
  progress = run_unclosed_session(book, saved())
  Journal.open("state").close(progress)
  progress
}

// Runs a session, and returns every line that was entered in it.
pub fn play(book: Runbook, turns: [Turn]) -> Text {
  Shell.entered = []
  _ = run_session(book, turns)
  Shell.entered.join(", ")
}

// Once the guide says that it's waiting, the person takes the keyboard.
pub fn interrupt_wait(
  book: Runbook,
  lines: Str,
  hands_back: Bool = true,
  turns: [Turn] = [],
) -> Text {
  Shell.responses["for it to pass."] = Turn { ..turn(lines, patience: 0), hands_back }
  Shell.responds_once = true
  play(book, turns)
}

pub fn times_said(words: Str) -> Int { Shell.said.count(line => line.contains(words)) }
