import cli
import error
import io
import printf
import system
import ./bash
import ./journal { Journal }
import ./live { Live }
import ./parser
import ./runbook { Runbook }
import ./session { Session, Shell }

// Walks through a maintenance procedure in a live shell, and shares the keyboard with you.
data Options {
  state: cli.File?,  // keep progress in this folder, in place of FILE.run
  command: Command,
}

type Command =
  | run(file: cli.File)     // start the procedure, or pick it up where it stopped
  | status(file: cli.File)  // show where each step stands
  | reset(file: cli.File)   // put this run aside, so that the next starts afresh

Options is cli.Cli { state as "--state FOLDER", command as "COMMAND" }

const exit_unfinished: u8 = 1
const exit_trouble: u8 = 2

fn main() -> u8 {
  options = cli.read<Options>("runbook") catch e { return cli.report(e) }
  carry_out(options) catch e {
    io.report(exit_trouble, "runbook: {system.unquoted_line("{e}")}")
  }
}

fn carry_out(options: Options) -> u8 {
  match options.command {
    :run(file) => return run(file, options.state_folder(file))
    :status(file) => print_status(file, options.state_folder(file))
    :reset(file) => reset(options.state_folder(file))
  }

  0
}

fn Options.state_folder(self, file: cli.File) -> Path {
  if @state is some(folder) { folder.path() } else { "{file.path()}.run" }
}

fn run(file: cli.File, folder: Path) -> u8 {
  book = parse(file, io.read_text(file.path()))
  progress = journal.load(folder)
  token = live.new_token()
  signal = live.with_shell(
    token,
    bash.startup_script(token, book, progress.values),
    (edit shell) => {
      with Shell = edit shell {
        var session = Session.new()
        session.hand_over()
        loop {
          _ = session.next(wait: true) catch _ { break }
        }
      }
    },
  )

  if signal is some(kind) { kind.exit_code() } else { exit_unfinished }
}

fn print_status(file: cli.File, folder: Path) {
  book = parse(file, io.read_text(file.path()))
  for line in journal.load(folder).summary(book) {
    Console.print(printf.replace_control_chars(line))
  }
}

fn reset(folder: Path) {
  if io.exists(folder) and Journal.open(folder).archive() is some(name) {
    Console.print("The next run starts afresh. This one is kept as {name}.")
  } else {
    Console.print("There is no run to put aside.")
  }
}

fn parse(file: cli.File, source: Str) -> Runbook {
  parser.parse(source) catch mistake {
    fail trouble("{file.text()}:{mistake.line_number}: {mistake.problem.message}")
  }
}

fn trouble(message: Str) -> error.Error { error.other(system.unquoted_line(message)) }
