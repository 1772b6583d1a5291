import cli
import error
import io
import printf
import system
import ./parser
import ./runbook { Runbook }

// Walks through a maintenance procedure in a live shell, and shares the keyboard with you.
data Options { command: Command }

type Command =
  | status(file: cli.File)  // list the steps

Options is cli.Cli { command as "COMMAND" }

const exit_trouble: u8 = 2

fn main() -> u8 {
  options = cli.read<Options>("runbook") catch e { return cli.report(e) }
  carry_out(options) catch e {
    io.report(exit_trouble, "runbook: {system.unquoted_line("{e}")}")
  }
}

fn carry_out(options: Options) -> u8 {
  match options.command {
    :status(file) => print_status(file)
  }
}

fn print_status(file: cli.File) -> u8 {
  book = parse(file, io.read_text(file.path()))
  for index in 0..book.steps.size {
    Console.print(printf.replace_control_chars(book.label(index)))
  }

  0
}

fn parse(file: cli.File, source: Str) -> Runbook {
  parser.parse(source) catch mistake {
    fail trouble("{file.text()}:{mistake.line_number}: {mistake.problem.message}")
  }
}

fn trouble(message: Str) -> error.Error { error.other(system.unquoted_line(message)) }
