import cli
import error
import exec
import io
import printf
import system
import unix
import ./bash
import ./outside_record { OutsideRecord }
import ./edits
import ./guide { Guide }
import ./inputs
import ./journal { Journal }
import ./live { Live }
import ./parser
import ./progress { Progress }
import ./runbook { Runbook }
import ./secrets { Secret, Secrets }
import ./session { Session, Shell }
import ./state_folder { StateFolder }

// Walks through a maintenance procedure in a live shell, and shares the keyboard with you.
data Options {
  state: cli.File?,  // keep progress in this folder, in place of FILE.run
  command: Command,
}

type Command =
  // start or pick up the procedure, with each input as NAME=VALUE
  | run(file: cli.File, inputs: List<Text>)
  | status(file: cli.File)  // show where each step stands
  | edits(file: cli.File)   // print this run's suggested edits, as a patch
  | reset(file: cli.File)   // put this run aside, so that the next starts afresh

Options is cli.Cli { state as "--state FOLDER", command as "COMMAND" }

// These are the only ways into the shell and from the keyboard, and each has claims of its own.
claim never uses Shell.type_line except [Session.type_line]
claim never uses Shell.pass_on except [Session.next]
claim never uses Shell.next except [Session.next]
claim never uses Shell except [Guide.conduct]
claim never uses Net.write except [Live.start, Live.send]
claim never uses Live.send except [Shell.next, Shell.type_line, Shell.pass_on]

// Apart from the shell, only the journal and the outside record write files, so no suggestion is
// applied by itself.
claim never uses files except [
  files.read,
  Journal.open,
  Journal.save,
  Journal.archive,
  OutsideRecord.prune_and_find_lost_run,
  OutsideRecord.keep,
  OutsideRecord.forget,
  exec.start,
]

// A run is only forgotten when the person asks for that.
claim never uses Journal.archive except [reset]
claim never uses OutsideRecord.forget except [reset]
claim never uses Journal.save except [Guide.conduct, Journal.close]

const exit_unfinished: u8 = 1
const exit_trouble: u8 = 2

fn main() -> u8 {
  options = cli.read<Options>("runbook") catch e { return cli.report(e) }
  carry_out(options) catch e {
    io.report(exit_trouble, "runbook: {system.unquoted_line("{e}")}")
  }
}

fn carry_out(options: Options) -> u8 {
  match options.command {
    :run(file, arguments) => return run(file, arguments, options.state_folder(file))
    :status(file) => print_status(file, options.state_folder(file))
    :edits(file) => print_edits(file, options.state_folder(file))
    :reset(file) => reset(options.state_folder(file))
  }

  0
}

fn Options.state_folder(self, file: cli.File) -> StateFolder {
  if @state is some(folder) {
    return StateFolder { path: folder.path(), given: folder.text() }
  }

  // A link to a runbook has to find the same run, or its unrepeatable steps would look untried.
  StateFolder {
    path: system.any_path(io.real_path(file.path()) + ".run"),
    given: "{file.text()}.run",
  }
}

fn run(file: cli.File, arguments: [Text], state: StateFolder) -> u8 {
  // The guide starts from what was saved, which is read under the lock, and forgets none of it.
  claim before journal.load(from) { from == state.path and Journal.open(state.path) returned _ }
  claim before Guide.conduct(guide) {
    any journal.load(_) returned loaded {
      guide.progress.keeps_starts_of(loaded)
        and Progress.lost_step(loaded, guide.book) returned none
    }
  }

  // No shell opens for a command that has lost its run.
  claim before live.with_shell(_, _, _) {
    any journal.load(_) returned loaded { refuse_lost_run(_, loaded) returned _ }
  }

  claim before Journal.close(_, saved) {
    any journal.load(_) returned loaded { saved.keeps_starts_of(loaded) }
      and every Guide.conduct(_) returned reached { saved.keeps_starts_of(reached) }
  }

  // The shell and the guide get the same inputs, which include all that were saved.
  claim before Guide.conduct(guide) {
    (any journal.load(_) returned loaded { inputs.keeps(guide.progress.inputs, loaded.inputs) })
      and any bash.startup_script(_, _, _, exported, _) returned _ {
        identical(exported, guide.progress.inputs)
      }
  }

  claim before Journal.close(_, saved) {
    any journal.load(_) returned loaded { inputs.keeps(saved.inputs, loaded.inputs) }
  }

  claim if succeeds {
    after live.with_shell(_, _, _) returned _ { Journal.close returned _ }
  }

  book = parse(file, io.read_text(file.path()))
  open_journal = Journal.open(state.path)
  var progress = journal.load(state.path)
  record = OutsideRecord(state)
  refuse_lost_run(record, progress)
  refuse_lost_step(book, progress)
  secrets = read_secrets(book)
  progress.hold_inputs(settle_inputs(book, secrets, progress, arguments))
  if progress.is_finished(book) {
    keep_or_warn(record, book, progress)
    Console.print("This run is already finished. `runbook reset` makes way for another.")
    return 0
  }

  signal = hold_session(book, secrets, open_journal, record, edit progress)
  if signal is some(kind) { return kind.exit_code() }
  print_ending(book, progress)
  if progress.is_finished(book) { 0 } else { exit_unfinished }
}

// Opens the shell, has the guide work in it, and saves how far that got. Returns the signal that
// cut the session short, if any.
fn hold_session(
  book: Runbook,
  secrets: Secrets,
  take open_journal: Journal,
  record: OutsideRecord,
  edit progress: Progress,
) -> unix.SignalKind? {
  progress.hide_secrets(book, secrets)
  progress.session_id = live.new_token()
  token = live.new_token()
  script = bash.startup_script(token, book, secrets, progress.inputs, progress.values)
  var guide = Guide.new(book, secrets, open_journal, record, progress)
  signal = live.with_shell(token, script, (edit shell) => {
    with Shell = edit shell { progress = guide.conduct() }
  })

  guide.into_journal().close(progress)
  keep_or_warn(record, book, progress)
  signal
}

fn print_ending(book: Runbook, progress: Progress) {
  print_summary(book, progress)
  if not progress.departures.is_empty() {
    Console.print("`runbook edits` has suggestions from this run.")
  }

  if progress.is_finished(book) {
    Console.print("Finished.")
  } else {
    Console.print("Unfinished. Run it again to pick up from here.")
  }
}

fn refuse_lost_run(record: OutsideRecord, progress: Progress) {
  claim if succeeds {
    OutsideRecord.prune_and_find_lost_run(_, progress) returned none
      or OutsideRecord.prune_and_find_lost_run(_, progress) failed _
  }

  lost = record.prune_and_find_lost_run(progress) catch e {
    return io.print_error(outside_record.warning("{e}"))
  }

  folder = lost else return
  fail trouble(
    "an unfinished run has started an unrepeatable step, but this command no longer finds its progress, which was kept in {folder}. Bring that back, run it from there, or reset"
  )
}

fn refuse_lost_step(book: Runbook, progress: Progress) {
  title = progress.lost_step(book) else return
  verb = if progress.started.has(title) { "started" } else { "completed" }
  fail trouble(
    "this run {verb} \"{title}\", which the runbook no longer has. Put that title back, or reset"
  )
}

fn keep_or_warn(record: OutsideRecord, book: Runbook, progress: Progress) {
  record.keep(book, progress) catch e { io.print_error(outside_record.warning("{e}")) }
}

// Leaves out any that has no valid value.
fn read_secrets(book: Runbook) -> Secrets {
  var found = Secrets {}
  for name in book.secrets {
    value = Env.get_any(name) else continue
    if Secret.of("{value}") is some(secret) { found.values[name] = secret }
  }

  found
}

fn settle_inputs(
  book: Runbook,
  secrets: Secrets,
  progress: Progress,
  arguments: [Text],
) -> inputs.Values {
  {
    given = inputs.parse(book, secrets, arguments)
    inputs.settle(book, secrets, progress.inputs, given, progress.is_finished(book))
  } catch refusal {
    fail trouble(refusal.message())
  }
}

fn print_status(file: cli.File, state: StateFolder) {
  print_summary(parse(file, io.read_text(file.path())), journal.load(state.path))
}

fn print_edits(file: cli.File, state: StateFolder) {
  source = io.read_text(file.path())
  io.write_stdout(edits.patch(file.text(), source, parse(file, source), journal.load(state.path)))
}

fn print_summary(book: Runbook, progress: Progress) {
  for line in progress.summary(book) { Console.print(printf.replace_control_chars(line)) }
}

fn reset(state: StateFolder) {
  archived = if io.exists(state.path) { Journal.open(state.path).archive() } else { none }
  was_recorded = OutsideRecord(state).forget()
  if archived is some(file) {
    Console.print("The next run starts afresh. This one is kept as {file}.")
  } else if was_recorded {
    Console.print("The next run starts afresh.")
  } else {
    Console.print("There is no run to put aside.")
  }
}

fn parse(file: cli.File, source: Str) -> Runbook {
  parser.parse(source) catch mistake {
    fail trouble("{file.text()}:{mistake.line_number}: {mistake.problem.message}")
  }
}

fn trouble(message: Str) -> error.Error { error.other(system.unquoted_line(message)) }
