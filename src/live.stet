// The real Shell: bash on a pseudo-terminal, relayed to the terminal that this program runs in.
import codec
import error
import exec
import net
import tasks
import terminal
import unix
import ./bash
import ./display { Display }
import ./reports { Decoder, Piece }
import ./session { Shell }

const max_read_bytes = 1 << 16

pub type Live {
  child: exec.Child,
  pty: net.ConnId,
  keys: net.ConnId,
  decoder: Decoder,
  display: Display,
  pieces: Deque<Piece> = Deque(),  // read, and not yet shown or reported
  unsent: List<u8> = [],
  // Keys stay unread until all of the guide's line is sent, so a seizure never splits one.
  is_sending_line: Bool = false,
  is_holding_line: Bool = false,  // The shell waits for a signal to run the line that it reported.
}

pub fn new_token() -> Text { codec.hex(Random.bytes(8)) }

// Runs `work` with a shell that has read `script`. Returns the signal that cut it short, if any.
pub fn with_shell(token: Str, script: [u8], work: fn(edit Live)) -> unix.SignalKind? {
  if posix_mode_variable() is some(name) {
    fail error.other("{name} puts bash in POSIX mode, where the guide can't set it up. Unset it")
  }

  if not Terminal.is_terminal(:input) { fail terminal.NoTerminal {} }
  (_, signal) = terminal.in_place(5s, screen => {
    var shell = Live.start(screen, token, script)
    pty = shell.pty
    _ = tasks.race(() => work(edit shell), () => follow_window_size(screen, pty))
    _ = exec.stop(shell.child, :hup, 1s)
  })

  signal
}

// In POSIX mode, bash ignores --rcfile, so it would never report a prompt.
fn posix_mode_variable() -> Str? {
  if Env.get("POSIXLY_CORRECT") is not none { return "POSIXLY_CORRECT" }
  if Env.get("POSIX_PEDANTIC") is not none { return "POSIX_PEDANTIC" }
  if Env.get("SHELLOPTS") is some(options) and options.split(':').has("posix") {
    return "SHELLOPTS"
  }

  none
}

fn Live.start(screen: terminal.Screen, token: Str, script: [u8]) -> Live {
  :ok(keys) = Exec.standard_stream(:input) else fail error.other("the keyboard can't be read")
  :ok(reader, writer) = Exec.pipe() else fail error.other("a pipe to the shell can't be made")
  (columns, rows) = screen.size()
  options = exec.Start {
    input: :terminal,
    output: :terminal,
    error: :terminal,
    rows,
    columns,
    extra_fds: [reader.id()],
    input_permit: exec.any_input(),
    parent_death_signal: :hup,  // As when a window is closed, bash passes this on to its jobs.
  }

  :started(child) =
    exec.start("bash --rcfile /dev/fd/3 -i", options) else fail error.other("bash can't be started")

  _ = take reader
  if Net.write(writer, script) is not :sent { fail error.other("bash didn't read its setup") }
  pty = Exec.stream(child, :input) else panic("the shell has a terminal")
  display = Display.new(has_color: terminal.palette(:output) is not (:plain | :no_color))
  Live { child, pty, keys, decoder: Decoder.new(token), display }
}

fn follow_window_size(screen: terminal.Screen, pty: net.ConnId) {
  while screen.wait_for_resize() {
    (columns, rows) = screen.size()
    _ = Exec.resize(pty, rows, columns)
  }
}

pub Live is Shell {
  fn next(edit self, wait: Bool) -> Shell.next {
    // Whatever is read from the keyboard is reported, and it's only quiet if there was nothing.
    claim every Live.read_keys(_) returned typed {
      if typed is some(keys) and keys.size > 0 { result == :keys(keys) }
    }

    claim if result is :keys(keys) { last Live.read_keys returned typed and typed == keys }
    claim if result is :quiet { last Live.read_keys returned some(keys) and keys.is_empty() }

    // It adds nothing to what the shell is sent.
    claim (old @unsent).ends_with(@unsent)
    claim before Live.send(live) { (old @unsent).ends_with(live.unsent) }

    // If the shell has gone, the loop finds that out.
    if replace(edit @is_holding_line, false) { _ = Exec.signal(@child, :urg, group: true) }

    loop {
      if @show_until_report() is some(report) { return :report(report) }
      if not tasks.yield_now() { return :ended }
      @send()

      // This is asked first, so that the shell's last output is still shown.
      has_exited = Exec.has_ended(@child)
      var output = List<u8>()
      output.reserve(max_read_bytes)
      :ok(_) = Net.read_some(@pty, edit output, max_read_bytes) else return :ended
      for piece in @decoder.decode(output) { @pieces.push_back(piece) }
      if @show_until_report() is some(report) { return :report(report) }
      if has_exited { return :ended }
      _ = Stdout.flush()

      keys = @read_keys() else return :ended
      if not keys.is_empty() { return :keys(keys) }
      if not wait { return :quiet }
      @wait_for_activity()
    }
  }

  fn idle(self, limit: Duration) -> Shell.idle {
    tasks.limit_waits(limit, () => @wait_for_activity())
    :ok
  }

  fn type_line(edit self, line: Str) {
    claim before Live.send(live) { live.unsent == old @unsent + bash.keys_for(line).bytes }

    @unsent.extend(bash.keys_for(line))
    @is_sending_line = true
    @send()
  }

  fn pass_on(edit self, keys: [u8]) {
    claim before Live.send(live) { live.unsent == old @unsent + keys }

    @unsent.extend(keys)
    @send()
  }

  fn say(edit self, message: Str) { @display.say(message) }
}

// Returns none if the terminal is gone.
fn Live.read_keys(self) -> List<u8>? {
  var keys = List<u8>()
  if not @is_sending_line and Net.read_some(@keys, edit keys, max_read_bytes) is not :ok(_) {
    return none
  }

  keys
}

fn Live.send(edit self) {
  // If the terminal has closed, the next read finds that out.
  if not @unsent.is_empty() and Net.write_some(@pty, @unsent) is :sent(count) {
    @unsent.remove_range(0, count)
  }

  if @unsent.is_empty() { @is_sending_line = false }
}

fn Live.show_until_report(edit self) -> reports.Report? {
  while @pieces.pop_front() is some(piece) {
    match piece {
      :output(bytes) => @display.show(bytes)
      :prompt_begins => @display.begin_prompt()
      :report(report) => {
        if report is :prompt(_) { @display.end_prompt() }
        @is_holding_line = report is :started(_)
        return report
      }
    }
  }

  none
}

fn Live.wait_for_activity(self) {
  input: exec.Awaited = if @is_sending_line { :writable(@pty) } else { :readable(@keys) }
  var targets: List<exec.Awaited> = [:readable(@pty), :child(@child.id()), input]
  if not @unsent.is_empty() and not @is_sending_line { targets.push(:writable(@pty)) }
  match Exec.wait_for_any(targets) {
    :unknown | :malformed => _ = tasks.sleep(5ms)
    :ready(_) | :timed_out | :canceled => {}  // The next round notices a cancel.
  }
}
