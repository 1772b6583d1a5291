// A pretend shell, with a scripted person at it. Its world is a set of things, and its commands are
// `make X`, `drop X`, `has X`, `lacks X`, `cd -` and `popd`, which ignore any more words, and
// `cd X` and `pushd X`. `enter X` is a `cd` that the guide can't see, and `&&` joins commands. Any
// other line succeeds and does nothing. A capture whose command succeeds gets a new value each
// time. `set NAME TEXT`, `declare -a NAME` and `leak NAME` only make the shell's reports about a
// variable.
import sim
import ./places { Place, WayBack }
import ./reports { Prompt, Report }
import ./runbook { Name }
import ./session { Shell }

// The person enters these lines, and then hands back. They wait to be given the keyboard, or take
// it after the guide has listened `patience` times.
pub data Turn { lines: List<Text>, patience: Int? = none, hands_back: Bool = true }

// What someone who watched the terminal would have seen.
pub type Sight =
  | restarted
  | seized
  | wait_ran_out
  | person_ran(line: Text)
  | guide_ran(line: Text, succeeded: Bool)
  | guide_asked(line: Text, succeeded: Bool)  // a precondition, capture or check, left to finish

type Input = keys(Text) | report(Report)

pub shared type PretendShell {
  pub turns: List<Turn> = [],              // After the last one, the person leaves.
  pub responses: Map<Text, Turn> = Map(),  // their next turn, if a message ends with the key
  pub responds_once: Bool = false,
  pub things: Set<Text> = Set(),
  pub upcoming: List<(MonotonicTime, Text)> = [],  // lines that another process runs, in order
  pub entered: List<Text> = [],                    // each line, with "> " before the person's
  pub said: List<Text> = [],
  pub seen: List<Sight> = [],
  pub variables: Map<Name, Text> = Map(),
  pub places: Set<(Text, Text)> = Set(),  // each of the runbook's lines, and where it was typed
  folder: Text = "/",
  previous: Text = "/",
  stack: List<Text> = [],
  capture_count: Int = 0,
  pending: Deque<Input> = Deque(),
  person_has_keyboard: Bool = false,
  unrelayed: List<u8> = [],  // the keys that the guide has read and not passed on
}

pub fn PretendShell.new() -> PretendShell { PretendShell {} }

pub fn PretendShell.restart(edit self, variables: Map<Name, Text>) {
  @seen.push(:restarted)
  @variables = variables
  @folder = "/"
  @previous = places.unknown
  @stack = []
  @pending = Deque()
  @unrelayed = []
  @person_has_keyboard = false
  @show_prompt(0)
}

pub PretendShell is Shell {
  fn next(edit self, wait: Bool) -> Shell.next {
    expect @unrelayed is [] | [7]  // Only a Ctrl-G may be held back.
    while @upcoming.first() is some((time, _)) and time <= Clock.monotonic() {
      _ = @execute(@upcoming.remove(0).1)
    }

    if not @person_has_keyboard { @let_person_act(is_idle: wait and @pending.is_empty()) }
    input = @pending.pop_front() else return if wait { :ended } else { :quiet }
    match input {
      :keys(keys) => {
        @unrelayed = copy keys.bytes
        :keys(copy keys.bytes)
      }
      :report(report) => {
        if report is :handed_back { @person_has_keyboard = false }
        :report(report)
      }
    }
  }

  fn idle(self, limit: Duration) -> Shell.idle {
    Sim.delay(limit.micros().ceil_div(1000))
    :ok
  }

  fn type_line(edit self, line: Str) {
    expect not @person_has_keyboard and @pending.is_empty()
    if line.ends_with("|") { return @pending.push_back(:report(:incomplete)) }
    @pending.push_back(:report(:started(line)))
    for word in line.words() {
      if word.strip_prefix("$") is some(name) { expect @variables.has(name.trim_suffix("'")) }
    }

    (wrapper, quoted) = line.cut('\'')
    command = quoted?.trim_suffix("'") else line
    if wrapper == "guide_cd " {
      @folder = command
      return @show_prompt(0)
    }

    if wrapper == "guide_way_back " {
      @stack = command.split_text("' '").map(folder => copy folder)
      @previous = @stack.remove(0)
      return @show_prompt(0)
    }

    @entered.push(command)
    var status = 0
    for part in runbooks_lines_in(command) {
      @places.add((part, @folder))
      status = max(status, @execute(part))
    }

    if quoted is none {
      @seen.push(:guide_ran(command, status == 0))
      return @show_prompt(status)
    }

    @seen.push(:guide_asked(command, status == 0))
    @pending.push_back(:report(:answer(status)))
    if status == 0 and wrapper.strip_prefix("guide_capture") is some(name) { @capture(name.trim()) }
    @show_prompt(0)
  }

  fn pass_on(edit self, keys: [u8]) {
    if keys.is_empty() { return }
    expect keys == @unrelayed
    @unrelayed = []
    if keys.has(7) { @pending.push_back(:report(:handed_back)) }
  }

  fn say(edit self, message: Str) {
    @said.push(message)
    if message.starts_with("I waited") { @seen.push(:wait_ran_out) }
    for ending, turn in @responses {
      if message.ends_with(ending) { @turns.insert(0, turn) }
    }

    if @responds_once {
      @responses.retain((ending, _) => not message.ends_with(ending))
    }
  }
}

// A trial has several, each in quotes.
fn runbooks_lines_in(command: Str) -> List<Text> {
  parts = command.split_text(`'\''`).list()
  if parts.size == 1 {
    [command]
  } else {
    List.filled_by(parts.size / 2, n => copy parts[2 * n + 1])
  }
}

fn PretendShell.let_person_act(edit self, is_idle: Bool) {
  edit turn = @turns.first() else return
  if not is_idle {
    patience = turn.patience else return
    turn.patience = patience - 1
    if patience > 0 { return }
  }

  if not @pending.is_empty() and @seen.last() is some(:guide_asked(_, _)) { _ = @seen.pop() }
  @seen.push(:seized)
  @person_has_keyboard = true
  @pending.push_front(:keys("x"))
  Turn { lines, hands_back, .. } = @turns.remove(0)
  for line in lines {
    @entered.push("> {line}")
    @seen.push(:person_ran(line))
    @pending.push_back(:keys("{line}\r"))
    @pending.push_back(:report(:started(line)))
    @show_prompt(@execute(line))
  }

  if hands_back { @pending.push_back(:keys("\u{7}")) }
}

fn PretendShell.execute(edit self, line: Str) -> Int {
  if line.cut_text(" && ") is (first, some(rest)) {
    return if @execute(first) == 0 { @execute(rest) } else { 1 }
  }

  words: List<Text> = line.words().map(word => copy word)
  match words {
    ["make", thing, ..] => @things.add(thing)
    ["drop", thing, ..] => _ = @things.swap_remove(thing)
    ["has", thing, ..] => if not @things.has(thing) { return 1 }
    ["lacks", thing, ..] => if @things.has(thing) { return 1 }
    ["cd", "-", ..] => swap(edit @folder, edit @previous)
    ["cd", path] if path.starts_with("/") => @previous = replace(edit @folder, path)
    ["cd" | "enter", name] => @previous = replace(edit @folder, "{@folder}{name}/")
    ["pushd", name] => {
      @stack.insert(0, @folder)
      return @execute("cd {name}")
    }
    ["popd", ..] => return if @stack.is_empty() { 1 } else { @execute("cd {@stack.remove(0)}") }
    ["declare", "-a", name] =>
      @pending.push_back(:report(:unexportable(Name.of(name) else return 1)))
    ["set", name, text] => @pending.push_back(:report(:value(Name.of(name) else return 1, text)))
    ["leak", name] => {
      @pending.push_back(:report(:withheld(Name.of(name) else return 1, "TOKEN")))
      return 1
    }
    ["guide", ..] => @pending.push_back(:report(:request(copy words[1..])))
    else => {}
  }

  0
}

fn PretendShell.capture(edit self, variable: Str) {
  name = Name.of(copy variable) else panic("the guide only captures into a name")
  @capture_count += 1
  @variables[name] = "{@capture_count}"
  @pending.push_back(:report(:value(name, "{@capture_count}")))
}

fn PretendShell.show_prompt(edit self, status: Int) {
  place = Place { folder: @folder, way_back: WayBack { previous: @previous, stack: @stack } }
  @pending.push_back(:report(:prompt(Prompt { status, place })))
}
