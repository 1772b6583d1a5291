// Generated people meet generated runbooks, which have every kind of line.
import random { Rng }
import system { FakeDisk }
import ./journal { Journal }
import ./parser
import ./pretend { PretendShell, Turn }
import ./rehearsal { run_session }
import ./runbook { Runbook }
import ./session { Shell }
import ./witness { Witness }

with Shell = PretendShell.new(), Fs, Disk, FileInfo, FileControl = FakeDisk.new()

// Step N makes the thing workN. Its preconditions fail if there's a blockN, one of its commands may
// fail if there's a faultN, and one of its checks may if there's a flawN.
fn generate_step(edit rng: Rng, n: Int, book_so_far: Str, is_routine: Bool) -> Text {
  earlier = if n > 1 { 1 + rng.below(n - 1) } else { 0 }
  value = if book_so_far.contains("capture: V{earlier}") { "$V{earlier}" } else { "" }
  has_commands = is_routine or rng.below(5) > 0
  has_checks = is_routine or rng.below(8) > 0
  is_undoing = earlier > 0 and rng.below(3) == 0

  var lines: List<Text> = ["## S{n}", "```step"]
  if is_undoing { lines.push("undoes: S{earlier}") }
  for count in 0..rng.below(3) { lines.push("needs: lacks block{n} {count}") }
  if has_commands {
    if rng.below(2) == 0 { lines.push("unrepeatable") }
    if rng.below(2) == 0 { lines.push("run: prepare {n} {value}") }
    if rng.below(3) == 0 { lines.push("run: cd place{n}") }
    if rng.below(2) == 0 { lines.push("run: lacks fault{n}") }
    if is_undoing { lines.push("run: drop work{earlier} for {n}") }
    lines.push("run: make work{n}")
  }

  if rng.below(2) == 0 { lines.push("capture: V{n} = has work{n} id") }
  if has_checks {
    lines.push("check: has work{n}")
    if rng.below(2) == 0 { lines.push("check: lacks flaw{n}") }
    if rng.below(3) == 0 { lines.push("wait: {1 + rng.below(4)}") }
  }

  lines.join("\n") + "\n```\n"
}

fn generate_source(edit rng: Rng, is_routine: Bool) -> Text {
  var source = ""
  for n in 1..=2 + rng.below(4) { source += generate_step(edit rng, n, source, is_routine) }
  source
}

fn generate_book(edit rng: Rng, is_routine: Bool) -> Runbook {
  parser.parse(generate_source(edit rng, is_routine))
}

fn generate_line(edit rng: Rng, book: Runbook) -> Text {
  n = 1 + rng.below(book.steps.size)
  trouble = ["block", "fault", "flaw"][rng.below(3)]
  match rng.below(12) {
    0 => "cd elsewhere"
    1 => "guide {n} done"
    2 | 3 => "guide {n} retry"
    4 | 5 => "make work{n}"
    6 | 7 => "drop work{n}"
    8 | 9 => "make {trouble}{n}"
    else => "drop {trouble}{n}"
  }
}

fn generate_turn(edit rng: Rng, book: Runbook) -> Turn {
  var lines = List<Text>()
  for _ in 0..rng.below(3) { lines.push(generate_line(edit rng, book)) }
  Turn { lines, patience: rng.below(40) }
}

fn run_witnessed_session(book: Runbook, turns: [Turn]) {
  for line in book.steps.flat_map(step => step.folder_changes) {
    Shell.responses[line] = Turn { lines: ["guide here"] }
  }

  progress = run_session(book, turns)
  witness = Witness(book, Shell.seen)
  for index, step in book.steps {
    expect progress.is_done(step.title) == witness.is_done(index)
  }

  if progress.is_finished(book) { witness.expect_up_to_date() }
  expect progress.values == Shell.variables
}

test "whatever the runbook and whatever the person does, the rules hold" (seed: u64) {
  var rng = random.new(seed)
  book = generate_book(edit rng, is_routine: false)
  for _ in 0..4 {
    run_witnessed_session(book, List.filled_by(rng.below(10), _ => generate_turn(edit rng, book)))
  }
}

test "the rules hold if the person keeps doing later steps and undoing earlier ones" (seed: u64) {
  var rng = random.new(seed)
  book = generate_book(edit rng, is_routine: true)
  for _ in 0..4 {
    var turns = List.filled_by(rng.below(10), _ => Turn { lines: [], patience: rng.below(60) })
    for edit turn in turns {
      later = 2 + rng.below(book.steps.size - 1)
      match rng.below(8) {
        0..=2 => {
          turn.lines = List.filled_by(later, index => "make work{index + 1}")
          turn.lines.push("drop work{1 + rng.below(later - 1)}")
        }
        3 => turn.lines = ["guide {later} done"]
        else => {}
      }
    }

    run_witnessed_session(book, turns)
  }
}

test "the rules hold if steps wait, while another process makes and mends their flaws" (seed: u64) {
  var rng = random.new(seed)
  var book = generate_book(edit rng, is_routine: rng.below(2) == 0)
  for index, edit step in book.steps {
    if step.checks.is_empty() { continue }
    step.wait = 1 + rng.below(6)
    step.checks.push_unique("lacks flaw{index + 1}")
    Shell.things.add("flaw{index + 1}")
  }

  for second in 1..40 {
    verb = if rng.below(4) == 0 { "make" } else { "drop" }
    line = "{verb} flaw{1 + rng.below(book.steps.size)}"
    Shell.upcoming.push((Clock.monotonic() + 1s * second, line))
  }

  for _ in 0..4 {
    var turns = List.filled_by(rng.below(10), _ => generate_turn(edit rng, book))
    for edit turn in turns { turn.hands_back = rng.below(5) > 0 }
    run_witnessed_session(book, turns)
  }
}

test "if the person only interrupts, every command is typed once and in order" (seed: u64) {
  var rng = random.new(seed)
  book = generate_book(edit rng, is_routine: true)
  turns = List.filled_by(rng.below(10), _ => Turn { lines: [], patience: rng.below(40) })
  expect run_session(book, turns).is_finished(book)
  Witness(book, Shell.seen).expect_up_to_date()

  commands = book.steps.flat_map(step => step.commands)
  expect Shell.entered.filter(line => commands.has(line)) == commands
}

// Runs the book with nobody at the keyboard, and then afresh in four sessions with a person whose
// turns `adjust` may change. Returns each line that's only then typed in some folder, with that.
fn lines_gone_astray(
  edit rng: Rng,
  book: Runbook,
  adjust: fn(edit Rng, edit Turn),
) -> List<(Text, Text)> {
  expect run_session(book, []).is_finished(book)
  intended = copy Shell.places
  _ = Journal.open("state").archive()
  Shell.things = Set()

  for _ in 0..4 {
    var turns = List.filled_by(rng.below(10), _ => generate_turn(edit rng, book))
    for edit turn in turns {
      // If the person does a step or overrides it, its `cd` is skipped with the rest of it.
      turn.lines.retain(line => not line.starts_with("make work") and not line.ends_with("done"))
      adjust(edit rng, edit turn)
    }

    _ = run_session(book, turns)
  }

  Shell.places.difference(intended).keys()
}

test "whatever goes wrong, each line is typed where a smooth run types it" (seed: u64) {
  var rng = random.new(seed)
  book = generate_book(edit rng, is_routine: true)
  expect lines_gone_astray(edit rng, book, (_, _) => {}) == []
}

// The person may take the keyboard later than usual, and may change where going back would lead.
fn wander(edit rng: Rng, edit turn: Turn) {
  if rng.below(3) > 0 { turn = Turn { lines: [], patience: rng.below(100) } }
  turn.lines.push(copy ["pushd aside", "popd", "cd -", "guide status"][rng.below(4)])
}

test "a command after a `cd -` or a `popd` is typed where a smooth run types it" (seed: u64) {
  var rng = random.new(seed)
  var source = generate_source(edit rng, is_routine: true), depth = 0
  for n in 1..=5 {
    var lines: List<Text> = if n == 1 { ["cd first"] } else { [] }
    for count in 0..rng.below(3) {
      line =
        ["cd - {n} {count}", "pushd in{n}{count}", "popd {n} {count}"][rng.below(min(2 + depth, 3))]
      if line.starts_with("pushd") { depth += 1 }
      if line.starts_with("popd") { depth -= 1 }
      lines.push(line)
    }

    last = "run: make work{n}"
    source = source.replace(last, lines.map(line => "run: {line}\n").join("") + last)
  }

  book = parser.parse(source)
  commands = book.steps.flat_map(step => step.commands)
  expect lines_gone_astray(edit rng, book, wander).filter(((line, _)) => commands.has(line)) == []
}

test "whichever steps are skipped, each line is typed where the `cd`s above it lead" (seed: u64) {
  var rng = random.new(seed)
  n = 1 + rng.below(3)  // This step may stop between two changes of folder.
  source = generate_source(edit rng, is_routine: false)
  book = parser.parse(source.replace("run: make work{n}", "run: cd inner\nrun: make work{n}"))

  var intended = Set<(Text, Text)>(), responses = Map<Text, Turn>(), folder = "/"
  for step in book.steps {
    var visited: List<Text> = [folder]
    for line in step.preconditions + step.commands {
      intended.add((line, folder))
      if line.strip_prefix("cd ") is some(name) { folder += "{name}/" }
      visited.push(folder)
    }

    // These also run before their step, and after it has stopped partway.
    for line in step.captures.map(capture => copy capture.command) + step.checks {
      for place in visited { intended.add((line, place)) }
    }

    for line in step.commands.filter(command => command.starts_with("cd ")) {
      responses[line] = Turn { lines: ["cd {folder}", "guide here"] }
    }
  }

  for _ in 0..4 {
    Shell.responses = if rng.below(3) > 0 { responses } else { Map() }
    _ = run_session(book, List.filled_by(rng.below(20), _ => generate_turn(edit rng, book)))
    expect Shell.places.difference(intended).keys() == []
  }
}

// Build has these lines, each of which ends in a name that's its own. Use follows, with no `cd`.
fn book_around(lines: [Text], has_wait: Bool) -> Runbook {
  runs = lines.map(line => "run: {line}\n").join("")
  wait = if has_wait { "wait: 5\n" } else { "" }
  parser.parse(
    "## Enter\n```step\nrun: cd top\nrun: make top\ncheck: has top\n```\n"
      + "## Build\n```step\n{runs}run: lacks fault\nrun: make built\n"
      + "check: has built\ncheck: lacks flaw\n{wait}```\n"
      + "## Look\n## Use\n```step\nrun: make used\ncheck: has used\n```\n"
  )
}

fn folder_named_by(line: Str) -> Text {
  if line.words().list() is ["cd" | "enter", name, ..] { "{name}/" } else { "" }
}

// How Build comes to be unfinished. In the last case, that's only after the edit.
type Setback = failed | left_waiting | lapsed | lapses_later

test "a line that's gone from an unfinished step has no say in where any line is typed" (
  seed: u64,
  setback: Setback,
  is_done_by_hand: Bool,
) {
  var rng = random.new(seed)
  shapes = ["cd @", "enter @", "cd @ && lacks fault", "enter @ && lacks fault", "prepare @"]
  lines = List.filled_by(1 + rng.below(4), n => shapes[rng.below(5)].replace("@", "place{n}"))
  kept = lines.filter_map(line => if rng.below(2) == 0 { copy line } else { none })
  has_wait = setback is :left_waiting
  if setback is :failed { Shell.things.add("fault") }
  if has_wait { Shell.things.add("flaw") }
  Shell.responses["for it to pass."] = Turn { lines: [], patience: 0, hands_back: false }
  undo = Turn { lines: ["drop built"] }
  _ = run_session(
    book_around(lines, has_wait),
    if setback is :lapsed { [Turn { lines: ["drop built", "guide done"] }] } else { [] },
  )

  book = book_around(kept, has_wait)
  end = "/top/" + kept.map(line => folder_named_by(line)).join("")
  Shell.responses = Map()
  if setback is :lapses_later { _ = run_session(book, [undo]) }
  for line in book.steps[1].folder_changes {
    Shell.responses[line] = Turn { lines: ["cd {end}", "guide here"] }
  }

  Shell.things.retain(thing => thing is not ("fault" | "flaw"))
  if is_done_by_hand { Shell.things.add("built") }
  Shell.places = Set()
  progress = run_session(book, List.filled(3, Turn { lines: ["guide 3 done"] }))
  expect progress.is_finished(book)

  // The guide can't know of a `cd` that it neither sees nor types.
  is_end_known = Shell.places.any(((line, _)) => line == "make built")
    or kept == lines and setback is not :failed
    or not kept.any(line => line.starts_with("enter"))
  for (line, folder) in Shell.places {
    expect end.starts_with(folder)
    if line.ends_with("used") and is_end_known { expect folder == end }
  }
}

test "however a session ends, the run still has a folder to go on in" (seed: u64) {
  var rng = random.new(seed)
  book = generate_book(edit rng, is_routine: false)
  for _ in 0..4 {
    var turns = List.filled_by(1 + rng.below(3), _ => generate_turn(edit rng, book))
    for edit turn in turns {
      if rng.below(2) == 0 {
        turn.lines.insert(rng.below(turn.lines.size + 1), "guide here")
      }

      turn.hands_back = rng.below(2) == 0
    }

    expect run_session(book, turns).folder is not none
  }
}
