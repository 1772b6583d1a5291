import random { Rng }

const sample = """
  # Upgrade
  Tell support first.

  ## Stop
  ```step
  # A comment.
  needs: test -d /srv
  run: stop web
  run: echo a: b
  capture: PID = cat pid | sed s/a=//
  check: ! alive
  unrepeatable
  ```
  It takes a minute.

  ## Look around
  ````sh
  ## not a heading
  ```step
  ````

  ## Start
  ~~~ step
  undoes: Stop
  ~~~
  """

test "reads advice and every kind of instruction" {
  book = parse(sample)
  expect book.introduction == ["# Upgrade", "Tell support first."]
  expect book.steps == [
    Step {
      title: "Stop",
      advice: ["It takes a minute."],
      preconditions: ["test -d /srv"],
      commands: ["stop web", "echo a: b"],
      captures: [Capture { name: "PID", command: "cat pid | sed s/a=//" }],
      checks: ["! alive"],
      is_unrepeatable: true,
      comments: ["# A comment."],
      has_block: true,
      insertion_line: 9,
    },
    Step {
      title: "Look around",
      advice: ["````sh", "## not a heading", "```step", "````"],
      insertion_line: 20,
    },
    Step { title: "Start", undoes: ["Stop"], has_block: true, insertion_line: 24 },
  ]
}

expect parse("\u{feff}" + sample.replace("\n", "\r\n")) == parse(sample)

fn block(lines: Str) -> Runbook { parse("## A\n```step\n{lines}\n```\n") }

test "a mistake in the layout is reported with its line" {
  expect parse("just prose") fails Mistake { line_number: 1, problem: :no_steps }
  expect parse("## ") fails Mistake { line_number: 1, problem: :empty_title }
  expect parse("## A\n## A") fails Mistake { line_number: 2, problem: :repeated_title }
  expect parse("```step\n```") fails Mistake { line_number: 1, problem: :block_outside_step }
  expect parse("## A\n```sh\n## B") fails Mistake { line_number: 2, problem: :unclosed_fence }
  expect parse("## A\n<!--\n## B") fails Mistake { line_number: 2, problem: :unclosed_comment }
  expect parse("## A\nUnrepeatable") fails Mistake { line_number: 2, problem: :stray_mark }
  expect block("```\n```step") fails Mistake { line_number: 4, problem: :second_block }
}

test "a fence that may hide a step is reported with the line that makes it unclear" {
  (advice, line_number) = each(
    ("```\n    ```\n## B\n```", 3),
    ("```sh\n## B\n```sh\n```", 4),
    ("```sh\n```step\nrun: a\n```", 3),
    ("1. ```sh\n   ls\n## B\n   ```", 4),
    ("- ```step\n  run: a\n## B\n  ```", 4),
    ("    ~~~^^^\n\n## B\n    ~~~", 4),
    (" ```\n    ```\n ```\n## B\n ```", 3),
    ("> ~~~sh\ntext\n~~~\n## B\n ~~~\n text\n     ~~~\n ~~~", 9),
    ("~~~sh\ntext\n## B\n   ~~~\n   text\n       ~~~\n   ~~~", 8),
  )
  expect parse("## A\n{advice}\n") fails Mistake { line_number, problem: :unclear_fence }
}

test "an untidy fence that hides no step is no mistake" {
  advice = each("1. ```sh\nls\n```", "   ```\n     ```", "```\n```sh\n```", "```step\n    ```")
  expect parse("## A\n{advice}\n## B\n```sh\n## comment\n```\n").steps.size == 2
}

test "a doubtful instruction is refused" {
  expect block(each("unrepeatible", "unrepeatable: no", "ls")) fails Mistake {
    problem: :unknown_instruction,
    ..,
  }

  expect block("check: a\n" + each("needs: b", "run: b", "capture: B = b")) fails Mistake {
    problem: :out_of_order,
    ..,
  }

  expect block(each("run:", "check", "check: # later")) fails Mistake { problem: :no_command, .. }
  expect block(each("run: a\rb", "run: a\u{1b}[201~")) fails Mistake {
    problem: :control_character,
    ..,
  }

  expect block("capture: " + each("A", "1A = b", "A;B = c", "= b")) fails Mistake {
    problem: :bad_capture,
    ..,
  }

  expect block("capture: A = a\ncapture: A = b") fails Mistake { problem: :repeated_capture, .. }
  expect block("undoes: A") fails Mistake { problem: :unknown_step, .. }
  expect block("unrepeatable") fails Mistake { problem: :nothing_to_repeat, .. }
}

test "a wait of 1 to 3600 seconds may be anywhere in its block" {
  seconds = each(1, 20, 3600)
  var lines: List<Text> = ["needs: a", "run: b", "capture: C = c", "check: d"]
  lines.insert(each(0..=4), "wait: {seconds}")
  expect block(lines.join("\n")).steps[0].wait == seconds
}

test "any other wait is reported with its line" {
  value = each("0", "3601", "1.5", "5s", "", "-1", "+5", "1 2", "99999999999999999999")
  expect block("check: a\nwait: {value}") fails Mistake { line_number: 4, problem: :bad_wait }
}

test "each step may have one wait, if it has a check" {
  expect block("wait: 20\ncheck: a\nwait: 20") fails Mistake {
    line_number: 5,
    problem: :second_wait,
  }

  expect block("run: a\nwait: 20\ncapture: B = b") fails Mistake {
    line_number: 4,
    problem: :nothing_to_wait_for,
  }

  waiting = "```step\nwait: 5\ncheck: a\n```\n"
  book = parse("## A\n{waiting}## B\n```step\nrun: b\n```\n## C\n{waiting}")
  expect book.steps.map(step => step.wait) == [5, none, 5]
}

test "a damaged runbook is read or refused" (position: u16, new_byte: u8?) {
  var source = copy sample.bytes
  index = Int(position) % source.size
  if new_byte is some(byte) { source[index] = byte } else { source.truncate(index) }
  book = parse(source.utf8_lossy()) catch _ { return }
  expect not book.steps.is_empty()
}

test "a step that's commented out isn't a step" {
  book = parse("<!--\n## Wipe\n```step\nrun: wipe\n```\n-->\n## Look\n")
  expect book.steps.map(step => step.title) == ["Look"]
}

test "a heading with a space before it begins a step" {
  book = parse("## Get approval\n ## Wipe\n```step\nrun: wipe\n```\n")
  expect book.steps.size == 2 and book.steps[0].commands.is_empty()
}

table Section    | before: Str           | after: Str | is_step: Bool {
  plain          | "## "                 | ""         | true
  indented       | "   ## "              | ""         | true
  with_tab       | "##\t"                | ""         | true
  after_comment  | "<!-- x -->\n## "     | ""         | true
  after_example  | "~~~\n<!--\n~~~\n## " | ""         | true
  commented      | "<!--\n\n## "         | "\n-->"    | false
  commented_snug | " <!-- ## "           | " -->"     | false
  example        | "````md\n## "         | "\n````"   | false
}

test "each heading that a reader sees is a step, with its own commands" (sections: List<Section>) {
  var source = "", titles = List<Text>()
  for index, section in sections + [Section.plain] {
    source += "{section.before}S{index}\n```step\nrun: S{index}\n```{section.after}\n"
    if section.is_step { titles.push("S{index}") }
  }

  steps = parse(source).steps
  expect steps.map(step => step.title) == titles
  expect steps.all(step => step.commands == [step.title])
}

// The lines of a fence, as Markdown has them after `lead`, which is an indent or a list's markers.
fn fenced(lead: Str, marker: Str, label: Str, body: [Text]) -> List<Text> {
  margin = " ".repeat(lead.replace("1.\t", "1.  ").size)
  [copy "{lead}{marker}{label}"] + (body + [marker]).map(line => margin + line)
}

const leads: List<Text> = [
  "", " ", "   ", "- ", "* ", "+   ", "1. ", "10) ", "1.\t", " - ", "- 1. ", "    - ", "      ",
]

fn pick(edit rng: Rng, choices: [Text]) -> Text { choices[rng.below(choices.size)] }

// A valid fence, which quotes either steps or lines that look like its own end.
fn generate_advice(edit rng: Rng, quotes_steps: Bool) -> List<Text> {
  marker = pick(edit rng, ["````", "~~~~"])
  quoted: List<Text> = if quotes_steps {
    ["text", "", "## Example", "```", "- ```step", "    ~~~", "<!--"]
  } else {
    ["text", "    {marker}", "- {marker}", "{marker}sh"]
  }

  body = List.filled_by(rng.below(4), _ => pick(edit rng, quoted))
  fenced(pick(edit rng, leads), marker, pick(edit rng, ["", "sh"]), body)
}

// Each step has its title as its command, or else only prose.
fn generate_step(edit rng: Rng, title: Str, has_block: Bool, advice: [Text]) -> Text {
  var block = List<Text>()
  if has_block {
    block = fenced(pick(edit rng, leads), pick(edit rng, ["```", "~~~"]), "step", ["run: {title}"])
  }

  lines = if rng.below(2) == 0 { advice + block } else { block + advice }
  "## {title}\n{lines.join("\n")}\n"
}

fn expect_steps(book: Runbook, have_blocks: [Bool]) {
  expect book.steps.map(step => step.title) == List.filled_by(have_blocks.size, n => "S{n}")
  for n, step in book.steps {
    expect step.commands == if have_blocks[n] { [step.title] } else { [] }
  }
}

test "wherever its fences begin, a tidy runbook has just the steps that were written" (seed: u64) {
  var rng = random.new(seed)
  for _ in 0..20 {
    have_blocks = List.filled_by(4, _ => rng.below(3) > 0)
    var source = fenced(pick(edit rng, leads), "```", "inputs", ["input: A"]).join("\n") + "\n"
    quotes_steps = rng.below(2) == 0
    for n, has_block in have_blocks {
      advice = generate_advice(edit rng, quotes_steps)
      source += generate_step(edit rng, "S{n}", has_block, advice)
    }

    book = parse(source)
    expect_steps(book, have_blocks)
    expect book.has_input("A")
  }
}

test "however a fence is botched, every step is there or the runbook is refused" (seed: u64) {
  var rng = random.new(seed)
  for _ in 0..50 {
    have_blocks = List.filled_by(4, _ => rng.below(2) > 0)
    marker = pick(edit rng, ["```", "~~~"])
    var source = "", has_lost_end = false
    for n, has_block in have_blocks {
      var advice = fenced(pick(edit rng, leads), marker, pick(edit rng, ["", "sh"]), ["text"])
      match rng.below(8) {
        0 => advice[2] = marker
        1 => advice[2] = pick(edit rng, [" ", "    ", "\t", "- "]) + advice[2]
        2 => advice.insert(2, "    " + advice[2])

        // Two bare lines that have each lost their partner are just a fence, so it's only one.
        3 if not has_lost_end => _ = advice.pop()
        4 if not has_lost_end => advice[0] = pick(edit rng, ["Run ", "> "]) + advice[0]
        else => {}
      }

      has_lost_end = has_lost_end or advice.size == 2 or advice[0][0] is 'R' | '>'
      source += generate_step(edit rng, "S{n}", has_block, advice)
    }

    book = parse(source) catch mistake {
      expect 1 <= mistake.line_number <= source.lines().size
      continue
    }

    expect_steps(book, have_blocks)
  }
}

fn declaring(lines: Str, steps: Str = "## A\n") -> Runbook {
  parse("```inputs\n{lines}\n```\n{steps}")
}

test "reads every kind of declaration" {
  book = declaring(
    "input: HOST\n\n # A comment.\ninput: URL = a b=c:d \nchoice:STAGE=x \ty\nsecret: TOKEN"
  )
  expect book.inputs == [
    Input { name: "HOST" },
    Input { name: "URL", default: "a b=c:d" },
    Input { name: "STAGE", choices: ["x", "y"] },
  ]

  expect book.secrets == ["TOKEN"] and book.introduction.is_empty()
}

fn expect_refused(lines: [Str], problem: Problem) {
  for line in lines {
    mistake: Mistake? = {
      _ = declaring("input: HOST\nsecret: TOKEN\n{line}")
      none
    } catch e {
      e
    }

    expect mistake == Mistake { line_number: 4, problem }
  }
}

test "a doubtful declaration is reported with its line" {
  expect_refused(["HOST", "inputs: A", "run: A", "choice: A", "secret: A = b"], :bad_declaration)
  expect_refused(["input:", "input: 1A", "input: A B"], :bad_declaration)
  expect_refused(
    ["input: A =", "input: A = a\tb", "choice: A = ", "choice: A = \u{85}"],
    :bad_value,
  )
  expect_refused(["input: PATH", "secret: __A", "choice: TMOUT = 1"], :reserved_name)
  expect_refused(["input: HOST", "input: TOKEN", "secret: HOST"], :already_declared)
}

test "a declared name can't be captured" {
  steps = "## A\n```step\ncapture: HOST = echo x\n```\n"
  expect declaring(each("input: HOST", "secret: HOST"), steps) fails Mistake {
    line_number: 6,
    problem: :already_declared,
  }
}

test "there's one inputs block, and it comes before the steps" {
  expect declaring("```\n```inputs") fails Mistake { line_number: 3, problem: :second_inputs }
  expect parse("## Note\n```inputs\n```") fails Mistake {
    line_number: 2,
    problem: :misplaced_inputs,
  }

  expect parse("```inputs\ninput: A") fails Mistake { line_number: 1, problem: :unclosed_fence }
}

test "an inputs block in a comment or an example declares nothing" {
  (before, after) = each(("<!--", "-->"), ("````md", "````"))
  expect parse("{before}\n```inputs\ninput: A\n```\n{after}\n## A").inputs.is_empty()
}
