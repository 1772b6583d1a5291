// These run the real main on a simulated machine. The scripts in test/ drive it with a real shell.
import server/scenarios { CommandResult, read_file, run_command, write_file }

const book = "## Prepare\n## Migrate\n```step\nrun: migrate\ncheck: migrated\nunrepeatable\n```\n"

fn with_tool(scene: fn()) {
  scenarios.run(main, autostart: false, files: [("book.md", book)], scene)
}

const halfway = `{"standings":{"Prepare":{"overridden":"looked fine"}},"started":["Migrate"],"departures":{},"values":{"A":"1"},"has_reached_end":false}`

const fresh_status = "1. Prepare: to do\n2. Migrate (unrepeatable): to do\n"

test "status shows where each step stands" with scenarios {
  with_tool(() => {
    expect run_command("status book.md") == CommandResult { stdout: fresh_status }
    write_file("book.md.run/progress.json", halfway)
    expect run_command("status book.md") == CommandResult {
      stdout: "1. Prepare: done on your word: looked fine\n2. Migrate (unrepeatable): started\nA=1\n",
    }

    expect run_command("status book.md --state other") == CommandResult { stdout: fresh_status }
  })
}

test "reset keeps every earlier run" with scenarios {
  with_tool(() => {
    expect run_command("reset book.md").stdout == "There is no run to put aside.\n"
    for number in 1..=2 {
      write_file("book.md.run/progress.json", halfway)
      expect run_command("reset book.md").exit_code == 0
      expect read_file("book.md.run/earlier-{number}.json") == halfway
      expect run_command("status book.md").stdout == fresh_status
    }
  })
}

test "damaged progress isn't taken for a fresh run" with scenarios {
  with_tool(() => {
    write_file("book.md.run/progress.json", each("", halfway[..30], `{}`, `{"standings":{}}`))
    result = run_command("{each("status", "run")} book.md")
    expect result.exit_code == 2 and result.stderr.contains("is damaged")
  })
}

test "a runbook that can't be used is reported" with scenarios {
  with_tool(() => {
    write_file("bad.md", "## A\n## A\n")
    expect run_command("status bad.md") == CommandResult {
      exit_code: 2,
      stderr: "runbook: bad.md:2: an earlier step has this title\n",
    }

    expect run_command("status x")
      == CommandResult { exit_code: 2, stderr: "runbook: \"x\": no such file or folder\n" }
  })
}

test "a mistake in a wait is refused, with its line" with scenarios {
  with_tool(() => {
    lines = each(
      "check: test -e up\nwait: " + each("0", "3601", "1.5", "5s"),
      "wait: 20\nwait: 20\ncheck: test -e up",
      "run: true\nwait: 20",
    )
    write_file("b.md", "## Start\n```step\nrun: echo go >> log\n{lines}\n```\n")
    result = run_command("run b.md")
    expect result.exit_code == 2 and result.stderr.starts_with("runbook: b.md:5: ")
  })
}

test "a started step can't be renamed into an untried one" with scenarios {
  with_tool(() => {
    write_file("book.md.run/progress.json", halfway)
    write_file("book.md", book.replace("Migrate", "Migrate the data"))
    result = run_command("run book.md")
    expect result.exit_code == 2 and result.stderr.contains("this run started \"Migrate\"")
  })
}

const with_inputs = "```inputs\ninput: HOST\ninput: PORT = 1\ninput: ZONE = a\n```\n" + book

test "status lists the saved inputs in the runbook's order, between the steps and the values"
    with scenarios {
  with_tool(() => {
    write_file("book.md", with_inputs)
    expect run_command("status book.md") == CommandResult { stdout: fresh_status }
    saved = halfway.replace(`"values"`, `"inputs":{"PORT":"2","HOST":"db1"},"values"`)
    write_file("book.md.run/progress.json", saved)
    expect run_command("status book.md").stdout.lines()[2..]
      == ["input HOST=db1", "input PORT=2", "A=1"]
  })
}

test "a run that finished before there were inputs can't be given one" with scenarios {
  with_tool(() => {
    write_file("book.md", with_inputs)
    finished = `{"standings":{"Prepare":"passed","Migrate":"passed"},"started":[],"departures":{},"values":{},"has_reached_end":true}`
    write_file("book.md.run/progress.json", finished)
    expect run_command("run book.md").exit_code == 0
    expect run_command("run book.md HOST=db1") == CommandResult {
      exit_code: 2,
      stderr: "runbook: this run finished without a value for HOST. Reset to start another\n",
    }

    expect read_file("book.md.run/progress.json") == finished
  })
}
