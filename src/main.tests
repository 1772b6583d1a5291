// These run the real main on a simulated machine. The scripts in test/ drive it with a real shell.
import server/scenarios { CommandResult, run_command, write_file }

const book = "## Prepare\n## Migrate\n```step\nrun: migrate\ncheck: migrated\nunrepeatable\n```\n"

fn with_tool(scene: fn()) {
  scenarios.run(main, autostart: false, files: [("book.md", book)], scene)
}

test "status lists the steps" with scenarios {
  with_tool(() => {
    expect run_command("status book.md") == CommandResult { stdout: "1. Prepare\n2. Migrate\n" }
  })
}

test "a runbook that can't be used is reported" with scenarios {
  with_tool(() => {
    write_file("bad.md", "## A\n## A\n")
    expect run_command("status bad.md") == CommandResult {
      exit_code: 2,
      stderr: "runbook: bad.md:2: an earlier step has this title\n",
    }

    expect run_command("status x")
      == CommandResult { exit_code: 2, stderr: "runbook: \"x\": no such file or folder\n" }
  })
}
