fn one_step(title: Str, is_unrepeatable: Bool) -> Runbook {
  Runbook { steps: [Step { title, commands: ["send"], is_unrepeatable }] }
}

test "a done step can't be renamed into an untried, unrepeatable one" {
  var progress = Progress.new()
  if each(true, false) {
    progress.override("Sned", "by hand")
  } else {
    progress.mark_passed("Sned")
  }

  expect progress.lost_step(one_step("Send", is_unrepeatable: true)) == "Sned"
  expect progress.lost_step(one_step("Sned", is_unrepeatable: true)) is none
}

test "a done step can be renamed if nothing unrepeatable is left to type" {
  var progress = Progress.new()
  progress.override("Look", "fine")
  expect progress.lost_step(one_step("Send", is_unrepeatable: false)) is none
  progress.mark_started("Send")
  expect progress.lost_step(one_step("Send", is_unrepeatable: true)) is none
}

test "in a run that an earlier version saved, a step's move vouches for its first `cd` alone" {
  moved = `"moves":{"A":"/x"}`
  failed = `"departures":{"A":[{"command_failed":["cd x",1]}]}`
  (fields, untyped) = each((moved, "cd y"), (`"moves":{}`, "cd x"), ("{moved},{failed}", "cd x"))
  progress = json.decode_saved<Progress>(`{"standings":{"A":"passed"},` + fields + "}")
  book = Runbook {
    steps: [Step { title: "A", folder_changes: ["cd x", "cd y"] }, Step { title: "B" }],
  }

  expect progress.untyped_change_before(book, "B")?.line == untyped
}

test "in a run that an earlier version saved, a move goes with a line that may have made it" {
  (settled, failed, lines, folder) = each(
    ("", "cd x && false", "make", "/"),
    ("", ". env && false", "make", "/"),
    ("", "cd x && false", "cd x && false", "/x"),
    ("", "false", ". env;false", "/x"),
    (`"cd x"`, "false", "false", "/"),
    (`"cd x"`, "false", "cd x", "/x"),
    (`"cd x"`, "cd y && false", "cd x", "/"),
    (`"cd x","cd x"`, "false", "cd x", "/"),
  )
  var progress = json.decode_saved<Progress>(
    `{"folder":"/","moves":{"A":"/x"},"settled_changes":{"A":[`
      + settled
      + `]},`
      + `"departures":{"A":[{"command_failed":["`
      + failed
      + `",1]}]}}`
  )
  book = Runbook { steps: [Step { title: "A", commands: lines.split(';').map(line => copy line) }] }
  progress.begin_session(book)
  expect progress.folder_after(book, "A") == folder
}

test "a move with no trail lasts only until the step's commands have all succeeded" {
  var progress = json.decode_saved<Progress>(`{"folder":"/","moves":{"A":"/x"}}`)
  book = Runbook { steps: [Step { title: "A", commands: ["make"] }] }
  top = Place { folder: "/" }
  progress.follow_command(book, book.steps[0], 0, has_succeeded: true, from: top, to: top)
  expect progress.place_after(book, "A") == top
}

test "a run that was saved with trails keeps its folders and its way back" {
  progress = json.decode_saved<Progress>(
    `{"folder":"/","moves":{"A":"/x"},"trails":{"A":[{"line":"pushd x","place":{"folder":"/x","way_back":{"previous":"/","stack":["/"]}}}]},"kept_folders":{"B":"/y"},"settled_changes":{"A":["pushd x"]}}`
  )
  book = Runbook { steps: [Step { title: "A" }, Step { title: "B" }] }
  way_back = WayBack { previous: "/", stack: ["/"] }
  expect progress.place_before(book, "B") == Place { folder: "/x", way_back }
  expect progress.place_after(book, "B") == Place { folder: "/y", way_back }
}

fn having_recorded(word: Str) -> Progress {
  var progress = Progress.new()
  progress.override("A", "used {word}")
  progress.note("A", :ran("login {word}", 1))
  progress.note("A", :command_failed("the runbook's own s3cret", 1))
  progress.values["KEPT"] = "1"
  progress
}

test "what an earlier session saved loses a secret that it didn't know of, and nothing else" {
  var progress = having_recorded("s3cret")
  progress.values["NEW"] = "a s3cret"
  progress.values["TOKEN"] = "captured before it was declared"
  secrets = Secrets { values: Map.of_pairs([("TOKEN", "s3cret")]) }
  progress.hide_secrets(Runbook { secrets: ["TOKEN"] }, secrets)
  expect progress == having_recorded("$TOKEN")
}
