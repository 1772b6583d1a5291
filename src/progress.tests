fn one_step(title: Str, is_unrepeatable: Bool) -> Runbook {
  Runbook { steps: [Step { title, commands: ["send"], is_unrepeatable }] }
}

test "a done step can't be renamed into an untried, unrepeatable one" {
  var progress = Progress.new()
  if each(true, false) {
    progress.override("Sned", "by hand")
  } else {
    progress.mark_passed("Sned")
  }

  expect progress.lost_step(one_step("Send", is_unrepeatable: true)) == "Sned"
  expect progress.lost_step(one_step("Sned", is_unrepeatable: true)) is none
}

test "a done step can be renamed if nothing unrepeatable is left to type" {
  var progress = Progress.new()
  progress.override("Look", "fine")
  expect progress.lost_step(one_step("Send", is_unrepeatable: false)) is none
  progress.mark_started("Send")
  expect progress.lost_step(one_step("Send", is_unrepeatable: true)) is none
}
