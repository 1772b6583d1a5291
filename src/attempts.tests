const migrate = Step {
  title: "Migrate",
  commands: ["lock", "migrate --all"],
  is_unrepeatable: true,
}

test "an unrepeatable step gets one attempt, and one more each time that's allowed" {
  var attempts = Attempts.new(), progress = Progress.new()
  for _ in 0..2 {
    expect attempts.begin_or_resume(migrate, edit progress) == 0
    attempts.close()
    expect attempts.begin_or_resume(migrate, edit progress) is none
    attempts.allow_retry(migrate)
  }
}

test "an attempt goes on after its last command, but not after a crash" {
  var attempts = Attempts.new(), progress = Progress.new()
  _ = attempts.begin_or_resume(migrate, edit progress)
  attempts.count_typed(migrate, 1)
  expect attempts.begin_or_resume(migrate, edit progress) == 1
  attempts = Attempts.new()
  expect attempts.begin_or_resume(migrate, edit progress) is none
}

expect may_have_tried("sudo migrate   --all --force", migrate, is_current: false)
expect not may_have_tried("ls", migrate, is_current: false)
