import system { FakeDisk }

with Fs, Disk, FileInfo, FileControl = FakeDisk.new()

test "what is saved is what is loaded" (title: Text, text: Text, status: Int) {
  var progress = Progress.new()
  progress.mark_started(title)
  progress.mark_passed(text)
  progress.override(title, text)
  progress.note(title, :ran(text, status))
  progress.values["NAME"] = text
  progress.folder = text
  Journal.open("state").save(progress)
  expect load("state") == progress
}

test "only one guide has a run at a time" {
  first = Journal.open("state")
  expect Journal.open("state") fails error.Error { .. }
  _ = take first
  _ = Journal.open("state")
}
