import system { FakeDisk }
import ./runbook { Step }

with Fs, Disk, FileInfo, FileControl = FakeDisk.new()

test "what is saved is what is loaded" (title: Text, text: Text, status: Int) {
  var progress = Progress.new()
  progress.mark_started(title)
  progress.mark_passed(text)
  progress.override(title, text)
  progress.begin_wait(title)
  progress.note(title, :ran(text, status))
  progress.values["NAME"] = text
  progress.folder = text
  Journal.open("state").close(progress)
  expect load("state") == progress
}

test "only one guide has a run at a time" {
  first = Journal.open("state")
  expect Journal.open("state") fails error.Error { .. }
  _ = take first
  _ = Journal.open("state")
}

// As the first version saved it, with no checksum.
const unsummed = `{"standings":{"A":"passed"},"started":["B"],"departures":{},"values":{"N":"1"},"has_reached_end":false}`

fn sample() -> Progress {
  var progress = Progress.new()
  progress.mark_passed("A")
  progress.mark_started("B")
  progress.values["N"] = "1"
  progress
}

fn is_refused(contents: [u8]) -> Bool {
  _ = decode(contents) catch _ { return true }
  false
}

test "a run that the first version saved is picked up" { expect decode(unsummed) == sample() }

test "a run that was saved before there were waits is picked up, and isn't waiting" {
  progress = decode(
    `{"checksum":"a3544f38","standings":{},"started":["A"],"departures":{"A":["check_failed"]},"inputs":{},"values":{},"doubts":{},"folder":"/","moves":{},"settled_changes":{},"has_reached_end":false,"session_id":"5b122e612d90b74f"}`
  )
  expect progress.started.has("A") and not progress.is_waiting(Step { title: "A", wait: 20 })
}

test "progress is refused if it's cut short, or any bit or stretch of it is damaged" {
  whole = encode(sample())
  for at in 0..whole.size {
    for bit in 0..8 {
      expect is_refused(concat([whole[..at], [whole[at] ^ (1 << bit)], whole[at + 1..]]))
    }

    for end in at + 1..=whole.size {
      rest = concat([whole[..at], whole[end..]])
      expect is_refused(rest) == (rest != json.encode(sample()))
    }
  }
}

test "progress with no checksum is refused if it has lost a field" {
  var tree = json.parse(unsummed).tree()
  name = each("standings", "started", "departures", "values", "has_reached_end")
  if each(true, false) { _ = tree.remove(name) } else { _ = tree.put(name, :null) }
  expect is_refused(tree.json())
}
