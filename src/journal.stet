// Keeps a run's progress in a private folder, since captured values may be secrets.
import error
import io
import json
import ./progress { Progress }

// The right to save a run's progress, which only one process has at a time.
pub type Journal { folder: Path, lock: io.Lock }

pub fn Journal.open(folder: Path) -> Journal {
  io.make_private_folders(folder)
  lock = io.lock("{folder}/", 0s) catch io.Error { reason: :busy, .. } {
    fail error.other("another guide is using {folder}")
  }

  Journal { folder, lock }
}

// Once this returns, the progress survives a power cut.
pub fn Journal.save(self, progress: Progress) {
  claim if succeeds { io.save_private returned _ }

  io.save_private(progress_file(@folder), json.encode(progress))
}

// Puts the run aside under a new name, so that the next one starts afresh. Returns that name, or
// none if there was no run.
pub fn Journal.archive(self) -> Text? {
  if not io.exists(progress_file(@folder)) { return none }
  var number = 1
  while io.exists("{@folder}/earlier-{number}.json") { number += 1 }
  name = "earlier-{number}.json"
  io.rename_new(progress_file(@folder), "{@folder}/{name}")
  name
}

// A damaged file is an error, since starting afresh would repeat unrepeatable steps.
pub fn load(folder: Path) -> Progress {
  file = progress_file(folder)
  saved = io.read(file) catch io.Error { reason: :missing, .. } { return Progress.new() }
  json.decode_saved<Progress>(saved) catch e { fail error.other("{file} is damaged: {e}") }
}

fn progress_file(folder: Path) -> Path { "{folder}/progress.json" }
