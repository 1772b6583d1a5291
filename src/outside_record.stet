// Remembers, outside the project, where an unfinished run that has started an unrepeatable step
// keeps its progress. Otherwise it would look like a new run once that was removed, or once its
// path led somewhere else.
//
// An entry is a file named NAME-FOLDER.json. Those are hashes of the state folder's path, as the
// command line has it and with its links resolved. So no run has to read another's.
import codec
import error
import io
import json { Json }
import settings
import sha256
import system
import ./journal
import ./progress { Progress }
import ./runbook { Runbook }
import ./state_folder { StateFolder }

data Entry {
  folder: Text,
  started: List<Text>,  // the titles of unrepeatable steps
  session_id: Text?,
}

Entry is Json { is_saved = true }

// Where one command line's entries are.
pub type Location {
  folder: Path,
  name_hashes: List<Text>,
  state_folder: Text,  // its real path
}

pub type OutsideRecord = available(Location) | unavailable(reason: Text)

pub fn OutsideRecord.new(state: StateFolder) -> OutsideRecord {
  location = locate(state) catch e { return :unavailable("{e}") }
  :available(location)
}

fn locate(state: StateFolder) -> Location {
  folder = settings.path("XDG_STATE_HOME/runbook")
    else settings.path("HOME/.local/state/runbook")
    else fail error.other("HOME isn't set")
  Location { folder, name_hashes: state.names().map(hash), state_folder: state.real_path() }
}

fn hash(path: Str) -> Text {
  parts = path.split('/').filter(part => part is not ("" | "."))
  codec.hex(sha256.sha256(parts.join("/"))[..16])
}

// Removes the entries of runs that have been reset, until it meets one whose starts `progress`
// doesn't hold. Returns where that run was kept.
pub fn OutsideRecord.prune_and_find_lost_run(self, progress: Progress) -> Text? {
  :available(location) = self else return none
  for file in location.list() {
    entry = json.decode_saved<Entry>(io.read(location.path_of(file)))
    if entry.is_held_by(progress, location.state_folder) { continue }

    // Someone with another home folder may have reset it.
    if not journal.has_archived(system.any_path(entry.folder), entry.session_id) {
      return entry.folder
    }

    io.remove(location.path_of(file))
  }

  none
}

fn Entry.is_held_by(self, progress: Progress, state_folder: Str) -> Bool {
  // A run may have been moved, as when `--state` names a link that it has changed.
  is_same_run = @folder == state_folder or @session_id == progress.session_id
  is_same_run and @started.all(title => progress.started.has(title))
}

// Brings the record up to date with progress that has been saved. That survives a power cut too.
pub fn OutsideRecord.keep(self, book: Runbook, progress: Progress) {
  started = progress.tries_at_stake(book)
  match self {
    :available(location) if started.is_empty() => location.remove_state_folders_entries()
    :available(location) => location.write(Entry {
      folder: location.state_folder,
      started,
      session_id: progress.session_id,
    })
    :unavailable(reason) => if not started.is_empty() {
      fail error.other(system.unquoted_line(reason))
    }
  }
}

// Removes this command's entries, and returns whether there were any.
pub fn OutsideRecord.forget(self) -> Bool {
  :available(location) = self else return false
  files = location.list()
  for file in files { io.remove(location.path_of(file)) }
  not files.is_empty()
}

// Under each name, it replaces any entry about another state folder.
fn Location.write(self, entry: Entry) {
  contents = json.encode(entry)
  for name in @name_hashes {
    path: Path = "{@folder}/{name}-{hash(@state_folder)}.json"
    if (io.read(path) catch _ { [] }) == contents.bytes { continue }
    io.make_private_folders(@folder)
    io.save_private(path, contents)
    for other in @list() {
      if other.starts_with(name) and not @is_about_state_folder(other) {
        io.remove(@path_of(other))
      }
    }
  }
}

fn Location.remove_state_folders_entries(self) {
  for file in @list() {
    if @is_about_state_folder(file) { io.remove(@path_of(file)) }
  }
}

// The files of the runs that have had one of these names, or this state folder.
fn Location.list(self) -> List<Text> {
  // None can have been kept in a folder that's out of reach.
  files = io.list_names(@folder) catch io.Error { reason: :missing | :not_folder | :denied, .. } {
    []
  }

  files.filter(
    file => file.ends_with(".json")
      and (@is_about_state_folder(file) or @name_hashes.any(name => file.starts_with(name)))
  )
}

fn Location.is_about_state_folder(self, file: Str) -> Bool {
  file.ends_with("-{hash(@state_folder)}.json")
}

fn Location.path_of(self, file: Str) -> Path { "{@folder}/{file}" }

pub fn warning(reason: Str) -> Text {
  "I can't keep a record of this run outside its folder, so I may not notice if its progress is lost: {reason}"
}
