// Remembers, outside the project, where an unfinished run that has started an unrepeatable step
// keeps its progress. Otherwise it would look like a new run once that was removed, or once its
// path led somewhere else.
//
// A bookmark is a file named NAME-FOLDER.json. Those are hashes of the state folder's path, as the
// command line has it and with its links resolved. So no run has to read another's.
import codec
import error
import io
import json { Json }
import settings
import sha256
import system
import ./journal
import ./progress { Progress }
import ./runbook { Runbook }

data Bookmark {
  folder: Text,
  started: List<Text>,  // the titles of unrepeatable steps
  session_id: Text?,
}

Bookmark is Json { is_saved = true }

// Those of one command line.
pub type Bookmarks {
  shelf: Path? = none,     // the folder that they're in
  obstacle: Text = "",     // why there's no shelf
  names: List<Text> = [],  // the hashes of the ways in which this command names its state folder
  folder: Text = "",
}

// `given` is the state folder as the command line has it, and `folder` is where that now leads.
pub fn Bookmarks.new(given: Str, folder: Path) -> Bookmarks {
  {
    shelf = settings.path("XDG_STATE_HOME/runbook")
      else settings.path("HOME/.local/state/runbook")
      else fail error.other("HOME isn't set")
    names = whole_paths(given).map(path => hash(path))
    Bookmarks { shelf, names, folder: resolve("{folder}") }
  } catch e {
    Bookmarks { obstacle: "{e}" }
  }
}

// The path with no links in it, even if its folder has been removed.
fn resolve(path: Str) -> Text {
  io.real_path(system.any_path(path)) catch io.Error { reason: :missing, .. } {
    match path.trim_suffix("/").cut_last('/') {
      (parent, some(name)) => "{resolve("{parent}/")}/{name}"
      (name, none) => "{io.real_path(".")}/{name}"
    }
  }
}

// The person may have come to the working folder by a link, which is then a part of the name too.
fn whole_paths(given: Str) -> List<Text> {
  if given.starts_with("/") { return [given] }
  var paths: List<Text> = ["{io.real_path(".")}/{given}"]
  if Env.get("PWD") is some(shells) and (io.is_same_file("{shells}", ".") catch _ { false }) {
    paths.push("{shells}/{given}")
  }

  paths
}

fn hash(path: Str) -> Text {
  parts = path.split('/').filter(part => part is not ("" | "."))
  codec.hex(sha256.sha256(parts.join("/"))[..16])
}

// Where a run was kept that this command has led to, and whose starts `progress` doesn't hold.
pub fn Bookmarks.lost_run(self, progress: Progress) -> Text? {
  shelf = try @shelf
  for file in @list(shelf) {
    bookmark = json.decode_saved<Bookmark>(io.read("{shelf}/{file}"))

    // A run may have been moved, as when `--state` names a link that it has changed.
    is_same_run = bookmark.folder == @folder or bookmark.session_id == progress.session_id
    if is_same_run and bookmark.started.all(title => progress.started.has(title)) { continue }

    // Someone with another home folder may have reset it.
    if not journal.has_archived(system.any_path(bookmark.folder), bookmark.session_id) {
      return bookmark.folder
    }

    io.remove("{shelf}/{file}")
  }

  none
}

// Brings them up to date with progress that has been saved. That survives a power cut too.
pub fn Bookmarks.keep(self, book: Runbook, progress: Progress) {
  started = progress.tries_at_stake(book)
  if started.is_empty() {
    shelf = @shelf else return
    for file in @list(shelf) {
      if @is_about_folder(file) { io.remove("{shelf}/{file}") }
    }

    return
  }

  shelf = @shelf else fail error.other(system.unquoted_line(@obstacle))
  contents = json.encode(Bookmark { folder: @folder, started, session_id: progress.session_id })
  for name in @names {
    file: Path = "{shelf}/{name}-{hash(@folder)}.json"
    if (io.read(file) catch _ { [] }) == contents.bytes { continue }
    io.make_private_folders(shelf)
    io.save_private(file, contents)
    for other in @list(shelf) {
      if other.starts_with(name) and not @is_about_folder(other) { io.remove("{shelf}/{other}") }
    }
  }
}

// Returns whether there were any.
pub fn Bookmarks.forget(self) -> Bool {
  shelf = @shelf else return false
  files = @list(shelf)
  for file in files { io.remove("{shelf}/{file}") }
  not files.is_empty()
}

// The files of the runs that have had one of these names, or this folder.
fn Bookmarks.list(self, shelf: Path) -> List<Text> {
  // None can have been kept in a folder that's out of reach.
  files = io.list_names(shelf) catch io.Error { reason: :missing | :not_folder | :denied, .. } {
    []
  }

  files.filter(
    file => file.ends_with(".json")
      and (@is_about_folder(file) or @names.any(name => file.starts_with(name)))
  )
}

fn Bookmarks.is_about_folder(self, file: Str) -> Bool { file.ends_with("-{hash(@folder)}.json") }

pub fn warning(reason: Str) -> Text {
  "I can't keep a record of this run outside its folder, so I may not notice if its progress is lost: {reason}"
}
