// Keeps a run's progress in a private folder, since captured values may be secrets.
import crc
import error
import io
import json
import ./progress { Progress }

// The right to save a run's progress, which only one process has at a time.
pub type Journal {
  folder: Path,
  lock: io.Lock?,               // none once another guide has taken the run
  saved_file: io.Stat? = none,  // as the last save left it
}

pub fn Journal.open(folder: Path) -> Journal {
  lock = lock_folder(folder) else fail error.other("another guide is using {folder}")
  Journal { folder, lock }
}

// Makes the folder if it's missing. Returns none if another guide has it.
fn lock_folder(folder: Path) -> io.Lock? {
  io.make_private_folders(folder)
  io.lock("{folder}/", 0s) catch io.Error { reason: :busy, .. } { none }
}

// Once this returns, the progress survives a power cut.
pub fn Journal.save(edit self, progress: Progress) {
  claim if succeeds {
    any io.save_private(file, contents) returned _ {
      file == progress_file(@folder) and contents == encode(progress)
    }
  }

  // It only writes under the lock, and never again once the run has been taken.
  claim before io.save_private(_, _) {
    Journal.holds_lock returned true or lock_folder returned some(_)
  }

  claim if (old self).is_taken() { @is_taken() and io.save_private never called }

  if not @is_taken() and not @holds_lock() { @lock = @lock_again(progress) }
  if @is_taken() {
    fail error.other("another guide has taken the run in {@folder}")
  }

  io.save_private(progress_file(@folder), encode(progress))
  @saved_file = io.stat(progress_file(@folder))
}

pub fn Journal.is_taken(self) -> Bool { @lock is none }

// Whether the last save is still there, and locked. A command such as `git clean` may remove it.
pub fn Journal.is_in_place(self) -> Bool {
  saved = @saved_file else return false

  // If the folder can't be looked at, the save that follows says why.
  (@holds_lock() and io.stat(progress_file(@folder)) == saved) catch _ { false }
}

// A lock stays with its folder, so it keeps nobody out once that has been removed or renamed.
fn Journal.holds_lock(self) -> Bool {
  lock = @lock else return false
  match Disk.stat_file(lock.file) {
    :ok(locked) => io.stat(@folder) is some(folder) and folder.is_same_file(locked)
    :failed(reason) => fail io.error(@folder, reason)
  }
}

// Returns none if another guide has the run, or has saved its own progress there and left.
fn Journal.lock_again(self, progress: Progress) -> io.Lock? {
  lock = try lock_folder(@folder)
  contents = io.read(progress_file(@folder)) catch io.Error { reason: :missing, .. } { return lock }
  if decode(contents).session_id == progress.session_id { lock } else { none }
}

// Saves for the last time.
pub fn Journal.close(take self, progress: Progress) {
  claim if succeeds {
    any Journal.save(_, saved) returned _ { identical(saved, progress) }
  }

  @save(progress)
}

// Puts the run aside under a new name, so that the next one starts afresh. Returns that name, or
// none if there was no run.
pub fn Journal.archive(self) -> Text? {
  if not io.exists(progress_file(@folder)) { return none }
  var number = 1
  while io.exists("{@folder}/earlier-{number}.json") { number += 1 }
  name = "earlier-{number}.json"
  io.rename_new(progress_file(@folder), "{@folder}/{name}")
  name
}

// Whether a run that this session saved last has been put aside in the folder.
pub fn has_archived(folder: Path, session_id: Text?) -> Bool {
  names = io.list_names(folder) catch _ { return false }
  for name in names {
    if not name.starts_with("earlier-") { continue }
    earlier = decode(io.read("{folder}/{name}")) catch _ { continue }
    if earlier.session_id == session_id { return true }
  }

  false
}

// A damaged file is an error, since starting afresh would repeat unrepeatable steps.
pub fn load(folder: Path) -> Progress {
  claim if succeeds {
    io.read failed io.Error { reason: :missing, .. } or any io.read(file, _) returned contents {
      file == progress_file(folder) and identical(result, decode(contents))
    }
  }

  file = progress_file(folder)
  contents = io.read(file) catch io.Error { reason: :missing, .. } { return Progress.new() }
  decode(contents) catch e { fail error.other("{file} is damaged: {e}") }
}

fn encode(progress: Progress) -> List<u8> { with_checksum(json.encode(progress)) }

fn decode(contents: [u8]) -> Progress {
  if without_checksum(contents) is some(object) { return json.decode_saved<Progress>(object) }
  if contents.starts_with(checksum_opening) { fail error.other("it doesn't match its checksum") }

  // The first version saved no checksum, but it never left out one of these.
  document = json.parse(contents)
  for name in ["standings", "started", "departures", "values", "has_reached_end"] {
    if not document.at(name).has_value() { fail error.other("it lacks the field {name}") }
  }

  json.decode_saved<Progress>(contents)
}

// Nothing that was saved is lost, or taken for damage.
pub proof fn reads_back(progress: Progress) {
  claim if encode(progress) returns saved { decode(saved) == progress }
}

// Damage can leave valid JSON, so the object's first member is a checksum of the bytes after it.
const checksum_opening = `{"checksum":"`
const checksum_size = checksum_of("").size

fn checksum_of(members: [u8]) -> Text { "{checksum_opening}{crc.crc32(0, members).hex(8)}\"," }

fn with_checksum(object: [u8]) -> List<u8> {
  require object.first() == '{'
  claim without_checksum(result) == object

  concat([checksum_of(object[1..]), object[1..]])
}

fn without_checksum(contents: [u8]) -> List<u8>? {
  members = try contents.slice(checksum_size, contents.size)
  if contents.starts_with(checksum_of(members)) { concat(["\{", members]) } else { none }
}

fn progress_file(folder: Path) -> Path { "{folder}/progress.json" }
