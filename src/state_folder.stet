// The folder where a run's progress is kept: FILE.run, or the one that `--state` names.
import io
import system

pub data StateFolder {
  path: Path,
  given: Text,  // as the command line has it, before any link to the runbook is followed
}

// Its whole path with no links in it, even if it has been removed.
pub fn StateFolder.real_path(self) -> Text { resolve("{@path}") }

fn resolve(path: Str) -> Text {
  io.real_path(system.any_path(path)) catch io.Error { reason: :missing, .. } {
    match path.trim_suffix("/").cut_last('/') {
      (parent, some(name)) => "{resolve("{parent}/")}/{name}"
      (name, none) => "{io.real_path(".")}/{name}"
    }
  }
}

// The whole paths by which this command names it. The person may have come to the working folder by
// a link, which is then a part of the name too.
pub fn StateFolder.names(self) -> List<Text> {
  if @given.starts_with("/") { return [@given] }
  var paths: List<Text> = ["{io.real_path(".")}/{@given}"]
  if Env.get("PWD") is some(shells) and (io.is_same_file("{shells}", ".") catch _ { false }) {
    paths.push("{shells}/{@given}")
  }

  paths
}
