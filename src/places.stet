// Where the shell is, and where `cd -` and `popd` would take it.

// Stands for a folder that the guide doesn't know. Nothing can have this name, so a line can't go
// there, whereas `cd "$OLDPWD"` would succeed if that were empty.
pub const unknown = "/dev/null/unknown"

// The defaults are a new run's.
pub data WayBack {
  previous: Text = unknown,  // bash's OLDPWD
  stack: List<Text> = [],    // what `pushd` has put by, the latest first
}

// After moves that the guide has no record of.
pub const lost = WayBack { stack: [unknown] }

pub data Place { folder: Text, way_back: WayBack = WayBack {} }
