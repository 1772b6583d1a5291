// Where a step has taken the shell. The rest of the code reads a route whole, and replaces it
// whole. It's saved in three maps, since each was added by a version whose runs still have to open.
part of progress

// A command of a step's, and where it left the shell.
pub data Stop { line: Text, place: Place }

data Route {
  // It's none if the step ends where it begins, and so follows the steps above it.
  end: Str?,
  // The commands that led there, in order. It's empty if the guide didn't see them, as when the
  // person has said `guide here`.
  trail: [Stop],
  // The step's changes of folder that were typed with success, or answered for by `guide here`.
  // It's only none in an older run, which `settled_lines` allows for.
  settled: [Text]?,
}

// A step that has never moved the shell has none.
fn Progress.route(self, title: Str) -> Route? {
  if not @moves.has(title) and not @settled_changes.has(title) { return none }
  Route {
    end: @route_end(title),
    trail: @trails.get(title) else [],
    settled: @settled_changes.get(title),
  }
}

// It's asked of every step above the one in hand, so it doesn't build the whole route.
fn Progress.route_end(self, title: Str) -> Str? { @moves.get(title) }

// Replaces the step's route with one that leads to `folder`.
fn Progress.set_route(
  edit self,
  book: Runbook,
  title: Str,
  folder: Str,
  take trail: List<Stop>,
  take settled: List<Text>,
) {
  @remove_route(title)
  if @folder_before(book, title) != folder { @moves[title] = folder }
  if not trail.is_empty() { @trails[title] = trail }
  @settled_changes[title] = settled
}

fn Progress.remove_route(edit self, title: Str) {
  _ = @moves.swap_remove(title)
  _ = @trails.swap_remove(title)
  _ = @settled_changes.swap_remove(title)
}

// Every step now ends where it begins. Its changes stay settled, so that the guide doesn't ask
// about them again. That also leaves it a route with no trail, past which the way back is unknown.
fn Progress.forget_route_ends(edit self) {
  @moves = Map()
  @trails = Map()
}
