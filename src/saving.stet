// When the guide saves the progress, and what it does if it can't.
part of guide

type Occasion =
  | new_session
  | first_turn  // The inputs are saved, or a restart could give the rest of the run others.
  | step_start  // It's on the disk before anything is typed, so that no crash can hide it.
  | next_command
  | next_event     // The shell holds a line that it has reported until the guide listens again.
  | between_lines  // There's no prompt between the lines of a paste.

fn Guide.is_save_due(self, occasion: Occasion) -> Bool {
  match occasion {
    // The run may have been picked up by another path, which a save adds to its outside record.
    :new_session => not @progress.tries_at_stake(@book).is_empty()
    :first_turn => not @progress.inputs.is_empty()
    :step_start => true
    :next_event => @progress != @last_saved

    // Any line may have removed the progress. If another guide has taken the run since, that stops
    // the next command, but isn't worth a warning after every line.
    :next_command | :between_lines =>
      (occasion is :next_command or not @journal.is_taken()) and not @journal.is_in_place()
  }
}

// Hands over if a save is due and fails.
fn Guide.require_save(edit self, occasion: Occasion) {
  if not @is_save_due(occasion) { return }
  @save() catch e { fail Handover.cannot_save("{e}") }
  @last_saved = @progress
}

// Only warns, since a full disk may be what the person is here to mend.
fn Guide.try_to_save(edit self, occasion: Occasion) {
  claim if occasion is :next_event { old @progress == old @last_saved or Journal.save called }

  if not @is_save_due(occasion) { return }
  @last_saved = @progress  // If the save fails, that's only said once for each change.
  @save() catch e { Shell.say("I couldn't save the progress: {e}") }
}

fn Guide.save(edit self) {
  claim before Journal.save(_, saved) { identical(saved, old @progress) }

  @journal.save(@progress)
  @record.keep(@book, @progress) catch e {
    if not @has_warned_of_record { Shell.say(outside_record.warning("{e}")) }
    @has_warned_of_record = true
  }
}
