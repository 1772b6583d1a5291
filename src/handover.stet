// The reasons for which the guide gives up the keyboard.

pub type Handover =
  | by_hand
  | no_check
  | precondition_failed(command: Text)
  | command_failed(status: Int)
  | check_failed
  | waited_in_vain(limit: Int, seconds: Int)
  | already_tried
  | lapsed(labels: List<Text>)
  | missing_value(name: Text)
  | unexportable(name: Text)
  | cannot_refresh
  | folder_is_gone
  | way_back_unknown(line: Text)
  | untyped_change(label: Text, line: Text)
  | cannot_save(reason: Text)

pub fn Handover.message(self) -> Text {
  match self {
    :by_hand => "This step is yours to do. I'll check it when you hand back."
    :no_check => "This step has no check, so it's your call. Say `guide done` if it's done."
    :precondition_failed(command) => "A precondition doesn't hold: {command}"
    :command_failed(status) => "That command failed with status {status}."
    :check_failed => "The commands ran, but a capture or a check fails."
    :waited_in_vain(limit, seconds) => {
      overrun = if seconds > limit { " ({seconds} with the last round)" } else { "" }
      "I waited {limit.with_noun("second")}{overrun}, but a capture or a check still fails."
    }
    :already_tried => "This step is unrepeatable and may have been tried, so I won't type it. Say `guide retry` or `guide done`."
    :lapsed(labels) => "No longer done: {labels.join("; ")}. Hand back and I'll go back over that, or say `guide N done` to leave it."
    :missing_value(name) =>
      "{name} has no value, so I won't type a line that uses it. Set it with {name}=VALUE."
    :unexportable(name) => "{name} has become an array, which commands can't see, so I won't type in this shell. Say `exit`, and run me again."
    :cannot_refresh =>
      "That capture fails, and I won't use its old value. Mend it, set another value or unset it."
    :folder_is_gone =>
      "I can't get back to that folder. Restore it, or go to another and say `guide here`."
    :way_back_unknown(line) => "I don't know which folder this would go back to, so the rest of the step is yours to do: {line}"
    :untyped_change(label, line) => "Go to the folder where {label} ends, and say `guide here`. It's done, but I haven't seen this succeed: {line}"
    :cannot_save(reason) => "I won't type a step that I can't record: {reason}"
  }
}

expect Handover.waited_in_vain(2, 5).message().starts_with("I waited 2 seconds (5 with the last")
