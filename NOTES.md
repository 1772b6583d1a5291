# Notes

## Open questions
- **Which checks are "relevant" after a hand-back?** Taken to be those of every step that has
  passed, unless a later step `undoes:` it. An author can forget that line, and going back to "Stop
  the service" is an outage. So the guide names the steps that need repeating, and waits for one
  more Ctrl-G before it repeats them.
- **Is it a retry if the person tried an unrepeatable step first?** Taken to be one. The guide can't
  know what an improvised command did. So the step counts as started once the person runs any
  command while it's the current step, or runs a line that contains one of its commands at any time.
- **Is a terminal's reply a key, if a key could have sent it?** Taken to be one, since rule 1 comes
  first. Shift-F3 and a cursor's position in the top row are the same bytes, so a command that asks
  for the position there gives the person the keyboard.

## Rules that must always hold
1. The guide never types while I hold the keyboard, and any key that I press takes it.
2. The guide gets the keyboard back only when I hand it back, and only at the shell's own prompt.
3. A step counts as done only when its check passes or I explicitly override it.
4. An unrepeatable step is never tried again unless I say so, even after a crash.
5. When I hand back, the guide finds out where things stand before it types another command.
6. My departures become suggestions. They never change what the runbook does by themselves.

## Other rules
- The shell is bash without ~/.bashrc, a history file or `!` expansion, so a runbook means the same
  for everyone. It gets the guide's environment. `PROMPT_COMMAND` is read-only.
- The guide never types into a nested or remote shell, so write `run: ssh HOST COMMAND`.
- Nothing has a time limit. The person can take the keyboard from a command that hangs.
- A terminal's own replies, such as the cursor's position, aren't keys and don't take the keyboard.
  But one that's split between two reads does take it. A bell at its end is never a Ctrl-G.
- A hand-back discards a half-typed line. While a program runs, Ctrl-G twice sends it one Ctrl-G.
- A `run:` line that fails stops its step. After a hand-back, a repeatable step starts from its top.
- If the person only answers a command's question and runs nothing, the step goes on with its next
  command, even if it's unrepeatable.
- A check during which the person took the keyboard is run again. So one that always asks for a
  password can only be overridden.
- Preconditions, captures and checks run in a subshell with no input.
- An overridden step is never rechecked.
- Leave to retry ends if the person runs another command first, or the session ends.
- A capture fails if its output is empty. Captured variables aren't exported, and the person can set
  them. The guide won't type a line that expands one that is empty or isn't UTF-8.
- A recheck doesn't capture again, but repeating a step does.
- Captured values are shown on the screen and by `status`, and are saved as plain text.
- Captured values and the guide's folder survive a restart. Other state of the shell doesn't, so a
  step that sets some should check it.
- If progress can't be saved, the shell stays open, but the guide types no `run:` line.
- A run is refused if another guide has it, if its progress is damaged, or if a started step's title
  is no longer in the runbook. So is one that has lost a done step's title, while any unrepeatable
  step is untried, since that may be the same step. Other edits take effect at the next start.
- progress.json has a checksum, so an edit by hand counts as damage. A file from the first version
  has none, and is accepted if it has all its fields. Removing the file starts the run afresh.
- A symbolic link to a runbook shares its run. A copy or a renamed file has a new one.
- Running a finished runbook does nothing, and exits with 0.
- When the session ends, its jobs get SIGHUP, as when a window is closed. If a signal ends it, the
  exit code is 128 plus the signal's number.
