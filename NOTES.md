# Notes

## Rules that must always hold
1. The guide never types while I hold the keyboard, and any key that I press takes it.
2. The guide gets the keyboard back only when I hand it back, and only at the shell's own prompt.
3. A step counts as done only when its check passes or I explicitly override it.
4. An unrepeatable step is never tried again unless I say so, even after a crash, and even if the
   progress was cleaned away or a link to the runbook has moved.
5. When I hand back, the guide finds out where things stand before it types another command.
6. My departures become suggestions. They never change what the runbook does by themselves.
7. The guide never goes past a step's untyped change of folder until I've said where to work.
8. A value captured just before a recheck finds an earlier step lapsed is captured again before a
   later step's commands use it.
9. Every line that the guide types in a run sees the same inputs, even after my improvising or a
   crash.
10. A secret never reaches the saved progress, `status` or the suggestions. That doesn't cover what
    commands print, the echo of my typing, the runbook's own text, folder names or altered copies.
11. A wait makes a step done only when all of its captures and checks pass in one round.
12. Every step that I wrote is in the run, or the runbook is refused.
13. A run leaves all my history files alone.
14. Unless I say `guide here`, neither my looking around, a restart nor a line that's gone from an
    unfinished step makes a command run in another folder.

## Other rules
### The shell
- It's bash with the guide's environment, but without ~/.bashrc, a history file or `!` expansion.
  `PROMPT_COMMAND` is read-only, `HISTFILE` is emptied at every prompt, and `FUNCNEST` and the
  options `keyword` and `onecmd` are dropped. If there are secrets, so are `verbose` and `xtrace`,
  and `set -x` doesn't trace captures.
- A run is refused, with the variable's name, if `POSIXLY_CORRECT`, `POSIX_PEDANTIC` or `SHELLOPTS`
  would start bash in POSIX mode.
- The guide never types into a nested or remote shell, so write `run: ssh HOST COMMAND`. No command
  has a time limit.
- Preconditions, captures and checks run in a subshell with no input, and with the shell's options.
- Of the shell's state, only captured values, the steps' folders and the way back survive a restart.
- The shell's jobs get SIGHUP if the run finishes or a signal ends the guide. After a signal, the
  exit code is 128 plus its number.

### The keyboard
- A terminal's own reply, such as the cursor's position, only takes the keyboard if it could be a
  key. That's a position in the top row, which is also Shift-F3, or a reply that's split between two
  reads. A bell at its end is never a Ctrl-G.
- A hand-back discards a half-typed line. If keys were waiting when the prompt appeared, it needs a
  new prompt, and the guide says so. While a program runs, Ctrl-G twice sends it one Ctrl-G.
- Ctrl-X Ctrl-E and vi's `v` do nothing, since bash would run the edited line unreported.
- If the person only answers a command's question or completes an incomplete `run:` line, that isn't
  recorded, and the step goes on, even if it's unrepeatable.
- A check during which the person took the keyboard is run again. So one that always asks for a
  password can only be overridden.

### Steps and tries
- A `run:` line that fails stops its step, and a hand-back starts a repeatable one from its top. An
  overridden step is never rechecked.
- A line of the person's is a try at each unrepeatable step whose command it contains, and at all of
  them if the history is off, when it isn't recorded. A try that's reworded, or made by a script or
  a nested shell, is only noticed at the current step. A line that is only a `guide` request, `exit`
  or `exit NUMBER` is no try, but the `cd` before a `guide here` is one.
- A line waits until the guide has saved what it may try, but no more than about ten seconds.
- Leave to retry also ends if the step's check passes, if a command follows on the same line, or if
  the session ends.

### Waits
- A step is waiting from when its last command succeeds, even if the person has the keyboard by
  then, until it's done, its time runs out or a new try begins. A wait that runs out is a departure,
  unless the step has no commands.
- Before a wait begins afresh, the guide looks and rechecks as usual. It types neither the
  preconditions nor the commands, even if they were edited or an earlier step was repeated. A
  restart doesn't stop to name a lapsed step that's already waiting.

### Captured values
- A capture fails if its output is empty. Its variable isn't exported, and the person can set it.
  Its value is shown on the screen and by `status`, and is saved as plain text.
- The guide won't type a line that expands a captured variable which is empty or isn't UTF-8. It
  doesn't see a bare name after `let` or inside `[[ ]]`.
- A recheck doesn't capture again. Repeating a step does, as does each round of a wait, and finding
  that a lapsed step would only pass with new values.
- A value only goes stale if it was captured without typing its step's commands, and the rechecks
  that follow find a lapse. They don't if the person mends the earlier step first, or if the next
  step `undoes:` it. It stays stale through a restart, until it's captured again or the person
  changes it.
- If a step fails when its stale values are captured again, it has lapsed, so an unrepeatable one
  gets no new try. For an overridden step only the captures run, and the guide hands over if one
  fails.

### Folders
- If a step's folder is gone, the guide hands over. A repeat that stops short of its last `cd` keeps
  the old end.
- The guide asks about an untyped `cd` before any later step, even one with only prose, after every
  hand-back and restart. `guide here` also answers just for that step if it's what the guide would
  ask next, or if it's said again to correct the answer.
- Before a step's lines, the guide restores `OLDPWD` and the stack of `pushd`, which discards the
  person's own. A folder that it doesn't know is `/dev/null/unknown` there, as `OLDPWD` is at first.
- A line that's edited at all counts as gone. A step that lapses, or whose `done` is taken back,
  loses the moves of lines that were edited out while it was done.
- When a move is taken back, so are those of the unfinished steps that began from it. A done step
  below it isn't done again, and is still rechecked where it was. It only passes a folder on if its
  own lines moved.
- An older run doesn't say which line made a move, so the way back past it is unknown. If that was a
  `cd` that the guide doesn't see, in a line that succeeded, the move lasts until the step's
  commands have all succeeded again. In the oldest runs, a step that ended somewhere new vouches
  only for its first `cd`.

### Reading a runbook
- A fence is unclear if one of its lines is left of its marker, repeats that marker four or more
  spaces in, or would open another such fence. That's a mistake if it hides a `##` heading or a
  `step` or `inputs` fence. A fence with no label is judged together with those above it. Otherwise
  two markers that pair up are a fence, even if each has lost its own partner.
- A `step` or `inputs` fence counts however far it's indented, and so does its closing line. In any
  other fence, a marker that's four spaces right of the first is just text.
- A name that the shell uses, such as `LINES`, `DIRSTACK` or `HISTFILE`, can't be captured or
  declared. Nor can `FUNCNEST`, `HISTSIZE`, `HISTTIMEFORMAT`, `SHLVL` or `TMOUT` be declared.
- A wait's SECONDS is only digits. In the `inputs` fence, a comment has a line to itself, and a
  default is all that follows the `=`, less the spaces around it.
- A command or a value can't contain a line separator or a mark that changes the direction of text.
- An edit takes effect at the next start, even in a finished run.

### Inputs and secrets
- One that's unexported is exported again at the next prompt. One that `declare -a` has made an
  array can't be, so the guide types nothing more until it's restarted.
- `status` lists the saved inputs that the runbook declares. A refusal names a secret with no valid
  value among those that are lacking.
- If a line or a reason would still contain a secret with `$TOKEN` in its place, it's recorded as
  `[...]`.
- Each session hides its secrets in the run's earlier progress, though not in runs that were put
  aside. It drops a captured value that contains one, or whose name is now declared.

### Progress
- If progress can't be saved, the shell stays open, but the guide types no `run:` line. Until the
  inputs are saved, it doesn't even type a check.
- Progress that a line removes or changes is put back private and locked, but not in mid-line, so a
  crash then loses it.
- A run is refused while another guide has it. One that has locked the new folder or saved there
  takes the run for good, and the first guide says so and exits with 2.
- An edit to progress.json by hand counts as damage. A file from the first version has no checksum,
  and is accepted if it has all its fields.
- A symbolic link to a runbook shares its run. A copy or a renamed file has a new one.
- Only a started step makes an outside record, and not one that was skipped or overridden. It goes
  when the run finishes or is reset, and a damaged one counts as one that can't be kept.
- The record covers each path that has picked the run up, and any that leads to the same state
  folder. A relative path is taken from the working folder, both as it really is and as `$PWD` names
  it.
- After a link has moved, the run can be picked up by its real path, even after a `reset` by the
  link's. If the progress has moved along with the link, it's picked up there.
