# Notes

## Rules that must always hold
1. The guide never types while I hold the keyboard, and any key that I press takes it.
2. The guide gets the keyboard back only when I hand it back, and only at the shell's own prompt.
3. A step counts as done only when its check passes or I explicitly override it.
4. An unrepeatable step is never tried again unless I say so, even after a crash, and even if the
   progress was cleaned away or a link to the runbook has moved.
5. When I hand back, the guide finds out where things stand before it types another command.
6. My departures become suggestions. They never change what the runbook does by themselves.
7. The guide never goes past a step's untyped change of folder until I've said where to work.
8. A value captured just before a recheck finds an earlier step lapsed is captured again before a
   later step's commands use it.
9. Every line that the guide types in a run sees the same inputs, even after my improvising or a
   crash.
10. A secret never reaches the saved progress, `status` or the suggestions. That doesn't cover what
    commands print, the echo of my typing, the runbook's own text, folder names or altered copies.
11. A wait makes a step done only when all of its captures and checks pass in one round.
12. Every step that I wrote is in the run, or the runbook is refused.
13. A run leaves all my history files alone.
14. Unless I say `guide here`, neither my looking around, a restart nor a line that's gone from an
    unfinished step makes a command run in another folder.

## Other rules
- The shell is bash without ~/.bashrc, a history file or `!` expansion, so a runbook means the same
  for everyone. It gets the guide's environment. `PROMPT_COMMAND` is read-only, and
  `FUNCNEST` and the options `keyword` and `onecmd` are dropped. `HISTFILE` is emptied at every
  prompt, so it can't be captured.
- A run is refused if `POSIXLY_CORRECT`, `POSIX_PEDANTIC` or `SHELLOPTS` would start bash in POSIX
  mode. The message names the variable.
- The guide never types into a nested or remote shell, so write `run: ssh HOST COMMAND`.
- No command has a time limit. The person can take the keyboard from one that hangs.
- A terminal's own replies, such as the cursor's position, aren't keys and don't take the keyboard.
  But a reply that could be a key is a key: a position in the top row, which is also Shift-F3, or a
  reply that's split between two reads. A bell at its end is never a Ctrl-G.
- If keys were waiting when a prompt appeared, Ctrl-G needs a new prompt, and the guide says so.
- Ctrl-X Ctrl-E and vi's `v` do nothing, since bash would run the edited line unreported.
- A line of the person's counts as a try at an unrepeatable step if that's the current step, or if
  the line contains one of its commands. A try at another step isn't noticed if it's reworded, or
  made by a script or a nested shell. A line that is only a `guide` request, `exit` or `exit NUMBER`
  is not a try. The `cd` before a `guide here` is one.
- With the history off, a line isn't recorded, and counts as a try at every unrepeatable step.
- A line waits until the guide has saved what it may try, but no more than about ten seconds.
- What the person adds to an incomplete `run:` line counts as the guide's, and isn't recorded.
- A hand-back discards a half-typed line. While a program runs, Ctrl-G twice sends it one Ctrl-G.
- A `run:` line that fails stops its step. After a hand-back, a repeatable step starts from its top.
- A step with `wait:` is waiting from when its last command succeeds, even if the person has the
  keyboard by then. With no commands, it's from when its preconditions hold. It stops waiting when
  it's done, when its time runs out or when a new try begins, and that survives a restart.
- Whatever cuts a wait short, the guide looks at the step and rechecks the others as usual, and then
  waits the whole time again. It types neither the preconditions nor the commands, even if those were
  edited or an earlier step was repeated meanwhile. Only `guide retry` has it start from the top.
- Every round of a wait captures again, even for a lapsed step that has no commands. A restart
  doesn't stop to name a lapsed step that's already waiting.
- A wait that runs out is a departure, like any failed check, unless the step has no commands.
- A wait's SECONDS is only digits, so `+5` is refused.
- If the person only answers a command's question and runs nothing, the step goes on with its next
  command, even if it's unrepeatable.
- A check during which the person took the keyboard is run again. So one that always asks for a
  password can only be overridden.
- Preconditions, captures and checks run in a subshell with no input, and with the shell's options.
- After a hand-back, every step that has passed is rechecked, unless a later step `undoes:` it. One
  that has lapsed is named, and repeated only after one more Ctrl-G.
- An overridden step is never rechecked.
- Leave to retry ends if the step's check passes, if the person runs another command first, even on
  the same line, or if the session ends.
- A capture fails if its output is empty. Captured variables aren't exported, and the person can set
  them. The guide won't type a line that expands one that is empty or isn't UTF-8. It doesn't see a
  bare name after `let` or inside `[[ ]]`.
- A runbook is refused if it captures into a name that the shell uses, such as `LINES` or
  `DIRSTACK`.
- A recheck doesn't capture again, but repeating a step does. So does finding that a lapsed step
  would only pass with new values.
- What's captured without typing the step's commands is trusted once the rechecks are over. If they
  find an earlier step lapsed, the captures and checks run again when that's done, even after a
  restart. If they then fail, the step has lapsed, so an unrepeatable one gets no new try.
- A value isn't doubted unless a recheck sees the lapse. None does if the person mends the earlier
  step first, or if the next step `undoes:` it.
- For an overridden step, only the captures run again, and the guide hands over if one fails. A value
  that was already trusted stays, and so does one that the person has changed since.
- A step is repeated from the folder where it began, and rechecked in the one where it ended. If that
  folder is gone, the guide hands over. A repeat that stops short of its last `cd` keeps the old end.
- A `run:` line changes folder if it has `cd`, `pushd` or `popd` as a command, outside quotes and
  parentheses. If a done step has one that the guide never typed with success, the guide names it and
  hands over before any later step, even one with only prose, after every hand-back and restart.
- `guide here` then sets only where that step ends. So it does if that's what the guide would ask
  next, or if it's said again to correct the answer. Otherwise it replaces all the steps' folders.
- Before a step's lines, the guide also restores `OLDPWD` and the stack of `pushd`, which discards
  the person's own. A folder that it doesn't know is `/dev/null/unknown` there, as `OLDPWD` is at
  first.
- A line that's edited at all counts as gone. A step that lapses, or whose `done` is taken back, is
  unfinished from then on, so it loses the moves of lines that were edited out while it was done.
- When a move is taken back, so are those of the unfinished steps that began from it. A done step
  below it keeps its folder: it isn't done again, and is still rechecked there. It only passes a
  folder on if its own lines moved.
- An older run only saved where each step ended. That vouches for a step's first change of folder, if
  it ended somewhere new. The guide asks about any other.
- Captured values are shown on the screen and by `status`, and are saved as plain text.
- Captured values, the steps' folders and the way back from them survive a restart. Other state of
  the shell doesn't, so a step that sets some should check it.
- If progress can't be saved, the shell stays open, but the guide types no `run:` line.
- If a line removes FILE.run, or removes or changes its progress.json, the progress is put back at
  the next prompt, private and locked. It isn't put back in mid-line, so a crash then loses it.
- If another guide has locked the new folder or saved there meanwhile, the run is that guide's, even
  once it has gone. This one says so, saves nothing more, types no `run:` line and exits with 2.
- A `step` or `inputs` fence counts however far it's indented, so that it can be in a list. So does
  its closing line. In any other fence, a marker that's four spaces right of the first is just text.
- A run is refused if another guide has it, if its progress is damaged, or if a started step's title
  is no longer in the runbook. So is one that has lost a done step's title, while any unrepeatable
  step is untried, since that may be the same step. Other edits take effect at the next start.
- progress.json has a checksum, so an edit by hand counts as damage. A file from the first version
  has none, and is accepted if it has all its fields.
- A run's outside record goes when the run finishes or is reset. Only a started step makes one, not
  an unrepeatable step that was skipped or overridden. `status` and `edits` don't read it.
- The record covers each path that has picked the run up, and any that leads to the same state
  folder. A relative path is taken from the working folder, both as it really is and as `$PWD` names
  it.
- If a link has moved, `reset` by that path leaves the earlier progress alone, so that run can still
  be picked up by its real path. If the progress has moved along with the link, it's picked up there.
- A damaged record counts as one that can't be kept.
- A symbolic link to a runbook shares its run. A copy or a renamed file has a new one.
- Running a finished runbook does nothing, and exits with 0, unless its inputs are refused. It needs
  no secret, and no value for an input that was added since.
- The shell's jobs get SIGHUP if the run finishes or a signal ends the guide, but they go on after
  `exit` or Ctrl-D. After a signal, the exit code is 128 plus its number.
- A runbook is trusted, traps included.
- A one-row window narrower than the prompt isn't supported.
- In the `inputs` fence, a comment has a line to itself. A default is all that follows the `=`, less
  the spaces around it, so quotes and `#` are part of it.
- An input or a secret can't have a name that a capture can't. Nor can it be `FUNCNEST`, `HISTSIZE`,
  `HISTTIMEFORMAT`, `SHLVL` or `TMOUT`, which the shell has to change.
- In `HOST=db2 deploy`, where HOST is an input, the assignment fails and bash says so. `deploy` then
  runs with the run's own HOST, and the line has its status.
- In a value, as in a command, line separators and marks that change the direction of text count as
  control characters.
- If the inputs can't be saved, the shell stays open, but the guide types nothing, not even a check.
- An input or a secret that's unexported is exported again at the next prompt. One that `declare -a`
  has made an array can't be, so the guide types nothing more until it's restarted.
- `status` lists the saved inputs that the runbook declares, so none before a run has begun.
- A secret whose variable holds no valid value is named with the values that are lacking.
- If a line or a reason would still contain a secret with `$TOKEN` in its place, it's recorded as
  `[...]`.
- Each session hides its own secrets in what earlier ones saved. It drops a captured value that
  contains one, or whose name is now declared. Runs that `reset` put aside aren't touched.
- Once a secret is rotated, its old value isn't hidden, since nothing of it is saved.
- If a runbook has secrets, the options `verbose` and `xtrace` in `SHELLOPTS` are dropped, and
  `set -x` doesn't trace captures.
