# runbook

Walks through a maintenance procedure in one live shell. It types the routine steps, hands you the
keyboard for judgment calls, and checks where things stand before it goes on. It needs Linux and
bash (it's tested with 5.2).

    stet build                          # writes tmp/main, which you can install as `runbook`
    tmp/main run examples/upgrade.md    # start, or pick up after an exit or a crash
    tmp/main status examples/upgrade.md # where each step stands
    tmp/main edits examples/upgrade.md  # your departures, as a patch of suggestions
    tmp/main reset examples/upgrade.md  # put this run aside, so that the next starts afresh

Progress is kept in a private folder, FILE.run, or the one that `--state` names. `run` exits with 0
when every step is done, 1 if it's left unfinished, and 2 on an error or a refusal. If a line such
as `git clean -fdx` removes the progress, the guide puts it back at the next prompt. If another
guide has taken the run by then, this one leaves it alone and types no more commands.

**Once an unfinished run has started an unrepeatable step, the same `run` never begins afresh.** If
the progress is gone, an older copy has lost that start, or a link on the way to it has moved, the
command is refused and says where the progress was kept. `reset` with the same path makes way for a
new run. For this the guide keeps a private record in ~/.local/state/runbook, or under
`XDG_STATE_HOME`, with the state folder's path and the titles of those steps. If it can't, it says so
and goes on. There's no record for another user, home folder or machine, or for a run that an older
version saved last. Nor does it help if it's removed too, or if you rename the folder that you run
from.

## At the keyboard
**Any key takes the keyboard**, and reaches the shell, so Ctrl-C interrupts as usual and you can
answer a password prompt. Ctrl-G takes it without sending anything.

**Ctrl-G hands it back**, once the shell is at its own prompt. The guide skips what you've done,
reruns the checks of earlier steps, and goes on. If one of those now fails, it says so, and repeats
that step after another Ctrl-G.

| At the prompt | |
|-|-|
| `guide status` | Show where each step stands |
| `guide [N] done [REASON]` | Count the current step, or step N, as done without its check |
| `guide [N] retry` | Allow one more try at an unrepeatable step, or take back a `done` |
| `guide here` | Say where a step ends, if the guide asks. At other times, have every step work in your folder |
| `exit` | Stop, and pick up later. By itself, it isn't a try at an unrepeatable step |

The lines that you run at the prompt are recorded, unless they begin with a space. What you type
into a program never is. Suggestions are comments, such as `# run: rm stale.lock`, for you to adopt.

## Writing a runbook
It's Markdown. Each `##` heading begins a step, unless it's inside a fence or `<!-- -->`, and its
prose is shown as advice.

    ## Back up the host names
    Make sure that nobody is editing them.
    ```step
    needs: test -r /etc/hosts
    run: cp /etc/hosts hosts.bak
    capture: SIZE = wc -c < hosts.bak
    check: cmp /etc/hosts hosts.bak
    ```

| Line | Meaning |
|-|-|
| `needs: COMMAND` | Has to succeed before the step begins |
| `run: COMMAND` | Is typed into the shell. A step with none is yours to do, unless it has a `wait:` |
| `capture: NAME = COMMAND` | Keeps the output as `$NAME`, for the checks and later steps |
| `check: COMMAND` | Succeeds if the step is done. A step with none waits for `guide done` |
| `wait: SECONDS` | The captures and checks may take this long to pass, from 1 to 3600 |
| `undoes: TITLE` | This step reverses that earlier one, whose check needn't go on passing |
| `unrepeatable` | The `run:` lines are tried only once |

Each may be left out, all but `wait:` may be repeated, and the first four go in that order.
**Captures and checks also run before a step, which is skipped if they pass.** So they should only
look, and a check should fail until the work is done. To keep the output of a command that changes
something, write `run: ID=$(create-snapshot)` and `capture: ID = echo "$ID"`.

**Any fence may be in a list,** even on an item's first line, but it needs its closing line. If a
fence would hide a `##` heading or a `step` or `inputs` fence, and it's unclear where it begins or
ends, that's a mistake with a line number. It's unclear if one of its lines is left of its marker,
repeats that marker four or more spaces in, or would open another such fence. A fence with no label is
judged together with those above it, since their markers may be paired wrongly. To quote a fence,
give the outer one a longer marker. Otherwise two markers that pair up are a fence, even if each has
lost its own partner.

If a step is skipped, and an earlier one then fails its recheck, the skipped step's captures and
checks run again once that's mended. Values from before then stay as they were.

**If a step is done without its `cd`,** because it was skipped, overridden or done by hand, the guide
names that line and waits. Go to the folder where the step ends, and say `guide here`. Earlier steps
keep their folders. The guide only sees `cd`, `pushd` or `popd` as a command in a `run:` line, outside
quotes and parentheses. It misses one in a sourced file, an alias, a function that the line calls or
`eval 'cd app'`, and if that's skipped, later steps stay in the earlier folder.

**`cd -` and `popd` go where the runbook's own lines have led,** wherever you've been and however
often the session has ended. A new run has nowhere to go back to. The guide doesn't know the way back
past a `guide here`, or past a move that an older version saved. It then hands over in place of typing
the `cd -` or `popd`, and the rest of that step is yours. One that it doesn't see is typed, and fails.

**If you edit or remove a line that changed folder,** and its step is unfinished, that move is taken
back, along with the step's later ones. Done steps keep their folders. A run that an older version
saved doesn't say which line made a move. If that was a `cd` that the guide doesn't see, in a line
that succeeded, the move lasts until the step's commands have all succeeded again.

## Waiting for a step
A step that has a check may have one `wait:` line, anywhere in its fence.

    ## Start the service
    ```step
    run: systemctl start shop
    check: curl -fs localhost:8080/health
    wait: 30
    ```

Once its commands have succeeded, the guide runs its captures and checks. If one fails, it runs them
all again from the first, with a second between rounds, and goes on when a whole round passes. A step
with no commands waits once its preconditions hold. Nothing else waits: not the look before a step, a
precondition, a failed command or a recheck.

If a round fails after SECONDS have gone by, the guide hands over, as for any failed check. So a
hand-back then types the commands again, unless the check passes or the step is unrepeatable. A
running check is never cut off.

**If a wait is cut short,** by a crash or because you took the keyboard, the guide waits afresh when
it comes back to that step. It doesn't type the commands again, unless you say `guide retry`.

## Inputs and secrets
One `inputs` fence, before the first step, says what a run has to be given. It may have blank lines
and `#` comments. Its names follow the rules for captures, and can't also be captured.

    ```inputs
    input: HOST
    input: PORT = 5432
    choice: STAGE = staging production
    secret: TOKEN
    ```

PORT has a default, and STAGE has to be one of its words. With TOKEN in the environment, start with:

    runbook run FILE HOST=db1 STAGE=staging

A value is all that follows the first `=`, and has to be nonempty UTF-8 with no control characters.
The environment never supplies an input. An unknown or repeated name, a bad value or a missing one
is refused, which types nothing and changes no progress.

**A run keeps its inputs, defaults included, until `reset`.** A restart needn't repeat them, and a
different value is refused, even once the run is finished. So is a value that a finished run never
had, and a runbook that no longer declares a saved input or allows its value. An input that's added
in mid-run gets its value at the next start. `status`, `edits` and `reset` need no values or
secrets.

Inputs and secrets are exported and read-only, for the runbook's lines and for yours. The inputs are
listed when the shell opens, and by `status`. To give one command another value, write
`env HOST=db2 COMMAND`. Without the `env`, bash complains and runs it with the run's own.

**A secret comes from the environment variable of its name,** whenever `run` opens a shell, and may
differ each time. It has to be a valid value of six or more characters. The guide never prints,
types or saves it:
- In a recorded line or reason, `$TOKEN` stands in for it.
- A capture whose output contains it fails. If you put it in a captured variable, that has no value.
- An input that contains it is refused.

**This doesn't cover** what commands print, the echo of your typing, the runbook's own text, folder
names or altered copies, such as one in base64. A session only knows the secret's current value.

## What's proved
The proofs say what the guide never does. That it gets through a runbook is only tested. So are three
things that all of the proofs rely on, and REVIEWS.md has known bugs in the last two:
- **Reading the runbook.** The proofs are about the steps and lines that the guide found in it.
- **That bash runs a line as it was meant,** including the quoting of checks and captures.
- **The shell's reports** of its prompt, its folder, a check's answer, a captured value and the lines
  that you enter. The proofs take these at their word.

The numbers are those of the rules in NOTES.md.

1. **The guide types only when it holds the keyboard,** the shell has reported its prompt, and its
   last look at the keyboard found no key. All else that the shell's terminal is sent came from
   yours, in order and unchanged, except that a Ctrl-G may be held back.

   **A key takes the keyboard,** even if it comes among the terminal's own replies. The keys are
   listed by `has_key` in src/replies.stet: characters, and control, Alt, arrow and function keys,
   including F3 with Shift, Alt or Ctrl. The proof runs from the bytes that were read to those that
   are queued for the shell. The reading and writing themselves are only tested.
2. **The keyboard returns only after a Ctrl-G** that the shell confirms at its prompt. A later key
   cancels the hand-back, if it comes before that. These are only tested: that a key which arrives
   together with the Ctrl-G cancels it too, and that the bell at the end of a terminal's reply isn't
   taken for a Ctrl-G.
3. **A step is marked as passed only if it has checks,** and the shell answered success after each
   was typed. The only other way to become done is `guide done` for that step, while you have the
   keyboard. That a plain `run: guide done` doesn't say it for you then is only tested. A runbook is
   trusted, though: a trap that it sets runs as part of your next line, and can.
4. **A step's start is saved before any of its commands is typed.** An unrepeatable step that's
   recorded as started gets no new attempt without `guide retry` for that step, which that attempt
   uses up. An attempt types each command at most once and in order, however often it's interrupted.
   A command of yours ends any attempt, and cancels any `guide retry`. Unless it's just `exit`, it
   also counts as starting the current step, if that's unrepeatable.

   The saved progress reads back as it was written, and a session never forgets that a step was
   started. Unless the guide exits with an error, it saves those starts again at the end. It refuses
   to run if a started step's title is gone, or if a done step's is gone while an unrepeatable one
   looks untried. Each save first checks or takes the lock, and nothing is saved once the run has
   been found to be another guide's.

   Before it types a command, the guide has also tried to record that start outside the project. It
   tries to read that record before it opens a shell, and opens none if it finds the run lost.

   These are only tested: what that record holds, telling from it that a run is lost, surviving a
   crash, restoring the done steps, values and folders at a restart, refusing a damaged file,
   telling your commands from `guide` requests and `exit`, noticing that you tried some other step,
   holding your line until that's saved, ending an attempt when a command fails, putting back
   progress that was removed, and noticing another guide.
5. **Before it types a step's commands, the guide has looked again since your last hand-back.** All
   earlier steps are done. Every step that counts as passed has passed its checks since then, unless
   a later step `undoes:` it and those between are done. That also holds when it finishes. It doesn't
   mean that they still pass: a step that breaks afterwards, as during a long wait, can go unnoticed.

   Unless it's resuming an attempt, the guide has also looked at whether the step itself is done, and
   seen its preconditions hold. That it skips a step which passes, rechecks later steps after
   repeating an earlier one and types each line in the right folder is only tested.
6. **The guide's copy of the runbook never changes during a session,** and only the code that keeps
   the progress and its outside record writes files. That applying the suggestions changes no step's
   behavior is only tested.
7. **The guide types none of a step's lines while a done step above it has a `cd` that isn't
   accounted for.** Finding those lines is only tested. So is accounting for one only when it's typed
   with success or you say `guide here`.
8. **It types no step's commands, and doesn't finish, while an earlier step's value is marked as
   stale.** A value is stale if it was captured just before an earlier step failed its recheck. That
   just those are marked, and stay so until they're captured again or you change them, is only
   tested.
9. **No session changes or drops a saved input, and the guide types nothing until it has saved
   them.** The shell's startup script is made from those same inputs. A start is only accepted if
   each value is the saved one, a given one or the default, none that's given is passed over, and
   each is among its choices. Unless the run is finished, it has every input and secret. A finished
   run gains none. These are only tested: reading the arguments, accepting a good start, that a
   refusal changes nothing, and that bash exports the values and keeps them read-only.
10. **No secret of this session is in an accepted input,** or in a line, a reason or a captured
    value as the guide records it. These are only tested: reading the secrets from the environment,
    that `$TOKEN` stands in, that the capture fails, hiding a secret in what an earlier session
    saved, and that none reaches a refusal, the screen, `status` or the suggestions by some other
    way.
11. **A wait makes a step done only in a round where each of its captures succeeded, and then each
    of its checks.** The guide only pauses for a step that has a `wait:`, and doesn't type the
    commands of one that's marked as waiting unless you've said `guide retry`. These are only
    tested: the timing, that a capture's value is the last round's, when a step is marked as waiting
    and when that's cleared, and that the mark survives a crash.

Rules 12 to 14, about lost steps, history files and wrong folders, are only tested.

## What's checked at run time
Each start takes the run's lock, and checks the saved progress against its checksum. A file from the
first version has none, so it's only checked for its fields, until it's next saved. The progress is
also compared with the outside record. That only knows of unrepeatable steps, so nothing notices any
other progress that was removed between sessions, or replaced by an older copy.

## How it's tested
- With a pretend shell: crashes, power cuts and a failing disk, and generated people on generated
  runbooks that have every kind of line. A witness that only sees the terminal judges rules 3 to 5,
  8 and 11.
- With a real bash on a real pseudo-terminal: the relay, the shell's reports, quoting, captured
  values, inputs, secrets, folders, waits, the ways of entering a line, recovery from `kill -9`,
  removed progress, moved links, two guides at once, history files, and each setting that bash reads
  from its environment, one at a time. The answers of checks, and where generated runbooks' `cd -`
  and `popd` go, are compared with bash's own.
- By themselves: reading runbooks, with generated tidy and botched fences, reading arguments, hiding
  secrets, the suggestions, and a saved file with each bit flipped or each stretch removed.
