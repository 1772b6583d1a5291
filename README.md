# runbook

`runbook` walks you through a maintenance procedure that's half commands and half judgment. You
write the procedure in Markdown, and the program, called the guide below, performs it in one live
shell. It types the routine steps, and hands you the keyboard for the rest. You can also take the
keyboard at any time. When you hand it back, the guide checks where things stand before it goes on.

It needs Linux and bash, and is tested with bash 5.2.

## Try it
[examples/upgrade.md](examples/upgrade.md) upgrades a pretend shop, in a new folder named shop-demo.
From the top of this project, say:

    stet build
    tmp/main run examples/upgrade.md

The guide does three steps by itself, and stops at the fourth. Its own messages begin with `guide|`,
and `...` stands here for lines that are left out.

    ...
    guide| == 2. Close the shop ==
    runbook:shop-demo$ guide_check 'test -e closed'
    guide|   no
    runbook:shop-demo$ touch closed
    runbook:shop-demo$ guide_check 'test -e closed'
    guide|   yes
    guide| Done.
    ...
    guide| == 4. Look over the backup ==
    guide| Read backup.csv. If it looks right, say `guide done`.
    guide| To see the guide notice a step that was undone, remove backup.csv first.
    guide| This step has no check, so it's your call. Say `guide done` if it's done.
    guide| Over to you. Ctrl-G hands back, and `guide help` says more.

The shell is now yours. Type `cat backup.csv`, and then `guide done`.

    runbook:shop-demo$ cat backup.csv
    ann,10
    bob,20
    runbook:shop-demo$ guide done
    guide| Done on your word: 4. Look over the backup

Press Ctrl-G to hand the keyboard back. The guide rechecks the first three steps, does the last two
and exits.

    guide| == 5. Add the currency column ==
    ...
    guide| Rechecking 3. Back up the orders
    ...
    1. Set up the shop: done
    2. Close the shop: done
    3. Back up the orders: done
    4. Look over the backup: done on your word: no reason given
    5. Add the currency column (unrepeatable): done
    6. Open the shop: done
    ROWS=2
    `runbook edits` has suggestions from this run.
    Finished.

To try it again, say `tmp/main reset examples/upgrade.md` and `rm -r shop-demo`.

## Commands
You can install tmp/main as `runbook`.

| Command | What it does |
|-|-|
| `runbook run FILE` | Starts a run, or picks it up after an exit or a crash |
| `runbook status FILE` | Shows where each step stands |
| `runbook edits FILE` | Prints what you did differently, as a patch of suggestions |
| `runbook reset FILE` | Puts this run aside, so that the next starts afresh |

A run's progress is kept in a private folder, which is FILE.run unless `--state FOLDER` names
another. `run` exits with 0 when every step is done, 1 if the run is left unfinished, and 2 on an
error or a refusal. A finished run isn't run again.

## At the keyboard
**Any key takes the keyboard.** The key also reaches the shell, so Ctrl-C interrupts as usual and
you can answer a password prompt. Ctrl-G takes the keyboard without sending anything.

**Ctrl-G hands it back,** once the shell is at its own prompt. The guide skips what you've done,
reruns the checks of earlier steps, and goes on. If one of those now fails, its step has *lapsed*.
The guide says so, and repeats that step after another Ctrl-G.

| At the prompt | What it does |
|-|-|
| `guide status` | Shows where each step stands |
| `guide [N] done [REASON]` | Overrides the current step, or step N, so that it's done without its check |
| `guide [N] retry` | Allows one more try at an unrepeatable step, or takes back a `done` |
| `guide here` | Says where a step ends, if the guide asks. At other times, has every step work in your folder |
| `exit` | Stops, so that you can pick up later. By itself, it isn't a try at an unrepeatable step |

The lines that you run at the prompt are recorded, unless they begin with a space. What you type
into a program never is. `runbook edits` suggests them as comments, such as `# run: rm stale.lock`,
for you to adopt.

## Writing a runbook
Each `##` heading begins a step, unless it's inside a fence or a comment whose `<!--` begins a line.
The step's prose is shown as advice, and its `step` fence tells the guide what to do.

    ## Back up the host names
    Make sure that nobody is editing them.
    ```step
    needs: test -r /etc/hosts
    run: cp /etc/hosts hosts.bak
    capture: SIZE = wc -c < hosts.bak
    check: cmp /etc/hosts hosts.bak
    ```

| Line | Meaning |
|-|-|
| `needs: COMMAND` | Is a precondition, which has to succeed before the step begins |
| `run: COMMAND` | Is typed into the shell. A step with none is yours to do, unless it has a `wait:` |
| `capture: NAME = COMMAND` | Keeps the output as `$NAME`, for the checks and later steps |
| `check: COMMAND` | Succeeds if the step is done. A step with none waits for `guide done` |
| `wait: SECONDS` | The captures and checks may take this long to pass, from 1 to 3600 |
| `undoes: TITLE` | This step reverses that earlier one, whose check needn't go on passing |
| `unrepeatable` | The `run:` lines are tried only once |

Each line may be left out, all but `wait:` may be repeated, and the first four go in that order.

**Captures and checks also run before a step, which is skipped if they pass.** So they should only
look, and a check should fail until the work is done. To keep the output of a command that changes
something, write `run: ID=$(create-snapshot)` and `capture: ID = echo "$ID"`.

If a step is skipped, and an earlier one then turns out to have lapsed, the skipped step's values
are *stale*. Its captures and checks run again once the earlier step is mended.

**Any fence may be in a list,** even on an item's first line, but it needs its closing line. To
quote a fence, give the outer one a longer marker. If it's unclear where a fence begins or ends, and
it could hide a step, the runbook is refused with a line number.

### Waiting for a step
A step that has a check may have one `wait:` line, anywhere in its fence.

    ## Start the service
    ```step
    run: systemctl start shop
    check: curl -fs localhost:8080/health
    wait: 30
    ```

Once its commands have succeeded, the guide runs its captures and checks. If one fails, it runs them
all again from the first, with a second between rounds, and goes on when a whole round passes. A
step with no commands waits once its preconditions hold. The guide doesn't wait in the look before a
step, or for a precondition, a failed command or a recheck.

If a round fails after SECONDS have gone by, the guide hands over, as for any failed check. So a
hand-back then types the commands again, unless the check passes or the step is unrepeatable. A
running check is never cut off.

If a wait is cut short, by a crash or because you took the keyboard, the guide waits afresh when it
comes back to that step. It doesn't type the commands again, unless you say `guide retry`.

### Inputs and secrets
One `inputs` fence, before the first step, says what a run has to be given. It may have blank lines
and `#` comments. Its names follow the rules for captures, and can't also be captured.

    ```inputs
    input: HOST
    input: PORT = 5432
    choice: STAGE = staging production
    secret: TOKEN
    ```

PORT has a default, and STAGE has to be one of its words. With TOKEN in the environment, start with:

    runbook run FILE HOST=db1 STAGE=staging

A value is all that follows the first `=`, and has to be nonempty UTF-8 with no control characters.
The environment never supplies an input. An unknown or repeated name, a bad value or a missing one
is refused, which types nothing and changes no progress.

**A run keeps its inputs, defaults included, until `reset`.** A restart needn't repeat them, and a
different value is refused, even once the run is finished. So is a value that a finished run never
had, and a runbook that no longer declares a saved input or allows its value. An input that's added
in mid-run gets its value at the next start. `status`, `edits` and `reset` need no values or
secrets, and nor does a finished run.

Inputs and secrets are exported and read-only, for the runbook's lines and for yours. The inputs are
listed when the shell opens, and by `status`. To give one command another value, write
`env HOST=db2 COMMAND`. Without the `env`, bash complains and runs it with the run's own.

**A secret comes from the environment variable of its name,** whenever `run` opens a shell, and may
differ each time. It has to be a valid value of six or more characters. The guide never prints,
types or saves it:
- In a recorded line or reason, `$TOKEN` stands in for it.
- A capture whose output contains it fails. If you put it in a captured variable, that has no value.
- An input that contains it is refused.

This doesn't cover what commands print, the echo of your typing, the runbook's own text, folder
names or altered copies, such as one in base64. A session only knows the secret's current value.

### Changing folder
A step begins in the folder where the steps above it ended, and is rechecked where it ended itself.
The guide goes back there, wherever you've been and however often the session has ended.

**If a step is done without its `cd`,** because it was skipped, overridden or done by hand, the
guide names that line and waits. Go to the folder where the step ends, and say `guide here`. The
guide only sees `cd`, `pushd` or `popd` as a command in a `run:` line, outside quotes and
parentheses. It misses one in a sourced file, an alias, a function that the line calls or
`eval 'cd app'`. If such a line is skipped, later steps stay in the earlier folder.

**`cd -` and `popd` go where the runbook's own lines have led.** A new run has nowhere to go back
to. The guide doesn't know the way back past a `guide here`, so it hands over in place of typing
such a line, and the rest of that step is yours. One that it doesn't see is typed, and fails.

**If you edit or remove a line that changed folder,** and its step is unfinished, that move is taken
back, along with the step's later ones. Done steps keep their folders.

## If the progress is lost
If a line such as `git clean -fdx` removes the progress, the guide puts it back at the next prompt.
If another guide has taken the run by then, this one leaves it alone and types no more commands.

**Once an unfinished run has started an unrepeatable step, the same `run` never begins afresh.** If
the progress is gone, an older copy has lost that start, or a link on the way to it has moved, the
command is refused and says where the progress was kept. Bring it back, or say `reset` with the same
path to make way for a new run.

For this the guide keeps a private *outside record* in ~/.local/state/runbook, or under
`XDG_STATE_HOME`. It holds the state folder's path and the titles of those steps. If the guide can't
keep or read it, it says so and goes on. There's no record for another user, home folder or machine,
or for a run that a version without records saved last. Nor does it help if it's removed too, or if
you rename the folder that you run from. Nothing notices the loss of any other progress between
sessions.

## Limits
- A runbook can't replace the folder that holds its progress, since the guide makes that folder
  again. Give it a `--state` somewhere else.
- A background job's output can corrupt or lose a long captured value. Send that output to a file.
- Emacs's `M-x shell` and `set +o emacs` garble the lines that the guide types, so that only a part
  of one may run. Use another terminal, and leave bash's line editing on.
- `exec 2>>log` stalls the guide. Redirect the commands one at a time.
- Jobs go on after `exit` or Ctrl-D. To end them, say `kill $(jobs -p)` first.
- The suggestions list a repeated line once for each step, so add any repeats as you adopt them.
- An indented `~~~^^^`, as in a Python traceback, is taken for a fence. Put it in a fence of
  backticks.
- A project that's copied with its progress goes on working in the original. Say `reset` in the copy
  before you run it.
- Two runbooks with one `--state` share a run. Give each a folder of its own.
- An exported capture comes back unexported after a restart. Begin the steps that need it with
  `run: export NAME`.
- A window of one row that's narrower than the prompt isn't supported.

## What's proved, and what's only tested
The proofs say what the guide never does. That it gets through a runbook is only tested. So are
three things that all of the proofs rely on, and the limits above include faults in each:
- The proofs are about the steps and lines that the guide found, and not how it reads a runbook.
- They suppose that bash runs a line as it was meant, including the quoting of checks and captures.
- They trust the shell's reports of its prompt, its folder, a check's answer, a captured value and
  the lines that you enter.

### The guide never types while you have the keyboard
It's proved that the guide types only when it holds the keyboard, the shell has reported its prompt,
and its last look at the keyboard found no key. All else that the shell is sent came from your
terminal, in order and unchanged, except that a Ctrl-G may be held back. A key takes the keyboard
even if it comes among the terminal's own replies. That goes for characters, and for control, Alt,
arrow and function keys, including F3 with Shift, Alt or Ctrl.

It's also proved that the keyboard returns only after a Ctrl-G that the shell confirms at its
prompt, and that a later key cancels the hand-back if it comes before that.

Reading and writing the terminals is only tested. So are the cases of a key that arrives together
with the Ctrl-G, and of a bell at the end of a terminal's reply.

### A step is only done if its checks pass, or you say so
It's proved that a step is marked as passed only if it has checks, and the shell answered success
after each was typed. The only other way to become done is `guide done` for that step, while you
have the keyboard.

That a plain `run: guide done` doesn't say it for you is only tested. A runbook is trusted, though.
A trap that it sets runs as part of your next line, and can say it.

### An unrepeatable step is never tried again unless you say so
These are proved:
- A step's start is saved before any of its commands is typed. An unrepeatable step that's saved as
  started gets no new attempt without `guide retry` for that step, which that attempt uses up.
- An attempt types each command at most once and in order, however often it's interrupted.
- A command of yours ends any attempt, and cancels any `guide retry`. Unless it's just `exit`, it
  also counts as starting the current step, if that's unrepeatable.
- The saved progress reads back as it was written, and a session never forgets that a step was
  started. Unless the guide exits with an error, it saves those starts again at the end.
- A run is refused if a started step's title is gone, or if a done step's is gone while an
  unrepeatable one looks untried.
- Each save first checks or takes the run's lock, and nothing is saved once the run has been found
  to be another guide's.
- Before it types a command, the guide has tried to put that start in the outside record. It tries
  to read the record before it opens a shell, and opens none if it finds the run lost.

These are only tested:
- The outside record holds the right things, and a lost run is told from it.
- A run survives a crash, and a restart restores its done steps, values and folders, even if an
  older version saved them.
- Progress that was removed is put back, and another guide is noticed. A damaged file is refused, by
  a checksum that's checked at each start.
- Your commands are told from `guide` requests and `exit`, a try at some other step is noticed, and
  your line is held until that's saved.
- An attempt ends when a command fails.

### After a hand-back, the guide looks before it types
It's proved that before the guide types a step's commands, all earlier steps are done. Every step
that counts as passed has passed its checks since your last hand-back, unless a later step `undoes:`
it and those between are done. That also holds when the guide finishes. Unless it's resuming an
attempt, it has also looked at whether the step itself is done, and seen its preconditions hold.

That doesn't mean that the earlier steps still pass. One that breaks afterwards, as during a long
wait, can go unnoticed. It's only tested that the guide skips a step which passes, and rechecks
later steps after repeating an earlier one.

### What you do never changes the runbook
It's proved that the guide's copy of the runbook never changes during a session, and that only the
code which keeps the progress and the outside record writes files. That applying the suggestions
changes no step's behavior is only tested.

### The guide doesn't pass a `cd` that it hasn't typed
It's proved that the guide types none of a step's lines while a done step above it has a `cd` that
isn't accounted for. Finding those lines is only tested. So is accounting for one only when it's
typed with success or you say `guide here`, and so is typing each line in the right folder.

### A stale value is captured again before it's used
It's proved that the guide types no step's commands, and doesn't finish, while an earlier step's
value is marked as stale. It's only tested that just the right values are marked, and stay so until
they're captured again or you change them.

### A run keeps its inputs
It's proved that no session changes or drops a saved input, that the guide types nothing until it
has saved them, and that the shell's startup script is made from those same inputs. A start is only
accepted if each value is the saved one, a given one or the default, none that's given is passed
over, and each is among its choices. An unfinished run has every input and secret, and a finished
one gains none.

It's only tested that the arguments are read rightly, a good start is accepted, a refusal changes
nothing, and bash exports the values and keeps them read-only.

### A secret isn't recorded
It's proved that no secret of this session is in an accepted input, or in a line, a reason or a
captured value as the guide records it.

It's only tested that secrets are read from the environment, `$TOKEN` stands in, the capture fails,
and a secret is hidden in what an earlier session saved. It's also only tested that none reaches a
refusal, the screen, `status` or the suggestions by some other way.

### A wait ends well only in one whole round
It's proved that a wait makes a step done only in a round where each of its captures succeeded, and
then each of its checks. The guide only pauses for a step that has a `wait:`, and doesn't type the
commands of one that's marked as waiting unless you've said `guide retry`.

The timing is only tested. So is that a capture's value is the last round's, when a step is marked
as waiting and when that's cleared, and that the mark survives a crash.

### How it's tested
Nothing is proved about history files or fences. It's only tested that a run leaves your history
alone, and that every step you wrote is in the run unless the runbook is refused.

- The tests in src/ use a pretend shell for crashes, power cuts, a failing disk, and generated
  people on generated runbooks. A witness that only sees the terminal judges the rules about done
  steps, unrepeatable steps, hand-backs, stale values and waits.
- Others there try the parts by themselves: reading runbooks with tidy and botched fences, reading
  arguments, hiding secrets, the suggestions, and a saved file with each bit flipped or each stretch
  removed.
- The scripts in test/ use a real bash on a real pseudo-terminal. They cover the example above,
  keys, quoting, values, inputs, secrets, folders, waits, `kill -9`, lost progress, two guides at
  once, history files, and each setting that bash reads from its environment. They compare the
  answers of checks, and where `cd -` and `popd` go, with plain bash.

`stet prove --thorough` checks the proofs, and `stet test --thorough --scripts` runs all the tests.
