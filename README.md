# runbook

Walks through a maintenance procedure in one live shell. It types the routine steps, hands you the
keyboard for judgment calls, and checks where things stand before it goes on. It needs Linux and
bash (it's tested with 5.2).

    stet build                          # writes tmp/main, which you can install as `runbook`
    tmp/main run examples/upgrade.md    # start, or pick up after an exit or a crash
    tmp/main status examples/upgrade.md # where each step stands
    tmp/main edits examples/upgrade.md  # your departures, as a patch of suggestions
    tmp/main reset examples/upgrade.md  # put this run aside, so that the next starts afresh

Progress is kept in a private folder, FILE.run, or the one that `--state` names. `run` exits with 0
when every step is done, 1 if it's left unfinished, and 2 on an error.

## At the keyboard
**Any key takes the keyboard**, and reaches the shell, so Ctrl-C interrupts as usual and you can
answer a password prompt. Ctrl-G takes it without sending anything.

**Ctrl-G hands it back**, once the shell is at its own prompt. The guide skips what you've done,
reruns the checks of earlier steps, and goes on. If one of those now fails, it says so, and repeats
that step after another Ctrl-G.

| At the prompt | |
|-|-|
| `guide status` | Show where each step stands |
| `guide [N] done [REASON]` | Count the current step, or step N, as done without its check |
| `guide [N] retry` | Allow one more try at an unrepeatable step, or take back a `done` |
| `guide here` | Have the guide work in your folder. Otherwise it goes back to its own |
| `exit` | Stop, and pick up later |

The lines that you run at the prompt are recorded, unless they begin with a space. What you type
into a program never is. Suggestions are comments, such as `# run: rm stale.lock`, for you to adopt.

## Writing a runbook
It's Markdown. Each `##` heading begins a step, and its prose is shown as advice.

    ## Back up the host names
    Make sure that nobody is editing them.
    ```step
    needs: test -r /etc/hosts
    run: cp /etc/hosts hosts.bak
    capture: SIZE = wc -c < hosts.bak
    check: cmp /etc/hosts hosts.bak
    ```

| Line | Meaning |
|-|-|
| `needs: COMMAND` | Has to succeed before the step begins |
| `run: COMMAND` | Is typed into the shell. A step with none is yours to do |
| `capture: NAME = COMMAND` | Keeps the output as `$NAME`, for the checks and later steps |
| `check: COMMAND` | Succeeds if the step is done. A step with none waits for `guide done` |
| `undoes: TITLE` | This step reverses that earlier one, whose check needn't go on passing |
| `unrepeatable` | The `run:` lines are tried only once |

Each may be left out or repeated, and the first four go in that order. **Captures and checks also
run before a step, which is skipped if they pass.** So they should only look, and a check should
fail until the work is done. To keep the output of a command that changes something, write
`run: ID=$(create-snapshot)` and `capture: ID = echo "$ID"`.

## What's proved
- The guide types only when it holds the keyboard, the shell has reported its prompt, and no key is
  waiting. Any key takes the keyboard. It returns only after your Ctrl-G, with no key since, and the
  shell's confirmation.
- A step is marked as passed only if it has checks and the shell answered success for each. The only
  other way to become done is through the `guide` command.
- A step's start is saved before any of its commands is typed. An unrepeatable step that's recorded
  as started gets no new attempt without leave from the `guide` command, which that attempt uses up.

## What's only tested
- With a pretend shell, generated people, crashes, power cuts and a failing disk: that the saved
  start is found again, that an interrupted attempt types no command twice, which steps are
  rechecked, and that only your own `guide` commands count, for the step that you meant.
- With a real bash on a real pseudo-terminal: the relay, the shell's reports that the proofs rely
  on, matching each answer to its check, captured values, and recovery from `kill -9`.
- That runbooks are read correctly, and that applying the suggestions changes no step's behavior.
