# Reviews

## 2027-01-08, at 0f7c999
I read the program, and ran its build with bash on a pseudo-terminal. I tried waits with Ctrl-C at
eight moments, `kill -9`, a closed terminal, a lapse, `guide retry`, `set -euo pipefail`, `tee` and
odd values of SECONDS. I also tried two guides at once, a guide inside a guide, a link, removed and
cut progress, a copied project, secrets, noisy jobs, several kinds of terminal, odd Markdown, a patch
with CRLF, 200 steps (7 s) and a 2 MB capture (17 s). `wait:` did as the ticket says throughout.

### Bugs, worst first
**1. A fence that begins on a list item's first line silently drops the next step.**

`````
## Stop the shop
```step
run: touch stopped
check: test -e stopped
```
If it won't stop:

1. ```sh
   pkill shop
   ```

## Back up
```step
run: touch backup
check: test -e backup
```

## Wipe
```step
run: touch wiped
check: test -e wiped
```
`````

- Right: three steps, or a mistake with a line number. This is valid Markdown, and README.md says
  that each `##` heading begins a step.
- Seen: two steps. Back up is shown as the first step's advice, and never run. The guide types Wipe,
  says "Finished." and exits with 0. There's no file backup.
- The next step is also lost after a `step` fence that begins on a `- ` line, and after a prose fence
  that contains a line of three backticks indented by four spaces.
- An indented code block with Python's `~~~^^^` line in it is refused as "this fence is never
  closed", though it has no fence.

**2. A background job's output can corrupt or lose a long captured value.**

````
## Start
```step
run: while printf .; do :; done &
run: sleep 0.3; touch up
capture: IDS = test -e up && seq 2000
check: test -e up
```
## Look
## Use
```step
run: echo "$IDS" > used
check: test -e used
```
````

At Look, say `guide done` and `exit`, and then run it again.

- Right: used holds 1 to 2000. NOTES.md says that captured values survive a restart.
- Seen, in 20 runs: in 4, used had a line such as `.696`, and the guide exited with 0 and no warning.
  In 15 it said "IDS has no value", though the capture had succeeded. One was right. With `true` as
  the job, all 20 were right.
- It depends on timing. With a job that logs a line each millisecond and a value of 20,000 bytes, the
  saved value was wrong in 1 run of 10, and missing in another. Values of 2,000 hex digits or fewer
  were never hurt.

**3. With the settings of Emacs's `M-x shell`, the guide runs only part of a line.** Make the files
old and app/old. Give a step `run: cd app; rm old; echo cleaned` and `check: test -e nothing`, and run
it with `TERM=dumb INSIDE_EMACS=29.1,comint`.

- Right: app/old is removed, or the run is refused before anything is typed, as it is in POSIX mode.
- Seen: bash says `$'\E[7770~\E[200~cd': command not found`, and runs the rest. **The wrong file,
  ./old, is removed.** The guide says "The commands ran". The checks are garbled too, and Ctrl-G
  doesn't hand back. `TERM=dumb` alone works.

**4. After `exit` or Ctrl-D, the session's jobs go on running.** Give a step
`run: sleep 30 & echo $! > pid` and `check: test -s pid`, and follow it with a step of prose. Say
`exit` there.

- Right: the job ends. NOTES.md says "When the session ends, its jobs get SIGHUP".
- Seen: the guide exits with 1, and the job is still running, as a tunnel to production would be. It
  does end if the run finishes, or the guide gets SIGTERM or `kill -9`.

### For the owner to decide
I saw each of these. They follow README.md or NOTES.md, or break no rule there, but could hurt.

1. **A wait can be for something that the guide has since undone.** The steps are Stop, Upgrade and
   Start, which `undoes: Stop` and waits. Take the keyboard in the wait, and undo Upgrade. The guide
   repeats Stop and Upgrade, doesn't type Start, and waits the whole time with the service stopped.
   That can be an hour. After a crash it likewise waits for a `run: ... &` job that the crash ended.
2. **`guide retry` on a waiting step is dropped without a word** by any command before the hand-back,
   even `ls`. The guide has said "I'll try this once more", but only waits again.
3. **Nothing is rechecked after a wait.** The steps are Drain, Catch up (which waits) and Promote
   (unrepeatable). If Drain's check stops holding during the wait, Promote is still typed, and the
   run ends with every step done.
4. **A copy of a project, with its FILE.run, works in the original.** Leave a run unfinished in prod,
   `cp -a prod rehearsal`, and run it in rehearsal. The guide says "Going to this step's folder",
   doesn't stop, and types the remaining commands in prod.
5. **An unrepeatable step is done twice** if progress.json is removed between sessions. So it is if
   you try it early in other words, even just `echo go >>log` for `echo go >> log`.
6. **A skipped `cd` in a sourced file** leaves the later steps in the earlier folder, with no warning.
7. **A `<!--` in the middle of a line doesn't hide the steps below it.** That's how Markdown reads
   it, but README.md's "unless it's inside `<!-- -->`" suggests that they won't be run.
