# Reviews
Each is as it was written. Since fixed: the first review's bug 1 (but for its `~~~^^^` line, which is
still refused) and the removed progress in its gap 5, and the second's bugs 1 to 3 and gap 1.

## 2027-01-08, at 0f7c999
I read the program, and ran its build with bash on a pseudo-terminal. I tried waits with Ctrl-C at
eight moments, `kill -9`, a closed terminal, a lapse, `guide retry`, `set -euo pipefail`, `tee` and
odd values of SECONDS. I also tried two guides at once, a guide inside a guide, a link, removed and
cut progress, a copied project, secrets, noisy jobs, several kinds of terminal, odd Markdown, a patch
with CRLF, 200 steps (7 s) and a 2 MB capture (17 s). `wait:` did as the ticket says throughout.

### Bugs, worst first
**1. A fence that begins on a list item's first line silently drops the next step.**

`````
## Stop the shop
```step
run: touch stopped
check: test -e stopped
```
If it won't stop:

1. ```sh
   pkill shop
   ```

## Back up
```step
run: touch backup
check: test -e backup
```

## Wipe
```step
run: touch wiped
check: test -e wiped
```
`````

- Right: three steps, or a mistake with a line number. This is valid Markdown, and README.md says
  that each `##` heading begins a step.
- Seen: two steps. Back up is shown as the first step's advice, and never run. The guide types Wipe,
  says "Finished." and exits with 0. There's no file backup.
- The next step is also lost after a `step` fence that begins on a `- ` line, and after a prose fence
  that contains a line of three backticks indented by four spaces.
- An indented code block with Python's `~~~^^^` line in it is refused as "this fence is never
  closed", though it has no fence.

**2. A background job's output can corrupt or lose a long captured value.**

````
## Start
```step
run: while printf .; do :; done &
run: sleep 0.3; touch up
capture: IDS = test -e up && seq 2000
check: test -e up
```
## Look
## Use
```step
run: echo "$IDS" > used
check: test -e used
```
````

At Look, say `guide done` and `exit`, and then run it again.

- Right: used holds 1 to 2000. NOTES.md says that captured values survive a restart.
- Seen, in 20 runs: in 4, used had a line such as `.696`, and the guide exited with 0 and no warning.
  In 15 it said "IDS has no value", though the capture had succeeded. One was right. With `true` as
  the job, all 20 were right.
- It depends on timing. With a job that logs a line each millisecond and a value of 20,000 bytes, the
  saved value was wrong in 1 run of 10, and missing in another. Values of 2,000 hex digits or fewer
  were never hurt.

**3. With the settings of Emacs's `M-x shell`, the guide runs only part of a line.** Make the files
old and app/old. Give a step `run: cd app; rm old; echo cleaned` and `check: test -e nothing`, and run
it with `TERM=dumb INSIDE_EMACS=29.1,comint`.

- Right: app/old is removed, or the run is refused before anything is typed, as it is in POSIX mode.
- Seen: bash says `$'\E[7770~\E[200~cd': command not found`, and runs the rest. **The wrong file,
  ./old, is removed.** The guide says "The commands ran". The checks are garbled too, and Ctrl-G
  doesn't hand back. `TERM=dumb` alone works.

**4. After `exit` or Ctrl-D, the session's jobs go on running.** Give a step
`run: sleep 30 & echo $! > pid` and `check: test -s pid`, and follow it with a step of prose. Say
`exit` there.

- Right: the job ends. NOTES.md says "When the session ends, its jobs get SIGHUP".
- Seen: the guide exits with 1, and the job is still running, as a tunnel to production would be. It
  does end if the run finishes, or the guide gets SIGTERM or `kill -9`.

### For the owner to decide
I saw each of these. They follow README.md or NOTES.md, or break no rule there, but could hurt.

1. **A wait can be for something that the guide has since undone.** The steps are Stop, Upgrade and
   Start, which `undoes: Stop` and waits. Take the keyboard in the wait, and undo Upgrade. The guide
   repeats Stop and Upgrade, doesn't type Start, and waits the whole time with the service stopped.
   That can be an hour. After a crash it likewise waits for a `run: ... &` job that the crash ended.
2. **`guide retry` on a waiting step is dropped without a word** by any command before the hand-back,
   even `ls`. The guide has said "I'll try this once more", but only waits again.
3. **Nothing is rechecked after a wait.** The steps are Drain, Catch up (which waits) and Promote
   (unrepeatable). If Drain's check stops holding during the wait, Promote is still typed, and the
   run ends with every step done.
4. **A copy of a project, with its FILE.run, works in the original.** Leave a run unfinished in prod,
   `cp -a prod rehearsal`, and run it in rehearsal. The guide says "Going to this step's folder",
   doesn't stop, and types the remaining commands in prod.
5. **An unrepeatable step is done twice** if progress.json is removed between sessions. So it is if
   you try it early in other words, even just `echo go >>log` for `echo go >> log`.
6. **A skipped `cd` in a sourced file** leaves the later steps in the earlier folder, with no warning.
7. **A `<!--` in the middle of a line doesn't hide the steps below it.** That's how Markdown reads
   it, but README.md's "unless it's inside `<!-- -->`" suggests that they won't be run.

## 2027-01-08, at 7399b5d
A second review of the same code, so the bugs above are still open. I read the program, and ran its
build with bash 5.2.15 on a pseudo-terminal, looking where the first review hadn't. I tried a runbook
that's corrected in mid-run, one that lives in the folder that it replaces, `cd -`, odd folder names,
adopting suggestions, and what a session does to the home folder and passes on to its commands.

Nothing went wrong with 12 `.inputrc` files, three locales, an unknown `TERM`, a window that's narrow
or constantly resized, a terminal that stalls for 20 s, SIGSTOP, a command of 400 s, 200 s at an idle
prompt or 100 MB of output (3 s). Of 28 `run:` lines that change the shell, four gave trouble (gap 8).

### Bugs, worst first
**1. A `cd` that's been edited out of an unfinished step still decides where later steps run.** Make
the folders build and app/build, and run this with `TOP=$PWD` in the environment.

````
## Build
```step
run: cd app && false
check: test -e "$TOP/app/built"
```
## Clean
```step
run: rm -r build
check: test ! -e build
```
````

When Build fails, say `exit`. Correct its line to `run: (cd app && touch built)`, and run it again.

- Right: ./build is removed, as it is in a new run of the corrected runbook. No step changes folder
  any more, and NOTES.md says that "other edits take effect at the next start".
- Seen: the guide types the new line in the top folder, and then goes to app for the check and for
  Clean. **The wrong folder, app/build, is removed.** It says "Finished." and exits with 0. The same
  happens with `run: touch app/built` as the correction.

**2. Looking in another folder changes where the runbook's `cd -` goes.** Make the folders build,
app/build and logs.

````
## Enter
```step
run: cd app
check: test ${PWD##*/} = app
```
## Look
## Clean
```step
run: cd -
run: rm -r build
check: test ! -e build
```
````

At Look, type `cd ../logs` and `guide done`, and hand back.

- Right: ./build is removed, as it is without the `cd ../logs`, or else the guide asks. Rule 6 says
  that departures never change what the runbook does, and the guide has undone this one itself.
- Seen: the guide goes back to app, and `cd -` then stays there. **The wrong folder, app/build, is
  removed.** It says "Finished." and exits with 0.
- It's worse after a restart. Say `guide done` and `exit` at Look, and run it again from a shell
  whose `OLDPWD` is some other project. `cd -` goes there, **that project's build is removed,** and
  the guide exits with 0. NOTES.md says that other state of the shell doesn't survive a restart, but
  also that the steps' folders do.

**3. A run cuts ~/.history down to its last 1,000 lines.** With HOME set to a scratch folder, do
`seq 5000 > ~/.history`. Run a step that has `run: touch a` and `check: test -e a`.

- Right: the file is untouched, as it is by a plain `bash -i`. NOTES.md says that the shell has no
  history file.
- Seen: it has 1,000 lines and begins with 4001. **The other 4,000 are lost,** without a word. This
  is tcsh's history file, and some people have bash or zsh use it too. ~/.bash_history isn't hurt,
  and nor is ~/.history if `HISTFILESIZE=100000` is exported.

**4. A runbook can't replace the folder that it's kept in.** Make the folder app and the file
app.new/v2. Put this in app/book.md, and say `run app/book.md` from the folder above.

````
## Swap
```step
run: mv app app.old
run: mv app.new app
check: test -e app/v2
```
````

- Right: app is the new release, as it is with `--state` somewhere else, or else the guide stops and
  says why. README.md says that removed progress is put back, but not that the guide will make a
  folder of yours again between two commands.
- Seen: the guide silently makes a new app, with just book.md.run in it. So **the release lands in
  app/app.new,** and the check fails. A hand-back then moves that into app.old/app.
- With `rm -rf app` and `git clone origin app`, the clone fails because app isn't empty. It also
  fails when I enter the two lines myself, since app is back at each prompt.
- With `mv app app.old`, `mkdir -p app` and `cp new/* app/`, the guide exits with 0, but app has mode
  0700 in place of 0755. A service that runs as another user couldn't read it.

**5. The suggestions leave out a line that was needed twice.** Make the files a/lock and b/lock. Give
a step `run: test ! -e a/lock -a ! -e b/lock`, `run: touch up` and `check: test -e up`. When it fails,
enter the six lines `cd a`, `rm lock`, `cd ..`, `cd b`, `rm lock` and `cd ..`, and hand back.

- Right: `edits` has all six. README.md says that the lines that you run are recorded.
- Seen: it has `cd a`, `rm lock`, `cd ..` and `cd b`, with no sign that any is missing. As a
  procedure, that leaves b/lock in place and ends in b.

### For the owner to decide
I saw each of these. They follow README.md or NOTES.md, or break no rule there, but could hurt.

1. **An unrepeatable step is typed again after a crash, if a link to the release has moved.** Both r1
   and r2 have the runbook, and a step points `current` at r2. After `kill -9`, the very same
   `run current/book.md` begins a new run, and exits with 0 having done the step twice.
2. **An exported capture comes back unexported.** A step has `run: export PGHOST=replica`, captures
   PGHOST and checks `"$PGHOST" = replica`. After a restart, its recheck passes and the summary shows
   `PGHOST=replica`, but later steps' programs don't get it, so they'd use their default host.
3. **A folder is only known by its name.** While in app, I did `mv app app.bak && cp -a app.bak app`,
   by their whole paths, and handed back. The next step's `rm data` ran in the backup, and passed.
4. **Repeating a step doesn't move the steps after it.** The first does `cd $(mktemp -d)`, and the
   second `cd sub`. Once the first has lapsed and been repeated, the third still works in the old sub.
5. **`guide done 3` overrides the current step,** with "3" as the reason. It does name that step. In
   my case it was Backup, and the hand-back went on to Wipe.
6. **An adopted suggestion may not work.** README.md's own `# run: rm stale.lock` goes after the
   command that failed for want of it, so the next run fails in the same place. And a secret that's
   followed by a letter becomes `$TOKENx`, which is another variable.
7. **A runbook's `EXIT` trap is cut off** when the run finishes. With
   `trap 'touch t1; sleep 2; rm lock' EXIT`, t1 is made, lock stays, and the guide exits with 0.
8. **Some lines that change the shell defeat the guide.** After `run: exec 2>>log` it waits for ever
   without a word, and Ctrl-G doesn't help until you undo that. Three are rarer. `set +o emacs`
   garbles lines as in the first review's bug 3, `shopt -u promptvars` has `guide done` ignored, and
   with `set -T`, what a `DEBUG` trap prints gets into captured values.
9. **Two runbooks with one `--state` share a run.** If their titles are the same, the second says
   "This run is already finished" and exits with 0, though none of its commands or checks has run.
