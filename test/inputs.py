#!/usr/bin/env python3
"""Every line that the guide types in a run sees the same inputs."""
import os
import signal
import subprocess
import time

from harness import Terminal, case, command, crash_at_handover, fresh_folder, refusal, text_of
from sample import BOOK, FENCE, GIVEN, SECRET, begin, write

LISTED = ["input HOST=db1", "input PORT=5432", "input STAGE=staging"]
os.environ["TOKEN"] = SECRET


@case
def inputs_and_defaults_outlast_a_crash_and_an_edit():
    with begin(PORT="1") as t:
        assert "".join(f"guide| {line}\r\n" for line in LISTED) in t.handover()
        assert text_of("one") == "db1:5432 staging\n"
        assert command("status", "book.md").stdout.splitlines()[3:] == LISTED
        t.stop(signal.SIGKILL)
    write(BOOK.replace("5432", "6000"))
    with Terminal(HOST="db2") as t:
        t.expect("input PORT=5432")
        t.handover()
        t.finish("guide done")
    assert text_of("two") == "db1:5432\n"


@case
def inputs_are_saved_before_the_first_line_runs():
    crash = "## Crash\n```step\ncheck: test -e crashed || { touch crashed; kill -9 $PPID; }\n```\n"
    with begin(BOOK.replace("## Note", crash + "## Note")) as t:
        assert t.exit_code() == -signal.SIGKILL
    assert command("status", "book.md").stdout.splitlines()[4:] == LISTED


@case
def a_start_that_fails_for_another_reason_saves_no_inputs():
    write()
    assert "POSIXLY_CORRECT" in refusal(*GIVEN, POSIXLY_CORRECT="1")
    assert command("run", "book.md", *GIVEN).returncode == 2  # There's no terminal.
    assert text_of("book.md.run/progress.json") is None


@case
def another_value_is_refused_until_a_reset():
    with begin() as t:
        t.handover()
        t.leave()
    message = refusal("HOST=db2")
    assert "db1" in message and "db2" in message
    with Terminal("HOST=db1") as t:
        t.handover()
        t.finish("guide done")
    assert command("run", "book.md").returncode == 0
    assert command("run", "book.md", TOKEN=None).returncode == 0
    assert refusal("HOST=db2", TOKEN=None) == message
    assert refusal("HOST=db2") == message
    command("reset", "book.md")
    os.remove("one")
    os.remove("two")
    crash_at_handover("HOST=db2", "STAGE=staging")
    assert text_of("one") == "db2:5432 staging\n"


@case
def a_value_is_taken_literally():
    value = "a b'$(touch x)=é"
    write()
    assert "HOST" in refusal(b"HOST=\xff", "STAGE=staging")
    with Terminal(f"HOST={value}", "STAGE=staging") as t:
        t.handover()
        t.leave()
    with Terminal() as t:
        t.handover()
        t.finish("guide done")
    assert (text_of("two"), text_of("x")) == (f"{value}:5432\n", None)


@case
def the_person_cannot_change_an_input_or_clean_it_away():
    with begin() as t:
        t.handover()
        for line in ["HOST=db2", "unset PORT", "TOKEN=another"]:
            assert "readonly" in t.enter(line) and "status 1" in t.enter("echo status $?")
        t.enter("rm -rf book.md.run")
        time.sleep(1)
        t.stop(signal.SIGKILL)
    with Terminal() as t:
        t.handover()
        t.finish("guide done")
    assert text_of("two") == "db1:5432\n"


@case
def the_runbook_cannot_change_an_input():
    with begin(BOOK.replace("run: echo", "run: HOST=db2\nrun: echo")) as t:
        assert "failed with status 1" in t.handover()
        assert "db1\r\n" in t.enter("echo $HOST")


@case
def every_kind_of_line_sees_the_inputs_whatever_came_before_it():
    see = "printenv HOST | tee -a seen"
    for line in ["export -n HOST", "declare +x HOST", "set -eu", "read HOST <<< db2; true", "declare -u HOST"]:
        block = [f"needs: {see}", f"run: {line}", f"run: {see}; touch two", f"capture: SEEN = {see}"]
        fresh_folder()
        with begin(FENCE + "\n".join(["## Look", "## See", "```step", *block, f"check: {see}; test -e two", "```"])) as t:
            t.handover()
            t.finish(line, "guide done")
        assert text_of("seen") == "db1\n" * 6, line


@case
def nothing_is_typed_once_an_input_is_an_array():
    for line in ["declare -a HOST=(db2 db3)", "declare -A HOST"]:
        fresh_folder()
        with begin() as t:
            t.handover()
            t.type(f"{line}\rguide done\r")
            for _ in range(2):
                t.hand_back()
                assert "HOST has become an array" in t.expect("Over to you") and text_of("two") is None
    with Terminal() as t:
        assert t.exit_code() == 0
    assert text_of("two") == "db1:5432\n"


@case
def any_name_that_the_shell_knows_holds_its_value_or_is_refused():
    known = subprocess.check_output(["env", "-i", "bash", "--norc", "-ic", "compgen -v"], text=True, stderr=subprocess.DEVNULL)
    often_unset = "CDPATH FUNCNEST HISTTIMEFORMAT HOME LANG LC_ALL OPTARG POSIXLY_CORRECT REPLY TMOUT guide"
    for name in known.split() + often_unset.split():
        fresh_folder()
        use = f'run: cd . && echo "${name} $(printenv {name})" > two'
        write(f"```inputs\ninput: {name}\n```\n## Look\n## Use\n```step\n{use}\ncheck: test -e two\n```\n")
        if "the shell uses this name" in command("status", "book.md").stderr:
            continue
        with Terminal(f"{name}=4242") as t:
            t.handover()
            t.hand_back("set -eu", "echo 'a;é'", "guide done")
            assert t.exit_code() == 0 and b"readonly" not in t.output, name
        assert text_of("two") == "4242 4242\n", name
        assert "+# run: echo 'a;é'\n" in command("edits", "book.md").stdout, name


@case
def a_run_follows_an_edit_only_if_its_inputs_still_fit():
    with begin() as t:
        t.handover()
        t.leave()
    for old, name in [("input: PORT = 5432\n", "PORT"), ("staging ", "STAGE")]:
        write(BOOK.replace(old, ""))
        assert name in refusal()
    for source, line_number in [
        (BOOK.replace("secret:", "input: PATH\nsecret:"), 5),
        (BOOK.replace("secret:", "input: HOST\nsecret:"), 5),
        (BOOK.replace("check: test -s one", "capture: HOST = echo x\ncheck: test -s one"), 10),
        (BOOK.replace(FENCE + "## Note\n", "## Note\n" + FENCE), 2),
    ]:
        write(source)
        assert f"book.md:{line_number}: " in refusal()
    write(BOOK.replace("secret:", "input: REGION\nsecret:"))
    assert "REGION" in refusal()
    with Terminal("REGION=eu") as t:
        assert "2. Look" in t.handover()
        t.stop(signal.SIGKILL)
    assert command("status", "book.md").stdout.splitlines()[3:] == LISTED + ["input REGION=eu"]
