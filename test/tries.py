#!/usr/bin/env python3
"""The guide doesn't type an unrepeatable step that the person may have tried."""
import itertools
import os
import signal
import time
from pathlib import Path

from harness import CTRL_G, Terminal, case, command, fresh_folder, refusal, text_of, write_book
from steps import FAILING_SEND, SEND, SEND_LINE, enter, touch

os.environ["VISUAL"] = "true"  # an editor that changes nothing


@case
def the_persons_own_retry_uses_up_the_leave_on_the_same_line():
    write_book(Send=FAILING_SEND)
    with Terminal() as t:
        t.handover()
        t.hand_back(f"guide retry && {SEND_LINE}")
        t.handover()
    assert text_of("log") == "sent\n" * 2


def sends_after(keys):
    """Starts afresh, gives the person's keys at the step before, and counts the sends."""
    fresh_folder()
    write_book(Look=[], Send=FAILING_SEND)
    Path("log").write_text("")
    with Terminal() as t:
        t.handover()
        t.type(keys + "guide 1 done\r" + CTRL_G)
        t.handover()
    return text_of("log").count("sent")


@case
def joining_commands_on_one_line_never_lets_the_guide_send_more():
    for parts in itertools.permutations(["guide 1 done", "guide 2 retry", "true", SEND_LINE], 3):
        apart = sends_after("\r".join(parts) + "\r")
        for shape in ["%s; %s; %s\r", "if %s && %s; then %s; fi\r"]:
            assert sends_after(shape % parts) <= apart, shape % parts
    assert sends_after(f"{SEND_LINE}; guide 1 done; guide 2 retry\r") == 2


@case
def a_line_that_was_written_in_the_editor_is_noticed():
    assert sends_after(f"{SEND_LINE}\x18\x05\r") == 1
    assert f"# run: {SEND_LINE}" in command("edits", "book.md").stdout


@case
def a_line_that_is_kept_out_of_the_history_is_noticed_but_not_recorded():
    assert sends_after(f"set +o history\r{SEND_LINE}\r") == 1
    assert f"# run: {SEND_LINE}" not in command("edits", "book.md").stdout


@case
def a_try_is_noticed_however_the_shell_is_set_and_the_line_is_entered():
    ways = {"emacs": ["\r", "\n", "\x0f", "\x18\x05\r"], "vi": ["\r", "\x1b0\r", "\x1bv\r"]}
    for mode, enters in ways.items():
        settings = ["true", "set +o history", "HISTSIZE=0", "HISTIGNORE='*'", "set -euC"]
        for setting, indent, enter in itertools.product(settings, ["", " "], enters):
            keys = f"set -o {mode}\r{setting}\r{indent}{SEND_LINE}{enter}"
            assert sends_after(keys) == 1, repr(keys)


@case
def a_try_is_remembered_if_it_crashes_the_guide():
    for _ in range(10):  # It's a race.
        fresh_folder()
        write_book(Send=["needs: test -e log", *FAILING_SEND])
        with Terminal() as t:
            t.handover()
            t.type(f"{SEND_LINE}; kill -9 $PPID\r")
            assert t.exit_code() == -signal.SIGKILL
        with Terminal() as t:
            assert "may have been tried" in t.handover()
        assert text_of("log") == "sent\n"


@case
def no_line_runs_until_the_guide_has_saved_what_it_may_try():
    for fate in [signal.SIGKILL, signal.SIGHUP, signal.SIGTERM, signal.SIGCONT]:
        fresh_folder()
        write_book(Look=[], Send=FAILING_SEND)
        Path("log").write_text("")
        with Terminal() as t:
            t.handover()
            t.type(f"kill -STOP $PPID\r$PROGRAM status book.md > saved; {SEND_LINE}; exit\r")
            t.until(lambda: ") T " in text_of(f"/proc/{t.pid}/stat"))
            time.sleep(0.3)
            assert text_of("log") == ""
            os.kill(t.pid, fate)
            t.stop(signal.SIGCONT)
        with Terminal() as t:
            t.handover()
            t.hand_back("guide done")
            t.handover()
        assert text_of("log") in ["", "sent\n"], fate
    assert "Send (unrepeatable): started" in text_of("saved")


def standing_after(keys):
    """Starts afresh, and leaves by these keys at an unrepeatable step that's untried."""
    fresh_folder()
    write_book(Migrate=["unrepeatable", "needs: test -e bak", *touch("m")])
    with Terminal() as t:
        t.handover()
        t.type(keys)
        assert t.exit_code() == 1
    return command("status", "book.md").stdout.removeprefix("1. Migrate (unrepeatable): ").strip()


@case
def leaving_is_not_a_try():
    assert standing_after("true; exit\r") == "started"
    assert standing_after("exit\r") == "to do"
    Path("bak").touch()
    with Terminal() as t:
        assert t.exit_code() == 0


@case
def leaving_is_a_try_just_if_its_line_has_anything_else():
    assert standing_after("\x04") == "to do"
    for indent, number, space in itertools.product(["", "  "], ["", " 0", "  -1", " +300", " " + "9" * 30], ["", " "]):
        assert standing_after(f"{indent}exit{number}{space}\r") == "to do", (indent, number, space)
    shapes = ["touch m;%s", "%s>m", "%s $(touch m)", "%s `touch m`", "%s|touch m; exit", "a=$(touch m) %s"]
    for shape, leave in itertools.product(shapes, ["exit", "exit 3"]):
        assert standing_after(shape % leave + "\r") == "started", shape % leave


@case
def an_unrepeatable_command_is_noticed_in_the_middle_of_a_paste():
    write_book(Look=[], Send=FAILING_SEND)
    with Terminal() as t:
        t.handover()
        t.hand_back("\x1b[200~true\n  echo sent >> log\nguide done\x1b[201~")
        assert "may have been tried" in t.handover()
    assert text_of("log") == "sent\n"


@case
def a_step_that_was_done_elsewhere_is_not_typed_under_a_new_title():
    write_book(Look=[], Sned=SEND)
    with Terminal() as t:
        t.handover()
        t.leave("guide 2 done sent from my laptop", "guide done")
    write_book(Look=[], Send=SEND)
    assert '"Sned", which the runbook no longer has' in refusal()
    write_book(Look=[], Sned=SEND)
    with Terminal() as t:
        assert t.exit_code() == 0
    assert text_of("log") is None
