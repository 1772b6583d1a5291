#!/usr/bin/env python3
"""After a crash, the same command never types an unrepeatable step again."""
import os
import shutil
import signal
from pathlib import Path

from harness import CTRL_G, Terminal, case, command, text_of, write_book

SEND = ["unrepeatable", "run: echo go >> log"]
SWITCH = ["run: ln -sfn r2 current", "check: test $(readlink current) = r2"]


def write_releases(**steps):
    write_book(**steps)
    for release in ["r1", "r2"]:
        os.mkdir(release)
        shutil.copy("book.md", release)
    os.symlink("r1", "current")


def expect_refusal(folder, *words, **variables):
    with Terminal(*words, **variables) as t:
        t.until(lambda: b"\n" in t.output)
        assert os.path.abspath(folder) in t.output.decode() and t.exit_code() == 2
    assert t.output.count(b"\n") == 1


@case
def not_once_a_link_to_the_runbook_has_moved():
    write_releases(Send=SEND, Switch=SWITCH, Look=[])
    with Terminal("current/book.md") as t:
        t.handover()
        t.type("guide done\r" + CTRL_G)
        assert "3. Look" in t.handover()
        t.stop(signal.SIGKILL)
    expect_refusal("r1/book.md.run", "current/book.md")
    with Terminal("r1/book.md") as t:
        assert "3. Look" in t.handover()
        t.type("exit\r")
        assert t.exit_code() == 1
    assert text_of("log") == "go\n"
    assert command("reset", "current/book.md").returncode == 0
    with Terminal("current/book.md") as t:
        t.handover()
    assert text_of("log") == "go\ngo\n"


@case
def nor_if_the_crash_comes_during_a_line_that_removed_the_progress():
    write_book(Send=SEND, Build=["run: rm -rf b.md.run && sleep 2 && touch c", "check: test -e c"])
    os.rename("book.md", "b.md")
    with Terminal("b.md") as t:
        t.handover()
        t.type("guide done\r" + CTRL_G)
        t.until(lambda: not os.path.exists("b.md.run"))
        t.stop(signal.SIGKILL)
    expect_refusal("b.md.run", "b.md")
    assert text_of("log") == "go\n"
    shutil.copy("b.md", "c.md")
    with Terminal("c.md") as t:
        t.handover()
    assert text_of("log") == "go\ngo\n"
