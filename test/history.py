#!/usr/bin/env python3
"""A run leaves the person's history files alone."""
import os
from pathlib import Path

from harness import CTRL_G, Terminal, case, command, text_of, write_book

FILES = [".history", ".bash_history", "mine"]
LINES = "".join(f"echo {number}\n" for number in range(5000))


def begin_afresh():
    command("reset", "book.md")
    Path("a").unlink(missing_ok=True)
    for name in FILES:
        Path(name).write_text(LINES)


def changed_files():
    return [name for name in FILES if text_of(name) != LINES]


@case
def no_history_file_is_cut():
    write_book(Touch=["run: touch a", "check: test -e a"], Look=[])
    mine = {"HISTFILE": os.path.abspath("mine")}
    for variables in [{}, mine, {**mine, "HISTFILESIZE": "10"}]:
        begin_afresh()
        with Terminal(**variables) as t:
            t.handover()
            t.type("ls\rguide done\r" + CTRL_G)
            assert t.exit_code() == 0
        assert changed_files() == [], variables
