#!/usr/bin/env python3
"""A run leaves the person's history files alone."""
import os
import signal
from pathlib import Path

from harness import Terminal, case, command, fresh_folder, text_of, write_book
from steps import touch

FILES = [".history", ".bash_history", "mine"]
LINES = "".join(f"echo {number}\n" for number in range(5000))


def begin_with_long_histories():
    fresh_folder()
    for name in FILES:
        (Path.home() / name).write_text(LINES)


def changed_files():
    return [name for name in FILES if text_of(Path.home() / name) != LINES]


@case
def no_history_file_is_cut():
    mine = {"HISTFILE": f"{Path.home()}/mine"}
    for variables in [{}, mine, {**mine, "HISTFILESIZE": "10"}]:
        begin_with_long_histories()
        write_book(Touch=touch("a"), Look=[])
        with Terminal(**variables) as t:
            t.handover()
            t.finish("ls", "guide done")
        assert changed_files() == [], variables


def changes_by(source, *inputs, keys="", ending=None, **variables):
    """Runs a session that leaves at Look, and returns what it changed in its own folder or the home folder."""
    begin_with_long_histories()
    Path("book.md").write_text(source + "\n## Look\n")
    if "the shell uses this name" in command("status", "book.md").stderr:
        return []
    with Terminal(*inputs, **variables) as t:
        t.handover()
        t.type(f"{keys}echo $((6 * 7)) $$\r")
        t.expect("42 ")
        shell = t.expect("\r")
        if ending:
            t.stop(ending)
        else:
            t.leave()
        t.until(lambda: has_ended(shell))
    return changed_files() + sorted({*os.listdir(), *os.listdir(Path.home())} - {*FILES, "book.md", "book.md.run"})


def has_ended(pid):
    try:
        return ") Z " in Path(f"/proc/{pid}/stat").read_text()
    except (FileNotFoundError, ProcessLookupError):
        return True


@case
def however_the_history_is_set_up_the_shell_writes_no_file():
    settings = {"HISTFILE": f"{Path.home()}/mine", "HISTFILESIZE": "10", "HISTSIZE": "10"}
    wrong = []
    for name, value in settings.items():
        for ending in [None, signal.SIGTERM, signal.SIGKILL]:
            ways = {
                "environment": changes_by("", ending=ending, **{name: value}),
                "input": changes_by(f"```inputs\ninput: {name}\n```", f"{name}={value}", ending=ending),
                "capture": changes_by(f"## A\n```step\ncapture: {name} = echo {value}\ncheck: :\n```", ending=ending),
                "run": changes_by(f"## A\n```step\nrun: {name}={value}\n```", ending=ending),
                "prompt": changes_by("", keys=f"export {name}={value}\r", ending=ending),
            }
            wrong += [(name, way, ending, changed) for way, changed in ways.items() if changed]
    assert not wrong, wrong


@case
def a_nested_shell_gets_no_settings_that_would_cut_a_history_file():
    nested = "bash --norc -ic : </dev/null\r"
    for variables in [{"HISTSIZE": "9999"}, {"HISTSIZE": "-1"}, {"HISTFILE": "/dev/null", "HISTFILESIZE": "10"}]:
        assert changes_by("", keys=nested, **variables) == [], variables
