"""The steps that several scripts use, each as the lines of its block."""


def touch(name):
    return [f"run: touch {name}", f"check: test -e {name}"]


def enter(folder, mover="cd"):
    return [f"run: {mover} {folder}", f"check: test ${{PWD##*/}} = {folder}"]


CLEAN = ["run: rm -r build", "check: test ! -e build"]

# Each try adds a line to log. SEND has no check, and FAILING_SEND's never passes.
SEND_LINE = "echo sent >> log"
SEND = ["unrepeatable", f"run: {SEND_LINE}"]
FAILING_SEND = [*SEND, "check: false"]

# A service that's slow to start. Each start adds a line to log.
GO, IS_UP = "run: echo go >> log", "check: test -e up"
START = [GO, IS_UP, "wait: 20"]
