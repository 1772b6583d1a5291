#!/usr/bin/env python3
"""A run outlives a line that cleans its progress away, unless another guide takes it first."""
import signal

from harness import CTRL_G, Terminal, case, command, text_of, write_book

SEND = ["unrepeatable", "run: echo sent >> log"]
NEXT = ["run: touch n", "check: test -e n"]
SAVED = "book.md.run/progress.json"


def is_locked():
    second = command("run", "book.md")
    return second.returncode == 2 and "another guide" in second.stderr


@case
def a_run_that_is_cleaned_away_goes_on_and_survives_a_crash():
    write_book(Send=SEND, Clean=["run: rm -rf book.md.run; touch c", "check: test -e c"], Next=NEXT, Look=[])
    with Terminal() as t:
        t.handover()
        t.type("guide done\r" + CTRL_G)
        assert "4. Look" in t.handover() and text_of("n") == "" and is_locked()
        t.enter(f"rm {SAVED}")
        t.until(lambda: text_of(SAVED))
        t.stop(signal.SIGKILL)
    with Terminal() as t:
        assert "4. Look" in t.handover()
    assert text_of("log") == "sent\n"
