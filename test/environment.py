#!/usr/bin/env python3
"""Whatever its environment, the guide either runs as usual or says what's in the way."""
from pathlib import Path

from harness import Terminal, case, command, text_of, write_book


def is_refused(name, value):
    write_book(Touch=["run: touch a", "check: test -e a"])
    command("reset", "book.md")
    Path("a").unlink(missing_ok=True)
    with Terminal(**{name: value}) as t:
        t.until(lambda: b"Finished" in t.output or b"runbook: " in t.output, f"an end with {name}={value}")
        if t.exit_code() != 0:
            t.expect(name)
    assert (t.code, text_of("a")) in [(0, ""), (2, None)], name
    return t.code == 2


@case
def posixly_correct_is_refused():
    assert is_refused("POSIXLY_CORRECT", "1")
