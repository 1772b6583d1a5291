#!/usr/bin/env python3
"""A check passes just when its command succeeds."""
from harness import Terminal, case, text_of, write_book


@case
def a_check_that_stops_at_its_first_error_does_not_pass():
    write_book(Touch=["run: touch made", "check: set -e; test -e made; echo ok"])
    with Terminal() as t:
        assert t.exit_code() == 0
    assert text_of("made") == ""
