#!/usr/bin/env python3
"""The guide doesn't type an unrepeatable step that the person may have tried."""
from harness import CTRL_G, Terminal, case, text_of, write_book

SEND = "echo sent >> log"
STEP = [f"run: {SEND}", "check: false", "unrepeatable"]


@case
def the_persons_own_retry_uses_up_the_leave_on_the_same_line():
    write_book(Send=STEP)
    with Terminal() as t:
        t.handover()
        t.type(f"guide retry && {SEND}\r" + CTRL_G)
        t.handover()
    assert text_of("log") == "sent\n" * 2
