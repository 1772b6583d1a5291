#!/usr/bin/env python3
"""A value that was taken while an earlier step had lapsed is taken again, and no other is."""
import signal
from pathlib import Path

from harness import Terminal, case, text_of, write_book

BACK_UP = ["run: cp data bak", "check: cmp -s data bak"]
COUNT = ["capture: ROWS = wc -l < bak", 'check: test -n "$ROWS"']
USE = ["run: echo $ROWS > out", "check: test -s out"]


def spoil_backup(line):
    Path("data").write_text("row\n" * 5)
    t = Terminal()
    t.handover()
    t.hand_back(line, "guide done")
    assert "No longer done: 1. Back_up" in t.handover()
    return t


@case
def a_count_of_a_bad_backup_is_taken_again():
    write_book(Back_up=BACK_UP, Look=[], Count=COUNT, Use=USE)
    with spoil_backup("seq 2 > bak") as t:
        t.finish()
    assert text_of("out") == "5\n"


@case
def a_count_of_a_bad_backup_is_taken_again_after_a_crash():
    write_book(Back_up=BACK_UP, Look=[], Count=COUNT, Use=USE)
    with spoil_backup("seq 2 > bak") as t:
        t.stop(signal.SIGKILL)
    with Terminal() as t:
        t.handover()
        t.finish()
    assert text_of("out") == "5\n"


@case
def a_count_of_a_good_backup_stays():
    write_book(Back_up=BACK_UP, Count=COUNT, Look=[], Use=USE)
    with spoil_backup("seq 7 > data") as t:
        t.finish()
    assert (text_of("bak").count("\n"), text_of("out")) == (7, "5\n")


@case
def a_stale_value_that_the_person_has_set_since_stays():
    write_book(Back_up=BACK_UP, Look=[], Count=["capture: SIZE = wc -c < bak", *COUNT], Use=USE)
    with spoil_backup("seq 2 > bak") as t:
        t.hand_back("ROWS=9")
        t.expect("SIZE=20")
        assert t.exit_code() == 0
    assert text_of("out") == "9\n"
