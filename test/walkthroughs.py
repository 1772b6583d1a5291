#!/usr/bin/env python3
"""Whole jobs as a newcomer would do them, beginning with README.md's example."""
import os
import shutil
import signal
from pathlib import Path

from harness import Terminal, case, command, refusal, text_of, write_book
from steps import SEND, touch

EXAMPLE = Path(__file__).resolve().parent.parent / "examples/upgrade.md"


def expect_upgraded_shop():
    assert text_of("shop-demo/orders.csv") == "ann,10,USD\nbob,20,USD\n" and text_of("shop-demo/closed") is None
    assert command("status", "book.md").stdout.endswith("\nROWS=2\n")


@case
def the_example_hands_over_once():
    shutil.copy(EXAMPLE, "book.md")
    with Terminal() as t:
        assert "4. Look over the backup" in t.handover()
        t.finish("guide done")
    expect_upgraded_shop()


@case
def the_example_makes_a_removed_backup_again_before_it_goes_on():
    shutil.copy(EXAMPLE, "book.md")
    with Terminal() as t:
        t.handover()
        t.hand_back("rm backup.csv", "guide done")
        assert "No longer done: 3. Back up the orders" in t.handover()
        assert "USD" not in text_of("shop-demo/orders.csv")
        t.finish()
    expect_upgraded_shop()
    assert text_of("shop-demo/backup.csv") == "ann,10\nbob,20\n"


@case
def asking_the_guide_and_leaving_suggest_no_edits():
    write_book(A=touch("a"), Look=[])
    with Terminal() as t:
        t.handover()
        t.type("guide status\r")
        t.expect("1. A: done")
        t.expect("2. Look: to do")
        t.type("guide help\r")
        for topic in ["Ctrl-G", "guide status", "guide [N] done", "guide [N] retry", "guide here", "exit"]:
            t.expect(f"guide| {topic}")
        t.type("guide 9 done\r")
        t.expect("There is no such step.")
        t.leave()
    assert command("edits", "book.md").stdout == ""


@case
def a_step_that_is_added_to_an_unfinished_run_is_done():
    write_book(A=touch("a"), Look=[])
    with Terminal() as t:
        t.handover()
        t.leave()
    write_book(A=touch("a"), B=touch("b"), Look=[])
    with Terminal() as t:
        assert "3. Look" in t.handover() and text_of("b") == ""


@case
def a_step_that_is_added_to_a_finished_run_is_done():
    for steps in [{"A": touch("a")}, {"A": touch("a"), "B": touch("b")}]:
        write_book(**steps)
        with Terminal() as t:
            assert t.exit_code() == 0
    assert text_of("b") == ""


@case
def one_step_can_undo_two():
    undo = ["undoes: A", "undoes: B", "run: rm a b", "check: test ! -e a -a ! -e b"]
    write_book(A=touch("a"), B=touch("b"), Undo=undo, Look=[])
    with Terminal() as t:
        assert "4. Look" in t.handover()
        t.finish("guide done")
    assert t.output.count(b"Over to you") == 1 and (text_of("a"), text_of("b")) == (None, None)


@case
def progress_that_is_brought_back_is_picked_up():
    write_book(Send=SEND, Look=[])
    with Terminal() as t:
        t.handover()
        t.leave()
    os.rename("book.md.run", "kept")
    refusal()
    shutil.rmtree("book.md.run")
    os.rename("kept", "book.md.run")
    with Terminal() as t:
        assert "1. Send" in t.handover()
        t.hand_back("guide done")
        assert "2. Look" in t.handover()
        t.finish("guide done")
    assert text_of("log") == "sent\n"


@case
def a_run_with_another_state_folder_is_kept_and_put_aside_there():
    write_book(A=touch("a"), Look=[])
    with Terminal("--state", "s") as t:
        t.handover()
        assert t.stop(signal.SIGHUP) == 129
    assert not os.path.exists("book.md.run")
    assert command("status", "book.md", "--state", "s").stdout.startswith("1. A: done\n")
    assert command("status", "book.md").stdout.startswith("1. A: to do\n")
    assert "kept as earlier-1.json" in command("reset", "book.md", "--state", "s").stdout
    assert os.path.exists("s/earlier-1.json")
