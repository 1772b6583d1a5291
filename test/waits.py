#!/usr/bin/env python3
"""A step with `wait:` keeps looking until its checks pass, or its time runs out."""
import time
from pathlib import Path

from harness import Terminal, case, command, fresh_folder, later, text_of, write_book
from steps import GO, IS_UP, START, touch


def expect_wait_to_end_by_itself(*start):
    write_book(Start=start, Use=touch("used"))
    with later("sleep 3; touch up"), Terminal() as t:
        assert t.exit_code() == 0
        assert time.time() - Path("up").stat().st_mtime < 3
    assert t.output.count(b"waiting") == 1 and b"Over to you" not in t.output
    assert text_of("used") == "" and command("edits", "book.md").stdout == ""


@case
def the_guide_goes_on_once_the_check_passes():
    expect_wait_to_end_by_itself(*START)
    assert text_of("log") == "go\n"


@case
def the_guide_goes_on_once_an_unrepeatable_steps_check_passes():
    expect_wait_to_end_by_itself("wait: 20", GO, IS_UP, "unrepeatable")
    assert text_of("log") == "go\n"


@case
def the_guide_goes_on_once_a_step_with_no_commands_passes():
    expect_wait_to_end_by_itself(IS_UP, "wait: 20")


@case
def a_step_that_already_passes_is_skipped():
    write_book(Start=START, Use=touch("used"))
    Path("up").touch()
    with Terminal() as t:
        assert t.exit_code() == 0
    assert text_of("log") is None


def expect_time_to_run_out(t):
    assert "waited 2 seconds" in t.handover()
    assert 2 <= time.time() - Path("log").stat().st_mtime <= 5
    assert command("status", "book.md").stdout.splitlines()[0].endswith(": started")
    assert text_of("used") is None


@case
def the_guide_hands_over_when_the_time_runs_out():
    write_book(Start=[GO, IS_UP, "wait: 2"], Use=touch("used"))
    with Terminal() as t:
        expect_time_to_run_out(t)
        t.finish("touch up")
    assert text_of("log") == "go\n"


@case
def a_hand_back_repeats_a_step_whose_time_ran_out():
    write_book(Start=[GO, IS_UP, "wait: 2"], Use=touch("used"))
    with Terminal() as t:
        expect_time_to_run_out(t)
        t.hand_back()
        expect_time_to_run_out(t)
    assert text_of("log") == "go\ngo\n"


@case
def a_hand_back_does_not_repeat_an_unrepeatable_step_whose_time_ran_out():
    write_book(Start=[GO, IS_UP, "wait: 2", "unrepeatable"], Use=touch("used"))
    with Terminal() as t:
        expect_time_to_run_out(t)
        t.hand_back()
        said = t.handover()
    assert "`guide retry` or `guide done`" in said and "waiting" not in said
    assert text_of("log") == "go\n"


@case
def a_failed_precondition_or_command_does_not_wait():
    for line in ["needs: false", "run: false"]:
        fresh_folder()
        write_book(Start=[line, IS_UP, "wait: 20"], Use=touch("used"))
        with Terminal() as t:
            assert "waiting" not in t.handover()


@case
def each_round_captures_again():
    write_book(Start=[GO, "capture: ID = cat id", IS_UP, "wait: 20"], Use=["run: echo $ID > used", "check: test -e used"])
    with later("sleep 2; echo old > id; sleep 2; echo new > id; sleep 2; touch up"), Terminal() as t:
        assert t.exit_code() == 0
    assert text_of("used") == "new\n"


@case
def checks_that_pass_in_different_rounds_are_not_enough():
    write_book(Start=[GO, "check: test -e a", "check: test -e b", "wait: 8"], Use=touch("used"))
    Path("a").touch()
    with later("sleep 2; rm a; sleep 3; touch b"), Terminal() as t:
        assert "waited 8 seconds" in t.handover()
    assert command("status", "book.md").stdout.startswith("1. Start: started")


@case
def a_recheck_does_not_wait():
    write_book(Start=START, Look=[], Use=touch("used"))
    with later("sleep 2; touch up"), Terminal() as t:
        assert "2. Look" in t.handover()
        t.hand_back("rm up", "guide done")
        said = t.handover()
    assert "No longer done: 1. Start" in said and "waiting" not in said
    assert text_of("used") is None


@case
def a_running_check_is_not_cut_off():
    write_book(Start=[GO, "check: test -e log && sleep 2", "wait: 1"], Use=touch("used"))
    with Terminal() as t:
        assert t.exit_code() == 0
