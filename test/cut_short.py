#!/usr/bin/env python3
"""A wait can be cut short at any moment, and then begins afresh without the step's commands."""
import signal
import time
from pathlib import Path

from harness import CTRL_G, Terminal, case, later, text_of, write_book
from steps import START, touch


def expect_wait_to_survive(number, *start):
    write_book(Start=start, Use=touch("used"))
    with Terminal() as t:
        t.expect("waiting")
        time.sleep(2)
        t.stop(number)
    with later("sleep 3; touch up"), Terminal() as t:
        assert t.exit_code() == 0
    assert b"Over to you" not in t.output and text_of("used") == ""


@case
def a_wait_survives_a_crash():
    expect_wait_to_survive(signal.SIGKILL, *START)
    assert text_of("log") == "go\n"


@case
def an_unrepeatable_steps_wait_survives_a_crash():
    expect_wait_to_survive(signal.SIGKILL, *START, "unrepeatable")
    assert text_of("log") == "go\n"


@case
def a_wait_is_picked_up_in_the_folder_where_the_commands_ended():
    Path("app").mkdir()
    write_book(Start=["needs: test ! -e app/log", "run: cd app", *START])
    with Terminal() as t:
        t.expect("waiting")
        assert t.stop(signal.SIGTERM) == 128 + signal.SIGTERM
    with Terminal() as t:
        t.expect("waiting")
        Path("app/up").touch()
        assert t.exit_code() == 0
    assert text_of("app/log") == "go\n"


@case
def the_person_can_look_around_during_a_wait():
    write_book(Start=[*START, "unrepeatable"], Use=touch("used"))
    with Terminal() as t:
        t.expect("waiting")
        t.type(CTRL_G)
        t.expect("You have the keyboard")
        assert "go" in t.enter("cat log")
        time.sleep(1.5)
        t.type("echo $((6 * 7))\r")
        assert "guide_check" not in t.expect("42")
        t.hand_back()
        t.expect("waiting")
        Path("up").touch()
        assert t.exit_code() == 0
    assert text_of("log") == "go\n"


@case
def neither_a_noisy_job_nor_a_resize_cuts_a_wait_short():
    write_book(Start=["run: { until test -e begin; do sleep 0.1; done; seq 300000; touch up; } &", *START[1:]])
    with Terminal() as t:
        t.expect("waiting")
        t.resize(30, 100)
        Path("begin").touch()
        assert t.exit_code() == 0
    assert t.output.count(b"waiting") == 1 and b"300000\r\n" in t.output
