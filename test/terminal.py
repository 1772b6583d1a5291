#!/usr/bin/env python3
"""While the person has the keyboard, the session behaves as any terminal does."""
import signal
import termios

from harness import CTRL_C, Terminal, case, write_book


def persons_terminal():
    write_book(Look=[])
    terminal = Terminal()
    terminal.handover()
    return terminal


@case
def the_shell_follows_the_size_of_the_window():
    with persons_terminal() as t:
        t.resize(31, 97)
        t.until(lambda: "31 97" in t.enter("stty size"))


@case
def ctrl_c_gets_through_a_flood_of_output():
    with persons_terminal() as t:
        t.type("yes\r")
        t.until(lambda: len(t.output) > 1_000_000)
        t.type(CTRL_C)
        t.expect("runbook:")
        assert "130" in t.enter("echo $?")


@case
def job_control_works():
    with persons_terminal() as t:
        t.type("sh -c 'echo $((6 * 7)); exec sleep 50'\r")
        t.expect("42")
        t.type("\x1a")
        t.expect("Stopped")


@case
def leaving_the_shell_ends_the_session_though_a_job_holds_its_terminal():
    with persons_terminal() as t:
        t.type("sleep 3 & exit\r")
        assert t.exit_code() == 1


@case
def a_signal_restores_the_terminal():
    with persons_terminal() as t:
        assert not termios.tcgetattr(t.fd)[3] & termios.ECHO
        assert t.stop(signal.SIGTERM) == 143
        assert termios.tcgetattr(t.fd)[3] & termios.ECHO


@case
def no_color_is_honored():
    with persons_terminal() as t:
        assert b"\x1b[36m" not in t.output
