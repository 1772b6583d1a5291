#!/usr/bin/env python3
"""What one step leaves in the shell is there for the next, whatever happens in between."""
import os
import signal
from pathlib import Path

from harness import Terminal, case, command, crash_at_handover, fresh_folder, text_of, write_book

READ = ["capture: VALUE = cat source", 'check: test -n "$VALUE"']
USE = ['run: printf %s "$VALUE" > used', "check: test -e used"]


@case
def any_value_survives_a_crash_and_is_not_captured_again():
    value = "it's \"$(touch hacked)\" `x` 100%; \\ é !!\n\x07\x1b[0m\t\r" + "long " * 40_000
    Path("source").write_bytes(value.encode())
    write_book(Read=READ, Look=[], Use=USE)
    with Terminal() as t:
        t.handover()
        t.enter("true")
        t.stop(signal.SIGKILL)
    Path("source").write_text("changed")
    with Terminal() as t:
        t.handover()
        t.finish("guide done")
    assert Path("used").read_bytes() == value.encode() and text_of("hacked") is None


@case
def a_line_with_a_missing_value_waits_for_the_person_to_set_it():
    write_book(Read=READ, Use=USE)
    with Terminal() as t:
        t.handover()
        t.hand_back("guide done")
        assert "VALUE has no value" in t.handover() and text_of("used") is None
        t.finish("VALUE=mine")
    assert text_of("used") == "mine"


@case
def a_value_is_kept_through_a_lapse_that_mends_itself():
    Path("source").write_text("first")
    write_book(Read=[*READ, "check: test ! -e down"], Look=[], Use=USE)
    with Terminal() as t:
        t.handover()
        t.hand_back("touch down; echo second > source", "guide done")
        assert "No longer done: 1. Read" in t.handover()
        t.finish("rm down")
    assert text_of("used") == "first"


@case
def a_value_is_kept_through_a_lapse_that_outlasts_a_hand_back():
    Path("source").write_text("first")
    write_book(Read=[*READ, "check: set -e; test ! -e 'down'; true # note"], Look=[], Use=USE)
    with Terminal() as t:
        t.handover()
        t.hand_back("touch down; echo second > source", "guide done")
        t.handover()
        t.hand_back()
        t.handover()
        t.finish("rm down")
    assert text_of("used") == "first"


@case
def a_step_that_the_person_repeats_captures_its_values_again():
    Path("source").write_text("first")
    write_book(Read=[*READ, "check: grep -x \"$VALUE\" 'source' # note"], Look=[], Use=USE)
    with Terminal() as t:
        t.handover()
        t.hand_back("rm source", "guide done")
        t.handover()
        t.finish("echo second > source")
    assert text_of("used") == "second"


@case
def a_step_that_is_repeated_captures_its_values_again():
    Path("next").write_text("first")
    write_book(Read=["run: cp next source", *READ, "check: test -e source"], Look=[], Use=USE)
    with Terminal() as t:
        t.handover()
        t.hand_back("rm source; echo second > next", "guide done")
        t.handover()
        t.finish()
    assert text_of("used") == "second"


@case
def the_output_of_an_unrepeatable_command_can_be_captured():
    create = ["run: VALUE=$(echo id | tee -a log)", 'capture: VALUE = echo "$VALUE"']
    write_book(Create=[*create, "check: grep $VALUE log", "unrepeatable"], Use=USE)
    with Terminal() as t:
        assert t.exit_code() == 0
    assert (text_of("log"), text_of("used")) == ("id\n", "id")


@case
def a_value_is_not_captured_into_a_variable_that_bash_overwrites():
    write_book(Count=["capture: LINES = echo 4242", "check: true"])
    status = command("status", "book.md")
    assert status.returncode == 2 and "book.md:3: the shell uses this name" in status.stderr


@case
def any_name_that_the_shell_knows_keeps_its_value_or_is_refused():
    write_book(List=["capture: NAMES = compgen -v | tee names", "check: true"])
    with Terminal() as t:
        assert t.exit_code() == 0
    often_unset = "HISTCONTROL HISTFILE HISTIGNORE HISTTIMEFORMAT OLDPWD READLINE_LINE REPLY TMOUT"
    names = set(text_of("names").split()) - set(os.environ) | {"HOME", "PATH", "PWD", "_", *often_unset.split()}
    wrong = []
    for name in sorted(names):
        fresh_folder()
        use = ["run: cd . && env true", f'run: echo "${name}" > used', "check: test -e used"]
        write_book(Read=[f"capture: {name} = echo 4242", "check: true"], Look=[], Use=use)
        if "the shell uses this name" in command("status", "book.md").stderr:
            continue
        with Terminal() as t:
            t.expect("Over to you")
            t.hand_back("guide done")
            t.until(lambda: b"Finished" in t.output or t.output.count(b"Over to you") > 1)
        if text_of("used") != "4242\n":
            wrong.append(name)
    assert not wrong, wrong


@case
def a_capture_fails_if_its_variable_cannot_be_set():
    write_book(Fix=["run: readonly VALUE=old", 'check: test "$(declare -p VALUE)"'], Read=READ, Use=USE)
    Path("source").write_text("new")
    crash_at_handover()
    assert text_of("used") is None


@case
def no_way_of_expanding_a_missing_value_is_typed():
    inner = ["VALUE", "$VALUE", "${VALUE}", "${#VALUE}", "(1) + VALUE", "${x[0]:-1} + VALUE"]
    outer = ["$((%s))", "$[%s]", "${x[%s]}", "${x:%s}", "; ((%s))"]
    for expansion in ["${#VALUE}", "${!VALUE}"] + [around % it for around in outer for it in inner]:
        fresh_folder()
        write_book(Read=READ, Use=[f"run: : {expansion}"])
        with Terminal() as t:
            t.handover()
            t.hand_back("guide done")
            assert "VALUE has no value" in t.handover(), expansion
