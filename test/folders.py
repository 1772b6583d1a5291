#!/usr/bin/env python3
"""Each line is typed in the folder that it was meant for."""
import os

from harness import CTRL_G, Terminal, case, text_of, write_book


@case
def a_step_that_starts_over_does_so_where_it_began():
    os.makedirs("app/build")
    write_book(Build=["run: rm -rf build", "run: cd app", "run: cp ready made", "check: test -e made"])
    with Terminal() as t:
        t.handover()
        t.type("touch ready\r" + CTRL_G)
        t.expect("cd app")
        assert os.path.exists("app/build")
        assert t.exit_code() == 0


@case
def a_step_is_rechecked_where_it_passed():
    os.makedirs("app/build")
    clean = ["run: rm -rf build", "check: test ! -e build"]
    write_book(Clean=clean, Enter=["run: cd app", "check: test ${PWD##*/} = app"], Look=[])
    with Terminal() as t:
        t.handover()
        t.type(CTRL_G)
        assert "No longer done" not in t.handover()
        assert "/app\r" in t.enter("pwd")


@case
def the_folder_that_the_person_chose_survives_a_restart():
    os.mkdir("chosen")
    write_book(Look=[], Touch=["run: touch made", "check: test -e made"])
    with Terminal() as t:
        t.handover()
        t.type("cd chosen; guide here\rexit\r")
        assert t.exit_code() == 1
    with Terminal() as t:
        t.handover()
        t.type("guide done\r" + CTRL_G)
        assert t.exit_code() == 0
    assert (text_of("chosen/made"), text_of("made")) == ("", None)


@case
def the_guides_own_moves_do_not_change_where_cd_dash_goes():
    os.makedirs("a/b")
    enter = ["run: cd a", "run: cd b", "check: test ${PWD##*/} = b"]
    back = ["run: cd -", "run: touch made", "check: test -e made"]
    write_book(Start=["check: true"], Enter=enter, Look=[], Back=back)
    with Terminal() as t:
        t.handover()
        t.type("guide done\r" + CTRL_G)
        assert t.exit_code() == 0
    assert text_of("a/made") == ""
