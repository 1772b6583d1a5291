#!/usr/bin/env python3
"""Each line is typed in the folder that it was meant for."""
import itertools
import json
import os
import signal
from pathlib import Path

from harness import Terminal, case, crash_at_handover, fresh_folder, text_of, write_book
from steps import CLEAN, enter, touch

MAKE_AND_ENTER = ["run: mkdir -p work && cd work", "check: test ${PWD##*/} = work"]


@case
def a_step_that_starts_over_does_so_where_it_began():
    os.makedirs("app/build")
    write_book(Build=["run: rm -rf build", "run: cd app", "run: cp ready made", "check: test -e made"])
    with Terminal() as t:
        t.handover()
        t.hand_back("touch ready")
        t.expect("cd app")
        assert os.path.exists("app/build")
        assert t.exit_code() == 0


@case
def a_step_is_rechecked_where_it_passed():
    os.makedirs("app/build")
    clean = ["run: rm -rf build", "check: test ! -e build"]
    write_book(Clean=clean, Enter=enter("app"), Look=[])
    with Terminal() as t:
        t.handover()
        t.hand_back()
        assert "No longer done" not in t.handover()
        assert "/app\r" in t.enter("pwd")


@case
def the_guide_goes_back_to_its_folder_after_a_restart_and_a_hand_back():
    write_book(Enter=MAKE_AND_ENTER, Look=[], Touch=touch("made"))
    crash_at_handover()
    with Terminal() as t:
        assert "No longer done" not in t.handover()
        t.finish("cd ..", "guide done")
    assert (text_of("work/made"), text_of("made")) == ("", None)


@case
def the_person_chooses_another_folder_if_a_steps_folder_is_gone():
    write_book(Enter=MAKE_AND_ENTER, Look=["undoes: Enter"], Touch=touch("made"))
    with Terminal() as t:
        t.handover()
        t.hand_back("cd ..; rmdir work; mkdir other", "guide done")
        assert "can't get back" in t.handover() and text_of("made") is None
        t.finish("cd other; guide here")
    assert (text_of("other/made"), text_of("made")) == ("", None)


@case
def the_folder_that_the_person_chose_survives_a_restart():
    os.mkdir("chosen")
    write_book(Look=[], Touch=touch("made"))
    with Terminal() as t:
        t.handover()
        t.leave("cd chosen; guide here")
    with Terminal() as t:
        t.handover()
        t.finish("guide done")
    assert (text_of("chosen/made"), text_of("made")) == ("", None)


@case
def the_guides_own_moves_do_not_change_where_cd_dash_goes():
    os.makedirs("a/b")
    write_book(Start=["check: true"], Enter=["run: cd a", *enter("b")], Look=[], Back=["run: cd -", *touch("made")])
    with Terminal() as t:
        t.handover()
        t.finish("guide done")
    assert text_of("a/made") == ""


def write_fetch_book(*lines):
    for name in ["build/mine", "app/build/old", "app/fetched"]:
        os.makedirs(name)
    write_book(
        Mark=touch("marked"),
        Fetch=[*lines, f"check: test -e '{os.getcwd()}/app/fetched'"],
        Clean=CLEAN,
    )


def builds():
    return [name for name in ["build", "app/build"] if os.path.exists(name)]


def expect_question_about_cd(t):
    shown = t.handover()
    assert "cd app" in shown and "test ! -e build" not in shown and builds() == ["build", "app/build"]


@case
def a_skipped_cd_stops_the_guide_until_it_is_told_where_to_work():
    write_fetch_book("run: cd app", "run: touch fetched")
    with Terminal() as t:
        expect_question_about_cd(t)
        t.hand_back()
        expect_question_about_cd(t)
        t.stop(signal.SIGKILL)
    with Terminal() as t:
        expect_question_about_cd(t)
        t.finish("cd app", "guide here")
    assert builds() == ["build"]


@case
def an_overridden_steps_cd_stops_the_guide():
    write_fetch_book("needs: false", "run: cd app", "run: touch fetched")
    os.rmdir("app/fetched")
    with Terminal() as t:
        t.handover()
        t.hand_back("guide done")
        expect_question_about_cd(t)


@case
def a_skipped_cd_in_another_shell_does_not_stop_the_guide():
    for line in ["(cd app && touch fetched)", "sh -c 'cd app; touch fetched'"]:
        fresh_folder()
        write_fetch_book(f"run: {line}")
        with Terminal() as t:
            assert t.exit_code() == 0
        assert builds() == ["app/build"]


@case
def a_cd_that_is_edited_out_of_a_failed_step_no_longer_counts():
    corrections = {"(cd app && touch built)": "app/build", "touch app/built": "app/build", "cd app && touch built": "build"}
    for line, left in corrections.items():
        fresh_folder()
        for name in ["build", "app/build"]:
            os.makedirs(name)
        check = 'check: test -e "$TOP/app/built"'
        write_book(Build=["run: cd app && false", check], Clean=CLEAN)
        with Terminal(TOP=os.getcwd()) as t:
            t.handover()
            t.leave()
        write_book(Build=[f"run: {line}", check], Clean=CLEAN)
        with Terminal(TOP=os.getcwd()) as t:
            assert t.exit_code() == 0
        assert builds() == [left], line


BUILDS = ["build", "app/build", "other/build"]
WAYS = [("cd", "cd -"), ("pushd", "popd")]  # into a folder, and back


def begin_return_book(mover, back):
    """Moves to a new folder with the three builds, whose runbook goes into app and comes back."""
    fresh_folder()
    for name in [*BUILDS, "logs"]:
        os.makedirs(name)
    write_book(Enter=enter("app", mover), Look=[], Clean=[f"run: {back}", *CLEAN])


def removed():
    return [name for name in BUILDS if not os.path.exists(name)]


@case
def looking_around_does_not_change_where_the_runbook_goes_back_to():
    for mover, back in WAYS:
        begin_return_book(mover, back)
        with Terminal() as t:
            t.handover()
            t.finish(f"{mover} ../logs", "guide done")
        assert removed() == ["build"], back


@case
def a_restart_does_not_change_where_the_runbook_goes_back_to():
    for (mover, back), is_crash in itertools.product(WAYS, [False, True]):
        begin_return_book(mover, back)
        with Terminal() as t:
            t.handover()
            t.enter("guide done")
            t.until(lambda: "overridden" in text_of("book.md.run/progress.json"))
            t.stop(signal.SIGKILL) if is_crash else t.leave()
        with Terminal(OLDPWD=os.path.abspath("other")) as t:
            assert t.exit_code() == 0 and b"Over to you" not in t.output
        assert removed() == ["build"], back


@case
def a_new_run_has_nowhere_to_go_back_to():
    begin_return_book("cd", "cd -")
    write_book(Clean=["run: cd -", *CLEAN])
    crash_at_handover(OLDPWD=os.path.abspath("other"))
    assert removed() == []


def save_progress_without_a_way_back(mover):
    """Writes what the versions that didn't keep the way back saved, once Enter and Look were done."""
    top = os.getcwd()
    progress = {
        "standings": {"Enter": "passed", "Look": {"overridden": "fine"}},
        "started": ["Enter"],
        "departures": {},
        "values": {},
        "folder": top,
        "moves": {"Enter": f"{top}/app"},
        "settled_changes": {"Enter": [f"{mover} app"]},
        "has_reached_end": False,
    }
    os.mkdir("book.md.run", 0o700)
    Path("book.md.run/progress.json").write_text(json.dumps(progress))


@case
def where_the_guide_cannot_know_the_way_back_it_hands_over():
    ways = [("cd", "cd -; rm -r build"), ("pushd", "popd; rm -r build"), ("cd", 'cd "$OLDPWD"')]
    for (mover, back), is_older_run in itertools.product(ways, [False, True]):
        begin_return_book(mover, back)
        if is_older_run:
            save_progress_without_a_way_back(mover)
        with Terminal(OLDPWD=os.path.abspath("other")) as t:
            if not is_older_run:
                t.handover()
                t.hand_back("pushd ../other", "pushd ../app", "guide here", "guide done")
            assert "3. Clean" in t.handover() and removed() == [], back
            t.finish("cd ..; rm -r build; guide done")
