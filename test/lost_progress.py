#!/usr/bin/env python3
"""Progress that's removed in a session is put back, unless another guide takes the run. Damage is refused."""
import os
import signal
from pathlib import Path

from harness import CTRL_G, Terminal, case, command, crash_at_handover, fresh_folder, refusal, text_of, write_book
from steps import FAILING_SEND, SEND, touch

SAVED = "book.md.run/progress.json"


def is_locked():
    second = command("run", "book.md")
    return second.returncode == 2 and "another guide" in second.stderr


@case
def a_run_that_is_cleaned_away_goes_on_and_survives_a_crash():
    write_book(Send=SEND, Clean=["run: rm -rf book.md.run; touch c", "check: test -e c"], Next=touch("n"), Look=[])
    with Terminal() as t:
        t.handover()
        t.hand_back("guide done")
        assert "4. Look" in t.handover() and text_of("n") == "" and is_locked()
        t.enter(f"rm {SAVED}")
        t.until(lambda: text_of(SAVED))
        t.stop(signal.SIGKILL)
    with Terminal() as t:
        assert "4. Look" in t.handover()
    assert text_of("log") == "sent\n"


def each_way_to_run(line):
    """Yields a guide that has sent once and is about to meet the line. Then it has n to make."""
    for step, keys in [
        ([f"run: {line}", *touch("n")], ""),
        ([f"needs: {line}", *touch("n")], ""),
        (["run: touch n", f"capture: N = test -e n || {{ {line}; }}; ls n", "check: test -e n"], ""),
        (["run: touch n", f"check: test -e n || {{ {line}; false; }}"], ""),
        (touch("n"), f"{line}\r"),
        (touch("n"), f" {line}\r"),  # This isn't recorded, so there's nothing new to save.
    ]:
        fresh_folder()
        write_book(Send=SEND, Clean=step, Look=[])
        with Terminal() as t:
            t.handover()
            t.type("guide done\r" + keys + CTRL_G)
            yield t


@case
def however_the_progress_is_removed_it_is_put_back_private_and_locked():
    stash = "cp -a *.run stash; rm -r *.run; mv stash book.md.run"
    for line in ["rm -r *.run", "rm *.run/*", "mv *.run moved", "rm -r *.run; mkdir -m 700 book.md.run", stash]:
        for t in each_way_to_run(line):
            assert "3. Look" in t.handover() and is_locked(), line
            assert [os.stat(name).st_mode & 0o777 for name in ["book.md.run", SAVED]] == [0o700, 0o600]
            t.enter(" rm -r *.run")
            t.until(lambda: text_of(SAVED))
            t.stop(signal.SIGKILL)
            assert "3. Look" in crash_at_handover()
            assert text_of("log") == "sent\n", line


@case
def the_progress_is_back_before_the_next_line_of_a_paste_runs():
    write_book(Send=SEND)
    with Terminal() as t:
        t.handover()
        t.type("\x1b[200~rm -r *.run\nkill -9 $PPID\x1b[201~\r")
        assert t.exit_code() == -signal.SIGKILL
    assert command("status", "book.md").stdout == "1. Send (unrepeatable): started\n"


@case
def a_run_that_another_guide_has_taken_is_left_to_it_even_once_that_has_gone():
    remove_once = "test -e gone || rm -r *.run; touch gone; until test -e go; do sleep 0.02; done"
    for ending in [None, signal.SIGTERM, signal.SIGKILL]:
        for t in each_way_to_run(remove_once):
            t.until(lambda: os.path.exists("gone"))
            refusal()
            with Terminal(HOME=os.path.abspath("another_users")) as other:
                other.handover()
                if ending:
                    other.stop(ending)
                others = text_of(SAVED)
                Path("go").touch()
                assert "another guide" in t.handover()
                t.hand_back("guide retry")
                assert "another guide" in t.handover()
                t.type("exit\r")
                assert t.exit_code() == 2
                assert (text_of(SAVED), text_of("n")) == (others, None)


@case
def a_session_leaves_its_progress_whatever_was_done_to_the_saved_copy():
    for harm in ["rm -r *.run", "rm *.run/*", "mv *.run moved", "echo {} > *.run/progress.json"]:
        for ending in [signal.SIGHUP, signal.SIGTERM, None]:
            fresh_folder()
            write_book(Send=SEND)
            with Terminal() as t:
                t.handover()
                t.type(f" {harm}; echo $((6 * 7))\r" + ("" if ending else " exit\r"))
                t.expect("42\r\n")
                t.stop(ending) if ending else t.exit_code()
            assert command("status", "book.md").stdout == "1. Send (unrepeatable): started\n", harm


@case
def damaged_progress_does_not_make_a_step_look_untried():
    write_book(Send=FAILING_SEND)
    crash_at_handover()
    file = Path("book.md.run/progress.json")
    for damaged in [file.read_text().replace('["Send"]', "[]"), "{}"]:
        file.write_text(damaged)
        assert "is damaged" in refusal()
    assert text_of("log") == "sent\n"
