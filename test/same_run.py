#!/usr/bin/env python3
"""After a crash, the same command never types an unrepeatable step again."""
import contextlib
import itertools
import os
import re
import shutil
import signal
import subprocess
from pathlib import Path

from harness import CTRL_G, Terminal, case, command, crash_at_handover, fresh_folder, refusal, text_of, write_book
from steps import FAILING_SEND, SEND, SEND_LINE, touch

SWITCH = ["run: ln -sfn r2 current", "check: test $(readlink current) = r2"]


def write_releases(**steps):
    write_book(**steps)
    for release in ["r1", "r2"]:
        os.mkdir(release)
        shutil.copy("book.md", release)
    os.symlink("r1", "current")


@case
def a_run_is_refused_once_a_link_to_the_runbook_has_moved():
    write_releases(Send=SEND, Switch=SWITCH, Look=[])
    with Terminal(book="current/book.md") as t:
        t.handover()
        t.hand_back("guide done")
        assert "3. Look" in t.handover()
        t.stop(signal.SIGKILL)
    assert os.path.abspath("r1/book.md.run") in refusal(book="current/book.md")
    with Terminal(book="r1/book.md") as t:
        assert "3. Look" in t.handover()
        t.leave()
    assert text_of("log") == "sent\n"
    assert command("reset", "current/book.md").returncode == 0
    crash_at_handover(book="current/book.md")
    assert text_of("log") == "sent\nsent\n"


@case
def a_run_is_refused_after_a_crash_during_a_line_that_removed_the_progress():
    write_book(Send=SEND, Build=["run: rm -rf b.md.run && sleep 2 && touch c", "check: test -e c"])
    os.rename("book.md", "b.md")
    with Terminal(book="b.md") as t:
        t.handover()
        t.hand_back("guide done")
        t.until(lambda: not os.path.exists("b.md.run"))
        t.stop(signal.SIGKILL)
    assert os.path.abspath("b.md.run") in refusal(book="b.md")
    assert text_of("log") == "sent\n"
    shutil.copy("b.md", "c.md")
    crash_at_handover(book="c.md")
    assert text_of("log") == "sent\nsent\n"


# Each is the folder that it's said from, and the words after `run`.
COMMANDS = [
    (".", ["r1/book.md"]),
    (".", ["./current//book.md"]),
    (".", ["TOP/current/book.md"]),
    (".", ["link.md"]),
    (".", ["book.md", "--state", "current/book.md.run"]),
    ("current", ["book.md"]),
    ("r2", ["../current/book.md"]),
]
MISHAPS = [
    "true",
    "rm -r r1/*.run",
    "rm r1/*.run/progress.json",
    "cp early.json r1/book.md.run/progress.json",
    "ln -sfn r2 current",
    "cp -a r1/*.run r2; ln -sfn r2 current",
    "mv r1 r0; mkdir r1; cp book.md r1",
]


@case
def whatever_becomes_of_the_progress_the_run_is_picked_up_or_refused_until_it_is_reset():
    for (folder, words), mishap, is_by_hand in itertools.product(COMMANDS, MISHAPS, [False, True]):
        top = fresh_folder()
        send = f"echo sent >> {top}/log; kill -9 $PPID"
        write_releases(Look=[], Send=["unrepeatable", f"run: {send}"])
        os.symlink("current/book.md", "link.md")
        words = [word.replace("TOP", top) for word in words]

        def run():
            os.chdir(f"{top}/{folder}")
            return Terminal(*words[1:], book=words[0], PWD=os.path.normpath(f"{top}/{folder}"))

        with run() as t:
            t.handover()
            t.enter("guide done")
            t.until(lambda: "overridden" in (text_of(f"{top}/r1/book.md.run/progress.json") or ""))
            shutil.copy(f"{top}/r1/book.md.run/progress.json", f"{top}/early.json")
            t.type(f"{send}\r" if is_by_hand else CTRL_G)
            assert t.exit_code() == -signal.SIGKILL
        subprocess.run(mishap, shell=True, check=True, cwd=top)

        for _ in range(2):
            with run() as t:
                t.until(lambda: re.search(rb"Over to you|runbook: .*\n|kill", t.output))
                if b"may have been tried" not in t.output:
                    assert mishap != "true" and f"{top}/r1/book.md.run".encode() in t.output, (words, mishap)
                    assert t.exit_code() == 2 and t.output.count(b"\n") == 1
        assert text_of(f"{top}/log") == "sent\n"

        os.environ["PWD"] = os.path.normpath(f"{top}/{folder}")
        assert command("reset", *words).returncode == 0
        with run() as t:
            assert "1. Look" in t.handover(), (words, mishap)


def records():
    return [path for path in Path.home().rglob("*") if path.is_file()]


@case
def a_run_with_no_try_at_stake_begins_afresh_once_its_progress_is_gone():
    # The first hasn't started its unrepeatable step, and the second has none.
    for steps in [{"Look": [], "Send": SEND}, {"Send": [f"run: {SEND_LINE}"]}]:
        write_book(**steps)
        for _ in range(2):
            crash_at_handover()
            shutil.rmtree("book.md.run")
    assert os.listdir(Path.home()) == []

    write_book(Send=SEND)
    Path("log").unlink()
    with Terminal() as t:
        t.handover()
        t.finish("guide done")
        assert records() == []
    shutil.rmtree("book.md.run")
    crash_at_handover()
    shutil.rmtree("book.md.run")
    crash_at_handover("--state", "elsewhere")
    assert text_of("log") == "sent\n" * 3

    # This PWD is stale, so it doesn't name the folder that the command is said from.
    top = os.getcwd()
    shutil.copytree(".", "../copy")
    os.chdir("../copy")
    crash_at_handover(PWD=top)
    assert text_of("log") == "sent\n" * 4


@case
def a_name_counts_from_the_moment_that_it_picks_the_run_up():
    write_releases(Send=SEND)
    crash_at_handover(book="r1/book.md")
    crash_at_handover(book="current/book.md")
    subprocess.run(["ln", "-sfn", "r2", "current"], check=True)
    assert os.path.abspath("r1/book.md.run") in refusal(book="current/book.md")

    # That only lets go of this name.
    command("reset", "current/book.md")
    shutil.rmtree("r1/book.md.run")
    assert os.path.abspath("r1/book.md.run") in refusal(book="r1/book.md")


@case
def a_run_whose_state_folder_moves_with_the_link_is_picked_up():
    write_releases(Send=SEND, Switch=SWITCH, Look=[])
    words = ["--state", "current/state"]
    with Terminal(*words) as t:
        t.handover()
        t.hand_back("guide done")
        t.handover()
    for _ in range(2):
        assert "3. Look" in crash_at_handover(*words)
    shutil.rmtree("r2/state")
    assert os.path.abspath("r2/state") in refusal(*words)


@case
def a_reset_counts_under_another_name_or_home_folder():
    write_book(Send=SEND)
    crash_at_handover("--state", "a/b")
    shutil.rmtree("a")
    assert command("reset", "book.md", "--state", "../case/a/b/").stdout == "The next run starts afresh.\n"
    crash_at_handover("--state", "a/b")
    assert command("reset", "book.md", "--state", "a/b", HOME=None).returncode == 0
    crash_at_handover("--state", "a/b")
    assert text_of("log") == "sent\n" * 3


@case
def the_record_is_private_and_has_no_values():
    source = "```inputs\ninput: HOST\nsecret: TOKEN\n```\n## Read\n```step\ncapture: N = echo captured\ncheck: :\n```\n"
    write_book(Send=SEND)
    Path("book.md").write_text(source + text_of("book.md"))
    crash_at_handover("HOST=given", TOKEN="s3cret", XDG_STATE_HOME=f"{Path.home()}/state")
    [record] = records()
    assert record.parent == Path.home() / "state/runbook"
    assert [path.stat().st_mode & 0o777 for path in [record.parent, record]] == [0o700, 0o600]
    assert not re.search("captured|given|s3cret", record.read_text())


@case
def if_no_record_can_be_kept_or_read_the_guide_says_so_and_goes_on():
    write_book(Send=SEND)
    for home in ["/dev/null", "/proc", ""]:
        assert command("reset", "book.md").returncode == 0
        assert crash_at_handover(HOME=home).count("can't keep a record") == 1, home
        assert "may have been tried" in crash_at_handover(HOME=home)
    crash_at_handover()
    records()[0].write_text("damaged")
    shown = crash_at_handover()
    assert "can't keep a record" in shown and "may have been tried" in shown
    assert "can't keep a record" not in crash_at_handover() and text_of("log") == "sent\n" * 3


@case
def runs_that_go_on_at_once_each_keep_their_record():
    write_book(Send=SEND)
    names = [shutil.copy("book.md", f"{number}.md") for number in range(8)]
    with contextlib.ExitStack() as stack:
        for t in [stack.enter_context(Terminal(book=name)) for name in names]:
            t.handover()
    for name in names:
        shutil.rmtree(f"{name}.run")
        assert os.path.abspath(f"{name}.run") in refusal(book=name)


@case
def an_unrepeatable_step_is_not_retried_after_a_crash():
    crash = "test -e crashed || { touch crashed; kill -9 $PPID; exit; }"
    write_book(Send=[f"run: echo sent >> log; {crash}", *touch("made"), "unrepeatable"])
    with Terminal() as t:
        assert t.exit_code() == -signal.SIGKILL
    with Terminal() as t:
        assert "may have been tried" in t.handover()
        assert "another guide" in command("run", "book.md").stderr
        assert "another guide" in command("reset", "book.md").stderr
        t.hand_back()
        assert "may have been tried" in t.handover() and text_of("log") == "sent\n"
        t.finish("guide retry")
    assert text_of("log") == "sent\nsent\n"


@case
def a_link_to_the_runbook_shares_its_progress():
    write_book(Send=FAILING_SEND)
    Path("link.md").symlink_to("book.md")
    for name in ["book.md", "link.md"]:
        crash_at_handover(book=name)
    assert text_of("log") == "sent\n"
