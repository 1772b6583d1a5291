#!/usr/bin/env python3
"""A secret reaches the shell's commands, and never the progress, `status` or the suggestions."""
import os
import re
from pathlib import Path

from harness import Terminal, case, command, crash_at_handover, fresh_folder, refusal, text_of
from sample import BOOK, FENCE, GIVEN, SECRET, begin, write

os.environ["TOKEN"] = SECRET


def is_leaked(secret=SECRET):
    saved = [path.read_text() for path in Path("book.md.run").iterdir()]
    return any(secret in text for text in [*saved, command("status", "book.md").stdout, command("edits", "book.md").stdout])


@case
def a_doubtful_start_is_refused_without_showing_the_secret():
    write()
    named = set(re.findall(r"\w+", refusal(HOST="db1", TOKEN=None)))
    assert {"HOST", "PORT", "STAGE", "TOKEN"} & named == {"HOST", "STAGE", "TOKEN"}
    for inputs, name in [
        (["HOST=db1", "STAGE=prod"], "STAGE"),
        (["HOST=", "STAGE=staging"], "HOST"),
        ([*GIVEN, "HSOT=x"], "HSOT"),
        ([*GIVEN, "HOST=db1"], "HOST"),
        ([*GIVEN, f"TOKEN={SECRET}"], "TOKEN"),
        ([f"HOST=me:{SECRET}@db1", "STAGE=staging"], "TOKEN"),
    ]:
        message = refusal(*inputs)
        assert name in message and SECRET not in message, message
    for value in ["short", "", f"{SECRET}\n", f"{SECRET}\udcff"]:
        message = refusal(*GIVEN, TOKEN=value)
        assert "TOKEN" in message and SECRET not in message and "short" not in message
    assert text_of("one") is None
    crash_at_handover("HOST=db2", "STAGE=production")
    assert text_of("one") == "db2:5432 production\n"


@case
def a_secret_reaches_commands_exactly_and_is_not_shown_on_the_way():
    value = SECRET + " '\"$(touch x)\\*é"
    for options in ["hashall", "verbose", "xtrace"]:
        fresh_folder()
        block = ["run: export -n TOKEN", f"run: printenv TOKEN > {options}", f"check: test -s {options}"]
        with begin(FENCE + "\n".join(["## Use", "```step", *block, "```"]), TOKEN=value, SHELLOPTS=options) as t:
            assert t.exit_code() == 0 and SECRET.encode() not in t.output
        assert (text_of(options), text_of("x")) == (value + "\n", None)


@case
def a_stand_in_is_recorded_and_the_secret_can_be_rotated():
    with begin() as t:
        t.handover()
        t.leave(f"true --token {SECRET}", f"guide done used {SECRET}")
    assert not is_leaked()
    assert "+# run: true --token $TOKEN\n" in command("edits", "book.md", TOKEN=None).stdout
    assert "2. Look: done on your word: used $TOKEN\n" in command("status", "book.md", TOKEN=None).stdout
    assert "TOKEN" in refusal(TOKEN=None)
    with Terminal(TOKEN="rotated-tok") as t:
        assert t.exit_code() == 0
    assert text_of("two") == "db1:5432\n"


@case
def however_a_secret_is_entered_it_is_not_recorded():
    value = "two words%3B"
    for keys in [
        f"guide done {value}",
        "guide done $TOKEN",
        f"false {value}; guide done '{value}'",
        f"\x1b[200~true {value}\ntrue {value}{value}\x1b[201~",
        f"cat <<END\r{value}\rEND",
        f"true '\r{value}'",
    ]:
        fresh_folder()
        with begin(TOKEN=value) as t:
            t.handover()
            t.finish(keys, "guide 2 done")
        assert "$TOKEN" in command("edits", "book.md").stdout and not is_leaked(value), keys


def capturing(*lines):
    return BOOK.replace("check: test -s one", "\n".join([*lines, "check: test -s one"]))


@case
def a_capture_that_contains_a_secret_fails():
    with begin(capturing('capture: URL = echo "db://me:$TOKEN@$HOST"')) as t:
        assert "guide| URL would contain TOKEN" in t.handover() and text_of("one")
        assert "URL contains TOKEN" in t.enter("URL=x$TOKEN") + t.enter("true")
        status = command("status", "book.md").stdout
        assert "1. Note: started" in status and "URL" not in status
        assert SECRET.encode() not in t.output and not is_leaked()


@case
def a_capture_fails_just_if_it_contains_a_secret_and_a_trace_never_shows_one():
    value = "s3cret*[a]\\é"
    for setting in ["true", "set -eux"]:
        for output, is_captured in [(f"a\n{value}\nb", False), (f"\udcff{value}", False), ("s3cret-aé", True)]:
            fresh_folder()
            Path("output").write_text(output, errors="surrogateescape")
            with begin(capturing(f"run: {setting}", "capture: URL = cat output"), TOKEN=value, LANG="C.UTF-8") as t:
                assert ("2. Look" in t.handover()) == is_captured
                assert ("URL=" in command("status", "book.md").stdout) == is_captured
                assert b"s3cret*" not in t.output and not is_leaked("s3cret*")


@case
def a_new_token_that_the_run_made_is_hidden_once_it_is_the_secret():
    Path("made").write_text("rotated-tok")
    with begin(capturing("capture: NEW = cat made")) as t:
        t.handover()
        t.leave("true rotated-tok", "guide 3 done used rotated-tok")
        assert is_leaked("rotated-tok")
    with Terminal(TOKEN="rotated-tok") as t:
        t.handover()
        t.leave()
        assert b"rotated-tok" not in t.output and not is_leaked("rotated-tok")
