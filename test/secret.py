#!/usr/bin/env python3
"""A secret reaches the shell's commands, and never the progress, `status` or the suggestions."""
import re

from harness import case, command, text_of
from sample import FENCE, GIVEN, SECRET, begin, no_token, refusal, run, write


@case
def a_doubtful_start_is_refused_without_showing_the_secret():
    write()
    with no_token():
        assert {"HOST", "PORT", "STAGE", "TOKEN"} & set(re.findall(r"\w+", refusal(HOST="db1"))) == {"HOST", "STAGE", "TOKEN"}
    for inputs, name in [
        (["HOST=db1", "STAGE=prod"], "STAGE"),
        (["HOST=", "STAGE=staging"], "HOST"),
        ([*GIVEN, "HSOT=x"], "HSOT"),
        ([*GIVEN, "HOST=db1"], "HOST"),
        ([*GIVEN, f"TOKEN={SECRET}"], "TOKEN"),
        ([f"HOST=me:{SECRET}@db1", "STAGE=staging"], "TOKEN"),
    ]:
        message = refusal(*inputs)
        assert name in message and SECRET not in message, message
    for value in ["short", "", f"{SECRET}\n", f"{SECRET}\udcff"]:
        message = refusal(*GIVEN, TOKEN=value)
        assert "TOKEN" in message and SECRET not in message and "short" not in message
    assert text_of("one") is None
    with run("HOST=db2", "STAGE=production") as t:
        t.handover()
    assert text_of("one") == "db2:5432 production\n"


@case
def a_secret_reaches_commands_exactly_and_is_not_shown_on_the_way():
    value = SECRET + " '\"$(touch x)\\*é"
    for options in ["hashall", "verbose", "xtrace"]:
        command("reset", "b.md")
        block = ["run: export -n TOKEN", f"run: printenv TOKEN > {options}", f"check: test -s {options}"]
        with begin(FENCE + "\n".join(["## Use", "```step", *block, "```"]), TOKEN=value, SHELLOPTS=options) as t:
            assert t.exit_code() == 0 and SECRET.encode() not in t.output
        assert (text_of(options), text_of("x")) == (value + "\n", None)
