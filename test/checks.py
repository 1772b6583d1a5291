#!/usr/bin/env python3
"""A check passes just when its command succeeds."""
import itertools
import subprocess

from harness import Terminal, case, fresh_folder, text_of, write_book
from steps import touch


@case
def a_check_that_stops_at_its_first_error_does_not_pass():
    write_book(Touch=["run: touch made", "check: set -e; test -e made; echo ok"])
    with Terminal() as t:
        assert t.exit_code() == 0
    assert text_of("made") == ""


@case
def every_kind_of_question_gets_the_answer_that_bash_itself_gives():
    settings = ["", "set -e;", "set -o pipefail;", "trap 'exit 1' ERR;"]
    bodies = ["true", "false", "false; true", "false | true", "! true", "false || true", "exit 3"]
    shapes = ["echo out; %s", "f() { echo out; %s; }; f"]
    for setting, body, shape in itertools.product(settings, bodies, shapes):
        question = shape % f"{setting} {body}"
        succeeds = subprocess.run(["bash", "-c", question], capture_output=True).returncode == 0
        for kind, lines in {
            "check": [f"check: {question}"],
            "capture": [f"capture: OUT = {question}", "check: true"],
            "needs": [f"needs: {question}", "run: ran=yes", 'check: test "$ran"'],
        }.items():
            fresh_folder()
            write_book(Ask=lines, Look=[])
            with Terminal() as t:
                assert ("2. Look" in t.handover()) == succeeds, f"{kind}: {question}"
                t.type("exit\r")
                t.exit_code()


@case
def a_question_that_fails_is_not_an_error_in_the_shell():
    strict = ["run: set -eE; trap 'touch trapped' ERR", "check: [[ -o errexit && -o errtrace ]]"]
    touch = ["run: touch made", "capture: FILE = ls made", "check: true"]
    write_book(Strict=strict, Touch=touch, Show=["run: echo $- > options", "check: test -e options"])
    with Terminal() as t:
        assert t.exit_code() == 0
    assert text_of("trapped") is None and {"e", "E"} <= set(text_of("options"))
