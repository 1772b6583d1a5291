#!/usr/bin/env python3
"""Whatever its environment, the guide either runs as usual or says what's in the way."""
import re
import shutil
import subprocess
from pathlib import Path

from harness import Terminal, case, fresh_folder, text_of, write_book
from steps import touch


def is_refused(name, value):
    fresh_folder()
    write_book(Touch=touch("a"))
    with Terminal(**{name: value}) as t:
        t.until(lambda: b"Finished" in t.output or b"runbook: " in t.output, f"an end with {name}={value}")
        if t.exit_code() != 0:
            t.expect(name)
    assert (t.code, text_of("a")) in [(0, ""), (2, None)], name
    return t.code == 2


@case
def posixly_correct_is_refused():
    assert is_refused("POSIXLY_CORRECT", "1")


@case
def just_the_settings_that_put_bash_in_posix_mode_are_refused():
    # Not all of the variables that bash reads are in its manual.
    words = re.findall(rb"(?<=\0)[A-Z][A-Z_]{2,}(?=\0)", Path(shutil.which("bash")).read_bytes())
    names = sorted({word.decode() for word in words} - {"PATH"})
    options = subprocess.check_output(["bash", "-c", "compgen -A setopt"], text=True).split()
    settings = [(name, "1") for name in names] + [("SHELLOPTS", f"hashall:{option}") for option in options]
    for name, value in [("POSIXLY_CORRECT", ""), *settings]:
        asked = subprocess.run(["env", f"{name}={value}", "bash", "-c", "echo $SHELLOPTS"], capture_output=True)
        assert is_refused(name, value) == (b"posix" in asked.stdout), (name, value)
