"""A runbook with inputs and a secret, for inputs.py and secret.py."""
import os
from contextlib import contextmanager
from pathlib import Path

from harness import CTRL_G, Terminal, text_of

FENCE = """\
```inputs
input: HOST
input: PORT = 5432
choice: STAGE = staging production
secret: TOKEN
```
"""
BOOK = FENCE + """\
## Note
```step
run: echo "$HOST:$PORT $STAGE" > one
check: test -s one
```
## Look
Look around.
## Use
```step
run: sh -c 'echo "$HOST:$PORT"' > two
check: test -s two
```
"""
GIVEN = ["HOST=db1", "STAGE=staging"]
SECRET = os.environ["TOKEN"] = "s3cret-tok"


@contextmanager
def no_token():
    del os.environ["TOKEN"]
    yield
    os.environ["TOKEN"] = SECRET


def write(source=BOOK):
    Path("b.md").write_text(source)


def run(*inputs, **variables):
    return Terminal("b.md", *inputs, **variables)


def begin(source=BOOK, **variables):
    write(source)
    return run(*GIVEN, **variables)


def leave(t):
    t.handover()
    t.type("exit\r")
    assert t.exit_code() == 1


def finish(t):
    t.handover()
    t.type("guide done\r" + CTRL_G)
    assert t.exit_code() == 0


def refusal(*inputs, **variables):
    """Returns the message. It has a terminal, so that the lack of one can't be the reason."""
    progress = text_of("b.md.run/progress.json")
    with run(*inputs, **variables) as t:
        message = t.expect("\n")
        assert t.exit_code() == 2 and message.startswith("runbook: "), message
        assert t.output.decode() == message + "\n"
    assert text_of("b.md.run/progress.json") == progress
    return message
