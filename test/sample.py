"""A runbook with inputs and a secret, for inputs.py and secret.py."""
from pathlib import Path

from harness import Terminal

FENCE = """\
```inputs
input: HOST
input: PORT = 5432
choice: STAGE = staging production
secret: TOKEN
```
"""
BOOK = FENCE + """\
## Note
```step
run: echo "$HOST:$PORT $STAGE" > one
check: test -s one
```
## Look
Look around.
## Use
```step
run: sh -c 'echo "$HOST:$PORT"' > two
check: test -s two
```
"""
GIVEN = ["HOST=db1", "STAGE=staging"]
SECRET = "s3cret-tok"


def write(source=BOOK):
    Path("book.md").write_text(source)


def begin(source=BOOK, **variables):
    """TOKEN comes from the script's own environment, unless it's among the variables."""
    write(source)
    return Terminal(*GIVEN, **variables)
