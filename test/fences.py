#!/usr/bin/env python3
"""A fence never drops a step from the run."""
import re
from pathlib import Path

from harness import Terminal, case, command

MADE = ["backup", "stopped", "wiped"]


def fence(name):
    return f"```step\nrun: touch {name}\ncheck: test -e {name}\n```\n"


def run(stop):
    """Takes what's under the first heading. Returns the exit code, the files made and the screen."""
    Path("book.md").write_text(f"## Stop\n{stop}\n## Back up\n{fence('backup')}\n## Wipe\n{fence('wiped')}")
    with Terminal() as t:
        t.until(lambda: re.search(rb"Finished|runbook: .*\n", t.output))
        return t.exit_code(), [name for name in MADE if Path(name).exists()], t.output.decode()


@case
def advice_may_have_a_fence_on_a_list_items_first_line():
    assert run(fence("stopped") + "If it won't stop:\n\n1. ```sh\n   pkill shop\n   ```\n")[:2] == (0, MADE)
    assert command("status", "book.md").stdout == "1. Stop: done\n2. Back up: done\n3. Wipe: done\n"


@case
def a_step_fence_may_begin_on_a_list_items_first_line():
    assert run("- " + fence("stopped").replace("\n", "\n  "))[:2] == (0, MADE)
    assert command("status", "book.md").stdout == "1. Stop: done\n2. Back up: done\n3. Wipe: done\n"


@case
def backticks_that_are_indented_by_four_spaces_do_not_end_a_fence():
    assert run(fence("stopped") + "```\ntext\n    ```\n```\n")[:2] == (0, MADE)


@case
def a_fence_that_only_indented_backticks_would_end_is_a_mistake():
    code, made, screen = run(fence("stopped") + "```\ntext\n    ```\n")
    assert (code, made) == (2, []) and screen.startswith("runbook: book.md:8: ")
