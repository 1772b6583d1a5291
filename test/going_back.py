#!/usr/bin/env python3
"""Whatever the person does between steps, the runbook's lines run where plain bash runs them."""
import os
import random
import shlex
import signal
import subprocess
from pathlib import Path

from harness import Terminal, case, command, fresh_folder, text_of, write_book

NAMES = ["a", "b c", "it's", "é;%", "new\nline"]
RETURNS = ["cd -", "cd -", "popd", "popd", "pushd", "pushd +1", 'cd "$OLDPWD"', "dirs -c", "popd -n"]


def draw_move(rng):
    if rng.random() < 0.5:
        return rng.choice(RETURNS)
    command = rng.choice(["cd", "pushd", "pushd", "pushd -n", "eval cd"])
    word = f'"$F{rng.randrange(len(NAMES))}"'
    return f"{command} {shlex.quote(word) if command == 'eval cd' else word}"


def run_plainly(lines, variables):
    """Returns what the lines log in a bash that does nothing else, or none if one of them fails."""
    environment = {"PATH": os.environ["PATH"], **variables}
    succeeds = subprocess.run(["bash", "-ec", "\n".join(lines)], env=environment, capture_output=True).returncode == 0
    log = Path("log").read_text()
    Path("log").write_text("")
    return log if succeeds else None


def draw_run(rng):
    """Moves to a new folder with a runbook of four steps, each followed by a look."""
    top = fresh_folder()
    variables = {"TOP": top, **{f"F{n}": f"{top}/{name}" for n, name in enumerate(NAMES)}}
    for name in NAMES:
        os.mkdir(name)
    Path("log").write_text("")
    lines, steps = ["cd ."], {"Begin": ["run: cd .", 'run: touch "$TOP/begun"', 'check: test -e "$TOP/begun"']}
    for n in range(4):
        start = len(lines)
        for _ in range(rng.randrange(4)):
            line = f'{draw_move(rng)} && echo {n} "$PWD" >> "$TOP/log"'
            if run_plainly([*lines, line + " || exit"], variables) is not None:
                lines.append(line)
        steps[f"S{n}"] = [*(f"run: {line}" for line in lines[start:]), f'run: touch "$TOP/{n}"', f'check: test -e "$TOP/{n}"']
        steps[f"Look{n}"] = []
    write_book(**steps)
    return variables, run_plainly(lines, variables)


@case
def each_line_runs_where_it_would_if_nobody_had_moved_and_the_session_had_not_ended():
    for seed in range(40):
        rng = random.Random(seed)
        variables, expected = draw_run(rng)
        looks = 0
        while looks < 4:
            with Terminal(OLDPWD=variables["F0"], **variables) as t:
                ending = None
                while looks < 4 and not ending:
                    assert f"Look{looks}" in t.handover(), seed
                    looks += 1
                    moves = "".join(f"{draw_move(rng)}\r" for _ in range(rng.randrange(4)))
                    t.type(f"{moves}guide done\recho $((6 * 7))\r")
                    t.expect("42\r\n")
                    ending = rng.choice([None, None, signal.SIGTERM, signal.SIGKILL])
                    t.stop(ending) if ending else t.hand_back()
                assert ending or t.exit_code() == 0, seed
        assert text_of("log") == expected, seed
