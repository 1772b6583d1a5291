"""Plays the person at a real pseudo-terminal, for the scripts beside this file."""
import contextlib
import fcntl
import itertools
import os
import pty
import select
import signal
import struct
import subprocess
import termios
import time
from pathlib import Path

PROGRAM = os.environ["PROGRAM"]
CTRL_C, CTRL_G = "\x03", "\x07"
PATIENCE_SECONDS = 60
TOP = os.getcwd()
folder_numbers = itertools.count()


def environment_with(variables):
    """A variable that's None is unset."""
    return {name: value for name, value in {**os.environ, **variables}.items() if value is not None}


class Terminal:
    """The guide, running a runbook from the current folder, with any more arguments and variables that are given."""

    def __init__(self, *arguments, book="book.md", **variables):
        self.output = bytearray()
        self.seen = 0
        self.code = None
        self.pid, self.fd = pty.fork()
        if self.pid == 0:
            settings = {"TERM": "xterm", "NO_COLOR": "1", **variables}
            os.execve(PROGRAM, [PROGRAM, "run", book, *arguments], environment_with(settings))

    def __enter__(self):
        return self

    def __exit__(self, failure, *_):
        if failure:
            print(repr(bytes(self.output[-3000:])).replace("\\r\\n", "\n"))
        if self.code is None:
            self.stop(signal.SIGKILL)
        os.close(self.fd)

    def type(self, keys):
        os.write(self.fd, keys.encode())

    def resize(self, rows, columns):
        fcntl.ioctl(self.fd, termios.TIOCSWINSZ, struct.pack("HHHH", rows, columns, 0, 0))

    def until(self, condition, what="the condition"):
        deadline = time.monotonic() + PATIENCE_SECONDS
        while not condition():
            assert time.monotonic() < deadline, f"gave up waiting for {what}"
            if select.select([self.fd], [], [], 0.02)[0]:
                try:
                    self.output += os.read(self.fd, 1 << 16)
                except OSError:  # The guide has closed its terminal.
                    time.sleep(0.02)

    def expect(self, text):
        """Waits for the text, and returns what came between the last match and it."""
        wanted, start = text.encode(), self.seen

        def found():
            at = self.output.find(wanted, self.seen)
            self.seen = at if at >= 0 else max(self.seen, len(self.output) - len(wanted))
            return at >= 0

        self.until(found, repr(text))
        between = self.output[start:self.seen].decode(errors="replace")
        self.seen += len(wanted)
        return between

    def handover(self):
        """Waits to be given the keyboard, and returns what led up to that."""
        before = self.expect("Over to you")
        self.expect("runbook:")
        return before

    def enter(self, line):
        """Runs a line at the prompt, and returns what it printed."""
        self.type(line + "\r")
        self.expect(line)
        self.expect("\n")
        return self.expect("runbook:")

    def hand_back(self, *lines):
        """Types the lines and then Ctrl-G, without waiting for any of them."""
        self.type("".join(line + "\r" for line in lines) + CTRL_G)

    def finish(self, *lines):
        """Hands back after the lines, and expects the guide to get to the end of the run."""
        self.hand_back(*lines)
        assert self.exit_code() == 0

    def leave(self, *lines):
        """Says `exit` after the lines, and expects the run to be left unfinished."""
        self.type("".join(line + "\r" for line in [*lines, "exit"]))
        assert self.exit_code() == 1

    def exit_code(self):
        def has_exited():
            pid, status = os.waitpid(self.pid, os.WNOHANG)
            if pid:
                self.code = os.waitstatus_to_exitcode(status)
            return pid

        self.until(has_exited, "the guide to exit")
        return self.code

    def stop(self, number):
        os.kill(self.pid, number)
        return self.exit_code()


def write_book(**steps):
    """Takes each step's title and the lines of its block."""
    sections = ["\n".join([f"## {title}", "```step", *lines, "```", ""]) for title, lines in steps.items()]
    Path("book.md").write_text("\n".join(sections))


def command(*words, **variables):
    """Runs the program with no terminal."""
    environment = environment_with(variables)
    return subprocess.run([PROGRAM, *words], env=environment, capture_output=True, text=True, stdin=subprocess.DEVNULL)


def refusal(*arguments, book="book.md", **variables):
    """Expects `run` to be refused, and returns the message. It has a terminal, so the lack of one isn't the reason."""
    progress = text_of(f"{book}.run/progress.json")
    with Terminal(*arguments, book=book, **variables) as t:
        message = t.expect("\n")
        assert t.exit_code() == 2 and message.startswith("runbook: "), message
        assert t.output.decode() == message + "\n"
    assert text_of(f"{book}.run/progress.json") == progress
    return message


def crash_at_handover(*arguments, **variables):
    """Kills the guide at its first handover, and returns what was shown before that."""
    with Terminal(*arguments, **variables) as t:
        return t.handover()


@contextlib.contextmanager
def later(script):
    """Has another process run a shell script meanwhile."""
    process = subprocess.Popen(["sh", "-c", script], start_new_session=True)
    try:
        yield
    finally:
        os.killpg(process.pid, signal.SIGKILL)
        process.wait()


def text_of(name):
    return Path(name).read_text() if Path(name).exists() else None


def fresh_folder():
    """Moves to a new, empty folder, and returns its path. Each is named `case`, since the prompt shows that."""
    folder = f"{TOP}/{next(folder_numbers)}/case"
    os.makedirs(folder)
    os.chdir(folder)
    return folder


def case(function):
    """Runs the function at once, in a fresh folder and with an empty home folder elsewhere."""
    os.environ["HOME"] = f"{TOP}/{function.__name__}"
    os.environ.pop("XDG_STATE_HOME", None)
    os.mkdir(os.environ["HOME"])
    fresh_folder()
    began = time.monotonic()
    function()
    print(f"ok {function.__name__} ({time.monotonic() - began:.1f}s)", flush=True)
