"""What the scripts here share. Each runs in an empty folder, and keeps a site in site/ from in/."""
import contextlib
import os
import subprocess
import time
from pathlib import Path

PROGRAM = os.environ["PROGRAM"]
EXAMPLE = Path(__file__).parent.parent / "example"


def put(path, text):
    Path(path).parent.mkdir(parents=True, exist_ok=True)
    Path(path).write_text(text)


def pages_in(lines):
    return [line.split()[1].rstrip(":") for line in lines]


@contextlib.contextmanager
def timed(name):
    start = time.monotonic()
    yield
    print(f"{name}: {time.monotonic() - start:.2f} s")


class Watcher:
    """Runs the watcher for a `with` block, whose steps have to read all that it prints."""

    def __enter__(self):
        # `timeout` ends the output, and so the test, if a page that's expected never comes.
        command = ["timeout", "240", PROGRAM, "watch", "in", "site", "--sweep", "1h"]
        self.process = subprocess.Popen(command, stdout=subprocess.PIPE, text=True)
        return self

    def __exit__(self, failure, *_):
        self.process.terminate()
        rest = self.process.communicate()[0]
        assert failure or rest == "", rest

    def step(self, name, change=lambda: None, *, count=None, last_page=None):
        """Times a change, and returns the lines that it leads to.

        That's `count` lines, or those up to `last_page`, since pages are written in order.
        """
        lines = []
        with timed(name):
            change()
            while len(lines) != count and pages_in(lines[-1:]) != [last_page]:
                lines.append(self.process.stdout.readline())
                assert lines[-1], f"the watcher ended during {name}"
        return lines


def expect_nothing_to_build():
    assert subprocess.check_output([PROGRAM, "build", "in", "site"]) == b""
