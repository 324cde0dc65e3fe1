#!/usr/bin/env python3
"""Runs the built program, $PROGRAM, on a site with the wrong modes. It starts in an empty folder."""
import ctypes
import os
import shutil
import subprocess
import time
from pathlib import Path

from harness import EXAMPLE, PROGRAM

DAL = Path("site/recipes/mains/dal.html")


def obey_modes():
    """Has the program that's about to start give up root's right to ignore a file's mode."""
    PR_CAPBSET_DROP, CAP_DAC_OVERRIDE, CAP_DAC_READ_SEARCH = 24, 1, 2
    if os.geteuid() == 0:
        for right in (CAP_DAC_OVERRIDE, CAP_DAC_READ_SEARCH):
            assert ctypes.CDLL(None).prctl(PR_CAPBSET_DROP, right, 0, 0, 0) == 0


def build():
    command = [PROGRAM, "build", "in", "site"]
    return subprocess.run(command, capture_output=True, text=True, preexec_fn=obey_modes)


def start_afresh():
    for folder in ("in", "site"):
        shutil.rmtree(folder, ignore_errors=True)
    shutil.copytree(EXAMPLE, "in")
    assert build().returncode == 0


def retype(path, was, now):
    Path(path).write_text(Path(path).read_text().replace(was, now))


def wait_for(text):
    deadline = time.monotonic() + 30
    while text not in Path("log").read_text():
        assert time.monotonic() < deadline, (text, Path("log").read_text())
        time.sleep(0.02)


for mode in (0o000, 0o200):
    start_afresh()
    DAL.chmod(mode)
    retype("in/recipes/mains/dal.recipe", "tags: dinner", "tags: dinner, nuts")
    result = build()
    assert (result.returncode, result.stderr) == (0, ""), result
    pages = ["nut-free.html", "recipes/mains/dal.html", "tags.html", "tags/nuts.html"]
    assert result.stdout.splitlines() == [f"wrote {p}: the site had another version" for p in pages]
    assert not Path("site/.larder-drafts").exists() and DAL.stat().st_mode & 0o777 == mode
    assert "dal" not in Path("site/nut-free.html").read_text()

# A folder that can't be written holds up its own page, which is named once.
start_afresh()
with open("log", "w") as log:
    command = ["timeout", "120", PROGRAM, "watch", "in", "site", "--sweep", "1s"]
    watcher = subprocess.Popen(command, stdout=log, stderr=log, preexec_fn=obey_modes)
try:
    Path("in/pages/new.html").write_text("New")
    wait_for("wrote new.html")
    DAL.parent.chmod(0o555)
    retype("in/recipes/mains/dal.recipe", "serves: 4", "serves: 5")
    wait_for("dal.html")
    retype("in/pages/index.html", "<h1>", "<p>\n<h1>")
    wait_for("wrote index.2.html")
    wait_for("wrote index.html")
    time.sleep(2.5)
    DAL.parent.chmod(0o755)
    wait_for("wrote recipes/mains/dal.html")
finally:
    watcher.terminate()
    watcher.wait()
complaints = [line for line in Path("log").read_text().splitlines() if line.startswith("larder")]
assert complaints == [f"larder: {DAL}: access is denied (will try again)"], complaints
