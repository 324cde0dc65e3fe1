#!/usr/bin/env python3
"""Runs the built watcher, $PROGRAM, against real inotify. It starts in an empty folder."""
import contextlib
import os
import random
import shutil
import signal
import subprocess
import threading
import time
from pathlib import Path

from harness import EXAMPLE, PROGRAM, put

LIST = "{{% each {} %}}{{{{ id }}}} {{% end %}}."


def recipe(day, tags):
    return f"title: Dish\ndate: 2027-01-{day:02}\ntags: {tags}\n"


def tree(top):
    return {p.relative_to(top): p.is_file() and p.read_bytes() for p in Path(top).rglob("*")}


def wait_for(what, is_done):
    deadline = time.monotonic() + 30
    while time.monotonic() < deadline:
        # The site may change as it's being listed, and then the next look decides.
        with contextlib.suppress(FileNotFoundError, IsADirectoryError, NotADirectoryError):
            if is_done():
                return
        time.sleep(0.02)
    raise SystemExit(f"never happened: {what}\n{Path('log').read_text()[-3000:]}")


def expected_lists():
    """Works out both lists from the files, without the program."""
    rows = []
    for path in Path("in/recipes").rglob("*.recipe"):
        fields = dict(line.split(": ") for line in path.read_text().splitlines())
        name = str(path.relative_to("in/recipes").with_suffix(""))
        rows.append((name, int(fields["date"][-2:]), fields["tags"].split(", ")))
    rows.sort(key=lambda row: (-row[1], row[0] + ".recipe"))
    soups = [name for name, _, tags in rows if "soup" in map(str.lower, tags)][:10]
    safe = [name for name, _, tags in rows if "dinner" in tags and "nuts" not in tags]
    return ["".join(name + " " for name in names) + "." for names in (soups, safe)]


def settles(what):
    shutil.rmtree("fresh", ignore_errors=True)
    subprocess.run([PROGRAM, "build", "in", "fresh"], check=True, stdout=subprocess.DEVNULL)
    wait_for(f"the site matches a rebuild after {what}", lambda: tree("site") == tree("fresh"))
    assert [Path(f"site/{n}.html").read_text() for n in ("soups", "safe")] == expected_lists(), what


@contextlib.contextmanager
def watching(sweep):
    with open("log", "w") as log:
        command = [PROGRAM, "watch", "in", "site", "--sweep", sweep]
        watcher = subprocess.Popen(command, stdout=log, stderr=log)
    try:
        yield watcher
        watcher.terminate()
        assert watcher.wait(30) == -signal.SIGTERM
    finally:
        watcher.kill()
        watcher.wait()


def stamps():
    return {str(p): (p.stat().st_ino, p.stat().st_ctime_ns) for p in Path("site").rglob("*.html")}


def churn(seed):
    rng = random.Random(seed)
    folder = lambda: "in/recipes/" + rng.choice(["a", "b", "a/c", "b/c"])
    file = lambda: f"{folder()}/{rng.randrange(8)}.recipe"
    for _ in range(400):
        # The writers get in each other's way, so any of these may fail.
        with contextlib.suppress(OSError):
            step = rng.random()
            if step < 0.6:
                tags = rng.choice(["soup", "dinner", "dinner, nuts", "soup, dinner", "Soup, cold"])
                put(f"in/draft{seed}", recipe(rng.randint(1, 28), tags))
                target = Path(file())
                target.parent.mkdir(parents=True, exist_ok=True)
                os.rename(f"in/draft{seed}", target)
            elif step < 0.75:
                os.rename(file(), file())
            elif step < 0.9:
                os.remove(file())
            elif step < 0.98:
                os.rename(folder(), folder())
            else:
                shutil.rmtree(folder())
        time.sleep(rng.choice([0] * 40 + [0.002] * 8 + [0.2]))


put("in/parts/recipe.html", "{{ title }} {{ tags }}.")
put("in/pages/soups.html", LIST.format("tags:soup newest first 10"))
put("in/pages/safe.html", LIST.format("tags:dinner -tags:nuts newest"))
put("in/pages/tags/[tags].html", LIST.format("tags:$item paged 3") + "{% next %}{{ item }}{% end %}")
for day in range(1, 13):
    put(f"in/recipes/soups/{day}.recipe", recipe(day, "soup"))

# No timed sweep comes to the rescue in this part.
with watching("1h") as watcher:
    settles("the start")

    before = stamps()
    shifted = {f"site/tags/soup.{n}.html" for n in (2, 3, 4)}  # By path, 12 comes after 1, 10 and 11.
    os.remove("in/recipes/soups/12.recipe")
    settles("removing one of a top ten")
    assert {path for path, _ in stamps().items() - before.items()} == {"site/soups.html"} | shifted
    reason = "gained recipes/soups/2.recipe (next in line) and lost recipes/soups/12.recipe (gone)"
    wait_for("the reason is printed", lambda: reason in Path("log").read_text())

    os.rename("in/recipes/soups", "in/recipes/broths")
    settles("renaming a folder")
    put("in/recipes/broths/1.recipe", recipe(20, "soup, dinner"))
    settles("retagging in the renamed folder")

    # A page that changes hands is never absent meanwhile.
    def becomes(is_mine):
        deadline = time.monotonic() + 30
        while (Path("site/tags/dinner.html").read_text() == "Mine") != is_mine:
            assert time.monotonic() < deadline

    put("in/pages/tags/dinner.html", "Mine")
    becomes(is_mine=True)
    os.remove("in/pages/tags/dinner.html")
    becomes(is_mine=False)
    settles("replacing a tag's page, and giving it back")

    put("in/pages/about", "a file")
    settles("adding a file")
    os.remove("in/pages/about")
    put("in/pages/about/index.html", "a folder")
    settles("a file becoming a folder")
    shutil.rmtree("in/pages/about")
    put("in/pages/about", "a file")
    settles("a folder becoming a file")

    # Fill the kernel's queue while the watcher is stopped, so that the real changes are dropped.
    watcher.send_signal(signal.SIGSTOP)
    os.waitpid(watcher.pid, os.WUNTRACED)
    for n in range(int(Path("/proc/sys/fs/inotify/max_queued_events").read_text()) + 100):
        os.utime(f"in/recipes/broths/{5 + n % 2}.recipe")
    os.remove("in/recipes/broths/11.recipe")
    put("in/recipes/unseen/stew.recipe", recipe(3, "dinner, stew"))
    watcher.send_signal(signal.SIGCONT)
    settles("an overflow")
    assert "events were lost" in Path("log").read_text()
    put("in/recipes/unseen/stew.recipe", recipe(3, "dinner, nuts"))
    settles("retagging in a folder that was made during the overflow")

    writers = [threading.Thread(target=churn, args=[seed]) for seed in range(3)]
    for writer in writers:
        writer.start()
    while any(writer.is_alive() for writer in writers):
        assert Path("site/soups.html").read_text().endswith("."), "a visitor got half a page"
        time.sleep(0.001)
    settles("three writers at once")

    os.rename("in", "away")
    wait_for("the missing source is reported", lambda: "larder: in: no such" in Path("log").read_text())
    assert tree("site") == tree("fresh")
    put("away/recipes/new.recipe", recipe(28, "soup"))
    os.rename("away", "in")
    settles("the source coming back")

# These changes have no events at all.
os.link("in/recipes/new.recipe", "elsewhere")
os.remove("site/safe.html")
with watching("300ms"):
    settles("a restart")
    put("elsewhere", recipe(28, "dinner"))
    settles("a write through a hard link")
    put("site/soups.html", "scribble")
    put("site/stray/page.html", "stray")
    settles("damage to the site")
    os.rename("site", "old site")
    settles("moving the site away")

# The site is emptied, and used for something else, while the example is being watched.
for folder in ("in", "site", "fresh"):
    shutil.rmtree(folder)
shutil.copytree(EXAMPLE, "in")
with watching("2s") as watcher:
    wait_for("the example is built", lambda: "wrote tags/soup.html" in Path("log").read_text())
    wait_for("its drafts are gone", lambda: not Path("site/.larder-drafts").exists())

    # A sweep that came between these steps would rightly take the empty folder back.
    watcher.send_signal(signal.SIGSTOP)
    os.waitpid(watcher.pid, os.WUNTRACED)
    for path in list(Path("site").iterdir()):
        shutil.rmtree(path) if path.is_dir() else path.unlink()
    mine = {Path("mine.txt"): b"mine", Path("index.html"): b"mine"}
    for name in mine:
        put("site" / name, "mine")
    watcher.send_signal(signal.SIGCONT)

    put("in/recipes/soups/leek.recipe", "title: Cawl\ndate: 2027-01-03\ntags: soup")
    wait_for("the folder is refused", lambda: "has other files" in Path("log").read_text())
    time.sleep(2.5)
    assert tree("site") == mine and Path("log").read_text().count("has other files") == 1

    for name in mine:
        os.remove("site" / name)
    subprocess.run([PROGRAM, "build", "in", "fresh"], check=True, stdout=subprocess.DEVNULL)
    wait_for("the site is back", lambda: tree("site") == tree("fresh"))
    assert "Cawl" in Path("site/index.html").read_text()
