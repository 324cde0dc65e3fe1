#!/usr/bin/env python3
"""Watches 10,000 recipes that each have a list to top up, and prints how long each step takes."""
import os
import subprocess
import sys
import time
from pathlib import Path

COUNT = int(sys.argv[1]) if len(sys.argv) > 1 else 10_000


def put(path, text):
    Path(path).parent.mkdir(parents=True, exist_ok=True)
    Path(path).write_text(text)


def add(name, year, tags=""):
    put(f"in/recipes/{name}.recipe", f"title: Dish\ndate: {year}-01-01\ntags: {tags}\n")


def step(name, change, page_count):
    """Makes a change, and returns the lines that the watcher then prints."""
    start = time.monotonic()
    change()
    lines = [watcher.stdout.readline() for _ in range(page_count)]
    print(f"{name}: {time.monotonic() - start:.2f} s")
    return lines


def shown(name):
    return Path(f"site/recipes/{name}.html").read_text().split()


# No recipe is in a folder, so the search finds nothing for any of them.
put("in/parts/recipe.html", "{% each folder:$folder -tags:nuts others fill 3 %}{{ id }} {% end %}")
for n in range(COUNT):
    add(f"{n:06}", 2000, "nuts" if n % 2 else "")

# `timeout` ends the output, and so the test, if a page that's expected never comes.
command = ["timeout", "240", os.environ["PROGRAM"], "watch", "in", "site", "--sweep", "1h"]
watcher = subprocess.Popen(command, stdout=subprocess.PIPE, text=True)
try:
    step("first build", lambda: None, COUNT)
    assert shown("000001") == ["000000", "000002", "000004"]
    assert shown("000002") == ["000000", "000004", "000006"]

    for name, year, tags in [("old", 1900, ""), ("pesto", 2027, "nuts")]:
        lines = step(f"a recipe that's no extra ({name})", lambda: add(name, year, tags), 1)
        assert lines == [f"wrote recipes/{name}.html: recipes/{name}.recipe is new\n"], lines

    lines = step("an extra for every page", lambda: add("pie", 2027), COUNT + 3)
    assert all("recipes/pie.recipe" in line for line in lines)
    assert shown("000002") == ["pie", "000000", "000004"]
finally:
    watcher.terminate()
    rest = watcher.communicate()[0]
assert rest == "", rest
assert subprocess.check_output([os.environ["PROGRAM"], "build", "in", "site"]) == b""
