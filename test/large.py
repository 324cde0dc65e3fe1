#!/usr/bin/env python3
"""Watches a site of 10,000 recipes with $PROGRAM, and prints how long each step takes."""
import os
import subprocess
import sys
import time
from pathlib import Path

COUNT = int(sys.argv[1]) if len(sys.argv) > 1 else 10_000


def put(path, text):
    Path(path).parent.mkdir(parents=True, exist_ok=True)
    Path(path).write_text(text)


def recipe(n, date):
    return f"title: Dish {n}\ndate: {date}\ntags: t{n % 50}, dinner\n\n" + "Stir it well.\n\n" * 60


def step(name, change, page_count):
    """Makes a change, and returns the pages that the watcher then reports."""
    start = time.monotonic()
    change()
    pages = [watcher.stdout.readline().split()[1].rstrip(":") for _ in range(page_count)]
    print(f"{name}: {time.monotonic() - start:.2f} s")
    return pages


link = '<a href="{{ url }}">{{ title }}</a>'
put("in/parts/recipe.html", "{{ title }}{% items body %}<p>{{ item }}{% end %}"
    "{% each tags:$tags others newest first 3 %}" + link + "{% end %}")
put("in/pages/all.html", "{% each alphabetical %}" + link + "{% end %}")
for tag in range(50):
    put(f"in/pages/t{tag}.html", f"{{% each tags:t{tag} newest first 10 %}}{link}{{% end %}}")
for n in range(COUNT):
    put(f"in/recipes/{n % 100}/{n}.recipe", recipe(n, f"{2000 + n % 27}-01-01"))

# `timeout` ends the output, and so the test, if a page that's expected never comes.
command = ["timeout", "240", os.environ["PROGRAM"], "watch", "in", "site", "--sweep", "1h"]
watcher = subprocess.Popen(command, stdout=subprocess.PIPE, text=True)
try:
    step("first build", lambda: None, COUNT + 51)

    # The oldest dish of its tag is in no top ten, and in no other dish's related list.
    old = recipe(0, "1900-01-01")
    pages = step("an old recipe", lambda: put("in/recipes/old.recipe", old), 2)
    assert pages == ["all.html", "recipes/old.html"], pages
    pages = step("a new method", lambda: put("in/recipes/old.recipe", old + "Serve."), 1)
    assert pages == ["recipes/old.html"], pages
    step("a new template", lambda: put("in/parts/recipe.html", "{{ title }}"), COUNT + 1)
finally:
    watcher.terminate()
    rest = watcher.communicate()[0]
assert rest == "", rest

start = time.monotonic()
assert subprocess.check_output([os.environ["PROGRAM"], "build", "in", "site"]) == b""
print(f"a full rebuild with nothing to do: {time.monotonic() - start:.2f} s")
