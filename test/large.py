#!/usr/bin/env python3
"""Watches a site of 10,000 recipes with $PROGRAM, and prints how long each step takes."""
import sys

from harness import Watcher, expect_nothing_to_build, pages_in, put, timed

COUNT = int(sys.argv[1]) if len(sys.argv) > 1 else 10_000


def recipe(n, date):
    return f"title: Dish {n}\ndate: {date}\ntags: t{n % 50}, dinner\n\n" + "Stir it well.\n\n" * 60


link = '<a href="{{ url }}">{{ title }}</a>'
put("in/parts/recipe.html", "{{ title }}{% items body %}<p>{{ item }}{% end %}"
    "{% each tags:$tags others newest first 3 %}" + link + "{% end %}")
put("in/pages/all.html", "{% each alphabetical %}" + link + "{% end %}")
for tag in range(50):
    put(f"in/pages/t{tag}.html", f"{{% each tags:t{tag} newest first 10 %}}{link}{{% end %}}")
for n in range(COUNT):
    put(f"in/recipes/{n % 100}/{n}.recipe", recipe(n, f"{2000 + n % 27}-01-01"))

with Watcher() as watcher:
    watcher.step("first build", count=COUNT + 51)

    # The oldest dish of its tag is in no top ten, and in no other dish's related list.
    path, old = "in/recipes/old.recipe", recipe(0, "1900-01-01")
    lines = watcher.step("an old recipe", lambda: put(path, old), count=2)
    assert pages_in(lines) == ["all.html", "recipes/old.html"], lines
    lines = watcher.step("a new method", lambda: put(path, old + "Serve."), count=1)
    assert pages_in(lines) == ["recipes/old.html"], lines
    simplify = lambda: put("in/parts/recipe.html", "{{ title }}")
    watcher.step("a new template", simplify, count=COUNT + 1)

with timed("a full rebuild with nothing to do"):
    expect_nothing_to_build()
