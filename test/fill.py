#!/usr/bin/env python3
"""Watches 10,000 recipes that each have a list to top up, and prints how long each step takes."""
import sys
from pathlib import Path

from harness import Watcher, expect_nothing_to_build, put

COUNT = int(sys.argv[1]) if len(sys.argv) > 1 else 10_000


def add(name, year, tags=""):
    put(f"in/recipes/{name}.recipe", f"title: Dish\ndate: {year}-01-01\ntags: {tags}\n")


def shown(name):
    return Path(f"site/recipes/{name}.html").read_text().split()


# No recipe is in a folder, so the search finds nothing for any of them.
put("in/parts/recipe.html", "{% each folder:$folder -tags:nuts others fill 3 %}{{ id }} {% end %}")
for n in range(COUNT):
    add(f"{n:06}", 2000, "nuts" if n % 2 else "")

with Watcher() as watcher:
    watcher.step("first build", count=COUNT)
    assert shown("000001") == ["000000", "000002", "000004"]
    assert shown("000002") == ["000000", "000004", "000006"]

    for name, year, tags in [("old", 1900, ""), ("pesto", 2027, "nuts")]:
        what = f"a recipe that's no extra ({name})"
        lines = watcher.step(what, lambda: add(name, year, tags), count=1)
        assert lines == [f"wrote recipes/{name}.html: recipes/{name}.recipe is new\n"], lines

    lines = watcher.step("an extra for every page", lambda: add("pie", 2027), count=COUNT + 3)
    assert all("recipes/pie.recipe" in line for line in lines)
    assert shown("000002") == ["pie", "000000", "000004"]

expect_nothing_to_build()
