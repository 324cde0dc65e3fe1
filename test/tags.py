#!/usr/bin/env python3
"""Watches 10,000 recipes with 500 tags, in pages of 20, and prints how long each step takes."""
import os
import re
import sys
from pathlib import Path

from harness import Watcher, expect_nothing_to_build, pages_in, put

COUNT = int(sys.argv[1]) if len(sys.argv) > 1 else 10_000
tags = {}


def tag(n, *names):
    tags[n] = names
    header = f"title: Dish {n}\ndate: {2000 + n % 27}-01-01\ntags: {', '.join(names)}\n\n"
    put(f"in/recipes/{n:06}.recipe", header + "Stir it well.\n\n" * 60)


def check_lists():
    """Follows each tag's `next` links, which have to show each of its recipes once, in order."""
    lists, seen = {}, set()
    for n in sorted(tags, key=lambda n: (-(n % 27), n)):
        for name in tags[n]:
            lists.setdefault(name, []).append(n)
    for name, wanted in lists.items():
        shown, previous, links = [], [], [f"../tags/{name}.html"]
        while links:
            text = Path("site/tags", links[0]).read_text()
            assert re.findall('prev="(.*?)"', text) == previous, links
            shown += map(int, re.findall(r"Dish (\d+)", text))
            seen.add(Path(links[0]).name)
            previous, links = links, re.findall('next="(.*?)"', text)
        assert shown == wanted, name
    assert seen == set(os.listdir("site/tags"))


card = '<a href="{{ url }}">{{ title }}</a>{% items tags %}{% slug %} {% end %}'
pager = '{% previous %}prev="{{ item }}"{% end %}{% next %}next="{{ item }}"{% end %}'
put("in/parts/recipe.html", card + "{% items body %}<p>{{ item }}{% end %}")
put("in/pages/tags/[tags].html",
    "{% count tags:$item %}{% each tags:$item newest paged 20 %}" + card + "{% end %}" + pager)
put("in/pages/z.html", "{% values tags %}{{ item }} {% count tags:$item %}{% end %}")
for n in range(COUNT):
    tag(n, "dinner", f"a{n % 250}", f"b{n % 249}")

with Watcher() as watcher:
    watcher.step("first build", last_page="z.html")
    check_lists()
    retag = lambda: tag(26, "dinner", "a26", "b26", "cold")
    pages = pages_in(watcher.step("a new tag", retag, last_page="z.html"))
    assert len(pages) == 6 and "tags/cold.html" in pages, pages
    watcher.step("leaving the longest list", lambda: tag(26, "a1"), last_page="z.html")
    check_lists()

expect_nothing_to_build()
