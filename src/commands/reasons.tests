// Each page that's touched is given a reason, and the reason is true.
import file_details
import io
import system
import server/scenarios { main_host, read_file, remove_file, run_command, wait, write_file }
import ../kitchens
import ../main {
  Way, after, in_example, in_kitchen, lay_out, lines_of, marker, start_upkeep, start_watching,
  titles, with_files, with_no_files,
}
import ../model { Kitchen }
import ../samples { recipe_text, soup }
import ../true_reasons

fn set_file(path: Str, text: Str?) {
  if text is some(contents) { write_file(path, contents) } else { remove_file(path) }
}

test "a page that's left out as broken isn't said to have no source" with scenarios {
  files: [(Str, [u8])] = [
    ("in/parts/recipe.html", `{{ title }}`),
    ("in/pages/index.html", `{% include top.html %}`),
    ("in/parts/top.html", `{% end %}`),
    ("in/recipes/dal.recipe", "title: Dal\ndate: 2027-01-05\n"),
    ("in/recipes/leek.recipe", "title: Leek\n"),
    ("site/.larder", marker),
    ("site/index.html", "old"),
    ("site/old.html", "old"),
    ("site/recipes/dal.html", "Dal"),
    ("site/recipes/leek.html", "Leek"),
  ]
  with_files(files, () => {
    result = run_command("build in site")
    expect result.exit_code == 1 and result.stderr.contains("parts/top.html")
    expect result.stdout.lines() == [
      "removed recipes/leek.html: its recipe is broken",
      "removed old.html: no source makes it",
      "removed index.html: its template is broken",
    ]
  })
}

test "each way of being left out has its own reason" with scenarios {
  files: [(Str, [u8])] = [
    ("in/parts/recipe.html", `{{ title }}`),
    ("in/parts/loop.html", `{% include loop.html %}`),
    ("in/pages/loop.html", `{% include loop.html %}`),
    ("in/pages/recipes/index.html", "Mine"),
    ("in/pages/tags/[tags].html", `{{ item }}`),
    ("in/recipes/a.recipe", "title: A\ndate: 2027-01-01\ntags: stir fry, stir-fry\n"),
    ("in/recipes/b.recipe", "title: B\ndate: 2027-02-30\n"),
    ("site/.larder", marker),
    ("site/loop.html", "old"),
    ("site/recipes/a.html", "A"),
    ("site/recipes/b.html", "B"),
    ("site/recipes/index.html", "Mine"),
    ("site/tags/stir-fry.html", "stir fry"),
  ]
  with_files(files, () => {
    result = run_command("build in site")
    expect result.exit_code == 1
      and result.stderr.contains("pages/recipes/index.html: the site's recipes/ is for recipes")
    expect result.stdout.lines() == [
      "removed tags/stir-fry.html: there's a clash at tags/stir-fry.html",
      "removed recipes/index.html: no source makes it",
      "removed recipes/b.html: its recipe is broken",
      "removed loop.html: its template is broken",
    ]
  })
}

test "through any history, a build gives the true reason for each page that it touches" (
  length: u32,
) with scenarios {
  set_time_limit(120s)
  with_files([("in/pages/.keep", "")], () => {
    var before = Kitchen {}, now = kitchens.any_kitchen()
    for _ in 0..2 + length % 4 {
      lay_out(before, now, true)
      pages = now.site()
      lines = true_reasons.of_build(before, now)
        .map((page, why) => "{if pages.has(page) { "wrote" } else { "removed" }} {page}: {why}")
      expect lines_of(run_command("build in site").stdout).sorted() == lines.sorted()
      before = now
      _ = kitchens.change_some(edit now)
    }
  })
}

test "a page that had to wait is given the reasons from meanwhile, and only once" with scenarios {
  in_kitchen(() => {
    process = start_watching()
    (pea, leek) = ("recipes/pea.recipe", "recipes/leek.recipe")
    main_host().edit_disk(disk => { disk.denied = ["site/soups.html"] })
    _ = after(process, () => write_file("in/{pea}", soup("Split pea", 2)))
    is_undone = each(false, true)
    if is_undone {
      _ = after(process, () => write_file("in/{pea}", soup("Pea", 2)))
    }

    main_host().edit_disk(disk => { disk.denied = [] })
    if is_undone { expect after(process, () => wait(2m)).is_empty() }
    earlier = if is_undone { "" } else { "the title of {pea} changed; " }
    expect after(process, () => write_file("in/{leek}", soup("Cawl", 3))).last()
      == "wrote soups.html: {earlier}the title of {leek} changed"
  })
}

test "a page that waited for another site to go isn't said to have been missing" with scenarios {
  in_kitchen(() => {
    expect run_command("build in site").exit_code == 0
    write_file("site/fr/.larder", marker)
    write_file("site/fr/index.html", "Bonjour")
    write_file("in/pages/fr/index.html", "Salut")
    process = start_watching()
    remove_file("site/fr/.larder")
    expect after(process, () => wait(1m)) == ["wrote fr/index.html: the site had another version"]
  })
}

test "a page that waits to be removed is said to be unrenderable if that's why, and still so"
    with scenarios {
  in_kitchen(() => {
    (source, broken) = ("pages/a/page.html", `{% end %}`)
    (first, second, why): (Text?, Text?, Text) = each(
      (broken, `{% else %}`, "{source} changed; it can't be rendered"),
      (broken, none, "{source} changed"),
      (none, broken, "{source} is gone"),
    )
    write_file("in/{source}", "First")
    write_file("in/pages/a/other.html", "")
    process = start_watching()
    file_details.chmod("site/a", 0o555)
    for text in [first, second] {
      expect after(process, () => set_file("in/{source}", text)).is_empty()
    }

    file_details.chmod("site/a", 0o755)
    expect after(process, () => wait(1m)) == ["removed a/page.html: {why}"]
  })
}

test "whatever changes while a page waits, what's said of it is true when it's touched"
    with scenarios {
  set_time_limit(120s)
  in_kitchen(() => {
    sources: List<Text?> = [none, "Good", `{% end %}`]
    copies: List<Text?> = [none, "Old"]
    write_file("in/pages/a/page.html", "First")
    write_file("in/pages/a/other.html", "")
    upkeep = start_upkeep(each(Way.all))

    set_file("site/a/page.html", each(copies))
    file_details.chmod("site/a", 0o555)
    set_file("in/pages/a/page.html", each(sources))
    process = upkeep.watcher else start_watching()
    wait(2m)
    (source, found) = (each(sources), each(copies))
    expect after(process, () => set_file("in/pages/a/page.html", source)).is_empty()

    file_details.chmod("site/a", 0o755)
    set_file("site/a/page.html", found)
    said = after(process, () => wait(2m)).join("\n")
    truths = [
      ("it was missing from the site", found is none),
      ("the site had another version", found is not none and source == "Good"),
      ("no source makes it", source is none),
      ("its template is broken", source == `{% end %}`),
      ("it can't be rendered", source == `{% end %}`),
    ]
    for (reason, is_true) in truths { expect is_true or not said.contains(reason) }
    expect read_file("site/a/page.html") == if source == "Good" { source } else { none }
  })
}

test "a list of others is explained by what it shows, with my own limit" with scenarios {
  with_no_files(() => {
    write_file("in/parts/recipe.html", titles("others newest first 1"))
    for at, id in ["a", "b", "c"] {
      write_file("in/recipes/{id}.recipe", recipe_text(id.upper_ascii(), at + 1))
    }

    process = start_watching()
    gained = "the search [others newest first 1] gained recipes/d.recipe (new)"
    expect after(process, () => write_file("in/recipes/d.recipe", recipe_text("D", 4))) == [
      "wrote recipes/a.html: {gained} and lost recipes/c.recipe (pushed out)",
      "wrote recipes/b.html: {gained} and lost recipes/c.recipe (pushed out)",
      "wrote recipes/c.html: {gained} and lost recipes/b.recipe (pushed out)",
      "wrote recipes/d.html: recipes/d.recipe is new",
    ]
  })
}

test "renaming a recipe that's found says nothing of the extras" with scenarios {
  in_example(() => {
    process = start_watching()
    (was, now) = ("recipes/soups/leek.recipe", "recipes/soups/leek-potato.recipe")
    expect after(process, () => io.rename(system.any_path("in/{was}"), system.any_path("in/{now}")))
      .has(
        "wrote recipes/soups/ajo-blanco.html: the search [folder:soups others newest first 3]"
          + " gained {now} (new) and lost {was} (gone)"
      )
  })
}

test "extras are only said to come or go if they do" with scenarios {
  with_no_files(() => {
    write_file("in/parts/recipe.html", `{{ title }}`)
    write_file("in/pages/box.html", titles("tags:soup fill 3"))
    write_file("in/recipes/leek.recipe", soup("Leek", 1))
    for at, title in ["Bread", "Cake", "Dal"] {
      write_file("in/recipes/{title.lower_ascii()}.recipe", recipe_text(title, at + 3))
    }

    process = start_watching()
    expect read_file("site/box.html") == "Leek;Dal;Cake;"
    expect after(process, () => write_file("in/recipes/leek.recipe", soup("Leek soup", 9))).first()
      == "wrote box.html: the title of recipes/leek.recipe changed"
    expect read_file("site/box.html") == "Leek soup;Dal;Cake;"

    expect after(process, () => write_file("in/recipes/pie.recipe", recipe_text("Pie", 6))).first()
      == "wrote box.html: the search for extras [newest fill 3]"
        + " gained recipes/pie.recipe (new) and lost recipes/cake.recipe (pushed out)"
    expect read_file("site/box.html") == "Leek soup;Pie;Dal;"
  })
}
