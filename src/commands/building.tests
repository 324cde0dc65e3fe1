// One build at a time or two at once, and builds that are cut short.
import file_details
import io
import system
import server/scenarios {
  CommandResult, check_concurrent, read_file, remove_file, run_command, write_file,
}
import ../main {
  build_with, change_the_soups, expect_site_to_match_a_rebuild, files_in, in_kitchen, with_no_files,
}

test "a build writes only what differs, and says why" with scenarios {
  in_kitchen(() => {
    expect run_command("build in site").stdout.lines().size == 5
    expect read_file("site/soups.html") == "Leek Pea " and read_file("site/safe.html") == "None"
    expect run_command("build in site") == CommandResult {}

    remove_file("in/recipes/leek.recipe")
    remove_file("site/safe.html")
    expect run_command("build in site").stdout.lines() == [
      "removed recipes/leek.html: no source makes it",
      "wrote safe.html: it was missing from the site",
      "wrote soups.html: the site had another version",
    ]
    expect read_file("site/soups.html") == "Pea Onion "
  })
}

test "a mistake in a source gives 1, and the rest is still built" with scenarios {
  in_kitchen(() => {
    write_file("in/recipes/leek.recipe", "title: Leek")
    result = run_command("build in site")
    expect result.exit_code == 1
      and result.stderr == "larder: recipes/leek.recipe: it has no date\n"
    expect read_file("site/soups.html") == "Pea Onion "
  })
}

test "hidden files and backups aren't published, and only those at the top of the site are kept"
    with scenarios {
  with_no_files(() => {
    write_file("site/family/.htaccess", "Require valid-user\n")
    result = build_with(
      sources: [
        ("parts/recipe.html", `{{ title }}`),
        ("pages/style.css", `{{ title }} {% end %}`),
        ("pages/family/index.html", `{% count %}`),
        ("pages/family/.htaccess", "Require valid-user\n"),
        ("pages/index.html~", "backup"),
        ("pages/#index.html#", "autosave"),
        ("recipes/dal.recipe", "title: Dal\ndate: 2027-01-05\n"),
        ("recipes/dal.jpg", "photo"),
        ("recipes/.drafts/pie.recipe", "title: Pie\ndate: 2027-01-06\n"),
      ],
      kept: [
        (".htaccess", "mine\n"),
        ("style.css", `{{ title }} {% end %}`),
        ("family/index.html", "1"),
      ],
      written: [("recipes/dal.html", "Dal")],
    )
    expect result == CommandResult {
      stdout: "removed family/.htaccess: no source makes it\n"
        + "wrote recipes/dal.html: it was missing from the site\n",
    }
  })
}

test "a page shows its recipe's fields, and links to another recipe once that exists"
    with scenarios {
  with_no_files(() => {
    mac = "Mac &amp; &lt;cheese&gt;|4|<p>Boil.<p>Bake.|../../recipes/soda%20bread.html;"
    result = build_with(
      sources: [
        (
          "parts/recipe.html",
          `{{ title }}|{% if serves %}{{ serves }}{% else %}any{% end %}|`
            + `{% items body %}<p>{{ item }}{% end %}|`
            + `{% recipe $with %}{{ url }};{% else %}alone{% end %}|{% include? note.html %}`,
        ),
        (
          "recipes/mains/mac.recipe",
          "title: Mac & <cheese>\ndate: 2027-01-05\nserves: 4\nwith: soda bread, salad\n"
            + "\nBoil.\n\nBake.\n",
        ),
        (
          "recipes/soda bread.recipe",
          "title: Soda bread\ndate: 2027-01-04\nserves:\nwith: butter\n",
        ),
      ],
      kept: [
        ("recipes/mains/mac.html", "{mac}|"),
        ("recipes/soda bread.html", "Soda bread|any||alone|"),
      ],
      written: [],
    )
    expect result == CommandResult {}

    write_file("in/recipes/salad.recipe", "title: Salad\ndate: 2027-01-06\n")
    expect run_command("build in site") == CommandResult {
      stdout: "wrote recipes/mains/mac.html: the site had another version\n"
        + "wrote recipes/salad.html: it was missing from the site\n",
    }

    expect read_file("site/recipes/mains/mac.html") == "{mac}../../recipes/salad.html;|"
  })
}

test "wherever a link is and leads, it's reported, and the site is as if it weren't there"
    with scenarios {
  set_time_limit(120s)
  in_kitchen(() => {
    place: Text = each("recipes", "pages", "parts", "recipes/old", "parts/recipe.html")
    link = system.any_path("in/{place}")
    io.remove_tree(link)
    _ = run_command("build in fresh")

    write_file("shared/file", "")
    target: Text = each(".", "../shared", "/nowhere", "nowhere", place)
    file_details.make_symlink(system.any_path(target), link)
    result = run_command("build in site")
    expect result.exit_code == 1
      and result.stderr.contains("larder: {place}: it's a link or a special file\n")
    expect files_in("site") == files_in("fresh")
  })
}

test "two builds at once act as if one ran after the other" with scenarios {
  set_time_limit(120s)
  in_kitchen(() => check_concurrent("build in site", "build in site", busy: ["another larder"]))
}

test "after a kill, a power cut or a failing disk, the next build mends the site" with scenarios {
  in_kitchen(() => {
    expect run_command("build in site").exit_code == 0
    change_the_soups()
    _ = simulate(() => run_command("build in site"))
    expect run_command("build in site").exit_code == 0
    expect_site_to_match_a_rebuild()
  })
}

test "a kill, a power cut or a failing disk never leaves half a page" with scenarios {
  in_kitchen(() => {
    expect run_command("build in site").exit_code == 0
    change_the_soups()
    if each(false, true) { file_details.chmod("site/soups.html", 0) }
    _ = simulate(() => run_command("build in site"))
    expect read_file("site/soups.html") is some("Leek Pea " | "Miso Leek ")
  })
}
