// Short lists that `fill` tops up.
import server/scenarios { CommandResult, read_file, remove_file, run_command, write_file }
import ../main { after, build_with, files_in, start_watching, with_no_files }
import ../samples { recipe_text, soup }

test "extras follow what's found, newest first and then by path" with scenarios {
  with_no_files(() => {
    result = build_with(
      sources: [
        ("parts/recipe.html", `{{ title }}`),
        ("recipes/leek.recipe", "title: Leek\ndate: 2027-01-06\ntags: soup\n"),
        ("recipes/ajo.recipe", "title: Ajo\ndate: 2027-01-01\ntags: soup\n"),
        ("recipes/dal.recipe", "title: Dal\ndate: 2027-01-05\ntags: dinner\n"),
        ("recipes/bread.recipe", "title: Bread\ndate: 2027-01-05\n"),
        ("recipes/cake.recipe", "title: Cake\ndate: 2027-01-03\ntags: sweet\n"),
        ("pages/four.html", `{% each tags:soup alphabetical fill 4 %}{{ title }};{% end %}`),
        ("pages/oldest.html", `{% each fill 3 tags:sweet oldest %}{{ title }};{% end %}`),
        ("pages/pies.html", `{% each tags:pie fill 1 %}{{ title }};{% else %}none{% end %}`),
      ],
      kept: [
        ("recipes/leek.html", "Leek"),
        ("recipes/ajo.html", "Ajo"),
        ("recipes/dal.html", "Dal"),
        ("recipes/bread.html", "Bread"),
        ("recipes/cake.html", "Cake"),
        ("four.html", "Ajo;Leek;Bread;Dal;"),
        ("oldest.html", "Cake;Leek;Bread;"),
        ("pies.html", "Leek;"),
      ],
      written: [],
    )
    expect result == CommandResult {}
  })
}

test "`fill` never shortens a list, and `first` limits the whole of it" with scenarios {
  with_no_files(() => {
    result = build_with(
      sources: [
        ("parts/recipe.html", `{{ title }}`),
        ("recipes/leek.recipe", "title: Leek\ndate: 2027-01-06\ntags: soup\n"),
        ("recipes/ajo.recipe", "title: Ajo\ndate: 2027-01-01\ntags: soup\n"),
        ("recipes/dal.recipe", "title: Dal\ndate: 2027-01-05\ntags: dinner\n"),
        ("recipes/bread.recipe", "title: Bread\ndate: 2027-01-05\n"),
        ("recipes/cake.recipe", "title: Cake\ndate: 2027-01-03\ntags: sweet\n"),
        ("pages/enough.html", `{% each tags:soup fill 1 %}{{ title }};{% end %}`),
        ("pages/exact.html", `{% each tags:soup newest fill 2 %}{{ title }};{% end %}`),
        ("pages/limited.html", `{% each tags:sweet fill 4 first 2 %}{{ title }};{% end %}`),
        ("pages/roomy.html", `{% each tags:sweet first 4 fill 2 %}{{ title }};{% end %}`),
        ("pages/all.html", `{% each tags:dinner fill 9 %}{{ title }};{% end %}`),
      ],
      kept: [
        ("recipes/leek.html", "Leek"),
        ("recipes/ajo.html", "Ajo"),
        ("recipes/dal.html", "Dal"),
        ("recipes/bread.html", "Bread"),
        ("recipes/cake.html", "Cake"),
        ("enough.html", "Ajo;Leek;"),
        ("exact.html", "Leek;Ajo;"),
        ("limited.html", "Cake;Leek;"),
        ("roomy.html", "Cake;Leek;"),
        ("all.html", "Dal;Leek;Bread;Cake;Ajo;"),
      ],
      written: [],
    )
    expect result == CommandResult {}
  })
}

test "with `others`, the recipe at hand isn't an extra" with scenarios {
  with_no_files(() => {
    result = build_with(
      sources: [
        (
          "parts/recipe.html",
          `{% each folder:$folder others newest first 2 fill 2 %}{{ title }};{% else %}none{% end %}`,
        ),
        ("recipes/soups/ajo.recipe", "title: Ajo\ndate: 2027-01-01\n"),
        ("recipes/soups/leek.recipe", "title: Leek\ndate: 2027-01-02\n"),
        ("recipes/mains/dal.recipe", "title: Dal\ndate: 2027-01-04\n"),
        ("recipes/toast.recipe", "title: Toast\ndate: 2027-01-03\n"),
      ],
      kept: [
        ("recipes/soups/ajo.html", "Leek;Dal;"),
        ("recipes/soups/leek.html", "Ajo;Dal;"),
        ("recipes/mains/dal.html", "Toast;Leek;"),
        ("recipes/toast.html", "Dal;Leek;"),
      ],
      written: [],
    )
    expect result == CommandResult {}
  })
}

test "a new recipe changes just the lists that it tops up" with scenarios {
  with_no_files(() => {
    result = build_with(
      sources: [
        ("parts/recipe.html", `{{ title }}`),
        ("recipes/leek.recipe", "title: Leek\ndate: 2027-01-01\ntags: soup, dinner\n"),
        ("recipes/dal.recipe", "title: Dal\ndate: 2027-01-02\ntags: dinner\n"),
        ("pages/short.html", `{% each tags:soup fill 2 %}{{ title }};{% end %}`),
        ("pages/full.html", `{% each tags:dinner fill 2 %}{{ title }};{% end %}`),
        (
          "pages/alone.html",
          `{% recipe leek %}{% each tags:soup others fill 3 %}{{ title }};{% else %}none{% end %}{% end %}`,
        ),
      ],
      kept: [
        ("recipes/leek.html", "Leek"),
        ("recipes/dal.html", "Dal"),
        ("short.html", "Leek;Dal;"),
        ("full.html", "Dal;Leek;"),
        ("alone.html", "Dal;"),
      ],
      written: [],
    )
    expect result == CommandResult {}

    write_file("in/recipes/pie.recipe", "title: Pie\ndate: 2027-01-09\n")
    expect run_command("build in site") == CommandResult {
      stdout: "wrote alone.html: the site had another version\n"
        + "wrote recipes/pie.html: it was missing from the site\n"
        + "wrote short.html: the site had another version\n",
    }

    expect read_file("site/short.html") == "Leek;Pie;"
      and read_file("site/alone.html") == "Pie;Dal;"
    expect files_in("site").size == 7
  })
}

test "each misuse of `fill` is reported, and a broken recipe is no extra" with scenarios {
  with_no_files(() => {
    result = build_with(
      sources: [
        ("parts/recipe.html", `{{ title }}`),
        ("recipes/leek.recipe", "title: Leek\ndate: 2027-01-01\ntags: soup\n"),
        ("recipes/undated.recipe", "title: Undated\n"),
        ("pages/zero.html", `{% each fill 0 %}{{ title }};{% end %}`),
        ("pages/bare.html", `{% each tags:soup fill %}{{ title }};{% end %}`),
        ("pages/word.html", `{% each fill three %}{{ title }};{% end %}`),
        ("pages/twice.html", `{% each fill 2 fill 3 %}{{ title }};{% end %}`),
        ("pages/counted.html", `{% count tags:soup fill 3 %}`),
        ("pages/paged.html", `{% each fill 3 paged 2 %}{{ title }};{% end %}`),
        (
          "pages/lonely.html",
          `{% recipe leek %}{% each others fill 3 %}{{ title }};{% else %}none{% end %}{% end %}`,
        ),
      ],
      kept: [("recipes/leek.html", "Leek"), ("lonely.html", "none")],
      written: [],
    )
    expect result.exit_code == 1 and result.stdout == "" and result.stderr.lines().size == 7
    for name in ["zero", "bare", "word", "twice", "counted", "paged"] {
      expect result.stderr.contains("larder: pages/{name}.html: ")
    }
  })
}

test "the watcher keeps a list's extras up to date, and names those that came or went"
    with scenarios {
  with_no_files(() => {
    write_file("in/parts/recipe.html", `{{ title }}`)
    write_file("in/pages/box.html", `{% each tags:soup fill 2 %}{{ title }};{% end %}`)
    write_file("in/recipes/leek.recipe", soup("Leek", each(1, 3, 6)))
    write_file("in/recipes/bread.recipe", recipe_text("Bread", 2))
    write_file("in/recipes/dal.recipe", recipe_text("Dal", 4))
    process = start_watching()
    expect read_file("site/box.html") == "Leek;Dal;"

    expect after(process, () => write_file("in/recipes/cake.recipe", recipe_text("Cake", 3)))
      == ["wrote recipes/cake.html: recipes/cake.recipe is new"]

    expect after(process, () => remove_file("in/recipes/dal.recipe")) == [
      "removed recipes/dal.html: recipes/dal.recipe is gone",
      "wrote box.html: the search for extras [newest fill 2] gained recipes/cake.recipe (next in line) and lost recipes/dal.recipe (gone)",
    ]
    expect read_file("site/box.html") == "Leek;Cake;"

    expect after(process, () => write_file("in/recipes/bread.recipe", soup("Bread", 2)))
      == ["wrote box.html: the search [tags:soup] gained recipes/bread.recipe (now matches)"]
    expect read_file("site/box.html") == "Bread;Leek;"

    expect after(process, () => write_file("in/recipes/pie.recipe", recipe_text("Pie", 9)))
      == ["wrote recipes/pie.html: recipes/pie.recipe is new"]
  })
}
