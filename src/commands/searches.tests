// How tags and terms are read, which ways of mistyping them are refused, and what's warned of.
import server/scenarios { CommandResult, read_file, remove_file, run_command, wait, write_file }
import ../main {
  after, build_with, in_kitchen, marker, start_watching, titles, with_files, with_no_files,
}
import ../samples { soup }

const no_tag_field =
  "larder: warning: a `-` term leaves out nothing, since no recipe has the field tag\n"

const satay_and_leek: [(Str, [u8])] = [
  ("in/parts/recipe.html", `{{ title }}`),
  (
    "in/recipes/satay.recipe",
    "title: Satay\ndate: 2027-01-05\ntags: dinner, nuts\nprice: $5\nnote: hot; sweet\n"
      + "avoid: [x], $item, nuts\n",
  ),
  (
    "in/recipes/soups/cold/leek.recipe",
    "title: Leek\ndate: 2027-01-03\ntags: dinner, lunch/supper\nprice: $3\n",
  ),
]

const their_pages: List<(Str, Str)> = [
  ("recipes/satay.html", "Satay"),
  ("recipes/soups/cold/leek.html", "Leek"),
]

test "a recipe with tags in another notation is broken, and stays off the list" with scenarios {
  files: [(Str, [u8])] = [
    ("in/parts/recipe.html", `{{ title }}`),
    ("in/pages/free.html", `{% each -tags:nuts %}{{ title }};{% end %}`),
    ("in/recipes/a.recipe", "title: A\ndate: 2027-01-05\ntags: [mild, dinner, nuts]\n"),
    ("in/recipes/b.recipe", "title: B\ndate: 2027-01-05\ntags: dinner, nuts; spicy\n"),
    ("in/recipes/c.recipe", "title: C\ndate: 2027-01-05\ntags:\n- dinner, 'nuts'\n"),
    ("in/recipes/d.recipe", "title: D\ndate: 2027-01-05\n\nTags: nuts\n"),
    ("in/recipes/e.recipe", "title: E\ndate: 2027-01-05\ntags: 'nduja, kids'\nnote: [hot]; see #2"),
    ("in/recipes/f.recipe", "title: F\ndate: 2027-01-05\ntags: dinner, \"nuts\"\n"),
    ("site/.larder", marker),
    ("site/free.html", "E;"),
  ]
  with_files(files, () => {
    result = run_command("build in site")
    expect read_file("site/free.html") == "E;" and result.exit_code == 1
    expect result.stdout == "wrote recipes/e.html: it was missing from the site\n"
    marks = `tags go between commas, and can't have any of [ ] ; # "`
    expect result.stderr.lines() == [
      "larder: recipes/a.recipe: line 3: {marks}",
      "larder: recipes/b.recipe: line 3: {marks}",
      "larder: recipes/c.recipe: line 4: a tag can't be in quotation marks",
      "larder: recipes/d.recipe: line 4: `tags` has to be above the first blank line",
      "larder: recipes/f.recipe: line 3: {marks}",
    ]
  })
}

test "a value stands for its pieces between commas, unless it's a folder's" with scenarios {
  files: [(Str, [u8])] = [
    ("in/parts/recipe.html", `{{ title }}`),
    ("in/pages/both.html", `{% each tags:"nuts, eggs" %}{{ title }};{% end %}`),
    ("in/pages/neither.html", `{% each -tags:"nuts, eggs," %}{{ title }};{% end %}`),
    ("in/pages/folder.html", `{% each folder:"soups, stews" %}{{ title }};{% end %}`),
    ("in/recipes/cake.recipe", "title: Cake\ndate: 2027-01-05\ntags: eggs, nuts\n"),
    ("in/recipes/satay.recipe", "title: Satay\ndate: 2027-01-05\ntags: dinner, nuts\n"),
    ("in/recipes/soups, stews/leek.recipe", "title: Leek\ndate: 2027-01-05\ntags: dinner\n"),
  ]
  with_files(files, () => {
    expect run_command("build in site").exit_code == 0
    expect read_file("site/neither.html") == "Leek;" and read_file("site/both.html") == "Cake;"
    expect read_file("site/folder.html") == "Leek;"
  })
}

test "an id or a folder with a comma is one name, in a term and among the values" with scenarios {
  with_no_files(() => {
    result = build_with(
      sources: [
        ("parts/recipe.html", `{{ title }}`),
        (
          "recipes/pasta, peas.recipe",
          "title: Pasta\ndate: 2027-01-05\ntags:\n- Pine\u{a0}Nuts, , eggs\n",
        ),
        ("recipes/pies, tarts/pasta.recipe", "title: Tart\ndate: 2027-01-04\ntags: EGGS\n"),
        ("pages/whole.html", titles(`id:"pasta, peas"`)),
        ("pages/piece.html", titles(`-id:pasta -folder:pies`)),
        ("pages/safe.html", titles(`-tags:"fish, pine nuts"`)),
        (
          "pages/values.html",
          `{% values folder %}{{ item }};{% end %}|`
            + `{% values tags %}{% slug %}={% count tags:$item %};{% end %}`,
        ),
      ],
      kept: [
        ("recipes/pasta, peas.html", "Pasta"),
        ("recipes/pies, tarts/pasta.html", "Tart"),
        ("whole.html", "Pasta;"),
        ("piece.html", "Pasta;Tart;"),
        ("safe.html", "Tart;"),
        ("values.html", "pies, tarts;|eggs=2;pine-nuts=1;"),
      ],
      written: [],
    )
    expect result == CommandResult {}
  })
}

test "a field's one line can name several tags to leave out" with scenarios {
  files: [(Str, [u8])] = [
    ("in/parts/recipe.html", `{% each -tags:$avoid others %}{{ title }};{% end %}`),
    ("in/recipes/menu.recipe", "title: Menu\ndate: 2027-01-05\navoid:\n- nuts, eggs\n"),
    ("in/recipes/satay.recipe", "title: Satay\ndate: 2027-01-05\ntags: dinner, nuts\n"),
    ("in/recipes/dal.recipe", "title: Dal\ndate: 2027-01-05\ntags: dinner\n"),
  ]
  with_files(files, () => {
    expect run_command("build in site").exit_code == 0
    expect read_file("site/recipes/menu.html") == "Dal;"
    expect read_file("site/recipes/dal.html") == "Menu;Satay;"
  })
}

test "leaving out by a field that no recipe has gets one warning, and no other effect"
    with scenarios {
  files: [(Str, [u8])] = [
    ("in/parts/recipe.html", `{{ title }}`),
    ("in/pages/a.html", `{% each -tag:nuts %}{{ title }};{% end %}`),
    ("in/pages/b.html", `{% each -tag:eggs %}{{ title }};{% end %}`),
    ("in/recipes/satay.recipe", "title: Satay\ndate: 2027-01-05\ntags: nuts\n"),
  ]
  with_files(files, () => {
    result = run_command("build in site")
    expect result.exit_code == 0 and result.stderr == no_tag_field
    expect result.stdout.lines().size == 3 and read_file("site/a.html") == "Satay;"
  })
}

test "the watcher warns of a field once, and again if it comes and goes" with scenarios {
  in_kitchen(() => {
    process = start_watching()
    for page in ["a", "b"] {
      _ = after(process, () => write_file("in/pages/{page}.html", `{% count -tag:nuts %}`))
    }

    wait(2m)
    _ = after(process, () => write_file("in/recipes/pea.recipe", "{soup("Pea", 2)}\ntag: green"))
    expect process.stderr() == no_tag_field

    _ = after(process, () => remove_file("in/recipes/pea.recipe"))
    expect process.stderr() == no_tag_field.repeat(2)
  })
}

test "each template with a mistyped value is reported with its line" with scenarios {
  with_files(satay_and_leek, () => {
    mistyped: List<(Text, Text)> = [
      ("without/[tags]", titles(`-tags:"$item"`)),
      ("braces/[tags]", titles(`-tags:"{{ item }}"`)),
      ("bare/[tags]", titles(`-tags:{{item}}`)),
      ("piece", titles(`-note:"eggs, $avoid"`)),
      ("brackets", titles(`-tags:[nuts]`)),
      ("semicolon", titles(`-tags:nuts;eggs`)),
      ("hash", `{% count tags:"#dinner" %}`),
      ("slash", titles(`-folder:soups/`)),
      ("rooted", titles(`-id:/satay`)),
      ("skipped", `{% recipe absent %}` + titles(`-tags:[nuts]`) + `{% end %}`),
    ]
    for (name, text) in mistyped { write_file("in/pages/{name}.html", text) }
    result = build_with(
      sources: [("pages/good.html", titles("-tags:nuts"))],
      kept: their_pages,
      written: [("good.html", "Leek;")],
    )
    expect result.exit_code == 1 and result.stdout.lines().size == 1
    expect result.stderr.lines().size == mistyped.size
    for (name, _) in mistyped {
      expect result.stderr.contains("larder: pages/{name}.html: line 1: ")
    }
  })
}

test "a search with two orders or two limits is broken, until it has one" with scenarios {
  with_files(satay_and_leek, () => {
    write_file("site/orders.html", "\nSatay;Leek;")
    write_file("site/firsts.html", "Satay;")
    broken = build_with(
      sources: [
        ("pages/orders.html", "\n" + titles("alphabetical newest")),
        ("pages/firsts.html", titles("first 3 first 1")),
        ("pages/again.html", titles("newest newest")),
      ],
      kept: their_pages,
      written: [],
    )
    expect broken == CommandResult {
      exit_code: 1,
      stdout: "removed orders.html: its template is broken\n"
        + "removed firsts.html: its template is broken\n",
      stderr: "larder: pages/again.html: line 1: a search can only have one order\n"
        + "larder: pages/firsts.html: line 1: a search can only have one `first`\n"
        + "larder: pages/orders.html: line 2: a search can only have one order\n",
    }

    mended = build_with(
      sources: [
        ("pages/orders.html", titles("newest")),
        ("pages/firsts.html", titles("first 1")),
        ("pages/again.html", titles("oldest first 1 fill 1")),
      ],
      kept: their_pages,
      written: [("again.html", "Leek;"), ("firsts.html", "Satay;"), ("orders.html", "Satay;Leek;")],
    )
    expect mended.exit_code == 0 and mended.stdout.lines().size == 3
  })
}

test "the same marks are ordinary in other values, and in one from a field" with scenarios {
  with_files(satay_and_leek, () => {
    result = build_with(
      sources: [
        ("pages/price.html", titles(`price:"$5"`)),
        ("pages/note.html", titles(`-note:"hot; sweet"`)),
        ("pages/folder.html", titles(`folder:soups/cold`)),
        ("pages/id.html", titles(`-id:soups/cold/leek`)),
        ("pages/meal.html", titles(`tags:lunch/supper`)),
        ("pages/avoid.html", `{% recipe satay %}` + titles(`-tags:$avoid`) + `{% end %}`),
      ],
      kept: their_pages + [
        ("price.html", "Satay;"),
        ("note.html", "Leek;"),
        ("folder.html", "Leek;"),
        ("id.html", "Satay;"),
        ("meal.html", "Leek;"),
        ("avoid.html", "Leek;"),
      ],
      written: [],
    )
    expect result == CommandResult {}
  })
}
