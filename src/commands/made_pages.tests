// The pages of a paged list, the pages for a field's values, and clashes between their names.
import io
import system
import server/scenarios { CommandResult, read_file, remove_file, run_command, write_file }
import ../main {
  after, build_with, expect_site_to_match_a_rebuild, files_in, in_kitchen, start_watching,
  with_no_files,
}
import ../samples { soup }

fn tag_pages() -> Text {
  pages = files_in("site/tags")
  pages.keys()
    .sorted()
    .map(name => "{name.trim_suffix(".html")}={pages[name].utf8_lossy()}")
    .join(" ")
}

test "each page of a list knows its number and its neighbors, in a part too" with scenarios {
  with_no_files(() => {
    ids: List<Text> = ["a", "b", "c", "d", "e", "f", "g"]
    for at, id in ids {
      tags = if id == "e" { "tags: nuts\n" } else { "" }
      write_file(
        "in/recipes/{id}.recipe",
        "title: {id.upper_ascii()}\ndate: 2027-01-0{at + 1}\n{tags}",
      )
    }

    (top, nav) = (`{% page %}/{% pages %}`, `{% include nav.html %}`)
    result = build_with(
      sources: [
        ("parts/recipe.html", `{{ title }}`),
        (
          "parts/nav.html",
          `{% previous %}({{ item }}){% else %}(){% end %}{% next %}({{ item }}){% else %}(){% end %}`,
        ),
        (
          "pages/free.html",
          top + `:{% each -tags:nuts newest first 5 paged 2 %}{{ title }};{% end %}` + nav,
        ),
        (
          "pages/none.html",
          top + `:{% each tags:fish paged 2 %}{{ title }};{% else %}Nothing{% end %}` + nav,
        ),
        ("pages/plain.html", top + nav),
      ],
      kept: [
        ("recipes/a.html", "A"),
        ("recipes/b.html", "B"),
        ("recipes/c.html", "C"),
        ("recipes/d.html", "D"),
        ("recipes/e.html", "E"),
        ("recipes/f.html", "F"),
        ("recipes/g.html", "G"),
        ("free.html", "1/3:G;F;()(./free.2.html)"),
        ("free.2.html", "2/3:D;C;(./free.html)(./free.3.html)"),
        ("free.3.html", "3/3:B;(./free.2.html)()"),
        ("none.html", "1/1:Nothing()()"),
        ("plain.html", "1/1()()"),
      ],
      written: [],
    )
    expect result == CommandResult {}
  })
}

test "each misuse of `paged` is reported, and a broken page only takes its own list"
    with scenarios {
  with_no_files(() => {
    result = build_with(
      sources: [
        ("parts/recipe.html", `{{ title }}`),
        ("pages/zero.html", `{% each paged 0 %}{% end %}`),
        ("pages/twice.html", `{% each paged 1 %}{% end %}{% each paged 1 %}{% end %}`),
        ("pages/inside.html", `{% values tags %}{% each paged 1 %}{% end %}{% end %}`),
        ("pages/counted.html", `{% count paged 1 %}`),
        ("pages/x/[id].html", `{{ item }}`),
        (
          "pages/tags/[tags].html",
          `{% each tags:$item paged 1 %}{% if photo %}{% include absent.html %}{% end %}`
            + `{{ title }}{% end %}`,
        ),
        ("recipes/a.recipe", "title: A\ndate: 2027-01-01\ntags: soup, cold\n"),
        ("recipes/b.recipe", "title: B\ndate: 2027-01-02\ntags: soup\nphoto: b.jpg\n"),
      ],
      kept: [("recipes/a.html", "A"), ("recipes/b.html", "B")],
      written: [("tags/cold.html", "A")],
    )
    expect result.exit_code == 1 and result.stderr.lines().size == 6
    for name in ["zero", "twice", "inside", "counted", "x/[id]", "tags/[tags]"] {
      expect result.stderr.contains("larder: pages/{name}.html: ")
    }
  })
}

test "each value gets a page, which `slug` links to" with scenarios {
  with_no_files(() => {
    result = build_with(
      sources: [
        ("parts/recipe.html", `{% items tags %}{{ root }}tags/{% slug %}.html;{% end %}`),
        ("pages/tags/[tags].html", `{{ item }}:{% each tags:$item newest %}{{ title }};{% end %}`),
        (
          "pages/index.html",
          `{% values tags %}{{ item }}={% slug %}={% count tags:$item %};{% end %}`
            + `{% values diet %}x{% else %}none{% end %}`,
        ),
        ("recipes/a.recipe", "title: A\ndate: 2027-01-01\ntags: Soup, gluten free, soup\n"),
        (
          "recipes/b.recipe",
          "title: B\ndate: 2027-01-02\ntags: SOUP, Crème Brûlée!, Gluten  Free\n",
        ),
      ],
      kept: [
        (
          "index.html",
          "Crème Brûlée!=cr%C3%A8me-br%C3%BBl%C3%A9e=1;gluten free=gluten-free=2;Soup=soup=2;none",
        ),
        ("recipes/a.html", "../tags/soup.html;../tags/gluten-free.html;../tags/soup.html;"),
        ("tags/soup.html", "Soup:B;A;"),
        ("tags/gluten-free.html", "gluten free:B;A;"),
      ],
      written: [
        (
          "recipes/b.html",
          "../tags/soup.html;../tags/cr%C3%A8me-br%C3%BBl%C3%A9e.html;../tags/gluten-free.html;",
        ),
        ("tags/crème-brûlée.html", "Crème Brûlée!:B;"),
      ],
    )
    expect result.exit_code == 0 and result.stdout.lines().size == 2
  })
}

test "each whole folder gets a page, unless I have my own for it" with scenarios {
  with_no_files(() => {
    result = build_with(
      sources: [
        ("parts/recipe.html", `{{ title }}`),
        (
          "pages/in/[folder].html",
          `{{ item }}:{% each folder:$item paged 1 %}{{ title }};{% end %}`,
        ),
        ("pages/in/soups.html", "Mine"),
        ("pages/in/[folder].xml", `{% count folder:$item %}`),
        ("recipes/soups/a.recipe", "title: A\ndate: 2027-01-01\n"),
        ("recipes/soups/cold/b.recipe", "title: B\ndate: 2027-01-02\n"),
        ("recipes/pies, tarts/c.recipe", "title: C\ndate: 2027-01-03\n"),
        ("recipes/d.recipe", "title: D\ndate: 2027-01-04\n"),
      ],
      kept: [
        ("recipes/soups/a.html", "A"),
        ("recipes/soups/cold/b.html", "B"),
        ("recipes/pies, tarts/c.html", "C"),
        ("recipes/d.html", "D"),
        ("in/soups.html", "Mine"),
        ("in/soups.xml", "2"),
        ("in/soups-cold.html", "soups/cold:B;"),
        ("in/pies-tarts.html", "pies, tarts:C;"),
      ],
      written: [("in/pies-tarts.xml", "1"), ("in/soups-cold.xml", "1")],
    )
    expect result.exit_code == 0 and result.stdout.lines().size == 2
  })
}

test "a build removes the pages of a value that went, and of a list that shrank" with scenarios {
  with_no_files(() => {
    for page in ["soup.3.html", "cold.html"] { write_file("site/tags/{page}", "E;") }
    result = build_with(
      sources: [
        ("parts/recipe.html", `{{ title }}`),
        (
          "pages/tags/[tags].html",
          `{% each tags:$item paged 2 %}{{ title }};{% end %}{% next %}{{ item }}{% end %}`,
        ),
        ("recipes/a.recipe", "title: A\ndate: 2027-01-01\ntags:\n- soup, soup 2\n"),
        ("recipes/b.recipe", soup("B", 2)),
        ("recipes/c.recipe", soup("C", 3)),
        ("recipes/d.recipe", soup("D", 4)),
      ],
      kept: [
        ("recipes/a.html", "A"),
        ("recipes/b.html", "B"),
        ("recipes/c.html", "C"),
        ("recipes/d.html", "D"),
        ("tags/soup.html", "A;B;../tags/soup.2.html"),
        ("tags/soup.2.html", "C;D;"),
      ],
      written: [("tags/soup-2.html", "A;")],
    )
    expect result.exit_code == 0
      and result.stdout.lines() == [
        "removed tags/soup.3.html: no source makes it",
        "removed tags/cold.html: no source makes it",
        "wrote tags/soup-2.html: it was missing from the site",
      ]
  })
}

test "the watcher makes and removes a tag's pages as its recipes come and go" with scenarios {
  with_no_files(() => {
    write_file("in/parts/recipe.html", `{{ title }}`)
    write_file(
      "in/pages/tags/[tags].html",
      `{% each tags:$item oldest paged 2 %}{{ title }};{% end %}{% next %}more{% end %}`,
    )
    for at, id in ["a", "b", "c", "d"] {
      write_file("in/recipes/{id}.recipe", soup(id.upper_ascii(), at + 1))
    }

    process = start_watching()
    (e, soups_list) = ("recipes/e.recipe", "the search [tags:soup oldest]")
    expect after(process, () => write_file("in/{e}", "{soup("E", 5)}, cold")) == [
      "wrote recipes/e.html: {e} is new",
      "wrote tags/cold.html: the values of tags gained cold",
      "wrote tags/soup.2.html: {soups_list} gained {e} (new)",
      "wrote tags/soup.3.html: {soups_list} gained {e} (new)",
    ]
    expect tag_pages() == "cold=E; soup.2=C;D;more soup.3=E; soup=A;B;more"

    expect after(process, () => write_file("in/pages/tags/cold.html", "Mine"))
      == ["wrote tags/cold.html: pages/tags/cold.html is new"]
    expect read_file("site/tags/cold.html") == "Mine"
    expect after(process, () => remove_file("in/pages/tags/cold.html"))
      == ["wrote tags/cold.html: pages/tags/cold.html is gone"]

    lost_a = "{soups_list} lost recipes/a.recipe (gone)"
    expect after(process, () => remove_file("in/recipes/a.recipe")) == [
      "removed tags/soup.3.html: {lost_a}",
      "removed recipes/a.html: recipes/a.recipe is gone",
      "wrote tags/soup.2.html: {lost_a}",
      "wrote tags/soup.html: {lost_a}",
    ]
    expect tag_pages() == "cold=E; soup.2=D;E; soup=B;C;more"

    expect after(process, () => write_file("in/{e}", "{soup("E", 0)}, cold")) == [
      "removed tags/cold.html: the values of tags lost cold; the search [tags:cold oldest] lost {e} (broken)",
      "removed recipes/e.html: {e} is broken",
      "wrote tags/soup.2.html: {soups_list} lost {e} (broken)",
    ]
    expect tag_pages() == "soup.2=D; soup=B;C;more"
  })
}

test "a list that wants the name of a file in pages/ is left out, and no other is" with scenarios {
  with_no_files(() => {
    result = build_with(
      sources: [
        ("parts/recipe.html", `{{ title }}`),
        ("pages/all.html", `{% each paged 1 %}{{ title }}{% end %}`),
        ("pages/all.3.html", "Mine"),
        ("pages/two.html", `{% each paged 2 %}{{ title }}{% end %}`),
        ("pages/two.3.html", "Mine too"),
        ("recipes/a.recipe", "title: A\ndate: 2027-01-01\n"),
        ("recipes/b.recipe", "title: B\ndate: 2027-01-01\n"),
        ("recipes/c.recipe", "title: C\ndate: 2027-01-01\n"),
      ],
      kept: [
        ("recipes/a.html", "A"),
        ("recipes/b.html", "B"),
        ("recipes/c.html", "C"),
        ("all.3.html", "Mine"),
        ("two.3.html", "Mine too"),
      ],
      written: [("two.2.html", "C"), ("two.html", "AB")],
    )
    expect result.exit_code == 1
      and result.stderr
        == "larder: all.3.html: pages/all.html would make it, but pages/ has that name\n"
  })
}

test "values and templates that clash are reported, as is a value with no slug" with scenarios {
  with_no_files(() => {
    (tags, course) = ("pages/tags/[tags].html", "pages/tags/[course].html")
    result = build_with(
      sources: [
        ("parts/recipe.html", `{{ title }}`),
        (tags, `{{ item }}`),
        (course, `{{ item }}`),
        (
          "recipes/a.recipe",
          "title: A\ndate: 2027-01-01\ntags: stir fry, ../../up, ../..\ncourse: lunch\n",
        ),
        ("recipes/b.recipe", "title: B\ndate: 2027-01-02\ntags: stir-fry, soup\ncourse: Soup\n"),
      ],
      kept: [("recipes/a.html", "A"), ("recipes/b.html", "B")],
      written: [("tags/lunch.html", "lunch"), ("tags/up.html", "../../up")],
    )
    clash = "it would be made by each of"
    expect result.exit_code == 1
      and result.stderr.lines() == [
        "larder: {tags}: \"../..\" gets no page, since its slug is empty or over 200 bytes",
        "larder: tags/soup.html: {clash} {course} for \"Soup\", {tags} for \"soup\"",
        "larder: tags/stir-fry.html: {clash} {tags} for \"stir fry\", {tags} for \"stir-fry\"",
      ]
  })
}

test "a value's page takes the place of a folder that it had clashed with" with scenarios {
  in_kitchen(() => {
    write_file("in/pages/[tags].html", `{{ item }}`)
    write_file("in/pages/soup.html/a.css", "")
    expect run_command("build in site").exit_code == 1

    remove_file("in/pages/soup.html/a.css")
    expect run_command("build in site").stdout.lines() == [
      "removed soup.html/a.css: no source makes it",
      "wrote soup.html: the site had another version",
    ]
    expect_site_to_match_a_rebuild()
  })
}

test "an empty folder in pages/ doesn't clash" with scenarios {
  in_kitchen(() => {
    write_file("in/pages/[tags].html", `{% each tags:$item paged 2 %}{{ title }};{% end %}`)
    empty: Text = each("soup.html", "soup.2.html", "soup.html/below")
    io.make_folders(system.any_path("in/pages/{empty}"))
    expect run_command("build in site").exit_code == 0
    expect read_file("site/soup.html") == "Leek;Onion;" and read_file("site/soup.2.html") == "Pea;"
  })
}
