// These tests run the real main on a simulated machine. Those in commands/ share their helpers.
import file_details
import io
import system
import server/scenarios {
  CommandResult, HostProcess, check_concurrent, main_host, read_file, remove_file, run_command,
  start_command, wait, write_file,
}
import ./kitchens
import ./model { Kitchen }
import ./samples { recipe_text, soup }
import ./true_reasons

pub fn with_no_files(scene: fn()) { scenarios.run(main, autostart: false, scene) }

pub fn with_files(files: [(Str, [u8])], scene: fn()) {
  scenarios.run(main, autostart: false, files: files, scene)
}

const kitchen: [(Str, [u8])] = [
  ("in/parts/recipe.html", `<h1>{{ title }}</h1>{{ body }}`),
  ("in/pages/soups.html", `{% each tags:soup newest first 2 %}{{ title }} {% end %}`),
  ("in/pages/safe.html", `{% each tags:dinner -tags:nuts %}{{ title }} {% else %}None{% end %}`),
  ("in/recipes/leek.recipe", "title: Leek\ndate: 2027-01-03\ntags: soup"),
  ("in/recipes/pea.recipe", "title: Pea\ndate: 2027-01-02\ntags: soup"),
  ("in/recipes/old/onion.recipe", "title: Onion\ndate: 2027-01-01\ntags: soup"),
]

pub fn in_kitchen(scene: fn()) { with_files(kitchen, scene) }

pub fn change_the_soups() {
  remove_file("in/recipes/old/onion.recipe")
  write_file("in/recipes/new/miso.recipe", "title: Miso\ndate: 2027-01-04\ntags: soup")
}

const example = embed "../example/"

pub fn in_example(scene: fn()) {
  with_no_files(() => {
    for (name, contents) in example { write_file("in/{name}", contents) }
    scene()
  })
}

pub fn titles(search: Str) -> Text { "\{% each {search} %}\{\{ title }};\{% end %}" }

// Builds a site that already has `kept`, and checks that it then has just those and `written`.
pub fn build_with(
  sources: [(Str, Str)],
  kept: [(Str, Str)],
  written: [(Str, Str)],
) -> CommandResult {
  write_file("site/.larder", marker)
  for (path, text) in sources { write_file("in/{path}", text) }
  for (page, text) in kept { write_file("site/{page}", text) }

  result = run_command("build in site")
  expect lines_of(result.stdout).filter(line => line.starts_with("wrote "))
    == written.map(((page, _)) => "wrote {page}: it was missing from the site")
  expect files_in("site").size == kept.size + written.size + 1  // It also has the marker.
  for (page, text) in kept + written { expect read_file("site/{page}") == text }
  result
}

// Starts a watcher, and lets it finish its first sweep.
pub fn start_watching() -> HostProcess {
  process = start_command("watch in site")
  wait(2s)
  process
}

// Returns what the watcher prints in the two seconds after a change, long before the next sweep.
pub fn after(process: HostProcess, change: fn()) -> List<Text> {
  seen = process.stdout().size
  change()
  wait(2s)
  lines_of(process.stdout()[seen..])
}

// Many rules hold however the site is kept up to date, so their tests try both ways.
pub type Way = building | watching
pub data Upkeep { watcher: HostProcess? }

// Brings the site up to date for the first time.
pub fn start_upkeep(way: Way) -> Upkeep {
  if way is :watching { return Upkeep { watcher: start_watching() } }
  expect run_command("build in site").exit_code == 0
  Upkeep { watcher: none }
}

// Runs another build, or waits for the watcher. A watcher's result has the reasons that it gave
// meanwhile, but all its complaints, since it only makes each one once.
pub fn Upkeep.catch_up(self, patience: Duration) -> CommandResult {
  watcher = @watcher else return run_command("build in site")
  seen = watcher.stdout().size
  wait(patience)
  CommandResult {
    exit_code: watcher.exit_code() else 0,
    stdout: watcher.stdout()[seen..],
    stderr: watcher.stderr(),
  }
}

pub fn lines_of(text: Str) -> List<Text> { text.lines().map(line => copy line) }

pub fn refusal(message: Str) -> CommandResult {
  CommandResult { exit_code: 2, stderr: "larder: {message}\n" }
}

pub const still_refused =
  "larder: the site's folder has other files, so name a new or empty one (will try again)\n"

pub const marker = "larder removes other files from this folder.\n"

pub fn files_in(folder: Str) -> Map<Text, List<u8>> {
  var found = Map<Text, List<u8>>()
  for path, contents in main_host().edit_disk(disk => copy disk.files) {
    if path.strip_prefix("{folder}/") is some(below) { found[below] = contents }
  }

  found
}

pub fn tree_of(place: Str) -> (List<Text>, Map<Text, List<u8>>) {
  (io.walk(system.any_path(place), _ => true).map(entry => entry.name), files_in(place))
}

pub fn expect_site_to_match_a_rebuild() {
  expect run_command("build in fresh").exit_code == 0
  expect files_in("site") == files_in("fresh") and files_in("site").has("soups.html")
}

// Makes the source folder hold `now`. A change that's made on the fake disk itself has no event.
pub fn lay_out(before: Kitchen, now: Kitchen, has_events: Bool) {
  for path in Set.of(before.files.keys() + now.files.keys()) {
    text = now.files.get(path)?.text
    if text == before.files.get(path)?.text { continue }
    file = "in/{path}"
    match (text, has_events) {
      (some(contents), true) => write_file(file, contents)
      (none, true) => remove_file(file)
      (some(contents), false) =>
        main_host().edit_disk(disk => { disk.files[file] = copy contents.bytes })
      (none, false) => main_host().edit_disk(disk => { _ = disk.files.swap_remove(file) })
    }
  }
}

test "a build writes only what differs, and says why" with scenarios {
  in_kitchen(() => {
    expect run_command("build in site").stdout.lines().size == 5
    expect read_file("site/soups.html") == "Leek Pea " and read_file("site/safe.html") == "None"
    expect run_command("build in site") == CommandResult {}

    remove_file("in/recipes/leek.recipe")
    remove_file("site/safe.html")
    expect run_command("build in site").stdout.lines() == [
      "removed recipes/leek.html: no source makes it",
      "wrote safe.html: it was missing from the site",
      "wrote soups.html: the site had another version",
    ]
    expect read_file("site/soups.html") == "Pea Onion "
  })
}

test "a mistake in a source gives 1, and the rest is still built" with scenarios {
  in_kitchen(() => {
    write_file("in/recipes/leek.recipe", "title: Leek")
    result = run_command("build in site")
    expect result.exit_code == 1
      and result.stderr == "larder: recipes/leek.recipe: it has no date\n"
    expect read_file("site/soups.html") == "Pea Onion "
  })
}

test "wherever a link is and leads, it's reported, and the site is as if it weren't there"
    with scenarios {
  set_time_limit(120s)
  in_kitchen(() => {
    place: Text = each("recipes", "pages", "parts", "recipes/old", "parts/recipe.html")
    link = system.any_path("in/{place}")
    io.remove_tree(link)
    _ = run_command("build in fresh")

    write_file("shared/file", "")
    target: Text = each(".", "../shared", "/nowhere", "nowhere", place)
    file_details.make_symlink(system.any_path(target), link)
    result = run_command("build in site")
    expect result.exit_code == 1
      and result.stderr.contains("larder: {place}: it's a link or a special file\n")
    expect files_in("site") == files_in("fresh")
  })
}

test "two builds at once act as if one ran after the other" with scenarios {
  set_time_limit(120s)
  in_kitchen(() => check_concurrent("build in site", "build in site", busy: ["another larder"]))
}

test "after a kill, a power cut or a failing disk, the next build mends the site" with scenarios {
  in_kitchen(() => {
    expect run_command("build in site").exit_code == 0
    change_the_soups()
    _ = simulate(() => run_command("build in site"))
    expect run_command("build in site").exit_code == 0
    expect_site_to_match_a_rebuild()
  })
}

test "a kill, a power cut or a failing disk never leaves half a page" with scenarios {
  in_kitchen(() => {
    expect run_command("build in site").exit_code == 0
    change_the_soups()
    if each(false, true) { file_details.chmod("site/soups.html", 0) }
    _ = simulate(() => run_command("build in site"))
    expect read_file("site/soups.html") is some("Leek Pea " | "Miso Leek ")
  })
}

const soups = "wrote soups.html: the search [tags:soup newest first 2]"

test "the watcher rewrites just the pages whose answers changed" with scenarios {
  in_kitchen(() => {
    process = start_watching()
    satay = "title: Satay\ndate: 2027-01-05\ntags: dinner"
    expect after(process, () => write_file("in/recipes/satay.recipe", "{satay}, nuts"))
      == ["wrote recipes/satay.html: recipes/satay.recipe is new"]
    expect after(process, () => write_file("in/recipes/satay.recipe", satay)) == [
      "wrote safe.html: the search [tags:dinner -tags:nuts] gained recipes/satay.recipe (now matches)",
    ]
    expect after(process, () => remove_file("in/recipes/pea.recipe")) == [
      "removed recipes/pea.html: recipes/pea.recipe is gone",
      "{soups} gained recipes/old/onion.recipe (next in line) and lost recipes/pea.recipe (gone)",
    ]
    expect after(process, () => write_file("in/recipes/satay.recipe", satay)).is_empty()
    expect after(process, () => wait(5m)).is_empty() and process.stderr() == ""
    expect_site_to_match_a_rebuild()

    expect run_command("build in site") == refusal("another larder is writing this site")
    process.signal(:term)
    expect process.wait_for_exit(1s) == 143
  })
}

test "a sweep finds a change that had no event, and damage to the site" with scenarios {
  in_kitchen(() => {
    process = start_watching()
    expect after(process, () => {
      main_host().edit_disk(disk => { _ = disk.files.swap_remove("in/recipes/leek.recipe") })
      write_file("site/safe.html", "Oops")
    }).is_empty()

    expect after(process, () => wait(1m)) == [
      "removed recipes/leek.html: recipes/leek.recipe is gone",
      "wrote safe.html: the site had another version",
      "{soups} gained recipes/old/onion.recipe (next in line) and lost recipes/leek.recipe (gone)",
    ]
    expect_site_to_match_a_rebuild()
  })
}

test "a system with no watches to spare still gets sweeps" with scenarios {
  in_kitchen(() => {
    main_host().edit_disk(disk => { disk.max_watches = 1 })
    process = start_watching()
    change_the_soups()
    wait(3m)
    expect process.stderr().lines() is [only] and only.contains("can't watch")
    expect_site_to_match_a_rebuild()
  })
}

test "whatever fails while it watches, the site settles to a full rebuild" with scenarios {
  set_time_limit(120s)
  in_kitchen(() => {
    process = start_watching()
    simulate(() => {
      change_the_soups()
      wait(2s)
    })

    if process.exit_code() is not none { _ = start_watching() }
    wait(2m)
    expect_site_to_match_a_rebuild()
  })
}

test "a source that never stops changing doesn't hold up the site" with scenarios {
  in_kitchen(() => {
    _ = start_watching()
    change_the_soups()
    for tick in 0..100 {
      write_file("in/parts/clock", "{tick}")
      wait(20ms)
    }

    expect read_file("site/soups.html") == "Miso Leek "
  })
}

// Checks that just the pages that differ were reported, each with what was done and why.
fn expect_true_report(lines: [Text], before: Kitchen, now: Kitchen) {
  changes = true_reasons.of_site(before, now)
  expect lines.size == changes.size
  for page, reasons in changes {
    start = "{if now.site().has(page) { "wrote" } else { "removed" }} {page}: "
    line = lines.first_where(each => each.starts_with(start)) else panic("{start} is missing")
    given = line.trim_prefix(start).split_text("; ").map(reason => copy reason)
    named = Set.of(given.first_items(5))
    expect reasons.has_all(named) and named.size == min(reasons.size, 5)
    rest: List<Text> = if reasons.size > 5 { ["and {reasons.size - 5} more"] } else { [] }
    expect given[named.size..] == rest
  }
}

test "with events or without, the watcher gives the model's site, and touches no other page" (
  rounds: [Bool; 4],
) with scenarios {
  set_time_limit(120s)
  with_files([("in/pages/.keep", "")], () => {
    var now = kitchens.any_kitchen()
    lay_out(Kitchen {}, now, true)
    process = start_watching()
    for has_events in rounds {
      before = copy now
      files = io.walk("site", _ => true)
      _ = kitchens.change_some(edit now)
      lines = after(process, () => {
        lay_out(before, now, has_events)
        if not has_events { wait(1m) }
      })

      (was, pages) = (before.site(), now.site())
      expect files_in("site").size == pages.size + 1  // It also has the marker.
      for page, text in pages { expect read_file("site/{page}") == text }
      expect_true_report(lines, before, now)
      for file in files {
        if was.has(file.name) and was.get(file.name) == pages.get(file.name) {
          expect io.stat(file.path) is some(stat)
            and stat.is_same_file(file.stat)
            and stat.modified == file.stat.modified
        }
      }
    }
  })
}

test "a list that wants the name of a file in pages/ is left out, and no other is" with scenarios {
  with_no_files(() => {
    result = build_with(
      sources: [
        ("parts/recipe.html", `{{ title }}`),
        ("pages/all.html", `{% each paged 1 %}{{ title }}{% end %}`),
        ("pages/all.3.html", "Mine"),
        ("pages/two.html", `{% each paged 2 %}{{ title }}{% end %}`),
        ("pages/two.3.html", "Mine too"),
        ("recipes/a.recipe", "title: A\ndate: 2027-01-01\n"),
        ("recipes/b.recipe", "title: B\ndate: 2027-01-01\n"),
        ("recipes/c.recipe", "title: C\ndate: 2027-01-01\n"),
      ],
      kept: [
        ("recipes/a.html", "A"),
        ("recipes/b.html", "B"),
        ("recipes/c.html", "C"),
        ("all.3.html", "Mine"),
        ("two.3.html", "Mine too"),
      ],
      written: [("two.2.html", "C"), ("two.html", "AB")],
    )
    expect result.exit_code == 1
      and result.stderr
        == "larder: all.3.html: pages/all.html would make it, but pages/ has that name\n"
  })
}

test "each page of a list knows its number and its neighbors, in a part too" with scenarios {
  with_no_files(() => {
    ids: List<Text> = ["a", "b", "c", "d", "e", "f", "g"]
    for at, id in ids {
      tags = if id == "e" { "tags: nuts\n" } else { "" }
      write_file(
        "in/recipes/{id}.recipe",
        "title: {id.upper_ascii()}\ndate: 2027-01-0{at + 1}\n{tags}",
      )
    }

    (top, nav) = (`{% page %}/{% pages %}`, `{% include nav.html %}`)
    result = build_with(
      sources: [
        ("parts/recipe.html", `{{ title }}`),
        (
          "parts/nav.html",
          `{% previous %}({{ item }}){% else %}(){% end %}{% next %}({{ item }}){% else %}(){% end %}`,
        ),
        (
          "pages/free.html",
          top + `:{% each -tags:nuts newest first 5 paged 2 %}{{ title }};{% end %}` + nav,
        ),
        (
          "pages/none.html",
          top + `:{% each tags:fish paged 2 %}{{ title }};{% else %}Nothing{% end %}` + nav,
        ),
        ("pages/plain.html", top + nav),
      ],
      kept: [
        ("recipes/a.html", "A"),
        ("recipes/b.html", "B"),
        ("recipes/c.html", "C"),
        ("recipes/d.html", "D"),
        ("recipes/e.html", "E"),
        ("recipes/f.html", "F"),
        ("recipes/g.html", "G"),
        ("free.html", "1/3:G;F;()(./free.2.html)"),
        ("free.2.html", "2/3:D;C;(./free.html)(./free.3.html)"),
        ("free.3.html", "3/3:B;(./free.2.html)()"),
        ("none.html", "1/1:Nothing()()"),
        ("plain.html", "1/1()()"),
      ],
      written: [],
    )
    expect result == CommandResult {}
  })
}

test "each value gets a page, which `slug` links to" with scenarios {
  with_no_files(() => {
    result = build_with(
      sources: [
        ("parts/recipe.html", `{% items tags %}{{ root }}tags/{% slug %}.html;{% end %}`),
        ("pages/tags/[tags].html", `{{ item }}:{% each tags:$item newest %}{{ title }};{% end %}`),
        (
          "pages/index.html",
          `{% values tags %}{{ item }}={% slug %}={% count tags:$item %};{% end %}`
            + `{% values diet %}x{% else %}none{% end %}`,
        ),
        ("recipes/a.recipe", "title: A\ndate: 2027-01-01\ntags: Soup, gluten free, soup\n"),
        (
          "recipes/b.recipe",
          "title: B\ndate: 2027-01-02\ntags: SOUP, Crème Brûlée!, Gluten  Free\n",
        ),
      ],
      kept: [
        (
          "index.html",
          "Crème Brûlée!=cr%C3%A8me-br%C3%BBl%C3%A9e=1;gluten free=gluten-free=2;Soup=soup=2;none",
        ),
        ("recipes/a.html", "../tags/soup.html;../tags/gluten-free.html;../tags/soup.html;"),
        ("tags/soup.html", "Soup:B;A;"),
        ("tags/gluten-free.html", "gluten free:B;A;"),
      ],
      written: [
        (
          "recipes/b.html",
          "../tags/soup.html;../tags/cr%C3%A8me-br%C3%BBl%C3%A9e.html;../tags/gluten-free.html;",
        ),
        ("tags/crème-brûlée.html", "Crème Brûlée!:B;"),
      ],
    )
    expect result.exit_code == 0 and result.stdout.lines().size == 2
  })
}

test "a build removes the pages of a value that went, and of a list that shrank" with scenarios {
  with_no_files(() => {
    for page in ["soup.3.html", "cold.html"] { write_file("site/tags/{page}", "E;") }
    result = build_with(
      sources: [
        ("parts/recipe.html", `{{ title }}`),
        (
          "pages/tags/[tags].html",
          `{% each tags:$item paged 2 %}{{ title }};{% end %}{% next %}{{ item }}{% end %}`,
        ),
        ("recipes/a.recipe", "title: A\ndate: 2027-01-01\ntags:\n- soup, soup 2\n"),
        ("recipes/b.recipe", soup("B", 2)),
        ("recipes/c.recipe", soup("C", 3)),
        ("recipes/d.recipe", soup("D", 4)),
      ],
      kept: [
        ("recipes/a.html", "A"),
        ("recipes/b.html", "B"),
        ("recipes/c.html", "C"),
        ("recipes/d.html", "D"),
        ("tags/soup.html", "A;B;../tags/soup.2.html"),
        ("tags/soup.2.html", "C;D;"),
      ],
      written: [("tags/soup-2.html", "A;")],
    )
    expect result.exit_code == 0
      and result.stdout.lines() == [
        "removed tags/soup.3.html: no source makes it",
        "removed tags/cold.html: no source makes it",
        "wrote tags/soup-2.html: it was missing from the site",
      ]
  })
}

test "each whole folder gets a page, unless I have my own for it" with scenarios {
  with_no_files(() => {
    result = build_with(
      sources: [
        ("parts/recipe.html", `{{ title }}`),
        (
          "pages/in/[folder].html",
          `{{ item }}:{% each folder:$item paged 1 %}{{ title }};{% end %}`,
        ),
        ("pages/in/soups.html", "Mine"),
        ("pages/in/[folder].xml", `{% count folder:$item %}`),
        ("recipes/soups/a.recipe", "title: A\ndate: 2027-01-01\n"),
        ("recipes/soups/cold/b.recipe", "title: B\ndate: 2027-01-02\n"),
        ("recipes/pies, tarts/c.recipe", "title: C\ndate: 2027-01-03\n"),
        ("recipes/d.recipe", "title: D\ndate: 2027-01-04\n"),
      ],
      kept: [
        ("recipes/soups/a.html", "A"),
        ("recipes/soups/cold/b.html", "B"),
        ("recipes/pies, tarts/c.html", "C"),
        ("recipes/d.html", "D"),
        ("in/soups.html", "Mine"),
        ("in/soups.xml", "2"),
        ("in/soups-cold.html", "soups/cold:B;"),
        ("in/pies-tarts.html", "pies, tarts:C;"),
      ],
      written: [("in/pies-tarts.xml", "1"), ("in/soups-cold.xml", "1")],
    )
    expect result.exit_code == 0 and result.stdout.lines().size == 2
  })
}

test "values and templates that clash are reported, as is a value with no slug" with scenarios {
  with_no_files(() => {
    (tags, course) = ("pages/tags/[tags].html", "pages/tags/[course].html")
    result = build_with(
      sources: [
        ("parts/recipe.html", `{{ title }}`),
        (tags, `{{ item }}`),
        (course, `{{ item }}`),
        (
          "recipes/a.recipe",
          "title: A\ndate: 2027-01-01\ntags: stir fry, ../../up, ../..\ncourse: lunch\n",
        ),
        ("recipes/b.recipe", "title: B\ndate: 2027-01-02\ntags: stir-fry, soup\ncourse: Soup\n"),
      ],
      kept: [("recipes/a.html", "A"), ("recipes/b.html", "B")],
      written: [("tags/lunch.html", "lunch"), ("tags/up.html", "../../up")],
    )
    clash = "it would be made by each of"
    expect result.exit_code == 1
      and result.stderr.lines() == [
        "larder: {tags}: \"../..\" gets no page, since its slug is empty or over 200 bytes",
        "larder: tags/soup.html: {clash} {course} for \"Soup\", {tags} for \"soup\"",
        "larder: tags/stir-fry.html: {clash} {tags} for \"stir fry\", {tags} for \"stir-fry\"",
      ]
  })
}

test "each misuse of `paged` is reported, and a broken page only takes its own list"
    with scenarios {
  with_no_files(() => {
    result = build_with(
      sources: [
        ("parts/recipe.html", `{{ title }}`),
        ("pages/zero.html", `{% each paged 0 %}{% end %}`),
        ("pages/twice.html", `{% each paged 1 %}{% end %}{% each paged 1 %}{% end %}`),
        ("pages/inside.html", `{% values tags %}{% each paged 1 %}{% end %}{% end %}`),
        ("pages/counted.html", `{% count paged 1 %}`),
        ("pages/x/[id].html", `{{ item }}`),
        (
          "pages/tags/[tags].html",
          `{% each tags:$item paged 1 %}{% if photo %}{% include absent.html %}{% end %}`
            + `{{ title }}{% end %}`,
        ),
        ("recipes/a.recipe", "title: A\ndate: 2027-01-01\ntags: soup, cold\n"),
        ("recipes/b.recipe", "title: B\ndate: 2027-01-02\ntags: soup\nphoto: b.jpg\n"),
      ],
      kept: [("recipes/a.html", "A"), ("recipes/b.html", "B")],
      written: [("tags/cold.html", "A")],
    )
    expect result.exit_code == 1 and result.stderr.lines().size == 6
    for name in ["zero", "twice", "inside", "counted", "x/[id]", "tags/[tags]"] {
      expect result.stderr.contains("larder: pages/{name}.html: ")
    }
  })
}

test "the watcher makes and removes a tag's pages as its recipes come and go" with scenarios {
  with_no_files(() => {
    write_file("in/parts/recipe.html", `{{ title }}`)
    write_file(
      "in/pages/tags/[tags].html",
      `{% each tags:$item oldest paged 2 %}{{ title }};{% end %}{% next %}more{% end %}`,
    )
    for at, id in ["a", "b", "c", "d"] {
      write_file("in/recipes/{id}.recipe", soup(id.upper_ascii(), at + 1))
    }

    process = start_watching()
    (e, soups_list) = ("recipes/e.recipe", "the search [tags:soup oldest]")
    expect after(process, () => write_file("in/{e}", "{soup("E", 5)}, cold")) == [
      "wrote recipes/e.html: {e} is new",
      "wrote tags/cold.html: the values of tags gained cold",
      "wrote tags/soup.2.html: {soups_list} gained {e} (new)",
      "wrote tags/soup.3.html: {soups_list} gained {e} (new)",
    ]
    expect tag_pages() == "cold=E; soup.2=C;D;more soup.3=E; soup=A;B;more"

    expect after(process, () => write_file("in/pages/tags/cold.html", "Mine"))
      == ["wrote tags/cold.html: pages/tags/cold.html is new"]
    expect read_file("site/tags/cold.html") == "Mine"
    expect after(process, () => remove_file("in/pages/tags/cold.html"))
      == ["wrote tags/cold.html: pages/tags/cold.html is gone"]

    lost_a = "{soups_list} lost recipes/a.recipe (gone)"
    expect after(process, () => remove_file("in/recipes/a.recipe")) == [
      "removed tags/soup.3.html: {lost_a}",
      "removed recipes/a.html: recipes/a.recipe is gone",
      "wrote tags/soup.2.html: {lost_a}",
      "wrote tags/soup.html: {lost_a}",
    ]
    expect tag_pages() == "cold=E; soup.2=D;E; soup=B;C;more"

    expect after(process, () => write_file("in/{e}", "{soup("E", 0)}, cold")) == [
      "removed tags/cold.html: the values of tags lost cold; the search [tags:cold oldest] lost {e} (broken)",
      "removed recipes/e.html: {e} is broken",
      "wrote tags/soup.2.html: {soups_list} lost {e} (broken)",
    ]
    expect tag_pages() == "soup.2=D; soup=B;C;more"
  })
}

fn tag_pages() -> Text {
  pages = files_in("site/tags")
  pages.keys()
    .sorted()
    .map(name => "{name.trim_suffix(".html")}={pages[name].utf8_lossy()}")
    .join(" ")
}

test "a value's page takes the place of a folder that it had clashed with" with scenarios {
  in_kitchen(() => {
    write_file("in/pages/[tags].html", `{{ item }}`)
    write_file("in/pages/soup.html/a.css", "")
    expect run_command("build in site").exit_code == 1

    remove_file("in/pages/soup.html/a.css")
    expect run_command("build in site").stdout.lines() == [
      "removed soup.html/a.css: no source makes it",
      "wrote soup.html: the site had another version",
    ]
    expect_site_to_match_a_rebuild()
  })
}

test "an empty folder in pages/ doesn't clash" with scenarios {
  in_kitchen(() => {
    write_file("in/pages/[tags].html", `{% each tags:$item paged 2 %}{{ title }};{% end %}`)
    empty: Text = each("soup.html", "soup.2.html", "soup.html/below")
    io.make_folders(system.any_path("in/pages/{empty}"))
    expect run_command("build in site").exit_code == 0
    expect read_file("site/soup.html") == "Leek;Onion;" and read_file("site/soup.2.html") == "Pea;"
  })
}

test "extras follow what's found, newest first and then by path" with scenarios {
  with_no_files(() => {
    result = build_with(
      sources: [
        ("parts/recipe.html", `{{ title }}`),
        ("recipes/leek.recipe", "title: Leek\ndate: 2027-01-06\ntags: soup\n"),
        ("recipes/ajo.recipe", "title: Ajo\ndate: 2027-01-01\ntags: soup\n"),
        ("recipes/dal.recipe", "title: Dal\ndate: 2027-01-05\ntags: dinner\n"),
        ("recipes/bread.recipe", "title: Bread\ndate: 2027-01-05\n"),
        ("recipes/cake.recipe", "title: Cake\ndate: 2027-01-03\ntags: sweet\n"),
        ("pages/four.html", `{% each tags:soup alphabetical fill 4 %}{{ title }};{% end %}`),
        ("pages/oldest.html", `{% each fill 3 tags:sweet oldest %}{{ title }};{% end %}`),
        ("pages/pies.html", `{% each tags:pie fill 1 %}{{ title }};{% else %}none{% end %}`),
      ],
      kept: [
        ("recipes/leek.html", "Leek"),
        ("recipes/ajo.html", "Ajo"),
        ("recipes/dal.html", "Dal"),
        ("recipes/bread.html", "Bread"),
        ("recipes/cake.html", "Cake"),
        ("four.html", "Ajo;Leek;Bread;Dal;"),
        ("oldest.html", "Cake;Leek;Bread;"),
        ("pies.html", "Leek;"),
      ],
      written: [],
    )
    expect result == CommandResult {}
  })
}

test "`fill` never shortens a list, and `first` limits the whole of it" with scenarios {
  with_no_files(() => {
    result = build_with(
      sources: [
        ("parts/recipe.html", `{{ title }}`),
        ("recipes/leek.recipe", "title: Leek\ndate: 2027-01-06\ntags: soup\n"),
        ("recipes/ajo.recipe", "title: Ajo\ndate: 2027-01-01\ntags: soup\n"),
        ("recipes/dal.recipe", "title: Dal\ndate: 2027-01-05\ntags: dinner\n"),
        ("recipes/bread.recipe", "title: Bread\ndate: 2027-01-05\n"),
        ("recipes/cake.recipe", "title: Cake\ndate: 2027-01-03\ntags: sweet\n"),
        ("pages/enough.html", `{% each tags:soup fill 1 %}{{ title }};{% end %}`),
        ("pages/exact.html", `{% each tags:soup newest fill 2 %}{{ title }};{% end %}`),
        ("pages/limited.html", `{% each tags:sweet fill 4 first 2 %}{{ title }};{% end %}`),
        ("pages/roomy.html", `{% each tags:sweet first 4 fill 2 %}{{ title }};{% end %}`),
        ("pages/all.html", `{% each tags:dinner fill 9 %}{{ title }};{% end %}`),
      ],
      kept: [
        ("recipes/leek.html", "Leek"),
        ("recipes/ajo.html", "Ajo"),
        ("recipes/dal.html", "Dal"),
        ("recipes/bread.html", "Bread"),
        ("recipes/cake.html", "Cake"),
        ("enough.html", "Ajo;Leek;"),
        ("exact.html", "Leek;Ajo;"),
        ("limited.html", "Cake;Leek;"),
        ("roomy.html", "Cake;Leek;"),
        ("all.html", "Dal;Leek;Bread;Cake;Ajo;"),
      ],
      written: [],
    )
    expect result == CommandResult {}
  })
}

test "with `others`, the recipe at hand isn't an extra" with scenarios {
  with_no_files(() => {
    result = build_with(
      sources: [
        (
          "parts/recipe.html",
          `{% each folder:$folder others newest first 2 fill 2 %}{{ title }};{% else %}none{% end %}`,
        ),
        ("recipes/soups/ajo.recipe", "title: Ajo\ndate: 2027-01-01\n"),
        ("recipes/soups/leek.recipe", "title: Leek\ndate: 2027-01-02\n"),
        ("recipes/mains/dal.recipe", "title: Dal\ndate: 2027-01-04\n"),
        ("recipes/toast.recipe", "title: Toast\ndate: 2027-01-03\n"),
      ],
      kept: [
        ("recipes/soups/ajo.html", "Leek;Dal;"),
        ("recipes/soups/leek.html", "Ajo;Dal;"),
        ("recipes/mains/dal.html", "Toast;Leek;"),
        ("recipes/toast.html", "Dal;Leek;"),
      ],
      written: [],
    )
    expect result == CommandResult {}
  })
}

test "a new recipe changes just the lists that it tops up" with scenarios {
  with_no_files(() => {
    result = build_with(
      sources: [
        ("parts/recipe.html", `{{ title }}`),
        ("recipes/leek.recipe", "title: Leek\ndate: 2027-01-01\ntags: soup, dinner\n"),
        ("recipes/dal.recipe", "title: Dal\ndate: 2027-01-02\ntags: dinner\n"),
        ("pages/short.html", `{% each tags:soup fill 2 %}{{ title }};{% end %}`),
        ("pages/full.html", `{% each tags:dinner fill 2 %}{{ title }};{% end %}`),
        (
          "pages/alone.html",
          `{% recipe leek %}{% each tags:soup others fill 3 %}{{ title }};{% else %}none{% end %}{% end %}`,
        ),
      ],
      kept: [
        ("recipes/leek.html", "Leek"),
        ("recipes/dal.html", "Dal"),
        ("short.html", "Leek;Dal;"),
        ("full.html", "Dal;Leek;"),
        ("alone.html", "Dal;"),
      ],
      written: [],
    )
    expect result == CommandResult {}

    write_file("in/recipes/pie.recipe", "title: Pie\ndate: 2027-01-09\n")
    expect run_command("build in site") == CommandResult {
      stdout: "wrote alone.html: the site had another version\n"
        + "wrote recipes/pie.html: it was missing from the site\n"
        + "wrote short.html: the site had another version\n",
    }

    expect read_file("site/short.html") == "Leek;Pie;"
      and read_file("site/alone.html") == "Pie;Dal;"
    expect files_in("site").size == 7
  })
}

test "each misuse of `fill` is reported, and a broken recipe is no extra" with scenarios {
  with_no_files(() => {
    result = build_with(
      sources: [
        ("parts/recipe.html", `{{ title }}`),
        ("recipes/leek.recipe", "title: Leek\ndate: 2027-01-01\ntags: soup\n"),
        ("recipes/undated.recipe", "title: Undated\n"),
        ("pages/zero.html", `{% each fill 0 %}{{ title }};{% end %}`),
        ("pages/bare.html", `{% each tags:soup fill %}{{ title }};{% end %}`),
        ("pages/word.html", `{% each fill three %}{{ title }};{% end %}`),
        ("pages/twice.html", `{% each fill 2 fill 3 %}{{ title }};{% end %}`),
        ("pages/counted.html", `{% count tags:soup fill 3 %}`),
        ("pages/paged.html", `{% each fill 3 paged 2 %}{{ title }};{% end %}`),
        (
          "pages/lonely.html",
          `{% recipe leek %}{% each others fill 3 %}{{ title }};{% else %}none{% end %}{% end %}`,
        ),
      ],
      kept: [("recipes/leek.html", "Leek"), ("lonely.html", "none")],
      written: [],
    )
    expect result.exit_code == 1 and result.stdout == "" and result.stderr.lines().size == 7
    for name in ["zero", "bare", "word", "twice", "counted", "paged"] {
      expect result.stderr.contains("larder: pages/{name}.html: ")
    }
  })
}

test "the watcher keeps a list's extras up to date, and names those that came or went"
    with scenarios {
  with_no_files(() => {
    write_file("in/parts/recipe.html", `{{ title }}`)
    write_file("in/pages/box.html", `{% each tags:soup fill 2 %}{{ title }};{% end %}`)
    write_file("in/recipes/leek.recipe", soup("Leek", each(1, 3, 6)))
    write_file("in/recipes/bread.recipe", recipe_text("Bread", 2))
    write_file("in/recipes/dal.recipe", recipe_text("Dal", 4))
    process = start_watching()
    expect read_file("site/box.html") == "Leek;Dal;"

    expect after(process, () => write_file("in/recipes/cake.recipe", recipe_text("Cake", 3)))
      == ["wrote recipes/cake.html: recipes/cake.recipe is new"]

    expect after(process, () => remove_file("in/recipes/dal.recipe")) == [
      "removed recipes/dal.html: recipes/dal.recipe is gone",
      "wrote box.html: the search for extras [newest fill 2] gained recipes/cake.recipe (next in line) and lost recipes/dal.recipe (gone)",
    ]
    expect read_file("site/box.html") == "Leek;Cake;"

    expect after(process, () => write_file("in/recipes/bread.recipe", soup("Bread", 2)))
      == ["wrote box.html: the search [tags:soup] gained recipes/bread.recipe (now matches)"]
    expect read_file("site/box.html") == "Bread;Leek;"

    expect after(process, () => write_file("in/recipes/pie.recipe", recipe_text("Pie", 9)))
      == ["wrote recipes/pie.html: recipes/pie.recipe is new"]
  })
}
