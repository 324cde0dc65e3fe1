// These tests run the real main on a simulated machine.
import server/scenarios {
  CommandResult, check_concurrent, main_host, read_file, remove_file, run_command, write_file,
}

const kitchen: [(Str, [u8])] = [
  ("in/parts/recipe.html", `<h1>{{ title }}</h1>{{ body }}`),
  ("in/pages/soups.html", `{% each tags:soup newest first 2 %}{{ title }} {% end %}`),
  ("in/pages/safe.html", `{% each tags:dinner -tags:nuts %}{{ title }} {% else %}None{% end %}`),
  ("in/recipes/leek.recipe", "title: Leek\ndate: 2027-01-03\ntags: soup"),
  ("in/recipes/pea.recipe", "title: Pea\ndate: 2027-01-02\ntags: soup"),
  ("in/recipes/old/onion.recipe", "title: Onion\ndate: 2027-01-01\ntags: soup"),
]

fn in_kitchen(scene: fn()) { scenarios.run(main, autostart: false, files: kitchen, scene) }

fn files_in(folder: Str) -> Map<Text, List<u8>> {
  var found = Map<Text, List<u8>>()
  for path, contents in main_host().edit_disk(disk => copy disk.files) {
    if path.strip_prefix("{folder}/") is some(below) { found[below] = contents }
  }

  found
}

fn expect_site_to_match_a_rebuild() {
  expect run_command("build in fresh").exit_code == 0
  expect files_in("site") == files_in("fresh") and files_in("site").has("soups.html")
}

test "a build writes only what differs, and says why" with scenarios {
  in_kitchen(() => {
    expect run_command("build in site").stdout.lines().size == 5
    expect read_file("site/soups.html") == "Leek Pea " and read_file("site/safe.html") == "None"
    expect run_command("build in site") == CommandResult {}

    remove_file("in/recipes/leek.recipe")
    remove_file("site/safe.html")
    expect run_command("build in site").stdout.lines() == [
      "removed recipes/leek.html: no source makes it",
      "wrote safe.html: it was missing from the site",
      "wrote soups.html: the site had another version",
    ]
    expect read_file("site/soups.html") == "Pea Onion "
  })
}

test "a mistake in a source gives 1, and the rest is still built" with scenarios {
  in_kitchen(() => {
    write_file("in/recipes/leek.recipe", "title: Leek")
    result = run_command("build in site")
    expect result.exit_code == 1
      and result.stderr == "larder: recipes/leek.recipe: it has no date\n"
    expect read_file("site/soups.html") == "Pea Onion "
  })
}

fn refusal(message: Str) -> CommandResult {
  CommandResult { exit_code: 2, stderr: "larder: {message}\n" }
}

test "the wrong folders are refused, and nothing is changed" with scenarios {
  in_kitchen(() => {
    write_file("mine/letter.txt", "Dear")
    before = files_in("in")
    overlap = refusal("the site and its sources can't be inside one another")
    expect run_command("build in in") == overlap and run_command("build in .") == overlap
    expect run_command("build in in/pages/site") == overlap
    expect run_command("build typo site") == refusal("typo: no such file or folder")
    expect run_command("build mine site") == refusal("the source folder has no recipes/ or pages/")
    expect run_command("build in mine")
      == refusal("the site's folder has other files, so name a new or empty one")
    expect files_in("in") == before and files_in("mine").size == 1 and files_in("site").is_empty()

    expect run_command("build in in/site").exit_code == 0
  })
}

test "a page that can't be written doesn't hold up the others" with scenarios {
  in_kitchen(() => {
    main_host().edit_disk(disk => { disk.denied = ["site/safe.html"] })
    expect run_command("build in site").exit_code == 2
    expect read_file("site/soups.html") == "Leek Pea "
  })
}

test "two builds at once act as if one ran after the other" with scenarios {
  set_time_limit(120s)
  in_kitchen(() => check_concurrent("build in site", "build in site", busy: ["another larder"]))
}

fn change_the_soups() {
  remove_file("in/recipes/old/onion.recipe")
  write_file("in/recipes/new/miso.recipe", "title: Miso\ndate: 2027-01-04\ntags: soup")
}

test "after a kill, a power cut or a failing disk, the next build mends the site" with scenarios {
  in_kitchen(() => {
    expect run_command("build in site").exit_code == 0
    change_the_soups()
    _ = simulate(() => run_command("build in site"))
    expect run_command("build in site").exit_code == 0
    expect_site_to_match_a_rebuild()
  })
}

test "a kill, a power cut or a failing disk never leaves half a page" with scenarios {
  in_kitchen(() => {
    expect run_command("build in site").exit_code == 0
    change_the_soups()
    _ = simulate(() => run_command("build in site"))
    expect read_file("site/soups.html") is some("Leek Pea " | "Miso Leek ")
  })
}
