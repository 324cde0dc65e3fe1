// These tests run the real main on a simulated machine. Those in commands/ share their helpers.
import file_details
import io
import system
import server/scenarios {
  CommandResult, HostProcess, check_concurrent, main_host, read_file, remove_file, run_command,
  start_command, wait, write_file,
}
import ./kitchens
import ./model { Kitchen }
import ./true_reasons

pub fn with_no_files(scene: fn()) { scenarios.run(main, autostart: false, scene) }

pub fn with_files(files: [(Str, [u8])], scene: fn()) {
  scenarios.run(main, autostart: false, files: files, scene)
}

const kitchen: [(Str, [u8])] = [
  ("in/parts/recipe.html", `<h1>{{ title }}</h1>{{ body }}`),
  ("in/pages/soups.html", `{% each tags:soup newest first 2 %}{{ title }} {% end %}`),
  ("in/pages/safe.html", `{% each tags:dinner -tags:nuts %}{{ title }} {% else %}None{% end %}`),
  ("in/recipes/leek.recipe", "title: Leek\ndate: 2027-01-03\ntags: soup"),
  ("in/recipes/pea.recipe", "title: Pea\ndate: 2027-01-02\ntags: soup"),
  ("in/recipes/old/onion.recipe", "title: Onion\ndate: 2027-01-01\ntags: soup"),
]

pub fn in_kitchen(scene: fn()) { with_files(kitchen, scene) }

pub fn change_the_soups() {
  remove_file("in/recipes/old/onion.recipe")
  write_file("in/recipes/new/miso.recipe", "title: Miso\ndate: 2027-01-04\ntags: soup")
}

const example = embed "../example/"

pub fn in_example(scene: fn()) {
  with_no_files(() => {
    for (name, contents) in example { write_file("in/{name}", contents) }
    scene()
  })
}

pub fn titles(search: Str) -> Text { "\{% each {search} %}\{\{ title }};\{% end %}" }

// Builds a site that already has `kept`, and checks that it then has just those and `written`.
pub fn build_with(
  sources: [(Str, Str)],
  kept: [(Str, Str)],
  written: [(Str, Str)],
) -> CommandResult {
  write_file("site/.larder", marker)
  for (path, text) in sources { write_file("in/{path}", text) }
  for (page, text) in kept { write_file("site/{page}", text) }

  result = run_command("build in site")
  expect lines_of(result.stdout).filter(line => line.starts_with("wrote "))
    == written.map(((page, _)) => "wrote {page}: it was missing from the site")
  expect files_in("site").size == kept.size + written.size + 1  // It also has the marker.
  for (page, text) in kept + written { expect read_file("site/{page}") == text }
  result
}

// Starts a watcher, and lets it finish its first sweep.
pub fn start_watching() -> HostProcess {
  process = start_command("watch in site")
  wait(2s)
  process
}

// Returns what the watcher prints in the two seconds after a change, long before the next sweep.
pub fn after(process: HostProcess, change: fn()) -> List<Text> {
  seen = process.stdout().size
  change()
  wait(2s)
  lines_of(process.stdout()[seen..])
}

// Many rules hold however the site is kept up to date, so their tests try both ways.
pub type Way = building | watching
pub data Upkeep { watcher: HostProcess? }

// Brings the site up to date for the first time.
pub fn start_upkeep(way: Way) -> Upkeep {
  if way is :watching { return Upkeep { watcher: start_watching() } }
  expect run_command("build in site").exit_code == 0
  Upkeep { watcher: none }
}

// Runs another build, or waits for the watcher. A watcher's result has the reasons that it gave
// meanwhile, but all its complaints, since it only makes each one once.
pub fn Upkeep.catch_up(self, patience: Duration) -> CommandResult {
  watcher = @watcher else return run_command("build in site")
  seen = watcher.stdout().size
  wait(patience)
  CommandResult {
    exit_code: watcher.exit_code() else 0,
    stdout: watcher.stdout()[seen..],
    stderr: watcher.stderr(),
  }
}

pub fn lines_of(text: Str) -> List<Text> { text.lines().map(line => copy line) }

pub fn refusal(message: Str) -> CommandResult {
  CommandResult { exit_code: 2, stderr: "larder: {message}\n" }
}

pub const still_refused =
  "larder: the site's folder has other files, so name a new or empty one (will try again)\n"

pub const marker = "larder removes other files from this folder.\n"

pub fn files_in(folder: Str) -> Map<Text, List<u8>> {
  var found = Map<Text, List<u8>>()
  for path, contents in main_host().edit_disk(disk => copy disk.files) {
    if path.strip_prefix("{folder}/") is some(below) { found[below] = contents }
  }

  found
}

pub fn tree_of(place: Str) -> (List<Text>, Map<Text, List<u8>>) {
  (io.walk(system.any_path(place), _ => true).map(entry => entry.name), files_in(place))
}

pub fn expect_site_to_match_a_rebuild() {
  expect run_command("build in fresh").exit_code == 0
  expect files_in("site") == files_in("fresh") and files_in("site").has("soups.html")
}

// Makes the source folder hold `now`. A change that's made on the fake disk itself has no event.
pub fn lay_out(before: Kitchen, now: Kitchen, has_events: Bool) {
  for path in Set.of(before.files.keys() + now.files.keys()) {
    text = now.files.get(path)?.text
    if text == before.files.get(path)?.text { continue }
    file = "in/{path}"
    match (text, has_events) {
      (some(contents), true) => write_file(file, contents)
      (none, true) => remove_file(file)
      (some(contents), false) =>
        main_host().edit_disk(disk => { disk.files[file] = copy contents.bytes })
      (none, false) => main_host().edit_disk(disk => { _ = disk.files.swap_remove(file) })
    }
  }
}

test "a build writes only what differs, and says why" with scenarios {
  in_kitchen(() => {
    expect run_command("build in site").stdout.lines().size == 5
    expect read_file("site/soups.html") == "Leek Pea " and read_file("site/safe.html") == "None"
    expect run_command("build in site") == CommandResult {}

    remove_file("in/recipes/leek.recipe")
    remove_file("site/safe.html")
    expect run_command("build in site").stdout.lines() == [
      "removed recipes/leek.html: no source makes it",
      "wrote safe.html: it was missing from the site",
      "wrote soups.html: the site had another version",
    ]
    expect read_file("site/soups.html") == "Pea Onion "
  })
}

test "a mistake in a source gives 1, and the rest is still built" with scenarios {
  in_kitchen(() => {
    write_file("in/recipes/leek.recipe", "title: Leek")
    result = run_command("build in site")
    expect result.exit_code == 1
      and result.stderr == "larder: recipes/leek.recipe: it has no date\n"
    expect read_file("site/soups.html") == "Pea Onion "
  })
}

test "wherever a link is and leads, it's reported, and the site is as if it weren't there"
    with scenarios {
  set_time_limit(120s)
  in_kitchen(() => {
    place: Text = each("recipes", "pages", "parts", "recipes/old", "parts/recipe.html")
    link = system.any_path("in/{place}")
    io.remove_tree(link)
    _ = run_command("build in fresh")

    write_file("shared/file", "")
    target: Text = each(".", "../shared", "/nowhere", "nowhere", place)
    file_details.make_symlink(system.any_path(target), link)
    result = run_command("build in site")
    expect result.exit_code == 1
      and result.stderr.contains("larder: {place}: it's a link or a special file\n")
    expect files_in("site") == files_in("fresh")
  })
}

test "two builds at once act as if one ran after the other" with scenarios {
  set_time_limit(120s)
  in_kitchen(() => check_concurrent("build in site", "build in site", busy: ["another larder"]))
}

test "after a kill, a power cut or a failing disk, the next build mends the site" with scenarios {
  in_kitchen(() => {
    expect run_command("build in site").exit_code == 0
    change_the_soups()
    _ = simulate(() => run_command("build in site"))
    expect run_command("build in site").exit_code == 0
    expect_site_to_match_a_rebuild()
  })
}

test "a kill, a power cut or a failing disk never leaves half a page" with scenarios {
  in_kitchen(() => {
    expect run_command("build in site").exit_code == 0
    change_the_soups()
    if each(false, true) { file_details.chmod("site/soups.html", 0) }
    _ = simulate(() => run_command("build in site"))
    expect read_file("site/soups.html") is some("Leek Pea " | "Miso Leek ")
  })
}

const soups = "wrote soups.html: the search [tags:soup newest first 2]"

test "the watcher rewrites just the pages whose answers changed" with scenarios {
  in_kitchen(() => {
    process = start_watching()
    satay = "title: Satay\ndate: 2027-01-05\ntags: dinner"
    expect after(process, () => write_file("in/recipes/satay.recipe", "{satay}, nuts"))
      == ["wrote recipes/satay.html: recipes/satay.recipe is new"]
    expect after(process, () => write_file("in/recipes/satay.recipe", satay)) == [
      "wrote safe.html: the search [tags:dinner -tags:nuts] gained recipes/satay.recipe (now matches)",
    ]
    expect after(process, () => remove_file("in/recipes/pea.recipe")) == [
      "removed recipes/pea.html: recipes/pea.recipe is gone",
      "{soups} gained recipes/old/onion.recipe (next in line) and lost recipes/pea.recipe (gone)",
    ]
    expect after(process, () => write_file("in/recipes/satay.recipe", satay)).is_empty()
    expect after(process, () => wait(5m)).is_empty() and process.stderr() == ""
    expect_site_to_match_a_rebuild()

    expect run_command("build in site") == refusal("another larder is writing this site")
    process.signal(:term)
    expect process.wait_for_exit(1s) == 143
  })
}

test "a sweep finds a change that had no event, and damage to the site" with scenarios {
  in_kitchen(() => {
    process = start_watching()
    expect after(process, () => {
      main_host().edit_disk(disk => { _ = disk.files.swap_remove("in/recipes/leek.recipe") })
      write_file("site/safe.html", "Oops")
    }).is_empty()

    expect after(process, () => wait(1m)) == [
      "removed recipes/leek.html: recipes/leek.recipe is gone",
      "wrote safe.html: the site had another version",
      "{soups} gained recipes/old/onion.recipe (next in line) and lost recipes/leek.recipe (gone)",
    ]
    expect_site_to_match_a_rebuild()
  })
}

test "a system with no watches to spare still gets sweeps" with scenarios {
  in_kitchen(() => {
    main_host().edit_disk(disk => { disk.max_watches = 1 })
    process = start_watching()
    change_the_soups()
    wait(3m)
    expect process.stderr().lines() is [only] and only.contains("can't watch")
    expect_site_to_match_a_rebuild()
  })
}

test "whatever fails while it watches, the site settles to a full rebuild" with scenarios {
  set_time_limit(120s)
  in_kitchen(() => {
    process = start_watching()
    simulate(() => {
      change_the_soups()
      wait(2s)
    })

    if process.exit_code() is not none { _ = start_watching() }
    wait(2m)
    expect_site_to_match_a_rebuild()
  })
}

test "a source that never stops changing doesn't hold up the site" with scenarios {
  in_kitchen(() => {
    _ = start_watching()
    change_the_soups()
    for tick in 0..100 {
      write_file("in/parts/clock", "{tick}")
      wait(20ms)
    }

    expect read_file("site/soups.html") == "Miso Leek "
  })
}

// Checks that just the pages that differ were reported, each with what was done and why.
fn expect_true_report(lines: [Text], before: Kitchen, now: Kitchen) {
  changes = true_reasons.of_site(before, now)
  expect lines.size == changes.size
  for page, reasons in changes {
    start = "{if now.site().has(page) { "wrote" } else { "removed" }} {page}: "
    line = lines.first_where(each => each.starts_with(start)) else panic("{start} is missing")
    given = line.trim_prefix(start).split_text("; ").map(reason => copy reason)
    named = Set.of(given.first_items(5))
    expect reasons.has_all(named) and named.size == min(reasons.size, 5)
    rest: List<Text> = if reasons.size > 5 { ["and {reasons.size - 5} more"] } else { [] }
    expect given[named.size..] == rest
  }
}

test "with events or without, the watcher gives the model's site, and touches no other page" (
  rounds: [Bool; 4],
) with scenarios {
  set_time_limit(120s)
  with_files([("in/pages/.keep", "")], () => {
    var now = kitchens.any_kitchen()
    lay_out(Kitchen {}, now, true)
    process = start_watching()
    for has_events in rounds {
      before = copy now
      files = io.walk("site", _ => true)
      _ = kitchens.change_some(edit now)
      lines = after(process, () => {
        lay_out(before, now, has_events)
        if not has_events { wait(1m) }
      })

      (was, pages) = (before.site(), now.site())
      expect files_in("site").size == pages.size + 1  // It also has the marker.
      for page, text in pages { expect read_file("site/{page}") == text }
      expect_true_report(lines, before, now)
      for file in files {
        if was.has(file.name) and was.get(file.name) == pages.get(file.name) {
          expect io.stat(file.path) is some(stat)
            and stat.is_same_file(file.stat)
            and stat.modified == file.stat.modified
        }
      }
    }
  })
}
