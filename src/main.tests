// Runs the real main on a simulated machine. The tests that do so are in commands/, by subject, and
// these are the helpers that they share.
import io
import system
import server/scenarios {
  CommandResult, HostProcess, main_host, read_file, remove_file, run_command, start_command, wait,
  write_file,
}
import ./model { Kitchen }

pub fn with_no_files(scene: fn()) { scenarios.run(main, autostart: false, scene) }

pub fn with_files(files: [(Str, [u8])], scene: fn()) {
  scenarios.run(main, autostart: false, files: files, scene)
}

const kitchen: [(Str, [u8])] = [
  ("in/parts/recipe.html", `<h1>{{ title }}</h1>{{ body }}`),
  ("in/pages/soups.html", `{% each tags:soup newest first 2 %}{{ title }} {% end %}`),
  ("in/pages/safe.html", `{% each tags:dinner -tags:nuts %}{{ title }} {% else %}None{% end %}`),
  ("in/recipes/leek.recipe", "title: Leek\ndate: 2027-01-03\ntags: soup"),
  ("in/recipes/pea.recipe", "title: Pea\ndate: 2027-01-02\ntags: soup"),
  ("in/recipes/old/onion.recipe", "title: Onion\ndate: 2027-01-01\ntags: soup"),
]

pub fn in_kitchen(scene: fn()) { with_files(kitchen, scene) }

pub fn change_the_soups() {
  remove_file("in/recipes/old/onion.recipe")
  write_file("in/recipes/new/miso.recipe", "title: Miso\ndate: 2027-01-04\ntags: soup")
}

const example = embed "../example/"

pub fn in_example(scene: fn()) {
  with_no_files(() => {
    for (name, contents) in example { write_file("in/{name}", contents) }
    scene()
  })
}

pub fn retype(path: Str, was: Str, now: Str) {
  text = read_file(path) else panic("{path} is missing")
  expect text.contains(was)
  write_file(path, text.replace(was, now))
}

pub fn titles(search: Str) -> Text { "\{% each {search} %}\{\{ title }};\{% end %}" }

// Builds a site that already has `kept`, and checks that it then has just those and `written`.
pub fn build_with(
  sources: [(Str, Str)],
  kept: [(Str, Str)],
  written: [(Str, Str)],
) -> CommandResult {
  write_file("site/.larder", marker)
  for (path, text) in sources { write_file("in/{path}", text) }
  for (page, text) in kept { write_file("site/{page}", text) }

  result = run_command("build in site")
  expect lines_of(result.stdout).filter(line => line.starts_with("wrote "))
    == written.map(((page, _)) => "wrote {page}: it was missing from the site")
  expect files_in("site").size == kept.size + written.size + 1  // It also has the marker.
  for (page, text) in kept + written { expect read_file("site/{page}") == text }
  result
}

// Starts a watcher, and lets it finish its first sweep.
pub fn start_watching() -> HostProcess {
  process = start_command("watch in site")
  wait(2s)
  process
}

// Returns what the watcher prints in the two seconds after a change, long before the next sweep.
pub fn after(process: HostProcess, change: fn()) -> List<Text> {
  seen = process.stdout().size
  change()
  wait(2s)
  lines_of(process.stdout()[seen..])
}

// Many rules hold however the site is kept up to date, so their tests try both ways.
pub type Way = building | watching
pub data Upkeep { watcher: HostProcess? }

// Brings the site up to date for the first time.
pub fn start_upkeep(way: Way) -> Upkeep {
  if way is :watching { return Upkeep { watcher: start_watching() } }
  expect run_command("build in site").exit_code == 0
  Upkeep { watcher: none }
}

// Runs another build, or waits for the watcher. A watcher's result has the reasons that it gave
// meanwhile, but all its complaints, since it only makes each one once.
pub fn Upkeep.catch_up(self, patience: Duration) -> CommandResult {
  watcher = @watcher else return run_command("build in site")
  seen = watcher.stdout().size
  wait(patience)
  CommandResult {
    exit_code: watcher.exit_code() else 0,
    stdout: watcher.stdout()[seen..],
    stderr: watcher.stderr(),
  }
}

pub fn lines_of(text: Str) -> List<Text> { text.lines().map(line => copy line) }

pub fn refusal(message: Str) -> CommandResult {
  CommandResult { exit_code: 2, stderr: "larder: {message}\n" }
}

pub const still_refused =
  "larder: the site's folder has other files, so name a new or empty one (will try again)\n"

pub const marker = "larder removes other files from this folder.\n"

pub fn files_in(folder: Str) -> Map<Text, List<u8>> {
  var found = Map<Text, List<u8>>()
  for path, contents in main_host().edit_disk(disk => copy disk.files) {
    if path.strip_prefix("{folder}/") is some(below) { found[below] = contents }
  }

  found
}

pub fn tree_of(place: Str) -> (List<Text>, Map<Text, List<u8>>) {
  (io.walk(system.any_path(place), _ => true).map(entry => entry.name), files_in(place))
}

pub fn expect_site_to_match_a_rebuild() {
  expect run_command("build in fresh").exit_code == 0
  expect files_in("site") == files_in("fresh") and files_in("site").has("soups.html")
}

// Makes the source folder hold `now`. A change that's made on the fake disk itself has no event.
pub fn lay_out(before: Kitchen, now: Kitchen, has_events: Bool) {
  for path in Set.of(before.files.keys() + now.files.keys()) {
    text = now.files.get(path)?.text
    if text == before.files.get(path)?.text { continue }
    file = "in/{path}"
    match (text, has_events) {
      (some(contents), true) => write_file(file, contents)
      (none, true) => remove_file(file)
      (some(contents), false) =>
        main_host().edit_disk(disk => { disk.files[file] = copy contents.bytes })
      (none, false) => main_host().edit_disk(disk => { _ = disk.files.swap_remove(file) })
    }
  }
}
