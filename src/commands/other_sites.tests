// A folder inside the site that has a .larder is another site, and is left alone.
import file_details
import io
import sim { one_of }
import system
import server/scenarios {
  CommandResult, main_host, read_file, remove_file, run_command, start_command, wait, write_file,
}
import ../main {
  Way, change_the_soups, files_in, in_kitchen, lines_of, marker, refusal, start_upkeep,
  start_watching, tree_of, with_files,
}
import ../relative_paths

// Gives another site the names that the outer one uses too. Returns all that it then has.
fn make_inner_site(place: Str) -> (List<Text>, Map<Text, List<u8>>) {
  for above in relative_paths.folders_above("{place}/") {
    if read_file(above) is not none { remove_file(above) }
  }

  write_file("{place}/.larder", marker)
  for name in [".git/HEAD", "0", "leek.html", "onion.html", "old/onion.html"] {
    write_file("{place}/{name}", "<h1>Leek</h1>")
  }

  io.make_folders(system.any_path("{place}/empty"))
  tree_of(place)
}

// Puts anything at all under the name .larder.
fn make_any_marker(place: Str, contents: [u8]) {
  path = "{place}/.larder"
  remove_file(path)
  match Sim.below(6) {
    0 => write_file(path, contents)
    1 => write_file(path, concat([marker.trim(), contents]))
    2 => write_file("{path}/stock", contents)
    3 => io.make_folders(system.any_path(path))
    4 => file_details.make_symlink("../.larder", system.any_path(path))
    else => file_details.make_symlink("nowhere", system.any_path(path))
  }

  if read_file(path) is not none and Sim.below(3) == 0 {
    file_details.chmod(system.any_path(path), 0)
  }
}

test "a site inside another is left alone, even if a page would go there" with scenarios {
  files: [(Str, [u8])] = [
    ("in/pages/index.html", "Hello"),
    ("site/.larder", marker),
    ("site/fr/.larder", marker),
    ("site/fr/index.html", "Bonjour"),
    ("site/fr/.git/HEAD", "mine\n"),
  ]
  with_files(files, () => {
    french = files_in("site/fr")
    wrote = "wrote index.html: it was missing from the site\n"
    if each(true, false) {
      write_file("site/old.html", "old")
      expect run_command("build in site")
        == CommandResult { stdout: "removed old.html: no source makes it\n{wrote}" }
    } else {
      write_file("in/pages/fr/index.html", "Salut")
      expect run_command("build in site") == CommandResult {
        exit_code: 2,
        stdout: wrote,
        stderr: "larder: fr/index.html: it can't be written, since fr is another site\n",
      }
    }

    expect files_in("site/fr") == french
  })
}

test "an inner site is left alone though its .larder was altered, but can't be built"
    with scenarios {
  files: [(Str, [u8])] = [
    ("in/pages/index.html", "Hello"),
    ("site/.larder", marker),
    ("site/fr/.larder", "larder removes other files from this folder.\r\n"),
    ("site/fr/index.html", "Bonjour"),
    ("site/fr/.git/HEAD", "mine\n"),
    ("site/de/.larder", ""),
    ("site/de/index.html", "Hallo"),
    ("site/old/es/.larder/notes.txt", "mine\n"),
    ("site/old/es/index.html", "Hola"),
    ("site/old/stray.html", "old"),
  ]
  with_files(files, () => {
    places: List<Text> = ["site/fr", "site/de", "site/old/es"]
    inner = places.map(place => tree_of(place))
    expect run_command("build in site") == CommandResult {
      stdout: "removed old/stray.html: no source makes it\n"
        + "wrote index.html: it was missing from the site\n",
    }

    write_file("in/pages/fr/index.html", "Salut")
    write_file("in/pages/new.html", "New")
    expect run_command("build in site") == CommandResult {
      exit_code: 2,
      stdout: "wrote new.html: it was missing from the site\n",
      stderr: "larder: fr/index.html: it can't be written, since fr is another site\n",
    }

    expect run_command("build in site/fr")
      == refusal("the site's folder has other files, so name a new or empty one")
    expect places.map(place => tree_of(place)) == inner
  })
}

test "wherever another site is, it's untouched, and holds up just the pages that it's in the way of"
    with scenarios {
  set_time_limit(120s)
  in_kitchen(() => {
    place: Text = each(
      "fr",
      "a/b/fr",
      "a/.fr",
      ".fr",
      ".partial-tree-of-site",
      "recipes",
      "recipes/old",
      "recipes/old/fr",
      "recipes/old/onion.html",
      "recipes/new",
      "soups.html",
      "soups.html/a/fr",
      "soups.html/.fr",
      "soups",
    )
    upkeep = start_upkeep(each(Way.all))
    inner = make_inner_site("site/{place}")
    if each(true, false) {
      main_host().edit_disk(disk => { disk.denied = ["site/{place}/.git"] })
    }

    change_the_soups()
    expect run_command("build in fresh").exit_code == 0
    var pages = files_in("fresh")
    held_up = pages.keys()
      .sorted()
      .filter(page => page.starts_with("{place}/") or "{place}/".starts_with("{page}/"))
    complaints =
      held_up.map(page => "larder: {page}: it can't be written, since {place} is another site")

    result = upkeep.catch_up(2m)
    if upkeep.watcher is none {
      expect result.stderr == complaints.map(line => "{line}\n").join("")
      expect result.exit_code == if held_up.is_empty() { 0 } else { 2 }
    } else {
      expect lines_of(result.stderr).sorted() == complaints.map(line => "{line} (will try again)")
    }

    main_host().edit_disk(disk => { disk.denied = [] })
    expect tree_of("site/{place}") == inner
    said = result.stdout
    for verb in ["wrote", "removed"] {
      expect not said.contains("{verb} {place}/") and not said.contains("{verb} {place}:")
    }

    var outer = files_in("site")
    outer.retain((path, _) => not path.starts_with("{place}/"))
    pages.retain((page, _) => not held_up.has(page))
    expect outer == pages
  })
}

test "whatever a folder's .larder is, nothing in that folder is changed" (contents: List<u8>)
    with scenarios {
  set_time_limit(120s)
  in_kitchen(() => {
    place: Text = one_of([
      "site/fr", "site/a/b/fr", "site/a/.fr", "site/.partial-tree-of-site", "site/recipes",
      "site/recipes/old", "site/recipes/new", "site/soups.html", "site/soups.html/a/fr",
      "site/.larder-drafts", "site/.larder-drafts/fr",
    ])
    upkeep = start_upkeep(one_of(Way.all))
    _ = make_inner_site(place)
    make_any_marker(place, contents)
    inner = tree_of(place)

    change_the_soups()
    _ = upkeep.catch_up(2m)
    expect tree_of(place) == inner
  })
}

test "a site where the drafts would go isn't discarded with them" with scenarios {
  in_kitchen(() => {
    place: Text = each(".larder-drafts", ".larder-drafts/fr")
    inner = make_inner_site("site/{place}")
    held_up: List<Text> = [
      "recipes/leek.html", "recipes/old/onion.html", "recipes/pea.html", "safe.html", "soups.html",
      ".larder-drafts",
    ]
    complaints =
      held_up.map(path => "larder: {path}: it can't be written, since {place} is another site\n")
    expect run_command("build in site")
      == CommandResult { exit_code: 2, stderr: complaints.join("") }
    expect tree_of("site/{place}") == inner
  })
}

test "two watchers, with one's site inside the other's, each keep to their own" with scenarios {
  in_kitchen(() => {
    outer = start_watching()
    inner = start_command("watch in site/fr")
    wait(2s)
    change_the_soups()
    wait(3m)
    expect outer.stdout() == inner.stdout() and outer.stderr() + inner.stderr() == ""
    expect run_command("build in fresh").exit_code == 0
    expect files_in("site/fr") == files_in("fresh")
  })
}
