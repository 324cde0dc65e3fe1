// Files and folders that can't be read or written hold up only their own pages, which are named.
import file_details
import io
import sim { one_of }
import system
import server/scenarios {
  CommandResult, main_host, read_file, remove_file, run_command, wait, write_file,
}
import ../main {
  Upkeep, Way, after, change_the_soups, expect_site_to_match_a_rebuild, files_in, in_example,
  in_kitchen, lines_of, marker, retype, start_upkeep, start_watching, with_no_files,
}
import ../samples { soup }

const dal_recipe = "in/recipes/mains/dal.recipe"

// Leaves out the reasons.
fn actions(lines: [Text]) -> List<Text> { lines.map(line => copy line.cut(':').0) }

const troubled: List<Text> = ["b/1.html", "b/2.html", "c/d/3.html"]

// Has something go wrong with a page, or now and then nothing, and changes its source.
fn trouble_page(page: Str) {
  file = system.any_path("site/{page}")
  var text: Text = one_of(["New", "Longer"])
  match Sim.below(6) {
    0 | 1 => file_details.chmod(file, one_of([0, 0o200, 0o400, 0o111]))
    2 => io.remove(file)
    3 => text = "Too large. ".repeat(100)
    4 => make_inner_site_at(page)
    else => {}
  }

  write_file("in/pages/{page}", text)
}

fn make_inner_site_at(page: Str) {
  remove_file("site/{page}")
  write_file("site/{page}/.larder", marker)
}

// Changes every page of a site, a few or many, while some are in trouble. Then lets the site catch
// up.
fn change_pages_in_trouble() -> (Upkeep, CommandResult) {
  others = List.filled_by(one_of([2, 2, 40]), n => "{one_of(["a", "z"])}{n}.html")
  for page in troubled + others { write_file("in/pages/{page}", "Old") }
  upkeep = start_upkeep(one_of(Way.all))

  for page in others { write_file("in/pages/{page}", "New") }
  for page in troubled { trouble_page(page) }
  for folder in ["site/b", "site/c/d", "site/c"] {
    if Sim.below(4) == 0 {
      file_details.chmod(system.any_path(folder), one_of([0, 0o555, 0o444, 0o311]))
    }
  }

  main_host().edit_disk(disk => { disk.max_file_size = 1000 })
  result = upkeep.catch_up(2s)
  (upkeep, result)
}

// Changes something, and leaves the pages in the trouble that they were in.
fn change_something_else(round: Int) {
  match Sim.below(4) {
    0 => write_file("in/pages/{one_of(["a", "z"])}-{round}.html", "New")
    1 => for page in stale_pages() {
      source = "in/pages/{page}"
      write_file(source, ((read_file(source) else panic("it has a source")).bytes) + ".")
    }
    2 => {
      write_file("in/parts/secret", "{round}")
      file_details.chmod("in/parts/secret", 0)
      wait(2m)
      remove_file("in/parts/secret")
    }
    else => {
      write_file("site/.larder", "Oops")
      wait(2m)
      write_file("site/.larder", marker)
    }
  }

  wait(2m)
}

fn stale_pages() -> List<Text> {
  (wanted, site) = (files_in("in/pages"), files_in("site"))
  wanted.keys().filter(page => site.get(page) != wanted.get(page))
}

// Checks that each page that's out of date is named in just one message, and that no draft is.
fn expect_stale_pages_to_be_named(stderr: Str) {
  for page in stale_pages() {
    naming = stderr.lines().count(line => line.contains(" {page}: ") or line.contains("/{page}: "))
    expect (page, naming) == (page, 1)
  }

  expect not stderr.contains(".larder-drafts/")
}

test "a page that can't be written doesn't hold up the others" with scenarios {
  in_kitchen(() => {
    main_host().edit_disk(disk => { disk.denied = ["site/safe.html"] })
    expect run_command("build in site").exit_code == 2
    expect read_file("site/soups.html") == "Leek Pea "
  })
}

test "something unreadable in the site doesn't hold up a build's other pages" with scenarios {
  in_kitchen(() => {
    expect run_command("build in site").exit_code == 0
    write_file("site/locked/file", "")
    change_the_soups()
    locked = each("site/safe.html", "site/locked")
    main_host().edit_disk(disk => { disk.denied = [locked] })

    result = run_command("build in site")
    expect result.exit_code == 2 and result.stderr.contains("access is denied")
    expect read_file("site/soups.html") == "Miso Leek "
    expect result.stdout.lines() == [
      "wrote recipes/new/miso.html: it was missing from the site",
      "wrote soups.html: the site had another version",
    ]
  })
}

test "something unreadable in the site doesn't stop its pages from changing" with scenarios {
  in_kitchen(() => {
    process = start_watching()
    write_file("site/locked/file", "")
    main_host().edit_disk(disk => { disk.denied = ["site/locked"] })
    wait(2m)
    _ = after(process, change_the_soups)
    expect read_file("site/soups.html") == "Miso Leek "
  })
}

test "the site waits for a source that can't be read, or a page that can't be written"
    with scenarios {
  in_kitchen(() => {
    // The later tries are sweeps, which meet the denied file as they list its folder.
    (path, complaints): (Str, List<Text>) = each(
      ("in/recipes/pea.recipe", ["in/recipes/pea.recipe", "in/recipes"]),
      ("site/soups.html", ["site/soups.html", "site"]),
    )
    process = start_watching()
    write_file("in/recipes/pea.recipe", "title: Split pea\ndate: 2027-01-02\ntags: soup")
    wait(10ms)  // The fake disk reports no event for a path that's already denied.
    main_host().edit_disk(disk => { disk.denied = [path] })

    wait(10s)
    expect read_file("site/soups.html") == "Leek Pea "
    lines = complaints.map(at => "larder: {at}: access is denied (will try again)\n")
    expect process.stderr() == lines.join("")

    main_host().edit_disk(disk => { disk.denied = [] })
    wait(20s)
    expect process.stdout().ends_with("wrote soups.html: the title of recipes/pea.recipe changed\n")
    expect_site_to_match_a_rebuild()
  })
}

test "a page that can't be read is written with the others, however few they are" with scenarios {
  in_example(() => {
    upkeep = start_upkeep(each(Way.all))
    mode = each(0, 0o200)
    file_details.chmod("site/recipes/mains/dal.html", mode)
    retype(dal_recipe, "tags: dinner", "tags: dinner, nuts")

    result = upkeep.catch_up(2s)
    expect result.exit_code == 0 and result.stderr == ""
    expect actions(lines_of(result.stdout)) == [
      "wrote nut-free.html",
      "wrote recipes/mains/dal.html",
      "wrote tags.html",
      "wrote tags/nuts.html",
    ]
    expect not io.exists("site/.larder-drafts")
    expect_site_to_match_a_rebuild()

    // It's no more public than I had made it.
    expect file_details.metadata("site/recipes/mains/dal.html", false)?.mode == mode
  })
}

test "the watcher writes a page that can't be read, even if its size stays the same"
    with scenarios {
  in_kitchen(() => {
    process = start_watching()
    file_details.chmod("site/soups.html", 0)
    _ = after(process, () => write_file("in/recipes/leek.recipe", soup("Cawl", 3)))
    expect read_file("site/soups.html") == "Cawl Pea " and process.stderr() == ""
  })
}

test "the watcher names a page that it can't write, once" with scenarios {
  in_example(() => {
    process = start_watching()
    file_details.chmod("site/recipes/mains", 0o555)
    expect after(process, () => retype(dal_recipe, "serves: 4", "serves: 5")).is_empty()
    expect actions(after(process, () => retype("in/pages/index.html", "<h1>", "<p>\n<h1>")))
      == ["wrote index.2.html", "wrote index.html"]
    wait(3m)
    expect process.stderr()
      == "larder: site/recipes/mains/dal.html: access is denied (will try again)\n"

    file_details.chmod("site/recipes/mains", 0o755)
    expect actions(after(process, () => wait(1m))) == ["wrote recipes/mains/dal.html"]
    expect_site_to_match_a_rebuild()
  })
}

test "a page that's removed is given its reason, though its folder can't be removed"
    with scenarios {
  in_kitchen(() => {
    expect run_command("build in site").exit_code == 0
    remove_file("in/recipes/old/onion.recipe")
    file_details.chmod("site/recipes", 0o555)
    expect run_command("build in site") == CommandResult {
      exit_code: 2,
      stdout: "removed recipes/old/onion.html: no source makes it\n",
      stderr: "larder: site/recipes/old: access is denied\n",
    }
  })
}

test "when no page can be written, each is named" with scenarios {
  with_no_files(() => {
    for page in troubled { write_file("in/pages/{page}", "Old") }
    upkeep = start_upkeep(each(Way.all))
    for page in troubled + ["new.html"] { write_file("in/pages/{page}", "Newer") }
    match each(0..4) {
      0 => file_details.chmod("site", 0o555)
      1 => main_host().edit_disk(disk => { disk.free_bytes = 0 })
      2 => write_file("site/.larder-drafts/.larder", marker)
      else => {
        write_file("site/.larder-drafts/0", "Left by a killed run")
        file_details.chmod("site/.larder-drafts", 0o555)
      }
    }

    expect_stale_pages_to_be_named(upkeep.catch_up(3m).stderr)
    expect stale_pages().size == 4
  })
}

test "whatever goes wrong with some pages, the others are written" (_seed: u32) with scenarios {
  set_time_limit(120s)
  with_no_files(() => {
    _ = change_pages_in_trouble()
    expect stale_pages().all(page => troubled.has(page)) and not io.exists("site/.larder-drafts")
  })
}

test "whatever stops a page from being written, it's named, and once while that lasts" (_seed: u32)
    with scenarios {
  set_time_limit(120s)
  with_no_files(() => {
    (upkeep, result) = change_pages_in_trouble()
    expect_stale_pages_to_be_named(result.stderr)
    watching = upkeep.watcher else {
      expect stale_pages().is_empty() or result.exit_code == 2
      return
    }

    for round in 0..2 { change_something_else(round) }
    expect_stale_pages_to_be_named(watching.stderr())
  })
}

test "wherever the disk fails once, at most one page is held up" with scenarios {
  set_time_limit(120s)
  with_no_files(() => {
    for page in troubled { write_file("in/pages/{page}", "Old") }
    _ = start_watching()
    for page in troubled { write_file("in/pages/{page}", "New") }
    passing = each(0..30)
    main_host().edit_disk(disk => { disk.failing_changes = [passing] })
    wait(500ms)  // That's before the watcher tries again.
    expect stale_pages().size <= 1
  })
}
