// A folder of my own is never taken for a site, whether by a new run or by the watcher.
import file_details
import io
import server/scenarios { read_file, remove_file, run_command, wait, write_file }
import ../main {
  after, change_the_soups, expect_site_to_match_a_rebuild, files_in, in_kitchen, marker, refusal,
  start_watching, still_refused, tree_of, with_files,
}
import ../samples { soup }

test "the wrong folders are refused, and nothing is changed" with scenarios {
  in_kitchen(() => {
    write_file("mine/letter.txt", "Dear")
    before = files_in("in")
    overlap = refusal("the site and its sources can't be inside one another")
    expect run_command("build in in") == overlap and run_command("build in .") == overlap
    expect run_command("build in in/pages/site") == overlap
    expect run_command("build typo site") == refusal("typo: no such file or folder")
    expect run_command("build mine site") == refusal("the source folder has no recipes/ or pages/")
    expect run_command("build in mine")
      == refusal("the site's folder has other files, so name a new or empty one")
    expect files_in("in") == before and files_in("mine").size == 1 and files_in("site").is_empty()

    expect run_command("build in in/site").exit_code == 0
  })
}

test "a folder that's refused keeps what look like drafts, and isn't made if it's missing"
    with scenarios {
  files: [(Str, [u8])] = [
    ("in/pages/index.html", "Hello"),
    ("mine/letter.txt", "Dear"),
    ("mine/.larder-drafts/0", "mine"),
  ]
  with_files(files, () => {
    before = tree_of("mine")
    expect run_command("build in mine")
      == refusal("the site's folder has other files, so name a new or empty one")
    expect tree_of("mine") == before

    expect run_command("build in in/pages/site")
      == refusal("the site and its sources can't be inside one another")
    expect not io.exists("in/pages/site")
  })
}

test "a .larder of my own doesn't make my folder a site" with scenarios {
  in_kitchen(() => {
    write_file(each("mine/.larder", "mine/.larder/stock"), "eggs: 6")
    if each(true, false) { write_file("mine/letter.txt", "Dear") }
    before = files_in("mine")
    expect run_command("build in mine")
      == refusal("the site's folder has other files, so name a new or empty one")
    expect files_in("mine") == before
  })
}

test "sources that are moved into the site aren't taken for strays" with scenarios {
  in_kitchen(() => {
    process = start_watching()
    sources = files_in("in")
    io.rename("in", "site/in")
    file_details.make_symlink("site/in", "in")
    wait(3m)
    expect files_in("site/in") == sources
    expect process.stderr().contains("the site and its sources can't be inside one another")
  })
}

test "a folder of my own that takes the site's place is left alone" with scenarios {
  in_kitchen(() => {
    process = start_watching()
    write_file("mine/letter.txt", "Dear")
    mine = files_in("mine")
    moved = files_in("site")
    io.rename("site", "moved")
    io.rename("mine", "site")

    // Either an event or a sweep is the first to meet it.
    if each(true, false) { wait(1m) }
    change_the_soups()
    wait(3m)
    expect files_in("site") == mine and files_in("moved") == moved
    expect process.stderr() == still_refused

    io.rename("site", "mine")
    wait(2m)
    expect_site_to_match_a_rebuild()
  })
}

test "my own files are left alone if I empty the site while it's watched" with scenarios {
  in_kitchen(() => {
    process = start_watching()
    for name in io.list_names("site") { io.remove_tree("site/{name}") }
    for name in ["mine.txt", "soups.html"] { write_file("site/{name}", "Mine") }
    mine = files_in("site")
    write_file("in/recipes/leek.recipe", soup("Cawl", 3))
    wait(3m)
    expect files_in("site") == mine and process.stderr() == still_refused

    for name in mine.keys() { remove_file("site/{name}") }
    wait(1m)
    expect read_file("site/soups.html") == "Cawl Pea "
    expect_site_to_match_a_rebuild()
  })
}

test "the watcher leaves a damaged .larder, and goes on once it's mended" with scenarios {
  in_kitchen(() => {
    process = start_watching()
    write_file("site/.larder", "Oops")
    change_the_soups()
    wait(2m)
    expect read_file("site/.larder") == "Oops" and process.stderr() == still_refused

    write_file("site/.larder", marker)
    wait(1m)
    expect_site_to_match_a_rebuild()
  })
}

test "whatever becomes of .larder, the watcher does with the folder what a new run does"
    with scenarios {
  set_time_limit(120s)
  in_kitchen(() => {
    process = start_watching()
    expect run_command("build in twin").exit_code == 0
    (damage, is_emptied) = (each(0..5), each(true, false))
    mine = each("mine.txt", "soups.html", ".git/HEAD", ".larder-drafts/0")
    for top in ["site", "twin"] {
      for name in io.list_names("./{top}") {
        if is_emptied or name == ".larder" { io.remove_tree("./{top}/{name}") }
      }

      write_file("{top}/{mine}", "Mine")
      match damage {
        0 => {}
        1 => write_file("{top}/.larder", marker.upper_ascii())
        2 => write_file("{top}/.larder/stock", marker)
        3 => file_details.make_symlink("nowhere", "./{top}/.larder")
        else => write_file("{top}/.larder", marker)
      }
    }

    // Either an event or a sweep is the first to meet it.
    if each(true, false) { wait(1m) }
    _ = after(process, change_the_soups)
    is_refused = run_command("build in twin").exit_code == 2

    // With its .larder whole, the site has only been damaged, and that waits for a sweep.
    if damage != 4 { expect tree_of("site") == tree_of("twin") }
    wait(2m)
    expect tree_of("site") == tree_of("twin")
    expect process.stderr() == if is_refused { still_refused } else { "" }
  })
}
