// The watcher follows events, and its sweeps make up for those that never come.
import io
import server/scenarios { main_host, read_file, remove_file, run_command, wait, write_file }
import ../kitchens
import ../main {
  after, change_the_soups, expect_site_to_match_a_rebuild, files_in, in_example, in_kitchen,
  lay_out, lines_of, refusal, retype, start_watching, with_files,
}
import ../model { Kitchen }
import ../true_reasons

const soups = "wrote soups.html: the search [tags:soup newest first 2]"

// Checks that just the pages that differ were reported, each with what was done and why.
fn expect_true_report(lines: [Text], before: Kitchen, now: Kitchen) {
  changes = true_reasons.of_site(before, now)
  expect lines.size == changes.size
  for page, reasons in changes {
    start = "{if now.site().has(page) { "wrote" } else { "removed" }} {page}: "
    line = lines.first_where(each => each.starts_with(start)) else panic("{start} is missing")
    given = line.trim_prefix(start).split_text("; ").map(reason => copy reason)
    named = Set.of(given.first_items(5))
    expect reasons.has_all(named) and named.size == min(reasons.size, 5)
    rest: List<Text> = if reasons.size > 5 { ["and {reasons.size - 5} more"] } else { [] }
    expect given[named.size..] == rest
  }
}

test "the watcher rewrites just the pages whose answers changed" with scenarios {
  in_kitchen(() => {
    process = start_watching()
    satay = "title: Satay\ndate: 2027-01-05\ntags: dinner"
    expect after(process, () => write_file("in/recipes/satay.recipe", "{satay}, nuts"))
      == ["wrote recipes/satay.html: recipes/satay.recipe is new"]
    expect after(process, () => write_file("in/recipes/satay.recipe", satay)) == [
      "wrote safe.html: the search [tags:dinner -tags:nuts] gained recipes/satay.recipe (now matches)",
    ]
    expect after(process, () => remove_file("in/recipes/pea.recipe")) == [
      "removed recipes/pea.html: recipes/pea.recipe is gone",
      "{soups} gained recipes/old/onion.recipe (next in line) and lost recipes/pea.recipe (gone)",
    ]
    expect after(process, () => write_file("in/recipes/satay.recipe", satay)).is_empty()
    expect after(process, () => wait(5m)).is_empty() and process.stderr() == ""
    expect_site_to_match_a_rebuild()

    expect run_command("build in site") == refusal("another larder is writing this site")
    process.signal(:term)
    expect process.wait_for_exit(1s) == 143
  })
}

test "the example prints what README.md shows" with scenarios {
  in_example(() => {
    process = start_watching()
    pages: List<Text> = [
      "index.2.html", "index.html", "nut-free.html", "recipes/baking/soda-bread.html",
      "recipes/mains/dal.html", "recipes/soups/ajo-blanco.html", "recipes/soups/leek.html",
      "soups.html", "style.css", "tags.html", "tags/bread.html", "tags/dinner.2.html",
      "tags/dinner.html", "tags/nuts.html", "tags/soup.html",
    ]
    expect lines_of(process.stdout())
      == pages.map(page => "wrote {page}: it was missing from the site")

    ajo = "recipes/soups/ajo-blanco.recipe"
    (no_nuts, lost) = ("the values of tags lost nuts", "lost {ajo} (no longer matches)")
    expect after(process, () => retype("in/{ajo}", ", nuts", "")) == [
      "removed tags/nuts.html: {no_nuts}; the search [tags:nuts newest] {lost}",
      "wrote nut-free.html: the search [tags:dinner -tags:nuts alphabetical] gained {ajo} (now matches)",
      "wrote recipes/soups/ajo-blanco.html: the tags of {ajo} changed",
      "wrote tags.html: {no_nuts}; the search [tags:nuts] {lost}",
    ]
  })
}

test "a sweep finds a change that had no event, and damage to the site" with scenarios {
  in_kitchen(() => {
    process = start_watching()
    expect after(process, () => {
      main_host().edit_disk(disk => { _ = disk.files.swap_remove("in/recipes/leek.recipe") })
      write_file("site/safe.html", "Oops")
    }).is_empty()

    expect after(process, () => wait(1m)) == [
      "removed recipes/leek.html: recipes/leek.recipe is gone",
      "wrote safe.html: the site had another version",
      "{soups} gained recipes/old/onion.recipe (next in line) and lost recipes/leek.recipe (gone)",
    ]
    expect_site_to_match_a_rebuild()
  })
}

test "a system with no watches to spare still gets sweeps" with scenarios {
  in_kitchen(() => {
    main_host().edit_disk(disk => { disk.max_watches = 1 })
    process = start_watching()
    change_the_soups()
    wait(3m)
    expect process.stderr().lines() is [only] and only.contains("can't watch")
    expect_site_to_match_a_rebuild()
  })
}

test "a source that never stops changing doesn't hold up the site" with scenarios {
  in_kitchen(() => {
    _ = start_watching()
    change_the_soups()
    for tick in 0..100 {
      write_file("in/parts/clock", "{tick}")
      wait(20ms)
    }

    expect read_file("site/soups.html") == "Miso Leek "
  })
}

test "whatever fails while it watches, the site settles to a full rebuild" with scenarios {
  set_time_limit(120s)
  in_kitchen(() => {
    process = start_watching()
    simulate(() => {
      change_the_soups()
      wait(2s)
    })

    if process.exit_code() is not none { _ = start_watching() }
    wait(2m)
    expect_site_to_match_a_rebuild()
  })
}

test "with events or without, the watcher gives the model's site, and touches no other page" (
  rounds: [Bool; 4],
) with scenarios {
  set_time_limit(120s)
  with_files([("in/pages/.keep", "")], () => {
    var now = kitchens.any_kitchen()
    lay_out(Kitchen {}, now, true)
    process = start_watching()
    for has_events in rounds {
      before = copy now
      files = io.walk("site", _ => true)
      _ = kitchens.change_some(edit now)
      lines = after(process, () => {
        lay_out(before, now, has_events)
        if not has_events { wait(1m) }
      })

      (was, pages) = (before.site(), now.site())
      expect files_in("site").size == pages.size + 1  // It also has the marker.
      for page, text in pages { expect read_file("site/{page}") == text }
      expect_true_report(lines, before, now)
      for file in files {
        if was.has(file.name) and was.get(file.name) == pages.get(file.name) {
          expect io.stat(file.path) is some(stat)
            and stat.is_same_file(file.stat)
            and stat.modified == file.stat.modified
        }
      }
    }
  })
}
