// The terms for the claims that a site is what a full rebuild would make.
part of site

// Whether the page that's kept for this source is right, and stays so while its answers do.
spec fn is_current(known: Memory, path: Text, kept: Frozen<List<u8>>?) -> Bool {
  opaque
  if not known.sources.has(path) { return kept is none }
  every all: Sources {
    if known.fits(path, all) { is_rendered_from(all, path, kept) }
  }
}

spec fn is_rendered_from(all: Sources, path: Text, kept: Frozen<List<u8>>?) -> Bool {
  if kept is some(bytes) {
    render.page_in(all, path) is some(meant) and meant == bytes.value
  } else {
    render.page_in(all, path) is none
  }
}

spec fn has_a_source(page: Text) -> Bool {
  opaque
  any path: Text { layout.page_of(path) == some(page) }
}

// Whether a page's lookups give the same answers as before, and its source hasn't come or gone.
spec fn is_undisturbed(path: Text, before: Memory, now: Sources) -> Bool {
  before.fits(path, now) and before.sources.has(path) == now.has(path)
}

// Whether `after` has what the snapshot found where it looked, and is as `before` elsewhere.
spec fn Snapshot.is_taken_in(self, before: Sources, after: Sources) -> Bool {
  opaque
  every path: Text {
    if @found.get(path) is some(found) {
      after.get(path) == accepted(path, found)
    } else if @reaches(path) {
      not after.has(path)
    } else {
      after.get(path) == before.get(path)
    }
  }
}

spec fn Snapshot.reaches(self, path: Text) -> Bool {
  opaque
  @roots.has(path) or any root in @roots { path.starts_with(root + "/") }
}

fn accepted(path: Str, found: Found) -> Source? {
  source_of(path, found) catch _ { none }
}

spec fn is_in_top_folder(path: Text) -> Bool {
  opaque
  layout.top_folders.has(path.cut('/').0)
}

spec fn Snapshot.calls_for(self, updates: Updates, before: Sources) -> Bool {
  opaque
  every path: Text {
    if @found.get(path) is some(found) {
      updates.get(path) is some(source) and identical(source, accepted(path, found))
    } else {
      updates.has(path) == (before.has(path) and @reaches(path))
        and updates.get(path) is not some(some(_))
    }
  }
}

proof fn updates_take_it_in(snapshot: Snapshot, updates: Updates, before: Sources, after: Sources) {
  require snapshot.calls_for(updates, before), sources.are_made(updates, before, after)
  require every path, _ in before { is_in_top_folder(path) }
  claim snapshot.is_taken_in(before, after)
  claim every path, _ in after { is_in_top_folder(path) }
}

pub proof fn pages_are_fresh(site: Site, all: Sources, path: Text, page: Text) {
  require every other: Text { all.get(other) == site.memory.sources.get(other) }
  require layout.page_of(path) == some(page)
  claim if all.has(path) {
    is_rendered_from(all, path, site.pages.get(page))
  } else {
    not site.pages.has(page)
  }

  // The sources fit the page's answers, and the page is right for any that do.
  memory.fits_its_sources(site.memory, path, all)
}

// Two sites with the same sources have the same pages, byte for byte, however each got there.
pub proof fn history_leaves_no_mark(a: Site, b: Site) {
  require every path: Text { a.memory.sources.get(path) == b.memory.sources.get(path) }
  claim every page: Text { a.pages.get(page) == b.pages.get(page) }

  prove every path: Text {
    if layout.page_of(path) is some(page) { a.pages.get(page) == b.pages.get(page) }
  } by {
    if layout.page_of(path) is some(page) {
      pages_are_fresh(a, a.memory.sources, path, page)
      pages_are_fresh(b, a.memory.sources, path, page)
    }
  }
}

// Whatever a site had missed, once it takes in a sweep it's the same as any other that does.
pub proof fn a_sweep_mends_everything(
  sweep: Snapshot,
  stale: Site,
  watched: Site,
  empty: Site,
  rebuilt: Site,
) {
  require every top in layout.top_folders { sweep.roots.has(top) }
  require sweep.is_taken_in(stale.memory.sources, watched.memory.sources)
  require sweep.is_taken_in(empty.memory.sources, rebuilt.memory.sources)
  claim every page: Text { watched.pages.get(page) == rebuilt.pages.get(page) }

  prove every path: Text {
    if is_in_top_folder(path) { sweep.reaches(path) }
  }

  prove every path: Text {
    watched.memory.sources.get(path) == rebuilt.memory.sources.get(path)
  } by {
    spec source: Source? = if sweep.found.get(path) is some(found) {
      accepted(path, found)
    } else {
      none
    }

    both_equal(watched.memory.sources.get(path), rebuilt.memory.sources.get(path), source)
  }

  history_leaves_no_mark(watched, rebuilt)
}

proof fn both_equal(a: Source?, b: Source?, source: Source?) {
  require a == source, b == source
  claim a == b
}
