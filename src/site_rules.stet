// The terms for the claims that a site is what a full rebuild would make.
part of site

// Whether the page that's kept for this source is right, and stays so while its answers do.
spec fn is_current(known: Memory, path: Text, kept: Frozen<List<u8>>?) -> Bool {
  opaque
  if not known.sources.has(path) { return kept is none }
  every all: Sources {
    if known.fits(path, all) { is_rendered_from(all, path, kept) }
  }
}

spec fn is_rendered_from(all: Sources, path: Text, kept: Frozen<List<u8>>?) -> Bool {
  if kept is some(bytes) {
    render.page_in(all, path) is some(meant) and meant == bytes.value
  } else {
    render.page_in(all, path) is none
  }
}

spec fn has_a_source(page: Text) -> Bool {
  opaque
  any path: Text { layout.page_of(path) == some(page) }
}

// Whether a page's lookups give the same answers as before, and its source hasn't come or gone.
spec fn is_undisturbed(path: Text, before: Memory, now: Sources) -> Bool {
  before.fits(path, now) and before.sources.has(path) == now.has(path)
}

pub proof fn pages_are_fresh(site: Site, all: Sources, path: Text, page: Text) {
  require every other: Text { all.get(other) == site.memory.sources.get(other) }
  require layout.page_of(path) == some(page)
  claim if all.has(path) {
    is_rendered_from(all, path, site.pages.get(page))
  } else {
    not site.pages.has(page)
  }

  memory.fits_its_sources(site.memory, path, all)
  prove is_current(site.memory, path, site.pages.get(page))
}

// Two sites with the same sources have the same pages, byte for byte, however each got there.
pub proof fn history_leaves_no_mark(a: Site, b: Site) {
  require every path: Text { a.memory.sources.get(path) == b.memory.sources.get(path) }
  claim every page: Text { a.pages.get(page) == b.pages.get(page) }

  prove every path: Text {
    if layout.page_of(path) is some(page) { a.pages.get(page) == b.pages.get(page) }
  } by {
    if layout.page_of(path) is some(page) {
      pages_are_fresh(a, a.memory.sources, path, page)
      pages_are_fresh(b, a.memory.sources, path, page)
    }
  }
}
