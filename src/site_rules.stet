// The terms for the claims that a site is what a full rebuild would make.
part of site

// Whether the series that's kept under this name has the right makers, and the right pages.
spec fn is_settled(known: Memory, plan: Plan, all: Map<Text, Series>, first: Text) -> Bool {
  opaque
  made = all.get(first) else return plan.makers_of(known.sources, first).is_empty()
  made.makers == plan.makers_of(known.sources, first) and made.is_current(known, first, Stale())
}

// Whether the lookups of a series give the same answers as before, and its makers are the same.
spec fn Site.is_undisturbed(self, first: Text, now: Site) -> Bool {
  @plan.makers_of(@memory.sources, first) == now.plan.makers_of(now.memory.sources, first)
    and every id: PageId { id.series != first or @memory.fits(id, now.memory.sources) }
}

// The same for the series that a page is in, or would be.
spec fn Site.leaves_alone(self, page: Text, now: Site) -> Bool {
  @is_undisturbed(page, now)
    and if place_among(@series, page) is some((first, _)) {
      @is_undisturbed(first, now)
    } else {
      true
    }
}

// Whether `after` has what the snapshot found where it looked, and is as `before` elsewhere.
spec fn Snapshot.is_taken_in(self, before: Sources, after: Sources) -> Bool {
  opaque
  every path: Text {
    if @found.get(path) is some(found) {
      after.get(path) == accepted(path, found)
    } else if @reaches(path) {
      not after.has(path)
    } else {
      after.get(path) == before.get(path)
    }
  }
}

spec fn Snapshot.reaches(self, path: Text) -> Bool {
  opaque
  @roots.has(path) or any root in @roots { path.starts_with(root + "/") }
}

fn accepted(path: Str, found: Found) -> Source? {
  source_of(path, found) catch _ { none }
}

spec fn is_in_top_folder(path: Text) -> Bool {
  opaque
  layout.top_folders.has(path.cut('/').0)
}

spec fn Snapshot.calls_for(self, updates: Updates, before: Sources) -> Bool {
  opaque
  every path: Text {
    if @found.get(path) is some(found) {
      updates.get(path) is some(source) and identical(source, accepted(path, found))
    } else {
      updates.has(path) == (before.has(path) and @reaches(path))
        and updates.get(path) is not some(some(_))
    }
  }
}

proof fn updates_take_it_in(snapshot: Snapshot, updates: Updates, before: Sources, after: Sources) {
  require snapshot.calls_for(updates, before), sources.are_made(updates, before, after)
  require every path, _ in before { is_in_top_folder(path) }
  claim snapshot.is_taken_in(before, after)
  claim every path, _ in after { is_in_top_folder(path) }
}

// Whether a series is in the site: it has just one maker, and none of its pages is at fault.
spec fn is_whole(all: Sources, first: Text, maker: Maker, count: Size) -> Bool {
  maker.alone_makes(all, first)
    and render.count_in(all, first, maker) == some(count)
    and every number in 1..=count {
      render.page_in(all, Job { first, maker, number, count }) is not none
    }
}

// Each page of a whole series is in the site, and is what its template means.
pub proof fn pages_are_fresh(site: Site, all: Sources, job: Job, count: Size) {
  require every other: Text { all.get(other) == site.memory.sources.get(other) }
  require is_whole(all, job.first, job.maker, count), 1 <= job.number <= count, job.count == count
  claim series.is_rendered_from(all, job, site.pages.get(layout.numbered(job.first, job.number)))
}

// The site has no other pages.
pub proof fn no_page_is_left_over(site: Site, page: Text) {
  require site.pages.has(page)
  claim any job: Job {
    Size.of(job.count) is some(count)
      and is_whole(site.memory.sources, job.first, job.maker, count)
      and 1 <= job.number <= count
      and layout.numbered(job.first, job.number) == page
  }
}

// Two sites with the same sources have the same pages, byte for byte, however each got there.
pub proof fn history_leaves_no_mark(a: Site, b: Site) {
  require every path: Text { a.memory.sources.get(path) == b.memory.sources.get(path) }
  claim every page: Text { a.pages.get(page) == b.pages.get(page) }
}

// Whatever a site had missed, once it takes in a sweep it's the same as any other that does.
pub proof fn a_sweep_mends_everything(
  sweep: Snapshot,
  stale: Site,
  watched: Site,
  empty: Site,
  rebuilt: Site,
) {
  require every top in layout.top_folders { sweep.roots.has(top) }
  require sweep.is_taken_in(stale.memory.sources, watched.memory.sources)
  require sweep.is_taken_in(empty.memory.sources, rebuilt.memory.sources)
  claim every page: Text { watched.pages.get(page) == rebuilt.pages.get(page) }

  prove every path: Text {
    if is_in_top_folder(path) { sweep.reaches(path) }
  }

  prove every path: Text {
    watched.memory.sources.get(path) == rebuilt.memory.sources.get(path)
  } by {
    spec source: Source? = if sweep.found.get(path) is some(found) {
      accepted(path, found)
    } else {
      none
    }

    both_equal(watched.memory.sources.get(path), rebuilt.memory.sources.get(path), source)
  }

  history_leaves_no_mark(watched, rebuilt)
}

proof fn both_equal(a: Source?, b: Source?, source: Source?) {
  require a == source, b == source
  claim a == b
}
