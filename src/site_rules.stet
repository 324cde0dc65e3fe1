// The terms for the claims that a site is what a full rebuild would make.
part of site

// Whether the series that's kept under this name has the right makers, and the right pages.
spec fn is_settled(known: Memory, plan: Plan, all_series: Map<Text, Series>, first: Text) -> Bool {
  opaque
  made = all_series.get(first) else return plan.makers_in(known.sources, first).is_empty()
  not made.makers.is_empty()
    and made.makers == plan.makers_in(known.sources, first)
    and made.is_current(known, first, Stale())
}

// Whether its pages that aren't stale are right for the makers that it had.
spec fn is_kept(known: Memory, all_series: Map<Text, Series>, first: Text, stale: Stale) -> Bool {
  opaque
  if all_series.get(first) is some(made) { made.is_current(known, first, stale) } else { true }
}

proof fn others_are_unharmed(
  knew: Memory,
  known: Memory,
  plan: Plan,
  earlier: Map<Text, Series>,
  all_series: Map<Text, Series>,
  first: Text,
  other: Text,
  stale: Stale,
) {
  require series.keeps_all_but(known, knew, first, 0, Size.largest())
  require other != first, identical(all_series.get(other), earlier.get(other))
  claim if is_kept(knew, earlier, other, stale) { is_kept(known, all_series, other, stale) }
  claim if is_settled(knew, plan, earlier, other) { is_settled(known, plan, all_series, other) }

  if all_series.get(other) is some(made) {
    if made.is_current(knew, other, Stale()) {
      series.stays_current(made, other, knew, Stale(), known, Stale())
    }
  }
}

proof fn only_suspects_differ(
  pages: Map<Text, Frozen<List<u8>>>,
  before: Map<Text, Series>,
  after: Map<Text, Series>,
  suspects: Suspects,
) {
  require every page: Text { pages.get(page) == page_among(before, page) }
  require every page: Text {
    suspects.has(page) or page_among(after, page) == page_among(before, page)
  }

  claim every page: Text {
    suspects.has(page) or pages.get(page) == page_among(after, page)
  }
}

proof fn is_in_same_series(before: Map<Text, Series>, after: Map<Text, Series>, page: Text) {
  require identical(after.get(page), before.get(page))
  require if place_among(before, page) is some((first, _)) {
    identical(after.get(first), before.get(first))
  } else {
    true
  }

  claim page_among(after, page) == page_among(before, page)
}

// Whether the lookups of a series give the same answers as before, and its makers are the same.
spec fn Site.is_undisturbed(self, first: Text, plan: Plan, now: Sources) -> Bool {
  @plan.makers_in(@memory.sources, first) == plan.makers_in(now, first)
    and not (layout.own_source(first) is some(own) and @memory.sources.has(own) != now.has(own))
    and every id: PageId { id.series != first or @memory.fits(id, now) }
}

// The same for the series that a page is in, or would be.
spec fn Site.leaves_alone(self, page: Text, plan: Plan, now: Sources) -> Bool {
  @is_undisturbed(page, plan, now)
    and if place_among(@series, page) is some((first, _)) {
      @is_undisturbed(first, plan, now)
    } else {
      true
    }
}

// Whether `after` has what the snapshot found where it looked, and is as `before` elsewhere.
spec fn Snapshot.is_taken_in(self, before: Sources, after: Sources) -> Bool {
  opaque
  every path: Text {
    if @found.get(path) is some(found) {
      after.get(path) == accepted(path, found)
    } else if @reaches(path) {
      not after.has(path)
    } else {
      after.get(path) == before.get(path)
    }
  }
}

spec fn Snapshot.reaches(self, path: Text) -> Bool {
  opaque
  @roots.has(path) or any root in @roots { path.starts_with(root + "/") }
}

fn accepted(path: Str, found: Found) -> Source? {
  source_of(path, found) catch _ { none }
}

spec fn is_in_top_folder(path: Text) -> Bool {
  opaque
  layout.top_folders.has(path.cut('/').0)
}

spec fn Snapshot.calls_for(self, updates: Updates, before: Sources) -> Bool {
  opaque
  every path: Text {
    if @found.get(path) is some(found) {
      updates.get(path) is some(source) and identical(source, accepted(path, found))
    } else {
      updates.has(path) == (before.has(path) and @reaches(path))
        and updates.get(path) is not some(some(_))
    }
  }
}

proof fn updates_take_it_in(snapshot: Snapshot, updates: Updates, before: Sources, after: Sources) {
  require snapshot.calls_for(updates, before), sources.are_made(updates, before, after)
  require every path, _ in before { is_in_top_folder(path) }
  claim snapshot.is_taken_in(before, after)
  claim every path, _ in after { is_in_top_folder(path) }
}

// Whether a page belongs in the site: its series has one maker, and no page that's at fault.
spec fn belongs(all: Sources, job: Job) -> Bool {
  opaque
  job.maker.alone_makes(all, job.first) and series.is_whole(all, job)
}

// Each page that belongs is in the site, and is what its template means.
pub proof fn pages_are_fresh(site: Site, all: Sources, job: Job, page: Text) {
  require every other: Text { all.get(other) == site.memory.sources.get(other) }
  require belongs(all, job), layout.name_of(job.first, job.number) == page
  claim site.pages.has(page) and series.is_rendered_from(all, job, site.pages.get(page))

  has_its_series(site, all, job.first, job.maker)
  prove job.maker.alone_makes(all, job.first)
  series.pages_are_fresh(site.series[job.first], site.memory, all, job)

  // Nothing else has a later page's name: a source would have clashed, and a slug has no dots.
  if job.number > 1 {
    only_templates_are_paged(all, job)
    layout.later_pages_lead_back(job.first, job.number, page)
    render.no_source_has_its_name(all, job, page)
    makers.no_value_has_a_number(site.plan, site.memory.sources, page)
    has_its_makers(site, page)
    prove not site.series.has(page)
  }

  prove site.pages.get(page) == page_among(site.series, page)
}

proof fn has_its_makers(site: Site, first: Text) {
  spec wanting = site.plan.makers_in(site.memory.sources, first)
  claim if site.series.get(first) is some(made) {
    not wanting.is_empty()
      and made.makers == wanting
      and made.is_current(site.memory, first, Stale())
  } else {
    wanting.is_empty()
  }
}

proof fn has_its_series(site: Site, all: Sources, first: Text, maker: Maker) {
  require every other: Text { all.get(other) == site.memory.sources.get(other) }
  claim maker.alone_makes(all, first)
    == (site.series.get(first) is some(made) and makers.sole(made.makers) == some(maker))
  claim if site.series.get(first) is some(made) { made.is_current(site.memory, first, Stale()) }

  makers.makers_are_as_meant(site.plan, site.memory.sources, all, first, maker)
}

proof fn only_templates_are_paged(all: Sources, job: Job) {
  require belongs(all, job), job.number > 1
  claim job.first.has('.')

  prove layout.role_of(job.maker.source) is not some(:recipe(_) | :asset(_))
}

spec fn job_for(site: Site, page: Text) -> Job? {
  (first, number) = try place_among(site.series, page)
  made = try site.series.get(first)
  Job { first, maker: try makers.sole(made.makers), number, count: made.sheets.size }
}

// If one page of a list is in the site, then so are the others, which `previous` and `next` lead
// to.
pub proof fn lists_have_no_gaps(site: Site, page: Text, job: Job, number: Int, other: Text) {
  require site.pages.has(page), job_for(site, page) == some(job)
  require 1 <= number <= job.count, layout.name_of(job.first, number) == other
  claim site.pages.has(other)

  no_page_is_left_over(site, site.memory.sources, page)
  pages_are_fresh(site, site.memory.sources, Job { ..job, number }, other)
}

// The site has no other pages.
pub proof fn no_page_is_left_over(site: Site, all: Sources, page: Text) {
  require every other: Text { all.get(other) == site.memory.sources.get(other) }
  require site.pages.has(page)
  claim job_for(site, page) is some(job)
    and belongs(all, job)
    and layout.name_of(job.first, job.number) == page

  prove site.pages.get(page) == page_among(site.series, page)

  if place_among(site.series, page) is some((first, _)) { has_its_makers(site, first) }
  if job_for(site, page) is some(job) {
    has_its_series(site, all, job.first, job.maker)
    series.pages_are_fresh(site.series[job.first], site.memory, all, job)
  }
}

// Two sites with the same sources have the same pages, byte for byte, however each got there.
pub proof fn history_leaves_no_mark(a: Site, b: Site) {
  require every path: Text { a.memory.sources.get(path) == b.memory.sources.get(path) }
  claim every page: Text { a.pages.get(page) == b.pages.get(page) }

  prove every page: Text { a.pages.get(page) == b.pages.get(page) } by {
    if a.pages.has(page) { is_in_both(a, b, a.memory.sources, page) }
    if b.pages.has(page) { is_in_both(b, a, a.memory.sources, page) }
  }
}

proof fn is_in_both(a: Site, b: Site, all: Sources, page: Text) {
  require every path: Text { all.get(path) == a.memory.sources.get(path) }
  require every path: Text { all.get(path) == b.memory.sources.get(path) }
  require a.pages.has(page)
  claim a.pages.get(page) == b.pages.get(page)

  no_page_is_left_over(a, all, page)
  if job_for(a, page) is some(job) {
    pages_are_fresh(a, all, job, page)
    pages_are_fresh(b, all, job, page)
  }
}

// Whatever a site had missed, once it takes in a sweep it's the same as any other that does.
pub proof fn a_sweep_mends_everything(
  sweep: Snapshot,
  stale: Site,
  watched: Site,
  empty: Site,
  rebuilt: Site,
) {
  require every top in layout.top_folders { sweep.roots.has(top) }
  require sweep.is_taken_in(stale.memory.sources, watched.memory.sources)
  require sweep.is_taken_in(empty.memory.sources, rebuilt.memory.sources)
  claim every page: Text { watched.pages.get(page) == rebuilt.pages.get(page) }

  prove every path: Text {
    if is_in_top_folder(path) { sweep.reaches(path) }
  }

  prove every path: Text {
    watched.memory.sources.get(path) == rebuilt.memory.sources.get(path)
  } by {
    spec source: Source? = if sweep.found.get(path) is some(found) {
      accepted(path, found)
    } else {
      none
    }

    both_equal(watched.memory.sources.get(path), rebuilt.memory.sources.get(path), source)
  }

  history_leaves_no_mark(watched, rebuilt)
}

proof fn both_equal(a: Source?, b: Source?, source: Source?) {
  require a == source, b == source
  claim a == b
}
