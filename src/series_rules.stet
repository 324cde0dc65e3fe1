// The terms for the claims that a series is what its maker means.
part of series

// Whether each page that isn't stale is right, and stays so while its answers do.
pub spec fn Series.is_current(self, known: Memory, first: Text, stale: Stale) -> Bool {
  opaque
  maker = makers.sole(@makers) else return @sheets.is_empty()
  (stale.has(counting(first)) or is_counted(known, first, maker, @sheets.size))
    and are_rendered(known, first, maker, @sheets.size, @sheets, stale)
}

spec fn are_rendered(
  known: Memory,
  first: Text,
  maker: Maker,
  count: Size,
  sheets: [Sheet],
  stale: Stale,
) -> Bool {
  every at, sheet in sheets {
    spec job = Job { first, maker, number: at + 1, count }
    stale.has(id_of(job)) or is_rendered(known, job, sheet.contents())
  }
}

spec fn is_counted(known: Memory, first: Text, maker: Maker, count: Int) -> Bool {
  opaque
  every all: Sources {
    if known.fits(counting(first), all) { count == (render.count_in(all, first, maker) else 0) }
  }
}

spec fn is_rendered(known: Memory, job: Job, kept: Frozen<List<u8>>?) -> Bool {
  opaque
  every all: Sources {
    if known.fits(id_of(job), all) { is_rendered_from(all, job, kept) }
  }
}

pub spec fn is_rendered_from(all: Sources, job: Job, kept: Frozen<List<u8>>?) -> Bool {
  if kept is some(bytes) {
    render.page_in(all, job) is some(meant) and meant == bytes.value
  } else {
    render.page_in(all, job) is none
  }
}

// Whether only the lookups of one series' pages from `low` to `high` may have changed.
pub spec fn keeps_all_but(
  known: Memory,
  earlier: Memory,
  first: Text,
  low: Int,
  high: Int,
) -> Bool {
  identical(known.sources, earlier.sources) and every other: PageId {
    every all: Sources {
      (other.series == first and low <= other.number <= high)
        or known.fits(other, all) == earlier.fits(other, all)
    }
  }
}

// A series stays current while the memory says no less of its pages that aren't stale.
pub proof fn stays_current(
  made: Series,
  first: Text,
  before: Memory,
  was_stale: Stale,
  after: Memory,
  stale: Stale,
) {
  require made.is_current(before, first, was_stale)
  require every id: PageId {
    if id.series == first and not stale.has(id) {
      not was_stale.has(id) and every all: Sources {
        if after.fits(id, all) { before.fits(id, all) }
      }
    }
  }

  claim made.is_current(after, first, stale)
}

// Whether the job is one of a series in which no page is at fault.
pub spec fn is_whole(all: Sources, job: Job) -> Bool {
  render.count_in(all, job.first, job.maker) == some(job.count)
    and 1 <= job.number <= job.count
    and every number in 1..=job.count { render.page_in(all, Job { ..job, number }) is not none }
}

// A series has a page just if all of it can be made, and that page is what its template means.
pub proof fn pages_are_fresh(made: Series, known: Memory, all: Sources, job: Job) {
  require made.is_current(known, job.first, Stale()), makers.sole(made.makers) == some(job.maker)
  require every path: Text { all.get(path) == known.sources.get(path) }
  claim is_whole(all, job) == (job.count == made.sheets.size and made.page(job.number) is not none)
  claim if is_whole(all, job) { is_rendered_from(all, job, made.page(job.number)) }

  // The sources fit each page's answers, and the page is right for any that do.
  prove every id: PageId { known.fits(id, all) } by { memory.fits_its_sources(known, id, all) }

  if job.count == made.sheets.size {
    prove every number in 1..=job.count {
      is_rendered_from(all, Job { ..job, number }, made.sheets[number - 1].contents())
    }
  }
}
