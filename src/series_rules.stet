// The terms for the claims that a series is what its maker means.
part of series

// Whether each page that isn't stale is right, and stays so while its answers do.
pub spec fn Series.is_current(self, known: Memory, first: Text, stale: Stale) -> Bool {
  opaque
  maker = makers.sole(@makers) else return @sheets.is_empty()
  (stale.has(counting(first)) or is_counted(known, first, maker, @sheets.size))
    and every at, sheet in @sheets {
      spec job = Job { first, maker, number: at + 1, count: @sheets.size }
      stale.has(id_of(job)) or is_rendered(known, job, sheet.contents())
    }
}

spec fn is_counted(known: Memory, first: Text, maker: Maker, count: Int) -> Bool {
  opaque
  every all: Sources {
    if known.fits(counting(first), all) { count == (render.count_in(all, first, maker) else 0) }
  }
}

spec fn is_rendered(known: Memory, job: Job, kept: Frozen<List<u8>>?) -> Bool {
  opaque
  every all: Sources {
    if known.fits(id_of(job), all) { is_rendered_from(all, job, kept) }
  }
}

pub spec fn is_rendered_from(all: Sources, job: Job, kept: Frozen<List<u8>>?) -> Bool {
  if kept is some(bytes) {
    render.page_in(all, job) is some(meant) and meant == bytes.value
  } else {
    render.page_in(all, job) is none
  }
}

pub spec fn keeps_other_series(known: Memory, earlier: Memory, first: Text) -> Bool {
  identical(known.sources, earlier.sources) and every other: PageId {
    every all: Sources {
      other.series == first or known.fits(other, all) == earlier.fits(other, all)
    }
  }
}
