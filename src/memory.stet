// Remembers every lookup that a page has made, with its answer, even if that was "nothing".
import ./lookups { Answer, Lookup }
import ./sources { Edits, Sources, Updates }

// A page, by the name of the first in its series. Two series may want the same name for a page.
pub data PageId { series: Text, number: Int = 1 }

// Pages that make the same lookup share one entry, so a list in every page's sidebar is only
// worked out once.
pub data Entry { answer: Answer, pages: Set<PageId> }

pub type Memory {
  pub readonly sources: Sources = Map(),
  pub readonly entries: Map<Lookup, Entry> = Map(),
  asked_by: Map<PageId, List<Lookup>> = Map(),
}
  // No remembered answer is ever out of date.
  claim every lookup, entry in @entries { lookup.is_answered_by(@sources, entry.answer) }
  // `asked_by` leads to all of a page's entries.
  claim every lookup, entry in @entries {
    every page in entry.pages { @asked_by.get(page) is some(asked) and asked.has(lookup) }
  }

pub fn Memory.remembers(self, page: PageId, lookup: Lookup) -> Bool {
  @entries.get(lookup) is some(entry) and entry.pages.has(page)
}

// Whether `all` would give the page every answer that's remembered for it.
pub spec fn Memory.fits(self, page: PageId, all: Sources) -> Bool {
  opaque
  every lookup, entry in @entries {
    if entry.pages.has(page) { lookup.is_answered_by(all, entry.answer) }
  }
}

pub spec fn Memory.keeps_others(self, page: PageId, earlier: Memory) -> Bool {
  every other: PageId {
    every all: Sources {
      other == page or @fits(other, all) == earlier.fits(other, all)
    }
  }
}

// The order in which the sources arrived doesn't matter.
pub proof fn fits_its_sources(known: Memory, page: PageId, all: Sources) {
  require every path: Text { all.get(path) == known.sources.get(path) }
  claim known.fits(page, all)

  prove every lookup, entry in known.entries { lookup.is_answered_by(all, entry.answer) } by {
    lookups.equal_sources_agree(lookup, entry.answer, known.sources, all)
  }
}

// A lookup whose answer has changed, and the pages that were given the earlier one.
pub data Shift { lookup: Lookup, before: Answer, after: Answer, pages: Set<PageId> }

pub fn Memory.new() -> Memory { Memory {} }

pub fn Memory.ask(edit self, page: PageId, lookup: Lookup) -> Answer {
  claim lookup.is_answered_by(@sources, result) and identical(@sources, old @sources)
  claim every asker: PageId {
    every other: Lookup {
      @remembers(asker, other)
        == ((old self).remembers(asker, other) or (asker == page and other == lookup))
    }
  }

  claim @keeps_others(page, old self)
  claim every all: Sources {
    @fits(page, all) == ((old self).fits(page, all) and lookup.is_answered_by(all, result))
  }

  if not @entries.has(lookup) {
    @entries[lookup] = Entry { answer: lookup.answer(@sources), pages: Set() }
  }

  if @entries[lookup].pages.add(page) { @asked_by.get_or_insert(page, []).push(lookup) }
  @entries[lookup].answer
}

// Call this when a page is removed, and before it's rendered again, since it may then ask other
// questions.
pub fn Memory.forget(edit self, page: PageId) {
  claim identical(@sources, old @sources)
  claim every asker: PageId {
    every other: Lookup {
      @remembers(asker, other) == (asker != page and (old self).remembers(asker, other))
    }
  }

  claim @keeps_others(page, old self)

  asked = @asked_by.swap_remove(page) else return
  for at, lookup in asked {
    invariant every other, entry in @entries {
      (old @entries).get(other) is some(earlier) and entry.answer == earlier.answer
    }

    invariant every asker: PageId {
      every other: Lookup {
        (@entries.get(other) is some(entry) and entry.pages.has(asker))
          == ((old self).remembers(asker, other) and not (asker == page and asked[..at].has(other)))
      }
    }

    edit entry = @entries.get(lookup) else panic("a page's lookups are all remembered")
    entry.pages.swap_remove(page)
    if entry.pages.is_empty() { @entries.swap_remove(lookup) }
  }
}

// Changes the sources, and brings every remembered answer up to date.
pub fn Memory.update(edit self, updates: Updates) -> (Edits, List<Shift>) {
  claim sources.are_made(updates, old @sources, @sources)
  claim sources.accounts_for(result.0, old @sources, @sources)
  claim are_all_shifts(result.1, old @entries, @sources)
  claim every asker: PageId {
    every other: Lookup {
      @remembers(asker, other) == (old self).remembers(asker, other)
    }
  }

  claim every page: PageId {
    result.1.any(shift => shift.pages.has(page)) == not (old self).fits(page, @sources)
  }

  claim every page: PageId {
    every all: Sources {
      if (old self).fits(page, @sources) and @fits(page, all) { (old self).fits(page, all) }
    }
  }

  edits = sources.apply(edit @sources, updates)
  prove every lookup, entry in @entries {
    lookup.is_in_doubt(edits) or lookup.is_answered_by(@sources, entry.answer)
  } by {
    if not lookup.is_in_doubt(edits) {
      lookups.answer_survives(lookup, entry.answer, edits, old @sources, @sources)
    }
  }

  shifts = find_shifts(@entries, @sources, edits)
  for at, shift in shifts {
    invariant every other: Lookup {
      identical(@entries.get(other)?.pages, (old @entries).get(other)?.pages)
    }

    invariant every lookup, entry in @entries {
      lookup.is_answered_by(@sources, entry.answer)
        or any i in at..shifts.size { shifts[i].lookup == lookup }
    }

    @entries[shift.lookup].answer = shift.after
  }

  prove every lookup, entry in old @entries {
    if lookup.is_answered_by(@sources, entry.answer) {
      @entries.get(lookup)?.answer == some(entry.answer)
    }
  } by {
    if @entries.get(lookup) is some(now) {
      lookups.answer_is_unique(lookup, @sources, now.answer, entry.answer)
    }
  }

  (edits, shifts)
}

// Whether `shifts` has just the lookups whose remembered answers are wrong for these sources.
pub spec fn are_all_shifts(shifts: [Shift], entries: Map<Lookup, Entry>, all: Sources) -> Bool {
  (every shift in shifts { is_shift(shift, entries, all) }) and every lookup, entry in entries {
    lookup.is_answered_by(all, entry.answer) or any shift in shifts { shift.lookup == lookup }
  }
}

pub spec fn is_shift(shift: Shift, entries: Map<Lookup, Entry>, all: Sources) -> Bool {
  entries.get(shift.lookup) is some(entry)
    and identical(shift.pages, entry.pages)
    and shift.before == entry.answer
    and not shift.lookup.is_answered_by(all, shift.before)
    and shift.lookup.is_answered_by(all, shift.after)
}

fn find_shifts(entries: Map<Lookup, Entry>, all: Sources, edits: Edits) -> List<Shift> {
  proved require every lookup, entry in entries {
    lookup.is_in_doubt(edits) or lookup.is_answered_by(all, entry.answer)
  }

  claim are_all_shifts(result, entries, all)

  var shifts = List<Shift>()
  for lookup, entry in entries {
    invariant every shift in shifts { is_shift(shift, entries, all) }
    invariant every other, known in entries {
      _rest.has(other)
        or other.is_answered_by(all, known.answer)
        or any shift in shifts { shift.lookup == other }
    }

    if not lookup.is_in_doubt(edits) { continue }
    after = lookup.answer(all)
    if after == entry.answer { continue }
    prove not lookup.is_answered_by(all, entry.answer) by {
      if lookup.is_answered_by(all, entry.answer) {
        lookups.answer_is_unique(lookup, all, after, entry.answer)
      }
    }

    shifts.push(Shift { lookup, before: entry.answer, after, pages: entry.pages })
  }

  shifts
}
