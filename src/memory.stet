// Remembers every lookup that a page has made, with its answer, even if that was "nothing".
import ./lookups { Answer, Lookup }
import ./sources { Edits, Sources, Updates }

// Pages that make the same lookup share one entry, so a list in every page's sidebar is only
// worked out once.
pub data Entry { answer: Answer, pages: Set<Text> }

pub type Memory {
  pub readonly sources: Sources = Map(),
  pub readonly entries: Map<Lookup, Entry> = Map(),
  asked_by: Map<Text, List<Lookup>> = Map(),
}

// A lookup whose answer has changed, and the pages that were given the earlier one.
pub data Shift { lookup: Lookup, before: Answer, after: Answer, pages: Set<Text> }

pub fn Memory.new() -> Memory { Memory {} }

pub fn Memory.ask(edit self, page: Str, lookup: Lookup) -> Answer {
  if not @entries.has(lookup) {
    @entries[lookup] = Entry { answer: lookup.answer(@sources), pages: Set() }
  }

  if @entries[lookup].pages.add(page) { @asked_by.get_or_insert(page, []).push(lookup) }
  @entries[lookup].answer
}

// Call this when a page is removed, and before it's rendered again, since it may then ask other
// questions.
pub fn Memory.forget(edit self, page: Str) {
  asked = @asked_by.swap_remove(page) else return
  for lookup in asked {
    edit entry = @entries.get(lookup) else panic("a page's lookups are all remembered")
    entry.pages.swap_remove(page)
    if entry.pages.is_empty() { @entries.swap_remove(lookup) }
  }
}

// Changes the sources, and brings every remembered answer up to date.
pub fn Memory.update(edit self, updates: Updates) -> (Edits, List<Shift>) {
  edits = sources.apply(edit @sources, updates)
  var shifts = List<Shift>()
  for lookup, entry in @entries {
    if not lookup.is_in_doubt(edits) { continue }
    after = lookup.answer(@sources)
    if after != entry.answer {
      shifts.push(Shift { lookup, before: entry.answer, after, pages: entry.pages })
    }
  }

  for shift in shifts { @entries[shift.lookup].answer = shift.after }
  (edits, shifts)
}
