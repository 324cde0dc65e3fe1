// A page's only way to the sources while it's rendered. It holds the memory meanwhile.
import ./listings { Listing, Listings, Picks }
import ./lookups { Answer, Lookup }
import ./memory { Memory, PageId }
import ./sources { Sources }
import ./template { Term }

pub type Asker {
  memory: Memory,
  page: PageId,
  // The fields of the `-` terms in the page's searches. Its lookups don't have them all, since a
  // term may come to no words.
  pub readonly excluding: List<Text> = [],
  pub readonly listings: Listings = Map(),
}

// Whether these sources would have given the page every answer that it has had.
pub spec fn Asker.fits(self, all: Sources) -> Bool {
  opaque
  @memory.fits(@page, all)
}

// Whether nothing has happened since `earlier`, but that the page has asked more.
pub spec fn Asker.follows(self, earlier: Asker) -> Bool {
  opaque
  @page == earlier.page
    and identical(@memory.sources, earlier.memory.sources)
    and @memory.keeps_others(@page, earlier.memory)
    and every all: Sources {
      if @fits(all) { earlier.fits(all) }
    }
}

pub proof fn fits_earlier(earlier: Asker, later: Asker, all: Sources) {
  require later.follows(earlier), later.fits(all)

  about later.follows(earlier), later.fits(all)
  claim earlier.fits(all)
}

pub proof fn follows_itself(asker: Asker) {
  about asker.follows(asker)
  claim asker.follows(asker)
}

pub proof fn follows_on(first: Asker, second: Asker, third: Asker) {
  require second.follows(first), third.follows(second)

  about second.follows(first), third.follows(second)
  claim third.follows(first)
}

pub fn Asker.new(take memory: Memory, take page: PageId) -> Asker { Asker { memory, page } }

pub fn Asker.ask(edit self, lookup: Lookup) -> Answer {
  claim @follows(old self)
  claim every all: Sources {
    @fits(all) == ((old self).fits(all) and lookup.is_answered_by(all, result))
  }

  @memory.ask(@page, lookup)
}

pub fn Asker.note_exclusions(edit self, terms: [Term]) {
  claim @follows(old self)

  for term in terms {
    if not term.is_wanted { @excluding.push_unique(term.field) }
  }
}

pub fn Asker.note_listing(edit self, take listing: Listing, take picks: Picks) {
  claim @follows(old self)

  @listings[listing] = picks
}

pub fn Asker.into_memory(take self) -> Memory {
  claim identical(result, @memory) and every all: Sources { result.fits(@page, all) == @fits(all) }

  take @memory
}
