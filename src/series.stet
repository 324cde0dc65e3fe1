// A series is the pages that stand or fall together: all those of a paged list, or else just one.
// It goes by the name of its first page. Each page remembers its own lookups.
import ./asker { Asker }
import ./listings { Listings }
import ./lookups { Lookup }
import ./makers { Maker }
import ./memory { Memory, PageId }
import ./phrases
import ./render { BadPage, Clash, Job }
import ./sources { Sources }

part series_rules

// What became of a lookup's answer. It's shared by all the pages that made the lookup.
pub data Notice { lookup: Lookup, reason: Text }

// The pages whose answers have changed.
pub type Stale = Map<PageId, List<Frozen<Notice>>>

// What keeps a series out of the site. `clash` is the page whose name is wanted twice, if any is.
pub data Fault { number: Int, problem: Text, clash: Text? = none }

pub type Outcome = made(Frozen<List<u8>>) | failed(Fault)

// One rendering of one page. `excluding` has the fields of its `-` terms.
pub data Sheet { outcome: Outcome, excluding: List<Text>, listings: Listings }

// It has no sheets if its pages couldn't be counted.
pub type Series {
  pub readonly makers: List<Maker> = [],
  pub readonly sheets: List<Sheet> = [],
  pub readonly faults: List<Fault> = [],
}
  claim @sheets.is_empty()
    or @faults.is_empty() == every sheet in @sheets { sheet.outcome is :made(_) }

pub fn Series.new() -> Series { Series {} }

// How many pages it has in the site.
pub fn Series.size(self) -> Int {
  if @faults.is_empty() { @sheets.size } else { 0 }
}

pub fn Series.page(self, number: Int) -> Frozen<List<u8>>? {
  if 1 <= number <= @size() { @sheets[number - 1].contents() } else { none }
}

fn Sheet.contents(self) -> Frozen<List<u8>>? {
  if @outcome is :made(contents) { contents } else { none }
}

// The lookups that say how many pages there are, which are remembered as those of a page 0.
pub fn counting(first: Str) -> PageId { PageId { series: first, number: 0 } }

// Returns the series as it is now, and only renders the pages that may differ. The lookups that led
// to a fault are remembered like any others, so the pages come back when that's mended.
pub fn Series.remake(
  self,
  first: Str,
  take now_made_by: List<Maker>,
  stale: Stale,
  edit known: Memory,
) -> Series {
  proved require @is_current(known, first, stale)
  claim result.makers == now_made_by and result.is_current(known, first, Stale())
  claim keeps_all_but(known, old known, first, 0, Size.largest())

  var sheets = List<Sheet>(), faults = List<Fault>()
  if makers.sole(now_made_by) is some(maker) {
    count = count_again(first, maker, edit known) catch e {
      faults.push(Fault { number: 0, problem: e.message })
      0
    }

    is_alike = @makers == now_made_by and @sheets.size == count
    sheets =
      render_all(first, maker, count, if is_alike { @sheets[..] } else { [] }, stale, edit known)
    for sheet in sheets {
      if sheet.outcome is :failed(fault) { faults.push(fault) }
    }
  } else {
    known.forget(counting(first))
    if not now_made_by.is_empty() {
      rivals = phrases.first_few(now_made_by.map(maker => maker.describe()), ", ")
      problem = "{first}: it would be made by each of {rivals}"
      faults.push(Fault { number: 0, problem, clash: first })
    }
  }

  forget_pages(first, sheets.size, @sheets.size, edit known)
  Series { makers: now_made_by, sheets, faults }
}

fn id_of(job: Job) -> PageId { PageId { series: job.first, number: job.number } }

fn count_again(first: Str, maker: Maker, edit known: Memory) -> Size {
  claim is_counted(known, first, maker, if succeeds { result } else { 0 })
  claim keeps_all_but(known, old known, first, 0, 0)

  known.forget(counting(first))
  var asker = Asker(replace(edit known, Memory.new()), counting(first))
  count = render.count_pages(first, maker, edit asker) catch e {
    known = asker.into_memory()
    fail e
  }

  known = asker.into_memory()
  count
}

// A page is taken from `earlier` unless it's stale.
fn render_all(
  first: Str,
  maker: Maker,
  count: Size,
  earlier: [Sheet],
  stale: Stale,
  edit known: Memory,
) -> List<Sheet> {
  proved require are_rendered(known, first, maker, count, earlier, stale)
  claim result.size == count and are_rendered(known, first, maker, count, result, Stale())
  claim keeps_all_but(known, old known, first, 1, count)

  var sheets = List<Sheet>()
  for at in 0..count {
    invariant sheets.size == at and are_rendered(known, first, maker, count, sheets, Stale())
    invariant keeps_all_but(known, old known, first, 1, at)

    job = Job { first, maker, number: at + 1, count }
    is_kept = at < earlier.size and not stale.has(id_of(job))
    sheets.push(if is_kept { earlier[at] } else { render_again(job, edit known) })
  }

  sheets
}

fn render_again(job: Job, edit known: Memory) -> Sheet {
  claim is_rendered(known, job, result.contents())
  claim keeps_all_but(known, old known, job.first, job.number, job.number)

  known.forget(id_of(job))
  var asker = Asker(replace(edit known, Memory.new()), id_of(job))
  outcome: Outcome = (Outcome.made(render.render(job, edit asker))) catch e {
    :failed(match e {
      BadPage(bad) => Fault { number: job.number, problem: bad.message }
      Clash(clash) => Fault {
        number: job.number,
        problem: "{clash.page}: {job.maker.describe()} would make it, but pages/ has that name",
        clash: clash.page,
      }
    })
  }

  sheet = Sheet { outcome, excluding: asker.excluding, listings: asker.listings }
  known = asker.into_memory()
  sheet
}

// Forgets the pages that a series no longer has.
fn forget_pages(first: Str, count: Size, old_count: Size, edit known: Memory) {
  claim keeps_all_but(known, old known, first, count + 1, old_count)

  for at in count..old_count { known.forget(PageId { series: first, number: at + 1 }) }
}
