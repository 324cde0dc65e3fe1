// The site as it should be, held in memory and kept in step with what's read from the sources.
import ./explain { LeftOut, News, Reasons, Remade }
import ./field_names
import ./layout
import ./makers { Maker, Plan }
import ./memory { Memory, PageId, Shift }
import ./recipe
import ./relative_paths
import ./render { Job }
import ./series { Fault, Series, Stale }
import ./sources { Edits, Source, Sources, Updates }

part site_rules

// `special` is a link, a pipe or a device.
pub type Found = file(Frozen<List<u8>>) | special

// What was found at and below some paths. Any other source at or below them is gone.
pub data Snapshot { roots: Set<Text>, found: Map<Text, Found> }

pub type Site {
  memory: Memory,
  pub readonly pages: Map<Text, Frozen<List<u8>>> = Map(),  // by their paths in the site
  plan: Plan,
  series: Map<Text, Series>,              // by the path of each one's first page
  rejected: Map<Text, Rejected> = Map(),  // why a source is left out, by its path
}
  // No page is out of date, missing or left over.
  claim @plan.is_for(@memory.sources)
  claim every first: Text { is_settled(@memory, @plan, @series, first) }
  claim every page: Text { @pages.get(page) == page_among(@series, page) }
  // A sweep reaches every source.
  claim every path, _ in @memory.sources { is_in_top_folder(path) }

data Rejected { reason: Text, is_broken_recipe: Bool = false }

pub fn Site.new() -> Site {
  (known, all_series) = (Memory.new(), Map<Text, Series>())
  plan = Plan(known.sources)
  prove every first: Text { is_settled(known, plan, all_series, first) } by {
    makers.nothing_is_made_from_nothing(plan, known.sources, first)
  }

  Site { memory: known, plan, series: all_series }
}

// One mistake in a shared template is one problem, however many pages it breaks.
pub fn Site.problems(self) -> List<Text> {
  rejections = @rejected.map((path, rejected) => "{path}: {rejected.reason}")
  var problems = Set.of(rejections + @plan.problems)
  for _, made in @series { problems.extend(made.faults.map(fault => fault.problem)) }
  problems.keys().sorted()
}

// Returns none if the page isn't left out, or if nothing would make it.
pub fn Site.why_left_out(self, page: Str) -> LeftOut? {
  if layout.source_for(page) is some(path) and @rejected.get(path)?.is_broken_recipe == true {
    return :broken_recipe
  }

  fault = try fault_among(@series, page)
  if fault.clash is some(name) { :clash(name) } else { :broken_template }
}

pub fn Site.is_unrenderable(self, page: Str) -> Bool { is_broken_among(@series, page) }

// Returns the series that a page would be in, and its number there.
fn place_among(all_series: Map<Text, Series>, page: Str) -> (Text, Int)? {
  if all_series.has(page) { (page, 1) } else { layout.without_number(page) }
}

fn page_among(all_series: Map<Text, Series>, page: Str) -> Frozen<List<u8>>? {
  (first, number) = try place_among(all_series, page)
  (try all_series.get(first)).page(number)
}

fn fault_among(all_series: Map<Text, Series>, page: Str) -> Fault? {
  (first, number) = try place_among(all_series, page)
  made = try all_series.get(first)
  if made.sheets.is_empty() or number <= made.sheets.size { made.faults.first() } else { none }
}

fn is_broken_among(all_series: Map<Text, Series>, page: Str) -> Bool {
  fault_among(all_series, page) is some(fault) and fault.clash is none
}

fn broken_recipes(rejected: Map<Text, Rejected>) -> Set<Text> {
  Set.of(rejected.keys().filter(path => rejected[path].is_broken_recipe))
}

// The fields that some page leaves out recipes by, though no recipe has them.
pub fn Site.unknown_fields(self) -> List<Text> {
  var names = Set<Text>()
  for _, made in @series {
    for sheet in made.sheets { names.extend(sheet.excluding) }
  }

  names.keys().filter(name => not field_names.is_path(name) and not @has_field(name)).sorted()
}

fn Site.has_field(self, name: Str) -> Bool {
  @memory.sources.any((_, source) => source is :recipe(dish) and dish.fields.has(name))
}

// Takes in what was read, and renders the pages whose answers have changed. Returns the pages that
// are now different, new or gone.
pub fn Site.update(edit self, snapshot: Snapshot) -> Map<Text, Reasons> {
  claim snapshot.is_taken_in(old @memory.sources, @memory.sources)
  claim every page: Text {
    result.has(page) == (@pages.get(page) != (old @pages).get(page))
  }

  claim every page: Text {
    if (old self).leaves_alone(page, @plan, @memory.sources) { not result.has(page) }
  }

  updates = @interpret(snapshot)
  (edits, shifts) = @memory.update(updates)
  proof updates_take_it_in(snapshot, updates, old @memory.sources, @memory.sources)
  var news = News { edits, broken: broken_recipes(@rejected) }
  stale = stale_pages(shifts, news)
  comings_and_goings = news.comings_and_goings()

  // The edits hold a copy of each recipe, so a first build lets go of them before it renders.
  if stale.is_empty() { news = News { edits: Map() } }

  old_plan = replace(edit @plan, Plan(@memory.sources))
  affected = affected_series(@memory.sources, comings_and_goings.keys(), stale, old_plan, @plan)
  prove every first: Text {
    is_kept(@memory, @series, first, stale)
      and (affected.has(first) or is_settled(@memory, @plan, @series, first))
  } by {
    prove is_settled(old @memory, old_plan, @series, first)
    if @series.get(first) is some(made) {
      series.stays_current(made, first, old @memory, Stale(), @memory, stale)
      if not affected.has(first) {
        series.stays_current(made, first, @memory, stale, @memory, Stale())
      }
    }
  }

  prove every first: Text {
    if (old self).is_undisturbed(first, @plan, @memory.sources) { not affected.has(first) }
  } by {
    prove every id, _ in stale { not (old @memory).fits(id, @memory.sources) }
  }

  suspects =
    remake_all(edit @series, edit @memory, @plan, affected, stale, news, comings_and_goings)
  proof only_suspects_differ(@pages, old @series, @series, suspects)
  touched = take_pages(edit @pages, @series, suspects)
  prove every page: Text {
    if (old self).leaves_alone(page, @plan, @memory.sources) {
      page_among(@series, page) == page_among(old @series, page)
    }
  } by {
    if (old self).leaves_alone(page, @plan, @memory.sources) {
      is_in_same_series(old @series, @series, page)
    }
  }

  touched
}

// The pages that may differ now, each with what it's to be told if it does.
type Suspects = Map<Text, Set<Text>>

fn remake_all(
  edit all_series: Map<Text, Series>,
  edit known: Memory,
  plan: Plan,
  affected: Set<Text>,
  stale: Stale,
  news: News,
  comings_and_goings: Map<Text, Text>,
) -> Suspects {
  proved require every first: Text {
    if affected.has(first) {
      is_kept(known, all_series, first, stale)
    } else {
      is_settled(known, plan, all_series, first)
    }
  }

  claim identical(known.sources, old known.sources)
  claim every first: Text { is_settled(known, plan, all_series, first) }
  claim every first: Text {
    affected.has(first) or identical(all_series.get(first), (old all_series).get(first))
  }

  claim every page: Text {
    result.has(page) or page_among(all_series, page) == page_among(old all_series, page)
  }

  var suspects = Suspects()
  for first in affected {
    invariant identical(known.sources, old known.sources)
    invariant every other: Text {
      if _rest.has(other) {
        is_kept(known, all_series, other, stale)
      } else {
        is_settled(known, plan, all_series, other)
      }
    }

    invariant every other: Text {
      affected.has(other) or identical(all_series.get(other), (old all_series).get(other))
    }

    invariant every page: Text {
      suspects.has(page) or page_among(all_series, page) == page_among(old all_series, page)
    }

    spec earlier = all_series
    spec knew = known
    was = all_series.get(first) else Series.new()
    now = was.remake(first, plan.makers_of(known.sources, first), stale, edit known)
    add_suspects(edit suspects, Remade { first, was, now, stale, known, news, comings_and_goings })
    if now.makers.is_empty() { all_series.swap_remove(first) } else { all_series[first] = now }

    prove is_settled(known, plan, all_series, first)
    prove every other: Text {
      if other != first {
        (if is_kept(knew, earlier, other, stale) { is_kept(known, all_series, other, stale) })
          and (if is_settled(knew, plan, earlier, other) {
            is_settled(known, plan, all_series, other)
          })
      }
    } by {
      others_are_unharmed(knew, known, plan, earlier, all_series, first, other, stale)
    }
  }

  suspects
}

// Adds each page that the series had or has. Its first name is added even if it has no pages, since
// no other series can then have that one.
fn add_suspects(edit suspects: Suspects, remade: Remade) {
  claim suspects.has(remade.first) and every page, _ in old suspects { suspects.has(page) }
  claim every page: Text {
    if layout.without_number(page) is some((name, number)) and name == remade.first {
      suspects.has(page) or number > max(remade.was.size(), remade.now.size())
    }
  }

  first = remade.first
  shared = remade.shared_reasons()
  for at in 0..max(max(remade.was.size(), remade.now.size()), 1) {
    invariant (at == 0 or suspects.has(first))
      and every page, _ in old suspects { suspects.has(page) }
    invariant every page: Text {
      if layout.without_number(page) is some((name, number)) and name == first {
        suspects.has(page) or number > at
      }
    }

    edit sentences = suspects.get_or_insert(layout.numbered(first, at + 1), Set())
    sentences.add_all(shared)
    sentences.add_all(remade.reasons_of(at + 1))
  }
}

fn stale_pages(shifts: [Shift], news: News) -> Stale {
  claim every page: PageId {
    result.has(page) == shifts.any(shift => shift.pages.has(page))
  }

  var stale = Stale()
  for shift in shifts {
    spec earlier = stale
    notice = explain.notice_of(shift, news)
    for page in shift.pages {
      invariant every other: PageId {
        stale.has(other)
          == (earlier.has(other) or (shift.pages.has(other) and not _rest.has(other)))
      }

      edit notices = stale.get_or_insert(page, [])
      if notice is some(told) { notices.push(told) }
    }
  }

  stale
}

// Returns the series that have a stale page, or other makers than they had.
fn affected_series(
  all: Sources,
  came_or_went: [Text],
  stale: Stale,
  before: Plan,
  after: Plan,
) -> Set<Text> {
  claim every first: Text {
    result.has(first)
      == ((any id, _ in stale { id.series == first })
        or (layout.own_source(first) is some(path) and came_or_went.has(path))
        or before.makers_in(all, first) != after.makers_in(all, first))
  }

  var affected = Set<Text>()
  for at, path in came_or_went {
    invariant every first: Text {
      affected.has(first) == (layout.own_source(first) is some(own) and came_or_went[..at].has(own))
    }

    if layout.page_of(path) is some(page) { affected.add(page) }
  }

  spec by_source = affected
  planned = before.wanted.keys() + after.wanted.keys()
  for at, page in planned {
    invariant every first: Text {
      affected.has(first)
        == (by_source.has(first)
          or (planned[..at].has(first)
            and before.makers_in(all, first) != after.makers_in(all, first)))
    }

    if before.makers_of(all, page) != after.makers_of(all, page) { affected.add(page) }
  }

  spec by_maker = affected
  for id, _ in stale {
    invariant every first: Text {
      affected.has(first)
        == (by_maker.has(first)
          or any done, _ in stale { done.series == first and not _rest.has(done) })
    }

    affected.add(id.series)
  }

  affected
}

// Brings the suspects into line with their series, and returns those that differed.
fn take_pages(
  edit pages: Map<Text, Frozen<List<u8>>>,
  all_series: Map<Text, Series>,
  suspects: Suspects,
) -> Map<Text, Reasons> {
  proved require every page: Text {
    suspects.has(page) or pages.get(page) == page_among(all_series, page)
  }

  claim every page: Text { pages.get(page) == page_among(all_series, page) }
  claim every page: Text {
    result.has(page) == (pages.get(page) != (old pages).get(page))
  }

  var touched = Map<Text, Reasons>()
  for page, sentences in suspects {
    invariant every other: Text {
      touched.has(other) == (pages.get(other) != (old pages).get(other))
        and if _rest.has(other) {
          not touched.has(other)
        } else {
          pages.get(other) == page_among(all_series, other)
        }
    }

    contents = page_among(all_series, page)
    if pages.get(page) == contents { continue }

    if contents is some(bytes) { pages[page] = bytes } else { pages.swap_remove(page) }
    touched[page] = Reasons { sentences, is_unrenderable: is_broken_among(all_series, page) }
  }

  touched
}

fn Site.interpret(edit self, snapshot: Snapshot) -> Updates {
  claim identical(self, Site { ..old self, rejected: @rejected })
  claim snapshot.calls_for(result, @memory.sources)

  var updates = Updates()
  for path, _ in @memory.sources {
    invariant every other: Text {
      updates.has(other)
          == (@memory.sources.has(other) and snapshot.reaches(other) and not _rest.has(other))
        and updates.get(other) is not some(some(_))
    }

    if snapshot.covers(path) { updates[path] = none }
  }

  @rejected.retain((path, _) => not snapshot.covers(path))
  spec removals = updates
  for path, found in snapshot.found {
    invariant every other: Text {
      if snapshot.found.get(other) is some(there) and not _rest.has(other) {
        updates.get(other) is some(source) and identical(source, accepted(other, there))
      } else {
        identical(updates.get(other), removals.get(other))
      }
    }

    source: Source? = source_of(path, found) catch e {
      @rejected[path] = e
      none
    }

    updates[path] = source
  }

  updates
}

pub fn Snapshot.covers(self, path: Str) -> Bool {
  claim result == @reaches(path)

  if @roots.has(path) { return true }
  folders = relative_paths.folders_above(path)
  prove every root in @roots { folders.has(root) == path.starts_with(root + "/") }
  folders.any(folder => @roots.has(folder))
}

fn source_of(path: Str, found: Found) -> Source? {
  // A change behind a link would go unreported.
  :file(contents) = found else fail Rejected { reason: "it's a link or a special file" }
  match try layout.role_of(path) {
    :recipe(id) => :recipe(recipe.parse(id, contents.value) catch e {
      fail Rejected { reason: e.message, is_broken_recipe: true }
    })
    :template(_) | :per_value | :asset(_) | :part => :file(contents)
    :misplaced(reason) => fail Rejected { reason }
  }
}
