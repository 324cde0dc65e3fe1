// The site as it should be, held in memory and kept in step with what's read from the sources.
import ./explain { News }
import ./layout
import ./makers { Maker, Plan }
import ./memory { Memory, PageId, Shift }
import ./recipe
import ./render { Job }
import ./series { Fault, Reasons, Series, Stale }
import ./sources { Edits, Source, Sources, Updates }

part site_rules

// `special` is a link, a pipe or a device.
pub type Found = file(Frozen<List<u8>>) | special

// What was found at and below some paths. Any other source at or below them is gone.
pub data Snapshot { roots: Set<Text>, found: Map<Text, Found> }

pub const unrenderable = "it can't be rendered"

pub type Site {
  memory: Memory = Memory.new(),
  pub readonly pages: Map<Text, Frozen<List<u8>>> = Map(),  // by their paths in the site
  plan: Plan = Plan(Map()),
  series: Map<Text, Series> = Map(),      // by the path of each one's first page
  rejected: Map<Text, Rejected> = Map(),  // why a source is left out, by its path
}
  // No page is out of date, missing or left over.
  claim @plan.is_for(@memory.sources)
  claim every first: Text { is_settled(@memory, @plan, @series, first) }
  claim every page: Text { @pages.get(page) == page_among(@series, page) }
  // A sweep reaches every source.
  claim every path, _ in @memory.sources { is_in_top_folder(path) }

data Rejected { reason: Text, is_broken_recipe: Bool = false }

pub fn Site.new() -> Site { Site {} }

// One mistake in a shared template is one problem, however many pages it breaks.
pub fn Site.problems(self) -> List<Text> {
  rejections = @rejected.map((path, rejected) => "{path}: {rejected.reason}")
  var problems = Set.of(rejections + @plan.problems)
  for _, made in @series { problems.extend(made.faults.map(fault => fault.problem)) }
  problems.keys().sorted()
}

// Returns none if the page isn't left out, or if nothing would make it.
pub fn Site.why_left_out(self, page: Str) -> Text? {
  if layout.source_for(page) is some(path) and @rejected.get(path)?.is_broken_recipe == true {
    return "its recipe is broken"
  }

  fault = try fault_among(@series, page)
  if fault.clash is some(name) { "there's a clash at {name}" } else { "its template is broken" }
}

pub fn Site.is_unrenderable(self, page: Str) -> Bool { is_broken_among(@series, page) }

// Returns the series that a page would be in, and its number there.
fn place_among(all: Map<Text, Series>, page: Str) -> (Text, Int)? {
  if all.has(page) { (page, 1) } else { layout.without_number(page) }
}

fn page_among(all: Map<Text, Series>, page: Str) -> Frozen<List<u8>>? {
  (first, number) = try place_among(all, page)
  (try all.get(first)).page(number)
}

fn fault_among(all: Map<Text, Series>, page: Str) -> Fault? {
  (first, number) = try place_among(all, page)
  made = try all.get(first)
  if made.sheets.is_empty() or number <= made.sheets.size { made.faults.first() } else { none }
}

fn is_broken_among(all: Map<Text, Series>, page: Str) -> Bool {
  fault_among(all, page) is some(fault) and fault.clash is none
}

fn broken_recipes(rejected: Map<Text, Rejected>) -> Set<Text> {
  Set.of(rejected.keys().filter(path => rejected[path].is_broken_recipe))
}

// The fields that some page leaves out recipes by, though no recipe has them.
pub fn Site.unknown_fields(self) -> List<Text> {
  var names = Set<Text>()
  for _, made in @series {
    for sheet in made.sheets { names.extend(sheet.excluding) }
  }

  names.keys().filter(name => name is not "id" | "folder" and not @has_field(name)).sorted()
}

fn Site.has_field(self, name: Str) -> Bool {
  @memory.sources.any((_, source) => source is :recipe(dish) and dish.fields.has(name))
}

// Takes in what was read, and renders the pages whose answers have changed. Returns the pages that
// are now different, new or gone.
pub fn Site.update(edit self, snapshot: Snapshot) -> Map<Text, Reasons> {
  claim snapshot.is_taken_in(old @memory.sources, @memory.sources)
  claim every page: Text {
    result.has(page) == (@pages.get(page) != (old @pages).get(page))
  }

  claim every page: Text {
    if (old self).leaves_alone(page, self) { not result.has(page) }
  }

  updates = @interpret(snapshot)
  (edits, shifts) = @memory.update(updates)
  proof updates_take_it_in(snapshot, updates, old @memory.sources, @memory.sources)
  news = News { edits, broken: broken_recipes(@rejected) }
  stale = stale_pages(shifts, news)

  // The edits hold a copy of each recipe, so only this is kept while pages are rendered.
  comings_and_goings = news.comings_and_goings()
  old_plan = replace(edit @plan, Plan(@memory.sources))

  var suspects = Map<Text, Reasons>()
  for first in affected_series(comings_and_goings.keys(), stale, old_plan, @plan) {
    was = @series.swap_remove(first) else Series.new()
    now = was.remake(first, @plan.makers_of(@memory.sources, first), stale, edit @memory)
    var shared = explain.makers_changed(comings_and_goings, was.makers, now.makers)
    shared.add_all(series.shared_reasons(first, was, now, stale))
    for number in 1..=max(max(was.size(), now.size()), 1) {
      edit reasons = suspects.get_or_insert(layout.numbered(first, number), Set())
      reasons.add_all(shared)
      reasons.add_all(series.reasons_of(first, number, stale))
    }

    if not now.makers.is_empty() { @series[first] = now }
  }

  take_pages(edit @pages, @series, suspects)
}

fn stale_pages(shifts: [Shift], news: News) -> Stale {
  claim every page: PageId {
    result.has(page) == shifts.any(shift => shift.pages.has(page))
  }

  var stale = Stale()
  for at, shift in shifts {
    invariant every other: PageId {
      stale.has(other) == shifts[..at].any(done => done.pages.has(other))
    }

    spec earlier = stale
    reason = explain.shifted(shift, news)
    for page in shift.pages {
      invariant every other: PageId {
        stale.has(other)
          == (earlier.has(other) or (shift.pages.has(other) and not _rest.has(other)))
      }

      edit reasons = stale.get_or_insert(page, Set())
      if reason is some(text) { reasons.add(text) }
    }
  }

  stale
}

// Returns the series that have a stale page, or whose makers have come or gone.
fn affected_series(came_or_went: [Text], stale: Stale, before: Plan, after: Plan) -> Set<Text> {
  var affected = Set<Text>()
  for path in came_or_went {
    if layout.page_of(path) is some(page) { affected.add(page) }
  }

  for page in before.wanted.keys() + after.wanted.keys() {
    if before.wanted.get(page) != after.wanted.get(page) { affected.add(page) }
  }

  for page, _ in stale { affected.add(page.series) }
  affected
}

// Brings the suspects into line with their series, and returns those that differed.
fn take_pages(
  edit pages: Map<Text, Frozen<List<u8>>>,
  all: Map<Text, Series>,
  suspects: Map<Text, Reasons>,
) -> Map<Text, Reasons> {
  var touched = Map<Text, Reasons>()
  for page, reasons in suspects {
    contents = page_among(all, page)
    if pages.get(page) == contents { continue }

    if contents is some(bytes) { pages[page] = bytes } else { pages.swap_remove(page) }
    touched[page] = reasons
    if is_broken_among(all, page) { touched[page].add(unrenderable) }
  }

  touched
}

fn Site.interpret(edit self, snapshot: Snapshot) -> Updates {
  claim identical(@memory, old @memory) and identical(@pages, old @pages)
  claim snapshot.calls_for(result, @memory.sources)

  var updates = Updates()
  for path, _ in @memory.sources {
    invariant every other: Text {
      updates.has(other)
          == (@memory.sources.has(other) and snapshot.reaches(other) and not _rest.has(other))
        and updates.get(other) is not some(some(_))
    }

    if snapshot.covers(path) { updates[path] = none }
  }

  @rejected.retain((path, _) => not snapshot.covers(path))
  spec removals = updates
  for path, found in snapshot.found {
    invariant every other: Text {
      if snapshot.found.get(other) is some(there) and not _rest.has(other) {
        updates.get(other) is some(source) and identical(source, accepted(other, there))
      } else {
        identical(updates.get(other), removals.get(other))
      }
    }

    source: Source? = source_of(path, found) catch e {
      @rejected[path] = e
      none
    }

    updates[path] = source
  }

  updates
}

pub fn Snapshot.covers(self, path: Str) -> Bool {
  claim result == @reaches(path)

  if @roots.has(path) { return true }
  folders = recipe.folders_above(path)
  prove every root in @roots { folders.has(root) == path.starts_with(root + "/") }
  folders.any(folder => @roots.has(folder))
}

fn source_of(path: Str, found: Found) -> Source? {
  // A change behind a link would go unreported.
  :file(contents) = found else fail Rejected { reason: "it's a link or a special file" }
  match try layout.role_of(path) {
    :recipe(id) => :recipe(recipe.parse(id, contents.value) catch e {
      fail Rejected { reason: e.message, is_broken_recipe: true }
    })
    :template(_) | :per_value | :asset(_) | :part => :file(contents)
    :misplaced(reason) => fail Rejected { reason }
  }
}
