// The site as it should be, held in memory and kept in step with what's read from the sources.
import ./asker { Asker }
import ./explain { News }
import ./layout
import ./memory { Memory, Shift }
import ./recipe
import ./render
import ./sources { Edits, Source, Sources, Updates }

part site_rules

// `special` is a link, a pipe or a device.
pub type Found = file(Frozen<List<u8>>) | special

// What was found at and below some paths. Any other source at or below them is gone.
pub data Snapshot { roots: Set<Text>, found: Map<Text, Found> }

// Why a page has to be written or removed.
pub type Reasons = Set<Text>

pub const unrenderable = "it can't be rendered"

pub type Site {
  memory: Memory = Memory.new(),
  pub readonly pages: Map<Text, Frozen<List<u8>>> = Map(),  // by their paths in the site
  // Why a source is left out, and why a source's page couldn't be rendered, by the source's path.
  rejected: Map<Text, Rejected> = Map(),
  unrendered: Map<Text, Text> = Map(),
  excluding: Map<Text, List<Text>> = Map(),  // the fields of a page's `-` terms, by its source
}
  // No page is out of date, missing or left over.
  claim every path: Text {
    if layout.page_of(path) is some(page) { is_current(@memory, path, @pages.get(page)) }
  }
  claim every page, _ in @pages { has_a_source(page) }
  // A sweep reaches every source.
  claim every path, _ in @memory.sources { is_in_top_folder(path) }

data Rejected { reason: Text, is_broken_recipe: Bool = false }

pub fn Site.new() -> Site { Site {} }

// One mistake in a shared template is one problem, however many pages it breaks.
pub fn Site.problems(self) -> List<Text> {
  rejections = @rejected.map((path, rejected) => "{path}: {rejected.reason}")
  Set.of(rejections + @unrendered.values()).keys().sorted()
}

// Returns why each broken page is left out, by its path in the site.
pub fn Site.broken_pages(self) -> Map<Text, Text> {
  var broken = Map<Text, Text>()
  for path in broken_recipes(@rejected) {
    if layout.page_of(path) is some(page) { broken[page] = "its recipe is broken" }
  }

  for path, _ in @unrendered {
    if layout.page_of(path) is some(page) { broken[page] = "its template is broken" }
  }

  broken
}

fn broken_recipes(rejected: Map<Text, Rejected>) -> Set<Text> {
  Set.of(rejected.keys().filter(path => rejected[path].is_broken_recipe))
}

// The fields that some page leaves out recipes by, though no recipe has them.
pub fn Site.unknown_fields(self) -> List<Text> {
  var names = Set<Text>()
  for _, fields in @excluding { names.extend(fields) }
  names.keys().filter(name => name is not "id" | "folder" and not @has_field(name)).sorted()
}

fn Site.has_field(self, name: Str) -> Bool {
  @memory.sources.any((_, source) => source is :recipe(dish) and dish.fields.has(name))
}

// Takes in what was read, and renders the pages whose answers have changed. Returns the pages that
// are now different, new or gone.
pub fn Site.update(edit self, snapshot: Snapshot) -> Map<Text, Reasons> {
  claim snapshot.is_taken_in(old @memory.sources, @memory.sources)
  claim every page: Text {
    result.has(page) == (@pages.get(page) != (old @pages).get(page))
  }

  claim every path: Text {
    if layout.page_of(path) is some(page) and is_undisturbed(path, old @memory, @memory.sources) {
      not result.has(page)
    }
  }

  updates = @interpret(snapshot)
  (edits, shifts) = @memory.update(updates)
  stale = stale_sources(News { edits, broken: broken_recipes(@rejected) }, shifts)
  spec now = @memory.sources
  proof updates_take_it_in(snapshot, updates, old @memory.sources, now)
  prove every path: Text { stale.has(path) != is_undisturbed(path, old @memory, now) }

  var touched = Map<Text, Reasons>()
  for path, reasons in stale {
    invariant identical(@memory.sources, now)
    invariant every name, _ in @pages { has_a_source(name) }
    invariant every name: Text {
      touched.has(name) == (@pages.get(name) != (old @pages).get(name))
    }

    invariant every other: Text {
      if layout.page_of(other) is some(name) {
        _rest.has(other) or is_current(@memory, other, @pages.get(name))
      }
    }

    invariant every other: Text {
      if layout.page_of(other) is some(name) and touched.has(name) {
        stale.has(other) and not _rest.has(other)
      }
    }

    page = layout.page_of(path) else continue
    prove every other: Text {
      if layout.page_of(other) == some(page) { other == path }
    } by {
      layout.no_page_has_two_sources(path, other)
    }

    contents = render_again(edit @memory, edit @unrendered, edit @excluding, path)
    if @pages.get(page) == contents { continue }

    if contents is some(bytes) { @pages[page] = bytes } else { @pages.swap_remove(page) }
    touched[page] = reasons
    if @unrendered.has(path) { touched[page].add(unrenderable) }
  }

  touched
}

// Returns the sources whose pages have to be rendered again, or removed.
fn stale_sources(news: News, shifts: [Shift]) -> Map<Text, Reasons> {
  claim every path: Text {
    result.has(path)
      == (came_or_went(news.edits, path) or shifts.any(shift => shift.pages.has(path)))
  }

  var stale = Map<Text, Reasons>()
  for path, change in news.edits {
    invariant every other: Text {
      stale.has(other) == (came_or_went(news.edits, other) and not _rest.has(other))
    }

    if change.before is none or change.after is none {
      stale.get_or_insert(path, Set()).add(news.of_source(path))
    }
  }

  for at, shift in shifts {
    invariant every other: Text {
      stale.has(other)
        == (came_or_went(news.edits, other) or shifts[..at].any(done => done.pages.has(other)))
    }

    spec earlier = stale
    reason = explain.shifted(shift, news)
    for path in shift.pages {
      invariant every other: Text {
        stale.has(other)
          == (earlier.has(other) or (shift.pages.has(other) and not _rest.has(other)))
      }

      edit reasons = stale.get_or_insert(path, Set())
      if reason is some(text) { reasons.add(text) }
    }
  }

  stale
}

spec fn came_or_went(edits: Edits, path: Text) -> Bool {
  edits.get(path) is some(change) and (change.before is none or change.after is none)
}

// Returns none if the source is gone, or its page can't be rendered. The lookups that led to a
// mistake are remembered like any others, so the page comes back when that's mended.
fn render_again(
  edit known: Memory,
  edit unrendered: Map<Text, Text>,
  edit excluding: Map<Text, List<Text>>,
  path: Str,
) -> Frozen<List<u8>>? {
  proved require layout.page_of(path) is not none
  claim identical(known.sources, old known.sources) and is_current(known, path, result)
  claim every other: Text {
    every kept: Frozen<List<u8>>? {
      if other != path and is_current(old known, other, kept) { is_current(known, other, kept) }
    }
  }

  known.forget(path)
  unrendered.swap_remove(path)
  excluding.swap_remove(path)
  if not known.sources.has(path) { return none }

  var asker = Asker(replace(edit known, Memory.new()), path)
  contents: Frozen<List<u8>>? = render.render(path, edit asker) catch e {
    unrendered[path] = e.message
    none
  }

  if not asker.excluding.is_empty() { excluding[path] = asker.excluding }
  known = asker.into_memory()
  contents
}

fn Site.interpret(edit self, snapshot: Snapshot) -> Updates {
  claim identical(@memory, old @memory) and identical(@pages, old @pages)
  claim snapshot.calls_for(result, @memory.sources)

  var updates = Updates()
  for path, _ in @memory.sources {
    invariant every other: Text {
      updates.has(other)
          == (@memory.sources.has(other) and snapshot.reaches(other) and not _rest.has(other))
        and updates.get(other) is not some(some(_))
    }

    if snapshot.covers(path) { updates[path] = none }
  }

  @rejected.retain((path, _) => not snapshot.covers(path))
  spec removals = updates
  for path, found in snapshot.found {
    invariant every other: Text {
      if snapshot.found.get(other) is some(there) and not _rest.has(other) {
        updates.get(other) is some(source) and identical(source, accepted(other, there))
      } else {
        identical(updates.get(other), removals.get(other))
      }
    }

    source: Source? = source_of(path, found) catch e {
      @rejected[path] = e
      none
    }

    updates[path] = source
  }

  updates
}

pub fn Snapshot.covers(self, path: Str) -> Bool {
  claim result == @reaches(path)

  if @roots.has(path) { return true }
  folders = recipe.folders_above(path)
  prove every root in @roots { folders.has(root) == path.starts_with(root + "/") }
  folders.any(folder => @roots.has(folder))
}

fn source_of(path: Str, found: Found) -> Source? {
  // A change behind a link would go unreported.
  :file(contents) = found else fail Rejected { reason: "it's a link or a special file" }
  match try layout.role_of(path) {
    :recipe(id) => :recipe(recipe.parse(id, contents.value) catch e {
      fail Rejected { reason: e.message, is_broken_recipe: true }
    })
    :template(_) | :asset(_) | :part => :file(contents)
    :misplaced(reason) => fail Rejected { reason }
  }
}
