// Works out why a page was touched, and puts it into words. Other modules only give it facts.
import ./layout
import ./listings { Listing, Picks }
import ./makers { Maker }
import ./memory { Memory, PageId, Shift }
import ./phrases { first_few }
import ./recipe
import ./search { Query }
import ./series { Notice, Series, Stale }
import ./site_folder { Mismatch }
import ./sources { Edits }

// Why a page has to be written or removed.
pub data Reasons {
  sentences: Set<Text> = Set(),
  // This is kept apart, since it may stop being true while the page waits to be removed.
  is_unrenderable: Bool = false,
}

// Adds the reasons for a later change to the same page.
pub fn Reasons.add_later(edit self, later: Reasons) {
  @sentences.add_all(later.sentences)
  @is_unrenderable = later.is_unrenderable
}

pub fn Reasons.list(self) -> List<Text> {
  var told = @sentences.keys()
  if @is_unrenderable { told.push("it can't be rendered") }
  told
}

pub fn Reasons.in_brief(self) -> Text { first_few(@list(), "; ") }

// Why the site doesn't have a page that a source would make.
pub type LeftOut = broken_recipe | broken_template | clash(page: Text)

// Explains a path that a sweep found to be wrong, though it saw no change to the sources.
pub fn mismatched(mismatch: Mismatch, left_out: LeftOut?) -> Reasons {
  sentence: Text = match left_out {
    some(:broken_recipe) => "its recipe is broken"
    some(:broken_template) => "its template is broken"
    some(:clash(page)) => "there's a clash at {page}"
    none => match mismatch {
      :missing => "it was missing from the site"
      :different => "the site had another version"
      :stray => "no source makes it"
    }
  }

  Reasons { sentences: Set.of([sentence]) }
}

// What became of the sources in one batch. A broken recipe is no source, though its file is there.
pub data News { edits: Edits, broken: Set<Text> = Set() }

fn News.of_source(self, path: Str) -> Text {
  change = @edits[path]
  if change.before is none { return "{path} is new" }
  if change.after is not none { return "{path} changed" }
  if @broken.has(path) { "{path} is broken" } else { "{path} is gone" }
}

// Says what became of each source that came or went, by its path.
pub fn News.comings_and_goings(self) -> Map<Text, Text> {
  claim every path: Text {
    result.has(path) == (@edits.get(path) is some(change) and change.came_or_went())
  }

  var told = Map<Text, Text>()
  for path, change in @edits {
    if change.came_or_went() { told[path] = @of_source(path) }
  }

  told
}

// A series that has just been remade, and what its pages' reasons are worked out from.
pub data Remade {
  first: Str,
  was: read Series,
  now: read Series,
  stale: read Stale,
  known: read Memory,
  news: read News,
  comings_and_goings: read Map<Text, Text>,
}

// Returns the reasons that hold for all its pages.
pub fn Remade.shared_reasons(self) -> Set<Text> {
  var reasons = makers_changed(@comings_and_goings, @was.makers, @now.makers)
  reasons.add_all(@reasons_of(0))
  if @was.faults.is_empty() == @now.faults.is_empty() { return reasons }

  fault = @was.faults.first() else @now.faults[0]
  reasons.add_all(@reasons_of(fault.number))
  if fault.clash is some(page) {
    reasons.add(
      if @was.faults.is_empty() { "a clash began at {page}" } else { "the clash at {page} ended" }
    )
  }

  reasons
}

// Returns the reasons that come from one page's own lookups.
pub fn Remade.reasons_of(self, number: Int) -> Set<Text> {
  page = PageId { series: @first, number }
  notices = @stale.get(page) else return Set()
  var reasons = Set<Text>()
  if @was.sheets.get(number - 1) is some(before) and @now.sheets.get(number - 1) is some(after) {
    for listing, was in before.listings {
      now = after.listings.get(listing) else continue
      if relisted(listing, was, now, @news) is some(reason) { reasons.add(reason) }
    }
  }

  // A template or a `$field` may have put another search in the place of one that's no longer made,
  // and what became of the old one needn't be true of that.
  may_be_reworded = notices.any(notice => notice.lookup is :file(_) | :field(_, _))
  for notice in notices {
    is_in_doubt = may_be_reworded and notice.lookup is :search(_)
    if not is_in_doubt or @known.remembers(page, notice.lookup) { reasons.add(notice.reason) }
  }

  reasons
}

// Says why a page has other makers than it had.
fn makers_changed(
  comings_and_goings: Map<Text, Text>,
  before: [Maker],
  after: [Maker],
) -> Set<Text> {
  if before == after { return Set() }
  either = before + after
  if either.first_where(maker => maker.value is none) is some(own) {
    return Set.of([comings_and_goings[own.source]])
  }

  var reasons = Set<Text>()
  for path in Set.of(either.map(maker => copy maker.source)) {
    (was, now) = (values_for(path, before), values_for(path, after))
    if comings_and_goings.get(path) is some(reason) {
      reasons.add(reason)
    } else if was != now {
      pattern = layout.pattern_of(path) else panic("only a [FIELD] template is given values")
      reasons.add(values_changed(pattern.field, was, now))
    }
  }

  reasons
}

fn values_for(template: Str, wanting: [Maker]) -> List<Text> {
  wanting.filter_map(maker => if maker.source == template { copy maker.value } else { none })
}

// Words a shift once, for all the pages that made its lookup.
pub fn notice_of(shift: Shift, news: News) -> Frozen<Notice>? {
  Frozen.of(Notice { lookup: shift.lookup, reason: try shifted(shift, news) })
}

// Returns none if the shift follows from another one that the same pages are told of.
fn shifted(shift: Shift, news: News) -> Text? {
  match shift.lookup {
    :file(path) => news.of_source(path)
    // This is how a page asks whether a recipe exists.
    :field(path, "id") => news.of_source(path)
    // The page got this recipe from a search or by its id, which says that it's gone or broken.
    :field(path, _) if news.edits[path].after is none => none
    :field(path, name) => "the {name} of {path} changed"
    // If that changes a list that's picked from these, `relisted` says so.
    :search(query) if query.purpose is :candidates => none
    :search(query) => {
      (:recipes(before), :recipes(after)) =
        (shift.before, shift.after) else panic("a search is answered with recipes")
      "the search [{query.describe()}] {difference(query, before.value, after.value, news)}"
    }
    :values(field) => {
      (:values(before), :values(after)) =
        (shift.before, shift.after) else panic("that's answered with values")
      values_changed(field, before.value, after.value)
    }
    // The pages are told that a clash began or ended.
    :taken(_) => none
  }
}

// Says what became of a list with `others`, or of a list's extras. Returns none if it's the same.
fn relisted(listing: Listing, was: Picks, now: Picks, news: News) -> Text? {
  match listing {
    :others(query, limit, left_out) => {
      (:among(old_candidates), :among(candidates)) =
        (was, now) else panic("a list of others is noted with its candidates")
      before = listings.others_among(old_candidates.value, left_out, limit)
      after = listings.others_among(candidates.value, left_out, limit)
      if before == after { return none }
      name = Query { ..query, limit }.describe(others: true)
      "the search [{name}] {difference(query, before, after, news)}"
    }
    :extras(query, written, _, _) => {
      (:topped_up(old_found, old_extras), :topped_up(found, extras)) =
        (was, now) else panic("a short list is noted with its extras")

      // A recipe that went from being an extra to being found, or the reverse, is still shown.
      (before, after) = (without(old_extras, found.value), without(extras, old_found.value))
      if before == after { return none }
      name = Query { ..query, limit: written.limit }.describe(written.others, written.fill)
      "the search for extras [{name}] {difference(query, before, after, news)}"
    }
  }
}

fn values_changed(field: Str, before: [Text], after: [Text]) -> Text {
  went = Map.of(without(before, after), value => (recipe.item_key(value), value))
  came = Map.of(without(after, before), value => (recipe.item_key(value), value))
  gained = came.filter_map((key, value) => if went.has(key) { none } else { copy value })
  lost = went.filter_map((key, value) => if came.has(key) { none } else { copy value })
  respelled = went.filter_map((key, value) => "{value} as {try came.get(key)}")
  changes = listed("gained", gained) + listed("lost", lost) + listed("now spell", respelled)
  "the values of {field} {changes.join(" and ")}"
}

fn listed(verb: Str, names: [Text]) -> List<Text> {
  if names.is_empty() { [] } else { ["{verb} {first_few(names, ", ")}"] }
}

// Why a recipe entered or left a list.
table Cause | of_gain: Str   | of_loss: Str {
  presence  | "new"          | "gone"
  mistake   | "new"          | "broken"
  labels    | "now matches"  | "no longer matches"
  rank      | "moved up"     | "moved down"
  others    | "next in line" | "pushed out"
}

fn cause(query: Query, path: Str, news: News, is_gain: Bool) -> Cause {
  change = news.edits.get(path) else return :others
  if news.broken.has(path) { return :mistake }
  if change.before is none or change.after is none { return :presence }
  before = query.rank(path, change.before) else return :labels
  after = query.rank(path, change.after) else return :labels

  // Other changes can carry a recipe into or out of a list, though it moved the opposite way.
  is_own_move = if is_gain { after < before } else { after > before }
  if is_own_move { :rank } else { :others }
}

fn difference(query: Query, was: [Text], now: [Text], news: News) -> Text {
  (before, after) = without_shared_ends(was, now)
  gained =
    without(after, before).map(path => "{path} ({cause(query, path, news, is_gain: true).of_gain})")
  lost = without(before, after)
    .map(path => "{path} ({cause(query, path, news, is_gain: false).of_loss})")
  parts = listed("gained", gained) + listed("lost", lost)
  if parts.is_empty() { "has a new order" } else { parts.join(" and ") }
}

// Most changes leave most of a long list alone, and with `others` each page has its own to compare.
fn without_shared_ends(a: [Text], b: [Text]) -> ([Text], [Text]) {
  most = min(a.size, b.size)
  var front = 0, back = 0
  while front < most and a[front] == b[front] { front += 1 }
  while front + back < most and a[a.size - 1 - back] == b[b.size - 1 - back] { back += 1 }
  (a[front..a.size - back], b[front..b.size - back])
}

fn without(paths: [Text], others: [Text]) -> List<Text> {
  excluded = Set.of(others)
  paths.filter(path => not excluded.has(path))
}
