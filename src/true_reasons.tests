// Works out what can truly be said of a page, from the whole kitchen before and after a change.
import ./model { Batch, Kitchen, Listed, Maker, Page, Question, Search, plain }

// Returns the pages that differ, are new or are gone.
pub fn of_site(before: Kitchen, after: Kitchen) -> Map<Text, Set<Text>> {
  (old_site, new_site) = (before.site(), after.site())
  (old_batches, new_batches) = (before.batches(), after.batches())
  var changes = Map<Text, Set<Text>>()
  for first in Set.of(old_batches.keys() + new_batches.keys()) {
    (was, now) = (old_batches.get(first), new_batches.get(first))
    count = max(was?.published().size else 1, now?.published().size else 1)
    for number in 1..=max(count, 1) {
      name = model.name_of(first, number)
      if old_site.get(name) == new_site.get(name) { continue }
      edit reasons = changes.get_or_insert(name, Set())
      reasons.add_all(of_page(number, was, now, before, after))
      if culprit_for(name, new_batches) is some(page) and not page.has_clash {
        reasons.add("it can't be rendered")
      }
    }
  }

  changes
}

// The same for a build, which knows only the pages that were there before.
pub fn of_build(before: Kitchen, after: Kitchen) -> Map<Text, Text> {
  (old_site, new_site) = (before.site(), after.site())
  var changes = Map<Text, Text>()
  for name in Set.of(old_site.keys() + new_site.keys()) {
    if old_site.get(name) == new_site.get(name) { continue }
    changes[name] = match culprit_for(name, after.batches()) {
      _ if not old_site.any((other, _) => other == name or other.starts_with("{name}/")) =>
        "it was missing from the site"
      _ if new_site.has(name) => "the site had another version"
      _
        if after.files.has(name.replace(".html", ".recipe"))
          and after.dish(name.replace(".html", ".recipe")) is none => "its recipe is broken"
      some(page) if page.has_clash => "there's a clash at {page.name}"
      some(_) => "its template is broken"
      none => "no source makes it"
    }
  }

  changes
}

// Returns the page that keeps this one out of the site, which may be itself.
fn culprit_for(name: Str, batches: Map<Text, Batch>) -> Page? {
  if batches.get(name) is some(own) { return own.culprit() }
  for first, batch in batches {
    // A list that can't be counted may have had a page for each of a kitchen's five recipes.
    count = if batch.pages.is_empty() { 5 } else { batch.pages.size }
    for number in 2..=count {
      if model.name_of(first, number) == name { return batch.culprit() }
    }
  }

  none
}

fn of_page(number: Int, was: Batch?, now: Batch?, before: Kitchen, after: Kitchen) -> Set<Text> {
  var reasons = of_makers(was?.makers else [], now?.makers else [], before, after)
  var numbers: List<Int> = [0, number], asked = List<Question>()
  (old_culprit, new_culprit) = (was?.culprit(), now?.culprit())
  if (old_culprit is none) != (new_culprit is none)
      and (old_culprit else new_culprit) is some(page) {
    numbers.push(page.number)
    if page.has_clash and old_culprit is none { reasons.add("a clash began at {page.name}") }
    if page.has_clash and new_culprit is none { reasons.add("the clash at {page.name} ended") }
  }

  if was is some(batch) {
    for page in [batch.counting] + batch.pages {
      if not numbers.has(page.number) { continue }
      asked += page.asked
      for list in page.lists {
        later = as_it_is_now(list, page, now, before, after) else continue
        if list_news(list, later, before, after) is some(reason) { reasons.add(reason) }
      }
    }
  }

  reasons.extend(asked.filter_map(question => news(question, before, after)))
  reasons
}

// If the page no longer has the list, it's only spoken of if it's a plain search, and none of the
// page's templates and fields has changed.
fn as_it_is_now(list: Listed, was: Page, now: Batch?, before: Kitchen, after: Kitchen) -> Listed? {
  if now is some(batch) and ([batch.counting] + batch.pages).get(was.number) is some(page) {
    if page.lists.first_where(other => other.which == list.which) is some(same) { return same }
  }

  if list.which.search.others or list.extras is not none { return none }
  if was.asked.any(asked => asked is not :values(_) and news(asked, before, after) is not none) {
    return none
  }

  Listed { ..list, found: after.list(list.which.search) }
}

// While a page has its own source, nothing is said of the values that it replaces.
fn of_makers(was: [Maker], now: [Maker], before: Kitchen, after: Kitchen) -> Set<Text> {
  var reasons = Set<Text>()
  is_own = (was + now).any(maker => maker.value is none)
  for maker in was + now {
    if is_own and maker.value is not none { continue }
    if news(:exists(maker.source), before, after) is some(reason) {
      reasons.add(reason)
    } else if maker.field is some(field) {
      [old_values, new_values] = [copy was, copy now]
          .map(makers => makers.filter(other => other.source == maker.source))
          .map(makers => makers.filter_map(other => copy other.value))
        else panic("there are two")
      if values_news(field, old_values, new_values) is some(reason) { reasons.add(reason) }
    }
  }

  reasons
}

fn has_source(kitchen: Kitchen, path: Str) -> Bool {
  kitchen.files.get(path) is some(file) and file.meaning is not :broken_recipe
}

fn news(question: Question, before: Kitchen, after: Kitchen) -> Text? {
  match question {
    :file(path) | :exists(path) => match (has_source(before, path), has_source(after, path)) {
      (false, true) => "{path} is new"
      (true, false) => if after.files.has(path) { "{path} is broken" } else { "{path} is gone" }
      (true, true) if question is :file(_) and before.files[path].text != after.files[path].text =>
        "{path} changed"
      else => none
    }
    :field(path, name) => {
      is_same = (try before.dish(path)).get(name) == (try after.dish(path)).get(name)
      if is_same { none } else { "the {name} of {path} changed" }
    }
    :values(field) => values_news(field, before.values_of(field), after.values_of(field))
  }
}

// A field has at most five values, so all of them are named.
fn values_news(field: Str, before: [Text], after: [Text]) -> Text? {
  gained = after.filter(value => not before.any(other => plain(other) == plain(value)))
  lost = before.filter(value => not after.any(other => plain(other) == plain(value)))
  respelled = before.filter_map(was => {
    "{was} as {try after.first_where(now => now != was and plain(now) == plain(was))}"
  })

  var told = List<Text>()
  if not gained.is_empty() { told.push("gained {gained.join(", ")}") }
  if not lost.is_empty() { told.push("lost {lost.join(", ")}") }
  if not respelled.is_empty() { told.push("now spell {respelled.join(", ")}") }
  if told.is_empty() { none } else { "the values of {field} {told.join(" and ")}" }
}

fn named(search: Search) -> Text {
  var words =
    search.terms.map(term => "{if term.is_wanted { "" } else { "-" }}{term.field}:{term.value}")
  if search.others { words.push("others") }
  if search.order is some(order) { words.push(order) }
  if search.limit is some(limit) { words.push("first {limit}") }
  if search.fill is some(fill) { words.push("fill {fill}") }
  if words.is_empty() { "all" } else { words.join(" ") }
}

fn list_news(was: Listed, now: Listed, before: Kitchen, after: Kitchen) -> Text? {
  // An extra that's found at the other time has stayed in the list.
  earlier = was.extras.map(extras => extras.filter(path => not now.found.has(path))) else was.found
  later = now.extras.map(extras => extras.filter(path => not was.found.has(path))) else now.found
  if earlier == later { return none }

  search = was.which.search

  // A loss is a gain, if time runs backward.
  gains: [Str; 5] = ["new", "new", "now matches", "moved up", "next in line"]
  losses: [Str; 5] = ["gone", "broken", "no longer matches", "moved down", "pushed out"]
  gained = entrants(later.filter(path => not earlier.has(path)), search, before, after, gains)
  lost = entrants(earlier.filter(path => not later.has(path)), search, after, before, losses)
  what: Text = match (gained.is_empty(), lost.is_empty()) {
    (true, true) => "has a new order"
    (false, true) => "gained {gained}"
    (true, false) => "lost {lost}"
    (false, false) => "gained {gained} and lost {lost}"
  }

  "the search {if was.extras is none { "" } else { "for extras " }}[{named(search)}] {what}"
}

// A kitchen has at most five recipes, so all of them are named.
fn entrants(
  paths: [Text],
  search: Search,
  outside: Kitchen,
  inside: Kitchen,
  words: [Str; 5],
) -> Text {
  [arrived, was_mended, now_matches, overtook, was_let_in] = words
  var told = List<Text>()
  for path in paths {
    listed = inside.dish(path) else panic("a list only has recipes")
    why = match outside.dish(path) {
      none => if outside.files.has(path) { was_mended } else { arrived }
      some(unlisted) if not search.matches(unlisted) => now_matches
      some(unlisted) if search.prefers(listed, unlisted) => overtook
      else => was_let_in
    }

    told.push("{path} ({why})")
  }

  told.join(", ")
}
