// Works out what can truly be said of a page, from the whole kitchen before and after a change.
import ./model { Kitchen, Question, Search, plain }

// Returns the pages that differ, are new or are gone.
pub fn of_site(before: Kitchen, after: Kitchen) -> Map<Text, Set<Text>> {
  var changes = Map<Text, Set<Text>>()
  for path in Set.of(before.files.keys() + after.files.keys()) {
    (was, page) = (before.page(path), after.page(path))
    if was?.text != page?.text and (was else page) is some(either) {
      changes[either.name] = of_page(path, before, after)
    }
  }

  changes
}

// The same for a build, which knows only the pages that were there before.
pub fn of_build(before: Kitchen, after: Kitchen) -> Map<Text, Text> {
  var changes = Map<Text, Text>()
  for path in Set.of(before.files.keys() + after.files.keys()) {
    (was, page) = (before.page(path), after.page(path))
    if was?.text != page?.text and (was else page) is some(either) {
      changes[either.name] = match after.files.get(path)?.meaning {
        _ if was?.text is none => "it was missing from the site"
        _ if page?.text is not none => "the site had another version"
        none => "no source makes it"
        some(:broken_recipe) => "its recipe is broken"
        else => "its template is broken"
      }
    }
  }

  changes
}

// `path` is the page's source.
fn of_page(path: Str, before: Kitchen, after: Kitchen) -> Set<Text> {
  var asked: List<Question> = before.page(path)?.asked else []
  asked.push(:exists(path))
  var reasons = Set.of(asked.filter_map(question => news(question, before, after)))
  if after.page(path) is some(page) and page.text is none { reasons.add("it can't be rendered") }
  reasons
}

fn has_source(kitchen: Kitchen, path: Str) -> Bool {
  kitchen.files.get(path) is some(file) and file.meaning is not :broken_recipe
}

fn news(question: Question, before: Kitchen, after: Kitchen) -> Text? {
  match question {
    :file(path) | :exists(path) => match (has_source(before, path), has_source(after, path)) {
      (false, true) => "{path} is new"
      (true, false) => if after.files.has(path) { "{path} is broken" } else { "{path} is gone" }
      (true, true) if question is :file(_) and before.files[path].text != after.files[path].text =>
        "{path} changed"
      else => none
    }
    :field(path, name) => {
      is_same = (try before.dish(path)).get(name) == (try after.dish(path)).get(name)
      if is_same { none } else { "the {name} of {path} changed" }
    }
    :search(search) => "the search [{named(search)}] {try list_news(search, before, after)}"
    :values(field) => values_news(field, before.values_of(field), after.values_of(field))
  }
}

// A field has at most five values, so all of them are named.
fn values_news(field: Str, before: [Text], after: [Text]) -> Text? {
  gained = after.filter(value => not before.any(other => plain(other) == plain(value)))
  lost = before.filter(value => not after.any(other => plain(other) == plain(value)))
  respelled = before.filter_map(was => {
    "{was} as {try after.first_where(now => now != was and plain(now) == plain(was))}"
  })

  var told = List<Text>()
  if not gained.is_empty() { told.push("gained {gained.join(", ")}") }
  if not lost.is_empty() { told.push("lost {lost.join(", ")}") }
  if not respelled.is_empty() { told.push("now spell {respelled.join(", ")}") }
  if told.is_empty() { none } else { "the values of {field} {told.join(" and ")}" }
}

fn named(search: Search) -> Text {
  terms = search.terms.sorted_by(term => not term.is_wanted)
  var words = terms.map(term => "{if term.is_wanted { "" } else { "-" }}{term.field}:{term.value}")
  if search.order is some(order) { words.push(order) }
  if search.limit is some(limit) { words.push("first {limit}") }
  if words.is_empty() { "all" } else { words.join(" ") }
}

fn list_news(search: Search, before: Kitchen, after: Kitchen) -> Text? {
  if before.list(search) == after.list(search) { return none }

  // A loss is a gain, if time runs backward.
  gains: [Str; 5] = ["new", "new", "now matches", "moved up", "next in line"]
  losses: [Str; 5] = ["gone", "broken", "no longer matches", "moved down", "pushed out"]
  (gained, lost) = (entrants(search, before, after, gains), entrants(search, after, before, losses))
  match (gained.is_empty(), lost.is_empty()) {
    (true, true) => "has a new order"
    (false, true) => "gained {gained}"
    (true, false) => "lost {lost}"
    (false, false) => "gained {gained} and lost {lost}"
  }
}

// A kitchen has at most five recipes, so all of them are named.
fn entrants(search: Search, outside: Kitchen, inside: Kitchen, words: [Str; 5]) -> Text {
  [arrived, was_mended, now_matches, overtook, was_let_in] = words
  var told = List<Text>()
  for path in inside.list(search) {
    if outside.list(search).has(path) { continue }
    listed = inside.dish(path) else panic("a list only has recipes")
    why = match outside.dish(path) {
      none => if outside.files.has(path) { was_mended } else { arrived }
      some(unlisted) if not search.matches(unlisted) => now_matches
      some(unlisted) if search.prefers(listed, unlisted) => overtook
      else => was_let_in
    }

    told.push("{path} ({why})")
  }

  told.join(", ")
}
