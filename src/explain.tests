import ./lookups { Lookup }
import ./samples { dish }
import ./sources { Source, Updates }

fn explanation(lookup: Lookup, path: Str, source: Source?) -> Text {
  batch_explanation(lookup, [(path, source)])
}

// Explains what some updates, taken together, do to a lookup.
fn batch_explanation(lookup: Lookup, batch: [(Str, Source?)]) -> Text {
  var known = Memory.new(), updates = Updates()
  for (name, day) in [("a", 6), ("b", 4), ("c", 2)] { updates[name] = dish(day, "soup") }
  updates["stew"] = dish(9, "dinner")
  _ = known.update(updates)
  _ = known.ask(PageId { series: "page" }, lookup)

  for (path, source) in batch { updates[path] = source }
  (edits, shifts) = known.update(updates)
  shifts.filter_map(shift => shifted(shift, News { edits })).join("; ")
}

fn top_two(path: Str, source: Source?) -> Text {
  lookup: Lookup = :search(Query { wanted: ["tags:soup"], order: :newest, limit: 2 })
  explanation(lookup, path, source).trim_prefix("the search [tags:soup newest first 2] ")
}

test "a list says what it gained and lost, and why" {
  expect top_two("d", dish(5, "soup")) == "gained d (new) and lost b (pushed out)"
  expect top_two("a", none) == "gained c (next in line) and lost a (gone)"
  expect top_two("a", dish(6, "")) == "gained c (next in line) and lost a (no longer matches)"
  expect top_two("a", dish(1, "soup")) == "gained c (next in line) and lost a (moved down)"
  expect top_two("c", dish(5, "soup")) == "gained c (moved up) and lost b (pushed out)"
  expect top_two("stew", dish(9, "soup")) == "gained stew (now matches) and lost b (pushed out)"
  expect top_two("b", dish(7, "soup")) == "has a new order"
}

test "a recipe isn't said to have moved a way that it didn't" {
  newest: Lookup = :search(Query { order: :newest, limit: 1 })
  expect batch_explanation(newest, [("stew", none), ("a", dish(5, "soup"))])
    == "the search [newest first 1] gained a (next in line) and lost stew (gone)"

  oldest: Lookup = :search(Query { order: :oldest, limit: 2 })
  expect batch_explanation(oldest, [("b", dish(3, "soup")), ("d", dish(1, "soup"))])
    == "the search [oldest first 2] gained d (new) and lost b (pushed out)"
}

test "a file or a field is named" {
  expect explanation(:file("banner"), "banner", :file(Frozen.of(List<u8>()))) == "banner is new"
  expect explanation(:field("a", "tags"), "a", dish(6, "")) == "the tags of a changed"
  expect explanation(:field("a", "id"), "a", none) == "a is gone"
  expect explanation(:field("a", "tags"), "a", none) == ""
}

test "a value that came or went is named, and one that's spelled anew did neither" {
  expect explanation(:values("tags"), "stew", dish(9, "cold, hot"))
    == "the values of tags gained cold, hot and lost dinner"
  expect explanation(:values("tags"), "a", dish(6, "Soup"))
    == "the values of tags now spell soup as Soup"
  expect explanation(:values("tags"), "b", dish(4, "Soup, dinner")) == ""
}
