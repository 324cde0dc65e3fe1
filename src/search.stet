// Searches of the recipes, such as for the ten newest soups.
import ./recipe { Recipe }
import ./sources { Source, Sources }

pub type Order = by_path | by_title | newest | oldest

// Why a page makes a search, which decides what it's told when the answer changes. `candidates` are
// the recipes that a list with `others` or `fill` picks from.
pub type Purpose = list | candidates

// `wanted` and `unwanted` hold labels, such as tags:soup.
pub data Query {
  wanted: List<Text> = [],
  unwanted: List<Text> = [],
  order: Order = :by_path,
  limit: Size? = none,
  purpose: Purpose = :list,
}

// A lower rank comes first in a list. Ranks end with the path, so no two recipes ever tie, and a
// list doesn't depend on the order in which its recipes arrived.
pub type Rank = (Int, Text, Text)

pub fn Query.matches(self, found: Recipe) -> Bool {
  @wanted.all(label => found.labels.has(label))
    and not @unwanted.any(label => found.labels.has(label))
}

pub fn Query.narrow(edit self, take labels: List<Text>, are_wanted: Bool) {
  claim @order == old @order and @limit == old @limit
  claim every dish: Recipe {
    @matches(dish)
      == ((old self).matches(dish)
        and every label in labels { dish.labels.has(label) == are_wanted })
  }

  if are_wanted { @wanted.append(labels) } else { @unwanted.append(labels) }
}

// Returns where a source would stand in the list, or none if it doesn't belong there.
pub fn Query.rank(self, path: Str, source: read Source?) -> Rank? {
  claim if result is some(place) { place.2 == path }
  claim (result is not none)
    == (source is some(:recipe(found))
      and (every label in @wanted { found.labels.has(label) })
      and (every label in @unwanted { not found.labels.has(label) }))

  some(:recipe(found)) = source else return none
  if not @matches(found) { return none }
  match @order {
    :by_path => (0, "", path)
    :by_title => (0, found.title_key, path)
    :newest => (-found.day, "", path)
    :oldest => (found.day, "", path)
  }
}

pub spec fn Query.belongs(self, all: Sources, path: Text) -> Bool {
  @rank(path, all.get(path)) is not none
}

// Whether both recipes belong in the list, and the first comes before the second.
pub spec fn Query.precedes(self, all: Sources, first: Text, second: Text) -> Bool {
  @rank(first, all.get(first)) is some(a) and @rank(second, all.get(second)) is some(b) and a < b
}

// Whether `paths` is the right answer. A recipe that belongs is only left out of a list that's full
// of recipes that come before it.
pub spec fn Query.finds(self, all: Sources, paths: [Text]) -> Bool {
  (every path in paths { @belongs(all, path) })
    and (every j in 0..paths.size {
      every i in 0..j { @precedes(all, paths[i], paths[j]) }
    })
    and (if @limit is some(limit) { paths.size <= limit } else { true })
    and (every other: Text {
      if @belongs(all, other) and not paths.has(other) {
        @limit == some(paths.size) and every path in paths { @precedes(all, path, other) }
      }
    })
}

// Returns the paths of the recipes that the query finds.
pub fn Query.run(self, all: Sources) -> List<Text> {
  claim @finds(all, result)
  claim never panics
  claim terminates

  var ranks = all.filter_map((path, source) => @rank(path, source))
  prove every place in ranks { @rank(place.2, all.get(place.2)) == some(place) }
  prove every j in 0..ranks.size {
    every i in 0..j { ranks[i].2 != ranks[j].2 }
  }

  prove every path: Text {
    if @rank(path, all.get(path)) is some(place) { ranks.has(place) }
  }

  ranks.sort()
  prove every place in ranks { @rank(place.2, all.get(place.2)) == some(place) }
  prove every j in 0..ranks.size {
    every i in 0..j { ranks[i].2 != ranks[j].2 }
  }

  prove every path: Text {
    if @rank(path, all.get(path)) is some(place) { ranks.has(place) }
  }

  prove every j in 0..ranks.size {
    every i in 0..j { ranks[i] < ranks[j] }
  }

  if @limit is some(limit) { ranks.truncate(limit) }
  ranks.map(rank => rank.2)
}

// A search has only one right answer, so any right answer is the one that a full rebuild gets.
pub proof fn answer_is_unique(query: Query, all: Sources, a: [Text], b: [Text]) {
  require query.finds(all, a), query.finds(all, b)
  claim a == b

  answers_begin_alike(query, all, a, b, min(a.size, b.size))

  // Neither is longer, since the other would then have left out a recipe while it had room.
  prove if a.size < b.size { query.belongs(all, b[a.size]) and not a.has(b[a.size]) }
  prove if b.size < a.size { query.belongs(all, a[b.size]) and not b.has(a[b.size]) }
}

proof fn answers_begin_alike(query: Query, all: Sources, a: [Text], b: [Text], count: Int) {
  require query.finds(all, a), query.finds(all, b), 0 <= count <= min(a.size, b.size)
  claim every i in 0..count { a[i] == b[i] }

  if count > 0 {
    last = count - 1
    answers_begin_alike(query, all, a, b, last)
    prove query.belongs(all, a[last]) and query.belongs(all, b[last])
    prove every i in 0..last { a[i] != b[last] and b[i] != a[last] }

    // If they differed here, each would have to come before the other.
    prove a[last] == b[last] or query.precedes(all, a[last], b[last])
    prove a[last] == b[last] or query.precedes(all, b[last], a[last])
  }
}

pub proof fn has_no_repeats(query: Query, all: Sources, paths: [Text]) {
  require query.finds(all, paths)
  claim every j in 0..paths.size {
    every i in 0..j { paths[i] != paths[j] }
  }
}

// Every recipe, in this order.
pub spec fn in_order(order: Order, all: Sources) -> [Text] {
  opaque

  claim Query { order }.finds(all, result)

  Query { order }.run(all)
}

// Any search's answer can be had by going through all the recipes in its order.
pub proof fn answer_is_sifted(query: Query, all: Sources, paths: [Text]) {
  require query.finds(all, paths)

  spec sifted = in_order(query.order, all).filter(path => query.belongs(all, path))
  claim paths == at_most(query.limit, sifted)

  spec every_recipe = in_order(query.order, all)
  prove every path: Text { sifted.has(path) == query.belongs(all, path) }

  prove every j in 0..sifted.size {
    every i in 0..j {
      Query { order: query.order }.precedes(all, sifted[i], sifted[j])
    }
  }

  prove every j in 0..sifted.size {
    every i in 0..j { query.precedes(all, sifted[i], sifted[j]) }
  }

  answer_is_unique(query, all, paths, at_most(query.limit, sifted))
}

// All that the query would find if it had no limit, without the skipped ones.
pub spec fn Query.all_apart_from(self, all: Sources, skipped: Set<Text>) -> [Text] {
  in_order(@order, all).filter(path => @belongs(all, path) and not skipped.has(path))
}

pub spec fn at_most(limit: Int?, paths: [Text]) -> [Text] {
  if limit is some(count) and 0 <= count < paths.size { paths[..count] } else { paths }
}

// Each order is what its name says, and ties go by path.
pub proof fn orders_are_as_named(query: Query, all: Sources, first: Text, second: Text) {
  require query.precedes(all, first, second)
  claim all.get(first) is some(:recipe(a))
    and all.get(second) is some(:recipe(b))
    and match query.order {
      :by_path => first < second
      :by_title => a.title_key < b.title_key or (a.title_key == b.title_key and first < second)
      :newest => a.day > b.day or (a.day == b.day and first < second)
      :oldest => a.day < b.day or (a.day == b.day and first < second)
    }
}

// What a reader would mind, said without ranks: a list never shows a recipe with a label that it
// leaves out, and a list of the newest never passes over a recipe for an older one.
pub proof fn lists_do_no_harm(query: Query, all: Sources, paths: [Text], shown: Text, other: Text) {
  require query.finds(all, paths), paths.has(shown)
  claim all.get(shown) is some(:recipe(dish))
    and every label in query.unwanted { not dish.labels.has(label) }
  claim if query.order is :newest and query.belongs(all, other) and not paths.has(other) {
    all.get(shown) is some(:recipe(dish))
      and all.get(other) is some(:recipe(passed_over))
      and dish.day >= passed_over.day
  }
}

// Writes the query as a template would.
pub fn Query.describe(self, others: Bool = false, fill: Size? = none) -> Text {
  var words = @wanted + @unwanted.map(label => "-{label}")
  if others { words.push("others") }
  match @order {
    :by_path => {}
    :by_title => words.push("alphabetical")
    :newest => words.push("newest")
    :oldest => words.push("oldest")
  }

  if @limit is some(limit) { words.push("first {limit}") }
  if fill is some(size) { words.push("fill {size}") }
  if words.is_empty() { "all" } else { words.join(" ") }
}
