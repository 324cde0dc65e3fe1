// Lemmas for the claims in render_searches.stet.
part of render

proof fn list_is_found(scope: Scope, all: Sources, wanted: Search, query: Query, found: [Text]) {
  require scope.means(all, wanted.terms, query),
    query.order == wanted.order,
    query.finds(all, found)
  claim if not wanted.others and query.limit == wanted.limit { found == scope.list_in(all, wanted) }
  claim if wanted.others and scope.recipe is some(this) and is_one_more(query.limit, wanted.limit) {
    search.at_most(wanted.limit, all_but(this, found)) == scope.list_in(all, wanted)
  }

  spec every_recipe = search.in_order(wanted.order, all)
  search.answer_is_sifted(query, all, found)
  filter_same(
    every_recipe,
    path => query.belongs(all, path),
    path => scope.wants(all, wanted.terms, path),
  )

  // Asking for one more is enough, since the recipe at hand is in the answer at most once.
  if scope.recipe is some(this) and wanted.limit is some(limit) and query.limit == some(limit + 1) {
    search.has_no_repeats(query, all, found)
    loses_at_most_one(this, found)
  }
}

spec fn is_one_more(asked: Int?, shown: Int?) -> Bool {
  if shown is some(limit) { asked == some(limit + 1) } else { asked is none }
}

proof fn loses_at_most_one(this: Text, paths: [Text]) {
  require every j in 0..paths.size {
    every i in 0..j { paths[i] != paths[j] }
  }

  claim all_but(this, paths).size >= paths.size - 1
}

// With only `-` terms, a search comes to each of them.
proof fn exclusions_never_stop(scope: Scope, all: Sources, wanted: Search, from: Int) {
  require 0 <= from <= wanted.terms.size, not wanted.others
  require every term in wanted.terms { not term.is_wanted }
  claim scope.can_search(all, wanted, from)
    == every at in from..wanted.terms.size { scope.knows_value(wanted.terms[at].value) }
  decreases wanted.terms.size - from

  if from < wanted.terms.size { exclusions_never_stop(scope, all, wanted, from + 1) }
}

proof fn extras_are_found(
  scope: Scope,
  all: Sources,
  wanted: Search,
  query: Query,
  skipped: Set<Text>,
) {
  require scope.means(all, wanted.terms.filter(term => not term.is_wanted), query),
    query.order is :newest
  require every path: Text {
    skipped.has(path)
      == (scope.list_in(all, wanted).has(path) or (wanted.others and scope.recipe == some(path)))
  }

  claim scope.extras_in(all, wanted)
    == search.at_most(scope.shortfall(all, wanted), query.all_apart_from(all, skipped))

  filter_same(
    search.in_order(:newest, all),
    path => query.belongs(all, path) and not skipped.has(path),
    path => scope.offers(all, wanted, path),
  )
}

proof fn candidates_suffice(
  query: Query,
  all: Sources,
  skipped: Set<Text>,
  count: Size,
  wide: Query,
  candidates: [Text],
) {
  require wide.order == query.order,
    wide.limit == some(count + skipped.size),
    wide.finds(all, candidates)
  require every path: Text { wide.belongs(all, path) == query.belongs(all, path) }

  claim search.at_most(count, candidates.filter(path => not skipped.has(path)))
    == search.at_most(count, query.all_apart_from(all, skipped))

  search.answer_is_sifted(wide, all, candidates)
  search.has_no_repeats(wide, all, candidates)
  spec every_recipe = search.in_order(query.order, all)
  skips_enough(every_recipe.filter(path => wide.belongs(all, path)), skipped, count, candidates)
  filter_twice(
    every_recipe,
    path => wide.belongs(all, path),
    path => not skipped.has(path),
    path => query.belongs(all, path) and not skipped.has(path),
  )
}

proof fn filter_twice(
  paths: [Text],
  first: fn(Text) -> Bool,
  second: fn(Text) -> Bool,
  both: fn(Text) -> Bool,
) {
  require every path in paths { both(path) == (first(path) and second(path)) }
  claim paths.filter(first).filter(second) == paths.filter(both)
}

// A recipe that isn't among the candidates comes too late to matter.
proof fn skips_enough(pool: [Text], skipped: Set<Text>, count: Size, candidates: [Text]) {
  require candidates == search.at_most(count + skipped.size, pool)
  require every j in 0..candidates.size {
    every i in 0..j { candidates[i] != candidates[j] }
  }

  claim search.at_most(count, candidates.filter(path => not skipped.has(path)))
    == search.at_most(count, pool.filter(path => not skipped.has(path)))

  spec in_the_way = candidates.filter(path => skipped.has(path))
  pigeonhole(in_the_way, path => path, skipped.keys())
  prove candidates.filter(path => not skipped.has(path)).size == candidates.size - in_the_way.size
}

proof fn labels_suit(dish: Recipe, term: Term, values: [Text], words: [Text], labels: [Text]) {
  require every word: Text { words.has(word) == stands_for(term, values, word) }
  require labels.size == words.size
  require every at in 0..words.size {
    dish.labels.has(labels[at]) == dish.lists(term.field, words[at])
  }

  claim suits(dish, term, values)
    == every label in labels { dish.labels.has(label) == term.is_wanted }
}
