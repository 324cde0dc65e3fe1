// Lemmas for the claims in render.stet.
part of render

proof fn means_one_more(
  scope: Scope,
  all: Sources,
  terms: [Term],
  at: Int,
  before: Query,
  after: Query,
) {
  require 0 <= at < terms.size, scope.means(all, terms[..at], before)
  require every dish: Recipe {
    after.matches(dish) == (before.matches(dish) and scope.admits(all, terms[at], dish))
  }

  claim scope.means(all, terms[..at + 1], after)
}

proof fn list_is_found(scope: Scope, all: Sources, wanted: Search, query: Query, found: [Text]) {
  require scope.means(all, wanted.terms, query),
    query.order == wanted.order,
    query.finds(all, found)
  claim if not wanted.others and query.limit == wanted.limit { found == scope.list_in(all, wanted) }
  claim if wanted.others and scope.recipe is some(this) and is_one_more(query.limit, wanted.limit) {
    search.at_most(wanted.limit, all_but(this, found)) == scope.list_in(all, wanted)
  }

  spec every_recipe = search.in_order(wanted.order, all)
  spec listed = every_recipe.filter(path => scope.wants(all, wanted.terms, path))
  search.answer_is_sifted(query, all, found)
  filter_same(
    every_recipe,
    path => query.belongs(all, path),
    path => scope.wants(all, wanted.terms, path),
  )
  prove found == search.at_most(query.limit, listed)
  if scope.recipe is some(this) and wanted.limit is some(limit) and query.limit == some(limit + 1) {
    search.has_no_repeats(query, all, found)
    loses_at_most_one(this, found)
    one_more_is_enough(this, listed, limit)
  }
}

spec fn is_one_more(asked: Int?, shown: Int?) -> Bool {
  if shown is some(limit) { asked == some(limit + 1) } else { asked is none }
}

proof fn loses_at_most_one(this: Text, paths: [Text]) {
  require every j in 0..paths.size {
    every i in 0..j { paths[i] != paths[j] }
  }

  claim all_but(this, paths).size >= paths.size - 1

  if paths.find(this) is some(at) {
    prove paths == paths[..at] + [this] + paths[at + 1..]
    filter_all(paths[..at], path => path != this)
    filter_all(paths[at + 1..], path => path != this)
  } else {
    filter_all(paths, path => path != this)
  }
}

proof fn one_more_is_enough(this: Text, paths: [Text], limit: Int) {
  spec found = search.at_most(limit + 1, paths)

  require limit >= 0, all_but(this, found).size >= found.size - 1

  claim search.at_most(limit, all_but(this, found)) == search.at_most(limit, all_but(this, paths))

  prove paths == found + paths[found.size..]
  filter_join(found, paths[found.size..], path => path != this)
}

proof fn labels_suit(dish: Recipe, term: Term, words: [Text], labels: [Text]) {
  require labels.size == words.size
  require every at in 0..words.size {
    dish.labels.has(labels[at]) == dish.lists(term.field, words[at])
  }

  claim suits(dish, term, words)
    == every label in labels { dish.labels.has(label) == term.is_wanted }

  prove every at in 0..words.size { words.has(words[at]) }
}
