// Lemmas for the claims in render.stet.
part of render

proof fn list_is_found(scope: Scope, all: Sources, wanted: Search, query: Query, found: [Text]) {
  require scope.means(all, wanted.terms, query),
    query.order == wanted.order,
    query.finds(all, found)
  claim if not wanted.others and query.limit == wanted.limit { found == scope.list_in(all, wanted) }
  claim if wanted.others and scope.recipe is some(this) and is_one_more(query.limit, wanted.limit) {
    search.at_most(wanted.limit, all_but(this, found)) == scope.list_in(all, wanted)
  }

  spec every_recipe = search.in_order(wanted.order, all)
  search.answer_is_sifted(query, all, found)
  filter_same(
    every_recipe,
    path => query.belongs(all, path),
    path => scope.wants(all, wanted.terms, path),
  )

  // Asking for one more is enough, since the recipe at hand is in the answer at most once.
  if scope.recipe is some(this) and wanted.limit is some(limit) and query.limit == some(limit + 1) {
    search.has_no_repeats(query, all, found)
    loses_at_most_one(this, found)
  }
}

spec fn is_one_more(asked: Int?, shown: Int?) -> Bool {
  if shown is some(limit) { asked == some(limit + 1) } else { asked is none }
}

proof fn loses_at_most_one(this: Text, paths: [Text]) {
  require every j in 0..paths.size {
    every i in 0..j { paths[i] != paths[j] }
  }

  claim all_but(this, paths).size >= paths.size - 1
}

proof fn labels_suit(dish: Recipe, term: Term, values: [Text], words: [Text], labels: [Text]) {
  require every word: Text { words.has(word) == stands_for(term, values, word) }
  require labels.size == words.size
  require every at in 0..words.size {
    dish.labels.has(labels[at]) == dish.lists(term.field, words[at])
  }

  claim suits(dish, term, values)
    == every label in labels { dish.labels.has(label) == term.is_wanted }
}

pub proof fn no_source_has_its_name(all: Sources, job: Job, page: Text) {
  require page_in(all, job) is not none,
    job.number > 1,
    layout.name_of(job.first, job.number) == page
  claim not (layout.own_source(page) is some(path) and all.has(path))
}

// A search finds the same on each page of a series.
proof fn numbers_dont_matter(a: Scope, b: Scope, all: Sources, wanted: Search) {
  require a.first == b.first, a.item == b.item, a.recipe == b.recipe
  claim a.list_in(all, wanted) == b.list_in(all, wanted)
  claim a.can_search(all, wanted, 0) == b.can_search(all, wanted, 0)

  filter_same(
    search.in_order(wanted.order, all),
    path => a.wants(all, wanted.terms, path),
    path => b.wants(all, wanted.terms, path),
  )
}

proof fn pages_so_far(scope: Scope, all: Sources, wanted: Search, size: Int, count: Int) {
  spec listed = scope.list_in(all, wanted)

  require scope.can_search(all, wanted, 0), wanted.page_size == some(size), size >= 1
  require 0 <= count <= Size.largest(), (count - 1) * size <= listed.size

  claim scope.shown_up_to(all, wanted, count) == listed[..min(count * size, listed.size)]

  if count > 0 {
    pages_so_far(scope, all, wanted, size, count - 1)
    spec page = Scope { ..scope, number: count }
    numbers_dont_matter(scope, page, all, wanted)
  }
}
