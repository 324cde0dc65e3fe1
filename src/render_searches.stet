// Works out what a template's search finds, and the extras that top it up.
part of render

// The list is shared and not copied, since each page of a long one asks for it all.
fn Scope.find(self, node: Node, wanted: Search, edit asker: Asker) -> Frozen<List<Text>> {
  claim asker.follows(old asker)
  claim every all: Sources {
    if asker.fits(all) {
      succeeds == @can_search(all, wanted, 0)
        and if succeeds { result.value == @list_in(all, wanted) }
    }
  }

  asker.note_exclusions(wanted.terms)
  var query = @query(node, wanted, edit asker) else return Frozen.of([])

  // Asking for one more, and not for all but this one, lets many recipes' pages share one search.
  left_out: Text? = if wanted.others { @subject(node, "others") } else { none }
  if wanted.others {
    query.limit = wanted.limit.map(limit => limit + 1)
    query.purpose = :candidates
  }

  var paths = run(query, edit asker)
  spec found = paths.value
  if left_out is some(this) {
    asker.note_listing(:others(copy query, wanted.limit, this), :among(paths))
    paths = Frozen.of(listings.others_among(paths.value, this, wanted.limit))
  }

  prove every all: Sources {
    if asker.fits(all) { paths.value == @list_in(all, wanted) }
  } by {
    list_is_found(self, all, wanted, query, found)
  }

  paths
}

// Returns the recipes that `fill` adds to those that were found.
fn Scope.extras(self, node: Node, wanted: Search, found: [Text], edit asker: Asker) -> List<Text> {
  claim asker.follows(old asker)
  claim every all: Sources {
    if asker.fits(all) and found == @list_in(all, wanted) {
      succeeds == @can_top_up(all, wanted) and if succeeds { result == @extras_in(all, wanted) }
    }
  }

  fill = wanted.fill else return []
  count = min(fill, wanted.limit else fill) - found.size
  if count <= 0 { return [] }

  // The `-` terms still apply, or a list without nuts could be topped up with nuts.
  wider = Search { terms: wanted.terms.filter(term => not term.is_wanted), order: :newest }
  prove every all: Sources {
    @can_search(all, wider, 0)
      == every term in wanted.terms { term.is_wanted or @knows_value(term.value) }
  } by {
    exclusions_never_stop(self, all, wider, 0)
  }

  query = @query(node, wider, edit asker) else panic("`-` terms can always be met")
  var skipped = Set.of(found)
  if wanted.others { skipped.add(@subject(node, "others")) }
  paths = first_apart_from(skipped, query, count, edit asker)
  prove every all: Sources {
    if asker.fits(all) and found == @list_in(all, wanted) { paths == @extras_in(all, wanted) }
  } by {
    extras_are_found(self, all, wanted, query, skipped)
  }

  picks = Picks.topped_up(Frozen.of(copy found), paths)
  asker.note_listing(:extras(query, wanted, @recipe, @item), picks)
  paths
}

// Returns the first `count` recipes that a query finds, without the skipped ones.
fn first_apart_from(
  skipped: Set<Text>,
  query: Query,
  count: Size,
  edit asker: Asker,
) -> List<Text> {
  claim asker.follows(old asker)
  claim every all: Sources {
    if asker.fits(all) {
      result == search.at_most(count, query.all_apart_from(all, skipped))
    }
  }

  // Asking for more, and not for all but these, lets many short lists share one search.
  wide = Query { ..query, limit: count + skipped.size, purpose: :candidates }
  candidates = run(wide, edit asker)
  var paths = candidates.value.filter(path => not skipped.has(path))
  paths.truncate(count)
  prove every all: Sources {
    if asker.fits(all) {
      paths == search.at_most(count, query.all_apart_from(all, skipped))
    }
  } by {
    if asker.fits(all) {
      candidates_suffice(query, all, skipped, count, wide, candidates.value)
    }
  }

  paths
}

// Turns a search's terms into labels. Returns none if no recipe can meet them.
fn Scope.query(self, node: Node, wanted: Search, edit asker: Asker) -> Query? {
  claim asker.follows(old asker)
  claim if succeeds and result is some(made) {
    made.order == wanted.order and made.limit == wanted.limit
  }

  claim every all: Sources {
    if asker.fits(all) {
      if fails {
        not @can_search(all, wanted, 0)
      } else if result is some(made) {
        @can_search(all, wanted, 0) == (not wanted.others or @recipe is not none)
          and @means(all, wanted.terms, made)
      } else {
        @can_search(all, wanted, 0) and any term in wanted.terms { @is_hopeless(all, term) }
      }
    }
  }

  var query = Query { order: wanted.order, limit: wanted.limit }
  for at, term in wanted.terms {
    invariant every all: Sources {
      if asker.fits(all) {
        @can_search(all, wanted, 0) == @can_search(all, wanted, at)
          and @means(all, wanted.terms[..at], query)
      }
    }

    values = @values(node, term.value, edit asker)
    if not add_term(edit query, term, values) { return none }
  }

  query
}

// Returns false if the term wants its words, and has none.
fn add_term(edit query: Query, term: Term, values: [Text]) -> Bool {
  claim result == (not term.is_wanted or has_words(term, values))
  claim query.order == old query.order and query.limit == old query.limit
  claim every dish: Recipe {
    query.matches(dish) == ((old query).matches(dish) and suits(dish, term, values))
  }

  words = words_of(term, values)
  labels = words.map(word => recipe.label(term.field, word))
  prove every dish: Recipe {
    suits(dish, term, values) == every label in labels { dish.labels.has(label) == term.is_wanted }
  } by {
    prove every at, word in words {
      dish.labels.has(labels[at]) == dish.lists(term.field, word)
    } by {
      recipe.labels_are_as_listed(dish, term.field, word)
    }

    labels_suit(dish, term, values, words, labels)
  }

  query.narrow(labels, term.is_wanted)
  not (term.is_wanted and words.is_empty())
}

// The words needn't be trimmed, since they're only made into labels.
fn words_of(term: Term, values: [Text]) -> List<Text> {
  claim every word: Text { result.has(word) == stands_for(term, values, word) }

  if not field_names.splits_at_commas(term.field) { return values }
  pieces = values.flat_map(value => value.split(',').map(piece => copy piece))
  pieces.filter(piece => recipe.is_visible(piece))
}

fn run(query: Query, edit asker: Asker) -> Frozen<List<Text>> {
  claim asker.follows(old asker)
  claim every all: Sources {
    if asker.fits(all) { query.finds(all, result.value) }
  }

  :recipes(paths) = asker.ask(:search(query)) else panic("a search is answered with recipes")
  paths
}
