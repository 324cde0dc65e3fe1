// What a template means, said straight from the sources, with no lookups and no labels.
part of render

// Whether it's no mistake to use the name here.
spec fn Scope.knows(self, name: Str) -> Bool {
  match name {
    "root" => true
    "item" => @item is not none
    else => @recipe is not none
  }
}

spec fn Scope.knows_value(self, value: Value) -> Bool {
  if value is :variable(name) { @knows(name) } else { true }
}

spec fn Scope.field_in(self, all: Sources, name: Str) -> Field? {
  opaque
  match name {
    "root" => root_field(@page)
    "item" => single(try @item)
    "url" => url_field(@page, try @recipe)
    else => if all.get(try @recipe) is some(:recipe(dish)) { dish.fields.get(name) } else { none }
  }
}

spec fn Scope.values_in(self, all: Sources, value: Value) -> [Text] {
  opaque
  match value {
    :literal(text) => [text]
    :variable(name) => if @field_in(all, name) is some(field) { field.items } else { [] }
  }
}

// Whether a recipe meets one term of a search.
spec fn Scope.admits(self, all: Sources, term: Term, dish: Recipe) -> Bool {
  opaque
  not @is_hopeless(all, term) and suits(dish, term, @values_in(all, term.value))
}

// Whether it has all of the words that the term wants, or none of those that it doesn't.
spec fn suits(dish: Recipe, term: Term, words: [Text]) -> Bool {
  opaque
  every word: Text {
    if words.has(word) { dish.lists(term.field, word) == term.is_wanted }
  }
}

spec fn Scope.is_hopeless(self, all: Sources, term: Term) -> Bool {
  term.is_wanted and @values_in(all, term.value).is_empty()
}

spec fn Scope.wants(self, all: Sources, terms: [Term], path: Text) -> Bool {
  all.get(path) is some(:recipe(dish)) and every term in terms { @admits(all, term, dish) }
}

// The list that a search should show.
spec fn Scope.list_in(self, all: Sources, wanted: Search) -> [Text] {
  opaque
  listed = search.in_order(wanted.order, all).filter(path => @wants(all, wanted.terms, path))
  shown = if wanted.others and @recipe is some(this) { all_but(this, listed) } else { listed }
  search.at_most(wanted.limit, shown)
}

spec fn all_but(this: Text, paths: [Text]) -> [Text] { paths.filter(path => path != this) }

// A search stops at a hopeless term, so it doesn't meet a mistake that comes later.
spec fn Scope.can_search(self, all: Sources, wanted: Search, from: Int) -> Bool {
  decreases wanted.terms.size - from

  term = wanted.terms.get(from) else return not wanted.others or @recipe is not none
  @knows_value(term.value) and (@is_hopeless(all, term) or @can_search(all, wanted, from + 1))
}

// Whether the query matches just the recipes that meet all these terms.
spec fn Scope.means(self, all: Sources, terms: [Term], query: Query) -> Bool {
  every dish: Recipe {
    query.matches(dish) == every term in terms { @admits(all, term, dish) }
  }
}

// What a reader would mind: a list with -tags:nuts never shows a recipe that has nuts among its
// tags, and a list of others never shows the recipe at hand.
pub proof fn lists_hide_the_unwanted(scope: Scope, all: Sources, wanted: Search, shown: Text) {
  require scope.list_in(all, wanted).has(shown)
  claim not (wanted.others and scope.recipe == some(shown))
  claim all.get(shown) is some(:recipe(dish)) and every term in wanted.terms {
    if not term.is_wanted and term.value is :literal(word) { not dish.lists(term.field, word) }
  }

  prove scope.wants(all, wanted.terms, shown)
  prove every term in wanted.terms {
    if term.value is :literal(word) { scope.values_in(all, term.value).has(word) }
  }
}

// A list only does without a recipe that belongs in it if it's full, even with `others`.
pub proof fn lists_are_never_short(scope: Scope, all: Sources, wanted: Search, path: Text) {
  require scope.wants(all, wanted.terms, path), not (wanted.others and scope.recipe == some(path))
  claim scope.list_in(all, wanted).has(path)
    or wanted.limit == some(scope.list_in(all, wanted).size)

  prove Query { order: wanted.order }.belongs(all, path)
  prove search.in_order(wanted.order, all).has(path)
}
