// What a template means, said straight from the sources, with no lookups and no labels.
part of render

// What a page holds, or none if a template has a mistake or pages/ has the page's name.
pub spec fn page_in(all: Sources, job: Job) -> [u8]? {
  opaque
  if has_lost_its_name(all, job) { return none }
  path = job.maker.source
  scope = Scope { first: job.first, number: job.number, count: job.count, item: job.maker.value }
  match layout.role_of(path) {
    some(:asset(_)) => file_in(all, path)
    some(:recipe(_)) => Scope { ..scope, recipe: path }.whole(all, layout.recipe_template)
    else => scope.whole(all, path)
  }
}

// Only the first page of a source's own series can have a name that pages/ has.
spec fn has_lost_its_name(all: Sources, job: Job) -> Bool {
  (job.number != 1 or job.maker.value is not none)
    and text_of(layout.name_of(job.first, job.number)) is some(page)
    and layout.own_source(page) is some(path)
    and lookups.is_taken(all, path)
}

// How many pages a series has, or none if a mistake leaves that unknown.
pub spec fn count_in(all: Sources, first: Text, maker: Maker) -> Int? {
  opaque
  file = maker.source
  if layout.role_of(file) is some(:recipe(_) | :asset(_)) { return 1 }
  text = try text_of(try file_in(all, file))
  (_, wanted, size) = paged_list(try nodes_of(file, text)) else return 1
  scope = Scope { first, file, text, item: maker.value }
  if not scope.can_search(all, wanted, 0) { return none }
  pages_for(scope.list_in(all, wanted).size, size)
}

// An empty list still has a page.
spec fn pages_for(recipes: Int, page_size: Int) -> Int {
  if recipes <= 0 or page_size <= 0 { 1 } else { (recipes - 1) / page_size + 1 }
}

spec fn on_page(paths: [Text], size: Int, number: Int) -> [Text] {
  from = (number - 1) * size
  if size >= 0 and 0 <= from <= paths.size { paths[from..min(from + size, paths.size)] } else { [] }
}

spec fn Scope.whole(self, all: Sources, file: Str) -> [u8]? {
  @after_file(all, [], file, try file_in(all, file), 200)
}

spec fn file_in(all: Sources, path: Str) -> [u8]? {
  if all.get(path) is some(:file(contents)) { contents.value } else { none }
}

// Each `after_` function gives the page so far, with more added to `out`, or none at a mistake.
spec fn Scope.after_file(
  self,
  all: Sources,
  out: [u8],
  file: Str,
  contents: [u8],
  room: Size,
) -> [u8]? {
  decreases (room, 1, 0)

  text = try text_of(contents)
  Scope { ..self, file, text }.after_nodes(all, out, try nodes_of(file, text), 0, room)
}

spec fn Scope.after_nodes(
  self,
  all: Sources,
  out: [u8],
  nodes: [Node],
  from: Int,
  room: Size,
) -> [u8]? {
  decreases (room, 0, nodes.size - from)

  if room == 0 { return none }
  node = nodes.get(from) else return out
  @after_nodes(all, try @after_node(all, out, node, room - 1), nodes, from + 1, room)
}

spec fn Scope.after_node(self, all: Sources, out: [u8], node: Node, room: Size) -> [u8]? {
  decreases (room, 2, 0)

  match node.kind {
    :text(text) => out + text
    :show(name) if not @knows(name) => none
    :show(name) => if @field_in(all, name) is some(field) {
      out + field.text.html_escaped()
    } else {
      out
    }
    :count(wanted) if not @can_search(all, wanted, 0) => none
    :count(wanted) => out + signed_decimal(@list_in(all, wanted).size)
    :slug => out + try slug_of(try @item)
    :page_number => out + signed_decimal(@number)
    :page_count => out + signed_decimal(@count)
    :include(name, is_optional) => {
      file = try part_of(name)
      contents = file_in(all, file) else return if is_optional { out } else { none }
      @after_file(all, out, file, contents, room)
    }
    :block(head, body, otherwise) => {
      subjects = try @subjects_in(all, head)
      if subjects.is_empty() { return @after_nodes(all, out, otherwise, 0, room) }
      @after_each(all, out, head, body, subjects, 0, room)
    }
  }
}

spec fn Scope.after_each(
  self,
  all: Sources,
  out: [u8],
  head: Head,
  body: [Node],
  subjects: [Text],
  from: Int,
  room: Size,
) -> [u8]? {
  decreases (room, 1, subjects.size - from)

  next = subjects.get(from) else return out
  subject = try text_of(next)
  inside = match head {
    :search(_) | :recipe(_) => Scope { ..self, recipe: subject }
    :items(_) | :values(_) | :neighbor(_) => Scope { ..self, item: subject }
    :has(_) => self
  }

  @after_each(
    all,
    try inside.after_nodes(all, out, body, 0, room),
    head,
    body,
    subjects,
    from + 1,
    room,
  )
}

spec fn Scope.subjects_in(self, all: Sources, head: Head) -> [Text]? {
  opaque
  match head {
    :search(wanted) if @can_search(all, wanted, 0) and wanted.page_size is some(size) =>
      on_page(@list_in(all, wanted), size, @number)
    :search(wanted) if @can_search(all, wanted, 0) and @can_top_up(all, wanted) =>
      @list_in(all, wanted) + @extras_in(all, wanted)
    :recipe(id) if @knows_value(id) =>
      recipes_in(all, @values_in(all, id), @values_in(all, id).size)
    :items(name) if @knows(name) => @values_in(all, :variable(name))
    :values(field) => field_values.in_field(all, field)
    :neighbor(:previous) => if @number > 1 { [try link_of(@first, @number - 1)] } else { [] }
    :neighbor(:next) => if @number < @count { [try link_of(@first, @number + 1)] } else { [] }
    :has(name) if @knows(name) => if @field_in(all, name) is none { [] } else { [name] }
    else => none
  }
}

// The paths of the recipes that the first `count` ids name, if they exist.
spec fn recipes_in(all: Sources, ids: [Text], count: Int) -> [Text] {
  id = ids.get(count - 1) else return []
  path = "recipes/{id}.recipe"
  recipes_in(all, ids, count - 1) + if all.get(path) is some(:recipe(_)) { [path] } else { [] }
}

spec fn is_outcome(meant: [u8]?, has_succeeded: Bool, out: [u8]) -> Bool {
  if has_succeeded { meant == some(out) } else { meant is none }
}

// A proof's strings have no limit, but those that it stores in a Scope must.
spec fn text_of(bytes: [u8]) -> [u8]? {
  if bytes.size <= Size.max_items() and is_utf8(bytes) { bytes } else { none }
}

// A proof takes these as none if they don't return.
fn nodes_of(file: Str, text: Str) -> List<Node>? {
  template.parse(text, is_in_pages: file.starts_with("pages/")) catch _ { none }
}

fn part_of(name: Str) -> Text? { layout.part_path(name) }
fn link_of(first: Str, number: Int) -> Text? { link_to_page(first, number) }
fn slug_of(item: Str) -> Text? { slug_for_link(item) }

// Whether it's no mistake to use the name here.
spec fn Scope.knows(self, name: Str) -> Bool {
  match name {
    "root" => true
    "item" => @item is not none
    else => @recipe is not none
  }
}

spec fn Scope.knows_value(self, value: Value) -> Bool {
  if value is :variable(name) { @knows(name) } else { true }
}

spec fn Scope.field_in(self, all: Sources, name: Str) -> Field? {
  opaque
  match name {
    "root" => root_field(@first)
    "item" => single(try @item)
    "url" => url_field(@first, try @recipe)
    else => if all.get(try @recipe) is some(:recipe(dish)) { dish.fields.get(name) } else { none }
  }
}

spec fn Scope.values_in(self, all: Sources, value: Value) -> [Text] {
  opaque
  match value {
    :literal(text) => [text]
    :variable(name) => if @field_in(all, name) is some(field) { field.items } else { [] }
  }
}

// A term's values stand for their pieces between commas, unless they're for a path.
spec fn stands_for(term: Term, values: [Text], word: Text) -> Bool {
  opaque
  if term.field is "id" | "folder" { return values.has(word) }
  recipe.has_a_key(word) and any value in values { value.parts(',').has(word) }
}

spec fn has_words(term: Term, values: [Text]) -> Bool {
  opaque
  any word: Text { stands_for(term, values, word) }
}

// Whether a recipe meets one term of a search.
spec fn Scope.admits(self, all: Sources, term: Term, dish: Recipe) -> Bool {
  opaque
  not @is_hopeless(all, term) and suits(dish, term, @values_in(all, term.value))
}

// Whether it has all of the words that the term wants, or none of those that it doesn't.
spec fn suits(dish: Recipe, term: Term, values: [Text]) -> Bool {
  opaque
  every word: Text {
    if stands_for(term, values, word) { dish.lists(term.field, word) == term.is_wanted }
  }
}

spec fn Scope.is_hopeless(self, all: Sources, term: Term) -> Bool {
  term.is_wanted and not has_words(term, @values_in(all, term.value))
}

spec fn Scope.wants(self, all: Sources, terms: [Term], path: Text) -> Bool {
  all.get(path) is some(:recipe(dish)) and every term in terms { @admits(all, term, dish) }
}

// The list that a search should find, before any extras.
spec fn Scope.list_in(self, all: Sources, wanted: Search) -> [Text] {
  opaque
  listed = search.in_order(wanted.order, all).filter(path => @wants(all, wanted.terms, path))
  shown = if wanted.others and @recipe is some(this) { all_but(this, listed) } else { listed }
  search.at_most(wanted.limit, shown)
}

spec fn all_but(this: Text, paths: [Text]) -> [Text] { paths.filter(path => path != this) }

// A search stops at a hopeless term, so it doesn't meet a mistake that comes later.
spec fn Scope.can_search(self, all: Sources, wanted: Search, from: Int) -> Bool {
  decreases wanted.terms.size - from

  term = wanted.terms.get(from) else return not wanted.others or @recipe is not none
  @knows_value(term.value) and (@is_hopeless(all, term) or @can_search(all, wanted, from + 1))
}

// How many extras a list has room for.
spec fn Scope.shortfall(self, all: Sources, wanted: Search) -> Int {
  fill = wanted.fill else return 0
  max(min(fill, wanted.limit else fill) - @list_in(all, wanted).size, 0)
}

// Whether a recipe could be an extra. It needn't have what the search wants, but it can't have what
// the search leaves out.
spec fn Scope.offers(self, all: Sources, wanted: Search, path: Text) -> Bool {
  all.get(path) is some(:recipe(dish))
    and (every term in wanted.terms { term.is_wanted or @admits(all, term, dish) })
    and not @list_in(all, wanted).has(path)
    and not (wanted.others and @recipe == some(path))
}

spec fn Scope.extras_in(self, all: Sources, wanted: Search) -> [Text] {
  opaque
  on_offer = search.in_order(:newest, all).filter(path => @offers(all, wanted, path))
  search.at_most(@shortfall(all, wanted), on_offer)
}

// Extras need every `-` term and `others`, even if the search stopped before it came to them.
spec fn Scope.can_top_up(self, all: Sources, wanted: Search) -> Bool {
  @shortfall(all, wanted) == 0
    or ((every term in wanted.terms { term.is_wanted or @knows_value(term.value) })
      and (not wanted.others or @recipe is not none))
}

// Whether the query matches just the recipes that meet all these terms.
spec fn Scope.means(self, all: Sources, terms: [Term], query: Query) -> Bool {
  every dish: Recipe {
    query.matches(dish) == every term in terms { @admits(all, term, dish) }
  }
}

// What a reader would mind: a list with -tags:nuts never shows a recipe that has nuts among its
// tags, whatever else its value names. A list of others never shows the recipe at hand. That goes
// for its extras too.
pub proof fn lists_hide_the_unwanted(scope: Scope, all: Sources, wanted: Search, shown: Text) {
  require scope.list_in(all, wanted).has(shown)
    or (scope.subjects_in(all, :search(wanted)) is some(listed) and listed.has(shown))
  claim not (wanted.others and scope.recipe == some(shown))
  claim all.get(shown) is some(:recipe(dish)) and every term in wanted.terms {
    term.is_wanted or every value in scope.values_in(all, term.value) {
      every word: Text {
        spec is_named = if term.field is "id" | "folder" {
          value == word
        } else {
          value.parts(',').has(word) and recipe.has_a_key(word)
        }

        if is_named { not dish.lists(term.field, word) }
      }
    }
  }

  prove scope.wants(all, wanted.terms, shown) or scope.offers(all, wanted, shown)
}

// A list only does without a recipe that belongs in it if it's full, even with `others`.
pub proof fn lists_are_never_short(scope: Scope, all: Sources, wanted: Search, path: Text) {
  require scope.wants(all, wanted.terms, path), not (wanted.others and scope.recipe == some(path))
  claim scope.list_in(all, wanted).has(path)
    or wanted.limit == some(scope.list_in(all, wanted).size)

  prove search.in_order(wanted.order, all).has(path)
}

// What a reader would mind of `fill`: a recipe that's shown twice, or an extra that's ahead of one
// that the search finds, or there in its place.
pub proof fn extras_do_no_harm(scope: Scope, all: Sources, wanted: Search, shown: [Text]) {
  spec found = scope.list_in(all, wanted)

  require wanted.page_size is none, scope.subjects_in(all, :search(wanted)) == some(shown)

  claim every j in 0..shown.size {
    every i in 0..j { shown[i] != shown[j] }
  }

  claim shown.size >= found.size and shown[..found.size] == found
  claim if wanted.fill is some(fill) { shown.size <= max(fill, found.size) } else { shown == found }
  claim if wanted.limit is some(limit) { shown.size <= limit }
  claim every path: Text {
    if scope.wants(all, wanted.terms, path) and not (wanted.others and scope.recipe == some(path)) {
      found.has(path) or shown == found
    }
  } by {
    if scope.wants(all, wanted.terms, path) and not (wanted.others and scope.recipe == some(path)) {
      lists_are_never_short(scope, all, wanted, path)
    }
  }

  nothing_is_listed_twice(scope, all, wanted)
}

spec fn is_without_repeats(paths: [Text]) -> Bool {
  every j in 0..paths.size {
    every i in 0..j { paths[i] != paths[j] }
  }
}

proof fn nothing_is_listed_twice(scope: Scope, all: Sources, wanted: Search) {
  spec found = scope.list_in(all, wanted)
  spec extras = scope.extras_in(all, wanted)
  claim is_without_repeats(found + extras)

  search.has_no_repeats(Query { order: wanted.order }, all, search.in_order(wanted.order, all))
  search.has_no_repeats(Query { order: :newest }, all, search.in_order(:newest, all))
  prove is_without_repeats(found)
  prove is_without_repeats(extras)
}

// A list with `fill` only stays short if there's nothing left to offer.
pub proof fn lists_are_topped_up(
  scope: Scope,
  all: Sources,
  wanted: Search,
  shown: [Text],
  path: Text,
) {
  require wanted.page_size is none, scope.subjects_in(all, :search(wanted)) == some(shown)
  require scope.offers(all, wanted, path), not shown.has(path)
  claim if wanted.fill is some(fill) { shown.size >= fill or wanted.limit == some(shown.size) }

  prove search.in_order(:newest, all).has(path)
}

// What the paged `each` of a template shows on its first `count` pages, one after another.
spec fn Scope.shown_up_to(self, all: Sources, wanted: Search, count: Int) -> [Text] {
  number = Size.of(count) else return []
  if number == 0 { return [] }
  @shown_up_to(all, wanted, count - 1)
    + (Scope { ..self, number }.subjects_in(all, :search(wanted)) else [])
}

// Between them, the pages of a list show each recipe that belongs in it exactly once, in order.
pub proof fn pages_share_out_the_list(
  all: Sources,
  first: Text,
  maker: Maker,
  scope: Scope,
  wanted: Search,
) {
  require count_in(all, first, maker) == some(scope.count)
  require layout.role_of(maker.source) is some(:template(_) | :per_value)
  require file_in(all, maker.source) == some(scope.text.bytes) and scope.file == maker.source
  require scope.first == first and scope.item == maker.value and scope.recipe is none
  require nodes_of(scope.file, scope.text) is some(nodes)
    and paged_list(nodes) is some((_, paged, _))
    and paged == wanted
  claim scope.shown_up_to(all, wanted, scope.count) == scope.list_in(all, wanted)

  spec counting = Scope { ..scope, number: 1, count: 1 }
  numbers_dont_matter(scope, counting, all, wanted)
  if wanted.page_size is some(size) {
    prove scope.count == pages_for(scope.list_in(all, wanted).size, size)
    pages_so_far(scope, all, wanted, size, scope.count)
  }
}

// A search finds the same on each page of a series.
proof fn numbers_dont_matter(a: Scope, b: Scope, all: Sources, wanted: Search) {
  require a.first == b.first, a.item == b.item, a.recipe == b.recipe
  claim a.list_in(all, wanted) == b.list_in(all, wanted)
  claim a.can_search(all, wanted, 0) == b.can_search(all, wanted, 0)

  filter_same(
    search.in_order(wanted.order, all),
    path => a.wants(all, wanted.terms, path),
    path => b.wants(all, wanted.terms, path),
  )
}

proof fn pages_so_far(scope: Scope, all: Sources, wanted: Search, size: Int, count: Int) {
  spec listed = scope.list_in(all, wanted)

  require scope.can_search(all, wanted, 0), wanted.page_size == some(size), size >= 1
  require 0 <= count <= Size.largest(), (count - 1) * size <= listed.size

  claim scope.shown_up_to(all, wanted, count) == listed[..min(count * size, listed.size)]

  if count > 0 {
    pages_so_far(scope, all, wanted, size, count - 1)
    spec page = Scope { ..scope, number: count }
    numbers_dont_matter(scope, page, all, wanted)
  }
}

// `previous` and `next` only link to pages that the series has.
pub proof fn neighbors_are_in_the_series(
  scope: Scope,
  all: Sources,
  direction: Direction,
  link: Text,
) {
  require 1 <= scope.number <= scope.count
  require scope.subjects_in(all, :neighbor(direction)) is some(links) and links.has(link)
  claim any number in 1..=scope.count {
    number == (if direction is :next { scope.number + 1 } else { scope.number - 1 })
      and link_of(scope.first, number) == some(link)
  }
}

// A later page of a list is only made if no source has its name. site_rules.stet relies on this.
pub proof fn no_source_has_its_name(all: Sources, job: Job, page: Text) {
  require page_in(all, job) is not none,
    job.number > 1,
    layout.name_of(job.first, job.number) == page
  claim not (layout.own_source(page) is some(path) and all.has(path))
}
