// A slow, plain model of a site, written from README.md and NOTES.md. It uses none of the program's
// code, and parses nothing: kitchens.tests makes each source's text and its meaning side by side.

pub data Field { text: Text, items: List<Text> }
pub type Dish = Map<Text, Field>

// In a term, or in the head of a `recipe` block, a value that begins with $ names a field.
pub data Term { is_wanted: Bool, field: Text, value: Text }

pub data Search {
  terms: List<Term>,
  order: Text?,
  limit: Int?,
  others: Bool,
  paged: Int? = none,
  fill: Int? = none,
}

pub type Head =
  | search(Search)
  | recipe(Text)
  | items(Text)
  | values(Text)
  | previous
  | next
  | has(Text)

pub type Piece =
  | text(Text)
  | show(Text)
  | count(Search)
  | slug
  | page
  | pages
  | include(Text, is_optional: Bool)
  | block(Head, body: List<Piece>, otherwise: List<Piece>)

pub type Meaning = dish(Dish) | template(List<Piece>) | asset | broken_recipe | broken_template
pub data File { text: Text, meaning: Meaning }

// The source folder, by path.
pub data Kitchen { files: Map<Text, File> = Map() }

pub fn Kitchen.dish(self, path: Str) -> Dish? {
  if @files.get(path)?.meaning is some(:dish(dish)) { dish } else { none }
}

// This only knows the spellings that kitchens.tests uses.
pub fn plain(word: Str) -> Text {
  word.lower_ascii().replace("È", "è").replace("e\u{300}", "è")
}

pub fn slug(value: Str) -> Text {
  var spaced = ""
  for c in plain(value).chars {
    spaced.push_char(if c is 'a'..='z' | '0'..='9' | 'è' { c } else { ' ' })
  }

  spaced.words().list().join("-")
}

pub fn Kitchen.values_of(self, field: Str) -> List<Text> {
  var found = List<Text>()
  for path in @files.keys().sorted() {
    dish = @dish(path) else continue
    for item in dish.get(field)?.items else [] {
      for value in item.split_text(", ") {
        if not found.any(known => plain(known) == plain(value)) { found.push(value) }
      }
    }
  }

  found.sorted_by(value => plain(value))
}

// From here on, a search's values are all plain words.
pub fn Search.matches(self, dish: Dish) -> Bool {
  @terms.all(term => {
    items = dish.get(term.field)?.items else []
    has_value = items.any(item => {
      plain(item) == term.value or plain(item).split_text(", ").has(term.value)
    })

    has_value == term.is_wanted
  })
}

pub fn Search.prefers(self, a: Dish, b: Dish) -> Bool {
  match @order else "" {
    "newest" => a["date"].text > b["date"].text
    "oldest" => a["date"].text < b["date"].text
    "alphabetical" => plain(a["title"].text) < plain(b["title"].text)
    else => false
  }
}

pub fn Kitchen.list(self, search: Search, without: Str? = none) -> List<Text> {
  var found = List<(Text, Dish)>()
  for path in @files.keys().sorted() {
    dish = @dish(path) else continue
    if path == without or not search.matches(dish) { continue }
    place = found.find_where(((_, other)) => search.prefers(dish, other)) else found.size
    found.insert(place, (path, dish))
  }

  found.first_items(search.limit else found.size).map(((path, _)) => path)
}

data Broken {}

pub type Question =
  | file(path: Text)
  | exists(path: Text)
  | field(path: Text, name: Text)
  | values(field: Text)

// Tells a page's lists apart. Its `search` has plain words, and for extras only those that they
// obey.
pub data Which { search: Search, recipe: Text?, item: Text? = none, written: Search? = none }

// What a list showed.
pub data Listed { which: Which, found: List<Text>, extras: List<Text>? = none }

// One rendering of one page. It has no text if the page is broken, or clashes.
pub data Page {
  name: Text,
  number: Int = 1,
  all_names: List<Text> = [],  // of the pages in its batch
  text: Text? = none,
  has_clash: Bool = false,
  asked: List<Question> = [],
  lists: List<Listed> = [],
  terms: List<Term> = [],
}

// A source, and for a [FIELD] template the field and one of its values.
pub data Maker { source: Text, field: Text? = none, value: Text? = none }

// All that a source makes for one value. `counting` asks how many pages that is, and has no text if
// it can't tell.
pub data Batch { makers: List<Maker>, counting: Page, pages: List<Page> = [] }

// The first page that keeps them all out of the site.
pub fn Batch.culprit(self) -> Page? {
  ([@counting] + @pages).first_where(page => page.text is none)
}

pub fn Batch.published(self) -> List<Page> {
  if @culprit() is none { @pages } else { [] }
}

data Place { recipe: Text? = none, item: Text? = none, depth: Int = 0 }

// Returns them by the name of each one's first page.
pub fn Kitchen.batches(self) -> Map<Text, Batch> {
  var batches = Map<Text, Batch>(), wanted = Map<Text, List<Maker>>()
  for path, file in @files {
    if file.meaning is :dish(_) {
      name = path.replace(".recipe", ".html")
      batches[name] = @batch(Maker { source: path }, name)
    } else if path.cut('[').1 is some(rest) {
      field = rest.cut(']').0
      for value in if field == "id" { [] } else { @values_of(field) } {
        if slug(value).is_empty() { continue }
        name = path.trim_prefix("pages/").replace("[{field}]", slug(value))
        wanted.get_or_insert(name, []).push(Maker { source: path, field, value })
      }
    } else if path.strip_prefix("pages/") is some(name) {
      batches[name] = @batch(Maker { source: path }, name)
    }
  }

  for name, makers in wanted {
    if batches.has(name) { continue }
    batches[name] = if makers is [only] {
      @batch(only, name)
    } else {
      Batch { makers, counting: Page { name, number: 0, has_clash: true } }
    }
  }

  batches
}

fn Kitchen.batch(self, maker: Maker, first: Str) -> Batch {
  source = maker.source
  (template, place): (Str, Place) = if @dish(source) is none {
    (source, Place { item: maker.value })
  } else {
    ("parts/recipe.html", Place { recipe: source })
  }

  var batch = Batch { makers: [maker], counting: Page { name: first, number: 0, text: "" } }
  if @files[source].meaning is :asset {
    batch.pages.push(Page { name: first, text: @files[source].text, asked: [:file(source)] })
    return batch
  }

  count = (if source == template {
    batch.counting.count(self, template, place)
  } else {
    1
  }) catch _ {
    batch.counting.text = none
    0
  }

  all_names = List.filled_by(count, at => name_of(first, at + 1))
  for at, name in all_names {
    var page = Page { name, number: at + 1, all_names }
    rival = "pages/{page.name}"
    page.has_clash = rival != source
      and template == source
      and @files.any((path, _) => path == rival or path.starts_with("{rival}/"))
    if not page.has_clash {
      text: Text? = page.include(self, template, place) catch _ { none }
      page.text = text
    }

    batch.pages.push(page)
  }

  batch
}

pub fn name_of(first: Str, number: Int) -> Text {
  if number == 1 { return first }
  first.replace(".html", ".{number}.html").replace(".xml", ".{number}.xml")
}

fn Page.count(edit self, kitchen: Kitchen, template: Str, place: Place) -> Int {
  @asked.push(:file(template))
  :template(pieces) = kitchen.files[template].meaning else fail Broken {}
  for piece in pieces {
    if piece is :block(:search(search), _, _) and search.paged is some(size) {
      return max(@search(kitchen, search, place).chunks(size).count(), 1)
    }
  }

  1
}

// Returns the text of each page that isn't left out.
pub fn Kitchen.site(self) -> Map<Text, Text> {
  var site = Map<Text, Text>()
  for _, batch in @batches() {
    for page in batch.published() {
      expect not site.has(page.name)
      if page.text is some(text) { site[page.name] = text }
    }
  }

  site
}

// Returns the fields to warn of.
pub fn Kitchen.unknown_fields(self) -> List<Text> {
  paths = @files.keys()
  known = paths.filter_map(path => @dish(path)).flat_map(dish => dish.keys()) + ["id", "folder"]
  terms = @batches().values().flat_map(batch => copy batch.pages).flat_map(page => copy page.terms)
  idle = terms.filter(term => not term.is_wanted and not known.has(term.field))
  Set.of(idle.map(term => copy term.field)).keys().sorted()
}

fn Page.include(edit self, kitchen: Kitchen, path: Str, place: Place) -> Text? {
  @asked.push_unique(:file(path))
  :template(pieces) = try kitchen.files.get(path)?.meaning else fail Broken {}
  @show(kitchen, pieces, place)
}

fn Page.show(edit self, kitchen: Kitchen, pieces: [Piece], outside: Place) -> Text {
  if outside.depth == 200 { fail Broken {} }
  place = Place { ..outside, depth: outside.depth + 1 }
  var out = ""
  for piece in pieces {
    match piece {
      :text(text) => out += text
      :show(name) => out += escaped(@field(kitchen, name, place)?.text else "")
      :count(search) => out += "{@search(kitchen, search, place).size}"
      :slug => out += slug(place.item else fail Broken {}).replace("è", "%C3%A8")
      :page => out += "{@number}"
      :pages => out += "{@all_names.size}"
      :include(name, is_optional) => {
        text = @include(kitchen, "parts/{name}", place)
        if text is none and not is_optional { fail Broken {} }
        out += text else ""
      }
      :block(head, body, otherwise) => {
        places = @places(kitchen, head, place)
        for inside in places { out += @show(kitchen, body, inside) }
        if places.is_empty() { out += @show(kitchen, otherwise, place) }
      }
    }
  }

  out
}

fn escaped(text: Str) -> Text {
  text.replace("&", "&amp;").replace("<", "&lt;").replace(">", "&gt;").replace(`"`, "&quot;")
}

fn Page.places(edit self, kitchen: Kitchen, head: Head, place: Place) -> List<Place> {
  match head {
    :search(search) => {
      var paths = @search(kitchen, search, place)
      if search.paged is some(size) { paths = copy paths.chunks(size).get(@number - 1) else [] }
      if search.fill is some(fill) { @top_up(edit paths, kitchen, search, fill, place) }
      paths.map(path => Place { ..place, recipe: path })
    }
    :recipe(value) => {
      paths = @values(kitchen, value, place).map(id => "recipes/{id}.recipe")
      for path in paths { @asked.push_unique(:exists(path)) }
      paths
        .filter(path => kitchen.dish(path) is not none)
        .map(path => Place { ..place, recipe: path })
    }
    :items(name) => @values(kitchen, "${name}", place).map(item => Place { ..place, item })
    :values(field) => {
      @asked.push_unique(:values(field))
      kitchen.values_of(field).map(item => Place { ..place, item })
    }
    :previous | :next => {
      name = @all_names.get(if head is :next { @number } else { @number - 2 }) else return []
      [Place { ..place, item: @root() + name.replace("è", "%C3%A8") }]
    }
    :has(name) => if @field(kitchen, name, place) is none { [] } else { [place] }
  }
}

fn Page.search(edit self, kitchen: Kitchen, written: Search, place: Place) -> List<Text> {
  @terms += written.terms
  search = Search { ..written, terms: @plain_terms(kitchen, written.terms, place) else return [] }
  if search.others and place.recipe is none { fail Broken {} }
  shown = Search {
    ..search,
    terms: search.terms.sorted_by(term => not term.is_wanted),
    paged: none,
    fill: none,
  }

  left_out: Text? = if search.others { place.recipe } else { none }
  found = kitchen.list(search, without: left_out)
  @lists.push(Listed { which: Which { search: shown, recipe: left_out }, found })
  found
}

fn Page.top_up(
  edit self,
  edit paths: List<Text>,
  kitchen: Kitchen,
  written: Search,
  fill: Int,
  place: Place,
) {
  size = min(fill, written.limit else fill)
  if paths.size >= size { return }
  terms = @plain_terms(kitchen, written.terms.filter(term => not term.is_wanted), place)
    else panic("none of them is wanted")
  search = Search { terms, order: "newest", limit: none, others: false }
  at_hand: List<Text> = if written.others { [place.recipe else fail Broken {}] } else { [] }
  found = copy paths
  for path in kitchen.list(search) {
    if paths.size < size and not paths.has(path) and not at_hand.has(path) { paths.push(path) }
  }

  obeyed = Search { ..search, limit: written.limit, others: written.others, fill }
  which = Which { search: obeyed, recipe: place.recipe, item: place.item, written }
  @lists.push(Listed { which, found, extras: paths[found.size..] })
}

// Returns none if a term wants its words, and has none.
fn Page.plain_terms(edit self, kitchen: Kitchen, written: [Term], place: Place) -> List<Term>? {
  var terms = List<Term>()
  for term in written {
    var values = @values(kitchen, term.value, place)
    if term.field is not "id" | "folder" {
      pieces = values.join(",").split(',').map(piece => copy piece.trim())
      values = pieces.filter(piece => not piece.is_empty())
    }

    if term.is_wanted and values.is_empty() { return none }
    terms += values.map(value => Term { ..term, value: plain(value) })
  }

  terms
}

fn Page.values(edit self, kitchen: Kitchen, value: Str, place: Place) -> List<Text> {
  name = value.strip_prefix("$") else return [value]
  @field(kitchen, name, place)?.items else []
}

fn Page.field(edit self, kitchen: Kitchen, name: Str, place: Place) -> Field? {
  root = @root()
  if name == "root" { return single(root) }
  if name == "item" { return single(place.item else fail Broken {}) }

  path = place.recipe else fail Broken {}
  if name == "url" {
    return single(root + path.replace(".recipe", ".html").replace(" ", "%20"))
  }

  @asked.push_unique(if name == "id" { :exists(path) } else { :field(path, name) })
  (try kitchen.dish(path)).get(name)
}

fn Page.root(self) -> Text { ["./", "../", "../../", "../../../"][@name.count("/")] }

pub fn single(text: Str) -> Field { Field { text, items: [text] } }
