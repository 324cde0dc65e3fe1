// Generates recipes, templates and changes to them. There are few paths and words, so that they
// often overlap, but many ways to type each.
import sim { one_of }
import ./model { Dish, Field, File, Head, Kitchen, Piece, Search, Term, single }

const ids: List<Text> = ["a", "a b", "soups/a", "soups/cold/b", "soups2/a"]
const parts: List<Text> = ["card", "note"]

const templates: List<Text> = [
  "pages/index.html", "pages/more/feed.xml", "parts/recipe.html", "parts/card", "parts/note",
  "pages/more/[tags].html",
]

// These get in the way of the others' pages, or are a mistake, so they come and go more rarely.
const rivals: List<Text> = [
  "pages/index.2.html", "pages/more/feed.3.xml/a.css", "pages/more/[diet].html",
  "pages/more/[folder].xml", "pages/more/[id].html", "pages/more/nuts.html",
  "pages/more/crème.2.html", "pages/more/hot-soup.html/a.css",
]

fn one_in(n: Int) -> Bool { Sim.below(n) == n - 1 }

fn pick(texts: [Text]) -> Text { one_of(texts) }

fn any_tag() -> Text {
  if one_in(25) { return pick(["hot-soup", "../.."]) }  // One shares a slug, and one has none.
  match Sim.below(3) {
    0 => pick(["nuts", "Nuts", "NUTS"])
    1 => pick(["hot soup", "Hot Soup"])
    else => pick(["crème", "CRÈME", "cre\u{300}me"])
  }
}

fn padded(text: Str) -> Text {
  spaces: List<Text> = ["", " ", "\t", "\u{a0}"]
  pick(spaces) + text + pick(spaces)
}

// Returns a field, and the lines that give it: some items after its name, and the rest below.
fn any_field(name: Str, any_item: fn() -> Text) -> (Field, List<Text>) {
  beside = List.filled_by(Sim.below(3), _ => any_item())
  below = List.filled_by(Sim.below(3) / 2 + Sim.below(3) / 2, _ => {
    if one_in(3) { "{any_item()}, {any_item()}" } else { any_item() }
  })

  first = beside.join(padded(pick([",", ",,"])))
  text = ([first] + below).filter(each => not each.is_empty()).join(", ")
  var lines: List<Text> = ["{pick([name, name.upper_ascii(), " {name} "])}:{padded(first)}"]
  for item in below { lines.push("{pick(["- ", "  - "])}{padded(item)}") }
  (Field { text, items: beside + below }, lines)
}

fn any_recipe(id: Str) -> File {
  title = pick(["pea", "Pea", "Leek", `Quince & "<b>"`, "Crème"])
  date = pick(["2027-01-01", "2027-01-02", "2026-12-31", "1066-10-14", "9999-12-31"])
  var dish = Dish(), lines: List<Text> = ["title: {title}", "date: {date}"]
  (dish["title"], dish["date"]) = (single(title), single(date))
  for name in ["tags", "diet", "with"] {
    (field, typed) = any_field(name, () => if name == "with" { pick(ids) } else { any_tag() })
    if not field.items.is_empty() { dish[name] = field }
    lines += typed
  }

  is_broken = one_in(10)
  if is_broken {
    lines.push(pick(["tags: nuts", "nuts", "id: a", "\ntags: nuts"]))
  }

  paragraphs = List.filled_by(Sim.below(3), _ => pick(["Boil.", "diet: nuts"]))
  for paragraph in paragraphs { lines += [pick(["", " "]), paragraph] }
  if not paragraphs.is_empty() {
    dish["body"] = Field { text: paragraphs.join("\n\n"), items: paragraphs }
  }

  text = pick(["", "\u{feff}"]) + lines.join(pick(["\n", "\r\n"]))
  placed(File { text, meaning: if is_broken { :broken_recipe } else { :dish(dish) } }, id)
}

// Gives a recipe the fields that come from where it is.
fn placed(take file: File, id: Str) -> File {
  if edit file.meaning is :dish(dish) {
    dish["id"] = single(id)
    dish.swap_remove("folder")
    all_folders: List<Text> = ["soups", "soups/cold", "soups2"]
    folders = all_folders.filter(folder => id.starts_with("{folder}/"))
    if folders.last() is some(text) { dish["folder"] = Field { text, items: folders } }
  }

  file
}

// What a template can count on where a piece is put. Now and then it uses more, and may break.
data Known { has_recipe: Bool, has_item: Bool = false, depth: Int = 0 }

fn Known.any_name(self) -> Text {
  if (@has_item and one_in(2)) or one_in(60) { return "item" }
  if not @has_recipe and not one_in(30) { return "root" }
  pick(["title", "date", "tags", "diet", "with", "id", "folder", "body", "url", "root", "serves"])
}

fn Known.any_term(self) -> Term {
  field = if one_in(12) { "tag" } else { pick(["tags", "tags", "tags", "diet", "folder", "id"]) }
  value: Text = if @has_item and one_in(3) {
    "$item"
  } else if @has_recipe and one_in(2) {
    if one_in(3) { "${@any_name()}" } else { "${field}" }
  } else {
    match field {
      "folder" => pick(["soups", "Soups/cold", "cold", "soups,"])
      "id" => pick(ids + ["a, a b"])
      _ if one_in(3) =>
        List.filled_by(Sim.below(4), _ => pick([any_tag(), any_tag(), ""])).join(pick([",", " , "]))
      else => any_tag()
    }
  }

  Term { is_wanted: one_in(2), field, value }
}

fn Known.any_search(self) -> Search {
  Search {
    terms: List.filled_by(Sim.below(3), _ => @any_term()),
    order: if one_in(4) { none } else { pick(["newest", "oldest", "alphabetical"]) },
    limit: if one_in(3) { none } else { one_of([1, 1, 2, 2, 3, 0]) },
    others: one_in(if @has_recipe { 2 } else { 40 }),
  }
}

fn any_fill() -> Int? {
  if one_in(2) { one_of([1, 2, 2, 3, 3, 9]) } else { none }
}

fn Known.any_pieces(self) -> List<Piece> {
  List.filled_by(1 + Sim.below(3), _ => match Sim.below(if @depth < 2 { 12 } else { 5 }) {
    0 if one_in(2) => if one_in(2) { :page } else { :pages }
    0 => :text(pick([".", "<p>\n", "a \{ b }"]))
    1 if (@has_item and one_in(2)) or one_in(60) => :slug
    1 | 2 => :show(@any_name())
    3 => :count(@any_search())
    4 => if one_in(2) { :include(pick(parts), not one_in(4)) } else { :show(@any_name()) }
    5 | 6 => @any_block(:search(Search { ..@any_search(), fill: any_fill() }))
    7 => @any_block(:recipe(if @has_recipe and one_in(2) { "$with" } else { pick(ids) }))
    8 => @any_block(:items(@any_name()))
    9 => @any_block(:values(pick(["tags", "tags", "diet", "folder", "serves"])))
    10 => @any_block(if one_in(2) { :previous } else { :next })
    else => @any_block(:has(@any_name()))
  })
}

// Most of these are long enough for several pages.
fn Known.any_paged_list(self) -> Piece {
  var search = Search { ..@any_search(), paged: 1 + Sim.below(2) }
  if one_in(2) { search.terms.clear() }
  if one_in(2) { search.limit = none }
  @any_block(:search(search))
}

fn Known.any_block(self, head: Head) -> Piece {
  outside = Known { ..self, depth: @depth + 1 }
  inside = Known {
    has_recipe: @has_recipe or head is :search(_) | :recipe(_),
    has_item: @has_item or head is :items(_) | :values(_) | :previous | :next,
    depth: outside.depth,
  }

  :block(head, inside.any_pieces(), if one_in(2) { outside.any_pieces() } else { [] })
}

fn typed_value(value: Str) -> Text {
  needs_quotes = value.is_empty() or value.has(' ') or value.has(',')
  if needs_quotes or (not value.starts_with("$") and one_in(3)) { "\"{value}\"" } else { value }
}

fn typed_search(search: Search) -> Text {
  var words = search.terms.map(term => {
    "{if term.is_wanted { "" } else { "-" }}{term.field}:{typed_value(term.value)}"
  })

  var extras = List<Text>()
  if search.order is some(order) { extras.push(order) }
  if search.limit is some(limit) { extras.push("first {limit}") }
  if search.paged is some(size) { extras.push("paged {size}") }
  if search.fill is some(size) { extras.push("fill {size}") }
  if search.others { extras.push("others") }
  for extra in extras { words.insert(Sim.below(words.size + 1), extra) }
  words.join(pick([" ", "\n", " \t"]))
}

fn tag(contents: Str) -> Text { "\{%{pick([" ", ""])}{contents}{pick([" ", ""])}%}" }

fn typed(pieces: [Piece]) -> Text {
  pieces
    .map(piece => match piece {
      :text(text) => text
      :show(name) => "\{\{{pick([" ", ""])}{name} }}"
      :count(search) => tag("count {typed_search(search)}")
      :slug => tag("slug")
      :page => tag("page")
      :pages => tag("pages")
      :include(name, is_optional) => tag("include{if is_optional { "?" } else { "" }} {name}")
      :block(head, body, otherwise) => {
        opening = match head {
          :search(search) => "each {typed_search(search)}"
          :recipe(value) => "recipe {typed_value(value)}"
          :items(name) => "items {name}"
          :values(field) => "values {field}"
          :previous => "previous"
          :next => "next"
          :has(name) => "if {name}"
        }

        rest = if otherwise.is_empty() { "" } else { tag("else") + typed(otherwise) }
        tag(opening) + typed(body) + rest + tag("end")
      }
    })
    .join("")
}

fn any_template(path: Str) -> File {
  if path.ends_with(".css") { return File { text: "", meaning: :asset } }
  known = Known { has_recipe: path is "parts/recipe.html" | "parts/card", has_item: path.has('[') }
  var pieces = known.any_pieces()
  is_part = path.starts_with("parts/")
  if one_in(if is_part { 40 } else { 2 }) {
    pieces.insert(Sim.below(pieces.size + 1), known.any_paged_list())
    if is_part {
      return File { text: typed(pieces), meaning: :broken_template }
    }
  }

  if one_in(20) {
    return File { text: typed(pieces) + tag("end"), meaning: :broken_template }
  }

  File { text: typed(pieces), meaning: :template(pieces) }
}

pub fn any_kitchen() -> Kitchen {
  var kitchen = Kitchen {}
  for id in ids { kitchen.files["recipes/{id}.recipe"] = any_recipe(id) }
  for path in templates { kitchen.files[path] = any_template(path) }
  kitchen.files.retain((_, _) => not one_in(8))
  kitchen
}

// Makes a few changes, and returns the files and folders that they were made at.
pub fn change_some(edit kitchen: Kitchen) -> List<Text> {
  var paths = List<Text>()
  for _ in 0..=Sim.below(4) { paths += change_one(edit kitchen) }
  paths
}

fn change_one(edit kitchen: Kitchen) -> List<Text> {
  id = pick(ids)
  recipe = "recipes/{id}.recipe"
  template = pick(templates)
  origin = "recipes/{pick(ids)}.recipe"
  if one_in(8) and kitchen.files.swap_remove(origin) is some(moved) {
    kitchen.files[recipe] = placed(moved, id)
    return [origin, recipe]
  }

  (path, file): (Text, File?) = match Sim.below(20) {
    0..=8 => (recipe, any_recipe(id))
    9 | 10 => (recipe, none)
    11 | 12 => (template, any_template(template))
    13 => (template, none)
    14 => ("pages/style.css", File { text: pick(["", `{{ title }}`]), meaning: :asset })
    15..=18 => {
      rival = pick(rivals)
      (rival, if kitchen.files.has(rival) { none } else { any_template(rival) })
    }
    else => (pick(["recipes/soups", "pages/more", "pages/style.css"]), none)
  }

  kitchen.files.retain((other, _) => other != path and not other.starts_with("{path}/"))
  if file is some(written) { kitchen.files[path] = written }
  [path]
}
