// Renders one page. This module is never given the sources, only an Asker that answers lookups,
// so a page can't depend on anything that isn't remembered.
import scan
import ./asker { Asker }
import ./layout
import ./recipe { Field }
import ./search { Query }
import ./template { Head, Node, Search, Value }

pub data BadPage { message: Text }

// Where in a page the rendering has got to. Sources are named by their paths.
data Scope { page: Str, file: Str = "", text: Str = "", recipe: Str? = none, item: Str? = none }

// Returns the contents of the page that the source at `path` makes.
pub fn render(path: Str, edit asker: Asker) -> Frozen<List<u8>> uses nothing {
  page = layout.page_of(path) else panic("only a source that makes a page is rendered")
  role = layout.role_of(path)
  (file, subject): (Str, Str?) = if role is some(:recipe(_)) {
    (layout.recipe_template, path)
  } else {
    (path, none)
  }

  :file(contents) = asker.ask(:file(file)) else fail BadPage { message: "{file} is missing" }
  if role is some(:asset(_)) { return contents }

  var out = ""
  add_file(
    edit out,
    file,
    contents.value,
    Scope { page, recipe: subject },
    edit asker,
  ) catch TooDeep(_) {
    fail BadPage { message: "{file}: blocks or includes nest too deeply, or include themselves" }
  }

  Frozen.of(out.into_bytes())
}

fn add_file(edit out: Text, file: Str, contents: [u8], scope: Scope, edit asker: Asker) {
  text = contents.utf8() else fail BadPage { message: "{file}: it isn't UTF-8" }
  nodes = template.parse(text) catch scan.ParseError(e) {
    fail BadPage { message: "{file}: line {e.line}: {e.message}" }
  }

  add_nodes(edit out, nodes, Scope { ..scope, file, text }, edit asker)
}

fn add_nodes(edit out: Text, nodes: [Node], scope: Scope, edit asker: Asker) {
  max_depth 200

  for node in nodes {
    match node.kind {
      :text(text) => out.add(text)
      :show(name) => if scope.field(node, name, edit asker) is some(field) {
        out.add_html_escaped(field.text)
      }
      :count(wanted) => out.add_int(scope.find(node, wanted, edit asker).size)
      :include(name, is_optional) => {
        file = layout.part_path(name)
        if asker.ask(:file(file)) is :file(contents) {
          add_file(edit out, file, contents.value, scope, edit asker)
        } else if not is_optional {
          fail scope.mistake(node, "{file} is missing")
        }
      }
      :block(head, body, otherwise) => {
        subjects = scope.subjects(node, head, edit asker)
        if subjects.is_empty() { add_nodes(edit out, otherwise, scope, edit asker) }
        for subject in subjects {
          add_nodes(edit out, body, scope.enter(head, subject), edit asker)
        }
      }
    }
  }
}

// Returns what a block's body is rendered for: each of some recipes, or of some items.
fn Scope.subjects(self, node: Node, head: Head, edit asker: Asker) -> List<Text> {
  match head {
    :search(wanted) => @find(node, wanted, edit asker)
    :recipe(id) => {
      paths = @values(node, id, edit asker).map(each => layout.recipe_path(each))
      paths.filter(path => asker.ask(:field(path, "id")) is not :nothing)
    }
    :items(name) => @values(node, :variable(name), edit asker)
    :has(name) => if @field(node, name, edit asker) is none { [] } else { [name] }
  }
}

fn Scope.enter(self, head: Head, subject: Str) -> Scope {
  match head {
    :search(_) | :recipe(_) => Scope { ..self, recipe: subject }
    :items(_) => Scope { ..self, item: subject }
    :has(_) => self
  }
}

fn Scope.find(self, node: Node, wanted: Search, edit asker: Asker) -> List<Text> {
  var query = Query { order: wanted.order, limit: wanted.limit }
  for term in wanted.terms {
    labels = @values(node, term.value, edit asker).map(item => recipe.label(term.field, item))
    if term.is_wanted and labels.is_empty() { return [] }
    if term.is_wanted { query.wanted.append(labels) } else { query.unwanted.append(labels) }
  }

  if not wanted.others { return run(query, edit asker) }

  // Asking for one more, and not for all but this one, lets many recipes' pages share one search.
  this = @subject(node, "others")
  query.limit = wanted.limit.map(limit => limit + 1)
  var paths = run(query, edit asker).filter(path => path != this)
  if wanted.limit is some(limit) { paths.truncate(limit) }
  paths
}

fn run(query: Query, edit asker: Asker) -> List<Text> {
  :recipes(paths) = asker.ask(:search(query)) else panic("a search is answered with recipes")
  paths.value
}

fn Scope.values(self, node: Node, value: Value, edit asker: Asker) -> List<Text> {
  match value {
    :literal(text) => [text]
    :variable(name) => @field(node, name, edit asker)?.items else []
  }
}

fn Scope.field(self, node: Node, name: Str, edit asker: Asker) -> Field? {
  match name {
    "root" => single(layout.link_to_root(@page))
    "item" => single(@item else fail @mistake(node, "`item` is only known inside `items`"))
    "url" => {
      target = layout.page_of(@subject(node, name)) else panic("every recipe has a page")
      single(layout.link(@page, target))
    }
    else => if asker.ask(:field(@subject(node, name), name)) is :field(field) {
      field
    } else {
      none
    }
  }
}

fn single(text: Str) -> Field { Field { text, items: [text] } }

// Returns the path of the recipe at hand, which `word` needs.
fn Scope.subject(self, node: Node, word: Str) -> Text {
  @recipe else fail @mistake(node, "`{word}` needs a recipe, so put it inside `each` or `recipe`")
}

fn Scope.mistake(self, node: Node, message: Str) -> BadPage {
  BadPage { message: "{@file}: line {scan.position(@text, node.offset).line}: {message}" }
}
