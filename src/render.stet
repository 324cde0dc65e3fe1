// Renders one page, by walking its template. This module is never given the sources, only an Asker
// that answers lookups, so a page can't depend on anything that isn't remembered.
import scan
import ./asker { Asker }
import ./field_names
import ./field_values
import ./layout
import ./listings { Picks }
import ./lookups
import ./makers { Maker }
import ./recipe { Field, Recipe }
import ./search { Query }
import ./sources { Sources }
import ./template { Direction, Head, Node, PageSize, Search, Term, Value }

part render_searches, render_search_lemmas, render_rules

pub data BadPage { message: Text }

const max_nesting = 200

// pages/ has a file or a folder with the name that this page needs.
pub data Clash { page: Text }

// One page to render, of the `count` in the series that begins with the page `first`.
pub data Job { first: Text, maker: Maker, number: Int = 1, count: Int = 1 }

// Where in a page the rendering has got to. Sources are named by their paths.
pub data Scope {
  first: Str,
  number: Int = 1,
  count: Int = 1,
  file: Str = "",
  text: Str = "",
  recipe: Str? = none,
  item: Str? = none,
}

// Returns how many pages are in the series that begins with the page `first`.
pub fn count_pages(first: Str, maker: Maker, edit asker: Asker) -> Size uses nothing {
  claim asker.follows(old asker)
  claim every all: Sources {
    if asker.fits(all) {
      count_in(all, first, maker) == if succeeds { some(result) } else { none }
    }
  }

  file = maker.source
  if layout.role_of(file) is some(:recipe(_) | :asset(_)) { return 1 }
  contents = contents_of(file, edit asker)
  text = text_in(file, contents.value)
  nodes = nodes_in(file, text) catch TooDeep(_) { fail too_deep(file) }
  (node, wanted, size) = paged_list(nodes) else return 1
  found = Scope { first, file, text, item: maker.value }.find(node, wanted, edit asker)
  max(found.size.ceil_div(size), 1)
}

fn paged_list(nodes: [Node]) -> (Node, Search, PageSize)? {
  claim if result is some((node, wanted, size)) {
    nodes.has(node)
      and node.kind is :block(:search(its), _, _)
      and its == wanted
      and wanted.page_size == some(size)
  } else {
    every node in nodes {
      not (node.kind is :block(:search(its), _, _) and its.page_size is not none)
    }
  }

  for node in nodes {
    if node.kind is :block(:search(wanted), _, _) and wanted.page_size is some(size) {
      return (node, wanted, size)
    }
  }

  none
}

// Returns the contents of one page.
pub fn render(job: Job, edit asker: Asker) -> Frozen<List<u8>> uses nothing {
  claim asker.follows(old asker)

  // The page is right for any sources that would give the same answers, and not only for these.
  claim every all: Sources {
    if asker.fits(all) {
      if succeeds {
        page_in(all, job) is some(bytes) and bytes == result.value
      } else {
        page_in(all, job) is none
      }
    }
  }

  if rival_of(job) is some(rival) and asker.ask(:taken(rival)) is :taken {
    fail Clash { page: layout.numbered(job.first, job.number) }
  }

  path = job.maker.source
  role = layout.role_of(path)
  (file, subject): (Str, Str?) = if role is some(:recipe(_)) {
    (layout.recipe_template, path)
  } else {
    (path, none)
  }

  contents = contents_of(file, edit asker)
  if role is some(:asset(_)) { return contents }

  var out = ""
  scope = Scope {
    first: job.first,
    number: job.number,
    count: job.count,
    recipe: subject,
    item: job.maker.value,
  }

  add_file(edit out, file, contents.value, scope, max_nesting, edit asker) catch TooDeep(_) {
    fail too_deep(file)
  }

  Frozen.of(out.into_bytes())
}

// Returns the path in pages/ that has first claim to a page's name, unless that's its own source.
fn rival_of(job: Job) -> Text? {
  if job.number == 1 and job.maker.value is none { return none }
  layout.source_for(layout.numbered(job.first, job.number))
}

// Returns the mistake that keeps a template from being parsed, if it has one.
pub fn why_unparsed(file: Str, contents: [u8]) -> Text? {
  _ = nodes_in(file, text_in(file, contents)) catch e {
    return match e {
      BadPage(bad) => bad.message
      TooDeep(_) => too_deep(file).message
    }
  }

  none
}

fn contents_of(file: Str, edit asker: Asker) -> Frozen<List<u8>> {
  :file(contents) = asker.ask(:file(file)) else fail BadPage { message: "{file} is missing" }
  contents
}

fn text_in(file: Str, contents: [u8]) -> Str {
  contents.utf8() else fail BadPage { message: "{file}: it isn't UTF-8" }
}

fn nodes_in(file: Str, text: Str) -> List<Node> {
  template.parse(text, is_in_pages: file.starts_with("pages/")) catch scan.ParseError(e) {
    fail BadPage { message: "{file}: line {e.line}: {e.message}" }
  }
}

fn too_deep(file: Str) -> BadPage {
  BadPage { message: "{file}: blocks or includes nest too deeply, or include themselves" }
}

// `room` is how many more levels of blocks and includes may begin.
fn add_file(
  edit out: Text,
  file: Str,
  contents: [u8],
  scope: Scope,
  room: Size,
  edit asker: Asker,
) {
  claim asker.follows(old asker)
  claim every all: Sources {
    if asker.fits(all) {
      is_outcome(scope.after_file(all, old out, file, contents, room), succeeds, out)
    }
  }

  text = text_in(file, contents)
  add_nodes(edit out, nodes_in(file, text), Scope { ..scope, file, text }, room, edit asker)
}

fn add_nodes(edit out: Text, nodes: [Node], scope: Scope, room: Size, edit asker: Asker) {
  claim asker.follows(old asker)
  claim every all: Sources {
    if asker.fits(all) {
      is_outcome(scope.after_nodes(all, old out, nodes, 0, room), succeeds, out)
    }
  }

  if room == 0 { fail TooDeep {} }
  for at, node in nodes {
    invariant every all: Sources {
      if asker.fits(all) {
        scope.after_nodes(all, old out, nodes, 0, room)
          == scope.after_nodes(all, out, nodes, at, room)
      }
    }

    add_node(edit out, node, scope, room - 1, edit asker)
  }
}

fn add_node(edit out: Text, node: Node, scope: Scope, room: Size, edit asker: Asker) {
  claim asker.follows(old asker)
  claim every all: Sources {
    if asker.fits(all) {
      is_outcome(scope.after_node(all, old out, node, room), succeeds, out)
    }
  }

  match node.kind {
    :text(text) => out.add(text)
    :show(name) => if scope.field(node, name, edit asker) is some(field) {
      out.add_html_escaped(field.text)
    }
    :count(wanted) => out.add_int(scope.find(node, wanted, edit asker).size)
    :slug => out.add(slug_for_link(scope.item_at_hand(node, "slug")))
    :page_number => out.add_int(scope.number)
    :page_count => out.add_int(scope.count)
    :include(name, is_optional) => {
      file = layout.part_path(name)
      if asker.ask(:file(file)) is :file(contents) {
        add_file(edit out, file, contents.value, scope, room, edit asker)
      } else if not is_optional {
        fail scope.mistake(node, "{file} is missing")
      }
    }
    :block(head, body, otherwise) => {
      subjects = scope.subjects(node, head, edit asker)
      if subjects.is_empty() {
        return add_nodes(edit out, otherwise, scope, room, edit asker)
      }

      spec settled = asker
      for at, subject in subjects {
        invariant asker.follows(settled)
        invariant every all: Sources {
          if asker.fits(all) {
            scope.after_each(all, old out, head, body, subjects, 0, room)
              == scope.after_each(all, out, head, body, subjects, at, room)
          }
        }

        add_nodes(edit out, body, scope.enter(head, subject), room, edit asker)
      }
    }
  }
}

// Returns what a block's body is rendered for: each of some recipes, or of some items.
fn Scope.subjects(self, node: Node, head: Head, edit asker: Asker) -> List<Text> {
  claim asker.follows(old asker)
  claim every all: Sources {
    if asker.fits(all) {
      if succeeds {
        @subjects_in(all, head) is some(meant) and meant == result
      } else {
        @subjects_in(all, head) is none
      }
    }
  }

  match head {
    :search(wanted) => {
      found = @find(node, wanted, edit asker)
      if wanted.page_size is some(size) { return @share_of(found.value, size) }
      found.value + @extras(node, wanted, found.value, edit asker)
    }
    :recipe(id) => existing_recipes(@values(node, id, edit asker), edit asker)
    :items(name) => @values(node, :variable(name), edit asker)
    :values(field) => {
      :values(found) = asker.ask(:values(field)) else panic("that's answered with values")
      found.value
    }
    :neighbor(:previous) => if @number > 1 { [link_to_page(@first, @number - 1)] } else { [] }
    :neighbor(:next) => if @number < @count { [link_to_page(@first, @number + 1)] } else { [] }
    :has(name) => if @field(node, name, edit asker) is none { [] } else { [name] }
  }
}

// Returns the part of a list that's on this page.
fn Scope.share_of(self, paths: [Text], size: PageSize) -> [Text] {
  paths[(@number - 1) * size..].first_items(size)
}

fn existing_recipes(ids: [Text], edit asker: Asker) -> List<Text> {
  claim asker.follows(old asker)
  claim every all: Sources {
    if asker.fits(all) { result == recipes_in(all, ids, ids.size) }
  }

  var paths = List<Text>()
  for at, id in ids {
    invariant every all: Sources {
      if asker.fits(all) { paths == recipes_in(all, ids, at) }
    }

    path = layout.recipe_path(id)
    if asker.ask(:field(path, "id")) is not :nothing { paths.push(path) }
  }

  paths
}

fn Scope.enter(self, head: Head, subject: Str) -> Scope {
  match head {
    :search(_) | :recipe(_) => Scope { ..self, recipe: subject }
    :items(_) | :values(_) | :neighbor(_) => Scope { ..self, item: subject }
    :has(_) => self
  }
}

fn Scope.values(self, node: Node, value: Value, edit asker: Asker) -> List<Text> {
  claim asker.follows(old asker) and succeeds == @knows_value(value)
  claim every all: Sources {
    if succeeds and asker.fits(all) { result == @values_in(all, value) }
  }

  match value {
    :literal(text) => [text]
    :variable(name) => @field(node, name, edit asker)?.items else []
  }
}

fn Scope.field(self, node: Node, name: Str, edit asker: Asker) -> Field? {
  claim asker.follows(old asker) and succeeds == @knows(name)
  claim every all: Sources {
    if succeeds and asker.fits(all) { result == @field_in(all, name) }
  }

  match name {
    "root" => root_field(@first)
    "item" => single(@item_at_hand(node, name))
    "url" => url_field(@first, @subject(node, name)) else panic("every recipe has a page")
    else => if asker.ask(:field(@subject(node, name), name)) is :field(field) {
      field
    } else {
      none
    }
  }
}

fn root_field(page: Str) -> Field { single(layout.link_to_root(page)) }

fn url_field(page: Str, path: Str) -> Field? { single(layout.link(page, try layout.page_of(path))) }

fn link_to_page(first: Str, number: Int) -> Text {
  layout.link(first, layout.numbered(first, number))
}

fn slug_for_link(item: Str) -> Text { field_values.slug(item).percent_encode() }

fn single(text: Str) -> Field { Field { text, items: [text] } }

// Returns the path of the recipe at hand, which `word` needs.
fn Scope.subject(self, node: Node, word: Str) -> Text {
  @recipe else fail @mistake(node, "`{word}` needs a recipe, so put it inside `each` or `recipe`")
}

fn Scope.item_at_hand(self, node: Node, word: Str) -> Text {
  @item else fail @mistake(
    node,
    "`{word}` is only known inside `items`, `values`, `previous` or `next`, or on a value's page",
  )
}

fn Scope.mistake(self, node: Node, message: Str) -> BadPage {
  BadPage { message: "{@file}: line {scan.position(@text, node.offset).line}: {message}" }
}
