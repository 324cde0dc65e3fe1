// Parses a template into a tree. README.md describes the language.
import scan
import unicode
import ./field_names { can_be_searched }
import ./recipe
import ./search { Order }

pub data Node { offset: Size, kind: Kind }

pub type Kind =
  | text(Text)
  | show(name: Text)
  | count(Search)
  | slug
  | page_number
  | page_count
  | include(part: Text, is_optional: Bool)
  | block(Head, body: List<Node>, otherwise: List<Node>)

pub type Head =
  | search(Search)
  | recipe(id: Value)
  | items(name: Text)
  | values(field: Text)
  | neighbor(Direction)
  | has(name: Text)

pub type Direction = previous | next

// `$course` is a variable, which stands for that field of the recipe at hand.
pub type Value = literal(Text) | variable(name: Text)

// A colon in the name would let a label stand for two things.
pub type FieldName = Text where not it.has(':')

pub data Term { field: FieldName, value: Value, is_wanted: Bool }

pub data Search {
  terms: List<Term> = [],
  order: Order = :by_path,
  limit: Limit? = none,
  others: Bool = false,  // Leave out the recipe at hand.
  page_size: PageSize? = none,
  fill: Limit? = none,  // Top up a shorter list to this many.
}

pub type PageSize = Int where it >= 1

// One less than a Size allows, since `others` has to ask for one more.
pub type Limit = Int where 0 <= it < 1 << 56

// What stopped a run of nodes.
type Closer = end_of_text | else_tag | end_tag

// Only a template in pages/ may have a paged list.
pub fn parse(text: Str, is_in_pages: Bool = false) -> List<Node> {
  var input = scan.new(text)
  (nodes, closer) = parse_nodes(edit input, allows_paging: is_in_pages)
  if closer is not :end_of_text { fail input.error("there's no block for this tag to end") }
  nodes
}

fn parse_nodes(edit input: scan.Scanner, allows_paging: Bool = false) -> (List<Node>, Closer) {
  max_depth 200

  var nodes = List<Node>(), may_page = allows_paging
  while not input.is_at_end() {
    offset = input.offset()
    if input.eat("\{\{") {
      name = parse_name(edit input)
      input.expect_token("}}")
      nodes.push(Node { offset, kind: :show(name) })
    } else if input.eat("\{%") {
      keyword = input.eat_word(keyword_letters)
      if keyword is "else" | "end" {
        input.expect_token("%}")
        return (nodes, if keyword == "else" { :else_tag } else { :end_tag })
      }

      var kind = parse_tag(edit input, keyword)
      if kind is :count(wanted) | :block(:search(wanted), _, _) and wanted.page_size is not none {
        if keyword != "each" or not may_page { fail input.error_at(offset, misplaced_paging) }
        may_page = false
      }

      if kind is :count(wanted) | :block(:search(wanted), _, _) and wanted.fill is not none {
        if keyword != "each" or wanted.page_size is not none {
          fail input.error_at(offset, misplaced_fill)
        }
      }

      input.expect_token("%}")
      if edit kind is :block(_, body, otherwise) {
        var closer = Closer.end_of_text
        (body, closer) = parse_nodes(edit input)
        if closer is :else_tag { (otherwise, closer) = parse_nodes(edit input) }
        if closer is not :end_tag {
          fail input.error_at(offset, "this `{keyword}` needs its `end`")
        }
      }

      nodes.push(Node { offset, kind })
    } else {
      _ = input.eat("\{")
      _ = input.eat_until('{')
      nodes.push(Node { offset, kind: :text(input.text_since(offset)) })
    }
  }

  (nodes, :end_of_text)
}

const misplaced_paging = "`paged` goes once in a template in pages/, in an `each` outside any block"
const misplaced_fill = "`fill` goes once in an `each` that isn't `paged`"
const keyword_letters = ascii_set_where(c => c is 'a'..='z' | '?')
const digits = ascii_set("0123456789")
const value_ends = ascii_set(" \t\r\n%")

// Reads the rest of a tag. A block is returned empty, for the caller to fill.
fn parse_tag(edit input: scan.Scanner, keyword: Str) -> Kind {
  match keyword {
    "each" => :block(:search(parse_search(edit input)), [], [])
    "recipe" => :block(:recipe(parse_value(edit input)), [], [])
    "items" => :block(:items(parse_name(edit input)), [], [])
    "values" => {
      field = parse_name(edit input)
      if why_no_values(field) is some(mistake) { fail input.error(mistake) }
      :block(:values(field), [], [])
    }
    "if" => :block(:has(parse_name(edit input)), [], [])
    "previous" => :block(:neighbor(:previous), [], [])
    "next" => :block(:neighbor(:next), [], [])
    "count" => :count(parse_search(edit input))
    "slug" => :slug
    "page" => :page_number
    "pages" => :page_count
    "include" | "include?" => :include(parse_literal(edit input), keyword == "include?")
    else => fail input.error(
      "expected each, count, recipe, items, values, slug, page, pages, previous, next, if, include, else or end"
    )
  }
}

// Returns why a template can't go through a field's values, or none if it can.
pub fn why_no_values(field: Str) -> Text? {
  if not field_names.is_field_name(field) { return "a field is named in lower case" }
  if field == "id" {
    return "`id` has no values to go through, since each is one recipe's"
  }

  if can_be_searched(field) { none } else { "`{field}` can't be searched" }
}

fn parse_search(edit input: scan.Scanner) -> Search {
  var wanted = Search {}
  while input.skip_to_token() is some(next) and next != '%' {
    start = input.offset()
    is_wanted = not input.eat("-")
    word = parse_name(edit input)
    if input.eat(":") {
      if input.peek_byte() is some(byte) and byte.is_space() {
        fail input.error("expected a value")
      }

      if not can_be_searched(word) { fail input.error("`{word}` can't be searched") }
      is_quoted = input.peek_byte() == '"'
      value = parse_value(edit input)
      if value is :literal(text) and why_mistyped(word, text, is_quoted) is some(mistake) {
        fail input.error_at(start, mistake)
      }

      wanted.terms.push(Term { field: word, value, is_wanted })
      continue
    }

    match word {
      "newest" | "oldest" | "alphabetical" if is_wanted and wanted.order is not :by_path =>
        fail input.error("a search can only have one order")
      "first" if is_wanted and wanted.limit is not none =>
        fail input.error("a search can only have one `first`")
      "newest" if is_wanted => wanted.order = :newest
      "oldest" if is_wanted => wanted.order = :oldest
      "alphabetical" if is_wanted => wanted.order = :by_title
      "others" if is_wanted => wanted.others = true
      "first" if is_wanted => wanted.limit = parse_limit(edit input, word)
      "paged" if is_wanted => {
        if wanted.page_size is not none { fail input.error(misplaced_paging) }
        size = parse_limit(edit input, word)
        wanted.page_size = PageSize.of(size) else fail input.error("`paged` needs at least 1")
      }
      "fill" if is_wanted => {
        if wanted.fill is not none { fail input.error(misplaced_fill) }
        wanted.fill = parse_limit(edit input, word)
        if wanted.fill == 0 { fail input.error("`fill` needs at least 1") }
      }
      else => fail input.error("expected a term such as tags:{word}")
    }
  }

  wanted
}

// Taken as they stand, these values would match nothing, so a `-` term would leave out nothing.
fn why_mistyped(field: Str, written: Str, is_quoted: Bool) -> Text? {
  value = recipe.as_read(written)
  if value.contains(`{{`) or (is_quoted and value.split(',').any(looks_like_a_variable)) {
    return "in a term, write `$item` or `$field` with no quotes or braces"
  }

  if field == "tags" and field_names.has_list_mark(value) { return "no tag has any of [ ] ; #" }

  if field_names.is_path(field) and (value.starts_with("/") or value.ends_with("/")) {
    return "no {field} begins or ends with /"
  }

  none
}

fn looks_like_a_variable(piece: Str) -> Bool {
  piece.trim().char_list() is ['$', first, ..] and unicode.is_letter(first)
}

fn parse_limit(edit input: scan.Scanner, word: Str) -> Limit {
  number = input.eat_word(digits).to_int() else fail input.error("`{word}` needs a number")
  Limit.of(number) else fail input.error("this number is too large")
}

fn parse_name(edit input: scan.Scanner) -> Text {
  name = input.eat_word(field_names.name_letters)
  if name.is_empty() { fail input.error("expected a name in lower case") }
  name
}

fn parse_value(edit input: scan.Scanner) -> Value {
  if input.eat_token("$") {
    :variable(parse_name(edit input))
  } else {
    :literal(parse_literal(edit input))
  }
}

fn parse_literal(edit input: scan.Scanner) -> Text {
  if input.eat_token("\"") {
    quoted = input.eat_until('"')
    input.expect_token("\"")
    return quoted
  }

  word = unicode.trim(input.eat_until_one_of(value_ends))
  if word.is_empty() { fail input.error("expected a value") }

  // Taken as one value, `nuts,eggs` would quietly leave out nothing. So would `nuts newest` with a
  // no-break space, and `'nuts'`.
  if word.char_list().any(c => c == ',' or c.is_space()) {
    fail input.error("write a term for each value, or put this one in quotes")
  }

  if recipe.is_in_quotes(word) {
    fail input.error("only straight double quotes can go around a value")
  }

  word
}
