fn kinds(text: Str) -> List<Kind> { parse(text).map(node => node.kind) }

fn problem(text: Str) -> Text {
  _ = parse(text, is_in_pages: true) catch e {
    return match e {
      scan.ParseError(error) => "{error.line}: {error.message}"
      TooDeep(_) => "too deep"
    }
  }

  "none"
}

test "a lone brace is only text" {
  expect kinds(`a { b }{{ title }}`) == [:text("a "), :text(`{ b }`), :show("title")]
}

test "a search has terms, an order and a limit" {
  terms: List<Term> = [
    Term { field: "tags", value: :literal("gluten free"), is_wanted: true },
    Term { field: "tags", value: :literal("nuts"), is_wanted: false },
    Term { field: "course", value: :variable("course"), is_wanted: true },
  ]
  expect kinds(`{%count tags:"gluten free" -tags:nuts course:$course others oldest first 3%}`)
    == [:count(Search { terms, order: :oldest, limit: 3, others: true })]
}

test "blocks nest, and may have an else" {
  expect kinds(`{% recipe a/b %}{% if x %}y{% end %}{% else %}{% include? n.html %}{% end %}`)
      is [:block(:recipe(:literal("a/b")), [inner], [fallback])]
    and inner.kind is :block(:has("x"), [_], [])
    and fallback.kind == :include("n.html", true)
}

test "a mistake is reported with its line" {
  expect problem("a\n\{% each %}\nb") == "2: this `each` needs its `end`"
  expect problem(`{% if a %}{% else %}{% else %}{% end %}`) == "1: this `if` needs its `end`"
  expect problem(`{% end %}`) == "1: there's no block for this tag to end"
  expect problem(`{% for %}`)
    == "1: expected each, count, recipe, items, values, slug, page, pages, previous, next, if, include, else or end"
  expect problem(`{{ Title }}`) == "1: expected a name in lower case"
  expect problem(`{% count first %}`) == "1: `first` needs a number"
  expect problem(`{% count first 99999999999999999 %}`) == "1: this number is too large"
  expect problem(`{% if a %}`.repeat(300)) == "too deep"
}

test "a search that would quietly leave out nothing is refused" {
  expect problem(`{% count -nuts %}`) == "1: expected a term such as tags:nuts"
  expect problem(`{% count -tags: newest %}`) == "1: expected a value"
  expect problem(`{% count -body:nuts %}`) == "1: `body` can't be searched"
  expect problem(`{% count -tags:nuts,eggs %}`)
    == "1: write a term for each value, or put this one in quotes"
}

test "a damaged template is read or refused, and never panics" (position: u8, new_byte: u8?) {
  var text = copy `é{% each a:"b" -c:$d first 2 %}{{ e }}{% else %}{% include f %}{% end %}`.bytes
  at = Int(position) % text.size
  if new_byte is some(byte) { text[at] = byte } else { text.truncate(at) }
  _ = problem(text.utf8_lossy())
}

test "only a field that can be searched has values, and `id` hasn't" {
  field = each("body", "url", "root", "item")
  expect problem("\{% values {field} %}\{% end %}") == "1: `{field}` can't be searched"
  expect problem(`{% values id %}{% end %}`).starts_with("1: `id` has no values")
  expect problem(`{% values Tags %}{% end %}`) == "1: expected a name in lower case"
}

test "`paged` needs a number, and goes once in an `each` outside any block" {
  list = `{% each paged 1 %}{% end %}`
  expect problem(list) == "none" and problem(`{% count paged:1 %}`) == "none"
  expect problem(`{% each paged 0 %}{% end %}`) == "1: `paged` needs at least 1"
  expect problem(each(`{% each paged %}`, `{% each paged -1 %}`)) == "1: `paged` needs a number"
  misplaced = each(
    list + list,
    `{% each paged 1 paged 1 %}{% end %}`,
    `{% count paged 1 %}`,
    "\{% if a %}{list}\{% end %}",
    "\{% if a %}\{% else %}{list}\{% end %}",
  )
  expect problem(misplaced) == "1: {misplaced_paging}"
  expect parse(list) fails scan.ParseError { .. }
}

test "`fill` needs a number, and goes once in an `each` that isn't paged" {
  expect problem(`{% each paged 1 %}{% each fill 1 %}{% end %}{% end %}`) == "none"
  expect problem(`{% count fill:1 %}`) == "none"
  expect problem(`{% each fill 0 %}{% end %}`) == "1: `fill` needs at least 1"
  expect problem(each(`{% each fill %}`, `{% each fill -1 %}`)) == "1: `fill` needs a number"
  expect problem(`{% each -fill 1 %}{% end %}`) == "1: expected a term such as tags:fill"
  misplaced = each(
    `{% each fill 1 fill 1 %}{% end %}`,
    `{% each fill 1 paged 1 %}{% end %}`,
    `{% each paged 1 fill 1 %}{% end %}`,
    `{% count fill 1 %}`,
  )
  expect problem(misplaced) == "1: {misplaced_fill}"
}
