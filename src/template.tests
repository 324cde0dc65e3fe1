fn kinds(text: Str) -> List<Kind> { parse(text).map(node => node.kind) }

fn problem(text: Str) -> Text {
  _ = parse(text, is_in_pages: true) catch e {
    return match e {
      scan.ParseError(error) => "{error.line}: {error.message}"
      TooDeep(_) => "too deep"
    }
  }

  "none"
}

test "a lone brace is only text" {
  expect kinds(`a { b }{{ title }}`) == [:text("a "), :text(`{ b }`), :show("title")]
}

test "a search has terms, an order and a limit" {
  terms: List<Term> = [
    Term { field: "tags", value: :literal("gluten free"), is_wanted: true },
    Term { field: "tags", value: :literal("nuts"), is_wanted: false },
    Term { field: "course", value: :variable("course"), is_wanted: true },
  ]
  expect kinds(`{%count tags:"gluten free" -tags:nuts course:$course others oldest first 3%}`)
    == [:count(Search { terms, order: :oldest, limit: 3, others: true })]
}

test "blocks nest, and may have an else" {
  expect kinds(`{% recipe a/b %}{% if x %}y{% end %}{% else %}{% include? n.html %}{% end %}`)
      is [:block(:recipe(:literal("a/b")), [inner], [fallback])]
    and inner.kind is :block(:has("x"), [_], [])
    and fallback.kind == :include("n.html", true)
}

test "a mistake is reported with its line" {
  expect problem("a\n\{% each %}\nb") == "2: this `each` needs its `end`"
  expect problem(`{% if a %}{% else %}{% else %}{% end %}`) == "1: this `if` needs its `end`"
  expect problem(`{% end %}`) == "1: there's no block for this tag to end"
  expect problem(`{% for %}`)
    == "1: expected each, count, recipe, items, values, slug, page, pages, previous, next, if, include, else or end"
  expect problem(`{{ Title }}`) == "1: expected a name in lower case"
  expect problem(`{% count first %}`) == "1: `first` needs a number"
  expect problem(`{% count first 99999999999999999 %}`) == "1: this number is too large"
  expect problem(`{% if a %}`.repeat(300)) == "too deep"
}

test "a search that would quietly leave out nothing is refused" {
  expect problem(`{% count -nuts %}`) == "1: expected a term such as tags:nuts"
  expect problem(`{% count -tags: newest %}`) == "1: expected a value"
  expect problem(`{% count -body:nuts %}`) == "1: `body` can't be searched"
  expect problem(`{% count -tags:nuts,eggs %}`)
    == "1: write a term for each value, or put this one in quotes"
}

// Every way to put three of these together, with repeats.
fn all_spellings(parts: [Text]) -> List<Text> {
  parts.flat_map(a => parts.flat_map(b => parts.map(c => "{a}{b}{c}")))
}

fn is_accepted(search: Str) -> Bool { problem("\{% count {search} %}") == "none" }

test "a term on tags is accepted just if a recipe could have that tag" {
  for tag in all_spellings(["", "nuts", "[", "]", ";", "#", "/", "(", "$5", ",", " "]) {
    can_be_had = {
      _ = recipe.parse("a", "title: A\ndate: 2027-01-01\ntags: {tag}")
      true
    } catch _ {
      false
    }

    expect is_accepted("-tags:\"{tag}\"") == can_be_had
  }
}

test "a `\"` inside a term's value is ordinary, though no recipe's tag can have one" {
  expect is_accepted(`-tags:a"b`)
}

test "a value in a term is refused for the mistakes that README.md lists, and for no others" {
  set_time_limit(120s)
  field = each("tags", "folder", "id", "note")
  parts: List<Text> = [
    "",
    "a",
    "É",
    "5",
    "_",
    "$",
    `{`,
    "}",
    "[",
    "]",
    ";",
    "#",
    "/",
    ",",
    " ",
    "\u{a0}",
    "\u{ad}",
  ]
  for value in all_spellings(parts).flat_map(text => [copy text, "a,{text}"]) {
    seen = value.replace("\u{ad}", "").replace("\u{a0}", " ")
    is_mistyped = seen.contains(`{{`)
      or (field == "tags" and seen.char_list().any(c => c is '[' | ']' | ';' | '#'))
      or (field is "folder" | "id" and (seen.trim().starts_with("/") or seen.trim().ends_with("/")))
    has_variable = seen.split(',').any(piece => piece.trim().char_list() is ['$', 'a' | 'É', ..])
    expect is_accepted("{field}:\"{value}\"") == not (is_mistyped or has_variable)

    is_one_word = not value.is_empty() and not seen.has(' ') and not seen.has(',')
    if is_one_word and not value.starts_with("$") {
      expect is_accepted("-{field}:{value}") == not is_mistyped
    }

    // Only a term's value is judged so.
    expect problem("\{% recipe \"{value}\" %}\{% end %}\{% include? \"{value}\" %}") == "none"
  }
}

test "in a search that's accepted, no word is overruled by another" {
  words: List<Text> = [
    "", "newest ", "oldest ", "alphabetical ", "first 0 ", "first 2 ", "fill 1 ", "fill 2 ",
    "paged 1 ",
  ]
  meaning = words.map(word => (copy word, search_of(word)))
  for text in all_spellings(words) {
    whole = search_of(text) else continue
    for (word, alone) in meaning {
      if word.is_empty() or not text.contains(word) { continue }
      part = alone else panic("each word is a search")
      expect text.count(word) == 1 and (part.order is :by_path or whole.order == part.order)
      expect (part.limit else whole.limit, part.fill else whole.fill) == (whole.limit, whole.fill)
    }
  }
}

fn search_of(text: Str) -> Search? {
  nodes = parse("\{% each {text}%}\{% end %}", is_in_pages: true) catch _ { return none }
  if nodes[0].kind is :block(:search(wanted), _, _) { wanted } else { none }
}

test "a mistake in a search is reported at the line that it's on" {
  mistake = each("-tags:\"[a,\nb]\"", "folder:a/", "oldest", "first\n2")
  expect problem("\{% count newest first 1\n{mistake}\n%}").starts_with("2: ")
}

test "a damaged template is read or refused, and never panics" (position: u8, new_byte: u8?) {
  var text = copy `é{% each a:"b" -c:$d first 2 %}{{ e }}{% else %}{% include f %}{% end %}`.bytes
  at = Int(position) % text.size
  if new_byte is some(byte) { text[at] = byte } else { text.truncate(at) }
  _ = problem(text.utf8_lossy())
}

test "only a field that can be searched has values, and `id` hasn't" {
  field = each("body", "url", "root", "item")
  expect problem("\{% values {field} %}\{% end %}") == "1: `{field}` can't be searched"
  expect problem(`{% values id %}{% end %}`).starts_with("1: `id` has no values")
  expect problem(`{% values Tags %}{% end %}`) == "1: expected a name in lower case"
}

test "`paged` needs a number, and goes once in an `each` outside any block" {
  list = `{% each paged 1 %}{% end %}`
  expect problem(list) == "none" and problem(`{% count paged:1 %}`) == "none"
  expect problem(`{% each paged 0 %}{% end %}`) == "1: `paged` needs at least 1"
  expect problem(each(`{% each paged %}`, `{% each paged -1 %}`)) == "1: `paged` needs a number"
  misplaced = each(
    list + list,
    `{% each paged 1 paged 1 %}{% end %}`,
    `{% count paged 1 %}`,
    "\{% if a %}{list}\{% end %}",
    "\{% if a %}\{% else %}{list}\{% end %}",
  )
  expect problem(misplaced) == "1: {misplaced_paging}"
  expect parse(list) fails scan.ParseError { .. }
}

test "`fill` needs a number, and goes once in an `each` that isn't paged" {
  expect problem(`{% each paged 1 %}{% each fill 1 %}{% end %}{% end %}`) == "none"
  expect problem(`{% count fill:1 %}`) == "none"
  expect problem(`{% each fill 0 %}{% end %}`) == "1: `fill` needs at least 1"
  expect problem(each(`{% each fill %}`, `{% each fill -1 %}`)) == "1: `fill` needs a number"
  expect problem(`{% each -fill 1 %}{% end %}`) == "1: expected a term such as tags:fill"
  misplaced = each(
    `{% each fill 1 fill 1 %}{% end %}`,
    `{% each fill 1 paged 1 %}{% end %}`,
    `{% each paged 1 fill 1 %}{% end %}`,
    `{% count fill 1 %}`,
  )
  expect problem(misplaced) == "1: {misplaced_fill}"
}
